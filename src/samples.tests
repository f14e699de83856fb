// The meters' numbers and the small types that tests share.
import ./meter { MeterNumber }

pub const home: MeterNumber = "04123456789"
pub const neighbor: MeterNumber = "04123456790"

pub type Shop = spaza | garage
pub type FewDays = Int where 0 <= it <= 20

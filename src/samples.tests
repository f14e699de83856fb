// The meters' numbers and the small types that tests share.
import ./amounts { Rand }
import ./meter { MeterNumber }

pub const home: MeterNumber = "04123456789"
pub const neighbor: MeterNumber = "04123456790"

// The meters that take over from `home`, one after the other.
pub const fitted: MeterNumber = "0412345679101"
pub const next_fitted: MeterNumber = "04123456792"

// The meters that the owner's cases call B to H.
pub const meter_b: MeterNumber = "04123456780"
pub const meter_c: MeterNumber = "04123456781"
pub const meter_d: MeterNumber = "0412345678902"
pub const meter_e: MeterNumber = "04123456783"
pub const meter_f: MeterNumber = "04123456784"
pub const meter_g: MeterNumber = "04123456785"
pub const meter_h: MeterNumber = "04123456786"

pub type Shop = spaza | garage
pub type FewDays = Int where 0 <= it <= 20

pub table Sum | rands: Rand {
  nothing     | 0
  small       | 20.10
  large       | 150.15
}

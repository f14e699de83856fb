// One meter's account with the supplier.
import time
import server/store

pub type MeterNumber = Text where is_meter_number(it)

fn is_meter_number(text: Str) -> Bool { text.size is 11 | 13 and text.bytes.all(c => c.is_digit()) }

pub type Meter {
  pub readonly day: time.Date,  // The account is up to date as of this day.
}

pub Meter is store.Row

pub fn Meter.new(today: time.Date) -> Meter { Meter { day: today } }

// South Africa is two hours ahead of UTC all year.
pub fn local_date(now: Moment) -> time.Date { time.date(now + 2h) }

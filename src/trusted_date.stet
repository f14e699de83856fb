// The server's clock may be wrong, so accounts go by it only while it's near a trusted date.
part of state

const max_days_from_trusted = 7

fn State.trusts_clock(self, now: Moment) -> Bool {
  claim result
    == (@trusted_date is some(date)
      and time.epoch_day(date) - 7 <= time.epoch_day(local_date(now)) <= time.epoch_day(date) + 7)

  trusted = @trusted_date else return false
  time.days_between(trusted, local_date(now)).abs() <= max_days_from_trusted
}

fn State.check_clock(self, now: Moment) {
  if not @trusts_clock(now) { fail Refusal.clock }
}

// The date that accounts go by.
fn State.today(self, now: Moment) -> time.Date {
  @check_clock(now)
  local_date(now)
}

fn State.set_today(edit self, date: time.Date, now: Moment) {
  // **TODAY** is saved just if it names the clock's date, and nothing else changes.
  claim if date == local_date(now) {
    succeeds and identical(self, State { ..old self, trusted_date: date })
  } else {
    fails Refusal.clock and identical(self, old self)
  }

  if date != local_date(now) { fail Refusal.clock }
  @trusted_date = date
}

// The households' accounts: finding one from a meter's number, opening one and setting its terms.
part of state

// A household goes by the number of its first meter, however many have been fitted since.
type Household = MeterNumber

// The household that this number leads to, or led to before it was replaced.
fn State.household(self, number: MeterNumber) -> Household {
  claim result == (@households.row(number) else number)

  @households.get(number) else number
}

// Whether REGISTER, or a REPLACE that stands, brought the number into use.
fn State.has_used(self, number: MeterNumber) -> Bool {
  claim result
    == (@meters_by_household.row(number) is not none or @households.row(number) is not none)

  @meters_by_household.has(number) or @households.has(number)
}

fn State.check_not_replaced(self, number: MeterNumber) {
  if @replacements.has(number) { fail Refusal.replaced }
}

fn State.check_in_service(self, number: MeterNumber) {
  @check_not_replaced(number)
  if not @meters_by_household.has(@household(number)) { fail Refusal.unregistered }
}

// The account as it was last saved, if the number is in service.
fn State.meter(self, number: MeterNumber) -> Meter {
  @check_not_replaced(number)
  @meters_by_household.get(@household(number)) else fail Refusal.unregistered
}

fn State.put_meter(edit self, number: MeterNumber, take meter: Meter) {
  @meters_by_household.put(@household(number), meter)
}

// The household's account as METER shows it, which is brought up to date but not saved.
pub fn State.current_meter(self, number: MeterNumber, now: Moment) -> Meter {
  claim if @is_replaced(number) {
    fails Refusal.replaced
  } else if @saved_meter(number) is some(saved) {
    if @trusts_clock(now) {
      succeeds and result.is_advanced_from(saved, local_date(now))
    } else {
      fails Refusal.clock
    }
  } else {
    fails Refusal.unregistered
  }

  var meter = @meter(number)
  meter.advance_to(@today(now))
  meter
}

// ## The supplier's commands

fn State.register(edit self, number: MeterNumber, now: Moment) {
  // **REGISTER** gives an unused number a new account, and counts it as having had no sale.
  claim if (old self).has_used(number) {
    fails Refusal.registered
  } else if not (old self).trusts_clock(now) {
    fails Refusal.clock
  } else {
    succeeds and @meters_by_household.row(number) == Meter(local_date(now)) and @is_unsold(number)
  }

  claim if succeeds {
    @differs_only_in_meter(State { ..old self, unsold: @unsold }, number)
      and @unsold.differs_only_at(old @unsold, number)
  } else {
    identical(self, old self)
  }

  if @has_used(number) { fail Refusal.registered }
  @meters_by_household.insert(number, Meter(@today(now)))
  @unsold.put(number, ())
}

fn State.set_allowance(edit self, number: MeterNumber, allowance: Allowance) {
  // **ALLOWANCE** sets just that, whatever the clock says.
  claim match (old self).saved_meter(number) {
    _ if (old self).is_replaced(number) => fails Refusal.replaced
    none => fails Refusal.unregistered
    some(was) =>
      succeeds and @saved_meter(number) is some(meter) and meter.is_with_allowance(was, allowance)
  }

  claim if succeeds { @differs_only_in_meter(old self, number) } else { identical(self, old self) }

  var meter = @meter(number)
  meter.set_allowance(allowance)
  @put_meter(number, meter)
}

fn State.set_daily_charge(edit self, number: MeterNumber, charge: DailyCharge, now: Moment) {
  // **DAILY** brings the account up to date at the old rate, and then sets the new one.
  claim match (old self).saved_meter(number) {
    _ if (old self).is_replaced(number) => fails Refusal.replaced
    none => fails Refusal.unregistered
    some(_) if not (old self).trusts_clock(now) => fails Refusal.clock
    some(was) => succeeds
      and @saved_meter(number) is some(meter)
      and meter.is_with_daily_charge(was, local_date(now), charge)
  }

  claim if succeeds { @differs_only_in_meter(old self, number) } else { identical(self, old self) }

  var meter = @meter(number)
  meter.set_daily_charge(@today(now), charge)
  @put_meter(number, meter)
}

fn State.correct_charges(edit self, number: MeterNumber, owed: Debt, now: Moment) {
  // **CHARGES** brings the account up to date, and then can only lower what it owes.
  claim match (old self).saved_meter(number) {
    _ if (old self).is_replaced(number) => fails Refusal.replaced
    none => fails Refusal.unregistered
    some(_) if not (old self).trusts_clock(now) => fails Refusal.clock
    some(was) if owed.units > was.cents_charged_by(local_date(now)) => fails Refusal.too_much
    some(was) => succeeds
      and @saved_meter(number) is some(meter)
      and meter.is_with_charges(was, local_date(now), owed)
  }

  claim if succeeds { @differs_only_in_meter(old self, number) } else { identical(self, old self) }

  var meter = @meter(number)
  meter.advance_to(@today(now))
  if owed > meter.charges_owed { fail Refusal.too_much }
  meter.lower_charges(owed)
  @put_meter(number, meter)
}

fn State.set_arrears(edit self, number: MeterNumber, debt: Debt, share: Percent) {
  // **ARREARS** sets just the debt and its share, whatever the clock says.
  claim match (old self).saved_meter(number) {
    _ if (old self).is_replaced(number) => fails Refusal.replaced
    none => fails Refusal.unregistered
    some(was) =>
      succeeds and @saved_meter(number) is some(meter) and meter.is_with_arrears(was, debt, share)
  }

  claim if succeeds { @differs_only_in_meter(old self, number) } else { identical(self, old self) }

  var meter = @meter(number)
  meter.set_arrears(debt, share)
  @put_meter(number, meter)
}

// ## Terms for the claims

spec fn State.is_replaced(self, number: MeterNumber) -> Bool {
  @replacements.row(number) is not none
}

spec fn State.saved_meter(self, number: MeterNumber) -> Meter? {
  @meters_by_household.row(@household(number))
}

// Whether this is `was`, except for the account that the number leads to.
spec fn State.differs_only_in_meter(self, was: State, number: MeterNumber) -> Bool {
  identical(self, State { ..was, meters_by_household: @meters_by_household })
    and @meters_by_household.differs_only_at(was.meters_by_household, @household(number))
}

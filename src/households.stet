// The households' accounts: finding one from a meter's number, and setting its terms.
part of state

// A household goes by the number of its first meter, however many have been fitted since.
type Household = MeterNumber

// The household that this number leads to, or led to before it was replaced.
fn State.household(self, number: MeterNumber) -> Household {
  claim result == (@households.row(number) else number)

  @households.get(number) else number
}

// Whether REGISTER, or a REPLACE that stands, brought the number into use.
fn State.has_used(self, number: MeterNumber) -> Bool {
  claim result
    == (@meters_by_household.row(number) is not none or @households.row(number) is not none)

  @meters_by_household.has(number) or @households.has(number)
}

fn State.check_not_replaced(self, number: MeterNumber) {
  if @replacements.has(number) { fail Refusal.replaced }
}

fn State.check_in_service(self, number: MeterNumber) {
  @check_not_replaced(number)
  if not @meters_by_household.has(@household(number)) { fail Refusal.unregistered }
}

// The account as it was last saved, if the number is in service.
fn State.meter(self, number: MeterNumber) -> Meter {
  @check_not_replaced(number)
  @meters_by_household.get(@household(number)) else fail Refusal.unregistered
}

fn State.put_meter(edit self, number: MeterNumber, take meter: Meter) {
  @meters_by_household.put(@household(number), meter)
}

// The household's account as METER shows it, which is brought up to date but not saved.
pub fn State.current_meter(self, number: MeterNumber, now: Moment) -> Meter {
  claim if @is_replaced(number) {
    fails Refusal.replaced
  } else if @saved_meter(number) is some(saved) {
    if @trusts_clock(now) {
      succeeds and result.is_advanced_from(saved, local_date(now))
    } else {
      fails Refusal.clock
    }
  } else {
    fails Refusal.unregistered
  }

  var meter = @meter(number)
  meter.advance_to(@today(now))
  meter
}

// ## The supplier's terms

fn State.set_allowance(edit self, number: MeterNumber, allowance: Allowance) {
  var meter = @meter(number)
  meter.set_allowance(allowance)
  @put_meter(number, meter)
}

fn State.set_daily_charge(edit self, number: MeterNumber, charge: DailyCharge, now: Moment) {
  var meter = @meter(number)
  meter.set_daily_charge(@today(now), charge)
  @put_meter(number, meter)
}

fn State.correct_charges(edit self, number: MeterNumber, owed: Debt, now: Moment) {
  var meter = @meter(number)
  meter.advance_to(@today(now))
  if owed > meter.charges_owed { fail Refusal.too_much }
  meter.lower_charges(owed)
  @put_meter(number, meter)
}

fn State.set_arrears(edit self, number: MeterNumber, debt: Debt, share: Percent) {
  var meter = @meter(number)
  meter.set_arrears(debt, share)
  @put_meter(number, meter)
}

// ## Terms for the claims

spec fn State.is_replaced(self, number: MeterNumber) -> Bool {
  @replacements.row(number) is not none
}

spec fn State.saved_meter(self, number: MeterNumber) -> Meter? {
  @meters_by_household.row(@household(number))
}

// The commands by which the supplier sets up the date, the prices and the meters. Its commands on
// vendors' accounts are in ledger.stet. What each one promises is claimed on its method, beside its
// code.
part of state

pub type SetupCommand =
  | today(time.Date)
  | tariff(Tariff)
  | register(MeterNumber)
  | replace(broken: MeterNumber, fitted: MeterNumber)
  | unreplace(broken: MeterNumber, fitted: MeterNumber)
  | allowance(MeterNumber, Allowance)
  | daily(MeterNumber, DailyCharge)
  | charges(MeterNumber, owed: Debt)
  | arrears(MeterNumber, Debt, Percent)

pub fn State.carry_out(edit self, command: SetupCommand, now: Moment) {
  claim same as State.call_own_method

  match command {
    :today(date) => @set_today(date, now)
    :tariff(tariff) => @set_tariff(tariff)
    :register(number) => @register(number, now)
    :replace(broken, fitted) => @replace_meter(broken, fitted, now)
    :unreplace(broken, fitted) => @undo_replacement(broken, fitted)
    :allowance(number, kwh) => @set_allowance(number, kwh)
    :daily(number, charge) => @set_daily_charge(number, charge, now)
    :charges(number, owed) => @correct_charges(number, owed, now)
    :arrears(number, debt, share) => @set_arrears(number, debt, share)
  }
}

// The spec for `carry_out`, which the server doesn't run. The two are alike on purpose: a method's
// claims hold of its command only if `carry_out` calls it with these arguments, and does no more.
fn State.call_own_method(edit self, command: SetupCommand, now: Moment) {
  match command {
    :today(date) => @set_today(date, now)
    :tariff(tariff) => @set_tariff(tariff)
    :register(number) => @register(number, now)
    :replace(broken, fitted) => @replace_meter(broken, fitted, now)
    :unreplace(broken, fitted) => @undo_replacement(broken, fitted)
    :allowance(number, kwh) => @set_allowance(number, kwh)
    :daily(number, charge) => @set_daily_charge(number, charge, now)
    :charges(number, owed) => @correct_charges(number, owed, now)
    :arrears(number, debt, share) => @set_arrears(number, debt, share)
  }
}

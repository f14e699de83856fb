// The supplier's commands.
part of state

pub type SupplierCommand =
  | today(time.Date)
  | tariff(Tariff)
  | register(MeterNumber)
  | replace(broken: MeterNumber, fitted: MeterNumber)
  | unreplace(broken: MeterNumber, fitted: MeterNumber)
  | allowance(MeterNumber, Allowance)
  | daily(MeterNumber, DailyCharge)
  | charges(MeterNumber, owed: Debt)
  | arrears(MeterNumber, Debt, Percent)

pub fn State.carry_out(edit self, command: SupplierCommand, now: Moment) {
  // **A supplier's command** sets what it names, and changes no other account, and no sale.
  claim identical(@tills, old @tills) and identical(@receipts, old @receipts)
  claim identical(@vendor_accounts, old @vendor_accounts) and identical(@deposits, old @deposits)
  claim identical(@cashups, old @cashups)
  claim command is :replace(_, _) | :unreplace(_, _) or @has_same_numbers(old self)
  claim command is :register(_) | :replace(_, _) | :unreplace(_, _)
    or identical(@unsold, old @unsold)
  claim @tariff == if command is :tariff(tariff) { some(tariff) } else { old @tariff }
  claim @trusted_date
    == if succeeds and command is :today(date) { some(date) } else { old @trusted_date }

  spec meters = old @meters_by_household
  spec is_trusted = (old self).trusts_clock(now)
  claim match command {
    :today(date) => identical(@meters_by_household, meters)
      and if date == local_date(now) { succeeds } else { fails Refusal.clock }
    :tariff(_) => succeeds and identical(@meters_by_household, meters)
    :register(number) => if (old self).has_used(number) {
      fails Refusal.registered and identical(@meters_by_household, meters)
    } else if not is_trusted {
      fails Refusal.clock and identical(@meters_by_household, meters)
    } else {
      succeeds
        and @meters_by_household.differs_only_at(meters, number)
        and @meters_by_household.row(number) == Meter(local_date(now))
        and @unsold.differs_only_at(old @unsold, number)
        and @is_unsold(number)
    }
    :replace(broken, fitted) => if (old @replacements).row(broken) == fitted {
      succeeds and identical(self, old self)
    } else if (old self).is_replaced(broken) {
      fails Refusal.replaced
    } else if (old self).saved_meter(broken) is none {
      fails Refusal.unregistered
    } else if fitted == (old self).household(broken) {
      fails Refusal.registered
    } else if (old self).has_used(fitted) and not (old self).is_spare(fitted) {
      fails Refusal.registered
    } else if not is_trusted {
      fails Refusal.clock
    } else {
      succeeds and @differs_only_by_replacement(old self, broken, fitted)
    }
    :unreplace(broken, fitted) => if (old @replacements).row(broken) != fitted {
      fails Refusal.no_replacement
    } else if (old self).is_replaced(fitted) {
      fails Refusal.replaced
    } else if not (old self).is_unsold(fitted) {
      fails Refusal.sold
    } else {
      succeeds and @differs_only_by_undoing(old self, broken, fitted)
    }
    :allowance(number, _)
      | :daily(number, _)
      | :charges(number, _)
      | :arrears(number, _, _) => match (old self).saved_meter(number) {
        _ if (old self).is_replaced(number) => fails Refusal.replaced
        none => fails Refusal.unregistered
        some(_) if command is :daily(_, _) | :charges(_, _) and not is_trusted =>
          fails Refusal.clock and identical(@meters_by_household, meters)
        some(was)
          if command is :charges(_, owed) and owed.units > was.cents_charged_by(local_date(now)) =>
            fails Refusal.too_much
        some(was) => succeeds
          and @meters_by_household.differs_only_at(meters, @household(number))
          and @saved_meter(number) is some(meter)
          and is_set_by(command, was, meter, local_date(now))
      }
  }

  claim if fails { identical(self, old self) }

  match command {
    :today(date) => {
      if date != local_date(now) { fail Refusal.clock }
      @trusted_date = date
    }
    :tariff(tariff) => @tariff = tariff
    :register(number) => {
      if @has_used(number) { fail Refusal.registered }
      @meters_by_household.insert(number, Meter(@today(now)))
      @unsold.put(number, ())
    }
    :replace(broken, fitted) => @replace_meter(broken, fitted, now)
    :unreplace(broken, fitted) => @undo_replacement(broken, fitted)
    :allowance(number, kwh) => @set_allowance(number, kwh)
    :daily(number, charge) => @set_daily_charge(number, charge, now)
    :charges(number, owed) => @correct_charges(number, owed, now)
    :arrears(number, debt, share) => @set_arrears(number, debt, share)
  }
}

spec fn is_set_by(command: SupplierCommand, was: Meter, meter: Meter, today: time.Date) -> Bool {
  match command {
    :allowance(_, allowance) => meter.is_with_allowance(was, allowance)
    :daily(_, charge) => meter.is_with_daily_charge(was, today, charge)
    :charges(_, owed) => meter.is_with_charges(was, today, owed)
    :arrears(_, debt, share) => meter.is_with_arrears(was, debt, share)
    :today(_) | :tariff(_) | :register(_) | :replace(_, _) | :unreplace(_, _) => false
  }
}

// Replacing a meter, and undoing that. A household's account stays where it was saved, under the
// number of its first meter, so there's nothing to copy. Both only change which number leads to it.
part of state

// Whether REGISTER added the number and it was then left idle, so that its account can be dropped.
fn State.is_spare(self, number: MeterNumber) -> Bool {
  claim result
    == (@meters_by_household.row(number) is some(meter)
      and not @is_replaced(number)
      and @is_unsold(number)
      and meter.allowance == 0
      and meter.daily_charge == 0
      and meter.charges_owed == 0
      and meter.arrears == 0)

  meter = @meters_by_household.get(number) else return false
  not @replacements.has(number) and @unsold.has(number) and meter.is_blank()
}

fn State.replace_meter(edit self, broken: MeterNumber, fitted: MeterNumber, now: Moment) {
  // **REPLACE** gives an unused or spare number the account of one that's in service. Repeating it
  // changes nothing.
  claim if (old @replacements).row(broken) == fitted {
    succeeds and identical(self, old self)
  } else if (old self).is_replaced(broken) {
    fails Refusal.replaced
  } else if (old self).saved_meter(broken) is none {
    fails Refusal.unregistered
  } else if fitted == (old self).household(broken) {
    fails Refusal.registered
  } else if (old self).has_used(fitted) and not (old self).is_spare(fitted) {
    fails Refusal.registered
  } else if not (old self).trusts_clock(now) {
    fails Refusal.clock
  } else {
    succeeds and @differs_only_by_replacement(old self, broken, fitted)
  }

  claim if fails { identical(self, old self) }

  if @replacements.get(broken) == fitted { return }

  @check_in_service(broken)
  if @has_used(fitted) and not @is_spare(fitted) { fail Refusal.registered }

  // An idle meter is spare itself. If it replaced itself, the account that it's handing over would
  // be dropped below.
  household = @household(broken)
  if fitted == household { fail Refusal.registered }
  @check_clock(now)

  @meters_by_household.remove(fitted)  // A spare meter has an empty account of its own.
  @households.insert(fitted, household)
  @replacements.insert(broken, fitted)
  @unsold.put(fitted, ())
}

fn State.undo_replacement(edit self, broken: MeterNumber, fitted: MeterNumber) {
  // **UNREPLACE** undoes a replacement that stands, until its new number has had a sale or has been
  // replaced in its turn.
  claim if (old @replacements).row(broken) != fitted {
    fails Refusal.no_replacement
  } else if (old self).is_replaced(fitted) {
    fails Refusal.replaced
  } else if not (old self).is_unsold(fitted) {
    fails Refusal.sold
  } else {
    succeeds and @differs_only_by_undoing(old self, broken, fitted)
  }

  claim if fails { identical(self, old self) }

  if @replacements.get(broken) != fitted { fail Refusal.no_replacement }
  @check_not_replaced(fitted)
  if not @unsold.has(fitted) { fail Refusal.sold }

  @households.remove(fitted)
  @replacements.remove(broken)
  @unsold.remove(fitted)
}

// ## Terms for the claims

spec fn State.is_unsold(self, number: MeterNumber) -> Bool { @unsold.row(number) is not none }

spec fn State.has_same_numbers(self, was: State) -> Bool {
  identical(@replacements, was.replacements) and identical(@households, was.households)
}

// Whether this is `was`, except that `fitted` has taken over from `broken`, and has no account of
// its own.
spec fn State.differs_only_by_replacement(
  self,
  was: State,
  broken: MeterNumber,
  fitted: MeterNumber,
) -> Bool {
  @differs_only_in_numbers(
    State { ..was, meters_by_household: @meters_by_household },
    broken,
    fitted,
  )
    and @meters_by_household.differs_only_at(was.meters_by_household, fitted)
    and @meters_by_household.row(fitted) is none
    and @replacements.row(broken) == fitted
    and @households.row(fitted) == was.household(broken)
    and @is_unsold(fitted)
}

// Whether this is `was`, except that `broken` is back in service, and `fitted` is forgotten.
spec fn State.differs_only_by_undoing(
  self,
  was: State,
  broken: MeterNumber,
  fitted: MeterNumber,
) -> Bool {
  @differs_only_in_numbers(was, broken, fitted)
    and not @is_replaced(broken)
    and @households.row(fitted) is none
    and not @is_unsold(fitted)
}

spec fn State.differs_only_in_numbers(
  self,
  was: State,
  broken: MeterNumber,
  fitted: MeterNumber,
) -> Bool {
  identical(self, State {
    ..was,
    replacements: @replacements,
    households: @households,
    unsold: @unsold,
  })
    and @replacements.differs_only_at(was.replacements, broken)
    and @households.differs_only_at(was.households, fitted)
    and @unsold.differs_only_at(was.unsold, fitted)
}

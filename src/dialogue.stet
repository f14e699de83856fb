// Carries out the requests of a caller who has signed in. A change gets its reply only once it's
// safely on disk.
import server/config { Tokens }
import server/rules
import server/store
import ./meter { MeterNumber }
import ./places { Place, Places }
import ./protocol { Request, Role }
import ./refusal { Refusal }
import ./replies
import ./sale
import ./state { database, State }

// What the server remembers about one connection.
pub type Session {
  role: Role,
  name: Text,
  place: Place?,
  selected: MeterNumber? = none,
  pub readonly has_quit: Bool = false,
}
  // A vendor holds one of its own places for as long as it's signed in. The supplier needs none.
  claim if @role is :vendor {
    @place is some(place) and place.vendor == @name
  } else {
    @place is none
  }

pub fn Session.new(role: Role, name: Str) -> Session {
  place: Place? = match role {
    :vendor => Places.enter(name) else fail Refusal.busy
    :supplier => none
  }

  Session { role, name, place }
}

pub fn Session.welcome(self) -> Text {
  match @role {
    :vendor => "HELLO {@name}\n{@status()}"
    :supplier => "HELLO {@name}\nOK"
  }
}

// `vendors` are those who can sign in.
pub fn Session.answer(edit self, line: [u8], vendors: Tokens) -> Text {
  // **Whatever a caller sends,** only the supplier sets prices and terms, and only a vendor sells.
  claim @name == old @name and @role == old @role
  claim before State.carry_out(_, _, _) { old @role is :supplier }
  claim before State.deposit(_, _, _, _, _) { old @role is :supplier }
  claim before State.void(_, _) { old @role is :supplier }
  claim before State.set_limit(_, _, _, _) { old @role is :supplier }
  claim before State.closed_cashup(_, _, _, _) { old @role is :supplier }
  claim before State.cash_up(_, _, _) { old @role is :vendor }
  claim before State.quote(_, _, _, _, _) { old @role is :vendor }
  claim before State.confirm(_, _, _, _, _) { old @role is :vendor }

  // **What's carried out** is what the line says.
  claim before Session.respond(_, request, _) { protocol.parse(line, old @role) returned request }
  claim if @selected is some(number) and @selected != old @selected {
    protocol.parse returned :meter(number)
  }

  // **Any line that isn't understood may have been meant to name another meter.** So none is
  // selected after it, unless all that's wrong is the figure in an AMOUNT.
  claim if @selected is not none {
    protocol.parse returned _ or protocol.parse failed Refusal.bad_amount
  }

  request = protocol.parse(line, @role) catch reason {
    if reason is not :bad_amount { @selected = none }
    fail reason
  }

  @respond(request, vendors)
}

fn Session.respond(edit self, request: Request, vendors: Tokens) -> Text {
  // **A caller acts only as itself,** and only on the meter, the amount and the sale that it named.
  claim @name == old @name and @role == old @role
  claim before State.quote(_, vendor, number, paid, _) {
    vendor == old @name and old @selected == number and request == :amount(paid)
  }

  claim before State.cancel(_, vendor, number) {
    vendor == old @name and request == :cancel(number)
  }

  claim before State.finish(_, vendor, number) { vendor == old @name and request == :done(number) }
  claim before State.cash_up(_, vendor, number) {
    vendor == old @name and request == :cash_up(number)
  }

  claim before State.carry_out(_, command, _) { request == :setup(command) }
  claim before State.void(_, reference) { request == :void(reference) }
  claim before State.set_limit(_, vendor, limit, _) { request == :limit(vendor, limit) }
  claim before State.deposit(_, vendor, reference, amount, _) {
    request == :deposit(vendor, reference, amount)
  }

  claim before State.closed_cashup(_, vendor, number, _) { request == :read_cashup(vendor, number) }

  // **A voucher** is newly drawn, and is issued only by CONFIRM.
  claim before State.confirm(_, vendor, number, _, voucher) {
    vendor == old @name and request == :confirm(number) and sale.random_voucher returned voucher
  }

  // **A command is acknowledged** only if its change was made.
  claim if succeeds {
    match request {
      :setup(_) => State.carry_out returned _
      :amount(_) => State.quote returned _
      :confirm(_) => State.confirm returned _
      :cancel(_) => State.cancel returned _
      :done(_) => State.finish returned _
      :deposit(_, _, _) => State.deposit returned _
      :void(_) => State.void returned _
      :limit(_, _) => State.set_limit returned _
      :cash_up(_) => State.cash_up returned _
      :meter(_) | :read_cashup(_, _) | :status | :balance | :prices | :help | :quit => true
    }
  }

  // **A meter stays selected** only if the latest METER named it and was accepted, until a quote.
  claim match request {
    :meter(number) => @selected == if succeeds { some(number) } else { none }
    :amount(_) => @selected == if succeeds { none } else { old @selected }
    else => @selected == old @selected
  }

  match request {
    :setup(command) => {
      change((state, now) => state.carry_out(command, now))
      "OK Saved."
    }
    :meter(number) => @select(number)
    :amount(paid) => {
      @check_no_unfinished_sale()
      number = @selected else fail Refusal.no_meter
      quote = change((state, now) => state.quote(@name, number, paid, now))
      @selected = none  // The next customer's money mustn't go to this meter.
      replies.quote(quote)
    }
    :confirm(number) => {
      voucher = sale.random_voucher()
      replies.receipt(change((state, now) => state.confirm(@name, number, now, voucher)))
    }
    :done(number) => {
      change((state, _) => state.finish(@name, number))
      "OK Sale {number} is finished."
    }
    :cancel(number) => {
      change((state, _) => state.cancel(@name, number))
      "OK Sale {number} is canceled. Hand back any money."
    }
    :status => @status()
    :balance => @balance(vendors)
    :deposit(vendor, reference, amount) => {
      change((state, _) => state.deposit(vendor, reference, amount, vendors.names()))
      "OK Saved."
    }
    :void(reference) => {
      change((state, _) => state.void(reference))
      "OK Saved."
    }
    :limit(vendor, limit) => {
      change((state, _) => state.set_limit(vendor, limit, vendors.names()))
      "OK Saved."
    }
    :cash_up(number) =>
      replies.cashup(@name, number, change((state, _) => state.cash_up(@name, number)))
    :read_cashup(vendor, number) => {
      current = vendors.names()
      shift =
        store.read_state(database.state(), state => state.closed_cashup(vendor, number, current))
      replies.cashup(vendor, number, shift)
    }
    :prices => replies.prices(database.state().prices())
    :help => replies.help(protocol.usages(@role))
    :quit => {
      @has_quit = true
      "OK Goodbye."
    }
  }
}

fn Session.status(self) -> Text {
  claim before State.unfinished_sale(_, vendor) { vendor == @name }
  claim before State.has_useless_voucher(_, vendor) { vendor == @name }

  state = database.state()
  replies.status(state.unfinished_sale(@name), state.has_useless_voucher(@name))
}

fn Session.balance(self, vendors: Tokens) -> Text {
  // **A vendor sees only its own account.**
  claim before State.vendor_account(_, vendor) { @role is :supplier or vendor == @name }
  claim if @role is :vendor { State.vendors never called }

  state = database.state()
  names: List<Text> = match @role {
    :vendor => [@name]
    :supplier => state.vendors(vendors.names())
  }

  names.map(name => replies.vendor_account(name, state.vendor_account(name))).join("") + "OK"
}

fn Session.check_no_unfinished_sale(self) {
  if @role is :vendor and database.state().unfinished_sale(@name) is not none {
    fail Refusal.unfinished
  }
}

fn Session.select(edit self, number: MeterNumber) -> Text {
  @selected = none
  @check_no_unfinished_sale()
  meter = database.state().current_meter(number, Clock.now())
  @selected = number
  replies.meter(number, meter)
}

// Runs `apply` on a draft of the State, and waits until its edits are on disk. If it fails, they're
// discarded.
fn change<T: Copy + Owned>(apply: fn(edit State, Moment) -> T fails Refusal) -> T {
  database.change(rules.no_caller(), (state, tx) => apply(edit state, tx.now))
}

// Parses a line into a request. README.md lists the commands.
import time { Date }
import ./amounts {
  Allowance, CreditLimit, DailyCharge, Debt, DepositAmount, Kwh, Payment, Percent, Price, Rand,
  RandPerKwh, StepLimit,
}
import ./meter { MeterNumber }
import ./refusal { Refusal }
import ./sale { SaleNumber }
import ./shift { CashupNumber }
import ./state { SetupCommand }
import ./tariff { Step, Tariff }
import ./vendor_account { Reference }

pub type Role = vendor | supplier

pub type Request =
  | setup(SetupCommand)
  | meter(MeterNumber)
  | amount(Payment)
  | confirm(SaleNumber)
  | cancel(SaleNumber)
  | done(SaleNumber)
  | status
  | balance
  | deposit(vendor: Text, Reference, DepositAmount)
  | void(Reference)
  | limit(vendor: Text, CreditLimit?)
  | cash_up(CashupNumber)
  | read_cashup(vendor: Text, CashupNumber)
  | prices
  | help
  | quit

// `role` is who may use the command, and none means anyone who has signed in.
table Verb  | role: Role? | usage: Str {
  meter     | none        | "METER number"
  amount    | :vendor     | "AMOUNT rands"
  confirm   | :vendor     | "CONFIRM sale"
  cancel    | :vendor     | "CANCEL sale"
  done      | :vendor     | "DONE sale"
  status    | :vendor     | "STATUS"
  prices    | none        | "PRICES"
  today     | :supplier   | "TODAY YYYY-MM-DD"
  tariff    | :supplier   | "TARIFF [kWh@price ...] price"
  register  | :supplier   | "REGISTER meter"
  replace   | :supplier   | "REPLACE old new"
  unreplace | :supplier   | "UNREPLACE old new"
  allowance | :supplier   | "ALLOWANCE meter kWh"
  daily     | :supplier   | "DAILY meter rands"
  charges   | :supplier   | "CHARGES meter rands"
  arrears   | :supplier   | "ARREARS meter rands percent"
  balance   | none        | "BALANCE"
  deposit   | :supplier   | "DEPOSIT vendor reference rands"
  void      | :supplier   | "VOID reference"
  limit     | :supplier   | "LIMIT vendor rands|none"
  cashup    | none        | "CASHUP number"
  help      | none        | "HELP"
  quit      | none        | "QUIT"
}

fn Verb.is_for(self, role: Role) -> Bool { @role is none or @role == role }

fn Verb.usage_for(self, role: Role) -> Text {
  if self is :cashup and role is :supplier { "CASHUP vendor number" } else { @usage }
}

pub fn usages(role: Role) -> List<Text> {
  Verb.all.filter(verb => verb.is_for(role)).map(verb => verb.usage_for(role))
}

// Whether a command could have the text as one of its arguments.
pub fn is_one_word(text: Str) -> Bool { text.words().list() == [text] }

// A connection's first line is a role and a token.
pub fn parse_sign_in(line: [u8]) -> (Role, Text)? {
  [role, token] = (try line.utf8()).words().list() else return none
  (try Role.from_name(role.lower_ascii()), token)
}

pub fn parse(line: [u8], role: Role) -> Request {
  // **Only the supplier** sets prices, terms and limits or records deposits, and only a vendor
  // sells.
  claim if succeeds and result is :setup(_) | :deposit(_, _, _) | :void(_) | :limit(_, _) {
    role is :supplier
  }

  claim if succeeds and result is :amount(_) | :confirm(_) | :cancel(_) | :done(_) | :status {
    role is :vendor
  }

  // **Only the supplier** names another's cash-up, and only a vendor closes one.
  claim if succeeds and result is :read_cashup(_, _) { role is :supplier }
  claim if succeeds and result is :cash_up(_) { role is :vendor }

  text = line.utf8_lossy()
  words = text.words().list()
  first = words.first() else fail Refusal.unknown
  verb = Verb.from_name(first.lower_ascii()) else fail Refusal.unknown
  if not verb.is_for(role) { fail Refusal.forbidden }

  match (verb, words[1..]) {
    (:meter, [number]) => :meter(parse_meter(number))
    (:meter, _) => fail Refusal.bad_meter  // A number is often typed in groups.
    (:amount, [rands]) => :amount(parse_rands(rands, Payment.of, :bad_amount))
    (:confirm, [number]) => :confirm(parse_sale(number))
    (:cancel, [number]) => :cancel(parse_sale(number))
    (:done, [number]) => :done(parse_sale(number))
    (:status, []) => :status
    (:prices, []) => :prices
    (:today, [date]) => :setup(:today(Date.parse(date) else fail Refusal.bad_date))
    (:tariff, steps) => :setup(:tariff(parse_tariff(steps) else fail Refusal.bad_tariff))
    (:register, [number]) => :setup(:register(parse_meter(number)))
    (:replace, [broken, fitted]) => :setup(:replace(parse_meter(broken), parse_meter(fitted)))
    (:unreplace, [broken, fitted]) => :setup(:unreplace(parse_meter(broken), parse_meter(fitted)))
    (:allowance, [number, kwh]) =>
      :setup(:allowance(parse_meter(number), parse_kwh(kwh, Allowance.of, :bad_allowance)))
    (:daily, [number, rands]) =>
      :setup(:daily(parse_meter(number), parse_rands(rands, DailyCharge.of, :bad_charge)))
    (:charges, [number, rands]) => {
      owed = parse_rands(rands, Debt.of, :bad_owed)  // A bad figure is refused before a bad meter.
      :setup(:charges(parse_meter(number), owed))
    }
    (:arrears, [number, rands, percent]) => :setup(
      :arrears(
        parse_meter(number),
        parse_rands(rands, Debt.of, :bad_arrears),
        parse_whole(percent, Percent.of, :bad_arrears),
      )
    )
    (:balance, []) => :balance
    (:deposit, [vendor, reference, rands]) => :deposit(
      vendor,
      parse_reference(reference),
      parse_rands(rands, DepositAmount.of, :bad_deposit),
    )
    (:void, [reference]) => :void(parse_reference(reference))
    (:limit, [vendor, rands]) => :limit(vendor, parse_limit(rands))
    (:cashup, [number]) if role is :vendor => :cash_up(parse_cashup(number))
    (:cashup, [vendor, number]) if role is :supplier => :read_cashup(vendor, parse_cashup(number))
    (:help, []) => :help
    (:quit, []) => :quit
    else => fail Refusal.arguments
  }
}

fn parse_meter(word: Str) -> MeterNumber { MeterNumber.of(word) else fail Refusal.bad_meter }

fn parse_sale(word: Str) -> SaleNumber { parse_whole(word, SaleNumber.of, :no_sale) }

fn parse_cashup(word: Str) -> CashupNumber { parse_whole(word, CashupNumber.of, :no_cashup) }

fn parse_reference(word: Str) -> Reference {
  Reference.of(word.upper_ascii()) else fail Refusal.bad_deposit
}

fn parse_limit(word: Str) -> CreditLimit? {
  if word.equals_no_case_ascii("none") { return none }
  some(parse_rands(word, CreditLimit.of, :bad_limit))
}

// Reads words such as `50@2.10 350@2.65 3.80`.
fn parse_tariff(words: [Str]) -> Tariff? {
  top_price = try parse_price(try words.last())
  var steps = List<Step>()
  for word in words[..words.size - 1] {
    (limit, price) = word.cut('@')
    up_to = try StepLimit.of(try parse_quantity<Kwh>(limit))
    steps.push(Step { up_to, price: try parse_price(try price) })
  }

  Tariff.of(steps, top_price)
}

fn parse_price(word: Str) -> Price? { Price.of(try parse_decimal<RandPerKwh>(word)) }

// ## Figures

fn parse_rands<T: Owned>(word: Str, in_range: fn(Rand) -> T?, refusal: Refusal) -> T {
  checked(parse_quantity<Rand>(word), in_range, refusal)
}

fn parse_kwh<T: Owned>(word: Str, in_range: fn(Kwh) -> T?, refusal: Refusal) -> T {
  checked(parse_quantity<Kwh>(word), in_range, refusal)
}

fn parse_whole<T: Owned>(word: Str, in_range: fn(Int) -> T?, refusal: Refusal) -> T {
  checked(word.parse_digits(10), in_range, refusal)
}

// A malformed figure, which is none, gets the same refusal as one that `in_range` turns down.
fn checked<N, T: Owned>(figure: N?, in_range: fn(N) -> T?, refusal: Refusal) -> T {
  in_range(figure else fail refusal) else fail refusal
}

// Reads rands or kWh. In a figure such as 1.500, the point may be meant to divide thousands.
fn parse_quantity<D: Decimal>(word: Str) -> D? {
  (_, fraction) = word.cut('.')
  if fraction is some(digits) and digits.size > 2 { none } else { parse_decimal<D>(word) }
}

// Signs and exponents are refused, since at a till they can only be typing mistakes.
fn parse_decimal<D: Decimal>(word: Str) -> D? {
  if word.bytes.all(c => c is '0'..='9' | '.') { D.read(word) } else { none }
}

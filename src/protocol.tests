fn parsed(line: [u8], role: Role) -> Text {
  "{parse(line, role)}" catch reason { "ERR {reason.name}" }
}

test "a tariff that's malformed, out of range or doesn't rise is refused" {
  steps =
    each("", "0", "100.0001", "2.00001", "-2", "1e1", "50@2", "2 3", "0@1 2", "50@3 2", "5@1@1 2")
  expect parse("TARIFF {steps}", :supplier) fails :bad_tariff
}

test "a tariff has at most ten prices" {
  nine_steps = List.filled_by(9, i => "{i + 1}@1").join(" ")
  expect parse("TARIFF {nine_steps} 2", :supplier) is :setup(:tariff(_))
  expect parse("TARIFF {nine_steps} 10@1 2", :supplier) fails :bad_tariff
}

const only_for_vendors: [Verb] = [:amount, :confirm, :cancel, :done, :status]
const for_both: [Verb] = [:meter, :prices, :balance, :cashup, :help, :quit]

// The claims on `parse` say which requests a role can make, but not how the rest are refused.
test "whatever follows its first word, a command is forbidden just if it's the other role's" (
  rest: List<u8>,
) {
  for verb in Verb.all {
    for role in Role.all {
      is_allowed = for_both.has(verb) or only_for_vendors.has(verb) == (role is :vendor)
      expect (parsed(concat([verb.name, " ", rest]), role) != "ERR forbidden") == is_allowed
    }
  }
}

test "an amount is in rands and whole cents, and has a limit" {
  expect parse("AMOUNT 49.9", :vendor) == :amount(49.90)
  expect parse("AMOUNT 100000", :vendor) == :amount(100_000)

  amount = each("-5", "+5", "1e3", "1.005", "1,50", "100000.01", ".", "99999999999999999999")
  expect parse("AMOUNT {amount}", :vendor) fails :bad_amount
}

test "every value in range is read as it was written" (
  paid: Payment,
  sale: SaleNumber,
  kwh: Allowance,
  charge: DailyCharge,
  debt: Debt,
  share: Percent,
  step: Step,
) {
  expect parse("AMOUNT {paid}", :vendor) == :amount(paid)
  expect parse("CONFIRM {sale}", :vendor) == :confirm(sale)
  expect parse("CANCEL {sale}", :vendor) == :cancel(sale)
  expect parse("DONE {sale}", :vendor) == :done(sale)

  meter: MeterNumber = each("04123456789", "0412345678901")
  expect parse("METER {meter}", :vendor) == :meter(meter)
  expect parse("REGISTER {meter}", :supplier) == :setup(:register(meter))
  expect parse("ALLOWANCE {meter} {kwh}", :supplier) == :setup(:allowance(meter, kwh))
  expect parse("DAILY {meter} {charge}", :supplier) == :setup(:daily(meter, charge))
  expect parse("ARREARS {meter} {debt} {share}", :supplier) == :setup(:arrears(meter, debt, share))
  expect parse("TARIFF {step.up_to}@{step.price} 100", :supplier)
    == :setup(:tariff(Tariff { steps: [step], top_price: 100 }))
}

test "a malformed term is refused, and never rounded or taken as zero" {
  bad = each("x", "-1", "1,5", "1.005", "R5")
  expect parse("ALLOWANCE 04123456789 {bad}", :supplier) fails :bad_allowance
  expect parse("DAILY 04123456789 {bad}", :supplier) fails :bad_charge
  expect parse("ARREARS 04123456789 {bad} 25", :supplier) fails :bad_arrears
  expect parse("ARREARS 04123456789 300 {bad}", :supplier) fails :bad_arrears
  expect parse("CONFIRM {bad}", :vendor) fails :no_sale
}

// Each line that has the figure in one of the places where HELP asks for rands or kWh.
fn lines_with(figure: Str) -> List<(Text, Role)> {
  var lines = List<(Text, Role)>()
  for role in Role.all {
    for usage in usages(role) {
      line = usage
        .replace("[kWh@price ...] price", "kWh@2 3")
        .replace("|none", "")
        .replace("meter", "04123456789")
        .replace("percent", "25")
      for unit in ["rands", "kWh"] {
        if line.contains(unit) { lines.push((line.replace(unit, figure), role)) }
      }
    }
  }

  lines
}

type Tenths = Int where 1 <= it <= 10_000
type FewZeros = Int where 0 <= it <= 8

test "in every command, rands and kWh may have two digits after the point, and no more" (
  tenths: Tenths,
  zeros: FewZeros,
) {
  figure = "{tenths / 10}.{tenths % 10}"
  padded = lines_with(figure + "0".repeat(zeros))
  is_allowed = 1 + zeros <= 2
  expect padded.size >= 8

  for i, (line, role) in lines_with(if is_allowed { figure } else { "x" }) {
    expect parsed(line, role).starts_with("ERR bad_") != is_allowed
    expect parsed(padded[i].0, role) == parsed(line, role)
  }
}

test "a price has up to four places, and then any number of zeros" (price: Price, zeros: FewZeros) {
  word = "{price}{"0".repeat(zeros)}"
  expect parse("TARIFF 50@{word} {word}", :supplier)
    == :setup(:tariff(Tariff { steps: [Step { up_to: 50, price }], top_price: price }))
}

test "a meter number has 11 or 13 digits and nothing else" {
  number = each("0412345678", "041234567890", "04123456789012", "0412345678x")
  expect parse("REGISTER {number}", :supplier) fails :bad_meter
}

test "REPLACE and UNREPLACE take the old meter's number and the new one's, only from the supplier" {
  (verb, command) = each(
    ("REPLACE", SetupCommand.replace("04123456789", "0412345678902")),
    ("UNREPLACE", SetupCommand.unreplace("04123456789", "0412345678902")),
  )
  line = "{verb.lower_ascii()} 04123456789 0412345678902"
  expect parse(line, :supplier) == :setup(command)
  expect parse(line, :vendor) fails :forbidden
  expect usages(:supplier).has("{verb} old new") and not usages(:vendor).has("{verb} old new")

  for words in ["123 04123456789", "04123456789 123"] {
    expect parse("{verb} {words}", :supplier) fails :bad_meter
  }

  for words in ["", "04123456789", "04123456789 04123456780 04123456781"] {
    expect parse("{verb} {words}", :supplier) fails :arguments
  }
}

test "CHARGES takes a meter and a figure in range, and only from the supplier" (owed: Debt) {
  line = "charges 04123456789 {owed}"
  expect parse(line, :supplier) == :setup(:charges("04123456789", owed))
  expect parse(line, :vendor) fails :forbidden
  expect usages(:supplier).has("CHARGES meter rands")

  for words in ["04123456789 -1", "04123456789 10000000.01", "04123456789 R5", "123 x"] {
    expect parse("CHARGES {words}", :supplier) fails :bad_owed
  }

  expect parse("CHARGES 123 10000000", :supplier) fails :bad_meter
  expect parse("CHARGES 04123456789", :supplier) fails :arguments
}

test "a blank line isn't a command" { expect parse(each("", " "), :vendor) fails :unknown }

test "TODAY takes one real date, written as YYYY-MM-DD" (date: Date) {
  expect parse("today {date}", :supplier) == :setup(:today(date))
  expect parse("TODAY {date}", :vendor) fails :forbidden
  for words in ["", "{date} 12:00"] { expect parse("TODAY {words}", :supplier) fails :arguments }

  for bad in [
    "2027-02-29", "2027-13-01", "2027-01-00", "2027-1-9", "20270109", "2027-01-09Z", "x",
  ] {
    expect parse("TODAY {bad}", :supplier) fails :bad_date
  }
}

test "a deposit's reference ignores case, and its vendor's name doesn't" (amount: DepositAmount) {
  expect parse("deposit Spaza fnb-1 {amount}", :supplier) == :deposit("Spaza", "FNB-1", amount)
  expect parse("VOID {"z".repeat(32)}", :supplier) == :void("Z".repeat(32))
}

test "a malformed deposit is refused" {
  for rands in ["0", "0.001", "10000000.01", "-5", "1e3", "R5"] {
    expect parse("DEPOSIT spaza X {rands}", :supplier) fails :bad_deposit
  }

  for reference in ["A".repeat(33), "FNB_1", "É", "ſ"] {
    expect parse("DEPOSIT spaza {reference} 5", :supplier) fails :bad_deposit
    expect parse("VOID {reference}", :supplier) fails :bad_deposit
  }

  for line in ["DEPOSIT spaza 5", "DEPOSIT spaza X 5 5", "VOID", "VOID spaza X"] {
    expect parse(line, :supplier) fails :arguments
  }
}

test "a limit is an amount in range, or none" (limit: CreditLimit) {
  expect parse("LIMIT spaza {limit}", :supplier) == :limit("spaza", limit)
  expect parse("LIMIT spaza {each("none", "NONE")}", :supplier) == :limit("spaza", none)
  for bad in ["-1", "10000000.01", "1.005", "no", "R5"] {
    expect parse("LIMIT spaza {bad}", :supplier) fails :bad_limit
  }
}

test "a vendor's CASHUP takes a number, and the supplier's a name too" (number: CashupNumber) {
  expect parse("CASHUP {number}", :vendor) == :cash_up(number)
  expect parse("CASHUP spaza {number}", :supplier) == :read_cashup("spaza", number)
  expect parse("CASHUP spaza {number}", :vendor) fails :arguments
  expect parse("CASHUP {number}", :supplier) fails :arguments
  for bad in ["0", "-1", "1.0", "x", "99999999999999999999"] {
    expect parse("CASHUP {bad}", :vendor) fails :no_cashup
    expect parse("CASHUP spaza {bad}", :supplier) fails :no_cashup
  }
}

test "each role's help has its own commands for accounts" {
  expect usages(:vendor).last_items(4) == ["BALANCE", "CASHUP number", "HELP", "QUIT"]
  expect usages(:supplier).last_items(7)[..5] == [
    "BALANCE",
    "DEPOSIT vendor reference rands",
    "VOID reference",
    "LIMIT vendor rands|none",
    "CASHUP vendor number",
  ]
}

test "a name is one word just if LIMIT can name it" (name: Text) {
  is_named = (parse("LIMIT {name} 5", :supplier) == :limit(name, 5)) catch _ { false }
  expect is_one_word(name) == is_named
}

test "only the characters that divide a command's words divide a name" {
  for name in ["", " ", "joe spaza", " joe", "joe ", "joe\tspaza", "joe\u{C}spaza", "joe\rspaza"] {
    expect not is_one_word(name)
  }

  for name in ["joe-spaza", "Zoë's", "joe\u{A0}spaza"] {
    expect is_one_word(name) and parse("LIMIT {name} 5", :supplier) == :limit(name, 5)
  }
}

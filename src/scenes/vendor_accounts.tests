// What each vendor owes the supplier, and its cash-ups.
import tasks
import server/scenarios { move_clock }
import ../amounts { Kwh, Rand }
import ../samples { home, Shop, Sum }
import ./helpers {
  added, balance, bought, confirm_during, connect, connect_many, field, is_saved, listed,
  lose_power, outcome, pass_days, quote, restart, save, sell, send, set_local_time, with_shop,
}

with scenarios

// ## Takings, deposits and limits

test "a sale's takings leave out its change, and count once, when it's first confirmed" {
  with_shop(() => {
    _ = quote("spaza", "50")
    expect outcome("spaza", "CANCEL 1") == "OK"
    _ = quote("spaza", "150.10")
    expect balance("spaza", "taken") == "R0.00"

    for request in ["CONFIRM 2", "CONFIRM 2", "DONE 2", "CONFIRM 2"] {
      expect outcome("spaza", request) == "OK"
      expect balance("spaza", "taken") == "R150.00" and balance("spaza", "owes") == "R150.00"
    }

    expect balance("garage", "taken") == "R0.00"
    expect not send("garage", "BALANCE").contains("spaza")
    expect outcome("garage", "BALANCE spaza") == "arguments"
  })
}

test "the supplier sees the vendors in order, and a former one only if it had a sale" {
  with_shop(() => {
    _ = sell("spaza", "20")
    _ = quote("garage", "20")
    expect listed() == ["garage", "spaza"]

    restart(vendors: ["tavern", "cafe", "Zoo"])
    expect listed() == ["Zoo", "cafe", "spaza", "tavern"]
  })
}

test "a deposit counts once, and its reference is never used for another" {
  with_shop(() => {
    _ = sell("spaza", "100")
    for request in ["DEPOSIT spaza abc-1 60", "DEPOSIT spaza ABC-1 60.00"] {
      expect is_saved(request)
      expect balance("spaza", "deposited") == "R60.00" and balance("spaza", "owes") == "R40.00"
    }

    for (request, word) in [
      ("DEPOSIT spaza ABC-1 60.01", "reference"),
      ("DEPOSIT garage ABC-1 60", "reference"),
      ("DEPOSIT office ABC-1 60", "no_vendor"),
      ("VOID ABC-2", "no_deposit"),
    ] {
      expect outcome("office", request) == word
    }

    expect is_saved("DEPOSIT spaza ABC-2 40.01") and balance("spaza", "ahead") == "R0.01"
    for _ in 0..2 {
      expect is_saved("VOID Abc-1") and balance("spaza", "owes") == "R59.99"
    }

    expect outcome("office", "DEPOSIT spaza ABC-1 60") == "reference"
    expect balance("garage", "deposited") == "R0.00"
  })
}

test "whatever fails during a deposit or its voiding, repeating it counts once" {
  (request, deposited) = each(("DEPOSIT spaza B 7", "R12.00"), ("VOID A", "R0.00"))
  with_shop(() => {
    expect is_saved("DEPOSIT spaza A 5")
    first = simulate(() => outcome("office", request))

    lose_power()
    if first == "OK" { expect balance("spaza", "deposited") == deposited }
    expect outcome("office", request) == "OK"
    expect balance("spaza", "deposited") == deposited
  })
}

test "when one reference is given to two vendors at once, only one gets it" {
  with_shop(() => {
    vendors = ["spaza", "garage"]
    for vendor in vendors { _ = connect("office {vendor}") }
    outcomes = simulate(only: [], () => {
      tasks.map(vendors, vendor => outcome("office {vendor}", "DEPOSIT {vendor} A 5"))
    })

    expect outcomes.sorted() == ["OK", "reference"]
    for i, vendor in vendors {
      expect balance(vendor, "deposited") == if outcomes[i] == "OK" { "R5.00" } else { "R0.00" }
    }
  })
}

test "a sale may reach the limit and not pass it, and can be tried again after a deposit" {
  with_shop(() => {
    expect is_saved("LIMIT spaza 99.99") and balance("spaza", "limit") == "R99.99"
    expect quote("spaza", "100.10").starts_with("ERR credit")
    expect is_saved("DEPOSIT spaza A 0.01")
    offer = send("spaza", "AMOUNT 100.10")
    expect offer.starts_with("QUOTE 1")

    expect is_saved("VOID A") and outcome("spaza", "CONFIRM 1") == "credit"
    expect send("spaza", "STATUS").ends_with(offer) and bought("office") == "0.0"
    expect is_saved("DEPOSIT spaza B 0.01") and outcome("spaza", "CONFIRM 1") == "OK"
    expect balance("spaza", "owes") == "R99.99"
    expect outcome("spaza", "DONE 1") == "OK"

    expect quote("spaza", "1").starts_with("ERR credit")
    _ = sell("garage", "1000")
    expect is_saved("LIMIT spaza none") and balance("spaza", "limit") == "none"
    expect outcome("spaza", "AMOUNT 100000") == "OK"
  })
}

test "a vendor that's over its limit can still hand out an allowance" {
  with_shop(() => {
    _ = sell("spaza", "100")
    save(["LIMIT spaza 0", "ALLOWANCE {home} 50"])
    expect quote("spaza", "0.25").starts_with("ERR credit")

    // R0.24 buys nothing, so it all comes back as change.
    expect field(sell("spaza", each("0", "0.24")), "UNITS") == "50.0 kWh"
    expect balance("spaza", "owes") == "R100.00"
  })
}

test "a sale's other refusals come before credit" {
  with_shop(() => {
    _ = quote("spaza", "100")
    expect outcome("garage", "METER {home}") == "OK"
    save(["LIMIT spaza 0", "LIMIT garage 0", "TARIFF 3"])
    expect outcome("spaza", "CONFIRM 1") == "stale" and outcome("spaza", "AMOUNT 5") == "unfinished"

    move_clock(24h * 8)
    expect outcome("spaza", "CONFIRM 1") == "clock" and outcome("garage", "AMOUNT 5") == "clock"
  })
}

test "a former vendor is listed if it ever had a limit or a deposit" {
  with_shop(() => {
    expect is_saved("LIMIT garage none")
    save(each(["LIMIT spaza 5", "LIMIT spaza none"], ["DEPOSIT spaza A 5", "VOID A"]))

    restart(vendors: ["tavern"])
    expect listed() == ["spaza", "tavern"]
    expect is_saved("LIMIT spaza 1") and outcome("office", "LIMIT garage 1") == "no_vendor"
  })
}

test "when the supplier takes credit away during a confirmation, neither change is lost" {
  (request, if_sold, if_refused) =
    each(("VOID A", "R100.00", "R0.00"), ("LIMIT spaza 0", "R40.00", ""))
  with_shop(() => {
    save(["LIMIT spaza 40", "DEPOSIT spaza A 60"])
    _ = quote("spaza", "100")
    (confirm, supplier) = confirm_during(request)
    expect supplier == "OK" and (confirm, bought("office")) is ("OK", "50.0") | ("credit", "0.0")
    expect balance("spaza", "owes") == if confirm == "OK" { if_sold } else { if_refused }
    expect balance("spaza", "limit") == if request == "VOID A" { "R40.00" } else { "R0.00" }
  })
}

// ## Cash-ups

test "a cash-up totals the sales since the last, and is repeated even during a sale" {
  with_shop(() => {
    save(["ALLOWANCE {home} 50", "DAILY {home} 3.50", "ARREARS {home} 300 25"])

    set_local_time("2027-01-12T09:05")
    _ = sell("spaza", "200.10")
    _ = sell("garage", "20")
    _ = quote("spaza", "20")
    expect outcome("spaza", "CASHUP 1") == "unfinished"
    expect outcome("spaza", "CASHUP 2") == "no_cashup" and outcome("spaza", "CANCEL 2") == "OK"

    // The clock has been set back.
    set_local_time("2027-01-11T23:59")
    _ = sell("spaza", "10.10")
    expect outcome("office", "CASHUP spaza 1") == "no_cashup"
    first = send("spaza", "CASHUP 1")
    expect first == """
      CASHUP 1 for spaza
      SALES 2
      FIRST sale 1 on 2027-01-12 09:05
      LAST sale 3 on 2027-01-11 23:59
      PAID R210.20
      ARREARS R52.56
      CHARGES R10.50
      ENERGY R147.00 for 68.8 kWh
      CHANGE R0.14
      FREE 50.0 kWh, allowances 1
      TAKEN R210.06
      OK
      """
    expect balance("spaza", "owes") == "R210.06" and balance("spaza", "cash-ups") == "1"

    _ = quote("spaza", "20")
    expect send("spaza", "CASHUP 1") == first and send("office", "CASHUP spaza 1") == first
    expect field(send("garage", "CASHUP 1"), "TAKEN") == "R20.00"
    expect outcome("office", "CASHUP Spaza 1") == "no_vendor"
  })
}

test "whatever fails during a cash-up, it's closed once, with the totals that were shown" {
  with_shop(() => {
    _ = sell("spaza", "100")
    first = simulate(() => send("spaza", "CASHUP 1"))

    lose_power()
    is_closed = balance("spaza", "cash-ups") == "1"
    _ = sell("spaza", "20")
    again = send("spaza", "CASHUP 1")
    if first.ends_with("OK") { expect again == first }
    expect (field(again, "TAKEN"), field(send("spaza", "CASHUP 2"), "TAKEN"))
      == if is_closed { ("R100.00", "R20.00") } else { ("R120.00", "R0.00") }
  })
}

test "when a vendor cashes up twice and sells at once, each sale is in one cash-up" {
  with_shop(() => {
    _ = sell("spaza", "100")
    connect_many("spaza", 2)
    (_, replies) = simulate(
      only: [],
      () => tasks.all(
        () => sell("spaza", "20"),
        () => tasks.map(["spaza 1", "spaza 2"], it => send(it, "CASHUP 1")),
      ),
    )

    first = send("spaza", "CASHUP 1")
    for reply in replies { expect reply == first or reply.starts_with("ERR unfinished") }
    expect (field(first, "TAKEN"), field(send("spaza", "CASHUP 2"), "TAKEN")) is (
      "R100.00",
      "R20.00",
    ) | ("R120.00", "R0.00")
  })
}

// ## Accounts, against books that are kept by hand from the printed receipts

type Slip = a | b | c

type Entry =
  | sale(Shop, Sum)
  | fetch_receipts(Shop)
  | deposit(Shop, Slip, Sum)
  | void(Slip)
  | limit(Shop, Sum?)
  | cash_up(Shop)

type Book {
  receipts: List<Text> = [],
  cashed_up: Size = 0,  // how many of those are in a closed cash-up
  cashups: List<Text> = [],
  limit: Rand? = none,
}

type Banked { shop: Shop, rands: Rand, stands: Bool = true }

fn takings(replies: [Text]) -> Rand {
  added<Rand>(replies, "PAID") - added<Rand>(replies, "CHANGE")
}

fn cashup_by_hand(shop: Shop, number: Int, receipts: [Text]) -> Text {
  times = receipts.map(receipt => field(receipt, "RECEIPT").replace(" for meter {home}", ""))
  span: Text = if times.is_empty() {
    ""
  } else {
    "FIRST sale {times[0]}\nLAST sale {times[times.size - 1]}\n"
  }

  "CASHUP {number} for {shop}\nSALES {receipts.size}\n{span}"
    + ["PAID", "ARREARS", "CHARGES"].map(it => "{it} R{added<Rand>(receipts, it)}\n").join("")
    + "ENERGY R{added<Rand>(receipts, "ENERGY")} for {added<Kwh>(receipts, "ENERGY", 2)} kWh\n"
    + "CHANGE R{added<Rand>(receipts, "CHANGE")}\n"
    + "FREE {added<Kwh>(receipts, "FREE", 2)} kWh, "
    + "allowances {receipts.count(it => field(it, "FREE") != "")}\n"
    + "TAKEN R{takings(receipts)}\nOK"
}

fn deposited_by_hand(bank: Map<Slip, Banked>, shop: Shop) -> Rand {
  bank.values().filter(it => it.shop == shop and it.stands).sum(it => it.rands)
}

fn Book.line(self, shop: Shop, deposited: Rand) -> Text {
  taken = takings(@receipts)
  position = if deposited > taken {
    "ahead R{deposited - taken}"
  } else {
    "owes R{taken - deposited}"
  }

  "ACCOUNT {shop} taken R{taken}, deposited R{deposited}, {position}, "
    + "limit {@limit.map(it => "R{it}") else "none"}, cash-ups {@cashups.size}\n"
}

// A refused quote is made again with the limit lifted, to see what it would have taken.
fn Book.sell(edit self, shop: Shop, rands: Rand, deposited: Rand) {
  is_quoted = quote(shop.name, "{rands}").starts_with("QUOTE")
  expect is_saved("LIMIT {shop} none")
  if not is_quoted { _ = send(shop.name, "AMOUNT {rands}") }
  expect is_saved("LIMIT {shop} {@limit.map(it => "{it}") else "none"}")

  offer = send(shop.name, "STATUS")
  number = Text(field(offer, "QUOTE").cut(' ').0)
  if number == "" { return }  // It was too little.

  owed = takings(@receipts + [offer]) - deposited
  fits = takings([offer]) == 0 or owed <= (@limit else owed)
  expect is_quoted == fits

  reply = send(shop.name, "CONFIRM {number}")
  expect reply.starts_with(if fits { "RECEIPT" } else { "ERR credit" })
  expect outcome(shop.name, "{if fits { "DONE" } else { "CANCEL" }} {number}") == "OK"
  if fits { @receipts.push(reply) }
}

test "any order of sales, deposits, limits and cash-ups agrees with the books" (
  entries: [Entry; 24],
) {
  with_shop(() => {
    save(["ALLOWANCE {home} 50", "DAILY {home} 0.35", "ARREARS {home} 100 25"])

    var books = [Book {}, Book {}], bank = Map<Slip, Banked>()
    for entry in entries {
      pass_days(3)
      match entry {
        :sale(shop, sum) => books[Int(shop)].sell(shop, sum.rands, deposited_by_hand(bank, shop))
        :fetch_receipts(shop) => for receipt in books[Int(shop)].receipts {
          expect send(shop.name, "CONFIRM {field(receipt, "RECEIPT").cut(' ').0}") == receipt
        }
        :deposit(shop, slip, sum) => {
          banked = Banked { shop, rands: sum.rands }
          expect outcome("office", "DEPOSIT {shop} {slip} {sum.rands}")
            == if sum is :nothing {
              "bad_deposit"
            } else if bank.get_or_insert(slip, banked) == banked {
              "OK"
            } else {
              "reference"
            }
        }
        :void(slip) => {
          expect outcome("office", "VOID {slip}")
            == if bank.has(slip) { "OK" } else { "no_deposit" }
          if edit bank.get(slip) is some(banked) { banked.stands = false }
        }
        :limit(shop, sum) => {
          expect is_saved("LIMIT {shop} {sum.map(it => "{it.rands}") else "none"}")
          books[Int(shop)].limit = sum?.rands
        }
        :cash_up(shop) => {
          edit book = books[Int(shop)]
          book.cashups.push(
            cashup_by_hand(shop, book.cashups.size + 1, book.receipts[book.cashed_up..])
          )
          book.cashed_up = book.receipts.size
          for i, cashup in book.cashups {
            expect send(shop.name, "CASHUP {i + 1}") == cashup
            expect send("office", "CASHUP {shop} {i + 1}") == cashup
          }
        }
      }

      lines = Shop.all.map(shop => books[Int(shop)].line(shop, deposited_by_hand(bank, shop)))
      expect send("office", "BALANCE") == lines.sorted().join("") + "OK"
    }
  })
}

// The saved data, and the changes that can be made to it.
import time
import server/saved_state
import server/store
import ./amounts { Payment }
import ./meter { Meter, MeterNumber }
import ./refusal { Refusal }
import ./sale { Quote, Sale, SaleNumber, Till }
import ./tariff { Tariff }

pub type State {
  tariff: Tariff? = none,
  meters: store.Table<MeterNumber, Meter> = store.Table(),
  tills: store.Table<Text, Till> = store.Table(),  // by vendor
}

pub State is store.Tables

pub const database = saved_state.Database<State>.new()

pub State is saved_state.Stored {
  fn rules(_before: State, _after: State, edit _tx: saved_state.Tx) {}
}

// ## Prices and meters

pub fn State.prices(self) -> Tariff { @tariff else fail Refusal.no_tariff }

pub fn State.set_tariff(edit self, take tariff: Tariff) { @tariff = tariff }

pub fn State.meter(self, number: MeterNumber) -> Meter {
  @meters.get(number) else fail Refusal.unregistered
}

pub fn State.register(edit self, number: MeterNumber, today: time.Date) {
  if @meters.has(number) { fail Refusal.registered }
  @meters.insert(number, Meter(today))
}

// ## Sales

fn State.till(self, vendor: Str) -> Till { @tills.get(vendor) else Till {} }

pub fn State.unfinished_sale(self, vendor: Str) -> Sale? { @till(vendor).unfinished }

// Begins a sale. The meter isn't changed or held, so an abandoned quote costs its customer nothing.
pub fn State.quote(
  edit self,
  vendor: Str,
  number: MeterNumber,
  paid: Payment,
  today: time.Date,
) -> Quote {
  // **An unfinished sale** has to be resolved first.
  claim if (old self).unfinished_sale(vendor) is not none { fails }
  claim if succeeds { @unfinished_sale(vendor) == :quoted(result) }
  claim identical(@meters, old @meters)

  till = @till(vendor)
  if till.unfinished is not none { fail Refusal.unfinished }

  var meter = @meter(number)
  bill = meter.pay(@prices(), today, paid)
  if bill.is_empty() { fail Refusal.too_little }

  quote = Quote { number: till.sales_begun + 1, meter: number, bill }
  @tills.put(vendor, Till { sales_begun: quote.number, unfinished: :quoted(quote) })
  quote
}

// Canceling again does nothing, even if the vendor has begun another sale.
pub fn State.cancel(edit self, vendor: Str, number: SaleNumber) {
  till = @till(vendor)
  if number > till.sales_begun { fail Refusal.no_sale }
  if till.unfinished is some(:quoted(quote)) and quote.number == number {
    @tills.put(vendor, Till { ..till, unfinished: none })
  }
}

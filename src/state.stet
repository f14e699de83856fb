// The saved data, and the changes that can be made to it.
import time
import server/saved_state
import server/store
import ./meter { Meter, MeterNumber }
import ./refusal { Refusal }
import ./tariff { Tariff }

pub type State { tariff: Tariff? = none, meters: store.Table<MeterNumber, Meter> = store.Table() }

pub State is store.Tables

pub const database = saved_state.Database<State>.new()

pub State is saved_state.Stored {
  fn rules(_before: State, _after: State, edit _tx: saved_state.Tx) {}
}

pub fn State.prices(self) -> Tariff { @tariff else fail Refusal.no_tariff }

pub fn State.set_tariff(edit self, take tariff: Tariff) { @tariff = tariff }

pub fn State.meter(self, number: MeterNumber) -> Meter {
  @meters.get(number) else fail Refusal.unregistered
}

pub fn State.register(edit self, number: MeterNumber, today: time.Date) {
  if @meters.has(number) { fail Refusal.registered }
  @meters.insert(number, Meter(today))
}

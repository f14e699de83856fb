// The wording of replies. Each is some lines that begin with a keyword, and then one that begins
// with OK.
import ./amounts { Kwh }
import ./tariff { Tariff }

pub fn help(usages: [Text]) -> Text { usages.map(usage => "USAGE {usage}\n").join("") + "OK" }

pub fn prices(tariff: Tariff) -> Text {
  var text = "", from: Kwh = 0
  for step in tariff.steps {
    text.add("PRICE R{step.price} a kWh from {from} to {step.up_to} kWh in a month\n")
    from = step.up_to
  }

  text + "PRICE R{tariff.top_price} a kWh from {from} kWh in a month\nOK"
}

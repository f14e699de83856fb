// Why a request was refused. The client gets "ERR", the case's name and its advice. A request
// that's refused saves nothing.
pub table Refusal | advice: Str {
  sign_in         | "Begin with VENDOR or SUPPLIER, and your token."
  bad_token       | "That token isn't known."
  busy            | "Try again later."
  too_long        | "That line is too long."
  forbidden       | "That command isn't for you. HELP lists yours."
  unknown         | "There's no such command. HELP lists them."
  arguments       | "That command takes other arguments. HELP lists them."
  bad_meter       | "A meter number has 11 or 13 digits."
  unregistered    | "No meter has that number."
  registered      | "That meter is already registered."
  replaced        | "That meter has been replaced. Use the new meter's number."
  no_replacement  | "That meter doesn't stand replaced by that one."
  sold            | "There has been a sale to the new meter, so the replacement can't be undone."
  bad_tariff      | "Give up to ten rising steps, such as 50@2.10 350@2.65 3.80."
  no_tariff       | "The supplier hasn't set its prices yet."
  bad_amount      | "Give rands and cents, such as 50 or 49.90, up to 100000."
  no_meter        | "Select a METER first."
  too_little      | "That's too little to buy or pay anything."
  unfinished      | "Resolve your unfinished sale first. STATUS shows it."
  no_sale         | "You have no sale with that number."
  canceled        | "That sale was canceled."
  stale           | "The meter's account or the prices have changed. CANCEL the sale and quote it again."
  confirmed       | "That sale has been confirmed, so it can't be canceled."
  unconfirmed     | "That sale hasn't been confirmed. CONFIRM or CANCEL it."
  bad_allowance   | "Give kWh, such as 50, up to 1000."
  bad_charge      | "Give rands and cents for a day, such as 3.50, up to 1000."
  bad_owed        | "Give rands and cents, such as 24.50, up to 10000000."
  too_much        | "That's more than the meter owes in daily charges. METER shows what it owes."
  bad_arrears     | "Give rands and cents up to 10000000, and a whole percentage up to 100."
  bad_date        | "Give a real date, as YYYY-MM-DD."
  no_vendor       | "No vendor has that name. BALANCE lists them."
  bad_deposit     | "A reference is up to 32 letters, digits or hyphens, and a deposit is 0.01 to 10000000 rands."
  reference       | "That reference is for another deposit, or has been voided."
  no_deposit      | "No deposit has that reference."
  bad_limit       | "Give rands and cents up to 10000000, or none."
  credit          | "That sale would leave you owing more than your limit. Try again after a deposit."
  no_cashup       | "There's no cash-up with that number. BALANCE says how many are closed."
  clock           | "The server's date may be wrong. The supplier must check the clock and send TODAY."
}

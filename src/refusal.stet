// Why a request was refused. The client gets "ERR", the case's name and its advice. A request
// that's refused saves nothing.
pub table Refusal | advice: Str {
  unknown         | "There's no such command."
  arguments       | "That command takes other arguments."
  bad_meter       | "A meter number has 11 or 13 digits."
  unregistered    | "No meter has that number."
  registered      | "That meter is already registered."
}

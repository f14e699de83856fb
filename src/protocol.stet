// Parses a line into a request. README.md lists the commands.
import ./meter { MeterNumber }
import ./refusal { Refusal }

pub type Role = vendor | supplier

pub type Request = supplier(SupplierCommand) | meter(MeterNumber) | help | quit

pub type SupplierCommand = register(MeterNumber)

// `role` is who may use the command, and none means anyone who has signed in.
table Verb | role: Role? | usage: Str {
  meter    | none        | "METER number"
  register | :supplier   | "REGISTER meter"
  help     | none        | "HELP"
  quit     | none        | "QUIT"
}

fn Verb.is_for(self, role: Role) -> Bool { @role is none or @role == role }

pub fn usages(role: Role) -> List<Text> {
  Verb.all.filter(verb => verb.is_for(role)).map(verb => Text(verb.usage))
}

// A connection's first line is a role and a token.
pub fn parse_sign_in(line: [u8]) -> (Role, Text)? {
  [role, token] = (try line.utf8()).words().list() else return none
  (try Role.from_name(role.lower_ascii()), token)
}

pub fn parse(line: [u8], role: Role) -> Request {
  words = (line.utf8() else fail Refusal.unknown).words().list()
  first = words.first() else fail Refusal.unknown
  verb = Verb.from_name(first.lower_ascii()) else fail Refusal.unknown
  if not verb.is_for(role) { fail Refusal.forbidden }

  match (verb, words[1..]) {
    (:meter, [number]) => :meter(parse_meter(number))
    (:register, [number]) => :supplier(:register(parse_meter(number)))
    (:help, []) => :help
    (:quit, []) => :quit
    else => fail Refusal.arguments
  }
}

fn parse_meter(word: Str) -> MeterNumber { MeterNumber.of(word) else fail Refusal.bad_meter }

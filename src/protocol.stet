// Parses a line into a request. README.md lists the commands.
import ./meter { MeterNumber }
import ./refusal { Refusal }

pub type Request = register(MeterNumber) | meter(MeterNumber)

type Verb = register | meter

pub fn parse(line: [u8]) -> Request {
  words = (line.utf8() else fail Refusal.unknown).words().list()
  first = words.first() else fail Refusal.unknown
  verb = Verb.from_name(first.lower_ascii()) else fail Refusal.unknown
  match (verb, words[1..]) {
    (:register, [number]) => :register(parse_meter(number))
    (:meter, [number]) => :meter(parse_meter(number))
    else => fail Refusal.arguments
  }
}

fn parse_meter(word: Str) -> MeterNumber { MeterNumber.of(word) else fail Refusal.bad_meter }

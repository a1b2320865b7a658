// Parses a line into a command. README.md lists the commands.
import ./conditions { AisleEvent, CarriageEvent }
import ./rail { Event, Section }
import ./refusal { Refusal }
import ./requests { Face, RequestId }

pub type Command =
  | open(Face)
  | secure(Section)
  | done(RequestId)
  | hurry(RequestId)
  | query(Query)
  | event(Event)
  | tick(TickCount)

type TickCount = Int where 1 <= it <= 1_000

pub type Query = gaps | requests | status

pub fn parse(line: [u8]) -> Command fails Refusal {
  words = (line.utf8() else fail Refusal.unknown).words().list()
  verb = words.first() else fail Refusal.unknown
  args = words[1..]
  match verb {
    "OPEN" => :open(parse_face(only(args)))
    "SECURE" => :secure(parse_section(args))
    "DONE" => :done(RequestId(parse_number(only(args))))
    "HURRY" => :hurry(RequestId(parse_number(only(args))))
    "GAPS" => query(args, :gaps)
    "REQUESTS" => query(args, :requests)
    "STATUS" => query(args, :status)
    "SEAL" => :event(:seal(parse_section(args)))
    "UNSEAL" => :event(:unseal(parse_section(args)))
    "ENTER" => aisle_event(args, :enter)
    "LEAVE" => aisle_event(args, :leave)
    "DROP" => aisle_event(args, :drop)
    "PICKUP" => aisle_event(args, :pickup)
    "GLITCH" => aisle_event(args, :glitch)
    "INSPECT" => aisle_event(args, :inspect)
    "LOCK" => carriage_event(args, :lock)
    "UNLOCK" => carriage_event(args, :unlock)
    "BREAK" => carriage_event(args, :break_down)
    "REPAIR" => carriage_event(args, :repair)
    "TICK" => :tick(TickCount.of(parse_number(only(args))) else fail Refusal.args)
    else => fail Refusal.unknown
  }
}

fn query(args: [Str], subject: Query) -> Command {
  if not args.is_empty() { fail Refusal.args }
  :query(subject)
}

fn aisle_event(args: [Str], event: AisleEvent) -> Command {
  :event(:aisle(parse_number(only(args)), event))
}

fn carriage_event(args: [Str], event: CarriageEvent) -> Command {
  :event(:carriage(parse_number(only(args)), event))
}

fn only(args: [Str]) -> Str {
  [word] = args else fail Refusal.args
  word
}

fn parse_face(word: Str) -> Face {
  if word.strip_suffix("L") is some(number) {
    return Face { carriage: parse_number(number), side: :left }
  }

  Face { carriage: parse_number(word.strip_suffix("R") else fail Refusal.args), side: :right }
}

fn parse_section(args: [Str]) -> Section {
  match args {
    [aisle] => Section(parse_number(aisle), parse_number(aisle))
    [first, last] => Section(parse_number(first), parse_number(last))
    else => fail Refusal.args
  }
}

fn parse_number(word: Str) -> Int { word.parse_digits(10) else fail Refusal.args }

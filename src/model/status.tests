// Reads a reply to STATUS.
import ./model { number }

// `state` is "ready", "opening", "closing" or "waiting".
pub data Listed { id: Int, state: Text, reasons: List<Text> }

pub data Status {
  gaps: List<Int> = [],
  motors: Map<Int, Int> = Map(),  // for each that's on, -1 if it runs left and 1 if right
  facts: Map<Text, Int> = Map(),  // in the model's words, such as "occupied:3"
  requests: List<Listed> = [],
}

pub fn parse(reply: Str) -> Status {
  lines = reply.lines()
  expect lines[0] == "OK {lines.size - 1}"
  var status = Status {}
  for line in lines[1..] {
    words = line.words().map(word => "{word}")
    if words[0] == "request" {
      status.requests.push(Listed { id: number(words[1]), state: words[3], reasons: words[4..] })
    } else {
      for note in words[2..] { status.add_note(words[1], note) }
    }
  }

  status
}

// `place` is the number of an aisle or a carriage.
fn Status.add_note(edit self, place: Str, note: Str) {
  (name, value) = note.cut('=')
  match name {
    "gap" => @gaps.push(number(value else panic("a gap has a width")))
    "motor" if value == "left" => @motors[number(place)] = -1
    "motor" if value == "right" => @motors[number(place)] = 1
    else => {
      cause = name.replace("people", "occupied").replace("boxes", "box")
      @facts["{cause}:{place}"] = number(value else "1")
    }
  }
}

pub fn Status.ids_that_are(self, state: Str) -> List<Int> {
  @requests.filter(listed => listed.state == state).map(listed => listed.id)
}

pub fn Status.reasons_by_id(self) -> Map<Int, List<Text>> {
  Map.of(
    @requests.filter(listed => listed.state == "waiting"),
    listed => (listed.id, listed.reasons),
  )
}

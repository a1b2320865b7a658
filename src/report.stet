// Words the replies to queries, and the notices.
import ./obstacles { Obstacle }
import ./protocol { Query }
import ./rail { Rail }
import ./requests { Request }
import ./vault { Vault }
import ./verdict { Verdict }

pub fn answer(vault: Vault, query: Query) -> Text {
  match query {
    :gaps => "OK {vault.rail.gaps().map(gap => "{gap}").join(" ")}"
    :requests => listing(request_lines(vault))
    :status => listing(rail_lines(vault) + request_lines(vault))
  }
}

// What a client is told when its request has been served.
pub fn notice(request: Request) -> Text {
  match request.goal {
    :face(face) => "READY {Int(request.id)} {face.label()}"
    :section(_) => "SECURED {Int(request.id)}"
  }
}

fn listing(lines: List<Text>) -> Text {
  var text = "OK {lines.size}"
  for line in lines { text.add("\n{line}") }

  text
}

// Every aisle, and between them each carriage that has something to report.
fn rail_lines(vault: Vault) -> List<Text> {
  var lines = List<Text>()
  for number, gap in vault.rail.gaps() {
    if number > 0 {
      notes = carriage_notes(vault, number)
      if not notes.is_empty() { lines.push("carriage {number}{notes}") }
    }

    lines.push("aisle {number} gap={gap}{aisle_notes(vault.rail, number)}")
  }

  lines
}

fn aisle_notes(rail: Rail, number: Int) -> Text {
  aisle = rail.aisles[number]
  var notes = ""
  if aisle.people > 0 { notes.add(" people={aisle.people}") }
  if aisle.is_uncertain { notes.add(" uncertain") }
  if aisle.boxes > 0 { notes.add(" boxes={aisle.boxes}") }
  if aisle.is_sealed { notes.add(" sealed") }
  if aisle.is_held { notes.add(" held") }
  notes
}

fn carriage_notes(vault: Vault, number: Int) -> Text {
  carriage = vault.rail.carriage(number)
  var notes = ""
  if carriage.is_locked { notes.add(" locked") }
  if carriage.is_broken { notes.add(" broken") }
  if vault.motor(number) is some(side) { notes.add(" motor={side.name}") }
  notes
}

// The requests that are ready, and then those that wait, in their order in line.
fn request_lines(vault: Vault) -> List<Text> {
  var lines = vault.ready.map(request => request_line(request, "ready"))
  for at, verdict in vault.verdicts() {
    request = vault.waiting[at]
    lines.push(request_line(request, progress(vault.rail, request, verdict)))
  }

  lines
}

fn request_line(request: Request, state: Str) -> Text {
  "request {Int(request.id)} {request.goal.label()} {state}"
}

fn progress(rail: Rail, request: Request, verdict: Verdict) -> Text {
  match verdict {
    :opening => "opening"
    :closing => "closing"
    :no_room => "waiting no_room"
    :motors_busy => "waiting motors"
    :behind(other) => "waiting behind:{Int(other)}"
    :blocked => "waiting {in_the_way(rail, request).map(obstacle => obstacle.label()).join(" ")}"
    :serve | :seal | :start(_) => panic("every change ends by acting on these")
  }
}

fn in_the_way(rail: Rail, request: Request) -> List<Obstacle> {
  match request.goal {
    :face(face) => obstacles.find(rail, face.aisle())
    :section(section) => obstacles.find_for_section(rail, section)
  }
}

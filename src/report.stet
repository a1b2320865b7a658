// Words the replies to queries.
import ./protocol { Query }
import ./rail { Rail }

pub fn answer(rail: Rail, query: Query) -> Text {
  match query {
    :gaps => "OK {rail.gaps().map(gap => "{gap}").join(" ")}"
    :status => listing(rail_lines(rail))
  }
}

fn listing(lines: List<Text>) -> Text {
  var text = "OK {lines.size}"
  for line in lines { text.add("\n{line}") }

  text
}

// Every aisle, and between them each carriage that has something to report.
fn rail_lines(rail: Rail) -> List<Text> {
  var lines = List<Text>()
  for number, gap in rail.gaps() {
    if number > 0 {
      notes = carriage_notes(rail, number)
      if not notes.is_empty() { lines.push("carriage {number}{notes}") }
    }

    lines.push("aisle {number} gap={gap}{aisle_notes(rail, number)}")
  }

  lines
}

fn aisle_notes(rail: Rail, number: Int) -> Text {
  aisle = rail.aisles[number]
  var notes = ""
  if aisle.people > 0 { notes.add(" people={aisle.people}") }
  if aisle.is_uncertain { notes.add(" uncertain") }
  if aisle.boxes > 0 { notes.add(" boxes={aisle.boxes}") }
  if aisle.is_sealed { notes.add(" sealed") }
  if aisle.is_held { notes.add(" held") }
  notes
}

fn carriage_notes(rail: Rail, number: Int) -> Text {
  carriage = rail.carriage(number)
  var notes = ""
  if carriage.is_locked { notes.add(" locked") }
  if carriage.is_broken { notes.add(" broken") }
  notes
}

import ./layouts { with_gaps }

fn labels(rail: Rail, aisle: Int) -> Text {
  find(rail, aisle).map(obstacle => obstacle.label()).join(" ")
}

test "everything on the way to the spare floor is listed, on both sides" {
  var rail = Rail(6, 2)
  rail.record(:aisle(0, :enter))
  rail.record(:aisle(0, :drop))
  rail.record(:carriage(2, :lock))
  rail.record(:aisle(4, :glitch))
  rail.record(:carriage(6, :break_down))
  rail.hold(6)
  expect labels(rail, 3) == "locked:2 occupied:0 box:0 uncertain:4 broken:6 held:6"
}

test "something with no floor beyond it isn't listed" {
  var rail = Rail(4, 1)
  rail.record(:carriage(1, :lock))
  rail.record(:aisle(4, :enter))
  expect labels(rail, 2) == "occupied:4"
}

test "something beyond the floor that's needed isn't listed" {
  var rail = with_gaps([400, 0, 500, 900])
  rail.record(:aisle(2, :drop))
  rail.record(:aisle(3, :enter))
  expect labels(rail, 1) == "box:2"
}

test "a sealed aisle lists its seal, and whatever would still be in the way without it" {
  var rail = Rail(4, 2)
  rail.record(:seal(Section(1, 3)))
  rail.record(:aisle(0, :enter))
  expect labels(rail, 2) == "sealed:2"
  rail.record(:aisle(4, :enter))
  expect labels(rail, 2) == "sealed:2 occupied:0 occupied:4"
}

fn section_labels(rail: Rail, first: Int, last: Int) -> Text {
  find_for_section(rail, Section(first, last)).map(obstacle => obstacle.label()).join(" ")
}

test "a section lists all that's in its aisles, and the rest only if every way is blocked" {
  var rail = with_gaps([0, 0, 900, 0, 900, 0, 0])
  rail.record(:aisle(2, :enter))
  rail.record(:aisle(2, :drop))
  rail.record(:aisle(3, :glitch))
  rail.hold(4)
  rail.record(:carriage(2, :lock))
  expect section_labels(rail, 2, 4) == "occupied:2 box:2 uncertain:3 held:4"
  rail.record(:carriage(4, :break_down))
  expect section_labels(rail, 2, 4) == "locked:2 occupied:2 box:2 uncertain:3 broken:4 held:4"
}

test "what blocks a section may be among its sealed neighbors, but not beyond them" {
  var rail = with_gaps([0, 0, 0, 900, 0, 0, 0])
  rail.record(:seal(Section(2, 2)))
  rail.record(:seal(Section(4, 4)))
  for aisle in [1, 2, 5] { rail.record(:aisle(aisle, :glitch)) }

  for carriage in [1, 5, 6] { rail.record(:carriage(carriage, :lock)) }

  expect section_labels(rail, 3, 3) == "uncertain:2 locked:5"
}

test "a side that can't take a section's floor has nothing in the way" {
  var rail = with_gaps([0, 900, 0])
  rail.record(:seal(Section(0, 0)))
  rail.record(:aisle(0, :glitch))
  rail.record(:carriage(1, :lock))
  rail.record(:carriage(2, :lock))
  expect section_labels(rail, 1, 1) == "locked:2"
  rail.record(:seal(Section(2, 2)))
  expect section_labels(rail, 1, 1) == ""
}

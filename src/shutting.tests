import ./layouts { with_gaps }

// The carriages that stay still, and how many others move.
fn outline(rail: Rail, first: Int, last: Int) -> (Int, Int, Int)? {
  way = try plan(rail, Section(first, last))
  (way.still.first, way.still.last, way.carriage_count())
}

test "a section that's shut needs no carriage to move" {
  expect outline(Rail(8, 2), 3, 5) == (3, 6, 0)
}

test "the floor goes to the side that moves fewer carriages, or to the left in a tie" {
  rail = with_gaps([0, 0, 0, 900, 0, 0, 0])
  expect outline(rail, 3, 4) == (4, 5, 1)
  expect outline(rail, 2, 3) == (2, 3, 1)
  expect outline(rail, 2, 4) == (4, 5, 2)
}

test "the floor goes to both sides if that moves fewer carriages" {
  expect outline(with_gaps([0, 0, 0, 900, 0, 0, 900, 0, 0]), 3, 6) == (4, 6, 2)
}

test "sealed neighbors roll along, and count" {
  var rail = with_gaps([0, 0, 0, 900, 0, 0, 0])
  rail.record(:seal(Section(2, 2)))
  expect outline(rail, 3, 3) == (2, 3, 1)
}

test "no floor goes toward a wall that has no unsealed aisle before it" {
  var rail = with_gaps([0, 900, 0, 0, 0])
  expect outline(rail, 0, 3) == (0, 1, 3)
  rail.record(:seal(Section(0, 0)))
  expect outline(rail, 1, 3) == (0, 1, 3)
  rail.record(:seal(Section(4, 4)))
  expect outline(rail, 1, 3) is none and not Section(1, 3).has_room(rail)
}

test "a plan goes the long way around a lock, a breakdown or a doubt in a sealed neighbor" {
  var rail = with_gaps([0, 0, 900, 0, 0, 0, 0])
  rail.record(:seal(Section(1, 1)))
  expect outline(rail, 2, 4) == (3, 5, 2)
  rail.record(each(:carriage(1, :lock), :carriage(2, :break_down), :aisle(1, :glitch)))
  expect outline(rail, 2, 4) == (1, 2, 3)
  rail.record(:carriage(4, :lock))
  expect outline(rail, 2, 4) is none
}

test "there's no plan while anything is in the section, even in an aisle that needn't narrow" {
  var rail = with_gaps([0, 900, 0, 0])
  rail.record(each(:aisle(1, :enter), :aisle(1, :drop), :aisle(2, :glitch)))
  expect outline(rail, 1, 2) is none
}

test "the aisle that takes the floor may be in use" {
  var rail = with_gaps([900, 900, 0])
  rail.record(:aisle(0, :enter))
  rail.hold(0)
  expect outline(rail, 1, 1) == (2, 2, 1)
}

import ./layouts { with_gaps }

test "an open aisle needs no carriage to move" { expect plan(Rail(8, 2), 8) == Section(8, 8) }

test "the floor comes from the nearer side, or from the left in a tie" {
  expect plan(Rail(8, 2), 3) == Section(0, 3)
  expect plan(Rail(8, 2), 4) == Section(0, 4)
  expect plan(Rail(8, 2), 5) == Section(5, 8)
}

test "the floor comes from both sides if that moves fewer carriages" {
  expect plan(with_gaps([900, 0, 0, 400, 0, 500]), 4) == Section(3, 5)
}

test "a plan goes the long way around a person, a box, a doubt, a lock or a breakdown" {
  var rail = Rail(8, 2)
  rail.record(
    each(
      :aisle(0, :enter),
      :aisle(0, :drop),
      :aisle(1, :glitch),
      :carriage(1, :lock),
      :carriage(2, :break_down),
    )
  )
  expect plan(rail, 2) == Section(2, 8)
  rail.record(:aisle(8, :enter))
  expect plan(rail, 2) is none
}

test "a half-open aisle with someone in it may be widened" {
  var rail = with_gaps([400, 500, 0])
  rail.record(:aisle(1, :enter))
  expect plan(rail, 1) == Section(0, 1)
}

test "a sealed aisle can't be opened, but its section can be moved" {
  var rail = Rail(4, 1)
  rail.record(:seal(Section(2, 3)))
  expect plan(rail, 2) is none
  expect plan(rail, 1) == Section(1, 4)
}

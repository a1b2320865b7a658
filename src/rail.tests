test "a new rail's spare floor is at its ends" {
  expect Rail(3, 1).gaps() == [0, 0, 0, 900]
  expect Rail(3, 2).gaps() == [900, 0, 0, 900]
  expect Rail(1, 2).gaps() == [900, 900]
}

test "an aisle is occupied until the last person has left" {
  var rail = Rail(3, 1)
  rail.record(:aisle(3, :enter))
  rail.record(:aisle(3, :enter))
  rail.record(:aisle(3, :leave))
  rail.record(:aisle(3, :inspect))
  expect rail.aisles[3].is_occupied()
  rail.record(:aisle(3, :leave))
  expect not rail.aisles[3].is_occupied()
}

test "a glitch, or someone leaving who never entered, occupies an aisle until it's inspected" {
  var rail = Rail(3, 1)
  rail.record(:aisle(3, each(:glitch, :leave)))
  rail.record(:aisle(3, :enter))
  rail.record(:aisle(3, :leave))
  expect rail.aisles[3].is_occupied()
  rail.record(:aisle(3, :inspect))
  expect not rail.aisles[3].is_occupied()
}

test "events that can't happen are refused" {
  var rail = Rail(3, 1)
  expect rail.record(:aisle(1, each(:enter, :leave, :drop))) fails :closed
  expect rail.record(:aisle(3, :pickup)) fails :no_box
  expect rail.record(:aisle(each(-1, 4), :glitch)) fails :no_aisle
  expect rail.record(:carriage(each(0, 4), :lock)) fails :no_carriage
  expect rail == Rail(3, 1)
}

test "a section is sealed whole or not at all, and only if it's shut with nobody inside" {
  var rail = Rail(5, 1)
  rail.record(:aisle(1, :glitch))
  expect rail.record(:seal(Section(3, 5))) fails :not_closed
  expect rail.record(:seal(Section(0, 2))) fails :occupied
  expect rail.record(:seal(Section(3, 2))) fails :args
  expect rail.record(:seal(Section(2, 6))) fails :no_aisle
  expect not rail.aisles.any(aisle => aisle.is_sealed)
}

const all_rightward = Block { first: 1, last: 3, toward: :right }

test "a block takes its floor from the aisle ahead, and gives it to the one behind" {
  var rail = Rail(3, 2)
  rail.roll(Block { first: 2, last: 3, toward: :right }, 200)
  expect rail.gaps() == [900, 200, 0, 700]
  rail.roll(Block { first: 1, last: 1, toward: :left }, 900)
  expect rail.gaps() == [0, 1100, 0, 700]
}

test "the interlock stops a block for anything in it or ahead of it" {
  var rail = Rail(3, 1)
  expect rail.may_roll(all_rightward)
  rail.record(
    each(
      :aisle(3, :enter),
      :aisle(3, :drop),
      :aisle(3, :glitch),
      :aisle(1, :glitch),
      :carriage(2, :lock),
      :carriage(1, :break_down),
    )
  )
  expect not rail.may_roll(all_rightward)
}

test "a carriage may roll away from a person" {
  var rail = Rail(3, 2)
  rail.record(:aisle(0, :enter))
  expect rail.may_roll(all_rightward)
}

test "a sealed section rolls only as a whole, and not away from a wall that it's sealed to" {
  var rail = Rail(3, 1)
  rail.record(:seal(Section(1, 2)))
  expect rail.may_roll(all_rightward)
  expect not rail.may_roll(Block { first: each(2, 3), last: 3, toward: :right })
  rail.record(:seal(Section(0, 0)))
  expect not rail.may_roll(all_rightward)
}

// The terms in which a Job's claims describe its moves.
part of motors

spec fn Task.carriage_count(self) -> Int {
  match self {
    :open(_, span) => span.last - span.first
    :shut(_, way) => way.still.first - way.row.first + way.row.last - way.still.last
  }
}

spec fn Task.longest_roll(self) -> Int {
  if self is :open(..) { aisle_width } else { 2 * aisle_width }
}

spec fn Course.has(self, number: Int) -> Bool { @leftward.has(number) or @rightward.has(number) }

// The trains don't overlap, and the carriage or wall that each rolls toward is in neither.
spec fn Course.is_well_formed(self) -> Bool {
  1 <= @leftward.first <= @leftward.last + 1 <= max_carriages + 2
    and 0 <= @rightward.first <= @rightward.last + 1 <= max_carriages + 1
    and (@leftward.last < @rightward.first or @rightward.last + 1 < @leftward.first)
}

spec fn is_course_for(course: Course, task: Task) -> Bool {
  Course { leftward, rightward } = course
  course.is_well_formed() and match task {
    :open(aisle, span) => leftward.first == span.first + 1
      and leftward.last == aisle
      and rightward.first == aisle + 1
      and rightward.last == span.last
      and rightward.stop == leftward.stop + aisle_width
    :shut(section, way) => leftward.first == way.still.last + 1
      and leftward.last == way.row.last
      and rightward.first == way.row.first
      and rightward.last == way.still.first - 1
      and rightward.stop == leftward.stop
      and way.still.first <= way.still.last
      and way.row.first <= section.first <= section.last < way.row.last
  }
}

// Each train has room to reach its stop, and hasn't passed it.
spec fn has_stops_ahead(course: Course, offsets: [Length]) -> Bool {
  Course { leftward, rightward } = course
  course.is_well_formed()
    and leftward.last < offsets.size
    and rightward.last + 1 < offsets.size
    and offsets[leftward.first - 1] <= leftward.stop <= offsets[leftward.last]
    and offsets[rightward.first] <= rightward.stop <= offsets[rightward.last + 1]
}

// There's a carriage to move. Each may roll, has some way to go, and leaves no seal behind.
spec fn can_set_off(course: Course, rail: Rail, longest_roll: Int) -> Bool {
  Course { leftward, rightward } = course
  has_stops_ahead(course, rail.offsets)
    and (course.has(leftward.first) or course.has(rightward.first))
    and (leftward.first > leftward.last
      or (leftward.last <= rail.carriage_count() and not rail.aisles[leftward.last].is_sealed))
    and (rightward.first > rightward.last
      or (rightward.first >= 1 and not rail.aisles[rightward.first - 1].is_sealed))
    and (every number in leftward.first..leftward.last + 1 {
      rail.may_roll_carriage(number, :left)
        and 0 < rail.offsets[number] - leftward.stop <= longest_roll
    })
    and (every number in rightward.first..rightward.last + 1 {
      rail.may_roll_carriage(number, :right)
        and 0 < rightward.stop - rail.offsets[number] <= longest_roll
    })
}

// Each carriage of the course is at its stop, or has a move that will take it there.
spec fn is_under_way(course: Course, moves: [Move], offsets: [Length]) -> Bool {
  Course { leftward, rightward } = course
  has_stops_ahead(course, offsets)
    and (every move in moves { is_at_distance(move, offsets, course) })
    and (every number, offset in offsets {
      not course.has(number)
        or offset == (if leftward.has(number) { leftward.stop } else { rightward.stop })
        or any move in moves { move.block.first <= number <= move.block.last }
    })
}

spec fn is_at_distance(move: Move, offsets: [Length], course: Course) -> Bool {
  offset = if move.block.toward is :left {
    course.leftward.stop + move.distance
  } else {
    course.rightward.stop - move.distance
  }

  0 <= move.block.first
    and move.block.last < offsets.size
    and every number in move.block.first..move.block.last + 1 { offsets[number] == offset }
}

spec fn is_on_course(block: Block, course: Course) -> Bool {
  train = if block.toward is :left { course.leftward } else { course.rightward }
  train.first <= block.first <= block.last <= train.last
}

// The leftward train goes first, and in each train a block goes before those behind it.
spec fn is_in_starting_order(moves: [Move]) -> Bool {
  every later in 0..moves.size {
    every earlier in 0..later { goes_before(moves[earlier].block, moves[later].block) }
  }
}

spec fn goes_before(a: Block, b: Block) -> Bool {
  if a.toward is :left {
    b.toward is :right or a.last < b.first
  } else {
    b.toward is :right and b.last < a.first
  }
}

// Whether all of the block's motors are on in the coming tick.
spec fn Job.rolls_next(self, block: Block) -> Bool { @course.last_start(block) <= @ticks_taken }

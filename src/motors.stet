// Carries out a plan, a tick at a time. One motor starts in each tick, beginning with the carriage
// that's at the front of those that roll its way, so that each has room to roll when it starts.
part specs/motors

import ./conditions
import ./planner
import ./rail { aisle_width, Block, is_safe_change, Length, max_carriages, Rail, Section, Side }
import ./shutting { Way }

const distance_per_tick = 50

// A block is one carriage, or all those of a sealed section. It waits until all of its motors have
// started, since its seals would open if one carriage set off ahead of the rest.
data Move {
  block: Block,
  distance: Length,  // how far it still has to go
}

// What the motors are to do, with the plan for it.
pub type Task = open(aisle: Int, span: Section) | shut(section: Section, way: Way)

// Neighboring carriages that roll the same way, and come to rest side by side at the offset `stop`.
// It's empty if `last` is just before `first`.
data Train { first: Int, last: Int, stop: Int }

fn Train.has(self, number: Int) -> Bool { @first <= number <= @last }

// The two trains move apart to open an aisle, and together to shut a section.
data Course { leftward: Train, rightward: Train }

// The opening of one aisle, or the shutting of one section.
pub type Job {
  pub readonly task: Task,
  course: Course,
  moves: List<Move>,
  pub readonly ticks_taken: Size = 0,
}
  claim is_course_for(@course, @task)
  claim every move in @moves { move.distance > 0 and is_on_course(move.block, @course) }
  claim is_in_starting_order(@moves)
  // A job takes one tick for each carriage, and at most 17 more to open or 35 more to shut.
  claim @is_done()
    or @ticks_taken < @task.carriage_count() + if @task is :open(..) { 17 } else { 35 }
  // Once its last motor has started, a block rolls at full speed, and only so far.
  claim every move in @moves {
    rolled = distance_per_tick * max(@ticks_taken - @course.last_start(move.block), 0)
    move.distance + rolled <= @task.longest_roll()
  }

// Whether the plan is the planner's answer for the rail as it stands, and has something to move.
pub spec fn Task.is_best(self, rail: Rail) -> Bool {
  match self {
    :open(aisle, span) => 0 <= aisle <= rail.carriage_count()
      and planner.is_shortest(rail, aisle, span)
      and rail.gap(aisle) < aisle_width
    :shut(section, way) =>
      shutting.is_best(rail, section, way) and section.is_clear(rail) and not section.is_shut(rail)
  }
}

// Whether the carriage is one that the plan moves.
pub spec fn Task.moves(self, number: Int) -> Bool {
  match self {
    :open(_, span) => span.first < number <= span.last
    :shut(_, way) =>
      way.row.first <= number < way.still.first or way.still.last < number <= way.row.last
  }
}

// Whether the carriages are where the job expects them to be.
pub spec fn Job.fits(self, rail: Rail) -> Bool { is_under_way(@course, @moves, rail.offsets) }

pub fn Job.new(rail: Rail, task: Task) -> Job {
  proved require task.is_best(rail)
  claim never panics
  claim result.task == task and result.ticks_taken == 0 and not result.has_started()
  claim result.fits(rail) and result.may_continue(rail) and not result.is_done()

  course = match task {
    :open(aisle, span) => course_to_open(rail, aisle, span)
    :shut(section, way) => course_to_shut(rail, section, way)
  }

  Job { task, course, moves: line_up(rail, course) }
}

fn course_to_open(rail: Rail, aisle: Int, span: Section) -> Course {
  proved require Task.open(aisle, span).is_best(rail)
  claim is_course_for(result, :open(aisle, span)) and can_set_off(result, rail, aisle_width)

  // No shorter span would do, so the carriages at both ends have some way to go.
  prove (span.first == aisle or not planner.can_open(rail, aisle, span.first + 1, span.last))
    and (span.last == aisle or not planner.can_open(rail, aisle, span.first, span.last - 1))

  // The left side gives what it can, and the right side gives the rest.
  left_edge = max(rail.offsets[span.first], rail.offsets[aisle + 1] - aisle_width)
  Course {
    leftward: Train { first: span.first + 1, last: aisle, stop: left_edge },
    rightward: Train { first: aisle + 1, last: span.last, stop: left_edge + aisle_width },
  }
}

fn course_to_shut(rail: Rail, section: Section, way: Way) -> Course {
  proved require Task.shut(section, way).is_best(rail)
  claim is_course_for(result, :shut(section, way)) and can_set_off(result, rail, 2 * aisle_width)

  stop = rail.offsets[way.still.first]
  Course {
    leftward: Train { first: way.still.last + 1, last: way.row.last, stop },
    rightward: Train { first: way.row.first, last: way.still.first - 1, stop },
  }
}

// The moves that bring both trains to their stops, in the order that their motors start.
fn line_up(rail: Rail, course: Course) -> List<Move> {
  proved require can_set_off(course, rail, 2 * aisle_width)
  claim never panics
  claim is_under_way(course, result, rail.offsets) and is_in_starting_order(result)
  claim every move in result {
    move.distance > 0 and is_on_course(move.block, course) and rail.may_roll(move.block)
  }

  Course { leftward, rightward } = course
  left = blocks(rail, leftward.first, leftward.last, :left)
  right = blocks(rail, rightward.first, rightward.last, :right)
  List.filled_by(left.size + right.size, at => {
    block = if at < left.size { left[at] } else { right[left.size + right.size - 1 - at] }
    stop = if block.toward is :left { leftward.stop } else { rightward.stop }
    Move { block, distance: Length((rail.offsets[block.first] - stop).abs()) }
  })
}

// Splits the carriages from `first` to `last` at each aisle that isn't sealed.
fn blocks(rail: Rail, first: Int, last: Int, toward: Side) -> List<Block> {
  proved require 0 <= first <= last + 1 <= rail.offsets.size
  proved require first > last or (1 <= first and last <= rail.carriage_count())
  claim never panics
  claim every block in result {
    first <= block.first <= block.last <= last
      and block.toward == toward
      and rail.offsets[block.first] == rail.offsets[block.last]
      and (block.first == first or not rail.aisles[block.first - 1].is_sealed)
      and (block.last == last or not rail.aisles[block.last].is_sealed)
  }

  claim every later in 0..result.size {
    every earlier in 0..later { result[earlier].last < result[later].first }
  }

  claim every number in first..last + 1 {
    any block in result { block.first <= number <= block.last }
  }

  var found = List<Block>(), start = first
  for number in first..last + 1 {
    invariant first <= start <= number and (number <= last or start == number)
    invariant number > last or rail.offsets[start] == rail.offsets[number]
    invariant start == first or start > last or not rail.aisles[start - 1].is_sealed
    invariant every done in first..start {
      any block in found { block.first <= done <= block.last }
    }

    if number == last or not rail.aisles[number].is_sealed {
      found.push(Block { first: start, last: number, toward })
      start = number + 1
    }
  }

  found
}

// The tick in which this carriage's motor starts, counting from 0.
fn Course.start(self, number: Int) -> Int {
  if @leftward.has(number) { return number - @leftward.first }
  @leftward.last + 1 - @leftward.first + @rightward.last - number
}

// The tick in which the last of the block's motors starts.
fn Course.last_start(self, block: Block) -> Int {
  @start(if block.toward is :left { block.last } else { block.first })
}

pub fn Job.opens(self, aisle: Int) -> Bool { @task is :open(own, _) and own == aisle }

pub fn Job.shuts(self, section: Section) -> Bool { @task is :shut(own, _) and own == section }

// Whether the first motor has started. Until then, the job is only a plan.
pub fn Job.has_started(self) -> Bool { @ticks_taken > 0 }

pub fn Job.is_done(self) -> Bool { @moves.is_empty() }

// Whether the interlock allows all that's left to do, and a section that's being shut is clear
// throughout. Ask again after every change to the rail.
pub fn Job.may_continue(self, rail: Rail) -> Bool {
  if @task is :shut(section, _) and not section.is_clear(rail) { return false }
  @moves.all(move => rail.may_roll(move.block))
}

pub fn Job.will_narrow(self, aisle: Int) -> Bool {
  @moves.any(move => move.block.aisle_ahead() == aisle)
}

// Whether the first motor has started, and a carriage has yet to roll away from one of the
// section's aisles. A seal there would stop the motors.
pub fn Job.will_part(self, section: Section) -> Bool {
  @has_started() and @moves.any(move => section.has(move.block.aisle_behind()))
}

// So a SECURE that waits for `will_part` waits no longer than it has to.
pub proof fn a_seal_stops_only_what_would_part_it(
  job: Job,
  before: Rail,
  after: Rail,
  section: Section,
) {
  require job.has_started() and job.fits(before) and job.may_continue(before)
  require after.carriages == before.carriages
  require every at, was in before.aisles {
    after.aisles[at] == conditions.Aisle { ..was, is_sealed: was.is_sealed or section.has(at) }
  }

  claim job.may_continue(after) != job.will_part(section)
}

pub fn Job.tick(edit self, edit rail: Rail) {
  proved require @fits(rail) and @may_continue(rail) and not @is_done()
  claim never panics
  claim @has_started() and @fits(rail) and @may_continue(rail)
  claim @task == old @task and @course == old @course and @ticks_taken == old @ticks_taken + 1
  claim every number, offset in old rail.offsets {
    rail.offsets[number] == offset or @task.moves(number)
  }

  claim every number in 1..rail.carriage_count() + 1 {
    shift = rail.offsets[number] - old rail.offsets[number]
    if sets_off((old self).motor(number), @motor(number), shift) {
      @course.start(number) == old @ticks_taken and @course.has(number)
    }
  }

  claim if @is_done() {
    match @task {
      :open(aisle, _) => rail.gap(aisle) == aisle_width
      :shut(section, _) => section.is_shut(rail)
    }
  }

  claim every move in @moves {
    any was in old @moves { was.block == move.block }
  }

  claim is_safe_change(old rail, rail)
  claim rail.aisles == old rail.aisles and rail.carriages == old rail.carriages

  spec before = self
  spec start = rail
  @ticks_taken += 1
  for at, edit move in @moves {
    invariant rail.aisles == start.aisles
      and rail.carriages == start.carriages
      and rail.offsets.size == start.offsets.size
    invariant every index, was in before.moves {
      @moves[index].block == was.block
        and @moves[index].distance
          == if index < at and before.rolls_next(was.block) {
            max(was.distance - distance_per_tick, 0)
          } else {
            was.distance
          }
    }

    invariant every each in @moves { is_at_distance(each, rail.offsets, @course) }
    invariant every number, offset in start.offsets {
      rail.offsets[number] == offset or any was in before.moves {
        before.rolls_next(was.block) and was.block.first <= number <= was.block.last
      }
    }

    if @course.last_start(move.block) < @ticks_taken {
      step = min(move.distance, distance_per_tick)
      spec ahead = if move.block.toward is :left {
        move.block.first - 1
      } else {
        move.block.last + 1
      }

      // A block just ahead has already taken its step, so there's room for this one's.
      prove every index, was in before.moves {
        if was.block.first <= ahead <= was.block.last and was.block.toward == move.block.toward {
          index < at and before.rolls_next(was.block) and was.distance <= move.distance
        }
      }

      // allow(slow-guard): the interlock is meant to check each step, and a block is short.
      rail.roll(move.block, step)
      move.distance -= step
    }
  }

  @moves.retain(move => move.distance > 0)
}

// Which way this carriage's motor is running, if it is.
pub fn Job.motor(self, number: Int) -> Side? {
  claim never panics
  claim result
    == if (any move in @moves { move.block.first <= number <= move.block.last })
        and @course.start(number) < @ticks_taken {
          if @course.leftward.has(number) { :left } else { :right }
        } else {
          none
        }

  move = try @moves.first_where(move => move.block.first <= number <= move.block.last)
  if @course.start(number) < @ticks_taken { move.block.toward } else { none }
}

// Whether a motor started, given which way it ran before and after, and how far its carriage went.
// That includes one that changed direction, or that started and stopped again.
pub spec fn sets_off(before: Side?, after: Side?, shift: Int) -> Bool {
  (after is not none and after != before)
    or (shift < 0 and before != :left)
    or (shift > 0 and before != :right)
}

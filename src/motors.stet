// Carries out a plan, a tick at a time. One motor starts in each tick, beginning with the carriage
// that's furthest from the aisle, so that each has room to roll when its turn comes.
part proofs/motors

import ./planner { Span }
import ./rail { aisle_width, Block, is_safe_change, Length, max_carriages, Rail, Side }

const distance_per_tick = 50

// A block is one carriage, or all those of a sealed section. It waits until all of its motors have
// started, since its seals would open if one carriage set off ahead of the rest.
data Move {
  block: Block,
  distance: Length,  // how far it still has to go
}

// The opening of one aisle.
pub type Job {
  pub readonly aisle: Int,
  pub readonly span: Span,
  left_edge: Int,  // the offset at which the carriages on the aisle's left come to rest
  moves: List<Move>,
  pub readonly turns_taken: Size = 0,
}
  claim 0 <= @span.first <= @aisle <= @span.last <= max_carriages
  claim 0 <= @left_edge <= aisle_width
  claim every move in @moves { move.distance > 0 and is_in_span(move.block, @span, @aisle) }
  claim is_in_turn_order(@moves)
  // A job takes one tick for each carriage, and 17 more at most.
  claim @is_done() or @turns_taken < @span.last - @span.first + 17
  // Once its last motor has started, a block rolls at full speed, and at most an aisle's width.
  claim every move in @moves {
    rolled = distance_per_tick * max(@turns_taken - last_turn(move.block, @span, @aisle), 0)
    move.distance + rolled <= aisle_width
  }

// Whether the carriages are where the job expects them to be.
pub spec fn Job.fits(self, rail: Rail) -> Bool {
  @span.last <= rail.carriage_count()
    and rail.offsets[@span.first] <= @left_edge <= rail.offsets[@aisle]
    and rail.offsets[@aisle + 1] <= @left_edge + aisle_width <= rail.offsets[@span.last + 1]
    and (every move in @moves { is_at_distance(move, rail.offsets, @left_edge) })
    and (every number in @span.first + 1..@span.last + 1 {
      rail.offsets[number] == @left_edge + (if number <= @aisle { 0 } else { aisle_width })
        or any move in @moves { move.block.first <= number <= move.block.last }
    })
}

// `span` is the planner's answer for this aisle, which isn't fully open yet.
pub fn Job.new(rail: Rail, aisle: Int, span: Span) -> Job {
  proved require 0 <= aisle <= rail.carriage_count() and planner.is_shortest(rail, aisle, span)
  proved require rail.gap(aisle) < aisle_width
  claim never panics
  claim result.aisle == aisle and result.span == span and result.turns_taken == 0
  claim result.fits(rail) and result.may_continue(rail) and not result.is_done()

  // The left side gives what it can, and the right side gives the rest.
  left_edge = max(rail.offsets[span.first], rail.offsets[aisle + 1] - aisle_width)
  right_edge = left_edge + aisle_width

  // No shorter span would do, so the carriages at both ends have some way to go.
  prove span.first == aisle or not planner.can_open(rail, aisle, span.first + 1, span.last)
  prove span.last == aisle or not planner.can_open(rail, aisle, span.first, span.last - 1)

  var moves = List<Move>()
  for block in blocks(rail, span.first + 1, aisle, :left) {
    moves.push(Move { block, distance: Length(rail.offsets[block.first] - left_edge) })
  }

  // This step keeps the proof steady.
  prove every move in moves {
    is_at_distance(move, rail.offsets, left_edge) and rail.may_roll(move.block)
  }

  for block in reverse blocks(rail, aisle + 1, span.last, :right) {
    moves.push(Move { block, distance: Length(right_edge - rail.offsets[block.first]) })
  }

  // So do these.
  prove every move in moves {
    is_at_distance(move, rail.offsets, left_edge) and rail.may_roll(move.block)
  }

  prove every number in span.first + 1..span.last + 1 {
    any move in moves { move.block.first <= number <= move.block.last }
  }

  Job { aisle, span, left_edge, moves }
}

// Splits the carriages from `first` to `last` at each aisle that isn't sealed.
fn blocks(rail: Rail, first: Int, last: Int, toward: Side) -> List<Block> {
  proved require 1 <= first <= last + 1 and last <= rail.carriage_count()
  claim never panics
  claim every block in result {
    first <= block.first <= block.last <= last
      and block.toward == toward
      and rail.offsets[block.first] == rail.offsets[block.last]
      and (block.first == first or not rail.aisles[block.first - 1].is_sealed)
      and (block.last == last or not rail.aisles[block.last].is_sealed)
  }

  claim every later in 0..result.size {
    every earlier in 0..later { result[earlier].last < result[later].first }
  }

  claim every number in first..last + 1 {
    any block in result { block.first <= number <= block.last }
  }

  var found = List<Block>(), start = first
  for number in first..last + 1 {
    invariant first <= start <= number and (number <= last or start == number)
    invariant rail.offsets[start] == rail.offsets[number]
    invariant start == first or start > last or not rail.aisles[start - 1].is_sealed
    invariant every done in first..start {
      any block in found { block.first <= done <= block.last }
    }

    if number == last or not rail.aisles[number].is_sealed {
      found.push(Block { first: start, last: number, toward })
      start = number + 1
    }
  }

  found
}

// How many motors start before this carriage's.
fn turn(number: Int, span: Span, aisle: Int) -> Int {
  if number <= aisle { number - span.first - 1 } else { aisle - span.first + span.last - number }
}

fn last_turn(block: Block, span: Span, aisle: Int) -> Int {
  turn(if block.toward is :left { block.last } else { block.first }, span, aisle)
}

pub fn Job.is_done(self) -> Bool { @moves.is_empty() }

// Whether the interlock allows all that's left to do. Ask again after every change to the rail.
pub fn Job.may_continue(self, rail: Rail) -> Bool { @moves.all(move => rail.may_roll(move.block)) }

pub fn Job.will_narrow(self, aisle: Int) -> Bool {
  @moves.any(move => move.block.aisle_ahead() == aisle)
}

pub fn Job.tick(edit self, edit rail: Rail) {
  proved require @fits(rail) and @may_continue(rail) and not @is_done()
  claim never panics
  claim @fits(rail) and @may_continue(rail)
  claim @aisle == old @aisle and @span == old @span and @turns_taken == old @turns_taken + 1
  claim every number, offset in old rail.offsets {
    rail.offsets[number] == offset or @span.first < number <= @span.last
  }

  claim every number in 1..rail.carriage_count() + 1 {
    shift = rail.offsets[number] - old rail.offsets[number]
    if sets_off((old self).motor(number), @motor(number), shift) {
      turn(number, @span, @aisle) == old @turns_taken and @span.first < number <= @span.last
    }
  }

  claim if @is_done() { rail.gap(@aisle) == aisle_width }
  claim is_safe_change(old rail, rail)
  claim rail.aisles == old rail.aisles and rail.carriages == old rail.carriages

  spec before = self
  spec start = rail
  @turns_taken += 1
  for at, edit move in @moves {
    invariant rail.aisles == start.aisles
      and rail.carriages == start.carriages
      and rail.offsets.size == start.offsets.size
    invariant every index, was in before.moves {
      @moves[index].block == was.block
        and @moves[index].distance
          == if index < at and before.rolls_next(was.block) {
            max(was.distance - distance_per_tick, 0)
          } else {
            was.distance
          }
    }

    invariant every each in @moves { is_at_distance(each, rail.offsets, @left_edge) }
    invariant every number, offset in start.offsets {
      rail.offsets[number] == offset or any was in before.moves {
        before.rolls_next(was.block) and was.block.first <= number <= was.block.last
      }
    }

    if last_turn(move.block, @span, @aisle) < @turns_taken {
      step = min(move.distance, distance_per_tick)
      spec ahead = if move.block.toward is :left {
        move.block.first - 1
      } else {
        move.block.last + 1
      }

      // A block just ahead has already taken its step, so there's room for this one's.
      prove every index, was in before.moves {
        if was.block.first <= ahead <= was.block.last and was.block.toward == move.block.toward {
          index < at and before.rolls_next(was.block) and was.distance <= move.distance
        }
      }

      // allow(slow-guard): the interlock is meant to check each step, and a block is short.
      rail.roll(move.block, step)
      move.distance -= step
    }
  }

  @moves.retain(move => move.distance > 0)
}

// Which way this carriage's motor is running, if it is.
pub fn Job.motor(self, number: Int) -> Side? {
  claim never panics
  claim result
    == if (any move in @moves { move.block.first <= number <= move.block.last })
        and turn(number, @span, @aisle) < @turns_taken {
          if number <= @aisle { :left } else { :right }
        } else {
          none
        }

  move = try @moves.first_where(move => move.block.first <= number <= move.block.last)
  if turn(number, @span, @aisle) < @turns_taken { move.block.toward } else { none }
}

// Whether a motor started, given which way it ran before and after, and how far its carriage went.
// That includes one that changed direction, or that started and stopped again.
pub spec fn sets_off(before: Side?, after: Side?, shift: Int) -> Bool {
  (after is not none and after != before)
    or (shift < 0 and before != :left)
    or (shift > 0 and before != :right)
}

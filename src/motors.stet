// Carries out a plan, a tick at a time. One motor starts in each tick, beginning with the carriage
// that's furthest from the aisle, so that each has room to roll when its turn comes.
import ./planner { Span }
import ./rail { aisle_width, Block, is_safe_change, Length, Rail, Side }

const distance_per_tick = 50

// A block is one carriage, or all those of a sealed section. It waits until all of its motors have
// started, since its seals would open if one carriage set off ahead of the rest.
data Move {
  block: Block,
  distance: Length,  // how far it still has to go
  first_turn: Int,   // how many motors start before this block's first one
}

// The opening of one aisle.
pub type Job { pub readonly aisle: Int, moves: List<Move>, turns_taken: Int = 0 }

// `span` is the planner's answer for this aisle, which isn't fully open yet.
pub fn Job.new(rail: Rail, aisle: Int, span: Span) -> Job {
  claim result.aisle == aisle

  // The left side gives what it can, and the right side gives the rest.
  left_edge = max(rail.offsets[span.first], rail.offsets[aisle + 1] - aisle_width)
  right_edge = left_edge + aisle_width

  var moves = List<Move>()
  for block in blocks(rail, span.first + 1, aisle, :left) {
    add_move(edit moves, block, rail.offsets[block.first] - left_edge)
  }

  for block in reverse blocks(rail, aisle + 1, span.last, :right) {
    add_move(edit moves, block, right_edge - rail.offsets[block.first])
  }

  Job { aisle, moves }
}

// Splits the carriages from `first` to `last` at each aisle that isn't sealed.
fn blocks(rail: Rail, first: Int, last: Int, toward: Side) -> List<Block> {
  var found = List<Block>(), start = first
  for number in first..last + 1 {
    if number == last or not rail.aisles[number].is_sealed {
      found.push(Block { first: start, last: number, toward })
      start = number + 1
    }
  }

  found
}

fn add_move(edit moves: List<Move>, block: Block, distance: Int) {
  first_turn = moves.sum(move => move.block.size())
  moves.push(Move { block, distance: Length(distance), first_turn })
}

pub fn Job.is_done(self) -> Bool { @moves.is_empty() }

// Whether the interlock allows all that's left to do. Ask again after every change to the rail.
pub fn Job.may_continue(self, rail: Rail) -> Bool { @moves.all(move => rail.may_roll(move.block)) }

pub fn Job.will_narrow(self, aisle: Int) -> Bool {
  @moves.any(move => move.block.aisle_ahead() == aisle)
}

pub fn Job.tick(edit self, edit rail: Rail) {
  claim is_safe_change(old rail, rail)
  claim rail.aisles == old rail.aisles and rail.carriages == old rail.carriages

  @turns_taken += 1
  for edit move in @moves {
    if @turns_taken >= move.first_turn + move.block.size() {
      step = min(move.distance, distance_per_tick)

      // allow(slow-guard): the interlock is meant to check each step, and a block is short.
      rail.roll(move.block, step)
      move.distance -= step
    }
  }

  @moves.retain(move => move.distance > 0)
}

// Which way this carriage's motor is running, if it is.
pub fn Job.motor(self, number: Int) -> Side? {
  move = try @moves.first_where(move => move.block.first <= number <= move.block.last)
  block = move.block
  from_front = if block.toward is :left { number - block.first } else { block.last - number }
  if move.first_turn + from_front < @turns_taken { block.toward } else { none }
}

// The terms in which a Job's claims describe its moves.
part of motors

spec fn is_at_distance(move: Move, offsets: [Length], left_edge: Int) -> Bool {
  offset = if move.block.toward is :left {
    left_edge + move.distance
  } else {
    left_edge + aisle_width - move.distance
  }

  0 <= move.block.first
    and move.block.last < offsets.size
    and every number in move.block.first..move.block.last + 1 { offsets[number] == offset }
}

spec fn is_in_span(block: Block, span: Span, aisle: Int) -> Bool {
  span.first < block.first <= block.last <= span.last
    and if block.toward is :left { block.last <= aisle } else { block.first > aisle }
}

// The left side goes first, and on each side a block goes before those behind it.
spec fn is_in_turn_order(moves: [Move]) -> Bool {
  every later in 0..moves.size {
    every earlier in 0..later { goes_before(moves[earlier].block, moves[later].block) }
  }
}

spec fn goes_before(a: Block, b: Block) -> Bool {
  if a.toward is :left { a.last < b.first } else { b.toward is :right and b.last < a.first }
}

// Whether all of the block's motors are on in the coming tick.
spec fn Job.rolls_next(self, block: Block) -> Bool {
  last_turn(block, @span, @aisle) <= @turns_taken
}

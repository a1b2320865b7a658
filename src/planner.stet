// Decides which carriages to move to open an aisle. The carriages on its left roll left and those
// on its right roll right, so no other aisle ends up wider.
//
// A plan is a *span*: the section whose aisles give up their floor, around and including the one
// that opens. The carriages between its aisles are the ones that move.
part proofs/planner

import ./rail { aisle_width, Rail, Section }

// The sum of the gaps from aisle `first` to aisle `last`.
pub fn floor_between(rail: Rail, first: Int, last: Int) -> Int {
  rail.offsets[last + 1] - rail.offsets[first]
}

pub spec fn can_open(rail: Rail, aisle: Int, first: Int, last: Int) -> Bool {
  0 <= first <= aisle <= last <= rail.carriage_count()
    and not rail.aisles[aisle].is_sealed
    and (every number in first + 1..aisle + 1 { rail.may_roll_carriage(number, :left) })
    and (every number in aisle + 1..last + 1 { rail.may_roll_carriage(number, :right) })
    and floor_between(rail, first, last) >= aisle_width
}

pub spec fn is_shortest(rail: Rail, aisle: Int, span: Section) -> Bool {
  can_open(rail, aisle, span.first, span.last) and every first in 0..aisle + 1 {
    every last in aisle..rail.aisles.size {
      not can_open(rail, aisle, first, last) or span.last - span.first <= last - first
    }
  }
}

// Returns the shortest span that opens the aisle, or none if it can't be opened now. Of two that
// are equally short, it picks the one further left.
pub fn plan(rail: Rail, aisle: Int) -> Section? {
  require 0 <= aisle <= rail.carriage_count()
  claim never panics
  claim terminates
  claim if result is some(span) { is_shortest(rail, aisle, span) }
  claim every first in 0..aisle + 1 {
    every last in aisle..rail.aisles.size {
      if can_open(rail, aisle, first, last) { is_at_most(result, last - first) }
    }
  }

  if rail.aisles[aisle].is_sealed { return none }
  limits = reach(rail, aisle)

  // As the left end comes in, the right end only ever has to go further out.
  var best: Section? = none, last = aisle
  for first in limits.first..aisle + 1 {
    invariant every tried in limits.first..first {
      every end in aisle..limits.last + 1 {
        if floor_between(rail, tried, end) >= aisle_width { is_at_most(best, end - tried) }
      }
    }

    while last < limits.last and floor_between(rail, first, last) < aisle_width {
      invariant aisle <= last <= limits.last
      invariant last == aisle or floor_between(rail, first, last - 1) < aisle_width

      last += 1
    }

    is_shorter = if best is some(span) { last - first < span.carriage_count() } else { true }
    if is_shorter and floor_between(rail, first, last) >= aisle_width {
      best = Section(first, last)
    }
  }

  best
}

spec fn is_at_most(chosen: Section?, carriages: Int) -> Bool {
  chosen is some(span) and span.last - span.first <= carriages
}

// The aisles that a plan may come to close if one side or the other is obstructed. On each side,
// it goes as far as that side would have to by itself. Returns none if the aisle can't be opened.
pub fn either_way(rail: Rail, aisle: Int) -> Section? {
  require 0 <= aisle <= rail.carriage_count()
  claim never panics
  claim (result is none) == (plan(rail, aisle) is none)
  claim if result is some(span) {
    0 <= span.first <= aisle <= span.last <= rail.carriage_count()
      and every other in 0..rail.aisles.size {
        other == aisle or span.has(other) == could_give(rail, other, aisle)
      }
  }

  if plan(rail, aisle) is none { return none }
  limits = reach(rail, aisle)
  var first = aisle, last = aisle
  while first > limits.first and floor_between(rail, first, aisle) < aisle_width { first -= 1 }
  while last < limits.last and floor_between(rail, aisle, last) < aisle_width { last += 1 }

  Section(first, last)
}

// Whether floor can get from `other` to the aisle, and there isn't enough of it on the way.
pub spec fn could_give(rail: Rail, other: Int, aisle: Int) -> Bool {
  if other < aisle {
    floor_between(rail, other + 1, aisle) < aisle_width
      and every number in other + 1..aisle + 1 { rail.may_roll_carriage(number, :left) }
  } else {
    floor_between(rail, aisle, other - 1) < aisle_width
      and every number in aisle + 1..other + 1 { rail.may_roll_carriage(number, :right) }
  }
}

// The widest span whose carriages may all roll away from the aisle.
pub fn reach(rail: Rail, aisle: Int) -> Section {
  require 0 <= aisle <= rail.carriage_count()
  claim 0 <= result.first <= aisle <= result.last <= rail.carriage_count()
  claim every number in result.first + 1..aisle + 1 { rail.may_roll_carriage(number, :left) }
  claim every number in aisle + 1..result.last + 1 { rail.may_roll_carriage(number, :right) }
  claim result.first == 0 or not rail.may_roll_carriage(result.first, :left)
  claim result.last == rail.carriage_count() or not rail.may_roll_carriage(result.last + 1, :right)

  var first = aisle, last = aisle
  while first > 0 and rail.may_roll_carriage(first, :left) { first -= 1 }
  while last < rail.carriage_count() and rail.may_roll_carriage(last + 1, :right) { last += 1 }

  Section(first, last)
}

// Take any layout at all that has the aisle open, and that harms nobody. Then there's a plan, and
// it moves no more carriages than that layout does.
pub proof fn no_safe_layout_moves_fewer(before: Rail, after: Rail, aisle: Int) {
  require 0 <= aisle <= before.carriage_count()
  require rail.is_safe_change(before, after) and after.gap(aisle) >= aisle_width
  claim is_at_most(plan(before, aisle), moved_count(before, after, before.offsets.size))
  claim every span: Section {
    if is_shortest(before, aisle, span) {
      span.last - span.first <= moved_count(before, after, before.offsets.size)
    }
  }

  first = left_end(before, after, aisle)
  last = right_end(before, after, aisle)

  // The carriages that moved away from the aisle are a span that `plan` has considered.
  prove can_open(before, aisle, first, last)
  all_moved(before, after, first, last, before.offsets.size)
}

// How many carriages with numbers below `end` aren't where they were.
pub spec fn moved_count(before: Rail, after: Rail, end: Int) -> Int {
  claim result >= 0

  if end <= 0 { return 0 }
  has_moved = after.offsets.get(end - 1) != before.offsets.get(end - 1)
  moved_count(before, after, end - 1) + if has_moved { 1 } else { 0 }
}

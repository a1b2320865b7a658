// Decides which carriages to move to shut a section. They close up on those that stay where they
// are, so the floor goes to the nearest unsealed aisle on one side of the section, or on both.
part proofs/shutting

import ./planner { moved_count }
import ./rail { Rail, Section, Side }

// The shortest section with all the aisles that would be unsealed if `sealed` were sealed too.
pub fn unsealed_extent(rail: Rail, sealed: Section?) -> Section? {
  claim never panics
  claim every other: Section {
    other.covers(result)
      == every at in 0..rail.aisles.size { other.has(at) or not stays_unsealed(rail, sealed, at) }
  }

  var extent: Section? = none
  for at in 0..rail.aisles.size {
    invariant if extent is some(found) {
      0 <= found.first <= found.last < at
        and stays_unsealed(rail, sealed, found.first)
        and stays_unsealed(rail, sealed, found.last)
    }

    if stays_unsealed(rail, sealed, at) {
      extent = Section { first: extent?.first else at, last: at }
    }
  }

  extent
}

fn stays_unsealed(rail: Rail, sealed: Section?, aisle: Int) -> Bool {
  not rail.aisles[aisle].is_sealed and not (sealed is some(section) and section.has(aisle))
}

// Neighboring carriages, with the walls counted as in a rail's offsets. Both ends are included.
pub data Row { first: Int, last: Int }

// A way of shutting a section. All of `row` ends up side by side, and only `still` doesn't move.
pub data Way { row: Row, still: Row }

pub fn Way.carriage_count(self) -> Int { @still.first - @row.first + @row.last - @still.last }

// The carriages around and between the section's aisles, and any that seals tie to them.
pub fn row_of(rail: Rail, section: Section) -> Row {
  proved require section.is_on(rail)
  claim never panics
  claim is_row_of(rail, section, result)

  var first = section.first, last = section.last + 1
  while first > 0 and rail.aisles[first - 1].is_sealed { first -= 1 }
  while last <= rail.carriage_count() and rail.aisles[last].is_sealed { last += 1 }

  Row { first, last }
}

pub spec fn is_row_of(rail: Rail, section: Section, row: Row) -> Bool {
  0 <= row.first <= section.first <= section.last < row.last <= rail.carriage_count() + 1
    and (every aisle in row.first..row.last { section.has(aisle) or rail.aisles[aisle].is_sealed })
    and (row.first == 0 or not rail.aisles[row.first - 1].is_sealed)
    and (row.last > rail.carriage_count() or not rail.aisles[row.last].is_sealed)
}

// Whether the carriage could roll that way if the section were clear. A wall can't.
pub fn is_free(rail: Rail, section: Section, number: Int, toward: Side) -> Bool {
  if not (1 <= number <= rail.carriage_count()) { return false }
  ahead = if toward is :left { number - 1 } else { number }
  rail.carriage(number).can_roll() and (section.has(ahead) or not rail.aisles[ahead].is_protected())
}

// Whether the whole row could come to this offset if the section were clear.
pub spec fn can_meet(rail: Rail, section: Section, row: Row, offset: Int) -> Bool {
  every number in row.first..row.last + 1 {
    (rail.offsets[number] >= offset or is_free(rail, section, number, :right))
      and (rail.offsets[number] <= offset or is_free(rail, section, number, :left))
  }
}

pub spec fn can_shut(rail: Rail, section: Section, way: Way) -> Bool {
  is_row_of(rail, section, way.row)
    and way.row.first <= way.still.first <= way.still.last <= way.row.last
    and rail.offsets[way.still.first] == rail.offsets[way.still.last]
    and can_meet(rail, section, way.row, rail.offsets[way.still.first])
}

// No other way leaves more carriages still, or leaves as many and sends more floor to the left.
pub spec fn is_best(rail: Rail, section: Section, way: Way) -> Bool {
  can_shut(rail, section, way) and every first in way.row.first..way.row.last + 1 {
    every last in first..way.row.last + 1 {
      rail.offsets[first] != rail.offsets[last]
        or not can_meet(rail, section, way.row, rail.offsets[first])
        or is_no_worse(way.still, first, last)
    }
  }
}

spec fn is_no_worse(still: Row, first: Int, last: Int) -> Bool {
  last - first < still.last - still.first
    or (last - first == still.last - still.first and first <= still.first)
}

// Returns the best way of shutting the section, or none if it can't be shut now.
pub fn plan(rail: Rail, section: Section) -> Way? {
  proved require section.is_on(rail)
  claim never panics

  if section.is_clear(rail) { plan_once_clear(rail, section) } else { none }
}

// The same, but it overlooks whatever is in the section's own aisles.
pub fn plan_once_clear(rail: Rail, section: Section) -> Way? {
  proved require section.is_on(rail)
  claim never panics
  claim if result is some(way) { is_best(rail, section, way) }
  claim if result is none {
    every offset: Int { not can_meet(rail, section, row_of(rail, section), offset) }
  }

  // The row can't meet beyond a carriage that can't roll that way.
  row = row_of(rail, section)
  var right_limit = row.first, left_limit = row.last
  while right_limit < row.last and is_free(rail, section, right_limit, :right) { right_limit += 1 }
  while left_limit > row.first and is_free(rail, section, left_limit, :left) { left_limit -= 1 }

  prove every offset: Int {
    can_meet(rail, section, row, offset)
        == (rail.offsets[left_limit] <= offset <= rail.offsets[right_limit])
      or offset < rail.offsets[row.first]
      or offset > rail.offsets[row.last]
  }

  // Between those limits, find the most carriages that are side by side already.
  var best: Row? = none, first = row.first
  for last in row.first..row.last + 1 {
    invariant last == row.first or rail.offsets[first] == rail.offsets[last - 1]
    invariant first == row.first or rail.offsets[first - 1] < rail.offsets[first]
    invariant if best is some(still) {
      row.first <= still.first <= still.last < last
        and still.first <= first
        and rail.offsets[still.first] == rail.offsets[still.last]
        and rail.offsets[left_limit] <= rail.offsets[still.first] <= rail.offsets[right_limit]
    }

    invariant every end in row.first..last {
      every start in row.first..end + 1 {
        if rail.offsets[start] == rail.offsets[end]
            and rail.offsets[left_limit] <= rail.offsets[end] <= rail.offsets[right_limit] {
          best is some(still) and is_no_worse(still, start, end)
        }
      }
    }

    offset = rail.offsets[last]
    if rail.offsets[first] < offset { first = last }
    is_as_long = if best is some(still) { last - first >= still.last - still.first } else { true }
    if is_as_long and rail.offsets[left_limit] <= offset <= rail.offsets[right_limit] {
      best = Row { first, last }
    }
  }

  Way { row, still: try best }
}

// Take any layout at all that has a clear section shut, and that harms nobody. Then there's a plan,
// and it moves no more carriages than that layout does.
pub proof fn no_safe_layout_moves_fewer(before: Rail, after: Rail, section: Section) {
  require section.is_on(before) and section.is_clear(before)
  require rail.is_safe_change(before, after) and section.is_shut(after)
  claim plan(before, section) is not none
  claim every way: Way {
    if is_best(before, section, way) {
      way.carriage_count() <= moved_count(before, after, before.offsets.size)
    }
  }

  row = row_of(before, section)
  offset = after.offsets[section.first]
  side_by_side(before, after, section, row, row.first, row.last)
  prove can_meet(before, section, row, offset)

  // The carriages that this layout leaves still are neighbors, so `plan` has considered them.
  first = first_reaching(before, row, offset)
  end = first_reaching(before, row, offset + 1)
  others_moved(before, after, row, first, end, before.offsets.size)
}

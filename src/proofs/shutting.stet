// Lemmas for no_safe_layout_moves_fewer. Whatever layout shuts a section has its whole row at one
// offset, and has moved every carriage of the row that wasn't there.
part of shutting

proof fn side_by_side(
  before: Rail,
  after: Rail,
  section: Section,
  row: Row,
  first: Int,
  last: Int,
) {
  require is_row_of(before, section, row) and row.first <= first <= last <= row.last
  require rail.is_safe_change(before, after) and section.is_shut(after)
  claim after.offsets[first] == after.offsets[last]

  if first < last { side_by_side(before, after, section, row, first, last - 1) }
}

// The first of the row that's at this offset or beyond it, or one past the row if none is.
spec fn first_reaching(rail: Rail, row: Row, offset: Int) -> Int {
  require 0 <= row.first <= row.last + 1 <= rail.offsets.size
  claim row.first <= result <= row.last + 1
  claim every number in row.first..row.last + 1 {
    (rail.offsets[number] < offset) == (number < result)
  }

  decreases row.last + 1 - row.first

  if row.first > row.last or rail.offsets[row.first] >= offset { return row.first }
  first_reaching(rail, Row { first: row.first + 1, last: row.last }, offset)
}

// All of the row has moved, but for those from `first` up to `still_end`.
proof fn others_moved(before: Rail, after: Rail, row: Row, first: Int, still_end: Int, end: Int) {
  require 0 <= row.first <= first <= still_end <= row.last + 1 <= before.offsets.size
  require after.offsets.size == before.offsets.size
  require every number in row.first..row.last + 1 {
    first <= number < still_end or after.offsets[number] != before.offsets[number]
  }

  claim moved_count(before, after, end)
    >= max(min(first, end) - row.first, 0) + max(min(row.last + 1, end) - still_end, 0)

  if end > 0 { others_moved(before, after, row, first, still_end, end - 1) }
}

// Lemmas for no_safe_layout_moves_fewer. Whatever layout opens an aisle, the carriages that moved
// away from it form a span that `plan` has considered.
part of planner

// The aisle beyond the run of carriages, left of this aisle, that all moved left.
spec fn left_end(before: Rail, after: Rail, aisle: Int) -> Int {
  require 0 <= aisle <= before.carriage_count() and after.offsets.size == before.offsets.size
  claim 0 <= result <= aisle and after.offsets[result] >= before.offsets[result]
  claim every number in result + 1..aisle + 1 { after.offsets[number] < before.offsets[number] }

  if after.offsets[aisle] >= before.offsets[aisle] { return aisle }
  left_end(before, after, aisle - 1)
}

// The same, on the right.
spec fn right_end(before: Rail, after: Rail, aisle: Int) -> Int {
  require 0 <= aisle <= before.carriage_count() and after.offsets.size == before.offsets.size
  require after.spare() == before.spare()
  claim aisle <= result <= before.carriage_count()
  claim after.offsets[result + 1] <= before.offsets[result + 1]
  claim every number in aisle + 1..result + 1 { after.offsets[number] > before.offsets[number] }
  decreases before.carriage_count() - aisle

  if after.offsets[aisle + 1] <= before.offsets[aisle + 1] { return aisle }
  right_end(before, after, aisle + 1)
}

proof fn all_moved(before: Rail, after: Rail, first: Int, last: Int, end: Int) {
  require 0 <= first <= last < before.offsets.size and after.offsets.size == before.offsets.size
  require every number in first + 1..last + 1 { after.offsets[number] != before.offsets[number] }
  claim moved_count(before, after, end) >= min(last, end - 1) - first

  if end > 0 { all_moved(before, after, first, last, end - 1) }
}

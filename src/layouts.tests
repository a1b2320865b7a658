// A helper for the tests of several modules.
import ./rail { AisleCount, Block, CarriageCount, Length, Rail }

// Returns a rail with these gaps, which have to add up to one or two aisles.
pub fn with_gaps(gaps: [Int]) -> Rail {
  var rail = Rail(CarriageCount(gaps.size - 1), AisleCount(gaps.sum() / 900))
  count = rail.carriage_count()
  rail.roll(Block { first: 1, last: count, toward: :left }, Length(rail.gap(0)))
  for first in 1..=count {
    rail.roll(Block { first, last: count, toward: :right }, Length(gaps[first - 1]))
  }

  expect rail.gaps() == gaps
  rail
}

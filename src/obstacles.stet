// Explains why an aisle can't be opened, or a section can't be shut.
import ./planner { floor_between }
import ./rail { aisle_width, Rail, Section }
import ./shutting

pub type Cause = sealed | occupied | uncertain | box | held | locked | broken

// `place` is a carriage for :locked and :broken, and an aisle for the rest.
pub data Obstacle { cause: Cause, place: Int }

// Lists all that stands between the aisle and the floor that it needs, on the left and then on the
// right, nearest first. Something with no spare floor in it or beyond it isn't in the way.
pub fn find(rail: Rail, aisle: Int) -> List<Obstacle> {
  require 0 <= aisle <= rail.carriage_count()
  claim never panics
  claim every obstacle in result { is_real(rail, obstacle) }

  // An aisle that can't be opened always has a reason.
  claim if planner.plan(rail, aisle) is none { result.size > 0 }

  var found = List<Obstacle>()
  if rail.aisles[aisle].is_sealed { found.push(Obstacle { cause: :sealed, place: aisle }) }

  free = planner.reach(rail, aisle)
  var first = free.first
  while floor_between(rail, first, free.last) < aisle_width and rail.offsets[first] > 0 {
    add_carriage(edit found, rail, first)
    first -= 1
    add_aisle(edit found, rail, first)
  }

  var last = free.last
  while floor_between(rail, free.first, last) < aisle_width
      and rail.offsets[last + 1] < rail.spare() {
    invariant found.size > 0
      or (first == free.first and last == free.last and not rail.aisles[aisle].is_sealed)

    last += 1
    add_carriage(edit found, rail, last)
    add_aisle(edit found, rail, last)
  }

  found
}

// Lists, from left to right, all that's in the section's aisles. If every way of shutting it is
// blocked by something else, it lists what blocks each way too.
pub fn find_for_section(rail: Rail, section: Section) -> List<Obstacle> {
  require 0 <= section.first <= section.last <= rail.carriage_count()
  claim never panics
  claim every obstacle in result { is_real(rail, obstacle) }

  // A section that can't be shut always has a reason, unless its floor has nowhere to go.
  claim if not section.is_clear(rail) { result.size > 0 }
  claim if section.has_room(rail) and shutting.plan(rail, section) is none { result.size > 0 }

  // Whatever blocks a way that uses both sides also blocks one that uses a single side.
  row = shutting.row_of(rail, section)
  is_stuck = shutting.plan_once_clear(rail, section) is none
  shows_left = is_stuck and row.first > 0
  shows_right = is_stuck and row.last <= rail.carriage_count()

  var found = List<Obstacle>()
  for number in row.first..row.last + 1 {
    invariant found.size > 0 or every done in row.first..number {
      not (section.has(done) and rail.aisles[done].is_protected())
    }

    invariant found.size > 0 or not shows_left or every done in row.first..number {
      rail.offsets[done] == rail.offsets[row.last] or shutting.is_free(rail, section, done, :right)
    }

    invariant found.size > 0 or not shows_right or every done in row.first..number {
      (rail.offsets[done] == rail.offsets[row.first]
          or shutting.is_free(rail, section, done, :left))
        and (done <= section.last or done == row.last or not rail.aisles[done].is_protected())
    }

    rolls_right = shows_left and rail.offsets[number] < rail.offsets[row.last]
    rolls_left = shows_right and rail.offsets[number] > rail.offsets[row.first]
    if rolls_right or rolls_left { add_carriage(edit found, rail, number) }

    is_shown = if number < section.first {
      shows_left
    } else {
      number <= section.last or shows_right
    }

    if is_shown and number < row.last { add_aisle(edit found, rail, number) }
  }

  prove not shows_left or not shutting.can_meet(rail, section, row, rail.offsets[row.last])
  prove not shows_right or not shutting.can_meet(rail, section, row, rail.offsets[row.first])

  found
}

spec fn is_real(rail: Rail, obstacle: Obstacle) -> Bool {
  place = obstacle.place
  match obstacle.cause {
    :sealed => rail.aisles.get(place)?.is_sealed == true
    :occupied => rail.aisles.get(place) is some(aisle) and aisle.people > 0
    :uncertain => rail.aisles.get(place)?.is_uncertain == true
    :box => rail.aisles.get(place) is some(aisle) and aisle.boxes > 0
    :held => rail.aisles.get(place)?.is_held == true
    :locked => rail.carriages.get(place - 1)?.is_locked == true
    :broken => rail.carriages.get(place - 1)?.is_broken == true
  }
}

fn add_carriage(edit found: List<Obstacle>, rail: Rail, place: Int) {
  carriage = rail.carriage(place)
  if carriage.is_locked { found.push(Obstacle { cause: :locked, place }) }
  if carriage.is_broken { found.push(Obstacle { cause: :broken, place }) }
}

fn add_aisle(edit found: List<Obstacle>, rail: Rail, place: Int) {
  aisle = rail.aisles[place]
  if aisle.people > 0 { found.push(Obstacle { cause: :occupied, place }) }
  if aisle.is_uncertain { found.push(Obstacle { cause: :uncertain, place }) }
  if aisle.boxes > 0 { found.push(Obstacle { cause: :box, place }) }
  if aisle.is_held { found.push(Obstacle { cause: :held, place }) }
}

pub fn Obstacle.label(self) -> Text { "{@cause.name}:{@place}" }

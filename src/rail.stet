// The shelves on their rail. Carriages are numbered from 1, left to right. Aisle 0 is beside the
// left wall, and each other aisle is to the right of the carriage with its number. Lengths are in
// millimeters.
import ./conditions { Aisle, AisleEvent, Carriage, CarriageEvent }
import ./refusal { Refusal }

pub const aisle_width = 900
pub const max_carriages = 100

pub type CarriageCount = Int where 1 <= it <= max_carriages

// How many aisles the spare floor has room for.
pub type AisleCount = Int where 1 <= it <= 2

// An amount of spare floor.
pub type Length = Int where 0 <= it <= 2 * aisle_width

pub type Rail {
  // The spare floor to the left of each carriage. The two walls count as carriages here, so the
  // first offset is 0, and the last is all of the spare floor.
  pub readonly offsets: List<Length>,
  pub readonly aisles: List<Aisle>,
  pub readonly carriages: List<Carriage>,
}
  claim 1 <= @carriages.size <= max_carriages and @aisles.size == @carriages.size + 1
  claim @offsets.size == @carriages.size + 2 and @offsets[0] == 0
  claim @offsets[@offsets.size - 1] >= aisle_width
  // No carriage runs into another, or into a wall.
  claim is_in_order(@offsets)
  // A sealed aisle is shut.
  claim every at, aisle in @aisles {
    if aisle.is_sealed { @offsets[at + 1] == @offsets[at] }
  }
  // A held aisle is fully open.
  claim every at, aisle in @aisles {
    if aisle.is_held { @offsets[at + 1] - @offsets[at] >= aisle_width }
  }
  claim every method { is_safe_change(old self, self) }

// The harm that no movement may do. This calls none of the interlock's helpers, so that a slip in
// one of them fails the proof.
pub spec fn is_safe_change(before: Rail, after: Rail) -> Bool {
  after.offsets.size == before.offsets.size
    and after.spare() == before.spare()
    and (every at, aisle in before.aisles {
      if aisle.people > 0 or aisle.is_uncertain or aisle.boxes > 0 or aisle.is_held {
        after.offsets[at] <= before.offsets[at] and after.offsets[at + 1] >= before.offsets[at + 1]
      }
    })
    and (every at, aisle in before.aisles {
      if aisle.is_sealed { after.offsets[at + 1] == after.offsets[at] }
    })
    and (every at, carriage in before.carriages {
      if carriage.is_locked or carriage.is_broken {
        after.offsets[at + 1] == before.offsets[at + 1]
      }
    })
}

pub spec fn is_in_order(offsets: [Length]) -> Bool {
  every right in 0..offsets.size {
    every left in 0..right { offsets[left] <= offsets[right] }
  }
}

// The aisle at the right wall starts open, and so does the one at the left wall if there's room.
pub fn Rail.new(carriages: CarriageCount, room_for: AisleCount) -> Rail {
  claim result.carriage_count() == carriages and result.spare() == room_for * aisle_width

  var offsets: List<Length> = [0]
  offsets.grow_by(carriages, (room_for - 1) * aisle_width)
  offsets.push(room_for * aisle_width)
  Rail {
    offsets,
    aisles: List.filled(carriages + 1, Aisle {}),
    carriages: List.filled(carriages, Carriage {}),
  }
}

// This is also the number of the last aisle.
pub fn Rail.carriage_count(self) -> Int { @carriages.size }

pub fn Rail.carriage(self, number: Int) -> Carriage { @carriages[number - 1] }

pub fn Rail.spare(self) -> Length { @offsets[@offsets.size - 1] }

pub fn Rail.gap(self, aisle: Int) -> Int { @offsets[aisle + 1] - @offsets[aisle] }

pub fn Rail.gaps(self) -> List<Int> {
  claim result.size == @carriage_count() + 1
  claim every aisle, gap in result { gap == @gap(aisle) and gap >= 0 }
  claim result.sum() == @spare()

  var gaps = List<Int>()
  for aisle in 0..@carriage_count() + 1 {
    invariant gaps.size == aisle and gaps.sum() == @offsets[aisle]

    gaps.push(@gap(aisle))
  }

  gaps
}

// ## Rolling

pub type Side = left | right

// Neighboring carriages that roll as one. Both `first` and `last` are included.
pub data Block { first: Int, last: Int, toward: Side }

pub fn Block.aisle_ahead(self) -> Int {
  if @toward is :left { @first - 1 } else { @last }
}

pub fn Block.aisle_behind(self) -> Int {
  if @toward is :left { @last } else { @first - 1 }
}

pub fn Rail.may_roll_carriage(self, number: Int, toward: Side) -> Bool {
  ahead = if toward is :left { number - 1 } else { number }
  @carriage(number).can_roll() and not @aisles[ahead].is_protected()
}

// The interlock.
pub fn Rail.may_roll(self, block: Block) -> Bool {
  1 <= block.first <= block.last <= @carriage_count()
    and not @aisles[block.aisle_behind()].is_sealed
    and every number in block.first..block.last + 1 { @may_roll_carriage(number, block.toward) }
}

// Nothing else moves a carriage. Every caller has to prove that the interlock allows the move, and
// it's tested as the program runs too.
pub fn Rail.roll(edit self, block: Block, distance: Length) {
  require @may_roll(block) and distance <= @gap(block.aisle_ahead())
  proved require @may_roll(block) and distance <= @gap(block.aisle_ahead())
  claim @aisles == old @aisles and @carriages == old @carriages

  shift: Int = if block.toward is :left { -distance } else { distance }
  @offsets = List.filled_by(@offsets.size, at => if block.first <= at <= block.last {
    @offsets[at] + shift
  } else {
    @offsets[at]
  })
}

// ## Holding an aisle open

pub fn Rail.hold(edit self, aisle: Int) {
  require @gap(aisle) >= aisle_width
  proved require 0 <= aisle <= @carriage_count() and @gap(aisle) >= aisle_width

  @aisles[aisle].is_held = true
}

pub fn Rail.release(edit self, aisle: Int) { @aisles[aisle].is_held = false }

// The rail as it will be once everyone has left and every request has ended. It's only for
// planning.
pub fn Rail.vacated(self) -> Rail {
  claim never panics
  claim result.offsets == @offsets and result.carriages == @carriages
  claim every at, aisle in result.aisles {
    not aisle.is_held
      and aisle.people == 0
      and aisle.boxes == @aisles[at].boxes
      and aisle.is_uncertain == @aisles[at].is_uncertain
      and aisle.is_sealed == @aisles[at].is_sealed
  }

  Rail { ..self, aisles: @aisles.map(aisle => Aisle { ..aisle, people: 0, is_held: false }) }
}

// ## Sections

// Neighboring aisles. Both `first` and `last` are included.
pub data Section { first: Int, last: Int }

pub fn Section.new(first: Int, last: Int) -> Section { Section { first, last } }

pub fn Section.has(self, aisle: Int) -> Bool { @first <= aisle <= @last }

// How many carriages stand between its aisles.
pub fn Section.carriage_count(self) -> Int { @last - @first }

pub fn Section.covers(self, extent: Section?) -> Bool {
  inner = extent else return true
  @has(inner.first) and @has(inner.last)
}

pub spec fn Section.is_on(self, rail: Rail) -> Bool {
  0 <= @first <= @last <= rail.carriage_count()
}

pub fn Section.is_shut(self, rail: Rail) -> Bool { rail.offsets[@first] == rail.offsets[@last + 1] }

pub fn Section.is_clear(self, rail: Rail) -> Bool {
  every aisle in @first..@last + 1 { not rail.aisles[aisle].is_protected() }
}

// Whether there's an aisle that could take its floor.
pub fn Section.has_room(self, rail: Rail) -> Bool {
  any at, aisle in rail.aisles { not aisle.is_sealed and not @has(at) }
}

pub fn Rail.seal(edit self, section: Section) {
  proved require section.is_on(self) and section.is_shut(self)
  claim @offsets == old @offsets and @carriages == old @carriages
  claim every at, was in old @aisles {
    @aisles[at] == Aisle { ..was, is_sealed: was.is_sealed or section.first <= at <= section.last }
  }

  for at in section.first..section.last + 1 { @aisles[at].is_sealed = true }
}

// ## Events

pub type Event =
  | aisle(Int, AisleEvent)
  | carriage(Int, CarriageEvent)
  | seal(Section)
  | unseal(Section)

// Only the opposite event, at the same place, takes away a reason for care.
pub spec fn forgets_nothing(before: Rail, after: Rail, event: Event?) -> Bool {
  after.aisles.size == before.aisles.size
    and (every at, was in before.aisles {
      now = after.aisles[at]
      now.people >= was.people - (if is_at_aisle(event, at, :leave) { 1 } else { 0 })
        and now.boxes >= was.boxes - (if is_at_aisle(event, at, :pickup) { 1 } else { 0 })
        and (now.is_uncertain or not was.is_uncertain or is_at_aisle(event, at, :inspect))
        and (now.is_sealed
          or not was.is_sealed
          or (event is some(:unseal(section)) and section.first <= at <= section.last))
    })
    and (every at, was in before.carriages {
      now = after.carriages[at]
      (now.is_locked or not was.is_locked or is_at_carriage(event, at + 1, :unlock))
        and (now.is_broken or not was.is_broken or is_at_carriage(event, at + 1, :repair))
    })
}

spec fn is_at_aisle(event: Event?, aisle: Int, kind: AisleEvent) -> Bool {
  event is some(:aisle(number, what)) and number == aisle and what == kind
}

spec fn is_at_carriage(event: Event?, carriage: Int, kind: CarriageEvent) -> Bool {
  event is some(:carriage(number, what)) and number == carriage and what == kind
}

// An event that gives a reason for care is noted at the place that it names.
pub spec fn takes_note(before: Rail, after: Rail, event: Event) -> Bool {
  match event {
    :aisle(at, :enter) => after.aisles[at].people == before.aisles[at].people + 1
    :aisle(at, :leave) => before.aisles[at].people > 0 or after.aisles[at].is_uncertain
    :aisle(at, :drop) => after.aisles[at].boxes == before.aisles[at].boxes + 1
    :aisle(at, :glitch) => after.aisles[at].is_uncertain
    :carriage(number, :lock) => after.carriages[number - 1].is_locked
    :carriage(number, :break_down) => after.carriages[number - 1].is_broken
    :seal(section) => every at in section.first..section.last + 1 { after.aisles[at].is_sealed }
    else => true
  }
}

pub fn Rail.record(edit self, event: Event) fails Refusal {
  claim @offsets == old @offsets and forgets_nothing(old self, self, event)
  claim if succeeds { takes_note(old self, self, event) } else { self == old self }

  match event {
    :aisle(number, what) => {
      @check_aisle(number)
      is_closed = @gap(number) == 0
      @aisles[number].record(what, is_closed)
    }
    :carriage(number, what) => {
      @check_carriage(number)
      @carriages[number - 1].record(what)
    }
    :seal(section) => {
      @check_section(section)
      if not section.is_shut(self) { fail Refusal.not_closed }
      if @aisles[section.first..section.last + 1].any(aisle => aisle.is_occupied()) {
        fail Refusal.occupied
      }

      @seal(section)
    }
    :unseal(section) => {
      @check_section(section)
      for at in section.first..section.last + 1 { @aisles[at].is_sealed = false }
    }
  }
}

pub fn Rail.check_section(self, section: Section) {
  @check_aisle(section.first)
  @check_aisle(section.last)
  if section.first > section.last { fail Refusal.args }
}

fn Rail.check_aisle(self, number: Int) {
  if not (0 <= number <= @carriage_count()) { fail Refusal.no_aisle }
}

pub fn Rail.check_carriage(self, number: Int) {
  if not (1 <= number <= @carriage_count()) { fail Refusal.no_carriage }
}

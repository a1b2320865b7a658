// What the controller knows about one aisle or one carriage, apart from where it is.
import ./refusal { Refusal }

pub data Aisle {
  people: Size = 0,  // how many were seen to enter, and haven't been seen to leave
  is_uncertain: Bool = false,
  boxes: Size = 0,
  is_sealed: Bool = false,
  is_held: Bool = false,  // It's being kept open for a request.
}

pub type AisleEvent =
  | enter
  | leave
  | drop  // A box falls on the floor.
  | pickup
  | glitch   // The sensor loses count.
  | inspect  // Someone has looked, and found nobody but the people who were counted.

pub fn Aisle.is_occupied(self) -> Bool { @people > 0 or @is_uncertain }

// Whether carriages are forbidden to roll toward it.
pub fn Aisle.is_protected(self) -> Bool { @is_occupied() or @boxes > 0 or @is_held }

pub fn Aisle.record(edit self, event: AisleEvent, is_closed: Bool) fails Refusal {
  claim if fails { self == old self }
  claim @is_sealed == old @is_sealed and @is_held == old @is_held

  // Everyone who enters is counted until they leave, and every box until it's picked up.
  claim if succeeds and event is :enter { @people == old @people + 1 }
  claim @people >= old @people - if event is :leave { 1 } else { 0 }
  claim if succeeds and event is :drop { @boxes == old @boxes + 1 }
  claim @boxes >= old @boxes - if event is :pickup { 1 } else { 0 }
  claim if event is :enter | :drop and not is_closed { succeeds }

  // A glitch makes the count uncertain, and only an inspection makes it certain again.
  claim if event is :glitch or (old @is_uncertain and event is not :inspect) { @is_uncertain }

  if is_closed and event is :enter | :leave | :drop { fail Refusal.closed }
  match event {
    :enter => @people += 1
    // If someone got in without being counted, then others may have too.
    :leave => if @people == 0 { @is_uncertain = true } else { @people -= 1 }
    :drop => @boxes += 1
    :pickup => if @boxes == 0 { fail Refusal.no_box } else { @boxes -= 1 }
    :glitch => @is_uncertain = true
    :inspect => @is_uncertain = false
  }
}

pub data Carriage { is_locked: Bool = false, is_broken: Bool = false }

pub type CarriageEvent = lock | unlock | break_down | repair

pub fn Carriage.can_roll(self) -> Bool { not @is_locked and not @is_broken }

pub fn Carriage.record(edit self, event: CarriageEvent) {
  claim @is_locked == (event is :lock or (old @is_locked and event is not :unlock))
  claim @is_broken == (event is :break_down or (old @is_broken and event is not :repair))

  match event {
    :lock => @is_locked = true
    :unlock => @is_locked = false
    :break_down => @is_broken = true
    :repair => @is_broken = false
  }
}

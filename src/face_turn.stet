// When it's the turn of a request for a face.
part proofs/face_turn

import ./motors { Job }
import ./planner { Span }
import ./rail { aisle_width, Rail }
import ./requests { ClientId, Face, Request, RequestId }
import ./secure_turn
import ./shutting { Section }
import ./verdict { Verdict }

pub fn verdict_for_aisle(
  job: Job?,
  request: Request,
  aisle: Int,
  plan: Span?,
  reservations: [Reservation],
  ready: [Request],
) -> Verdict {
  if is_opening(job, aisle) { return :opening }
  span = plan else return :blocked
  if reservations.first_where(each => each.keeps_out(request, aisle, ready)) is some(ahead) {
    return :behind(ahead.request.id)
  }

  is_open = span.carriage_count() == 0
  running = job else return if is_open { :serve } else { :start(:open(aisle, span)) }
  if not is_open or running.will_narrow(aisle) { return :motors_busy }
  ahead = reservations.first_where(each => each.keeps_floor_from(request, aisle, ready))
    else return :serve
  :behind(ahead.request.id)
}

pub spec fn is_sound_for_aisle(
  verdict: Verdict,
  rail: Rail,
  job: Job?,
  aisle: Int,
  ready: [Request],
  waiting: [Request],
  at: Int,
) -> Bool {
  match verdict {
    :serve => can_hold(rail, job, aisle)
    :start(task) => job is none
      and task is :open(own, span)
      and own == aisle
      and planner.plan(rail, aisle) == span
      and task.is_best(rail)
    :opening => is_opening(job, aisle)
    :motors_busy => job is not none and not is_opening(job, aisle)
    :behind(id) => any earlier in 0..at {
      waiting[earlier].id == id
        and (needs_closed(rail, job, waiting[earlier], aisle)
          or (can_hold(rail, job, aisle) and waits_for_motors(rail, job, ready, waiting, earlier)))
    }
    :blocked => planner.plan(rail, aisle) is none
    :seal | :closing | :no_room => false
  }
}

// Whether the aisle is open, and the motors will leave it that way.
pub spec fn can_hold(rail: Rail, job: Job?, aisle: Int) -> Bool {
  0 <= aisle <= rail.carriage_count()
    and rail.gap(aisle) >= aisle_width
    and not (job is some(running) and (running.opens(aisle) or running.will_narrow(aisle)))
}

fn is_opening(job: Job?, aisle: Int) -> Bool { job is some(running) and running.opens(aisle) }

// The plan that the motors are following, if it's this aisle that they're opening.
pub fn span_in_progress(job: Job?, aisle: Int) -> Span? {
  if job?.task is some(:open(own, span)) and own == aisle { span } else { none }
}

// A waiting request needs these aisles closed, apart from its own.
pub data Reservation { request: Request, needed: Span?, gives_way: Bool, waits_for_motors: Bool }

pub fn Reservation.has(self, aisle: Int) -> Bool {
  @needed is some(span) and span.has(aisle) and not @request.wants(aisle)
}

// Whether the request's plan closes this aisle. While it's being opened, that's the plan that the
// motors follow. If it has none, but will once people have left and holds have ended, that's any
// aisle that could then give it floor. A section needs its own aisles closed, if it can be shut
// then.
pub spec fn needs_closed(rail: Rail, job: Job?, request: Request, aisle: Int) -> Bool {
  own = match request.goal {
    :face(face) => face.aisle()
    :section(section) =>
      return section.has(aisle) and shutting.plan(rail.vacated(), section) is not none
  }

  if aisle == own { return false }
  if span_in_progress(job, own) is some(span) { return span.has(aisle) }
  if planner.plan(rail, own) is some(span) { return span.first <= aisle <= span.last }
  planner.plan(rail.vacated(), own) is not none and planner.could_give(rail.vacated(), aisle, own)
}

pub fn Reservation.keeps_out(self, visit: Request, aisle: Int, ready: [Request]) -> Bool {
  @has(aisle)
    and not (@gives_way and (visit.has_priority() or Int(visit.id) < Int(@request.id)))
    and not may_go_ahead(visit.client, aisle, @request.id, ready)
}

// Whether a request that's ahead of this place in line needs the aisle closed.
pub spec fn is_kept_out(
  rail: Rail,
  job: Job?,
  ready: [Request],
  waiting: [Request],
  at: Int,
  aisle: Int,
) -> Bool {
  any earlier in 0..at {
    needs_closed(rail, job, waiting[earlier], aisle)
      and not is_excused(waiting[at].client, aisle, waiting[earlier].id, ready)
      and not lets_past(rail, waiting[earlier], waiting[at], waiting)
  }
}

// A SECURE that's held back keeps only later, ordinary requests waiting.
pub spec fn lets_past(rail: Rail, ahead: Request, request: Request, waiting: [Request]) -> Bool {
  secure_turn.is_held_back(rail, ahead, waiting)
    and (request.has_priority() or Int(request.id) < Int(ahead.id))
}

// The motors are still moving the floor, so a request that waits for them may need any open aisle.
fn Reservation.keeps_floor_from(self, visit: Request, aisle: Int, ready: [Request]) -> Bool {
  @waits_for_motors and not may_go_ahead(visit.client, aisle, @request.id, ready)
}

// Whether it's for a face, and all that's keeping it is that the motors have other work.
pub spec fn waits_for_motors(
  rail: Rail,
  job: Job?,
  ready: [Request],
  waiting: [Request],
  at: Int,
) -> Bool {
  :face(face) = waiting[at].goal else return false
  job is some(running)
    and not running.opens(face.aisle())
    and not can_hold(rail, job, face.aisle())
    and planner.plan(rail, face.aisle()) is not none
    and not is_kept_out(rail, job, ready, waiting, at, face.aisle())
}

// A client that holds the aisle may be waiting for its other face before it lets go of it. But a
// repeat that came after the older request earns no further one, or a chain of them could go on
// forever.
fn may_go_ahead(client: ClientId, aisle: Int, older: RequestId, ready: [Request]) -> Bool {
  claim result == is_excused(client, aisle, older, ready)

  ready.any(
    held => held.is_for(client, aisle) and (not held.is_repeat or Int(held.id) < Int(older))
  )
}

pub spec fn is_excused(client: ClientId, aisle: Int, older: RequestId, ready: [Request]) -> Bool {
  any held in ready {
    held.client == client
      and held.wants(aisle)
      and not (held.is_repeat and Int(held.id) >= Int(older))
  }
}

// When it's the turn of a request for a face.
//
// It may overtake a request that's ahead of it in line, but not for an aisle that that one needs
// closed, or a stream of visitors could keep that aisle open forever. So each waiting request has a
// Reservation, which those behind it have to respect.
part proofs/face_turn

import ./motors { Job }
import ./planner
import ./rail { aisle_width, Rail, Section }
import ./requests { ClientId, Face, Request, RequestId }
import ./secure_turn
import ./shutting
import ./verdict { Verdict }

// ## The verdict

// `plan` is the answer of `current_plan`, and `ahead` has the reservations of the requests that are
// ahead of this one. `is_sound_for_aisle` and `must_wait_for_aisle` check the verdict.
pub fn verdict_for_aisle(
  job: Job?,
  request: Request,
  aisle: Int,
  plan: Section?,
  ahead: [Reservation],
  ready: [Request],
) -> Verdict {
  if is_opening(job, aisle) { return :opening }
  span = plan else return :blocked
  if ahead.first_where(each => each.keeps_out(request, aisle, ready)) is some(first) {
    return :behind(first.request.id)
  }

  is_open = span.carriage_count() == 0
  running = job else return if is_open { :serve } else { :start(:open(aisle, span)) }
  if not is_open or running.will_narrow(aisle) { return :motors_busy }
  first = ahead.first_where(each => each.keeps_floor_from(request, aisle, ready)) else return :serve
  :behind(first.request.id)
}

pub spec fn is_sound_for_aisle(
  verdict: Verdict,
  rail: Rail,
  job: Job?,
  aisle: Int,
  ready: [Request],
  waiting: [Request],
  at: Int,
) -> Bool {
  match verdict {
    :serve => can_hold(rail, job, aisle)
    :start(task) => job is none
      and task is :open(own, span)
      and own == aisle
      and planner.plan(rail, aisle) == span
      and task.is_best(rail)
    :opening => is_opening(job, aisle)
    :motors_busy => job is not none and not is_opening(job, aisle)
    :behind(id) => any earlier in 0..at {
      waiting[earlier].id == id
        and (needs_closed_spec(rail, job, waiting[earlier], aisle)
          or (can_hold(rail, job, aisle)
            and waits_for_motors_spec(rail, job, ready, waiting, earlier)))
    }
    :blocked => planner.plan(rail, aisle) is none
    :seal | :closing | :no_room => false
  }
}

// It waits only for the motors, for a safe way to open its aisle, or for one that's ahead of it.
pub spec fn must_wait_for_aisle(
  rail: Rail,
  job: Job?,
  aisle: Int,
  ready: [Request],
  waiting: [Request],
  at: Int,
) -> Bool {
  (job is not none and not can_hold(rail, job, aisle))
    or planner.plan(rail, aisle) is none
    or is_kept_out(rail, job, ready, waiting, at, aisle)
    or any earlier in 0..at {
      waits_for_motors_spec(rail, job, ready, waiting, earlier)
        and not may_go_ahead_spec(waiting[at].client, aisle, waiting[earlier].id, ready)
    }
}

// Whether the aisle is open, and the motors will leave it that way.
pub spec fn can_hold(rail: Rail, job: Job?, aisle: Int) -> Bool {
  0 <= aisle <= rail.carriage_count()
    and rail.gap(aisle) >= aisle_width
    and not (job is some(running) and (running.opens(aisle) or running.will_narrow(aisle)))
}

// The plan that the motors are following to open the aisle, or else a fresh one.
pub fn current_plan(rail: Rail, job: Job?, aisle: Int) -> Section? {
  span_in_progress(job, aisle) else planner.plan(rail, aisle)
}

// The plan that the motors are following, if it's this aisle that they're opening.
fn span_in_progress(job: Job?, aisle: Int) -> Section? {
  if job?.task is some(:open(own, span)) and own == aisle { span } else { none }
}

fn is_opening(job: Job?, aisle: Int) -> Bool { job is some(running) and running.opens(aisle) }

// ## Reservations

// What a waiting request asks of those behind it in line.
pub data Reservation {
  request: Request,
  needed: Section?,  // It needs these aisles closed, apart from its own.
  gives_way: Bool,
  waits_for_motors: Bool,
}

// Whether it's the reservation of the request at this place in line.
pub spec fn Reservation.is_for(
  self,
  rail: Rail,
  job: Job?,
  ready: [Request],
  waiting: [Request],
  at: Int,
) -> Bool {
  @request == waiting[at]
    and @gives_way == secure_turn.gives_way_spec(rail, waiting[at], waiting)
    and @waits_for_motors == waits_for_motors_spec(rail, job, ready, waiting, at)
    and every aisle in 0..rail.aisles.size {
      @needs_closed(aisle) == needs_closed_spec(rail, job, waiting[at], aisle)
    }
}

fn Reservation.needs_closed(self, aisle: Int) -> Bool {
  @needed is some(span) and span.has(aisle) and not @request.wants(aisle)
}

// Whether the request's plan closes this aisle. While it's being opened, that's the plan that the
// motors follow. If it has none, but will once people have left and holds have ended, that's any
// aisle that could then give it floor. A section needs its own aisles closed, if it can be shut
// then.
spec fn needs_closed_spec(rail: Rail, job: Job?, request: Request, aisle: Int) -> Bool {
  own = match request.goal {
    :face(face) => face.aisle()
    :section(section) =>
      return section.has(aisle) and shutting.plan(rail.vacated(), section) is not none
  }

  if aisle == own { return false }
  if span_in_progress(job, own) is some(span) { return span.has(aisle) }
  if planner.plan(rail, own) is some(span) { return span.first <= aisle <= span.last }
  planner.plan(rail.vacated(), own) is not none and planner.could_give(rail.vacated(), aisle, own)
}

pub fn Reservation.keeps_out(self, visit: Request, aisle: Int, ready: [Request]) -> Bool {
  @needs_closed(aisle)
    and not @lets_past(visit)
    and not may_go_ahead(visit.client, aisle, @request.id, ready)
}

pub spec fn keeps_out_spec(
  rail: Rail,
  job: Job?,
  ready: [Request],
  waiting: [Request],
  ahead: Request,
  visit: Request,
  aisle: Int,
) -> Bool {
  needs_closed_spec(rail, job, ahead, aisle)
    and not may_go_ahead_spec(visit.client, aisle, ahead.id, ready)
    and not lets_past_spec(rail, ahead, visit, waiting)
}

// Whether any request that's ahead of this place in line keeps it out of the aisle.
spec fn is_kept_out(
  rail: Rail,
  job: Job?,
  ready: [Request],
  waiting: [Request],
  at: Int,
  aisle: Int,
) -> Bool {
  any earlier in 0..at {
    keeps_out_spec(rail, job, ready, waiting, waiting[earlier], waiting[at], aisle)
  }
}

// The motors are still moving the floor, so a request that waits for them may need any open aisle.
fn Reservation.keeps_floor_from(self, visit: Request, aisle: Int, ready: [Request]) -> Bool {
  @waits_for_motors and not may_go_ahead(visit.client, aisle, @request.id, ready)
}

// Whether it's for a face, and all that's keeping it is that the motors have other work.
spec fn waits_for_motors_spec(
  rail: Rail,
  job: Job?,
  ready: [Request],
  waiting: [Request],
  at: Int,
) -> Bool {
  :face(face) = waiting[at].goal else return false
  job is some(running)
    and not running.opens(face.aisle())
    and not can_hold(rail, job, face.aisle())
    and planner.plan(rail, face.aisle()) is not none
    and not is_kept_out(rail, job, ready, waiting, at, face.aisle())
}

// ## Who may pass a reservation

// A SECURE that gives way keeps only later, ordinary requests waiting.
fn Reservation.lets_past(self, visit: Request) -> Bool {
  @gives_way and (visit.has_priority() or Int(visit.id) < Int(@request.id))
}

spec fn lets_past_spec(rail: Rail, ahead: Request, visit: Request, waiting: [Request]) -> Bool {
  secure_turn.gives_way_spec(rail, ahead, waiting)
    and (visit.has_priority() or Int(visit.id) < Int(ahead.id))
}

// A client that holds the aisle may be waiting for its other face before it lets go of it. But a
// repeat that came after the older request earns no further one, or a chain of them could go on
// forever.
fn may_go_ahead(client: ClientId, aisle: Int, older: RequestId, ready: [Request]) -> Bool {
  claim result == may_go_ahead_spec(client, aisle, older, ready)

  ready.any(
    held => held.is_for(client, aisle) and (not held.is_repeat or Int(held.id) < Int(older))
  )
}

spec fn may_go_ahead_spec(
  client: ClientId,
  aisle: Int,
  older: RequestId,
  ready: [Request],
) -> Bool {
  any held in ready {
    held.client == client
      and held.wants(aisle)
      and not (held.is_repeat and Int(held.id) >= Int(older))
  }
}

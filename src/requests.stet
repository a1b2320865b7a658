// Requests to open a face or to secure a section, and the rule for which of them goes next.
part line

import ./motors { Job }
import ./planner { Span }
import ./rail { aisle_width, Rail, Side }
import ./secure_turn
import ./shutting { Section }
import ./verdict { Verdict }

pub type ClientId = distinct Int
pub type RequestId = distinct Int

// Any number that a client can send. The vault may have no such carriage.
pub type CarriageNumber = Int where it >= 0

pub data Face { carriage: CarriageNumber, side: Side }

// The aisle that you stand in to reach it.
pub fn Face.aisle(self) -> Int {
  if @side is :left { @carriage - 1 } else { @carriage }
}

pub fn Face.label(self) -> Text { "{@carriage}{if @side is :left { "L" } else { "R" }}" }

// A face is to be opened and held, and a section is to be shut and sealed.
pub type Goal = face(Face) | section(Section)

pub fn Goal.label(self) -> Text {
  match self {
    :face(face) => face.label()
    :section(section) => "secure:{section.first}-{section.last}"
  }
}

pub spec fn Goal.is_on(self, rail: Rail) -> Bool {
  match self {
    :face(face) => 1 <= face.carriage <= rail.carriage_count()
    :section(section) => section.is_on(rail)
  }
}

pub data Request {
  id: RequestId,
  client: ClientId,
  goal: Goal,
  is_repeat: Bool,  // Its client already held the aisle when it asked.
  is_urgent: Bool = false,
  times_passed: Size = 0,  // how many later requests were hurried before it had priority
}

// Whether it's for a face in this aisle.
pub fn Request.wants(self, aisle: Int) -> Bool { @goal is :face(face) and face.aisle() == aisle }

pub fn Request.is_for(self, client: ClientId, aisle: Int) -> Bool {
  @client == client and @wants(aisle)
}

// Whether a verdict is true of the request at this place in line.
pub spec fn is_sound(
  verdict: Verdict,
  rail: Rail,
  job: Job?,
  ready: [Request],
  waiting: [Request],
  at: Int,
) -> Bool {
  match waiting[at].goal {
    :face(face) => is_sound_for_aisle(verdict, rail, job, face.aisle(), ready, waiting, at)
    :section(section) =>
      secure_turn.is_sound_for_section(verdict, rail, job, waiting[at], section, waiting)
  }
}

spec fn is_sound_for_aisle(
  verdict: Verdict,
  rail: Rail,
  job: Job?,
  aisle: Int,
  ready: [Request],
  waiting: [Request],
  at: Int,
) -> Bool {
  match verdict {
    :serve => can_hold(rail, job, aisle)
    :start(task) => job is none
      and task is :open(own, span)
      and own == aisle
      and planner.plan(rail, aisle) == span
      and task.is_best(rail)
    :opening => is_opening(job, aisle)
    :motors_busy => job is not none and not is_opening(job, aisle)
    :behind(id) => any earlier in 0..at {
      waiting[earlier].id == id
        and (needs_closed(rail, job, waiting[earlier], aisle)
          or (can_hold(rail, job, aisle) and waits_for_motors(rail, job, ready, waiting, earlier)))
    }
    :blocked => planner.plan(rail, aisle) is none
    :seal | :closing | :no_room => false
  }
}

// A request waits only for the motors, for room, or for a request that's older or ahead of it.
pub spec fn must_wait(
  rail: Rail,
  job: Job?,
  ready: [Request],
  waiting: [Request],
  at: Int,
) -> Bool {
  match waiting[at].goal {
    :face(face) => (job is not none and not can_hold(rail, job, face.aisle()))
      or planner.plan(rail, face.aisle()) is none
      or is_kept_out(rail, job, ready, waiting, at, face.aisle())
      or any earlier in 0..at {
        waits_for_motors(rail, job, ready, waiting, earlier)
          and not is_excused(waiting[at].client, face.aisle(), waiting[earlier].id, ready)
      }
    :section(section) => secure_turn.section_must_wait(rail, job, waiting[at], section, waiting)
  }
}

// Whether a request that's ahead of this place in line needs the aisle closed.
spec fn is_kept_out(
  rail: Rail,
  job: Job?,
  ready: [Request],
  waiting: [Request],
  at: Int,
  aisle: Int,
) -> Bool {
  any earlier in 0..at {
    needs_closed(rail, job, waiting[earlier], aisle)
      and not is_excused(waiting[at].client, aisle, waiting[earlier].id, ready)
      and not lets_past(rail, waiting[earlier], waiting[at], waiting)
  }
}

// Whether it's for a face, and all that's keeping it is that the motors have other work.
spec fn waits_for_motors(
  rail: Rail,
  job: Job?,
  ready: [Request],
  waiting: [Request],
  at: Int,
) -> Bool {
  :face(face) = waiting[at].goal else return false
  job is some(running)
    and not running.opens(face.aisle())
    and not can_hold(rail, job, face.aisle())
    and planner.plan(rail, face.aisle()) is not none
    and not is_kept_out(rail, job, ready, waiting, at, face.aisle())
}

// A SECURE that's held back keeps only later, ordinary requests waiting.
spec fn lets_past(rail: Rail, ahead: Request, request: Request, waiting: [Request]) -> Bool {
  secure_turn.is_held_back(rail, ahead, waiting)
    and (request.has_priority() or Int(request.id) < Int(ahead.id))
}

// Whether the request's plan closes this aisle. While it's being opened, that's the plan that the
// motors follow. If it has none, but will once people have left and holds have ended, that's any
// aisle that could then give it floor. A section needs its own aisles closed, if it can be shut
// then.
spec fn needs_closed(rail: Rail, job: Job?, request: Request, aisle: Int) -> Bool {
  own = match request.goal {
    :face(face) => face.aisle()
    :section(section) =>
      return section.has(aisle) and shutting.plan(rail.vacated(), section) is not none
  }

  if aisle == own { return false }
  if span_in_progress(job, own) is some(span) { return span.has(aisle) }
  if planner.plan(rail, own) is some(span) { return span.first <= aisle <= span.last }
  planner.plan(rail.vacated(), own) is not none and planner.could_give(rail.vacated(), aisle, own)
}

// Nobody knows who will leave first. Whichever people and holds go, and whichever stay, the plan
// that a blocked request then gets closes only aisles that later requests were kept out of.
pub proof fn any_way_that_clears_is_reserved(
  rail: Rail,
  later: Rail,
  job: Job?,
  request: Request,
  face: Face,
  span: Span,
) {
  require request.goal == :face(face) and request.goal.is_on(rail)
  require not is_opening(job, face.aisle()) and planner.plan(rail, face.aisle()) is none
  require differs_by_visits(rail, later)
  require planner.is_shortest(later, face.aisle(), span)
  claim every aisle in span.first..span.last + 1 {
    aisle == face.aisle() or needs_closed(rail, job, request, aisle)
  }
}

// The same goes for a section that's blocked by people and holds.
pub proof fn a_section_that_may_clear_is_reserved(
  rail: Rail,
  later: Rail,
  job: Job?,
  request: Request,
  section: Section,
) {
  require request.goal == :section(section)
    and section.is_on(rail)
    and differs_by_visits(rail, later)
  require shutting.plan(later, section) is not none
  claim every aisle in section.first..section.last + 1 { needs_closed(rail, job, request, aisle) }

  way = shutting.plan(later, section) else return
  prove shutting.row_of(rail.vacated(), section) == way.row
  prove shutting.can_meet(rail.vacated(), section, way.row, rail.offsets[way.still.first])
}

// Whether two rails differ only in their people and their holds.
spec fn differs_by_visits(rail: Rail, later: Rail) -> Bool {
  later.offsets == rail.offsets
    and later.carriages == rail.carriages
    and every at, aisle in later.aisles {
      was = rail.aisles[at]
      aisle.boxes == was.boxes
        and aisle.is_uncertain == was.is_uncertain
        and aisle.is_sealed == was.is_sealed
    }
}

spec fn is_excused(client: ClientId, aisle: Int, older: RequestId, ready: [Request]) -> Bool {
  any held in ready {
    held.client == client
      and held.wants(aisle)
      and not (held.is_repeat and Int(held.id) >= Int(older))
  }
}

// Whether the aisle is open, and the motors will leave it that way.
pub spec fn can_hold(rail: Rail, job: Job?, aisle: Int) -> Bool {
  0 <= aisle <= rail.carriage_count()
    and rail.gap(aisle) >= aisle_width
    and not (job is some(running) and (running.opens(aisle) or running.will_narrow(aisle)))
}

// Each verdict is true, and it lets its request go ahead just when that needn't wait.
pub spec fn are_verdicts_on(
  verdicts: [Verdict],
  rail: Rail,
  job: Job?,
  ready: [Request],
  waiting: [Request],
) -> Bool {
  verdicts.size == waiting.size
    and (every at, verdict in verdicts { is_sound(verdict, rail, job, ready, waiting, at) })
    and every at, verdict in verdicts {
      (verdict is :serve | :seal | :start(_)) != must_wait(rail, job, ready, waiting, at)
    }
}

// Returns a verdict for each waiting request, in the same order.
//
// A request may overtake one that's ahead of it, but not for an aisle that that one needs to close,
// or a stream of visitors could keep that aisle open forever. A request that's blocked reserves
// floor on both sides, since either may be the only one that ever clears. If it's waiting for more
// than people and holds, such as for a repair, it reserves nothing. One that waits only for the
// motors to open its aisle lets nobody behind it take an open one.
//
// A seal lasts, so even an urgent SECURE lets any older request that it would seal out go first,
// whatever that one is waiting for.
pub fn judge(rail: Rail, job: Job?, ready: [Request], waiting: [Request]) -> List<Verdict> {
  proved require every request in waiting { request.goal.is_on(rail) }
  proved require is_in_line_order(waiting)
  proved require if job is some(running) { running.fits(rail) }
  claim never panics
  claim are_verdicts_on(result, rail, job, ready, waiting)

  vacated = rail.vacated()
  locked_out = secure_turn.locked_out_aisles(rail, waiting)
  var reservations = List<Reservation>(), verdicts = List<Verdict>()
  for at, request in waiting {
    invariant verdicts.size == at and reservations.size == at
    invariant every earlier in 0..at {
      reservations[earlier].request == waiting[earlier]
        and reservations[earlier].gives_way
          == secure_turn.is_held_back(rail, waiting[earlier], waiting)
        and reservations[earlier].waits_for_motors
          == waits_for_motors(rail, job, ready, waiting, earlier)
    }

    invariant every earlier in 0..at {
      every aisle in 0..rail.aisles.size {
        reservations[earlier].has(aisle) == needs_closed(rail, job, waiting[earlier], aisle)
      }
    }

    invariant every done, verdict in verdicts { is_sound(verdict, rail, job, ready, waiting, done) }
    invariant every done, verdict in verdicts {
      (verdict is :serve | :seal | :start(_)) != must_wait(rail, job, ready, waiting, done)
    }

    needed: Span? = match request.goal {
      :face(face) => {
        aisle = face.aisle()
        plan = span_in_progress(job, aisle) else planner.plan(rail, aisle)
        prove every earlier in 0..at {
          reservations[earlier].keeps_out(request, aisle, ready)
            == (needs_closed(rail, job, waiting[earlier], aisle)
              and not is_excused(request.client, aisle, waiting[earlier].id, ready)
              and not lets_past(rail, waiting[earlier], request, waiting))
        }

        verdicts.push(verdict_for_aisle(job, request, aisle, plan, reservations, ready))
        prove is_sound(verdicts[at], rail, job, ready, waiting, at)
        prove (verdicts[at] is :serve | :seal | :start(_))
          != must_wait(rail, job, ready, waiting, at)
        plan else planner.either_way(vacated, aisle)
      }
      :section(section) => {
        verdicts.push(
          secure_turn.verdict_for_section(rail, job, request, section, waiting, locked_out)
        )
        shutting.plan(vacated, section).map(_ => Span { first: section.first, last: section.last })
      }
    }

    reservations.push(Reservation {
      request,
      needed,
      gives_way: secure_turn.gives_way(rail, request, waiting, locked_out),
      waits_for_motors: request.goal is :face(_) and verdicts[at] is :motors_busy,
    })
  }

  verdicts
}

// A waiting request needs these aisles closed, apart from its own.
data Reservation { request: Request, needed: Span?, gives_way: Bool, waits_for_motors: Bool }

fn Reservation.has(self, aisle: Int) -> Bool {
  @needed is some(span) and span.has(aisle) and not @request.wants(aisle)
}

fn Reservation.keeps_out(self, visit: Request, aisle: Int, ready: [Request]) -> Bool {
  @has(aisle)
    and not (@gives_way and (visit.has_priority() or Int(visit.id) < Int(@request.id)))
    and not may_go_ahead(visit.client, aisle, @request.id, ready)
}

// The motors are still moving the floor, so a request that waits for them may need any open aisle.
fn Reservation.keeps_floor_from(self, visit: Request, aisle: Int, ready: [Request]) -> Bool {
  @waits_for_motors and not may_go_ahead(visit.client, aisle, @request.id, ready)
}

// A client that holds the aisle may be waiting for its other face before it lets go of it. But a
// repeat that came after the older request earns no further one, or a chain of them could go on
// forever.
fn may_go_ahead(client: ClientId, aisle: Int, older: RequestId, ready: [Request]) -> Bool {
  claim result == is_excused(client, aisle, older, ready)

  ready.any(
    held => held.is_for(client, aisle) and (not held.is_repeat or Int(held.id) < Int(older))
  )
}

fn verdict_for_aisle(
  job: Job?,
  request: Request,
  aisle: Int,
  plan: Span?,
  reservations: [Reservation],
  ready: [Request],
) -> Verdict {
  if is_opening(job, aisle) { return :opening }
  span = plan else return :blocked
  if reservations.first_where(each => each.keeps_out(request, aisle, ready)) is some(ahead) {
    return :behind(ahead.request.id)
  }

  is_open = span.carriage_count() == 0
  running = job else return if is_open { :serve } else { :start(:open(aisle, span)) }
  if not is_open or running.will_narrow(aisle) { return :motors_busy }
  ahead = reservations.first_where(each => each.keeps_floor_from(request, aisle, ready))
    else return :serve
  :behind(ahead.request.id)
}

// Whether the job is still working for a request whose turn it is.
pub fn is_awaited(job: Job, rail: Rail, waiting: [Request]) -> Bool {
  proved require every request in waiting { request.goal.is_on(rail) }
  claim never panics
  claim result == has_purpose(job, rail, waiting)

  waiting.any(request => match request.goal {
    :face(face) => job.opens(face.aisle())
    :section(section) => job.shuts(section)
      and secure_turn.may_seal(rail, section, request, waiting, Set(), has_begun: true)
  })
}

pub spec fn has_purpose(job: Job, rail: Rail, waiting: [Request]) -> Bool {
  match job.task {
    :open(aisle, _) => any request in waiting { request.wants(aisle) }
    :shut(section, _) => any request in waiting {
      request.goal == :section(section) and secure_turn.has_turn(rail, section, request.id, waiting)
    }
  }
}

fn is_opening(job: Job?, aisle: Int) -> Bool { job is some(running) and running.opens(aisle) }

// The plan that the motors are following, if it's this aisle that they're opening.
fn span_in_progress(job: Job?, aisle: Int) -> Span? {
  if job?.task is some(:open(own, span)) and own == aisle { span } else { none }
}

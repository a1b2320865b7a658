// Requests for shelf faces, and the rule for which of them goes next.
import ./motors { Job, Task }
import ./planner { Span }
import ./rail { aisle_width, Rail, Side }

pub type ClientId = distinct Int
pub type RequestId = distinct Int

// Any number that a client can send. The vault may have no such carriage.
pub type CarriageNumber = Int where it >= 0

pub data Face { carriage: CarriageNumber, side: Side }

// The aisle that you stand in to reach it.
pub fn Face.aisle(self) -> Int {
  if @side is :left { @carriage - 1 } else { @carriage }
}

pub fn Face.label(self) -> Text { "{@carriage}{if @side is :left { "L" } else { "R" }}" }

pub data Request {
  id: RequestId,
  client: ClientId,
  face: Face,
  is_repeat: Bool,  // Its client already held the aisle when it asked.
}

pub fn Request.is_for(self, client: ClientId, aisle: Int) -> Bool {
  @client == client and @face.aisle() == aisle
}

// What can be done for a waiting request now.
pub type Verdict =
  | serve              // Its aisle is open.
  | start(Task)        // The motors can start on this plan.
  | opening            // The motors are opening its aisle.
  | motors_busy        // The motors are opening another aisle.
  | behind(RequestId)  // This older request needs its aisle closed first.
  | blocked            // There's no safe way to open its aisle.

// Whether a verdict is true of the request at this place in line.
pub spec fn is_sound(verdict: Verdict, rail: Rail, job: Job?, waiting: [Request], at: Int) -> Bool {
  aisle = waiting[at].face.aisle()
  match verdict {
    :serve => can_hold(rail, job, aisle)
    :start(task) => job is none
      and task is :open(own, span)
      and own == aisle
      and planner.plan(rail, aisle) == span
      and task.is_best(rail)
    :opening => is_opening(job, aisle)
    :motors_busy => job is not none and not is_opening(job, aisle)
    :behind(id) => any earlier in 0..at {
      waiting[earlier].id == id and needs_closed(rail, job, waiting[earlier], aisle)
    }
    :blocked => planner.plan(rail, aisle) is none
  }
}

// A request waits only for the motors, for room, or for an older request.
pub spec fn must_wait(
  rail: Rail,
  job: Job?,
  ready: [Request],
  waiting: [Request],
  at: Int,
) -> Bool {
  aisle = waiting[at].face.aisle()
  (job is not none and not can_hold(rail, job, aisle))
    or planner.plan(rail, aisle) is none
    or any earlier in 0..at {
      needs_closed(rail, job, waiting[earlier], aisle)
        and not is_excused(waiting[at], waiting[earlier].id, ready)
    }
}

// Whether the request's plan closes this aisle. While it's being opened, that's the plan that the
// motors follow. If it has none, but will once people have left and holds have ended, that's any
// aisle that could then give it floor.
spec fn needs_closed(rail: Rail, job: Job?, request: Request, aisle: Int) -> Bool {
  own = request.face.aisle()
  if aisle == own { return false }
  if span_in_progress(job, own) is some(span) { return span.has(aisle) }
  if planner.plan(rail, own) is some(span) { return span.first <= aisle <= span.last }
  planner.plan(rail.vacated(), own) is not none and planner.could_give(rail.vacated(), aisle, own)
}

// Nobody knows who will leave first. Whichever people and holds go, and whichever stay, the plan
// that a blocked request then gets closes only aisles that later requests were kept out of.
pub proof fn any_way_that_clears_is_reserved(
  rail: Rail,
  later: Rail,
  job: Job?,
  request: Request,
  span: Span,
) {
  require 1 <= request.face.carriage <= rail.carriage_count()
  require not is_opening(job, request.face.aisle())
    and planner.plan(rail, request.face.aisle()) is none
  require later.offsets == rail.offsets and later.carriages == rail.carriages
  require every at, aisle in later.aisles {
    was = rail.aisles[at]
    aisle.boxes == was.boxes
      and aisle.is_uncertain == was.is_uncertain
      and aisle.is_sealed == was.is_sealed
  }

  require planner.is_shortest(later, request.face.aisle(), span)
  claim every aisle in span.first..span.last + 1 {
    aisle == request.face.aisle() or needs_closed(rail, job, request, aisle)
  }
}

spec fn is_excused(request: Request, older: RequestId, ready: [Request]) -> Bool {
  any held in ready {
    held.client == request.client
      and held.face.aisle() == request.face.aisle()
      and not (held.is_repeat and Int(held.id) >= Int(older))
  }
}

pub spec fn is_oldest_first(requests: [Request]) -> Bool {
  every later in 0..requests.size {
    every earlier in 0..later { Int(requests[earlier].id) < Int(requests[later].id) }
  }
}

// Whether the aisle is open, and the motors will leave it that way.
pub spec fn can_hold(rail: Rail, job: Job?, aisle: Int) -> Bool {
  0 <= aisle <= rail.carriage_count()
    and rail.gap(aisle) >= aisle_width
    and not (job is some(running) and (running.opens(aisle) or running.will_narrow(aisle)))
}

// Returns a verdict for each waiting request, in the same order.
//
// A request may overtake an older one, but not for an aisle that the older one needs to close, or
// a stream of visitors could keep that aisle open forever. An older request that's blocked reserves
// floor on both sides, since either may be the only one that ever clears. If it's waiting for more
// than people and holds, such as for a repair, it reserves nothing.
pub fn judge(rail: Rail, job: Job?, ready: [Request], waiting: [Request]) -> List<Verdict> {
  proved require every request in waiting { 1 <= request.face.carriage <= rail.carriage_count() }
  proved require is_oldest_first(waiting)
  proved require if job is some(running) { running.fits(rail) }
  claim never panics
  claim result.size == waiting.size
  claim every at, verdict in result { is_sound(verdict, rail, job, waiting, at) }
  claim every at, verdict in result {
    (verdict is :serve | :start(_)) != must_wait(rail, job, ready, waiting, at)
  }

  vacated = rail.vacated()
  var reserved_by: List<RequestId?> = List.filled(rail.aisles.size, none)
  var verdicts = List<Verdict>()
  for at, request in waiting {
    invariant verdicts.size == at and reserved_by.size == rail.aisles.size
    invariant every aisle, older in reserved_by {
      if older is some(id) {
        any earlier in 0..at {
          waiting[earlier].id == id and needs_closed(rail, job, waiting[earlier], aisle)
        }
      }
    }

    invariant every aisle, older in reserved_by {
      every earlier in 0..at {
        if needs_closed(rail, job, waiting[earlier], aisle) {
          older is some(id) and Int(id) <= Int(waiting[earlier].id)
        }
      }
    }

    aisle = request.face.aisle()
    plan = span_in_progress(job, aisle) else planner.plan(rail, aisle)
    older = reserved_by[aisle]
    goes_ahead = older is some(id) and may_go_ahead(request, id, ready)
    verdicts.push(verdict(job, aisle, plan, if goes_ahead { none } else { older }))

    needed = plan else planner.either_way(vacated, aisle) else continue
    for other in needed.first..=needed.last {
      if other != aisle and reserved_by[other] is none { reserved_by[other] = request.id }
    }
  }

  verdicts
}

// A client that holds the aisle may be waiting for its other face before it lets go of it. But a
// repeat that came after the older request earns no further one, or a chain of them could go on
// forever.
fn may_go_ahead(request: Request, older: RequestId, ready: [Request]) -> Bool {
  ready.any(
    held => held.is_for(request.client, request.face.aisle())
      and (not held.is_repeat or Int(held.id) < Int(older))
  )
}

fn verdict(job: Job?, aisle: Int, plan: Span?, reserved_by: RequestId?) -> Verdict {
  if is_opening(job, aisle) { return :opening }
  span = plan else return :blocked
  if reserved_by is some(older) { return :behind(older) }
  is_open = span.carriage_count() == 0
  running = job else return if is_open { :serve } else { :start(:open(aisle, span)) }
  if is_open and not running.will_narrow(aisle) { :serve } else { :motors_busy }
}

fn is_opening(job: Job?, aisle: Int) -> Bool { job is some(running) and running.opens(aisle) }

// The plan that the motors are following, if it's this aisle that they're opening.
fn span_in_progress(job: Job?, aisle: Int) -> Span? {
  if job?.task is some(:open(own, span)) and own == aisle { span } else { none }
}

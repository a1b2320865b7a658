// Requests for shelf faces, and the rule for which of them goes next.
import ./motors { Job }
import ./planner { Span }
import ./rail { aisle_width, Rail, Side }

pub type ClientId = distinct Int
pub type RequestId = distinct Int

// Any number that a client can send. The vault may have no such carriage.
pub type CarriageNumber = Int where it >= 0

pub data Face { carriage: CarriageNumber, side: Side }

// The aisle that you stand in to reach it.
pub fn Face.aisle(self) -> Int {
  if @side is :left { @carriage - 1 } else { @carriage }
}

pub fn Face.label(self) -> Text { "{@carriage}{if @side is :left { "L" } else { "R" }}" }

pub data Request {
  id: RequestId,
  client: ClientId,
  face: Face,
  is_repeat: Bool,  // Its client already held the aisle when it asked.
}

pub fn Request.is_for(self, client: ClientId, aisle: Int) -> Bool {
  @client == client and @face.aisle() == aisle
}

// What can be done for a waiting request now.
pub type Verdict =
  | serve              // Its aisle is open.
  | start(Span)        // The motors can start on this plan.
  | opening            // The motors are opening its aisle.
  | motors_busy        // The motors are opening another aisle.
  | behind(RequestId)  // This older request needs its aisle closed first.
  | blocked            // There's no safe way to open its aisle.

// Whether a verdict for this aisle is true of the rail and the motors.
pub spec fn is_sound(verdict: Verdict, rail: Rail, job: Job?, aisle: Int) -> Bool {
  match verdict {
    :serve => can_hold(rail, job, aisle)
    :start(span) =>
      job is none and rail.gap(aisle) < aisle_width and planner.is_shortest(rail, aisle, span)
    else => true
  }
}

// Whether the aisle is open, and the motors will leave it that way.
pub spec fn can_hold(rail: Rail, job: Job?, aisle: Int) -> Bool {
  0 <= aisle <= rail.carriage_count()
    and rail.gap(aisle) >= aisle_width
    and not (job is some(running) and (running.aisle == aisle or running.will_narrow(aisle)))
}

// Returns a verdict for each waiting request, in the same order.
//
// A request may overtake an older one, but not for an aisle that the older one needs to close, or
// a stream of visitors could keep that aisle open forever. An older request that's waiting for more
// than people and holds, such as for a repair, reserves nothing.
pub fn judge(rail: Rail, job: Job?, ready: [Request], waiting: [Request]) -> List<Verdict> {
  proved require every request in waiting { 1 <= request.face.carriage <= rail.carriage_count() }
  claim never panics
  claim result.size == waiting.size
  claim every at, verdict in result { is_sound(verdict, rail, job, waiting[at].face.aisle()) }

  vacated = rail.vacated()
  var reserved_by: List<RequestId?> = List.filled(rail.aisles.size, none)
  var verdicts = List<Verdict>()
  for request in waiting {
    aisle = request.face.aisle()
    plan = planner.plan(rail, aisle)
    older = reserved_by[aisle]
    is_excused = older is some(id) and may_go_ahead(request, id, ready)
    verdicts.push(verdict(job, aisle, plan, if is_excused { none } else { older }))

    needed = plan else planner.plan(vacated, aisle) else continue
    for other in needed.first..=needed.last {
      if other != aisle and reserved_by[other] is none { reserved_by[other] = request.id }
    }
  }

  verdicts
}

// A client that holds the aisle may be waiting for its other face before it lets go of it. But a
// repeat that came after the older request earns no further one, or a chain of them could go on
// forever.
fn may_go_ahead(request: Request, older: RequestId, ready: [Request]) -> Bool {
  ready.any(
    held => held.is_for(request.client, request.face.aisle())
      and (not held.is_repeat or Int(held.id) < Int(older))
  )
}

fn verdict(job: Job?, aisle: Int, plan: Span?, reserved_by: RequestId?) -> Verdict {
  if job?.aisle == aisle { return :opening }
  span = plan else return :blocked
  if reserved_by is some(older) { return :behind(older) }
  is_open = span.carriage_count() == 0
  running = job else return if is_open { :serve } else { :start(span) }
  if is_open and not running.will_narrow(aisle) { :serve } else { :motors_busy }
}

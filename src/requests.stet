// Requests for shelf faces, and the rule for which of them goes next.
import ./motors { Job }
import ./planner { Span }
import ./rail { Rail, Side }

pub type ClientId = distinct Int
pub type RequestId = distinct Int

pub data Face { carriage: Int, side: Side }

// The aisle that you stand in to reach it.
pub fn Face.aisle(self) -> Int {
  if @side is :left { @carriage - 1 } else { @carriage }
}

pub fn Face.label(self) -> Text { "{@carriage}{if @side is :left { "L" } else { "R" }}" }

pub data Request { id: RequestId, client: ClientId, face: Face }

// What can be done for a waiting request now.
pub type Verdict =
  | serve        // Its aisle is open.
  | start(Span)  // The motors can start on this plan.
  | opening      // The motors are opening its aisle.
  | motors_busy  // The motors are opening another aisle.
  | blocked      // There's no safe way to open its aisle.

// Returns a verdict for each waiting request, in the same order.
pub fn judge(rail: Rail, job: Job?, waiting: [Request]) -> List<Verdict> {
  waiting.map(request => {
    aisle = request.face.aisle()
    verdict(job, aisle, planner.plan(rail, aisle))
  })
}

fn verdict(job: Job?, aisle: Int, plan: Span?) -> Verdict {
  if job?.aisle == aisle { return :opening }
  span = plan else return :blocked
  is_open = span.carriage_count() == 0
  running = job else return if is_open { :serve } else { :start(span) }
  if is_open and not running.will_narrow(aisle) { :serve } else { :motors_busy }
}

// When it's a SECURE's turn. A seal lasts, so a SECURE waits for two kinds of request that it would
// seal out:
// - An older one, whatever that is waiting for, and even if the SECURE is urgent.
// - A later visitor who has been hurried past it, unless that visitor is locked out or the motors
//   are committed to the section.
import ./motors { Job }
import ./planner
import ./rail { Rail, Section }
import ./requests { Request, RequestId }
import ./shutting
import ./verdict { Verdict }

// The waiting requests, as a SECURE sees them.
pub type Rivals {
  pub readonly rail: read Rail,
  pub readonly waiting: [Request],
  // The aisles of the visitors who are locked out. It's too slow to find them for each SECURE.
  locked_out: Set<Int>,
}
  claim every request in @waiting { request.goal.is_on(@rail) }
  claim are_locked_out(@locked_out, @rail, @waiting)

pub fn Rivals.new(rail: Rail, waiting: [Request]) -> Rivals {
  proved require every request in waiting { request.goal.is_on(rail) }
  claim never panics
  claim result.rail == rail and result.waiting == waiting

  Rivals { rail, waiting, locked_out: locked_out_aisles(rail, waiting) }
}

// ## The verdict

// Nothing else decides that a section is to be sealed. `committed` is from `committed_section`.
pub fn verdict_for_section(
  rivals: Rivals,
  job: Job?,
  request: Request,
  section: Section,
  committed: Section?,
) -> Verdict {
  spec rail = rivals.rail
  spec waiting = rivals.waiting
  proved require waiting.has(request) and request.goal == :section(section)
  claim never panics
  claim (result is :seal) == is_due_to_seal(rail, job, request, waiting, committed)

  // This leaves out a section that the motors have only just shut, which `judge` never sees.
  claim if committed != section or (is_closing(job, section) and not section.is_shut(rail)) {
    is_sound_for_section(result, rail, job, request, section, waiting)
      and (result is :serve | :seal | :start(_))
        != must_wait_for_section(rail, job, request, section, waiting)
  }

  if not section.is_clear(rivals.rail) { return :blocked }
  is_shut = section.is_shut(rivals.rail)
  unhindered: Verdict = if is_shut {
    // It needs no plan, but it would have one.
    proof shutting.no_safe_layout_moves_fewer(rail, rail, section)
    :seal
  } else {
    way = shutting.plan_once_clear(rivals.rail, section)
      else return if section.has_room(rivals.rail) { :blocked } else { :no_room }
    if job is none { :start(:shut(section, way)) } else { :closing }
  }

  if rivals.prior_visit(request, section, is_committed: committed == section) is some(visit) {
    return :behind(visit)
  }

  if job is some(running)
      and (if is_shut { running.will_part(section) } else { not running.shuts(section) }) {
    return :motors_busy
  }

  older =
    older_in_need_of_room(rivals.rail, section, request.id, rivals.waiting) else return unhindered
  :behind(older)
}

pub spec fn is_sound_for_section(
  verdict: Verdict,
  rail: Rail,
  job: Job?,
  request: Request,
  section: Section,
  waiting: [Request],
) -> Bool {
  match verdict {
    :seal => is_due_to_seal(rail, job, request, waiting, none)
    :start(task) => job is none
      and task is :shut(own, _)
      and own == section
      and task.is_best(rail)
      and has_turn_spec(rail, section, request.id, waiting)
      and not has_visit_ahead(rail, section, request, waiting)
    :closing => is_closing(job, section)
    :motors_busy => if section.is_shut(rail) {
      is_parting(job, section)
    } else {
      job is not none and not is_closing(job, section)
    }
    :behind(id) => any other in waiting {
      other.id == id
        and would_seal_out(rail, section, other)
        and (Int(id) < Int(request.id)
          or (can_visit_spec(rail, other) and other.is_ahead_of(request)))
    }
    :blocked => shutting.plan(rail, section) is none
      and (section.has_room(rail) or not section.is_clear(rail))
    :no_room => section.is_clear(rail) and not section.has_room(rail)
    :serve | :opening => false
  }
}

// A section that's shut already waits for the motors only if they're about to part it.
pub spec fn must_wait_for_section(
  rail: Rail,
  job: Job?,
  request: Request,
  section: Section,
  waiting: [Request],
) -> Bool {
  (if section.is_shut(rail) { is_parting(job, section) } else { job is not none })
    or shutting.plan(rail, section) is none
    or not has_turn_spec(rail, section, request.id, waiting)
    or has_visit_ahead(rail, section, request, waiting)
}

pub spec fn is_due_to_seal(
  rail: Rail,
  job: Job?,
  request: Request,
  waiting: [Request],
  committed: Section?,
) -> Bool {
  request.goal is :section(section)
    and section.is_on(rail)
    and section.is_shut(rail)
    and section.is_clear(rail)
    and not is_parting(job, section)
    and has_turn_spec(rail, section, request.id, waiting)
    and (committed == section or not has_visit_ahead(rail, section, request, waiting))
}

// The first request whose verdict is :seal. Each seal calls for new verdicts, so this saves time by
// judging only those whose sections are shut, clear and going to stay shut.
pub fn next_to_seal(rail: Rail, job: Job?, waiting: [Request], committed: Section?) -> Request? {
  proved require every request in waiting { request.goal.is_on(rail) }
  claim never panics
  claim if result is some(request) {
    waiting.has(request) and is_due_to_seal(rail, job, request, waiting, committed)
  }

  claim if result is none {
    every request in waiting { not is_due_to_seal(rail, job, request, waiting, committed) }
  }

  rivals = Rivals(rail, waiting)
  waiting.first_where(
    request => request.goal is :section(section)
      and section.is_shut(rail)
      and section.is_clear(rail)
      and not is_parting(job, section)
      and verdict_for_section(rivals, job, request, section, committed) is :seal
  )
}

// The motors are committed to a section from the start of their work on it until it has been shut,
// and for the rest of that tick. So it's sealed even if a visitor was hurried while they ran.
pub fn committed_section(rail: Rail, job: Job) -> Section? {
  :shut(section, _) = job.task else return none
  if job.is_done() or (job.has_started() and not section.is_shut(rail)) { section } else { none }
}

spec fn is_closing(job: Job?, section: Section) -> Bool {
  job is some(running) and running.shuts(section)
}

fn is_parting(job: Job?, section: Section) -> Bool {
  job is some(running) and running.will_part(section)
}

// ## Older requests

// Whether the SECURE with this id may seal the section, as far as older requests are concerned.
pub fn has_turn(rail: Rail, section: Section, id: RequestId, waiting: [Request]) -> Bool {
  proved require every other in waiting { other.goal.is_on(rail) }
  claim never panics
  claim result == has_turn_spec(rail, section, id, waiting)

  not waiting.any(older => is_older_visit(older, rail, section, id))
    and older_in_need_of_room(rail, section, id, waiting) is none
}

pub spec fn has_turn_spec(rail: Rail, section: Section, id: RequestId, waiting: [Request]) -> Bool {
  every older in waiting {
    Int(older.id) >= Int(id) or not would_seal_out(rail, section, older)
  }
}

// Whether sealing the section would leave this request waiting for an UNSEAL. It checks `visits`
// for a face, and `older_in_need_of_room` for a SECURE.
pub spec fn would_seal_out(rail: Rail, section: Section, request: Request) -> Bool {
  match request.goal {
    :face(face) => section.has(face.aisle()) and rail.aisles.get(face.aisle())?.is_sealed == false
    :section(other) => other.has_room(rail)
      and every at, aisle in rail.aisles { aisle.is_sealed or section.has(at) or other.has(at) }
  }
}

// Whether it's for a face in an unsealed aisle of the section.
fn visits(request: Request, rail: Rail, section: Section) -> Bool {
  request.goal is :face(face)
    and section.has(face.aisle())
    and not rail.aisles[face.aisle()].is_sealed
}

fn is_older_visit(request: Request, rail: Rail, section: Section, than: RequestId) -> Bool {
  Int(request.id) < Int(than) and visits(request, rail, section)
}

// Of the SECUREs older than this one, the first in line whose floor can go nowhere but into the
// section.
fn older_in_need_of_room(
  rail: Rail,
  section: Section,
  id: RequestId,
  waiting: [Request],
) -> RequestId? {
  now = shutting.unsealed_extent(rail, none)
  afterward = shutting.unsealed_extent(rail, section)
  waiting.first_where(
    older => Int(older.id) < Int(id)
      and older.goal is :section(other)
      and other.covers(afterward)
      and not other.covers(now)
  )?.id
}

// ## Visitors who have been hurried

// The first in line that has to visit the section before this SECURE seals it. `has_turn_spec`
// checks this for the older visitors, and `has_visit_ahead` for the hurried ones.
fn Rivals.prior_visit(self, request: Request, section: Section, is_committed: Bool) -> RequestId? {
  @waiting.first_where(
    other => visits(other, @rail, section)
      and (Int(other.id) < Int(request.id)
        or (not is_committed and other.is_ahead_of(request) and @can_visit(other)))
  )?.id
}

// Whether sealing the section would seal out a visitor that's ahead in line, and could get in.
spec fn has_visit_ahead(
  rail: Rail,
  section: Section,
  request: Request,
  waiting: [Request],
) -> Bool {
  any other in waiting {
    can_visit_spec(rail, other)
      and other.is_ahead_of(request)
      and would_seal_out(rail, section, other)
  }
}

// A visitor is locked out if its aisle couldn't be opened even if all people left and all holds
// ended. The answer is right only for one with priority, since no other can pass a SECURE.
fn Rivals.can_visit(self, visitor: Request) -> Bool {
  visitor.goal is :face(face) and not @locked_out.has(face.aisle())
}

spec fn can_visit_spec(rail: Rail, request: Request) -> Bool {
  request.goal is :face(face) and planner.plan(rail.vacated(), face.aisle()) is not none
}

fn locked_out_aisles(rail: Rail, waiting: [Request]) -> Set<Int> {
  proved require every request in waiting { request.goal.is_on(rail) }
  claim never panics
  claim are_locked_out(result, rail, waiting)

  var aisles = Set<Int>()
  for request in waiting {
    invariant every aisle in aisles { 0 <= aisle <= rail.carriage_count() }

    if request.has_priority() and request.goal is :face(face) { _ = aisles.add(face.aisle()) }
  }

  vacated = rail.vacated()
  aisles.retain(aisle => planner.plan(vacated, aisle) is none)
  aisles
}

spec fn are_locked_out(aisles: Set<Int>, rail: Rail, waiting: [Request]) -> Bool {
  every request in waiting {
    if request.has_priority() and request.goal is :face(face) {
      aisles.has(face.aisle()) != can_visit_spec(rail, request)
    }
  }
}

// ## Giving way

// A SECURE keeps those behind it in line out of its section. But one with priority has gone ahead
// of others, and in two cases that could keep them waiting forever. It then gives way, and keeps
// out only later, ordinary requests.
pub fn Rivals.gives_way(self, request: Request) -> Bool {
  proved require @waiting.has(request)
  claim never panics
  claim result == gives_way_spec(@rail, request, @waiting)

  request.has_priority()
    and request.goal is :section(section)
    and (@risks_starving(request.id, section) or @risks_circle(request.id, section))
}

pub spec fn gives_way_spec(rail: Rail, request: Request, waiting: [Request]) -> Bool {
  request.has_priority()
    and request.goal is :section(section)
    and (risks_circle_spec(rail, section, request.id, waiting)
      or risks_starving_spec(rail, section, request.id, waiting))
}

// Whether it has to let an ordinary request go first, or another SECURE, which may be doing so
// itself. A request that it kept out might be holding up the one that it's waiting for.
fn Rivals.risks_circle(self, id: RequestId, section: Section) -> Bool {
  claim never panics
  claim result == risks_circle_spec(@rail, section, id, @waiting)

  older_in_need_of_room(@rail, section, id, @waiting) is not none
    or @waiting.any(older => is_older_visit(older, @rail, section, id) and not older.has_priority())
}

spec fn risks_circle_spec(rail: Rail, section: Section, id: RequestId, waiting: [Request]) -> Bool {
  any older in waiting {
    Int(older.id) < Int(id)
      and would_seal_out(rail, section, older)
      and (older.goal is :section(_) or not older.has_priority())
  }
}

// Whether its section is clear, but it's stuck behind an urgent visitor who's locked out, while an
// ordinary request that a HURRY has passed is waiting. An urgent request that it kept out could
// hold that one up until the carriages are freed.
fn Rivals.risks_starving(self, id: RequestId, section: Section) -> Bool {
  proved require section.is_on(@rail)
  claim never panics
  claim result == risks_starving_spec(@rail, section, id, @waiting)

  // This is nearly always so, and saves going through the line.
  if not @locked_out.any(aisle => section.has(aisle)) { return false }
  section.is_clear(@rail)
    and @waiting.any(
      older => is_older_visit(older, @rail, section, id)
        and older.has_priority()
        and not @can_visit(older)
    )
    and @waiting.any(other => other.times_passed > 0 and not other.has_priority())
}

spec fn risks_starving_spec(
  rail: Rail,
  section: Section,
  id: RequestId,
  waiting: [Request],
) -> Bool {
  section.is_clear(rail)
    and (any other in waiting { other.times_passed > 0 and not other.has_priority() })
    and any older in waiting {
      Int(older.id) < Int(id)
        and older.goal is :face(_)
        and older.has_priority()
        and would_seal_out(rail, section, older)
        and not can_visit_spec(rail, older)
    }
}

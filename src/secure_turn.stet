// When it's a SECURE's turn.
//
// A seal lasts, so even an urgent SECURE lets any older request that it would seal out go first,
// whatever that one is waiting for.
import ./motors { Job }
import ./planner
import ./rail { Rail }
import ./requests { Request, RequestId }
import ./shutting { Section }
import ./verdict { Verdict }

pub fn verdict_for_section(
  rail: Rail,
  job: Job?,
  request: Request,
  section: Section,
  waiting: [Request],
  locked_out: Set<Int>,
) -> Verdict {
  proved require waiting.has(request) and request.goal == :section(section)
  proved require every other in waiting { other.goal.is_on(rail) }
  proved require are_locked_out(locked_out, rail, waiting)
  claim never panics
  claim is_sound_for_section(result, rail, job, request, section, waiting)
  claim (result is :serve | :seal | :start(_))
    != must_wait_for_section(rail, job, request, section, waiting)

  id = request.id
  way = shutting.plan(rail, section) else {
    return if section.is_clear(rail) and not section.has_room(rail) { :no_room } else { :blocked }
  }

  is_shut = section.is_shut(rail)
  has_begun =
    job is some(running) and running.shuts(section) and running.has_started() and not is_shut
  if prior_visit(rail, section, request, waiting, locked_out, has_begun) is some(visit) {
    return :behind(visit)
  }

  if job is some(running)
      and (if is_shut { running.will_part(section) } else { not running.shuts(section) }) {
    return :motors_busy
  }

  if older_in_need_of_room(rail, section, id, waiting) is some(older) { return :behind(older) }
  if is_shut { :seal } else if job is none { :start(:shut(section, way)) } else { :closing }
}

pub spec fn is_sound_for_section(
  verdict: Verdict,
  rail: Rail,
  job: Job?,
  request: Request,
  section: Section,
  waiting: [Request],
) -> Bool {
  match verdict {
    :seal => is_due_to_seal(rail, job, request, waiting, none)
    :start(task) => job is none
      and task is :shut(own, _)
      and own == section
      and task.is_best(rail)
      and has_turn(rail, section, request.id, waiting)
      and not has_visit_ahead(rail, section, request, waiting)
    :closing => is_closing(job, section)
    :motors_busy => if section.is_shut(rail) {
      is_parting(job, section)
    } else {
      job is not none and not is_closing(job, section)
    }
    :behind(id) => any other in waiting {
      other.id == id
        and would_seal_out(rail, section, other)
        and (Int(id) < Int(request.id) or (can_visit(rail, other) and other.is_ahead_of(request)))
    }
    :blocked => shutting.plan(rail, section) is none
      and (section.has_room(rail) or not section.is_clear(rail))
    :no_room => section.is_clear(rail) and not section.has_room(rail)
    :serve | :opening => false
  }
}

// A section that's shut already waits for the motors only if they're about to part it.
pub spec fn must_wait_for_section(
  rail: Rail,
  job: Job?,
  request: Request,
  section: Section,
  waiting: [Request],
) -> Bool {
  (if section.is_shut(rail) { is_parting(job, section) } else { job is not none })
    or shutting.plan(rail, section) is none
    or not has_turn(rail, section, request.id, waiting)
    or has_visit_ahead(rail, section, request, waiting)
}

spec fn is_closing(job: Job?, section: Section) -> Bool {
  job is some(running) and running.shuts(section)
}

fn is_parting(job: Job?, section: Section) -> Bool {
  job is some(running) and running.will_part(section)
}

// The first request whose verdict is :seal. Each seal calls for new verdicts, and this is much
// quicker than judging everyone each time. `just_shut` is a section that the motors finished in
// this tick, which is sealed even if a visitor was hurried while they ran.
pub fn next_to_seal(rail: Rail, job: Job?, waiting: [Request], just_shut: Section?) -> Request? {
  proved require every request in waiting { request.goal.is_on(rail) }
  claim never panics
  claim if result is some(request) {
    waiting.has(request) and is_due_to_seal(rail, job, request, waiting, just_shut)
  }

  claim if result is none {
    every request in waiting { not is_due_to_seal(rail, job, request, waiting, just_shut) }
  }

  locked_out = locked_out_aisles(rail, waiting)
  waiting.first_where(
    request => request.goal is :section(section)
      and section.is_shut(rail)
      and section.is_clear(rail)
      and not is_parting(job, section)
      and may_seal(rail, section, request, waiting, locked_out, has_begun: just_shut == section)
  )
}

pub spec fn is_due_to_seal(
  rail: Rail,
  job: Job?,
  request: Request,
  waiting: [Request],
  just_shut: Section?,
) -> Bool {
  request.goal is :section(section)
    and section.is_on(rail)
    and section.is_shut(rail)
    and section.is_clear(rail)
    and not is_parting(job, section)
    and has_turn(rail, section, request.id, waiting)
    and (just_shut == section or not has_visit_ahead(rail, section, request, waiting))
}

pub fn may_seal(
  rail: Rail,
  section: Section,
  request: Request,
  waiting: [Request],
  locked_out: Set<Int>,
  has_begun: Bool,
) -> Bool {
  proved require every other in waiting { other.goal.is_on(rail) }
  proved require has_begun or are_locked_out(locked_out, rail, waiting)
  claim never panics
  claim result
    == (has_turn(rail, section, request.id, waiting)
      and (has_begun or not has_visit_ahead(rail, section, request, waiting)))

  prior_visit(rail, section, request, waiting, locked_out, has_begun) is none
    and older_in_need_of_room(rail, section, request.id, waiting) is none
}

// Whether the request with this id may seal the section, as far as older requests are concerned.
pub spec fn has_turn(rail: Rail, section: Section, id: RequestId, waiting: [Request]) -> Bool {
  every older in waiting {
    Int(older.id) >= Int(id) or not would_seal_out(rail, section, older)
  }
}

// Whether sealing the section would leave this request waiting for an UNSEAL.
pub spec fn would_seal_out(rail: Rail, section: Section, request: Request) -> Bool {
  match request.goal {
    :face(face) => section.has(face.aisle()) and rail.aisles.get(face.aisle())?.is_sealed == false
    :section(other) => other.has_room(rail)
      and every at, aisle in rail.aisles { aisle.is_sealed or section.has(at) or other.has(at) }
  }
}

// Whether it's for a face in an unsealed aisle of the section.
fn visits(request: Request, rail: Rail, section: Section) -> Bool {
  request.goal is :face(face)
    and section.has(face.aisle())
    and not rail.aisles[face.aisle()].is_sealed
}

// The first in line that has to visit the section before this SECURE seals it. That's any older
// visitor and, until the shutting has begun, any that has been hurried past it and could get in.
fn prior_visit(
  rail: Rail,
  section: Section,
  request: Request,
  waiting: [Request],
  locked_out: Set<Int>,
  has_begun: Bool,
) -> RequestId? {
  waiting.first_where(
    other => visits(other, rail, section)
      and (Int(other.id) < Int(request.id)
        or (not has_begun and other.is_ahead_of(request) and not wants_any(other, locked_out)))
  )?.id
}

// Whether sealing the section would seal out a visitor that's ahead in line, and could get in.
spec fn has_visit_ahead(
  rail: Rail,
  section: Section,
  request: Request,
  waiting: [Request],
) -> Bool {
  any other in waiting {
    can_visit(rail, other) and other.is_ahead_of(request) and would_seal_out(rail, section, other)
  }
}

// Of the SECUREs older than this one, the first in line whose floor can go nowhere but into the
// section.
fn older_in_need_of_room(
  rail: Rail,
  section: Section,
  id: RequestId,
  waiting: [Request],
) -> RequestId? {
  now = shutting.unsealed_extent(rail, none)
  afterward = shutting.unsealed_extent(rail, section)
  waiting.first_where(
    older => Int(older.id) < Int(id)
      and older.goal is :section(other)
      and other.covers(afterward)
      and not other.covers(now)
  )?.id
}

// Of the aisles that requests with priority are waiting for, those that couldn't be opened even if
// all people left and all holds ended. It's too slow to work this out again for each SECURE.
pub fn locked_out_aisles(rail: Rail, waiting: [Request]) -> Set<Int> {
  proved require every request in waiting { request.goal.is_on(rail) }
  claim never panics
  claim are_locked_out(result, rail, waiting)

  var aisles = Set<Int>()
  for request in waiting {
    invariant every aisle in aisles { 0 <= aisle <= rail.carriage_count() }

    if request.has_priority() and request.goal is :face(face) { _ = aisles.add(face.aisle()) }
  }

  vacated = rail.vacated()
  aisles.retain(aisle => planner.plan(vacated, aisle) is none)
  aisles
}

spec fn are_locked_out(aisles: Set<Int>, rail: Rail, waiting: [Request]) -> Bool {
  every request in waiting {
    if request.has_priority() and request.goal is :face(face) {
      aisles.has(face.aisle()) != can_visit(rail, request)
    }
  }
}

// Whether it's for a face whose aisle could be opened if all people left and all holds ended.
spec fn can_visit(rail: Rail, request: Request) -> Bool {
  request.goal is :face(face) and planner.plan(rail.vacated(), face.aisle()) is not none
}

fn wants_any(request: Request, aisles: Set<Int>) -> Bool {
  request.goal is :face(face) and aisles.has(face.aisle())
}

// Whether it's a SECURE with priority that has to let an ordinary request go first, or another
// SECURE, which may be doing so itself. It then holds up only later, ordinary requests. Any other
// might be holding up the one that it's waiting for, and they'd all wait forever.
//
// The same goes if it's waiting for a visitor who's locked out, and someone has been passed. The
// urgent requests behind it could otherwise keep that older one waiting forever.
pub fn gives_way(rail: Rail, request: Request, waiting: [Request], locked_out: Set<Int>) -> Bool {
  proved require every other in waiting { other.goal.is_on(rail) }
  proved require waiting.has(request) and are_locked_out(locked_out, rail, waiting)
  claim never panics
  claim result == gives_way_spec(rail, request, waiting)

  if not request.has_priority() { return false }
  :section(section) = request.goal else return false
  may_starve = section.is_clear(rail)
    and waiting.any(other => other.times_passed > 0 and not other.has_priority())
  older_in_need_of_room(rail, section, request.id, waiting) is not none
    or waiting.any(
      older => Int(older.id) < Int(request.id)
        and visits(older, rail, section)
        and (not older.has_priority() or (may_starve and wants_any(older, locked_out)))
    )
}

// Whether it's a SECURE with priority that would seal out an older ordinary request or SECURE. A
// visitor who can't get in counts too, if the section is clear and an ordinary request has been
// passed.
pub spec fn gives_way_spec(rail: Rail, request: Request, waiting: [Request]) -> Bool {
  request.has_priority() and request.goal is :section(section) and any older in waiting {
    Int(older.id) < Int(request.id)
      and would_seal_out(rail, section, older)
      and (older.goal is :section(_)
        or not older.has_priority()
        or (not can_visit(rail, older)
          and section.is_clear(rail)
          and any other in waiting { other.times_passed > 0 and not other.has_priority() }))
  }
}

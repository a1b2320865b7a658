// Decides which of the waiting requests may go next. face_turn has the rules for a request for a
// face, and secure_turn has those for a SECURE. In all three, and in line.stet, a spec function
// named `f_spec` says independently what the code's `f` has to answer.
import ./face_turn { Reservation }
import ./motors { Job }
import ./planner
import ./rail { Rail, Section }
import ./requests { is_in_line_order, Request }
import ./secure_turn { Rivals }
import ./shutting
import ./verdict { Verdict }

// Returns a verdict for each waiting request, in the same order.
pub fn judge(rail: Rail, job: Job?, ready: [Request], waiting: [Request]) -> List<Verdict> {
  proved require every request in waiting { request.goal.is_on(rail) }
  proved require is_in_line_order(waiting)
  proved require if job is some(running) { running.fits(rail) and not running.is_done() }
  claim never panics
  claim are_verdicts_on(result, rail, job, ready, waiting)

  vacated = rail.vacated()
  rivals = Rivals(rail, waiting)
  committed = if job is some(running) { secure_turn.committed_section(rail, running) } else { none }
  var reservations = List<Reservation>(), verdicts = List<Verdict>()
  for at, request in waiting {
    invariant verdicts.size == at and reservations.size == at
    invariant every earlier in 0..at {
      reservations[earlier].is_for(rail, job, ready, waiting, earlier)
    }

    invariant every done, verdict in verdicts { is_sound(verdict, rail, job, ready, waiting, done) }
    invariant every done, verdict in verdicts {
      (verdict is :serve | :seal | :start(_)) != must_wait(rail, job, ready, waiting, done)
    }

    needed: Section? = match request.goal {
      :face(face) => {
        aisle = face.aisle()
        plan = face_turn.current_plan(rail, job, aisle)
        prove every earlier in 0..at {
          reservations[earlier].keeps_out(request, aisle, ready)
            == face_turn.keeps_out_spec(rail, job, ready, waiting, waiting[earlier], request, aisle)
        }

        verdicts.push(face_turn.verdict_for_aisle(job, request, aisle, plan, reservations, ready))
        prove is_sound(verdicts[at], rail, job, ready, waiting, at)
        prove (verdicts[at] is :serve | :seal | :start(_))
          != must_wait(rail, job, ready, waiting, at)

        // If it's blocked, it reserves floor on both sides, since either may be the only one that
        // ever clears. If it needs more than people to leave and holds to end, it reserves nothing.
        plan else planner.either_way(vacated, aisle)
      }
      :section(section) => {
        verdicts.push(secure_turn.verdict_for_section(rivals, job, request, section, committed))
        if shutting.plan(vacated, section) is none { none } else { section }
      }
    }

    reservations.push(Reservation {
      request,
      needed,
      gives_way: rivals.gives_way(request),
      waits_for_motors: request.goal is :face(_) and verdicts[at] is :motors_busy,
    })
  }

  verdicts
}

// Each verdict is true, and it lets its request go ahead just when that needn't wait.
pub spec fn are_verdicts_on(
  verdicts: [Verdict],
  rail: Rail,
  job: Job?,
  ready: [Request],
  waiting: [Request],
) -> Bool {
  verdicts.size == waiting.size
    and (every at, verdict in verdicts { is_sound(verdict, rail, job, ready, waiting, at) })
    and every at, verdict in verdicts {
      (verdict is :serve | :seal | :start(_)) != must_wait(rail, job, ready, waiting, at)
    }
}

// Whether a verdict is true of the request at this place in line.
pub spec fn is_sound(
  verdict: Verdict,
  rail: Rail,
  job: Job?,
  ready: [Request],
  waiting: [Request],
  at: Int,
) -> Bool {
  match waiting[at].goal {
    :face(face) =>
      face_turn.is_sound_for_aisle(verdict, rail, job, face.aisle(), ready, waiting, at)
    :section(section) =>
      secure_turn.is_sound_for_section(verdict, rail, job, waiting[at], section, waiting)
  }
}

// A request waits only for the motors, for room, or for a request that's older or ahead of it.
pub spec fn must_wait(
  rail: Rail,
  job: Job?,
  ready: [Request],
  waiting: [Request],
  at: Int,
) -> Bool {
  match waiting[at].goal {
    :face(face) => face_turn.must_wait_for_aisle(rail, job, face.aisle(), ready, waiting, at)
    :section(section) => secure_turn.must_wait_for_section(rail, job, waiting[at], section, waiting)
  }
}

// Whether the job is still working for a request whose turn it is.
pub fn is_awaited(job: Job, rail: Rail, waiting: [Request]) -> Bool {
  proved require every request in waiting { request.goal.is_on(rail) }
  claim never panics
  claim result == is_awaited_spec(job, rail, waiting)

  waiting.any(request => match request.goal {
    :face(face) => job.opens(face.aisle())
    :section(section) =>
      job.shuts(section) and secure_turn.has_turn(rail, section, request.id, waiting)
  })
}

pub spec fn is_awaited_spec(job: Job, rail: Rail, waiting: [Request]) -> Bool {
  match job.task {
    :open(aisle, _) => any request in waiting { request.wants(aisle) }
    :shut(section, _) => any request in waiting {
      request.goal == :section(section)
        and secure_turn.has_turn_spec(rail, section, request.id, waiting)
    }
  }
}

// What the steps of scheduling do, and lemmas that join one step to the next.
part of vault

// Requests have gone from waiting to served, and the rail has only gained holds and seals.
spec fn only_serves(before: Vault, after: Vault) -> Bool {
  only_holds_and_seals(before.rail, after.rail)
    and (every request in after.waiting { before.waiting.has(request) })
    and (every request in before.unannounced { after.unannounced.has(request) })
    and (every request in after.unannounced {
      before.unannounced.has(request) or before.waiting.has(request)
    })
    and (has_served(before, after)
      or (after.rail == before.rail and after.waiting == before.waiting))
}

spec fn only_holds_and_seals(before: Rail, after: Rail) -> Bool {
  after.offsets == before.offsets
    and after.carriages == before.carriages
    and every at, was in before.aisles {
      now = after.aisles[at]
      now.people == was.people
        and now.boxes == was.boxes
        and now.is_uncertain == was.is_uncertain
        and (now.is_held or not was.is_held)
        and (now.is_sealed or not was.is_sealed)
    }
}

// An opening that has started goes on. A shutting may lose its turn when another section is sealed.
spec fn stops_only_for_seals(before: Vault, after: Vault) -> Bool {
  if not has_started_job(before) { return not has_started_job(after) }
  job = before.job else return false
  after.job == job
    or (not has_started_job(after) and has_secured(before, after) and job.task is :shut(..))
}

spec fn has_started_job(vault: Vault) -> Bool { vault.job is some(job) and job.has_started() }

spec fn can_secure(vault: Vault, committed: Section?) -> Bool {
  any request in vault.waiting {
    secure_turn.is_due_to_seal(vault.rail, vault.job, request, vault.waiting, committed)
  }
}

proof fn serving_adds_up(first: Vault, second: Vault, third: Vault) {
  require only_serves(first, second) and stops_only_for_seals(first, second)
  require only_serves(second, third) and stops_only_for_seals(second, third)
  claim only_serves(first, third) and stops_only_for_seals(first, third)
  claim if has_secured(first, second) or has_secured(second, third) { has_secured(first, third) }
}

proof fn seals_add_up(first: Vault, second: Vault, third: Vault, event: Event?) {
  require every request in first.unannounced { second.unannounced.has(request) }
  require seals_only_for_requests(first, second, event) and only_serves(second, third)
  require seals_only_for_requests(second, third, none)
  claim seals_only_for_requests(first, third, event)
}

// A change that ends requests reconsiders the job, and then schedules.
proof fn job_is_kept(before: Vault, changed: Vault, after: Vault) {
  require if before.job is some(job) { job.may_continue(changed.rail) }
  require changed.rail.offsets == before.rail.offsets
  require changed.job == kept_job(before.job, changed.rail, changed.waiting)
  require every request in changed.waiting { not before.unannounced.has(request) }
  require only_serves(changed, after) and keeps_job(changed, after, may_obstruct: false)
  claim keeps_job(before, after, may_obstruct: false)
}

spec fn kept_job(job: Job?, rail: Rail, waiting: [Request]) -> Job? {
  was = try job
  goes_on = was.has_started()
    and was.fits(rail)
    and was.may_continue(rail)
    and turns.is_awaited_spec(was, rail, waiting)
  if goes_on { was } else { none }
}

// Serving requests for other aisles takes away neither a job's own request nor that one's turn.
proof fn job_stays_awaited(
  job: Job?,
  before: Rail,
  after: Rail,
  waiting: [Request],
  left: [Request],
) {
  require after.aisles.size == before.aisles.size
  require every at, aisle in after.aisles { aisle.is_sealed == before.aisles[at].is_sealed }
  require every request in left { waiting.has(request) }
  require every request in waiting {
    left.has(request)
      or (request.goal is :face(face)
        and not (job is some(running) and running.opens(face.aisle())))
  }

  claim if job is some(running) and turns.is_awaited_spec(running, before, waiting) {
    turns.is_awaited_spec(running, after, left)
  }

  running = job else return
  :shut(section, _) = running.task else return
  prove every request in left {
    secure_turn.would_seal_out(after, section, request)
      == secure_turn.would_seal_out(before, section, request)
  }
}

// Lemmas that join one step of a change to the next.
part of vault

proof fn serving_adds_up(first: Vault, second: Vault, third: Vault) {
  require only_serves(first, second) and stops_only_for_seals(first, second)
  require only_serves(second, third) and stops_only_for_seals(second, third)
  claim only_serves(first, third) and stops_only_for_seals(first, third)
  claim if has_secured(first, second) or has_secured(second, third) { has_secured(first, third) }
}

proof fn seals_add_up(first: Vault, second: Vault, third: Vault, event: Event?) {
  require every request in first.unannounced { second.unannounced.has(request) }
  require seals_only_for_requests(first, second, event) and only_serves(second, third)
  require seals_only_for_requests(second, third, none)
  claim seals_only_for_requests(first, third, event)
}

// A change that ends requests reconsiders the job, and then schedules.
proof fn job_is_kept(before: Vault, changed: Vault, after: Vault) {
  require if before.job is some(job) { job.may_continue(changed.rail) }
  require changed.rail.offsets == before.rail.offsets
  require changed.job == kept_job(before.job, changed.rail, changed.waiting)
  require every request in changed.waiting { not before.unannounced.has(request) }
  require only_serves(changed, after) and keeps_job(changed, after, may_obstruct: false)
  claim keeps_job(before, after, may_obstruct: false)
}

// Serving requests for other aisles takes away neither a job's own request nor that one's turn.
proof fn job_stays_awaited(
  job: Job?,
  before: Rail,
  after: Rail,
  waiting: [Request],
  left: [Request],
) {
  require after.aisles.size == before.aisles.size
  require every at, aisle in after.aisles { aisle.is_sealed == before.aisles[at].is_sealed }
  require every request in left { waiting.has(request) }
  require every request in waiting {
    left.has(request)
      or (request.goal is :face(face)
        and not (job is some(running) and running.opens(face.aisle())))
  }

  claim if job is some(running) and turns.is_awaited_spec(running, before, waiting) {
    turns.is_awaited_spec(running, after, left)
  }

  running = job else return
  :shut(section, _) = running.task else return
  prove every request in left {
    secure_turn.would_seal_out(after, section, request)
      == secure_turn.would_seal_out(before, section, request)
  }
}

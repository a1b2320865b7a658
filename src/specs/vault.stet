// All the terms in which the Vault's claims are written.
part of vault

// ## Requests

spec fn Vault.has(self, request: Request) -> Bool { @waiting.has(request) or @ready.has(request) }

spec fn is_wanted(among: [Request], aisle: Int) -> Bool {
  any request in among { request.wants(aisle) }
}

spec fn is_held_open(rail: Rail, aisle: Int) -> Bool {
  0 <= aisle < rail.aisles.size and rail.aisles[aisle].is_held and rail.gap(aisle) >= aisle_width
}

spec fn is_under_limits(vault: Vault, client: ClientId) -> Bool {
  vault.waiting.size + vault.ready.size < 500
    and (vault.waiting + vault.ready).count(each => each.client == client) < 20
}

// A request waits until it's served, and then its news is still to be told. One that's ready stays
// so.
spec fn is_kept(before: Vault, after: Vault, request: Request) -> Bool {
  (not before.waiting.has(request) or after.waiting.has(request) or after.unannounced.has(request))
    and (not before.unannounced.has(request) or after.unannounced.has(request))
    and (not before.ready.has(request) or after.ready.has(request))
}

spec fn has_served(before: Vault, after: Vault) -> Bool {
  any request in after.unannounced { not before.unannounced.has(request) }
}

spec fn is_settled(vault: Vault) -> Bool {
  every at in 0..vault.waiting.size {
    turns.must_wait(vault.rail, vault.job, vault.ready, vault.waiting, at)
  }
}

// ## Seals

spec fn is_empty(aisle: conditions.Aisle) -> Bool {
  aisle.people == 0 and not aisle.is_uncertain and aisle.boxes == 0 and not aisle.is_held
}

spec fn can_secure(vault: Vault, committed: Section?) -> Bool {
  any request in vault.waiting {
    secure_turn.is_due_to_seal(vault.rail, vault.job, request, vault.waiting, committed)
  }
}

spec fn has_secured(before: Vault, after: Vault) -> Bool {
  any request in after.unannounced {
    request.goal is :section(_) and not before.unannounced.has(request)
  }
}

// A SECURE is served only if every aisle that it named is shut, sealed and empty.
spec fn tells_only_of_secured_sections(before: Vault, after: Vault) -> Bool {
  every request in after.unannounced {
    if request.goal is :section(section) and not before.unannounced.has(request) {
      every at, aisle in after.rail.aisles {
        if section.first <= at <= section.last {
          after.rail.gap(at) == 0 and aisle.is_sealed and is_empty(aisle)
        }
      }
    }
  }
}

// An aisle is sealed only by a SEAL that names it, or for a SECURE that names it and is served in
// the same change. Whoever that SECURE leaves waiting for the aisle asked after it.
spec fn seals_only_for_requests(before: Vault, after: Vault, event: Event?) -> Bool {
  every at, aisle in after.rail.aisles {
    not aisle.is_sealed
      or (before.rail.aisles.get(at)?.is_sealed == true
        and not (event is some(:unseal(named)) and named.first <= at <= named.last))
      or (event is some(:seal(named)) and named.first <= at <= named.last)
      or any request in after.unannounced {
        not before.unannounced.has(request)
          and request.goal is :section(section)
          and section.first <= at <= section.last
          and every other in after.waiting {
            not other.wants(at) or Int(other.id) > Int(request.id)
          }
      }
  }
}

// ## Motors

spec fn starts(before: Vault, after: Vault, number: Int) -> Bool {
  shift = after.rail.offsets[number] - before.rail.offsets[number]
  motors.sets_off(before.motor(number), after.motor(number), shift)
}

spec fn has_started_job(vault: Vault) -> Bool { vault.job is some(job) and job.has_started() }

// A new job has no motor on, and no way of doing its task moves fewer carriages.
spec fn is_idle_or_newly_planned(vault: Vault) -> Bool {
  job = vault.job else return true
  not job.has_started() and job.task.is_best(vault.rail)
}

// A started job goes on if it's wanted and safe. A SECURE that lost its turn could get it back when
// another request is served, so that case is left out.
spec fn keeps_job(before: Vault, after: Vault, may_obstruct: Bool) -> Bool {
  job = before.job else return is_idle_or_newly_planned(after)
  if not job.has_started() { return is_idle_or_newly_planned(after) }
  after.job == job
    or (is_idle_or_newly_planned(after)
      and ((may_obstruct and not job.may_continue(after.rail))
        or not turns.is_awaited_spec(job, after.rail, after.waiting)
        or (job.task is :shut(..) and has_served(before, after))))
}

spec fn kept_job(job: Job?, rail: Rail, waiting: [Request]) -> Job? {
  was = try job
  goes_on = was.has_started()
    and was.fits(rail)
    and was.may_continue(rail)
    and turns.is_awaited_spec(was, rail, waiting)
  if goes_on { was } else { none }
}

// ## What a step of scheduling may do

// Requests have gone from waiting to served, and the rail has only gained holds and seals.
spec fn only_serves(before: Vault, after: Vault) -> Bool {
  only_holds_and_seals(before.rail, after.rail)
    and (every request in after.waiting { before.waiting.has(request) })
    and (every request in before.unannounced { after.unannounced.has(request) })
    and (every request in after.unannounced {
      before.unannounced.has(request) or before.waiting.has(request)
    })
    and (has_served(before, after)
      or (after.rail == before.rail and after.waiting == before.waiting))
}

spec fn only_holds_and_seals(before: Rail, after: Rail) -> Bool {
  after.offsets == before.offsets
    and after.carriages == before.carriages
    and every at, was in before.aisles {
      now = after.aisles[at]
      now.people == was.people
        and now.boxes == was.boxes
        and now.is_uncertain == was.is_uncertain
        and (now.is_held or not was.is_held)
        and (now.is_sealed or not was.is_sealed)
    }
}

// An opening that has started goes on. A shutting may lose its turn when another section is sealed.
spec fn stops_only_for_seals(before: Vault, after: Vault) -> Bool {
  if not has_started_job(before) { return not has_started_job(after) }
  job = before.job else return false
  after.job == job
    or (not has_started_job(after) and has_secured(before, after) and job.task is :shut(..))
}

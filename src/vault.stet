// The controller: the rail, the requests and the motors together. Nothing here waits or reads a
// clock. Each change ends by serving, sealing or starting whatever it has made possible. The
// terms that its claims use are all in specs/vault.stet, and the lemmas are in proofs/vault.stet.
part specs/vault, proofs/vault

import ./conditions
import ./face_turn
import ./motors { Job }
import ./rail {
  aisle_width, Event, forgets_nothing, is_safe_change, Rail, Section, Side, takes_note,
}
import ./refusal { Refusal }
import ./requests { after_hurry_spec, ClientId, Face, Goal, Request, RequestId }
import ./secure_turn
import ./turns
import ./verdict { Verdict }

const max_requests = 500
const max_requests_per_client = 20

pub type Vault {
  pub readonly rail: Rail,
  pub readonly job: Job? = none,
  pub readonly waiting: List<Request> = [],  // in their order in line
  pub readonly ready: List<Request> = [],
  pub readonly unannounced: List<Request> = [],  // served, but their clients haven't been told
  last_request: Int = 0,
  last_client: Int = 0,
}
  // The aisle of a request that's ready is held open.
  claim every request in @ready {
    request.goal is :face(face) and is_held_open(@rail, face.aisle())
  }
  // And no other aisle is held.
  claim every at, aisle in @rail.aisles {
    if aisle.is_held { is_wanted(@ready, at) }
  }
  // A request for a face stays ready once it's served, but one for a section has ended.
  claim every request in @unannounced {
    if request.goal is :face(_) {
      @ready.has(request)
    } else {
      Int(request.id) <= @last_request
        and (every other in @waiting { other.id != request.id })
        and (every other in @ready { other.id != request.id })
    }
  }
  claim every request in @waiting { request.goal.is_on(@rail) }
  claim requests.is_in_line_order(@waiting)
  // An id is never given out twice, and no request is both waiting and ready.
  claim every request in @waiting { Int(request.id) <= @last_request }
  claim every request in @ready {
    Int(request.id) <= @last_request
      and (every other in @waiting { other.id != request.id })
      and (every other in @ready { other.id != request.id or other == request })
  }
  // The motors run only for a request that waits, and the interlock allows all that's left to do.
  claim if @job is some(job) {
    turns.is_awaited_spec(job, @rail, @waiting)
      and job.fits(@rail)
      and job.may_continue(@rail)
      and not job.is_done()
  }
  // Nothing moves for a section while anything is in any of its aisles.
  claim if @job?.task is some(:shut(section, _)) {
    every at, aisle in @rail.aisles {
      if section.first <= at <= section.last { is_empty(aisle) }
    }
  }
  // When the first motor starts, no other way of doing the task moves fewer carriages.
  claim if @job is some(job) and not job.has_started() { job.task.is_best(@rail) }
  claim every method { is_safe_change(old @rail, @rail) }
  // No two motors start in one tick, and none starts between ticks.
  claim every method {
    every right in 1..@rail.carriage_count() + 1 {
      every left in 1..right {
        not (starts(old self, self, left) and starts(old self, self, right))
      }
    }
  }
  claim every method except [tick] {
    every number in 1..@rail.carriage_count() + 1 { not starts(old self, self, number) }
  }
  // Only a tick moves anything. No other change stops motors that are still wanted and safe, and
  // only an event can make them unsafe.
  claim every method except [tick] { @rail.offsets == old @rail.offsets }
  claim every method except [tick, record] { keeps_job(old self, self, may_obstruct: false) }
  // With the claim on `connect`, no two clients get the same id.
  claim every method { @last_client >= old @last_client }
  claim every method except [record] { forgets_nothing(old @rail, @rail, none) }
  claim every method { tells_only_of_secured_sections(old self, self) }
  claim every method except [record] { seals_only_for_requests(old self, self, none) }
  // No request is lost, and only its client ends it. `hurry` has its own form of this claim.
  claim every method except [finish, disconnect, end_requests, take_news, hurry] {
    every request: Request { is_kept(old self, self, request) }
  }
  // No request is left waiting when it could be served or started. The exceptions are steps of
  // `schedule`.
  claim every method except [serve_in_turn, serve, seal] {
    if is_settled(old self) { is_settled(self) }
  }
  // No request appears by itself, or comes back once it has ended. See `hurry` too.
  claim every method except [open, secure, add, hurry] {
    every request: Request {
      if @has(request) { (old self).has(request) }
    }
  }

pub fn Vault.new(take rail: Rail) -> Vault {
  proved require every aisle in rail.aisles { not aisle.is_held }
  claim is_settled(result)

  Vault { rail }
}

pub fn Vault.verdicts(self) -> List<Verdict> { turns.judge(@rail, @job, @ready, @waiting) }

// Which way this carriage's motor is running, if it is.
pub fn Vault.motor(self, number: Int) -> Side? { (try @job).motor(number) }

// ## Changes

pub fn Vault.connect(edit self) -> ClientId {
  claim old @last_client < Int(result) <= @last_client

  @last_client += 1
  ClientId(@last_client)
}

pub fn Vault.open(edit self, client: ClientId, face: Face) -> RequestId fails Refusal {
  // A request for a real face is refused only at a limit.
  claim succeeds
    == (1 <= face.carriage <= @rail.carriage_count() and is_under_limits(old self, client))
  claim if fails { identical(self, old self) }
  claim if succeeds {
    any request in @waiting + @unannounced {
      request.id == result
        and request.client == client
        and request.goal == :face(face)
        and request.is_repeat
          == any held in old @ready { held.client == client and held.wants(face.aisle()) }
    }
  }

  claim every request: Request {
    if (old self).has(request) { fails or request.id != result }
  }

  @rail.check_carriage(face.carriage)
  @add(client, :face(face), is_repeat: @ready.any(held => held.is_for(client, face.aisle())))
}

pub fn Vault.secure(edit self, client: ClientId, section: Section) -> RequestId fails Refusal {
  // A request for a real section is refused only at a limit, or if its floor has nowhere to go.
  claim succeeds
    == (0 <= section.first <= section.last <= @rail.carriage_count()
      and (any at, aisle in old @rail.aisles {
        not aisle.is_sealed and (at < section.first or at > section.last)
      })
      and is_under_limits(old self, client))
  claim if fails { identical(self, old self) }
  claim if succeeds {
    any request in @waiting + @unannounced {
      request.id == result and request.client == client and request.goal == :section(section)
    }
  }

  claim every request: Request {
    if (old self).has(request) { fails or request.id != result }
  }

  @rail.check_section(section)
  if not section.has_room(@rail) { fail Refusal.no_room }
  @add(client, :section(section), is_repeat: false)
}

fn Vault.add(edit self, client: ClientId, goal: Goal, is_repeat: Bool) -> RequestId fails Refusal {
  proved require goal.is_on(@rail)
  claim succeeds == is_under_limits(old self, client)
  claim if fails { identical(self, old self) }
  claim if succeeds {
    request = Request { id: result, client, goal, is_repeat }
    Int(result) > old @last_request and (@waiting.has(request) or @unannounced.has(request))
  }

  if @waiting.size + @ready.size >= max_requests { fail Refusal.too_many }
  own = @waiting.count(each => each.client == client) + @ready.count(each => each.client == client)
  if own >= max_requests_per_client { fail Refusal.too_many }

  @last_request += 1
  id = RequestId(@last_request)
  @waiting.push(Request { id, client, goal, is_repeat })
  @schedule()
  id
}

// Ends a request, whether or not it has been served.
pub fn Vault.finish(edit self, client: ClientId, id: RequestId) fails Refusal {
  claim never panics
  claim succeeds
    == any request in old @waiting + old @ready { request.id == id and request.client == client }
  claim every request: Request {
    if request.id == id and request.client == client {
      not @has(request)
    } else {
      is_kept(old self, self, request)
    }
  }

  @check_owner(client, id)
  @end_requests(request => request.id == id)
}

// Makes a request urgent, unless it's ready or urgent already.
pub fn Vault.hurry(edit self, client: ClientId, id: RequestId) fails Refusal {
  claim never panics
  claim succeeds
    == any request in old @waiting + old @ready { request.id == id and request.client == client }

  // It loses no request, and adds none.
  claim if succeeds
      and (any request in old @waiting { request.id == id and not request.is_urgent }) {
    every was in old @waiting {
      @waiting.has(after_hurry_spec(was, id)) or @unannounced.has(after_hurry_spec(was, id))
    }
  } else {
    identical(self, old self)
  }

  claim every request in old @ready { @ready.has(request) }
  claim every request in old @unannounced { @unannounced.has(request) }
  claim every request: Request {
    if @has(request) {
      (old self).has(request) or any was in old @waiting { request == after_hurry_spec(was, id) }
    }
  }

  @check_owner(client, id)
  if not @waiting.any(request => request.id == id and not request.is_urgent) { return }
  @waiting = requests.hurried(@waiting, id)
  reconsider(edit @job, @rail, @waiting)
  @schedule()
}

fn Vault.check_owner(self, client: ClientId, id: RequestId) fails Refusal {
  if not (@waiting + @ready).any(request => request.id == id and request.client == client) {
    fail Refusal.no_request
  }
}

pub fn Vault.disconnect(edit self, client: ClientId) {
  claim never panics
  claim every request: Request {
    if request.client == client { not @has(request) } else { is_kept(old self, self, request) }
  }

  @end_requests(request => request.client == client)
}

fn Vault.end_requests(edit self, is_ended: pure fn(Request) -> Bool uses nothing) {
  claim never panics
  claim every request: Request {
    if is_ended(request) { not @has(request) } else { is_kept(old self, self, request) }
  }

  @waiting.retain(request => not is_ended(request))
  @unannounced.retain(request => not is_ended(request))
  @ready.retain(request => not is_ended(request))
  release_unused_aisles(edit @rail, @ready)
  reconsider(edit @job, @rail, @waiting)
  spec changed = self
  @schedule()
  proof job_is_kept(old self, changed, self)
}

// Returns the client's requests that have been served since it last asked.
pub fn Vault.take_news(edit self, client: ClientId) -> List<Request> {
  claim every request in result {
    request.client == client and (request.goal is :section(_) or @ready.has(request))
  }

  claim result == (old @unannounced).filter(request => request.client == client)
  claim @unannounced == (old @unannounced).filter(request => request.client != client)
  claim @waiting == old @waiting and @ready == old @ready

  news = @unannounced.filter(request => request.client == client)
  @unannounced.retain(request => request.client != client)
  news
}

pub fn Vault.record(edit self, event: Event) fails Refusal {
  claim never panics except [conditions.Aisle.record]  // Its counts can overflow, at 2^56.
  claim forgets_nothing(old @rail, @rail, event)
  claim if succeeds { takes_note(old @rail, @rail, event) }
  claim seals_only_for_requests(old self, self, if succeeds { event } else { none })
  claim keeps_job(old self, self, may_obstruct: true)

  // No warning that could be true is turned away.
  claim match event {
    :aisle(at, :enter | :leave | :drop) => if 0 <= at < @rail.aisles.size
        and old @rail.gap(at) > 0 {
      succeeds
    }
    :aisle(at, :glitch) => if 0 <= at < @rail.aisles.size { succeeds }
    :carriage(number, :lock | :break_down) => if 1 <= number <= @rail.carriage_count() { succeeds }
    else => true
  }

  @rail.record(event)
  reconsider(edit @job, @rail, @waiting)
  @schedule()
}

pub fn Vault.tick(edit self) {
  claim never panics

  // Only the carriages of the plan move.
  claim every number, offset in old @rail.offsets {
    @rail.offsets[number] == offset or (old @job is some(job) and job.task.moves(number))
  }

  // An opening keeps to its plan until all who waited for its aisle are served. A shutting keeps to
  // its plan until a section is sealed.
  claim if old @job is some(was) {
    if @job is some(job) and job.has_started() {
      job.task == was.task and job.ticks_taken == was.ticks_taken + 1
    } else {
      is_idle_or_newly_planned(self) and match was.task {
        :open(aisle, _) => every request in old @waiting {
          not request.wants(aisle) or @unannounced.has(request)
        }
        :shut(..) => has_secured(old self, self)
      }
    }
  } else {
    self == old self
  }

  edit job = @job else return
  job.tick(edit @rail)
  spec ticked = job
  committed = secure_turn.committed_section(@rail, job)
  if job.is_done() {
    // All who waited for this aisle share it, even if a request for another came between them.
    // A section that's now shut is sealed by `schedule`, in turn with any others.
    served = @waiting.filter(request => is_opened_by(request, job))
    @job = none
    prove ticked.task is :open(..) or (served.is_empty() and can_secure(self, committed))
    @serve(served)
  }

  @schedule(committed)
  prove every number in 1..@rail.carriage_count() + 1 {
    @motor(number) is none or @motor(number) == ticked.motor(number)
  }
}

// ## Scheduling

// Acts on one request at a time, until all that are left have to wait. A hold, a seal or a new job
// changes what the others can do, so they're judged again each time. A tick passes `committed`,
// since it may have just dropped the job that shut that section.
fn Vault.schedule(edit self, committed: Section? = none) {
  claim never panics
  claim terminates
  claim is_settled(self) and only_serves(old self, self) and stops_only_for_seals(old self, self)
  claim if can_secure(old self, committed) { has_secured(old self, self) }

  spec start = self
  loop {
    decreases 2 * @waiting.size + if @job is none { 1 } else { 0 }
    invariant only_serves(start, self) and stops_only_for_seals(start, self)
    invariant tells_only_of_secured_sections(start, self)
    invariant if can_secure(start, committed) { has_secured(start, self) or identical(self, start) }

    spec before = self
    if secure_turn.next_to_seal(@rail, @job, @waiting, committed) is some(request) {
      @seal(request)
    } else {
      verdicts = @verdicts()
      at = verdicts.find_where(verdict => verdict is :serve | :start(_)) else return
      if verdicts[at] is :start(task) {
        @job = Job(@rail, task)
      } else {
        @serve_in_turn(@waiting[at])
      }
    }

    prove @waiting.size < before.waiting.size
      or (@waiting.size == before.waiting.size and before.job is none and @job is not none)
    proof serving_adds_up(start, before, self)
    proof seals_add_up(start, before, self, none)
  }
}

// Every READY comes from here, apart from those for an aisle that the motors have just opened.
fn Vault.serve_in_turn(edit self, request: Request) {
  // It's the first in line that the rule for taking turns lets go, with all the holds that have
  // been granted so far. So anyone ahead of it who could have the motors has them, or is waiting
  // for them.
  proved require request.goal is :face(face) and face_turn.can_hold(@rail, @job, face.aisle())
  proved require any at, each in @waiting {
    each == request
      and not turns.must_wait(@rail, @job, @ready, @waiting, at)
      and every earlier in 0..at { turns.must_wait(@rail, @job, @ready, @waiting, earlier) }
  }

  claim only_serves(old self, self) and stops_only_for_seals(old self, self)
  claim @waiting.size < old @waiting.size

  @serve([request])
  reconsider(edit @job, @rail, @waiting)
}

fn Vault.serve(edit self, served: [Request]) {
  proved require every request in served {
    @waiting.has(request)
      and request.goal is :face(face)
      and face_turn.can_hold(@rail, @job, face.aisle())
  }

  claim @unannounced == old @unannounced + served
  claim only_serves(old self, self) and @job == old @job
  claim served.size > 0 or (@rail == old @rail and @waiting == old @waiting)
  claim served.is_empty() or @waiting.size < old @waiting.size

  for request in served {
    // This keeps the proof quick.
    invariant if @job is some(job) { job.may_continue(@rail) }

    :face(face) = request.goal else panic("only a face is held")
    @rail.hold(face.aisle())
    @ready.push(request)
    @unannounced.push(request)
  }

  @waiting.retain(request => not served.has(request))
  proof job_stays_awaited(@job, old @rail, @rail, old @waiting, @waiting)
}

// Seals the request's section, which ends the request.
fn Vault.seal(edit self, secured: Request) {
  proved require @waiting.has(secured)
  proved require secured.goal is :section(own)
    and secure_turn.is_due_to_seal(@rail, @job, secured, @waiting, own)
  claim has_secured(old self, self) and @waiting.size < old @waiting.size
  claim only_serves(old self, self) and stops_only_for_seals(old self, self)

  // The new seal never gets in the way of motors that have started.
  claim if old @job is some(job) and job.has_started() { job.may_continue(@rail) }

  :section(section) = secured.goal else panic("only a section is sealed")
  @rail.seal(section)
  @unannounced.push(secured)
  @waiting.retain(request => request != secured)
  reconsider(edit @job, @rail, @waiting)
}

fn is_opened_by(request: Request, job: Job) -> Bool {
  request.goal is :face(face) and job.opens(face.aisle())
}

// Drops a job that's obstructed, unwanted or out of turn. One whose motors haven't started is
// dropped too, so that `schedule` plans it afresh, in case a shorter way has cleared.
fn reconsider(edit job: Job?, rail: Rail, waiting: [Request]) {
  proved require every request in waiting { request.goal.is_on(rail) }
  proved require if job is some(running) { running.fits(rail) }
  claim never panics
  claim job == kept_job(old job, rail, waiting)

  current = job else return
  if not current.has_started()
      or not current.may_continue(rail)
      or not turns.is_awaited(current, rail, waiting) {
    job = none
  }
}

fn release_unused_aisles(edit rail: Rail, ready: [Request]) {
  claim rail.offsets == old rail.offsets and rail.carriages == old rail.carriages
  claim every at, was in old rail.aisles {
    rail.aisles[at] == conditions.Aisle { ..was, is_held: was.is_held and is_wanted(ready, at) }
  }

  for aisle in 0..rail.aisles.size {
    if not ready.any(request => request.wants(aisle)) { rail.release(aisle) }
  }
}

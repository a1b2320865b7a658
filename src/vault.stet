// The controller: the rail, the requests and the motors together. Nothing here waits or reads a
// clock. Each change ends by serving, sealing or starting whatever it has made possible.
import ./conditions
import ./motors { Job }
import ./rail { aisle_width, Event, forgets_nothing, is_safe_change, Rail, Side, takes_note }
import ./refusal { Refusal }
import ./requests { ClientId, Face, Goal, is_awaited, Request, RequestId, Verdict }
import ./shutting { Section }

const max_requests = 500
const max_requests_per_client = 20

pub type Vault {
  pub readonly rail: Rail,
  pub readonly job: Job? = none,
  pub readonly waiting: List<Request> = [],  // oldest first
  pub readonly ready: List<Request> = [],
  pub readonly unannounced: List<Request> = [],  // served, but their clients haven't been told
  last_request: Int = 0,
  last_client: Int = 0,
}
  // The aisle of a request that's ready is held open.
  claim every request in @ready {
    request.goal is :face(face) and is_held_open(@rail, face.aisle())
  }
  // And no other aisle is held.
  claim every at, aisle in @rail.aisles {
    if aisle.is_held { is_wanted(@ready, at) }
  }
  // A request for a face stays ready once it's served, but one for a section has ended.
  claim every request in @unannounced {
    if request.goal is :face(_) {
      @ready.has(request)
    } else {
      Int(request.id) <= @last_request
        and (every other in @waiting { other.id != request.id })
        and (every other in @ready { other.id != request.id })
    }
  }
  claim every request in @waiting { request.goal.is_on(@rail) }
  claim requests.is_oldest_first(@waiting)
  // An id is never given out twice, and no request is both waiting and ready.
  claim every request in @waiting { Int(request.id) <= @last_request }
  claim every request in @ready {
    Int(request.id) <= @last_request
      and (every other in @waiting { other.id != request.id })
      and (every other in @ready { other.id != request.id or other == request })
  }
  // The motors run only for a request that waits, and the interlock allows all that's left to do.
  claim if @job is some(job) {
    is_awaited(job, @rail, @waiting)
      and job.fits(@rail)
      and job.may_continue(@rail)
      and not job.is_done()
  }
  // When the first motor starts, no other way of doing the task moves fewer carriages.
  claim if @job is some(job) and job.turns_taken == 0 { job.task.is_best(@rail) }
  claim every method { is_safe_change(old @rail, @rail) }
  // No two motors start in one tick, and none starts between ticks.
  claim every method {
    every right in 1..@rail.carriage_count() + 1 {
      every left in 1..right {
        not (starts(old self, self, left) and starts(old self, self, right))
      }
    }
  }
  claim every method except [tick] {
    every number in 1..@rail.carriage_count() + 1 { not starts(old self, self, number) }
  }
  // Only a tick moves anything. No other change stops motors that are still wanted and safe.
  claim every method except [tick] {
    @rail.offsets == old @rail.offsets
      and if old @job is some(job)
          and job.turns_taken > 0
          and is_awaited(job, @rail, @waiting)
          and job.may_continue(@rail) {
            @job == job
          } else {
            is_idle_or_newly_planned(self)
          }
  }
  // With the claim on `connect`, no two clients get the same id.
  claim every method { @last_client >= old @last_client }
  claim every method except [record] { forgets_nothing(old @rail, @rail, none) }
  // No request is lost, and only its client ends it.
  claim every method except [finish, disconnect, take_news] {
    every request: Request { is_kept(old self, self, request) }
  }
  // No request is left waiting when it could be served or started. The exceptions are steps of
  // `schedule`.
  claim every method except [serve, seal, start_oldest] {
    if is_settled(old self) { is_settled(self) }
  }
  // No request appears by itself, or comes back once it has ended.
  claim every method except [open, secure, add] {
    every request: Request {
      if @has(request) { (old self).has(request) }
    }
  }

spec fn Vault.has(self, request: Request) -> Bool { @waiting.has(request) or @ready.has(request) }

// A request waits until it's served, and then its news is still to be told. One that's ready stays
// so.
spec fn is_kept(before: Vault, after: Vault, request: Request) -> Bool {
  (not before.waiting.has(request) or after.waiting.has(request) or after.unannounced.has(request))
    and (not before.unannounced.has(request) or after.unannounced.has(request))
    and (not before.ready.has(request) or after.ready.has(request))
}

// A new job has no motor on, and no way of doing its task moves fewer carriages.
spec fn is_idle_or_newly_planned(vault: Vault) -> Bool {
  job = vault.job else return true
  job.turns_taken == 0 and job.task.is_best(vault.rail)
}

spec fn starts(before: Vault, after: Vault, number: Int) -> Bool {
  shift = after.rail.offsets[number] - before.rail.offsets[number]
  motors.sets_off(before.motor(number), after.motor(number), shift)
}

spec fn is_wanted(among: [Request], aisle: Int) -> Bool {
  any request in among { request.wants(aisle) }
}

spec fn is_settled(vault: Vault) -> Bool {
  every at in 0..vault.waiting.size {
    requests.must_wait(vault.rail, vault.job, vault.ready, vault.waiting, at)
  }
}

spec fn is_under_limits(vault: Vault, client: ClientId) -> Bool {
  vault.waiting.size + vault.ready.size < 500
    and (vault.waiting + vault.ready).count(each => each.client == client) < 20
}

spec fn is_held_open(rail: Rail, aisle: Int) -> Bool {
  0 <= aisle < rail.aisles.size and rail.aisles[aisle].is_held and rail.gap(aisle) >= aisle_width
}

pub fn Vault.new(take rail: Rail) -> Vault {
  proved require every aisle in rail.aisles { not aisle.is_held }
  claim is_settled(result)

  Vault { rail }
}

pub fn Vault.verdicts(self) -> List<Verdict> { requests.judge(@rail, @job, @ready, @waiting) }

// Which way this carriage's motor is running, if it is.
pub fn Vault.motor(self, number: Int) -> Side? { (try @job).motor(number) }

// ## Changes

pub fn Vault.connect(edit self) -> ClientId {
  claim old @last_client < Int(result) <= @last_client

  @last_client += 1
  ClientId(@last_client)
}

pub fn Vault.open(edit self, client: ClientId, face: Face) -> RequestId fails Refusal {
  // A request for a real face is refused only at a limit.
  claim succeeds
    == (1 <= face.carriage <= @rail.carriage_count() and is_under_limits(old self, client))
  claim if fails { identical(self, old self) }
  claim if succeeds {
    any request in @waiting + @unannounced {
      request.id == result
        and request.client == client
        and request.goal == :face(face)
        and request.is_repeat
          == any held in old @ready { held.client == client and held.wants(face.aisle()) }
    }
  }

  claim every request: Request {
    if (old self).has(request) { fails or request.id != result }
  }

  @rail.check_carriage(face.carriage)
  @add(client, :face(face), is_repeat: @ready.any(held => held.is_for(client, face.aisle())))
}

pub fn Vault.secure(edit self, client: ClientId, section: Section) -> RequestId fails Refusal {
  // A request for a real section is refused only at a limit, or if its floor has nowhere to go.
  claim succeeds
    == (0 <= section.first <= section.last <= @rail.carriage_count()
      and (any at, aisle in old @rail.aisles {
        not aisle.is_sealed and (at < section.first or at > section.last)
      })
      and is_under_limits(old self, client))
  claim if fails { identical(self, old self) }
  claim if succeeds {
    any request in @waiting + @unannounced {
      request.id == result and request.client == client and request.goal == :section(section)
    }
  }

  claim every request: Request {
    if (old self).has(request) { fails or request.id != result }
  }

  @rail.check_section(section.first, section.last)
  if not section.has_room(@rail) { fail Refusal.no_room }
  @add(client, :section(section), is_repeat: false)
}

fn Vault.add(edit self, client: ClientId, goal: Goal, is_repeat: Bool) -> RequestId fails Refusal {
  proved require goal.is_on(@rail)
  claim succeeds == is_under_limits(old self, client)
  claim if fails { identical(self, old self) }
  claim if succeeds {
    request = Request { id: result, client, goal, is_repeat }
    Int(result) > old @last_request and (@waiting.has(request) or @unannounced.has(request))
  }

  all = @waiting + @ready
  if all.size >= max_requests { fail Refusal.too_many }
  if all.count(each => each.client == client) >= max_requests_per_client { fail Refusal.too_many }

  @last_request += 1
  id = RequestId(@last_request)
  @waiting.push(Request { id, client, goal, is_repeat })
  @schedule()
  id
}

// Ends a request, whether or not it has been served.
pub fn Vault.finish(edit self, client: ClientId, id: RequestId) fails Refusal {
  claim never panics
  claim succeeds
    == any request in old @waiting + old @ready { request.id == id and request.client == client }
  claim every request: Request {
    if request.id == id and request.client == client {
      not @has(request)
    } else {
      is_kept(old self, self, request)
    }
  }

  if not (@waiting + @ready).any(request => request.id == id and request.client == client) {
    fail Refusal.no_request
  }

  @waiting.retain(request => request.id != id)
  @unannounced.retain(request => request.id != id)
  @ready.retain(request => request.id != id)
  release_unused_aisles(edit @rail, @ready)
  reconsider(edit @job, @rail, @waiting)
  @schedule()
}

pub fn Vault.disconnect(edit self, client: ClientId) {
  claim never panics
  claim every request: Request {
    if request.client == client { not @has(request) } else { is_kept(old self, self, request) }
  }

  @waiting.retain(request => request.client != client)
  @unannounced.retain(request => request.client != client)
  @ready.retain(request => request.client != client)
  release_unused_aisles(edit @rail, @ready)
  reconsider(edit @job, @rail, @waiting)
  @schedule()
}

// Returns the client's requests that have been served since it last asked.
pub fn Vault.take_news(edit self, client: ClientId) -> List<Request> {
  claim every request in result {
    request.client == client and (request.goal is :section(_) or @ready.has(request))
  }

  claim result == (old @unannounced).filter(request => request.client == client)
  claim @unannounced == (old @unannounced).filter(request => request.client != client)
  claim @waiting == old @waiting and @ready == old @ready

  news = @unannounced.filter(request => request.client == client)
  @unannounced.retain(request => request.client != client)
  news
}

pub fn Vault.record(edit self, event: Event) fails Refusal {
  claim never panics except [conditions.Aisle.record]  // Its counts can overflow, at 2^56.
  claim forgets_nothing(old @rail, @rail, event)
  claim if succeeds { takes_note(old @rail, @rail, event) }

  // No warning that could be true is turned away.
  claim match event {
    :aisle(at, :enter | :leave | :drop) => if 0 <= at < @rail.aisles.size
        and old @rail.gap(at) > 0 {
      succeeds
    }
    :aisle(at, :glitch) => if 0 <= at < @rail.aisles.size { succeeds }
    :carriage(number, :lock | :break_down) => if 1 <= number <= @rail.carriage_count() { succeeds }
    else => true
  }

  @rail.record(event)
  reconsider(edit @job, @rail, @waiting)
  @schedule()
}

pub fn Vault.tick(edit self) {
  claim never panics

  // Only the carriages of the plan move.
  claim every number, offset in old @rail.offsets {
    @rail.offsets[number] == offset or (old @job is some(job) and job.task.moves(number))
  }

  // A job keeps to its plan, until all who waited for its aisle are served.
  claim if old @job is some(was) {
    if @job is some(job) and job.turns_taken > 0 {
      job.task == was.task and job.turns_taken == was.turns_taken + 1
    } else {
      is_idle_or_newly_planned(self) and every request in old @waiting {
        not is_opened_by(request, was) or @unannounced.has(request)
      }
    }
  } else {
    self == old self
  }

  edit job = @job else return
  job.tick(edit @rail)
  if job.is_done() {
    // All who waited for this aisle share it, even if a request for another came between them.
    // A section that's now shut is sealed by `schedule`, as any other would be.
    served = @waiting.filter(request => is_opened_by(request, job))
    @job = none
    @serve(served)
  }

  @schedule()
}

// ## Scheduling

fn Vault.schedule(edit self) {
  claim never panics
  claim terminates
  claim is_settled(self)
  claim if old @job is none { is_idle_or_newly_planned(self) } else { @job == old @job }
  claim every request in old @unannounced { @unannounced.has(request) }

  // Holding or sealing an aisle changes what the other requests can do, so they're then judged
  // again.
  loop {
    decreases @waiting.size

    if requests.next_to_seal(@rail, @waiting) is some(request) {
      @seal(request)
      continue
    }

    verdicts = @verdicts()
    var servable = List<Request>()
    for at, request in @waiting {
      invariant servable.is_empty() == every verdict in verdicts[..at] { verdict is not :serve }

      if verdicts[at] is :serve { servable.push(request) }
    }

    if servable.is_empty() {
      prove every verdict in verdicts { verdict is not :serve | :seal }
      return @start_oldest(verdicts)
    }

    @serve(servable)
  }
}

fn Vault.start_oldest(edit self, verdicts: [Verdict]) {
  proved require verdicts.size == @waiting.size
  proved require every at, verdict in verdicts {
    requests.is_sound(verdict, @rail, @job, @waiting, at)
  }

  claim @rail == old @rail and @waiting == old @waiting and @ready == old @ready
  claim if verdicts.any(verdict => verdict is :start(_)) {
    @job is not none
  } else {
    @job == old @job
  }

  for verdict in verdicts {
    if verdict is :start(task) {
      @job = Job(@rail, task)
      return
    }
  }
}

fn Vault.serve(edit self, served: [Request]) {
  proved require every request in served {
    @waiting.has(request)
      and request.goal is :face(face)
      and requests.can_hold(@rail, @job, face.aisle())
  }

  claim @unannounced == old @unannounced + served
  claim served.is_empty() or @waiting.size < old @waiting.size

  for request in served {
    :face(face) = request.goal else panic("only a face is held")
    @rail.hold(face.aisle())
    @ready.push(request)
    @unannounced.push(request)
  }

  @waiting.retain(request => not served.has(request))
}

// Seals the request's section, which ends the request.
fn Vault.seal(edit self, secured: Request) {
  proved require @waiting.has(secured)
  proved require secured.goal is :section(section)
    and section.is_shut(@rail)
    and section.is_clear(@rail)
  claim @unannounced == old @unannounced + [secured] and @waiting.size < old @waiting.size

  :section(section) = secured.goal else panic("only a section is sealed")
  @rail.seal(section.first, section.last)
  @unannounced.push(secured)
  @waiting.retain(request => request != secured)
  reconsider(edit @job, @rail, @waiting)
}

fn is_opened_by(request: Request, job: Job) -> Bool {
  request.goal is :face(face) and job.opens(face.aisle())
}

// Drops a job that's obstructed, unwanted or out of turn. One whose motors haven't started is
// dropped too, so that `schedule` plans it afresh, in case a shorter way has cleared.
fn reconsider(edit job: Job?, rail: Rail, waiting: [Request]) {
  current = job else return
  if current.turns_taken == 0
      or not current.may_continue(rail)
      or not is_awaited(current, rail, waiting) {
    job = none
  }
}

fn release_unused_aisles(edit rail: Rail, ready: [Request]) {
  claim rail.offsets == old rail.offsets and rail.carriages == old rail.carriages
  claim every at, was in old rail.aisles {
    rail.aisles[at] == conditions.Aisle { ..was, is_held: was.is_held and is_wanted(ready, at) }
  }

  for aisle in 0..rail.aisles.size {
    if not ready.any(request => request.wants(aisle)) { rail.release(aisle) }
  }
}

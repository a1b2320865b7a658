// The controller: the rail, the requests and the motors together. Nothing here waits or reads a
// clock. Each change ends by serving or starting whatever it has made possible.
import ./motors { Job }
import ./rail { aisle_width, Event, forgets_nothing, is_safe_change, Rail, takes_note }
import ./refusal { Refusal }
import ./requests { ClientId, Face, Request, RequestId, Verdict }

const max_requests = 500
const max_requests_per_client = 20

pub type Vault {
  pub readonly rail: Rail,
  pub readonly job: Job? = none,
  pub readonly waiting: List<Request> = [],  // oldest first
  pub readonly ready: List<Request> = [],
  pub readonly unannounced: List<Request> = [],  // ready, but their clients haven't been told
  last_request: Int = 0,
  last_client: Int = 0,
}
  // The aisle of a request that's ready is held open.
  claim every request in @ready { is_held_open(@rail, request.face.aisle()) }
  claim every request in @unannounced { @ready.has(request) }
  claim every method { is_safe_change(old @rail, @rail) }
  claim every method except [record] { forgets_nothing(old @rail, @rail, none) }
  // A request stays ready until its client ends it.
  claim every method except [finish, disconnect] {
    every request in old @ready { @ready.has(request) }
  }

spec fn is_held_open(rail: Rail, aisle: Int) -> Bool {
  0 <= aisle < rail.aisles.size and rail.aisles[aisle].is_held and rail.gap(aisle) >= aisle_width
}

pub fn Vault.new(take rail: Rail) -> Vault { Vault { rail } }

pub fn Vault.verdicts(self) -> List<Verdict> { requests.judge(@rail, @job, @ready, @waiting) }

// ## Changes

pub fn Vault.connect(edit self) -> ClientId {
  @last_client += 1
  ClientId(@last_client)
}

pub fn Vault.open(edit self, client: ClientId, face: Face) -> RequestId fails Refusal {
  @rail.check_carriage(face.carriage)
  all = @waiting + @ready
  if all.size >= max_requests { fail Refusal.too_many }
  if all.count(each => each.client == client) >= max_requests_per_client { fail Refusal.too_many }

  @last_request += 1
  id = RequestId(@last_request)
  is_repeat = @ready.any(held => held.is_for(client, face.aisle()))
  @waiting.push(Request { id, client, face, is_repeat })
  @schedule()
  id
}

// Ends a request, whether or not it has been served.
pub fn Vault.finish(edit self, client: ClientId, id: RequestId) fails Refusal {
  claim every request in old @ready { request.id == id or @ready.has(request) }

  if not (@waiting + @ready).any(request => request.id == id and request.client == client) {
    fail Refusal.no_request
  }

  @waiting.retain(request => request.id != id)
  @unannounced.retain(request => request.id != id)
  @ready.retain(request => request.id != id)
  @release_unused_aisles()
  @schedule()
}

pub fn Vault.disconnect(edit self, client: ClientId) {
  claim every request in old @ready { request.client == client or @ready.has(request) }

  @waiting.retain(request => request.client != client)
  @unannounced.retain(request => request.client != client)
  @ready.retain(request => request.client != client)
  @release_unused_aisles()
  @schedule()
}

// Returns the client's requests that have become ready since it last asked.
pub fn Vault.take_news(edit self, client: ClientId) -> List<Request> {
  claim every request in result { @ready.has(request) and request.client == client }

  news = @unannounced.filter(request => request.client == client)
  @unannounced.retain(request => request.client != client)
  news
}

pub fn Vault.record(edit self, event: Event) fails Refusal {
  claim forgets_nothing(old @rail, @rail, event)
  claim if succeeds { takes_note(old @rail, @rail, event) }

  // Nobody who steps into a gap is turned away uncounted.
  claim if event is :aisle(at, :enter) and 0 <= at < @rail.aisles.size and old @rail.gap(at) > 0 {
    succeeds
  }

  @rail.record(event)
  @schedule()
}

pub fn Vault.tick(edit self) {
  edit job = @job else return
  job.tick(edit @rail)
  if job.is_done() {
    // All who waited for this aisle share it, even if a request for another came between them.
    aisle = job.aisle
    @job = none
    @serve(@waiting.filter(request => request.face.aisle() == aisle))
  }

  @schedule()
}

// ## Scheduling

fn Vault.schedule(edit self) {
  claim @rail.offsets == old @rail.offsets

  // Holding an aisle changes what the other requests can do, so they're then judged again.
  loop {
    if @job is some(job) and not @should_continue(job) { @job = none }

    verdicts = @verdicts()
    var servable = List<Request>()
    for at, request in @waiting {
      if verdicts[at] is :serve { servable.push(request) }
    }

    if servable.is_empty() { return @start_oldest(verdicts) }
    @serve(servable)
  }
}

fn Vault.should_continue(self, job: Job) -> Bool {
  job.may_continue(@rail) and @waiting.any(request => request.face.aisle() == job.aisle)
}

fn Vault.start_oldest(edit self, verdicts: [Verdict]) {
  for at, verdict in verdicts {
    if verdict is :start(span) {
      @job = Job(@rail, @waiting[at].face.aisle(), span)
      return
    }
  }
}

fn Vault.serve(edit self, served: [Request]) {
  for request in served {
    @rail.hold(request.face.aisle())
    @ready.push(request)
    @unannounced.push(request)
  }

  @waiting.retain(request => not served.has(request))
}

fn Vault.release_unused_aisles(edit self) {
  for aisle in 0..@rail.aisles.size {
    if not @ready.any(request => request.face.aisle() == aisle) { @rail.release(aisle) }
  }
}

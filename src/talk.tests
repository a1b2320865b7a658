// Plays long random sessions against the commands, with a model that knows only what the clients
// sent and what they were told. Of the controller's rules, it calls only the interlock.
import random
import ./rail { AisleCount, CarriageCount, Rail }
import ./vault { Vault }

const clients = 3
const aisle_causes: List<Text> = ["occupied", "uncertain", "box", "held"]

data Ticket { client: Int, aisle: Int, is_ready: Bool = false }

// A SECURE that hasn't ended.
data Securing { client: Int, aisles: List<Int> }

// Where the carriages may end up for this section. There's more than one layout only if the
// motors may have been stopped and given a new plan.
data Closing { aisles: List<Int>, layouts: List<List<Int>>, has_begun: Bool = false }

// The carriages that have moved for this aisle, and how many may.
data Opening { aisle: Int, allowed: Int, moved: Set<Int> = Set(), has_begun: Bool = false }

type Model {
  spare: Int,
  gaps: List<Int>,
  motors: Map<Int, Int> = Map(),  // for each that's on, -1 if it runs left and 1 if right
  opening: Opening? = none,
  closing: Closing? = none,
  facts: Map<Text, Int> = Map(),  // such as "occupied:3", with how many times over it's true
  tickets: Map<Int, Ticket> = Map(),
  securing: Map<Int, Securing> = Map(),
  urgent: Set<Int> = Set(),               // No session is long enough for a request to be overdue.
  waiting: Map<Int, List<Text>> = Map(),  // the reasons that STATUS last gave
}

fn send(client: Int, line: Str) -> Text {
  run(ClientId(client), protocol.parse(line)) catch refusal { "ERR {refusal.name}" }
}

fn number(word: Str) -> Int { word.to_int() else panic("not a number: {word}") }

fn Model.count(self, fact: Str) -> Int { @facts.get(fact) else 0 }

fn Model.is_true(self, fact: Str) -> Bool {
  @count(fact) > 0 or @tickets.any((_, ticket) => ticket.is_ready and fact == "held:{ticket.aisle}")
}

// Whether the floor of `other` could go to the aisle, if the facts in `cleared` weren't true.
fn Model.can_give(self, other: Int, aisle: Int, cleared: [Text]) -> Bool {
  var in_the_way: List<Text> = ["sealed:{aisle}"]
  for between in min(other, aisle)..=max(other, aisle) {
    if between > min(other, aisle) { in_the_way += ["locked:{between}", "broken:{between}"] }
    if between != aisle {
      for cause in aisle_causes { in_the_way.push("{cause}:{between}") }
    }
  }

  in_the_way.all(fact => cleared.has(fact) or not @is_true(fact))
}

// Tries every range of aisles around this one. Returns none if none of them has room.
fn Model.fewest_carriages(self, aisle: Int, cleared: [Text] = []) -> Int? {
  can_give = List.filled_by(@gaps.size, other => @can_give(other, aisle, cleared))
  var counts = List<Int>()
  for first in 0..=aisle {
    for last in aisle..@gaps.size {
      if can_give[first] and can_give[last] and @gaps[first..last + 1].sum() >= 900 {
        counts.push(last - first)
      }
    }
  }

  counts.min()
}

fn Model.has_room(self, aisle: Int, cleared: [Text]) -> Bool {
  @fewest_carriages(aisle, cleared) is not none
}

// The floor to the left of each carriage, with the walls at both ends.
fn layout_of(gaps: [Int]) -> List<Int> { List.filled_by(gaps.size + 1, at => gaps[..at].sum()) }

fn Model.unsealed_outside(self, aisles: [Int]) -> List<Int> {
  List
    .filled_by(@gaps.size, at => at)
    .filter(at => not aisles.has(at) and not @is_true("sealed:{at}"))
}

// The layout after each way of shutting, from the least floor sent left to the most.
fn Model.ways_to_shut(self, aisles: [Int]) -> List<List<Int>> {
  left = @unsealed_outside(aisles).filter(at => at < aisles[0]).max()
  right = @unsealed_outside(aisles).filter(at => at > aisles[0]).min()
  floor = aisles.sum(at => @gaps[at])
  var ways = List<List<Int>>()
  for to_left in 0..=floor by 50 {
    var gaps = List.filled_by(@gaps.size, at => if aisles.has(at) { 0 } else { @gaps[at] })
    if left is some(at) { gaps[at] += to_left }
    if right is some(at) { gaps[at] += floor - to_left }
    if gaps.sum() == @spare { ways.push(layout_of(gaps)) }
  }

  ways
}

// What's in the way of this layout, apart from what's in the section.
fn Model.blockers(self, aisles: [Int], way: [Int]) -> List<Text> {
  var facts = List<Text>()
  for carriage, offset in layout_of(@gaps) {
    if way[carriage] == offset { continue }
    facts += ["locked:{carriage}", "broken:{carriage}"]
    ahead = if way[carriage] < offset { carriage - 1 } else { carriage }
    if not aisles.has(ahead) { facts += aisle_causes.map(cause => "{cause}:{ahead}") }
  }

  facts.filter(fact => @is_true(fact))
}

fn Model.best_way(self, aisles: [Int]) -> List<Int> {
  now = layout_of(@gaps)
  free = @ways_to_shut(aisles).filter(way => @blockers(aisles, way).is_empty()).reversed()
  free.min_by(way => List.filled_by(now.size, at => way[at] != now[at]).count(moves => moves))
    else panic("a section is closing with no way to shut it")
}

// The obstacles that a SECURE has to list.
fn Model.obstacles(self, aisles: [Int]) -> List<Text> {
  blockers = @ways_to_shut(aisles).map(way => @blockers(aisles, way))
  is_stuck = blockers.all(facts => not facts.is_empty())
  var listed = List<Text>()
  for at in 0..@gaps.size {
    for cause in ["locked", "broken", "occupied", "uncertain", "box", "held"] {
      fact = "{cause}:{at}"
      is_inside = aisles.has(at) and aisle_causes.has(cause) and @is_true(fact)
      if is_inside or (is_stuck and blockers.any(facts => facts.has(fact))) { listed.push(fact) }
    }
  }

  listed
}

// Sorting by this gives the order of the line.
fn Model.place(self, id: Int) -> (Bool, Int) { (not @urgent.has(id), id) }

// The first request for a face that this SECURE mustn't seal out. One that's only ahead of it by a
// HURRY doesn't stop a shutting that has begun, and counts only if it needs just visits to end.
fn Model.prior_visit(self, id: Int) -> Int? {
  aisles = @securing[id].aisles
  has_begun = @closing is some(closing) and closing.aisles == aisles and closing.has_begun
  @tickets.keys()
    .filter(other => {
      aisle = @tickets[other].aisle
      is_prior =
        other < id or (not has_begun and @place(other) < @place(id) and @has_room(aisle, @visits()))
      is_prior and aisles.has(aisle) and not @is_true("sealed:{aisle}")
    })
    .min_by(other => @place(other))
}

// Of the older SECUREs, the first in line that this one would leave with no room.
fn Model.older_in_need_of_room(self, id: Int) -> Int? {
  @securing.keys()
    .filter(older => {
      room = @unsealed_outside(@securing[older].aisles)
      older < id and not room.is_empty() and room.all(at => @securing[id].aisles.has(at))
    })
    .min_by(older => @place(older))
}

// Whether a SEAL would stop motors that have started. Clients can't see the rest of a plan, so this
// tries one on a copy of the rail.
fn would_stop_motors(aisles: [Int]) -> Bool {
  vault = shared_state.read(Shared, vault => copy vault)
  var rail = vault.rail
  rail.record(:seal(aisles[0], aisles[aisles.size - 1]))
  vault.job is some(job) and job.has_started() and not job.may_continue(rail)
}

// Why a SECURE has to wait. It has no reason to if the list is empty.
fn Model.reasons_to_wait(self, id: Int) -> List<Text> {
  aisles = @securing[id].aisles
  obstacles = @obstacles(aisles)
  if not obstacles.is_empty() { return obstacles }
  if @unsealed_outside(aisles).is_empty() { return ["no_room"] }
  if @prior_visit(id) is some(visit) { return ["behind:{visit}"] }
  is_busy = @opening is not none or (@closing is some(closing) and closing.aisles != aisles)
  if is_busy and (aisles.any(at => @gaps[at] > 0) or would_stop_motors(aisles)) {
    return ["motors"]
  }

  if @older_in_need_of_room(id) is some(older) { return ["behind:{older}"] }
  []
}

fn Model.client_of(self, id: Int) -> Int? {
  @tickets.get(id)?.client else @securing.get(id)?.client
}

fn Model.ids(self) -> List<Int> { @tickets.keys() + @securing.keys() }

// Why the command has to be refused, or none if it has to be accepted.
fn Model.refusal(self, client: Int, verb: Str, argument: Str) -> Text? {
  match verb {
    "SEAL" | "UNSEAL" | "SECURE" if section(argument).has(@gaps.size) => "no_aisle"
    "SECURE" if @unsealed_outside(section(argument)).is_empty() => "no_room"
    "OPEN" | "SECURE" if @ids().count(id => @client_of(id) == client) >= 20 => "too_many"
    "DONE" | "HURRY" if @client_of(number(argument)) != client => "no_request"
    "ENTER" | "LEAVE" | "DROP" if @gaps[number(argument)] == 0 => "closed"
    "PICKUP" if not @is_true("box:{argument}") => "no_box"
    "LOCK" | "BREAK" if argument == "0" => "no_carriage"
    "SEAL" if section(argument).any(at => @gaps[at] > 0) => "not_closed"
    "SEAL" if section(argument).any(at => @is_true("uncertain:{at}")) => "occupied"
    else => none
  }
}

// Sends a command, and notes what it means if it's accepted.
fn Model.act(edit self, client: Int, verb: Str, argument: Str) {
  reply = send(client, "{verb} {argument}")
  if @refusal(client, verb, argument) is some(word) {
    expect reply == "ERR {word}"
    return @observe("refused")
  }

  expect reply.starts_with("OK")
  match verb {
    "OPEN" => {
      aisle = number(argument[..argument.size - 1]) - if argument.ends_with("L") { 1 } else { 0 }
      expect not @ids().has(number(reply[3..]))
      @tickets[number(reply[3..])] = Ticket { client, aisle }
    }
    "SECURE" => {
      expect not @ids().has(number(reply[3..]))
      @securing[number(reply[3..])] = Securing { client, aisles: section(argument) }
    }
    "DONE" => {
      _ = @tickets.swap_remove(number(argument))
      _ = @securing.swap_remove(number(argument))
    }
    "HURRY" => _ = @urgent.add(number(argument))
    "ENTER" => @facts.increment("occupied:{argument}")
    "LEAVE" if @is_true("occupied:{argument}") => @facts["occupied:{argument}"] -= 1
    "LEAVE" | "GLITCH" => @facts["uncertain:{argument}"] = 1
    "INSPECT" => @facts["uncertain:{argument}"] = 0
    "DROP" => @facts.increment("box:{argument}")
    "PICKUP" => @facts["box:{argument}"] -= 1
    "LOCK" | "UNLOCK" => @facts["locked:{argument}"] = if verb == "LOCK" { 1 } else { 0 }
    "BREAK" | "REPAIR" => @facts["broken:{argument}"] = if verb == "BREAK" { 1 } else { 0 }
    "SEAL" | "UNSEAL" => for at in section(argument) {
      @facts["sealed:{at}"] = if verb == "SEAL" { 1 } else { 0 }
    }
    else => {}
  }

  @observe(verb)
}

// The aisles that "2" or "2 4" names.
fn section(argument: Str) -> List<Int> {
  ends = argument.words().map(number)
  List.filled_by(ends[ends.size - 1] - ends[0] + 1, at => ends[0] + at)
}

fn Model.observe(edit self, verb: Str) {
  is_tick = verb == "TICK"
  var gaps = List<Int>(), motors = Map<Int, Int>(), opening: Int? = none
  var closing: List<Int>? = none
  @waiting = Map()
  status = send(0, "STATUS")
  for line in status.lines() {
    words = line.words().list()
    match words {
      ["aisle", _, gap, ..] => gaps.push(number(gap[4..]))
      ["carriage", name, ..] if line.ends_with("motor=left") => motors[number(name)] = -1
      ["carriage", name, ..] if line.ends_with("motor=right") => motors[number(name)] = 1
      ["request", id, _, "opening"] => opening = @tickets[number(id)].aisle
      ["request", id, _, "closing"] => closing = @securing[number(id)].aisles
      ["request", id, _, "waiting", ..] => @waiting[number(id)] = words[4..].map(word => "{word}")
      else => {}
    }
  }

  expect gaps.sum() == @spare and gaps.all(gap => gap >= 0)
  if not is_tick { expect gaps == @gaps }
  @check_no_harm(gaps)
  shifts = List.filled_by(gaps.size, at => gaps[..at].sum() - @gaps[..at].sum())
  expect @count_starts(motors, shifts) <= if is_tick { 1 } else { 0 }
  if @closing is none { @count_carriages(shifts) } else { @check_closing(gaps) }
  @check_opening_goes_on(verb, gaps, motors, opening)
  @gaps = gaps
  @motors = motors

  // The order of the notices matters, since each seal changes what the next SECURE may do.
  served = shared_state.read(Shared, vault => vault.unannounced.map(request => Int(request.id)))
  for client in 1..=clients {
    told = state.change(vault => vault.take_news(ClientId(client))).map(request => Int(request.id))
    expect told == served.filter(id => @client_of(id) == client)
  }

  var newcomers = List<Int>()
  for id in served {
    if @is_newcomer(id, is_tick) { newcomers.push(id) }
    if @securing.has(id) { @note_secured(id) } else { @note_ready(id) }
  }

  for id in newcomers { @check_no_turn_taken(id) }

  is_obstacle = verb is "ENTER" | "LEAVE" | "DROP" | "GLITCH" | "LOCK" | "BREAK" | "SEAL"
  @check_status(status.lines())
  @follow_opening(opening, is_tick, is_obstacle)
  @follow_closing(closing, is_tick, is_obstacle)
  for id, reasons in @waiting {
    if @tickets.has(id) { @check_reasons(id, reasons) }
    @check_no_circle(id)
  }

  @check_nobody_is_starved()

  if verb == "HURRY" { @check_who_has_motors() }
  for id, securing in @securing {
    expect (@waiting.get(id) else []) == @reasons_to_wait(id)
    if not @waiting.has(id) { expect securing.aisles.any(at => gaps[at] > 0) }
  }
}

// Whether it's for a face in an aisle that wasn't opened for it, and that its client doesn't hold.
fn Model.is_newcomer(self, id: Int, is_tick: Bool) -> Bool {
  ticket = @tickets.get(id) else return false
  not (is_tick and @opening?.aisle == ticket.aisle)
    and not @tickets.any((_, held) => held == Ticket { ..ticket, is_ready: true })
}

// What will be over once all people have left and all holds have ended.
fn Model.visits(self) -> List<Text> {
  List.filled_by(@gaps.size, at => at).flat_map(at => ["occupied:{at}", "held:{at}"])
}

// Nobody who's ahead of a newcomer is left waiting for the motors to open an aisle, or for the
// newcomer's hold if it needs only visits to end.
fn Model.check_no_turn_taken(self, id: Int) {
  aisle = @tickets[id].aisle
  for other, reasons in @waiting {
    if @place(other) > @place(id) { continue }
    expect reasons != ["motors"] or @securing.has(other)
    if not reasons.has("held:{aisle}") { continue }
    if @securing.get(other) is some(securing) {
      may_be_giving_way = @urgent.has(other) and (@urgent.has(id) or id < other)
      expect may_be_giving_way
        or not securing.aisles.has(aisle)
        or reasons.any(reason => not @visits().has(reason))
        or @unsealed_outside(securing.aisles).is_empty()
    } else {
      expect not @can_give(aisle, @tickets[other].aisle, @visits())
    }
  }
}

fn Model.note_ready(edit self, id: Int) {
  edit ticket = @tickets[id]
  expect not ticket.is_ready and @gaps[ticket.aisle] >= 900
  ticket.is_ready = true
}

fn Model.note_secured(edit self, id: Int) {
  aisles = @securing[id].aisles
  expect aisles.all(at => @gaps[at] == 0) and @obstacles(aisles).is_empty()
  expect @prior_visit(id) is none and @older_in_need_of_room(id) is none
  if @closing is some(closing) and closing.aisles == aisles {
    expect closing.layouts.has(layout_of(@gaps))
    @closing = none
  }

  for at in aisles { @facts["sealed:{at}"] = 1 }

  _ = @securing.swap_remove(id)
}

// STATUS shows all that's true and nothing else, and every request that hasn't ended.
fn Model.check_status(self, lines: [Str]) {
  expect lines[0] == "OK {lines.size - 1}"
  var facts = Map<Text, Int>(), is_ready = Map<Int, Bool>()
  for line in lines[1..] {
    words = line.words().list()
    if words[0] == "request" {
      expect not is_ready.has(number(words[1]))
      is_ready[number(words[1])] = words[3] == "ready"
      continue
    }

    for note in words[2..] {
      (name, value) = note.cut('=')
      if name is "gap" | "motor" { continue }
      cause = name.replace("people", "occupied").replace("boxes", "box")
      facts["{cause}:{words[1]}"] = number(value else "1")
    }
  }

  var expected = Map.of(@true_facts(), fact => (fact, @count(fact)))
  for _, ticket in @tickets {
    if ticket.is_ready { expected["held:{ticket.aisle}"] = 1 }
  }

  expect facts == expected
  expect is_ready == Map.of(@ids(), id => (id, @tickets.get(id)?.is_ready == true))
  ready = is_ready.keys().filter(id => is_ready[id])
  expect is_ready.keys()
    == ready + @ids().filter(id => not is_ready[id]).sorted_by(id => @place(id))
}

// A motor that starts and stops within one tick shows only by its carriage.
fn Model.count_starts(self, motors: Map<Int, Int>, shifts: [Int]) -> Int {
  var starts = 0
  for carriage, shift in shifts {
    direction = motors.get(carriage) else shift.sign()
    expect shift == 0 or shift.sign() == direction
    if direction != 0 and @motors.get(carriage) != direction { starts += 1 }
  }

  starts
}

// No request and no tick stops an opening whose motors are running, unless it's finished.
fn Model.check_opening_goes_on(self, verb: Str, gaps: [Int], motors: Map<Int, Int>, now: Int?) {
  was = @opening else return
  if @motors.is_empty() { return }
  match verb {
    "OPEN" | "SECURE" | "HURRY" | "UNSEAL" | "INSPECT" | "PICKUP" | "UNLOCK" | "REPAIR" =>
      expect now == was.aisle and motors == @motors
    "TICK" => expect now == was.aisle or gaps[was.aisle] == 900
    else => {}
  }
}

fn Model.count_carriages(edit self, shifts: [Int]) {
  for carriage, shift in shifts {
    if shift == 0 { continue }
    edit opening = @opening else panic("a carriage moved with no aisle opening")
    opening.moved.add(carriage)
    expect opening.moved.size <= opening.allowed
  }
}

// The count starts again for another aisle, after any change before the first tick, or if a new
// obstacle may have stopped the motors.
fn Model.follow_opening(edit self, aisle: Int?, is_tick: Bool, is_obstacle: Bool) {
  now = aisle else {
    @opening = none
    return
  }

  fewest = @fewest_carriages(now) else panic("an aisle is opening with no room for it")
  if @opening is some(was) and was.aisle == now and (was.has_begun or is_tick) {
    @opening = if is_obstacle and @motors.is_empty() {
      Opening { aisle: now, allowed: max(fewest, was.allowed - was.moved.size), has_begun: true }
    } else {
      Opening { ..was, has_begun: true }
    }
  } else {
    @opening = Opening { aisle: now, allowed: fewest }
  }
}

// Each carriage that moves is on its way to where the plan puts it.
fn Model.check_closing(edit self, gaps: [Int]) {
  (before, after) = (layout_of(@gaps), layout_of(gaps))
  edit closing = @closing else panic("a section is closing")
  for at, offset in after {
    closing.layouts.retain(end => min(before[at], end[at]) <= offset <= max(before[at], end[at]))
  }

  expect not closing.layouts.is_empty()
}

fn Model.follow_closing(edit self, section: List<Int>?, is_tick: Bool, is_obstacle: Bool) {
  aisles = section else {
    @closing = none
    return
  }

  var closing = Closing { aisles, layouts: [@best_way(aisles)] }
  if @closing is some(was) and was.aisles == aisles and (was.has_begun or is_tick) {
    // A new plan may itself be made afresh, for as long as no motor is on.
    may_be_new = @motors.is_empty() and (is_obstacle or was.layouts.size > 1)
    closing.layouts = if may_be_new { was.layouts + closing.layouts } else { was.layouts }
    closing.has_begun = true
  }

  @closing = closing
}

fn Model.check_no_harm(self, gaps: [Int]) {
  for at, gap in gaps {
    if aisle_causes.any(cause => @is_true("{cause}:{at}")) { expect gap >= @gaps[at] }

    if @is_true("sealed:{at}") { expect gap == 0 }
    rolled = (gaps[..at].sum() - @gaps[..at].sum()).abs()
    expect rolled <= if @is_true("locked:{at}") or @is_true("broken:{at}") { 0 } else { 50 }
  }
}

// The reasons have to be true, and to be all that's in the way.
fn Model.check_reasons(self, id: Int, reasons: [Text]) {
  aisle = @tickets[id].aisle
  if not @has_room(aisle, []) {
    expect reasons.all(reason => @is_true(reason)) and @has_room(aisle, reasons)
  } else if reasons == ["motors"] {
    expect @opening is not none or @closing is not none
  } else {
    expect reasons.size == 1 and reasons[0].starts_with("behind:")
    ahead = number(reasons[0].trim_prefix("behind:"))
    expect @place(ahead) < @place(id)
    if @securing.get(ahead) is some(securing) {
      expect securing.aisles.has(aisle)
    } else {
      expect not @tickets[ahead].is_ready
    }
  }
}

fn Model.check_no_circle(self, id: Int) {
  var seen = Set<Int>(), next = id
  while @waiting.get(next) is some([reason]) and reason.strip_prefix("behind:") is some(other) {
    expect seen.add(next)
    next = number(other)
  }
}

// With nobody inside, nothing held and the motors idle, no wait will end by itself. So none may be
// for a later request.
fn Model.check_nobody_is_starved(self) {
  if @waiting.size < @ids().size or @visits().any(fact => @is_true(fact)) { return }
  for id, reasons in @waiting {
    if reasons[0].strip_prefix("behind:") is some(other) { expect number(other) < id }
  }
}

// Motors that haven't started are for a request that's ahead of all who wait only for them.
fn Model.check_who_has_motors(self) {
  if @opening?.has_begun == true or @closing?.has_begun == true { return }
  moving = @ids().filter(id => not @waiting.has(id) and @tickets.get(id)?.is_ready != true)
  for id, reasons in @waiting {
    if reasons == ["motors"] and (@tickets.has(id) or @older_in_need_of_room(id) is none) {
      expect moving.any(other => @place(other) < @place(id))
    }
  }
}

fn Model.tick(edit self, count: Int) {
  for _ in 0..count { @act(1, "TICK", "1") }
}

// Asks for a face of this aisle, and returns the request's id.
fn Model.ask(edit self, client: Int, aisle: Int) -> Int {
  @act(client, "OPEN", if aisle == 0 { "1L" } else { "{aisle}R" })
  @tickets.keys().max() else panic("it was accepted")
}

fn Model.random_face(self, edit rng: random.Rng) -> Text {
  "{rng.below(@gaps.size - 1) + 1}{if rng.below(2) == 0 { "L" } else { "R" }}"
}

// Undoes one thing that has been done, such as a lock.
fn Model.clear(edit self, fact: Str) {
  (cause, place) = fact.cut(':')
  verb = match cause {
    "occupied" => "LEAVE"
    "uncertain" => "INSPECT"
    "box" => "PICKUP"
    "locked" => "UNLOCK"
    "broken" => "REPAIR"
    else => "UNSEAL"
  }

  @act(1, verb, place else panic("a fact has a place"))
}

fn Model.true_facts(self) -> List<Text> { @facts.keys().filter(fact => @is_true(fact)) }

// Has the client try the command on any request, and then its owner, if that's someone else.
fn Model.act_on_a_request(edit self, edit rng: random.Rng, client: Int, verb: Str) {
  id = rng.choice(@ids()) else return
  owner = @client_of(id) else panic("it hasn't ended")
  if client != owner { @act(client, verb, "{id}") }
  @act(owner, verb, "{id}")
}

fn Model.disconnect(edit self, client: Int) {
  disconnect(ClientId(client))
  @tickets.retain((_, ticket) => ticket.client != client)
  @securing.retain((_, securing) => securing.client != client)
  @observe("disconnect")
}

fn Model.take_random_step(edit self, edit rng: random.Rng) {
  client = rng.below(clients) + 1
  place = "{rng.below(@gaps.size)}"
  match rng.below(20) {
    0..=2 => @act(client, "OPEN", @random_face(edit rng))
    3..=5 => @act_on_a_request(edit rng, client, "DONE")
    6..=8 => @act(client, ["ENTER", "ENTER", "ENTER", "DROP", "LEAVE"][rng.below(5)], place)
    9 => @act(client, ["LOCK", "BREAK", "GLITCH", "INSPECT", "PICKUP"][rng.below(5)], place)
    10 => {
      verb = if rng.below(4) == 0 { "UNSEAL" } else { "SEAL" }
      last = number(place) + rng.below(4)
      @act(client, verb, if rng.below(3) == 0 { place } else { "{place} {last}" })
    }
    11..=13 => if rng.choice(@true_facts()) is some(fact) { @clear(fact) }
    14 => @disconnect(client)
    else => @tick(rng.below(10))
  }
}

fn new_model(rail: Rail) -> Model { Model { spare: rail.spare(), gaps: rail.gaps() } }

fn random_rail(edit rng: random.Rng) -> Rail {
  Rail(CarriageCount(rng.below(7) + 1), AisleCount(rng.below(2) + 1))
}

test "whatever clients do, nobody is harmed, the fewest carriages move, and all are served" {
  set_time_limit(120s)
  var rng = random.new(each(0..60))
  rail = random_rail(edit rng)
  var model = new_model(rail)
  with Shared = shared_state.new(Vault(rail)) {
    for _ in 0..300 { model.take_random_step(edit rng) }

    while model.true_facts().first() is some(fact) { model.clear("{fact}") }

    // Each round is long enough to open one aisle, however the carriages stand.
    for _ in 0..model.tickets.size + 1 {
      for id, ticket in copy model.tickets {
        if ticket.is_ready { model.act(ticket.client, "DONE", "{id}") }
      }

      model.tick(25)
    }

    expect model.tickets.size == 0
  }
}

fn play_with_sections(seed: Int, hurries: Bool) {
  var rng = random.new(seed)
  rail = random_rail(edit rng)
  var model = new_model(rail)
  with Shared = shared_state.new(Vault(rail)) {
    for _ in 0..300 {
      first = rng.below(model.gaps.size)
      aisles = "{first} {first + rng.below(model.gaps.size + 1 - first)}"
      match rng.below(12) {
        0 | 1 => model.act(rng.below(clients) + 1, "SECURE", aisles)
        2 => model.act(1, "UNSEAL", aisles)
        3 | 4 if hurries => model.act(rng.below(clients) + 1, "OPEN", model.random_face(edit rng))
        5 | 6 if hurries => model.act_on_a_request(edit rng, rng.below(clients) + 1, "HURRY")
        else => model.take_random_step(edit rng)
      }
    }

    // Each round is long enough to shut one section, however the carriages stand.
    for _ in 0..model.ids().size + 1 {
      while model.true_facts().first() is some(fact) { model.clear("{fact}") }

      for id, ticket in copy model.tickets {
        if ticket.is_ready { model.act(ticket.client, "DONE", "{id}") }
      }

      model.tick(45)
    }

    expect model.ids() == []
  }
}

test "with SECUREs among them, each seals just its section by the best way, and all are served" {
  set_time_limit(120s)
  play_with_sections(each(0..60), hurries: false)
}

test "with HURRYs too, the line keeps its order, nobody is sealed out, and all are served" {
  set_time_limit(120s)
  play_with_sections(each(0..40), hurries: true)
}

// People and a doubt keep the requests waiting until they've all been made. They crowd around
// the stuck carriages, and most of the later ones are hurried.
test "whatever is locked or broken, nobody is left waiting for a later request" {
  set_time_limit(120s)
  var rng = random.new(each(0..400))
  rail = Rail(CarriageCount(rng.below(4) + 3), AisleCount(rng.below(2) + 1))
  var model = new_model(rail)
  with Shared = shared_state.new(Vault(rail)) {
    size = model.gaps.size
    stuck = rng.below(size - 2) + 1
    for carriage in stuck..=stuck + min(rng.below(4), 1) {
      model.act(1, ["LOCK", "BREAK"][rng.below(2)], "{carriage}")
    }

    for aisle in [0, size - 1] { model.act(1, "ENTER", "{aisle}") }

    model.act(1, "GLITCH", "{stuck}")
    for count in 0..8 {
      near = min(stuck - 1 + rng.below(4), size - 1)
      if rng.below(3) > 0 {
        _ = model.ask(1, near)
      } else {
        model.act(1, "SECURE", "{min(near, stuck + rng.below(2))} {max(near, stuck)}")
      }

      if count >= 2 and rng.below(8) > 0 { model.act(1, "HURRY", "{model.ids().max() else 0}") }
    }

    model.act(1, "INSPECT", "{stuck}")
    for aisle in [0, size - 1] { model.act(1, "LEAVE", "{aisle}") }

    while model.waiting.size < model.ids().size {
      for id, ticket in copy model.tickets {
        if ticket.is_ready { model.act(ticket.client, "DONE", "{id}") }
      }

      model.tick(1)
    }
  }
}

// Client 1 asks first, so the others' requests pile up behind its own until it disconnects.
test "however many requests are freed at once, none takes the turn of one that's ahead of it" {
  set_time_limit(120s)
  var rng = random.new(each(0..40))
  rail = Rail(CarriageCount(rng.below(5) + 3), 2)
  var model = new_model(rail)
  with Shared = shared_state.new(Vault(rail)) {
    for _ in 0..15 {
      open_aisles = List.filled_by(model.gaps.size, at => at).filter(at => model.gaps[at] > 0)
      model.act(1, "ENTER", "{open_aisles[rng.below(open_aisles.size)]}")
      model.act(1, "SECURE", "{rng.below(2)} {model.gaps.size - 1 - rng.below(2)}")
      for count in 0..8 {
        client = if count < 2 { 1 } else { rng.below(clients - 1) + 2 }
        if rng.below(2) == 0 {
          _ = model.ask(client, open_aisles[rng.below(open_aisles.size)])
        } else {
          model.act(client, "OPEN", model.random_face(edit rng))
        }

        if rng.below(8) == 0 { model.act_on_a_request(edit rng, client, "HURRY") }
      }

      for client in 1..=clients {
        model.disconnect(client)
        if rng.choice(model.true_facts()) is some(fact) { model.clear(fact) }
        model.tick(rng.below(2) * 25)
      }

      while model.true_facts().first() is some(fact) { model.clear("{fact}") }
    }
  }
}

// Every request for a face is ended within one stay of its READY, but first its client asks for
// that aisle again. Other SECUREs come too, and nobody unseals anything.
test "however later requests overlap, a SECURE is soon served" {
  set_time_limit(120s)
  var rng = random.new(each(0..40))
  rail = random_rail(edit rng)
  var model = new_model(rail), ends_at = Map<Int, Int>()
  with Shared = shared_state.new(Vault(rail)) {
    first = rng.below(model.gaps.size)
    last = first + rng.below(min(model.gaps.size - first, model.gaps.size - 1))
    _ = model.ask(1, first)
    _ = model.ask(2, last)
    model.act(3, "SECURE", "{first} {last}")

    // Each of the three may wait for a later request's motors, two stays and its own motors.
    longest_stay = 15
    var now = 0
    while model.securing.has(3) {
      expect now < 3 * (45 + 2 * longest_stay + 45)
      client = rng.below(clients) + 1
      match rng.below(16) {
        0..=2 => model.act(client, "OPEN", model.random_face(edit rng))
        3 => model.act(client, "SECURE", "{rng.below(model.gaps.size)}")
        else => {}
      }

      for id, ticket in copy model.tickets {
        if ticket.is_ready and ends_at.get_or_insert(id, now + rng.below(longest_stay)) <= now {
          _ = model.ask(ticket.client, ticket.aisle)
          model.act(ticket.client, "DONE", "{id}")
        }
      }

      model.tick(1)
      now += 1
    }
  }
}

test "however sections are secured, hurried and unsealed, work that has started ends on time" {
  set_time_limit(120s)
  var rng = random.new(each(0..60))
  rail = Rail(CarriageCount(rng.below(5) + 4), AisleCount(rng.below(2) + 1))
  var model = new_model(rail)
  with Shared = shared_state.new(Vault(rail)) {
    last = model.gaps.size - 1
    model.act(1, "SEAL", "{last - 1}")
    if rng.below(2) == 0 {
      _ = model.ask(1, rng.below(2) + 1)
    } else {
      model.act(1, "SECURE", "2 {last}")
    }

    // It takes a tick for each carriage, and 17 more.
    for _ in 0..last + 17 {
      model.tick(1)
      aisle = "{rng.below(last + 1)}"
      model.act(2, "SECURE", aisle)
      if rng.below(4) == 0 { model.act_on_a_request(edit rng, 2, "HURRY") }
      model.act(2, "UNSEAL", aisle)
    }

    expect not model.securing.has(1) and model.tickets.all((_, ticket) => ticket.is_ready)
  }
}

// Each visitor asks for a face, goes in, and asks again as soon as it has come out.
test "in a busy vault, nobody waits for longer than one visit by each of the others" {
  set_time_limit(120s)
  var rng = random.new(each(0..20))
  rail = random_rail(edit rng)
  var model = new_model(rail)

  // Two visitors keep to one face, and their stays overlap.
  favorite = model.random_face(edit rng)
  longest_stay = 40
  longest_wait = clients * (25 + longest_stay)
  var asked_at = [0; clients], leaves_at: [Int?; clients] = [none; clients]
  with Shared = shared_state.new(Vault(rail)) {
    for now in 0..600 {
      for at in 0..clients {
        client = at + 1
        id = model.tickets.keys().first_where(id => model.tickets[id].client == client) else {
          model.act(client, "OPEN", if at == 0 { model.random_face(edit rng) } else { favorite })
          asked_at[at] = now
          continue
        }

        ticket = model.tickets[id]
        if not ticket.is_ready {
          expect now - asked_at[at] <= longest_wait
        } else if leaves_at[at] is none {
          model.act(client, "ENTER", "{ticket.aisle}")
          leaves_at[at] = now + longest_stay - rng.below(20)
        } else if leaves_at[at] == now {
          model.act(client, "LEAVE", "{ticket.aisle}")
          model.act(client, "DONE", "{id}")
          leaves_at[at] = none
        }
      }

      model.tick(1)
    }
  }
}

// Every request is ended within one stay of its READY, but first its client asks for that aisle
// again. Clients also ask for other faces, and cancel requests, which leaves aisles half open.
test "however clients overlap their requests, the one that has waited longest is soon served" {
  set_time_limit(120s)
  var rng = random.new(each(0..30))
  rail = random_rail(edit rng)
  var model = new_model(rail)

  // It may wait for an aisle that's opening, a stay there, a repeat, one more aisle and its own.
  longest_stay = 15
  longest_wait = 3 * 25 + 2 * longest_stay
  var ends_at = Map<Int, Int>(), oldest: Int? = none, oldest_since = 0
  with Shared = shared_state.new(Vault(rail)) {
    for now in 0..400 {
      if model.tickets.size < 8 and rng.below(4) == 0 {
        model.act(rng.below(clients) + 1, "OPEN", model.random_face(edit rng))
      }

      for id, ticket in copy model.tickets {
        if ticket.is_ready {
          if ends_at.get_or_insert(id, now + rng.below(longest_stay)) > now { continue }
          _ = model.ask(ticket.client, ticket.aisle)
          model.act(ticket.client, "DONE", "{id}")
        } else if id != oldest and rng.below(40) == 0 {
          model.act(ticket.client, "DONE", "{id}")
        }
      }

      model.tick(1)
      first = model.tickets.keys().filter(id => not model.tickets[id].is_ready).min()
      if first != oldest or first is none {
        oldest = first
        oldest_since = now
      }

      expect now - oldest_since <= longest_wait
    }
  }
}

// One aisle is held or occupied for good. At another, the next visitor asks before the last one is
// done.
test "a request that only visitors are keeping from its floor is served, whoever else stays" {
  set_time_limit(120s)
  (kept, visited, wanted) = (each(0..5), each(0..5), each(0..5))
  if kept == visited { return }
  rail = Rail(4, 2)
  var model = new_model(rail)
  with Shared = shared_state.new(Vault(rail)) {
    keeper = model.ask(1, kept)
    model.tick(25)
    if each(false, true) {
      model.act(1, "ENTER", "{kept}")
      model.act(1, "DONE", "{keeper}")
    }

    visit = model.ask(2, visited)
    model.tick(25)
    if not model.tickets[visit].is_ready or not model.has_room(wanted, ["held:{visited}"]) {
      return
    }

    id = model.ask(1, wanted)
    next = model.ask(3, visited)
    model.act(2, "DONE", "{visit}")
    model.tick(25)
    expect model.tickets[id].is_ready

    model.act(1, "DONE", "{id}")
    model.tick(25)
    expect model.tickets[next].is_ready
  }
}

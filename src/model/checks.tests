// Holds the vault to the model after each command, and brings the model up to date.
import ./model { aisle_causes, clients, Closing, layout_of, Model, number, Opening, Ticket }
import ./server
import ./status { Status }

// `verb` is the command that has just been accepted. It's anything else after a refusal or a
// disconnect.
pub fn observe(edit model: Model, verb: Str) {
  shown = status.parse(server.send(0, "STATUS"))
  model.follow_carriages(verb, shown)
  model.waiting = shown.reasons_by_id()
  model.follow_notices(verb)
  model.check_status(shown)
  model.follow_opening(verb, shown)
  model.follow_closing(verb, shown)
  model.check_waits(verb)
}

// ## The carriages

// Checks how they've moved since the last command, and notes where they are.
fn Model.follow_carriages(edit self, verb: Str, shown: Status) {
  is_tick = verb == "TICK"
  gaps = shown.gaps
  expect gaps.sum() == @spare and gaps.all(gap => gap >= 0)
  if not is_tick { expect gaps == @gaps }
  @check_no_harm(gaps)
  shifts = List.filled_by(gaps.size, at => gaps[..at].sum() - @gaps[..at].sum())
  expect @count_starts(shown.motors, shifts) <= if is_tick { 1 } else { 0 }
  if @closing is none { @count_carriages(shifts) } else { @check_closing(gaps) }
  @check_opening_goes_on(verb, shown)
  @gaps = gaps
  @motors = shown.motors
}

fn Model.check_no_harm(self, gaps: [Int]) {
  for at, gap in gaps {
    if aisle_causes.any(cause => @is_true("{cause}:{at}")) { expect gap >= @gaps[at] }

    if @is_true("sealed:{at}") { expect gap == 0 }
    rolled = (gaps[..at].sum() - @gaps[..at].sum()).abs()
    expect rolled <= if @is_true("locked:{at}") or @is_true("broken:{at}") { 0 } else { 50 }
  }
}

// A motor that starts and stops within one tick shows only by its carriage.
fn Model.count_starts(self, motors: Map<Int, Int>, shifts: [Int]) -> Int {
  var starts = 0
  for carriage, shift in shifts {
    direction = motors.get(carriage) else shift.sign()
    expect shift == 0 or shift.sign() == direction
    if direction != 0 and @motors.get(carriage) != direction { starts += 1 }
  }

  starts
}

fn Model.count_carriages(edit self, shifts: [Int]) {
  for carriage, shift in shifts {
    if shift == 0 { continue }
    edit opening = @opening else panic("a carriage moved with no aisle opening")
    opening.moved.add(carriage)
    expect opening.moved.size <= opening.allowed
  }
}

// Each carriage that moves is on its way to where the plan puts it.
fn Model.check_closing(edit self, gaps: [Int]) {
  (before, after) = (layout_of(@gaps), layout_of(gaps))
  edit closing = @closing else panic("a section is closing")
  for at, offset in after {
    closing.layouts.retain(end => min(before[at], end[at]) <= offset <= max(before[at], end[at]))
  }

  expect not closing.layouts.is_empty()
}

// No request and no tick stops an opening whose motors are running, unless it's finished.
fn Model.check_opening_goes_on(self, verb: Str, shown: Status) {
  now = @aisle_being_opened(shown)
  was = @opening else return
  if @motors.is_empty() { return }
  match verb {
    "OPEN" | "SECURE" | "HURRY" | "UNSEAL" | "INSPECT" | "PICKUP" | "UNLOCK" | "REPAIR" =>
      expect now == was.aisle and shown.motors == @motors
    "TICK" => expect now == was.aisle or shown.gaps[was.aisle] == 900
    else => {}
  }
}

// ## The notices

// Each client is told of its own requests, and each request was served in its turn.
fn Model.follow_notices(edit self, verb: Str) {
  // Their order matters, since each seal changes what the next SECURE may do.
  served = server.peek_at_notices()
  for client in 1..=clients {
    expect server.take_notices(client) == served.filter(id => @client_of(id) == client)
  }

  var newcomers = List<Int>()
  for id in served {
    if @is_newcomer(id, is_tick: verb == "TICK") { newcomers.push(id) }
    if @securing.has(id) { @note_secured(id) } else { @note_ready(id) }
  }

  for id in newcomers { @check_no_turn_taken(id) }
}

fn Model.note_ready(edit self, id: Int) {
  edit ticket = @tickets[id]
  expect not ticket.is_ready and @gaps[ticket.aisle] >= 900
  ticket.is_ready = true
}

fn Model.note_secured(edit self, id: Int) {
  aisles = @securing[id].aisles
  expect aisles.all(at => @gaps[at] == 0) and @obstacles(aisles).is_empty()
  expect @prior_visit(id) is none and @older_in_need_of_room(id) is none
  if @closing is some(closing) and closing.aisles == aisles {
    expect closing.layouts.has(layout_of(@gaps))
    @closing = none
  }

  for at in aisles { @facts["sealed:{at}"] = 1 }

  _ = @securing.swap_remove(id)
}

// Whether it's for a face in an aisle that wasn't opened for it, and that its client doesn't hold.
fn Model.is_newcomer(self, id: Int, is_tick: Bool) -> Bool {
  ticket = @tickets.get(id) else return false
  not (is_tick and @opening?.aisle == ticket.aisle)
    and not @tickets.any((_, held) => held == Ticket { ..ticket, is_ready: true })
}

// Nobody who's ahead of a newcomer is left waiting for the motors to open an aisle, or for the
// newcomer's hold if it needs only visits to end.
fn Model.check_no_turn_taken(self, id: Int) {
  aisle = @tickets[id].aisle
  for other, reasons in @waiting {
    if @place(other) > @place(id) { continue }
    expect reasons != ["motors"] or @securing.has(other)
    if not reasons.has("held:{aisle}") { continue }
    if @securing.get(other) is some(securing) {
      may_be_giving_way = @urgent.has(other) and (@urgent.has(id) or id < other)
      expect may_be_giving_way
        or not securing.aisles.has(aisle)
        or reasons.any(reason => not @visits().has(reason))
        or @unsealed_outside(securing.aisles).is_empty()
    } else {
      expect not @can_give(aisle, @tickets[other].aisle, @visits())
    }
  }
}

// ## The status

// STATUS shows all that's true and nothing else, and every request that hasn't ended. Those that
// are ready come first, and then the rest in their order in line.
fn Model.check_status(self, shown: Status) {
  var expected = Map.of(@true_facts(), fact => (fact, @count(fact)))
  for _, ticket in @tickets {
    if ticket.is_ready { expected["held:{ticket.aisle}"] = 1 }
  }

  expect shown.facts == expected
  ready = shown.ids_that_are("ready")
  expect ready.sorted() == @tickets.keys().filter(id => @tickets[id].is_ready).sorted()
  expect shown.requests.map(listed => listed.id)
    == ready + @ids().filter(id => not ready.has(id)).sorted_by(id => @place(id))
}

// ## What the motors are working on

fn Model.aisle_being_opened(self, shown: Status) -> Int? {
  shown.ids_that_are("opening").map(id => @tickets[id].aisle).last()
}

fn Model.section_being_shut(self, shown: Status) -> List<Int>? {
  shown.ids_that_are("closing").map(id => @securing[id].aisles).last()
}

// Whether the command may have got in the way of the motors.
fn may_obstruct(verb: Str) -> Bool {
  verb is "ENTER" | "LEAVE" | "DROP" | "GLITCH" | "LOCK" | "BREAK" | "SEAL"
}

// The count starts again for another aisle, after any change before the first tick, or if a new
// obstacle may have stopped the motors.
fn Model.follow_opening(edit self, verb: Str, shown: Status) {
  now = @aisle_being_opened(shown) else {
    @opening = none
    return
  }

  fewest = @fewest_carriages(now) else panic("an aisle is opening with no room for it")
  if @opening is some(was) and was.aisle == now and (was.has_begun or verb == "TICK") {
    @opening = if may_obstruct(verb) and @motors.is_empty() {
      Opening { aisle: now, allowed: max(fewest, was.allowed - was.moved.size), has_begun: true }
    } else {
      Opening { ..was, has_begun: true }
    }
  } else {
    @opening = Opening { aisle: now, allowed: fewest }
  }
}

fn Model.follow_closing(edit self, verb: Str, shown: Status) {
  aisles = @section_being_shut(shown) else {
    @closing = none
    return
  }

  var closing = Closing { aisles, layouts: [@best_way(aisles)] }
  if @closing is some(was) and was.aisles == aisles and (was.has_begun or verb == "TICK") {
    // A new plan may itself be made afresh, for as long as no motor is on.
    may_be_new = @motors.is_empty() and (may_obstruct(verb) or was.layouts.size > 1)
    closing.layouts = if may_be_new { was.layouts + closing.layouts } else { was.layouts }
    closing.has_begun = true
  }

  @closing = closing
}

// ## The reasons for waiting

fn Model.check_waits(self, verb: Str) {
  for id, reasons in @waiting {
    if @tickets.has(id) { @check_reasons(id, reasons) }
    @check_no_circle(id)
  }

  for id, securing in @securing {
    expect (@waiting.get(id) else []) == @reasons_to_wait(id)
    if not @waiting.has(id) { expect securing.aisles.any(at => @gaps[at] > 0) }
  }

  @check_nobody_is_starved()
  if verb == "HURRY" { @check_who_has_motors() }
}

// The reasons have to be true, and to be all that's in the way.
fn Model.check_reasons(self, id: Int, reasons: [Text]) {
  aisle = @tickets[id].aisle
  if not @has_room(aisle, []) {
    expect reasons.all(reason => @is_true(reason)) and @has_room(aisle, reasons)
  } else if reasons == ["motors"] {
    expect @opening is not none or @closing is not none
  } else {
    expect reasons.size == 1 and reasons[0].starts_with("behind:")
    ahead = number(reasons[0].trim_prefix("behind:"))
    expect @place(ahead) < @place(id)
    if @securing.get(ahead) is some(securing) {
      expect securing.aisles.has(aisle)
    } else {
      expect not @tickets[ahead].is_ready
    }
  }
}

fn Model.check_no_circle(self, id: Int) {
  var seen = Set<Int>(), next = id
  while @waiting.get(next) is some([reason]) and reason.strip_prefix("behind:") is some(other) {
    expect seen.add(next)
    next = number(other)
  }
}

// With nobody inside, nothing held and the motors idle, no wait will end by itself. So none may be
// for a later request.
fn Model.check_nobody_is_starved(self) {
  if @waiting.size < @ids().size or @visits().any(fact => @is_true(fact)) { return }
  for id, reasons in @waiting {
    if reasons[0].strip_prefix("behind:") is some(other) { expect number(other) < id }
  }
}

// Motors that haven't started are for a request that's ahead of all who wait only for them.
fn Model.check_who_has_motors(self) {
  if @opening?.has_begun == true or @closing?.has_begun == true { return }
  moving = @ids().filter(id => not @waiting.has(id) and @tickets.get(id)?.is_ready != true)
  for id, reasons in @waiting {
    if reasons == ["motors"] and (@tickets.has(id) or @older_in_need_of_room(id) is none) {
      expect moving.any(other => @place(other) < @place(id))
    }
  }
}

// Holds the vault to the model after each command.
import ./model { aisle_causes, clients, Closing, layout_of, Model, number, Opening, Ticket }
import ./server

pub fn observe(edit model: Model, verb: Str) { model.look(verb) }

fn Model.look(edit self, verb: Str) {
  is_tick = verb == "TICK"
  var gaps = List<Int>(), motors = Map<Int, Int>(), opening: Int? = none
  var closing: List<Int>? = none
  @waiting = Map()
  status = server.send(0, "STATUS")
  for line in status.lines() {
    words = line.words().list()
    match words {
      ["aisle", _, gap, ..] => gaps.push(number(gap[4..]))
      ["carriage", name, ..] if line.ends_with("motor=left") => motors[number(name)] = -1
      ["carriage", name, ..] if line.ends_with("motor=right") => motors[number(name)] = 1
      ["request", id, _, "opening"] => opening = @tickets[number(id)].aisle
      ["request", id, _, "closing"] => closing = @securing[number(id)].aisles
      ["request", id, _, "waiting", ..] => @waiting[number(id)] = words[4..].map(word => "{word}")
      else => {}
    }
  }

  expect gaps.sum() == @spare and gaps.all(gap => gap >= 0)
  if not is_tick { expect gaps == @gaps }
  @check_no_harm(gaps)
  shifts = List.filled_by(gaps.size, at => gaps[..at].sum() - @gaps[..at].sum())
  expect @count_starts(motors, shifts) <= if is_tick { 1 } else { 0 }
  if @closing is none { @count_carriages(shifts) } else { @check_closing(gaps) }
  @check_opening_goes_on(verb, gaps, motors, opening)
  @gaps = gaps
  @motors = motors

  // The order of the notices matters, since each seal changes what the next SECURE may do.
  served = server.peek_at_notices()
  for client in 1..=clients {
    told = server.take_notices(client)
    expect told == served.filter(id => @client_of(id) == client)
  }

  var newcomers = List<Int>()
  for id in served {
    if @is_newcomer(id, is_tick) { newcomers.push(id) }
    if @securing.has(id) { @note_secured(id) } else { @note_ready(id) }
  }

  for id in newcomers { @check_no_turn_taken(id) }

  is_obstacle = verb is "ENTER" | "LEAVE" | "DROP" | "GLITCH" | "LOCK" | "BREAK" | "SEAL"
  @check_status(status.lines())
  @follow_opening(opening, is_tick, is_obstacle)
  @follow_closing(closing, is_tick, is_obstacle)
  for id, reasons in @waiting {
    if @tickets.has(id) { @check_reasons(id, reasons) }
    @check_no_circle(id)
  }

  @check_nobody_is_starved()

  if verb == "HURRY" { @check_who_has_motors() }
  for id, securing in @securing {
    expect (@waiting.get(id) else []) == @reasons_to_wait(id)
    if not @waiting.has(id) { expect securing.aisles.any(at => gaps[at] > 0) }
  }
}

fn Model.check_no_harm(self, gaps: [Int]) {
  for at, gap in gaps {
    if aisle_causes.any(cause => @is_true("{cause}:{at}")) { expect gap >= @gaps[at] }

    if @is_true("sealed:{at}") { expect gap == 0 }
    rolled = (gaps[..at].sum() - @gaps[..at].sum()).abs()
    expect rolled <= if @is_true("locked:{at}") or @is_true("broken:{at}") { 0 } else { 50 }
  }
}

// A motor that starts and stops within one tick shows only by its carriage.
fn Model.count_starts(self, motors: Map<Int, Int>, shifts: [Int]) -> Int {
  var starts = 0
  for carriage, shift in shifts {
    direction = motors.get(carriage) else shift.sign()
    expect shift == 0 or shift.sign() == direction
    if direction != 0 and @motors.get(carriage) != direction { starts += 1 }
  }

  starts
}

// No request and no tick stops an opening whose motors are running, unless it's finished.
fn Model.check_opening_goes_on(self, verb: Str, gaps: [Int], motors: Map<Int, Int>, now: Int?) {
  was = @opening else return
  if @motors.is_empty() { return }
  match verb {
    "OPEN" | "SECURE" | "HURRY" | "UNSEAL" | "INSPECT" | "PICKUP" | "UNLOCK" | "REPAIR" =>
      expect now == was.aisle and motors == @motors
    "TICK" => expect now == was.aisle or gaps[was.aisle] == 900
    else => {}
  }
}

fn Model.count_carriages(edit self, shifts: [Int]) {
  for carriage, shift in shifts {
    if shift == 0 { continue }
    edit opening = @opening else panic("a carriage moved with no aisle opening")
    opening.moved.add(carriage)
    expect opening.moved.size <= opening.allowed
  }
}

// Each carriage that moves is on its way to where the plan puts it.
fn Model.check_closing(edit self, gaps: [Int]) {
  (before, after) = (layout_of(@gaps), layout_of(gaps))
  edit closing = @closing else panic("a section is closing")
  for at, offset in after {
    closing.layouts.retain(end => min(before[at], end[at]) <= offset <= max(before[at], end[at]))
  }

  expect not closing.layouts.is_empty()
}

// Whether it's for a face in an aisle that wasn't opened for it, and that its client doesn't hold.
fn Model.is_newcomer(self, id: Int, is_tick: Bool) -> Bool {
  ticket = @tickets.get(id) else return false
  not (is_tick and @opening?.aisle == ticket.aisle)
    and not @tickets.any((_, held) => held == Ticket { ..ticket, is_ready: true })
}

fn Model.note_ready(edit self, id: Int) {
  edit ticket = @tickets[id]
  expect not ticket.is_ready and @gaps[ticket.aisle] >= 900
  ticket.is_ready = true
}

fn Model.note_secured(edit self, id: Int) {
  aisles = @securing[id].aisles
  expect aisles.all(at => @gaps[at] == 0) and @obstacles(aisles).is_empty()
  expect @prior_visit(id) is none and @older_in_need_of_room(id) is none
  if @closing is some(closing) and closing.aisles == aisles {
    expect closing.layouts.has(layout_of(@gaps))
    @closing = none
  }

  for at in aisles { @facts["sealed:{at}"] = 1 }

  _ = @securing.swap_remove(id)
}

// Nobody who's ahead of a newcomer is left waiting for the motors to open an aisle, or for the
// newcomer's hold if it needs only visits to end.
fn Model.check_no_turn_taken(self, id: Int) {
  aisle = @tickets[id].aisle
  for other, reasons in @waiting {
    if @place(other) > @place(id) { continue }
    expect reasons != ["motors"] or @securing.has(other)
    if not reasons.has("held:{aisle}") { continue }
    if @securing.get(other) is some(securing) {
      may_be_giving_way = @urgent.has(other) and (@urgent.has(id) or id < other)
      expect may_be_giving_way
        or not securing.aisles.has(aisle)
        or reasons.any(reason => not @visits().has(reason))
        or @unsealed_outside(securing.aisles).is_empty()
    } else {
      expect not @can_give(aisle, @tickets[other].aisle, @visits())
    }
  }
}

// STATUS shows all that's true and nothing else, and every request that hasn't ended.
fn Model.check_status(self, lines: [Str]) {
  expect lines[0] == "OK {lines.size - 1}"
  var facts = Map<Text, Int>(), is_ready = Map<Int, Bool>()
  for line in lines[1..] {
    words = line.words().list()
    if words[0] == "request" {
      expect not is_ready.has(number(words[1]))
      is_ready[number(words[1])] = words[3] == "ready"
      continue
    }

    for note in words[2..] {
      (name, value) = note.cut('=')
      if name is "gap" | "motor" { continue }
      cause = name.replace("people", "occupied").replace("boxes", "box")
      facts["{cause}:{words[1]}"] = number(value else "1")
    }
  }

  var expected = Map.of(@true_facts(), fact => (fact, @count(fact)))
  for _, ticket in @tickets {
    if ticket.is_ready { expected["held:{ticket.aisle}"] = 1 }
  }

  expect facts == expected
  expect is_ready == Map.of(@ids(), id => (id, @tickets.get(id)?.is_ready == true))
  ready = is_ready.keys().filter(id => is_ready[id])
  expect is_ready.keys()
    == ready + @ids().filter(id => not is_ready[id]).sorted_by(id => @place(id))
}

// The count starts again for another aisle, after any change before the first tick, or if a new
// obstacle may have stopped the motors.
fn Model.follow_opening(edit self, aisle: Int?, is_tick: Bool, is_obstacle: Bool) {
  now = aisle else {
    @opening = none
    return
  }

  fewest = @fewest_carriages(now) else panic("an aisle is opening with no room for it")
  if @opening is some(was) and was.aisle == now and (was.has_begun or is_tick) {
    @opening = if is_obstacle and @motors.is_empty() {
      Opening { aisle: now, allowed: max(fewest, was.allowed - was.moved.size), has_begun: true }
    } else {
      Opening { ..was, has_begun: true }
    }
  } else {
    @opening = Opening { aisle: now, allowed: fewest }
  }
}

fn Model.follow_closing(edit self, section: List<Int>?, is_tick: Bool, is_obstacle: Bool) {
  aisles = section else {
    @closing = none
    return
  }

  var closing = Closing { aisles, layouts: [@best_way(aisles)] }
  if @closing is some(was) and was.aisles == aisles and (was.has_begun or is_tick) {
    // A new plan may itself be made afresh, for as long as no motor is on.
    may_be_new = @motors.is_empty() and (is_obstacle or was.layouts.size > 1)
    closing.layouts = if may_be_new { was.layouts + closing.layouts } else { was.layouts }
    closing.has_begun = true
  }

  @closing = closing
}

// The reasons have to be true, and to be all that's in the way.
fn Model.check_reasons(self, id: Int, reasons: [Text]) {
  aisle = @tickets[id].aisle
  if not @has_room(aisle, []) {
    expect reasons.all(reason => @is_true(reason)) and @has_room(aisle, reasons)
  } else if reasons == ["motors"] {
    expect @opening is not none or @closing is not none
  } else {
    expect reasons.size == 1 and reasons[0].starts_with("behind:")
    ahead = number(reasons[0].trim_prefix("behind:"))
    expect @place(ahead) < @place(id)
    if @securing.get(ahead) is some(securing) {
      expect securing.aisles.has(aisle)
    } else {
      expect not @tickets[ahead].is_ready
    }
  }
}

fn Model.check_no_circle(self, id: Int) {
  var seen = Set<Int>(), next = id
  while @waiting.get(next) is some([reason]) and reason.strip_prefix("behind:") is some(other) {
    expect seen.add(next)
    next = number(other)
  }
}

// With nobody inside, nothing held and the motors idle, no wait will end by itself. So none may be
// for a later request.
fn Model.check_nobody_is_starved(self) {
  if @waiting.size < @ids().size or @visits().any(fact => @is_true(fact)) { return }
  for id, reasons in @waiting {
    if reasons[0].strip_prefix("behind:") is some(other) { expect number(other) < id }
  }
}

// Motors that haven't started are for a request that's ahead of all who wait only for them.
fn Model.check_who_has_motors(self) {
  if @opening?.has_begun == true or @closing?.has_begun == true { return }
  moving = @ids().filter(id => not @waiting.has(id) and @tickets.get(id)?.is_ready != true)
  for id, reasons in @waiting {
    if reasons == ["motors"] and (@tickets.has(id) or @older_in_need_of_room(id) is none) {
      expect moving.any(other => @place(other) < @place(id))
    }
  }
}

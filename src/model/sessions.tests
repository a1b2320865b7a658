// Long drawn sessions. Each command goes through `Model.act`, which holds the vault to the model.
import random
import shared_state
import ../rail { AisleCount, CarriageCount, Rail }
import ../state { Shared }
import ../vault { Vault }
import ./checks
import ./model { clients, Model, number }
import ./server

// ## Playing the clients

// Sends a command, and checks its reply and all that follows from it.
fn Model.act(edit self, client: Int, verb: Str, argument: Str) {
  reply = server.send(client, "{verb} {argument}")
  if @refusal(client, verb, argument) is some(word) {
    expect reply == "ERR {word}"
    return checks.observe(edit self, "refused")
  }

  expect reply.starts_with("OK")
  @note(client, verb, argument, reply)
  checks.observe(edit self, verb)
}

fn Model.disconnect(edit self, client: Int) {
  server.disconnect(client)
  @tickets.retain((_, ticket) => ticket.client != client)
  @securing.retain((_, securing) => securing.client != client)
  checks.observe(edit self, "disconnect")
}

fn Model.tick(edit self, count: Int) {
  for _ in 0..count { @act(1, "TICK", "1") }
}

// Asks for a face of this aisle, and returns the request's id.
fn Model.ask(edit self, client: Int, aisle: Int) -> Int {
  @act(client, "OPEN", if aisle == 0 { "1L" } else { "{aisle}R" })
  @tickets.keys().max() else panic("it was accepted")
}

// Undoes one thing that has been done, such as a lock.
fn Model.clear(edit self, fact: Str) {
  (cause, place) = fact.cut(':')
  verb = match cause {
    "occupied" => "LEAVE"
    "uncertain" => "INSPECT"
    "box" => "PICKUP"
    "locked" => "UNLOCK"
    "broken" => "REPAIR"
    else => "UNSEAL"
  }

  @act(1, verb, place else panic("a fact has a place"))
}

fn Model.clear_every_fact(edit self) {
  while @true_facts().first() is some(fact) { @clear("{fact}") }
}

// Those that become ready meanwhile are left.
fn Model.end_ready_requests(edit self) {
  for id, ticket in copy @tickets {
    if ticket.is_ready { @act(ticket.client, "DONE", "{id}") }
  }
}

// ## Drawing

fn random_rail(edit rng: random.Rng) -> Rail {
  Rail(CarriageCount(rng.below(7) + 1), AisleCount(rng.below(2) + 1))
}

fn Model.random_face(self, edit rng: random.Rng) -> Text {
  "{rng.below(@gaps.size - 1) + 1}{if rng.below(2) == 0 { "L" } else { "R" }}"
}

// Has the client try the command on any request, and then its owner, if that's someone else.
fn Model.act_on_a_request(edit self, edit rng: random.Rng, client: Int, verb: Str) {
  id = rng.choice(@ids()) else return
  owner = @client_of(id) else panic("it hasn't ended")
  if client != owner { @act(client, verb, "{id}") }
  @act(owner, verb, "{id}")
}

fn Model.take_random_step(edit self, edit rng: random.Rng) {
  client = rng.below(clients) + 1
  place = "{rng.below(@gaps.size)}"
  match rng.below(20) {
    0..=2 => @act(client, "OPEN", @random_face(edit rng))
    3..=5 => @act_on_a_request(edit rng, client, "DONE")
    6..=8 => @act(client, ["ENTER", "ENTER", "ENTER", "DROP", "LEAVE"][rng.below(5)], place)
    9 => @act(client, ["LOCK", "BREAK", "GLITCH", "INSPECT", "PICKUP"][rng.below(5)], place)
    10 => {
      verb = if rng.below(4) == 0 { "UNSEAL" } else { "SEAL" }
      last = number(place) + rng.below(4)
      @act(client, verb, if rng.below(3) == 0 { place } else { "{place} {last}" })
    }
    11..=13 => if rng.choice(@true_facts()) is some(fact) { @clear(fact) }
    14 => @disconnect(client)
    else => @tick(rng.below(10))
  }
}

fn Model.take_step_with_sections(edit self, edit rng: random.Rng, hurries: Bool) {
  first = rng.below(@gaps.size)
  aisles = "{first} {first + rng.below(@gaps.size + 1 - first)}"
  match rng.below(12) {
    0 | 1 => @act(rng.below(clients) + 1, "SECURE", aisles)
    2 => @act(1, "UNSEAL", aisles)
    3 | 4 if hurries => @act(rng.below(clients) + 1, "OPEN", @random_face(edit rng))
    5 | 6 if hurries => @act_on_a_request(edit rng, rng.below(clients) + 1, "HURRY")
    else => @take_random_step(edit rng)
  }
}

// ## Sessions in which anything may happen

// Which commands a session has. A round is long enough to open one aisle or, if there are SECUREs,
// to shut one section, however the carriages stand.
table Mix  | ticks_per_round: Int {
  faces    | 25
  sections | 45
  hurries  | 45
}

// Takes 300 drawn steps, and then clears the vault, after which every request has to be served.
fn play(seed: Int, mix: Mix) {
  var rng = random.new(seed)
  rail = random_rail(edit rng)
  var model = Model(rail)
  with Shared = shared_state.new(Vault(rail)) {
    for _ in 0..300 {
      match mix {
        :faces => model.take_random_step(edit rng)
        :sections | :hurries => model.take_step_with_sections(edit rng, hurries: mix is :hurries)
      }
    }

    for _ in 0..model.ids().size + 1 {
      model.clear_every_fact()
      model.end_ready_requests()
      model.tick(mix.ticks_per_round)
    }

    expect model.ids() == []
  }
}

test "whatever clients do, nobody is harmed, the fewest carriages move, and all are served" {
  set_time_limit(120s)
  play(each(0..60), :faces)
}

test "with SECUREs among them, each seals just its section by the best way, and all are served" {
  set_time_limit(120s)
  play(each(0..60), :sections)
}

test "with HURRYs too, the line keeps its order, nobody is sealed out, and all are served" {
  set_time_limit(120s)
  play(each(0..40), :hurries)
}

// ## Nobody loses a turn

// People and a doubt keep the requests waiting until they've all been made. They crowd around
// the stuck carriages, and most of the later ones are hurried.
test "whatever is locked or broken, nobody is left waiting for a later request" {
  set_time_limit(120s)
  var rng = random.new(each(0..400))
  rail = Rail(CarriageCount(rng.below(4) + 3), AisleCount(rng.below(2) + 1))
  var model = Model(rail)
  with Shared = shared_state.new(Vault(rail)) {
    size = model.gaps.size
    stuck = rng.below(size - 2) + 1
    for carriage in stuck..=stuck + min(rng.below(4), 1) {
      model.act(1, ["LOCK", "BREAK"][rng.below(2)], "{carriage}")
    }

    for aisle in [0, size - 1] { model.act(1, "ENTER", "{aisle}") }

    model.act(1, "GLITCH", "{stuck}")
    for count in 0..8 {
      near = min(stuck - 1 + rng.below(4), size - 1)
      if rng.below(3) > 0 {
        _ = model.ask(1, near)
      } else {
        model.act(1, "SECURE", "{min(near, stuck + rng.below(2))} {max(near, stuck)}")
      }

      if count >= 2 and rng.below(8) > 0 { model.act(1, "HURRY", "{model.ids().max() else 0}") }
    }

    model.act(1, "INSPECT", "{stuck}")
    for aisle in [0, size - 1] { model.act(1, "LEAVE", "{aisle}") }

    while model.waiting.size < model.ids().size {
      model.end_ready_requests()
      model.tick(1)
    }
  }
}

// Client 1 asks first, so the others' requests pile up behind its own until it disconnects.
test "however many requests are freed at once, none takes the turn of one that's ahead of it" {
  set_time_limit(120s)
  var rng = random.new(each(0..40))
  rail = Rail(CarriageCount(rng.below(5) + 3), 2)
  var model = Model(rail)
  with Shared = shared_state.new(Vault(rail)) {
    for _ in 0..15 {
      open_aisles = List.filled_by(model.gaps.size, at => at).filter(at => model.gaps[at] > 0)
      model.act(1, "ENTER", "{open_aisles[rng.below(open_aisles.size)]}")
      model.act(1, "SECURE", "{rng.below(2)} {model.gaps.size - 1 - rng.below(2)}")
      for count in 0..8 {
        client = if count < 2 { 1 } else { rng.below(clients - 1) + 2 }
        if rng.below(2) == 0 {
          _ = model.ask(client, open_aisles[rng.below(open_aisles.size)])
        } else {
          model.act(client, "OPEN", model.random_face(edit rng))
        }

        if rng.below(8) == 0 { model.act_on_a_request(edit rng, client, "HURRY") }
      }

      for client in 1..=clients {
        model.disconnect(client)
        if rng.choice(model.true_facts()) is some(fact) { model.clear(fact) }
        model.tick(rng.below(2) * 25)
      }

      model.clear_every_fact()
    }
  }
}

test "however sections are secured, hurried and unsealed, work that has started ends on time" {
  set_time_limit(120s)
  var rng = random.new(each(0..60))
  rail = Rail(CarriageCount(rng.below(5) + 4), AisleCount(rng.below(2) + 1))
  var model = Model(rail)
  with Shared = shared_state.new(Vault(rail)) {
    last = model.gaps.size - 1
    model.act(1, "SEAL", "{last - 1}")
    if rng.below(2) == 0 {
      _ = model.ask(1, rng.below(2) + 1)
    } else {
      model.act(1, "SECURE", "2 {last}")
    }

    // It takes a tick for each carriage, and 17 more.
    for _ in 0..last + 17 {
      model.tick(1)
      aisle = "{rng.below(last + 1)}"
      model.act(2, "SECURE", aisle)
      if rng.below(4) == 0 { model.act_on_a_request(edit rng, 2, "HURRY") }
      model.act(2, "UNSEAL", aisle)
    }

    expect not model.securing.has(1) and model.tickets.all((_, ticket) => ticket.is_ready)
  }
}

// ## Nobody waits for long

// Every request for a face is ended within one stay of its READY, but first its client asks for
// that aisle again. Other SECUREs come too, and nobody unseals anything.
test "however later requests overlap, a SECURE is soon served" {
  set_time_limit(120s)
  var rng = random.new(each(0..40))
  rail = random_rail(edit rng)
  var model = Model(rail), ends_at = Map<Int, Int>()
  with Shared = shared_state.new(Vault(rail)) {
    first = rng.below(model.gaps.size)
    last = first + rng.below(min(model.gaps.size - first, model.gaps.size - 1))
    _ = model.ask(1, first)
    _ = model.ask(2, last)
    model.act(3, "SECURE", "{first} {last}")

    // Each of the three may wait for a later request's motors, two stays and its own motors.
    longest_stay = 15
    var now = 0
    while model.securing.has(3) {
      expect now < 3 * (45 + 2 * longest_stay + 45)
      client = rng.below(clients) + 1
      match rng.below(16) {
        0..=2 => model.act(client, "OPEN", model.random_face(edit rng))
        3 => model.act(client, "SECURE", "{rng.below(model.gaps.size)}")
        else => {}
      }

      for id, ticket in copy model.tickets {
        if ticket.is_ready and ends_at.get_or_insert(id, now + rng.below(longest_stay)) <= now {
          _ = model.ask(ticket.client, ticket.aisle)
          model.act(ticket.client, "DONE", "{id}")
        }
      }

      model.tick(1)
      now += 1
    }
  }
}

// Each visitor asks for a face, goes in, and asks again as soon as it has come out.
test "in a busy vault, nobody waits for longer than one visit by each of the others" {
  set_time_limit(120s)
  var rng = random.new(each(0..20))
  rail = random_rail(edit rng)
  var model = Model(rail)

  // Two visitors keep to one face, and their stays overlap.
  favorite = model.random_face(edit rng)
  longest_stay = 40
  longest_wait = clients * (25 + longest_stay)
  var asked_at = [0; clients], leaves_at: [Int?; clients] = [none; clients]
  with Shared = shared_state.new(Vault(rail)) {
    for now in 0..600 {
      for at in 0..clients {
        client = at + 1
        id = model.tickets.keys().first_where(id => model.tickets[id].client == client) else {
          model.act(client, "OPEN", if at == 0 { model.random_face(edit rng) } else { favorite })
          asked_at[at] = now
          continue
        }

        ticket = model.tickets[id]
        if not ticket.is_ready {
          expect now - asked_at[at] <= longest_wait
        } else if leaves_at[at] is none {
          model.act(client, "ENTER", "{ticket.aisle}")
          leaves_at[at] = now + longest_stay - rng.below(20)
        } else if leaves_at[at] == now {
          model.act(client, "LEAVE", "{ticket.aisle}")
          model.act(client, "DONE", "{id}")
          leaves_at[at] = none
        }
      }

      model.tick(1)
    }
  }
}

// Every request is ended within one stay of its READY, but first its client asks for that aisle
// again. Clients also ask for other faces, and cancel requests, which leaves aisles half open.
test "however clients overlap their requests, the one that has waited longest is soon served" {
  set_time_limit(120s)
  var rng = random.new(each(0..30))
  rail = random_rail(edit rng)
  var model = Model(rail)

  // It may wait for an aisle that's opening, a stay there, a repeat, one more aisle and its own.
  longest_stay = 15
  longest_wait = 3 * 25 + 2 * longest_stay
  var ends_at = Map<Int, Int>(), oldest: Int? = none, oldest_since = 0
  with Shared = shared_state.new(Vault(rail)) {
    for now in 0..400 {
      if model.tickets.size < 8 and rng.below(4) == 0 {
        model.act(rng.below(clients) + 1, "OPEN", model.random_face(edit rng))
      }

      for id, ticket in copy model.tickets {
        if ticket.is_ready {
          if ends_at.get_or_insert(id, now + rng.below(longest_stay)) > now { continue }
          _ = model.ask(ticket.client, ticket.aisle)
          model.act(ticket.client, "DONE", "{id}")
        } else if id != oldest and rng.below(40) == 0 {
          model.act(ticket.client, "DONE", "{id}")
        }
      }

      model.tick(1)
      first = model.tickets.keys().filter(id => not model.tickets[id].is_ready).min()
      if first != oldest or first is none {
        oldest = first
        oldest_since = now
      }

      expect now - oldest_since <= longest_wait
    }
  }
}

// One aisle is held or occupied for good. At another, the next visitor asks before the last one is
// done.
test "a request that only visitors are keeping from its floor is served, whoever else stays" {
  set_time_limit(120s)
  (kept, visited, wanted) = (each(0..5), each(0..5), each(0..5))
  if kept == visited { return }
  rail = Rail(4, 2)
  var model = Model(rail)
  with Shared = shared_state.new(Vault(rail)) {
    keeper = model.ask(1, kept)
    model.tick(25)
    if each(false, true) {
      model.act(1, "ENTER", "{kept}")
      model.act(1, "DONE", "{keeper}")
    }

    visit = model.ask(2, visited)
    model.tick(25)
    if not model.tickets[visit].is_ready or not model.has_room(wanted, ["held:{visited}"]) {
      return
    }

    id = model.ask(1, wanted)
    next = model.ask(3, visited)
    model.act(2, "DONE", "{visit}")
    model.tick(25)
    expect model.tickets[id].is_ready

    model.act(1, "DONE", "{id}")
    model.tick(25)
    expect model.tickets[next].is_ready
  }
}

// A model of the whole vault, for the drawn sessions in sessions.tests. It works out what has to
// happen in its own slow way, from what the clients sent and were told. It looks inside the vault
// for just two things, which are at the end of server.tests.
import ../rail { Rail }
import ./server

pub const clients = 3
pub const aisle_causes: List<Text> = ["occupied", "uncertain", "box", "held"]

pub data Ticket { client: Int, aisle: Int, is_ready: Bool = false }

// A SECURE that hasn't ended.
pub data Securing { client: Int, aisles: List<Int> }

// Where the carriages may end up for this section. There's more than one layout only if the
// motors may have been stopped and given a new plan.
pub data Closing { aisles: List<Int>, layouts: List<List<Int>>, has_begun: Bool = false }

// The carriages that have moved for this aisle, and how many may.
pub data Opening { aisle: Int, allowed: Int, moved: Set<Int> = Set(), has_begun: Bool = false }

pub data Model {
  spare: Int,
  gaps: List<Int>,
  motors: Map<Int, Int> = Map(),  // for each that's on, -1 if it runs left and 1 if right
  opening: Opening? = none,
  closing: Closing? = none,
  facts: Map<Text, Int> = Map(),  // such as "occupied:3", with how many times over it's true
  tickets: Map<Int, Ticket> = Map(),
  securing: Map<Int, Securing> = Map(),
  urgent: Set<Int> = Set(),               // No session is long enough for a request to be overdue.
  waiting: Map<Int, List<Text>> = Map(),  // the reasons that STATUS last gave
}

pub fn Model.new(rail: Rail) -> Model { Model { spare: rail.spare(), gaps: rail.gaps() } }

// ## Facts and requests

pub fn Model.count(self, fact: Str) -> Int { @facts.get(fact) else 0 }

pub fn Model.is_true(self, fact: Str) -> Bool {
  @count(fact) > 0 or @tickets.any((_, ticket) => ticket.is_ready and fact == "held:{ticket.aisle}")
}

pub fn Model.true_facts(self) -> List<Text> { @facts.keys().filter(fact => @is_true(fact)) }

// What will be over once all people have left and all holds have ended.
pub fn Model.visits(self) -> List<Text> {
  List.filled_by(@gaps.size, at => at).flat_map(at => ["occupied:{at}", "held:{at}"])
}

pub fn Model.ids(self) -> List<Int> { @tickets.keys() + @securing.keys() }

pub fn Model.client_of(self, id: Int) -> Int? {
  @tickets.get(id)?.client else @securing.get(id)?.client
}

// Sorting by this gives the order of the line.
pub fn Model.place(self, id: Int) -> (Bool, Int) { (not @urgent.has(id), id) }

// ## Opening an aisle

// Whether the floor of `other` could go to the aisle, if the facts in `cleared` weren't true.
pub fn Model.can_give(self, other: Int, aisle: Int, cleared: [Text]) -> Bool {
  var in_the_way: List<Text> = ["sealed:{aisle}"]
  for between in min(other, aisle)..=max(other, aisle) {
    if between > min(other, aisle) { in_the_way += ["locked:{between}", "broken:{between}"] }
    if between != aisle {
      for cause in aisle_causes { in_the_way.push("{cause}:{between}") }
    }
  }

  in_the_way.all(fact => cleared.has(fact) or not @is_true(fact))
}

// Tries every range of aisles around this one. Returns none if none of them has room.
pub fn Model.fewest_carriages(self, aisle: Int, cleared: [Text] = []) -> Int? {
  can_give = List.filled_by(@gaps.size, other => @can_give(other, aisle, cleared))
  var counts = List<Int>()
  for first in 0..=aisle {
    for last in aisle..@gaps.size {
      if can_give[first] and can_give[last] and @gaps[first..last + 1].sum() >= 900 {
        counts.push(last - first)
      }
    }
  }

  counts.min()
}

pub fn Model.has_room(self, aisle: Int, cleared: [Text]) -> Bool {
  @fewest_carriages(aisle, cleared) is not none
}

// ## Shutting a section

// The floor to the left of each carriage, with the walls at both ends.
pub fn layout_of(gaps: [Int]) -> List<Int> { List.filled_by(gaps.size + 1, at => gaps[..at].sum()) }

pub fn Model.unsealed_outside(self, aisles: [Int]) -> List<Int> {
  List
    .filled_by(@gaps.size, at => at)
    .filter(at => not aisles.has(at) and not @is_true("sealed:{at}"))
}

// The layout after each way of shutting, from the least floor sent left to the most.
fn Model.ways_to_shut(self, aisles: [Int]) -> List<List<Int>> {
  left = @unsealed_outside(aisles).filter(at => at < aisles[0]).max()
  right = @unsealed_outside(aisles).filter(at => at > aisles[0]).min()
  floor = aisles.sum(at => @gaps[at])
  var ways = List<List<Int>>()
  for to_left in 0..=floor by 50 {
    var gaps = List.filled_by(@gaps.size, at => if aisles.has(at) { 0 } else { @gaps[at] })
    if left is some(at) { gaps[at] += to_left }
    if right is some(at) { gaps[at] += floor - to_left }
    if gaps.sum() == @spare { ways.push(layout_of(gaps)) }
  }

  ways
}

// What's in the way of this layout, apart from what's in the section.
fn Model.blockers(self, aisles: [Int], way: [Int]) -> List<Text> {
  var facts = List<Text>()
  for carriage, offset in layout_of(@gaps) {
    if way[carriage] == offset { continue }
    facts += ["locked:{carriage}", "broken:{carriage}"]
    ahead = if way[carriage] < offset { carriage - 1 } else { carriage }
    if not aisles.has(ahead) { facts += aisle_causes.map(cause => "{cause}:{ahead}") }
  }

  facts.filter(fact => @is_true(fact))
}

pub fn Model.best_way(self, aisles: [Int]) -> List<Int> {
  now = layout_of(@gaps)
  free = @ways_to_shut(aisles).filter(way => @blockers(aisles, way).is_empty()).reversed()
  free.min_by(way => List.filled_by(now.size, at => way[at] != now[at]).count(moves => moves))
    else panic("a section is closing with no way to shut it")
}

// The obstacles that a SECURE has to list.
pub fn Model.obstacles(self, aisles: [Int]) -> List<Text> {
  blockers = @ways_to_shut(aisles).map(way => @blockers(aisles, way))
  is_stuck = blockers.all(facts => not facts.is_empty())
  var listed = List<Text>()
  for at in 0..@gaps.size {
    for cause in ["locked", "broken", "occupied", "uncertain", "box", "held"] {
      fact = "{cause}:{at}"
      is_inside = aisles.has(at) and aisle_causes.has(cause) and @is_true(fact)
      if is_inside or (is_stuck and blockers.any(facts => facts.has(fact))) { listed.push(fact) }
    }
  }

  listed
}

// ## A SECURE's turn

// The first request for a face that this SECURE mustn't seal out. One that's only ahead of it by a
// HURRY doesn't stop a shutting that has begun, and counts only if it needs just visits to end.
pub fn Model.prior_visit(self, id: Int) -> Int? {
  aisles = @securing[id].aisles
  has_begun = @closing is some(closing) and closing.aisles == aisles and closing.has_begun
  @tickets.keys()
    .filter(other => {
      aisle = @tickets[other].aisle
      is_prior =
        other < id or (not has_begun and @place(other) < @place(id) and @has_room(aisle, @visits()))
      is_prior and aisles.has(aisle) and not @is_true("sealed:{aisle}")
    })
    .min_by(other => @place(other))
}

// Of the older SECUREs, the first in line that this one would leave with no room.
pub fn Model.older_in_need_of_room(self, id: Int) -> Int? {
  @securing.keys()
    .filter(older => {
      room = @unsealed_outside(@securing[older].aisles)
      older < id and not room.is_empty() and room.all(at => @securing[id].aisles.has(at))
    })
    .min_by(older => @place(older))
}

// Why a SECURE has to wait. It has no reason to if the list is empty.
pub fn Model.reasons_to_wait(self, id: Int) -> List<Text> {
  aisles = @securing[id].aisles
  obstacles = @obstacles(aisles)
  if not obstacles.is_empty() { return obstacles }
  if @unsealed_outside(aisles).is_empty() { return ["no_room"] }
  if @prior_visit(id) is some(visit) { return ["behind:{visit}"] }
  is_busy = @opening is not none or (@closing is some(closing) and closing.aisles != aisles)
  if is_busy and (aisles.any(at => @gaps[at] > 0) or server.would_stop_motors(aisles)) {
    return ["motors"]
  }

  if @older_in_need_of_room(id) is some(older) { return ["behind:{older}"] }
  []
}

// ## Commands

// Why the command has to be refused, or none if it has to be accepted.
pub fn Model.refusal(self, client: Int, verb: Str, argument: Str) -> Text? {
  match verb {
    "SEAL" | "UNSEAL" | "SECURE" if section(argument).has(@gaps.size) => "no_aisle"
    "SECURE" if @unsealed_outside(section(argument)).is_empty() => "no_room"
    "OPEN" | "SECURE" if @ids().count(id => @client_of(id) == client) >= 20 => "too_many"
    "DONE" | "HURRY" if @client_of(number(argument)) != client => "no_request"
    "ENTER" | "LEAVE" | "DROP" if @gaps[number(argument)] == 0 => "closed"
    "PICKUP" if not @is_true("box:{argument}") => "no_box"
    "LOCK" | "BREAK" if argument == "0" => "no_carriage"
    "SEAL" if section(argument).any(at => @gaps[at] > 0) => "not_closed"
    "SEAL" if section(argument).any(at => @is_true("uncertain:{at}")) => "occupied"
    else => none
  }
}

// Notes what a command means, now that it has been accepted.
pub fn Model.note(edit self, client: Int, verb: Str, argument: Str, reply: Str) {
  match verb {
    "OPEN" => {
      aisle = number(argument[..argument.size - 1]) - if argument.ends_with("L") { 1 } else { 0 }
      expect not @ids().has(number(reply[3..]))
      @tickets[number(reply[3..])] = Ticket { client, aisle }
    }
    "SECURE" => {
      expect not @ids().has(number(reply[3..]))
      @securing[number(reply[3..])] = Securing { client, aisles: section(argument) }
    }
    "DONE" => {
      _ = @tickets.swap_remove(number(argument))
      _ = @securing.swap_remove(number(argument))
    }
    "HURRY" => _ = @urgent.add(number(argument))
    "ENTER" => @facts.increment("occupied:{argument}")
    "LEAVE" if @is_true("occupied:{argument}") => @facts["occupied:{argument}"] -= 1
    "LEAVE" | "GLITCH" => @facts["uncertain:{argument}"] = 1
    "INSPECT" => @facts["uncertain:{argument}"] = 0
    "DROP" => @facts.increment("box:{argument}")
    "PICKUP" => @facts["box:{argument}"] -= 1
    "LOCK" | "UNLOCK" => @facts["locked:{argument}"] = if verb == "LOCK" { 1 } else { 0 }
    "BREAK" | "REPAIR" => @facts["broken:{argument}"] = if verb == "BREAK" { 1 } else { 0 }
    "SEAL" | "UNSEAL" => for at in section(argument) {
      @facts["sealed:{at}"] = if verb == "SEAL" { 1 } else { 0 }
    }
    else => {}
  }
}

// The aisles that "2" or "2 4" names.
fn section(argument: Str) -> List<Int> {
  ends = argument.words().map(number)
  List.filled_by(ends[ends.size - 1] - ends[0] + 1, at => ends[0] + at)
}

pub fn number(word: Str) -> Int { word.to_int() else panic("not a number: {word}") }

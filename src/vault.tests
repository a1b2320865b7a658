// These tests call the Vault directly. They're grouped by rule, under the headings that begin `##`.
const ann = ClientId(1)
const bob = ClientId(2)
const cy = ClientId(3)

// Asks for the face on the left of this aisle or, since aisle 0 has none, for 1L.
fn Vault.ask(edit self, client: ClientId, aisle: Int) -> RequestId {
  @open(client, Face { carriage: max(aisle, 1), side: if aisle == 0 { :left } else { :right } })
}

fn Vault.ask_urgently(edit self, client: ClientId, aisle: Int) -> RequestId {
  id = @ask(client, aisle)
  @hurry(client, id)
  id
}

fn Vault.ask_to_secure(edit self, client: ClientId, first: Int, last: Int) -> RequestId {
  @secure(client, Section(first, last))
}

fn Vault.run(edit self, ticks: Int = 100) {
  for _ in 0..ticks { @tick() }
}

fn Vault.news_ids(self) -> List<RequestId> { @unannounced.map(request => request.id) }

fn Vault.ready_ids(self) -> List<RequestId> { @ready.map(request => request.id) }

// ## Opening an aisle, and sharing it

test "both faces of an aisle share it, until the last request ends" {
  var vault = Vault(Rail(4, 1))
  first = vault.ask(ann, 2)
  second = vault.open(bob, Face { carriage: 3, side: :left })
  third = vault.ask(bob, 1)
  expect vault.verdicts() == [:opening, :opening, :motors_busy]
  vault.run()
  expect vault.ready_ids() == [first, second] and vault.verdicts() == [:blocked]

  vault.finish(ann, first)
  vault.run()
  expect vault.rail.gaps() == [0, 0, 900, 0, 0]
  vault.disconnect(cy)
  vault.finish(bob, second)
  vault.run()
  expect vault.ready_ids() == [third] and vault.rail.gaps() == [0, 900, 0, 0, 0]
}

test "all who were waiting for an aisle get it when it opens" {
  var vault = Vault(Rail(4, 1))
  first = vault.ask(ann, 2)
  _ = vault.ask(bob, 1)
  third = vault.ask(cy, 2)
  vault.run()
  expect vault.ready_ids() == [first, third]
}

test "an ordinary request shares the aisle that's opened for an urgent one" {
  var vault = Vault(Rail(4, 1))
  _ = vault.ask(ann, 1)
  ordinary = vault.ask(ann, 2)
  urgent = vault.ask_urgently(bob, 2)
  vault.run()
  expect vault.ready_ids() == [urgent, ordinary]
}

test "an open aisle that the motors are leaving alone is served at once, though it's nearer" {
  var vault = Vault(Rail(8, 2))
  vault.record(:aisle(0, :enter))
  _ = vault.ask(ann, 1)
  vault.tick()
  vault.record(:aisle(0, :leave))
  id = vault.ask(bob, 0)
  expect vault.verdicts() == [:opening] and vault.ready_ids() == [id]
}

// ## A plan is made afresh until its first motor starts

test "a shorter way that clears before any motor has started is taken" {
  var vault = Vault(Rail(8, 2))
  vault.record(:aisle(0, :enter))
  id = vault.ask(ann, 1)
  vault.record(:aisle(0, :leave))
  vault.run()
  expect vault.ready_ids() == [id] and vault.rail.gaps() == [0, 900, 0, 0, 0, 0, 0, 0, 900]
}

test "when two holds end within a tick, the floor comes from the nearer one" {
  var vault = Vault(Rail(8, 2))
  far = vault.ask(ann, 8)
  near = vault.ask(ann, 0)
  id = vault.ask(bob, 1)
  vault.finish(ann, far)
  if each(false, true) { vault.finish(ann, near) } else { vault.disconnect(ann) }
  vault.run()
  expect vault.ready_ids() == [id] and vault.rail.gaps() == [0, 900, 0, 0, 0, 0, 0, 0, 900]
}

test "once a motor has started, an opening keeps to its plan though a shorter way clears" {
  var vault = Vault(Rail(4, 2))
  vault.record(:aisle(0, :enter))
  id = vault.ask(ann, 1)
  vault.tick()
  vault.record(:aisle(0, :leave))
  vault.run()
  expect vault.ready_ids() == [id] and vault.rail.gaps() == [900, 900, 0, 0, 0]
}

test "shutting is planned afresh until its first motor starts, and then keeps to its plan" {
  var vault = Vault(Rail(4, 1))
  _ = vault.ask(ann, 2)
  vault.run()
  vault.disconnect(ann)
  vault.record(:carriage(2, :lock))
  id = vault.ask_to_secure(ann, 2, 3)
  ticks = each(0, 1)
  vault.run(ticks)
  vault.record(:carriage(2, :unlock))
  vault.run()
  expect vault.news_ids() == [id] and vault.rail.gap(if ticks == 0 { 1 } else { 4 }) == 900
}

test "an older request that becomes possible goes first, unless a motor has started" {
  var vault = Vault(Rail(4, 1))
  vault.record(:seal(Section(1, 1)))
  older = vault.ask(ann, 1)
  newer = vault.ask(bob, 3)
  ticks = each(0, 1)
  vault.run(ticks)
  vault.record(:unseal(Section(1, 1)))
  vault.run()
  expect vault.ready_ids() == [if ticks == 0 { older } else { newer }]
}

test "a canceled request whose motors haven't started doesn't pass its turn to a later one" {
  var vault = Vault(Rail(5, 2))
  first = vault.ask(ann, 2)
  second = vault.ask(bob, 0)
  third = vault.ask(cy, 2)
  vault.finish(ann, first)
  vault.run()
  expect vault.ready_ids() == [second, third] and vault.rail.gaps() == [900, 0, 900, 0, 0, 0]
}

// ## The motors stop for an obstacle, or if nobody wants their work

test "when someone steps into a closing aisle, the rest of the floor comes from the other side" {
  var vault = Vault(Rail(4, 2))
  id = vault.ask(ann, 1)
  vault.run(6)
  vault.record(:aisle(0, :enter))
  vault.run()
  expect vault.ready_ids() == [id] and vault.rail.gaps() == [600, 900, 0, 0, 300]
}

test "a breakdown stops the motors, and a repair starts them again" {
  var vault = Vault(Rail(3, 1))
  id = vault.ask(ann, 1)
  vault.run(4)
  vault.record(:carriage(2, :break_down))
  vault.run()
  expect vault.job is none and vault.rail.gaps() == [0, 150, 50, 700]
  vault.record(:carriage(2, :repair))
  vault.run()
  expect vault.ready_ids() == [id] and vault.rail.gaps() == [0, 900, 0, 0]
}

test "a seal that's set just before the motors reach it is respected" {
  var vault = Vault(Rail(3, 1))
  id = vault.ask(ann, 1)
  vault.record(:seal(Section(2, 2)))
  vault.run()
  expect vault.ready_ids() == [id]
}

test "the motors stop when nobody wants the aisle any more" {
  var vault = Vault(Rail(2, 1))
  _ = vault.ask(ann, 1)
  vault.run(2)
  vault.disconnect(ann)
  vault.run()
  expect vault.job is none and vault.rail.gaps() == [0, 100, 800]
}

// ## Ending a request, and the limits

test "only its own client can end a request, and only once" {
  var vault = Vault(Rail(2, 1))
  id = vault.ask(ann, 2)
  expect vault.finish(bob, id) fails :no_request
  vault.finish(ann, id)
  expect vault.finish(ann, id) fails :no_request
}

test "a SECURED that hasn't been told yet survives a DONE, but not its connection" {
  var vault = Vault(Rail(4, 1))
  id = vault.ask_to_secure(ann, 1, 1)
  expect vault.finish(ann, id) fails :no_request
  expect vault.news_ids() == [id]
  vault.disconnect(ann)
  expect vault.news_ids() == [] and vault.rail.aisles[1].is_sealed
}

test "a client may have 20 requests, and the vault 500" {
  var vault = Vault(Rail(2, 1))
  for client in 1..=25 {
    for _ in 0..20 { _ = vault.ask(ClientId(client), 2) }

    expect vault.ask(ClientId(client), 2) fails :too_many
  }

  expect vault.ask(ClientId(26), 2) fails :too_many
  vault.disconnect(ann)
  expect vault.ask(ClientId(26), 2) == RequestId(501)
}

test "SECURE and OPEN share the limits" {
  var vault = Vault(Rail(2, 1))
  for _ in 0..10 {
    _ = vault.ask(ann, 2)
    _ = vault.ask_to_secure(ann, 2, 2)
  }

  expect vault.ask(ann, 2) fails :too_many
  expect vault.ask_to_secure(ann, 0, 0) fails :too_many
}

// ## Nobody takes an aisle that a request ahead of it needs closed

test "an open aisle is served at once, unless the motors are about to close it" {
  var vault = Vault(Rail(8, 2))
  first = vault.ask(ann, 7)
  _ = vault.ask(ann, 8)
  at_wall = vault.ask(bob, 0)
  expect vault.ready_ids() == [at_wall] and vault.verdicts() == [:opening, :behind(first)]
}

test "newcomers can't keep an aisle open while an older request waits for its floor" {
  var vault = Vault(Rail(4, 1))
  holder = vault.ask(ann, 4)
  older = vault.ask(bob, 1)
  vault.record(:aisle(4, :enter))
  vault.finish(ann, holder)
  _ = vault.ask(ann, 4)
  expect vault.verdicts() == [:blocked, :behind(older)]
  vault.record(:aisle(4, :leave))
  vault.run()
  expect vault.ready_ids() == [older]
}

test "a blocked request reserves the held aisles on both sides of it" {
  var vault = Vault(Rail(4, 2))
  _ = vault.ask(ann, 0)
  _ = vault.ask(ann, 4)
  older = vault.ask(bob, 1)
  _ = vault.ask(cy, 4)
  _ = vault.ask(cy, 0)
  expect vault.verdicts() == [:blocked, :behind(older), :behind(older)]
}

test "a blocked request doesn't reserve an aisle beyond the floor that it needs, or beyond a lock" {
  var vault = Vault(Rail(4, 2))
  _ = vault.ask(ann, 2)
  vault.run()
  _ = vault.ask(ann, 4)
  wanted = each(1, 3)
  if wanted == 3 { vault.record(:carriage(4, :lock)) }
  _ = vault.ask(bob, wanted)
  id = vault.ask(cy, 4)
  expect vault.ready_ids().has(id) and vault.verdicts() == [:blocked]
}

test "a blocked urgent request reserves its floor, unless it's waiting for a repair" {
  var vault = Vault(Rail(4, 1))
  vault.record(:aisle(4, :enter))
  urgent = vault.ask_urgently(ann, 1)
  visit = vault.ask(bob, 4)
  expect vault.verdicts() == [:blocked, :behind(urgent)]
  vault.record(:carriage(3, :break_down))
  expect vault.ready_ids() == [visit]
}

test "a request that can't be served doesn't hold up the others" {
  var vault = Vault(Rail(4, 1))
  vault.record(:seal(Section(1, 1)))
  _ = vault.ask(ann, 1)
  id = vault.ask(bob, 3)
  vault.run()
  expect vault.ready_ids() == [id] and vault.verdicts() == [:blocked]
}

test "a request that waits for a repair, a box or an inspection reserves nothing" {
  var vault = Vault(Rail(4, 1))
  vault.record(each(:carriage(3, :break_down), :aisle(4, :drop), :aisle(4, :glitch)))
  _ = vault.ask(ann, 1)
  id = vault.ask(bob, 4)
  expect vault.ready_ids() == [id]
}

test "a SECURE that waits for a repair, a box, an inspection or room keeps no visitor out" {
  var vault = Vault(Rail(4, 1))
  vault.record(:aisle(4, :enter))
  _ = vault.ask_to_secure(ann, 3, 4)
  vault.record(
    each(:carriage(3, :break_down), :aisle(4, :drop), :aisle(3, :glitch), :seal(Section(0, 2)))
  )
  id = vault.ask(bob, 4)
  expect vault.ready_ids() == [id]
}

// ## Nobody takes an open aisle from a request that waits for the motors

test "when one change frees them all, none overtakes a request that's left waiting for the motors" {
  var vault = Vault(Rail(8, 2))
  vault.record(:aisle(8, :enter))
  secure = vault.ask_to_secure(ann, 1, 8)
  first = vault.ask(bob, 2)
  is_shared = each(false, true)
  second = vault.ask(bob, if is_shared { 2 } else { 3 })
  last = vault.ask(cy, 8)
  vault.finish(ann, secure)
  expect vault.verdicts()
    == if is_shared { [:opening, :opening] } else { [:opening, :motors_busy, :behind(second)] }
  vault.record(:aisle(8, :leave))
  vault.run()
  expect vault.ready_ids() == if is_shared { [last, first, second] } else { [first, second] }
}

test "a request that's hurried past one that waits for the motors is served at once" {
  var vault = Vault(Rail(8, 2))
  _ = vault.ask(ann, 2)
  _ = vault.ask(ann, 3)
  id = vault.ask_urgently(bob, 8)
  expect vault.ready_ids() == [id]
}

test "a SECURE that waits for the motors keeps nobody from an aisle outside its section" {
  var vault = Vault(Rail(8, 2))
  _ = vault.ask(ann, 2)
  _ = vault.ask_to_secure(ann, 0, 0)
  id = vault.ask(bob, 8)
  expect vault.ready_ids() == [id] and vault.verdicts() == [:opening, :motors_busy]
}

// ## A holder may ask again, but not forever

test "the client that holds an aisle may ask for it again, and lets nobody else in by that" {
  var vault = Vault(Rail(4, 1))
  first = vault.ask(ann, 4)
  older = vault.ask(bob, 1)
  _ = vault.ask(cy, 4)
  again = vault.ask(ann, 4)
  expect vault.ready_ids() == [first, again] and vault.verdicts() == [:blocked, :behind(older)]
}

test "a client that got its aisle after an older request began to wait may still ask again" {
  var vault = Vault(Rail(4, 1))
  _ = vault.ask(cy, 2)
  _ = vault.ask(bob, 1)
  first = vault.ask(ann, 2)
  vault.run()
  vault.disconnect(cy)
  again = vault.open(ann, Face { carriage: 3, side: :left })
  expect vault.ready_ids() == [first, again]
}

test "a repeat lets its client ask again only if it's older than the request that waits" {
  var vault = Vault(Rail(4, 1))
  first = vault.ask(ann, 4)
  early = vault.ask(ann, 4)
  vault.finish(ann, first)
  older = vault.ask(bob, 1)
  late = vault.ask(ann, 4)
  expect vault.ready_ids() == [early, late]

  vault.finish(ann, early)
  _ = vault.ask(ann, 4)
  expect vault.ready_ids() == [late] and vault.verdicts() == [:blocked, :behind(older)]
}

test "a holder may ask again ahead of a SECURE, but can't keep that up" {
  var vault = Vault(Rail(4, 1))
  first = vault.ask(ann, 4)
  id = vault.ask_to_secure(bob, 4, 4)
  again = vault.ask(ann, 4)
  vault.finish(ann, first)
  _ = vault.ask(ann, 4)
  expect vault.ready_ids() == [again] and vault.verdicts() == [:blocked, :behind(id)]
  vault.finish(ann, again)
  vault.run()
  expect vault.news_ids() == [id]
}

test "an urgent request at the front doesn't let a holder's repeats past an older request" {
  var vault = Vault(Rail(4, 1))
  first = vault.ask(ann, 4)
  older = vault.ask(bob, 1)
  repeat = vault.ask(ann, 4)
  vault.finish(ann, first)
  _ = vault.ask_urgently(bob, 2)
  further = vault.ask(ann, 4)
  expect vault.verdicts() == [:blocked, :blocked, :behind(older)]
  vault.hurry(ann, further)
  expect vault.ready_ids() == [repeat, further]
}

test "a holder may ask again while another request waits for the motors, but can't keep that up" {
  var vault = Vault(Rail(8, 2))
  first = vault.ask(ann, 8)
  _ = vault.ask(bob, 2)
  older = vault.ask(bob, 3)
  again = vault.ask(ann, 8)
  vault.finish(ann, first)
  _ = vault.ask(ann, 8)
  _ = vault.ask(cy, 8)
  expect vault.ready_ids() == [again]
  expect vault.verdicts() == [:opening, :motors_busy, :behind(older), :behind(older)]
}

// ## Shutting and sealing a section

test "a section that an opening shuts is sealed in that tick" {
  var vault = Vault(Rail(4, 1))
  _ = vault.ask(ann, 1)
  secured = vault.ask_to_secure(bob, 4, 4)
  vault.run(17)
  expect vault.verdicts() == [:opening, :motors_busy]
  vault.tick()
  expect vault.news_ids() == [secured] and vault.verdicts() == [:opening]
}

test "two requests for one section share the motors, and either may cancel" {
  var vault = Vault(Rail(4, 1))
  first = vault.ask_to_secure(ann, 4, 4)
  second = vault.ask_to_secure(bob, 4, 4)
  expect vault.verdicts() == [:closing, :closing]
  vault.run(5)
  cancels = each(false, true)
  if cancels { vault.finish(ann, first) }
  vault.run(13)
  expect vault.news_ids() == if cancels { [second] } else { [first, second] }
}

// ## A SECURE waits for an older visitor

test "a SECURE waits for an older request that needs a repair, but not for one that's sealed out" {
  var vault = Vault(Rail(4, 1))
  vault.record(:carriage(4, :break_down))
  older = vault.ask(ann, 1)
  id = vault.ask_to_secure(bob, 1, 2)
  expect vault.verdicts() == [:blocked, :behind(older)]
  vault.record(:seal(Section(1, 1)))
  expect vault.news_ids() == [id]
}

test "shutting stops if an aisle of the section is unsealed for an older request" {
  var vault = Vault(Rail(4, 1))
  vault.record(:seal(Section(3, 3)))
  older = vault.ask(ann, 3)
  id = vault.ask_to_secure(bob, 3, 4)
  vault.run(5)
  vault.record(:unseal(Section(3, 3)))
  expect vault.verdicts() == [:opening, :behind(older)]
  vault.run()
  expect vault.news_ids() == [older]
  vault.finish(ann, older)
  vault.run()
  expect vault.news_ids() == [id]
}

// ## A SECURE leaves room for an older one

test "a later SECURE doesn't seal the last aisle that could take an older one's floor" {
  var vault = Vault(Rail(4, 1))
  vault.record(:aisle(4, :drop))
  older = vault.ask_to_secure(ann, 4, 4)
  harmless = vault.ask_to_secure(bob, 0, 1)
  _ = vault.ask_to_secure(bob, 2, 3)
  expect vault.news_ids() == [harmless] and vault.verdicts() == [:blocked, :behind(older)]
  vault.record(:aisle(4, :pickup))
  vault.run()
  expect vault.news_ids() == [harmless, older] and vault.verdicts() == [:no_room]
}

test "two later SECUREs that become possible together leave an older one some room" {
  var vault = Vault(Rail(4, 1))
  vault.record(:aisle(4, :drop))
  vault.record(:aisle(2, :glitch))
  older = vault.ask_to_secure(ann, 4, 4)
  first = vault.ask_to_secure(bob, 0, 2)
  _ = vault.ask_to_secure(bob, 2, 3)
  vault.record(:aisle(2, :inspect))
  expect vault.news_ids() == [first] and vault.verdicts() == [:blocked, :behind(older)]
}

test "a SECURE that already has no room holds up no other" {
  var vault = Vault(Rail(4, 1))
  vault.record(:aisle(4, :drop))
  _ = vault.ask_to_secure(ann, 2, 4)
  vault.record(:seal(Section(0, 1)))
  id = vault.ask_to_secure(bob, 2, 3)
  expect vault.news_ids() == [id]
}

test "an urgent SECURE doesn't seal the last aisle that could take an older one's floor" {
  var vault = Vault(Rail(4, 1))
  vault.record(:aisle(4, :drop))
  older = vault.ask_to_secure(ann, 4, 4)
  vault.hurry(bob, vault.ask_to_secure(bob, 0, 3))
  expect vault.verdicts() == [:behind(older), :blocked]
  vault.record(:aisle(4, :pickup))
  vault.run()
  expect vault.news_ids() == [older]
}

// ## A SECURE waits for a hurried visitor, until the motors are committed

test "an ordinary SECURE doesn't seal out an urgent request, though its section is shut" {
  var vault = Vault(Rail(4, 1))
  vault.record(:aisle(2, :glitch))
  secure = vault.ask_to_secure(ann, 1, 2)
  urgent = vault.ask_urgently(bob, 1)
  vault.record(:aisle(2, :inspect))
  expect vault.verdicts() == [:opening, :behind(urgent)]
  vault.run()
  vault.finish(bob, urgent)
  vault.run()
  expect vault.news_ids() == [secure]
}

test "a shutting whose first motor hasn't started gives way to an urgent visit to its section" {
  var vault = Vault(Rail(4, 1))
  _ = vault.ask_to_secure(ann, 3, 4)
  urgent = vault.ask_urgently(bob, each(3, 4))
  vault.run()
  expect vault.news_ids() == [urgent]
}

test "an ordinary SECURE stays behind an urgent visitor while a shutting is only planned" {
  var vault = Vault(Rail(4, 1))
  _ = vault.ask_to_secure(ann, 4, 4)
  secure = vault.ask_to_secure(bob, 4, 4)
  vault.hurry(bob, secure)
  urgent = vault.ask_urgently(bob, 4)
  expect vault.verdicts() == [:closing, :behind(secure), :behind(urgent)]
}

test "a shutting that has started is finished and sealed, even if an urgent request wants in" {
  var vault = Vault(Rail(4, 1))
  secure = vault.ask_to_secure(ann, 3, 4)
  vault.tick()
  aisle = each(1, 3, 4)
  _ = vault.ask_urgently(bob, aisle)
  vault.record(:aisle(0, :inspect))
  expect vault.verdicts() == [:motors_busy, :closing]
  vault.run(18)
  expect vault.news_ids() == [secure]
  expect vault.verdicts() == [if aisle == 1 { :opening } else { :blocked }]
}

// ## A SECURE's seal doesn't stop motors that have started

test "an opening carries along a section that's sealed before it starts, and a later one waits" {
  var vault = Vault(Rail(8, 1))
  opened = vault.ask(ann, 1)
  ticks = each(0, 2)
  vault.run(ticks)
  secured = vault.ask_to_secure(bob, 3, 4)
  expect vault.news_ids() == if ticks == 0 { [secured] } else { [] }
  expect vault.verdicts() == if ticks == 0 { [:opening] } else { [:opening, :motors_busy] }
  vault.run()
  expect vault.ready_ids() == [opened] and vault.news_ids() == [secured, opened]
}

test "an urgent SECURE waits for a started opening, but only until its carriages have stopped" {
  var vault = Vault(Rail(8, 1))
  _ = vault.ask(ann, 2)
  vault.tick()
  secure = vault.ask_to_secure(bob, 4, 4)
  vault.hurry(bob, secure)
  expect vault.verdicts() == [:motors_busy, :opening]
  vault.run(20)
  expect vault.news_ids() == []
  vault.tick()
  expect vault.news_ids() == [secure] and vault.verdicts() == [:opening]
}

test "an older SECURE doesn't seal the aisle that the motors have started to open" {
  var vault = Vault(Rail(8, 1))
  vault.record(:aisle(1, :glitch))
  secure = vault.ask_to_secure(ann, 1, 2)
  visit = vault.ask(bob, 2)
  vault.tick()
  vault.record(:aisle(1, :inspect))
  expect vault.verdicts() == [:motors_busy, :opening]
  vault.run()
  vault.finish(bob, visit)
  vault.run()
  expect vault.news_ids() == [secure]
}

test "a SECURE waits for a started shutting that would part its carriages" {
  var vault = Vault(Rail(8, 1))
  first = vault.ask_to_secure(ann, 5, 8)
  vault.tick()
  second = vault.ask_to_secure(bob, each(4, 6), 6)
  expect vault.verdicts() == [:closing, :motors_busy]
  vault.run()
  expect vault.news_ids().sorted_by(id => Int(id)) == [first, second]
}

test "a section that's rolling as one is sealed at once, and a SEAL still stops the motors" {
  var vault = Vault(Rail(8, 1))
  vault.record(:seal(Section(4, 4)))
  _ = vault.ask(ann, 2)
  vault.tick()
  vault.record(:unseal(Section(4, 4)))
  secure = vault.ask_to_secure(bob, 4, 4)
  expect vault.news_ids() == [secure] and vault.motor(8) == :right
  vault.record(:seal(Section(5, 5)))
  expect vault.motor(8) is none
}

// ## An urgent SECURE gives way

test "an urgent SECURE doesn't hold up a request that its older visitor is waiting for" {
  var vault = Vault(Rail(4, 1))
  vault.record(:carriage(4, :lock))
  older = vault.ask(ann, 3)
  secure = vault.ask_to_secure(bob, 2, 3)
  vault.hurry(bob, secure)
  urgent = vault.ask_urgently(ann, 2)
  vault.record(:carriage(4, :unlock))
  expect vault.verdicts() == [:behind(older), :opening, :behind(urgent)]
}

test "two urgent SECUREs, an urgent visit and an older one don't wait for each other in a circle" {
  var vault = Vault(Rail(4, 1))
  vault.record(:carriage(4, :lock))
  older = vault.ask(ann, 3)
  secure = vault.ask_to_secure(bob, 3, 4)
  vault.hurry(bob, secure)
  vault.hurry(bob, vault.ask_to_secure(bob, 0, 2))
  urgent = vault.ask_urgently(ann, 2)
  vault.record(:carriage(4, :unlock))
  expect vault.verdicts() == [:behind(older), :behind(secure), :opening, :behind(urgent)]
}

test "an urgent SECURE that waits for a locked-out visitor doesn't keep older requests waiting" {
  var vault = Vault(Rail(8, 2))
  for number in [4, 5] { vault.record(:carriage(number, :lock)) }

  vault.record(:aisle(7, :glitch))
  older = if each(false, true) { vault.ask(ann, 6) } else { vault.ask_to_secure(ann, 5, 7) }
  locked_out = vault.ask_urgently(bob, 4)
  vault.hurry(bob, vault.ask_to_secure(bob, 4, 5))
  urgent = vault.ask_urgently(bob, 5)
  vault.record(:aisle(7, :inspect))
  vault.run()
  expect vault.news_ids() == [urgent]
  vault.finish(bob, urgent)
  vault.run()
  expect vault.news_ids() == [older] and vault.waiting[0].id == locked_out
}

test "an urgent SECURE lets an urgent visitor past only if it's stuck and someone has been passed" {
  var vault = Vault(Rail(8, 2))
  first = vault.ask(ann, 5)
  vault.run()
  vault.record(:seal(Section(7, 7)))
  for number in [4, 5] { vault.record(:carriage(number, :lock)) }

  (is_passed, is_held) = (each(false, true), each(false, true))
  if is_passed { _ = vault.ask(ann, 7) }
  if not is_held { vault.finish(ann, first) }
  _ = vault.ask_urgently(bob, 4)
  vault.hurry(bob, vault.ask_to_secure(bob, 4, 5))
  urgent = vault.ask_urgently(bob, 5)
  expect vault.ready_ids().has(urgent) == (is_passed and not is_held)
}

// ## A request becomes overdue

test "a stream of urgent requests can't keep an OPEN or a SECURE waiting forever" {
  var vault = Vault(Rail(4, 1))
  var held = vault.ask(cy, 4)
  older = if each(false, true) { vault.ask_to_secure(bob, 4, 4) } else { vault.ask(bob, 1) }
  for count in 1..=500 {
    next = vault.ask_urgently(ClientId(3 + count), 4)
    expect vault.verdicts() == if count < 500 { [:blocked] } else { [:blocked, :behind(older)] }
    vault.finish(ClientId(2 + count), held)
    held = next
  }

  vault.run()
  expect vault.news_ids() == [older]
}

test "hurrying a request that's ready or urgent changes nothing, and makes nobody overdue" {
  var vault = Vault(Rail(4, 1))
  vault.record(:carriage(4, :lock))
  _ = vault.ask(ann, 1)
  id = vault.ask_urgently(bob, each(2, 4))
  before = vault
  vault.hurry(bob, id)
  expect vault == before
}

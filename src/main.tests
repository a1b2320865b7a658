// These tests run the real main on a simulated network and clock. They're grouped by rule, under
// the headings that begin `##`.
import random
import tasks
import server/scenarios { checkpoint, close, send_sigterm, wait, write_bytes }

with scenarios

fn with_server(flags: List<Text>, scenario: fn()) {
  scenarios.run(main, settings: flags + ["--port", "8090", "--manual-clock"], scenario)
}

fn with_running_clock(scenario: fn()) {
  scenarios.run(main, settings: ["--port", "8090"], scenario)
}

// Sends a line on the named connection, which stays open, and returns the lines that come back.
fn send(connection: Str, line: Str) -> Text {
  write_bytes(connection, "{line}\n", 1s).bytes().utf8_lossy().trim_end()
}

// Returns what the server sends by itself in that time.
fn receive(connection: Str, patience: Duration) -> Text {
  write_bytes(connection, "", patience).bytes().utf8_lossy().trim_end()
}

// Sends commands that each have to be accepted.
fn play(commands: [Str]) {
  for command in commands { expect (command, send("player", command)) == (command, "OK") }
}

// Opens aisle 4 and gives it up. With room for two, the gaps are then 0 0 0 0 900 0 0 0 900.
fn leave_aisle_4_open() {
  expect send("ann", "OPEN 4R\nTICK 60\nDONE 1") == "OK 1\nOK\nREADY 1 4R\nOK"
}

fn sealed_aisles() -> List<Int> {
  status = send("player", "STATUS")
  status.lines()
    .filter(line => line.contains(" sealed"))
    .filter_map(line => line.words().get(1)?.to_int())
}

// ## The flags and the status

test "the flags set the size of the vault" {
  with_server(["--carriages", "3", "--aisles", "1"], () => {
    expect send("ann", "GAPS") == "OK 0 0 0 900"
  })
}

test "the status shows people, boxes, doubts, locks and breakdowns until they're gone" {
  with_server(["--carriages", "3"], () => {
    play(["ENTER 0", "ENTER 0", "DROP 3", "GLITCH 1", "LOCK 1", "BREAK 1", "BREAK 3"])
    expect send("ann", "STATUS") == """
      OK 6
      aisle 0 gap=900 people=2
      carriage 1 locked broken
      aisle 1 gap=0 uncertain
      aisle 2 gap=0
      carriage 3 broken
      aisle 3 gap=900 boxes=1
      """

    play(["LEAVE 0", "LEAVE 0", "PICKUP 3", "INSPECT 1", "UNLOCK 1", "REPAIR 1", "REPAIR 3"])
    expect send("ann", "STATUS")
      == "OK 4\naisle 0 gap=900\naisle 1 gap=0\naisle 2 gap=0\naisle 3 gap=900"
  })
}

test "the status shows which aisles are sealed" {
  with_server(["--carriages", "3", "--aisles", "1"], () => {
    play(["SEAL 0 2", "UNSEAL 1"])
    expect send("ann", "STATUS")
      == "OK 4\naisle 0 gap=0 sealed\naisle 1 gap=0\naisle 2 gap=0 sealed\naisle 3 gap=900"
  })
}

// ## Opening an aisle, and holding it

test "a face is asked for, opened, held and given up" {
  with_server(["--carriages", "3", "--aisles", "1"], () => {
    expect send("ann", "OPEN 2L") == "OK 1"
    expect send("bob", "OPEN 1L") == "OK 2"
    play(["TICK 2"])
    expect send("bob", "STATUS") == """
      OK 8
      aisle 0 gap=0
      aisle 1 gap=50
      carriage 2 motor=right
      aisle 2 gap=50
      carriage 3 motor=right
      aisle 3 gap=800
      request 1 2L opening
      request 2 1L waiting motors
      """

    play(["TICK 100"])
    expect receive("ann", 1s) == "READY 1 2L"
    expect receive("bob", 1s) == ""
    expect send("bob", "REQUESTS") == "OK 2\nrequest 1 2L ready\nrequest 2 1L waiting held:1"
    expect send("bob", "DONE 1\nOPEN 4L\nOPEN 0R")
      == "ERR no_request\nERR no_carriage\nERR no_carriage"
    expect send("ann", "DONE 1\nTICK 100\nGAPS") == "OK\nOK\nOK 900 0 0 0"
    expect receive("bob", 1s) == "READY 2 1L"
  })
}

test "of the clients that ask at once for the only aisle, just the first gets it" {
  with_server(["--aisles", "1"], () => {
    replies = simulate(only: [], () => tasks.map_index(3, i => send("client-{i}", "OPEN {i + 1}R")))
    expect replies.sorted() == ["OK 1", "OK 2", "OK 3"]
    play(["TICK 200"])
    first = replies.find("OK 1") else panic("it's in the list")
    ready = send("player", "REQUESTS").lines().filter(line => line.ends_with("ready"))
    expect ready == ["request 1 {first + 1}R ready"]
  })
}

test "a held aisle never narrows, however wide it is" {
  with_server([], () => {
    expect send("ann", "SECURE 0 7\nTICK 60\nUNSEAL 0 7\nOPEN 8R")
      == "OK 1\nOK\nSECURED 1\nOK\nOK 2\nREADY 2 8R"
    expect send("bob", "OPEN 2R\nTICK 60\nREQUESTS\nGAPS") == """
      OK 3
      OK
      OK 2
      request 2 8R ready
      request 3 2R waiting held:8
      OK 0 0 0 0 0 0 0 0 1800
      """

    expect send("ann", "DONE 2\nTICK 60\nGAPS") == "OK\nOK\nOK 0 0 900 0 0 0 0 0 900"
    expect receive("bob", 1s) == "READY 3 2R"
  })
}

// ## Nobody takes an aisle that a request ahead of it needs closed

test "a request that has to let an older one go first says which" {
  with_server(["--aisles", "1"], () => {
    expect send("ann", "OPEN 8R\nOPEN 2R") == "OK 1\nREADY 1 8R\nOK 2"
    expect send("bob", "OPEN 8R\nREQUESTS") == """
      OK 3
      OK 3
      request 1 8R ready
      request 2 2R waiting held:8
      request 3 8R waiting behind:2
      """
  })
}

test "a client can't keep an aisle from an older request by asking again before each DONE" {
  with_server(["--aisles", "1"], () => {
    expect send("ann", "OPEN 8R") == "OK 1\nREADY 1 8R"
    expect send("bob", "OPEN 2R") == "OK 2"
    expect send("ann", "OPEN 8R\nDONE 1") == "OK 3\nREADY 3 8R\nOK"
    expect send("ann", "OPEN 8R\nREQUESTS") == """
      OK 4
      OK 3
      request 3 8R ready
      request 2 2R waiting held:8
      request 4 8R waiting behind:2
      """

    expect send("ann", "DONE 3\nTICK 100") == "OK\nOK"
    expect receive("bob", 1s) == "READY 2 2R"
    expect send("bob", "DONE 2\nTICK 100") == "OK\nOK"
    expect receive("ann", 1s) == "READY 4 8R"
  })
}

test "a client that keeps one aisle gets a second, though visitors keep asking for the other" {
  with_server([], () => {
    expect send("ann", "OPEN 1L") == "OK 1\nREADY 1 1L"
    expect send("bob", "OPEN 8R") == "OK 2\nREADY 2 8R"
    expect send("ann", "OPEN 2R") == "OK 3"
    expect send("cy", "OPEN 8R") == "OK 4"
    expect send("bob", "DONE 2\nTICK 100") == "OK\nOK"
    expect receive("ann", 1s) == "READY 3 2R"
    expect send("ann", "DONE 3\nTICK 100") == "OK\nOK"
    expect receive("cy", 1s) == "READY 4 8R"
  })
}

test "when a disconnect frees two requests, the later doesn't take the aisle that another needs" {
  with_server([], () => {
    expect send("ann", "OPEN 1L\nOPEN 4R\nENTER 8") == "OK 1\nREADY 1 1L\nOK 2\nOK"
    expect send("bob", "OPEN 1L") == "OK 3"
    expect send("cy", "OPEN 3R") == "OK 4"
    expect send("di", "OPEN 8R") == "OK 5"
    close("ann")
    expect receive("bob", 1s) == "READY 3 1L"
    expect receive("di", 1s) == ""
    expect send("cy", "REQUESTS") == """
      OK 3
      request 3 1L ready
      request 4 3R waiting held:0 occupied:8
      request 5 8R waiting behind:4
      """

    expect send("cy", "LEAVE 8\nTICK 60\nGAPS") == "OK\nOK\nREADY 4 3R\nOK 900 0 0 900 0 0 0 0 0"
  })
}

test "when a DONE frees two requests, the later doesn't take the aisle that another needs" {
  with_server([], () => {
    expect send("ann", "OPEN 2R\nTICK 60\nDONE 1\nENTER 8\nSECURE 2 8")
      == "OK 1\nOK\nREADY 1 2R\nOK\nOK\nOK 2"
    expect send("bob", "OPEN 2R") == "OK 3"
    expect send("cy", "OPEN 3R") == "OK 4"
    if each(false, true) {
      for at, client in ["ann", "bob", "cy"] { expect send(client, "HURRY {at + 2}") == "OK" }
    }

    expect send("di", "OPEN 8R") == "OK 5"
    expect send("ann", "DONE 2") == "OK"
    expect receive("bob", 1s) == "READY 3 2R"
    expect send("di", "REQUESTS") == """
      OK 3
      request 3 2R ready
      request 4 3R waiting held:2 occupied:8
      request 5 8R waiting behind:4
      """

    expect send("cy", "LEAVE 8\nTICK 60\nGAPS") == "OK\nOK\nREADY 4 3R\nOK 0 0 900 900 0 0 0 0 0"
  })
}

test "later requests for a section's faces wait behind the SECURE, and then for its seal" {
  with_server([], () => {
    expect send("ann", "OPEN 8R") == "OK 1\nREADY 1 8R"
    expect send("bob", "SECURE 7 8") == "OK 2"
    expect send("cy", "OPEN 8R\nOPEN 1L\nREQUESTS") == """
      OK 3
      OK 4
      READY 4 1L
      OK 4
      request 1 8R ready
      request 4 1L ready
      request 2 secure:7-8 waiting held:8
      request 3 8R waiting behind:2
      """

    expect send("ann", "DONE 1\nTICK 60") == "OK\nOK"
    expect receive("bob", 1s) == "SECURED 2"
    expect send("cy", "GAPS\nREQUESTS")
      == "OK 900 0 0 0 0 0 900 0 0\nOK 2\nrequest 4 1L ready\nrequest 3 8R waiting sealed:8"
  })
}

// ## Nobody takes an open aisle from a request that waits for the motors

test "a later request doesn't take the last floor from one that's waiting for the motors" {
  with_server([], () => {
    is_urgent = each(false, true)
    expect send("ann", "OPEN 2R") == "OK 1"
    if is_urgent { play(["TICK 1"]) }
    expect send("bob", "OPEN 3R") == "OK 2"
    if is_urgent { expect send("bob", "HURRY 2") == "OK" }
    expect send("cy", "OPEN 8R") == "OK 3"
    expect send("cy", "REQUESTS").lines().sorted() == [
      "OK 3",
      "request 1 2R opening",
      "request 2 3R waiting motors",
      "request 3 8R waiting behind:2",
    ]

    play(["TICK 60"])
    expect receive("ann", 1s) == "READY 1 2R" and receive("bob", 1s) == "READY 2 3R"
    expect send("cy", "GAPS\nREQUESTS") == """
      OK 0 0 900 900 0 0 0 0 0
      OK 3
      request 1 2R ready
      request 2 3R ready
      request 3 8R waiting held:3
      """
  })
}

test "an open aisle is ready at once if nobody is waiting for the motors" {
  with_server([], () => {
    expect send("ann", "OPEN 2R\nTICK 1") == "OK 1\nOK"
    expect send("cy", "OPEN 8R") == "OK 2\nREADY 2 8R"
  })
}

// ## Shutting and sealing a section

test "a sealed aisle is visited, and then secured again" {
  with_server([], () => {
    play(["SEAL 3 5", "UNSEAL 4"])
    expect send("ann", "OPEN 4R\nTICK 60\nENTER 4") == "OK 1\nOK\nREADY 1 4R\nOK"
    expect send("ann", "SECURE 4\nREQUESTS")
      == "OK 2\nOK 2\nrequest 1 4R ready\nrequest 2 secure:4-4 waiting occupied:4 held:4"
    expect send("ann", "LEAVE 4\nDONE 1\nREQUESTS") == "OK\nOK\nOK 1\nrequest 2 secure:4-4 closing"
    expect send("ann", "TICK 60\nGAPS") == "OK\nSECURED 2\nOK 0 0 900 0 0 0 0 0 900"
    expect sealed_aisles() == [3, 4, 5]
    expect send("ann", "REQUESTS\nDONE 2") == "OK 0\nERR no_request"
  })
}

test "a section's floor goes both ways if that moves fewer carriages" {
  with_server([], () => {
    expect send("ann", "OPEN 3R\nTICK 60\nOPEN 6R\nTICK 60\nDONE 1\nDONE 2\nGAPS")
      == "OK 1\nOK\nREADY 1 3R\nOK 2\nOK\nREADY 2 6R\nOK\nOK\nOK 0 0 0 900 0 0 900 0 0"
    expect send("ann", "SECURE 3 6\nTICK 1") == "OK 3\nOK"
    expect send("ann", "STATUS").count("motor=") == 1
    expect send("ann", "TICK 60\nGAPS") == "OK\nSECURED 3\nOK 0 0 900 0 0 0 0 900 0"
  })
}

test "a section waits while locked and broken carriages block every way" {
  with_server([], () => {
    leave_aisle_4_open()
    play(["LOCK 4", "BREAK 5"])
    expect send("ann", "SECURE 4\nREQUESTS")
      == "OK 2\nOK 1\nrequest 2 secure:4-4 waiting locked:4 broken:5"
    expect send("ann", "TICK 60\nGAPS") == "OK\nOK 0 0 0 0 900 0 0 0 900"
    expect send("ann", "REPAIR 5\nTICK 60\nGAPS") == "OK\nOK\nSECURED 2\nOK 0 0 0 0 0 900 0 0 900"
  })
}

test "shutting stops when someone steps in, and goes on when they've left" {
  with_server([], () => {
    leave_aisle_4_open()
    expect send("ann", "SECURE 4\nTICK 6\nGAPS") == "OK 2\nOK\nOK 0 0 0 300 600 0 0 0 900"
    expect send("ann", "ENTER 4\nTICK 60\nGAPS\nREQUESTS")
      == "OK\nOK\nOK 0 0 0 300 600 0 0 0 900\nOK 1\nrequest 2 secure:4-4 waiting occupied:4"
    expect sealed_aisles() == []
    expect send("ann", "LEAVE 4\nTICK 11") == "OK\nOK"
    expect send("ann", "TICK 1\nGAPS") == "OK\nSECURED 2\nOK 0 0 0 900 0 0 0 0 900"
  })
}

test "a shut section needs no tick once it's clear, and a canceled SECURE seals nothing" {
  with_server([], () => {
    expect send("ann", "SECURE 3 5") == "OK 1\nSECURED 1"
    expect send("ann", "SECURE 0\nTICK 6\nDONE 2\nTICK 60\nGAPS")
      == "OK 2\nOK\nOK\nOK\nOK 600 300 0 0 0 0 0 0 900"
    expect send("ann", "GLITCH 6\nSECURE 5 6\nREQUESTS")
      == "OK\nOK 3\nOK 1\nrequest 3 secure:5-6 waiting uncertain:6"
    expect sealed_aisles() == [3, 4, 5]
    expect send("ann", "INSPECT 6") == "OK\nSECURED 3"
  })
}

test "a later seal may put a locked carriage in a SECURE's way" {
  with_server(["--aisles", "1"], () => {
    leave_aisle_4_open()
    expect send("ann", "DROP 4\nLOCK 3\nLOCK 5\nSECURE 4\nREQUESTS")
      == "OK\nOK\nOK\nOK 2\nOK 1\nrequest 2 secure:4-4 waiting box:4"
    expect send("bob", "SECURE 3\nREQUESTS")
      == "OK 3\nSECURED 3\nOK 1\nrequest 2 secure:4-4 waiting locked:3 box:4 locked:5"
    expect send("ann", "PICKUP 4\nUNLOCK 5\nTICK 60\nGAPS")
      == "OK\nOK\nOK\nSECURED 2\nOK 0 0 0 0 0 900 0 0 0"
  })
}

// ## A section's floor needs room

test "an aisle in use may take all of the floor, but some aisle has to be left unsealed" {
  with_server([], () => {
    expect send("ann", "SECURE 0 8\nSECURE 5 3\nSECURE 9") == "ERR no_room\nERR args\nERR no_aisle"
    expect send("ann", "ENTER 8\nSECURE 0 7") == "OK\nOK 1"
    expect send("ann", "TICK 60\nGAPS") == "OK\nSECURED 1\nOK 0 0 0 0 0 0 0 0 1800"
    expect send("ann", "SECURE 8") == "ERR no_room"
  })
}

test "a SECURE waits with no_room if the other aisles are sealed after it asked" {
  with_server(["--aisles", "1"], () => {
    expect send("ann", "ENTER 8\nSECURE 8\nSEAL 0 7\nREQUESTS")
      == "OK\nOK 1\nOK\nOK 1\nrequest 1 secure:8-8 waiting occupied:8"
    expect send("ann", "LEAVE 8\nREQUESTS") == "OK\nOK 1\nrequest 1 secure:8-8 waiting no_room"
    expect send("ann", "UNSEAL 2\nTICK 60\nGAPS") == "OK\nOK\nSECURED 1\nOK 0 0 900 0 0 0 0 0 0"
  })
}

test "of three SECUREs that name every aisle, one is left with no room, though it had started" {
  with_server(["--aisles", "1"], () => {
    expect send("ann", "OPEN 2R\nTICK 60\nDONE 1\nGLITCH 0\nSECURE 0 1")
      == "OK 1\nOK\nREADY 1 2R\nOK\nOK\nOK 2"
    expect send("bob", "SECURE 2\nTICK 1") == "OK 3\nOK"
    expect send("cy", "SECURE 3 8\nREQUESTS") == """
      OK 4
      SECURED 4
      OK 2
      request 2 secure:0-1 waiting uncertain:0
      request 3 secure:2-2 waiting behind:2
      """

    expect send("cy", "TICK 60\nGAPS") == "OK\nOK 0 50 850 0 0 0 0 0 0"
    expect send("ann", "INSPECT 0\nTICK 60\nREQUESTS")
      == "OK\nOK\nSECURED 2\nOK 1\nrequest 3 secure:2-2 waiting no_room"
    expect send("bob", "UNSEAL 8\nTICK 60\nGAPS") == "OK\nOK\nSECURED 3\nOK 0 0 0 0 0 0 0 0 900"
  })
}

// ## A SECURE and the visitors to its section

test "a SECURE lets an older request for one of its faces go first, though it's shut" {
  with_server(["--aisles", "1"], () => {
    expect send("ann", "ENTER 8\nOPEN 2R") == "OK\nOK 1"
    expect send("bob", "SECURE 2 3\nREQUESTS")
      == "OK 2\nOK 2\nrequest 1 2R waiting occupied:8\nrequest 2 secure:2-3 waiting behind:1"
    expect send("ann", "LEAVE 8\nTICK 60\nREQUESTS")
      == "OK\nOK\nREADY 1 2R\nOK 2\nrequest 1 2R ready\nrequest 2 secure:2-3 waiting held:2"
    expect send("ann", "DONE 1\nTICK 60") == "OK\nOK"
    expect receive("bob", 1s) == "SECURED 2"
    expect send("bob", "GAPS") == "OK 0 900 0 0 0 0 0 0 0"
  })
}

test "if an aisle is asked for and secured at once, whoever asked first gets it" {
  with_server([], () => {
    (opened, secured) = simulate(
      only: [],
      () => tasks.all(() => send("ann", "OPEN 4R"), () => send("bob", "SECURE 4")),
    )
    play(["TICK 60"])
    if opened == "OK 1" {
      expect secured == "OK 2" and receive("ann", 1s) == "READY 1 4R" and sealed_aisles() == []
    } else {
      expect opened == "OK 2" and secured == "OK 1\nSECURED 1"
      expect send("ann", "REQUESTS") == "OK 1\nrequest 2 4R waiting sealed:4"
    }
  })
}

test "an urgent SECURE doesn't seal out someone who asked first, and still keeps later ones out" {
  with_server(["--aisles", "1"], () => {
    expect send("ann", "ENTER 8\nOPEN 2R") == "OK\nOK 1"
    expect send("bob", "SECURE 2 3\nHURRY 2\nREQUESTS")
      == "OK 2\nOK\nOK 2\nrequest 2 secure:2-3 waiting behind:1\nrequest 1 2R waiting occupied:8"
    expect send("cy", "LEAVE 8\nOPEN 3R\nREQUESTS") == """
      OK
      OK 3
      OK 3
      request 2 secure:2-3 waiting behind:1
      request 1 2R opening
      request 3 3R waiting behind:2
      """

    expect send("ann", "TICK 60\nDONE 1\nTICK 60") == "OK\nREADY 1 2R\nOK\nOK"
    expect receive("bob", 1s) == "SECURED 2"
  })
}

test "a later visitor shares an opening ahead of a SECURE, but not once the aisle is open" {
  with_server([], () => {
    expect send("ann", "OPEN 4R\nSECURE 4") == "OK 1\nOK 2"
    expect send("bob", "OPEN 4R\nTICK 60") == "OK 3\nOK\nREADY 3 4R"
    expect receive("ann", 1s) == "READY 1 4R"
    expect send("cy", "OPEN 4R\nREQUESTS") == """
      OK 4
      OK 4
      request 1 4R ready
      request 3 4R ready
      request 2 secure:4-4 waiting held:4
      request 4 4R waiting behind:2
      """

    expect send("ann", "DONE 1") == "OK"
    expect send("bob", "DONE 3\nTICK 60") == "OK\nOK"
    expect receive("ann", 1s) == "SECURED 2"
    expect send("cy", "GAPS\nREQUESTS")
      == "OK 0 0 0 900 0 0 0 0 900\nOK 1\nrequest 4 4R waiting sealed:4"
  })
}

test "a SECURE waits for a later, urgent visitor for as long as only people are in its way" {
  with_server([], () => {
    expect send("ann", "ENTER 0\nENTER 8\nGLITCH 4\nSECURE 3 5") == "OK\nOK\nOK\nOK 1"
    expect send("bob", "OPEN 4R\nHURRY 2") == "OK 2\nOK"
    expect send("ann", "INSPECT 4\nREQUESTS") == """
      OK
      OK 2
      request 2 4R waiting occupied:0 occupied:8
      request 1 secure:3-5 waiting behind:2
      """

    expect send("ann", "LOCK 4") == "OK"
    expect send("ann", "LOCK 5") == "OK\nSECURED 1"
  })
}

test "a SECURE doesn't wait for a later, urgent visitor who's locked out" {
  with_server([], () => {
    expect send("ann", "LOCK 4\nLOCK 5\nGLITCH 4\nSECURE 3 5") == "OK\nOK\nOK\nOK 1"
    expect send("bob", "OPEN 4R\nHURRY 2") == "OK 2\nOK"
    expect send("ann", "INSPECT 4") == "OK\nSECURED 1"
    expect send("bob", "REQUESTS") == "OK 1\nrequest 2 4R waiting sealed:4 locked:4 locked:5"
  })
}

// ## A SECURE's seal doesn't stop motors that have started

test "a SECURE waits for a started opening that would part its carriages, and for no other" {
  with_server(["--aisles", "1"], () => {
    expect send("ann", "OPEN 2R\nTICK 1") == "OK 1\nOK"
    expect send("bob", "OPEN 6R\nHURRY 2") == "OK 2\nOK"
    expect send("cy", "SECURE 4\nREQUESTS") == """
      OK 3
      OK 3
      request 2 6R waiting motors
      request 1 2R opening
      request 3 secure:4-4 waiting motors
      """

    expect send("cy", "SECURE 0 1") == "OK 4\nSECURED 4"
    expect send("cy", "TICK 60\nGAPS") == "OK\nSECURED 3\nOK 0 0 900 0 0 0 0 0 0"
    expect receive("ann", 1s) == "READY 1 2R"
    expect send("bob", "REQUESTS") == "OK 2\nrequest 1 2R ready\nrequest 2 6R waiting held:2"
  })
}

test "securing and unsealing over and over doesn't slow an opening" {
  with_server(["--aisles", "1"], () => {
    expect send("ann", "SEAL 7\nOPEN 1R") == "OK\nOK 1"
    for tick in 1..=24 {
      aisle = if tick % 2 == 1 { 3 } else { 4 }
      _ = send("bob", "SECURE {aisle}\nUNSEAL {aisle}\nTICK 1")
      expect receive("ann", 1ms) == if tick == 24 { "READY 1 1R" } else { "" }
    }
  })
}

// ## An urgent request goes first

test "an urgent request goes first" {
  with_server(["--aisles", "1"], () => {
    expect send("ann", "ENTER 8\nOPEN 2R") == "OK\nOK 1"
    expect send("bob", "OPEN 5R\nHURRY 2\nREQUESTS")
      == "OK 2\nOK\nOK 2\nrequest 2 5R waiting occupied:8\nrequest 1 2R waiting occupied:8"
    play(["LEAVE 8", "TICK 60"])
    expect receive("bob", 1s) == "READY 2 5R"
    expect send("ann", "GAPS\nREQUESTS")
      == "OK 0 0 0 0 0 900 0 0 0\nOK 2\nrequest 2 5R ready\nrequest 1 2R waiting held:5"
    expect send("bob", "DONE 2\nTICK 60") == "OK\nOK"
    expect receive("ann", 1s) == "READY 1 2R"
  })
}

test "an urgent request whose aisle is open needs no tick" {
  with_server(["--aisles", "1"], () => {
    expect send("ann", "ENTER 8\nOPEN 2R") == "OK\nOK 1"
    expect send("bob", "OPEN 8R\nREQUESTS")
      == "OK 2\nOK 2\nrequest 1 2R waiting occupied:8\nrequest 2 8R waiting behind:1"
    expect send("bob", "HURRY 2") == "OK\nREADY 2 8R"
    expect send("ann", "REQUESTS")
      == "OK 2\nrequest 2 8R ready\nrequest 1 2R waiting occupied:8 held:8"
  })
}

test "urgent requests go oldest first, whichever was hurried first" {
  with_server(["--aisles", "1"], () => {
    (first, second) = ("request 1 2R waiting occupied:8", "request 2 5R waiting occupied:8")
    expect send("ann", "ENTER 8\nOPEN 2R\nOPEN 5R") == "OK\nOK 1\nOK 2"
    expect send("ann", "HURRY 2\nREQUESTS") == "OK\nOK 2\n{second}\n{first}"
    expect send("ann", "HURRY 1\nREQUESTS") == "OK\nOK 2\n{first}\n{second}"
    expect send("ann", "HURRY 2\nREQUESTS") == "OK\nOK 2\n{first}\n{second}"
    expect send("ann", "LEAVE 8\nTICK 60") == "OK\nOK\nREADY 1 2R"
  })
}

test "if clients ask and hurry at once, the line is the same whoever's HURRY comes first" {
  with_server(["--aisles", "1"], () => {
    expect send("ann", "OPEN 7R") == "OK 1"
    replies = simulate(only: [], () => tasks.map_index(3, i => {
      opened = send("client-{i}", "OPEN {i + 1}R")
      send("client-{i}", "HURRY 1\nHURRY {opened.trim_prefix("OK ")}")
    }))

    expect replies.all(reply => reply == "ERR no_request\nOK")
    listing = send("ann", "REQUESTS")
    expect listing.lines()[1..].filter_map(line => line.words().get(1)?.to_int()) == [2, 3, 4, 1]
  })
}

test "an opening whose first motor hasn't started gives way to an urgent request" {
  with_server([], () => {
    expect send("ann", "OPEN 2R\nOPEN 6R\nHURRY 2\nREQUESTS")
      == "OK 1\nOK 2\nOK\nOK 2\nrequest 2 6R opening\nrequest 1 2R waiting motors"
    expect send("ann", "TICK 60\nGAPS") == "OK\nREADY 2 6R\nREADY 1 2R\nOK 0 0 900 0 0 0 900 0 0"
  })
}

test "an opening whose first motor has started is finished before an urgent request" {
  with_server([], () => {
    expect send("ann", "OPEN 2R\nTICK 1\nOPEN 6R\nHURRY 2\nREQUESTS")
      == "OK 1\nOK\nOK 2\nOK\nOK 2\nrequest 2 6R waiting motors\nrequest 1 2R opening"
    expect send("ann", "TICK 60\nGAPS") == "OK\nREADY 1 2R\nREADY 2 6R\nOK 0 0 900 0 0 0 900 0 0"
  })
}

test "an urgent SECURE gets the motors first" {
  with_server([], () => {
    expect send("ann", "OPEN 6R\nSECURE 0\nHURRY 2\nREQUESTS")
      == "OK 1\nOK 2\nOK\nOK 2\nrequest 2 secure:0-0 closing\nrequest 1 6R waiting motors"
    expect send("ann", "TICK 17") == "OK"
    expect send("ann", "TICK 1") == "OK\nSECURED 2"
    expect send("ann", "TICK 60\nGAPS") == "OK\nREADY 1 6R\nOK 0 900 0 0 0 0 900 0 0"
  })
}

test "only its own client can hurry a request, and one that's ready isn't announced again" {
  with_server([], () => {
    expect send("ann", "OPEN 8R") == "OK 1\nREADY 1 8R"
    expect send("ann", "HURRY 1") == "OK"
    expect send("bob", "HURRY 1") == "ERR no_request"
    expect send("ann", "HURRY 7") == "ERR no_request"
    expect send("ann", "HURRY\nHURRY x\nHURRY 1 2") == "ERR args\nERR args\nERR args"
    expect send("ann", "DONE 1\nHURRY 1") == "OK\nERR no_request"
  })
}

// ## The running clock

test "the example in README.md runs as shown" {
  scenarios.run(main, settings: ["--port", "8090", "--carriages", "4"], () => {
    expect send("ann", "OPEN 2R") == "OK 1"
    expect receive("ann", 5s) == "READY 1 2R"
    expect send("ann", "GAPS\nENTER 2\nSECURE 2") == "OK 0 0 900 0 900\nOK\nOK 2"
    expect send("ann", "REQUESTS")
      == "OK 2\nrequest 1 2R ready\nrequest 2 secure:2-2 waiting occupied:2 held:2"
    expect send("ann", "LEAVE 2\nDONE 1") == "OK\nOK"
    expect receive("ann", 5s) == "SECURED 2"
    expect send("ann", "GAPS") == "OK 0 900 0 0 900"
  })
}

test "by the clock, three carriages take five seconds to open an aisle" {
  with_running_clock(() => {
    expect send("ann", "OPEN 3R") == "OK 1"
    expect receive("ann", 4500ms) == ""
    expect receive("ann", 600ms) == "READY 1 3R"
    expect send("ann", "GAPS") == "OK 0 0 0 900 0 0 0 0 900"
  })
}

test "by the clock, a client is told that its section is secured without asking" {
  with_running_clock(() => {
    expect send("ann", "SECURE 0") == "OK 1"
    expect receive("ann", 4s) == ""
    expect receive("ann", 600ms) == "SECURED 1"
  })
}

test "when an aisle opens, each client that waited is told of all its requests, without asking" {
  with_running_clock(() => {
    expect send("ann", "OPEN 3R\nOPEN 4L") == "OK 1\nOK 2"
    expect send("bob", "OPEN 4L") == "OK 3"
    expect send("cy", "OPEN 3R") == "OK 4"
    wait(6s)
    expect receive("cy", 1ms) == "READY 4 3R"
    expect receive("bob", 1ms) == "READY 3 4L"
    expect receive("ann", 1ms) == "READY 1 3R\nREADY 2 4L"
  })
}

test "someone who steps in just as a face is asked for is never closed in on" {
  with_running_clock(() => {
    simulate(only: [], () => {
      (_, entered) = tasks.all(() => send("ann", "OPEN 1R"), () => send("bob", "ENTER 0\nGAPS"))
      expect receive("ann", 10s) == "READY 1 1R"
      gap = entered.lines()[1].words().get(1)
      expect send("bob", "GAPS").words().get(1) == gap and gap != "0"
    })
  })
}

test "TICK works while the clock is running" {
  with_running_clock(() => {
    expect send("ann", "OPEN 3R\nTICK 20\nGAPS") == "OK 1\nOK\nREADY 1 3R\nOK 0 0 0 900 0 0 0 0 900"
  })
}

// ## Requests end with their connection

test "a client's requests end with its connection, but the person inside is still protected" {
  with_server(["--carriages", "3", "--aisles", "1"], () => {
    expect send("ann", "OPEN 3R\nOPEN 2R") == "OK 1\nREADY 1 3R\nOK 2"
    play(["ENTER 3"])
    close("ann")
    expect send("bob", "OPEN 1R\nTICK 100\nREQUESTS\nGAPS")
      == "OK 3\nOK\nOK 1\nrequest 3 1R waiting occupied:3\nOK 0 0 0 900"
  })
}

test "a SECURE ends with its connection, and its motors stop where they are" {
  with_server([], () => {
    expect send("ann", "SECURE 0\nTICK 6") == "OK 1\nOK"
    close("ann")
    expect send("bob", "TICK 60\nREQUESTS\nGAPS") == "OK\nOK 0\nOK 600 300 0 0 0 0 0 0 900"
    expect sealed_aisles() == []
  })
}

test "a blank line ends a hold, but the person inside is still protected" {
  with_server(["--aisles", "1"], () => {
    expect send("ann", "OPEN 8R\nENTER 8") == "OK 1\nREADY 1 8R\nOK"
    expect send("bob", "OPEN 2R\nREQUESTS")
      == "OK 2\nOK 2\nrequest 1 8R ready\nrequest 2 2R waiting occupied:8 held:8"
    reply = write_bytes("ann", "\n", 1s)
    expect reply.bytes() == "ERR unknown\n" and reply.is_closed()
    expect send("bob", "REQUESTS") == "OK 1\nrequest 2 2R waiting occupied:8"
    expect send("bob", "LEAVE 8\nTICK 60") == "OK\nOK\nREADY 2 2R"
  })
}

// ## Idle connections

test "a client that's silent for ten minutes loses its aisle" {
  with_server([], () => {
    expect send("ann", "OPEN 1L") == "OK 1\nREADY 1 1L"
    wait(9m)
    expect send("bob", "REQUESTS") == "OK 1\nrequest 1 1L ready"
    wait(2m)
    expect receive("ann", 1s) == "BYE idle"
    expect send("bob", "REQUESTS") == "OK 0"
  })
}

test "a client that waits quietly keeps its request, and has ten minutes from its notice" {
  with_server([], () => {
    expect send("ann", "ENTER 8") == "OK"
    expect send("bob", "SECURE 8") == "OK 1"
    expect send("cy", "OPEN 1L") == "OK 2\nREADY 2 1L"
    for minute in 1..=25 {
      wait(1m)
      expect send("ann", "GAPS") == "OK 900 0 0 0 0 0 0 0 900"
      if minute <= 10 {
        expect receive("cy", 1ms) == if minute == 10 { "BYE idle" } else { "" }
      }
    }

    expect send("ann", "REQUESTS") == "OK 1\nrequest 1 secure:8-8 waiting occupied:8"
    expect send("ann", "LEAVE 8\nTICK 60\nGAPS") == "OK\nOK\nOK 900 0 0 0 0 0 0 900 0"
    expect receive("bob", 1s) == "SECURED 1"
    expect receive("bob", 598s) == ""
    expect receive("bob", 3s) == "BYE idle"
  })
}

test "a client that's waiting still has only 30 seconds to finish a line" {
  with_server([], () => {
    expect send("ann", "ENTER 8\nSECURE 8") == "OK\nOK 1"
    wait(each(0m, 25m))
    expect write_bytes("ann", "GA", 29s).bytes() == ""
    expect receive("ann", 2s) == "BYE idle"
    expect send("bob", "REQUESTS") == "OK 0"
  })
}

// What a client knows of its own requests, and for how long no command or notice has passed.
type Caller { waiting: List<Int> = [], held: List<Int> = [], quiet_for: Duration = 0s }

fn Caller.hear(edit self, lines: Str) {
  for line in lines.lines() {
    @quiet_for = 0s
    id = line.words().get(1)?.to_int() else continue
    @waiting.retain(other => other != id)
    if line.starts_with("OK") { @waiting.push(id) }
    if line.starts_with("READY") { @held.push(id) }
  }
}

test "whatever a client waits for or holds, it's closed just when it's been idle for ten minutes" {
  var rng = random.new(each(0..40)), ann = Caller {}
  with_server([], () => {
    play(["GLITCH 4", "SEAL 2"])
    for step in 0..40 {
      match if step == 0 { 0 } else { rng.below(8) } {
        0 | 1 => ann.hear(send("ann", ["OPEN 2R", "SECURE 4", "OPEN 8R", "LOCK 99"][rng.below(4)]))
        2 | 3 => if rng.choice(ann.held + ann.waiting) is some(id) {
          ann.held.retain(other => other != id)
          ann.waiting.retain(other => other != id)
          ann.hear(send("ann", "DONE {id}"))
        }
        4 => {
          close("player")
          play([["INSPECT 4", "UNSEAL 2"][rng.below(2)], "TICK 60"])
          ann.hear(receive("ann", 1ms))
        }
        else => {
          pause = [3m, 3m, 570s, 25m][rng.below(4)]
          wait(pause)
          ann.quiet_for += pause
          is_idle = ann.quiet_for > 10m and (ann.waiting.is_empty() or not ann.held.is_empty())
          expect receive("ann", 1ms) == if is_idle { "BYE idle" } else { "" }
          if is_idle { return }
        }
      }
    }
  })
}

// ## Bad lines, and shutting down

test "a refused command leaves the connection open" {
  with_server([], () => {
    expect send("ann", "ENTER 9\nENTER 1\nLOCK\nLOCK 1") == "ERR no_aisle\nERR closed\nERR args\nOK"
  })
}

test "a line that isn't a command closes the connection, and the lines after it aren't run" {
  with_server([], () => {
    reply = write_bytes("stranger", "HELLO\nGAPS\n", 1s)
    expect reply.bytes() == "ERR unknown\n"
    expect reply.is_closed()
  })
}

test "a line that's too long closes the connection" {
  with_server([], () => { expect send("ann", "GAPS".repeat(100)) == "BYE too_long" })
}

test "a line may end with a carriage return, and may have 256 bytes but no more" {
  with_server([], () => {
    expect send("ann", "GAPS\r") == "OK 900 0 0 0 0 0 0 0 900"
    expect send("ann", "GAPS".pad_end(256)) == "OK 900 0 0 0 0 0 0 0 900"
    reply = write_bytes("ann", "{"GAPS".pad_end(257)}\n", 1s)
    expect reply.bytes() == "BYE too_long\n" and reply.is_closed()
  })
}

test "a shutdown doesn't wait for an idle client" {
  with_server([], () => {
    expect send("ann", "GAPS") == "OK 900 0 0 0 0 0 0 0 900"
    since = checkpoint()
    send_sigterm()
    expect since.exit_codes() == [0]
    expect checkpoint().at - since.at < 1000
    expect receive("ann", 1s) == "BYE shutdown"
  })
}

// These tests run the real main on a simulated network and clock.
import server/scenarios { checkpoint, send_sigterm, write_bytes }

with scenarios

fn with_server(flags: List<Text>, scenario: fn()) {
  scenarios.run(main, settings: flags + ["--port", "8090"], scenario)
}

// Sends a line on the named connection, which stays open, and returns the lines that come back.
fn send(connection: Str, line: Str) -> Text {
  write_bytes(connection, "{line}\n", 1s).bytes().utf8_lossy().trim_end()
}

// Returns what the server sends by itself in that time.
fn receive(connection: Str, patience: Duration) -> Text {
  write_bytes(connection, "", patience).bytes().utf8_lossy().trim_end()
}

// Sends commands that each have to be accepted.
fn play(commands: [Str]) {
  for command in commands { expect (command, send("player", command)) == (command, "OK") }
}

test "the flags set the size of the vault" {
  with_server(["--carriages", "3", "--aisles", "1"], () => {
    expect send("ann", "GAPS") == "OK 0 0 0 900"
  })
}

test "the status shows people, boxes, doubts, locks and breakdowns until they're gone" {
  with_server(["--carriages", "3"], () => {
    play(["ENTER 0", "ENTER 0", "DROP 3", "GLITCH 1", "LOCK 1", "BREAK 1", "BREAK 3"])
    expect send("ann", "STATUS") == """
      OK 6
      aisle 0 gap=900 people=2
      carriage 1 locked broken
      aisle 1 gap=0 uncertain
      aisle 2 gap=0
      carriage 3 broken
      aisle 3 gap=900 boxes=1
      """

    play(["LEAVE 0", "LEAVE 0", "PICKUP 3", "INSPECT 1", "UNLOCK 1", "REPAIR 1", "REPAIR 3"])
    expect send("ann", "STATUS")
      == "OK 4\naisle 0 gap=900\naisle 1 gap=0\naisle 2 gap=0\naisle 3 gap=900"
  })
}

test "the status shows which aisles are sealed" {
  with_server(["--carriages", "3", "--aisles", "1"], () => {
    play(["SEAL 0 2", "UNSEAL 1"])
    expect send("ann", "STATUS")
      == "OK 4\naisle 0 gap=0 sealed\naisle 1 gap=0\naisle 2 gap=0 sealed\naisle 3 gap=900"
  })
}

test "a refused command leaves the connection open" {
  with_server([], () => {
    expect send("ann", "ENTER 9\nENTER 1\nLOCK\nLOCK 1") == "ERR no_aisle\nERR closed\nERR args\nOK"
  })
}

test "a line that isn't a command closes the connection, and the lines after it aren't run" {
  with_server([], () => {
    reply = write_bytes("stranger", "HELLO\nGAPS\n", 1s)
    expect reply.bytes() == "ERR unknown\n"
    expect reply.is_closed()
  })
}

test "a line that's too long closes the connection" {
  with_server([], () => { expect send("ann", "GAPS".repeat(100)) == "BYE too_long" })
}

test "a shutdown doesn't wait for an idle client" {
  with_server([], () => {
    expect send("ann", "GAPS") == "OK 900 0 0 0 0 0 0 0 900"
    since = checkpoint()
    send_sigterm()
    expect since.exit_codes() == [0]
    expect checkpoint().at - since.at < 1000
    expect receive("ann", 1s) == "BYE shutdown"
  })
}

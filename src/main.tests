// These tests run the real main on a simulated network and clock.
import server/scenarios { checkpoint, send_sigterm, write_bytes }

with scenarios

fn with_server(flags: List<Text>, scenario: fn()) {
  scenarios.run(main, settings: flags + ["--port", "8090"], scenario)
}

// Sends a line on the named connection, which stays open, and returns the lines that come back.
fn send(connection: Str, line: Str) -> Text {
  write_bytes(connection, "{line}\n", 1s).bytes().utf8_lossy().trim_end()
}

// Returns what the server sends by itself in that time.
fn receive(connection: Str, patience: Duration) -> Text {
  write_bytes(connection, "", patience).bytes().utf8_lossy().trim_end()
}

test "the flags set the size of the vault" {
  with_server(["--carriages", "3", "--aisles", "1"], () => {
    expect send("ann", "GAPS") == "OK 0 0 0 900"
  })
}

test "a line that isn't a command closes the connection, and the lines after it aren't run" {
  with_server([], () => {
    reply = write_bytes("stranger", "HELLO\nGAPS\n", 1s)
    expect reply.bytes() == "ERR unknown\n"
    expect reply.is_closed()
  })
}

test "a line that's too long closes the connection" {
  with_server([], () => { expect send("ann", "GAPS".repeat(100)) == "BYE too_long" })
}

test "a shutdown doesn't wait for an idle client" {
  with_server([], () => {
    expect send("ann", "GAPS") == "OK 900 0 0 0 0 0 0 0 900"
    since = checkpoint()
    send_sigterm()
    expect since.exit_codes() == [0]
    expect checkpoint().at - since.at < 1000
    expect receive("ann", 1s) == "BYE shutdown"
  })
}

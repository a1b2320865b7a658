// Handles one connection: it reads each line, sends the reply, and tells the client when a request
// has been served.
import net
import shared_state
import tasks
import server/listener
import ./protocol { Command }
import ./report
import ./requests { ClientId }
import ./state { Shared }

const max_line_size = 256
const max_idle_time = 10m

// The longest reply is about 2 MB, and building it takes a few times that.
const memory_per_connection = 12 << 20

pub const options: listener.Options = listener.Options {
  idle_timeout: max_idle_time,
  request_read_timeout: 30s,
  shutdown_timeout: 4s,
  files_per_connection: 0,
  memory_per_connection,
  limits: tasks.Limits { cpu: :per_slice(10s), memory: memory_per_connection },
}

// However a connection ends, its requests end with it, so that it can't keep an aisle forever.
unique type Session { client: ClientId } cleanup disconnect(client)

pub fn disconnect(client: ClientId) { state.change(vault => vault.disconnect(client)) }

pub fn handle_connection(edit connection: listener.Connection) {
  session = Session { client: state.change(vault => vault.connect()) }
  var last_line_at = Clock.monotonic()
  loop {
    announce(edit connection, session.client)

    // Each round follows a command or a notice, so the client's time starts again now. The listener
    // counts it from the last input.
    connection.idle_timeout = idle_allowance(session.client) + (Clock.monotonic() - last_line_at)
    connection.mark_idle()  // A shutdown doesn't wait for a connection that is between requests.
    line = connection.read_line_or(
      max_line_size,
      state.news_key(session.client),
      () => state.has_news(session.client),
    ) else continue

    last_line_at = Clock.monotonic()
    reply = run(session.client, protocol.parse(line)) catch refusal {
      // The client may be speaking another protocol, so its later lines mustn't run as commands.
      if refusal is :unknown { return connection.send("ERR unknown\n") }
      "ERR {refusal.name}"
    }

    connection.send("{reply}\n")
  }
}

// A client that's waiting isn't idle, unless it holds an aisle, which it may have forgotten.
fn idle_allowance(client: ClientId) -> Duration {
  is_only_waiting = shared_state.read(
    Shared,
    vault => vault.waiting.any(request => request.client == client)
      and not vault.ready.any(request => request.client == client),
  )
  if is_only_waiting { forever } else { max_idle_time }
}

fn announce(edit connection: listener.Connection, client: ClientId) {
  if not state.has_news(client) { return }
  for request in state.change(vault => vault.take_news(client)) {
    connection.send("{report.notice(request)}\n")
  }
}

pub fn run(client: ClientId, command: Command) -> Text {
  match command {
    :query(query) => return shared_state.read(Shared, vault => report.answer(vault, query))
    :open(face) => return "OK {Int(state.change(vault => vault.open(client, face)))}"
    :secure(section) => return "OK {Int(state.change(vault => vault.secure(client, section)))}"
    :done(id) => state.change(vault => vault.finish(client, id))
    :hurry(id) => state.change(vault => vault.hurry(client, id))
    :event(event) => state.change(vault => vault.record(event))
    :tick(count) => state.change(vault => {
      for _ in 0..count { vault.tick() }
    })
  }

  "OK"
}

pub fn send_goodbye(socket: net.Conn, reason: listener.EndReason) {
  match reason {
    :full => _ = Net.write(socket, "BYE full\n")
    :idle => _ = Net.write(socket, "BYE idle\n")
    :too_long => _ = Net.write(socket, "BYE too_long\n")
    :draining => _ = Net.write(socket, "BYE shutdown\n")
    :stopped(_) | :closed | :aborted => {}
  }
}

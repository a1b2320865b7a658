// How the model reaches the vault. It sends commands as a connection does, with no socket.
import shared_state
import ../protocol
import ../rail { Section }
import ../requests { ClientId }
import ../state { Shared }
import ../talk

pub fn send(client: Int, line: Str) -> Text {
  talk.run(ClientId(client), protocol.parse(line)) catch refusal { "ERR {refusal.name}" }
}

pub fn disconnect(client: Int) { talk.disconnect(ClientId(client)) }

// The ids in the notices that are due to this client.
pub fn take_notices(client: Int) -> List<Int> {
  state.change(vault => vault.take_news(ClientId(client))).map(request => Int(request.id))
}

// ## What no client can see

// The ids in all the notices that are due. A client sees only the order of its own.
pub fn peek_at_notices() -> List<Int> {
  shared_state.read(Shared, vault => vault.unannounced.map(request => Int(request.id)))
}

// Whether a SEAL would stop motors that have started. A client can't see the rest of their plan, so
// this tries one on a copy of the rail, and asks the interlock.
pub fn would_stop_motors(aisles: [Int]) -> Bool {
  vault = shared_state.read(Shared, vault => copy vault)
  var rail = vault.rail
  rail.record(:seal(Section(aisles[0], aisles[aisles.size - 1])))
  vault.job is some(job) and job.has_started() and not job.may_continue(rail)
}

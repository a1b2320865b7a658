// The vault that all connections share, and the clock that drives it.
import shared_state { SharedState }
import tasks
import ./requests { ClientId }
import ./vault { Vault }

const tick_length = 250ms
const request_served = tasks.Notify.new()

pub shared port Shared = SharedState<Vault>

// Runs `apply` on a draft, so if it's refused or it panics, the vault stays as it was.
pub fn change<R: Owned, E>(apply: pure fn(edit Vault) -> R fails E uses nothing) -> R fails E {
  shared_state.change(Shared, (vault, tx) => {
    result = apply(edit vault)
    for request in vault.unannounced { tx.wake_all(news_key(request.client)) }

    result
  })
}

// This is woken when one of the client's requests is served.
pub fn news_key(client: ClientId) -> tasks.Notify { request_served.derive(Int(client)) }

pub fn has_news(client: ClientId) -> Bool {
  shared_state.read(Shared, vault => vault.unannounced.any(request => request.client == client))
}

// A tick that comes late isn't made up for, since that would start two motors together.
pub fn run_clock() {
  while tasks.sleep(tick_length) is :woke {
    if shared_state.read(Shared, vault => vault.job is not none) { change(vault => vault.tick()) }
  }
}

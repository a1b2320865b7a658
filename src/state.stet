// The vault that all connections share. A change runs on a draft, so if it's refused or it panics,
// the vault stays as it was.
import shared_state { SharedState }
import ./vault { Vault }

pub shared port Shared = SharedState<Vault>

pub fn change<R: Owned, E>(apply: pure fn(edit Vault) -> R fails E uses nothing) -> R fails E {
  shared_state.change(Shared, (vault, _) => apply(edit vault))
}

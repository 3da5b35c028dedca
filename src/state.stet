// The stored data, and the rules that every change to it has to follow.
import server/saved_state
import server/store
import ./access { Tokens }
import ./policy { Policy }
import ./purchases { Purchases }
import ./sweeps { Sweeps }

pub data State {
  policy: Policy = Policy.new(),
  tokens: Tokens = Tokens.new(),
  purchases: Purchases = Purchases.new(),
  sweeps: Sweeps = Sweeps.new(),
}

pub State is store.Tables

pub const database = saved_state.Database<State>.new()

pub State is saved_state.Stored {
  fn rules(_before: State, _after: State, edit _tx: saved_state.Tx) {}
}

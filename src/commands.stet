// The commands that write. Each edits a draft of the State, which is discarded if the command is
// refused.
import ./protocol { Command }
import ./state { State }

// Returns the reply.
pub fn run(edit state: State, command: Command) -> Text {
  match command {
    :set_person(name, department, limit, is_buyer) =>
      state.policy.set_person(name, department, limit, is_buyer)
  }

  "OK"
}

// The messages that only read.
import ./access { Caller }
import ./protocol { Query }
import ./replies
import ./state { State }

// Returns the reply.
pub fn run(state: State, caller: Caller, query: Query) -> Text {
  match query {
    :person(name) => {
      caller.check_is_office_or(name)
      "OK {replies.person(name, state.policy.person(name))}"
    }
    :fund(name) => "OK {replies.fund(name, state.policy.fund(name))}"
  }
}

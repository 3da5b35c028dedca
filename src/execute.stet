// Runs a query or a command on the store, as whoever holds the credential at that moment.
import server/rules
import ./access { Credential }
import ./commands
import ./protocol { Command, Query }
import ./queries
import ./room
import ./state { database }
import ./sweeps

// Returns the reply.
pub fn read(query: Query, credential: Credential) -> Text {
  state = database.state()
  queries.run(state, state.tokens.identify(credential), query)
}

// Returns the reply, once the command is safely on disk.
pub fn save(command: Command, credential: Credential) -> Text {
  memory = room.measure()
  (reply, routed_at) = database.change(rules.no_caller(), (state, tx) => {
    caller = state.tokens.identify(credential)
    if caller is :office { tx.allow_when_full() }  // It may have a limit to cut.
    before = copy state
    answer = commands.run(edit state, caller, command, tx.now)
    room.check(memory, if caller is :office { :office } else { :people }, before, state)
    (answer, tx.now)
  })

  sweeps.count_if_late(routed_at)
  reply
}

// Pushes a client's tickets to it: each one when it arrives, and all that are still unanswered at
// regular intervals. Nothing about delivery is saved, so a new connection gets everything again,
// and a slow client needs no buffer.
import server/listener
import ./access { Credential }
import ./queries
import ./state { State, database }
import ./values { TicketId }

// One connection's place in its inbox. Ticket numbers only rise, so a number is enough.
pub type Delivery {
  interval: Duration,
  next_round: MonotonicTime,
  last_sent: TicketId = TicketId(0),
}

pub fn Delivery.new(interval: Duration) -> Delivery {
  Delivery { interval, next_round: Clock.monotonic() + interval }
}

// Delivers tickets until the client sends something. Fails if its token has been replaced.
pub fn Delivery.run_until_input(
  edit self,
  edit connection: listener.Connection,
  credential: Credential,
) {
  loop {
    if next_unsent(database.state(), credential, @last_sent) is some((id, line)) {
      connection.send("DELIVER {line}\n")
      @last_sent = id
    } else if Clock.monotonic() >= @next_round {
      // A round begins only once the last is over, or a long inbox might never be sent to its end.
      self = Delivery(@interval)
    }

    if @wait(edit connection, credential) is :input { return }
  }
}

fn Delivery.wait(
  self,
  edit connection: listener.Connection,
  credential: Credential,
) -> listener.InputWaitResult {
  last_sent = @last_sent
  news = database.watch(state => has_news(state, credential, last_sent)) catch _ {
    fail listener.EndReason.aborted
  }

  connection.mark_idle()
  connection.wait_for_input_or(
    news.key,
    max(@next_round - Clock.monotonic(), 1ms),
    () => news.is_due(),
  )
}

// One ticket fits in the connection's own memory, so a delivery never has to wait for more.
fn next_unsent(state: State, credential: Credential, last_sent: TicketId) -> (TicketId, Text)? {
  claim before queries.inbox_page(_, caller, _, _) { state.tokens.vouch_for(credential, caller) }

  queries.inbox_page(state, state.tokens.identify(credential), last_sent, 1).first()
}

// Losing its token is news too, since that ends the connection.
fn has_news(state: State, credential: Credential, last_sent: TicketId) -> Bool {
  caller = state.tokens.identify(credential) catch _ { return true }
  not state.purchases.inboxes.page(caller.inboxes(state.policy), last_sent, 1).is_empty()
}

// The messages that only read.
import ./access { Caller }
import ./protocol { Query }
import ./refusal { Refusal }
import ./replies
import ./state { State }
import ./values { RequestId, TicketId }

const page_size = 20

// About what it takes to build the largest reply, in bytes.
pub const reply_memory = 4 << 20

// Returns the reply.
pub fn run(state: State, caller: Caller, query: Query) -> Text {
  match query {
    :person(name) => {
      caller.check_is_office_or(name)
      "OK {replies.person(name, state.policy.person(name))}"
    }
    :fund(name) => "OK {replies.fund(name, state.policy.fund(name))}"
    :request(id) => show_request(state, caller, id)
    :requests(after) => {
      page = state.purchases.page(caller, after, page_size)
      replies.listing(page.map(((id, request)) => replies.summary(id, request, state.policy)))
    }
    :inbox(after) => replies.listing(inbox_page(state, caller, after).map(((_, line)) => line))
  }
}

fn show_request(state: State, caller: Caller, id: RequestId) -> Text {
  request = state.purchases.request(id)
  tickets = state.purchases.inboxes.tickets_about(id)
  if not caller.may_see(request, tickets.map(((_, ticket)) => ticket), state.policy) {
    fail Refusal.forbidden
  }

  replies.listing(replies.details(id, request, tickets, state.policy))
}

// Returns the caller's oldest tickets whose numbers are above `after`, each with its line of text.
pub fn inbox_page(state: State, caller: Caller, after: TicketId) -> List<(TicketId, Text)> {
  tickets = state.purchases.inboxes.page(caller.inboxes(state.policy), after, page_size)
  tickets.map(
    ((id, ticket)) => (id, replies.ticket(id, ticket, state.purchases.request(ticket.request)))
  )
}

// The messages that only read. A request can be far larger than what's shown of it, so requests are
// read in place and tickets one at a time. That way a small reply takes little memory.
import ./access { Caller }
import ./protocol { Query }
import ./refusal { Refusal }
import ./replies
import ./state { State }
import ./values { RequestId, TicketId }

const page_size = 20

// Returns the reply.
pub fn run(state: State, caller: Caller, query: Query) -> Text {
  claim if query is :request(id) {
    succeeds == (state.purchases.requests.row(id) is not none and has_part_in(id, caller, state))
  }

  claim if query is :person(name) and succeeds { caller is :office or caller == :person(name) }

  // A request or a ticket is written out only for someone who has a part in it.
  claim before replies.summary(id, request, _) {
    state.purchases.requests.row(id) == some(request) and has_part_in(id, caller, state)
  }

  claim before replies.ticket(number, ticket, request) {
    state.purchases.inboxes.tickets.row(number) == some(ticket)
      and state.purchases.requests.row(ticket.request) == some(request)
      and has_part_in(ticket.request, caller, state)
  }

  // This listing is made from the caller's page and from no other request.
  claim if query is :requests(after) {
    page = state.purchases.page(state.policy, caller, after, page_size)
    succeeds and result == replies.listing(page.map(id => summary_of(state, id)))
  }

  match query {
    :person(name) => {
      caller.check_is_office_or(name)
      "OK {replies.person(name, state.policy.person(name))}"
    }
    :fund(name) => "OK {replies.stages(name, state.policy.fund(name).stages)}"
    :oversight(scope) => "OK {replies.stages(scope, state.policy.oversight_of(scope).stages)}"
    :request(id) => show_request(state, caller, id)
    :requests(after) => {
      page = state.purchases.page(state.policy, caller, after, page_size)
      replies.listing(page.map(id => summary_of(state, id)))
    }
    :inbox(after) => replies.listing(inbox_page(state, caller, after).map(((_, line)) => line))
  }
}

fn summary_of(state: State, id: RequestId) -> Text {
  claim state.purchases.requests.row(id) is some(request)
    and result == replies.summary(id, request, state.policy)

  state.purchases.requests.read(id, request => replies.summary(id, request, state.policy))
    else panic("requests are never removed")
}

fn show_request(state: State, caller: Caller, id: RequestId) -> Text {
  state.purchases.requests.read(id, request => {
    tickets = state.purchases.inboxes.tickets_about(id)
    if not caller.may_see(request, tickets.map(((_, ticket)) => ticket), state.policy) {
      fail Refusal.forbidden
    }

    replies.listing(replies.details(id, request, tickets, state.policy))
  }) else fail Refusal.no_request
}

// Returns the caller's oldest tickets whose numbers are above `after`, each with its line of text.
pub fn inbox_page(
  state: State,
  caller: Caller,
  after: TicketId,
  size: Size = page_size,
) -> List<(TicketId, Text)> {
  claim before replies.ticket(id, ticket, request) {
    state.purchases.inboxes.tickets.row(id) == some(ticket)
      and state.purchases.requests.row(ticket.request) == some(request)
      and caller.is_addressed_by(ticket, state.policy)
  }

  page = state.purchases.inboxes.page(caller.inboxes(state.policy), after, size)
  page.map(id => (id, ticket_line(state, id)))
}

fn ticket_line(state: State, id: TicketId) -> Text {
  claim state.purchases.inboxes.tickets.row(id) is some(ticket)
    and state.purchases.requests.row(ticket.request) is some(request)
    and result == replies.ticket(id, ticket, request)

  ticket = state.purchases.inboxes.tickets.get(id) else panic("a page has only tickets that exist")
  state.purchases.requests.read(ticket.request, request => replies.ticket(id, ticket, request))
    else panic("requests are never removed")
}

// Who may see a request. This calls none of the code that decides.
pub spec fn has_part_in(id: RequestId, caller: Caller, state: State) -> Bool {
  :person(name) = caller else return true
  request = state.purchases.requests.row(id) else return false
  name == request.requester
    or (any approval in request.approvals { approval.question.chain.has(name) })
    or (any rejection in request.rejections { rejection.question.chain.has(name) })
    or (request.status is :taken(_) and caller.is_buyer(state.policy))
    or any number: TicketId {
      state.purchases.inboxes.tickets.row(number) is some(ticket)
        and ticket.request == id
        and caller.is_addressed_by(ticket, state.policy)
    }
}

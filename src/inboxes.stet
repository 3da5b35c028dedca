// Every inbox's tickets. A ticket is one duty under a number that's never used again. It's never
// edited, so answering a number means answering exactly what was delivered under it.
import server/store
import ./duties { Duty, Inbox }
import ./values { RequestId, TicketId }

pub data Ticket { request: RequestId, duty: Duty }

pub data TicketIndexes { inbox: store.Index<Text>, request: store.Index<RequestId> }

pub TicketIndexes is store.Indexes<TicketId, Ticket> {
  fn add_keys(edit self, _id: TicketId, ticket: Ticket) {
    @inbox.add(key_of(ticket.duty.inbox()))
    @request.add(ticket.request)
  }
}

fn key_of(inbox: Inbox) -> Text {
  match inbox {
    :person(name) => "person {name}"
    :buyers => "buyers"
    :office => "office"
  }
}

data Counter { last: TicketId }

pub type Inboxes {
  pub readonly tickets: store.Table<TicketId, Ticket, store.InMemory, TicketIndexes> =
    store.Table(),

  // This has one row. It's a table because a change to a plain field wakes every waiting client.
  counters: store.Table<Text, Counter> = store.Table(),
}

pub Inboxes is store.Tables

pub fn Inboxes.new() -> Inboxes { Inboxes {} }

pub fn Inboxes.tickets_about(self, request: RequestId) -> List<(TicketId, Ticket)> {
  @tickets.all_with_key(it => it.request, request).to_list()
}

// Returns the oldest tickets in any of these inboxes whose numbers are above `after`.
pub fn Inboxes.page(
  self,
  inboxes: [Inbox],
  after: TicketId,
  size: Size,
) -> List<(TicketId, Ticket)> {
  var found = inboxes.flat_map(inbox => {
    @tickets.all_with_key(it => it.inbox, key_of(inbox)).after(after).limit(size).to_list()
  })

  found.sort_by(((id, _)) => id)
  found.truncate(size)
  found
}

// Leaves the request with a ticket for each of these duties, and no others. A duty that already has
// one keeps its number.
pub fn Inboxes.assign(edit self, request: RequestId, duties: [Duty]) {
  held = @tickets_about(request)
  for (id, ticket) in held {
    if not duties.has(ticket.duty) { @tickets.remove(id) }
  }

  for duty in duties {
    if held.any(((_, ticket)) => ticket.duty == duty) { continue }
    id = (@counters.get("tickets")?.last else TicketId(0)) + 1
    @counters.put("tickets", Counter { last: id })
    @tickets.insert(id, Ticket { request, duty })
  }
}

// Whether a ticket that was there before now says something else.
pub fn Inboxes.has_edits_since(self, before: Inboxes) -> Bool {
  not @tickets.all_changes(before.tickets, (_, earlier, later) => earlier is none or later is none)
}

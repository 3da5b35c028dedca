// Every inbox's tickets. A ticket is one duty under a number that's never used again. It's never
// edited, so answering a number means answering exactly what was delivered under it.
import server/store
import ./duties { Duty, Inbox }
import ./values { RequestId, TicketId }

pub data Ticket { request: RequestId, duty: Duty }

pub data TicketIndexes { inbox: store.Index<Text>, request: store.Index<RequestId> }

pub TicketIndexes is store.Indexes<TicketId, Ticket> {
  fn add_keys(edit self, _id: TicketId, ticket: Ticket) {
    @inbox.add(key_of(ticket.duty.inbox()))
    @request.add(ticket.request)
  }
}

fn key_of(inbox: Inbox) -> Text {
  match inbox {
    :person(name) => "person {name}"
    :buyers => "buyers"
    :office => "office"
  }
}

data Counter { last: TicketId }

pub type Inboxes {
  pub readonly tickets: store.Table<TicketId, Ticket, store.InMemory, TicketIndexes> =
    store.Table(),

  // This has one row. It's a table because a change to a plain field wakes every waiting client.
  counters: store.Table<Text, Counter> = store.Table(),
}

pub Inboxes is store.Tables

pub fn Inboxes.new() -> Inboxes { Inboxes {} }

pub fn Inboxes.tickets_about(self, request: RequestId) -> List<(TicketId, Ticket)> {
  claim every (id, ticket) in result {
    @tickets.row(id) == some(ticket) and ticket.request == request
  }

  claim every id: TicketId {
    if @tickets.row(id) is some(ticket) and ticket.request == request { result.has((id, ticket)) }
  }

  @tickets.all_with_key(it => it.request, request).to_list()
}

pub fn Inboxes.duties_about(self, request: RequestId) -> List<Duty> {
  claim every duty: Duty { result.has(duty) == @has_ticket(request, duty) }

  @tickets_about(request).map(((_, ticket)) => ticket.duty)
}

// Returns the lowest numbers above `after` of the tickets in any of these inboxes.
pub fn Inboxes.page(self, inboxes: [Inbox], after: TicketId, size: Size) -> List<TicketId> {
  claim every id in result {
    @tickets.row(id) is some(ticket) and inboxes.has(ticket.duty.inbox())
  }

  var found = inboxes.flat_map(inbox => @page_of(inbox, after, size))
  found.sort()
  found.truncate(size)
  found
}

fn Inboxes.page_of(self, inbox: Inbox, after: TicketId, size: Size) -> List<TicketId> {
  claim every id in result {
    @tickets.row(id) is some(ticket) and ticket.duty.inbox() == inbox
  }

  @tickets.all_with_key(it => it.inbox, key_of(inbox)).after(after).limit(size).keys()
}

// Whether `assign` would have nothing to do.
pub fn Inboxes.has_just(self, request: RequestId, duties: [Duty]) -> Bool {
  claim if result { @are_assigned(request, duties) }

  held = @tickets_about(request)
  held.all(((_, ticket)) => duties.has(ticket.duty))
    and duties.all(duty => held.any(((_, ticket)) => ticket.duty == duty))
}

// Leaves the request with a ticket for each of these duties, and no others. A duty that already has
// one keeps its number.
pub fn Inboxes.assign(edit self, request: RequestId, duties: [Duty]) {
  claim @are_assigned(request, duties)
  claim @follow_from(old self, request, duties)
  claim every id: TicketId {
    if @tickets.row(id) is some(ticket) and (old @tickets).row(id) is none {
      duties.has(ticket.duty) and not (old self).has_ticket(request, ticket.duty)
    }
  }

  held = @tickets_about(request)
  for done, duty in duties {
    invariant every earlier in duties[..done] { @has_ticket(request, earlier) }
    invariant @last_number() >= (old self).last_number()
    invariant every id: TicketId {
      if (old @tickets).row(id) is some(ticket) {
        @tickets.row(id) == some(ticket)
      } else if @tickets.row(id) is some(ticket) {
        ticket.request == request
          and duties.has(ticket.duty)
          and not (old self).has_ticket(request, ticket.duty)
          and (old self).last_number() < id <= @last_number()
      } else {
        true
      }
    }

    if held.any(((_, ticket)) => ticket.duty == duty) { continue }
    id = @last_number() + 1
    @counters.put("tickets", Counter { last: id })
    @tickets.insert(id, Ticket { request, duty })
  }

  spec added = self
  for done, (id, ticket) in held {
    invariant every number: TicketId {
      @tickets.row(number)
        == if held[..done].any(((gone, was)) => gone == number and not duties.has(was.duty)) {
          none
        } else {
          added.tickets.row(number)
        }
    }

    if not duties.has(ticket.duty) { @tickets.remove(id) }
  }
}

// Whether the request has a ticket for each of these duties, and for nothing else.
pub spec fn Inboxes.are_assigned(self, request: RequestId, duties: [Duty]) -> Bool {
  (every duty in duties { @has_ticket(request, duty) }) and every id: TicketId {
    if @tickets.row(id) is some(ticket) and ticket.request == request { duties.has(ticket.duty) }
  }
}

pub spec fn Inboxes.has_any_about(self, request: RequestId) -> Bool {
  any id: TicketId {
    @tickets.row(id) is some(ticket) and ticket.request == request
  }
}

pub spec fn Inboxes.are_all_counted(self) -> Bool {
  every id: TicketId { @tickets.row(id) is none or id <= @last_number() }
}

pub spec fn Inboxes.has_ticket(self, request: RequestId, duty: Duty) -> Bool {
  any id: TicketId { @tickets.row(id) == some(Ticket { request, duty }) }
}

// Whether no ticket was edited, the only ones to go were this request's that aren't among the
// duties, and each new one is this request's and has a number that's higher than any before.
pub spec fn Inboxes.follow_from(self, before: Inboxes, request: RequestId, duties: [Duty]) -> Bool {
  @last_number() >= before.last_number() and every id: TicketId {
    match (before.tickets.row(id), @tickets.row(id)) {
      (some(earlier), some(later)) => earlier == later
      (some(gone), none) => gone.request == request and not duties.has(gone.duty)
      (none, some(added)) =>
        added.request == request and before.last_number() < id <= @last_number()
      (none, none) => true
    }
  }
}

// Whether every ticket whose number had been given out before is as it was then.
pub spec fn Inboxes.has_only_new_or_same(self, before: Inboxes) -> Bool {
  @last_number() >= before.last_number() and every id: TicketId {
    @tickets.row(id) is none
      or id > before.last_number()
      or @tickets.row(id) == before.tickets.row(id)
  }
}

fn Inboxes.last_number(self) -> TicketId { @counters.get("tickets")?.last else TicketId(0) }

// Whether a ticket that was there before now says something else.
pub fn Inboxes.has_edits_since(self, before: Inboxes) -> Bool {
  not @tickets.all_changes(before.tickets, (_, earlier, later) => earlier is none or later is none)
}

// Whether each ticket that's new has a number above all that had been given out before.
pub fn Inboxes.has_only_new_numbers_since(self, before: Inboxes) -> Bool {
  was = before.last_number()
  last = @last_number()
  was <= last
    and @tickets.all_changes(
      before.tickets,
      (id, earlier, _) => earlier is not none or was < id <= last,
    )
}

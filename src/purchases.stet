// The stored requests and their tickets. Each edit of a request goes through `save`, which keeps
// the two in step.
import time
import server/store
import ./access { Caller }
import ./duties { Answer, duties_for, may_issue_spec }
import ./footprints
import ./inboxes { Inboxes }
import ./lines { Lines }
import ./moves { Move, what_stands }
import ./policy { Policy }
import ./refusal { Refusal }
import ./requests { Request }
import ./values { Name, RequestId, TicketId }

// Requests are kept for good, so this stops one runaway client from filling the store.
const max_daily_requests = 1_000

pub data RequestIndexes {
  reference: store.Index<(Name, Name)>,
  day: store.Index<(Name, time.Date)>,
  requester: store.Index<Name>,
  buyer: store.Index<Name>,
  open: store.Index<RequestId>,
  footprint: store.Index<Int>,
}

pub RequestIndexes is store.Indexes<RequestId, Request> {
  fn add_keys(edit self, id: RequestId, request: Request) {
    @reference.add_unique((request.submitter(), request.reference))
    @day.add((request.submitter(), time.date(request.submitted)))
    @requester.add(request.requester)
    if request.status is :taken(buyer) { @buyer.add(buyer) }
    if request.status is :open { @open.add(id) }
    if not request.status.is_closed() { @footprint.add(footprints.of_request(request)) }
  }
}

pub type Purchases {
  pub readonly requests: store.Table<RequestId, Request, store.InMemory, RequestIndexes> =
    store.Table(),
  pub readonly inboxes: Inboxes = Inboxes.new(),
}

pub Purchases is store.Tables

pub fn Purchases.new() -> Purchases { Purchases {} }

// Whether there are tickets about exactly the requests that aren't closed.
pub spec fn Purchases.is_in_order(self) -> Bool {
  @inboxes.are_all_counted() and every id: RequestId {
    @inboxes.has_any_about(id)
      == (@requests.row(id) is some(request) and request.status is :open | :rejected(_))
  }
}

pub fn Purchases.request(self, id: RequestId) -> Request {
  @requests.get(id) else fail Refusal.no_request
}

// Returns the lowest ids above `after` of the caller's requests. Those are their own, and
// for a buyer the ones that they took too. The office has everyone's.
pub fn Purchases.page(
  self,
  policy: Policy,
  caller: Caller,
  after: RequestId,
  size: Size,
) -> List<RequestId> {
  claim every id in result {
    @requests.row(id) is some(request) and is_listed_for(caller, request, policy)
  }

  :person(name) = caller else return @requests.all().after(after).limit(size).keys()
  var ids = @requests.all_with_key(it => it.requester, name).after(after).limit(size).keys()
  if policy.known_person(name).is_buyer {
    ids += @requests.all_with_key(it => it.buyer, name).after(after).limit(size).keys()
  }

  ids.sort()
  ids.dedup()
  ids.truncate(size)
  ids
}

spec fn is_listed_for(caller: Caller, request: Request, policy: Policy) -> Bool {
  :person(name) = caller else return true
  request.requester == name or (request.status == :taken(name) and caller.is_buyer(policy))
}

pub fn Purchases.open_requests(
  self,
  after: RequestId,
  last: RequestId,
  count: Size,
) -> List<RequestId> {
  @requests.all_by(it => it.open).after(after).through(last).limit(count).keys()
}

// Returns about how many bytes the largest request takes, of those that aren't closed.
pub fn Purchases.largest_footprint(self) -> Int {
  @requests.all_by(it => it.footprint).reversed().limit(1).map(row => row.walk_key()).first() else 0
}

// Sending the same request again returns the first one's id, unless that's closed or someone else
// now has it.
pub fn Purchases.submit(
  edit self,
  policy: Policy,
  requester: Name,
  reference: Name,
  lines: Lines,
  now: Moment,
) -> RequestId {
  claim if succeeds {
    @requests.row(result) is some(request)
      and (request.requester, request.reference) == (requester, reference)
      and if (old self).is_in_order() { @inboxes.has_any_about(result) }
  }

  if @requests.find(it => it.reference, (requester, reference)) is some((id, earlier)) {
    if earlier.requester != requester or earlier.lines != lines { fail Refusal.exists }
    earlier.check_not_closed()
    return id
  }

  check_funds(policy, lines)
  if @requests.count_by(it => it.day, (requester, time.date(now))) >= max_daily_requests {
    fail Refusal.quota
  }

  id = RequestId(@requests.size() + 1)
  if @requests.has(id) { panic("requests are never removed") }
  department = policy.person(requester).department
  @save(policy, id, Request(requester, department, reference, lines, now), now)
  id
}

pub fn Purchases.answer(
  edit self,
  policy: Policy,
  caller: Caller,
  id: TicketId,
  answer: Answer,
  now: Moment,
) {
  name = caller.person_name()
  ticket = @inboxes.tickets.get(id) else fail Refusal.gone
  if not caller.holds(ticket, policy) { fail Refusal.forbidden }

  // A ticket grants nothing by itself, since an absence may have ended or a limit been lowered.
  var request = @request(ticket.request)
  if not duties_for(request, policy, now).has(ticket.duty) { fail Refusal.gone }

  match (answer, ticket.duty) {
    (:approve, :sign(question)) => request.approve(question, proof_only(policy), now)
    (:reject(reason), :sign(question)) => request.reject(question, reason)
    (:take, :buy(_)) => request.take(name, policy)
    else => fail Refusal.forbidden
  }

  @save(policy, ticket.request, request, now)
}

// Only the requester may amend, so nobody can write a line and then approve it.
pub fn Purchases.amend(
  edit self,
  policy: Policy,
  caller: Caller,
  id: RequestId,
  lines: Lines,
  now: Moment,
) {
  var request = @request(id)
  if caller.person_name() != request.requester { fail Refusal.forbidden }
  check_funds(policy, lines)
  request.amend(lines)
  @save(policy, id, request, now)
}

pub fn Purchases.withdraw(edit self, policy: Policy, caller: Caller, id: RequestId, now: Moment) {
  var request = @request(id)
  caller.check_is_office_or(request.requester)
  request.withdraw()
  @save(policy, id, request, now)
}

pub fn Purchases.hand_over(edit self, policy: Policy, id: RequestId, name: Name, now: Moment) {
  claim if (old self).is_in_order() { @is_in_order() }

  var request = @request(id)
  policy.check_has_person(name)
  request.check_not_closed()
  if name == request.requester { return }
  request.hand_over(name)

  // Every ticket's line names the requester, so none of them can keep its number.
  @inboxes.assign(id, [])
  prove if (old self).is_in_order() { @inboxes.are_all_counted() }
  prove every other: RequestId {
    other == id or @inboxes.has_any_about(other) == (old @inboxes).has_any_about(other)
  }

  @save(policy, id, request, now)
}

// Gives a request the tickets that a sweep worked out, as far as they may be issued now. If the
// request has changed since, it was routed then. If the policy has, another sweep will follow, and
// dropping the whole move would let frequent changes put it off for good. Returns whether all of
// it was made.
pub fn Purchases.reroute(edit self, policy: Policy, move: Move, now: Moment) -> Bool {
  claim identical(@requests, old @requests)
  claim if (old self).is_in_order() { @is_in_order() }
  claim @inboxes.follow_from(old @inboxes, move.request, move.duties)
  claim if @requests.row(move.request) != move.seen.purchases.requests.row(move.request) {
    identical(self, old self)
  }

  // **Authority.** A new ticket is one that was planned, and that may be issued now.
  claim @has_issued_rightly_since(old self, policy, now)
  claim every id: TicketId {
    if @inboxes.tickets.row(id) is some(ticket) and (old @inboxes).tickets.row(id) is none {
      move.duties.has(ticket.duty)
    }
  }

  // **Progress.** Each such ticket is issued, whatever has become of the request's others.
  claim if @requests.row(move.request) is some(request)
      and move.seen.purchases.requests.row(move.request) == some(request) {
    every duty in move.duties {
      if may_issue_spec(duty, request, policy, now) { @inboxes.has_ticket(move.request, duty) }
    }
  }

  // The whole move is made if they all may be, as they may if the route is still the same.
  claim if @requests.row(move.request) is some(request)
      and move.seen.purchases.requests.row(move.request) == some(request)
      and (move.duties == duties_for(request, policy, now)
        or every duty in move.duties { may_issue_spec(duty, request, policy, now) }) {
    @inboxes.are_assigned(move.request, move.duties)
  }

  held = @inboxes.duties_about(move.request)
  prove not move.duties.is_empty() and move.duties.has(move.duties[0])
  duties = @requests.read(move.request, request => {
    if move.seen.purchases.requests.read(move.request, seen => seen == request) == some(true) {
      what_stands(move.duties, held, request, policy, now)
    } else {
      []
    }
  }) else return false

  if duties.is_empty() { return false }  // It keeps the tickets that it has, or it would be lost.
  @inboxes.assign(move.request, duties)
  prove @inboxes.has_ticket(move.request, duties[0])
  duties == move.duties
}

// Whether each ticket that's new is about an open request, and may be issued now.
pub spec fn Purchases.has_issued_rightly_since(
  self,
  before: Purchases,
  policy: Policy,
  now: Moment,
) -> Bool {
  every id: TicketId {
    if @inboxes.tickets.row(id) is some(ticket) and before.inboxes.tickets.row(id) != some(ticket) {
      @requests.row(ticket.request) is some(request)
        and request.status is :open
        and may_issue_spec(ticket.duty, request, policy, now)
        and if ticket.duty is :buy(lines) { lines == request.lines }
    }
  }
}

fn check_funds(policy: Policy, lines: Lines) {
  if not lines.all(line => policy.funds.has(line.fund)) { fail Refusal.no_fund }
}

fn Purchases.save(edit self, policy: Policy, id: RequestId, take request: Request, now: Moment) {
  claim if (old self).is_in_order() { @is_in_order() }
  claim @requests.row(id) is some(saved)
    and @inboxes.are_assigned(id, duties_for(saved, policy, now))

  @inboxes.assign(id, duties_for(request, policy, now))
  @requests.put(id, request)
}

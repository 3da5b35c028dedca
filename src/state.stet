// The stored data, and the rules that every change to it has to follow.
import server/saved_state
import server/store
import ./access { Tokens }
import ./duties { has_authority }
import ./inboxes { Ticket }
import ./policy { Policy }
import ./purchases { Purchases }
import ./sweeps { PolicyChanges }
import ./values { RequestId }

pub data State {
  policy: Policy = Policy.new(),
  tokens: Tokens = Tokens.new(),
  purchases: Purchases = Purchases.new(),
  policy_changes: PolicyChanges = PolicyChanges.new(),
}

pub State is store.Tables { policy_changes as "sweeps" }

pub const database = saved_state.Database<State>.new()

pub State is saved_state.Stored {
  // This runs after every change, and nothing is saved if a rule is broken. Each `proved require`
  // shows that no command or sweep can break its rule.
  fn rules(before: State, after: State, edit tx: saved_state.Tx) {
    closed_stay =
      tx.keeps_rule("a closed request never changes", keeps_closed_requests(before, after))
    proved require closed_stay

    (was, inboxes) = (before.purchases.inboxes, after.purchases.inboxes)
    numbers_rise = tx.keeps_rule(
      "a ticket's number is never used again",
      inboxes.has_only_new_numbers_since(was),
    )
    proved require numbers_rise

    only_approved = tx.keeps_rule(
      "buyers are offered only approved requests",
      offers_only_approved(before, after),
    )
    proved require only_approved

    only_with_authority = tx.keeps_rule(
      "nobody is asked to sign without the authority",
      asks_only_with_authority(before, after, tx.now),
    )
    proved require only_with_authority

    tickets_stay = not inboxes.has_edits_since(was)
    tx.guard_rule("a ticket is never edited", tickets_stay)
    tx.guard_rule("a request is in an inbox until it's closed", loses_no_request(before, after))

    // Those two depend on rows that a change doesn't read, so they're proved from the first change
    // on.
    if not tx.skips_proof {
      proved require if before.purchases.is_in_order() { after.purchases.is_in_order() }
      proved require if before.purchases.is_in_order() { tickets_stay }
    }
  }
}

pub proof fn new_state_is_in_order() { claim State {}.purchases.is_in_order() }

fn keeps_closed_requests(before: State, after: State) -> Bool {
  after.purchases.requests.all_old_rows(
    before.purchases.requests,
    request => not request.status.is_closed(),
  )
}

fn offers_only_approved(before: State, after: State) -> Bool {
  after.purchases.inboxes.tickets.all_changes(before.purchases.inboxes.tickets, (_, _, ticket) => {
    some(Ticket { request: id, duty: :buy(lines) }) = ticket else return true
    after.purchases.requests.read(id, request => {
      request.status is :open and request.lines == lines and request.is_approved(after.policy)
    }) else false
  })
}

fn asks_only_with_authority(before: State, after: State, now: Moment) -> Bool {
  after.purchases.inboxes.tickets.all_changes(before.purchases.inboxes.tickets, (_, _, ticket) => {
    some(Ticket { request: id, duty: :sign(question) }) = ticket else return true
    after.purchases.requests.read(
      id,
      request => has_authority(question, request, after.policy, now),
    ) else false
  })
}

// A request could be lost by saving it without a ticket, or by removing its last one.
fn loses_no_request(before: State, after: State) -> Bool {
  now = after.purchases
  now.requests.all_changes(before.purchases.requests, (id, _, _) => is_accounted_for(now, id))
    and now.inboxes.tickets.all_old_rows(
      before.purchases.inboxes.tickets,
      ticket => is_accounted_for(now, ticket.request),
    )
}

fn is_accounted_for(purchases: Purchases, id: RequestId) -> Bool {
  is_closed = purchases.requests.read(id, request => request.status.is_closed()) else return false
  is_closed == (purchases.inboxes.tickets.count_by(it => it.request, id) == 0)
}

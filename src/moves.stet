// Works out a request's new tickets from a snapshot, so that no writer has to wait for routing.
import ./duties { Duty, duties_for, may_issue_spec, may_issue }
import ./policy { Policy }
import ./requests { Request }
import ./state { State }
import ./values { RequestId }

pub type Move {
  pub readonly seen: Frozen<State>,
  pub readonly seen_at: Moment,
  pub readonly request: RequestId,
  pub readonly duties: List<Duty>,
}
  // They're the duties of an open request, as things were then.
  claim @seen.purchases.requests.row(@request) is some(request)
    and request.status is :open
    and @duties == duties_for(request, @seen.policy, @seen_at)

  // So it can't leave a request with no ticket.
  claim not @duties.is_empty()

// Returns none if the request isn't open, or already has the right tickets.
pub fn plan(seen: Frozen<State>, id: RequestId, now: Moment) -> Move? {
  claim if result is some(move) {
    identical(move.seen, seen) and move.request == id and move.seen_at == now
  }

  claim if result is none
      and seen.purchases.requests.row(id) is some(request)
      and request.status is :open {
    seen.purchases.inboxes.are_assigned(id, duties_for(request, seen.policy, now))
  }

  duties = try (seen.purchases.requests.read(id, request => {
    if request.status is :open { some(duties_for(request, seen.policy, now)) } else { none }
  }) else panic("requests are never removed"))

  if seen.purchases.inboxes.has_just(id, duties) { return none }
  Move { seen, seen_at: now, request: id, duties }
}

// Leaves out the planned duties that have no ticket yet, and can't be given one now. Where that
// leaves a list without its signer, it keeps those of its tickets that are still good.
pub fn what_stands(
  planned: [Duty],
  held: [Duty],
  request: Request,
  policy: Policy,
  now: Moment,
) -> List<Duty> {
  claim every duty in planned {
    result.has(duty) == (held.has(duty) or may_issue_spec(duty, request, policy, now))
  }

  claim every duty in result { planned.has(duty) or held.has(duty) }
  claim if (every duty in planned { may_issue_spec(duty, request, policy, now) }) {
    every duty in result { planned.has(duty) }
  }

  lapsed = planned.filter(duty => not held.has(duty) and not may_issue(duty, request, policy, now))
  kept = held.filter(duty => {
    lapsed.any(other => other.list() == duty.list()) and may_issue(duty, request, policy, now)
  })

  planned.filter(duty => not lapsed.has(duty)) + kept
}

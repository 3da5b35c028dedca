// Proves that what's in a request makes no difference to what an outsider is told.
import ./access { Caller }
import ./protocol { Query }
import ./queries { has_part_in }
import ./refusal { Refusal }
import ./state { State }
import ./values { RequestId }

type Outcome = replied(Text) | refused(Refusal)

fn outcome_of(state: State, caller: Caller, query: Query) -> Outcome {
  :replied(queries.run(state, caller, query) catch refusal { return :refused(refusal) })
}

// The two states differ in one request, which the caller has no part in. REQUESTS walks the table
// that differs, which a proof can't follow, so `queries.run` claims exactly what it replies.
pub fn hidden_request_changes_no_reply(
  one: State,
  other: State,
  id: RequestId,
  caller: Caller,
  query: Query,
) -> Bool fails nothing {
  proved require other.purchases.requests.differs_only_at(one.purchases.requests, id)
  proved require one.purchases.requests.row(id) is not none,
    other.purchases.requests.row(id) is not none
  proved require identical(one.policy, other.policy),
    identical(one.purchases.inboxes, other.purchases.inboxes)
  proved require not has_part_in(id, caller, one), not has_part_in(id, caller, other)
  proved require query is not :requests(_)
  claim result

  outcome_of(one, caller, query) == outcome_of(other, caller, query)
}

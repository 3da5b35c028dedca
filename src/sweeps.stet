// Says when tickets have to be brought up to date, and whose are next. That's when the policy
// changes, an absence begins or ends, or the clock is set back. Answers don't depend on a sweep,
// since each is checked against the policy as it is then.
import server/store
import ./state { State }
import ./values { RequestId }

// One request can have 200 tickets to replace, so this keeps a batch to some thousands of rows.
const batch_size = 10

const only_row = "asked"

// Counts the changes that call for a sweep. It needn't be saved, since one runs at every start.
pub type Sweeps { counts: store.Table<Text, Int, store.Unsaved> = store.Table() }

pub Sweeps is store.Tables { removed = ["rows"] }

pub fn Sweeps.new() -> Sweeps { Sweeps {} }

pub fn Sweeps.ask_for_one(edit self) { @counts.put(only_row, @times_asked() + 1) }

pub fn Sweeps.times_asked(self) -> Int { @counts.get(only_row) else 0 }

// One pass through the requests that are open. It goes on to its end even if it's outdated, or
// frequent changes could keep it from the last of them.
pub type Sweep {
  pub readonly times_asked: Int,
  began: Moment,
  pub readonly good_until: Moment?,  // when someone next leaves or returns
  last: RequestId,                   // Later ones are routed as they're submitted.
  last_done: RequestId = RequestId(0),
  was_outdated: Bool = false,  // The clock may go back and then catch up before the sweep ends.
}

pub fn Sweep.new(state: State, now: Moment) -> Sweep {
  Sweep {
    times_asked: state.sweeps.times_asked(),
    began: now,
    good_until: state.policy.next_absence_change(now),
    last: RequestId(state.purchases.requests.size()),
  }
}

// Returns the next requests to route, or none of them once it has been through them all.
pub fn Sweep.next_batch(edit self, state: State, now: Moment) -> List<RequestId> {
  @was_outdated = @is_outdated(state, now)
  batch = state.purchases.open_requests(@last_done, @last, batch_size)
  @last_done = batch.last() else @last
  batch
}

// Whether another sweep has to follow this one.
pub fn Sweep.is_outdated(self, state: State, now: Moment) -> Bool {
  @was_outdated
    or state.sweeps.times_asked() != @times_asked
    or now < @began
    or (@good_until is some(change) and change <= now)
}

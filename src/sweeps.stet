// Moves tickets when the policy changes, an absence begins or ends, or the clock is set back. A
// sweep goes through the open requests a batch at a time, so that other writers get their turns.
// Answers don't depend on it, since each is checked against the policy as it is then.
import server/store
import ./policy { Policy }
import ./purchases { Purchases }
import ./values { RequestId }

// One request can have 200 tickets to replace, so this keeps a batch to some thousands of rows.
const batch_size = 10

const only_row = "sweep"

data Sweep {
  due: Moment,                   // when the next batch runs
  last_done: RequestId? = none,  // none until the first batch has run
  again_at: Moment? = none,      // when the sweep after this one is due
}

data SweepIndexes { due: store.Due }

SweepIndexes is store.Indexes<Text, Sweep> {
  fn add_keys(edit self, _key: Text, sweep: Sweep) { @due.add(sweep.due) }
}

pub type Sweeps { rows: store.Table<Text, Sweep, store.InMemory, SweepIndexes> = store.Table() }

pub Sweeps is store.Tables

pub fn Sweeps.new() -> Sweeps { Sweeps {} }

pub fn Sweeps.times(self) -> store.Times<Text> { @rows.times(it => it.due) }

// A sweep that's under way finishes first, or frequent changes could keep it from the last
// requests.
pub fn Sweeps.ask_for_one(edit self, now: Moment) {
  @rows.put(only_row, Sweep { due: now, last_done: @rows.get(only_row)?.last_done, again_at: now })
}

// Runs a batch of the sweep that's due.
pub fn Sweeps.step(edit self, edit purchases: Purchases, policy: Policy, now: Moment) {
  claim identical(purchases.requests, (old purchases).requests)

  sweep = @rows.get(only_row) else panic("a sweep is due")
  again_at = if sweep.last_done is none { policy.next_absence_change(now) } else { sweep.again_at }
  batch = purchases.open_requests(sweep.last_done else RequestId(0), batch_size)
  for id in batch { purchases.reroute(policy, id, now) }

  // The scheduler only accepts a step that moves its row's time.
  soon = sweep.due + 1ms
  if batch.size == batch_size {
    @rows.put(only_row, Sweep { due: soon, last_done: batch.last(), again_at })
  } else if again_at is some(time) {
    @rows.put(only_row, Sweep { due: max(time, soon) })
  } else {
    @rows.remove(only_row)
  }
}

// Whether tickets may be out of date.
pub fn Sweeps.is_due(self, now: Moment) -> Bool {
  @rows.get(only_row) is some(sweep) and sweep.due <= now
}

// A sweep brings waiting tickets up to date. This says what calls for one, whose tickets are next
// and how moving them can end, and sweeper.stet does the work. Answers don't depend on a sweep,
// since each is checked against the policy as it is then.
import server/store
import ./state { State, database }
import ./values { RequestId }

// One request can have 200 tickets to replace, so this keeps a batch to some thousands of rows.
const batch_size = 10

const retry_after = 5s

// One pass through the requests that are open. It goes on to its end even if it's outdated, or
// frequent changes could keep it from the last of them.
pub type Sweep {
  // How things stood when it began.
  began: Moment,
  policy_changes: Int,
  late_commands: Int,
  pub readonly good_until: Moment?,  // when someone next leaves or returns
  last: RequestId,                   // Later ones are routed as they're submitted.

  // How it has gone.
  last_done: RequestId = RequestId(0),
  was_outdated: Bool = false,   // The clock may go back and then catch up before the sweep ends.
  pub readonly stuck: Int = 0,  // how many requests' new tickets couldn't be saved
}

// Here and below, `late_commands` is the count from `LateCommands`.
pub fn Sweep.new(state: State, late_commands: Int, now: Moment) -> Sweep {
  Sweep {
    began: now,
    policy_changes: state.policy_changes.count(),
    late_commands,
    good_until: state.policy.next_absence_change(now),
    last: RequestId(state.purchases.requests.size()),
  }
}

// Returns the next requests to route, or none of them once it has been through them all.
pub fn Sweep.next_batch(
  edit self,
  state: State,
  late_commands: Int,
  now: Moment,
) -> List<RequestId> {
  @was_outdated = @is_outdated(state, late_commands, now)
  batch = state.purchases.open_requests(@last_done, @last, batch_size)
  @last_done = batch.last() else @last
  batch
}

// ## How a move ends

// What came of trying to move some requests' tickets. Those of a batch that didn't move are tried
// again at once, each by itself. If one's plan lapses then too, it waits for the next sweep, and if
// it's unsaved then too, it's stuck.
pub type MoveOutcome =
  | done                     // They all have their planned tickets, or needed no new ones.
  | lapsed(List<RequestId>)  // These changed, or their plans were no longer lawful when saved.
  | unsaved                  // There was no room, the disk failed or the work was stopped.
  | canceled                 // They weren't routed, because the server is stopping.

pub fn Sweep.count_stuck(edit self) { @stuck += 1 }

// ## What calls for a sweep
// One runs when the server starts. Another follows as soon as the last is outdated, or else when
// its longest rest is over.

pub fn Sweep.is_outdated(self, state: State, late_commands: Int, now: Moment) -> Bool {
  has_policy_changed = state.policy_changes.count() != @policy_changes
  has_someone_left_or_returned = @good_until is some(change) and change <= now
  may_have_missed_a_command = late_commands != @late_commands
  was_clock_set_back = now < @began

  has_policy_changed
    or has_someone_left_or_returned
    or may_have_missed_a_command
    or was_clock_set_back
    or @was_outdated
}

pub fn Sweep.longest_rest(self) -> Duration {
  if @stuck > 0 { retry_after } else { forever }
}

// Counts the commands that set a list, a limit or absences. It's in the store so that none can be
// saved without being counted, and it's a table because a change to a plain field wakes every
// waiting client. It needn't outlast a restart.
pub type PolicyChanges { counts: store.Table<Text, Int, store.Unsaved> = store.Table() }

pub PolicyChanges is store.Tables { removed = ["rows"] }

const only_row = "count"

pub fn PolicyChanges.new() -> PolicyChanges { PolicyChanges {} }

pub fn PolicyChanges.add(edit self) { @counts.put(only_row, @count() + 1) }

pub fn PolicyChanges.count(self) -> Int { @counts.get(only_row) else 0 }

// Counts the commands that were under way as an absence began or ended, which a sweep may have
// missed, since it sees only what's saved. That's known only after the save, so this count is kept
// out of the store, where adding to it could fail.
pub shared port LateCommands = Tally { add, count }

pub data Tally { total: Int = 0 }

fn Tally.add(edit self) { @total += 1 }

fn Tally.count(self) -> Int { @total }

// Call this once a command is saved.
pub fn count_if_late(routed_at: Moment) {
  now = Clock.now()
  change = database.state().policy.next_absence_change(min(routed_at, now)) else return
  if change <= max(routed_at, now) { LateCommands.add() }
}

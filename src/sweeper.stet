// Runs a sweep in the background whenever sweeps.stet calls for one. However long a request takes
// to route, other writers wait only while its tickets are saved. One whose tickets can't be saved
// is left for later, and holds up no others.
import cores
import tasks
import server/rules
import ./moves
import ./room
import ./state { database }
import ./sweeps { LateCommands, MoveOutcome, Sweep }
import ./values { RequestId }

const check_interval = 1s
const store_clock_tick = 1ms  // A change's time is rounded down to this.

// Runs until it's canceled.
pub fn run() {
  var was_stuck = false
  while tasks.yield_now() {
    var sweep = Sweep(database.state(), LateCommands.count(), Clock.now())

    // Until the store's time has caught up, an absence that has just begun gives no authority.
    _ = tasks.sleep(store_clock_tick)
    go_through(edit sweep)
    if sweep.stuck > 0 and not was_stuck {
      Log.line(
        "the new tickets of {sweep.stuck} requests can't be saved yet, and will be tried again"
      )
    }

    was_stuck = sweep.stuck > 0
    tasks.limit_waits(sweep.longest_rest(), () => wait_until_outdated(sweep))
  }
}

fn go_through(edit sweep: Sweep) {
  while tasks.yield_now() {
    batch = sweep.next_batch(database.state(), LateCommands.count(), Clock.now())
    if batch.is_empty() { break }
    left = match try_to_move(batch) {
      :done | :canceled => continue
      :lapsed(ids) => ids
      :unsaved => batch
    }

    // A request that's tried alone has its own room, and far less time for its plan to lapse.
    for id in left {
      if try_to_move([id]) is :unsaved { sweep.count_stuck() }
    }
  }
}

fn try_to_move(batch: [RequestId]) -> MoveOutcome {
  tasks.isolated(() => move_tickets(batch)) catch _ { :unsaved }
}

fn move_tickets(batch: [RequestId]) -> MoveOutcome {
  (seen, now) = (database.state(), Clock.now())
  planned =
    cores.compute(() => batch.filter_map(id => moves.plan(seen, id, now))) else return :canceled
  if planned.is_empty() { return :done }

  memory = room.measure()
  database.change(rules.no_caller(), (state, tx) => {
    tx.allow_when_full()
    before = copy state
    var lapsed = List<RequestId>()
    for move in planned {
      invariant state.purchases.inboxes.has_only_new_or_same(before.purchases.inboxes)
      invariant state.purchases.has_issued_rightly_since(before.purchases, state.policy, tx.now)

      if not state.purchases.reroute(state.policy, move, tx.now) { lapsed.push(move.request) }
    }

    room.check(memory, :sweep, before, state)
    if lapsed.is_empty() { MoveOutcome.done } else { :lapsed(lapsed) }
  })
}

// Returns early if it's canceled or out of time.
fn wait_until_outdated(sweep: Sweep) {
  while not tasks.is_canceled() {
    (late_commands, now) = (LateCommands.count(), Clock.now())
    if sweep.is_outdated(database.state(), late_commands, now) { return }

    // Only a change in the store wakes it, so it also looks again at regular intervals.
    news = database.watch(state => sweep.is_outdated(state, late_commands, now)) catch _ { return }
    left = sweep.good_until.map(change => change - Clock.now()) else forever
    _ = news.key.wait_until(min(left, check_interval), () => news.is_due())
  }
}

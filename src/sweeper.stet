// Runs sweeps in the background. However long a request takes to route, other writers wait only
// while its tickets are saved. One whose tickets can't be saved is left for later, and holds up no
// others.
import cores
import tasks
import server/rules
import ./moves
import ./room
import ./state { database }
import ./sweeps { Sweep }
import ./values { RequestId }

const retry_after = 5s
const clock_check_interval = 1s
const store_clock_tick = 1ms  // A change's time is rounded down to this.

// Counts the commands that a sweep may have missed. It's not in the store, so counting can't fail.
pub shared port LateCommands = Tally { add, count }

pub data Tally { total: Int = 0 }

fn Tally.add(edit self) { @total += 1 }

fn Tally.count(self) -> Int { @total }

// Call this once a command is saved. A sweep sees only what's saved, so if an absence began or
// ended while the command was under way, another has to follow.
pub fn note_command(routed_at: Moment) {
  now = Clock.now()
  change = database.state().policy.next_absence_change(min(routed_at, now)) else return
  if change <= max(routed_at, now) { LateCommands.add() }
}

// Runs until it's canceled.
pub fn run() {
  var was_stuck = false
  while tasks.yield_now() {
    late = LateCommands.count()
    var sweep = Sweep(database.state(), Clock.now())

    // Until the store's time has caught up, an absence that has just begun gives no authority.
    _ = tasks.sleep(store_clock_tick)
    stuck = go_through(edit sweep)
    if stuck > 0 and not was_stuck {
      Log.line("the new tickets of {stuck} requests can't be saved yet, and will be tried again")
    }

    was_stuck = stuck > 0
    tasks.limit_waits(
      if was_stuck { retry_after } else { forever },
      () => wait_until_outdated(sweep, late),
    )
  }
}

// Returns how many requests' tickets couldn't be moved.
fn go_through(edit sweep: Sweep) -> Int {
  var stuck = 0
  while tasks.yield_now() {
    batch = sweep.next_batch(database.state(), Clock.now())
    if batch.is_empty() { break }

    // A request that's tried alone has its own room, and far less time for its plan to lapse.
    left = try_to_move(batch) else batch
    for id in left {
      if try_to_move([id]) is none { stuck += 1 }
    }
  }

  stuck
}

// Returns none if there was no room, the disk failed or the work was stopped.
fn try_to_move(batch: [RequestId]) -> List<RequestId>? {
  tasks.isolated(() => move_tickets(batch)) catch _ { return none }
}

// Returns the requests whose plans lapsed before they could be saved.
fn move_tickets(batch: [RequestId]) -> List<RequestId> {
  (seen, now) = (database.state(), Clock.now())
  planned = cores.compute(() => batch.filter_map(id => moves.plan(seen, id, now))) else return []
  if planned.is_empty() { return [] }

  memory = room.measure()
  database.change(rules.no_caller(), (state, tx) => {
    tx.allow_when_full()
    before = copy state
    var lapsed = List<RequestId>()
    for move in planned {
      invariant state.purchases.inboxes.has_only_new_or_same(before.purchases.inboxes)
      invariant state.purchases.has_issued_rightly_since(before.purchases, state.policy, tx.now)

      if not state.purchases.reroute(state.policy, move, tx.now) { lapsed.push(move.request) }
    }

    room.check(memory, :sweep, before, state)
    lapsed
  })
}

// Returns early if it's canceled or out of time.
fn wait_until_outdated(sweep: Sweep, late: Int) {
  asked = sweep.times_asked
  while not tasks.is_canceled()
      and LateCommands.count() == late
      and not sweep.is_outdated(database.state(), Clock.now()) {
    news = database.watch(state => state.sweeps.times_asked() != asked) catch _ { return }
    left = sweep.good_until.map(change => change - Clock.now()) else forever
    _ = news.key.wait_until(min(left, clock_check_interval), () => news.is_due())
  }
}

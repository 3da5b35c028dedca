// Shares out memory, so that when people have filled theirs the office can still act, and any
// request can still be withdrawn. A change that adds nothing always has room.
import error
import runtime
import ./footprints
import ./state { State }

pub type Share = people | office | sweep

// The office usually stops before it gets here, since the store itself refuses a change once 75% is
// in use, or 77% for a small one. Those are README.md's figures. Unlike them, this one also counts
// the room that's kept for withdrawing the largest request, so it only matters if that's over 8%.
const ceiling_percent = 85

// How much of the memory limit may be taken by what's in use, what a change adds and the room
// that's kept for a withdrawal. A sweep may go further the less it adds, so larger tickets can't
// take the room that a stand-in's name needs.
table percent_for(share: Share, added: i128) -> Int {
  :people | _              => 60
  :office | _              => ceiling_percent
  :sweep  | 1..=256        => ceiling_percent
  :sweep  | 257..=2_048    => 70
  :sweep  | 2_049..=16_384 => 65
  :sweep  | _              => 60
}

// Rewriting a request takes this many times its size, for its new row and the journal's line.
const copies_to_rewrite = 4

// The process's memory, in bytes. A change can't measure it, so that's done just before.
pub data Room { limit: Int, used: Int }

// Returns none if there's no limit.
pub fn measure() -> Room? {
  Room { limit: try runtime.read(:memory_limit), used: try runtime.read(:memory_long_lived) }
}

// Returns how many long lines may be handled at once, or none if there's no room for one. Each
// takes up to a megabyte, and connections are stopped for memory once three quarters is in use.
pub fn long_lines_at_once() -> Int? {
  Room { limit, used } = measure() else return Int.max_value()
  megabytes = (limit / 4 * 3 - used) >> 20
  if megabytes > 0 { megabytes } else { none }
}

// Fails if the change adds more than the share has room for. Each share leaves enough to withdraw
// the largest request.
pub fn check(room: Room?, share: Share, before: State, after: State) {
  Room { limit, used } = room else return
  added = growth(before, after)
  needed = used + added + copies_to_rewrite * after.purchases.largest_footprint()
  if added > 0 and needed > limit / 100 * percent_for(share, added) {
    fail error.new(507, "its share of memory is full")
  }
}

// Returns about how many bytes a change adds. Tokens are left out, since a person has only one.
fn growth(before: State, after: State) -> i128 {
  (was, now) = (before.purchases, after.purchases)
  (old_policy, policy) = (before.policy, after.policy)
  now.requests.total_change(was.requests, footprints.of_request)
    + now.inboxes.tickets.total_change(was.inboxes.tickets, footprints.of_ticket)
    + policy.people.total_change(old_policy.people, footprints.of_person)
    + policy.funds.total_change(old_policy.funds, fund => footprints.of_stages(fund.stages))
    + policy.oversight.total_change(old_policy.oversight, list => footprints.of_stages(list.stages))
}

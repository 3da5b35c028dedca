// A small university for tests. It handles lines as talk.stet does, but with no network or disk.
import time
import server/saved_state
import ./access { Caller }
import ./commands
import ./moves { Move }
import ./protocol
import ./queries
import ./state { State }
import ./sweeps { Sweep }
import ./values { Name }

const late_commands = 0  // Here a command takes no time.

pub data Campus {
  state: State = State {},
  now: Moment = time.parse("2027-03-01T09:00:00Z") else panic("it's a time"),
  last_sweep: Sweep = Sweep(State {}, late_commands, Moment.epoch()),
  is_sweeping: Bool = false,
}

// Ann asks for things, and Bea and Bo buy them. Pat signs for the fund nsf, or Chair does above
// Pat's limit, and from $10,000 Gail signs too. Gus signs for the fund gift.
pub fn new() -> Campus {
  var campus = Campus {}
  for line in [
    "PERSON ann chemistry 0.00",
    "PERSON bea purchasing 0.00 buyer",
    "PERSON bo purchasing 0.00 buyer",
    "PERSON pat chemistry 5000.00",
    "PERSON sam chemistry 5000.00",
    "PERSON tess chemistry 5000.00",
    "PERSON chair chemistry 50000.00",
    "PERSON gail grants 50000.00",
    "PERSON gus alumni 5000.00",
    "FUND nsf lab:0.00:pat,chair grants:10000.00:gail",
    "FUND gift donor:0.00:gus",
  ] {
    campus.set(line)
  }

  campus
}

// Returns a list's words as a message gives them.
pub fn listed(words: Str) -> Text {
  if words.is_empty() { "NONE" } else { words }
}

// Returns the approvals in a reply to SHOW REQUEST, without their times.
pub fn approvals_in(reply: Str) -> List<Text> {
  reply.lines()
    .filter(row => row.starts_with("approval "))
    .map(row => row.split(' ').filter(word => not word.starts_with("at=")).join(" "))
}

// Sends a line from the office, which has to be accepted.
pub fn Campus.set(edit self, line: Str) { expect @send("office", line) == "OK" }

// Sends these people away for all of 2027.
pub fn Campus.send_away(edit self, names: [Str]) {
  for name in names {
    @set("AWAY {name} 2027-01-01T00:00:00Z/2028-01-01T00:00:00Z")
  }
}

// Returns the reply. A refused command's draft is discarded, and an accepted one's has to keep the
// store's rules.
pub fn Campus.send(edit self, who: Str, line: Str) -> Text {
  caller: Caller = if who == "office" {
    :office
  } else {
    :person(Name.of(who) else panic("a name"))
  }

  var draft = copy @state
  reply = match protocol.parse(line) {
    :sign_in(_) | :watch => panic("that takes a connection")
    :query(query) => queries.run(draft, caller, query)
    :command(command) => commands.run(edit draft, caller, command, @now)
  } catch refusal {
    return "ERR {refusal.name}"
  }

  @save(draft)
  reply
}

// Returns the tickets in someone's inbox, a line each.
pub fn Campus.inbox(edit self, who: Str) -> List<Text> {
  @send(who, "INBOX").lines()[1..].map(line => Text(line))
}

// Says whose inboxes have tickets, as in "chair gus". Bea stands for the buyers' queue.
pub fn Campus.holders(edit self) -> Text {
  everyone: List<Text> = ["ann", "pat", "sam", "tess", "chair", "gail", "gus", "bea", "office"]
  everyone.filter(who => not @inbox(who).is_empty()).join(" ")
}

// Has each of these people approve their oldest ticket.
pub fn Campus.approve(edit self, names: [Str]) {
  for name in names {
    (ticket, _) = @inbox(name)[0].cut(' ')
    expect @send(name, "APPROVE {ticket}") == "OK"
  }
}

// Runs every sweep that's due, as the server does in the background.
pub fn Campus.sweep(edit self) {
  while @is_sweep_due() { @sweep_a_batch() }
}

pub fn Campus.is_sweep_due(self) -> Bool {
  @is_sweeping or @last_sweep.is_outdated(@state, late_commands, @now)
}

pub fn Campus.sweep_a_batch(edit self) { @make_moves(@plan_a_batch()) }

pub fn Campus.plan_a_batch(edit self) -> List<Move> {
  if not @is_sweeping { @last_sweep = Sweep(@state, late_commands, @now) }
  batch = @last_sweep.next_batch(@state, late_commands, @now)
  @is_sweeping = not batch.is_empty()
  seen = Frozen.of(copy @state)
  batch.filter_map(id => moves.plan(seen, id, @now))
}

pub fn Campus.make_moves(edit self, planned: [Move]) {
  var draft = copy @state
  for move in planned { _ = draft.purchases.reroute(draft.policy, move, @now) }

  @save(draft)
}

fn Campus.save(edit self, take draft: State) {
  var tx = saved_state.fake_tx("", @now)
  saved_state.run_rules(@state, draft, edit tx)
  expect tx.broken_rule is none
  @state = draft
}

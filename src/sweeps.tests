import sim
import time
import ./campus { Campus }
import ./duties
import ./moves { Move }

test "waiting tickets follow an absence as it begins and ends" {
  var u = campus.new()
  expect u.send("ann", "SUBMIT r1 nsf 5.00 Pen") == "OK 1"
  u.set("STANDINS pat sam")
  u.set(
    "AWAY pat 2027-03-01T10:00:00Z/2027-03-01T11:00:00Z 2027-03-01T12:00:00Z/2027-03-01T13:00:00Z"
  )
  for holder in ["pat", "sam", "pat", "sam", "pat"] {
    u.sweep()
    expect u.holders() == holder
    u.now += 1h
  }

  u.now += 1000h
  expect not u.is_sweep_due()
}

test "a stalled request moves on once the office mends it" {
  var u = campus.new()
  expect u.send("ann", "SUBMIT r1 gift 6000.00 Piano") == "OK 1"
  expect u.holders() == "office"
  u.set("PERSON gus alumni 6000.00")
  u.sweep()
  expect u.holders() == "gus"
}

test "a change of policy can take a request out of the buyers' queue, and undoing it restores it" {
  for (change, holder, undo) in [
    ("PERSON pat chemistry 4.99", "chair", "PERSON pat chemistry 5.00"),
    ("FUND nsf lab:0.00:sam", "sam", "FUND nsf lab:0.00:sam,pat"),
    ("FUND nsf lab:0.00:pat audit:5.00:gail", "gail", "FUND nsf lab:0.00:pat"),
  ] {
    var u = campus.new()
    expect u.send("ann", "SUBMIT r1 nsf 5.00 Pen") == "OK 1"
    u.approve(["pat"])
    for (line, expected) in [(change, holder), (undo, "bea")] {
      u.set(line)
      u.sweep()
      expect u.holders() == expected
    }
  }
}

test "an approval that becomes valid again doesn't overrule a rejection" {
  var u = campus.new()
  expect u.send("ann", "SUBMIT r1 nsf 5.00 Pen | nsf 1.00 Ink") == "OK 1"
  u.approve(["pat"])
  u.set("PERSON pat chemistry 0.00")
  u.sweep()
  expect u.send("chair", "REJECT 3 No") == "OK"
  u.set("PERSON pat chemistry 5000.00")
  expect u.send("ann", "AMEND 1 nsf 5.00 Pen") == "OK"
  expect u.holders() == "pat"
}

test "a change or an absence in the middle of a sweep reaches the requests that it had passed" {
  var u = campus.new()
  for n in 1..=2 * batch_size { expect u.send("ann", "SUBMIT r{n} nsf 5.00 Pen") == "OK {n}" }

  u.set("STANDINS pat sam")
  u.set("AWAY pat 2027-03-01T09:00:00Z/2027-03-01T09:00:01Z")
  u.sweep_a_batch()
  expect u.holders() == "pat sam"

  if each(true, false) { u.now += 1s } else { u.set("AWAY pat NONE") }
  u.sweep()
  expect u.holders() == "pat"
}

test "a move is made if the lists have changed since it was planned, but not if its request has" {
  var u = campus.new()
  for n in 1..=3 { expect u.send("ann", "SUBMIT r{n} nsf 5.00 Pen") == "OK {n}" }

  u.set("FUND nsf lab:0.00:sam")
  planned = u.plan_a_batch()
  u.set("PERSON eve arts 0.00")
  expect u.send("ann", "AMEND 1 gift 5.00 Pen") == "OK"
  expect u.send("ann", "WITHDRAW 2") == "OK"
  u.make_moves(planned)
  expect u.holders() == "sam gus"
  expect u.inbox("sam") is [ticket] and ticket.contains(" request=3 ")
}

test "buyers aren't offered a request that was approved only when the move was planned" {
  var u = campus.new()
  expect u.send("ann", "SUBMIT r1 nsf 5.00 Pen") == "OK 1"
  u.approve(["pat"])
  u.set("PERSON pat chemistry 0.00")
  u.sweep()
  u.set("PERSON pat chemistry 5.00")
  planned = u.plan_a_batch()
  u.set("PERSON pat chemistry 0.00")
  u.make_moves(planned)
  expect planned.size == 1 and u.holders() == "chair"
}

// Pat and Dee have just gone away for two seconds, and a sweep has planned to give Ann's pen to
// Sam. Pat has it, or if it's overseen then Pat has approved it and Dee has it.
fn with_pen_on_its_way(is_overseen: Bool) -> (Campus, List<Move>) {
  var u = campus.new()
  for line in ["PERSON dee sci 50000.00", "STANDINS pat sam", "STANDINS dee sam"] { u.set(line) }

  u.set("FUND nsf lab:0.00:pat")
  expect u.send("ann", "SUBMIT pen nsf 5.00 Pen") == "OK 1"
  if is_overseen {
    u.set("OVERSIGHT chemistry dean:0.00:dee")
    u.approve(["pat"])
  }

  for name in ["pat", "dee"] {
    u.set("AWAY {name} 2027-03-01T09:00:00Z/2027-03-01T09:00:02Z")
  }

  planned = u.plan_a_batch()
  expect planned.size == 1
  (u, planned)
}

test "a stand-in who loses the right to sign while a ticket is on its way never gets it" {
  for (who, change, holders, asked, words) in [
    ("office", "STANDINS pat tess", "tess", "tess", " chain=pat,tess "),
    ("office", "PERSON sam chemistry 4.99", "pat office", "pat", " chain=pat "),
    ("office", "FUND nsf lab:0.00:tess", "tess", "tess", " chain=tess "),
    ("pat", "AWAY pat NONE", "pat", "pat", " chain=pat "),
    ("clock", "", "pat", "pat", " chain=pat "),
    ("office", "OVERSIGHT chemistry NONE", "bea", "bea", " buy "),
  ] {
    (before, planned) = with_pen_on_its_way(is_overseen: change.starts_with("OVERSIGHT"))
    var u = copy before
    if who == "clock" { u.now += 2s } else { expect u.send(who, change) == "OK" }

    u.make_moves(planned)
    expect u.inbox("sam") == [] and u.send("sam", "SHOW REQUEST 1") == "ERR forbidden"
    u.sweep()
    expect u.holders() == holders and u.inbox("dee") == []
    expect u.inbox(asked) is [ticket] and ticket.contains(words)
  }
}

test "changes that leave a route as it is don't keep a ticket from its stand-in" {
  (before, planned) = with_pen_on_its_way(is_overseen: each(false, true))
  var u = copy before
  u.send_away(["bo"])
  u.set("PERSON sam chemistry 5.00")
  u.make_moves(planned)
  expect u.holders() == "sam" and u.inbox("dee") == []
}

test "when one fund's new signer loses the right, the request's other funds move on" {
  for (change, holders) in [
    ("AWAY gus NONE", "sam gus"),          // Gus may still be asked, so he keeps his ticket.
    ("FUND gift donor:0.00:gail", "sam"),  // He may not, so it goes as it would have.
  ] {
    var u = campus.new()
    expect u.send("ann", "SUBMIT r1 nsf 5.00 Pen | gift 5.00 Ink") == "OK 1"
    for line in ["STANDINS pat sam", "STANDINS gus tess"] { u.set(line) }

    u.send_away(["pat", "gus"])
    planned = u.plan_a_batch()
    u.set(change)
    u.make_moves(planned)
    expect u.holders() == holders and u.inbox("gus").all(ticket => ticket.starts_with("2 sign "))
  }
}

test "a ticket may go for a while to someone lawful who's no longer the first choice" {
  (before, planned) = with_pen_on_its_way(is_overseen: false)
  var u = copy before
  u.set("STANDINS pat tess sam")
  u.make_moves(planned)
  expect u.holders() == "sam"
  u.sweep()
  expect u.holders() == "tess"
}

// Up to two absences, each of which begins and ends on the hour, from an hour ago on.
fn some_absences(now: Moment) -> Text {
  hour = Moment.from_seconds(now.seconds() / 3600 * 3600)
  periods = List.filled_by(Sim.below(3), _ => {
    from = hour + 1h * (Sim.below(4) - 1)
    "{time.format(from)}/{time.format(from + 1h * (1 + Sim.below(2)))}"
  })

  campus.listed(periods.join(" "))
}

// Whether routing each request afresh would leave its tickets as they are.
fn has_no_stale_ticket(u: Campus) -> Bool {
  u.state.purchases.requests.all().to_list().all(((id, request)) => {
    held = u.state.purchases.inboxes.tickets_about(id).map(((_, ticket)) => ticket.duty)
    due = duties.duties_for(request, u.state.policy, u.now)
    held.size == due.size and due.all(duty => held.has(duty))
  })
}

test "no ticket is stale once no sweep is due, however changes, batches and time interleave" (
  _seed: u8,
) {
  people: List<Text> = ["pat", "sam", "chair"]
  var u = campus.new()
  u.set("STANDINS pat sam")
  count = 2 * batch_size + 1
  for n in 1..=count { expect u.send("ann", "SUBMIT r{n} nsf 5.00 Pen") == "OK {n}" }

  // Anything can happen between planning a batch and saving it.
  var planned: List<Move>? = none
  for _ in 0..30 {
    match Sim.below(17) {
      0 | 1 => u.set("AWAY {sim.one_of(people)} {some_absences(u.now)}")
      2 => u.set("STANDINS {sim.one_of(people)} {sim.one_of(people)}")
      3 => u.set("PERSON {sim.one_of(people)} chemistry {4 + Sim.below(3)}.00")
      4 => _ = u.send("ann", "WITHDRAW {1 + Sim.below(count)}")
      5 | 6 => u.now += 1h
      7 => {
        // The server reads the clock every second, so it has seen the time that's taken back.
        u.make_moves(planned.take() else [])
        if u.is_sweep_due() { planned = u.plan_a_batch() }
        u.now -= 1h
      }
      8 => _ = u.send("ann", "AMEND {1 + Sim.below(count)} nsf {4 + Sim.below(3)}.00 Pen")
      9 => if u.inbox("pat") is [ticket, ..] { _ = u.send("pat", "APPROVE {ticket.cut(' ').0}") }
      10 | 11 => {
        u.make_moves(planned.take() else [])
        u.sweep()
      }
      else => match planned.take() {
        some(batch) => u.make_moves(batch)
        none => if u.is_sweep_due() { planned = u.plan_a_batch() }
      }
    }

    u.now += 5ms
    expect u.is_sweep_due() or has_no_stale_ticket(u)
  }
}

// Makes one random change to who may sign what, or lets time pass.
fn change_authority(edit u: Campus) {
  people: List<Text> = ["pat", "sam", "tess", "chair"]
  (one, other) = (sim.one_of(people), sim.one_of(people))
  stages = sim.one_of(["a:0.00:{one},{other}", "a:0.00:{one} b:{5 + Sim.below(2)}.00:{other}"])
  match Sim.below(8) {
    0 | 1 => u.set("AWAY {one} {some_absences(u.now)}")
    2 => u.set("STANDINS {one} {other} {sim.one_of(people)}")
    3 => u.set("PERSON {one} chemistry {sim.one_of([4, 5, 10, 10])}.00")
    4 => u.set("FUND {sim.one_of(["nsf", "gift"])} {stages}")
    5 => u.set("OVERSIGHT {sim.one_of(["chemistry", "*"])} {sim.one_of([stages, "NONE"])}")
    6 => if u.inbox(one) is [ticket, ..] { _ = u.send(one, "APPROVE {ticket.cut(' ').0}") }
    else => u.now += 1h
  }
}

// Campus checks each save against the store's rules, which refuse a ticket with no authority.
test "whatever changes while tickets move, nobody is asked without the right, and they all move" (
  _seed: u8,
) {
  var u = campus.new()
  for n, lines in ["nsf 5.00 Pen", "nsf 5.00 Pen | gift 5.00 Ink", "gift 4.00 Ink | nsf 6.00 Pen"] {
    expect u.send("ann", "SUBMIT r{n} {lines}") == "OK {n + 1}"
  }

  for _ in 0..15 {
    for _ in 0..3 { change_authority(edit u) }

    planned = u.plan_a_batch()
    for _ in 0..Sim.below(4) { change_authority(edit u) }

    u.make_moves(planned)
    if Sim.below(2) == 0 {
      u.sweep()
      expect has_no_stale_ticket(u)
    }
  }
}

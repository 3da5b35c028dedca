import sim
import ./campus

test "a request shows its lines, its approvals and whom it's waiting for" {
  var u = campus.new()
  u.set("STANDINS pat sam")
  u.send_away(["pat"])
  expect u.send("ann", "SUBMIT r1 nsf 30.00 Pump | gift 6000.00 Piano | nsf 4.00 Hose") == "OK 1"
  u.approve(["sam"])
  expect u.send("ann", "SHOW REQUEST 1") == """
    OK 6
    1 pending by=ann department=chemistry reference=r1 total=6034.00
    line nsf 30.00 Pump
    line gift 6000.00 Piano
    line nsf 4.00 Hose
    approval fund=nsf stage=lab chain=pat,sam at=2027-03-01T09:00:00.000Z valid=yes
    ticket 2 stalled request=1 by=ann department=chemistry fund=gift stage=donor total=6000.00
    """

  u.set("PERSON sam chemistry 33.99")
  expect u.send("ann", "SHOW REQUEST 1").contains("valid=no")
}

test "people list their own requests, and the office lists them all" {
  var u = campus.new()
  for n in 1..=5 { expect u.send("ann", "SUBMIT r{n} nsf 5.00 Pen") == "OK {n}" }

  expect u.send("sam", "SUBMIT r1 gift 2.00 Ink") == "OK 6"
  u.approve(["pat", "pat"])
  expect u.send("bo", "TAKE 7") == "OK"
  expect u.send("pat", "REJECT 3 No") == "OK"
  expect u.send("ann", "WITHDRAW 4") == "OK"

  expect u.send("ann", "REQUESTS") == """
    OK 5
    1 taken by=ann department=chemistry reference=r1 total=5.00 buyer=bo
    2 approved by=ann department=chemistry reference=r2 total=5.00
    3 rejected by=ann department=chemistry reference=r3 total=5.00
    4 withdrawn by=ann department=chemistry reference=r4 total=5.00
    5 pending by=ann department=chemistry reference=r5 total=5.00
    """
  expect u.send("ann", "REQUESTS 4").starts_with("OK 1\n5 pending")
  expect u.send("office", "REQUESTS 4").starts_with("OK 2\n5 pending")
}

// Returns the ids in all the pages of someone's listing. Only the last page may be short.
fn paged_ids(edit u: campus.Campus, who: Str) -> List<Int> {
  var ids = List<Int>()
  loop {
    reply = u.send(who, "REQUESTS {ids.last() else 0}")
    page = reply.lines()[1..].map(row => row.cut(' ').0.to_int() else panic("an id"))
    expect page.size <= 20
    ids += page
    if page.size < 20 { return ids }
  }
}

test "everyone can find each request that's theirs to follow up, once and in order" (_seed: u8) {
  var u = campus.new(), theirs = Map<Text, List<Int>>(), own = Map<Text, List<Int>>()
  people: List<Text> = ["ann", "bea", "bo"]
  for id in 1..=50 {
    var requester = sim.one_of(people)
    expect u.send(requester, "SUBMIT r{id} nsf 5.00 Pen") == "OK {id}"
    if Sim.below(5) == 0 {
      requester = sim.one_of(people)
      u.set("HANDOVER {id} {requester}")
    }

    own.get_or_insert(requester, []).push(id)
    theirs.get_or_insert(requester, []).push(id)
    u.approve(["pat"])
    if Sim.below(5) == 0 {
      u.set("WITHDRAW {id}")
      continue
    }

    buyer = sim.one_of(people[1..])
    expect u.send(buyer, "TAKE {u.inbox(buyer)[0].cut(' ').0}") == "OK"
    theirs.get_or_insert(buyer, []).push_unique(id)
  }

  for who in people {
    expect paged_ids(edit u, who) == (theirs.get(who) else [])
    u.set("PERSON {who} purchasing 0.00")
    expect paged_ids(edit u, who) == (own.get(who) else [])
  }
}

test "a closed request reads the same whatever the office changes" {
  var u = campus.new()
  expect u.send("ann", "SUBMIT r1 nsf 5.00 Pen") == "OK 1"
  u.approve(["pat"])
  expect u.send("bea", "TAKE 2") == "OK"
  record = u.send("ann", "SHOW REQUEST 1")
  u.set("PERSON pat chemistry 0.00")
  expect u.send("ann", "SHOW REQUEST 1") == record
}

test "each stage's latest rejection is listed, oldest first, even once the request is closed" {
  var u = campus.new()
  expect u.send("ann", "SUBMIT r1 nsf 5.00 Pen | gift 5.00 Ink") == "OK 1"
  expect u.send("pat", "REJECT 1 First") == "OK"
  expect u.send("ann", "AMEND 1 nsf 4.00 Pen | gift 5.00 Ink") == "OK"
  expect u.send("gus", "REJECT 5 Second") == "OK"
  u.set("FUND nsf lab:0.00:chair")
  expect u.send("ann", "AMEND 1 nsf 3.00 Pen") == "OK"
  expect readers(edit u) == "ann pat chair gus office"

  expect u.send("chair", "REJECT 7 Third") == "OK"
  expect u.send("ann", "WITHDRAW 1") == "OK"
  expect readers(edit u) == "ann chair gus office"
  expect u.send("gus", "SHOW REQUEST 1") == """
    OK 4
    1 withdrawn by=ann department=chemistry reference=r1 total=3.00
    line nsf 3.00 Pen
    rejection fund=gift stage=donor chain=gus | Second
    rejection fund=nsf stage=lab chain=chair | Third
    """
}

// Delivery goes on from a page's last number, so a ticket that's out of order would never be sent.
test "a buyer who also signs gets both kinds of ticket in one order, with none skipped" {
  var u = campus.new()
  u.set("PERSON gus alumni 5000.00 buyer")
  for n in 1..=25 {
    expect u.send("ann", "SUBMIT a{n} nsf 5.00 Pen").starts_with("OK")
    u.approve(["pat"])
    expect u.send("ann", "SUBMIT b{n} gift 5.00 Pen").starts_with("OK")
  }

  // Every third ticket was Pat's.
  theirs = List.filled_by(75, n => n + 1).filter(n => n % 3 != 1)
  for (after, expected) in [(0, theirs[..20]), (30, theirs[20..40]), (60, theirs[40..])] {
    expect inbox_page(u.state, :person("gus"), TicketId(after)).map(((id, _)) => Int(id))
      == expected
  }
}

// Says who can see request 1.
fn readers(edit u: campus.Campus) -> Text {
  everyone: List<Text> = ["ann", "pat", "sam", "chair", "gus", "bea", "bo", "office"]
  everyone.filter(who => u.send(who, "SHOW REQUEST 1") != "ERR forbidden").join(" ")
}

test "a request is shown only to those who have a part in it" {
  var u = campus.new()
  u.set("STANDINS pat sam")
  u.send_away(["pat"])
  expect u.send("ann", "SUBMIT r1 nsf 5.00 Pen") == "OK 1"
  expect readers(edit u) == "ann sam office"
  expect u.send("sam", "REJECT 1 Too dear") == "OK"
  expect readers(edit u) == "ann pat sam office"

  expect u.send("ann", "AMEND 1 nsf 4.00 Pen") == "OK"
  u.approve(["sam"])
  expect readers(edit u) == "ann pat sam bea bo office"
  expect u.send("bea", "TAKE 4") == "OK"
  expect readers(edit u) == "ann pat sam bea bo office"
}

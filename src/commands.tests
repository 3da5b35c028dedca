import ./campus

// ## The office's lists

test "what the office supplies reads back, and a new limit keeps the rest" {
  var u = campus.new()
  u.set("STANDINS pat sam tess")
  u.set("AWAY pat 2027-03-01T00:00:00-05:00/2027-03-08T00:00:00Z")
  u.set("PERSON pat physics 7500.50")

  expect u.send("pat", "SHOW PERSON pat")
    == "OK pat department=physics limit=7500.50 buyer=no stand_ins=sam,tess"
      + " away=2027-03-01T05:00:00.000Z/2027-03-08T00:00:00.000Z"
  expect u.send("ann", "SHOW FUND nsf") == "OK nsf lab:0.00:pat,chair grants:10000.00:gail"

  u.set("STANDINS pat NONE")
  expect u.send("pat", "AWAY pat NONE") == "OK"
  expect u.send("office", "SHOW PERSON pat").ends_with("stand_ins= away=")
}

test "an oversight list starts empty, and is replaced or cleared apart from every other list" {
  var u = campus.new()
  expect u.send("ann", "SHOW OVERSIGHT *") == "OK *"
  u.set("OVERSIGHT * provost:25000.00:gail")
  u.set("OVERSIGHT nsf head:0.00:pat")
  u.set("OVERSIGHT nsf dean:10000.00:chair,gail audit:0.00:gus")
  expect u.send("office", "OVERSIGHT nsf dean:0.00:nobody") == "ERR no_person"
  expect u.send("ann", "SHOW OVERSIGHT nsf") == "OK nsf dean:10000.00:chair,gail audit:0.00:gus"

  u.set("OVERSIGHT nsf NONE")
  expect u.send("ann", "SHOW OVERSIGHT nsf") == "OK nsf"
  expect u.send("ann", "SHOW OVERSIGHT *") == "OK * provost:25000.00:gail"
  expect u.send("ann", "SHOW FUND nsf") == "OK nsf lab:0.00:pat,chair grants:10000.00:gail"
}

test "a message clears a list exactly when NONE, and nothing else, follows the name" {
  var u = campus.new()
  u.set("STANDINS pat sam")
  u.send_away(["pat"])
  u.set("OVERSIGHT pat dean:0.00:chair")
  u.set("FUND pat lab:0.00:chair")

  verb = each("STANDINS", "AWAY", "OVERSIGHT", "FUND", "PERSON")
  rest = each("", " ", "\t", ",", "NONE", "none", "NONE,", "sam") + " " + each("", "NONE", "sam")
  reply = u.send("office", "{verb} pat {rest}")

  pat = u.state.policy.person("pat")
  cleared = [
    ("STANDINS", pat.stand_ins.size),
    ("AWAY", pat.absences.size),
    ("OVERSIGHT", u.state.policy.oversight_of("pat").stages.size),
    ("FUND", u.state.policy.fund("pat").stages.size),
  ].filter(((_, size)) => size == 0)
  if rest.words().list() == ["NONE"] and verb is "STANDINS" | "AWAY" | "OVERSIGHT" {
    expect reply == "OK" and cleared == [(verb, 0)]
  } else {
    expect cleared == [] and (reply == "ERR syntax" or not rest.is_blank())
  }
}

test "people set their own absences, but nobody else's, and only the office sets the rest" {
  var u = campus.new()
  for line in [
    "AWAY sam 2027-03-01T00:00:00Z/2027-03-08T00:00:00Z",
    "SHOW PERSON sam",
    "STANDINS pat sam",
    "PERSON pat chemistry 9000.00",
    "FUND gift donor:0.00:pat",
    "OVERSIGHT chemistry NONE",
    "TOKEN sam",
    "HANDOVER 1 pat",
  ] {
    expect u.send("pat", line) == "ERR forbidden"
  }
}

test "a list that makes no sense is refused" {
  var u = campus.new()
  for (line, refusal) in [
    ("PERSON Pat chemistry 1.00", "syntax"),
    ("PERSON pat chemistry -1.00", "syntax"),
    ("PERSON pat chemistry 1.005", "syntax"),
    ("PERSON pat chemistry 1e3", "syntax"),
    ("PERSON pat chemistry 1000000000000.01", "syntax"),
    ("FUND nsf", "syntax"),
    ("FUND nsf lab:0.00:", "syntax"),
    ("FUND nsf lab:0.01:pat", "syntax"),
    ("FUND nsf lab:0.00:pat lab:5.00:gail", "syntax"),
    ("FUND nsf lab:0.00:pat,nobody", "no_person"),
    ("OVERSIGHT", "syntax"),
    ("OVERSIGHT Chemistry NONE", "syntax"),
    ("OVERSIGHT ** dean:0.00:pat", "syntax"),
    ("OVERSIGHT dean:0.00:pat", "syntax"),
    ("OVERSIGHT * dean:0.00:", "syntax"),
    ("OVERSIGHT * dean:0.00:pat dean:5.00:gail", "syntax"),
    ("OVERSIGHT *{List.filled_by(11, n => " s{n}:0.00:pat").join("")}", "syntax"),
    ("OVERSIGHT * dean:0.00:pat,nobody", "no_person"),
    ("SHOW OVERSIGHT", "syntax"),
    ("SHOW OVERSIGHT Chemistry", "syntax"),
    ("PERSON pat * 1.00", "syntax"),
    ("FUND * lab:0.00:pat", "syntax"),
    ("STANDINS pat nobody", "no_person"),
    ("STANDINS nobody pat", "no_person"),
    ("STANDINS pat{" sam".repeat(21)}", "syntax"),
    ("AWAY pat 2027-03-01/2027-03-08", "syntax"),
    ("AWAY pat 2027-03-08T00:00:00Z/2027-03-08T00:00:00Z", "syntax"),
    ("AWAY pat 2027-03-08T00:00:00Z", "syntax"),
    ("AWAY pat{" 2027-03-01T00:00:00Z/2027-03-08T00:00:00Z".repeat(51)}", "syntax"),
    ("PERSON pat chemistry 1.00 buyr", "syntax"),
    ("FUND nsf lab:pat", "syntax"),
    ("TOKEN pat sam", "syntax"),
    ("HANDOVER 1 pat sam", "syntax"),
    ("HANDOVER pat 1", "syntax"),
    ("HANDOVER 1 Pat", "syntax"),
    ("WITHDRAW 99999999999999999999", "syntax"),
    ("AWAY nobody NONE", "no_person"),
    ("SHOW FUND nih", "no_fund"),
  ] {
    expect u.send("office", line) == "ERR {refusal}"
  }
}

// ## Submitting

test "each fund's first signer gets that fund's lines, and later stages get nothing yet" {
  var u = campus.new()
  expect u.send("ann", "SUBMIT r1 nsf 9000.00 Laser | gift 20.50 Café chairs|nsf 1000.00 Lens")
    == "OK 1"

  expect u.inbox("chair") == [
    "1 sign request=1 by=ann department=chemistry fund=nsf stage=lab chain=chair total=10000.00"
      + " | nsf 9000.00 Laser | nsf 1000.00 Lens",
  ]
  expect u.inbox("gus") == [
    "2 sign request=1 by=ann department=chemistry fund=gift stage=donor chain=gus total=20.50"
      + " | gift 20.50 Café chairs",
  ]
  for who in ["ann", "pat", "gail", "bea", "office"] { expect u.inbox(who) == [] }
}

test "the office is told when nobody who's here can sign" {
  var u = campus.new()
  expect u.send("gus", "SUBMIT own gift 5.00 Pen") == "OK 1"
  u.send_away(["gus"])
  expect u.send("ann", "SUBMIT r1 gift 7.00 Ink") == "OK 2"

  expect u.inbox("office") == [
    "1 stalled request=1 by=gus department=alumni fund=gift stage=donor total=5.00",
    "3 stalled request=2 by=ann department=chemistry fund=gift stage=donor total=7.00",
  ]
  expect u.inbox("gus") is [waiting] and waiting.starts_with("2 sign request=2")
}

test "a request that's sent twice is made once" {
  var u = campus.new()
  for _ in 0..2 { expect u.send("ann", "SUBMIT r1 gift 5.00 Pen") == "OK 1" }

  expect u.send("ann", "SUBMIT r1 gift 6.00 Pen") == "ERR exists"
  expect u.inbox("gus").size == 1
  expect u.send("sam", "SUBMIT r1 gift 5.00 Pen") == "OK 2"
}

test "sending a request again changes nothing, and gets an OK only while it's in an inbox" {
  for (steps, holder) in [
    ("", "pat"),
    ("office PERSON pat chemistry 0.00,office PERSON chair chemistry 0.00", "office"),
    ("pat REJECT 1 No", "ann"),
    ("pat APPROVE 1", "bea"),
    ("pat APPROVE 1,bea TAKE 2", ""),
    ("ann WITHDRAW 1", ""),
    ("pat REJECT 1 No,office WITHDRAW 1", ""),
  ] {
    var u = campus.new()
    expect u.send("ann", "SUBMIT r1 nsf 5.00 Pen") == "OK 1"
    for step in steps.split(',') {
      (who, some(line)) = step.cut(' ') else continue
      expect u.send(who, line) == "OK"
    }

    u.sweep()
    before = u.send("office", "SHOW REQUEST 1")
    expect u.send("ann", "SUBMIT r1 nsf 5.00 Pen")
      == if holder == "" { "ERR closed" } else { "OK 1" }
    expect u.send("ann", "SUBMIT r1 nsf 6.00 Pen") == "ERR exists"
    expect u.holders() == holder and u.send("office", "SHOW REQUEST 1") == before
  }
}

test "a request that makes no sense is refused" {
  var u = campus.new()
  expect u.send("office", "SUBMIT r1 gift 5.00 Pen") == "ERR forbidden"
  expect u.send("ann", "SUBMIT r1 gift 5.00 Pen | nih 1.00 Ink") == "ERR no_fund"
  for lines in [
    "",
    "gift 5.00",
    "gift 0.00 Pen",
    "gift -5.00 Refund",
    "gift 5 Pen",
    "gift 5.00 Pen |",
    "gift 5.00 Pen\rOK",
    "gift 5.00 {"x".repeat(501)}",
    "gift 5.00 Pen{" | gift 5.00 Pen".repeat(100)}",
  ] {
    expect u.send("ann", "SUBMIT r1 {lines}") == "ERR syntax"
  }
}

test "a requester has a daily quota, and a full inbox comes in pages" {
  set_time_limit(120s)
  var u = campus.new()
  for n in 1..=1000 {
    expect u.send("ann", "SUBMIT r{n} gift 5.00 Pen") == "OK {n}"
  }

  expect u.send("ann", "SUBMIT more gift 5.00 Pen") == "ERR quota"
  expect u.send("sam", "SUBMIT r1 nsf 5.00 Pen") == "OK 1001"
  u.now += 24h
  expect u.send("ann", "SUBMIT more gift 5.00 Pen") == "OK 1002"

  expect u.send("gus", "INBOX").starts_with("OK 20\n1 sign")
  expect u.send("gus", "INBOX 999").starts_with("OK 2\n1000 sign")
}

test "each person's quota counts their own requests and nobody else's" {
  set_time_limit(120s)
  var u = campus.new()
  for n in 1..=1000 {
    for who in ["sam", "ann"] {
      expect u.send(who, "SUBMIT r{n} gift 5.00 Pen").starts_with("OK")
    }
  }

  for who in ["sam", "ann"] {
    expect u.send(who, "SUBMIT more gift 5.00 Pen") == "ERR quota"
    expect u.send(who, "SUBMIT r1000 gift 5.00 Pen").starts_with("OK")  // A retry isn't a new one.
  }
}

// ## Approving and buying

test "a request reaches the buyers after every stage of every fund, and one buyer takes it" {
  var u = campus.new()
  expect u.send("ann", "SUBMIT r1 nsf 10000.00 Laser | gift 20.50 Stool") == "OK 1"
  expect u.holders() == "chair gus"
  u.approve(["chair"])
  expect u.holders() == "gail gus"
  u.approve(["gail"])
  expect u.holders() == "gus"
  u.approve(["gus"])

  expect u.holders() == "bea"
  expect u.inbox("bo") == [
    "4 buy request=1 by=ann department=chemistry total=10020.50 | nsf 10000.00 Laser | gift 20.50 Stool",
  ]
  expect u.send("bo", "TAKE 4") == "OK"
  expect u.send("bea", "TAKE 4") == "ERR gone"
  expect u.holders() == ""
}

test "someone who's no longer a buyer loses the queue at once" {
  var u = campus.new()
  expect u.send("ann", "SUBMIT r1 nsf 5.00 Pen") == "OK 1"
  u.approve(["pat"])
  u.set("PERSON bo purchasing 0.00")
  expect u.inbox("bo") == []
  expect u.send("bo", "TAKE 2") == "ERR forbidden"
  expect u.send("bea", "TAKE 2") == "OK"
}

test "a stage isn't needed a cent below its threshold" {
  var u = campus.new()
  expect u.send("ann", "SUBMIT r1 nsf 9999.99 Laser") == "OK 1"
  u.approve(["chair"])
  expect u.holders() == "bea"
}

test "only a ticket's holder can answer it, once, and only in the way that it asks" {
  var u = campus.new()
  expect u.send("ann", "SUBMIT r1 nsf 5.00 Pen") == "OK 1"
  for who in ["ann", "chair", "bea", "office"] {
    expect u.send(who, "APPROVE 1") == "ERR forbidden"
  }

  expect u.send("pat", "TAKE 1") == "ERR forbidden"
  expect u.send("pat", "APPROVE 1") == "OK"
  expect u.send("pat", "APPROVE 1") == "ERR gone"
  expect u.send("ann", "TAKE 2") == "ERR forbidden"
  expect u.send("bea", "APPROVE 2") == "ERR forbidden"
}

test "a stand-in's authority ends with the absence, but what they signed stands" {
  var u = campus.new()
  u.set("STANDINS pat sam")
  u.set("AWAY pat 2027-03-01T00:00:00Z/2027-03-01T10:00:00Z")
  for n in 1..=2 { expect u.send("ann", "SUBMIT r{n} nsf 5.00 Pen") == "OK {n}" }

  expect u.send("sam", "APPROVE 1") == "OK"
  u.now += 1h
  expect u.send("sam", "APPROVE 2") == "ERR gone"
  expect u.send("bea", "TAKE 3") == "OK"
}

test "a ticket that was issued under a higher limit can't be used" {
  var u = campus.new()
  for n in 1..=2 { expect u.send("ann", "SUBMIT r{n} nsf 5.00 Pen") == "OK {n}" }

  u.approve(["pat"])
  u.set("PERSON pat chemistry 4.99")
  expect u.send("pat", "APPROVE 2") == "ERR gone"
  expect u.send("bea", "TAKE 3") == "ERR gone"
}

// ## Amending, rejecting and withdrawing

test "an amendment goes back only to those whose approval it affects" {
  for (lines, holders) in [
    ("nsf 30.00 Pump | nsf 4.00 Hose | gift 20.01 Stool", "gus"),
    ("nsf 29.99 Pump | nsf 4.00 Hose | gift 20.00 Stool", "pat"),
    ("nsf 30.00 Wine | nsf 4.00 Hose | gift 20.00 Stool", "pat"),
    ("nsf 4.00 Pump | nsf 30.00 Hose | gift 20.00 Stool", "pat"),
    ("nsf 4.00 Hose | nsf 4.00 Hose | gift 20.00 Stool", "pat"),
    ("nsf 30.00 Pump | gift 4.00 Hose | gift 20.00 Stool", "gus"),
    ("nsf 5000.00 Pump | nsf 4.00 Hose | gift 20.00 Stool", "chair"),
    ("nsf 31.00 Pump | gift 21.00 Stool", "pat gus"),
    ("gift 20.00 Stool | nsf 4.00 Hose | nsf 30.00 Pump", "bea"),
    ("nsf 4.00 Hose", "bea"),
  ] {
    var u = campus.new()
    expect u.send("ann", "SUBMIT r1 nsf 30.00 Pump | nsf 4.00 Hose | gift 20.00 Stool") == "OK 1"
    u.approve(["pat", "gus"])
    expect u.send("ann", "AMEND 1 {lines}") == "OK"
    expect u.holders() == holders
    expect u.send("bea", "TAKE 3") == "ERR gone"
  }
}

test "an answer to lines that have since changed doesn't count, and other tickets stay" {
  var u = campus.new()
  expect u.send("ann", "SUBMIT r1 nsf 30.00 Pump | gift 20.00 Stool") == "OK 1"
  expect u.send("ann", "AMEND 1 nsf 3000.00 Pump | gift 20.00 Stool") == "OK"
  expect u.send("pat", "APPROVE 1") == "ERR gone"
  expect u.send("gus", "APPROVE 2") == "OK"
  expect u.holders() == "pat"
}

test "a stalled ticket is replaced when its total changes, and only then" {
  var u = campus.new()
  about = "stalled request=1 by=gus department=alumni fund=gift stage=donor"
  expect u.send("gus", "SUBMIT own gift 100.00 Pen") == "OK 1"
  expect u.inbox("office") == ["1 {about} total=100.00"]

  expect u.send("gus", "AMEND 1 gift 200.01 Pen") == "OK"
  expect u.inbox("office") == ["2 {about} total=200.01"]

  expect u.send("gus", "AMEND 1 gift 200.01 Quill | nsf 5.00 Ink") == "OK"
  expect u.inbox("office") == ["2 {about} total=200.01"]
}

test "a rejection stops the request until it's amended, and other approvals are kept" {
  var u = campus.new()
  expect u.send("ann", "SUBMIT r1 nsf 12000.00 Laser | gift 20.00 Stool") == "OK 1"
  u.approve(["chair"])
  expect u.send("gail", "REJECT 3") == "ERR syntax"
  expect u.send("gail", "REJECT 3 No | nsf 1.00 Pen") == "ERR syntax"
  expect u.send("gail", "REJECT 3 Not with a stool") == "OK"
  expect u.inbox("ann") == [
    "4 revise request=1 by=ann department=chemistry fund=nsf stage=grants chain=gail | Not with a stool",
  ]

  expect u.send("ann", "APPROVE 4") == "ERR forbidden"
  expect u.send("ann", "AMEND 1 nsf 12000.00 Laser | gift 20.00 Stool") == "OK"
  expect u.holders() == "ann"
  expect u.send("ann", "AMEND 1 nsf 12000.00 Laser") == "OK"
  expect u.holders() == "gail"
}

test "going back to approved lines doesn't get round a later rejection" {
  var u = campus.new()
  expect u.send("ann", "SUBMIT r1 nsf 30.00 Pump") == "OK 1"
  u.approve(["pat"])
  expect u.send("ann", "AMEND 1 nsf 31.00 Pump") == "OK"
  expect u.send("pat", "REJECT 3 We have one after all") == "OK"
  expect u.send("ann", "AMEND 1 nsf 30.00 Pump") == "OK"
  expect u.holders() == "pat"
}

test "a stage that rejected is asked again, even below its threshold" {
  var u = campus.new()
  expect u.send("ann", "SUBMIT r1 nsf 9999.99 Laser | nsf 0.01 Clip") == "OK 1"
  u.approve(["chair"])
  expect u.send("gail", "REJECT 2 No lasers on this grant") == "OK"
  expect u.send("ann", "AMEND 1 nsf 9999.99 Laser") == "OK"
  expect u.holders() == "gail"
  u.approve(["gail"])
  expect u.holders() == "bea"
}

test "an approval outlasts the removal of its lines, and counts when they're put back" {
  var u = campus.new()
  expect u.send("ann", "SUBMIT r1 gift 20.00 Stool") == "OK 1"
  u.approve(["gus"])
  expect u.send("ann", "AMEND 1 nsf 30.00 Pump") == "OK"
  expect u.send("gus", "SHOW REQUEST 1").contains("line nsf 30.00 Pump")
  expect u.send("ann", "AMEND 1 gift 20.00 Stool") == "OK"
  expect u.holders() == "bea"
}

test "only the requester amends, the office may also withdraw, and a closed request is final" {
  var u = campus.new()
  for n in 1..=3 { expect u.send("ann", "SUBMIT r{n} nsf 5.00 Pen") == "OK {n}" }

  for who in ["pat", "office"] {
    expect u.send(who, "AMEND 1 nsf 6.00 Pen") == "ERR forbidden"
  }

  expect u.send("pat", "WITHDRAW 1") == "ERR forbidden"
  expect u.send("ann", "AMEND 1 nih 6.00 Pen") == "ERR no_fund"
  expect u.send("ann", "WITHDRAW 4") == "ERR no_request"

  expect u.send("ann", "WITHDRAW 1") == "OK"
  expect u.send("office", "WITHDRAW 2") == "OK"
  u.approve(["pat"])
  expect u.send("bea", "TAKE 4") == "OK"
  expect u.holders() == ""
  for id in 1..=3 {
    expect u.send("ann", "AMEND {id} nsf 6.00 Pen") == "ERR closed"
    expect u.send("ann", "WITHDRAW {id}") == "ERR closed"
  }
}

// ## Oversight

// Chair oversees chemistry and Gail the campus, both from $50. Both funds have approved request 1.
fn campus_with_overseen_request() -> campus.Campus {
  var u = campus.new()
  u.set("OVERSIGHT chemistry dean:50.00:chair")
  u.set("OVERSIGHT * provost:50.00:gail")
  expect u.send("ann", "SUBMIT r1 nsf 30.00 Pump | nsf 4.00 Hose | gift 20.00 Stool") == "OK 1"
  u.approve(["pat", "gus"])
  u
}

test "an oversight approval is kept exactly when its approver saw every line, as many times" {
  for (lines, signers) in [
    ("gift 20.00 Stool | nsf 4.00 Hose | nsf 30.00 Pump", ""),
    ("nsf 30.00 Pump | gift 20.00 Stool", ""),
    ("nsf 30.00 Pump | nsf 4.00 Hose | gift 19.99 Stool", "gus chair gail"),
    ("nsf 30.00 Wine | nsf 4.00 Hose | gift 20.00 Stool", "pat chair gail"),
    ("nsf 30.00 Pump | gift 4.00 Hose | gift 20.00 Stool", "gus chair gail"),
    ("nsf 30.00 Pump | nsf 30.00 Pump", "pat chair gail"),
  ] {
    var u = campus_with_overseen_request()
    u.approve(["chair", "gail"])
    expect u.send("ann", "AMEND 1 {lines}") == "OK"
    for signer in signers.words() {
      expect u.holders() == signer
      u.approve([signer])
    }

    expect u.holders() == "bea"
  }
}

test "an oversight approval that an amendment undid stays undone when its lines come back" {
  var u = campus_with_overseen_request()
  lines = "nsf 30.00 Pump | nsf 4.00 Hose | gift 20.00 Stool"
  u.approve(["chair"])
  expect u.send("ann", "AMEND 1 {lines} | gift 1.00 Pen") == "OK"
  expect u.send("chair", "SHOW REQUEST 1") == "ERR forbidden"
  expect u.send("ann", "AMEND 1 {lines}") == "OK"
  u.approve(["gus"])
  expect u.holders() == "chair"
}

test "a line that's put back needs no new approval from the overseer, unless it's over her limit" {
  var u = campus_with_overseen_request()
  u.approve(["chair", "gail"])
  expect u.send("ann", "AMEND 1 nsf 30.00 Pump | gift 20.00 Stool") == "OK"
  u.set("PERSON chair chemistry 53.99")
  u.sweep()
  expect u.holders() == "bea"

  expect u.send("ann", "AMEND 1 nsf 30.00 Pump | nsf 4.00 Hose | gift 20.00 Stool") == "OK"
  expect u.holders() == "office"
  expect u.send("chair", "SHOW REQUEST 1")
    .contains("chain=chair at=2027-03-01T09:00:00.000Z valid=no")
}

test "when a fund has to sign again, the provost's ticket goes and the dean's approval stays" {
  var u = campus_with_overseen_request()
  u.approve(["chair"])
  u.set("FUND gift donor:0.00:sam")
  expect u.send("gail", "APPROVE 4") == "ERR gone"
  u.sweep()
  expect u.holders() == "sam"
  u.approve(["sam"])
  expect u.holders() == "gail"
}

test "an overseer's rejection follows the lines to another fund, while the stage has its name" {
  var u = campus_with_overseen_request()
  expect u.send("chair", "REJECT 3 No") == "OK"
  expect u.send("ann", "AMEND 1 gift 30.00 Pump") == "OK"
  u.approve(["gus"])
  expect u.holders() == "chair"

  for (stages, holder) in [("head:50.00:chair", "bea"), ("dean:9000.00:sam", "sam")] {
    u.set("OVERSIGHT chemistry {stages}")
    u.sweep()
    expect u.holders() == holder
  }
}

test "stages of one name in a fund, its namesake department and the campus each have to sign" {
  var u = campus.new()
  for list in ["FUND chemistry", "OVERSIGHT chemistry", "OVERSIGHT *"] {
    u.set("{list} dean:0.00:ann,pat")
  }

  u.set("PERSON ann chemistry 5000.00")  // She's passed over only because it's her request.
  expect u.send("ann", "SUBMIT r1 chemistry 5.00 Pen") == "OK 1"
  for list in ["fund=chemistry", "oversight=chemistry", "oversight=*"] {
    expect u.inbox("pat") is [ticket] and ticket.contains(" {list} stage=dean chain=pat ")
    u.approve(["pat"])
  }

  expect u.holders() == "bea"
}

test "a new oversight list changes a request in the buyers' queue, but not one that was taken" {
  var u = campus.new()
  for n in 1..=2 { expect u.send("ann", "SUBMIT r{n} nsf 5.00 Pen") == "OK {n}" }

  u.approve(["pat", "pat"])
  expect u.send("bea", "TAKE 3") == "OK"
  record = u.send("ann", "SHOW REQUEST 1")
  u.set("OVERSIGHT * provost:0.00:gail")
  expect u.send("bea", "TAKE 4") == "ERR gone"
  expect u.send("ann", "REQUESTS 1").contains("2 pending")
  u.sweep()
  expect u.holders() == "gail" and u.send("ann", "SHOW REQUEST 1") == record
}

// ## Handovers

test "a request that's handed over stays in its submitter's quota, and takes none of another's" {
  set_time_limit(120s)
  var u = campus.new()
  for n in 1..=1000 {
    expect u.send("ann", "SUBMIT r{n} gift 5.00 Pen") == "OK {n}"
    u.set("HANDOVER {n} sam")
  }

  expect u.send("ann", "SUBMIT more gift 5.00 Pen") == "ERR quota"
  expect u.send("sam", "SUBMIT r1 gift 5.00 Pen") == "OK 1001"
}

test "a handover drops just the approvals that rest on the new requester" {
  // Sam signs for nsf in Pat's name, and Chair is that stage's other signer.
  for (name, approvals, holder) in [
    ("tess", "pat,sam gus chair gail", "bea"),
    ("pat", "gus chair gail", "chair"),
    ("sam", "gus chair gail", "chair"),
    ("gus", "pat,sam chair gail", "office"),
    ("gail", "pat,sam gus chair", "office"),
  ] {
    var u = campus.new()
    u.set("OVERSIGHT chemistry dean:0.00:chair")
    u.set("OVERSIGHT * provost:0.00:gail")
    u.set("STANDINS pat sam")
    u.send_away(["pat"])
    expect u.send("ann", "SUBMIT r1 nsf 30.00 Pump | gift 20.00 Stool") == "OK 1"
    u.approve(["sam", "gus", "chair", "gail"])

    u.set("HANDOVER 1 {name}")
    rows = u.send(name, "SHOW REQUEST 1").lines().map(row => Text(row))
    chains = rows.filter(row => row.starts_with("approval")).map(row => Text(row.words().list()[3]))
    expect chains == approvals.words().map(chain => "chain={chain}")
    expect u.holders() == holder
    expect u.send("bea", "TAKE 5") == "ERR gone"
  }
}

test "a signer who's handed a request isn't asked, until it's handed on" {
  var u = campus.new()
  expect u.send("ann", "SUBMIT r1 nsf 30.00 Pump") == "OK 1"
  u.set("HANDOVER 1 pat")
  expect u.send("pat", "APPROVE 1") == "ERR gone"
  expect u.holders() == "chair"
  u.set("HANDOVER 1 sam")
  expect u.holders() == "pat"

  // An approval that a handover dropped doesn't come back.
  u.approve(["pat"])
  for name in ["pat", "sam"] { u.set("HANDOVER 1 {name}") }

  expect u.holders() == "pat"
}

test "someone who's handed a request that they rejected can't lift that themselves" {
  var u = campus.new()
  expect u.send("ann", "SUBMIT r1 nsf 9999.99 Laser | nsf 0.01 Clip") == "OK 1"
  u.approve(["chair"])
  expect u.send("gail", "REJECT 2 No") == "OK"
  u.set("HANDOVER 1 gail")
  expect u.holders() == "gail"
  expect u.send("gail", "AMEND 1 nsf 9999.99 Laser") == "OK"
  expect u.holders() == "office"
}

test "whoever submitted or amended a request never signs it, even as a stand-in" {
  var u = campus.new()
  u.set("FUND nsf lab:0.00:pat,sam,tess,chair")
  u.set("OVERSIGHT * provost:0.00:gail")
  u.set("STANDINS gail pat sam")
  u.send_away(["gail"])
  expect u.send("pat", "SUBMIT r1 nsf 30.00 Pump") == "OK 1"
  u.set("HANDOVER 1 sam")
  expect u.send("sam", "AMEND 1 nsf 3000.00 Piano") == "OK"

  // Tess's amendment changes nothing, so the lines aren't hers.
  u.set("HANDOVER 1 tess")
  expect u.send("tess", "AMEND 1 nsf 3000.00 Piano") == "OK"
  expect u.holders() == "chair"
  u.set("HANDOVER 1 ann")
  expect u.holders() == "tess"
  u.approve(["tess"])
  expect u.holders() == "gail office"
  for who in ["pat", "sam"] { expect u.send(who, "SHOW REQUEST 1") == "ERR forbidden" }
}

test "handing over a request that's stalled on its own submitter doesn't let them sign it" {
  var u = campus.new()
  expect u.send("gus", "SUBMIT own gift 5.00 Pen") == "OK 1"
  u.set("HANDOVER 1 ann")
  expect u.holders() == "office"
}

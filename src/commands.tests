import ./campus

// ## The office's lists

test "what the office supplies reads back, and a new limit keeps the rest" {
  var u = campus.new()
  u.set("STANDINS pat sam tess")
  u.set("AWAY pat 2027-03-01T00:00:00-05:00/2027-03-08T00:00:00Z")
  u.set("PERSON pat physics 7500.50")

  expect u.send("pat", "SHOW PERSON pat")
    == "OK pat department=physics limit=7500.50 buyer=no stand_ins=sam,tess"
      + " away=2027-03-01T05:00:00.000Z/2027-03-08T00:00:00.000Z"
  expect u.send("ann", "SHOW FUND nsf") == "OK nsf lab:0.00:pat,chair grants:10000.00:gail"

  u.set("STANDINS pat")
  expect u.send("pat", "AWAY pat") == "OK"
  expect u.send("office", "SHOW PERSON pat").ends_with("stand_ins= away=")
}

test "people set their own absences, but nobody else's, and only the office sets the rest" {
  var u = campus.new()
  for line in [
    "AWAY sam 2027-03-01T00:00:00Z/2027-03-08T00:00:00Z",
    "SHOW PERSON sam",
    "STANDINS pat sam",
    "PERSON pat chemistry 9000.00",
    "FUND gift donor:0.00:pat",
    "TOKEN sam",
  ] {
    expect u.send("pat", line) == "ERR forbidden"
  }
}

test "a list that makes no sense is refused" {
  var u = campus.new()
  for (line, refusal) in [
    ("PERSON Pat chemistry 1.00", "syntax"),
    ("PERSON pat chemistry -1.00", "syntax"),
    ("PERSON pat chemistry 1.005", "syntax"),
    ("PERSON pat chemistry 1e3", "syntax"),
    ("PERSON pat chemistry 1000000000000.01", "syntax"),
    ("FUND nsf", "syntax"),
    ("FUND nsf lab:0.00:", "syntax"),
    ("FUND nsf lab:0.01:pat", "syntax"),
    ("FUND nsf lab:0.00:pat lab:5.00:gail", "syntax"),
    ("FUND nsf lab:0.00:pat,nobody", "no_person"),
    ("STANDINS pat nobody", "no_person"),
    ("STANDINS nobody pat", "no_person"),
    ("STANDINS pat{" sam".repeat(21)}", "syntax"),
    ("AWAY pat 2027-03-01/2027-03-08", "syntax"),
    ("AWAY pat 2027-03-08T00:00:00Z/2027-03-08T00:00:00Z", "syntax"),
    ("AWAY nobody", "no_person"),
    ("SHOW FUND nih", "no_fund"),
  ] {
    expect u.send("office", line) == "ERR {refusal}"
  }
}

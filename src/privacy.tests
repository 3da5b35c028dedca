// The proof is about one request's row. This also varies the copies in its tickets, and has the
// outsiders write as well as read.
import ./campus

// Returns all that those with no part in it are told, while Ann's request goes from Pat to a buyer.
fn told_to_outsiders(reference: Str, lines: Str) -> List<Text> {
  var u = campus.new(), told = List<Text>()
  expect u.send("sam", "SUBMIT own gift 2.00 Ink") == "OK 1"
  for (who, step) in [
    ("ann", "SUBMIT {reference} {lines}"),
    ("pat", "REJECT 2 Not {reference}"),
    ("ann", "AMEND 2 {lines} | nsf 1.00 Box"),
    ("pat", "APPROVE 4"),
    ("bea", "TAKE 5"),
  ] {
    expect u.send(who, step).starts_with("OK")
    for outsider in ["sam", "gus", "chair"] {
      for line in probes() { told.push(u.send(outsider, line)) }
    }
  }

  told
}

// Some of these guess at what Ann sent.
fn probes() -> List<Text> {
  var lines: List<Text> = [
    "INBOX",
    "INBOX 1",
    "REQUESTS",
    "REQUESTS 1",
    "SHOW REQUEST 1",
    "SHOW REQUEST 2",
    "SHOW PERSON ann",
    "SHOW FUND nsf",
    "SHOW OVERSIGHT chemistry",
    "SUBMIT pen nih 5.00 Pen",
    "AMEND 2 nsf 5.00 Pen",
    "WITHDRAW 2",
    "HANDOVER 2 sam",
  ]

  for ticket in 2..=5 {
    lines += ["APPROVE {ticket}", "REJECT {ticket} No", "TAKE {ticket}"]
  }

  lines
}

test "outsiders are told the same, whatever a request is for" {
  expect told_to_outsiders("pen", "nsf 5.00 Pen")
    == told_to_outsiders("mice", "nsf 4000.00 Mice | nsf 90.00 Cage")
}

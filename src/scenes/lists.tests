// The office's lists change only when a message says so.
import server/scenarios
import ./server { Tokens, accept, all_tickets, inbox, send, set_up, with_campus }

with scenarios

const staff: [Str] = ["ann", "cy", "pat", "sam", "gil", "dee", "bob", "bea"]

// Returns each ticket's holder, number and kind, as in "pat: 8 sign".
fn holders(tokens: Tokens) -> List<Text> {
  all_tickets(tokens).map(line => line.words().list()[..3].join(" "))
}

fn office_lists() -> List<Text> {
  people = ["ann", "pat", "gil", "sam", "bob"].map(name => send("office", "SHOW PERSON {name}"))
  people + ["nsf", "gift"].map(name => send("office", "SHOW FUND {name}"))
}

test "a new token for an absent signer leaves the lists and everyone else's token alone" {
  with_campus(["ann", "pat", "gil", "sam", "bob"], _ => {
    set_up(["STANDINS gil sam", "AWAY gil 2020-01-01T00:00:00Z/2099-01-01T00:00:00Z"])
    expect send("ann", "SUBMIT pen gift 5.00 Pen") == "OK 1"
    before = office_lists()
    expect before[2].contains(" stand_ins=sam away=2020-")

    expect send("office", "TOKEN gil").starts_with("OK ")
    expect office_lists() == before
    expect inbox("sam") is [ticket] and ticket.starts_with("1 sign request=1 ")
    for name in ["ann", "pat", "bob"] { expect send(name, "INBOX") == "OK 0" }
  })
}

test "an oversight list is cleared by NONE, and not by leaving it out" {
  with_campus(staff, tokens => {
    accept("office", "OVERSIGHT chem dean:10000.00:dee")
    expect send("ann", "SUBMIT laser nsf 10000.00 Laser") == "OK 1"
    accept("pat", "APPROVE 1")
    accept("dee", "REJECT 2 No room")
    accept("ann", "AMEND 1 nsf 10000.00 Laser.")
    accept("pat", "APPROVE 4")
    for line in ["OVERSIGHT chem", "OVERSIGHT *", "OVERSIGHT chem NONE dean:0.00:dee"] {
      expect send("office", line) == "ERR syntax"
    }

    expect holders(tokens) == ["dee: 5 sign"]
    accept("office", "OVERSIGHT chem NONE")
    expect send("office", "SHOW OVERSIGHT chem") == "OK chem"
    accept("bob", "TAKE 6")
  })
}

test "stand-ins and absences are cleared by NONE, and not by leaving them out" {
  with_campus(staff, tokens => {
    accept("office", "STANDINS pat sam")
    accept("pat", "AWAY pat 2020-01-01T00:00:00Z/2099-01-01T00:00:00Z")
    expect send("ann", "SUBMIT pump nsf 5000.00 Pump") == "OK 1"
    for (who, line, refusal) in [
      ("pat", "AWAY pat", "syntax"),
      ("office", "STANDINS pat", "syntax"),
      ("office", "STANDINS pat sam NONE", "syntax"),
      ("office", "STANDINS pat none", "no_person"),
      ("ann", "AWAY pat NONE", "forbidden"),
    ] {
      expect send(who, line) == "ERR {refusal}"
    }

    expect holders(tokens) == ["sam: 1 sign"]
    accept("office", "STANDINS pat NONE")
    expect holders(tokens) == ["pat: 2 sign", "office: 3 stalled"]
    accept("pat", "AWAY pat NONE")
    expect holders(tokens) == ["pat: 2 sign"]
    expect send("pat", "SHOW PERSON pat").ends_with(" stand_ins= away=")
    accept("pat", "APPROVE 2")
  })
}

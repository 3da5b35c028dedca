// What a purchase leaves behind.
import server/scenarios
import ../campus
import ./server { accept, restart, send, set_up, with_campus }

with scenarios

fn approvals_of(id: Int) -> List<Text> { campus.approvals_in(send("office", "SHOW REQUEST {id}")) }

fn listed_ids(who: Str, line: Str) -> List<Text> {
  send(who, line).lines()[1..].map(row => Text(row.cut(' ').0))
}

test "a taken request says which approvals counted when it was taken" {
  with_campus(["ann", "pat", "sam", "dee", "bea"], tokens => {
    // The laser is taken once the stage that rejected it has gone.
    accept("office", "OVERSIGHT chem dean:10000.00:dee")
    expect send("ann", "SUBMIT laser nsf 10000.00 Laser") == "OK 1"
    accept("pat", "APPROVE 1")
    accept("dee", "REJECT 2 No room")
    accept("ann", "AMEND 1 nsf 10000.00 Laser.")
    accept("pat", "APPROVE 4")
    accept("office", "OVERSIGHT chem NONE")
    accept("bea", "TAKE 6")

    // The pump is taken once Pat's approval has stopped counting, and Sam has given another.
    expect send("ann", "SUBMIT pump nsf 5000.00 Pump") == "OK 2"
    accept("pat", "APPROVE 7")
    set_up(["PERSON pat chem 0.00", "FUND nsf head:0.00:sam"])
    accept("sam", "APPROVE 10")
    accept("bea", "TAKE 11")
    expect approvals_of(1) == ["approval fund=nsf stage=lab chain=pat valid=yes"]
    expect approvals_of(2) == [
      "approval fund=nsf stage=lab chain=pat valid=no",
      "approval fund=nsf stage=head chain=sam valid=yes",
    ]

    records = [1, 2].map(id => send("office", "SHOW REQUEST {id}"))
    set_up(["PERSON pat chem 10000.00", "FUND nsf lab:0.00:pat"])
    restart(tokens)
    expect [1, 2].map(id => send("office", "SHOW REQUEST {id}")) == records
  })
}

test "a buyer's requests include those that they took, for as long as they're a buyer" {
  with_campus(["ann", "pat", "gil", "bea", "bob"], tokens => {
    expect send("ann", "SUBMIT laser nsf 10000.00 Laser") == "OK 1"
    accept("pat", "APPROVE 1")
    accept("bob", "TAKE 2")
    expect send("ann", "SUBMIT pump nsf 5000.00 Pump") == "OK 2"
    accept("pat", "APPROVE 3")
    accept("bea", "TAKE 4")
    restart(tokens)

    // Bea takes one request of her own, and withdraws another.
    expect send("bea", "SUBMIT pen gift 5.00 Pen") == "OK 3"
    accept("gil", "APPROVE 5")
    accept("bea", "TAKE 6")
    expect send("bea", "SUBMIT ink gift 6.00 Ink") == "OK 4"
    accept("gil", "APPROVE 7")
    accept("bea", "WITHDRAW 4")
    expect approvals_of(4) == ["approval fund=gift stage=lab chain=gil"]

    expect listed_ids("bea", "REQUESTS") == ["2", "3", "4"]
    expect listed_ids("bea", "REQUESTS 2") == ["3", "4"]
    expect send("bob", "REQUESTS")
      == "OK 1\n1 taken by=ann department=chem reference=laser total=10000.00 buyer=bob"
    accept("office", "PERSON bea po 0.00")
    expect listed_ids("bea", "REQUESTS") == ["3", "4"]
  })
}

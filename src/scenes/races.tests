// Several clients act on one request at the same time.
import tasks
import server/scenarios
import ./server { accept, inbox, send, with_campus }

with scenarios

test "when two buyers take a request at once, one gets it" {
  with_campus(["ann", "pat", "bea", "bob"], _ => {
    expect send("ann", "SUBMIT r1 nsf 5.00 Pen") == "OK 1"
    expect send("pat", "APPROVE 1") == "OK"
    replies = simulate(only: [], () => tasks.map(["bea", "bob"], buyer => send(buyer, "TAKE 2")))
    expect replies.sorted() == ["ERR gone", "OK"]
  })
}

test "an approval that races an amendment never covers the new amount" {
  with_campus(["ann", "pat", "bea"], _ => {
    expect send("ann", "SUBMIT r1 nsf 5.00 Pen") == "OK 1"
    (_, amended) = simulate(only: [], () => {
      tasks.all(() => send("pat", "APPROVE 1"), () => send("ann", "AMEND 1 nsf 500.00 Pen"))
    })

    expect amended == "OK"
    expect send("bea", "INBOX") == "OK 0"
    expect send("pat", "INBOX").ends_with("| nsf 500.00 Pen")
  })
}

test "a request that's amended as a buyer takes it goes one way or the other" {
  with_campus(["ann", "pat", "bea"], _ => {
    expect send("ann", "SUBMIT r1 nsf 5.00 Pen") == "OK 1"
    expect send("pat", "APPROVE 1") == "OK"
    replies = simulate(only: [], () => {
      tasks.all(() => send("bea", "TAKE 2"), () => send("ann", "AMEND 1 nsf 500.00 Pen"))
    })

    expect replies is ("OK", "ERR closed") | ("ERR gone", "OK")
  })
}

test "a request that's taken as an oversight list is set goes one way or the other" {
  with_campus(["ann", "pat", "sam", "bea"], _ => {
    expect send("ann", "SUBMIT r1 nsf 5.00 Pen") == "OK 1"
    expect send("pat", "APPROVE 1") == "OK"
    (taken, listed) = simulate(only: [], () => {
      tasks.all(() => send("bea", "TAKE 2"), () => send("office", "OVERSIGHT * dean:0.00:sam"))
    })

    expect listed == "OK"
    expect (taken, inbox("sam").size) is ("OK", 0) | ("ERR gone", 1)
    expect inbox("bea") == []
  })
}

test "an approval that races a handover to its approver never counts" {
  with_campus(["ann", "pat", "bea"], _ => {
    expect send("ann", "SUBMIT r1 nsf 5.00 Pen") == "OK 1"
    replies = simulate(only: [], () => {
      tasks.all(() => send("pat", "APPROVE 1"), () => send("office", "HANDOVER 1 pat"))
    })

    expect replies is ("OK" | "ERR gone", "OK")
    expect inbox("bea") == [] and inbox("pat") == []
    expect inbox("office") is [ticket] and ticket.contains(" stalled request=1 by=pat ")
  })
}

test "a request that's amended as it's handed over goes one way or the other" {
  with_campus(["ann", "pat"], _ => {
    expect send("ann", "SUBMIT r1 nsf 5.00 Pen") == "OK 1"
    (amended, handed) = simulate(only: [], () => {
      tasks.all(() => send("ann", "AMEND 1 nsf 7.00 Ink"), () => send("office", "HANDOVER 1 sam"))
    })

    asked = "sign request=1 by=sam department=chem fund=nsf stage=lab chain=pat"
    expect handed == "OK"
    expect (amended, inbox("pat").join("\n"))
      == if amended == "OK" {
        ("OK", "3 {asked} total=7.00 | nsf 7.00 Ink")
      } else {
        ("ERR forbidden", "2 {asked} total=5.00 | nsf 5.00 Pen")
      }
  })
}

test "a request that's taken as it's handed over goes one way or the other" {
  with_campus(["ann", "pat", "bea"], _ => {
    expect send("ann", "SUBMIT r1 nsf 5.00 Pen") == "OK 1"
    expect send("pat", "APPROVE 1") == "OK"
    (taken, handed) = simulate(only: [], () => {
      tasks.all(() => send("bea", "TAKE 2"), () => send("office", "HANDOVER 1 sam"))
    })

    expect (taken, handed, inbox("bea").size) is ("OK", "ERR closed", 0) | ("ERR gone", "OK", 1)
  })
}

test "a sweep that races an amendment, a withdrawal and an approval leaves the right tickets" {
  with_campus(["ann", "pat", "sam", "bea"], _ => {
    accept("office", "STANDINS pat sam")
    for n in 1..=3 { expect send("ann", "SUBMIT r{n} nsf 5.00 Pen") == "OK {n}" }

    (_, _, approved) = simulate(only: [], () => {
      tasks.all(
        () => accept("office", "AWAY pat 2020-01-01T00:00:00Z/2099-01-01T00:00:00Z"),
        () => {
          expect send("ann", "AMEND 1 nsf 7.00 Ink\nWITHDRAW 2") == "OK\nOK"
        },
        () => send("pat", "APPROVE 3"),
      )
    })

    asked = inbox("sam").map(ticket => Text(ticket.cut_last('|').1 else "")).sorted()
    expect inbox("pat") == []
    expect (approved, asked, inbox("bea").size)
      == if approved == "OK" {
        ("OK", [" nsf 7.00 Ink"], 1)
      } else {
        ("ERR gone", [" nsf 5.00 Pen", " nsf 7.00 Ink"], 0)
      }
  })
}

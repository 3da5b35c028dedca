// These tests run the real main on a simulated network, disk and clock.
import sim
import tasks
import time
import server/scenarios {
  checkpoint, close, count_writes_containing, kill, move_clock, power_loss, send_sigterm,
  set_disk_fault, start, wait, write_bytes,
}
import ./scenes/server {
  accept, inbox, restart, send, send_afresh, set_up, sign_in, with_campus, with_server,
}

with scenarios

// ## Connections

test "nothing runs until a client has signed in" {
  with_server(() => {
    for first_line in ["AUTH guess", "PERSON eve arts 9.00"] {
      reply = write_bytes(first_line, "{first_line}\nPERSON eve arts 9.00\n", 1s)
      expect reply.bytes() == "ERR token\n" and reply.is_closed()
    }
  })
}

test "a person can't do the office's work, even if their name is office" {
  with_server(() => {
    expect send("office", "TOKEN office") == "ERR no_person"
    expect send("office", "PERSON office arts 0.00") == "OK"
    token = send("office", "TOKEN office").trim_prefix("OK ")
    expect send("impostor", "AUTH {token}") == "OK person office"
    expect send("impostor", "PERSON office arts 9000.00") == "ERR forbidden"
    expect send("impostor", "TOKEN office") == "ERR forbidden"
  })
}

test "a new token shuts out the old one, even on an open connection, and neither is saved" {
  with_server(() => {
    expect send("office", "PERSON pat chemistry 5000.00") == "OK"
    old_token = sign_in("pat")
    new_token = send("office", "TOKEN pat").trim_prefix("OK ")

    expect new_token.size == 32  // Guesses aren't limited, so it has to be this long.
    expect send("pat", "TOKEN pat") == "ERR token"
    expect send("old", "AUTH {old_token}") == "ERR token"
    expect send("new", "AUTH {new_token}") == "OK person pat"
    expect count_writes_containing("chemistry") > 0
    expect count_writes_containing(old_token) + count_writes_containing(new_token) == 0
  })
}

test "a token has room for 32 connections, and gets a place back however one of them ends" {
  with_campus([], _ => {
    pat = sign_in("pat")
    for n in 2..=32 {
      expect send("pat {n}", "AUTH {pat}\nWATCH") == "OK person pat\nOK"
    }

    refused = write_bytes("one more", "AUTH {pat}\nAWAY pat NONE\n", 1s)
    expect refused.bytes() == "ERR busy\n" and refused.is_closed()
    _ = sign_in("sam")

    match each("closes", "hangs up a watcher", "talks nonsense", "says too much", "goes quiet") {
      "closes" => close("pat")
      "hangs up a watcher" => close("pat 2")
      "talks nonsense" => expect send("pat", "HELLO") == "ERR unknown"
      "says too much" => expect send("pat", "x".repeat(70_000)) == "ERR too_long"
      else => wait(5m)
    }

    wait(1s)
    expect send("in its place", "AUTH {pat}") == "OK person pat"
    expect send("still one more", "AUTH {pat}") == "ERR busy"
  })
}

test "a bad argument keeps the connection open, and a line that isn't a command closes it" {
  with_server(() => {
    expect send("office", "PERSON pat chemistry 5000") == "ERR syntax"
    expect send("office", "PERSON pat chemistry 5000.00") == "OK"

    reply = write_bytes("office", "HELLO\nPERSON eve arts 9.00\n", 1s)
    expect reply.bytes() == "ERR unknown\n" and reply.is_closed()
  })
}

test "a line that's too long closes the connection" {
  with_server(() => { expect send("office", "x".repeat(70_000)) == "ERR too_long" })
}

test "a command that can't be saved isn't confirmed" {
  with_server(() => {
    set_disk_fault(:full)
    expect send("office", "PERSON pat chemistry 5000.00") == "ERR unavailable"
    set_disk_fault(:ok)
    expect send("office", "PERSON pat chemistry 5000.00") == "OK"
  })
}

test "a command that was written but not synced isn't said to have had no effect" {
  with_server(() => {
    set_disk_fault(:error)
    expect send("office", "PERSON pat chemistry 5000.00") == "ERR uncertain"
  })
}

test "a shutdown doesn't wait for an idle or a watching client" {
  with_campus(["pat"], _ => {
    expect send("pat", "WATCH") == "OK"
    since = checkpoint()
    send_sigterm()
    expect since.exit_codes() == [0]
    expect checkpoint().at - since.at < 1000
  })
}

// ## Delivery

// Returns the numbers of the tickets that have been pushed to a connection since it was last read.
fn delivered(connection: Str) -> List<Int> {
  text = write_bytes(connection, "", 1s).bytes().utf8_lossy()
  text.lines().map(line => {
    ["DELIVER", number, ..] = line.words().list() else panic("not a delivery")
    number.to_int() else panic("not a number")
  })
}

test "a ticket is delivered when it arrives, and again until it's answered" {
  with_campus(["pat", "bea"], _ => {
    ann = sign_in("ann")
    for who in ["pat", "bea"] { expect send(who, "WATCH") == "OK" }

    expect send("ann", "SUBMIT r1 nsf 5.00 Pen") == "OK 1"
    expect delivered("pat") == [1]
    wait(14m)
    expect delivered("pat") == []
    expect send_afresh(ann, "SUBMIT r2 nsf 7.00 Ink") == "OK 2"
    expect delivered("pat") == [2]
    wait(1m)
    expect delivered("pat") == [1, 2]

    expect send("pat", "APPROVE 1") == "OK"
    expect delivered("bea") == [3]
    wait(15m)
    expect delivered("pat") == [2]
    expect delivered("bea") == [3]
  })
}

test "a long inbox is delivered whole and in order, and again after a restart" {
  with_campus(["ann"], _ => {
    pat = sign_in("pat")
    submissions = List.filled_by(120, n => "SUBMIT r{n} nsf 5.00 Pen")
    expect send("ann", submissions.join("\n")).ends_with("OK 120")
    for connection in ["before", "after"] {
      lines = send(connection, "AUTH {pat}\nWATCH").lines().map(line => Text(line))
      expect lines.size == 2 + 120
      for n in 1..=120 { expect lines[1 + n].starts_with("DELIVER {n} sign") }

      kill()
      start([])
    }
  })
}

test "a stand-in who is watching gets the ticket when the absence begins" {
  with_campus(["ann", "sam"], _ => {
    expect send("sam", "WATCH") == "OK"
    expect send("ann", "SUBMIT r1 nsf 5.00 Pen") == "OK 1"
    expect send("office", "STANDINS pat sam") == "OK"
    expect send("office", "AWAY pat 2027-03-01T09:02:00Z/2027-03-08T00:00:00Z") == "OK"
    expect delivered("sam") == []
    wait(2m)
    expect delivered("sam") == [2]
  })
}

test "a watcher whose token is replaced is cut off at once" {
  with_campus(["pat"], _ => {
    expect send("pat", "WATCH") == "OK"
    expect send("office", "TOKEN pat").starts_with("OK")
    reply = write_bytes("pat", "", 1s)
    expect reply.bytes() == "ERR token\n" and reply.is_closed()
  })
}

// ## Absences

fn from_now(delay: Duration) -> Text { time.format(Clock.now() + delay) }

test "tickets move by themselves when an absence begins, or ends while the server is down" {
  with_campus(["ann", "sam"], _ => {
    pat = sign_in("pat")
    expect send("ann", "SUBMIT r1 nsf 5.00 Pen") == "OK 1"
    expect send("office", "STANDINS pat sam") == "OK"
    expect send("pat", "AWAY pat 2027-03-01T09:02:00Z/2027-03-08T00:00:00Z") == "OK"
    expect send("sam", "INBOX") == "OK 0"

    wait(2m)
    expect send("sam", "INBOX").contains(" chain=pat,sam ")
    expect send("pat", "INBOX") == "OK 0"

    power_loss()
    move_clock(7 * 24h)
    start([])
    expect send_afresh(pat, "INBOX").contains(" chain=pat ")
  })
}

test "a stand-in gets no ticket after a change that was still being saved when the sweep began" {
  with_campus(["ann", "sam"], _ => {
    expect send("ann", "SUBMIT r1 nsf 5.00 Pen") == "OK 1"
    accept("office", "STANDINS pat sam")
    accept("sam", "WATCH")
    accept("office", "AWAY pat {from_now(2s)}/2027-03-08T00:00:00Z")
    set_disk_fault(:slow(4s))
    accept("office", "STANDINS pat NONE")
    set_disk_fault(:ok)
    wait(10s)
    expect send("sam", "SHOW REQUEST 1") == "ERR forbidden"
    expect inbox("office") is [stalled] and stalled.starts_with("2 stalled ")
  })
}

test "a request that's being amended as an absence begins still reaches the stand-in" {
  with_campus(["ann", "sam"], _ => {
    expect send("ann", "SUBMIT r1 nsf 5.00 Pen") == "OK 1"
    accept("office", "STANDINS pat sam")
    accept("office", "AWAY pat {from_now(2s)}/2027-03-08T00:00:00Z")
    set_disk_fault(:slow(4s))
    accept("ann", "AMEND 1 nsf 5.00 Blue pen")
    set_disk_fault(:ok)
    wait(1m)
    expect inbox("sam") is [ticket] and ticket.ends_with(" Blue pen")
  })
}

test "a request that's being submitted as an absence begins still reaches the stand-in" {
  with_campus(["ann", "sam"], _ => {
    accept("office", "STANDINS pat sam")
    accept("office", "AWAY pat {from_now(2s)}/2027-03-08T00:00:00Z")
    set_disk_fault(:slow(4s))
    expect send("ann", "SUBMIT r1 nsf 5.00 Pen") == "OK 1"
    set_disk_fault(:ok)
    wait(1m)
    expect inbox("sam") is [ticket] and ticket.contains(" chain=pat,sam ")
  })
}

// Request 1 is waiting for Gil, after whom it needs Pat, and request 2 has been rejected.
test "whatever is being saved as an absence begins or ends, whoever is here soon has the ticket" (
  _seed: u8,
) {
  with_campus(["ann", "pat", "sam", "gil"], _ => {
    set_up(["FUND two a:0.00:gil b:0.00:pat", "STANDINS pat sam"])
    for n in 1..=2 { expect send("ann", "SUBMIT r{n} two 5.00 Pen") == "OK {n}" }

    accept("gil", "REJECT 2 No")
    (absence, holder, other) = sim.one_of([
      ("{from_now(4s)}/2027-03-08T00:00:00Z", "sam", "pat"),
      ("2027-03-01T00:00:00Z/{from_now(4s)}", "pat", "sam"),
    ])
    accept("office", "AWAY pat {absence}")
    (who, line) = sim.one_of([
      ("ann", "SUBMIT r3 nsf 5.00 Pen"),
      ("ann", "AMEND 1 nsf 5.00 Pen"),
      ("ann", "AMEND 2 nsf 5.00 Pen"),
      ("gil", "APPROVE 1"),
    ])

    wait(1ms * Sim.below(5_000))
    set_disk_fault(:slow(1ms * (1 + Sim.below(4_000))))
    expect send(who, line).starts_with("OK")
    set_disk_fault(:ok)
    wait(10s)
    expect inbox(holder).size == 1 and inbox(other) == []
  })
}

test "a ticket goes back to the stand-in when a clock that ran past the absence is put right" {
  with_campus(["ann", "sam"], _ => {
    expect send("office", "STANDINS pat sam") == "OK"
    expect send("office", "AWAY pat 2027-03-01T00:00:00Z/2027-03-08T00:00:00Z") == "OK"
    expect send("ann", "SUBMIT r1 nsf 5.00 Pen") == "OK 1"
    move_clock(365 * 24h)
    wait(5s)
    expect send("sam", "INBOX") == "OK 0"

    move_clock(-365 * 24h)
    wait(5s)
    expect send("sam", "INBOX").starts_with("OK 1\n3 sign")
    expect send("sam", "APPROVE 3") == "OK"
  })
}

// Pat is away on the odd days from the start, up to day 3.
test "however the date changes, running or stopped, whoever is here soon has the ticket" (
  _seed: u8,
) {
  with_campus(["ann"], _ => {
    (pat, sam) = (sign_in("pat"), sign_in("sam"))
    absences = "2027-03-02T00:00:00Z/2027-03-03T00:00:00Z 2027-03-04T00:00:00Z/2027-03-05T00:00:00Z"
    for line in ["STANDINS pat sam", "AWAY pat {absences}"] { expect send("office", line) == "OK" }

    expect send("ann", "SUBMIT r1 nsf 5.00 Pen") == "OK 1"
    var today = 0
    for _ in 0..4 {
      (day, is_stopped) = (Sim.below(5), Sim.below(3) == 0)
      if is_stopped { kill() }
      move_clock(24h * (day - today))
      today = day
      if is_stopped { start([]) }
      wait(5s)

      counts = [pat, sam].map(token => send_afresh(token, "INBOX").lines().size - 1)
      expect counts == if day % 2 == 1 { [0, 1] } else { [1, 0] }
    }
  })
}

// ## Races and failures

test "when two buyers take a request at once, one gets it" {
  with_campus(["ann", "pat", "bea", "bob"], _ => {
    expect send("ann", "SUBMIT r1 nsf 5.00 Pen") == "OK 1"
    expect send("pat", "APPROVE 1") == "OK"
    replies = simulate(only: [], () => tasks.map(["bea", "bob"], buyer => send(buyer, "TAKE 2")))
    expect replies.sorted() == ["ERR gone", "OK"]
  })
}

test "an approval that races an amendment never covers the new amount" {
  with_campus(["ann", "pat", "bea"], _ => {
    expect send("ann", "SUBMIT r1 nsf 5.00 Pen") == "OK 1"
    (_, amended) = simulate(only: [], () => {
      tasks.all(() => send("pat", "APPROVE 1"), () => send("ann", "AMEND 1 nsf 500.00 Pen"))
    })

    expect amended == "OK"
    expect send("bea", "INBOX") == "OK 0"
    expect send("pat", "INBOX").ends_with("| nsf 500.00 Pen")
  })
}

test "a request that's amended as a buyer takes it goes one way or the other" {
  with_campus(["ann", "pat", "bea"], _ => {
    expect send("ann", "SUBMIT r1 nsf 5.00 Pen") == "OK 1"
    expect send("pat", "APPROVE 1") == "OK"
    replies = simulate(only: [], () => {
      tasks.all(() => send("bea", "TAKE 2"), () => send("ann", "AMEND 1 nsf 500.00 Pen"))
    })

    expect replies is ("OK", "ERR closed") | ("ERR gone", "OK")
  })
}

test "a request that's taken as an oversight list is set goes one way or the other" {
  with_campus(["ann", "pat", "sam", "bea"], _ => {
    expect send("ann", "SUBMIT r1 nsf 5.00 Pen") == "OK 1"
    expect send("pat", "APPROVE 1") == "OK"
    (taken, listed) = simulate(only: [], () => {
      tasks.all(() => send("bea", "TAKE 2"), () => send("office", "OVERSIGHT * dean:0.00:sam"))
    })

    expect listed == "OK"
    expect (taken, inbox("sam").size) is ("OK", 0) | ("ERR gone", 1)
    expect inbox("bea") == []
  })
}

test "an approval that races a handover to its approver never counts" {
  with_campus(["ann", "pat", "bea"], _ => {
    expect send("ann", "SUBMIT r1 nsf 5.00 Pen") == "OK 1"
    replies = simulate(only: [], () => {
      tasks.all(() => send("pat", "APPROVE 1"), () => send("office", "HANDOVER 1 pat"))
    })

    expect replies is ("OK" | "ERR gone", "OK")
    expect inbox("bea") == [] and inbox("pat") == []
    expect inbox("office") is [ticket] and ticket.contains(" stalled request=1 by=pat ")
  })
}

test "a request that's amended as it's handed over goes one way or the other" {
  with_campus(["ann", "pat"], _ => {
    expect send("ann", "SUBMIT r1 nsf 5.00 Pen") == "OK 1"
    (amended, handed) = simulate(only: [], () => {
      tasks.all(() => send("ann", "AMEND 1 nsf 7.00 Ink"), () => send("office", "HANDOVER 1 sam"))
    })

    asked = "sign request=1 by=sam department=chem fund=nsf stage=lab chain=pat"
    expect handed == "OK"
    expect (amended, inbox("pat").join("\n"))
      == if amended == "OK" {
        ("OK", "3 {asked} total=7.00 | nsf 7.00 Ink")
      } else {
        ("ERR forbidden", "2 {asked} total=5.00 | nsf 5.00 Pen")
      }
  })
}

test "a request that's taken as it's handed over goes one way or the other" {
  with_campus(["ann", "pat", "bea"], _ => {
    expect send("ann", "SUBMIT r1 nsf 5.00 Pen") == "OK 1"
    expect send("pat", "APPROVE 1") == "OK"
    (taken, handed) = simulate(only: [], () => {
      tasks.all(() => send("bea", "TAKE 2"), () => send("office", "HANDOVER 1 sam"))
    })

    expect (taken, handed, inbox("bea").size) is ("OK", "ERR closed", 0) | ("ERR gone", "OK", 1)
  })
}

test "a sweep that races an amendment, a withdrawal and an approval leaves the right tickets" {
  with_campus(["ann", "pat", "sam", "bea"], _ => {
    accept("office", "STANDINS pat sam")
    for n in 1..=3 { expect send("ann", "SUBMIT r{n} nsf 5.00 Pen") == "OK {n}" }

    (_, _, approved) = simulate(only: [], () => {
      tasks.all(
        () => accept("office", "AWAY pat 2020-01-01T00:00:00Z/2099-01-01T00:00:00Z"),
        () => {
          expect send("ann", "AMEND 1 nsf 7.00 Ink\nWITHDRAW 2") == "OK\nOK"
        },
        () => send("pat", "APPROVE 3"),
      )
    })

    asked = inbox("sam").map(ticket => Text(ticket.cut_last('|').1 else "")).sorted()
    expect inbox("pat") == []
    expect (approved, asked, inbox("bea").size)
      == if approved == "OK" {
        ("OK", [" nsf 7.00 Ink"], 1)
      } else {
        ("ERR gone", [" nsf 5.00 Pen", " nsf 7.00 Ink"], 0)
      }
  })
}

test "whatever fails, a request that's sent again is made once" {
  with_campus([], _ => {
    ann = sign_in("ann")
    pat = sign_in("pat")
    reply = simulate(() => send("ann", "SUBMIT r1 nsf 5.00 Pen"))
    if reply == "OK 1" { expect send_afresh(pat, "INBOX").starts_with("OK 1\n1 sign") }

    expect send_afresh(ann, "SUBMIT r1 nsf 5.00 Pen") == "OK 1"
    expect send_afresh(pat, "INBOX").starts_with("OK 1\n1 sign")
  })
}

test "whatever fails, a request is in just one inbox, and a confirmed approval is kept" {
  with_campus(["ann"], _ => {
    pat = sign_in("pat")
    bea = sign_in("bea")
    expect send("ann", "SUBMIT r1 nsf 5.00 Pen") == "OK 1"
    reply = simulate(() => send("pat", "APPROVE 1"))

    counts = [pat, bea].map(token => send_afresh(token, "INBOX").lines().size - 1)
    expect counts == [0, 1] or (counts == [1, 0] and reply != "OK")
    if reply == "ERR unavailable" { expect counts == [1, 0] }
  })
}

test "whatever fails, tickets follow a change of policy that was saved" {
  with_campus(["ann"], _ => {
    sam = sign_in("sam")
    expect send("ann", "SUBMIT r1 nsf 5.00 Pen") == "OK 1"
    reply = simulate(() => send("office", "FUND nsf lab:0.00:sam"))
    wait(2m, jumps: 10)

    was_saved = send_afresh(sam, "SHOW FUND nsf") == "OK nsf lab:0.00:sam"
    expect was_saved or reply != "OK"
    expect send_afresh(sam, "INBOX").starts_with("OK 1") == was_saved
  })
}

test "whatever fails, an oversight list that was saved takes a request from the buyers" {
  with_campus(["ann", "pat"], _ => {
    (sam, bea) = (sign_in("sam"), sign_in("bea"))
    expect send("ann", "SUBMIT r1 nsf 5.00 Pen") == "OK 1"
    expect send("pat", "APPROVE 1") == "OK"
    reply = simulate(() => send("office", "OVERSIGHT * dean:0.00:sam"))
    wait(2m, jumps: 10)

    was_saved = send_afresh(sam, "SHOW OVERSIGHT *") == "OK * dean:0.00:sam"
    expect was_saved or reply != "OK"
    counts = [sam, bea].map(token => send_afresh(token, "INBOX").lines().size - 1)
    expect counts == if was_saved { [1, 0] } else { [0, 1] }
  })
}

test "whatever fails, a handover is saved whole or not at all, and a retry makes no new request" {
  with_campus([], _ => {
    (ann, sam, pat) = (sign_in("ann"), sign_in("sam"), sign_in("pat"))
    expect send("ann", "SUBMIT r1 nsf 5.00 Pen") == "OK 1"
    reply = simulate(() => send("office", "HANDOVER 1 sam"))

    was_saved = send_afresh(sam, "REQUESTS") != "OK 0"
    expect was_saved or reply != "OK"
    (ticket, retried) = if was_saved {
      ("2 sign request=1 by=sam", "ERR exists")
    } else {
      ("1 sign request=1 by=ann", "OK 1")
    }

    expect send_afresh(pat, "INBOX").starts_with("OK 1\n{ticket} ")
    expect send_afresh(ann, "SUBMIT r1 nsf 5.00 Pen") == retried
  })
}

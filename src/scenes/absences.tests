// Tickets follow absences by themselves, whatever the clock and the disk do.
import sim
import time
import server/scenarios { kill, move_clock, power_loss, set_disk_fault, start, wait }
import ./server { accept, inbox, send, send_afresh, set_up, sign_in, with_campus }

with scenarios

fn from_now(delay: Duration) -> Text { time.format(Clock.now() + delay) }

test "tickets move by themselves when an absence begins, or ends while the server is down" {
  with_campus(["ann", "sam"], _ => {
    pat = sign_in("pat")
    expect send("ann", "SUBMIT r1 nsf 5.00 Pen") == "OK 1"
    expect send("office", "STANDINS pat sam") == "OK"
    expect send("pat", "AWAY pat 2027-03-01T09:02:00Z/2027-03-08T00:00:00Z") == "OK"
    expect send("sam", "INBOX") == "OK 0"

    wait(2m)
    expect send("sam", "INBOX").contains(" chain=pat,sam ")
    expect send("pat", "INBOX") == "OK 0"

    power_loss()
    move_clock(7 * 24h)
    start([])
    expect send_afresh(pat, "INBOX").contains(" chain=pat ")
  })
}

test "a stand-in keeps their tickets when one absence begins just as another ends" {
  with_campus(["ann", "pat", "sam"], _ => {
    for n in 1..=2 { expect send("ann", "SUBMIT r{n} nsf 5.00 Pen") == "OK {n}" }

    join = from_now(5s)
    set_up(["STANDINS pat sam", "AWAY pat 2020-01-01T00:00:00Z/{join} {join}/2099-01-01T00:00:00Z"])
    held = inbox("sam")
    expect held is [one, two]
      and one.starts_with("3 sign request=1 ")
      and two.starts_with("4 sign request=2 ")

    wait(5s)
    expect inbox("sam") == held and inbox("pat") == []
    accept("sam", "APPROVE 3")
  })
}

test "a stand-in gets no ticket after a change that was still being saved when the sweep began" {
  with_campus(["ann", "sam"], _ => {
    expect send("ann", "SUBMIT r1 nsf 5.00 Pen") == "OK 1"
    accept("office", "STANDINS pat sam")
    accept("sam", "WATCH")
    accept("office", "AWAY pat {from_now(2s)}/2027-03-08T00:00:00Z")
    set_disk_fault(:slow(4s))
    accept("office", "STANDINS pat NONE")
    set_disk_fault(:ok)
    wait(10s)
    expect send("sam", "SHOW REQUEST 1") == "ERR forbidden"
    expect inbox("office") is [stalled] and stalled.starts_with("2 stalled ")
  })
}

test "a request that's being amended as an absence begins still reaches the stand-in" {
  with_campus(["ann", "sam"], _ => {
    expect send("ann", "SUBMIT r1 nsf 5.00 Pen") == "OK 1"
    accept("office", "STANDINS pat sam")
    accept("office", "AWAY pat {from_now(2s)}/2027-03-08T00:00:00Z")
    set_disk_fault(:slow(4s))
    accept("ann", "AMEND 1 nsf 5.00 Blue pen")
    set_disk_fault(:ok)
    wait(1m)
    expect inbox("sam") is [ticket] and ticket.ends_with(" Blue pen")
  })
}

test "a request that's being submitted as an absence begins still reaches the stand-in" {
  with_campus(["ann", "sam"], _ => {
    accept("office", "STANDINS pat sam")
    accept("office", "AWAY pat {from_now(2s)}/2027-03-08T00:00:00Z")
    set_disk_fault(:slow(4s))
    expect send("ann", "SUBMIT r1 nsf 5.00 Pen") == "OK 1"
    set_disk_fault(:ok)
    wait(1m)
    expect inbox("sam") is [ticket] and ticket.contains(" chain=pat,sam ")
  })
}

// Request 1 is waiting for Gil, after whom it needs Pat, and request 2 has been rejected.
test "whatever is being saved as an absence begins or ends, whoever is here soon has the ticket" (
  _seed: u8,
) {
  with_campus(["ann", "pat", "sam", "gil"], _ => {
    set_up(["FUND two a:0.00:gil b:0.00:pat", "STANDINS pat sam"])
    for n in 1..=2 { expect send("ann", "SUBMIT r{n} two 5.00 Pen") == "OK {n}" }

    accept("gil", "REJECT 2 No")
    (absence, holder, other) = sim.one_of([
      ("{from_now(4s)}/2027-03-08T00:00:00Z", "sam", "pat"),
      ("2027-03-01T00:00:00Z/{from_now(4s)}", "pat", "sam"),
    ])
    accept("office", "AWAY pat {absence}")
    (who, line) = sim.one_of([
      ("ann", "SUBMIT r3 nsf 5.00 Pen"),
      ("ann", "AMEND 1 nsf 5.00 Pen"),
      ("ann", "AMEND 2 nsf 5.00 Pen"),
      ("gil", "APPROVE 1"),
    ])

    wait(1ms * Sim.below(5_000))
    set_disk_fault(:slow(1ms * (1 + Sim.below(4_000))))
    expect send(who, line).starts_with("OK")
    set_disk_fault(:ok)
    wait(10s)
    expect inbox(holder).size == 1 and inbox(other) == []
  })
}

test "a ticket goes back to the stand-in when a clock that ran past the absence is put right" {
  with_campus(["ann", "sam"], _ => {
    expect send("office", "STANDINS pat sam") == "OK"
    expect send("office", "AWAY pat 2027-03-01T00:00:00Z/2027-03-08T00:00:00Z") == "OK"
    expect send("ann", "SUBMIT r1 nsf 5.00 Pen") == "OK 1"
    move_clock(365 * 24h)
    wait(5s)
    expect send("sam", "INBOX") == "OK 0"

    move_clock(-365 * 24h)
    wait(5s)
    expect send("sam", "INBOX").starts_with("OK 1\n3 sign")
    expect send("sam", "APPROVE 3") == "OK"
  })
}

// Pat is away on the odd days from the start, up to day 3.
test "however the date changes, running or stopped, whoever is here soon has the ticket" (
  _seed: u8,
) {
  with_campus(["ann"], _ => {
    (pat, sam) = (sign_in("pat"), sign_in("sam"))
    absences = "2027-03-02T00:00:00Z/2027-03-03T00:00:00Z 2027-03-04T00:00:00Z/2027-03-05T00:00:00Z"
    for line in ["STANDINS pat sam", "AWAY pat {absences}"] { expect send("office", line) == "OK" }

    expect send("ann", "SUBMIT r1 nsf 5.00 Pen") == "OK 1"
    var today = 0
    for _ in 0..4 {
      (day, is_stopped) = (Sim.below(5), Sim.below(3) == 0)
      if is_stopped { kill() }
      move_clock(24h * (day - today))
      today = day
      if is_stopped { start([]) }
      wait(5s)

      counts = [pat, sam].map(token => send_afresh(token, "INBOX").lines().size - 1)
      expect counts == if day % 2 == 1 { [0, 1] } else { [1, 0] }
    }
  })
}

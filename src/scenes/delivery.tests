// Tickets are pushed to those who watch their inboxes.
import server/scenarios { kill, start, wait, write_bytes }
import ./server { send, send_afresh, sign_in, with_campus }

with scenarios

// Returns the numbers of the tickets that have been pushed to a connection since it was last read.
fn delivered(connection: Str) -> List<Int> {
  text = write_bytes(connection, "", 1s).bytes().utf8_lossy()
  text.lines().map(line => {
    ["DELIVER", number, ..] = line.words().list() else panic("not a delivery")
    number.to_int() else panic("not a number")
  })
}

test "a ticket is delivered when it arrives, and again until it's answered" {
  with_campus(["pat", "bea"], _ => {
    ann = sign_in("ann")
    for who in ["pat", "bea"] { expect send(who, "WATCH") == "OK" }

    expect send("ann", "SUBMIT r1 nsf 5.00 Pen") == "OK 1"
    expect delivered("pat") == [1]
    wait(14m)
    expect delivered("pat") == []
    expect send_afresh(ann, "SUBMIT r2 nsf 7.00 Ink") == "OK 2"
    expect delivered("pat") == [2]
    wait(1m)
    expect delivered("pat") == [1, 2]

    expect send("pat", "APPROVE 1") == "OK"
    expect delivered("bea") == [3]
    wait(15m)
    expect delivered("pat") == [2]
    expect delivered("bea") == [3]
  })
}

test "a long inbox is delivered whole and in order, and again after a restart" {
  with_campus(["ann"], _ => {
    pat = sign_in("pat")
    submissions = List.filled_by(120, n => "SUBMIT r{n} nsf 5.00 Pen")
    expect send("ann", submissions.join("\n")).ends_with("OK 120")
    for connection in ["before", "after"] {
      lines = send(connection, "AUTH {pat}\nWATCH").lines().map(line => Text(line))
      expect lines.size == 2 + 120
      for n in 1..=120 { expect lines[1 + n].starts_with("DELIVER {n} sign") }

      kill()
      start([])
    }
  })
}

test "a second WATCH has everything delivered again at once" {
  with_campus(["ann", "pat"], _ => {
    for n in 1..=2 { expect send("ann", "SUBMIT r{n} nsf 5.00 Pen") == "OK {n}" }

    first = send("pat", "WATCH")
    expect first.lines() is ["OK", one, two]
      and one.starts_with("DELIVER 1 sign ")
      and two.starts_with("DELIVER 2 sign ")
    expect send("pat", "WATCH") == first
  })
}

test "a stand-in who is watching gets the ticket when the absence begins" {
  with_campus(["ann", "sam"], _ => {
    expect send("sam", "WATCH") == "OK"
    expect send("ann", "SUBMIT r1 nsf 5.00 Pen") == "OK 1"
    expect send("office", "STANDINS pat sam") == "OK"
    expect send("office", "AWAY pat 2027-03-01T09:02:00Z/2027-03-08T00:00:00Z") == "OK"
    expect delivered("sam") == []
    wait(2m)
    expect delivered("sam") == [2]
  })
}

test "a watcher whose token is replaced is cut off at once" {
  with_campus(["pat"], _ => {
    expect send("pat", "WATCH") == "OK"
    expect send("office", "TOKEN pat").starts_with("OK")
    reply = write_bytes("pat", "", 1s)
    expect reply.bytes() == "ERR token\n" and reply.is_closed()
  })
}

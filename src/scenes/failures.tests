// What's confirmed is kept, through crashes, lost replies and a failing disk.
import server/scenarios { set_disk_fault, wait }
import ./server { send, send_afresh, sign_in, with_campus, with_server }

with scenarios

test "a command that can't be saved isn't confirmed" {
  with_server(() => {
    set_disk_fault(:full)
    expect send("office", "PERSON pat chemistry 5000.00") == "ERR unavailable"
    set_disk_fault(:ok)
    expect send("office", "PERSON pat chemistry 5000.00") == "OK"
  })
}

test "a command that was written but not synced isn't said to have had no effect" {
  with_server(() => {
    set_disk_fault(:error)
    expect send("office", "PERSON pat chemistry 5000.00") == "ERR uncertain"
  })
}

test "whatever fails, a request that's sent again is made once" {
  with_campus([], _ => {
    ann = sign_in("ann")
    pat = sign_in("pat")
    reply = simulate(() => send("ann", "SUBMIT r1 nsf 5.00 Pen"))
    if reply == "OK 1" { expect send_afresh(pat, "INBOX").starts_with("OK 1\n1 sign") }

    expect send_afresh(ann, "SUBMIT r1 nsf 5.00 Pen") == "OK 1"
    expect send_afresh(pat, "INBOX").starts_with("OK 1\n1 sign")
  })
}

test "whatever fails, a request is in just one inbox, and a confirmed approval is kept" {
  with_campus(["ann"], _ => {
    pat = sign_in("pat")
    bea = sign_in("bea")
    expect send("ann", "SUBMIT r1 nsf 5.00 Pen") == "OK 1"
    reply = simulate(() => send("pat", "APPROVE 1"))

    counts = [pat, bea].map(token => send_afresh(token, "INBOX").lines().size - 1)
    expect counts == [0, 1] or (counts == [1, 0] and reply != "OK")
    if reply == "ERR unavailable" { expect counts == [1, 0] }
  })
}

test "whatever fails, tickets follow a change of policy that was saved" {
  with_campus(["ann"], _ => {
    sam = sign_in("sam")
    expect send("ann", "SUBMIT r1 nsf 5.00 Pen") == "OK 1"
    reply = simulate(() => send("office", "FUND nsf lab:0.00:sam"))
    wait(2m, jumps: 10)

    was_saved = send_afresh(sam, "SHOW FUND nsf") == "OK nsf lab:0.00:sam"
    expect was_saved or reply != "OK"
    expect send_afresh(sam, "INBOX").starts_with("OK 1") == was_saved
  })
}

test "whatever fails, an oversight list that was saved takes a request from the buyers" {
  with_campus(["ann", "pat"], _ => {
    (sam, bea) = (sign_in("sam"), sign_in("bea"))
    expect send("ann", "SUBMIT r1 nsf 5.00 Pen") == "OK 1"
    expect send("pat", "APPROVE 1") == "OK"
    reply = simulate(() => send("office", "OVERSIGHT * dean:0.00:sam"))
    wait(2m, jumps: 10)

    was_saved = send_afresh(sam, "SHOW OVERSIGHT *") == "OK * dean:0.00:sam"
    expect was_saved or reply != "OK"
    counts = [sam, bea].map(token => send_afresh(token, "INBOX").lines().size - 1)
    expect counts == if was_saved { [1, 0] } else { [0, 1] }
  })
}

test "whatever fails, a handover is saved whole or not at all, and a retry makes no new request" {
  with_campus([], _ => {
    (ann, sam, pat) = (sign_in("ann"), sign_in("sam"), sign_in("pat"))
    expect send("ann", "SUBMIT r1 nsf 5.00 Pen") == "OK 1"
    reply = simulate(() => send("office", "HANDOVER 1 sam"))

    was_saved = send_afresh(sam, "REQUESTS") != "OK 0"
    expect was_saved or reply != "OK"
    (ticket, retried) = if was_saved {
      ("2 sign request=1 by=sam", "ERR exists")
    } else {
      ("1 sign request=1 by=ann", "OK 1")
    }

    expect send_afresh(pat, "INBOX").starts_with("OK 1\n{ticket} ")
    expect send_afresh(ann, "SUBMIT r1 nsf 5.00 Pen") == retried
  })
}

// Signing in, reading lines and ending a connection.
import server/scenarios {
  checkpoint, close, count_writes_containing, send_sigterm, wait, write_bytes,
}
import ./server { inbox, send, sign_in, with_campus, with_server }

with scenarios

test "nothing runs until a client has signed in" {
  with_server(() => {
    for first_line in ["AUTH guess", "PERSON eve arts 9.00"] {
      reply = write_bytes(first_line, "{first_line}\nPERSON eve arts 9.00\n", 1s)
      expect reply.bytes() == "ERR token\n" and reply.is_closed()
    }
  })
}

test "a person can't do the office's work, even if their name is office" {
  with_server(() => {
    expect send("office", "TOKEN office") == "ERR no_person"
    expect send("office", "PERSON office arts 0.00") == "OK"
    token = send("office", "TOKEN office").trim_prefix("OK ")
    expect send("impostor", "AUTH {token}") == "OK person office"
    expect send("impostor", "PERSON office arts 9000.00") == "ERR forbidden"
    expect send("impostor", "TOKEN office") == "ERR forbidden"
  })
}

test "a new token shuts out the old one, even on an open connection, and neither is saved" {
  with_server(() => {
    expect send("office", "PERSON pat chemistry 5000.00") == "OK"
    old_token = sign_in("pat")
    new_token = send("office", "TOKEN pat").trim_prefix("OK ")

    expect new_token.size == 32  // Guesses aren't limited, so it has to be this long.
    expect send("pat", "TOKEN pat") == "ERR token"
    expect send("old", "AUTH {old_token}") == "ERR token"
    expect send("new", "AUTH {new_token}") == "OK person pat"
    expect count_writes_containing("chemistry") > 0
    expect count_writes_containing(old_token) + count_writes_containing(new_token) == 0
  })
}

test "a token has room for 32 connections, and gets a place back however one of them ends" {
  with_campus([], _ => {
    pat = sign_in("pat")
    for n in 2..=32 {
      expect send("pat {n}", "AUTH {pat}\nWATCH") == "OK person pat\nOK"
    }

    refused = write_bytes("one more", "AUTH {pat}\nAWAY pat NONE\n", 1s)
    expect refused.bytes() == "ERR busy\n" and refused.is_closed()
    _ = sign_in("sam")

    match each("closes", "hangs up a watcher", "talks nonsense", "says too much", "goes quiet") {
      "closes" => close("pat")
      "hangs up a watcher" => close("pat 2")
      "talks nonsense" => expect send("pat", "HELLO") == "ERR unknown"
      "says too much" => expect send("pat", "x".repeat(70_000)) == "ERR too_long"
      else => wait(5m)
    }

    wait(1s)
    expect send("in its place", "AUTH {pat}") == "OK person pat"
    expect send("still one more", "AUTH {pat}") == "ERR busy"
  })
}

test "a bad argument keeps the connection open, and a line that isn't a command closes it" {
  with_server(() => {
    expect send("office", "PERSON pat chemistry 5000") == "ERR syntax"
    expect send("office", "PERSON pat chemistry 5000.00") == "OK"

    reply = write_bytes("office", "HELLO\nPERSON eve arts 9.00\n", 1s)
    expect reply.bytes() == "ERR unknown\n" and reply.is_closed()
  })
}

test "signing in a second time closes the connection, and the next line doesn't run" {
  with_campus(["ann", "pat"], tokens => {
    expect send("ann", "SUBMIT pen nsf 5.00 Pen") == "OK 1"
    reply = write_bytes("ann", "AUTH {tokens["pat"]}\nAPPROVE 1\n", 1s)
    expect reply.bytes() == "ERR unknown\n" and reply.is_closed()
    expect inbox("pat") is [ticket] and ticket.starts_with("1 sign ")
  })
}

test "a line that's too long closes the connection" {
  with_server(() => { expect send("office", "x".repeat(70_000)) == "ERR too_long" })
}

test "a line may have 65,536 bytes before its newline, and no more" {
  with_campus(["ann"], _ => {
    expect send("ann", "SUBMIT pen nsf 5.00 Pen".pad_end(65_536)) == "OK 1"
    reply = write_bytes("ann", "{"SUBMIT pad nsf 5.00 Pad".pad_end(65_537)}\n", 1s)
    expect reply.bytes() == "ERR too_long\n" and reply.is_closed()
    expect send("office", "REQUESTS")
      == "OK 1\n1 pending by=ann department=chem reference=pen total=5.00"
  })
}

test "short lines that follow a long one in the same write are answered after it" {
  with_campus(["ann"], _ => {
    long = "SUBMIT ink nsf 6.00 Ink".pad_end(5_000)
    expect send("ann", "{long}\nSUBMIT cap nsf 7.00 Cap\nWITHDRAW 1") == "OK 1\nOK 2\nOK"
  })
}

test "a carriage return before the newline isn't part of the line, or of the reply" {
  with_campus(["ann"], _ => {
    expect write_bytes("ann", "SUBMIT tape nsf 1.00 Tape\r\n", 1s).bytes() == "OK 1\n"
    expect send("ann", "SHOW REQUEST 1").contains("\nline nsf 1.00 Tape\n")
  })
}

test "a line that's never finished doesn't run, and its connection closes after 30 seconds" {
  with_campus(["ann"], _ => {
    expect send("ann", "SUBMIT cap nsf 7.00 Cap") == "OK 1"
    early = write_bytes("ann", "WITHDRAW 1", 29s)
    expect early.bytes().is_empty() and not early.is_closed()
    late = write_bytes("ann", "", 2s)
    expect late.bytes().is_empty() and late.is_closed()
    expect send("office", "REQUESTS").contains("\n1 pending ")
  })
}

test "a shutdown doesn't wait for an idle or a watching client" {
  with_campus(["pat"], _ => {
    expect send("pat", "WATCH") == "OK"
    since = checkpoint()
    send_sigterm()
    expect since.exit_codes() == [0]
    expect checkpoint().at - since.at < 1000
  })
}

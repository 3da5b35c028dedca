// Signing in, reading lines and ending a connection.
import server/scenarios {
  checkpoint, close, count_writes_containing, send_sigterm, wait, write_bytes,
}
import ./server { send, sign_in, with_campus, with_server }

with scenarios

test "nothing runs until a client has signed in" {
  with_server(() => {
    for first_line in ["AUTH guess", "PERSON eve arts 9.00"] {
      reply = write_bytes(first_line, "{first_line}\nPERSON eve arts 9.00\n", 1s)
      expect reply.bytes() == "ERR token\n" and reply.is_closed()
    }
  })
}

test "a person can't do the office's work, even if their name is office" {
  with_server(() => {
    expect send("office", "TOKEN office") == "ERR no_person"
    expect send("office", "PERSON office arts 0.00") == "OK"
    token = send("office", "TOKEN office").trim_prefix("OK ")
    expect send("impostor", "AUTH {token}") == "OK person office"
    expect send("impostor", "PERSON office arts 9000.00") == "ERR forbidden"
    expect send("impostor", "TOKEN office") == "ERR forbidden"
  })
}

test "a new token shuts out the old one, even on an open connection, and neither is saved" {
  with_server(() => {
    expect send("office", "PERSON pat chemistry 5000.00") == "OK"
    old_token = sign_in("pat")
    new_token = send("office", "TOKEN pat").trim_prefix("OK ")

    expect new_token.size == 32  // Guesses aren't limited, so it has to be this long.
    expect send("pat", "TOKEN pat") == "ERR token"
    expect send("old", "AUTH {old_token}") == "ERR token"
    expect send("new", "AUTH {new_token}") == "OK person pat"
    expect count_writes_containing("chemistry") > 0
    expect count_writes_containing(old_token) + count_writes_containing(new_token) == 0
  })
}

test "a token has room for 32 connections, and gets a place back however one of them ends" {
  with_campus([], _ => {
    pat = sign_in("pat")
    for n in 2..=32 {
      expect send("pat {n}", "AUTH {pat}\nWATCH") == "OK person pat\nOK"
    }

    refused = write_bytes("one more", "AUTH {pat}\nAWAY pat NONE\n", 1s)
    expect refused.bytes() == "ERR busy\n" and refused.is_closed()
    _ = sign_in("sam")

    match each("closes", "hangs up a watcher", "talks nonsense", "says too much", "goes quiet") {
      "closes" => close("pat")
      "hangs up a watcher" => close("pat 2")
      "talks nonsense" => expect send("pat", "HELLO") == "ERR unknown"
      "says too much" => expect send("pat", "x".repeat(70_000)) == "ERR too_long"
      else => wait(5m)
    }

    wait(1s)
    expect send("in its place", "AUTH {pat}") == "OK person pat"
    expect send("still one more", "AUTH {pat}") == "ERR busy"
  })
}

test "a bad argument keeps the connection open, and a line that isn't a command closes it" {
  with_server(() => {
    expect send("office", "PERSON pat chemistry 5000") == "ERR syntax"
    expect send("office", "PERSON pat chemistry 5000.00") == "OK"

    reply = write_bytes("office", "HELLO\nPERSON eve arts 9.00\n", 1s)
    expect reply.bytes() == "ERR unknown\n" and reply.is_closed()
  })
}

test "a line that's too long closes the connection" {
  with_server(() => { expect send("office", "x".repeat(70_000)) == "ERR too_long" })
}

test "a shutdown doesn't wait for an idle or a watching client" {
  with_campus(["pat"], _ => {
    expect send("pat", "WATCH") == "OK"
    since = checkpoint()
    send_sigterm()
    expect since.exit_codes() == [0]
    expect checkpoint().at - since.at < 1000
  })
}

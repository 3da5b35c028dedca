import ./campus { Campus }

fn with_used(megabytes: Int) -> Room { Room { limit: 100_000_000, used: megabytes * 1_000_000 } }

// Whether a line's change fits, when this many of 100 megabytes are in use.
fn fits(u: Campus, who: Str, line: Str, used: Int) -> Bool {
  var after = copy u
  expect after.send(who, line).starts_with("OK")
  check(
    with_used(used),
    if who == "office" { :office } else { :people },
    u.state,
    after.state,
  ) catch _ {
    return false
  }

  true
}

test "people are refused before the office is, and only for what adds data" {
  var u = campus.new()
  for n in 1..=2 {
    expect u.send("ann", "SUBMIT r{n} nsf 5.00 Pencil") == "OK {n}"
  }

  u.approve(["pat"])
  u.send_away(["gus"])
  for (who, line, refused_from) in [
    ("ann", "SUBMIT r3 nsf 5.00 Pen", 60),
    ("ann", "AMEND 2 nsf 5.00 Pencil | nsf 1.00 Ink", 60),
    ("pat", "APPROVE 2", 60),
    ("pat", "REJECT 2 No", 60),
    ("pat", "AWAY pat 2027-03-01T00:00:00Z/2027-03-08T00:00:00Z", 60),
    ("office", "PERSON eve arts 0.00", 85),
    ("office", "STANDINS pat sam", 85),
    ("office", "FUND nih lab:0.00:pat", 85),
    ("office", "OVERSIGHT * dean:0.00:pat", 85),
  ] {
    expect fits(u, who, line, refused_from - 1) and not fits(u, who, line, refused_from)
  }

  for (who, line) in [
    ("ann", "SUBMIT r2 nsf 5.00 Pencil"),
    ("ann", "WITHDRAW 2"),
    ("bea", "TAKE 3"),
    ("gus", "AWAY gus NONE"),
    ("office", "WITHDRAW 1"),
    ("office", "PERSON pat chemistry 0.00"),
  ] {
    expect fits(u, who, line, used: 100)
  }
}

test "the less a move adds, the fuller the memory in which it's made" {
  large = List.filled(100, "nsf 1.00 {"x".repeat(500)}")
  for (lines, signer, refused_from) in [
    (large.size, "pat", 85),
    (1, "ann", 70),
    (10, "ann", 65),
    (large.size, "ann", 60),
  ] {
    // A request that only Ann could sign is stalled, so its new ticket adds a copy of its lines.
    var u = campus.new()
    u.set("FUND nsf lab:0.00:{signer}")
    expect u.send("ann", "SUBMIT r1 {large[..lines].join(" | ")}") == "OK 1"
    for line in ["FUND nsf lab:0.00:pat", "STANDINS pat sam"] { u.set(line) }

    u.send_away(["pat"])
    before = copy u.state
    u.sweep()
    expect u.holders() == "sam"
    check(with_used(refused_from - 1), :sweep, before, u.state)
    expect check(with_used(refused_from), :sweep, before, u.state) fails error.Error {
      status: 507,
      ..,
    }
  }
}

test "room is kept for withdrawing the largest request, until it's closed" {
  var u = campus.new()
  u.set("FUND nsf {List.filled_by(5, n => "s{n}:0.00:pat").join(" ")}")
  lines = List.filled(100, "nsf 1.00 {"x".repeat(500)}").join(" | ")
  expect u.send("ann", "SUBMIT big {lines}") == "OK 1"
  u.approve(["pat", "pat", "pat", "pat", "pat"])

  // It has six copies of 50 KB of lines.
  pen = "SUBMIT pen gift 5.00 Pen"
  expect fits(u, "ann", pen, used: 58) and not fits(u, "ann", pen, used: 59)
  u.set("WITHDRAW 1")
  expect fits(u, "ann", pen, used: 59)
}

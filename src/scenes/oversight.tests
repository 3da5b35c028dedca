// Oversight stages judge a request as a whole, however it's split across funds.
import server/scenarios
import ./server { Tokens, accept, all_tickets, inbox, restart, send, set_up, with_campus }

with scenarios

const about = "request=1 by=ann department=chem"
const laser_lines = "nsf 9000.00 Laser | gift 9000.00 Optics | state 9000.00 Table"
const scope_lines = "nsf 5000.00 Scope | gift 5000.00 Stand"
const dee_is_away = "AWAY dee 2020-01-01T00:00:00Z/2099-01-01T00:00:00Z"

// Pat signs for three funds. Dee oversees chem, with Sam as her stand-in, and Pru the campus.
fn with_oversight(scene: fn(Tokens)) {
  with_campus(["ann", "pat", "dee", "sam", "pru", "bob"], tokens => {
    set_up([
      "FUND gift lab:0.00:pat",
      "FUND state lab:0.00:pat",
      "STANDINS dee sam",
      "OVERSIGHT chem dean:10000.00:dee",
      "OVERSIGHT * provost:25000.00:pru",
    ])
    scene(tokens)
  })
}

test "a split request goes to the dean and then the provost, whose limits have to cover it all" {
  with_oversight(tokens => {
    (dean, laser) = ("{about} oversight=chem stage=dean", "total=27000.00 | {laser_lines}")

    // The dean is asked once every fund has finished.
    expect send("ann", "SUBMIT laser {laser_lines}") == "OK 1"
    for ticket in 1..=2 { accept("pat", "APPROVE {ticket}") }

    expect inbox("dee") == []
    accept("pat", "APPROVE 3")
    expect all_tickets(tokens) == ["dee: 4 sign {dean} chain=dee {laser}"]

    // Her stand-in's limit covers any two of the funds, but not the whole total.
    set_up(["PERSON sam sci 20000.00", dee_is_away])
    expect all_tickets(tokens)
      == ["dee: 4 sign {dean} chain=dee {laser}", "office: 5 stalled {dean} total=27000.00"]
    accept("office", "PERSON sam sci 27000.00")
    expect all_tickets(tokens) == ["sam: 6 sign {dean} chain=dee,sam {laser}"]
    expect send("dee", "APPROVE 4") == "ERR gone"

    accept("sam", "APPROVE 6")
    expect all_tickets(tokens)
      == ["pru: 7 sign {about} oversight=* stage=provost chain=pru {laser}"]
    accept("pru", "APPROVE 7")
    expect all_tickets(tokens) == ["bob: 8 buy {about} {laser}"]
  })
}

test "overseers are asked again only if a line changes, or if they rejected the request" {
  with_oversight(tokens => {
    set_up(["PERSON sam sci 27000.00", dee_is_away])
    expect send("ann", "SUBMIT laser {laser_lines}") == "OK 1"
    for ticket, who in ["pat", "pat", "pat", "sam", "pru"] { accept(who, "APPROVE {ticket + 1}") }

    restart(tokens)

    // Removing, reordering and putting back lines keeps both approvals, and changing one doesn't.
    fewer = "gift 9000.00 Optics | nsf 9000.00 Laser"
    accept("ann", "AMEND 1 {fewer}")
    expect all_tickets(tokens) == ["bob: 7 buy {about} total=18000.00 | {fewer}"]
    accept("ann", "AMEND 1 {laser_lines}")
    expect all_tickets(tokens) == ["bob: 8 buy {about} total=27000.00 | {laser_lines}"]

    cheaper = "nsf 9000.00 Laser | gift 9000.00 Optics | state 8999.99 Table"
    accept("ann", "AMEND 1 {cheaper}")
    expect all_tickets(tokens)
      == ["pat: 9 sign {about} fund=state stage=lab chain=pat total=8999.99 | state 8999.99 Table"]
    accept("pat", "APPROVE 9")
    expect all_tickets(tokens)
      == ["sam: 10 sign {about} oversight=chem stage=dean chain=dee,sam total=26999.99 | {cheaper}"]

    // The provost rejects it, and is asked again far below her threshold.
    provost = "oversight=* stage=provost chain=pru"
    accept("sam", "APPROVE 10")
    accept("pru", "REJECT 11 Lease it instead")
    expect all_tickets(tokens) == ["ann: 12 revise {about} {provost} | Lease it instead"]
    accept("ann", "AMEND 1 nsf 9000.00 Laser")
    asked = "13 sign {about} {provost} rejected_by=pru total=9000.00 | nsf 9000.00 Laser"
    expect all_tickets(tokens) == ["pru: {asked}"]

    shown = send("dee", "SHOW REQUEST 1")
    expect shown.lines()
        .map(row => row.split(' ').filter(word => not word.starts_with("at=")).join(" "))
      == [
        "OK 8",
        "1 pending by=ann department=chem reference=laser total=9000.00",
        "line nsf 9000.00 Laser",
        "approval fund=nsf stage=lab chain=pat valid=yes",
        "approval fund=gift stage=lab chain=pat valid=yes",
        "approval fund=state stage=lab chain=pat valid=yes",
        "approval oversight=chem stage=dean chain=dee,sam valid=yes",
        "rejection {provost} | Lease it instead",
        "ticket {asked}",
      ]
    expect shown.contains(" chain=dee,sam at=2027-03-01T")
    accept("pru", "APPROVE 13")
    accept("bob", "TAKE 14")
  })
}

test "a request stays under the list of the department that it was submitted from" {
  with_oversight(tokens => {
    accept("office", dee_is_away)

    // A cent below the threshold, the dean has no part in it.
    below = "nsf 5000.00 Scope | gift 4999.99 Stand"
    expect send("ann", "SUBMIT scope {below}") == "OK 1"
    for ticket in 1..=2 { accept("pat", "APPROVE {ticket}") }

    expect all_tickets(tokens) == ["bob: 3 buy {about} total=9999.99 | {below}"]
    expect send("dee", "SHOW REQUEST 1") == "ERR forbidden"

    // Ann moves. That request stays under chem's list, and her next comes under math's.
    scope = "total=10000.00 | {scope_lines}"
    accept("office", "PERSON ann math 50000.00")
    accept("ann", "AMEND 1 {scope_lines}")
    accept("pat", "APPROVE 4")
    expect all_tickets(tokens)
      == ["sam: 5 sign {about} oversight=chem stage=dean chain=dee,sam {scope}"]
    accept("ann", "WITHDRAW 1")
    expect send("ann", "SUBMIT scope2 {scope_lines}") == "OK 2"
    for ticket in 6..=7 { accept("pat", "APPROVE {ticket}") }

    expect all_tickets(tokens) == ["bob: 8 buy request=2 by=ann department=math {scope}"]
  })
}

test "a new list takes a request out of the buyers' queue, and so does a cut in its signer's limit" {
  with_oversight(tokens => {
    (from_math, scope) = ("request=1 by=ann department=math", "total=10000.00 | {scope_lines}")
    accept("office", "PERSON ann math 50000.00")
    expect send("ann", "SUBMIT scope {scope_lines}") == "OK 1"
    for ticket in 1..=2 { accept("pat", "APPROVE {ticket}") }

    expect all_tickets(tokens) == ["bob: 3 buy {from_math} {scope}"]

    chair = "{from_math} oversight=math stage=chair"
    accept("office", "OVERSIGHT math chair:0.00:ann,pat")
    expect send("bob", "TAKE 3") == "ERR gone"
    expect all_tickets(tokens) == ["pat: 4 sign {chair} chain=pat {scope}"]
    accept("pat", "APPROVE 4")
    expect all_tickets(tokens) == ["bob: 5 buy {from_math} {scope}"]
    accept("office", "PERSON pat chem 9999.99")
    expect all_tickets(tokens) == ["office: 6 stalled {chair} total=10000.00"]
    accept("office", "OVERSIGHT math NONE")
    expect all_tickets(tokens) == ["bob: 7 buy {from_math} {scope}"]
  })
}

test "the lists outlast a restart, a message that's refused and a fund of the same name" {
  with_oversight(tokens => {
    restart(tokens)
    set_up(["OVERSIGHT math chair:0.00:pat", "OVERSIGHT math NONE"])
    expect send("ann", "OVERSIGHT chem NONE") == "ERR forbidden"
    expect send("ann", "SUBMIT x * 1.00 Tape") == "ERR syntax"
    expect send("office", "OVERSIGHT") == "ERR syntax"
    expect send("office", "OVERSIGHT chem a:0.00:dee a:1.00:pru") == "ERR syntax"
    expect send("office", "OVERSIGHT chem dean:0.00:zed") == "ERR no_person"
    accept("office", "FUND chem dean:0.00:pat")
    expect ["chem", "*", "math"].map(scope => send("ann", "SHOW OVERSIGHT {scope}"))
      == ["OK chem dean:10000.00:dee", "OK * provost:25000.00:pru", "OK math"]
  })
}

// What a rejection holds back, and what it doesn't.
import server/scenarios
import ./server { Tokens, accept, inbox, restart, send, set_up, with_campus }

with scenarios

// Pat signs for both funds. From $10,000 on nsf Gil signs too, and Sam is his stand-in.
fn with_grants_stage(scene: fn(Tokens)) {
  with_campus(["ann", "pat", "gil", "sam", "bob"], tokens => {
    set_up([
      "FUND nsf lab:0.00:pat grants:10000.00:gil",
      "FUND gift lab:0.00:pat",
      "STANDINS gil sam",
    ])
    scene(tokens)
  })
}

test "a rejection outlasts amendments, a restart, an approval and its stage's removal" {
  with_grants_stage(tokens => {
    about = "request=1 by=ann department=chem"
    grants = "sign {about} fund=nsf stage=grants"
    laser = "total=9999.99 | nsf 9999.99 Laser"

    // She takes it below the threshold.
    expect send("ann", "SUBMIT laser nsf 9999.99 Laser | nsf 0.01 Label") == "OK 1"
    accept("pat", "APPROVE 1")
    accept("gil", "REJECT 2 Not allowed")
    accept("ann", "AMEND 1 nsf 9999.99 Laser")
    expect inbox("bob") == [] and inbox("pat") == []
    expect inbox("gil") == ["4 {grants} chain=gil rejected_by=gil {laser}"]

    // The server restarts, and Gil goes away.
    restart(tokens)
    accept("office", "AWAY gil 2020-01-01T00:00:00Z/2099-01-01T00:00:00Z")
    asked_of_sam = "{grants} chain=gil,sam rejected_by=gil"
    expect inbox("sam") == ["5 {asked_of_sam} {laser}"]
    shown = send("gil", "SHOW REQUEST 1").lines().map(line => Text(line))
    expect shown[..3] == [
      "OK 5",
      "1 pending by=ann department=chem reference=laser total=9999.99",
      "line nsf 9999.99 Laser",
    ]
    expect shown[3].starts_with("approval fund=nsf stage=lab chain=pat ")
    expect shown[4..] == [
      "rejection fund=nsf stage=grants chain=gil | Not allowed",
      "ticket 5 {asked_of_sam} {laser}",
    ]

    // She moves it to another fund, and back.
    accept("ann", "AMEND 1 gift 9999.99 Laser")
    expect inbox("sam") == []
    expect inbox("pat")
      == ["6 sign {about} fund=gift stage=lab chain=pat total=9999.99 | gift 9999.99 Laser"]
    accept("pat", "APPROVE 6")
    expect inbox("bob") == ["7 buy {about} total=9999.99 | gift 9999.99 Laser"]
    accept("ann", "AMEND 1 nsf 9999.99 Laser")
    expect inbox("bob") == [] and inbox("pat") == []
    expect inbox("sam") == ["8 {asked_of_sam} {laser}"]

    // Grants approves it, and she changes it again.
    accept("sam", "APPROVE 8")
    expect inbox("bob") == ["9 buy {about} {laser}"]
    accept("ann", "AMEND 1 nsf 500.00 Lens")
    accept("pat", "APPROVE 10")
    expect inbox("bob") == []
    expect inbox("sam") == ["11 {asked_of_sam} total=500.00 | nsf 500.00 Lens"]
    accept("sam", "REJECT 11 Still no")
    expect send("ann", "SHOW REQUEST 1").lines().filter(line => line.starts_with("rejection"))
      == ["rejection fund=nsf stage=grants chain=gil,sam | Still no"]

    // The office takes the stage away, and puts it back.
    lens = "total=400.00 | nsf 400.00 Lens"
    accept("ann", "AMEND 1 nsf 400.00 Lens")
    accept("office", "FUND nsf lab:0.00:pat")
    accept("pat", "APPROVE 13")
    expect inbox("bob") == ["14 buy {about} {lens}"]
    accept("office", "FUND nsf lab:0.00:pat grants:10000.00:gil")
    expect inbox("bob") == []
    expect inbox("sam") == ["15 {grants} chain=gil,sam rejected_by=sam {lens}"]
  })
}

test "a new request inherits no rejection, and a closed one can't be submitted again" {
  with_grants_stage(_ => {
    expect send("ann", "SUBMIT laser nsf 10000.00 Laser") == "OK 1"
    accept("pat", "APPROVE 1")
    accept("gil", "REJECT 2 Not allowed")

    mirror = "SUBMIT mirror nsf 9999.99 Mirror"
    for _ in 0..2 { expect send("ann", mirror) == "OK 2" }

    accept("pat", "APPROVE 4")
    accept("bob", "TAKE 5")
    expect send("ann", mirror) == "ERR closed"

    expect send("ann", "SUBMIT gloves gift 40.00 Gloves") == "OK 3"
    accept("ann", "WITHDRAW 3")
    expect send("ann", "SUBMIT gloves gift 40.00 Gloves") == "ERR closed"
    expect send("ann", "SUBMIT gloves gift 41.00 Gloves") == "ERR exists"
    expect send("ann", "REQUESTS").starts_with("OK 3\n")
  })
}

import ./campus { Campus }
import ./lines { Line }

// Where the lab stage of the fund nsf goes, as in "present pat,sam".
fn lab_route(u: Campus, requester: Name, amount: values.Amount) -> Text {
  line = Line { fund: "nsf", amount, description: "flask" }
  request = Request(requester, "chemistry", "r1", [line], u.now)
  nsf = StageList.fund("nsf")
  match route(request, u.state.policy, nsf, u.state.policy.stages_of(nsf)[0], u.now) {
    :present(chain) => "present {chain.join(",")}"
    :absent(chain) => "absent {chain.join(",")}"
    :nobody => "nobody"
  }
}

test "a stage goes to its first signer whose limit covers the amount, to the cent" {
  u = campus.new()
  expect lab_route(u, "ann", 5_000) == "present pat"
  expect lab_route(u, "ann", 5_000.01) == "present chair"
  expect lab_route(u, "ann", 50_000.01) == "nobody"
}

test "stand-ins are followed only during an absence, nearest first" {
  var u = campus.new()
  u.set("STANDINS pat sam gus")
  u.set("STANDINS sam tess")
  u.set("AWAY pat 2027-03-02T09:00:00Z/2027-03-03T09:00:00Z")
  u.now += 24h - 1ms
  expect lab_route(u, "ann", 10) == "present pat"

  u.now += 1ms
  expect lab_route(u, "ann", 10) == "present pat,sam"
  u.send_away(["sam"])
  expect lab_route(u, "ann", 10) == "present pat,gus"
  u.send_away(["gus"])
  expect lab_route(u, "ann", 10) == "present pat,sam,tess"

  u.now += 24h
  expect lab_route(u, "ann", 10) == "present pat"
}

test "a chain never starts at, passes through or ends at the requester" {
  var u = campus.new()
  u.set("STANDINS pat sam")
  u.set("STANDINS sam tess")
  u.send_away(["pat", "sam"])
  for requester in ["pat", "sam", "tess"] {
    expect lab_route(u, Name.of(requester) else panic("a name"), 10) == "present chair"
  }
}

test "neither a stand-in nor the person they stand in for gains the other's limit" {
  var u = campus.new()
  u.set("STANDINS pat gail")
  u.set("STANDINS chair sam")
  u.set("STANDINS sam gail")
  u.send_away(["pat", "chair", "sam"])
  expect lab_route(u, "ann", 5_000) == "present pat,gail"
  expect lab_route(u, "ann", 5_000.01) == "absent chair"
}

test "stand-ins who list each other and are all away leave it with the signer" {
  var u = campus.new()
  u.set("STANDINS pat pat sam")
  u.set("STANDINS sam chair pat")
  u.send_away(["pat", "sam", "chair"])
  expect lab_route(u, "ann", 10) == "absent pat"
}

test "a chain is followed through 20 people, and no further" {
  var u = campus.new()
  for n in 1..=21 { u.set("PERSON p{n} chemistry 10.00") }
  for n in 1..=20 { u.set("STANDINS p{n} p{n + 1}") }
  for n in 1..=19 { u.send_away(["p{n}"]) }

  u.set("FUND nsf lab:0.00:p1")
  expect lab_route(u, "ann", 10).ends_with(",p19,p20")
  u.send_away(["p20"])
  expect lab_route(u, "ann", 10) == "absent p1"
}

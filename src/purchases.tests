// These tests break the rules in `State.rules` on purpose, which the commands never do.
import server/saved_state
import ./campus
import ./lines
import ./requests

// Returns whether the rules allow this edit. Request 1 is waiting for Pat, request 2 is in the
// buyers' queue, and request 3 has been withdrawn.
fn is_allowed(make_edit: fn(edit Purchases) fails Refusal) -> Bool {
  var u = campus.new()
  for n in 1..=3 {
    expect u.send("ann", "SUBMIT r{n} nsf {n}.00 Pen") == "OK {n}"
  }

  expect u.send("pat", "APPROVE 2") == "OK"
  expect u.send("ann", "WITHDRAW 3") == "OK"

  var after = copy u.state, tx = saved_state.fake_tx("", u.now)
  make_edit(edit after.purchases)
  saved_state.run_rules(u.state, after, edit tx)
  tx.broken_rule is none
}

fn Purchases.offer(edit self, id: RequestId, lines_of: RequestId) {
  @inboxes.assign(id, [:buy(@request(lines_of).lines)])
}

test "buyers can't be offered a request that isn't approved, or other lines than its own" {
  expect is_allowed(purchases => {
    purchases.inboxes.assign(2, [])
    purchases.offer(2, lines_of: 2)
  })

  expect not is_allowed(purchases => purchases.offer(1, lines_of: 1))
  expect not is_allowed(purchases => purchases.offer(2, lines_of: 1))
}

// Pat, Sam and Ann are away. Sam stands in for Pat, and Ann and Tess for Sam.
test "a new sign ticket has to have a lawful chain, which needn't be the first choice" {
  var u = campus.new()
  for line in [
    "FUND nsf lab:0.00:pat,chair,ann grants:0.00:gail",
    "OVERSIGHT chemistry dean:0.00:chair",
    "PERSON ann chemistry 5000.00",
    "STANDINS pat sam bo",
    "STANDINS sam ann tess",
    "STANDINS ann tess",
    "STANDINS chair tess",
  ] {
    u.set(line)
  }

  expect u.send("ann", "SUBMIT r1 nsf 5.00 Pen") == "OK 1"
  u.send_away(["pat", "sam", "ann"])
  nsf = lines.StageList.fund("nsf")
  cases: List<(lines.StageList, Name, requests.Chain, Bool)> = [
    (nsf, "lab", ["pat", "sam", "tess"], true),
    (nsf, "lab", ["pat", "sam"], true),
    (nsf, "lab", ["chair"], true),
    (nsf, "lab", ["sam"], false),                        // not a signer
    (nsf, "lab", ["pat", "tess"], false),                // not Pat's stand-in
    (nsf, "lab", ["chair", "tess"], false),              // Chair is here
    (nsf, "lab", ["pat", "bo"], false),                  // above Bo's limit
    (nsf, "lab", ["ann"], false),                        // her own request
    (nsf, "lab", ["pat", "sam", "ann", "tess"], false),  // and in her name
    (nsf, "grants", ["gail"], false),                    // the next stage
    (:oversight("chemistry"), "dean", ["chair"], false),
    (:fund("gift"), "donor", ["gus"], false),
  ]
  for (list, stage, chain, is_lawful) in cases {
    var after = copy u.state, tx = saved_state.fake_tx("", u.now)
    question = after.purchases.request(1).question(list, stage, chain)
    after.purchases.inboxes.assign(1, [:sign(question)])
    saved_state.run_rules(u.state, after, edit tx)
    expect (tx.broken_rule is none) == is_lawful
  }
}

test "an open request can't be lost, and a closed one can't come back" {
  expect not is_allowed(purchases => purchases.inboxes.assign(1, []))
  expect not is_allowed(purchases => purchases.requests.remove(1))
  expect not is_allowed(purchases => {
    request = purchases.request(1)
    purchases.requests.put(3, Request("ann", "chemistry", "r3", request.lines, request.submitted))
    purchases.inboxes.assign(3, [
      :stall(duties.Stall { list: :fund("nsf"), stage: "lab", total: 1 }),
    ])
  })
}

test "a stalled ticket that an earlier release saved reads as before, until it's replaced" {
  var u = campus.new()
  about = "stalled request=1 by=gus department=alumni fund=gift stage=donor"
  expect u.send("gus", "SUBMIT own gift 100.00 Pen") == "OK 1"
  u.state.purchases.inboxes.assign(1, [:old_stall("gift", "donor")])
  expect u.inbox("office") == ["2 {about} total=100.00"]

  expect u.send("gus", "AMEND 1 gift 200.01 Pen") == "OK"
  expect u.inbox("office") == ["3 {about} total=200.01"]
}

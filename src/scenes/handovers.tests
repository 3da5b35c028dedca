// A request carries on from where it was, whoever it's handed to.
import server/scenarios
import ./server { Tokens, accept, all_tickets, inbox, restart, send, set_up, with_campus }

with scenarios

const quoted_lines = "nsf 9000.00 Laser | gift 2000.00 Optics"
const requoted_lines = "nsf 9000.00 Laser | gift 1800.00 Optics"

const submit_pointer = "SUBMIT laser nsf 5.00 Pointer"  // under the same reference as the laser
const pointer_stage = "department=math fund=nsf stage=lab"
const pointer_question = "{pointer_stage} chain=pat total=5.00 | nsf 5.00 Pointer"

// Dee oversees chem, so she signs for the laser after Pat and Gil.
fn with_dean(scene: fn(Tokens)) {
  with_campus(["ann", "cy", "eve", "pat", "gil", "dee", "bob"], tokens => {
    accept("office", "OVERSIGHT chem dean:10000.00:dee")
    scene(tokens)
  })
}

test "a rejected request is its new requester's to amend, and goes on when it's handed on" {
  with_dean(tokens => {
    rejection = "department=chem fund=gift stage=lab chain=gil | Get a second quote"
    expect send("ann", "SUBMIT laser {quoted_lines}") == "OK 1"
    accept("pat", "APPROVE 1")
    accept("gil", "REJECT 2 Get a second quote")
    expect all_tickets(tokens) == ["ann: 3 revise request=1 by=ann {rejection}"]

    // It passes from Ann to Cy.
    accept("office", "HANDOVER 1 cy")
    expect all_tickets(tokens) == ["cy: 4 revise request=1 by=cy {rejection}"]
    expect send("cy", "REQUESTS")
      == "OK 1\n1 rejected by=cy submitted_by=ann department=chem reference=laser total=11000.00"
    expect send("ann", "REQUESTS") == "OK 0"
    for line in ["AMEND 1 nsf 1.00 Tape", "WITHDRAW 1", "SHOW REQUEST 1"] {
      expect send("ann", line) == "ERR forbidden"
    }

    accept("cy", "AMEND 1 {requoted_lines}")
    expect all_tickets(tokens) == [
      "gil: 5 sign request=1 by=cy department=chem fund=gift stage=lab chain=gil rejected_by=gil"
        + " total=1800.00 | gift 1800.00 Optics",
    ]

    // Handing it to Cy again does nothing, and handing it to Eve replaces the dean's ticket.
    dean = "department=chem oversight=chem stage=dean chain=dee total=10800.00 | {requoted_lines}"
    accept("gil", "APPROVE 5")
    expect all_tickets(tokens) == ["dee: 6 sign request=1 by=cy {dean}"]
    accept("office", "HANDOVER 1 cy")
    expect all_tickets(tokens) == ["dee: 6 sign request=1 by=cy {dean}"]

    accept("office", "HANDOVER 1 eve")
    expect send("dee", "APPROVE 6") == "ERR gone"
    expect all_tickets(tokens) == ["dee: 7 sign request=1 by=eve {dean}"]
    expect send("cy", "WITHDRAW 1") == "ERR forbidden"
  })
}

test "a reference stays with its submitter, so one requester may have two requests under it" {
  with_dean(tokens => {
    expect send("ann", "SUBMIT laser {quoted_lines}") == "OK 1"
    accept("pat", "APPROVE 1")
    accept("office", "HANDOVER 1 cy")
    accept("cy", "AMEND 1 {requoted_lines}")
    accept("office", "HANDOVER 1 eve")
    for lines in [quoted_lines, requoted_lines] {
      expect send("ann", "SUBMIT laser {lines}") == "ERR exists"
    }

    expect send("cy", submit_pointer) == "OK 2"
    expect inbox("pat") == ["6 sign request=2 by=cy {pointer_question}"]
    accept("office", "HANDOVER 2 eve")
    expect inbox("pat") == ["7 sign request=2 by=eve {pointer_question}"]

    restart(tokens)
    expect send("eve", "REQUESTS") == """
      OK 2
      1 pending by=eve submitted_by=ann department=chem reference=laser total=10800.00
      2 pending by=eve submitted_by=cy department=math reference=laser total=5.00
      """
  })
}

test "an approved request that's handed back to its submitter is hers again, and can be taken" {
  with_dean(tokens => {
    expect send("ann", "SUBMIT laser {quoted_lines}") == "OK 1"
    accept("pat", "APPROVE 1")
    accept("office", "HANDOVER 1 eve")
    accept("eve", "AMEND 1 {requoted_lines}")
    accept("gil", "APPROVE 4")
    restart(tokens)

    order = "department=chem total=10800.00 | {requoted_lines}"
    accept("dee", "APPROVE 5")
    expect inbox("bob") == ["6 buy request=1 by=eve {order}"]
    accept("office", "HANDOVER 1 ann")
    expect send("bob", "TAKE 6") == "ERR gone"
    expect inbox("bob") == ["7 buy request=1 by=ann {order}"]
    expect send("ann", "REQUESTS")
      == "OK 1\n1 approved by=ann department=chem reference=laser total=10800.00"
    expect send("ann", "SUBMIT laser {requoted_lines}") == "OK 1"
    accept("bob", "TAKE 7")
  })
}

test "a stalled request can be handed over, and then withdrawn" {
  with_dean(tokens => {
    expect send("cy", submit_pointer) == "OK 1"
    set_up(["HANDOVER 1 eve", "PERSON pat chem 0.00"])
    expect all_tickets(tokens) == ["office: 3 stalled request=1 by=eve {pointer_stage} total=5.00"]
    accept("office", "HANDOVER 1 ann")
    expect all_tickets(tokens) == ["office: 4 stalled request=1 by=ann {pointer_stage} total=5.00"]

    accept("ann", "WITHDRAW 1")
    expect send("ann", "SHOW REQUEST 1").lines()[1]
      == "1 withdrawn by=ann submitted_by=cy department=math reference=laser total=5.00"
    expect send("cy", submit_pointer) == "ERR exists"
  })
}

test "a handover that's refused changes nothing" {
  with_dean(tokens => {
    expect send("ann", "SUBMIT pen nsf 5.00 Pen") == "OK 1"
    accept("pat", "APPROVE 1")
    accept("bob", "TAKE 2")
    expect send("cy", submit_pointer) == "OK 2"
    accept("office", "HANDOVER 2 eve")

    expect send("eve", "HANDOVER 2 ann") == "ERR forbidden"
    expect send("office", "HANDOVER 2") == "ERR syntax"
    expect send("office", "HANDOVER 9 zed") == "ERR no_request"
    expect send("office", "HANDOVER 1 zed") == "ERR no_person"
    expect send("office", "HANDOVER 1 ann") == "ERR closed"
    expect all_tickets(tokens) == ["pat: 4 sign request=2 by=eve {pointer_question}"]
  })
}

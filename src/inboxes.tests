import ./duties { Stall }

fn stalled_at(stage: values.Name) -> Duty { :unstall(Stall { fund: "nsf", stage, total: 1 }) }

test "replacing a ticket takes a new number, and an edit under the old one is noticed" {
  var before = Inboxes.new()
  before.assign(1, [stalled_at("lab")])

  var replaced = copy before, edited = copy before
  replaced.assign(1, [stalled_at("grants")])
  expect replaced.tickets.all().keys() == [2] and not replaced.has_edits_since(before)

  edited.tickets.put(1, Ticket { request: 1, duty: stalled_at("grants") })
  expect edited.has_edits_since(before)
}

import ./duties { Stall }

fn stalled_at(stage: values.Name) -> Duty { :stall(Stall { list: :fund("nsf"), stage, total: 1 }) }

test "replacing a ticket takes a new number, and an edit under the old one is noticed" {
  var before = Inboxes.new()
  before.assign(1, [stalled_at("lab")])

  var replaced = copy before, edited = copy before
  replaced.assign(1, [stalled_at("grants")])
  expect replaced.tickets.all().keys() == [2] and not replaced.has_edits_since(before)

  edited.tickets.put(1, Ticket { request: 1, duty: stalled_at("grants") })
  expect edited.has_edits_since(before)
}

test "a number that's used again is noticed, and so is a step that would lead to one" {
  var before = Inboxes.new()
  before.assign(1, [stalled_at("lab")])
  before.assign(1, [])

  var fresh = copy before, reused = copy before, uncounted = copy before, reset = copy before
  fresh.assign(1, [stalled_at("lab")])
  expect fresh.tickets.all().keys() == [2] and fresh.has_only_new_numbers_since(before)

  reused.tickets.put(1, Ticket { request: 1, duty: stalled_at("grants") })
  uncounted.tickets.put(2, Ticket { request: 1, duty: stalled_at("grants") })
  reset.counters.remove("tickets")
  for after in [reused, uncounted, reset] { expect not after.has_only_new_numbers_since(before) }
}

// Runs random histories through the commands and through a plain model, which is written from
// README.md and calls none of the server's code. After each step, every inbox has to match.
import sim
import ./campus { Campus }

type Who = a | b | c | d | e
type Pot = x | y

// A list of stages. The departments have the same names as the pots, and nothing to do with them.
type Panel = fund(Pot) | department(Pot) | whole_campus

const overseers: List<Panel> = [:department(:x), :department(:y), :whole_campus]

// These are on both sides of each limit and threshold.
const amounts: List<Int> = [1, 499, 500, 501, 1000]
const limits: List<Int> = [0, 500, 1000, 1000, 5000, 5000]
const thresholds: List<Int> = [0, 500, 1000]

data Item { pot: Pot, cents: Int }
data Step { threshold: Int, signers: List<Who> }

// A stage's answer, or the question that asks for one. `items` are those that its panel sees.
data Signature { panel: Panel, step: Int, chain: List<Who>, items: List<Item> }

type Progress = open | rejected | closed

data Order {
  requester: Who,
  writers: List<Who>,  // who submitted it, and then who made each change to its items
  department: Pot,
  items: List<Item>,
  signatures: List<Signature> = [],
  rejections: List<Signature> = [],  // every one that it has ever had, oldest first
  progress: Progress = :open,
  record: List<Text>? = none,  // how its signatures read when it was taken
}

data Model {
  limit: Map<Who, Int> = Map(),
  department: Map<Who, Pot> = Map(),
  stand_ins: Map<Who, List<Who>> = Map(),
  is_away: Map<Who, Bool> = Map(),
  steps: Map<Panel, List<Step>> = Map.of(overseers, panel => (panel, [])),
  orders: List<Order> = [],
  first_read: Map<Text, Text> = Map(),  // the line that each ticket's number was first seen with
}

// ## The model

fn Order.items_on(self, panel: Panel) -> List<Item> {
  :fund(pot) = panel else return @items
  @items.filter(item => item.pot == pot)
}

fn Order.cents_on(self, panel: Panel) -> Int { @items_on(panel).sum(item => item.cents) }

fn Order.last_rejection(self, panel: Panel, step: Int) -> Signature? {
  @rejections.last_where(rejection => (rejection.panel, rejection.step) == (panel, step))
}

// Leaves out those that a later one at the same stage has replaced.
fn Order.listed_rejections(self) -> List<Signature> {
  var listed = List<Signature>()
  for rejection in @rejections {
    listed.retain(earlier => (earlier.panel, earlier.step) != (rejection.panel, rejection.step))
    listed.push(rejection)
  }

  listed
}

fn Model.may_sign(self, who: Who, order: Order, panel: Panel) -> Bool {
  who != order.requester and not order.writers.has(who) and @limit[who] >= order.cents_on(panel)
}

fn Model.counts(self, signed: Signature, order: Order) -> Bool {
  step = @steps[signed.panel].get(signed.step) else return false
  step.signers.has(signed.chain[0]) and signed.chain.all(who => @may_sign(who, order, signed.panel))
}

// Returns the order's approvals as they're shown, without their times.
fn Model.approvals(self, order: Order) -> List<Text> {
  order.record else order.signatures.map(signed => {
    "approval {signed.panel.field()} stage=s{signed.step} chain={names(signed.chain, ",")}"
      + " valid={if @counts(signed, order) { "yes" } else { "no" }}"
  })
}

fn Model.waiting_step(self, order: Order, panel: Panel) -> Int? {
  if order.items_on(panel).is_empty() { return none }
  for index, step in @steps[panel] {
    is_signed = order.signatures.any(signed => {
      (signed.panel, signed.step) == (panel, index) and @counts(signed, order)
    })

    has_rejected = order.last_rejection(panel, index) is not none
    if (order.cents_on(panel) >= step.threshold or has_rejected) and not is_signed { return index }
  }

  none
}

// Returns each stage that's being asked.
fn Model.turns(self, order: Order) -> List<(Panel, Int)> {
  rounds: List<List<Panel>> = [
    [:fund(:x), :fund(:y)],
    [:department(order.department)],
    [:whole_campus],
  ]
  for round in rounds {
    waiting = round.filter_map(panel => @waiting_step(order, panel).map(step => (panel, step)))
    if not waiting.is_empty() { return waiting }
  }

  []
}

// Lists every chain from the signer that doesn't repeat a person, shortest first.
fn Model.chains_from(self, signer: Who) -> List<List<Who>> {
  var chains: List<List<Who>> = [[signer]]
  for length in 1..Who.all.size {
    for chain in chains.filter(chain => chain.size == length and @is_away[chain[length - 1]]) {
      for next in @stand_ins[chain[length - 1]] {
        if not chain.has(next) { chains.push(chain + [next]) }
      }
    }
  }

  chains
}

// Returns who's asked, if anyone can be, and whether the office is told that it's stalled.
fn Model.route(self, order: Order, panel: Panel, step: Int) -> (List<Who>?, Bool) {
  lawful = @steps[panel][step].signers
    .flat_map(signer => @chains_from(signer))
    .filter(chain => chain.all(who => @may_sign(who, order, panel)))
  match lawful.first_where(chain => not @is_away[chain[chain.size - 1]]) {
    some(chain) => (chain, false)
    none => (lawful.first(), true)
  }
}

// `start` is how the ticket's line begins, after its number.
data Expected { holder: Text, start: Text, order: Int, question: Signature? = none }

fn Model.tickets(self) -> List<Expected> {
  var all = List<Expected>()
  for index, order in @orders {
    about = "request={index + 1} by={order.requester.name} department={order.department.name}"
    if order.progress is :rejected {
      all.push(Expected { holder: order.requester.name, start: "revise {about}", order: index })
    }

    if order.progress is not :open { continue }
    if @turns(order).is_empty() {
      all.push(Expected { holder: "bea", start: "buy {about} {priced(order.items)}", order: index })
    }

    for (panel, step) in @turns(order) {
      place = "{about} {panel.field()} stage=s{step}"
      (asked, is_stalled) = @route(order, panel, step)
      if is_stalled {
        all.push(Expected {
          holder: "office",
          start: "stalled {place} total={dollars(order.cents_on(panel))}",
          order: index,
        })
      }

      chain = asked else continue
      warning = match order.last_rejection(panel, step) {
        some(rejection) => " rejected_by={rejection.chain[rejection.chain.size - 1].name}"
        none => ""
      }

      all.push(Expected {
        holder: chain[chain.size - 1].name,
        start: "sign {place} chain={names(chain, ",")}{warning} {priced(order.items_on(panel))}",
        order: index,
        question: Signature { panel, step, chain, items: order.items_on(panel) },
      })
    }
  }

  all
}

fn Order.amend(edit self, items: List<Item>) {
  if items == @items { return }
  @items = items
  @writers.push(@requester)
  @progress = :open
  @signatures = @signatures.filter(signed => {
    var unused = copy signed.items
    for item in @items_on(signed.panel) { _ = unused.remove(unused.find(item) else return false) }

    true
  })
}

// ## The protocol's words

fn dollars(cents: Int) -> Text { "{cents / 100}.{(cents % 100).zero_pad(2)}" }

fn names(people: [Who], separator: Str) -> Text {
  people.map(who => Text(who.name)).join(separator)
}

fn Panel.owner(self) -> Text {
  match self {
    :fund(pot) | :department(pot) => pot.name
    :whole_campus => "*"
  }
}

fn Panel.field(self) -> Text {
  if self is :fund(_) { "fund={@owner()}" } else { "oversight={@owner()}" }
}

fn written(items: [Item]) -> Text {
  items.map(item => "{item.pot.name} {dollars(item.cents)} thing").join(" | ")
}

fn priced(items: [Item]) -> Text {
  "total={dollars(items.sum(item => item.cents))} | {written(items)}"
}

// Returns the ticket's line, which has to be in its holder's inbox.
fn line_of(edit u: Campus, ticket: Expected) -> Text {
  [line] = u.inbox(ticket.holder).filter(line => line.contains(" {ticket.start}"))
    else panic("the ticket isn't there once")
  line
}

fn number_in(line: Str) -> Text { line.cut(' ').0 }

// ## Random steps, which are taken on both sides

fn some_people(count: Int) -> List<Who> { List.filled_by(count, _ => sim.one_of(Who.all)) }

fn some_item() -> Item {
  Item { pot: sim.one_of(Pot.all), cents: sim.one_of(amounts) }
}

fn Model.change_limit(edit self, edit u: Campus, who: Who) {
  @set_limit(edit u, who, sim.one_of(limits))
}

// They may change departments too.
fn Model.set_limit(edit self, edit u: Campus, who: Who, cents: Int) {
  @limit[who] = cents
  @department[who] = sim.one_of(Pot.all)
  u.set("PERSON {who.name} {@department[who].name} {dollars(cents)}")
}

fn Model.change_absence(edit self, edit u: Campus, who: Who) {
  @stand_ins[who] = some_people(Sim.below(4))
  u.set("STANDINS {who.name} {campus.listed(names(@stand_ins[who], " "))}")
  @is_away[who] = Sim.below(2) == 0
  if @is_away[who] { u.send_away([who.name]) } else { u.set("AWAY {who.name} NONE") }
}

fn Model.change_fund(edit self, edit u: Campus, pot: Pot) {
  steps = List.filled_by(1 + Sim.below(2), index => Step {
    threshold: if index == 0 { 0 } else { sim.one_of(thresholds) },
    signers: some_people(1 + Sim.below(3)),
  })

  @set_steps(edit u, :fund(pot), steps)
}

fn Model.change_oversight(edit self, edit u: Campus, panel: Panel) {
  steps = List.filled_by(Sim.below(3), _ => Step {
    threshold: sim.one_of(thresholds),
    signers: some_people(1 + Sim.below(3)),
  })

  @set_steps(edit u, panel, steps)
}

fn Model.set_steps(edit self, edit u: Campus, panel: Panel, steps: [Step]) {
  @steps[panel] = steps
  var line = "{if panel is :fund(_) { "FUND" } else { "OVERSIGHT" }} {panel.owner()}"
  for index, step in steps {
    line += " s{index}:{dollars(step.threshold)}:{names(step.signers, ",")}"
  }

  u.set(if steps.is_empty() { "{line} NONE" } else { line })
}

fn Model.submit(edit self, edit u: Campus) {
  requester = sim.one_of(Who.all)
  order = Order {
    requester,
    writers: [requester],
    department: @department[requester],
    items: List.filled_by(1 + Sim.below(3), _ => some_item()),
  }

  @orders.push(order)
  reply = u.send(order.requester.name, "SUBMIT r{@orders.size} {written(order.items)}")
  expect reply == "OK {@orders.size}"
}

fn Model.submit_if_all_closed(edit self, edit u: Campus) {
  if @orders.all(order => order.progress is :closed) { @submit(edit u) }
}

// Adds a line, removes one, does both or does neither.
fn Model.amend(edit self, edit u: Campus, index: Int) {
  edit order = @orders[index]
  var items = copy order.items
  if Sim.below(2) == 0 { items.push(some_item()) }
  if Sim.below(2) == 0 and items.size > 1 { _ = items.remove(Sim.below(items.size)) }

  reply = u.send(order.requester.name, "AMEND {index + 1} {written(items)}")
  expect reply == if order.progress is :closed { "ERR closed" } else { "OK" }
  if order.progress is not :closed { order.amend(items) }
}

fn Model.hand_over(edit self, edit u: Campus, index: Int) {
  edit order = @orders[index]
  who = sim.one_of(Who.all)
  reply = u.send("office", "HANDOVER {index + 1} {who.name}")
  expect reply == if order.progress is :closed { "ERR closed" } else { "OK" }
  if order.progress is :closed { return }
  order.requester = who
  order.signatures.retain(signed => not signed.chain.has(who))
}

// The submitter sends it again, with the items that it has now.
fn Model.resubmit(self, edit u: Campus, index: Int) {
  order = @orders[index]
  submitter = order.writers[0]
  expect u.send(submitter.name, "SUBMIT r{index + 1} {written(order.items)}")
    == if submitter != order.requester {
      "ERR exists"
    } else if order.progress is :closed {
      "ERR closed"
    } else {
      "OK {index + 1}"
    }
}

fn Model.answer(edit self, edit u: Campus, rejects_one_in: Int) {
  tickets = @tickets().filter(ticket => ticket.question is not none or ticket.holder == "bea")
  if tickets.is_empty() { return }
  ticket = sim.one_of(tickets)
  approvals = @approvals(@orders[ticket.order])
  number = number_in(line_of(edit u, ticket))
  edit order = @orders[ticket.order]
  question = ticket.question else {
    expect u.send("bea", "TAKE {number}") == "OK"
    order.progress = :closed
    order.record = approvals
    return
  }

  order.signatures.retain(signed => (signed.panel, signed.step) != (question.panel, question.step))
  if Sim.below(rejects_one_in) == 0 {
    expect u.send(ticket.holder, "REJECT {number} No") == "OK"
    order.progress = :rejected
    order.rejections.push(question)
  } else {
    expect u.send(ticket.holder, "APPROVE {number}") == "OK"
    order.signatures.push(question)
  }
}

// ## Histories

// Adds a buyer, and gives everyone else one of these limits, some stand-ins and perhaps an absence.
fn start_history(edit u: Campus, first_limits: [Int]) -> Model {
  var model = Model {}
  u.set("PERSON bea d 0.00 buyer")
  for who in Who.all { model.set_limit(edit u, who, sim.one_of(first_limits)) }
  for who in Who.all { model.change_absence(edit u, who) }

  model
}

fn Model.compare(edit self, edit u: Campus) {
  u.sweep()
  tickets = @tickets()
  expect u.state.purchases.inboxes.tickets.size() == tickets.size
  for ticket in tickets {
    // A number always reads as it did the first time.
    line = line_of(edit u, ticket)
    expect @first_read.get_or_insert(number_in(line), line) == line
  }

  for index, order in @orders {
    expect campus.approvals_in(u.send("office", "SHOW REQUEST {index + 1}")) == @approvals(order)

    listed = order.listed_rejections()
    rows = listed.map(given => {
      "rejection {given.panel.field()} stage=s{given.step} chain={names(given.chain, ",")} | No"
    })

    for reader in listed.flat_map(given => given.chain) + [order.requester] {
      shown = u.send(reader.name, "SHOW REQUEST {index + 1}")
      expect shown.lines().filter(row => row.starts_with("rejection")).join("\n") == rows.join("\n")
    }
  }
}

// Each person's listing has just the requests that are theirs now.
fn Model.compare_listings(self, edit u: Campus) {
  for who in Who.all {
    var expected = List<Text>()
    for index, order in @orders {
      if order.requester != who { continue }
      submitter = if order.writers[0] == who { "" } else { " submitted_by={order.writers[0].name}" }
      expected.push(
        "by={who.name}{submitter} department={order.department.name} reference=r{index + 1}"
      )
    }

    listing = u.send(who.name, "REQUESTS")
    expect listing.lines()[0] == "OK {expected.size}"
    for at, about in expected { expect listing.lines()[at + 1].contains(" {about} ") }
  }
}

test "every inbox matches the model, whatever happens" (_seed: u8) {
  var u = Campus {}, model = start_history(edit u, limits)
  for pot in Pot.all { model.change_fund(edit u, pot) }

  model.submit(edit u)
  for _ in 0..25 {
    match Sim.below(13) {
      0 => model.change_limit(edit u, sim.one_of(Who.all))
      1 => model.change_absence(edit u, sim.one_of(Who.all))
      2 => model.change_fund(edit u, sim.one_of(Pot.all))
      3 | 4 => model.submit(edit u)
      5..=7 => model.amend(edit u, Sim.below(model.orders.size))
      8 => model.hand_over(edit u, Sim.below(model.orders.size))
      else => model.answer(edit u, rejects_one_in: 6)
    }

    model.compare(edit u)
  }
}

// The histories above seldom take one request past a rejection and on to the buyers.
test "no amendments get round a rejection" (_seed: u8) {
  var u = Campus {}, model = start_history(edit u, [5000])
  usual: List<Step> = [
    Step { threshold: 0, signers: Who.all },
    Step { threshold: 1000, signers: Who.all },
  ]
  for pot in Pot.all { model.set_steps(edit u, :fund(pot), usual) }

  model.submit(edit u)
  for _ in 0..40 {
    model.submit_if_all_closed(edit u)
    match Sim.below(12) {
      0 => model.change_absence(edit u, sim.one_of(Who.all))
      1 => model.set_steps(edit u, :fund(sim.one_of(Pot.all)), usual[..1 + Sim.below(2)])
      2..=6 => model.amend(edit u, model.orders.size - 1)
      else => model.answer(edit u, rejects_one_in: 3)
    }

    model.compare(edit u)
  }
}

// Oversight comes last, so here the funds are quick to finish, and most steps are answers.
test "no amendments, moves or new lists get round oversight" (_seed: u8) {
  var u = Campus {}, model = start_history(edit u, [1000, 5000, 5000])
  for pot in Pot.all {
    model.set_steps(edit u, :fund(pot), [Step { threshold: 0, signers: Who.all }])
  }

  for panel in overseers { model.change_oversight(edit u, panel) }

  for _ in 0..50 {
    model.submit_if_all_closed(edit u)
    match Sim.below(16) {
      0 => model.change_limit(edit u, sim.one_of(Who.all))
      1 => model.change_absence(edit u, sim.one_of(Who.all))
      2 | 3 => model.change_oversight(edit u, sim.one_of(overseers))
      4..=7 => model.amend(edit u, model.orders.size - 1)
      else => model.answer(edit u, rejects_one_in: 6)
    }

    model.compare(edit u)
  }
}

// Everyone signs at every stage, so a request is often handed to someone who has answered it.
test "no handovers get round a rejection, or have someone sign their own request" (_seed: u8) {
  var u = Campus {}, model = start_history(edit u, [5000])
  for panel in [Panel.fund(:x), Panel.fund(:y), Panel.department(:x)] {
    model.set_steps(edit u, panel, [Step { threshold: 0, signers: Who.all }])
  }

  for _ in 0..40 {
    model.submit_if_all_closed(edit u)
    match Sim.below(16) {
      0 => model.change_absence(edit u, sim.one_of(Who.all))
      1 => model.submit(edit u)
      2 | 3 => model.resubmit(edit u, Sim.below(model.orders.size))
      4 | 5 => model.amend(edit u, model.orders.size - 1)
      6..=9 => model.hand_over(edit u, Sim.below(model.orders.size))
      else => model.answer(edit u, rejects_one_in: 6)
    }

    model.compare(edit u)
    model.compare_listings(edit u)
  }
}

// The histories above seldom take a request that has an approval that no longer counts.
test "a taken request's approvals read as they did when it was taken" (_seed: u8) {
  var u = Campus {}, model = start_history(edit u, [5000])
  for pot in Pot.all { model.change_fund(edit u, pot) }

  for _ in 0..40 {
    model.submit_if_all_closed(edit u)
    match Sim.below(12) {
      0 => model.change_limit(edit u, sim.one_of(Who.all))
      1 | 2 => model.change_fund(edit u, sim.one_of(Pot.all))
      3 | 4 => model.change_oversight(edit u, sim.one_of(overseers))
      5 => model.amend(edit u, model.orders.size - 1)
      else => model.answer(edit u, rejects_one_in: 20)
    }

    model.compare(edit u)
  }
}

// Writes stored values as the protocol's lines.
import time
import ./inboxes { Ticket }
import ./lines { Line, drawn_on }
import ./policy { Absence, Fund, Person }
import ./requests { Question, Request }
import ./values { Name, TicketId }

pub fn person(name: Name, person: Person) -> Text {
  role = if person.is_buyer { "yes" } else { "no" }
  "{name} department={person.department} limit={person.limit} buyer={role}"
    + " stand_ins={person.stand_ins.join(",")} away={person.absences.map(absence).join(",")}"
}

fn absence(period: Absence) -> Text { "{time.format(period.from)}/{time.format(period.until)}" }

pub fn fund(name: Name, fund: Fund) -> Text {
  stages = fund.stages.map(stage => "{stage.name}:{stage.threshold}:{stage.signers.join(",")}")
  "{name} {stages.join(" ")}"
}

// A count, and then that many lines.
pub fn listing(rows: [Text]) -> Text { "OK {rows.size}" + rows.map(row => "\n{row}").join("") }

pub fn ticket(id: TicketId, ticket: Ticket, request: Request) -> Text {
  about = "request={ticket.request} by={request.requester} department={request.department}"
  match ticket.duty {
    :sign(asked) => "{id} sign {about} {question(asked)} {priced(asked.lines)}"
    :stalled(fund_name, stage) => "{id} stalled {about} fund={fund_name} stage={stage} total={drawn_on(fund_name, request.lines)}"
    :revise(_, rejection) =>
      "{id} revise {about} {question(rejection.question)} | {rejection.reason}"
    :buy(items) => "{id} buy {about} {priced(items)}"
  }
}

fn question(asked: Question) -> Text {
  "fund={asked.fund} stage={asked.stage} chain={asked.chain.join(",")}"
}

fn priced(items: [Line]) -> Text {
  "total={items.sum(item => item.amount)} | {items.map(line).join(" | ")}"
}

fn line(item: Line) -> Text { "{item.fund} {item.amount} {item.description}" }

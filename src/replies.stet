// Writes stored values as the protocol's lines.
import time
import ./duties { Stall }
import ./inboxes { Ticket }
import ./lines { Line, StageList, total_under }
import ./policy { Absence, Person, Policy, Stage }
import ./requests { Approval, Question, Rejection, Request }
import ./values { Name, RequestId, TicketId }

pub fn person(name: Name, person: Person) -> Text {
  "{name} department={person.department} limit={person.limit} buyer={yes_or_no(person.is_buyer)}"
    + " stand_ins={person.stand_ins.join(",")} away={person.absences.map(absence).join(",")}"
}

fn yes_or_no(is_so: Bool) -> Str {
  if is_so { "yes" } else { "no" }
}

fn absence(period: Absence) -> Text { "{time.format(period.from)}/{time.format(period.until)}" }

// A fund's name or a scope, and then its stages, if it has any.
pub fn stages(owner: Str, listed: [Stage]) -> Text {
  words = listed.map(stage => " {stage.name}:{stage.threshold}:{stage.signers.join(",")}")
  "{owner}{words.join("")}"
}

// A count, and then that many lines.
pub fn listing(rows: [Text]) -> Text { "OK {rows.size}" + rows.map(row => "\n{row}").join("") }

pub fn summary(id: RequestId, request: Request, policy: Policy) -> Text {
  about = "by={request.requester}{submitted_by(request)} department={request.department}"
    + " reference={request.reference} total={request.lines.sum(item => item.amount)}"
  match request.status {
    :open if request.is_approved(policy) => "{id} approved {about}"
    :open => "{id} pending {about}"
    :rejected(_) => "{id} rejected {about}"
    :taken(buyer) => "{id} taken {about} buyer={buyer}"
    :withdrawn => "{id} withdrawn {about}"
  }
}

fn submitted_by(request: Request) -> Text {
  submitter = request.submitter()
  if submitter == request.requester { "" } else { " submitted_by={submitter}" }
}

pub fn details(
  id: RequestId,
  request: Request,
  tickets: [(TicketId, Ticket)],
  policy: Policy,
) -> List<Text> {
  var rows: List<Text> = [summary(id, request, policy)]
  for item in request.lines { rows.push("line {line(item)}") }

  validity = request.validity(policy)
  for at, given in request.approvals {
    rows.push("approval {approval(given, validity.map(marks => marks[at]))}")
  }

  for given in request.rejections { rows.push("rejection {rejection(given)}") }
  for (number, held) in tickets { rows.push("ticket {ticket(number, held, request)}") }

  rows
}

fn approval(given: Approval, is_valid: Bool?) -> Text {
  signed = "{question(given.question)} at={time.format(given.at)}"
  "{signed} valid={yes_or_no(is_valid else return signed)}"
}

fn rejection(given: Rejection) -> Text { "{question(given.question)} | {given.reason}" }

pub fn ticket(id: TicketId, ticket: Ticket, request: Request) -> Text {
  about = "request={ticket.request} by={request.requester} department={request.department}"
  match ticket.duty {
    :sign(asked) => "{id} sign {about} {question(asked)}{rejected_by(asked)} {priced(asked.lines)}"
    :stall(held) => "{id} stalled {about} {stall(held)}"
    :revise(_, given) => "{id} revise {about} {rejection(given)}"
    :buy(items) => "{id} buy {about} {priced(items)}"

    // This total can't change either, since any change to the request replaces such a ticket.
    :old_stall(fund, stage) => {
      total = total_under(:fund(fund), request.lines)
      "{id} stalled {about} {stall(Stall { list: :fund(fund), stage, total })}"
    }
  }
}

// A ticket's line takes nothing from its request that an amendment or an answer could change. A
// handover changes the requester, so it replaces every ticket.
pub proof fn ticket_reads_the_same(id: TicketId, held: Ticket, earlier: Request, later: Request) {
  require earlier.requester == later.requester, earlier.department == later.department
  require held.duty is not :old_stall(_, _)

  claim ticket(id, held, earlier) == ticket(id, held, later)
}

fn stall(held: Stall) -> Text {
  "{stage_list(held.list)} stage={held.stage} total={held.total}"
}

fn question(asked: Question) -> Text {
  "{stage_list(asked.list)} stage={asked.stage} chain={asked.chain.join(",")}"
}

fn stage_list(list: StageList) -> Text {
  match list {
    :fund(name) => "fund={name}"
    :oversight(scope) => "oversight={scope}"
  }
}

fn rejected_by(asked: Question) -> Text {
  if asked.rejected_by is some(name) { " rejected_by={name}" } else { "" }
}

fn priced(items: [Line]) -> Text {
  "total={items.sum(item => item.amount)} | {items.map(line).join(" | ")}"
}

fn line(item: Line) -> Text { "{item.fund} {item.amount} {item.description}" }

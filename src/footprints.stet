// Estimates how many bytes of memory a stored row takes.
import ./inboxes { Ticket }
import ./lines { Line }
import ./policy { Person, Stage }
import ./requests { Question, Request }

// What a row takes besides its lists, with its key, its single names and its index entries.
const row_bytes = 400

pub fn of_request(request: Request) -> Int {
  row_bytes
    + of_lines(request.lines)
    + request.approvals.sum(approval => of_question(approval.question))
    + request.rejections.sum(given => of_question(given.question) + of_text(given.reason))
    + request.amenders.sum(name => of_text(name))
    + if request.status is :rejected(given) { of_question(given.question) } else { 0 }
}

pub fn of_ticket(ticket: Ticket) -> Int {
  row_bytes + match ticket.duty {
    :sign(question) => of_question(question)
    :revise(_, given) => of_question(given.question)
    :buy(lines) => of_lines(lines)
    :stall(_) | :old_stall(_, _) => 0
  }
}

pub fn of_person(person: Person) -> Int {
  row_bytes + person.stand_ins.sum(name => of_text(name)) + 100 * person.absences.size
}

pub fn of_stages(stages: [Stage]) -> Int {
  row_bytes + stages.sum(stage => 200 + stage.signers.sum(name => of_text(name)))
}

fn of_question(question: Question) -> Int {
  300 + question.chain.sum(name => of_text(name)) + of_lines(question.lines)
}

fn of_lines(lines: [Line]) -> Int {
  lines.sum(line => of_text(line.fund) + of_text(line.description))
}

fn of_text(text: Str) -> Int { 48 + text.size }

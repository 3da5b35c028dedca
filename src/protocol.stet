// Parses a client's line into a message. README.md describes the protocol.
import time
import ./duties { Answer }
import ./lines { Line, Lines }
import ./policy { Absence, Absences, Fund, Names, Oversight, OversightStages, Stage, Stages }
import ./refusal { Refusal }
import ./values { Amount, Description, Limit, Name, RequestId, Scope, TicketId, Usd }

pub type Message = sign_in(token: Text) | watch | query(Query) | command(Command)

pub type Query =
  | person(Name)
  | fund(Name)
  | oversight(Scope)
  | request(RequestId)
  | requests(after: RequestId)
  | inbox(after: TicketId)

// A message that changes the stored data.
pub type Command =
  | office(OfficeCommand)
  | set_absences(name: Name, absences: Absences)
  | submit(reference: Name, lines: Lines)
  | amend(request: RequestId, lines: Lines)
  | withdraw(request: RequestId)
  | answer(ticket: TicketId, answer: Answer)

// A command that only the purchasing office may give.
pub type OfficeCommand =
  | set_person(name: Name, department: Name, limit: Limit, is_buyer: Bool)
  | issue_token(name: Name)
  | set_stand_ins(name: Name, stand_ins: Names)
  | set_fund(name: Name, fund: Fund)
  | set_oversight(scope: Scope, oversight: Oversight)
  | hand_over(request: RequestId, name: Name)

pub fn parse(line: [u8]) -> Message {
  // **A list is never cleared** unless the message says NONE.
  claim if succeeds and result is :command(command) and command.clears_a_list() {
    line.contains("NONE")
  }

  text = line.utf8() else fail Refusal.unknown
  (verb, arguments) = first_word(text)
  match verb {
    "AUTH" => :sign_in(only_word(arguments))
    "WATCH" => if arguments.is_empty() { :watch } else { fail Refusal.syntax }
    "PERSON" => :command(:office(parse_person(arguments)))
    "TOKEN" => :command(:office(:issue_token(parse_name(only_word(arguments)))))
    "STANDINS" => :command(:office(parse_stand_ins(arguments)))
    "FUND" => :command(:office(parse_fund(arguments)))
    "OVERSIGHT" => :command(:office(parse_oversight(arguments)))
    "HANDOVER" => :command(:office(parse_handover(arguments)))
    "AWAY" => :command(parse_away(arguments))
    "SUBMIT" => :command(parse_submit(arguments))
    "AMEND" => :command(parse_amend(arguments))
    "WITHDRAW" => :command(:withdraw(RequestId(parse_number(arguments))))
    "APPROVE" => :command(:answer(TicketId(parse_number(arguments)), :approve))
    "REJECT" => :command(parse_reject(arguments))
    "TAKE" => :command(:answer(TicketId(parse_number(arguments)), :take))
    "INBOX" => :query(:inbox(TicketId(parse_position(arguments))))
    "REQUESTS" => :query(:requests(RequestId(parse_position(arguments))))
    "SHOW" => :query(parse_show(arguments))
    else => fail Refusal.unknown
  }
}

spec fn Command.clears_a_list(self) -> Bool {
  match self {
    :set_absences(_, absences) => absences.is_empty()
    :office(:set_stand_ins(_, stand_ins)) => stand_ins.is_empty()
    :office(:set_fund(_, fund)) => fund.stages.is_empty()
    :office(:set_oversight(_, oversight)) => oversight.stages.is_empty()
    :office(:set_person(_, _, _, _) | :issue_token(_) | :hand_over(_, _)) => false
    :submit(_, _) | :amend(_, _) | :withdraw(_) | :answer(_, _) => false
  }
}

// ## Messages

fn parse_person(arguments: Str) -> OfficeCommand {
  (name, department, limit, is_buyer) = match arguments.words().list() {
    [name, department, limit] => (name, department, limit, false)
    [name, department, limit, "buyer"] => (name, department, limit, true)
    else => fail Refusal.syntax
  }

  :set_person(parse_name(name), parse_name(department), parse_limit(limit), is_buyer)
}

fn parse_stand_ins(arguments: Str) -> OfficeCommand {
  (name, stand_ins) = first_word(arguments)
  :set_stand_ins(parse_name(name), parse_names(list_items(stand_ins)))
}

fn parse_fund(arguments: Str) -> OfficeCommand {
  (name, rest) = first_word(arguments)
  stages = rest.words().list().map(word => parse_stage(word))
  :set_fund(parse_name(name), Fund { stages: Stages.of(stages) else fail Refusal.syntax })
}

fn parse_oversight(arguments: Str) -> OfficeCommand {
  (scope, rest) = first_word(arguments)
  listed = list_items(rest).map(word => parse_stage(word))
  stages = OversightStages.of(listed) else fail Refusal.syntax
  :set_oversight(parse_scope(scope), Oversight { stages })
}

fn parse_handover(arguments: Str) -> OfficeCommand {
  [request, name] = arguments.words().list() else fail Refusal.syntax
  :hand_over(RequestId(parse_number(request)), parse_name(name))
}

fn parse_away(arguments: Str) -> Command {
  (name, rest) = first_word(arguments)
  absences = list_items(rest).map(word => parse_absence(word))
  :set_absences(parse_name(name), Absences.of(absences) else fail Refusal.syntax)
}

fn parse_submit(arguments: Str) -> Command {
  (reference, rest) = first_word(arguments)
  :submit(parse_name(reference), parse_lines(rest))
}

fn parse_amend(arguments: Str) -> Command {
  (request, rest) = first_word(arguments)
  :amend(RequestId(parse_number(request)), parse_lines(rest))
}

fn parse_reject(arguments: Str) -> Command {
  (ticket, reason) = first_word(arguments)
  :answer(TicketId(parse_number(ticket)), :reject(parse_description(reason)))
}

fn parse_show(arguments: Str) -> Query {
  match arguments.words().list() {
    ["PERSON", name] => :person(parse_name(name))
    ["REQUEST", id] => :request(RequestId(parse_number(id)))
    ["FUND", name] => :fund(parse_name(name))
    ["OVERSIGHT", scope] => :oversight(parse_scope(scope))
    else => fail Refusal.syntax
  }
}

// ## Arguments

// Returns the first word, and the text after it.
fn first_word(text: Str) -> (Str, Str) {
  claim if result.1.contains("NONE") { text.contains("NONE") }

  (word, rest) = text.trim().cut(' ')
  (word, (rest else "").trim())
}

fn only_word(arguments: Str) -> Str {
  [word] = arguments.words().list() else fail Refusal.syntax
  word
}

// Returns the words of a list that may be cleared. That takes NONE, since a message with nothing
// after the name is more likely a question with SHOW left off.
fn list_items(text: Str) -> List<Str> {
  if text == "NONE" { return [] }
  items = text.words().list()
  if items.is_empty() { fail Refusal.syntax }
  items
}

fn parse_number(word: Str) -> Int { word.parse_digits(10) else fail Refusal.syntax }

// Reads the id that a listing goes on from, which may be left out to start at the beginning.
fn parse_position(arguments: Str) -> Int {
  if arguments.is_empty() { 0 } else { parse_number(arguments) }
}

fn parse_name(word: Str) -> Name { Name.of(word) else fail Refusal.syntax }

fn parse_scope(word: Str) -> Scope { Scope.of(word) else fail Refusal.syntax }

fn parse_names(words: [Str]) -> Names {
  Names.of(words.map(word => parse_name(word))) else fail Refusal.syntax
}

// Reads a word such as grants:10000.00:gail,gus.
fn parse_stage(word: Str) -> Stage {
  [name, threshold, signers] = word.split(':').list() else fail Refusal.syntax
  Stage {
    name: parse_name(name),
    threshold: parse_limit(threshold),
    signers: parse_names(signers.split(',').list()),
  }
}

// Reads text such as "nsf 12.50 Flask | gift 3.00 Cork".
fn parse_lines(text: Str) -> Lines {
  Lines.of(text.split('|').list().map(part => parse_line(part))) else fail Refusal.syntax
}

fn parse_line(text: Str) -> Line {
  (fund, rest) = first_word(text)
  (amount, description) = first_word(rest)
  Line {
    fund: parse_name(fund),
    amount: Amount.of(parse_usd(amount)) else fail Refusal.syntax,
    description: parse_description(description),
  }
}

fn parse_description(text: Str) -> Description { Description.of(text) else fail Refusal.syntax }

fn parse_absence(word: Str) -> Absence {
  [from, until] = word.split('/').list().map(part => parse_time(part)) else fail Refusal.syntax
  if from >= until { fail Refusal.syntax }
  Absence { from, until }
}

fn parse_time(word: Str) -> Moment { time.parse(word) else fail Refusal.syntax }

fn parse_limit(word: Str) -> Limit { Limit.of(parse_usd(word)) else fail Refusal.syntax }

// Money has one spelling, such as 12.50, so that dollars can't be mistaken for cents.
fn parse_usd(word: Str) -> Usd {
  amount = Usd.read(word) else fail Refusal.syntax
  if amount.text() != word { fail Refusal.syntax }
  amount
}

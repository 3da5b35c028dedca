// Parses a client's line into a message. README.md describes the protocol.
import ./refusal { Refusal }
import ./values { Limit, Name, Usd }

pub type Message = sign_in(token: Text) | command(Command)

// A message that changes the stored data.
pub type Command = | office(OfficeCommand)

// A command that only the purchasing office may give.
pub type OfficeCommand =
  | set_person(name: Name, department: Name, limit: Limit, is_buyer: Bool)
  | issue_token(name: Name)

pub fn parse(line: [u8]) -> Message {
  text = line.utf8() else fail Refusal.unknown
  (verb, rest) = text.trim().cut(' ')
  arguments = rest else ""
  match verb {
    "AUTH" => :sign_in(only_word(arguments))
    "PERSON" => :command(:office(parse_person(arguments)))
    "TOKEN" => :command(:office(:issue_token(parse_name(only_word(arguments)))))
    else => fail Refusal.unknown
  }
}

fn parse_person(arguments: Str) -> OfficeCommand {
  (name, department, limit, is_buyer) = match arguments.words().list() {
    [name, department, limit] => (name, department, limit, false)
    [name, department, limit, "buyer"] => (name, department, limit, true)
    else => fail Refusal.syntax
  }

  :set_person(parse_name(name), parse_name(department), parse_limit(limit), is_buyer)
}

fn only_word(arguments: Str) -> Str {
  [word] = arguments.words().list() else fail Refusal.syntax
  word
}

fn parse_name(word: Str) -> Name { Name.of(word) else fail Refusal.syntax }

fn parse_limit(word: Str) -> Limit { Limit.of(parse_usd(word)) else fail Refusal.syntax }

// Money has one spelling, such as 12.50, so that dollars can't be mistaken for cents.
fn parse_usd(word: Str) -> Usd {
  amount = Usd.read(word) else fail Refusal.syntax
  if amount.text() != word { fail Refusal.syntax }
  amount
}

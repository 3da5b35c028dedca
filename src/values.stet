// Names and amounts. Each one's range is part of its type, so it's checked once, where it's read
// from a client or from the disk.

pub type Usd = Decimal(2)

// What a line costs. There are no credits, which could hide a large line from a limit.
pub type Amount = Usd where 0.01 <= it <= 1_000_000_000_000

// The most that a person may sign for. At 0 they can sign for nothing.
pub type Limit = Usd where 0 <= it <= 1_000_000_000_000

// Both kinds of id count from 1.
pub type RequestId = distinct Int
pub type TicketId = distinct Int

// The name of a person, a department, a fund or a stage, or a request's reference. It has no
// capitals, so that one person can't go by two spellings.
pub type Name = Text where is_name(it)

// Whose requests a list of oversight stages judges: one department's, or everyone's.
pub type Scope = Text where it == "*" or is_name(it)

pub const whole_campus: Scope = "*"

// Words for people to read, which can't pass for the end of a field or of a line.
pub type Description = Text where is_description(it)

fn is_description(text: Str) -> Bool {
  1 <= text.size <= 500 and text.chars.all(c => c != '|' and not c.is_unsafe_to_print())
}

fn is_name(text: Str) -> Bool {
  1 <= text.size <= 64 and text.bytes.all(c => c is 'a'..='z' | '0'..='9' | '-' | '_' | '.')
}

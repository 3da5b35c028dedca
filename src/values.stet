// Names and amounts. Each one's range is part of its type, so it's checked once, where it's read
// from a client or from the disk.

pub type Usd = Decimal(2)

// The most that a person may sign for. At 0 they can sign for nothing.
pub type Limit = Usd where 0 <= it <= 1_000_000_000_000

// The name of a person, a department, a fund or a stage. It has no capitals, so that one person
// can't go by two spellings.
pub type Name = Text where is_name(it)

fn is_name(text: Str) -> Bool {
  1 <= text.size <= 64 and text.bytes.all(c => c is 'a'..='z' | '0'..='9' | '-' | '_' | '.')
}

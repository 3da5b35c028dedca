// The lines of a request: what's to be bought, for how much, and from which fund.
import ./values { Amount, Description, Name, Usd }

const max_lines = 100

pub data Line { fund: Name, amount: Amount, description: Description }

pub type Lines = List<Line> where 1 <= it.size <= max_lines

// Returns each fund that the lines draw on, once.
pub fn funds_of(lines: [Line]) -> List<Name> {
  claim every line in lines { result.has(line.fund) }
  claim every fund in result {
    any line in lines { line.fund == fund }
  }

  var funds = List<Name>()
  for line in lines { funds.push_unique(line.fund) }

  funds
}

// Limits and thresholds apply to this sum, so splitting a purchase into lines gains nothing.
pub fn drawn_on(fund: Name, lines: [Line]) -> Usd {
  lines.sum(line => if line.fund == fund { line.amount } else { 0 })
}

// Whether everything that `lines` draws on the fund is in `approved`. Lines are counted, so that
// approving a line doesn't approve a second copy of it.
pub fn is_covered(fund: Name, lines: [Line], approved: [Line]) -> Bool {
  lines.all(line => line.fund != fund or copies_of(line, lines) <= copies_of(line, approved))
}

fn copies_of(line: Line, lines: [Line]) -> Int { lines.count(other => other == line) }

// The lines of a request: what's to be bought, for how much, and from which fund.
import ./values { Amount, Description, Name, Scope, Usd }

const max_lines = 100

pub data Line { fund: Name, amount: Amount, description: Description }

pub type Lines = List<Line> where 1 <= it.size <= max_lines

// Which list a stage is in. A fund's stages judge the lines on that fund, and oversight stages
// judge all of a request's lines.
pub type StageList = fund(Name) | oversight(Scope)

pub fn StageList.judges(self, line: Line) -> Bool {
  match self {
    :fund(name) => line.fund == name
    :oversight(_) => true
  }
}

// The same for claims, which mustn't share a slip with the code.
pub spec fn Line.is_under(self, list: StageList) -> Bool {
  list is :oversight(_) or list == :fund(@fund)
}

// Returns each fund that the lines draw on, once.
pub fn funds_of(lines: [Line]) -> List<Name> {
  claim every line in lines { result.has(line.fund) }
  claim every fund in result {
    any line in lines { line.fund == fund }
  }

  var funds = List<Name>()
  for line in lines { funds.push_unique(line.fund) }

  funds
}

// Limits and thresholds apply to this sum, so splitting a purchase into lines gains nothing.
pub fn total_under(list: StageList, lines: [Line]) -> Usd {
  lines.sum(line => if list.judges(line) { line.amount } else { 0 })
}

// Whether each of `lines` that the list judges is in `approved`. Lines are counted, so that
// approving a line doesn't approve a second copy of it.
pub fn is_covered(list: StageList, lines: [Line], approved: [Line]) -> Bool {
  lines.all(line => not list.judges(line) or copies_of(line, lines) <= copies_of(line, approved))
}

fn copies_of(line: Line, lines: [Line]) -> Int { lines.count(other => other == line) }

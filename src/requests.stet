// One request and its approvals. Other modules can't write its fields.
import server/store
import ./lines { Line, Lines, drawn_on, funds_of, is_covered }
import ./policy { Policy, Stage }
import ./refusal { Refusal }
import ./values { Name, Usd }

// Whose authority an approval rests on. The first is one of the stage's signers, each later one
// stands in for the one before, and the last is the person who answers.
pub type Chain = List<Name> where it.size >= 1

// One stage's decision on what a request draws on one fund. `lines` is what the approver is shown.
pub data Question { fund: Name, stage: Name, chain: Chain, lines: List<Line> }

pub fn Question.approver(self) -> Name { @chain[@chain.size - 1] }

pub data Approval { question: Question, at: Moment }

pub type Status = open | taken(buyer: Name)

pub type Request {
  pub readonly requester: Name,
  pub readonly department: Name,
  pub readonly reference: Name,  // chosen by the requester, so that a retry isn't a second purchase
  pub readonly submitted: Moment,
  pub readonly lines: Lines,
  pub readonly approvals: List<Approval> = [],
  pub readonly status: Status = :open,
}
  // **Own requests.** The requester is nowhere in the chain of any approval.
  claim every approval in @approvals { not approval.question.chain.has(@requester) }

  // **To the cent.** Whoever gave an approval was shown every line that's now on its fund.
  claim every approval in @approvals {
    is_covered(approval.question.fund, @lines, approval.question.lines)
  }

pub Request is store.Row

pub fn Request.new(
  requester: Name,
  department: Name,
  reference: Name,
  take lines: Lines,
  now: Moment,
) -> Request {
  Request { requester, department, reference, submitted: now, lines }
}

pub fn Request.question(self, fund: Name, stage: Name, chain: Chain) -> Question {
  Question { fund, stage, chain, lines: @lines.filter(line => line.fund == fund) }
}

// ## What's been approved

// Returns the first stage that the request needs for this fund and that hasn't approved it.
pub fn Request.next_stage(self, policy: Policy, fund: Name) -> Stage? {
  claim (result is none) == @has_approval_for_fund(policy, fund)

  amount = drawn_on(fund, @lines)
  policy.stages_of(fund).first_where(stage => {
    stage.threshold <= amount and not @has_passed(policy, fund, stage)
  })
}

// An approval is judged by the policy as it is now, and not as it was when it was given.
fn Request.has_passed(self, policy: Policy, fund: Name, stage: Stage) -> Bool {
  claim result == @has_approval_at(policy, fund, stage)

  amount = drawn_on(fund, @lines)
  @approvals.any(approval => {
    question = approval.question
    question.fund == fund
      and question.stage == stage.name
      and stage.signers.has(question.chain[0])
      and question.chain.all(name => amount <= policy.limit_of(name))
  })
}

pub fn Request.is_approved(self, policy: Policy) -> Bool {
  claim result == @has_approval_for_every_line(policy)

  funds_of(@lines).all(fund => @next_stage(policy, fund) is none)
}

// ## The rule for the buyers' queue
// These call none of the code above.

pub spec fn Request.has_approval_for_every_line(self, policy: Policy) -> Bool {
  every line in @lines { @has_approval_for_fund(policy, line.fund) }
}

pub spec fn Request.has_approval_for_fund(self, policy: Policy, fund: Name) -> Bool {
  policy.funds.row(fund) is some(row) and every stage in row.stages {
    if stage.threshold <= @total_for(fund) { @has_approval_at(policy, fund, stage) }
  }
}

spec fn Request.has_approval_at(self, policy: Policy, fund: Name, stage: Stage) -> Bool {
  any approval in @approvals {
    approval.question.fund == fund
      and approval.question.stage == stage.name
      and stage.signers.has(approval.question.chain[0])
      and @is_shown_by(approval.question)
      and every name in approval.question.chain { @may_be_signed_by(name, fund, policy) }
  }
}

// Whether the question has each line on its fund, as it now stands and as many times.
pub spec fn Request.is_shown_by(self, question: Question) -> Bool {
  every line in @lines {
    if line.fund == question.fund {
      question.lines.count(shown => shown == line) >= @lines.count(asked => asked == line)
    }
  }
}

// Whether this person isn't the requester, and has a limit that covers the fund's lines together.
pub spec fn Request.may_be_signed_by(self, name: Name, fund: Name, policy: Policy) -> Bool {
  name != @requester
    and policy.people.row(name) is some(person)
    and @total_for(fund) <= person.limit
}

spec fn Request.total_for(self, fund: Name) -> Usd {
  @lines.filter(line => line.fund == fund).sum(line => line.amount)
}

// ## Changes

pub fn Request.approve(edit self, take question: Question, now: Moment) {
  require not question.chain.has(@requester), is_covered(question.fund, @lines, question.lines)

  // An earlier approval of this stage can be here if it stopped being valid.
  @approvals.retain(earlier => not earlier.question.is_same_stage(question))
  @approvals.push(Approval { question, at: now })
}

fn Question.is_same_stage(self, other: Question) -> Bool {
  @fund == other.fund and @stage == other.stage
}

// Gives the request to a buyer, after which nothing about it changes.
pub fn Request.hand_to(edit self, buyer: Name, policy: Policy) {
  claim succeeds == (old @status is :open and (old self).has_approval_for_every_line(policy))
  claim if succeeds { @status == :taken(buyer) }

  if @status is not :open or not @is_approved(policy) { fail Refusal.gone }
  @status = :taken(buyer)
}

// One request, its approvals and its rejections. Other modules can't write its fields.
import server/store
import ./lines { Line, Lines, drawn_on, funds_of, is_covered }
import ./policy { Policy, Stage }
import ./refusal { Refusal }
import ./values { Description, Name, Usd }

// This is a generous size. Every approval stores its chain, so it bounds a request's row.
pub const max_chain_size = 20

// Whose authority an approval rests on. The first is one of the stage's signers, each later one
// stands in for the one before, and the last is the person who answers.
pub type Chain = List<Name> where 1 <= it.size <= max_chain_size

// One stage's decision on what a request draws on one fund, with what the approver is shown.
pub data Question {
  fund: Name,
  stage: Name,
  chain: Chain,
  lines: List<Line>,
  rejected_by: Name? = none,  // who last rejected the request at this stage
}

pub fn Question.approver(self) -> Name { @chain[@chain.size - 1] }

pub data Approval { question: Question, at: Moment }

pub data Rejection { question: Question, reason: Description }

pub type Status = open | rejected(Rejection) | taken(buyer: Name) | withdrawn

// A rejected request isn't closed, since its requester can amend it.
pub fn Status.is_closed(self) -> Bool { self is :taken(_) | :withdrawn }

pub type Request {
  pub readonly requester: Name,
  pub readonly department: Name,
  pub readonly reference: Name,  // chosen by the requester, so that a retry isn't a second purchase
  pub readonly submitted: Moment,
  pub readonly lines: Lines,
  pub readonly approvals: List<Approval> = [],
  pub readonly rejections: List<Rejection> = [],  // each stage's latest, oldest first
  pub readonly status: Status = :open,
}
  // **Own requests.** The requester is nowhere in the chain of any approval.
  claim every approval in @approvals { not approval.question.chain.has(@requester) }

  // **To the cent.** Whoever gave an approval was shown every line that's now on its fund.
  claim every approval in @approvals {
    is_covered(approval.question.fund, @lines, approval.question.lines)
  }

  // **Rejections.** The one that stops the request is among those that outlast an amendment.
  claim if @status is :rejected(rejection) { @rejections.has(rejection) }

pub Request is store.Row {
  version = 2

  fn upgrade(take old: RequestV1) -> Request {
    Request {
      requester: old.requester,
      department: old.department,
      reference: old.reference,
      submitted: old.submitted,
      lines: old.lines,
      approvals: old.approvals,
      rejections: if old.status is :rejected(rejection) { [rejection] } else { [] },
      status: old.status,
    }
  }
}

// Earlier releases saved this, which has a rejection only in its status.
type RequestV1 {
  requester: Name,
  department: Name,
  reference: Name,
  submitted: Moment,
  lines: Lines,
  approvals: List<Approval> = [],
  status: Status = :open,
}
  claim every approval in @approvals { not approval.question.chain.has(@requester) }

  claim every approval in @approvals {
    is_covered(approval.question.fund, @lines, approval.question.lines)
  }

pub RequestV1 is store.Row

pub fn Request.new(
  requester: Name,
  department: Name,
  reference: Name,
  take lines: Lines,
  now: Moment,
) -> Request {
  Request { requester, department, reference, submitted: now, lines }
}

// Whether this person made the request, or it was approved or rejected by them or in their name.
pub fn Request.involves(self, name: Name) -> Bool {
  name == @requester
    or @approvals.any(approval => approval.question.chain.has(name))
    or @rejections.any(rejection => rejection.question.chain.has(name))
}

pub fn Request.question(self, fund: Name, stage: Name, chain: Chain) -> Question {
  claim @is_shown_by(result) and @is_last_rejecter(result.rejected_by, fund, stage)
  claim every line in result.lines { line.fund == fund and @lines.has(line) }

  lines = @lines.filter(line => line.fund == fund)
  Question { fund, stage, chain, lines, rejected_by: @rejected_by(fund, stage) }
}

// Returns who last rejected the request at this stage.
fn Request.rejected_by(self, fund: Name, stage: Name) -> Name? {
  claim @is_last_rejecter(result, fund, stage)

  rejection = try @rejections.last_where(
    given => given.question.fund == fund and given.question.stage == stage
  )
  rejection.question.approver()
}

// ## What's been approved

// Returns the first stage that the request needs for this fund and that hasn't approved it. One
// that has ever rejected the request is needed whatever its threshold.
pub fn Request.next_stage(self, policy: Policy, fund: Name) -> Stage? {
  claim (result is none) == @has_approval_for_fund(policy, fund)
  claim if result is some(stage) { @is_waiting_at(policy, fund, stage) }

  amount = drawn_on(fund, @lines)
  policy.stages_of(fund).first_where(stage => {
    (stage.threshold <= amount or @rejected_by(fund, stage.name) is not none)
      and not @has_passed(policy, fund, stage)
  })
}

// An approval is judged by the policy as it is now, and not as it was when it was given.
fn Request.has_passed(self, policy: Policy, fund: Name, stage: Stage) -> Bool {
  claim result == @has_approval_at(policy, fund, stage)

  amount = drawn_on(fund, @lines)
  @approvals.any(approval => {
    question = approval.question
    question.fund == fund
      and question.stage == stage.name
      and stage.signers.has(question.chain[0])
      and question.chain.all(name => amount <= policy.limit_of(name))
  })
}

// Whether one of this request's approvals still counts.
pub fn Request.is_valid(self, policy: Policy, approval: Approval) -> Bool {
  Question { fund, stage: name, .. } = approval.question
  policy.stages_of(fund).any(stage => stage.name == name and @has_passed(policy, fund, stage))
}

pub fn Request.is_approved(self, policy: Policy) -> Bool {
  claim result == @has_approval_for_every_line(policy)

  funds_of(@lines).all(fund => @next_stage(policy, fund) is none)
}

// ## The rule for the buyers' queue
// These call none of the code above.

pub spec fn Request.has_approval_for_every_line(self, policy: Policy) -> Bool {
  every line in @lines { @has_approval_for_fund(policy, line.fund) }
}

pub spec fn Request.has_approval_for_fund(self, policy: Policy, fund: Name) -> Bool {
  policy.funds.row(fund) is some(row) and every stage in row.stages {
    if @needs(fund, stage) { @has_approval_at(policy, fund, stage) }
  }
}

// Whether it's this stage's turn: it's needed, it has no valid approval, and every needed stage
// before it has one.
pub spec fn Request.is_waiting_at(self, policy: Policy, fund: Name, stage: Stage) -> Bool {
  @needs(fund, stage)
    and not @has_approval_at(policy, fund, stage)
    and policy.funds.row(fund) is some(row)
    and any at in 0..row.stages.size {
      row.stages[at] == stage and every earlier in row.stages[..at] {
        if @needs(fund, earlier) { @has_approval_at(policy, fund, earlier) }
      }
    }
}

spec fn Request.needs(self, fund: Name, stage: Stage) -> Bool {
  stage.threshold <= @total_for(fund) or @was_rejected_at(fund, stage.name)
}

pub spec fn Request.was_rejected_at(self, fund: Name, stage: Name) -> Bool {
  any rejection in @rejections { rejection.is_at(fund, stage) }
}

// Whether this person gave the stage's last rejection, or it's nobody and the stage has given none.
pub spec fn Request.is_last_rejecter(self, who: Name?, fund: Name, stage: Name) -> Bool {
  name = who else return not @was_rejected_at(fund, stage)
  any at in 0..@rejections.size {
    chain = @rejections[at].question.chain
    @rejections[at].is_at(fund, stage)
      and name == chain[chain.size - 1]
      and every later in at + 1..@rejections.size { not @rejections[later].is_at(fund, stage) }
  }
}

pub spec fn Rejection.is_at(self, fund: Name, stage: Name) -> Bool {
  @question.fund == fund and @question.stage == stage
}

pub spec fn Request.has_approval_at(self, policy: Policy, fund: Name, stage: Stage) -> Bool {
  any approval in @approvals {
    approval.question.fund == fund
      and approval.question.stage == stage.name
      and stage.signers.has(approval.question.chain[0])
      and @is_shown_by(approval.question)
      and every name in approval.question.chain { @may_be_signed_by(name, fund, policy) }
  }
}

// Whether the question has each line on its fund, as it now stands and as many times.
pub spec fn Request.is_shown_by(self, question: Question) -> Bool {
  every line in @lines {
    if line.fund == question.fund {
      question.lines.count(shown => shown == line) >= @lines.count(asked => asked == line)
    }
  }
}

// Whether this person isn't the requester, and has a limit that covers the fund's lines together.
pub spec fn Request.may_be_signed_by(self, name: Name, fund: Name, policy: Policy) -> Bool {
  name != @requester
    and policy.people.row(name) is some(person)
    and @total_for(fund) <= person.limit
}

pub spec fn Request.total_for(self, fund: Name) -> Usd {
  @lines.sum(line => if line.fund == fund { line.amount } else { 0 })
}

// The harm that the rule is there to prevent, whatever stages and thresholds the office has set.
pub proof fn nothing_is_bought_unseen(request: Request, policy: Policy, line: Line) {
  require request.has_approval_for_every_line(policy), request.lines.has(line)

  claim any approval in request.approvals {
    approval.question.lines.has(line)
      and approval.question.approver() != request.requester
      and policy.people.row(approval.question.approver()) is some(approver)
      and line.amount <= approver.limit
  }
}

// The harm of a rejection that's got round, whatever the amounts. A rejection drops its stage's
// approval, so this one was given since.
pub proof fn nothing_rejected_is_bought(
  request: Request,
  policy: Policy,
  rejection: Rejection,
  line: Line,
) {
  require request.has_approval_for_every_line(policy), request.rejections.has(rejection)
  require request.lines.has(line), line.fund == rejection.question.fund
  require policy.funds.row(line.fund) is some(fund)
    and any stage in fund.stages { stage.name == rejection.question.stage }

  claim any approval in request.approvals {
    rejection.is_at(approval.question.fund, approval.question.stage)
      and request.is_shown_by(approval.question)
  }
}

// ## Changes

pub fn Request.approve(edit self, take question: Question, policy: ProofOnly<Policy>, now: Moment) {
  // **Limits.** No approval is recorded unless everyone in its chain could have given it alone.
  proved require every name in question.chain { @may_be_signed_by(name, question.fund, policy) }
  proved require @is_shown_by(question)

  // **Answers.** It's recorded, in place of any earlier one for its stage, and nothing else
  // changes.
  claim @approvals
    == (old self).approvals_apart_from(old question)
      + [Approval { question: old question, at: now }]
  claim @is_same_request(old self) and @lines == old @lines and @status == old @status

  // An earlier approval of this stage can be here if it stopped being valid.
  @approvals.retain(earlier => not earlier.question.is_same_stage(question))
  @approvals.push(Approval { question, at: now })
}

pub fn Request.reject(edit self, take question: Question, reason: Description) {
  claim @status == :rejected(Rejection { question: old question, reason })
  claim @approvals == (old self).approvals_apart_from(old question)
  claim @rejections
    == (old self).rejections_apart_from(old question)
      + [Rejection { question: old question, reason }]
  claim @is_same_request(old self) and @lines == old @lines

  // Otherwise an approval that had stopped being valid could come back and overrule this.
  @approvals.retain(earlier => not earlier.question.is_same_stage(question))
  @rejections.retain(earlier => not earlier.question.is_same_stage(question))
  rejection = Rejection { question, reason }
  @rejections.push(rejection)
  @status = :rejected(rejection)
}

fn Question.is_same_stage(self, other: Question) -> Bool {
  @fund == other.fund and @stage == other.stage
}

// The approvals of every other stage and fund.
pub spec fn Request.approvals_apart_from(self, question: Question) -> [Approval] {
  @approvals.filter(approval => {
    approval.question.fund != question.fund or approval.question.stage != question.stage
  })
}

pub spec fn Request.rejections_apart_from(self, question: Question) -> [Rejection] {
  @rejections.filter(rejection => not rejection.is_at(question.fund, question.stage))
}

// Whether the two agree on all that's fixed when a request is submitted.
pub spec fn Request.is_same_request(self, other: Request) -> Bool {
  @requester == other.requester
    and @department == other.department
    and @reference == other.reference
    and @submitted == other.submitted
}

// Replaces all of the lines. An approval that's dropped here is gone, even if its lines come back.
pub fn Request.amend(edit self, take lines: Lines) {
  claim fails == (old @status is :taken(_) | :withdrawn)
  claim if succeeds { @lines == old lines }
  claim if succeeds {
    @status == if old lines == old @lines { old @status } else { :open }
  }

  claim @is_same_request(old self)

  // **Amendments.** An approval is kept exactly if it was given for every line now on its fund.
  claim every approval in old @approvals {
    @approvals.has(approval) == @is_shown_by(approval.question)
  }

  claim every approval in @approvals { (old @approvals).has(approval) }

  @check_not_closed()
  if lines == @lines { return }  // A retry mustn't undo a rejection that came in between.
  @approvals.retain(approval => is_covered(approval.question.fund, lines, approval.question.lines))
  @lines = lines
  @status = :open
}

// The harm is being asked again for nothing. An approval that was valid is still valid after an
// amendment that adds nothing to its fund, whatever it removes, reorders or does to other funds.
pub fn amending_elsewhere_keeps_approval(
  request: Request,
  lines: Lines,
  policy: Policy,
  fund: Name,
  stage: Stage,
) -> ProofOnly<Bool> fails nothing {
  proved require request.has_approval_at(policy, fund, stage)
  proved require every line in lines {
    if line.fund == fund { lines.count_of(line) <= request.lines.count_of(line) }
  }

  claim result

  var amended = copy request
  amended.amend(lines) catch _ { return proof_only(true) }
  proof fewer_lines_draw_less(fund, lines, request.lines)
  prove amended.total_for(fund) <= request.total_for(fund)
  prove every approval in request.approvals {
    if approval.question.fund == fund { amended.is_shown_by(approval.question) }
  }

  prove every approval in request.approvals {
    if approval.question.fund == fund { amended.approvals.has(approval) }
  }

  prove every name: Name {
    if request.may_be_signed_by(name, fund, policy) { amended.may_be_signed_by(name, fund, policy) }
  }

  proof_only(amended.has_approval_at(policy, fund, stage))
}

proof fn fewer_lines_draw_less(fund: Name, fewer: [Line], more: [Line]) {
  require every line in fewer {
    if line.fund == fund { fewer.count_of(line) <= more.count_of(line) }
  }

  claim fewer.sum(line => if line.fund == fund { line.amount } else { 0 })
    <= more.sum(line => if line.fund == fund { line.amount } else { 0 })
  decreases fewer.size

  if fewer.last() is some(last) {
    rest = fewer[..fewer.size - 1]
    if last.fund == fund and more.find(last) is some(at) {
      fewer_lines_draw_less(fund, rest, more.without(at))
    } else {
      fewer_lines_draw_less(fund, rest, more)
    }
  }
}

pub fn Request.withdraw(edit self) {
  claim fails == (old @status is :taken(_) | :withdrawn)
  claim if succeeds { @status is :withdrawn }
  claim @is_same_request(old self) and @lines == old @lines and @approvals == old @approvals

  @check_not_closed()
  @status = :withdrawn
}

pub fn Request.check_not_closed(self) {
  if @status.is_closed() { fail Refusal.closed }
}

// Gives the request to a buyer, after which nothing about it changes.
pub fn Request.hand_to(edit self, buyer: Name, policy: Policy) {
  claim succeeds == (old @status is :open and (old self).has_approval_for_every_line(policy))
  claim if succeeds { @status == :taken(buyer) }
  claim @is_same_request(old self) and @lines == old @lines and @approvals == old @approvals

  if @status is not :open or not @is_approved(policy) { fail Refusal.gone }
  @status = :taken(buyer)
}

// One request, its approvals and its rejections. Other modules can't write its fields.
import server/store
import ./lines { Line, Lines, StageList, funds_of, is_covered, total_under }
import ./policy { Policy, Stage }
import ./refusal { Refusal }
import ./values { Description, Name, Scope, Usd, whole_campus }

// This is a generous size. Every approval stores its chain, so it bounds a request's row.
pub const max_chain_size = 20

// Whose authority an approval rests on. The first is one of the stage's signers, each later one
// stands in for the one before, and the last is the person who answers.
pub type Chain = List<Name> where 1 <= it.size <= max_chain_size

// One stage's decision on the lines that its list judges, with what the approver is shown.
pub data Question {
  list: StageList,
  stage: Name,
  chain: Chain,
  lines: List<Line>,
  rejected_by: Name? = none,  // who last rejected the request at this stage
}

pub Question is store.Row {
  version = 2

  fn upgrade(take old: QuestionV1) -> Question {
    Question {
      list: :fund(old.fund),
      stage: old.stage,
      chain: old.chain,
      lines: old.lines,
      rejected_by: old.rejected_by,
    }
  }
}

// Earlier releases saved this, when only funds had stages.
data QuestionV1 {
  fund: Name,
  stage: Name,
  chain: Chain,
  lines: List<Line>,
  rejected_by: Name? = none,
}

pub QuestionV1 is store.Row

pub fn Question.approver(self) -> Name { @chain[@chain.size - 1] }

pub data Approval { question: Question, at: Moment }

pub data Rejection { question: Question, reason: Description }

pub type Status = open | rejected(Rejection) | taken(buyer: Name) | withdrawn

// A rejected request isn't closed, since its requester can amend it.
pub fn Status.is_closed(self) -> Bool { self is :taken(_) | :withdrawn }

pub type Request {
  pub readonly requester: Name,
  pub readonly department: Name,
  pub readonly reference: Name,  // chosen by the submitter, so that a retry isn't a second purchase
  pub readonly submitted: Moment,
  pub readonly lines: Lines,
  pub readonly approvals: List<Approval> = [],
  pub readonly rejections: List<Rejection> = [],  // each stage's latest, oldest first
  pub readonly status: Status = :open,
  pub readonly first_requester: Name? = none,  // none until it's handed over
  pub readonly amenders: List<Name> = [],      // everyone who has changed the lines

  // Whether each approval counted when a buyer took the request. Earlier releases didn't save this.
  pub readonly valid_when_taken: List<Bool>? = none,
}
  // **Own requests.** The requester is nowhere in the chain of any approval, and nor is anyone who
  // submitted or amended it.
  claim every approval in @approvals { not approval.question.chain.has(@requester) }

  // allow(slow-guard): only the office's handovers give a request more than one amender
  claim every approval in @approvals {
    every name in approval.question.chain {
      @first_requester != some(name) and not @amenders.has(name)
    }
  }

  // **To the cent.** Whoever gave an approval was shown every line that its list now judges.
  claim every approval in @approvals {
    is_covered(approval.question.list, @lines, approval.question.lines)
  }

  // **Rejections.** The one that stops the request is among those that outlast an amendment.
  claim if @status is :rejected(rejection) { @rejections.has(rejection) }

pub Request is store.Row {
  version = 2

  fn upgrade(take old: RequestV1) -> Request {
    Request {
      requester: old.requester,
      department: old.department,
      reference: old.reference,
      submitted: old.submitted,
      lines: old.lines,
      approvals: old.approvals,
      rejections: if old.status is :rejected(rejection) { [rejection] } else { [] },
      status: old.status,
    }
  }
}

// Earlier releases saved this, which has a rejection only in its status.
type RequestV1 {
  requester: Name,
  department: Name,
  reference: Name,
  submitted: Moment,
  lines: Lines,
  approvals: List<Approval> = [],
  status: Status = :open,
}
  claim every approval in @approvals { not approval.question.chain.has(@requester) }

  claim every approval in @approvals {
    is_covered(approval.question.list, @lines, approval.question.lines)
  }

pub RequestV1 is store.Row

pub fn Request.new(
  requester: Name,
  department: Name,
  reference: Name,
  take lines: Lines,
  now: Moment,
) -> Request {
  Request { requester, department, reference, submitted: now, lines }
}

pub fn Request.submitter(self) -> Name { @first_requester else @requester }

// Those who wrote a request never sign it, or a handover would let them approve their own lines.
pub fn Request.is_own(self, name: Name) -> Bool {
  name == @requester or name == @submitter() or @amenders.has(name)
}

// Whether this person is the requester, or it was approved or rejected by them or in their name.
pub fn Request.involves(self, name: Name) -> Bool {
  name == @requester
    or @approvals.any(approval => approval.question.chain.has(name))
    or @rejections.any(rejection => rejection.question.chain.has(name))
}

pub fn Request.question(self, list: StageList, stage: Name, chain: Chain) -> Question {
  claim @is_shown_by(result) and @is_last_rejecter(result.rejected_by, list, stage)
  claim every line in result.lines { line.is_under(list) and @lines.has(line) }
  claim if list is :oversight(_) { result.lines == @lines }

  lines = @lines.filter(line => list.judges(line))
  Question { list, stage, chain, lines, rejected_by: @rejected_by(list, stage) }
}

// Returns who last rejected the request at this stage.
fn Request.rejected_by(self, list: StageList, stage: Name) -> Name? {
  claim @is_last_rejecter(result, list, stage)

  rejection = try @rejections.last_where(
    given => given.question.list == list and given.question.stage == stage
  )
  rejection.question.approver()
}

// ## What's been approved

// Returns the first stage that the request needs in this list and that hasn't approved it. One
// that has ever rejected the request is needed whatever its threshold.
pub fn Request.next_stage(self, policy: Policy, list: StageList) -> Stage? {
  claim (result is none) == @has_approval_from(policy, list)
  claim if result is some(stage) { @is_waiting_at(policy, list, stage) }

  amount = total_under(list, @lines)
  policy.stages_of(list).first_where(stage => {
    (stage.threshold <= amount or @rejected_by(list, stage.name) is not none)
      and not @has_passed(policy, list, stage)
  })
}

// An approval is judged by the policy as it is now, and not as it was when it was given.
fn Request.has_passed(self, policy: Policy, list: StageList, stage: Stage) -> Bool {
  claim result == @has_approval_at(policy, list, stage)

  amount = total_under(list, @lines)
  @approvals.any(approval => {
    approval.question.list == list and approval.question.counts_at(stage, amount, policy)
  })
}

fn Question.counts_at(self, stage: Stage, amount: Usd, policy: Policy) -> Bool {
  @stage == stage.name
    and stage.signers.has(@chain[0])
    and @chain.all(name => amount <= policy.limit_of(name))
}

// Whether one of this request's approvals still counts.
fn Request.is_valid(self, policy: Policy, approval: Approval) -> Bool {
  claim if @approvals.has(approval) { result == @has_valid(approval, policy) }

  question = approval.question
  amount = total_under(question.list, @lines)
  policy.stages_of(question.list).any(stage => question.counts_at(stage, amount, policy))
}

// Returns whether each approval counts, or none if that wasn't recorded. A closed request is a
// record of what happened, so today's policy says nothing about it.
pub fn Request.validity(self, policy: Policy) -> List<Bool>? {
  claim if @status is :taken(_) { result == @valid_when_taken }
  claim if @status is :open | :rejected(_) { @is_judged_by(result, policy) }

  match @status {
    :open | :rejected(_) => @approvals.map(approval => @is_valid(policy, approval))
    :taken(_) => @valid_when_taken
    :withdrawn => none
  }
}

pub fn Request.is_approved_by_funds(self, policy: Policy) -> Bool {
  claim result == @has_approval_for_every_line(policy)

  funds_of(@lines).all(fund => @next_stage(policy, :fund(fund)) is none)
}

// Returns whose oversight the request needs next, once its funds have finished.
pub fn Request.next_scope(self, policy: Policy) -> Scope? {
  scopes: List<Scope> = [@department, whole_campus]
  scopes.first_where(scope => @next_stage(policy, :oversight(scope)) is not none)
}

// Whether it's this list's turn, or has been.
pub fn Request.has_come_to(self, policy: Policy, list: StageList) -> Bool {
  claim result == @has_reached(policy, list)

  match list {
    :fund(name) => @lines.any(line => line.fund == name)
    :oversight(scope) => @is_approved_by_funds(policy)
      and (scope == @department
        or (scope == whole_campus and @next_stage(policy, :oversight(@department)) is none))
  }
}

pub fn Request.is_approved(self, policy: Policy) -> Bool {
  claim result == @has_every_approval(policy)

  @is_approved_by_funds(policy) and @next_scope(policy) is none
}

// ## The rule for the buyers' queue
// These call none of the code above.

pub spec fn Request.has_every_approval(self, policy: Policy) -> Bool {
  @has_approval_for_every_line(policy)
    and @has_approval_from(policy, :oversight(@department))
    and @has_approval_from(policy, :oversight("*"))
}

// Whether the request comes under this list, and every list that goes before it has finished.
pub spec fn Request.has_reached(self, policy: Policy, list: StageList) -> Bool {
  match list {
    :fund(name) => any line in @lines { line.fund == name }
    :oversight(scope) => @has_approval_for_every_line(policy)
      and (scope == @department
        or (scope == "*" and @has_approval_from(policy, :oversight(@department))))
  }
}

pub spec fn Request.has_approval_for_every_line(self, policy: Policy) -> Bool {
  every line in @lines { @has_approval_from(policy, :fund(line.fund)) }
}

pub spec fn Request.has_approval_from(self, policy: Policy, list: StageList) -> Bool {
  policy.listed_stages(list) is some(stages) and every stage in stages {
    if @needs(list, stage) { @has_approval_at(policy, list, stage) }
  }
}

// Whether it's this stage's turn: it's needed, it has no valid approval, and every needed stage
// before it has one.
pub spec fn Request.is_waiting_at(self, policy: Policy, list: StageList, stage: Stage) -> Bool {
  @needs(list, stage)
    and not @has_approval_at(policy, list, stage)
    and policy.listed_stages(list) is some(stages)
    and any at in 0..stages.size {
      stages[at] == stage and every earlier in stages[..at] {
        if @needs(list, earlier) { @has_approval_at(policy, list, earlier) }
      }
    }
}

spec fn Request.needs(self, list: StageList, stage: Stage) -> Bool {
  stage.threshold <= @total_for(list) or @was_rejected_at(list, stage.name)
}

pub spec fn Request.was_rejected_at(self, list: StageList, stage: Name) -> Bool {
  any rejection in @rejections { rejection.is_at(list, stage) }
}

// Whether this person gave the stage's last rejection, or it's nobody and the stage has given none.
pub spec fn Request.is_last_rejecter(self, who: Name?, list: StageList, stage: Name) -> Bool {
  name = who else return not @was_rejected_at(list, stage)
  any at in 0..@rejections.size {
    chain = @rejections[at].question.chain
    @rejections[at].is_at(list, stage)
      and name == chain[chain.size - 1]
      and every later in at + 1..@rejections.size { not @rejections[later].is_at(list, stage) }
  }
}

pub spec fn Rejection.is_at(self, list: StageList, stage: Name) -> Bool {
  @question.list == list and @question.stage == stage
}

pub spec fn Request.has_approval_at(self, policy: Policy, list: StageList, stage: Stage) -> Bool {
  any approval in @approvals {
    approval.question.list == list
      and approval.question.stage == stage.name
      and stage.signers.has(approval.question.chain[0])
      and @is_shown_by(approval.question)
      and every name in approval.question.chain { @may_be_signed_by(name, list, policy) }
  }
}

// Whether its stage is still listed, with its signer, and everyone in its chain may sign it.
pub spec fn Request.has_valid(self, approval: Approval, policy: Policy) -> Bool {
  Question { list, stage: name, chain, .. } = approval.question
  policy.listed_stages(list) is some(stages)
    and (any stage in stages { stage.name == name and stage.signers.has(chain[0]) })
    and @is_shown_by(approval.question)
    and every signer in chain { @may_be_signed_by(signer, list, policy) }
}

// Whether `validity` says of each approval whether it's valid.
pub spec fn Request.is_judged_by(self, validity: List<Bool>?, policy: Policy) -> Bool {
  validity is some(marks)
    and marks.size == @approvals.size
    and every at in 0..marks.size { marks[at] == @has_valid(@approvals[at], policy) }
}

// Whether the question has each line under its list, as it now stands and as many times.
pub spec fn Request.is_shown_by(self, question: Question) -> Bool {
  every line in @lines {
    if line.is_under(question.list) {
      question.lines.count(shown => shown == line) >= @lines.count(asked => asked == line)
    }
  }
}

// Whether this person is its requester, or submitted or amended it.
pub spec fn Request.belongs_to(self, name: Name) -> Bool {
  name == @requester or @first_requester == some(name) or @amenders.has(name)
}

// Whether it isn't this person's own, and they have a limit that covers the list's lines together.
pub spec fn Request.may_be_signed_by(self, name: Name, list: StageList, policy: Policy) -> Bool {
  not @belongs_to(name)
    and policy.people.row(name) is some(person)
    and @total_for(list) <= person.limit
}

pub spec fn Request.total_for(self, list: StageList) -> Usd {
  @lines.sum(line => if line.is_under(list) { line.amount } else { 0 })
}

// The harm that the rule is there to prevent, whatever stages and thresholds the office has set.
pub proof fn nothing_is_bought_unseen(request: Request, policy: Policy, line: Line) {
  require request.has_approval_for_every_line(policy), request.lines.has(line)

  claim any approval in request.approvals {
    approval.question.lines.has(line)
      and not request.belongs_to(approval.question.approver())
      and policy.people.row(approval.question.approver()) is some(approver)
      and line.amount <= approver.limit
  }
}

// The harm of a rejection that's got round, whatever the amounts. A rejection drops its stage's
// approval, so this one was given since.
pub proof fn nothing_rejected_is_bought(
  request: Request,
  policy: Policy,
  rejection: Rejection,
  line: Line,
) {
  require request.has_approval_for_every_line(policy), request.rejections.has(rejection)
  require request.lines.has(line), rejection.question.list == :fund(line.fund)
  require policy.funds.row(line.fund) is some(fund)
    and any stage in fund.stages { stage.name == rejection.question.stage }

  claim any approval in request.approvals {
    rejection.is_at(approval.question.list, approval.question.stage)
      and request.is_shown_by(approval.question)
  }
}

// The harm of a purchase that's split across funds, or taken past an overseer's rejection. Nothing
// here depends on which fund a line is on.
pub proof fn nothing_is_bought_without_oversight(
  request: Request,
  policy: Policy,
  scope: Scope,
  stage: Stage,
) {
  require request.has_every_approval(policy), scope == request.department or scope == "*"
  require policy.oversight.row(scope) is some(oversight) and oversight.stages.has(stage)
  require stage.threshold <= request.lines.sum(line => line.amount)
    or request.was_rejected_at(:oversight(scope), stage.name)

  claim any approval in request.approvals {
    question = approval.question
    question.list == :oversight(scope)
      and question.stage == stage.name
      and stage.signers.has(question.chain[0])
      and request.may_be_overseen_by(question.chain, policy)
      and every line in request.lines {
        question.lines.count_of(line) >= request.lines.count_of(line)
      }
  }

  prove every approval in request.approvals {
    if approval.question.list == :oversight(scope) {
      every line in request.lines {
        approval.question.lines.count_of(line) >= request.lines.count_of(line)
      }
    }
  }
}

// Whether it's none of these people's own, and each has a limit that covers the whole total.
pub spec fn Request.may_be_overseen_by(self, chain: Chain, policy: Policy) -> Bool {
  every name in chain {
    not @belongs_to(name)
      and policy.people.row(name) is some(person)
      and @lines.sum(line => line.amount) <= person.limit
  }
}

// ## Changes

pub fn Request.approve(edit self, take question: Question, policy: ProofOnly<Policy>, now: Moment) {
  // **Limits.** No approval is recorded unless everyone in its chain could have given it alone.
  proved require every name in question.chain { @may_be_signed_by(name, question.list, policy) }
  proved require @is_shown_by(question)

  // **Answers.** It's recorded, in place of any earlier one for its stage, and nothing else
  // changes.
  claim @approvals
    == (old self).approvals_apart_from(old question)
      + [Approval { question: old question, at: now }]
  claim @is_same_request(old self) and @lines == old @lines and @status == old @status

  // An earlier approval of this stage can be here if it stopped being valid.
  @approvals.retain(earlier => not earlier.question.is_same_stage(question))
  @approvals.push(Approval { question, at: now })
}

pub fn Request.reject(edit self, take question: Question, reason: Description) {
  claim @status == :rejected(Rejection { question: old question, reason })
  claim @approvals == (old self).approvals_apart_from(old question)
  claim @rejections
    == (old self).rejections_apart_from(old question)
      + [Rejection { question: old question, reason }]
  claim @is_same_request(old self) and @lines == old @lines

  // Otherwise an approval that had stopped being valid could come back and overrule this.
  @approvals.retain(earlier => not earlier.question.is_same_stage(question))
  @rejections.retain(earlier => not earlier.question.is_same_stage(question))
  rejection = Rejection { question, reason }
  @rejections.push(rejection)
  @status = :rejected(rejection)
}

fn Question.is_same_stage(self, other: Question) -> Bool {
  @list == other.list and @stage == other.stage
}

// The approvals of every other stage, in any list.
pub spec fn Request.approvals_apart_from(self, question: Question) -> [Approval] {
  @approvals.filter(approval => {
    approval.question.list != question.list or approval.question.stage != question.stage
  })
}

pub spec fn Request.rejections_apart_from(self, question: Question) -> [Rejection] {
  @rejections.filter(rejection => not rejection.is_at(question.list, question.stage))
}

// Whether the two agree on all that's fixed when a request is submitted.
pub spec fn Request.is_same_submission(self, other: Request) -> Bool {
  (@first_requester else @requester) == (other.first_requester else other.requester)
    and @department == other.department
    and @reference == other.reference
    and @submitted == other.submitted
}

// Whether they have the same requester too.
pub spec fn Request.is_same_request(self, other: Request) -> Bool {
  @is_same_submission(other) and @requester == other.requester
}

// Replaces all of the lines. An approval that's dropped here is gone, even if its lines come back.
pub fn Request.amend(edit self, take lines: Lines) {
  claim fails == (old @status is :taken(_) | :withdrawn)
  claim if succeeds { @lines == old lines }
  claim if succeeds {
    @status == if old lines == old @lines { old @status } else { :open }
  }

  claim @is_same_request(old self)
  claim every name: Name {
    @amenders.has(name)
      == ((old @amenders).has(name) or (name == @requester and @lines != old @lines))
  }

  // **Amendments.** An approval is kept exactly if it was given for all that its list now judges.
  claim every approval in old @approvals {
    @approvals.has(approval) == @is_shown_by(approval.question)
  }

  claim every approval in @approvals { (old @approvals).has(approval) }

  // So one that only removes or reorders lines undoes no approval, of a fund or of an overseer.
  claim if (every line in old lines { (old lines).count_of(line) <= (old @lines).count_of(line) }) {
    every approval in old @approvals { @approvals.has(approval) }
  }

  @check_not_closed()
  if lines == @lines { return }  // A retry mustn't undo a rejection that came in between.
  prove if (every line in lines { lines.count_of(line) <= @lines.count_of(line) }) {
    (every line in lines { @lines.has(line) }) and every approval in @approvals {
      is_covered(approval.question.list, lines, approval.question.lines)
    }
  }

  @approvals.retain(approval => is_covered(approval.question.list, lines, approval.question.lines))
  @amenders.push_unique(@requester)
  @lines = lines
  @status = :open
}

// The harm is being asked again for nothing. An approval that was valid is still valid after an
// amendment that adds nothing under its list, whatever it removes, reorders or does to other lines.
pub fn amending_elsewhere_keeps_approval(
  request: Request,
  lines: Lines,
  policy: Policy,
  list: StageList,
  stage: Stage,
) -> ProofOnly<Bool> fails nothing {
  proved require request.has_approval_at(policy, list, stage)
  proved require every line in lines {
    if line.is_under(list) { lines.count_of(line) <= request.lines.count_of(line) }
  }

  claim result

  var amended = copy request
  amended.amend(lines) catch _ { return proof_only(true) }
  proof fewer_lines_draw_less(list, lines, request.lines)

  // These two keep the search for the next step short.
  prove every approval in request.approvals { request.is_shown_by(approval.question) }
  prove every line in lines {
    if line.is_under(list) { request.lines.has(line) }
  }

  prove every approval in request.approvals {
    if approval.question.list == list { amended.is_shown_by(approval.question) }
  }

  proof_only(amended.has_approval_at(policy, list, stage))
}

proof fn fewer_lines_draw_less(list: StageList, fewer: [Line], more: [Line]) {
  require every line in fewer {
    if line.is_under(list) { fewer.count_of(line) <= more.count_of(line) }
  }

  claim fewer.sum(line => if line.is_under(list) { line.amount } else { 0 })
    <= more.sum(line => if line.is_under(list) { line.amount } else { 0 })
  decreases fewer.size

  if fewer.last() is some(last) {
    rest = fewer[..fewer.size - 1]
    if last.is_under(list) and more.find(last) is some(at) {
      fewer_lines_draw_less(list, rest, more.without(at))
    } else {
      fewer_lines_draw_less(list, rest, more)
    }
  }
}

pub fn Request.withdraw(edit self) {
  claim fails == (old @status is :taken(_) | :withdrawn)
  claim if succeeds { @status is :withdrawn }
  claim @is_same_request(old self) and @lines == old @lines and @approvals == old @approvals

  @check_not_closed()
  @status = :withdrawn
}

// Makes this person the requester. Nobody approves their own request, so an approval that rests on
// them goes.
pub fn Request.hand_over(edit self, name: Name) {
  claim @requester == name and @is_same_submission(old self)
  claim @lines == old @lines and @rejections == old @rejections and @status == old @status
  claim every approval in old @approvals {
    @approvals.has(approval) == not approval.question.chain.has(name)
  }

  @approvals.retain(approval => not approval.question.chain.has(name))
  @first_requester = @submitter()
  @requester = name
}

pub fn Request.check_not_closed(self) {
  if @status.is_closed() { fail Refusal.closed }
}

// Gives the request to a buyer, after which nothing about it changes.
pub fn Request.hand_to(edit self, buyer: Name, policy: Policy) {
  claim succeeds == (old @status is :open and (old self).has_every_approval(policy))
  claim if succeeds { @status == :taken(buyer) and @has_every_approval(policy) }
  claim if succeeds { @is_judged_by(@valid_when_taken, policy) }
  claim @is_same_request(old self) and @lines == old @lines and @approvals == old @approvals

  if @status is not :open or not @is_approved(policy) { fail Refusal.gone }
  @valid_when_taken = @validity(policy)
  @status = :taken(buyer)
}

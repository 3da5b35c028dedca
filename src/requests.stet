// One request, its approvals and its rejections. Other modules can't write its fields.
part requests/changes, requests/old_forms, requests/progress, requests/specs, proofs/requests

import server/store
import ./lines { Line, Lines, StageList, funds_of, is_covered, total_under }
import ./policy { Policy, Stage }
import ./refusal { Refusal }
import ./values { Description, Name, Scope, Usd, whole_campus }

// This is a generous size. Every approval stores its chain, so it bounds a request's row.
pub const max_chain_size = 20

// Whose authority an approval rests on. The first is one of the stage's signers, each later one
// stands in for the one before, and the last is the person who answers.
pub type Chain = List<Name> where 1 <= it.size <= max_chain_size

// One stage's decision on the lines that its list judges, with what the approver is shown.
pub data Question {
  list: StageList,
  stage: Name,
  chain: Chain,
  lines: List<Line>,
  rejected_by: Name? = none,  // who last rejected the request at this stage
}

pub fn Question.approver(self) -> Name { @chain[@chain.size - 1] }

pub data Approval { question: Question, at: Moment }

pub data Rejection { question: Question, reason: Description }

pub type Status = open | rejected(Rejection) | taken(buyer: Name) | withdrawn

// A rejected request isn't closed, since its requester can amend it.
pub fn Status.is_closed(self) -> Bool { self is :taken(_) | :withdrawn }

pub type Request {
  pub readonly requester: Name,
  pub readonly department: Name,
  pub readonly reference: Name,  // chosen by the submitter, so that a retry isn't a second purchase
  pub readonly submitted: Moment,
  pub readonly lines: Lines,
  pub readonly approvals: List<Approval> = [],
  pub readonly rejections: List<Rejection> = [],  // each stage's latest, oldest first
  pub readonly status: Status = :open,
  pub readonly first_requester: Name? = none,  // none until it's handed over
  pub readonly amenders: List<Name> = [],      // everyone who has changed the lines

  // Whether each approval counted when a buyer took the request. Earlier releases didn't save this.
  pub readonly valid_when_taken: List<Bool>? = none,
}
  // **Own requests.** The requester is nowhere in the chain of any approval, and nor is anyone who
  // submitted or amended it.
  claim every approval in @approvals { not approval.question.chain.has(@requester) }

  // allow(slow-guard): only the office's handovers give a request more than one amender
  claim every approval in @approvals {
    every name in approval.question.chain {
      @first_requester != some(name) and not @amenders.has(name)
    }
  }

  // **To the cent.** Whoever gave an approval was shown every line that its list now judges.
  claim every approval in @approvals {
    is_covered(approval.question.list, @lines, approval.question.lines)
  }

  // **Rejections.** The one that stops the request is among those that outlast an amendment.
  claim if @status is :rejected(rejection) { @rejections.has(rejection) }

pub fn Request.new(
  requester: Name,
  department: Name,
  reference: Name,
  take lines: Lines,
  now: Moment,
) -> Request {
  Request { requester, department, reference, submitted: now, lines }
}

pub fn Request.submitter(self) -> Name { @first_requester else @requester }

// Those who wrote a request never sign it, or a handover would let them approve their own lines.
pub fn Request.is_own(self, name: Name) -> Bool {
  name == @requester or name == @submitter() or @amenders.has(name)
}

// Whether this person is the requester, or it was approved or rejected by them or in their name.
pub fn Request.involves(self, name: Name) -> Bool {
  name == @requester
    or @approvals.any(approval => approval.question.chain.has(name))
    or @rejections.any(rejection => rejection.question.chain.has(name))
}

pub fn Request.question(self, list: StageList, stage: Name, chain: Chain) -> Question {
  claim @is_shown_by(result) and @is_last_rejecter(result.rejected_by, list, stage)
  claim every line in result.lines { line.is_under(list) and @lines.has(line) }
  claim if list is :oversight(_) { result.lines == @lines }

  lines = @lines.filter(line => list.judges(line))
  Question { list, stage, chain, lines, rejected_by: @rejected_by(list, stage) }
}

// Returns who last rejected the request at this stage.
fn Request.rejected_by(self, list: StageList, stage: Name) -> Name? {
  claim @is_last_rejecter(result, list, stage)

  rejection = try @rejections.last_where(
    given => given.question.list == list and given.question.stage == stage
  )
  rejection.question.approver()
}

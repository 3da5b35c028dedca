// Every way in which a request can change.
part of requests

pub fn Request.approve(edit self, take question: Question, policy: ProofOnly<Policy>, now: Moment) {
  // **Limits.** No approval is recorded unless everyone in its chain could have given it alone.
  proved require every name in question.chain { @may_be_signed_by(name, question.list, policy) }
  proved require @is_shown_by(question)

  // **Answers.** It's recorded, in place of any earlier one for its stage, and nothing else
  // changes.
  claim @approvals
    == (old self).approvals_apart_from(old question)
      + [Approval { question: old question, at: now }]
  claim @is_same_submission_and_requester(old self)
    and @lines == old @lines
    and @status == old @status

  // An earlier approval of this stage can be here if it stopped being valid.
  @approvals.retain(earlier => not earlier.question.is_same_stage(question))
  @approvals.push(Approval { question, at: now })
}

pub fn Request.reject(edit self, take question: Question, reason: Description) {
  claim @status == :rejected(Rejection { question: old question, reason })
  claim @approvals == (old self).approvals_apart_from(old question)
  claim @rejections
    == (old self).rejections_apart_from(old question)
      + [Rejection { question: old question, reason }]
  claim @is_same_submission_and_requester(old self) and @lines == old @lines

  // Otherwise an approval that had stopped being valid could come back and overrule this.
  @approvals.retain(earlier => not earlier.question.is_same_stage(question))
  @rejections.retain(earlier => not earlier.question.is_same_stage(question))
  rejection = Rejection { question, reason }
  @rejections.push(rejection)
  @status = :rejected(rejection)
}

fn Question.is_same_stage(self, other: Question) -> Bool {
  @list == other.list and @stage == other.stage
}

// Replaces all of the lines. An approval that's dropped here is gone, even if its lines come back.
pub fn Request.amend(edit self, take lines: Lines) {
  claim fails == (old @status is :taken(_) | :withdrawn)
  claim if succeeds { @lines == old lines }
  claim if succeeds {
    @status == if old lines == old @lines { old @status } else { :open }
  }

  claim @is_same_submission_and_requester(old self)
  claim every name: Name {
    @amenders.has(name)
      == ((old @amenders).has(name) or (name == @requester and @lines != old @lines))
  }

  // **Amendments.** An approval is kept exactly if it was given for all that its list now judges.
  claim every approval in old @approvals {
    @approvals.has(approval) == @is_shown_by(approval.question)
  }

  claim every approval in @approvals { (old @approvals).has(approval) }

  // So one that only removes or reorders lines undoes no approval, of a fund or of an overseer.
  claim if (every line in old lines { (old lines).count_of(line) <= (old @lines).count_of(line) }) {
    every approval in old @approvals { @approvals.has(approval) }
  }

  @check_not_closed()
  if lines == @lines { return }  // A retry mustn't undo a rejection that came in between.
  prove if (every line in lines { lines.count_of(line) <= @lines.count_of(line) }) {
    (every line in lines { @lines.has(line) }) and every approval in @approvals {
      is_covered(approval.question.list, lines, approval.question.lines)
    }
  }

  @approvals.retain(approval => is_covered(approval.question.list, lines, approval.question.lines))
  @amenders.push_unique(@requester)
  @lines = lines
  @status = :open
}

pub fn Request.withdraw(edit self) {
  claim fails == (old @status is :taken(_) | :withdrawn)
  claim if succeeds { @status is :withdrawn }
  claim @is_same_submission_and_requester(old self)
    and @lines == old @lines
    and @approvals == old @approvals

  @check_not_closed()
  @status = :withdrawn
}

// Makes this person the requester. Nobody approves their own request, so an approval that rests on
// them goes.
pub fn Request.hand_over(edit self, name: Name) {
  claim @requester == name and @is_same_submission(old self)
  claim @lines == old @lines and @rejections == old @rejections and @status == old @status
  claim every approval in old @approvals {
    @approvals.has(approval) == not approval.question.chain.has(name)
  }

  @approvals.retain(approval => not approval.question.chain.has(name))
  @first_requester = @submitter()
  @requester = name
}

pub fn Request.check_not_closed(self) {
  if @status.is_closed() { fail Refusal.closed }
}

// Gives the request to a buyer, after which nothing about it changes.
pub fn Request.take(edit self, buyer: Name, policy: Policy) {
  claim succeeds == (old @status is :open and (old self).is_approved_spec(policy))
  claim if succeeds { @status == :taken(buyer) and @is_approved_spec(policy) }
  claim if succeeds { @is_judged_by(@valid_when_taken, policy) }
  claim @is_same_submission_and_requester(old self)
    and @lines == old @lines
    and @approvals == old @approvals

  if @status is not :open or not @is_approved(policy) { fail Refusal.gone }
  @valid_when_taken = @validity(policy)
  @status = :taken(buyer)
}

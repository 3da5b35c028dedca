// The terms in which claims about a request are stated. They call none of the code that they check,
// however alike they look, or one slip would change both. A name that ends in `_spec` is the spec
// of the function that has the rest of that name.
part of requests

// ## The rule for the buyers' queue

pub spec fn Request.is_approved_spec(self, policy: Policy) -> Bool {
  @is_approved_by_funds_spec(policy)
    and @has_approval_from(policy, :oversight(@department))
    and @has_approval_from(policy, :oversight("*"))
}

// Whether the request comes under this list, and every list that goes before it has finished.
pub spec fn Request.has_reached_spec(self, policy: Policy, list: StageList) -> Bool {
  match list {
    :fund(name) => any line in @lines { line.fund == name }
    :oversight(scope) => @is_approved_by_funds_spec(policy)
      and (scope == @department
        or (scope == "*" and @has_approval_from(policy, :oversight(@department))))
  }
}

pub spec fn Request.is_approved_by_funds_spec(self, policy: Policy) -> Bool {
  every line in @lines { @has_approval_from(policy, :fund(line.fund)) }
}

pub spec fn Request.has_approval_from(self, policy: Policy, list: StageList) -> Bool {
  policy.listed_stages(list) is some(stages) and every stage in stages {
    if @needs(list, stage) { @has_approval_at_spec(policy, list, stage) }
  }
}

// Whether it's this stage's turn: it's needed, it has no valid approval, and every needed stage
// before it has one.
pub spec fn Request.is_waiting_at(self, policy: Policy, list: StageList, stage: Stage) -> Bool {
  @needs(list, stage)
    and not @has_approval_at_spec(policy, list, stage)
    and policy.listed_stages(list) is some(stages)
    and any at in 0..stages.size {
      stages[at] == stage and every earlier in stages[..at] {
        if @needs(list, earlier) { @has_approval_at_spec(policy, list, earlier) }
      }
    }
}

spec fn Request.needs(self, list: StageList, stage: Stage) -> Bool {
  stage.threshold <= @total_for(list) or @was_rejected_at(list, stage.name)
}

pub spec fn Request.was_rejected_at(self, list: StageList, stage: Name) -> Bool {
  any rejection in @rejections { rejection.is_at(list, stage) }
}

// Whether this person gave the stage's last rejection, or it's nobody and the stage has given none.
pub spec fn Request.is_last_rejecter(self, who: Name?, list: StageList, stage: Name) -> Bool {
  name = who else return not @was_rejected_at(list, stage)
  any at in 0..@rejections.size {
    chain = @rejections[at].question.chain
    @rejections[at].is_at(list, stage)
      and name == chain[chain.size - 1]
      and every later in at + 1..@rejections.size { not @rejections[later].is_at(list, stage) }
  }
}

pub spec fn Rejection.is_at(self, list: StageList, stage: Name) -> Bool {
  @question.list == list and @question.stage == stage
}

pub spec fn Request.has_approval_at_spec(
  self,
  policy: Policy,
  list: StageList,
  stage: Stage,
) -> Bool {
  any approval in @approvals {
    approval.question.list == list
      and approval.question.stage == stage.name
      and stage.signers.has(approval.question.chain[0])
      and @is_shown_by(approval.question)
      and every name in approval.question.chain { @may_be_signed_by(name, list, policy) }
  }
}

// Whether its stage is still listed, with its signer, and everyone in its chain may sign it.
pub spec fn Request.is_valid_spec(self, policy: Policy, approval: Approval) -> Bool {
  Question { list, stage: name, chain, .. } = approval.question
  policy.listed_stages(list) is some(stages)
    and (any stage in stages { stage.name == name and stage.signers.has(chain[0]) })
    and @is_shown_by(approval.question)
    and every signer in chain { @may_be_signed_by(signer, list, policy) }
}

// Whether `validity` says of each approval whether it's valid.
pub spec fn Request.is_judged_by(self, validity: List<Bool>?, policy: Policy) -> Bool {
  validity is some(marks)
    and marks.size == @approvals.size
    and every at in 0..marks.size { marks[at] == @is_valid_spec(policy, @approvals[at]) }
}

// Whether the question has each line under its list, as it now stands and as many times.
pub spec fn Request.is_shown_by(self, question: Question) -> Bool {
  every line in @lines {
    if line.is_under(question.list) {
      question.lines.count(shown => shown == line) >= @lines.count(asked => asked == line)
    }
  }
}

// Whether this person is its requester, or submitted or amended it.
pub spec fn Request.is_own_spec(self, name: Name) -> Bool {
  name == @requester or @first_requester == some(name) or @amenders.has(name)
}

// Whether it isn't this person's own, and they have a limit that covers the list's lines together.
pub spec fn Request.may_be_signed_by(self, name: Name, list: StageList, policy: Policy) -> Bool {
  not @is_own_spec(name)
    and policy.people.row(name) is some(person)
    and @total_for(list) <= person.limit
}

pub spec fn Request.total_for(self, list: StageList) -> Usd {
  @lines.sum(line => if line.is_under(list) { line.amount } else { 0 })
}

// Whether it's none of these people's own, and each has a limit that covers the whole total.
pub spec fn Request.may_be_overseen_by(self, chain: Chain, policy: Policy) -> Bool {
  every name in chain {
    not @is_own_spec(name)
      and policy.people.row(name) is some(person)
      and @lines.sum(line => line.amount) <= person.limit
  }
}

// ## What a change leaves alone

// The approvals of every other stage, in any list.
pub spec fn Request.approvals_apart_from(self, question: Question) -> [Approval] {
  @approvals.filter(approval => {
    approval.question.list != question.list or approval.question.stage != question.stage
  })
}

pub spec fn Request.rejections_apart_from(self, question: Question) -> [Rejection] {
  @rejections.filter(rejection => not rejection.is_at(question.list, question.stage))
}

// Whether the two agree on all that's fixed when a request is submitted.
pub spec fn Request.is_same_submission(self, other: Request) -> Bool {
  (@first_requester else @requester) == (other.first_requester else other.requester)
    and @department == other.department
    and @reference == other.reference
    and @submitted == other.submitted
}

pub spec fn Request.is_same_submission_and_requester(self, other: Request) -> Bool {
  @is_same_submission(other) and @requester == other.requester
}

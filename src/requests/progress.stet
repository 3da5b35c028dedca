// Works out what's been approved, and which stage is next.
part of requests

// Returns the first stage that the request needs in this list and that hasn't approved it. One
// that has ever rejected the request is needed whatever its threshold.
pub fn Request.next_stage(self, policy: Policy, list: StageList) -> Stage? {
  claim (result is none) == @has_approval_from(policy, list)
  claim if result is some(stage) { @is_waiting_at(policy, list, stage) }

  amount = total_under(list, @lines)
  policy.stages_of(list).first_where(stage => {
    (stage.threshold <= amount or @rejected_by(list, stage.name) is not none)
      and not @has_approval_at(policy, list, stage)
  })
}

// An approval is judged by the policy as it is now, and not as it was when it was given.
fn Request.has_approval_at(self, policy: Policy, list: StageList, stage: Stage) -> Bool {
  claim result == @has_approval_at_spec(policy, list, stage)

  amount = total_under(list, @lines)
  @approvals.any(approval => {
    approval.question.list == list and approval.question.counts_at(stage, amount, policy)
  })
}

fn Question.counts_at(self, stage: Stage, amount: Usd, policy: Policy) -> Bool {
  @stage == stage.name
    and stage.signers.has(@chain[0])
    and @chain.all(name => amount <= policy.limit_of(name))
}

// Whether one of this request's approvals still counts.
fn Request.is_valid(self, policy: Policy, approval: Approval) -> Bool {
  claim if @approvals.has(approval) { result == @is_valid_spec(policy, approval) }

  question = approval.question
  amount = total_under(question.list, @lines)
  policy.stages_of(question.list).any(stage => question.counts_at(stage, amount, policy))
}

// Returns whether each approval counts, or none if that wasn't recorded. A closed request is a
// record of what happened, so today's policy says nothing about it.
pub fn Request.validity(self, policy: Policy) -> List<Bool>? {
  claim if @status is :taken(_) { result == @valid_when_taken }
  claim if @status is :open | :rejected(_) { @is_judged_by(result, policy) }

  match @status {
    :open | :rejected(_) => @approvals.map(approval => @is_valid(policy, approval))
    :taken(_) => @valid_when_taken
    :withdrawn => none
  }
}

pub fn Request.is_approved_by_funds(self, policy: Policy) -> Bool {
  claim result == @is_approved_by_funds_spec(policy)

  funds_of(@lines).all(fund => @next_stage(policy, :fund(fund)) is none)
}

// Returns whose oversight the request needs next, once its funds have finished.
pub fn Request.next_scope(self, policy: Policy) -> Scope? {
  scopes: List<Scope> = [@department, whole_campus]
  scopes.first_where(scope => @next_stage(policy, :oversight(scope)) is not none)
}

// Whether it's this list's turn, or has been.
pub fn Request.has_reached(self, policy: Policy, list: StageList) -> Bool {
  claim result == @has_reached_spec(policy, list)

  match list {
    :fund(name) => @lines.any(line => line.fund == name)
    :oversight(scope) => @is_approved_by_funds(policy)
      and (scope == @department
        or (scope == whole_campus and @next_stage(policy, :oversight(@department)) is none))
  }
}

pub fn Request.is_approved(self, policy: Policy) -> Bool {
  claim result == @is_approved_spec(policy)

  @is_approved_by_funds(policy) and @next_scope(policy) is none
}

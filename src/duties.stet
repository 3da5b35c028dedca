// Works out what a request is waiting for, and from whom. A name that ends in `_spec` is the spec
// of the function that has the rest of that name, and the two must stay apart.
import server/store
import ./lines { Lines, StageList, funds_of, total_under }
import ./policy { Policy, Stage }
import ./requests { Question, Rejection, Request }
import ./routing
import ./values { Description, Name, Scope, Usd }

// Nobody who's here can sign for `total` at this stage, which the office has to mend.
pub data Stall { list: StageList, stage: Name, total: Usd }

pub Stall is store.Row {
  version = 2

  fn upgrade(take old: StallV1) -> Stall {
    Stall { list: :fund(old.fund), stage: old.stage, total: old.total }
  }
}

// Earlier releases saved this, when only funds had stages.
data StallV1 { fund: Name, stage: Name, total: Usd }

pub StallV1 is store.Row

pub type Duty =
  | sign(Question)
  | stall(Stall)
  | revise(requester: Name, rejection: Rejection)
  | buy(Lines)
  | old_stall(fund: Name, stage: Name)  // The first release saved this. No new ticket has it.

// The two kinds of stall keep the names that they've always been saved under.
pub Duty is store.Row {
  stall as "unstall"
  old_stall as "stalled"
}

pub type Answer = approve | reject(reason: Description) | take

pub type Inbox = person(Name) | buyers | office

pub fn Duty.inbox(self) -> Inbox {
  match self {
    :sign(question) => :person(question.approver())
    :stall(_) | :old_stall(_, _) => :office
    :revise(requester, _) => :person(requester)
    :buy(_) => :buyers
  }
}

// Returns whose stage it's about, if it's about one.
pub fn Duty.list(self) -> StageList? {
  match self {
    :sign(Question { list, .. }) | :stall(Stall { list, .. }) => list
    :old_stall(fund, _) => StageList.fund(fund)
    :revise(_, _) | :buy(_) => none
  }
}

pub fn duties_for(request: Request, policy: Policy, now: Moment) -> List<Duty> {
  // **The buyers' queue** gets a request exactly when it's open and has every approval it needs.
  claim result.has(:buy(request.lines))
    == (request.status is :open and request.is_approved_spec(policy))
  claim every duty in result {
    if duty is :buy(lines) { lines == request.lines }
  }

  // **Approvers** are asked only what they may sign, and only when it's their stage's turn. One
  // who's away is asked only if nobody who's here could sign.
  claim every duty in result {
    if duty is :sign(question) { is_current_question(question, request, policy, now) }
  }

  claim every duty in result {
    if duty is :sign(question) { has_authority_spec(question, request, policy, now) }
  }

  // **Overseers** are shown just the request's lines, and never their own or too large a total.
  claim every duty in result {
    if duty is :sign(question) and question.list is :oversight(_) {
      question.lines == request.lines and request.may_be_overseen_by(question.chain, policy)
    }
  }

  // **The office** hears only of a stage whose turn it is, and that nobody who's here could sign.
  claim every duty in result {
    if duty is :stall(stall) { is_stalled(stall, request, policy, now) }
  }

  claim every duty in result { duty is not :old_stall(_, _) }

  // Neither hears of a list that the request doesn't come under, or hasn't yet reached.
  claim every duty in result {
    match duty {
      :sign(Question { list, .. }) | :stall(Stall { list, .. }) =>
        request.has_reached_spec(policy, list)
      else => true
    }
  }

  // **No list is left waiting** without someone who's here being asked, or the office being told.
  claim every line in request.lines {
    if request.status is :open and not request.has_approval_from(policy, :fund(line.fund)) {
      any duty in result {
        is_about(duty, :fund(line.fund)) and can_be_done(duty, request, policy, now)
      }
    }
  }

  claim every scope: Scope {
    if request.status is :open
        and request.has_reached_spec(policy, :oversight(scope))
        and not request.has_approval_from(policy, :oversight(scope)) {
      any duty in result {
        is_about(duty, :oversight(scope)) and can_be_done(duty, request, policy, now)
      }
    }
  }

  // **A rejection** goes to the requester, and nobody else is asked.
  claim if request.status is :rejected(rejection) {
    result == [:revise(request.requester, rejection)]
  }

  claim every duty in result { (duty is :revise(_, _)) == (request.status is :rejected(_)) }

  // **Nothing is lost.** Somebody has something to do until the request is closed.
  claim result.is_empty() == (request.status is :taken(_) | :withdrawn)

  match request.status {
    :open if request.is_approved_by_funds(policy) => match request.next_scope(policy) {
      some(scope) => duties_for_list(request, policy, :oversight(scope), now)
      none => [:buy(request.lines)]
    }

    // Each fund goes through its own stages, without waiting for the others.
    :open =>
      funds_of(request.lines).flat_map(fund => duties_for_list(request, policy, :fund(fund), now))
    :rejected(rejection) => [:revise(request.requester, rejection)]
    :taken(_) | :withdrawn => []
  }
}

fn duties_for_list(request: Request, policy: Policy, list: StageList, now: Moment) -> List<Duty> {
  claim result.is_empty() == request.has_approval_from(policy, list)
  claim every duty in result {
    if duty is :stall(stall) { is_stalled(stall, request, policy, now) }
  }

  claim every duty in result { is_about(duty, list) }
  claim result.is_empty() or any duty in result { can_be_done(duty, request, policy, now) }
  claim every duty in result {
    if duty is :sign(question) { is_current_question(question, request, policy, now) }
  }

  claim every duty in result {
    if duty is :sign(question) and list is :oversight(_) {
      question.lines == request.lines and request.may_be_overseen_by(question.chain, policy)
    }
  }

  stage = request.next_stage(policy, list) else return []
  stall = Stall { list, stage: stage.name, total: total_under(list, request.lines) }
  match routing.route(request, policy, list, stage, now) {
    :present(chain) => [:sign(request.question(list, stage.name, chain))]
    :absent(chain) => [:sign(request.question(list, stage.name, chain)), :stall(stall)]
    :nobody => [:stall(stall)]
  }
}

// Whether a duty that was worked out earlier, for the same request, may get a new ticket now. It
// does no harm to tell the office of a stall that's just been mended.
pub fn may_issue(duty: Duty, request: Request, policy: Policy, now: Moment) -> Bool {
  claim result == may_issue_spec(duty, request, policy, now)

  match duty {
    :sign(question) => has_authority(question, request, policy, now)
    :buy(_) => request.is_approved(policy)
    :stall(_) | :old_stall(_, _) | :revise(_, _) => true
  }
}

pub spec fn may_issue_spec(duty: Duty, request: Request, policy: Policy, now: Moment) -> Bool {
  (if duty is :sign(question) { has_authority_spec(question, request, policy, now) })
    and if duty is :buy(_) { request.is_approved_spec(policy) }
}

// Whether a new ticket may put this question now. Its chain needn't be the first choice, so this
// takes no search.
pub fn has_authority(question: Question, request: Request, policy: Policy, now: Moment) -> Bool {
  claim result == has_authority_spec(question, request, policy, now)

  Question { list, chain, .. } = question
  request.status is :open
    and request.has_reached(policy, list)
    and request.next_stage(policy, list) is some(stage)
    and stage.name == question.stage
    and stage.signers.has(chain[0])
    and routing.may_follow(chain, request, policy, list, now)
}

// **The right to sign.** It's the stage's turn, and the chain starts with one of its signers. Each
// later person stands in for the one before, who's away. It's nobody's own request, and every limit
// covers the amount.
pub spec fn has_authority_spec(
  question: Question,
  request: Request,
  policy: Policy,
  now: Moment,
) -> Bool {
  request.status is :open
    and request.has_reached_spec(policy, question.list)
    and stage_in_turn(request, policy, question.list, question.stage) is some(stage)
    and stage.signers.has(question.chain[0])
    and routing.is_lawful(question.chain, request, policy, question.list, now)
}

// Whether the question may be answered as it stands. It shows the current lines and the last
// rejecter, its chain is lawful for the stage in turn, and it waits with someone who's away only if
// nobody who's here could sign.
pub spec fn is_current_question(
  question: Question,
  request: Request,
  policy: Policy,
  now: Moment,
) -> Bool {
  opaque
  request.is_shown_by(question)
    and request.is_last_rejecter(question.rejected_by, question.list, question.stage)
    and routing.is_lawful(question.chain, request, policy, question.list, now)
    and stage_in_turn(request, policy, question.list, question.stage) is some(stage)
    and stage.signers.has(question.chain[0])
    and (routing.can_answer(question.chain, request, policy, question.list, now)
      or routing.is_stalled_at(stage, request, policy, question.list, now))
}

spec fn is_about(duty: Duty, list: StageList) -> Bool {
  (duty is :sign(question) and question.list == list)
    or (duty is :stall(stall) and stall.list == list)
}

spec fn can_be_done(duty: Duty, request: Request, policy: Policy, now: Moment) -> Bool {
  if duty is :sign(question) {
    routing.can_answer(question.chain, request, policy, question.list, now)
  }
}

spec fn is_stalled(stall: Stall, request: Request, policy: Policy, now: Moment) -> Bool {
  stall.total == request.total_for(stall.list)
    and stage_in_turn(request, policy, stall.list, stall.stage) is some(stage)
    and routing.is_stalled_at(stage, request, policy, stall.list, now)
}

// Returns the list's stage of this name, if the request is waiting there.
spec fn stage_in_turn(request: Request, policy: Policy, list: StageList, name: Name) -> Stage? {
  opaque
  stage = try (try policy.listed_stages(list)).first_where(listed => listed.name == name)
  if request.is_waiting_at(policy, list, stage) { stage } else { none }
}

// Works out what a request is waiting for, and from whom.
import ./lines { Lines, drawn_on, funds_of }
import ./policy { Policy }
import ./requests { Question, Rejection, Request }
import ./routing
import ./values { Description, Name, Usd }

// Nobody who's here can sign for `total` at this stage, which the office has to mend.
pub data Stall { fund: Name, stage: Name, total: Usd }

pub type Duty =
  | sign(Question)
  | unstall(Stall)
  | revise(requester: Name, rejection: Rejection)
  | buy(Lines)
  | stalled(fund: Name, stage: Name)  // Earlier releases saved this, and no new ticket has it.

pub type Answer = approve | reject(reason: Description) | order

pub type Inbox = person(Name) | buyers | office

pub fn Duty.inbox(self) -> Inbox {
  match self {
    :sign(question) => :person(question.approver())
    :unstall(_) | :stalled(_, _) => :office
    :revise(requester, _) => :person(requester)
    :buy(_) => :buyers
  }
}

pub fn duties_for(request: Request, policy: Policy, now: Moment) -> List<Duty> {
  // **The buyers' queue** gets a request exactly when it's open and every line has valid approval.
  claim result.has(:buy(request.lines))
    == (request.status is :open and request.has_approval_for_every_line(policy))
  claim every duty in result {
    if duty is :buy(lines) { lines == request.lines }
  }

  // **Approvers** are asked only what they may sign.
  claim every duty in result {
    if duty is :sign(question) { may_be_asked(question, request, policy, now) }
  }

  // **Nothing is lost.** Somebody has something to do until the request is closed.
  claim result.is_empty() == (request.status is :taken(_) | :withdrawn)

  match request.status {
    :open => {
      if request.is_approved(policy) { return [:buy(request.lines)] }
      funds_of(request.lines).flat_map(fund => duties_for_fund(request, policy, fund, now))
    }
    :rejected(rejection) => [:revise(request.requester, rejection)]
    :taken(_) | :withdrawn => []
  }
}

// Each fund goes through its own stages, without waiting for the others.
fn duties_for_fund(request: Request, policy: Policy, fund: Name, now: Moment) -> List<Duty> {
  claim result.is_empty() == request.has_approval_for_fund(policy, fund)
  claim every duty in result { duty is :sign(_) | :unstall(_) }
  claim every duty in result {
    if duty is :sign(question) { may_be_asked(question, request, policy, now) }
  }

  stage = request.next_stage(policy, fund) else return []
  stall = Stall { fund, stage: stage.name, total: drawn_on(fund, request.lines) }
  match routing.route(request, policy, fund, stage, now) {
    :present(chain) => [:sign(request.question(fund, stage.name, chain))]
    :absent(chain) => [:sign(request.question(fund, stage.name, chain)), :unstall(stall)]
    :nobody => [:unstall(stall)]
  }
}

spec fn may_be_asked(question: Question, request: Request, policy: Policy, now: Moment) -> Bool {
  request.is_shown_by(question)
    and routing.is_lawful(question.chain, request, policy, question.fund, now)
}

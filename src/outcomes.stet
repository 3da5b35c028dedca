// What a command has to do. A server that refused or ignored everything would keep the rules in
// authority.stet, so `commands.run` is proved to keep these too.
import ./authority { Act }
import ./duties { Answer }
import ./inboxes { Ticket }
import ./policy { Person }
import ./requests { Approval, Rejection }
import ./state { State }
import ./values { RequestId }

// Whether it amends, withdraws or hands over a request that isn't closed, and comes from someone
// who may.
pub spec fn is_proper(act: Act) -> Bool {
  match act.command {
    :amend(id, lines) => act.before.purchases.requests.row(id) is some(request)
      and request.status is :open | :rejected(_)
      and act.caller == :person(request.requester)
      and every line in lines { act.before.policy.funds.row(line.fund) is not none }
    :withdraw(id) => act.before.purchases.requests.row(id) is some(request)
      and request.status is :open | :rejected(_)
      and (act.caller is :office or act.caller == :person(request.requester))
    :office(:hand_over(id, name)) => act.before.purchases.requests.row(id) is some(request)
      and request.status is :open | :rejected(_)
      and act.caller is :office
      and act.before.policy.people.row(name) is not none
    else => false
  }
}

// Whether the ticket is the caller's, and asks for this kind of answer.
pub spec fn may_answer(act: Act, ticket: Ticket, answer: Answer) -> Bool {
  act.caller.is_addressed_by(ticket, act.before.policy)
    and (answer, ticket.duty) is (:approve | :reject(_), :sign(_)) | (:take, :buy(_))
}

// Whether the stored data now shows what the command asked for.
pub spec fn is_done(act: Act, after: State) -> Bool {
  requests = after.purchases.requests
  match act.command {
    :submit(reference, lines) => any id: RequestId {
      requests.row(id) is some(request)
        and act.caller == :person(request.requester)
        and act.caller == :person(request.first_requester else request.requester)
        and request.reference == reference
        and request.lines == lines
        and request.status is :open | :rejected(_)
    }
    :amend(id, lines) => requests.row(id) is some(request) and request.lines == lines
    :withdraw(id) => requests.row(id) is some(request) and request.status is :withdrawn
    :answer(number, answer) => act.before.purchases.inboxes.tickets.row(number) is some(ticket)
      and requests.row(ticket.request) is some(request)
      and match (answer, ticket.duty) {
        (:approve, :sign(question)) => request.approvals.has(Approval { question, at: act.now })
        (:reject(reason), :sign(question)) => request.status
            == :rejected(Rejection { question, reason })
          and every approval in request.approvals {
            approval.question.list != question.list or approval.question.stage != question.stage
          }
        (:take, :buy(_)) => request.status is :taken(buyer) and act.caller == :person(buyer)
        else => false
      }
    :set_absences(name, absences) => act.before.policy.people.row(name) is some(person)
      and after.policy.people.row(name) == some(Person { ..person, absences })
    :office(:set_stand_ins(name, stand_ins)) => act.before.policy.people.row(name) is some(person)
      and after.policy.people.row(name) == some(Person { ..person, stand_ins })
    :office(:set_person(name, department, limit, is_buyer)) => after.policy.people.row(name)
        is some(person)
      and (person.department, person.limit, person.is_buyer) == (department, limit, is_buyer)
    :office(:set_fund(name, fund)) => after.policy.funds.row(name) == some(fund)
    :office(:set_oversight(scope, oversight)) =>
      after.policy.oversight.row(scope) == some(oversight)
    :office(:hand_over(id, name)) => requests.row(id) is some(request) and request.requester == name
    :office(:issue_token(_)) => true
  }
}

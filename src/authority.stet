// Who may change what. Each rule starts from a difference in the stored data, and names the only
// command and caller that could have made it. `commands.run` is proved to keep them all.
import ./access { Caller }
import ./duties { is_current_question }
import ./inboxes { Ticket }
import ./policy { Person }
import ./protocol { Command }
import ./requests { Question, Request }
import ./state { State }
import ./values { Name, RequestId, Scope, TicketId }

// A command, with who gave it and what was stored at the time.
pub spec data Act { before: State, caller: Caller, command: Command, now: Moment }

// A request is made only by a SUBMIT from its requester, in their department, with the lines that
// they sent and no answers, and never twice under one of their references, whoever has the first.
// It's never removed, and keeps its submitter, department and reference.
pub spec fn Act.keeps_submission(self, after: State, id: RequestId) -> Bool {
  match (@before.purchases.requests.row(id), after.purchases.requests.row(id)) {
    (none, some(made)) => @caller == :person(made.requester)
      and @command == :submit(made.reference, made.lines)
      and @before.policy.people.row(made.requester)?.department == some(made.department)
      and made.first_requester is none
      and made.amenders.is_empty()
      and made.approvals.is_empty()
      and made.rejections.is_empty()
      and made.status is :open
      and every other: RequestId {
        if @before.purchases.requests.row(other) is some(request) {
          (request.first_requester else request.requester) != made.requester
            or request.reference != made.reference
        }
      }
    (some(earlier), later) => later is some(request) and request.is_same_submission(earlier)
    (none, none) => true
  }
}

// Only the office's HANDOVER changes the requester, and only to the person that it names.
pub spec fn Act.may_change_requester(self, after: State, id: RequestId) -> Bool {
  (earlier, later) = @versions(after, id) else return true
  later.requester == earlier.requester or @is_handover(id, later)
}

// The amenders are exactly those who have changed the lines.
pub spec fn Act.remembers_amenders(self, after: State, id: RequestId) -> Bool {
  (earlier, later) = @versions(after, id) else return true
  every name: Name {
    later.amenders.has(name)
      == (earlier.amenders.has(name) or (@caller == :person(name) and later.lines != earlier.lines))
  }
}

// Only the requester changes the lines, and only to the ones that they sent.
pub spec fn Act.may_change_lines(self, after: State, id: RequestId) -> Bool {
  (earlier, later) = @versions(after, id) else return true
  later.lines == earlier.lines or @is_amendment(id, earlier, later)
}

// An approval is added only by an APPROVE from the last person in its chain.
pub spec fn Act.may_add_approvals(self, after: State, id: RequestId) -> Bool {
  (earlier, later) = @versions(after, id) else return true
  every approval in later.approvals {
    earlier.approvals.has(approval)
      or (@command is :answer(number, :approve)
        and @answers(number, id, earlier, approval.question))
  }
}

// An approval goes only when its stage is answered again, an amendment goes beyond its lines, or
// the request is handed to someone in its chain.
pub spec fn Act.may_drop_approvals(self, after: State, id: RequestId) -> Bool {
  (earlier, later) = @versions(after, id) else return true
  every approval in earlier.approvals {
    later.approvals.has(approval)
      or (@is_amendment(id, earlier, later) and not later.is_shown_by(approval.question))
      or (@is_handover(id, later) and approval.question.chain.has(later.requester))
      or (@command is :answer(number, _)
        and @before.purchases.inboxes.tickets.row(number)
          is some(Ticket { duty: :sign(question), .. })
        and @answers(number, id, earlier, question)
        and question.list == approval.question.list
        and question.stage == approval.question.stage)
  }
}

// Only a REJECT changes the rejections. It takes the place of its own stage's, and goes last.
pub spec fn Act.may_change_rejections(self, after: State, id: RequestId) -> Bool {
  (earlier, later) = @versions(after, id) else return true
  later.rejections == earlier.rejections
    or (later.status is :rejected(rejection)
      and @command is :answer(number, :reject(_))
      and @answers(number, id, earlier, rejection.question)
      and later.rejections == earlier.rejections_apart_from(rejection.question) + [rejection])
}

pub spec fn Act.may_change_status(self, after: State, id: RequestId) -> Bool {
  (earlier, later) = @versions(after, id) else return true
  later.status == earlier.status or match later.status {
    :open => earlier.status is :rejected(_)
      and @is_amendment(id, earlier, later)
      and later.lines != earlier.lines
    :rejected(rejection) => @command is :answer(number, :reject(reason))
      and reason == rejection.reason
      and @answers(number, id, earlier, rejection.question)
    :withdrawn =>
      @command == :withdraw(id) and (@caller is :office or @caller == :person(earlier.requester))

    // The buyer is handed the lines that were in their ticket, and they have every approval. The
    // record says which approvals were valid.
    :taken(buyer) => @caller == :person(buyer)
      and @caller.is_buyer(@before.policy)
      and @command is :answer(number, :take)
      and @before.purchases.inboxes.tickets.row(number)
        == some(Ticket { request: id, duty: :buy(later.lines) })
      and earlier.status is :open
      and later.is_approved_spec(@before.policy)
      and later.is_judged_by(later.valid_when_taken, @before.policy)
  }
}

// A ticket's line names the requester, so one that stays has to have the same requester as before.
pub spec fn Act.keeps_ticket_line(self, after: State, number: TicketId) -> Bool {
  ticket = @before.purchases.inboxes.tickets.row(number) else return true
  (earlier, later) = @versions(after, ticket.request) else return true
  later.requester == earlier.requester or after.purchases.inboxes.tickets.row(number) is none
}

// Only the office changes a token, a fund, an oversight list or a person, except that people set
// their own absences.
pub spec fn Act.may_change_lists(self, after: State) -> Bool {
  @caller is :office
    or (identical(after.tokens, @before.tokens)
      and identical(after.policy.funds, @before.policy.funds)
      and identical(after.policy.oversight, @before.policy.oversight)
      and every name: Name {
        match (@before.policy.people.row(name), after.policy.people.row(name)) {
          (some(earlier), some(later)) if @caller == :person(name) => later
            == Person { ..earlier, absences: later.absences }
          (earlier, later) => earlier == later
        }
      })
}

// Whoever sends it, a command changes only the token, the fund or the parts of a person that it
// names. Someone new has no stand-ins or absences.
pub spec fn Act.names_what_changed(self, after: State, name: Name) -> Bool {
  (@command == :office(:issue_token(name)) or after.tokens.agree_on(@before.tokens, name))
    and ((@command is :office(:set_fund(named, _)) and named == name)
      or after.policy.funds.row(name) == @before.policy.funds.row(name))
    and after.policy.people.row(name) == @person_after(name)
}

// Likewise, an oversight list is changed only by an OVERSIGHT that names its scope.
pub spec fn Act.names_changed_oversight(self, after: State, scope: Scope) -> Bool {
  (@command is :office(:set_oversight(named, _)) and named == scope)
    or after.policy.oversight.row(scope) == @before.policy.oversight.row(scope)
}

spec fn Act.person_after(self, name: Name) -> Person? {
  earlier = @before.policy.people.row(name)
  match @command {
    :office(:set_person(named, department, limit, is_buyer)) if named == name => Person {
      department,
      limit,
      is_buyer,
      stand_ins: earlier?.stand_ins else [],
      absences: earlier?.absences else [],
    }
    :office(:set_stand_ins(named, stand_ins)) if named == name => Person {
      ..try earlier,
      stand_ins,
    }
    :set_absences(named, absences) if named == name => Person { ..try earlier, absences }
    else => earlier
  }
}

// Returns the request as it was and as it is, unless it's new or there's no such request.
spec fn Act.versions(self, after: State, id: RequestId) -> (Request, Request)? {
  (try @before.purchases.requests.row(id), try after.purchases.requests.row(id))
}

spec fn Act.is_amendment(self, id: RequestId, earlier: Request, later: Request) -> Bool {
  @caller == :person(earlier.requester) and @command == :amend(id, later.lines)
}

spec fn Act.is_handover(self, id: RequestId, later: Request) -> Bool {
  @caller is :office and @command == :office(:hand_over(id, later.requester))
}

// Whether the ticket with this number puts this question to the caller, who may be asked it now.
spec fn Act.answers(
  self,
  number: TicketId,
  id: RequestId,
  request: Request,
  question: Question,
) -> Bool {
  @caller == :person(question.chain[question.chain.size - 1])
    and @before.purchases.inboxes.tickets.row(number)
      == some(Ticket { request: id, duty: :sign(question) })
    and request.status is :open
    and is_current_question(question, request, @before.policy, @now)
}

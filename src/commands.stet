// The commands that write. Each edits a draft of the State, which is discarded if the command is
// refused.
import ./access { Caller }
import ./authority { Act }
import ./duties { duties_for }
import ./outcomes
import ./protocol { Command, OfficeCommand }
import ./state { State }
import ./values { Name, RequestId, Scope, TicketId }

// Returns the reply.
pub fn run(edit state: State, caller: Caller, command: Command, now: Moment) -> Text {
  spec act = Act { before: old state, caller, command, now }

  // **Who may do what.** Whatever is different afterwards, the caller asked for it and may do it.
  claim if succeeds {
    every id: RequestId { act.keeps_submission(state, id) }
  }

  claim if succeeds {
    every id: RequestId { act.may_change_requester(state, id) }
  }

  claim if succeeds {
    every id: RequestId { act.remembers_amenders(state, id) }
  }

  claim if succeeds {
    every id: RequestId { act.may_change_lines(state, id) }
  }

  claim if succeeds {
    every id: RequestId { act.may_add_approvals(state, id) }
  }

  claim if succeeds {
    every id: RequestId { act.may_drop_approvals(state, id) }
  }

  claim if succeeds {
    every id: RequestId { act.may_change_rejections(state, id) }
  }

  claim if succeeds {
    every id: RequestId { act.may_change_status(state, id) }
  }

  claim if succeeds { act.may_change_lists(state) }
  claim if succeeds {
    every name: Name { act.names_what_changed(state, name) }
  }

  claim if succeeds {
    every scope: Scope { act.names_changed_oversight(state, scope) }
  }

  // **Nothing proper is refused,** and an OK means that it was done.
  claim if outcomes.is_proper(act) { succeeds }
  claim if command is :answer(number, answer) {
    if (old state).purchases.inboxes.tickets.row(number) is some(ticket)
        and (old state).purchases.requests.row(ticket.request) is some(request) {
      succeeds
        == (outcomes.may_answer(act, ticket, answer)
          and duties_for(request, (old state).policy, now).has(ticket.duty))
    }
  }

  claim if succeeds { outcomes.is_done(act, state) }

  // **An OK to a SUBMIT** names a request that's in somebody's inbox.
  claim if succeeds and command is :submit(reference, _) and (old state).purchases.is_in_order() {
    any id: RequestId {
      result == "OK {id}"
        and state.purchases.requests.row(id) is some(request)
        and (caller, reference) == (:person(request.requester), request.reference)
        and state.purchases.inboxes.has_any_about(id)
    }
  }

  // **A handover** that isn't proper is refused, and one to the present requester does nothing.
  claim if succeeds and command is :office(:hand_over(id, name)) {
    outcomes.is_proper(act)
      and if (old state).purchases.requests.row(id)?.requester == some(name) {
        identical(state, old state)
      }
  }

  // No ticket outlasts one to anyone else.
  claim if succeeds and (old state).purchases.is_in_order() {
    every number: TicketId { act.keeps_ticket_line(state, number) }
  }

  // **Tickets** of a request that changed are just its duties.
  claim if succeeds {
    every id: RequestId {
      if state.purchases.requests.row(id) is some(request)
          and (old state).purchases.requests.row(id) != some(request) {
        state.purchases.inboxes.are_assigned(id, duties_for(request, state.policy, now))
      }
    }
  }

  match command {
    :office(office_command) => {
      caller.check_is_office()
      return run_for_office(edit state, office_command, now)
    }
    :set_absences(name, absences) => {
      caller.check_is_office_or(name)
      state.policy.set_absences(name, absences)
      state.policy_changes.add()
    }
    :submit(reference, lines) => {
      id = state.purchases.submit(state.policy, caller.person_name(), reference, lines, now)
      return "OK {id}"
    }
    :amend(id, lines) => state.purchases.amend(state.policy, caller, id, lines, now)
    :withdraw(id) => state.purchases.withdraw(state.policy, caller, id, now)
    :answer(ticket, answer) => state.purchases.answer(state.policy, caller, ticket, answer, now)
  }

  "OK"
}

fn run_for_office(edit state: State, command: OfficeCommand, now: Moment) -> Text {
  match command {
    :set_person(name, department, limit, is_buyer) =>
      state.policy.set_person(name, department, limit, is_buyer)
    :set_stand_ins(name, stand_ins) => state.policy.set_stand_ins(name, stand_ins)
    :set_fund(name, fund) => state.policy.set_fund(name, fund)
    :set_oversight(scope, oversight) => state.policy.set_oversight(scope, oversight)
    :issue_token(name) => {
      state.policy.check_has_person(name)
      return "OK {state.tokens.issue(name)}"
    }
    :hand_over(id, name) => {
      state.purchases.hand_over(state.policy, id, name, now)
      return "OK"
    }
  }

  state.policy_changes.add()
  "OK"
}

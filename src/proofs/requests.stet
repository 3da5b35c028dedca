// Proves that the rules in requests/specs.stet prevent the harms that they're there for.
part of requests

// The harm that the rule is there to prevent, whatever stages and thresholds the office has set.
pub proof fn nothing_is_bought_unseen(request: Request, policy: Policy, line: Line) {
  require request.is_approved_by_funds_spec(policy), request.lines.has(line)

  claim any approval in request.approvals {
    approval.question.lines.has(line)
      and not request.is_own_spec(approval.question.approver())
      and policy.people.row(approval.question.approver()) is some(approver)
      and line.amount <= approver.limit
  }
}

// The harm of a rejection that's got round, whatever the amounts. A rejection drops its stage's
// approval, so this one was given since.
pub proof fn nothing_rejected_is_bought(
  request: Request,
  policy: Policy,
  rejection: Rejection,
  line: Line,
) {
  require request.is_approved_by_funds_spec(policy), request.rejections.has(rejection)
  require request.lines.has(line), rejection.question.list == :fund(line.fund)
  require policy.funds.row(line.fund) is some(fund)
    and any stage in fund.stages { stage.name == rejection.question.stage }

  claim any approval in request.approvals {
    rejection.is_at(approval.question.list, approval.question.stage)
      and request.is_shown_by(approval.question)
  }
}

// The harm of a purchase that's split across funds, or taken past an overseer's rejection. Nothing
// here depends on which fund a line is on.
pub proof fn nothing_is_bought_without_oversight(
  request: Request,
  policy: Policy,
  scope: Scope,
  stage: Stage,
) {
  require request.is_approved_spec(policy), scope == request.department or scope == "*"
  require policy.oversight.row(scope) is some(oversight) and oversight.stages.has(stage)
  require stage.threshold <= request.lines.sum(line => line.amount)
    or request.was_rejected_at(:oversight(scope), stage.name)

  claim any approval in request.approvals {
    question = approval.question
    question.list == :oversight(scope)
      and question.stage == stage.name
      and stage.signers.has(question.chain[0])
      and request.may_be_overseen_by(question.chain, policy)
      and every line in request.lines {
        question.lines.count_of(line) >= request.lines.count_of(line)
      }
  }

  prove every approval in request.approvals {
    if approval.question.list == :oversight(scope) {
      every line in request.lines {
        approval.question.lines.count_of(line) >= request.lines.count_of(line)
      }
    }
  }
}

// The harm is being asked again for nothing. An approval that was valid is still valid after an
// amendment that adds nothing under its list, whatever it removes, reorders or does to other lines.
pub fn amending_elsewhere_keeps_approval(
  request: Request,
  lines: Lines,
  policy: Policy,
  list: StageList,
  stage: Stage,
) -> ProofOnly<Bool> fails nothing {
  proved require request.has_approval_at_spec(policy, list, stage)
  proved require every line in lines {
    if line.is_under(list) { lines.count_of(line) <= request.lines.count_of(line) }
  }

  claim result

  var amended = copy request
  amended.amend(lines) catch _ { return proof_only(true) }
  proof fewer_lines_draw_less(list, lines, request.lines)

  // These two keep the search for the next step short.
  prove every approval in request.approvals { request.is_shown_by(approval.question) }
  prove every line in lines {
    if line.is_under(list) { request.lines.has(line) }
  }

  prove every approval in request.approvals {
    if approval.question.list == list { amended.is_shown_by(approval.question) }
  }

  proof_only(amended.has_approval_at_spec(policy, list, stage))
}

proof fn fewer_lines_draw_less(list: StageList, fewer: [Line], more: [Line]) {
  require every line in fewer {
    if line.is_under(list) { fewer.count_of(line) <= more.count_of(line) }
  }

  claim fewer.sum(line => if line.is_under(list) { line.amount } else { 0 })
    <= more.sum(line => if line.is_under(list) { line.amount } else { 0 })
  decreases fewer.size

  if fewer.last() is some(last) {
    rest = fewer[..fewer.size - 1]
    if last.is_under(list) and more.find(last) is some(at) {
      fewer_lines_draw_less(list, rest, more.without(at))
    } else {
      fewer_lines_draw_less(list, rest, more)
    }
  }
}

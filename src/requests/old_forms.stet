// The forms that earlier releases saved, and how each is read today. No other code uses them.
part of requests

pub Question is store.Row {
  version = 2

  fn upgrade(take old: QuestionV1) -> Question {
    Question {
      list: :fund(old.fund),
      stage: old.stage,
      chain: old.chain,
      lines: old.lines,
      rejected_by: old.rejected_by,
    }
  }
}

// Earlier releases saved this, when only funds had stages.
data QuestionV1 {
  fund: Name,
  stage: Name,
  chain: Chain,
  lines: List<Line>,
  rejected_by: Name? = none,
}

pub QuestionV1 is store.Row

pub Request is store.Row {
  version = 2

  fn upgrade(take old: RequestV1) -> Request {
    Request {
      requester: old.requester,
      department: old.department,
      reference: old.reference,
      submitted: old.submitted,
      lines: old.lines,
      approvals: old.approvals,
      rejections: if old.status is :rejected(rejection) { [rejection] } else { [] },
      status: old.status,
    }
  }
}

// Earlier releases saved this, which has a rejection only in its status.
type RequestV1 {
  requester: Name,
  department: Name,
  reference: Name,
  submitted: Moment,
  lines: Lines,
  approvals: List<Approval> = [],
  status: Status = :open,
}
  claim every approval in @approvals { not approval.question.chain.has(@requester) }

  claim every approval in @approvals {
    is_covered(approval.question.list, @lines, approval.question.lines)
  }

pub RequestV1 is store.Row

import ./campus

fn request_for(lines: [(Name, values.Amount)]) -> Request {
  items = lines.map(((fund, amount)) => Line { fund, amount, description: "flask" })
  Request("ann", "chemistry", "r1", items, Moment.epoch())
}

// Records any approval at all, as one that was given under an earlier policy might now look.
fn Request.sign(edit self, fund: Name, stage: Name, chain: Chain) {
  @approve(@question(:fund(fund), stage, chain), proof_only(Policy.new()), Moment.epoch())
}

test "a fund's stages go in order, and a threshold counts all of its lines" {
  policy = campus.new().state.policy
  var request = request_for([("nsf", 9_999.99), ("gift", 5), ("nsf", 0.01)])
  expect request.next_stage(policy, :fund("nsf"))?.name == "lab"

  request.sign("nsf", "lab", ["chair"])
  expect request.next_stage(policy, :fund("nsf"))?.name == "grants"

  request.sign("nsf", "grants", ["gail"])
  expect request.take("bea", policy) fails :gone

  request.sign("gift", "donor", ["gus"])
  request.take("bea", policy)
  expect request.take("bo", policy) fails :gone
}

test "an approval counts only from the stage's signer, and within every limit in its chain" {
  policy = campus.new().state.policy
  chains: List<Chain> = [
    ["pat"],
    ["gail"],
    ["pat", "chair"],
    ["chair", "sam"],
    ["chair", "sam", "gail"],
  ]
  var request = request_for([("nsf", 5_000.01)])
  for chain in chains {
    request.sign("nsf", "lab", chain)
    expect not request.is_approved(policy)
  }

  request.sign("nsf", "lab", ["chair", "gail"])
  expect request.is_approved(policy) and request.approvals.size == 1
}

// Chooses who is asked to sign one stage of a request.
import ./lines { drawn_on }
import ./policy { Policy, Stage }
import ./requests { Chain, Request, max_chain_size }
import ./values { Name }

pub type Route =
  | present(Chain)  // The last person in the chain is here to answer.
  | absent(Chain)   // All who could sign are away, so it waits for this signer.
  | nobody          // Each signer is the requester, or has too low a limit.

// Tries the stage's signers in order, and each one's stand-ins before the next signer.
pub fn route(request: Request, policy: Policy, fund: Name, stage: Stage, now: Moment) -> Route {
  // **Delegation.** Nobody in the chain is the requester or has too low a limit, and each is a
  // listed stand-in for someone who's away.
  claim if result is :present(chain) | :absent(chain) {
    stage.signers.has(chain[0]) and is_lawful(chain, request, policy, fund, now)
  }

  claim if result is :present(chain) { not is_away(chain[chain.size - 1], policy, now) }
  claim (result is :nobody)
    == every name in stage.signers { not request.may_be_signed_by(name, fund, policy) }

  signers = stage.signers.filter(name => may_sign(name, request, policy, fund))
  for signer in signers {
    if nearest_present(signer, request, policy, fund, now) is some(chain) { return :present(chain) }
  }

  :absent([signers.first() else return :nobody])
}

// Returns the shortest chain from the signer to someone who isn't away. Earlier stand-ins win ties.
// Each person is tried once, so lists that form a circle do no harm.
fn nearest_present(
  signer: Name,
  request: Request,
  policy: Policy,
  fund: Name,
  now: Moment,
) -> Chain? {
  proved require request.may_be_signed_by(signer, fund, policy)
  claim if result is some(chain) {
    chain[0] == signer
      and is_lawful(chain, request, policy, fund, now)
      and not is_away(chain[chain.size - 1], policy, now)
  }

  var chains: List<Chain> = [[signer]], seen = Set<Name>(), next: Size = 0
  seen.add(signer)
  while next < chains.size {
    invariant every found in chains {
      found[0] == signer and is_lawful(found, request, policy, fund, now)
    }

    chain = chains[next]
    next += 1
    person = policy.known_person(chain[chain.size - 1])
    if not person.is_away_at(now) { return chain }
    if chain.size == max_chain_size { continue }
    for stand_in in person.stand_ins {
      if seen.add(stand_in) and may_sign(stand_in, request, policy, fund) {
        chains.push(chain + [stand_in])
      }
    }
  }

  none
}

// This is asked of every link, since nobody can pass on an authority that they don't have.
fn may_sign(name: Name, request: Request, policy: Policy, fund: Name) -> Bool {
  claim result == request.may_be_signed_by(name, fund, policy)

  drawn_on(fund, request.lines) <= policy.limit_of(name) and name != request.requester
}

pub spec fn is_lawful(
  chain: [Name],
  request: Request,
  policy: Policy,
  fund: Name,
  now: Moment,
) -> Bool {
  (every name in chain { request.may_be_signed_by(name, fund, policy) })
    and every i in 1..chain.size {
      is_away(chain[i - 1], policy, now)
        and policy.people.row(chain[i - 1]) is some(person)
        and person.stand_ins.has(chain[i])
    }
}

spec fn is_away(name: Name, policy: Policy, now: Moment) -> Bool {
  policy.people.row(name) is some(person)
    and any absence in person.absences { absence.from <= now < absence.until }
}

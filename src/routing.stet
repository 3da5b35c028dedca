// Chooses who is asked to sign one stage of a request.
part proofs/routing

import ./lines { StageList, total_under }
import ./policy { Policy, Stage }
import ./requests { Chain, Request, max_chain_size }
import ./values { Name }

pub type Route =
  | present(Chain)  // The last person in the chain is here to answer.
  | absent(Chain)   // All who could sign are away, so it waits for this signer.
  | nobody          // For each signer, it's their own request or above their limit.

// Tries the stage's signers in order, and each one's stand-ins before the next signer.
pub fn route(
  request: Request,
  policy: Policy,
  list: StageList,
  stage: Stage,
  now: Moment,
) -> Route {
  // **Delegation.** Nobody in the chain is signing their own request or has too low a limit, and
  // each is a listed stand-in for someone who's away.
  claim if result is :present(chain) | :absent(chain) {
    stage.signers.has(chain[0]) and is_lawful(chain, request, policy, list, now)
  }

  claim if result is :present(chain) { not is_away(chain[chain.size - 1], policy, now) }
  claim (result is :nobody)
    == every name in stage.signers { not request.may_be_signed_by(name, list, policy) }

  // **No needless stall.** If any lawful chain leads to someone who's here, such a person is asked.
  claim (result is :present(_)) == not is_stalled_at(stage, request, policy, list, now)

  // It's a chain from the first signer who has one, and none of theirs is shorter.
  claim if result is :present(chain) {
    every other: Chain {
      if stage.signers.has(other[0]) and can_answer(other, request, policy, list, now) {
        is_no_worse(chain, other, stage.signers)
      }
    }
  }

  signers = stage.signers.filter(name => may_sign(name, request, policy, list))
  if first_present(signers, request, policy, list, now) is some(chain) { return :present(chain) }
  :absent([signers.first() else return :nobody])
}

// Returns the shortest chain to someone who isn't away, from the first signer who has one. It
// searches from all of them at once, so a large web that's all away is gone through just once.
fn first_present(
  signers: [Name],
  request: Request,
  policy: Policy,
  list: StageList,
  now: Moment,
) -> Chain? {
  proved require every signer in signers { request.may_be_signed_by(signer, list, policy) }
  claim if result is some(chain) {
    signers.has(chain[0]) and can_answer(chain, request, policy, list, now)
  }

  claim every other: Chain {
    if signers.has(other[0]) and can_answer(other, request, policy, list, now) {
      result is some(chain) and is_no_worse(chain, other, signers)
    }
  }

  decreases signers.size

  nearest = try nearest_present(signers, request, policy, list, now)
  at = signers.find(nearest[0]) else panic("a chain starts at a signer")
  if at == 0 { return nearest }

  // An earlier signer may have a longer chain. That's usually the first, so try them alone.
  if nearest_present(signers[..1], request, policy, list, now) is some(chain) { return chain }

  // allow(deep-input): a stage has at most 20 signers
  first_present(signers[1..at], request, policy, list, now) else nearest
}

// Returns the shortest chain from any of the signers to someone who isn't away. Earlier signers and
// stand-ins win ties. Each person is tried once, so lists that form a circle do no harm.
fn nearest_present(
  signers: [Name],
  request: Request,
  policy: Policy,
  list: StageList,
  now: Moment,
) -> Chain? {
  proved require every signer in signers { request.may_be_signed_by(signer, list, policy) }
  claim if result is some(chain) {
    signers.has(chain[0])
      and is_lawful(chain, request, policy, list, now)
      and not is_away(chain[chain.size - 1], policy, now)
  }

  claim every other: Chain {
    if signers.has(other[0]) and can_answer(other, request, policy, list, now) {
      result is some(chain) and chain.size <= other.size
    }
  }

  var chains: List<Chain> = signers.map(signer => [signer]), next: Size = 0
  var seen = Set.of(signers)
  while next < chains.size {
    // Every chain is lawful, and they're tried from the signers outward, shortest first.
    invariant every found in chains {
      signers.has(found[0]) and is_lawful(found, request, policy, list, now)
    }

    // Nobody who could sign is passed over.
    invariant next <= chains.size and is_by_level(chains, next)
    invariant every signer in signers { reaches(chains, signer, 1) }  // Each starts a chain.
    invariant every name in seen {
      if request.may_be_signed_by(name, list, policy) { reaches(chains, name, max_chain_size) }
    }

    invariant every at in 0..next { is_followed(chains[at], chains, request, policy, list, now) }

    proof none_is_nearer(signers, chains, next, request, policy, list, now)
    chain = chains[next]
    next += 1
    person = policy.known_person(chain[chain.size - 1])
    if not person.is_away_at(now) { return chain }
    if chain.size == max_chain_size { continue }
    spec earlier = chains
    for done, stand_in in person.stand_ins {
      invariant every found in chains {
        signers.has(found[0]) and is_lawful(found, request, policy, list, now)
      }

      invariant every at in earlier.size..chains.size { chains[at].size == chain.size + 1 }
      invariant every name in seen {
        if request.may_be_signed_by(name, list, policy) { reaches(chains, name, chain.size + 1) }
      }

      invariant every name in person.stand_ins[..done] { seen.has(name) }

      if seen.add(stand_in) and may_sign(stand_in, request, policy, list) {
        chains.push(chain + [stand_in])
      }
    }
  }

  proof none_is_nearer(signers, chains, next, request, policy, list, now)
  none
}

// Whether a chain that was found earlier is lawful now.
pub fn may_follow(
  chain: Chain,
  request: Request,
  policy: Policy,
  list: StageList,
  now: Moment,
) -> Bool {
  claim result == is_lawful(chain, request, policy, list, now)

  chain.all(name => may_sign(name, request, policy, list)) and every i in 1..chain.size {
    person = policy.known_person(chain[i - 1])
    person.is_away_at(now) and person.stand_ins.has(chain[i])
  }
}

// This is asked of every link, since nobody can pass on an authority that they don't have.
fn may_sign(name: Name, request: Request, policy: Policy, list: StageList) -> Bool {
  claim result == request.may_be_signed_by(name, list, policy)

  total_under(list, request.lines) <= policy.limit_of(name) and not request.is_own(name)
}

pub spec fn is_lawful(
  chain: [Name],
  request: Request,
  policy: Policy,
  list: StageList,
  now: Moment,
) -> Bool {
  (every name in chain { request.may_be_signed_by(name, list, policy) })
    and every i in 1..chain.size {
      is_away(chain[i - 1], policy, now)
        and policy.people.row(chain[i - 1]) is some(person)
        and person.stand_ins.has(chain[i])
    }
}

// Whether the chain is lawful, and the person at its end is here.
pub spec fn can_answer(
  chain: Chain,
  request: Request,
  policy: Policy,
  list: StageList,
  now: Moment,
) -> Bool {
  is_lawful(chain, request, policy, list, now) and not is_away(chain[chain.size - 1], policy, now)
}

// Whether there's no such chain from any of the stage's signers.
pub spec fn is_stalled_at(
  stage: Stage,
  request: Request,
  policy: Policy,
  list: StageList,
  now: Moment,
) -> Bool {
  every chain: Chain {
    not (stage.signers.has(chain[0]) and can_answer(chain, request, policy, list, now))
  }
}

spec fn is_no_worse(chain: Chain, other: Chain, signers: [Name]) -> Bool {
  if chain[0] == other[0] { return chain.size <= other.size }
  every at, name in signers {
    if name == other[0] { signers[..at].has(chain[0]) }
  }
}

spec fn is_away(name: Name, policy: Policy, now: Moment) -> Bool {
  policy.people.row(name) is some(person)
    and any absence in person.absences { absence.from <= now < absence.until }
}

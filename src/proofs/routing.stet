// Why the search in `nearest_present` misses nobody. It tries chains from the shortest up, and
// those before `next` have been followed.
part of routing

// Whether one of the chains ends at this person, and has no more than `size` people.
spec fn reaches(chains: [Chain], name: Name, size: Int) -> Bool {
  any chain in chains { chain[chain.size - 1] == name and chain.size <= size }
}

// Whether the chains are in order of size, and none is more than one longer than any that's
// waiting.
spec fn is_by_level(chains: [Chain], next: Size) -> Bool {
  every later in 0..chains.size {
    every at in 0..=later {
      chains[at].size <= chains[later].size
        and if next <= at { chains[later].size <= chains[at].size + 1 }
    }
  }
}

// Whether the person at the end is away, and each stand-in who could take over has been reached.
spec fn is_followed(
  chain: Chain,
  chains: [Chain],
  request: Request,
  policy: Policy,
  list: StageList,
  now: Moment,
) -> Bool {
  is_away(chain[chain.size - 1], policy, now)
    and policy.people.row(chain[chain.size - 1]) is some(person)
    and every name in person.stand_ins {
      if chain.size < max_chain_size and request.may_be_signed_by(name, list, policy) {
        reaches(chains, name, chain.size + 1)
      }
    }
}

// A chain to someone who's here is at least as long as one that's still waiting.
proof fn none_is_nearer(
  signers: [Name],
  chains: [Chain],
  next: Size,
  request: Request,
  policy: Policy,
  list: StageList,
  now: Moment,
) {
  require next <= chains.size, is_by_level(chains, next)
  require every signer in signers { reaches(chains, signer, 1) }
  require every at in 0..next { is_followed(chains[at], chains, request, policy, list, now) }
  claim every other: Chain {
    if signers.has(other[0]) and can_answer(other, request, policy, list, now) {
      next < chains.size and chains[next].size <= other.size
    }
  } by {
    keeps_up(other, other.size - 1, chains, next, request, policy, list, now)
  }
}

// The search has reached each person in a lawful chain by one that's no longer, unless it hasn't
// yet got to chains of that size.
proof fn keeps_up(
  other: Chain,
  link: Int,
  chains: [Chain],
  next: Size,
  request: Request,
  policy: Policy,
  list: StageList,
  now: Moment,
) {
  require 0 <= link < other.size, is_lawful(other, request, policy, list, now)
  require next <= chains.size, reaches(chains, other[0], 1), is_by_level(chains, next)
  require every at in 0..next { is_followed(chains[at], chains, request, policy, list, now) }
  claim reaches(chains, other[link], link + 1) or (next < chains.size and chains[next].size <= link)
  decreases link

  if link > 0 {
    keeps_up(other, link - 1, chains, next, request, policy, list, now)
  }
}

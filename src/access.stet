// Who a client is, and what they may do. The office has one token, from the environment, and issues
// one to each person.
import codec
import sha256
import server/store
import ./duties { Inbox }
import ./inboxes { Ticket }
import ./policy { Policy }
import ./refusal { Refusal }
import ./requests { Request }
import ./values { Name }

pub type Caller = office | person(Name)

// What a connection proved when it signed in. A token can be replaced while the connection is open,
// so each command turns this into a Caller afresh.
pub type Credential = office | token_hash(Text)

data IssuedToken { hash: Text }
data TokenIndexes { hash: store.Index<Text> }

TokenIndexes is store.Indexes<Name, IssuedToken> {
  fn add_keys(edit self, _owner: Name, token: IssuedToken) { @hash.add_unique(token.hash) }
}

// Only hashes are saved, so a copy of the data doesn't let anyone sign in.
pub type Tokens {
  issued: store.Table<Name, IssuedToken, store.InMemory, TokenIndexes> = store.Table(),
}

pub Tokens is store.Tables

pub fn Tokens.new() -> Tokens { Tokens {} }

pub fn hash_of(token: Str) -> Text { codec.hex(sha256.sha256(token)) }

// Returns a new token, which replaces any that the person had.
pub fn Tokens.issue(edit self, owner: Name) -> Text {
  token = codec.hex(Random.bytes(16))
  @issued.put(owner, IssuedToken { hash: hash_of(token) })
  token
}

pub fn Tokens.identify(self, credential: Credential) -> Caller {
  claim if succeeds { @vouch_for(credential, result) }
  claim fails == every caller: Caller { not @vouch_for(credential, caller) }

  match credential {
    :office => :office
    :token_hash(hash) => {
      (owner, _) = @issued.find(it => it.hash, hash) else fail Refusal.token
      :person(owner)
    }
  }
}

// Whether the credential is this caller's current one.
pub spec fn Tokens.vouch_for(self, credential: Credential, caller: Caller) -> Bool {
  match caller {
    :office => credential is :office
    :person(name) => @issued.row(name) is some(token) and credential == :token_hash(token.hash)
  }
}

pub spec fn Tokens.agree_on(self, other: Tokens, owner: Name) -> Bool {
  @issued.row(owner) == other.issued.row(owner)
}

pub fn Caller.check_is_office(self) {
  if self is not :office { fail Refusal.forbidden }
}

pub fn Caller.check_is_office_or(self, name: Name) {
  if self is :person(caller) and caller != name { fail Refusal.forbidden }
}

// The office sets the rules, so it can't also request, approve or buy.
pub fn Caller.person_name(self) -> Name {
  :person(name) = self else fail Refusal.forbidden
  name
}

pub fn Caller.inboxes(self, policy: Policy) -> List<Inbox> {
  claim every ticket: Ticket {
    result.has(ticket.duty.inbox()) == @is_addressed_by(ticket, policy)
  }

  match self {
    :office => [:office]
    :person(name) if policy.known_person(name).is_buyer => [:person(name), :buyers]
    :person(name) => [:person(name)]
  }
}

pub fn Caller.holds(self, ticket: Ticket, policy: Policy) -> Bool {
  claim result == @is_addressed_by(ticket, policy)

  @inboxes(policy).has(ticket.duty.inbox())
}

// Whom each kind of ticket is for. This calls none of the code that sorts tickets into inboxes.
pub spec fn Caller.is_addressed_by(self, ticket: Ticket, policy: Policy) -> Bool {
  match ticket.duty {
    :sign(question) => self == :person(question.chain[question.chain.size - 1])
    :revise(requester, _) => self == :person(requester)
    :buy(_) => @is_buyer(policy)
    :stall(_) | :old_stall(_, _) => self is :office
  }
}

pub spec fn Caller.is_buyer(self, policy: Policy) -> Bool {
  self is :person(name) and policy.people.row(name) is some(person) and person.is_buyer
}

// `tickets` are the request's own.
pub fn Caller.may_see(self, request: Request, tickets: [Ticket], policy: Policy) -> Bool {
  :person(name) = self else return true
  request.involves(name)
    or tickets.any(ticket => @holds(ticket, policy))
    or (request.status is :taken(_) and policy.known_person(name).is_buyer)
}

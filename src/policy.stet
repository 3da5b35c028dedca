// What decides a request's route: signing limits, the lists of stages, stand-ins and absences.
import server/store
import ./lines { StageList }
import ./refusal { Refusal }
import ./values { Limit, Name, Scope }

// These are generous sizes, which keep rows small.
const max_listed_people = 20
const max_stages = 10
const max_absences = 50

// People in order of preference.
pub type Names = List<Name> where it.size <= max_listed_people

// It includes `from`, and doesn't include `until`.
pub data Absence { from: Moment, until: Moment } where from < until

pub type Absences = List<Absence> where it.size <= max_absences

pub data Person {
  department: Name,
  limit: Limit,
  is_buyer: Bool,
  stand_ins: Names = [],
  absences: Absences = [],
}

pub fn Person.is_away_at(self, now: Moment) -> Bool {
  @absences.any(absence => absence.from <= now and now < absence.until)
}

// One of `signers` has to approve a request if the lines that its list judges add up to `threshold`
// or more.
pub data Stage { name: Name, threshold: Limit, signers: Names }

// The first stage applies to every amount, so nothing is bought without an approval.
pub type Stages = List<Stage>
  where 1 <= it.size <= max_stages and it[0].threshold == 0 and every i in 0..it.size {
    every j in 0..i { it[i].name != it[j].name }
  }

pub data Fund { stages: Stages }

// These judge a request as a whole, after its funds have, so a request may need none of them.
pub type OversightStages = List<Stage>
  where it.size <= max_stages and every i in 0..it.size {
    every j in 0..i { it[i].name != it[j].name }
  }

pub data Oversight { stages: OversightStages }

pub data PersonIndexes { leaves_or_returns: store.Index<Moment> }

pub PersonIndexes is store.Indexes<Name, Person> {
  fn add_keys(edit self, _name: Name, person: Person) {
    for absence in person.absences {
      @leaves_or_returns.add(absence.from)
      @leaves_or_returns.add(absence.until)
    }
  }
}

pub type Policy {
  pub readonly people: store.Table<Name, Person, store.InMemory, PersonIndexes> = store.Table(),
  pub readonly funds: store.Table<Name, Fund> = store.Table(),
  pub readonly oversight: store.Table<Scope, Oversight> = store.Table(),
}

pub Policy is store.Tables

pub fn Policy.new() -> Policy { Policy {} }

pub fn Policy.person(self, name: Name) -> Person { @people.get(name) else fail Refusal.no_person }

pub fn Policy.fund(self, name: Name) -> Fund { @funds.get(name) else fail Refusal.no_fund }

// Every scope has a list, which is empty until the office sets it.
pub fn Policy.oversight_of(self, scope: Scope) -> Oversight {
  @oversight.get(scope) else Oversight { stages: [] }
}

// This and the next two are for names that were checked before they were stored.
pub fn Policy.stages_of(self, list: StageList) -> List<Stage> {
  claim @listed_stages(list) == some(result)

  match list {
    :fund(name) => (@funds.get(name) else panic("funds are never removed")).stages
    :oversight(scope) => @oversight_of(scope).stages
  }
}

pub fn Policy.known_person(self, name: Name) -> Person {
  @people.get(name) else panic("people are never removed")
}

pub fn Policy.limit_of(self, name: Name) -> Limit {
  @people.read(name, person => person.limit) else panic("people are never removed")
}

// The stages that the office has set for this list, or none if there's no such fund.
pub spec fn Policy.listed_stages(self, list: StageList) -> List<Stage>? {
  match list {
    :fund(name) => (try @funds.row(name)).stages
    :oversight(scope) => if @oversight.row(scope) is some(row) { row.stages } else { [] }
  }
}

pub fn Policy.check_has_person(self, name: Name) {
  if not @people.has(name) { fail Refusal.no_person }
}

// Returns the first time after `now` at which anyone leaves or returns.
pub fn Policy.next_absence_change(self, now: Moment) -> Moment? {
  [person] =
    @people.all_by(it => it.leaves_or_returns).after(now).limit(1).values() else return none
  times =
    person.absences.map(absence => absence.from) + person.absences.map(absence => absence.until)
  times.filter(time => time > now).min()
}

// Adds a person. One who's already there keeps their stand-ins and absences.
pub fn Policy.set_person(edit self, name: Name, department: Name, limit: Limit, is_buyer: Bool) {
  @people.put(name, match @people.get(name) {
    some(known) => Person { ..known, department, limit, is_buyer }
    none => Person { department, limit, is_buyer }
  })
}

pub fn Policy.set_stand_ins(edit self, name: Name, stand_ins: Names) {
  for stand_in in stand_ins { @check_has_person(stand_in) }
  @people.put(name, Person { ..@person(name), stand_ins })
}

pub fn Policy.set_absences(edit self, name: Name, absences: Absences) {
  @people.put(name, Person { ..@person(name), absences })
}

pub fn Policy.set_fund(edit self, name: Name, fund: Fund) {
  @check_has_signers(fund.stages)
  @funds.put(name, fund)
}

pub fn Policy.set_oversight(edit self, scope: Scope, oversight: Oversight) {
  @check_has_signers(oversight.stages)
  @oversight.put(scope, oversight)
}

fn Policy.check_has_signers(self, stages: [Stage]) {
  for stage in stages {
    for signer in stage.signers { @check_has_person(signer) }
  }
}

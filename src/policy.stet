// What the purchasing office supplies: who may sign, and for how much.
import server/store
import ./refusal { Refusal }
import ./values { Limit, Name }

pub data Person { department: Name, limit: Limit, is_buyer: Bool }

pub type Policy { pub readonly people: store.Table<Name, Person> = store.Table() }

pub Policy is store.Tables

pub fn Policy.new() -> Policy { Policy {} }

pub fn Policy.check_has_person(self, name: Name) {
  if not @people.has(name) { fail Refusal.no_person }
}

// Adds a person, or changes one who's already there.
pub fn Policy.set_person(edit self, name: Name, department: Name, limit: Limit, is_buyer: Bool) {
  @people.put(name, Person { department, limit, is_buyer })
}

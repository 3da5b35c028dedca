// Writes stored values as the protocol's lines.
import time
import ./policy { Absence, Fund, Person }
import ./values { Name }

pub fn person(name: Name, person: Person) -> Text {
  role = if person.is_buyer { "yes" } else { "no" }
  "{name} department={person.department} limit={person.limit} buyer={role}"
    + " stand_ins={person.stand_ins.join(",")} away={person.absences.map(absence).join(",")}"
}

fn absence(period: Absence) -> Text { "{time.format(period.from)}/{time.format(period.until)}" }

pub fn fund(name: Name, fund: Fund) -> Text {
  stages = fund.stages.map(stage => "{stage.name}:{stage.threshold}:{stage.signers.join(",")}")
  "{name} {stages.join(" ")}"
}

// Questions and services for the scenes, and ways to put them in the directory and read them back.
import calls { Edit }
import time { Date, TimeOfDay }
import server/scenarios { TestClient }
import ../../share/helpers { at, open_on }
import ../../share/question { Question, Wording }
import ../../share/schedule { Days, Mark, Opening, Schedule, Weekday }
import ../../share/service { Condition, Conditions, Details, Kind, Name, Service }
import ../flags
import ../questions
import ../samples
import ../services
import ./team { invited, signed_in }

pub const photo_id = Wording { prompt: "Do you have ID?", if_yes: "have ID", if_no: "have no ID" }
pub const pet = Wording { prompt: "Is a pet with you?", if_yes: "have a pet", if_no: "have no pet" }

pub const adult = Wording {
  prompt: "Are you an adult?",
  if_yes: "are adults",
  if_no: "are under 18",
}

pub fn add_question(coordinator: TestClient, wording: Wording) -> Question {
  Question { id: coordinator.send(Server.questions.add(wording)), wording }
}

pub fn needs(question: Question, needs_yes: Bool) -> Condition {
  Condition { question_id: question.id, needs_yes }
}

// A service with no conditions. Unless it's told otherwise, it's a bed that opens every day.
pub fn one_opening(
  name: Name,
  opens: TimeOfDay?,
  closes: TimeOfDay?,
  last_entry: TimeOfDay? = none,
  days: Days = Weekday.all,
  kind: Kind = :bed,
  closed_through: Date? = none,
) -> Details {
  openings = [Opening { id: 1, days, opens, closes, last_entry }]
  Details { name, kind, schedule: Schedule { openings, closed_through } }
}

// It's open every night from seven to seven.
pub fn shelter(name: Name, conditions: Conditions = []) -> Details {
  Details { ..one_opening(name, at(19), at(7)), conditions }
}

// The first is from 5 to 7 PM, with last entry at 6:30, and the second ends at 9.
pub fn two_sittings(second_opens: TimeOfDay) -> Details {
  openings = [
    Opening { id: 1, days: [:monday], opens: at(17), closes: at(19), last_entry: at(18, 30) },
    Opening { id: 2, days: [:monday], opens: second_opens, closes: at(21) },
  ]

  Details { name: "Cafe", kind: :meal, schedule: Schedule { openings } }
}

// The admin adds it. Returns its id.
pub fn add_service(details: Details) -> Text {
  signed_in("admin").send(Server.services.add(details))
}

pub fn details_of(reader: TestClient, id: Str) -> Details {
  reader.send(Server.services.one(id)).details
}

pub fn mark_on(reader: TestClient, id: Str) -> Mark? { reader.send(Server.services.one(id)).mark }

pub fn load_samples() { signed_in("admin").send(Server.samples.load()) }

pub fn sample_named(reader: TestClient, name: Str) -> Service {
  listed = reader.send(Server.services.directory()).services
  listed.first_where(it => it.details.name == name) else panic("no sample has that name")
}

pub fn close_sample(name: Str, through: Date) {
  admin = signed_in("admin")
  service = sample_named(admin, name)
  var closed = copy service.details
  closed.schedule.closed_through = through
  _ = admin.send(Server.services.update(service.id, Edit.of(service.details, closed)))
}

pub data Town { admin: TestClient, age: Question, inn_id: Text }

// Age matters to three of Monday's shelters, ID to two and a pet to one. If the two that open on
// Tuesday or the clinic were counted too, another question would come first.
pub fn set_up_town() -> Town {
  admin = signed_in("admin")
  (animal, id, age) =
    (add_question(admin, pet), add_question(admin, photo_id), add_question(admin, adult))
  (tuesday, daytime) = (open_on([:tuesday], 19, 7), open_on(Weekday.all, 9, 17))
  ids = [
    shelter("Inn", [needs(age, true), needs(id, true)]),
    shelter("Lodge", [needs(age, true), needs(id, true), needs(animal, false)]),
    shelter("Nest", [needs(age, false)]),
    Details { ..shelter("Chapel", [needs(id, true)]), schedule: tuesday },
    Details { ..shelter("Barn", [needs(id, true)]), schedule: tuesday },
    Details { name: "Clinic", kind: :clinic, schedule: daytime, conditions: [needs(id, true)] },
  ].map(details => admin.send(Server.services.add(details)))

  Town { admin, age, inn_id: ids[0] }
}

// Vi has flagged the inn, with a note.
pub data Flagged { admin: TestClient, vi: TestClient, inn_id: Text, flag_id: Text }

pub fn set_up_flag() -> Flagged {
  (admin, vi) = (signed_in("admin"), invited("vi"))
  inn_id = admin.send(Server.services.add(shelter("Inn")))
  flag_id = vi.send(Server.flags.raise(inn_id, :hours, "The door was locked at eight."))
  Flagged { admin, vi, inn_id, flag_id }
}

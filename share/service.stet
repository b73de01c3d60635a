// An outside service, as coordinators describe it.
import ./flag { Problem }
import ./question { Question }
import ./schedule { Mark, Schedule }

pub table Kind | label: Str {
  bed          | "Bed"
  meal         | "Meal"
  clinic       | "Clinic"
  washing      | "Shower or laundry"
  advice       | "Advice"
}

pub type Name = Text
  where not it.is_blank() and it.char_count() <= 100, "Enter a name of up to 100 characters."

pub type Line = Text where it.char_count() <= 200, "Keep this to 200 characters."
pub type Notes = Text where it.char_count() <= 1_000, "Keep this to 1,000 characters."

// A guest gets in only if this is their answer to the question.
pub data Condition { question_id: Text, needs_yes: Bool }

pub type Conditions = List<Condition>
  where Set.of(it.map(condition => condition.question_id)).size == it.size,
    "Use each question only once."

pub data Details {
  name: Name,
  kind: Kind,
  address: Line = "",
  phone: Line = "",
  notes: Notes = "",
  schedule: Schedule,
  conditions: Conditions = [],
}

pub data Service {
  key id: Text,
  details: Details,
  checked_by: Text,  // the coordinator who last saved the entry, or said that it's right
  checked_at: Moment,
  is_sample: Bool = false,
  warnings: List<Problem> = [],  // what its open flags are about
  mark: Mark? = none,
}

// The page gets all of this at once and narrows it there, so no request says what a guest needs.
pub data Directory { services: List<Service>, questions: List<Question> }

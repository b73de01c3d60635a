// A made-up town to practice on. Its addresses and phone numbers aren't real.
import time { TimeOfDay }
import ../share/question { Wording }
import ../share/schedule { Days, Opening, Schedule, Weekday }
import ../share/service { Condition, Conditions, Details, Kind, Line, Name, Notes }

pub table Topic | prompt: Str                           | if_yes: Str                  | if_no: Str                     | is_sensitive: Bool {
  adult         | "Are you 18 or older?"                | "are 18 or older"            | "are under 18"                 | false
  photo_id      | "Do you have photo ID with you?"      | "have photo ID"              | "have no photo ID"             | false
  children      | "Are any children with you?"          | "have children with them"    | "have no children with them"   | false
  pet           | "Is a pet with you?"                  | "have a pet"                 | "have no pet"                  | false
  local         | "Do you usually stay in this county?" | "stay in this county"        | "stay elsewhere"               | false
  veteran       | "Have you served in the military?"    | "have served"                | "haven't served"               | false
  woman         | "Would a women-only place suit you?"  | "can use a women-only place" | "can't use a women-only place" | true
  sober         | "Could you pass a breath test?"       | "can pass a breath test"     | "can't pass a breath test"     | true
  insured       | "Do you have health insurance?"       | "have insurance"             | "have no insurance"            | true
}

pub fn Topic.wording(self) -> Wording {
  Wording { prompt: @prompt, if_yes: @if_yes, if_no: @if_no, is_sensitive: @is_sensitive }
}

pub data Sample {
  name: Name,
  kind: Kind,
  address: Line,
  notes: Notes = "",
  days: Days = Weekday.all,
  hours: List<(Int, Int)>,
  last_entry: TimeOfDay? = none,
  needs_yes: List<Topic> = [],
  needs_no: List<Topic> = [],
}

const weekdays: Days = [:monday, :tuesday, :wednesday, :thursday, :friday]

pub const samples: List<Sample> = [
  Sample {
    name: "Harbor Night Shelter",
    kind: :bed,
    address: "14 Wharf Street",
    notes: "Line up at the blue side door. Beds go by 9 PM on cold nights.",
    hours: [(19, 7)],
    last_entry: TimeOfDay.of(21, 0, 0),
    needs_yes: [:adult, :photo_id],
    needs_no: [:children, :pet],
  },
  Sample {
    name: "Juniper House",
    kind: :bed,
    address: "Call for the address",
    notes: "They'll send a taxi after dark.",
    hours: [(17, 9)],
    needs_yes: [:adult, :woman],
  },
  Sample {
    name: "The Lantern",
    kind: :bed,
    address: "220 Mill Road",
    notes: "Ring the night bell. The 12 bus stops outside.",
    hours: [(18, 8)],
    needs_no: [:adult],
  },
  Sample {
    name: "Maple Family Lodge",
    kind: :bed,
    address: "8 Orchard Lane",
    hours: [(16, 10)],
    needs_yes: [:children, :local],
    needs_no: [:pet],
  },
  Sample {
    name: "Fresh Start Dormitory",
    kind: :bed,
    address: "71 Foundry Avenue",
    hours: [(20, 6)],
    needs_yes: [:adult, :sober],
    needs_no: [:children],
  },
  Sample {
    name: "Armory Weekend Cots",
    kind: :bed,
    address: "1 Parade Square",
    notes: "Pets sleep in crates beside their owners.",
    days: [:friday, :saturday, :sunday],
    hours: [(21, 6)],
    needs_yes: [:adult],
  },
  Sample {
    name: "St. Brendan's Kitchen",
    kind: :meal,
    address: "35 Chapel Street",
    notes: "There's always a vegetarian dish.",
    hours: [(7, 9), (17, 20)],
    needs_no: [:pet],
  },
  Sample {
    name: "Riverside Soup Van",
    kind: :meal,
    address: "Under the Fifth Street bridge",
    days: [:tuesday, :thursday, :saturday],
    hours: [(20, 22)],
  },
  Sample {
    name: "Veterans' Hall Supper",
    kind: :meal,
    address: "402 Liberty Avenue",
    days: weekdays,
    hours: [(18, 20)],
    needs_yes: [:veteran, :photo_id],
  },
  Sample {
    name: "Eastside Free Clinic",
    kind: :clinic,
    address: "90 Garden Street",
    notes: "Bring any medicines that you take.",
    days: weekdays,
    hours: [(9, 19)],
    needs_yes: [:local],
    needs_no: [:insured],
  },
  Sample {
    name: "Street Nurse Van",
    kind: :clinic,
    address: "Library parking lot",
    days: [:monday, :wednesday, :saturday],
    hours: [(18, 23)],
  },
  Sample {
    name: "Suds Showers and Laundry",
    kind: :washing,
    address: "17 Canal Street",
    notes: "Towels and soap are free.",
    hours: [(8, 21)],
    needs_yes: [:adult],
  },
  Sample {
    name: "Housing Rights Desk",
    kind: :advice,
    address: "Courthouse, room 104",
    days: [:tuesday, :thursday],
    hours: [(10, 16)],
    needs_yes: [:local],
  },
]

// `question_ids` has the id of each topic's question.
pub fn Sample.details(self, question_ids: Map<Topic, Text>) -> Details {
  claim every it in result.conditions {
    any topic: Topic { question_ids.get(topic) == it.question_id }
  }

  conditions = (@needs_yes + @needs_no).map(topic => Condition {
    question_id: question_ids.get(topic) else panic("every topic has a question"),
    needs_yes: @needs_yes.has(topic),
  })

  openings = @hours.map(((opens, closes)) => Opening {
    id: opens,
    days: @days,
    opens: TimeOfDay.of(opens, 0, 0),
    closes: TimeOfDay.of(closes, 0, 0),
    last_entry: @last_entry,
  })

  Details {
    name: @name,
    kind: @kind,
    address: @address,
    phone: "555-0100",
    notes: @notes,
    schedule: Schedule { openings },
    conditions: Conditions.of(conditions) else panic("no sample uses a topic twice"),
  }
}

import ../../share/helpers { open_on }
import ../../share/question { Wording }
import ../../share/service { Conditions, Details }

fn asking(id: Str, is_sensitive: Bool = false) -> Question {
  Question { id, wording: Wording { prompt: "?", if_yes: "do", if_no: "don't", is_sensitive } }
}

// "+id -pet" is a place for guests who have ID and no pet.
fn place(needs: Str, availability: Availability = :opens_at(none, none)) -> Candidate {
  listed = needs.words()
    .list()
    .map(word => Condition { question_id: word[1..], needs_yes: word[0] == '+' })
  conditions = Conditions.of(listed) else panic("each question is used once")
  details = Details { name: "Inn", kind: :bed, schedule: open_on([:monday], 19, 7), conditions }
  service = Service { id: needs, details, checked_by: "", checked_at: Moment.epoch() }
  Candidate { service, availability }
}

fn said(pairs: [(Text, Reply)]) -> Replies { Map.of(pairs, pair => pair) }

test "a service is possible until every condition is met, or one isn't" {
  inn = place("+id -pet")
  expect inn.verdict(said([])) is :possible
  expect inn.verdict(said([("id", :yes), ("pet", :skipped)])) is :possible
  expect inn.verdict(said([("id", :yes), ("pet", :no)])) is :suitable
  expect inn.verdict(said([("id", :skipped), ("pet", :yes)])) is :ruled_out
  expect place("").verdict(said([])) is :suitable
  expect place("", :over_for_today).verdict(said([])) is :ruled_out
}

test "a reason names just the conditions that decide the matter, and the hours too" {
  (id, pet) = (
    Condition { question_id: "id", needs_yes: true },
    Condition { question_id: "pet", needs_yes: false },
  )
  expect place("+id -pet").reason(said([("id", :yes), ("pet", :no)])) == :all_met([id, pet])
  expect place("+id -pet").reason(said([("id", :yes), ("pet", :skipped)])) == :not_known([pet])
  expect place("+id -pet", :over_for_today).reason(said([("id", :no)]))
    == :kept_out(:over_for_today, [id])
}

test "only the services that are left count toward the next question" {
  questions = ["age", "id", "pet"].map(id => asking(id))
  places = [
    place("+age +id"), place("+age -id"), place("-age -pet"), place("+id", :not_on(:monday)),
  ]
  expect next_question(questions, places, said([]))?.id == "age"
  expect next_question(questions, places, said([("age", :no)]))?.id == "pet"
  expect next_question(questions, places, said([("age", :skipped)]))?.id == "id"
  expect next_question(questions, places, said([("age", :no), ("pet", :skipped)])) is none
  expect next_question(questions, [], said([])) is none
}

test "a sensitive question loses a tie, but not a count" {
  questions = [asking("sober", is_sensitive: true), asking("id"), asking("pet")]
  expect next_question(questions, [place("+sober -pet +id")], said([]))?.id == "id"
  expect next_question(questions, [place("+sober +id"), place("+sober")], said([]))?.id == "sober"
}

// No claim can say what markup shows. So this reads the real screen after each press, in made-up
// towns, and compares it with a plain model that shares no code with the page.
import calls { Edit }
import test_tabs { BrowserTab, css }
import time { Date }
import server/scenarios { TestClient, wait }
import ../share/question { Question, Wording }
import ../share/schedule { Schedule, Weekday, open_on }
import ../share/service { Conditions, Details, Name }
import ./account { signed_in }
import ./finder { asked, looking_for_a_bed }
import ./main { play }
import ./questions { add_question }
import ./services { needs }

with scenarios, test_tabs

// From the oldest question to the newest. Only the first is sensitive.
type Topic = sober | adult | alone
type Need = nothing | yes | no

// It's Monday, just after 9 in the morning.
table Hours | why_not_today: Str?     | why_not_tuesday: Str? {
  nightly   | none                    | none
  mondays   | none                    | "Doesn't open on Tuesdays."
  breakfast | "Has closed for today." | none
  reopening | "Closed through Mar 1." | none
}

data Place { is_bed: Bool, hours: Hours, needs: [Need; 3] }

type Said = yes | no | skipped
type Step = say(Said) | take_back(Topic) | reword(Topic) | other_kind | other_day

data Model {
  places: List<Place>,
  wants_bed: Bool = true,
  is_for_today: Bool = true,
  said: Map<Topic, Said> = Map(),
  rewordings: [Int; 3] = [0; 3],
}

fn Model.wording(self, topic: Topic) -> Wording {
  Wording {
    prompt: "Are you {topic.name} ({@rewordings[Int(topic)]})?",
    if_yes: "are {topic.name}",
    if_no: "aren't {topic.name}",
    is_sensitive: topic is :sober,
  }
}

// Returns the place's group, and its reason.
fn Model.judge(self, place: Place) -> (Text, Text) {
  var met = List<Text>(), unmet = List<Text>(), unknown = List<Text>()
  for topic in Topic.all {
    need = place.needs[Int(topic)]
    phrase: Text = if need is :yes { "are {topic.name}" } else { "aren't {topic.name}" }
    match (need, @said.get(topic)) {
      (:nothing, _) => {}
      (_, none) => unknown.push(phrase)
      (_, some(:skipped)) => unknown.push("{phrase} (skipped)")
      (:yes, some(:yes)) | (:no, some(:no)) => met.push(phrase)
      else => unmet.push(phrase)
    }
  }

  var against = List<Text>()
  closure = if @is_for_today { place.hours.why_not_today } else { place.hours.why_not_tuesday }
  if closure is some(sentence) { against.push(sentence) }
  if not unmet.is_empty() { against.push("Only for guests who {all_of(unmet)}.") }

  if not against.is_empty() { return ("ruled_out", against.join(" ")) }
  if not unknown.is_empty() { return ("possible", "Only if they {all_of(unknown)}.") }
  ("suitable", if met.is_empty() { "Anyone can go." } else { "Fits, since they {all_of(met)}." })
}

fn all_of(phrases: [Text]) -> Text {
  if phrases is [a, b, c] { "{a}, {b}, and {c}" } else { phrases.join(" and ") }
}

fn Model.affected_by(self, topic: Topic) -> Int {
  @places.count(
    it => it.is_bed == @wants_bed
      and it.needs[Int(topic)] != :nothing
      and @judge(it).0 != "ruled_out"
  )
}

fn Model.next_topic(self) -> Topic? {
  worth_asking = Topic.all.filter(it => not @said.has(it) and @affected_by(it) > 0)
  worth_asking.min_by(it => (-@affected_by(it), it is :sober, Int(it)))
}

fn expect_screen(tab: BrowserTab, model: Model) {
  expect asked(tab)
    == (model.next_topic().map(it => Text(model.wording(it).prompt)) else "Nothing more to ask")
  for group in ["suitable", "possible", "ruled_out"] {
    var lines = List<Text>()
    for number, place in model.places {
      (its_group, reason) = model.judge(place)
      if place.is_bed == model.wants_bed and its_group == group {
        lines += ["Place {number}", reason]
      }
    }

    expect tab.texts(css(".{group} h3, .{group} .reason")) == lines
  }
}

fn details_of(place: Place, name: Name, questions: [Question]) -> Details {
  nightly = open_on(Weekday.all, 19, 7)
  schedule = match place.hours {
    :nightly => nightly
    :mondays => open_on([:monday], 19, 7)
    :breakfast => open_on(Weekday.all, 7, 9)
    :reopening => Schedule { ..nightly, closed_through: Date { year: 2027, month: 3, day: 1 } }
  }

  listed = Topic.all
    .filter(it => place.needs[Int(it)] != :nothing)
    .map(it => needs(questions[Int(it)], place.needs[Int(it)] is :yes))
  conditions = Conditions.of(listed) else panic("each topic is used once")
  Details { name, kind: if place.is_bed { :bed } else { :meal }, schedule, conditions }
}

fn take_step(
  step: Step,
  edit model: Model,
  tab: BrowserTab,
  admin: TestClient,
  questions: [Question],
) {
  match step {
    :say(said) => if model.next_topic() is some(topic) {
      tab.click(["Yes", "No", "Skip"][Int(said)])
      model.said[topic] = said
    }
    :take_back(topic) => if model.said.swap_remove(topic) is not none {
      tab.click("Take back {model.wording(topic).prompt}")
    }
    :reword(topic) => {
      before = model.wording(topic)
      model.rewordings[Int(topic)] += 1
      _ = model.said.swap_remove(topic)
      _ = admin.send(
        Server.questions.reword(questions[Int(topic)].id, Edit.of(before, model.wording(topic)))
      )
      wait(15s)
    }
    :other_kind => {
      model.wants_bed = not model.wants_bed
      tab.click(if model.wants_bed { "Bed" } else { "Meal" })
    }
    :other_day => {
      model.is_for_today = not model.is_for_today
      tab.click(if model.is_for_today { "Today" } else { "Tue" })
    }
  }
}

// The guest answers after each step too, or few runs would get far into the questions.
test "the screen agrees with a plain model after every press" (
  places: [Place; 6],
  steps: [(Said, Step); 4],
) {
  set_time_limit(5m)
  play(() => {
    admin = signed_in("admin")
    var model = Model { places }
    questions = Topic.all.map(topic => add_question(admin, model.wording(topic)))
    for number, place in places {
      name = Name.of("Place {number}") else panic("that's short enough")
      _ = admin.send(Server.services.add(details_of(place, name, questions)))
    }

    tab = looking_for_a_bed(admin)
    expect_screen(tab, model)
    for step in steps.flat_map(((said, other)) => [Step.say(said), other]) {
      take_step(step, edit model, tab, admin, questions)
      expect_screen(tab, model)
    }
  })
}

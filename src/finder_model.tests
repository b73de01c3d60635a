// No claim can say what markup shows. So this reads the real screen after each press, in made-up
// towns, and compares it with a plain model that shares no code with the page.
import calls { Edit }
import test_tabs { BrowserTab, css, role }
import time { Date }
import server/scenarios { TestClient, wait }
import ../share/helpers { at, open_on }
import ../share/question { Question, Wording }
import ../share/schedule { Opening, Schedule, Weekday }
import ../share/service { Conditions, Details, Name }
import ./helpers/entries { add_question, adult, needs }
import ./helpers/screens { asked, looking_for }
import ./helpers/team { signed_in }
import ./main { play }
import ./questions
import ./services

with scenarios, test_tabs

// From the oldest question to the newest. Only the first is sensitive.
type Topic = sober | adult | alone
type Need = nothing | yes | no

// It's Monday, just after 9 in the morning. A late breakfast ends at 9:02.
table Hours | why_not_today: Str?           | why_not_tuesday: Str?       | opens: Str {
  nightly   | none                          | none                        | "7:00 PM"
  mondays   | none                          | "Doesn't open on Tuesdays." | "7:00 PM"
  breakfast | "Has closed for today."       | none                        | "7:00 AM"
  late      | none                          | none                        | "7:00 AM"
  reopening | "Closed through Mar 1, 2027." | none                        | "7:00 PM"
}

data Place { is_bed: Bool, hours: Hours, needs: [Need; 3] }

type Said = yes | no | skipped
type Step = say(Said) | take_back(Topic) | other_kind | other_day

type PlaceNumber = Int where 0 <= it < 6

// What can happen while the volunteer is talking to the guest.
type News = reword(Topic) | change_kind(PlaceNumber) | two_minutes_pass

data Model {
  places: List<Place>,
  wants_bed: Bool = true,
  is_for_today: Bool = true,
  is_past_two_minutes: Bool = false,
  said: Map<Topic, Said> = Map(),
  rewordings: [Int; 3] = [0; 3],
}

fn Model.wording(self, topic: Topic) -> Wording {
  Wording {
    prompt: "Are you {topic.name} ({@rewordings[Int(topic)]})?",
    if_yes: "are {topic.name}",
    if_no: "aren't {topic.name}",
    is_sensitive: topic is :sober,
  }
}

// Returns the place's group, and its reason.
fn Model.judge(self, place: Place) -> (Text, Text) {
  var met = List<Text>(), unmet = List<Text>(), unknown = List<Text>()
  for topic in Topic.all {
    need = place.needs[Int(topic)]
    phrase: Text = if need is :yes { "are {topic.name}" } else { "aren't {topic.name}" }
    match (need, @said.get(topic)) {
      (:nothing, _) => {}
      (_, none) => unknown.push(phrase)
      (_, some(:skipped)) => unknown.push("{phrase} (skipped)")
      (:yes, some(:yes)) | (:no, some(:no)) => met.push(phrase)
      else => unmet.push(phrase)
    }
  }

  var against = List<Text>()
  why_not = if @is_for_today { place.hours.why_not_today } else { place.hours.why_not_tuesday }
  if why_not is some(sentence) { against.push(sentence) }
  if place.hours is :late and @is_for_today and @is_past_two_minutes {
    against.push("Has closed for today.")
  }

  if not unmet.is_empty() {
    against.push("Only for guests who {all_of(unmet)}.")
  } else if @is_for_today and not against.is_empty() {
    against.push("Next chance: Tuesday at {place.hours.opens}.")
  }

  if not against.is_empty() { return ("ruled_out", against.join(" ")) }
  if not unknown.is_empty() { return ("possible", "Only if they {all_of(unknown)}.") }
  ("suitable", if met.is_empty() { "Anyone can go." } else { "Fits, since they {all_of(met)}." })
}

// How many hours after Monday's 9 AM the guest is told to go, or a week's if they aren't.
fn Model.hours_to_wait(self, place: Place) -> Int {
  (group, reason) = @judge(place)
  is_breakfast = place.hours.opens == "7:00 AM"
  if group != "ruled_out" and @is_for_today {
    return if is_breakfast { 0 } else { 10 }
  }

  if group == "ruled_out" and not reason.contains("Next chance") { return 168 }
  if is_breakfast { 22 } else { 34 }
}

fn all_of(phrases: [Text]) -> Text {
  if phrases is [a, b, c] { "{a}, {b}, and {c}" } else { phrases.join(" and ") }
}

fn Model.affected_by(self, topic: Topic) -> Int {
  @places.count(
    it => it.is_bed == @wants_bed
      and it.needs[Int(topic)] != :nothing
      and @judge(it).0 != "ruled_out"
  )
}

fn Model.next_topic(self) -> Topic? {
  worth_asking = Topic.all.filter(it => not @said.has(it) and @affected_by(it) > 0)
  worth_asking.min_by(it => (-@affected_by(it), it is :sober, Int(it)))
}

fn Model.prompt(self) -> Text? { @next_topic().map(it => Text(@wording(it).prompt)) }

fn expect_screen(tab: BrowserTab, model: Model) {
  expect tab.address() == "/" and tab.title() == "Who Can Help Tonight"
  expect asked(tab) == (model.prompt() else "Nothing more to ask")
  for group in ["suitable", "possible", "ruled_out"] {
    var rows = List<(Int, Text, Text)>()
    for number, place in model.places {
      (its_group, reason) = model.judge(place)
      if place.is_bed == model.wants_bed and its_group == group {
        rows.push((model.hours_to_wait(place), "Place {number}", reason))
      }
    }

    expect tab.texts(css(".{group} h3, .{group} .reason"))
      == rows.sorted().flat_map(((_, name, reason)) => [name, reason])
  }
}

fn details_of(place: Place, number: Int, questions: [Question]) -> Details {
  name = Name.of("Place {number}") else panic("that's short enough")
  nightly = open_on(Weekday.all, 19, 7)
  schedule = match place.hours {
    :nightly => nightly
    :mondays => open_on([:monday], 19, 7)
    :breakfast => open_on(Weekday.all, 7, 9)
    :late => Schedule {
      openings: [Opening { id: 1, days: Weekday.all, opens: at(7), closes: at(9, 2) }],
    }
    :reopening => Schedule { ..nightly, closed_through: Date { year: 2027, month: 3, day: 1 } }
  }

  listed = Topic.all
    .filter(it => place.needs[Int(it)] != :nothing)
    .map(it => needs(questions[Int(it)], place.needs[Int(it)] is :yes))
  conditions = Conditions.of(listed) else panic("each topic is used once")
  Details { name, kind: if place.is_bed { :bed } else { :meal }, schedule, conditions }
}

fn take_step(step: Step, edit model: Model, tab: BrowserTab) {
  match step {
    :say(said) => if model.next_topic() is some(topic) {
      tab.click(["Yes", "No", "Skip"][Int(said)])
      model.said[topic] = said
    }
    :take_back(topic) => if model.said.swap_remove(topic) is not none {
      tab.click("Take back {model.wording(topic).prompt}")
    }
    :other_kind => {
      model.wants_bed = not model.wants_bed
      tab.click(if model.wants_bed { "Bed" } else { "Meal" })
    }
    :other_day => {
      model.is_for_today = not model.is_for_today
      tab.click(if model.is_for_today { "Today" } else { "Tue" })
    }
  }
}

// The server's side of a model's town.
data Office { admin: TestClient, questions: List<Question>, service_ids: List<Text> }

// A reply can be entered only if the question is still the one that the guest heard.
fn interrupt(news: News, edit model: Model, tab: BrowserTab, office: Office) {
  read_out = model.prompt()
  bring_about(news, edit model, office)
  is_still_asked = read_out is not none and model.prompt() == read_out
  expect ["Yes", "No", "Skip"].all(reply => tab.is_visible(role(:button, reply)) == is_still_asked)
  if model.prompt() is not none and not is_still_asked { tab.click("Show the new question") }
}

fn bring_about(news: News, edit model: Model, office: Office) {
  match news {
    :reword(topic) => {
      before = model.wording(topic)
      model.rewordings[Int(topic)] += 1
      _ = model.said.swap_remove(topic)
      change = Edit.of(before, model.wording(topic))
      _ = office.admin.send(Server.questions.reword(office.questions[Int(topic)].id, change))
      wait(15s)
    }
    :change_kind(number) => {
      before = details_of(model.places[number], number, office.questions)
      model.places[number].is_bed = not model.places[number].is_bed
      change = Edit.of(before, details_of(model.places[number], number, office.questions))
      _ = office.admin.send(Server.services.update(office.service_ids[number], change))
      wait(15s)
    }
    :two_minutes_pass => {
      model.is_past_two_minutes = true
      wait(2m)
    }
  }
}

// The guest answers in each round, or few runs would get far into the questions.
test "the screen agrees with a plain model after every press" (
  places: [Place; 6],
  rounds: [(Said, News, Step); 4],
) {
  set_time_limit(5m)
  play(() => {
    admin = signed_in("admin")
    var model = Model { places }
    questions = Topic.all.map(topic => add_question(admin, model.wording(topic)))
    var office = Office { admin, questions, service_ids: [] }
    for number, place in places {
      office.service_ids.push(admin.send(Server.services.add(details_of(place, number, questions))))
    }

    tab = looking_for("Bed", admin)
    expect_screen(tab, model)
    for (said, news, step) in rounds {
      take_step(:say(said), edit model, tab)
      expect_screen(tab, model)
      interrupt(news, edit model, tab, office)
      expect_screen(tab, model)
      take_step(step, edit model, tab)
      expect_screen(tab, model)
    }
  })
}

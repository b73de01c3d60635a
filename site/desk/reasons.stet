// Why a service is suitable, possible or ruled out, in words that can be read to the guest.
import locale
import time
import ../../share/question { Question }
import ../../share/schedule { Availability, Chance, When, weekday_of }
import ../../share/service { Condition, Service }
import ./matching { Candidate, Replies, Verdict }
import ../src/clock
import ../src/words

pub table heading(verdict: Verdict) -> Str {
  :suitable  => "Suitable"
  :possible  => "Possible"
  :ruled_out => "Ruled out"
}

// All that's said of a service, in the order that it's said, both in the list and in a flag's line.
pub data Summary { verdict: Verdict, timing: Text?, mark: Text?, reason: Text }

pub fn summarize(
  candidate: Candidate,
  when: When,
  questions: [Question],
  replies: Replies,
) -> Summary {
  verdict = candidate.verdict(replies)
  Summary {
    verdict,
    timing: if verdict is :ruled_out { none } else { timing(candidate.availability) },
    mark: marked_full(candidate.service),
    reason: in_words(candidate, when, questions, replies),
  }
}

pub fn Summary.parts(self) -> List<Text> {
  [some(Text(heading(@verdict))), @timing, @mark, some(@reason)].filter_map(it => it)
}

fn in_words(candidate: Candidate, when: When, questions: [Question], replies: Replies) -> Text {
  match candidate.reason(replies) {
    :all_met(conditions) => why_suitable(conditions, questions)
    :not_known(conditions) => why_possible(conditions, questions, replies)
    :kept_out(no_way_in, unmet) =>
      why_ruled_out(no_way_in, unmet, candidate.next_chance(when, replies), questions)
  }
}

fn why_suitable(conditions: [Condition], questions: [Question]) -> Text {
  if conditions.is_empty() { return "Anyone can go." }
  "Fits, since they {words.phrases(conditions, questions)}."
}

fn why_possible(conditions: [Condition], questions: [Question], replies: Replies) -> Text {
  unknown = conditions.map(condition => {
    phrase = words.phrase(condition, questions)
    if replies.has(condition.question_id) { "{phrase} (skipped)" } else { phrase }
  })

  "Only if they {locale.list(unknown)}."
}

// If it's both closed and not for this guest, both are said, so that they don't try another day.
fn why_ruled_out(
  no_way_in: Availability?,
  unmet: [Condition],
  next: Chance?,
  questions: [Question],
) -> Text {
  var sentences = List<Text>()
  if no_way_in is some(availability) and timing(availability) is some(why) {
    sentences.push("{why}.")
  }

  if not unmet.is_empty() {
    sentences.push("Only for guests who {words.phrases(unmet, questions)}.")
  }

  if next is some(chance) { sentences.push(next_chance(chance)) }
  sentences.join(" ")
}

// This is none unless a mark still lasts.
fn marked_full(service: Service) -> Text? {
  mark = try service.details.schedule.lasting_mark(service.mark, clock.now)
  "Marked full by {mark.made_by} at {locale.moment_time(mark.at)}."
}

// A day's name would be taken for this week's, so one that's further off has its date.
fn next_chance(chance: Chance) -> Text {
  is_this_week = time.days_between(clock.today, chance.day) < 7
  day: Text = if is_this_week { weekday_of(chance.day).long } else { locale.date(chance.day) }
  opens = chance.opens else return "Next chance: {day}."
  "Next chance: {day} at {locale.time(opens)}."
}

// This is none for a place that's only full, since its mark says so.
fn timing(availability: Availability) -> Text? {
  match availability {
    :open_now(:at(until, some(again))) =>
      "Open until {locale.time(until)}, and again at {locale.time(again)}"
    :open_now(:at(until, none)) => "Open now, until {locale.time(until)}"
    :open_now(:last_entry(last, some(again))) =>
      "Last entry {locale.time(last)}, and again at {locale.time(again)}"
    :open_now(:last_entry(last, none)) => "Open now, last entry {locale.time(last)}"
    :open_now(:not_listed) => "Open today"
    :open_now(:not_for_a_day) => "Open for the next 24 hours"
    :opens_at(some(start), some(last)) =>
      "Opens at {locale.time(start)}, last entry {locale.time(last)}"
    :opens_at(some(start), none) => "Opens at {locale.time(start)}"
    :opens_at(none, _) => "Open that day"
    :full => none
    :past_last_entry(last) => "Last entry was at {locale.time(last)}"
    :over_for_today => "Has closed for today"
    :over_for_tonight => "Not open again tonight"
    :not_on(day) => "Doesn't open on {day.long}s"
    :closed_through(last) => "Closed through {locale.date(last)}"
  }
}

// How days, hours and conditions are put into words.
import locale
import time { TimeOfDay }
import ../../share/question { Question }
import ../../share/schedule { Closure, Opening, Weekday }
import ../../share/service { Condition }

// Gives "Every day", "Mon–Fri" or "Mon, Wed, Sat".
pub fn days(open_days: [Weekday]) -> Text {
  var runs = List<(Weekday, Weekday)>()
  for day in Weekday.all.filter(it => open_days.has(it)) {
    if runs.last() is some((first, last)) and Int(last) + 1 == Int(day) {
      runs[runs.size - 1] = (first, day)
    } else {
      runs.push((day, day))
    }
  }

  runs.map(((first, last)) => run_of_days(first, last)).join(", ")
}

fn run_of_days(first: Weekday, last: Weekday) -> Text {
  match Int(last) - Int(first) {
    0 => "{first.short}"
    1 => "{first.short}, {last.short}"
    6 => "Every day"
    else => "{first.short}–{last.short}"
  }
}

pub fn hours(opens: TimeOfDay?, closes: TimeOfDay?) -> Text {
  match (opens, closes) {
    (some(start), some(end)) => "{locale.time(start)} to {locale.time(end)}"
    (some(start), none) => "from {locale.time(start)}"
    (none, some(end)) => "until {locale.time(end)}"
    (none, none) => "hours not listed"
  }
}

pub fn opening(times: Opening) -> Text {
  listed: Text = "{days(times.days)}, {hours(times.opens, times.closes)}"
  if times.last_entry is some(last) { "{listed}, last entry {locale.time(last)}" } else { listed }
}

pub fn closure(shown: Closure) -> Text {
  match shown {
    :through(last) => "Closed through {locale.date(last)}"
    :night_of(last) => "Closed through {locale.date(last)}, including that night"
  }
}

// Gives the words that finish "For guests who…".
pub fn phrase(condition: Condition, questions: [Question]) -> Text {
  // They're the words of the condition's own question, for the answer that it needs.
  claim if any listed in questions { listed.id == condition.question_id } {
    any listed in questions {
      listed.id == condition.question_id
        and result == if condition.needs_yes { listed.wording.if_yes } else { listed.wording.if_no }
    }
  }

  // A form may still hold a condition whose question another coordinator has just deleted.
  question =
    questions.first_where(it => it.id == condition.question_id) else return "(a deleted question)"

  Text(if condition.needs_yes { question.wording.if_yes } else { question.wording.if_no })
}

// Gives "have photo ID and are 18 or older".
pub fn phrases(conditions: [Condition], questions: [Question]) -> Text {
  locale.list(conditions.map(condition => phrase(condition, questions)))
}

pub fn who_may_come(conditions: [Condition], questions: [Question]) -> Text {
  if conditions.is_empty() { "Anyone" } else { "Guests who {phrases(conditions, questions)}" }
}

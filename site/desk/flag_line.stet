// The line that starts a flag's note, so that a coordinator knows what the finder said.
import time { Date }
import ../../share/question { Question }
import ../../share/service { Service }
import ../src/clock
import ./guest { Guest }
import ./matching { Candidate, marks_on }
import ./reasons { summarize }

// A note is saved, and a service's group and reason would give away the guest's answers. So this is
// its result for a guest who has said nothing. `day` is none for today.
pub fn finder_said(service: Service, questions: [Question], day: Date?) -> Text {
  var stranger = Guest()
  stranger.day = day
  (when, replies) = (stranger.when(clock.now), stranger.replies(questions))
  candidate = Candidate(service, marks_on([service]), when)
  line_of(summarize(candidate, when, questions, replies).parts())
}

// A run of blank space becomes one space, as it does on the screen.
fn line_of(parts: [Text]) -> Text {
  sentences =
    parts.filter(it => not it.is_empty()).map(it => if it.ends_with(".") { it } else { "{it}." })
  shortened("The finder said: {sentences.join(" ")}".words().list().join(" "))
}

const longest_line = 300

fn shortened(line: Str) -> Text {
  claim result.char_count() <= 300

  if line.char_count() <= longest_line { line } else { "{line.first_chars(longest_line - 1)}…" }
}

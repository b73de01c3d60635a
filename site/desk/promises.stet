// What matching.stet promises a guest. None of this runs: `stet prove` shows that it's true of any
// directory and any answers. It has definitions of its own, so that one slip can't change both.
import ../../share/question { Question }
import ../../share/service { Condition }
import ./guest { Guest }
import ./matching { Candidate, Replies, Reply }

// The guest gave this reply to the question with this id, in the words that it has now.
pub spec fn has_said(guest: Guest, questions: [Question], id: Str, reply: Reply) -> Bool {
  any answer in guest.answers {
    answer.question.id == id and answer.reply == reply and questions.has(answer.question)
  }
}

pub spec fn is_met(condition: Condition, replies: Replies) -> Bool {
  replies.get(condition.question_id) == some(if condition.needs_yes { :yes } else { :no })
}

pub spec fn is_contradicted(condition: Condition, replies: Replies) -> Bool {
  replies.get(condition.question_id) == some(if condition.needs_yes { :no } else { :yes })
}

pub spec fn services_affected(
  question: Question,
  candidates: [Candidate],
  replies: Replies,
) -> Int {
  candidates.count(candidate => is_affected(candidate, question, replies))
}

pub spec fn is_affected(candidate: Candidate, question: Question, replies: Replies) -> Bool {
  conditions = candidate.service.details.conditions
  candidate.availability is :open_now(_, _) | :opens_at(_)
    and (every condition in conditions { not is_contradicted(condition, replies) })
    and (any condition in conditions { condition.question_id == question.id })
}

// `after` is `before` with any number of questions skipped, even ones that had been answered.
pub proof fn skipping_rules_nothing_out(candidate: Candidate, before: Replies, after: Replies) {
  require every id: Text {
    after.get(id) == before.get(id) or after.get(id) == some(:skipped)
  }

  claim if candidate.verdict(after) is :ruled_out { candidate.verdict(before) is :ruled_out }
}

// `true_of_guest` has the questions to which the true answer is yes. However little an honest guest
// chooses to say, they aren't kept from a place that would take them, or promised one that won't.
pub proof fn no_guest_is_misled(candidate: Candidate, replies: Replies, true_of_guest: Set<Text>) {
  require every id: Text {
    replies.get(id) != some(if true_of_guest.has(id) { :no } else { :yes })
  }

  spec would_get_in = candidate.availability.is_open()
    and every condition in candidate.service.details.conditions {
      true_of_guest.has(condition.question_id) == condition.needs_yes
    }

  claim if would_get_in { candidate.verdict(replies) is not :ruled_out }
  claim if not would_get_in { candidate.verdict(replies) is not :suitable }
}

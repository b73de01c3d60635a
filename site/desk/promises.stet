// What the desk promises a guest. None of this runs: `stet prove` shows that it's true of any
// directory and any answers. It has definitions of its own, so that one slip can't change both.
import ../../share/open_hours { can_be_visited }
import ../../share/question { Question }
import ../../share/schedule { When }
import ../../share/service { Condition, Directory, Kind, Service }
import ./guest { Guest }
import ./matching { Candidate, Marks, Replies, Reply, Verdict }

// The guest gave this reply to the question with this id, in the words that it has now.
pub spec fn has_said(guest: Guest, questions: [Question], id: Str, reply: Reply) -> Bool {
  any answer in guest.answers {
    answer.question.id == id and answer.reply == reply and questions.has(answer.question)
  }
}

// It's of the kind that the guest needs, and it's real unless none of the services is.
pub spec fn is_considered(service: Service, kind: Kind?, services: [Service]) -> Bool {
  service.details.kind == kind
    and if any it in services { not it.is_sample } { not service.is_sample }
}

pub spec fn belongs_in(
  service: Service,
  guest: Guest,
  questions: [Question],
  marks: Marks,
  when: When,
) -> Verdict {
  is_refused = any it in service.details.conditions {
    has_said(guest, questions, it.question_id, if it.needs_yes { :no } else { :yes })
  }

  is_accepted = every it in service.details.conditions {
    has_said(guest, questions, it.question_id, if it.needs_yes { :yes } else { :no })
  }

  if is_refused or not can_be_visited(service.details.schedule, marks.get(service.id), when) {
    return :ruled_out
  }

  if is_accepted { :suitable } else { :possible }
}

// The guest has neither answered nor skipped it, in the words that it has now.
pub spec fn is_unasked(question: Question, guest: Guest, directory: Directory) -> Bool {
  not any answer in guest.answers {
    answer.question.id == question.id and directory.questions.has(answer.question)
  }
}

// How many of the services that are considered aren't ruled out, and have a condition on this
// question.
pub spec fn depending_on(
  question: Question,
  guest: Guest,
  directory: Directory,
  marks: Marks,
  when: When,
) -> Int {
  directory.services.count(
    service => is_considered(service, guest.kind, directory.services)
      and belongs_in(service, guest, directory.questions, marks, when) != :ruled_out
      and any it in service.details.conditions { it.question_id == question.id }
  )
}

// Whatever the directory and the day, going from `before` to `after` rules out no service.
pub spec fn loses_nothing(before: Guest, after: Guest) -> Bool {
  every directory: Directory {
    every marks: Marks {
      every when: When {
        every service in directory.services {
          if belongs_in(service, after, directory.questions, marks, when) is :ruled_out {
            belongs_in(service, before, directory.questions, marks, when) is :ruled_out
          }
        }
      }
    }
  }
}

// These say the same of matching.stet's candidates and replies.
pub spec fn is_met(condition: Condition, replies: Replies) -> Bool {
  replies.get(condition.question_id) == some(if condition.needs_yes { :yes } else { :no })
}

pub spec fn is_contradicted(condition: Condition, replies: Replies) -> Bool {
  replies.get(condition.question_id) == some(if condition.needs_yes { :no } else { :yes })
}

pub spec fn services_affected(
  question: Question,
  candidates: [Candidate],
  replies: Replies,
) -> Int {
  candidates.count(candidate => is_affected(candidate, question, replies))
}

pub spec fn is_affected(candidate: Candidate, question: Question, replies: Replies) -> Bool {
  conditions = candidate.service.details.conditions
  candidate.availability is :open_now(_) | :opens_at(_, _)
    and (every condition in conditions { not is_contradicted(condition, replies) })
    and (any condition in conditions { condition.question_id == question.id })
}

pub spec fn verdict_due(candidate: Candidate, replies: Replies) -> Verdict {
  conditions = candidate.service.details.conditions
  if candidate.availability is not :open_now(_) | :opens_at(_, _) { return :ruled_out }
  if any condition in conditions { is_contradicted(condition, replies) } { return :ruled_out }
  if every condition in conditions { is_met(condition, replies) } { :suitable } else { :possible }
}

// `after` is `before` with any number of questions skipped, even ones that had been answered.
pub proof fn skipping_rules_nothing_out(candidate: Candidate, before: Replies, after: Replies) {
  require every id: Text {
    after.get(id) == before.get(id) or after.get(id) == some(:skipped)
  }

  claim if candidate.verdict(after) is :ruled_out { candidate.verdict(before) is :ruled_out }
}

// `true_of_guest` has the questions to which the true answer is yes. However little an honest guest
// chooses to say, they aren't kept from a place that would take them, or promised one that won't.
pub proof fn no_guest_is_misled(candidate: Candidate, replies: Replies, true_of_guest: Set<Text>) {
  require every id: Text {
    replies.get(id) != some(if true_of_guest.has(id) { :no } else { :yes })
  }

  spec would_get_in = candidate.availability.is_open()
    and every condition in candidate.service.details.conditions {
      true_of_guest.has(condition.question_id) == condition.needs_yes
    }

  claim if would_get_in { candidate.verdict(replies) is not :ruled_out }
  claim if not would_get_in { candidate.verdict(replies) is not :suitable }
}

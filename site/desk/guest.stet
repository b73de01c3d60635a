// What's known of the guest who is at the desk. It lives in one view's memory, and nowhere else.
import time { Date }
import ../../share/open_hours { four_am }
import ../../share/question { Question }
import ../../share/schedule { LocalTime, When, midnight }
import ../../share/service { Kind }
import ./matching { Replies, Reply }
import ./promises { has_said, loses_nothing }

// `question` is as it was put to the guest.
pub data Answer { question: Question, reply: Reply }

// `day` is none for today. The answers last from one kind of help to the next, so that nobody is
// asked the same thing twice.
pub type Guest {
  pub kind: Kind? = none,
  pub day: Date? = none,
  pub readonly answers: List<Answer> = [],
}
  // No question has two answers.
  claim @answers.all_distinct(answer => answer.question.id)

pub fn Guest.new() -> Guest {
  claim result.answers.is_empty() and result.kind is none and result.day is none

  Guest {}
}

pub fn Guest.take_back(edit self, question_id: Str) {
  claim every answer: Answer {
    @answers.has(answer) == ((old @answers).has(answer) and answer.question.id != question_id)
  }

  claim @kind == old @kind and @day == old @day

  @answers.retain(answer => answer.question.id != question_id)
}

pub fn Guest.answer(edit self, question: Question, reply: Reply) {
  // It replaces any earlier answer to this question, and leaves the others as they were.
  claim every answer: Answer {
    @answers.has(answer)
      == if answer.question.id == question.id {
        answer == Answer { question, reply }
      } else {
        (old @answers).has(answer)
      }
  }

  claim @kind == old @kind and @day == old @day
  claim if reply is :skipped { loses_nothing(old self, self) }

  @take_back(question.id)
  @answers.push(Answer { question, reply })
}

// A coordinator may reword a question while a guest is at the desk. A yes to the old words isn't a
// yes to the new ones, so it no longer counts.
pub fn Guest.current_answers(self, questions: [Question]) -> List<Answer> {
  claim every answer: Answer {
    result.has(answer) == (@answers.has(answer) and questions.has(answer.question))
  }

  @answers.filter(answer => questions.has(answer.question))
}

pub fn Guest.replies(self, questions: [Question]) -> Replies {
  // A reply counts exactly when the guest gave it to that question, just as it reads now.
  claim every id: Text {
    every reply: Reply {
      (result.get(id) == some(reply)) == has_said(self, questions, id, reply)
    }
  }

  Map.of(@current_answers(questions), answer => (answer.question.id, answer.reply))
}

pub fn Guest.when(self, now: LocalTime) -> When {
  // The day that was chosen becomes today at its own 4 AM. Until then, all that's left of it
  // counts.
  claim if @day is some(chosen) and now.day.at(now.clock) < chosen.at(four_am) {
    result is :later(from)
      and from.day == chosen
      and from.day.at(from.clock) == max(now.day.at(now.clock), chosen.start_of_day())
  } else {
    result == :today(now)
  }

  day = @day else return :today(now)
  if day > now.day { return :later(LocalTime { day, clock: midnight }) }
  if day == now.day and now.is_small_hours() { :later(now) } else { :today(now) }
}

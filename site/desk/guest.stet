// What's known of the guest who is at the desk. It lives in one view's memory, and nowhere else.
import time { Date, TimeOfDay }
import ../../share/question { Question }
import ../../share/schedule { When }
import ../../share/service { Kind }
import ./matching { Replies, Reply }

// `question` is as it was put to the guest.
pub data Answer { question: Question, reply: Reply }

// `day` is none for today. The answers last from one kind of help to the next, so that nobody is
// asked the same thing twice.
pub data Guest { kind: Kind? = none, day: Date? = none, answers: List<Answer> = [] }

pub fn Guest.take_back(edit self, question_id: Str) {
  @answers.retain(answer => answer.question.id != question_id)
}

pub fn Guest.answer(edit self, question: Question, reply: Reply) {
  @take_back(question.id)
  @answers.push(Answer { question, reply })
}

// A coordinator may reword a question while a guest is at the desk. A yes to the old words isn't a
// yes to the new ones, so it no longer counts.
pub fn Guest.current_answers(self, questions: [Question]) -> List<Answer> {
  @answers.filter(answer => questions.has(answer.question))
}

pub fn Guest.replies(self, questions: [Question]) -> Replies {
  Map.of(@current_answers(questions), answer => (answer.question.id, answer.reply))
}

// The day that was chosen becomes today if midnight passes meanwhile.
pub fn Guest.when(self, today: Date, now: TimeOfDay) -> When {
  if @day is some(day) and day > today { :later(day) } else { :today(today, now) }
}

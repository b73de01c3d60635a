// One guest's visit to the desk. The views of a conversation all draw from this.
import time { Date }
import ../../share/question { Question }
import ../../share/service { Directory, Kind }
import ../src/clock
import ./advice { advise }
import ./guest { Guest }
import ./matching { Reply, marks_on }
import ./slip

pub helper current_visit(directory: Directory, quiet_spells: Int) {
  var guest = Guest()
  var question_in_hand: Question? = none  // what was offered after the volunteer's last press
  pub var was_left_idle = false

  pub live kind = @guest.kind
  pub live day = @guest.day
  pub live when = @guest.when(clock.now)
  pub live marks = marks_on(directory.services)
  pub live questions = directory.questions
  pub live answers = @guest.current_answers(@questions)
  pub live replies = @guest.replies(@questions)
  pub live advice = advise(directory, @guest, @marks, @when)

  // A place may close, or a coordinator save a change, while the volunteer is facing the guest.
  pub live has_question_changed = @advice.question != @question_in_hand

  pub fn take_up_question() { @question_in_hand = @advice.question }

  pub fn choose_kind(chosen: Kind) {
    @guest.kind = chosen
    take_up_question()
    @was_left_idle = false
  }

  pub fn choose_day(chosen: Date) {
    @guest.day = chosen
    take_up_question()
  }

  pub fn answer(question: Question, reply: Reply) {
    @guest.answer(question, reply)
    take_up_question()
  }

  pub fn take_back(question: Question) {
    @guest.take_back(question.id)
    take_up_question()
  }

  pub fn forget() {
    @guest = Guest()
    @question_in_hand = none
    slip.close()
  }

  task forget_when_quiet {
    restart on quiet_spells

    if @kind is none { return }
    forget()
    @was_left_idle = true
  }

  // A browser may keep a page that has been left, and bring it back whole for its Back button.
  task watch_for_leaving {
    loop {
      await Window.wait_for(["pagehide"])
      forget()
    }
  }
}

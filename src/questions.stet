// The questions that a guest may be asked. The whole team reads them, and coordinators keep them.
import calls { Edit, Seen }
import unicode
import server/backend { Staff, Tx, User }
import ../share/question { Question, Wording }
import ./access
import ./state { SavedQuestion, State }

export query list(user: User, db: State) -> List<Question> { access.questions(db, user) }

export mutation add(_: Staff, edit db: State, edit tx: Tx, wording: Wording) -> Text {
  id = tx.new_id()
  check_wording(db, id, wording)
  db.questions.insert(id, SavedQuestion { wording })
  id
}

export mutation reword(_: Staff, edit db: State, id: Text, change: Edit<Wording>) -> Wording {
  // It only saves over the version that the coordinator began from.
  claim if succeeds {
    (old db.questions).row(id) is some(earlier)
      and change.over(earlier.wording) succeeds
      and change.over(earlier.wording) == result
  }

  claim if succeeds {
    db.questions.row(id)?.wording == result and db.questions.differs_only_at(old db.questions, id)
  }

  saved = db.questions.get(id) else fail calls.not_found("That question has been deleted.")
  wording = change.over(saved.wording)
  check_wording(db, id, wording)
  db.questions.put(id, SavedQuestion { wording })
  wording
}

export mutation delete(_: Staff, edit db: State, seen: Seen<Question>) {
  claim if succeeds and (old db.questions).row(seen.value.id) is some(deleted) {
    deleted.wording == seen.value.wording
  }

  claim if succeeds {
    db.questions.row(seen.value.id) is none
      and db.questions.differs_only_at(old db.questions, seen.value.id)
  }

  id = seen.value.id
  saved = db.questions.get(id) else return
  seen.check_unchanged(Question { id, wording: saved.wording })
  if db.services.count_by(it => it.question, id) > 0 {
    fail calls.invalid("A service depends on that question. Take it off their conditions first.")
  }

  db.questions.remove(id)
}

// A question that's listed twice would be put to a guest twice.
fn check_wording(db: State, id: Str, wording: Wording) {
  if reads_the_same(wording.if_yes, wording.if_no) {
    fail calls.invalid("Describe the guests who say no in other words.", field: "if_no")
  }

  if find_by_prompt(db, wording.prompt) is some(other_id) and other_id != id {
    fail calls.invalid("That question is already on the list.", field: "prompt")
  }
}

// Returns the id of the question that reads like this one.
pub fn find_by_prompt(db: State, prompt: Str) -> Text? {
  for row in db.questions.all() {
    if reads_the_same(row.value().wording.prompt, prompt) { return row.key() }
  }

  none
}

fn reads_the_same(a: Str, b: Str) -> Bool { unicode.name_key(a) == unicode.name_key(b) }

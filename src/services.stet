// The directory's entries. The whole team reads them, and coordinators keep them.
import calls { Edit, Seen }
import server/backend { Staff, Tx, User }
import ../share/service { Details, Directory, Service }
import ./access { lists_questions, lists_services }
import ./state { SavedService, State }

export query directory(user: User, db: State) -> Directory {
  // The finder is sent every service and every question, once, just as it's saved.
  claim if succeeds {
    lists_services(result.services, db) and lists_questions(result.questions, db)
  }

  Directory { services: access.services(db, user), questions: access.questions(db, user) }
}

export query one(user: User, db: State, id: Text) -> Service { access.service(db, user, id) }

export mutation add(_: Staff, edit db: State, edit tx: Tx, details: Details) -> Text {
  check_hours(details)
  id = tx.new_id()
  save(edit db, tx, id, details)
  id
}

export mutation update(
  _: Staff,
  edit db: State,
  edit tx: Tx,
  id: Text,
  change: Edit<Details>,
) -> Details {
  // It only saves over the version that the coordinator began from.
  claim if succeeds {
    (old db.services).row(id) is some(earlier)
      and change.over(earlier.details) succeeds
      and change.over(earlier.details) == result
  }

  claim if succeeds {
    db.services.row(id)?.details == result and db.services.differs_only_at(old db.services, id)
  }

  details = change.over(access.saved_service(db, id).details)
  check_hours(details)
  save(edit db, tx, id, details)
  details
}

// Records that a coordinator has checked the entry, and found nothing to change.
export mutation confirm(_: Staff, edit db: State, edit tx: Tx, id: Text, seen: Seen<Details>) {
  claim if succeeds {
    (old db.services).row(id)?.details == seen.value
      and db.services.row(id)?.details == seen.value
      and db.services.differs_only_at(old db.services, id)
  }

  details = access.saved_service(db, id).details
  seen.check_unchanged(details)
  save(edit db, tx, id, details)
}

export mutation delete(_: Staff, edit db: State, id: Text, seen: Seen<Details>) {
  claim if succeeds and (old db.services).row(id) is some(deleted) { deleted.details == seen.value }
  claim if succeeds {
    db.services.row(id) is none and db.services.differs_only_at(old db.services, id)
  }

  saved = db.services.get(id) else return
  seen.check_unchanged(saved.details)
  db.remove_service(id)
}

pub fn check_hours(details: Details) {
  openings = details.schedule.openings
  if openings.find_where(it => it.has_stray_last_entry()) is some(row) {
    fail calls.invalid(
      "Last entry must fall between the opening and closing times.",
      field: "schedule.openings[{row}].last_entry",
    )
  }

  // This isn't a `where`, since an older entry with such hours has to load and be confirmed.
  if openings.find_where(it => it.opens is none and it.closes is not none) is some(row) {
    fail calls.invalid(
      "Give the opening time too, or leave both blank.",
      field: "schedule.openings[{row}].opens",
    )
  }
}

fn save(edit db: State, tx: Tx, id: Str, details: Details) {
  if not details.conditions.all(condition => db.questions.has(condition.question_id)) {
    fail calls.invalid(
      "One of these conditions' questions has been deleted. Take it off, and save again."
    )
  }

  is_sample = db.services.get(id)?.is_sample == true
  db.services.put(id, SavedService {
    details,
    checker_id: tx.user_id,
    checked_at: tx.now,
    is_sample,
  })
}

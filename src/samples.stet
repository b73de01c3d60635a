// A coordinator can fill an empty directory with made-up services, and clear them away again.
import calls { Seen }
import server/backend { Staff, Tx }
import ../share/service { Details }
import ./questions
import ./sample_town { Topic, samples }
import ./services { check_hours }
import ./state { SavedQuestion, SavedService, State }

export mutation load(_: Staff, edit db: State, edit tx: Tx) {
  if db.services.size() > 0 {
    fail calls.invalid("Samples can only go in an empty directory.")
  }

  var question_ids = Map<Topic, Text>()
  for topic in Topic.all {
    id = questions.find_by_prompt(db, topic.prompt) else tx.new_id()
    if not db.questions.has(id) {
      db.questions.insert(id, SavedQuestion { wording: topic.wording() })
    }

    question_ids[topic] = id
  }

  for sample in samples {
    details = sample.details(question_ids)
    check_hours(details)
    saved = SavedService { details, checker_id: tx.user_id, checked_at: tx.now, is_sample: true }
    db.services.insert(tx.new_id(), saved)
  }
}

// The questions stay, since real services are likely to need them too.
export mutation delete(_: Staff, edit db: State, seen: Seen<Map<Text, Details>>) {
  var found = Map<Text, Details>()
  for row in db.services.all() {
    if row.value().is_sample { found[row.key()] = row.value().details }
  }

  seen.check_unchanged(found)
  for id in found.keys() {
    // No flag is left on a service that has gone.
    invariant every flag_id: Text {
      if db.flags.row(flag_id) is some(flag)
          and (old db.services).row(flag.service_id) is not none {
        db.services.row(flag.service_id) is not none
      }
    }

    db.remove_service(id)
  }
}

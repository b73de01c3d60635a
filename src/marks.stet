// Anyone on the team can mark a service full, and clear anyone's mark.
import calls { Seen }
import server/backend { Tx, User }
import ../share/schedule { Mark }
import ./access
import ./state { SavedMark, State }

export mutation mark_full(edit db: State, edit tx: Tx, service_id: Text) {
  claim changes_only_its_mark(old db, db, service_id)
  claim if succeeds {
    db.marks.row(service_id) == SavedMark { marker_id: tx.user_id, at: tx.now }
  }

  _ = access.saved_service(db, service_id)
  db.marks.put(service_id, SavedMark { marker_id: tx.user_id, at: tx.now })
}

export mutation clear(_: User, edit db: State, service_id: Text, seen: Seen<Mark>) {
  claim changes_only_its_mark(old db, db, service_id)

  // It only clears the mark that the person saw.
  claim if succeeds {
    db.marks.row(service_id) is none
      and if (old db.marks).row(service_id) is some(cleared) {
        seen.value == Mark { made_by: db.names.row(cleared.marker_id) else "", at: cleared.at }
      }
  }

  current = access.mark(db, service_id) else return
  seen.check_unchanged(current)
  db.marks.remove(service_id)
}

spec fn changes_only_its_mark(before: State, after: State, service_id: Text) -> Bool {
  identical(after, State { ..before, marks: after.marks })
    and after.marks.differs_only_at(before.marks, service_id)
}

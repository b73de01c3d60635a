// Anyone on the team can flag an entry that proved wrong. A flag only warns, and changes nothing
// about the service. A coordinator looks into it and closes it.
import calls
import server/backend { Staff, Tx, User }
import server/private_rows { Private }
import ../share/flag { Finding, Problem, Remark }
import ./access
import ./account { name_of }
import ./state { Closing, FlagNote, SavedFlag, State }

// What the whole team may know of a flag.
pub data Flag {
  service_id: Text,
  service_name: Text,
  problem: Problem,
  raised_by: Text,
  raised_at: Moment,
}

// `note` is none if there isn't one, or if this user may not read it.
pub data OpenFlag { key id: Text, flag: Flag, note: Text?, may_withdraw: Bool }

pub data ClosedFlag {
  key id: Text,
  flag: Flag,
  finding: Finding,
  reply: Text,
  closed_by: Text,
  closed_at: Moment,
}

fn shown(db: State, saved: SavedFlag) -> Flag {
  service = db.services.get(saved.service_id) else panic("a service's flags are deleted with it")
  Flag {
    service_id: saved.service_id,
    service_name: service.details.name,
    problem: saved.problem,
    raised_by: name_of(db, saved.reporter_id),
    raised_at: saved.raised_at,
  }
}

// The one that has waited longest comes first.
export query open(user: User, db: State) -> List<OpenFlag> {
  db.flags.all_by(it => it.open_since).to_list().map(((id, saved)) => OpenFlag {
    id,
    flag: shown(db, saved),
    note: access.flag_note(db, user, id),
    may_withdraw: access.withdrawal_refusal(user.id, saved) is none,
  })
}

export query open_count(_user: User, db: State) -> Int {
  db.flags.all_by(it => it.open_since).count()
}

const closed_flags_shown = 50

export query recently_closed(_user: User, db: State) -> List<ClosedFlag> {
  db.flags.all_by(it => it.closed_at).reversed().limit(closed_flags_shown).map(row => {
    saved = row.value()
    closing = saved.closing else panic("only closed flags are in this index")
    ClosedFlag {
      id: row.key(),
      flag: shown(db, saved),
      finding: closing.finding,
      reply: closing.reply,
      closed_by: name_of(db, closing.closer_id),
      closed_at: closing.at,
    }
  })
}

export mutation raise(
  edit db: State,
  edit tx: Tx,
  service_id: Text,
  problem: Problem,
  note: Remark,
) -> Text {
  _ = access.saved_service(db, service_id)
  if problem is :other and note.is_blank() {
    fail calls.invalid("Say what's wrong.", field: "note")
  }

  if db.open_flags_on(service_id)
      .any(it => it.reporter_id == tx.user_id and it.problem == problem) {
    fail calls.invalid("You've already flagged that, and it's waiting for a coordinator.")
  }

  id = tx.new_id()
  db.flags.insert(id, SavedFlag { service_id, problem, reporter_id: tx.user_id, raised_at: tx.now })
  if not note.is_blank() {
    db.flag_notes.put(id, Private(tx.user_id, FlagNote { text: note }))
  }

  id
}

export mutation withdraw(edit db: State, edit tx: Tx, id: Text) {
  saved = db.flags.get(id) else return
  if access.withdrawal_refusal(tx.user_id, saved) is some(reason) { fail calls.forbidden(reason) }
  db.remove_flag(id)
}

// An open flag never changes, so its id is enough to say what the coordinator saw.
export mutation close(
  _: Staff,
  edit db: State,
  edit tx: Tx,
  id: Text,
  finding: Finding,
  reply: Remark,
) {
  saved = db.flags.get(id) else fail calls.not_found("That flag has been withdrawn or deleted.")
  if saved.closing is some(earlier) {
    fail calls.invalid("{name_of(db, earlier.closer_id)} has already closed that flag.")
  }

  closing = Closing { finding, reply, closer_id: tx.user_id, at: tx.now }
  db.flags.put(id, SavedFlag { ..saved, closing })
  db.flag_notes.remove(id)
}

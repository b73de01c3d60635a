// Who may do what. The whole team reads the directory, and an export that changes it takes `Staff`,
// which refuses anyone below a coordinator. Every other test of who the user is goes in this file.
import calls
import unicode
import server/backend { User }
import server/private_rows
import ../share/flag { Problem }
import ../share/question { Question }
import ../share/schedule { Mark }
import ../share/service { Service }
import ./account
import ./roles { Role }
import ./state { SavedFlag, SavedService, State }

// The oldest comes first.
pub fn questions(db: State, _user: User) -> List<Question> {
  claim if succeeds { lists_questions(result, db) }

  db.questions.all().to_list().map(((id, saved)) => Question { id, wording: saved.wording })
}

pub fn services(db: State, _user: User) -> List<Service> {
  claim if succeeds { lists_services(result, db) }

  var found = db.services.all().to_list().map(((id, saved)) => shown(db, id, saved))
  found.sort_by(it => unicode.name_key(it.details.name))
  found
}

pub spec fn lists_questions(listed: [Question], db: State) -> Bool {
  listed.size == db.questions.entries().size and every (id, saved) in db.questions.entries() {
    any question in listed { question.id == id and question.wording == saved.wording }
  }
}

pub spec fn lists_services(listed: [Service], db: State) -> Bool {
  listed.size == db.services.entries().size and every (id, saved) in db.services.entries() {
    any entry in listed { entry.id == id and is_shown_truly(entry, saved, db) }
  }
}

// A made-up service isn't passed off as real, it has just its own mark, and there's a warning for
// just the open flags.
pub spec fn is_shown_truly(entry: Service, saved: SavedService, db: State) -> Bool {
  entry.details == saved.details
    and entry.is_sample == saved.is_sample
    and entry.checked_at == saved.checked_at
    and entry.mark == db.marks.row(entry.id)
      .map(it => Mark { made_by: db.names.row(it.marker_id) else "", at: it.at })
    and every problem: Problem {
      entry.warnings.has(problem) == any flag_id: Text {
        db.flags.row(flag_id) is some(flag)
          and flag.service_id == entry.id
          and flag.problem == problem
          and flag.closing is none
      }
    }
}

pub fn service(db: State, _user: User, id: Str) -> Service { shown(db, id, saved_service(db, id)) }

pub fn saved_service(db: State, id: Str) -> SavedService {
  db.services.get(id) else fail calls.not_found("That service is no longer in the directory.")
}

fn shown(db: State, id: Str, saved: SavedService) -> Service {
  claim if succeeds { result.id == id and is_shown_truly(result, saved, db) }

  open_flags = db.open_flags_on(id)
  Service {
    id,
    details: saved.details,
    checked_by: account.name_of(db, saved.checker_id),
    checked_at: saved.checked_at,
    is_sample: saved.is_sample,
    warnings: Problem.all.filter(problem => open_flags.any(flag => flag.problem == problem)),
    mark: mark(db, id),
  }
}

pub fn mark(db: State, service_id: Str) -> Mark? {
  saved = try db.marks.get(service_id)
  Mark { made_by: account.name_of(db, saved.marker_id), at: saved.at }
}

pub fn flag_note(db: State, user: User, flag_id: Str) -> Text? {
  // Only a note's writer and the coordinators can read it.
  claim if result is not none {
    user.role >= Role.coordinator.rank() or db.flag_notes.row(flag_id)?.owner == user.id
  }

  // And they always can.
  claim if db.flag_notes.row(flag_id) is some(note)
      and (user.role >= Role.coordinator.rank() or note.owner == user.id) {
    result is not none
  }

  stored = try db.flag_notes.get(flag_id)
  if stored.owner != user.id and user.role < Role.coordinator.rank() { return none }
  Text((try stored.read(private_rows.read_as(stored.owner))).text)
}

// Returns why this user may not withdraw the flag, or none if they may.
pub fn withdrawal_refusal(user_id: Str, saved: SavedFlag) -> Str? {
  if saved.reporter_id != user_id { return "Only the person who raised a flag can withdraw it." }
  if saved.closing is not none { return "A coordinator has already closed that flag." }
  none
}

// Who may do what. The whole team reads the directory, and an export that changes it takes `Staff`,
// which refuses anyone below a coordinator. Every other test of who the user is goes in this file.
import calls
import unicode
import server/backend { User }
import ../share/question { Question }
import ../share/service { Service }
import ./account
import ./state { SavedService, State }

// The oldest comes first.
pub fn questions(db: State, _user: User) -> List<Question> {
  db.questions.all().map(row => Question { id: row.key(), wording: row.value().wording })
}

pub fn services(db: State, _user: User) -> List<Service> {
  var found = db.services.all().map(row => shown(db, row.key(), row.value()))
  found.sort_by(it => unicode.name_key(it.details.name))
  found
}

pub fn service(db: State, _user: User, id: Str) -> Service { shown(db, id, saved_service(db, id)) }

pub fn saved_service(db: State, id: Str) -> SavedService {
  db.services.get(id) else fail calls.not_found("That service is no longer in the directory.")
}

fn shown(db: State, id: Str, saved: SavedService) -> Service {
  checked_by = account.name_of(db, saved.checker_id)
  Service { id, details: saved.details, checked_by, checked_at: saved.checked_at }
}

// Who may do what. The whole team reads the directory, and an export that changes it takes `Staff`,
// which refuses anyone below a coordinator. Every other test of who the user is goes in this file.
import server/backend { User }
import ../share/question { Question }
import ./state { State }

// The oldest comes first.
pub fn questions(db: State, _user: User) -> List<Question> {
  db.questions.all().map(row => Question { id: row.key(), wording: row.value().wording })
}

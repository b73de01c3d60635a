// The questions that a guest may be asked. The whole team reads them, and coordinators keep them.
import server/backend { User }
import ../share/question { Question }
import ./access
import ./state { State }

export query list(user: User, db: State) -> List<Question> { access.questions(db, user) }

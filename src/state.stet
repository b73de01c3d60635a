// What the server saves, and the rules that it follows. Rows are held in memory, and each change is
// synced to a log on disk before the reply is sent.
import server/members
import server/saved_state
import server/store
import ../share/question { Wording }
import ../share/service { Details }
import ./roles { Role }

// A form shows the message that follows each `where`.
pub type UserName = Text
  where not it.is_blank() and it.char_count() <= 100, "Enter a name of up to 100 characters."

pub data SavedQuestion { wording: Wording }

pub data SavedService { details: Details, checker_id: Text, checked_at: Moment }
pub data ServiceIndexes { question: store.Index<Text> }

pub ServiceIndexes is store.Indexes<Text, SavedService> {
  fn add_keys(edit self, _id: Text, saved: SavedService) {
    for condition in saved.details.conditions { @question.add(condition.question_id) }
  }
}

// There's no table for guests or their answers, which never reach the server.
pub type State {
  // By user id. Show these to others, and not email addresses.
  pub names: store.Table<Text, UserName> = store.Table(),
  pub questions: store.Table<Text, SavedQuestion> = store.Table(),  // by id, so the oldest is first
  pub services: store.Table<Text, SavedService, store.InMemory, ServiceIndexes> = store.Table(),
}

pub State is store.Tables

pub const database = saved_state.Database<State>.new()

// Users sign in with an email address that they've shown is theirs. Their session is in a cookie.
pub const store_options: saved_state.Options = saved_state.Options {
  members: members.Options {
    token_transport: :cookie,
    names: :confirmed_emails,
    // So that an admin who leaves can be removed by another. Any admin can then demote or disable
    // the rest, so say that in your README.
    top_role: Role.admin.rank(),
  },
}

pub State is saved_state.Stored {
  keeps_members = true
  keeps_jobs = true
  staff_role = Role.coordinator.rank()  // The lowest rank for an export that takes `Staff`.

  // This runs after every change, whichever mutation, job or sign-up made it. If a rule is broken,
  // nothing is saved. Each `proved require` has `stet prove` show that no mutation breaks its rule.
  fn rules(before: State, after: State, edit tx: saved_state.Tx) {
    // A new table won't compile until it's listed here.
    State { names, questions, services } = after
    is_coordinator = tx.role >= Role.coordinator.rank()

    only_own_name = names.all_changes(before.names, (member_id, _, _) => member_id == tx.user_id)
    tx.guard_rule("only a coordinator can set someone else's name", only_own_name or is_coordinator)

    may_change_questions = questions.all_changes(before.questions, (_, _, _) => is_coordinator)
    kept_questions = tx.keeps_rule("only a coordinator can change a question", may_change_questions)
    proved require kept_questions

    may_change_services = services.all_changes(before.services, (_, _, _) => is_coordinator)
    kept_services = tx.keeps_rule("only a coordinator can change a service", may_change_services)
    proved require kept_services
  }

  // These run after every change too, and on all the rows when a new release starts.
  fn invariants(before: State, after: State, edit checks: saved_state.Checks) {
    State { questions, services, .. } = after

    questions_exist = services.all_new_values(
      before.services,
      saved => saved.details.conditions,
      conditions => conditions.all(condition => questions.has(condition.question_id)),
    )
    checks.guard_rule("a condition's question exists", questions_exist)

    only_unused_go = questions.all_changes(before.questions, (id, _, _) => {
      questions.has(id) or services.count_by(it => it.question, id) == 0
    })

    checks.guard_rule("a question isn't deleted while a service depends on it", only_unused_go)
  }
}

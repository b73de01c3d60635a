// What the server saves, and the rules that it follows. Rows are held in memory, and each change is
// synced to a log on disk before the reply is sent.
import server/members
import server/private_rows { Private }
import server/saved_state
import server/store
import ../share/flag { Finding, Problem, Remark }
import ../share/question { Wording }
import ../share/service { Details }
import ./roles { Role }

// A form shows the message that follows each `where`.
pub type UserName = Text
  where not it.is_blank() and it.char_count() <= 100, "Enter a name of up to 100 characters."

pub data SavedQuestion { wording: Wording }

pub data SavedService {
  details: Details,
  checker_id: Text,
  checked_at: Moment,
  is_sample: Bool = false,
}

pub data ServiceIndexes { question: store.Index<Text> }

pub ServiceIndexes is store.Indexes<Text, SavedService> {
  fn add_keys(edit self, _id: Text, saved: SavedService) {
    for condition in saved.details.conditions { @question.add(condition.question_id) }
  }
}

pub data Closing { finding: Finding, reply: Remark, closer_id: Text, at: Moment }

pub data SavedFlag {
  service_id: Text,
  problem: Problem,
  reporter_id: Text,
  raised_at: Moment,
  closing: Closing? = none,
}

pub data FlagIndexes {
  service: store.Index<Text>,
  open_since: store.Index<Moment>,
  closed_at: store.Index<Moment>,
}

pub FlagIndexes is store.Indexes<Text, SavedFlag> {
  fn add_keys(edit self, _id: Text, saved: SavedFlag) {
    @service.add(saved.service_id)
    match saved.closing {
      none => @open_since.add(saved.raised_at)
      some(closing) => @closed_at.add(closing.at)
    }
  }
}

pub data FlagNote { text: Remark }

pub data SavedMark { marker_id: Text, at: Moment }

// There's no table for guests or their answers, which never reach the server.
pub type State {
  // By user id. Show these to others, and not email addresses.
  pub names: store.Table<Text, UserName> = store.Table(),
  pub questions: store.Table<Text, SavedQuestion> = store.Table(),  // by id, so the oldest is first
  pub services: store.Table<Text, SavedService, store.InMemory, ServiceIndexes> = store.Table(),
  pub flags: store.Table<Text, SavedFlag, store.InMemory, FlagIndexes> = store.Table(),

  // By the flag's id. A note is the one place where a volunteer might mention a guest.
  pub flag_notes: store.Table<Text, Private<FlagNote>> = store.Table(),

  // By the service's id. A mark that it's full is no part of its entry.
  pub marks: store.Table<Text, SavedMark> = store.Table(),
}

pub State is store.Tables

pub fn State.open_flags_on(self, service_id: Str) -> List<SavedFlag> {
  claim if succeeds {
    every flag in result {
      flag.service_id == service_id
        and flag.closing is none
        and any id: Text { @flags.row(id) == some(flag) }
    }
  }

  claim if succeeds {
    every id: Text {
      if @flags.row(id) is some(flag) and flag.service_id == service_id and flag.closing is none {
        result.has(flag)
      }
    }
  }

  @flags.all_with_key(it => it.service, service_id).values().filter(it => it.closing is none)
}

pub fn State.remove_flag(edit self, id: Str) {
  @flags.remove(id)
  @flag_notes.remove(id)
}

pub fn State.remove_service(edit self, id: Str) {
  // Its flags go with it, and every other service's stay.
  claim every flag_id: Text {
    @flags.row(flag_id)
      == if (old @flags).row(flag_id)?.service_id == id { none } else { (old @flags).row(flag_id) }
  }

  flag_ids = @flags.all_with_key(it => it.service, id).keys()
  for done, flag_id in flag_ids {
    invariant every other: Text {
      @flags.row(other) == if flag_ids[..done].has(other) { none } else { (old @flags).row(other) }
    }

    @remove_flag(flag_id)
  }

  @marks.remove(id)
  @services.remove(id)
}

pub const database = saved_state.Database<State>.new()

// Users sign in with an email address that they've shown is theirs. Their session is in a cookie.
pub const store_options: saved_state.Options = saved_state.Options {
  members: members.Options {
    token_transport: :cookie,
    names: :confirmed_emails,
    // So that an admin who leaves can be removed by another. Any admin can then demote or disable
    // the rest.
    top_role: Role.admin.rank(),
  },
}

pub State is saved_state.Stored {
  keeps_members = true
  keeps_jobs = true
  staff_role = Role.coordinator.rank()  // The lowest rank for an export that takes `Staff`.

  // This runs after every change, whichever mutation, job or sign-up made it. If a rule is broken,
  // nothing is saved. Each `proved require` has `stet prove` show that no mutation breaks its rule.
  fn rules(before: State, after: State, edit tx: saved_state.Tx) {
    // A new table won't compile until it's listed here.
    State { names, questions, services, flags, flag_notes, marks } = after
    is_coordinator = tx.role >= Role.coordinator.rank()

    only_own_name = names.all_changes(before.names, (member_id, _, _) => member_id == tx.user_id)
    tx.guard_rule("only a coordinator can set someone else's name", only_own_name or is_coordinator)

    may_change_questions = questions.all_changes(before.questions, (_, _, _) => is_coordinator)
    kept_questions = tx.keeps_rule("only a coordinator can change a question", may_change_questions)
    proved require kept_questions

    may_change_services = services.all_changes(before.services, (_, _, _) => is_coordinator)
    kept_services = tx.keeps_rule("only a coordinator can change a service", may_change_services)
    proved require kept_services

    // This isn't an invariant, since an entry that an earlier release saved may break it.
    hours_are_whole = services.all_new_values(
      before.services,
      saved => saved.details,
      details => details.schedule.openings.all(it => it.opens is not none or it.closes is none),
    )
    kept_hours = tx.keeps_rule("no entry is written with a closing time alone", hours_are_whole)
    proved require kept_hours

    last_entries_fit = services.all_new_values(
      before.services,
      saved => saved.details,
      details => details.schedule.openings.all(it => not it.has_stray_last_entry()),
    )
    kept_last_entries = tx.keeps_rule("a last entry falls within its opening", last_entries_fit)
    proved require kept_last_entries

    in_own_name = flags.all_new_values(before.flags, it => it.reporter_id, id => id == tx.user_id)
      and flag_notes.all_new_values(before.flag_notes, it => it.owner, id => id == tx.user_id)
    kept_names = tx.keeps_rule("nobody flags an entry in someone else's name", in_own_name)
    proved require kept_names

    may_change_flags = flags.all_changes(before.flags, (_, old_flag, new_flag) => {
      is_coordinator
        or (is_own_and_open(old_flag, tx.user_id) and is_own_and_open(new_flag, tx.user_id))
    })

    kept_flags = tx.keeps_rule(
      "only a coordinator can close a flag, or remove someone else's",
      may_change_flags,
    )
    proved require kept_flags

    // A coordinator closes a flag by its id alone, so it has to be the one that they read.
    only_closed = flags.all_changes(before.flags, (_, old_flag, new_flag) => {
      (some(was), some(now)) = (old_flag, new_flag) else return true
      was.closing is none and now == SavedFlag { ..was, closing: now.closing }
    })

    kept_reports = tx.keeps_rule("a flag is never edited, and is closed only once", only_closed)
    proved require kept_reports

    notes_stand = flag_notes.all_changes(
      before.flag_notes,
      (id, _, _) => not (before.is_flag_open(id) and after.is_flag_open(id)),
    )
    kept_notes = tx.keeps_rule("a note doesn't change while its flag is open", notes_stand)
    proved require kept_notes

    marks_are_own = marks.all_changes(before.marks, (_, _, new_mark) => {
      mark = new_mark else return true
      mark.marker_id == tx.user_id
    })

    kept_marks = tx.keeps_rule("nobody marks a service in someone else's name", marks_are_own)
    proved require kept_marks

    marks_stand_apart = marks.all_changes(before.marks, (id, _, _) => {
      not services.has(id) or services.get(id) == before.services.get(id)
    })

    kept_apart = tx.keeps_rule("an entry and its mark never change together", marks_stand_apart)
    proved require kept_apart
  }

  // These run after every change too, and on all the rows when a new release starts.
  fn invariants(before: State, after: State, edit checks: saved_state.Checks) {
    State { questions, services, flags, flag_notes, marks, .. } = after

    questions_exist = services.all_new_values(
      before.services,
      saved => saved.details.conditions,
      conditions => conditions.all(condition => questions.has(condition.question_id)),
    )
    kept_questions_exist = checks.keeps_rule("a condition's question exists", questions_exist)
    proved require kept_questions_exist

    only_unused_go = questions.all_changes(before.questions, (id, _, _) => {
      questions.has(id) or services.count_by(it => it.question, id) == 0
    })

    kept_only_unused_go =
      checks.keeps_rule("a question isn't deleted while a service depends on it", only_unused_go)
    proved require kept_only_unused_go

    services_exist = flags.all_new_values(before.flags, it => it.service_id, id => services.has(id))
      and services.all_changes(before.services, (id, _, _) => {
        services.has(id) or flags.count_by(it => it.service, id) == 0
      })

    kept_services_exist = checks.keeps_rule("a flag's service exists", services_exist)
    proved require kept_services_exist

    marked_exist = marks.all_changes(before.marks, (id, _, _) => not after.has_stray_mark(id))
      and services.all_changes(before.services, (id, _, _) => not after.has_stray_mark(id))
    kept_marked_exist = checks.keeps_rule("a mark's service exists", marked_exist)
    proved require kept_marked_exist

    no_stray_notes = flag_notes.all_changes(
      before.flag_notes,
      (id, _, _) => not after.has_stray_note(id),
    ) and flags.all_changes(before.flags, (id, _, _) => not after.has_stray_note(id))
    kept_notes = checks.keeps_rule("a note is kept only while its flag is open", no_stray_notes)
    proved require kept_notes
  }
}

// It's also true if there's no flag, as before one is raised or after it's withdrawn.
fn is_own_and_open(flag: SavedFlag?, user_id: Str) -> Bool {
  saved = flag else return true
  saved.reporter_id == user_id and saved.closing is none
}

fn State.has_stray_note(self, flag_id: Str) -> Bool {
  @flag_notes.has(flag_id) and not @is_flag_open(flag_id)
}

fn State.has_stray_mark(self, id: Str) -> Bool { @marks.has(id) and not @services.has(id) }

fn State.is_flag_open(self, id: Str) -> Bool {
  @flags.get(id) is some(saved) and saved.closing is none
}

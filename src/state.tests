// These tests break each rule on purpose. The mutations never do, so nothing else would notice if
// one were weakened.

import ../share/helpers { at, open_on }
import ../share/schedule { Opening }
import ../share/service { Condition }
import ./helpers/entries { photo_id }

fn service_needing(question_id: Str) -> SavedService {
  conditions = [Condition { question_id, needs_yes: true }]
  details = Details { name: "Inn", kind: :bed, schedule: open_on([:monday], 19, 7), conditions }
  SavedService { details, checker_id: "cora", checked_at: Moment.epoch() }
}

fn flag_by(reporter_id: Str) -> SavedFlag {
  SavedFlag { service_id: "inn", problem: :hours, reporter_id, raised_at: Moment.epoch() }
}

fn note_by(writer_id: Str) -> Private<FlagNote> { Private(writer_id, FlagNote { text: "Shut." }) }

fn mark_by(marker_id: Str) -> SavedMark { SavedMark { marker_id, at: Moment.epoch() } }

fn closed_flag() -> SavedFlag {
  closing = Closing { finding: :corrected, reply: "", closer_id: "cora", at: Moment.epoch() }
  SavedFlag { ..flag_by("vi"), closing }
}

fn close_flag(edit current: State) { current.flags.put("flag", closed_flag()) }

fn raise_with_note(edit current: State, writer_id: Str) {
  current.flags.insert("new", flag_by("vi"))
  current.flag_notes.insert("new", note_by(writer_id))
}

// The inn needs ID, and no service depends on the spare question. Vi has flagged the inn twice,
// and one of those is closed. Vi has also marked it full.
fn sample_state() -> State {
  var sample = State {}
  sample.services.insert("inn", service_needing("id"))
  sample.flags.insert("flag", flag_by("vi"))
  sample.flags.insert("closed", closed_flag())
  sample.flag_notes.insert("flag", note_by("vi"))
  sample.marks.insert("inn", mark_by("vi"))
  sample.questions.insert("spare", SavedQuestion { wording: photo_id })
  sample.questions.insert("id", SavedQuestion { wording: photo_id })
  sample
}

// Returns whether the rules let someone make this edit. Cora is a coordinator, and anyone else is a
// volunteer.
fn is_allowed(user_id: Str, make_edit: fn(edit State)) -> Bool {
  role = if user_id == "cora" { Role.coordinator } else { Role.volunteer }
  before = sample_state()
  var after = copy before, tx = saved_state.fake_tx(user_id, Moment.epoch(), role.rank())
  make_edit(edit after)
  saved_state.run_rules(before, after, edit tx)
  tx.broken_rule is none
}

fn needs_coordinator(make_edit: fn(edit State)) -> Bool {
  is_allowed("cora", make_edit) and not is_allowed("vi", make_edit)
}

test "only a coordinator can set someone else's name" {
  expect is_allowed("vi", current => current.names.put("vi", "Vi"))
  expect needs_coordinator(current => current.names.put("wen", "Wen"))
}

test "only a coordinator can change a question" {
  reworded = SavedQuestion { wording: Wording { ..photo_id, prompt: "Have you lost your ID?" } }
  expect needs_coordinator(current => current.questions.put(each("id", "new"), reworded))
  expect needs_coordinator(current => current.questions.remove("spare"))
}

test "only a coordinator can change a service" {
  changed = service_needing("spare")
  expect needs_coordinator(current => current.services.put(each("inn", "new"), changed))
  expect needs_coordinator(current => current.remove_service("inn"))
}

test "no service has a condition on a question that doesn't exist" {
  dangling = service_needing("gone")
  expect not is_allowed("cora", current => current.services.put(each("inn", "new"), dangling))
  expect not is_allowed("cora", current => current.questions.remove("id"))
}

test "no entry is written with a closing time alone" {
  (opens, closes) = (each(none, some(at(19))), each(none, some(at(7))))
  var changed = service_needing("id")
  changed.details.schedule.openings.push(Opening { id: 2, days: [:friday], opens, closes })
  expect is_allowed("cora", current => current.services.put(each("inn", "new"), changed))
    == (opens is not none or closes is none)
}

test "a last entry falls within its opening" {
  last_entry = each(at(21), at(12))
  var changed = service_needing("id")
  changed.details.schedule.openings[0].last_entry = last_entry
  expect is_allowed("cora", current => current.services.put(each("inn", "new"), changed))
    == (last_entry == at(21))
}

test "nobody flags an entry in someone else's name" {
  expect is_allowed("wen", current => current.flags.put("new", flag_by("wen")))
  expect not is_allowed(each("vi", "cora"), current => current.flags.put("new", flag_by("wen")))
  expect not is_allowed("vi", current => current.flag_notes.put("flag", note_by("wen")))
  expect is_allowed("vi", current => raise_with_note(edit current, "vi"))
  expect not is_allowed("vi", current => raise_with_note(edit current, "wen"))
}

test "only a coordinator can close a flag, or remove someone else's" {
  expect is_allowed("vi", current => current.remove_flag("flag"))
  expect not is_allowed("wen", current => current.remove_flag("flag"))
  expect needs_coordinator(current => current.remove_flag("closed"))
  expect needs_coordinator(current => {
    close_flag(edit current)
    current.flag_notes.remove("flag")
  })
}

test "nobody edits an open flag or its note, not even its writer" {
  user_id = each("vi", "wen", "cora")
  edited = SavedFlag { ..flag_by("vi"), problem: :gone }
  rewritten = Private("vi", FlagNote { text: "Open." })
  expect not is_allowed(user_id, current => current.flags.put("flag", edited))
  expect not is_allowed(user_id, current => current.flag_notes.put("flag", rewritten))
  expect not is_allowed(user_id, current => current.flag_notes.remove("flag"))
}

test "a closed flag isn't opened again" {
  expect not is_allowed("cora", current => current.flags.put("closed", flag_by("vi")))
}

test "a flag's service exists" {
  stray = SavedFlag { ..flag_by("cora"), service_id: "gone" }
  expect not is_allowed("cora", current => current.flags.put("new", stray))
  expect not is_allowed("cora", current => current.services.remove("inn"))
}

test "a note is kept only while its flag is open" {
  expect not is_allowed("cora", current => close_flag(edit current))
  expect not is_allowed("vi", current => current.flags.remove("flag"))
  expect not is_allowed("vi", current => current.flag_notes.put("new", note_by("vi")))
}

test "nobody marks a service in someone else's name, but anyone can clear a mark" {
  expect is_allowed("wen", current => current.marks.put("inn", mark_by("wen")))
  expect not is_allowed(each("vi", "cora"), current => current.marks.put("inn", mark_by("wen")))
  renewed = SavedMark { marker_id: "vi", at: Moment.epoch() + 1h }
  expect not is_allowed("wen", current => current.marks.put("inn", renewed))
  expect is_allowed("wen", current => current.marks.remove("inn"))
}

test "an entry and its mark never change together" {
  expect not is_allowed("cora", current => {
    current.services.put("inn", service_needing("spare"))
    current.marks.remove("inn")
  })
}

test "a mark's service exists" {
  expect not is_allowed("vi", current => current.marks.put("gone", mark_by("vi")))
  expect not is_allowed("cora", current => {
    current.remove_service("inn")
    current.marks.put("inn", mark_by("cora"))
  })
}

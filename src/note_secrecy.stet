// Nothing here runs. `stet prove` shows that the list of open flags gives away nothing of a note,
// not even by a refusal. access.tests tries the same of every route.
import server/backend { User }
import server/private_rows { Private }
import ./flags
import ./roles { Role }
import ./state { FlagNote, State }

type Outcome<T, E> = replied(T) | refused(E)

fn outcome_of<T, E>(call: fn() -> T fails E) -> Outcome<T, E> {
  :replied(call() catch refusal { return :refused(refusal) })
}

// Another volunteer is sent the same, whatever a note says, and whether or not there is one.
pub fn keeps_note_secret(
  edit db: State,
  user: User,
  flag_id: Text,
  other: Private<FlagNote>?,
) -> ProofOnly<Bool> fails nothing {
  claim result

  is_writer = db.flag_notes.get(flag_id)?.owner == user.id or other?.owner == user.id
  if is_writer or user.role != Role.volunteer.rank() { return proof_only(true) }

  before = outcome_of(() => flags.open(user, db))
  if other is some(note) { db.flag_notes.put(flag_id, note) } else { db.flag_notes.remove(flag_id) }
  after = outcome_of(() => flags.open(user, db))
  proof_only(identical(before, after))
}

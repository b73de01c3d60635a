// A flag's note may mention a guest, so one that isn't sent has to be forgotten. All the ways in
// which it could stay are dealt with here:
// - Stet would keep what's typed on the device, so the box tells it not to.
// - Its form could be left open, so the box asks to be closed after ten quiet minutes.
// - A browser could keep the whole page for its Back button, so the box asks to be closed first.
// - Stet quotes lost typing in a notice, so any that may quote a note is dismissed.
import fnv
import notices { Notice }
import unicode
import ./quiet { QuietTimer }

// The field "note" of a form. That form has to close at either event, and to call `before_sending`.
pub view NoteBox(starts_as: Str, on.left_alone, on.put_away) {
  // Only one box is open at a time, and no hash is ever removed, so no other has this key.
  var hash_key = @note_hashes.size

  // No timer runs in a page that a browser is keeping. desk/visit.stet watches for this too, since
  // the desk may not use this code.
  task close_before_put_away {
    await Window.wait_for(["pagehide"])
    await on.put_away()
  }

  <QuietTimer on.run_out={on.left_alone()}/>
  <label for="note">"What should it say?"</label>
  <textarea
    id="note"
    name="note"
    autocomplete="off"
    data-never-store=""
    value={starts_as}
    on.input={@note_hashes[@hash_key] = hash_of(value)}
  ></textarea>
}

// A quote doesn't name its form, so a note is known by a hash, which is all that's kept of it. This
// has one for the latest text of each box that was typed in.
var note_hashes = Map<Int, u64>()

fn hash_of(text: Str) -> u64 { fnv.hash_64(unicode.trim(text)) }

// Keys that are pressed while a form is being sent never reach its field, so they have no hash.
// Once a flag has been sent, any quote of such keys may therefore be from a note.
var has_sent_a_flag = false

pub fn before_sending() { @has_sent_a_flag = true }

// A notice may come after its form has gone, and stays from screen to screen. So this runs for as
// long as the page does.
task dismiss_quoted_notes {
  restart on notices.all

  for notice in notices.all.filter(it => may_quote_a_note(it)) { notice.choose(:dismiss) }
}

fn may_quote_a_note(notice: Notice) -> Bool {
  if notice.quote.is_empty() { return false }
  @note_hashes.values().has(hash_of(notice.quote))
    or (notice.kind is :unsaved_work and @has_sent_a_flag)
}

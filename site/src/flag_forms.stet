// The dialogs in which someone flags an entry, and a coordinator closes the flag. How a note that
// isn't sent is forgotten is in unsent_notes.stet.
import calls
import icons { Icon }
import unicode
import widgets/dialog
import widgets/toasts
import ../../share/flag { Finding, Problem, Remark }
import ../../share/service { Service }
import ../../src/flags { OpenFlag }
import ./quiet { quiet_minutes }
import ./unsent_notes { NoteBox }

type FlagForm = closed | open | discarded

// `first_line` is what the note starts as.
pub view FlagButton(service: Service, first_line: Str) {
  var flag_form = FlagForm.closed

  <button on.click={@flag_form = :open}>
    <Icon name={icons.flag}/>"Flag a mistake"
  </button>
  if @flag_form is :open {
    <FlagDialog
      service={service}
      first_line={first_line}
      on.close={@flag_form = :closed}
      on.discard={@flag_form = :discarded}
    />
  } else if @flag_form is :discarded {
    <p class="alert discarded" role="status">
      "An unsent flag was discarded after {quiet_minutes} quiet minutes."
    </p>
  }
}

view FlagDialog(service: Service, first_line: Str, on.close, on.discard) {
  var line_at_opening = Text(first_line)

  fn send(problem: Problem, note: Remark) {
    // The server can't tell the finder's words from the volunteer's own.
    if problem is :other and unicode.trim(note) == unicode.trim(@line_at_opening) {
      fail calls.invalid("Say what's wrong.", field: "note")
    }

    unsent_notes.before_sending()
    _ = await Server.flags.raise(service.id, problem, note)
    toasts.show("Thank you. A coordinator will look into it.", kind: :success)
    await on.close()
  }

  <dialog.AlertDialog aria-label="Flag {service.details.name}" on.close={on.close()}>
    // allow(unchecked-edit): it adds a flag, and its first line replaces nothing that's saved
    <form key={service.id} data-never-store="" on.submit={await send(form)}>
      <h2>"What's wrong with {service.details.name}?"</h2>
      <fieldset name="problem" aria-label="Problem">
        for problem in Problem.all {
          <label>
            <input type="radio" name="problem" value={problem.name} required/>{problem.label}
          </label>
        }
      </fieldset>
      <NoteBox starts_as={@line_at_opening} on.left_alone={on.discard()} on.put_away={on.close()}/>
      <small class="muted">
        if not @line_at_opening.is_empty() {
          "The finder's line is what it says before a guest has answered anything. "
        }
        "Write about the service, and never about a guest. Only you and the coordinators can read this, until the flag is closed."
      </small>
      <footer>
        <button type="button" on.click={on.close()}>"Cancel"</button>
        <button class="primary">"Send flag"</button>
      </footer>
    </form>
  </dialog.AlertDialog>
}

pub view CloseFlagDialog(open: OpenFlag, on.close) {
  <dialog.AlertDialog aria-label="Close this flag" on.close={on.close()}>
    <form
      key={open.id}
      on.submit={
        await Server.flags.close(open.id, form)
        await on.close()
      }
    >
      <hgroup>
        <h2>"Close this flag"</h2>
        <p>"{open.flag.service_name}: {open.flag.problem.label}"</p>
      </hgroup>
      if open.note is not none {
        <p class="alert">"This deletes its note, so correct the entry first."</p>
      }
      <fieldset name="finding" aria-label="Finding">
        for finding in Finding.all {
          <label>
            <input type="radio" name="finding" value={finding.name} required/>{finding.label}
          </label>
        }
      </fieldset>
      <label>"Reply, which the whole team can read" <textarea name="reply"></textarea></label>
      <footer>
        <button type="button" on.click={on.close()}>"Cancel"</button>
        <button class="primary">"Close flag"</button>
      </footer>
    </form>
  </dialog.AlertDialog>
}

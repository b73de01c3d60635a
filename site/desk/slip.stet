// One service in full, to read out or to print for the guest. It's a dialog and not a link, since
// leaving the screen would end the conversation.
import icons { Icon }
import time { Date }
import widgets/dialog
import ../../share/service { Directory, Service }
import ../src/service_facts { Facts, SampleBadge, Warnings }
import ./flag_line { finder_said }
import ./matching { is_offered }

var opened_id: Text? = none
var chosen_day: Date? = none

pub fn open(service_id: Str, day: Date?) {
  @opened_id = service_id
  @chosen_day = day
}

pub fn close() {
  @opened_id = none
  @chosen_day = none
}

// Marking and flagging need the server, so the caller draws their buttons. The slip's service and
// the line for its flag are all that ever leave this folder.
pub view Slip(directory: Directory, fullness: view(Service), flag_button: view(Service, Str))
    uses Intl, Window.print {
  live opened =
    directory.services.first_where(it => it.id == @opened_id and is_offered(it, directory.services))

  // One that was open when the screen was left doesn't come back with it.
  task start_closed { close() }

  // Nor does a sample's, if the samples are put aside and then come back.
  task stay_closed {
    run while @opened_id is not none and @opened is none

    close()
  }

  if @opened is some(service) {
    <dialog.Dialog class="slip" aria-label={service.details.name} on.close={close()}>
      <div class="stack">
        // The heading takes the focus, so that a stray key can't mark it full or clear its mark.
        <h2 tabindex="-1" autofocus>
          {service.details.name} if service.is_sample { <SampleBadge/> }
        </h2>
        fullness(service)
        <Warnings problems={service.warnings}/>
        <Facts details={service.details} questions={directory.questions}/>
        <div class="row unprinted">
          flag_button(service, finder_said(service, directory.questions, @chosen_day))
          <button class="end" on.click={close()}>"Close"</button>
          <button class="primary" on.click={Window.print()}>
            <Icon name={icons.printer}/>
            "Print a slip"
          </button>
        </div>
      </div>
    </dialog.Dialog>
  }
}

// The first screen, where a volunteer finds help for a guest.
import icons { Icon }
import widgets/dialog
import ../../share/question { Question }
import ../../share/service { Service }
import ../../src/services
import ./conversation { Conversation }
import ./layout { Shell }
import ./service_facts { Facts }

view FinderScreen() at "/" in Shell {
  live directory = await Server.services.directory()
  var opened_id: Text? = none

  <title>"Who Can Help Tonight"</title>
  <Conversation directory={@directory} on.open={@opened_id = value}/>
  if @directory.services.first_where(it => it.id == @opened_id) is some(service) {
    <ServiceDialog service={service} questions={@directory.questions} on.close={@opened_id = none}/>
  }
}

// This is a dialog and not a link, since leaving the screen would end the conversation.
view ServiceDialog(service: Service, questions: [Question], on.close) {
  <dialog.Dialog class="slip" aria-label={service.details.name} on.close={on.close()}>
    <div class="stack">
      <h2>{service.details.name}</h2>
      <Facts details={service.details} questions={questions}/>
      <div class="row unprinted">
        <button class="end" on.click={on.close()}>"Close"</button>
        <button class="primary" on.click={Window.print()}>
          <Icon name={icons.printer}/>"Print a slip"
        </button>
      </div>
    </div>
  </dialog.Dialog>
}

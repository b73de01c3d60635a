// The first screen, where a volunteer finds help for a guest.
import ../../src/account
import ../../src/services
import ../desk/conversation { Conversation }
import ../desk/slip { Slip }
import ./flag_forms { FlagButton }
import ./fullness { Fullness }
import ./layout { Shell }
import ./samples_notice { SamplesNotice }

view FinderScreen() at "/" in Shell {
  // A browser keeps the address in its history. This covers the slip's buttons too.
  claim never uses Nav

  live directory = await Server.services.directory()
  live is_coordinator = await Server.account.is_coordinator()

  <title>"Who Can Help Tonight"</title>
  <SamplesNotice services={@directory.services} is_coordinator={@is_coordinator}/>

  // A conversation doesn't outlast the volunteer's session.
  if not Server.session_ended {
    <Conversation directory={@directory}/>
    <Slip directory={@directory} fullness={Fullness} flag_button={FlagButton}/>
  }
}

// The first screen, where a volunteer finds help for a guest.
import ../../src/account
import ../../src/services
import ../desk/conversation { Conversation }
import ../desk/slip { Slip }
import ./flag_forms { FlagButton }
import ./fullness { Fullness }
import ./layout { Shell }
import ./quiet { QuietTimer }
import ./samples_notice { SamplesNotice }

view FinderScreen() at "/" in Shell {
  // A browser keeps the address in its history. This covers the slip's buttons too.
  claim never uses Nav

  live directory = await Server.services.directory()
  live is_coordinator = await Server.account.is_coordinator()
  var quiet_spells = 0

  <title>"Who Can Help Tonight"</title>
  <SamplesNotice services={@directory.services} is_coordinator={@is_coordinator}/>

  // A conversation doesn't outlast the volunteer's session.
  if not Server.session_ended {
    <QuietTimer on.run_out={@quiet_spells += 1}/>
    <Conversation directory={@directory} quiet_spells={@quiet_spells}/>
    <Slip directory={@directory} fullness={Fullness} flag_button={FlagButton}/>
  }
}

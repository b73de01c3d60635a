// The first screen, where a volunteer finds help for a guest.
import ../../src/services
import ./conversation { Conversation }
import ./layout { Shell }
import ./slip { Slip }

view FinderScreen() at "/" in Shell {
  live directory = await Server.services.directory()

  <title>"Who Can Help Tonight"</title>

  // A conversation doesn't outlast the volunteer's session.
  if not Server.session_ended {
    <Conversation directory={@directory}/>
    <Slip directory={@directory}/>
  }
}

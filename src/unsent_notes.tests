// A flag's note may mention the guest, so one that isn't sent mustn't outlast their answers.
import calls { Seen }
import test_tabs { BrowserTab }
import server/scenarios { wait }
import ./account { joined }
import ./finder { looking_for_a_bed, set_up_town }
import ./main { play }
import ./services { details_of }

with scenarios, test_tabs

const note = "Turned away a 17-year-old"

fn start_a_note(tab: BrowserTab, text: Str) {
  for label in ["Flag a mistake", "Wrong conditions"] { tab.click(label) }
  tab.type("What should it say?", text)
}

test "a note on a service that's deleted meanwhile is gone once the answers are" {
  play(() => {
    town = set_up_town()
    tab = looking_for_a_bed(joined("vi"))
    tab.click("Inn")
    start_a_note(tab, note)
    seen = Seen.of(details_of(town.admin, town.inn_id))
    town.admin.send(Server.services.delete(town.inn_id, seen))
    wait(15s)
    if each(true, false) { tab.click("Finish and forget") } else { wait(10m) }
    expect tab.is_visible("What does the guest need?") and not tab.screen().contains(note)
  })
}

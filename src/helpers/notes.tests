// Starting a flag's note, interrupting it, and looking for what's left of it.
import calls { Seen }
import test_tabs { BrowserTab }
import server/scenarios { TestClient, wait }
import ../services
import ./entries { sample_named, shelter }
import ./screens { on_the_device }

pub const private_note = "Turned away a 17-year-old"

pub fn start_a_note(tab: BrowserTab, text: Str) {
  for label in ["Flag a mistake", "Wrong conditions"] { tab.click(label) }
  tab.type("What should it say?", text)
}

// What becomes of the form while the note is in it.
pub type Mishap =
  | nothing
  | service_deleted
  | service_deleted_in_mid_word
  | samples_put_aside
  | sending_fails
  | typing_goes_on_while_sending
  | service_deleted_while_sending

pub fn befall(mishap: Mishap, tab: BrowserTab, admin: TestClient) {
  if mishap is :sending_fails | :typing_goes_on_while_sending | :service_deleted_while_sending {
    tab.set_network(:lost_request(100), only: "/_calls/flags/raise")
    tab.click("Send flag")
    if mishap is :typing_goes_on_while_sending { tab.focus("What should it say?") }
  }

  if mishap is :service_deleted | :service_deleted_in_mid_word | :service_deleted_while_sending {
    juniper = sample_named(admin, "Juniper House")
    admin.send(Server.services.delete(juniper.id, Seen.of(juniper.details)))
  }

  if mishap is :samples_put_aside { _ = admin.send(Server.services.add(shelter("Inn"))) }
  for _ in 0..10 {
    if mishap is :service_deleted_in_mid_word | :typing_goes_on_while_sending { tab.press("q") }
    wait(1s)
  }
}

pub fn expect_no_trace(tab: BrowserTab) {
  left = on_the_device(tab).filter_map(it => it) + [tab.screen()]
  for words in ["17-year-old", "qq", "You had typed"] {
    expect not left.any(it => it.contains(words))
  }

  // A form that's open has a line of its own.
  expect tab.is_visible("Send flag") or not left.any(it => it.contains("finder said"))
}

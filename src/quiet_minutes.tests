// The ten quiet minutes run from the last thing that a person did. A browser also scrolls by itself
// when a list changes, so a scene that measures the page runs in Chromium.
import test_tabs { BrowserTab, css }
import time { TimeOfDay }
import server/scenarios { TestClient, wait }
import ../share/schedule { at }
import ./account { joined, signed_in }
import ./main { play, skip_to }
import ./samples { sample_named }
import ./marks

with scenarios, test_tabs

// Gives a coordinator at another device, and a phone that's scrolled to the last of three answers.
fn leave_a_phone(day_of_march: Int, clock: TimeOfDay) -> (TestClient, BrowserTab) {
  skip_to(day_of_march, clock)
  admin = signed_in("admin")
  admin.send(Server.samples.load())
  phone = joined("vi").open_tab("/")
  phone.resize(390, 700)
  for label in ["Bed", "Yes", "No", "Yes"] { phone.click(label) }
  phone.scroll_by(css(".asking h2"), 0.0, 5_000.0)
  expect scrolled_by(phone) > 0.0
  (admin, phone)
}

fn scrolled_by(tab: BrowserTab) -> F64 { -tab.bounding_box(css("html")).y }

fn expect_forgetting_in(time_left: Duration, tab: BrowserTab) {
  wait(time_left - 30s)
  expect tab.count(css(".answers li")) == 3
  wait(1m)
  expect tab.count(css(".answers li")) == 0
  expect tab.is_visible("The guest's answers were forgotten after 10 quiet minutes.")
}

test "someone else's mark doesn't keep the answers on a phone that's scrolled to the bottom" {
  set_time_limit(2m)
  play(() => {
    (admin, phone) = leave_a_phone(1, at(22))
    wait(6m)
    admin.send(Server.marks.mark_full(sample_named(admin, "Juniper House").id))
    expect_forgetting_in(4m, phone)
  })
}

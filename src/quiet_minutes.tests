// The ten quiet minutes run from the last thing that a person did. A browser also scrolls by itself
// when a list changes, so a scene that measures the page runs in Chromium.
import calls { Edit, Seen }
import test_tabs { BrowserTab, css }
import time { TimeOfDay }
import server/scenarios { TestClient, move_clock, wait }
import ../share/helpers { at }
import ../share/service { Details }
import ./account { admin_at, joined }
import ./flags
import ./helpers/entries { sample_named, set_up_town }
import ./helpers/screens { looking_for }
import ./main { play }
import ./marks
import ./samples
import ./services

with scenarios, test_tabs

// Gives a coordinator at another device, and a phone that's scrolled to the last of three answers.
fn leave_a_phone(day_of_march: Int, clock: TimeOfDay) -> (TestClient, BrowserTab) {
  admin = admin_at(day_of_march, clock)
  admin.send(Server.samples.load())
  phone = joined("vi").open_tab("/")
  phone.resize(390, 700)
  for label in ["Bed", "Yes", "No", "Yes"] { phone.click(label) }
  phone.scroll_by(css(".asking h2"), 0.0, 5_000.0)
  expect scrolled_by(phone) > 0.0
  (admin, phone)
}

fn scrolled_by(tab: BrowserTab) -> F64 { -tab.bounding_box(css("html")).y }

fn expect_forgetting_in(time_left: Duration, tab: BrowserTab) {
  wait(time_left - 30s)
  expect tab.count(css(".answers li")) == 3
  wait(1m)
  expect tab.count(css(".answers li")) == 0
  expect tab.is_visible("The guest's answers were forgotten after 10 quiet minutes.")
}

type Happening = mark | flag | edited_entry | deleted_entry | resized_window

test "nothing that moves the page by itself keeps the answers on it" {
  set_time_limit(5m)
  play(() => {
    (admin, phone) = leave_a_phone(1, at(22))
    (juniper, left_at) = (sample_named(admin, "Juniper House"), scrolled_by(phone))
    wait(6m)
    match each(Happening.all) {
      :mark => admin.send(Server.marks.mark_full(juniper.id))
      :flag => _ = admin.send(Server.flags.raise(juniper.id, :conditions, ""))
      :edited_entry => {
        change = Edit.of(juniper.details, Details { ..juniper.details, address: "" })
        _ = admin.send(Server.services.update(juniper.id, change))
      }
      :deleted_entry => admin.send(Server.services.delete(juniper.id, Seen.of(juniper.details)))
      :resized_window => phone.resize(390, 800)
    }

    wait(15s)
    expect scrolled_by(phone) != left_at
    expect_forgetting_in(4m - 15s, phone)
  })
}

test "nor does a place that closes" {
  set_time_limit(2m)
  play(() => {
    (_, phone) = leave_a_phone(1, at(5, 54))
    left_at = scrolled_by(phone)
    wait(7m)
    expect scrolled_by(phone) != left_at
    expect_forgetting_in(3m, phone)
  })
}

test "a person's scrolling starts the ten minutes again, with a wheel or a finger" {
  set_time_limit(5m)
  play(() => {
    (admin, phone) = leave_a_phone(1, at(22))
    wait(6m)
    admin.send(Server.marks.mark_full(sample_named(admin, "Juniper House").id))
    wait(1m)
    left_at = scrolled_by(phone)
    if each(true, false) {
      phone.scroll_by(css(".answers"), 0.0, -60.0)
    } else {
      phone.finger_down(css(".answers"), 20.0, 10.0)
      phone.finger_move(css(".answers"), 20.0, 90.0)
      phone.finger_up()
    }

    expect scrolled_by(phone) < left_at
    expect_forgetting_in(10m, phone)
  })
}

// A screen reader clicks with no pointer, and dictation enters text with no key.
table Sign    | is_a_person: Bool {
  keydown     | true
  pointerdown | true
  pointerup   | true
  click       | true
  input       | true
  wheel       | true
  touchmove   | true
  scroll      | false
  scrollend   | false
  resize      | false
  focus       | false
  pointerover | false
}

test "only an event that takes a person starts the ten minutes again, even in a dialog" {
  set_time_limit(5m)
  play(() => {
    tab = looking_for("Bed", set_up_town().admin)
    for label in ["Yes", "Inn"] { tab.click(label) }
    move_clock(6m)
    wait(1s)  // The page's clock only follows at the next step.
    sign = each(Sign.all)
    if sign is :keydown { tab.press("shift") } else { tab.fire_event(css(".slip h2"), sign.name) }
    move_clock(4m)
    wait(10s)
    expect tab.count(css(".answers li")) == if sign.is_a_person { 1 } else { 0 }
  })
}

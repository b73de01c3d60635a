// Ten minutes after a person last used a tab, it has forgotten the guest's answers and any unsent
// note. privacy.tests and unsent_notes.tests have the other ways in which those go.
import calls { Edit, Seen }
import test_tabs { BrowserTab, css }
import time { TimeOfDay }
import server/scenarios { TestClient, move_clock, wait }
import ../share/helpers { at }
import ../share/service { Details }
import ./flags
import ./helpers/entries { sample_named, set_up_town }
import ./helpers/notes { Mishap, befall, expect_no_trace, private_note, start_a_note }
import ./helpers/screens { has_forgotten, looking_for }
import ./helpers/team { admin_at, id_of, invited, sign_in_by_form, signed_in }
import ./main { play }
import ./marks
import ./people
import ./samples
import ./services

with scenarios, test_tabs

test "the answers are forgotten after ten quiet minutes, but not while the screen is in use" {
  play(() => {
    tab = looking_for("Bed", set_up_town().admin)
    tab.click("Yes")
    wait(9m)
    tab.click("Inn")
    wait(9m)
    expect tab.count(css(".answers li")) == 1
    wait(70s)
    expect tab.count(css("dialog")) == 0
    expect tab.is_visible("The guest's answers were forgotten after 10 quiet minutes.")
    expect has_forgotten(tab)
  })
}

test "the first press after the device has slept forgets the answers, and isn't one itself" {
  play(() => {
    tab = looking_for("Bed", set_up_town().admin)
    tab.click("Yes")
    move_clock(11m)
    wait(1s)  // By now the page's clock has followed, but it hasn't ticked.
    tab.click("Yes")
    expect tab.is_visible("The guest's answers were forgotten after 10 quiet minutes.")
    expect has_forgotten(tab)
  })
}

test "whoever wakes a device that has slept doesn't see the last guest's answers" {
  play(() => {
    tab = looking_for("Bed", set_up_town().admin)
    tab.click("Yes")
    tab.hide()
    move_clock(11m)
    tab.show()
    expect tab.texts(css(".answers li")) == []
  })
}

test "the answers are forgotten after ten quiet minutes, even if the clock is set back" {
  play(() => {
    tab = looking_for("Bed", set_up_town().admin)
    tab.click("Yes")
    move_clock(0s - 1h)
    wait(11m)
    expect tab.texts(css(".answers li")) == []
  })
}

// Two such spells come to less than ten minutes, and three to more.
const spell = 4m

type Spell = awake | asleep | awake_with_the_clock_set_back | awake_after_a_press

test "the answers show exactly until ten minutes have passed with no press" (spells: [Spell; 3]) {
  set_time_limit(5m)
  play(() => {
    tab = looking_for("Bed", set_up_town().admin)
    tab.click("Yes")
    var quiet_for = 0s
    for next in spells {
      match next {
        :awake => wait(spell)
        :asleep => {
          tab.hide()
          move_clock(spell)
          tab.show()
        }
        :awake_with_the_clock_set_back => {
          move_clock(0s - 1h)
          wait(spell)
        }
        :awake_after_a_press => {
          tab.press("shift")
          quiet_for = 0s
          wait(spell)
        }
      }

      quiet_for += spell
      expect (tab.count(css(".answers li")) == 1) == (quiet_for < 10m)
      if quiet_for >= 10m { return }
    }
  })
}

// Gives a coordinator at another device, and a phone that's scrolled to the last of three answers.
// A browser scrolls by itself when a list changes, so the scenes that use this run in Chromium.
fn leave_a_phone(day_of_march: Int, clock: TimeOfDay) -> (TestClient, BrowserTab) {
  admin = admin_at(day_of_march, clock)
  admin.send(Server.samples.load())
  phone = invited("vi").open_tab("/")
  phone.resize(390, 700)
  for label in ["Bed", "Yes", "No", "Yes"] { phone.click(label) }
  phone.scroll_by(css(".asking h2"), 0.0, 5_000.0)
  expect scrolled_by(phone) > 0.0
  (admin, phone)
}

fn scrolled_by(tab: BrowserTab) -> F64 { -tab.bounding_box(css("html")).y }

fn expect_forgetting_in(time_left: Duration, tab: BrowserTab) {
  wait(time_left - 30s)
  expect tab.count(css(".answers li")) == 3
  wait(1m)
  expect tab.count(css(".answers li")) == 0
  expect tab.is_visible("The guest's answers were forgotten after 10 quiet minutes.")
}

type Happening = mark | flag | edited_entry | deleted_entry | resized_window

test "nothing that moves the page by itself keeps the answers on it" {
  set_time_limit(5m)
  play(() => {
    (admin, phone) = leave_a_phone(1, at(22))
    (juniper, left_at) = (sample_named(admin, "Juniper House"), scrolled_by(phone))
    wait(6m)
    match each(Happening.all) {
      :mark => admin.send(Server.marks.mark_full(juniper.id))
      :flag => _ = admin.send(Server.flags.raise(juniper.id, :conditions, ""))
      :edited_entry => {
        change = Edit.of(juniper.details, Details { ..juniper.details, address: "" })
        _ = admin.send(Server.services.update(juniper.id, change))
      }
      :deleted_entry => admin.send(Server.services.delete(juniper.id, Seen.of(juniper.details)))
      :resized_window => phone.resize(390, 800)
    }

    wait(15s)
    expect scrolled_by(phone) != left_at
    expect_forgetting_in(4m - 15s, phone)
  })
}

test "nor does a place that closes" {
  set_time_limit(2m)
  play(() => {
    (_, phone) = leave_a_phone(1, at(5, 54))
    left_at = scrolled_by(phone)
    wait(7m)
    expect scrolled_by(phone) != left_at
    expect_forgetting_in(3m, phone)
  })
}

test "a person's scrolling starts the ten minutes again, with a wheel or a finger" {
  set_time_limit(5m)
  play(() => {
    (admin, phone) = leave_a_phone(1, at(22))
    wait(6m)
    admin.send(Server.marks.mark_full(sample_named(admin, "Juniper House").id))
    wait(1m)
    left_at = scrolled_by(phone)
    if each(true, false) {
      phone.scroll_by(css(".answers"), 0.0, -60.0)
    } else {
      phone.finger_down(css(".answers"), 20.0, 10.0)
      phone.finger_move(css(".answers"), 20.0, 90.0)
      phone.finger_up()
    }

    expect scrolled_by(phone) < left_at
    expect_forgetting_in(10m, phone)
  })
}

// A screen reader clicks with no pointer, and dictation enters text with no key.
table Sign    | is_a_person: Bool {
  keydown     | true
  pointerdown | true
  pointerup   | true
  click       | true
  input       | true
  wheel       | true
  touchmove   | true
  scroll      | false
  scrollend   | false
  resize      | false
  focus       | false
  pointerover | false
}

test "only an event that takes a person starts the ten minutes again, even in a dialog" {
  set_time_limit(5m)
  play(() => {
    tab = looking_for("Bed", set_up_town().admin)
    for label in ["Yes", "Inn"] { tab.click(label) }
    move_clock(6m)
    wait(1s)  // The page's clock only follows at the next step.
    sign = each(Sign.all)
    if sign is :keydown { tab.press("shift") } else { tab.fire_event(css(".slip h2"), sign.name) }
    move_clock(4m)
    wait(10s)
    expect tab.count(css(".answers li")) == if sign.is_a_person { 1 } else { 0 }
  })
}

const discarded = "An unsent flag was discarded after 10 quiet minutes."

fn open_junipers_page(admin: TestClient, volunteer: TestClient) -> BrowserTab {
  admin.send(Server.samples.load())
  tab = volunteer.open_tab("/services")
  tab.click("Juniper House")
  tab
}

test "a note on a service's own page is discarded after ten quiet minutes, and the page says so" {
  set_time_limit(2m)
  play(() => {
    admin = signed_in("admin")
    tab = open_junipers_page(admin, invited("vi"))
    start_a_note(tab, private_note)
    wait(570s)
    expect tab.value("What should it say?") == private_note and not tab.is_visible(discarded)
    wait(1m)
    expect tab.count(css("dialog")) == 0 and tab.is_visible(discarded)
    expect admin.send(Server.flags.open()).is_empty()
    expect_no_trace(tab)
    tab.click("Flag a mistake")
    expect tab.value("What should it say?") == "" and not tab.is_visible(discarded)
  })
}

test "another letter starts those ten minutes again" {
  set_time_limit(2m)
  play(() => {
    tab = open_junipers_page(signed_in("admin"), invited("vi"))
    start_a_note(tab, private_note)
    wait(9m)
    tab.press("s")
    wait(570s)
    expect tab.value("What should it say?") == "{private_note}s"
    wait(1m)
    expect tab.is_visible(discarded)
  })
}

// What the page does while nobody is there.
type Absence = left_open | asleep | woken_by_typing | on_another_screen | put_away | signed_out

fn be_away(absence: Absence, tab: BrowserTab, admin: TestClient) {
  match absence {
    :left_open => let_ten_minutes_pass()
    :asleep => {
      tab.hide()
      move_clock(10m)
      tab.show()
    }
    :woken_by_typing => {
      move_clock(10m)
      for _ in 0..3 {
        wait(100ms)
        tab.press("q")
      }
    }
    :on_another_screen => {
      tab.back()
      let_ten_minutes_pass()
      tab.forward()
    }

    // No timer runs in a page that a browser is keeping, so nothing may be left in it.
    :put_away =>
      tab.fire_event(css(if tab.is_visible("Send flag") { "textarea" } else { "h1" }), "pagehide")
    :signed_out => {
      admin.send(Server.people.set_disabled(id_of(admin, "vi"), true))
      wait(1m)
      let_ten_minutes_pass()
      admin.send(Server.people.set_disabled(id_of(admin, "vi"), false))
      sign_in_by_form(tab, "vi")
    }
  }
}

fn let_ten_minutes_pass() {
  move_clock(10m)
  wait(6s)
}

test "whatever becomes of a note on a service's page, whoever comes later finds none of it" {
  set_time_limit(5m)
  play(() => {
    (admin, vi) = (signed_in("admin"), invited("vi"))
    tab = open_junipers_page(admin, vi)
    start_a_note(tab, " {private_note}\n\nat the door. ")
    befall(each(Mishap.all), tab, admin)
    be_away(each(Absence.all), tab, admin)
    expect not tab.is_visible("Send flag")
    expect_no_trace(tab)

    // A flag that was being sent may fail only now.
    wait(1m)
    expect_no_trace(tab)
    if tab.is_visible("That service is no longer in the directory.") { return }
    tab.click("Flag a mistake")
    expect tab.value("What should it say?") == ""
  })
}

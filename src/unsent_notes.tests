// A flag's note may mention the guest, so one that isn't sent mustn't outlast their answers.
import calls { Seen }
import test_tabs { BrowserTab, css }
import server/scenarios { TestClient, move_clock, wait }
import ./account { joined, signed_in }
import ./flags
import ./helpers/entries { Flagged, details_of, sample_named, set_up_flag, set_up_town, shelter }
import ./helpers/screens { line_on_screen, looking_for, on_the_device }
import ./main { play }
import ./people { invited }
import ./samples
import ./services

with scenarios, test_tabs

const note = "Turned away a 17-year-old"

fn start_a_note(tab: BrowserTab, text: Str) {
  for label in ["Flag a mistake", "Wrong conditions"] { tab.click(label) }
  tab.type("What should it say?", text)
}

test "a note on a service that's deleted meanwhile is gone once the answers are" {
  play(() => {
    town = set_up_town()
    tab = looking_for("Bed", joined("vi"))
    tab.click("Inn")
    start_a_note(tab, note)
    seen = Seen.of(details_of(town.admin, town.inn_id))
    town.admin.send(Server.services.delete(town.inn_id, seen))
    wait(15s)
    if each(true, false) { tab.click("Finish and forget") } else { wait(10m) }
    expect tab.is_visible("What does the guest need?") and not tab.screen().contains(note)
  })
}

// What becomes of the form while the note is in it.
type Mishap =
  | nothing
  | service_deleted
  | service_deleted_in_mid_word
  | samples_put_aside
  | sending_fails
  | typing_goes_on_while_sending
  | service_deleted_while_sending

type Ending = finish | go_quiet | go_back | go_back_and_forward | put_away | reload | session_ends

fn befall(mishap: Mishap, tab: BrowserTab, admin: TestClient) {
  if mishap is :sending_fails | :typing_goes_on_while_sending | :service_deleted_while_sending {
    tab.set_network(:lost_request(100), only: "/_calls/flags/raise")
    tab.click("Send flag")
    if mishap is :typing_goes_on_while_sending { tab.focus("What should it say?") }
  }

  if mishap is :service_deleted | :service_deleted_in_mid_word | :service_deleted_while_sending {
    juniper = sample_named(admin, "Juniper House")
    admin.send(Server.services.delete(juniper.id, Seen.of(juniper.details)))
  }

  if mishap is :samples_put_aside { _ = admin.send(Server.services.add(shelter("Inn"))) }
  for _ in 0..10 {
    if mishap is :service_deleted_in_mid_word | :typing_goes_on_while_sending { tab.press("q") }
    wait(1s)
  }
}

fn end_visit(ending: Ending, tab: BrowserTab, admin: TestClient, volunteer_id: Str) {
  match ending {
    :finish => {
      wait(1m)  // A form that's being sent can't be canceled.
      for label in ["Cancel", "Close", "Finish and forget"] {
        if tab.is_visible(label) { tab.click(label) }
      }
    }
    :go_quiet => wait(11m)
    :go_back => tab.back()
    :go_back_and_forward => {
      tab.back()
      tab.forward()
    }
    :put_away => tab.fire_event(
      css(if tab.is_visible("Send flag") { "textarea" } else { ".desk" }),
      "pagehide",
    )
    :reload => tab.reload()
    :session_ends => {
      admin.send(Server.people.set_disabled(volunteer_id, true))
      wait(1m)
      admin.send(Server.people.set_disabled(volunteer_id, false))
      account.sign_in_by_form(tab, "vi", "a-password")
    }
  }
}

fn expect_no_trace(tab: BrowserTab) {
  left = on_the_device(tab).filter_map(it => it) + [tab.screen()]
  for words in ["17-year-old", "qq", "You had typed"] {
    expect not left.any(it => it.contains(words))
  }

  // A form that's open has a line of its own.
  expect tab.is_visible("Send flag") or not left.any(it => it.contains("finder said"))
}

test "whatever becomes of a note, and however the visit ends, the next person finds none of it" {
  set_time_limit(5m)
  play(() => {
    (admin, (vi, vi_id)) = (signed_in("admin"), invited("vi"))
    admin.send(Server.samples.load())
    tab = vi.open_tab("/account")
    for label in ["Find help", "Bed", "Yes", "Juniper House"] { tab.click(label) }
    start_a_note(tab, " {note}\n\nat the door. ")
    befall(each(Mishap.all), tab, admin)
    end_visit(each(Ending.all), tab, admin, vi_id)
    expect_no_trace(tab)

    // A flag that was being sent may fail only now.
    wait(1m)
    expect_no_trace(tab)
    for label in ["Find help", "Bed"] { tab.click(label) }
    expect tab.count(css(".answers li")) == 0
    listed = tab.texts(css(".result h3 button"))
    name = listed.first_where(it => it == "Juniper House") else listed[0]
    line = line_on_screen(tab, name)
    for label in [name, "Flag a mistake"] { tab.click(label) }
    expect tab.value("What should it say?") == line
    expect_no_trace(tab)
  })
}

test "nor is the finder's line left, whether or not words were added to it" {
  set_time_limit(2m)
  play(() => {
    (admin, (vi, vi_id)) = (signed_in("admin"), invited("vi"))
    admin.send(Server.samples.load())
    tab = looking_for("Bed", vi)
    for label in ["Yes", "Juniper House", "Flag a mistake", "Wrong conditions"] { tab.click(label) }
    if each(true, false) {
      tab.type("What should it say?", "{tab.value("What should it say?")} {note}")
    }

    befall(each(Mishap.all), tab, admin)
    end_visit(:finish, tab, admin, vi_id)
    expect tab.is_visible("What does the guest need?")
    expect_no_trace(tab)
  })
}

test "a note from a service's own screen isn't left either, but other lost typing is still quoted" {
  play(() => {
    Flagged { admin, inn_id, .. } = set_up_flag()
    (writing, replying) = (admin.open_tab("/services/{inn_id}"), admin.open_tab("/flags"))
    start_a_note(writing, note)
    replying.click("Close…")
    replying.type("Reply, which the whole team can read", "It opens at nine.")
    admin.send(Server.services.delete(inn_id, Seen.of(details_of(admin, inn_id))))
    wait(15s)
    expect not writing.screen().contains(note)
    expect replying.screen().contains("You had typed: “It opens at nine.”")
  })
}

const discarded = "An unsent flag was discarded after 10 quiet minutes."

fn open_junipers_page(admin: TestClient, volunteer: TestClient) -> BrowserTab {
  admin.send(Server.samples.load())
  tab = volunteer.open_tab("/services")
  tab.click("Juniper House")
  tab
}

test "a note on a service's own page is discarded after ten quiet minutes, and the page says so" {
  set_time_limit(2m)
  play(() => {
    admin = signed_in("admin")
    tab = open_junipers_page(admin, joined("vi"))
    start_a_note(tab, note)
    wait(570s)
    expect tab.value("What should it say?") == note and not tab.is_visible(discarded)
    wait(1m)
    expect tab.count(css("dialog")) == 0 and tab.is_visible(discarded)
    expect admin.send(Server.flags.open()).is_empty()
    expect_no_trace(tab)
    tab.click("Flag a mistake")
    expect tab.value("What should it say?") == "" and not tab.is_visible(discarded)
  })
}

test "another letter starts those ten minutes again" {
  set_time_limit(2m)
  play(() => {
    tab = open_junipers_page(signed_in("admin"), joined("vi"))
    start_a_note(tab, note)
    wait(9m)
    tab.press("s")
    wait(570s)
    expect tab.value("What should it say?") == "{note}s"
    wait(1m)
    expect tab.is_visible(discarded)
  })
}

// What the page does while nobody is there.
type Absence = left_open | asleep | woken_by_typing | on_another_screen | put_away | signed_out

fn be_away(absence: Absence, tab: BrowserTab, admin: TestClient, volunteer_id: Str) {
  match absence {
    :left_open => let_ten_minutes_pass()
    :asleep => {
      tab.hide()
      move_clock(10m)
      tab.show()
    }
    :woken_by_typing => {
      move_clock(10m)
      for _ in 0..3 {
        wait(100ms)
        tab.press("q")
      }
    }
    :on_another_screen => {
      tab.back()
      let_ten_minutes_pass()
      tab.forward()
    }

    // No timer runs in a page that a browser is keeping, so nothing may be left in it.
    :put_away =>
      tab.fire_event(css(if tab.is_visible("Send flag") { "textarea" } else { "h1" }), "pagehide")
    :signed_out => {
      admin.send(Server.people.set_disabled(volunteer_id, true))
      wait(1m)
      let_ten_minutes_pass()
      admin.send(Server.people.set_disabled(volunteer_id, false))
      account.sign_in_by_form(tab, "vi", "a-password")
    }
  }
}

fn let_ten_minutes_pass() {
  move_clock(10m)
  wait(6s)
}

test "whatever becomes of a note on a service's page, whoever comes later finds none of it" {
  set_time_limit(5m)
  play(() => {
    (admin, (vi, vi_id)) = (signed_in("admin"), invited("vi"))
    tab = open_junipers_page(admin, vi)
    start_a_note(tab, " {note}\n\nat the door. ")
    befall(each(Mishap.all), tab, admin)
    be_away(each(Absence.all), tab, admin, vi_id)
    expect not tab.is_visible("Send flag")
    expect_no_trace(tab)

    // A flag that was being sent may fail only now.
    wait(1m)
    expect_no_trace(tab)
    if tab.is_visible("That service is no longer in the directory.") { return }
    tab.click("Flag a mistake")
    expect tab.value("What should it say?") == ""
  })
}

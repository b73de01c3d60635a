// A flag's note may mention the guest, so one that isn't sent mustn't outlast their answers. For
// the ten quiet minutes, see quiet_minutes.tests.
import calls { Seen }
import test_tabs { BrowserTab, css }
import server/scenarios { TestClient, wait }
import ./helpers/entries { Flagged, details_of, set_up_flag, set_up_town }
import ./helpers/notes { Mishap, befall, expect_no_trace, private_note, start_a_note }
import ./helpers/screens { line_on_screen, looking_for }
import ./helpers/team { id_of, invited, sign_in_by_form, signed_in }
import ./main { play }
import ./people
import ./samples
import ./services

with scenarios, test_tabs

test "a note on a service that's deleted meanwhile is gone once the answers are" {
  play(() => {
    town = set_up_town()
    tab = looking_for("Bed", invited("vi"))
    tab.click("Inn")
    start_a_note(tab, private_note)
    seen = Seen.of(details_of(town.admin, town.inn_id))
    town.admin.send(Server.services.delete(town.inn_id, seen))
    wait(15s)
    if each(true, false) { tab.click("Finish and forget") } else { wait(10m) }
    expect tab.is_visible("What does the guest need?") and not tab.screen().contains(private_note)
  })
}

type Ending = finish | go_quiet | go_back | go_back_and_forward | put_away | reload | session_ends

fn end_visit(ending: Ending, tab: BrowserTab, admin: TestClient) {
  match ending {
    :finish => {
      wait(1m)  // A form that's being sent can't be canceled.
      for label in ["Cancel", "Close", "Finish and forget"] {
        if tab.is_visible(label) { tab.click(label) }
      }
    }
    :go_quiet => wait(11m)
    :go_back => tab.back()
    :go_back_and_forward => {
      tab.back()
      tab.forward()
    }
    :put_away => tab.fire_event(
      css(if tab.is_visible("Send flag") { "textarea" } else { ".desk" }),
      "pagehide",
    )
    :reload => tab.reload()
    :session_ends => {
      admin.send(Server.people.set_disabled(id_of(admin, "vi"), true))
      wait(1m)
      admin.send(Server.people.set_disabled(id_of(admin, "vi"), false))
      sign_in_by_form(tab, "vi")
    }
  }
}

test "whatever becomes of a note, and however the visit ends, the next person finds none of it" {
  set_time_limit(5m)
  play(() => {
    (admin, vi) = (signed_in("admin"), invited("vi"))
    admin.send(Server.samples.load())
    tab = vi.open_tab("/account")
    for label in ["Find help", "Bed", "Yes", "Juniper House"] { tab.click(label) }
    start_a_note(tab, " {private_note}\n\nat the door. ")
    befall(each(Mishap.all), tab, admin)
    end_visit(each(Ending.all), tab, admin)
    expect_no_trace(tab)

    // A flag that was being sent may fail only now.
    wait(1m)
    expect_no_trace(tab)
    for label in ["Find help", "Bed"] { tab.click(label) }
    expect tab.count(css(".answers li")) == 0
    listed = tab.texts(css(".result h3 button"))
    name = listed.first_where(it => it == "Juniper House") else listed[0]
    line = line_on_screen(tab, name)
    for label in [name, "Flag a mistake"] { tab.click(label) }
    expect tab.value("What should it say?") == line
    expect_no_trace(tab)
  })
}

test "nor is the finder's line left, whether or not words were added to it" {
  set_time_limit(2m)
  play(() => {
    (admin, vi) = (signed_in("admin"), invited("vi"))
    admin.send(Server.samples.load())
    tab = looking_for("Bed", vi)
    for label in ["Yes", "Juniper House", "Flag a mistake", "Wrong conditions"] { tab.click(label) }
    if each(true, false) {
      tab.type("What should it say?", "{tab.value("What should it say?")} {private_note}")
    }

    befall(each(Mishap.all), tab, admin)
    end_visit(:finish, tab, admin)
    expect tab.is_visible("What does the guest need?")
    expect_no_trace(tab)
  })
}

test "a note from a service's own screen isn't left either, but other lost typing is still quoted" {
  play(() => {
    Flagged { admin, inn_id, .. } = set_up_flag()
    (writing, replying) = (admin.open_tab("/services/{inn_id}"), admin.open_tab("/flags"))
    start_a_note(writing, private_note)
    replying.click("Close…")
    replying.type("Reply, which the whole team can read", "It opens at nine.")
    admin.send(Server.services.delete(inn_id, Seen.of(details_of(admin, inn_id))))
    wait(15s)
    expect not writing.screen().contains(private_note)
    expect replying.screen().contains("You had typed: “It opens at nine.”")
  })
}

// A guest's answers are never saved, or shown to another user. For the ten quiet minutes, see
// quiet_minutes.tests.
import test_tabs { css }
import server/scenarios { checkpoint, stored_rows, wait }
import ./helpers/entries { set_up_town }
import ./helpers/screens { has_forgotten, looking_for, names, on_the_device }
import ./helpers/team { id_of, invited, sign_in_by_form, signed_in }
import ./main { play }
import ./people
import ./samples

with scenarios, test_tabs

test "a conversation leaves no trace on the server, on the device or in the address" {
  play(() => {
    _ = set_up_town()
    tab = invited("vi").open_tab("/")
    wait(10s)
    (rows, stored, since) = (stored_rows(), on_the_device(tab), checkpoint())
    for label in ["Bed", "Yes", "Skip", "No", "Tue"] { tab.click(label) }
    wait(10s)
    expect tab.count(css(".answers li")) == 3
    expect stored_rows() == rows and since.log_lines().is_empty()
    expect on_the_device(tab) == stored
    expect tab.address() == "/" and tab.title() == "Who Can Help Tonight"
  })
}

// A browser keeps both of these in its history, even if they only last a moment.
test "the title and the address don't say where a guest was sent" {
  play(() => {
    admin = signed_in("admin")
    admin.send(Server.samples.load())
    tab = admin.open_tab("/")
    for label in [
      "Bed", "Yes", "Juniper House", "Print a slip", "Flag a mistake", "Cancel", "Mark full",
      "Has room again", "Close", "Finish and forget",
    ] {
      tab.click(label)
      expect tab.address() == "/" and tab.title() == "Who Can Help Tonight"
    }
  })
}

test "a conversation needs no network" {
  play(() => {
    tab = set_up_town().admin.open_tab("/")
    tab.set_network(:offline, optional: true)
    for label in ["Bed", "No"] { tab.click(label) }
    expect names(tab, "suitable") == ["Nest"]
  })
}

test "two volunteers with two guests each see only their own guest's answers" {
  play(() => {
    _ = set_up_town()
    (vi, wen) = (invited("vi"), invited("wen"))
    (first, second) = (looking_for("Bed", vi), looking_for("Bed", wen))
    first.click("Yes")
    second.click("No")
    wait(15s)
    expect first.texts(css(".answers li")) == ["Are you an adult? Yes"]
    expect second.texts(css(".answers li")) == ["Are you an adult? No"]
    expect has_forgotten(vi.open_tab("/"))
  })
}

type Ending = finish | reload | leave_and_go_back | load_another_page_and_go_back

test "the answers are gone once the volunteer finishes, reloads or leaves the screen" {
  play(() => {
    tab = looking_for("Bed", set_up_town().admin)
    tab.click("Yes")
    match each(
      Ending.finish, Ending.reload, Ending.leave_and_go_back, Ending.load_another_page_and_go_back,
    ) {
      :finish => tab.click("Finish and forget")
      :reload => tab.reload()
      :leave_and_go_back => {
        tab.click("Directory")
        tab.back()
      }
      :load_another_page_and_go_back => {
        tab.visit("/account")
        tab.back()
      }
    }

    expect has_forgotten(tab)
  })
}

// Going Back in a test loads the page afresh, so this sends the event to a page that stays.
test "the answers are forgotten before a browser puts the page away for its Back button" {
  play(() => {
    tab = looking_for("Bed", set_up_town().admin)
    tab.click("Yes")
    tab.fire_event(css(".desk"), "pagehide")
    expect has_forgotten(tab)
  })
}

test "the answers go when the volunteer's session ends" {
  play(() => {
    town = set_up_town()
    (tab, vi_id) = (looking_for("Bed", invited("vi")), id_of(town.admin, "vi"))
    tab.click("Yes")
    town.admin.send(Server.people.set_disabled(vi_id, true))
    wait(1m)
    town.admin.send(Server.people.set_disabled(vi_id, false))
    sign_in_by_form(tab, "vi")
    expect has_forgotten(tab)
  })
}

test "a printed slip has neither the answers nor the conditions that they met" {
  play(() => {
    tab = looking_for("Bed", set_up_town().admin)
    tab.click("Yes")
    tab.click("Inn")
    tab.set_printing(true)
    expect tab.texts(css("dd")) == ["Every day, 7:00 PM to 7:00 AM"]
    expect tab.texts(css(".answers li")).is_empty()
  })
}

test "a slip that was open doesn't come back with the screen" {
  play(() => {
    tab = set_up_town().admin.open_tab("/services")
    for label in ["Find help", "Bed", "Inn"] { tab.click(label) }
    tab.back()
    tab.click("Find help")
    expect tab.count(css("dialog")) == 0
  })
}

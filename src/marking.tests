// Marks that a service is full, through the page. March 1 is a Monday.
import calls { Edit }
import test_tabs { BrowserTab, css }
import time { TimeOfDay }
import server/scenarios { wait }
import ../share/schedule { Weekday, at, open_on }
import ../share/service { Details }
import ./account { joined, signed_in }
import ./finder { looking_for_a_bed }
import ./last_entry { two_sittings }
import ./main { play, skip_to }
import ./marks { mark_on }
import ./services { details_of, shelter }

with scenarios, test_tabs

fn add(details: Details) -> Text { signed_in("admin").send(Server.services.add(details)) }
fn shown_mark(tab: BrowserTab) -> Text { tab.texts(css(".fullness p")).join("") }

fn shown_at(tab: BrowserTab, day_of_march: Int, clock: TimeOfDay) -> Text {
  skip_to(day_of_march, clock)
  wait(6s)
  shown_mark(tab)
}

test "a slip says who marked it and when, and a printed one leaves out the name" {
  play(() => {
    _ = add(shelter("Inn"))
    tab = looking_for_a_bed(joined("vi"))
    for label in ["Inn", "Mark full"] { tab.click(label) }
    expect shown_mark(tab) == "Marked full by vi at 9:00 AM."
    tab.set_printing(true)
    expect tab.texts(css(".fullness")) == ["Marked full at 9:00 AM."]
  })
}

test "a mark lasts through a last entry and two sittings that meet, until the place shuts" {
  play(() => {
    skip_to(1, at(18))
    tab = joined("vi").open_tab("/services/{add(two_sittings(at(19)))}")
    tab.click("Mark full")
    expect shown_at(tab, 1, at(20, 59)) == "Marked full by vi at 6:00 PM."
    expect shown_at(tab, 1, at(21)) == "" and not tab.is_visible("Has room again")
  })
}

test "a mark goes by the hours as they are now" {
  play(() => {
    skip_to(1, at(20))
    id = add(shelter("Inn"))
    tab = joined("vi").open_tab("/services/{id}")
    tab.click("Mark full")
    shorter = Details { ..shelter("Inn"), schedule: open_on(Weekday.all, 19, 22) }
    _ = signed_in("admin").send(Server.services.update(id, Edit.of(shelter("Inn"), shorter)))
    wait(15s)
    expect shown_at(tab, 1, at(21, 59)) == "Marked full by vi at 8:00 PM."
    expect shown_at(tab, 1, at(22)) == ""
  })
}

// The times that are skipped to are in UTC. New York is five hours behind, and then four.
test "a mark ends at the shelter's own 4 AM, even on the night that the clocks change" {
  play(() => {
    skip_to(13, at(8, 30))
    id = add(shelter("Inn"))
    tab = test_tabs.open_blank_tab()
    tab.set_time_zone("America/New_York")
    tab.visit("/services/{id}")
    account.join_by_form(tab, "vi")
    tab.click("Mark full")
    expect shown_mark(tab) == "Marked full by vi at 3:30 AM."
    expect shown_at(tab, 13, at(9)) == "" and shown_at(tab, 14, at(1, 10)) == ""
    tab.click("Mark full")
    expect shown_at(tab, 14, at(7, 59)) == "Marked full by vi at 8:10 PM."
    expect shown_at(tab, 14, at(8)) == ""
  })
}

test "a mark doesn't get in the way of a coordinator who has the form open" {
  play(() => {
    (admin, id) = (signed_in("admin"), add(shelter("Inn")))
    (office, tab) = (admin.open_tab("/services/{id}/edit"), joined("vi").open_tab("/services/{id}"))
    office.type("Phone", "555-0100")
    tab.click("Mark full")
    wait(15s)
    expect tab.is_visible("Bed · Checked by Admin on Mar 1, 2027")
    office.click("Save")
    expect details_of(admin, id).phone == "555-0100"
    expect shown_mark(office) == "Marked full by vi at 9:00 AM."
  })
}

test "a screen that still shows an older mark can't clear the newer one" {
  set_time_limit(2m)
  play(() => {
    (vi, id) = (joined("vi"), add(shelter("Inn")))
    tab = vi.open_tab("/services/{id}")
    tab.click("Mark full")
    tab.set_network(:lost_request(1000), only: "/_calls/live")
    skip_to(1, at(9, 1))
    other = joined("wen").open_tab("/services/{id}")
    for label in ["Has room again", "Mark full"] { other.click(label) }
    expect shown_mark(tab) == "Marked full by vi at 9:00 AM."
    tab.click("Has room again")
    expect mark_on(vi, id)?.made_by == "wen" and tab.screen().contains("changed")
    expect shown_mark(tab) == "Marked full by wen at 9:01 AM."

    tab.click("Has room again")
    expect mark_on(vi, id) is none and shown_mark(tab) == ""
  })
}

// Openings that stop letting guests in before they close. March 1 is a Monday.
import calls { Edit }
import test_tabs { css }
import time { TimeOfDay }
import server/scenarios
import ../share/schedule { Opening, Schedule, Weekday, at }
import ../share/service { Details }
import ./account { signed_in }
import ./finder { looking_for_a_bed }
import ./main { play }
import ./services { details_of, shelter }

with scenarios, test_tabs

const refusal = "Last entry must fall between the opening and closing times."

fn inn(opens: TimeOfDay?, closes: TimeOfDay?, last_entry: TimeOfDay) -> Details {
  openings = [Opening { id: 1, days: Weekday.all, opens, closes, last_entry }]
  Details { ..shelter("Inn"), schedule: Schedule { openings } }
}

test "a last entry after midnight is saved, and is shown wherever the hours are" {
  play(() => {
    admin = signed_in("admin")
    id = admin.send(Server.services.add(shelter("Inn")))
    office = admin.open_tab("/services/{id}/edit")
    office.type("Last entry", "01:00")
    office.click("Save")
    hours = "Every day, 7:00 PM to 7:00 AM, last entry 1:00 AM"
    expect office.texts(css("dd"))[0] == hours
    office.click("Directory")
    expect office.has_text(css("tbody tr"), hours)

    tab = looking_for_a_bed(admin)
    tab.click("Inn")
    tab.set_printing(true)
    expect tab.texts(css("dd")) == [hours]
  })
}

test "the form refuses a last entry that isn't between the two times, and keeps what was typed" {
  play(() => {
    admin = signed_in("admin")
    id = admin.send(Server.services.add(shelter("Inn")))
    tab = admin.open_tab("/services/{id}/edit")
    (closes, last) = each(("07:00", "19:00"), ("07:00", "07:00"), ("07:00", "12:00"), ("", "21:00"))
    tab.type("Closes", closes)
    tab.type("Last entry", last)
    tab.click("Save")
    expect tab.has_text(css(".opening"), refusal) and tab.is_focused("Last entry")
    expect (tab.value("Closes"), tab.value("Last entry")) == (closes, last)
    expect details_of(admin, id) == shelter("Inn")
  })
}

test "a refused last entry is saved once the closing time is mended" {
  play(() => {
    tab = signed_in("admin").open_tab("/services/new")
    tab.type("Name", "Inn")
    tab.click("Mon")
    tab.type("Opens", "19:00")
    tab.type("Last entry", "21:00")
    tab.click("Add service")
    expect tab.has_text(css(".opening"), refusal)
    tab.type("Closes", "07:00")
    tab.click("Add service")
    expect tab.texts(css("dd"))[0] == "Mon, 7:00 PM to 7:00 AM, last entry 9:00 PM"
  })
}

test "the server refuses such a last entry, if it's sent without the form" {
  play(() => {
    admin = signed_in("admin")
    id = admin.send(Server.services.add(shelter("Inn")))
    for stray in [
      inn(at(19), at(7), at(19)),
      inn(at(19), at(7), at(7)),
      inn(at(19), at(7), at(12)),
      inn(at(19), none, at(21)),
      inn(none, at(7), at(1)),
      inn(none, none, at(21)),
    ] {
      expect admin.send(Server.services.add(stray)) fails e and e.message == refusal
      change = Edit.of(shelter("Inn"), stray)
      expect admin.send(Server.services.update(id, change)) fails e and e.message == refusal
    }

    expect details_of(admin, id) == shelter("Inn")
  })
}

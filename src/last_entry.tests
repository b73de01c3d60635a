// Openings that stop letting guests in before they close. March 1 is a Monday.
import calls { Edit }
import test_tabs { css }
import server/scenarios
import ../share/helpers { at }
import ./helpers/entries {
  add_service, details_of, load_samples, one_opening, shelter, two_sittings,
}
import ./helpers/screens { asked, looking_for, result_for }
import ./helpers/team { admin_at, signed_in }
import ./main { play }
import ./services

with scenarios, test_tabs

const refusal = "Last entry must fall between the opening and closing times."

test "a last entry after midnight is saved, and is shown wherever the hours are" {
  play(() => {
    admin = signed_in("admin")
    id = admin.send(Server.services.add(shelter("Inn")))
    office = admin.open_tab("/services/{id}/edit")
    office.type("Last entry", "01:00")
    office.click("Save")
    hours = "Every day, 7:00 PM to 7:00 AM, last entry 1:00 AM"
    expect office.texts(css("dd"))[0] == hours
    office.click("Directory")
    expect office.has_text(css("tbody tr"), hours)

    tab = looking_for("Bed", admin)
    tab.click("Inn")
    tab.set_printing(true)
    expect tab.texts(css("dd")) == [hours]
  })
}

test "the form refuses a last entry that isn't between the two times, and keeps what was typed" {
  play(() => {
    admin = signed_in("admin")
    id = admin.send(Server.services.add(shelter("Inn")))
    tab = admin.open_tab("/services/{id}/edit")
    (closes, last) = each(("07:00", "19:00"), ("07:00", "07:00"), ("07:00", "12:00"), ("", "21:00"))
    tab.type("Closes", closes)
    tab.type("Last entry", last)
    tab.click("Save")
    expect tab.has_text(css(".opening"), refusal) and tab.is_focused("Last entry")
    expect (tab.value("Closes"), tab.value("Last entry")) == (closes, last)
    expect details_of(admin, id) == shelter("Inn")
  })
}

test "a refused last entry is saved once the closing time is mended" {
  play(() => {
    tab = signed_in("admin").open_tab("/services/new")
    tab.type("Name", "Inn")
    tab.click("Mon")
    tab.type("Opens", "19:00")
    tab.type("Last entry", "21:00")
    tab.click("Add service")
    expect tab.has_text(css(".opening"), refusal)
    tab.type("Closes", "07:00")
    tab.click("Add service")
    expect tab.texts(css("dd"))[0] == "Mon, 7:00 PM to 7:00 AM, last entry 9:00 PM"
  })
}

test "the server refuses such a last entry, if it's sent without the form" {
  play(() => {
    admin = signed_in("admin")
    id = admin.send(Server.services.add(shelter("Inn")))
    for stray in [
      one_opening("Inn", at(19), at(7), last_entry: at(19)),
      one_opening("Inn", at(19), at(7), last_entry: at(7)),
      one_opening("Inn", at(19), at(7), last_entry: at(12)),
      one_opening("Inn", at(19), none, last_entry: at(21)),
      one_opening("Inn", none, at(7), last_entry: at(1)),
      one_opening("Inn", none, none, last_entry: at(21)),
    ] {
      expect admin.send(Server.services.add(stray)) fails e and e.message == refusal
      change = Edit.of(shelter("Inn"), stray)
      expect admin.send(Server.services.update(id, change)) fails e and e.message == refusal
    }

    expect details_of(admin, id) == shelter("Inn")
  })
}

test "a bed suits until the minute of its last entry" {
  play(() => {
    _ = add_service(one_opening("Inn", at(19), at(7), last_entry: at(1)))
    expect result_for(looking_for("Bed", admin_at(2, at(0, 59))), "Inn")
      == ("suitable", "Open now, last entry 1:00 AM")
    expect result_for(looking_for("Bed", admin_at(2, at(1))), "Inn")
      == ("ruled_out", "Last entry was at 1:00 AM. Next chance: Tuesday at 7:00 PM.")
  })
}

test "the sample shelter whose beds go by 9 PM is ruled out from then, for the rest of the night" {
  play(() => {
    load_samples()
    evening = "Opens at 7:00 PM, last entry 9:00 PM"
    missed = "Last entry was at 9:00 PM. Next chance: Tuesday at 7:00 PM."
    for (day, clock, group, words) in [
      (1, at(18), "possible", evening),
      (1, at(20, 59), "possible", "Open now, last entry 9:00 PM"),
      (1, at(21), "ruled_out", missed),
      (2, at(0, 30), "ruled_out", missed),
      (2, at(5), "possible", evening),
    ] {
      tab = looking_for("Bed", admin_at(day, clock))
      expect result_for(tab, "Harbor Night Shelter") == (group, words)
      tab.click("Wed")
      expect result_for(tab, "Harbor Night Shelter") == ("possible", evening)
      tab.close()
    }
  })
}

test "nobody is asked about photo ID for a shelter whose last entry has passed" {
  play(() => {
    load_samples()
    tab = looking_for("Bed", admin_at(1, at(21)))
    for (question, reply) in [
      ("Are you 18 or older?", "Yes"),
      ("Are any children with you?", "No"),
      ("Would a women-only place suit you?", "Skip"),
      ("Could you pass a breath test?", "Skip"),
    ] {
      expect asked(tab) == question
      tab.click(reply)
    }

    expect asked(tab) == "Nothing more to ask"
  })
}

test "two sittings are joined only if the second begins by the first's last entry" {
  play(() => {
    (second_opens, clock, words) = each(
      (at(19), at(18), "Last entry 6:30 PM, and again at 7:00 PM"),
      (at(19), at(18, 45), "Opens at 7:00 PM"),
      (at(18, 30), at(18), "Open now, until 9:00 PM"),
      (at(18, 30), at(16), "Opens at 5:00 PM"),
    )

    _ = add_service(two_sittings(second_opens))
    expect result_for(looking_for("Meal", admin_at(1, clock)), "Cafe") == ("suitable", words)
  })
}

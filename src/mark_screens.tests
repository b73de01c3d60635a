// Marks that a service is full, through the page. March 1 is a Monday.
import calls { Edit }
import test_tabs { BrowserTab, css }
import time { TimeOfDay }
import server/scenarios { kill, start, wait }
import ../share/helpers { at, march, open_on }
import ../share/schedule { Weekday }
import ../share/service { Details }
import ./helpers/entries {
  add_service, close_sample, details_of, load_samples, mark_on, one_opening, shelter, two_sittings,
}
import ./helpers/screens { asked, looking_for, names, reasons, result_for }
import ./helpers/team { admin_at, invited, sign_in_by_form, signed_in }
import ./main { play, skip_to }
import ./services

with scenarios, test_tabs

fn shown_mark(tab: BrowserTab) -> Text { tab.texts(css(".fullness p")).join("") }

fn shown_at(tab: BrowserTab, day_of_march: Int, clock: TimeOfDay) -> Text {
  skip_to(day_of_march, clock)
  wait(6s)
  shown_mark(tab)
}

test "a slip says who marked it and when, and a printed one leaves out the name" {
  play(() => {
    _ = add_service(shelter("Inn"))
    tab = looking_for("Bed", invited("vi"))
    for label in ["Inn", "Mark full"] { tab.click(label) }
    expect shown_mark(tab) == "Marked full by vi at 9:00 AM."
    tab.set_printing(true)
    expect tab.texts(css(".fullness")) == ["Marked full at 9:00 AM."]
  })
}

test "a mark lasts through a last entry and two sittings that meet, until the place shuts" {
  play(() => {
    skip_to(1, at(18))
    tab = invited("vi").open_tab("/services/{add_service(two_sittings(at(19)))}")
    tab.click("Mark full")
    expect shown_at(tab, 1, at(20, 59)) == "Marked full by vi at 6:00 PM."
    expect shown_at(tab, 1, at(21)) == "" and not tab.is_visible("Has room again")
  })
}

test "a mark goes by the hours as they are now" {
  play(() => {
    skip_to(1, at(20))
    id = add_service(shelter("Inn"))
    tab = invited("vi").open_tab("/services/{id}")
    tab.click("Mark full")
    shorter = Details { ..shelter("Inn"), schedule: open_on(Weekday.all, 19, 22) }
    _ = signed_in("admin").send(Server.services.update(id, Edit.of(shelter("Inn"), shorter)))
    wait(15s)
    expect shown_at(tab, 1, at(21, 59)) == "Marked full by vi at 8:00 PM."
    expect shown_at(tab, 1, at(22)) == ""
  })
}

test "longer hours bring back a mark that had run out" {
  play(() => {
    skip_to(1, at(8))
    breakfast = one_opening("Cafe", at(7), at(9), kind: :meal)
    id = add_service(breakfast)
    tab = invited("vi").open_tab("/services/{id}")
    tab.click("Mark full")
    expect shown_at(tab, 1, at(10)) == ""
    longer = Details { ..breakfast, schedule: open_on(Weekday.all, 7, 12) }
    _ = signed_in("admin").send(Server.services.update(id, Edit.of(breakfast, longer)))
    wait(15s)
    expect shown_mark(tab) == "Marked full by vi at 8:00 AM."
  })
}

// The times that are skipped to are in UTC. New York is five hours behind, and then four.
test "a mark ends at the shelter's own 4 AM, even on the night that the clocks change" {
  play(() => {
    skip_to(13, at(8, 30))
    id = add_service(shelter("Inn"))
    tab = test_tabs.open_blank_tab()
    tab.set_time_zone("America/New_York")
    tab.visit("/services/{id}")
    _ = invited("vi")
    sign_in_by_form(tab, "vi")
    tab.click("Mark full")
    expect shown_mark(tab) == "Marked full by vi at 3:30 AM."
    expect shown_at(tab, 13, at(9)) == "" and shown_at(tab, 14, at(1, 10)) == ""
    tab.click("Mark full")
    expect shown_at(tab, 14, at(7, 59)) == "Marked full by vi at 8:10 PM."
    expect shown_at(tab, 14, at(8)) == ""
  })
}

test "a mark doesn't get in the way of a coordinator who has the form open" {
  play(() => {
    (admin, id) = (signed_in("admin"), add_service(shelter("Inn")))
    (office, tab) =
      (admin.open_tab("/services/{id}/edit"), invited("vi").open_tab("/services/{id}"))
    office.type("Phone", "555-0100")
    tab.click("Mark full")
    wait(15s)
    expect tab.is_visible("Bed · Checked by Admin on Mar 1, 2027")
    office.click("Save")
    expect details_of(admin, id).phone == "555-0100"
    expect shown_mark(office) == "Marked full by vi at 9:00 AM."
  })
}

test "a screen that still shows an older mark can't clear the newer one" {
  set_time_limit(2m)
  play(() => {
    (vi, id) = (invited("vi"), add_service(shelter("Inn")))
    tab = vi.open_tab("/services/{id}")
    tab.click("Mark full")
    tab.set_network(:lost_request(1000), only: "/_calls/live")
    skip_to(1, at(9, 1))
    other = invited("wen").open_tab("/services/{id}")
    for label in ["Has room again", "Mark full"] { other.click(label) }
    expect shown_mark(tab) == "Marked full by vi at 9:00 AM."
    tab.click("Has room again")
    expect mark_on(vi, id)?.made_by == "wen" and tab.screen().contains("changed")
    expect shown_mark(tab) == "Marked full by wen at 9:01 AM."

    tab.click("Has room again")
    expect mark_on(vi, id) is none and shown_mark(tab) == ""
  })
}

fn mark_from_slip(tab: BrowserTab, name: Str) {
  for label in [name, "Mark full", "Close"] { tab.click(label) }
}

fn bed_tile(tab: BrowserTab) -> Text {
  tab.click("Finish and forget")
  tab.texts(css(".tile small"))[0]
}

test "a shelter that's marked full is ruled out on every screen until 4 AM" {
  set_time_limit(2m)
  play(() => {
    skip_to(1, at(20, 10))
    load_samples()
    (tab, other) = (looking_for("Bed", invited("vi")), looking_for("Bed", invited("wen")))
    tab.click("Yes")
    mark_from_slip(tab, "Juniper House")
    expect tab.texts(css(".answers li")) == ["Are you 18 or older? Yes"]
    wait(15s)
    full = ("ruled_out", "Marked full by vi at 8:10 PM. Next chance: Tuesday at 5:00 PM.")
    expect [tab, other].all(it => result_for(it, "Juniper House") == full)
    expect bed_tile(other) == "4 of 6 open today"
    while asked(tab) != "Nothing more to ask" {
      expect asked(tab) != "Would a women-only place suit you?"
      tab.click("Skip")
    }

    tab.click("Tue")
    expect result_for(tab, "Juniper House") == ("possible", "Opens at 5:00 PM")
    for open in [tab, other] { open.close() }

    kill()
    start([])
    night = looking_for("Bed", admin_at(2, at(3, 59)))
    expect result_for(night, "Juniper House") == full and bed_tile(night) == "3 of 6 open tonight"
    night.click("Bed")
    wait(1m)
    expect result_for(night, "Juniper House").0 == "possible"
    night.click("Juniper House")
    expect not night.screen().contains("Marked full")
  })
}

test "a kitchen that's full at breakfast is still offered for supper" {
  set_time_limit(2m)
  play(() => {
    skip_to(1, at(8))
    load_samples()
    (kitchen, no_pet) = ("St. Brendan's Kitchen", "Only if they have no pet.")
    supper = ("possible", "Opens at 5:00 PM")
    mark_from_slip(looking_for("Meal", admin_at(1, at(8))), kitchen)
    for (clock, mark) in [(at(8, 59), "Marked full by Admin at 8:00 AM. "), (at(9), "")] {
      morning = looking_for("Meal", admin_at(1, clock))
      expect result_for(morning, kitchen) == supper
      expect reasons(morning, "possible")[0] == "{mark}{no_pet}"
    }

    tab = looking_for("Meal", admin_at(1, at(15)))
    mark_from_slip(tab, kitchen)
    expect result_for(tab, kitchen)
      == ("ruled_out", "Marked full by Admin at 3:00 PM. Next chance: Tuesday at 7:00 AM.")
    other = invited("wen").open_tab("/")
    for label in ["Meal", kitchen, "Has room again"] { other.click(label) }
    wait(15s)
    expect result_for(tab, kitchen) == supper
  })
}

test "a full meal is ruled out for a second sitting that meets the first" {
  play(() => {
    _ = add_service(two_sittings(at(19)))
    tab = looking_for("Meal", admin_at(1, at(18)))
    mark_from_slip(tab, "Cafe")
    expect result_for(tab, "Cafe")
      == ("ruled_out", "Marked full by Admin at 6:00 PM. Next chance: Mar 8, 2027 at 5:00 PM.")
  })
}

test "a mark is given beside any other reason, and clearing it keeps the guest's answers" {
  play(() => {
    load_samples()
    (tab, harbor) = (looking_for("Bed", admin_at(1, at(22))), "Harbor Night Shelter")
    others = "Last entry was at 9:00 PM. Only for guests who are 18 or older."
    tab.click("No")
    mark_from_slip(tab, harbor)
    expect result_for(tab, harbor).1 == "Marked full by Admin at 10:00 PM. {others}"
    for label in [harbor, "Has room again", "Close"] { tab.click(label) }
    expect result_for(tab, harbor).1 == others
  })
}

test "a closed bed that's marked full gives both, and by morning only its slip has the closure" {
  play(() => {
    harbor = "Harbor Night Shelter"
    load_samples()
    close_sample(harbor, through: march(1))
    tab = looking_for("Bed", admin_at(1, at(20)))
    mark_from_slip(tab, harbor)
    why = "Marked full by Admin at 8:00 PM. Closed through Mar 1, 2027. Next chance: Tuesday at 7:00 PM."
    expect result_for(tab, harbor) == ("ruled_out", why)
    for label in [harbor, "Flag a mistake"] { tab.click(label) }
    expect tab.value("What should it say?") == "The finder said: Ruled out. {why}"

    morning = looking_for("Bed", admin_at(2, at(6)))
    expect result_for(morning, harbor) == ("possible", "Opens at 7:00 PM, last entry 9:00 PM")
    morning.click(harbor)
    expect morning.is_visible("Closed through Mar 1, 2027, including that night")
    expect not morning.screen().contains("Marked full")
  })
}

test "a mark ends at 11:59 PM if nothing opens a minute later" {
  play(() => {
    _ = add_service(one_opening("Inn", at(0), at(23, 59), days: [:monday]))
    mark_from_slip(looking_for("Bed", admin_at(1, at(22))), "Inn")
    next = "Next chance: Mar 8, 2027 at 12:00 AM."
    tab = looking_for("Bed", admin_at(1, at(23, 58)))
    expect result_for(tab, "Inn") == ("ruled_out", "Marked full by Admin at 10:00 PM. {next}")
    wait(1m)
    expect result_for(tab, "Inn") == ("ruled_out", "Has closed for today. {next}")
    tab.click("Inn")
    expect tab.is_visible("Mark full")
  })
}

test "a bed with no listed times stays full past midnight" {
  play(() => {
    _ = add_service(one_opening("Inn", none, none))
    mark_from_slip(looking_for("Bed", admin_at(1, at(22))), "Inn")
    expect result_for(looking_for("Bed", admin_at(2, at(0, 30))), "Inn")
      == ("ruled_out", "Marked full by Admin at 10:00 PM. Next chance: Tuesday.")
  })
}

test "a full bed that's listed from midnight to midnight has its next chance at 4 AM" {
  play(() => {
    _ = add_service(one_opening("Inn", at(0), at(0)))
    _ = add_service(one_opening("Barn", at(5), at(9), days: [:tuesday]))
    mark_from_slip(looking_for("Bed", admin_at(1, at(22))), "Inn")
    for (day, clock) in [(1, at(22, 1)), (2, at(1))] {
      tab = looking_for("Bed", admin_at(day, clock))
      expect names(tab, "ruled_out") == ["Inn", "Barn"]
      expect result_for(tab, "Inn").1
        == "Marked full by Admin at 10:00 PM. Next chance: Tuesday at 4:00 AM."
      expect result_for(tab, "Barn").1.ends_with("Next chance: Tuesday at 5:00 AM.")
    }
  })
}

test "a full bed that's listed until 11:59 PM stays full past midnight, but not one until 11:58" {
  set_time_limit(2m)
  play(() => {
    _ = add_service(one_opening("Inn", at(0), at(23, 59)))
    _ = add_service(one_opening("Barn", at(0), at(23, 58)))
    tab = looking_for("Bed", admin_at(1, at(22)))
    for name in ["Inn", "Barn"] { mark_from_slip(tab, name) }
    full = ("ruled_out", "Marked full by Admin at 10:00 PM. Next chance: Tuesday at 4:00 AM.")
    expect result_for(tab, "Inn") == full
    expect result_for(tab, "Barn") == ("suitable", "Opens at 12:00 AM")
    for (day, clock) in [(1, at(23, 59)), (2, at(1))] {
      expect result_for(looking_for("Bed", admin_at(day, clock)), "Inn") == full
    }

    morning = looking_for("Bed", admin_at(2, at(4)))
    expect result_for(morning, "Inn") == ("suitable", "Open until 11:59 PM, and again at 12:00 AM")
    expect not morning.screen().contains("Marked full")
  })
}

test "a hall that's full at 3 AM has its next chance at 4, unless that's its last entry" {
  play(() => {
    (last_entry, next) = each((none, "Tuesday at 4:00 AM"), (some(at(4)), "Mar 9, 2027 at 2:00 AM"))
    _ = add_service(one_opening("Hall", at(2), at(12), last_entry, days: [:tuesday], kind: :meal))
    tab = looking_for("Meal", admin_at(2, at(3)))
    mark_from_slip(tab, "Hall")
    expect result_for(tab, "Hall")
      == ("ruled_out", "Marked full by Admin at 3:00 AM. Next chance: {next}.")
  })
}

test "a van that's full after midnight is ruled out for tonight and for its own day" {
  play(() => {
    _ = add_service(one_opening("Van", at(0, 30), at(2), days: [:tuesday], kind: :meal))
    tab = looking_for("Meal", admin_at(2, at(1)))
    mark_from_slip(tab, "Van")
    expect result_for(tab, "Van")
      == ("ruled_out", "Marked full by Admin at 1:00 AM. Next chance: Mar 9, 2027 at 12:30 AM.")
    tab.click("Tue")
    expect result_for(tab, "Van") == ("ruled_out", "Marked full by Admin at 1:00 AM.")
  })
}

test "a second Enter, after the one that opened a slip, marks nothing" {
  play(() => {
    (vi, id) = (invited("vi"), add_service(shelter("Inn")))
    tab = looking_for("Bed", vi)
    tab.press_in("Inn", "enter")
    wait(2s)
    tab.press("enter")
    expect tab.is_visible("Mark full") and mark_on(vi, id) is none
  })
}

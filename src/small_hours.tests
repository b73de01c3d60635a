// Today runs until 4 in the morning. March 1 is a Monday, and March 5 a Friday.
import test_tabs { BrowserTab, css }
import time { Date }
import server/scenarios { wait }
import ../share/helpers { at, march }
import ../share/service { Name }
import ./helpers/entries { add_service, load_samples, one_opening }
import ./helpers/screens { asked, looking_for, names, reasons }
import ./helpers/team { admin_at }
import ./main { play }
import ./samples

with scenarios, test_tabs

fn days(tab: BrowserTab) -> List<Text> { tab.texts(css("[aria-label=Day] button")) }

fn chosen_day(tab: BrowserTab) -> List<Text> {
  tab.texts(css("[aria-label=Day] [aria-pressed=true]"))
}

// Each comes from 12:30 to 2 AM on Tuesdays.
fn add_three_vans() {
  vans: List<(Name, Date?)> = [
    ("Closed Monday", march(1)), ("Closed Tuesday", march(2)), ("Van", none),
  ]
  for (name, last) in vans {
    van = one_opening(name, at(0, 30), at(2), days: [:tuesday], kind: :meal, closed_through: last)
    _ = add_service(van)
  }
}

test "a van that starts after midnight suits a guest before it, unless it's closed on that day" {
  play(() => {
    add_three_vans()
    tab = looking_for("Meal", admin_at(1, at(23, 30)))
    expect names(tab, "suitable") == ["Closed Monday", "Van"]
    expect tab.texts(css(".timing")) == ["Opens at 12:30 AM", "Opens at 12:30 AM"]
    expect reasons(tab, "ruled_out")
      == ["Closed through Mar 2, 2027. Next chance: Mar 9, 2027 at 12:30 AM."]
  })
}

test "a van that has been and gone is ruled out for tonight and for its own day" {
  play(() => {
    add_three_vans()
    tab = looking_for("Meal", admin_at(2, at(3)))
    expect reasons(tab, "ruled_out") == [
      "Not open again tonight. Next chance: Mar 9, 2027 at 12:30 AM.",
      "Closed through Mar 2, 2027. Next chance: Mar 9, 2027 at 12:30 AM.",
      "Not open again tonight. Next chance: Mar 9, 2027 at 12:30 AM.",
    ]
    tab.click("Tue")
    expect reasons(tab, "ruled_out")
      == ["Has closed for today.", "Closed through Mar 2, 2027.", "Has closed for today."]
  })
}

test "just after midnight, a guest isn't told to stop at a bed that opens the next evening" {
  play(() => {
    admin = admin_at(5, at(0, 30))
    admin.send(Server.samples.load())
    tab = looking_for("Bed", admin)
    expect tab.is_visible("Bed for Thursday night") and chosen_day(tab) == ["Tonight"]
    expect days(tab) == ["Tonight", "Fri", "Sat", "Sun", "Mon", "Tue", "Wed"]
    expect tab.texts(css(".ruled_out .result")) == [
      "Harbor Night Shelter Sample Last entry was at 9:00 PM. Next chance: Friday at 7:00 PM.",
      "Armory Weekend Cots Sample Not open again tonight. Next chance: Friday at 9:00 PM.",
    ]

    expect asked(tab) == "Are you 18 or older?"
    tab.click("Yes")
    expect names(tab, "suitable").is_empty() and not tab.screen().contains("you can stop here")
    expect names(tab, "possible")
      == ["Fresh Start Dormitory", "Juniper House", "Maple Family Lodge"]
    expect tab.texts(css(".timing"))[0] == "Open now, until 6:00 AM"

    tab.click("Fri")
    expect tab.is_visible("Bed for Friday") and chosen_day(tab) == ["Fri"]
    expect names(tab, "suitable") == ["Armory Weekend Cots"]
    expect tab.texts(css(".suitable .timing")) == ["Opens at 9:00 PM"]
    tab.click("Tonight")
    expect tab.is_visible("Bed for Thursday night") and names(tab, "suitable").is_empty()
  })
}

test "at 4 in the morning a new day begins" {
  play(() => {
    admin = admin_at(5, at(4))
    admin.send(Server.samples.load())
    tab = looking_for("Bed", admin)
    expect tab.is_visible("Bed for Friday") and chosen_day(tab) == ["Today"]
    expect days(tab) == ["Today", "Sat", "Sun", "Mon", "Tue", "Wed", "Thu"]
    expect names(tab, "possible").has("Armory Weekend Cots")
  })
}

test "tonight takes in 3:59 but not 4:00, and unknown hours only once their day has begun" {
  play(() => {
    _ = add_service(one_opening("Before four", at(3, 59), at(5), days: [:tuesday], kind: :meal))
    _ = add_service(one_opening("From four", at(4), at(5), days: [:tuesday], kind: :meal))
    _ = add_service(one_opening("No hours", none, none, days: [:tuesday], kind: :meal))
    expect names(looking_for("Meal", admin_at(1, at(23, 30))), "suitable") == ["Before four"]
    expect names(looking_for("Meal", admin_at(2, at(0, 30))), "suitable")
      == ["No hours", "Before four"]
  })
}

test "a guest who asked about Tuesday still is after midnight, and it's today from 4" {
  play(() => {
    (clock, day, label) = each((at(23, 59), 1, "Tue"), (at(3, 59), 2, "Today"))
    tab = looking_for("Meal", admin_at(day, clock))
    tab.click("Tue")
    wait(2m)
    expect tab.is_visible("Meal for Tuesday") and chosen_day(tab) == [label]
  })
}

test "the first screen's tiles say tonight from midnight until 4" {
  play(() => {
    load_samples()
    for (day, clock, beds) in [
      (1, at(23, 59), "4 of 6 open today"),
      (2, at(0), "4 of 6 open tonight"),
      (2, at(4), "5 of 6 open today"),
    ] {
      expect admin_at(day, clock).open_tab("/").texts(css(".tile small"))[0] == beds
    }
  })
}

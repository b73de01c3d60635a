// When a guest could next get in, and the order that this gives. March 1 is a Monday.
import test_tabs
import server/scenarios
import ../share/helpers { at, march, open_on }
import ../share/schedule { Opening, Schedule }
import ../share/service { Details, Name }
import ./helpers/entries { close_sample, load_samples }
import ./helpers/screens { asked, looking_for, names, result_for }
import ./helpers/team { admin_at, signed_in }
import ./main { play }
import ./services

with scenarios, test_tabs

const kitchen = "St. Brendan's Kitchen"
const hall = "Veterans' Hall Supper"
const van = "Riverside Soup Van"

test "when every meal is over, each says when it's next served, but not under a later day" {
  play(() => {
    load_samples()
    tab = looking_for("Meal", admin_at(1, at(23, 30)))
    expect names(tab, "ruled_out") == [kitchen, hall, van]
    expect [kitchen, hall, van].map(it => result_for(tab, it).1) == [
      "Has closed for today. Next chance: Tuesday at 7:00 AM.",
      "Has closed for today. Next chance: Tuesday at 6:00 PM.",
      "Doesn't open on Mondays. Next chance: Tuesday at 8:00 PM.",
    ]

    tab.click("Wed")
    expect result_for(tab, van) == ("ruled_out", "Doesn't open on Wednesdays.")
  })
}

test "the next chance comes after a closure, and has its date if it's a week or more away" {
  play(() => {
    load_samples()
    close_sample(van, through: march(6))

    // It's counted from the calendar's date, even in the small hours.
    for (day, clock, named) in [
      (1, at(23, 30), "Mar 9, 2027"), (2, at(23, 30), "Mar 9, 2027"), (3, at(0, 30), "Tuesday"),
    ] {
      expect result_for(looking_for("Meal", admin_at(day, clock)), van).1
        == "Closed through Mar 6, 2027. Next chance: {named} at 8:00 PM."
    }
  })
}

test "a place that an answer goes against has no next chance" {
  play(() => {
    load_samples()
    tab = looking_for("Bed", admin_at(1, at(23, 30)))
    while asked(tab) != "Is a pet with you?" { tab.click("Skip") }
    for label in ["Yes", "Meal"] { tab.click(label) }
    expect result_for(tab, kitchen).1 == "Has closed for today. Only for guests who have no pet."
    expect names(tab, "ruled_out") == [hall, van, kitchen]
  })
}

test "beds that are open come first, by name, and then the rest as they open" {
  play(() => {
    load_samples()
    expect names(looking_for("Bed", admin_at(1, at(18))), "possible") == [
      "Juniper House",
      "Maple Family Lodge",
      "The Lantern",
      "Harbor Night Shelter",
      "Fresh Start Dormitory",
    ]
  })
}

test "an opening after midnight comes last today, and first of the listed times on a later day" {
  play(() => {
    admin = signed_in("admin")
    meals: List<(Name, Schedule)> = [
      ("After midnight", open_on([:tuesday], 0, 2)),
      ("Late", open_on([:monday, :tuesday], 23, 0)),
      ("Supper B", open_on([:monday, :tuesday], 18, 19)),
      ("Supper A", open_on([:monday, :tuesday], 18, 20)),
      ("Unlisted", Schedule { openings: [Opening { id: 1, days: [:monday, :tuesday] }] }),
    ]

    for (name, schedule) in meals {
      _ = admin.send(Server.services.add(Details { name, kind: :meal, schedule }))
    }

    tab = looking_for("Meal", admin_at(1, at(12)))
    expect names(tab, "suitable") == ["Unlisted", "Supper A", "Supper B", "Late", "After midnight"]
    tab.click("Tue")
    expect names(tab, "suitable") == ["Unlisted", "After midnight", "Supper A", "Supper B", "Late"]
  })
}

// A volunteer sits with a guest. Each scene starts on Monday, March 1, just after 9 in the morning.
import calls { Edit, Seen }
import test_tabs { css }
import time { Date }
import server/scenarios { kill, start, wait }
import ../share/helpers { at, open_on }
import ../share/question { Wording }
import ../share/schedule { Openings, Schedule, Weekday }
import ../share/service { Details, Name }
import ./helpers/entries {
  add_question, add_service, adult, details_of, needs, one_opening, pet, set_up_town, shelter,
}
import ./helpers/screens { asked, looking_for, names, reasons }
import ./helpers/team { invited, sign_in_by_form, signed_in }
import ./main { play }
import ./questions
import ./services

with scenarios, test_tabs

test "an empty directory says so, and has nothing to ask" {
  play(() => {
    tab = invited("vi").open_tab("/")
    expect tab.is_visible("The directory is empty. Ask a coordinator to add some services.")
    expect tab.texts(css(".tile small")) == List<Text>.filled(5, "None listed")
    tab.click("Bed")
    expect asked(tab) == "Nothing more to ask"
    expect tab.is_visible("The directory has no services of this kind yet.")
  })
}

test "each answer narrows the list, and each service has its reason" {
  play(() => {
    _ = set_up_town()
    tab = invited("vi").open_tab("/")
    expect tab.texts(css(".tile small"))
      == ["3 of 5 open today", "None listed", "1 of 1 open today", "None listed", "None listed"]

    tab.click("Bed")
    expect asked(tab) == "Are you an adult?"
    expect tab.has_text(css(".why"), "It matters to 3 of the 3 left: Inn, Lodge, and Nest.")
    tab.click("Yes")
    expect asked(tab) == "Do you have ID?"
    expect reasons(tab, "possible")
      == ["Only if they have ID.", "Only if they have ID and have no pet."]

    tab.click("Yes")
    expect tab.has_text(css(".why"), "It matters to 1 of the 2 left: Lodge.")
    expect tab.is_visible("1 place suits already, so you can stop here.")
    tab.click("Yes")
    expect asked(tab) == "Nothing more to ask"
    expect tab.texts(css(".group h2")) == ["Suitable (1)", "Ruled out (4)"]
    expect tab.texts(css(".result")) == [
      "Inn Opens at 7:00 PM Fits, since they are adults and have ID.",
      "Barn Doesn't open on Mondays. Next chance: Tuesday at 7:00 PM.",
      "Chapel Doesn't open on Mondays. Next chance: Tuesday at 7:00 PM.",
      "Lodge Only for guests who have no pet.",
      "Nest Only for guests who are under 18.",
    ]
  })
}

test "a guest who is under 18 isn't asked about ID or pets, since no place that's left cares" {
  play(() => {
    tab = looking_for("Bed", set_up_town().admin)
    tab.click("No")
    expect asked(tab) == "Nothing more to ask" and names(tab, "suitable") == ["Nest"]
  })
}

test "a guest who skips everything loses no option" {
  play(() => {
    tab = looking_for("Bed", set_up_town().admin)
    for _ in 0..3 { tab.click("Skip") }
    expect tab.has_text(css(".why"), "3 places are still possible.")
    expect names(tab, "possible") == ["Inn", "Lodge", "Nest"]
    expect reasons(tab, "possible")[0] == "Only if they are adults (skipped) and have ID (skipped)."
  })
}

test "answers carry over to another kind of help and another day, and can be taken back" {
  play(() => {
    tab = looking_for("Bed", set_up_town().admin)
    tab.click("Yes")
    tab.click("No")
    expect tab.has_text(css(".why"), "Nothing in the directory fits.")
    expect reasons(tab, "ruled_out")[0] == "Doesn't open on Mondays. Only for guests who have ID."
    expect tab.texts(css(".answers li")) == ["Are you an adult? Yes", "Do you have ID? No"]

    tab.click("Clinic")
    expect asked(tab) == "Nothing more to ask"
    tab.click("Take back Do you have ID?")
    tab.click("Yes")
    expect tab.texts(css(".timing")) == ["Open now, until 5:00 PM"]
    tab.click("Bed")
    tab.click("Tue")
    expect tab.is_visible("Bed for Tuesday") and names(tab, "suitable") == ["Barn", "Chapel", "Inn"]
  })
}

test "a double click answers only one question" {
  play(() => {
    tab = looking_for("Bed", set_up_town().admin)
    tab.double_click("Yes")
    expect tab.texts(css(".answers li")) == ["Are you an adult? Yes"]
  })
}

test "a coordinator's change reaches a conversation, and a reworded question is asked again" {
  play(() => {
    town = set_up_town()
    tab = looking_for("Bed", invited("vi"))
    tab.click("Yes")
    inn = details_of(town.admin, town.inn_id)
    _ = town.admin.send(Server.services.update(town.inn_id, Edit.of(inn, shelter("Inn"))))
    wait(15s)
    expect reasons(tab, "suitable") == ["Anyone can go."]

    older = Wording {
      prompt: "Are you 25 or older?",
      if_yes: "are 25 or older",
      if_no: "are under 25",
    }

    _ = town.admin.send(Server.questions.reword(town.age.id, Edit.of(adult, older)))
    wait(15s)
    tab.click("Show the new question")
    expect asked(tab) == "Are you 25 or older?" and names(tab, "possible") == ["Lodge", "Nest"]
  })
}

test "if the question changes while it's being asked, the reply isn't taken for the new one" {
  play(() => {
    admin = signed_in("admin")
    (animal, age) = (add_question(admin, pet), add_question(admin, adult))
    closing_soon = one_opening("Inn", at(7), at(9, 2), days: [:monday])
    for details in [
      Details { ..closing_soon, conditions: [needs(animal, false)] },
      shelter("Lodge", [needs(age, true)]),
    ] {
      _ = admin.send(Server.services.add(details))
    }

    tab = looking_for("Bed", admin)
    expect asked(tab) == "Is a pet with you?"
    wait(2m)
    expect not tab.is_visible("No")
    tab.click("Show the new question")
    expect asked(tab) == "Are you an adult?" and tab.is_focused(css(".asking h2"))
    tab.click("Yes")
    expect tab.texts(css(".answers li")) == ["Are you an adult? Yes"]
  })
}

test "what's open follows the device's clock, in its own time zone" {
  play(() => {
    _ = set_up_town()
    tab = test_tabs.open_blank_tab()
    tab.set_time_zone("Pacific/Honolulu")  // It's still Sunday there, at 11 at night.
    tab.visit("/")
    _ = invited("vi")
    sign_in_by_form(tab, "vi")
    tab.click("Clinic")
    expect tab.is_visible("Clinic for Sunday")
      and reasons(tab, "ruled_out") == ["Has closed for today. Next chance: Monday at 9:00 AM."]
    wait(1h)
    tab.click("Clinic")  // The quiet hour has ended the first conversation.
    expect tab.is_visible("Clinic for Sunday night")
      and reasons(tab, "ruled_out") == ["Not open again tonight. Next chance: Monday at 9:00 AM."]
    tab.click("Mon")
    expect tab.is_visible("Clinic for Monday") and tab.texts(css(".timing")) == ["Opens at 9:00 AM"]
  })
}

test "a service opens over the conversation, and closes if it's deleted meanwhile" {
  play(() => {
    town = set_up_town()
    tab = looking_for("Bed", invited("vi"))
    tab.click("Yes")
    tab.click("Inn")
    expect tab.texts(css("dialog dd"))
      == ["Every day, 7:00 PM to 7:00 AM", "Guests who are adults and have ID"]
    town.admin.send(
      Server.services.delete(town.inn_id, Seen.of(details_of(town.admin, town.inn_id)))
    )
    wait(15s)
    expect tab.count(css("dialog")) == 0 and names(tab, "possible") == ["Lodge"]
  })
}

test "a conversation carries on while the server is down, and after it's back" {
  play(() => {
    tab = looking_for("Bed", set_up_town().admin)
    tab.click("Yes")
    kill()
    wait(2m)
    tab.click("Yes")
    start([])
    wait(1m)
    expect names(tab, "suitable") == ["Inn"] and asked(tab) == "Is a pet with you?"
  })
}

test "a sensitive question comes with advice, and names only a few of many services" {
  play(() => {
    admin = signed_in("admin")
    condition = needs(add_question(admin, Wording { ..adult, is_sensitive: true }), true)
    for name in ["A", "B", "C", "D", "E", "F"] {
      _ = admin.send(Server.services.add(shelter(Name.of(name) else never, [condition])))
    }

    tab = looking_for("Bed", admin)
    expect tab.is_visible("Ask quietly, and say that they may skip it")
    expect tab.has_text(css(".why"), "It matters to 6 of the 6 left: A, B, C, D, and 2 others.")
  })
}

test "a service whose hours aren't known is offered all through its days" {
  play(() => {
    admin = signed_in("admin")
    _ = add_service(one_opening("Inn", none, none, days: [:monday, :tuesday]))
    tab = looking_for("Bed", admin)
    expect tab.texts(css(".suitable .timing")) == ["Open today"]
    tab.click("Tue")
    expect tab.texts(css(".suitable .timing")) == ["Open that day"]
  })
}

test "a place isn't said to close at a time when it stays open" {
  play(() => {
    admin = signed_in("admin")
    timetables: List<(Name, List<Schedule>)> = [
      ("All hours", [open_on(Weekday.all, 0, 0)]),
      ("Night and day", [open_on([:monday], 8, 2), open_on([:tuesday], 1, 6)]),
      ("Two sittings", [open_on([:monday], 8, 10), open_on([:monday], 10, 12)]),
    ]

    for (name, parts) in timetables {
      openings = Openings.of(parts.flat_map(part => part.openings)) else never
      _ = admin.send(Server.services.add(Details {
        name,
        kind: :bed,
        schedule: Schedule { openings },
      }))
    }

    expect looking_for("Bed", admin).texts(css(".timing"))
      == ["Open for the next 24 hours", "Open now, until 6:00 AM", "Open now, until 12:00 PM"]
  })
}

test "a place that's closed for a year isn't said to reopen tomorrow" {
  play(() => {
    admin = signed_in("admin")
    schedule = Schedule { ..shelter("Inn").schedule, closed_through: Date.of(2028, 3, 1) }
    _ = admin.send(Server.services.add(Details { ..shelter("Inn"), schedule }))
    expect reasons(looking_for("Bed", admin), "ruled_out")
      == ["Closed through Mar 1, 2028. Next chance: Mar 2, 2028 at 7:00 PM."]
  })
}

test "a phone shows all five kinds of help without scrolling sideways" {
  play(() => {
    tab = looking_for("Bed", set_up_town().admin)
    tab.resize(390, 800)
    boxes = tab.bounding_boxes(css(".kinds button"))
    expect boxes.size == 5 and boxes.all(it => it.x >= 0.0 and it.x + it.width <= 390.0)
    expect not tab.overflows_horizontally(css(".kinds"))
  })
}

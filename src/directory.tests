// The directory's screens.
import test_tabs { css }
import time { Date }
import server/scenarios { wait }
import ../share/helpers { at, open_on }
import ../share/schedule { Schedule }
import ../share/service { Details }
import ./helpers/entries { add_question, needs, pet, photo_id, shelter }
import ./helpers/team { invited, signed_in }
import ./main { play, skip_to }
import ./services

with scenarios, test_tabs

test "the directory lists each service with its hours and conditions, and can be searched" {
  play(() => {
    admin = signed_in("admin")
    tab = invited("vi").open_tab("/services")
    expect tab.is_visible("There are no services yet.")

    conditions = [
      needs(add_question(admin, photo_id), true),
      needs(add_question(admin, pet), false),
    ]
    _ = admin.send(Server.services.add(shelter("Inn", conditions)))
    schedule = open_on([:tuesday, :thursday], 12, 14)
    _ = admin.send(Server.services.add(Details {
      name: "Cafe",
      kind: :meal,
      address: "1 Elm St",
      schedule,
    }))

    tab.reload()
    expect tab.texts(css("tbody tr")) == [
      "Cafe 1 Elm St Meal Tue, Thu, 12:00 PM to 2:00 PM Anyone Mar 1, 2027",
      "Inn Bed Every day, 7:00 PM to 7:00 AM Guests who have ID and have no pet Mar 1, 2027",
    ]

    tab.type("Search", "elm")
    expect tab.texts(css("tbody a")) == ["Cafe"]
    tab.click("Cafe")
    expect tab.texts(css("dd")) == ["1 Elm St", "Tue, Thu, 12:00 PM to 2:00 PM", "Anyone"]
    expect not tab.is_visible("Delete service") and not tab.is_visible("It's still right")
  })
}

test "a closure shows until it has passed, and a coordinator then confirms the entry" {
  set_time_limit(2m)
  play(() => {
    admin = signed_in("admin")
    schedule = Schedule { ..shelter("Inn").schedule, closed_through: Date.of(2027, 3, 1) }
    id = admin.send(Server.services.add(Details { ..shelter("Inn"), schedule }))
    tab = admin.open_tab("/services/{id}")
    expect tab.is_visible("Closed through Mar 1, 2027")
    wait(16h, jumps: 2)
    expect tab.is_visible("Closed through Mar 1, 2027, including that night")
    skip_to(2, at(7))
    wait(6s)
    expect not tab.has_text(css("main"), "Closed through")
    tab.click("It's still right")
    expect tab.is_visible("Bed · Checked by Admin on Mar 2, 2027")
  })
}

test "a coordinator deletes a service, and an old link to it says so" {
  play(() => {
    admin = signed_in("admin")
    id = admin.send(Server.services.add(shelter("Inn")))
    tab = admin.open_tab("/services/{id}")
    tab.click("Delete service")
    tab.click("Delete")
    expect tab.address() == "/services" and tab.is_visible("There are no services yet.")
    tab.visit("/services/{id}")
    expect tab.is_visible("That service is no longer in the directory.")
  })
}

test "each question lists the services that depend on it, and only an unused one offers Delete" {
  play(() => {
    admin = signed_in("admin")
    (id, _) = (add_question(admin, photo_id), add_question(admin, pet))
    for details in [
      shelter("Lodge", [needs(id, false)]),
      shelter("Inn", [needs(id, true)]),
      shelter("Nest"),
    ] {
      _ = admin.send(Server.services.add(details))
    }

    tab = admin.open_tab("/questions")
    expect tab.texts(css(".dependents"))
      == ["Matters to Inn, Lodge", "No service depends on it, so it's never asked."]
    expect tab.is_visible("Delete Is a pet with you?")
      and not tab.is_visible("Delete Do you have ID?")
  })
}

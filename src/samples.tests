import calls { Edit }
import test_tabs { css }
import server/scenarios { wait }
import ../share/helpers { at, open_on }
import ./helpers/entries { shelter }
import ./helpers/screens { asked, names, result_for }
import ./helpers/team { admin_at, invited, signed_in }
import ./main { play }
import ./questions
import ./services

with scenarios

test "a coordinator tries the samples, and deleting them leaves a real service" with test_tabs {
  play(() => {
    admin = signed_in("admin")
    tab = admin.open_tab("/")
    tab.click("Load samples")
    tab.click("Bed")
    expect asked(tab) == "Are you 18 or older?"
    expect tab.count(css(".result .badge", text: "Sample")) == 6
    expect tab.texts(css(".timing"))[0] == "Open until 10:00 AM, and again at 4:00 PM"

    _ = admin.send(Server.services.add(shelter("Inn")))
    tab.click("Delete the samples")
    expect tab.is_visible("Delete 13 samples?")
    tab.click("Delete")
    expect tab.texts(css(".result h3")) == ["Inn"] and names(tab, "suitable") == ["Inn"]
    expect admin.send(Server.services.directory()).services.map(it => it.details)
      == [shelter("Inn")]
  })
}

test "the example in README.md runs as shown, at any hour" with test_tabs {
  set_time_limit(5m)
  play(() => {
    // Saturday has one more bed than Monday does.
    tab = admin_at(each(1, 6), at(each(0..24))).open_tab("/")
    for label in ["Load samples", "Bed"] { tab.click(label) }
    expect asked(tab) == "Are you 18 or older?"
    tab.click("No")
    expect tab.texts(css(".suitable h3, .suitable .reason"))
      == ["The Lantern", "Fits, since they are under 18."]
    expect asked(tab) == "Are any children with you?"
    tab.click("Skip")
    expect names(tab, "possible") == ["Maple Family Lodge"] and asked(tab) == "Is a pet with you?"
    tab.click("Yes")
    expect result_for(tab, "Maple Family Lodge")
      == ("ruled_out", "Only for guests who have no pet.")
    expect asked(tab) == "Nothing more to ask"
    tab.click("The Lantern")
    expect tab.is_visible("220 Mill Road") and tab.is_visible("Every day, 6:00 PM to 8:00 AM")
    for label in ["Print a slip", "Close", "Finish and forget"] { tab.click(label) }
    expect tab.is_visible("What does the guest need?")
  })
}

fn saturday_bed() -> Details {
  Details { ..shelter("Inn"), schedule: open_on([:saturday], 19, 7) }
}

test "while there's a real service, the samples are only in the directory" with test_tabs {
  play(() => {
    admin = admin_at(1, at(20))
    admin.send(Server.samples.load())
    id = admin.send(Server.services.add(saturday_bed()))
    tab = invited("vi").open_tab("/")
    expect tab.texts(css(".tile small"))
      == ["0 of 1 open today", "None listed", "None listed", "None listed", "None listed"]
    expect tab.has_text(css(".notice"), "being left out")

    tab.click("Bed")
    expect asked(tab) == "Nothing more to ask"
    expect tab.texts(css(".group h2, .result"))
      == ["Ruled out (1)", "Inn Doesn't open on Mondays. Next chance: Saturday at 7:00 PM."]
    tab.click("Directory")
    expect tab.count(css("tbody tr")) == 14 and tab.has_text(css(".notice"), "being left out")

    admin.send(Server.services.delete(id, Seen.of(saturday_bed())))
    wait(15s)
    for label in ["Find help", "Bed"] { tab.click(label) }
    expect tab.count(css(".result")) == 6 and asked(tab) == "Are you 18 or older?"
    expect not tab.has_text(css(".notice"), "left out")
  })
}

test "a sample's slip closes when a real service is added, and stays closed" with test_tabs {
  play(() => {
    admin = signed_in("admin")
    admin.send(Server.samples.load())
    tab = admin.open_tab("/")
    for label in ["Meal", "Riverside Soup Van"] { tab.click(label) }
    id = admin.send(Server.services.add(saturday_bed()))
    wait(15s)
    expect tab.count(css("dialog, .result")) == 0

    admin.send(Server.services.delete(id, Seen.of(saturday_bed())))
    wait(15s)
    expect tab.count(css("dialog")) == 0 and tab.count(css(".result")) == 3
  })
}

test "samples aren't loaded twice, and loading them afresh repeats no question" {
  play(() => {
    admin = signed_in("admin")
    expect invited("vi").send(Server.samples.load()) fails e and e.kind is :forbidden
    admin.send(Server.samples.load())
    expect admin.send(Server.samples.load()) fails e and e.message.contains("empty directory")

    loaded = admin.send(Server.services.directory()).services
    admin.send(Server.samples.delete(Seen.of(Map.of(loaded, it => (it.id, it.details)))))
    admin.send(Server.samples.load())
    expect admin.send(Server.questions.list()).size == 9
  })
}

test "an edited sample is still a sample, and isn't deleted by someone who hasn't seen the edit" {
  play(() => {
    admin = signed_in("admin")
    admin.send(Server.samples.load())
    loaded = admin.send(Server.services.directory()).services
    _ = admin.send(Server.services.update(loaded[0].id, Edit.of(loaded[0].details, shelter("Inn"))))
    expect admin.send(Server.services.one(loaded[0].id)).is_sample
    stale = Seen.of(Map.of(loaded, it => (it.id, it.details)))
    expect admin.send(Server.samples.delete(stale)) fails e and e.code == "changed_elsewhere"
  })
}

import calls { Edit }
import test_tabs { css }
import server/scenarios
import ./account { joined, signed_in }
import ./finder { asked, names }
import ./main { play }
import ./services { shelter }

with scenarios

test "a coordinator tries the samples, and deleting them leaves a real service" with test_tabs {
  play(() => {
    admin = signed_in("admin")
    tab = admin.open_tab("/")
    tab.click("Load samples")
    tab.click("Bed")
    expect asked(tab) == "Are you 18 or older?"
    expect tab.count(css(".result .badge", text: "Sample")) == 6
    expect tab.texts(css(".timing"))[3] == "Open until 10:00 AM, and again at 4:00 PM"

    _ = admin.send(Server.services.add(shelter("Inn")))
    tab.click("Delete the samples")
    expect tab.is_visible("Delete 13 samples?")
    tab.click("Delete")
    expect tab.texts(css(".result h3")) == ["Inn"] and names(tab, "suitable") == ["Inn"]
  })
}

test "samples aren't loaded twice, and loading them afresh repeats no question" {
  play(() => {
    admin = signed_in("admin")
    expect joined("vi").send(Server.samples.load()) fails e and e.kind is :forbidden
    admin.send(Server.samples.load())
    expect admin.send(Server.samples.load()) fails e and e.message.contains("empty directory")

    loaded = admin.send(Server.services.directory()).services
    admin.send(Server.samples.delete(Seen.of(Map.of(loaded, it => (it.id, it.details)))))
    admin.send(Server.samples.load())
    expect admin.send(Server.questions.list()).size == 9
  })
}

test "an edited sample is still a sample, and isn't deleted by someone who hasn't seen the edit" {
  play(() => {
    admin = signed_in("admin")
    admin.send(Server.samples.load())
    loaded = admin.send(Server.services.directory()).services
    _ = admin.send(Server.services.update(loaded[0].id, Edit.of(loaded[0].details, shelter("Inn"))))
    expect admin.send(Server.services.one(loaded[0].id)).is_sample
    stale = Seen.of(Map.of(loaded, it => (it.id, it.details)))
    expect admin.send(Server.samples.delete(stale)) fails e and e.code == "changed_elsewhere"
  })
}

// Flags, through the page.
import test_tabs { css, in_row }
import server/scenarios { wait }
import ./flags
import ./helpers/entries { Flagged, load_samples, set_up_flag, set_up_town, shelter }
import ./helpers/screens { looking_for, names }
import ./helpers/team { invited, signed_in }
import ./main { play }
import ./services

with scenarios, test_tabs

test "a volunteer flags an entry in mid-conversation, which warns others and rules nothing out" {
  play(() => {
    town = set_up_town()
    (tab, other) = (looking_for("Bed", invited("vi")), looking_for("Bed", invited("wen")))
    tab.click("Yes")
    tab.click("Inn")
    tab.click("Flag a mistake")
    tab.click("Something else is wrong")
    tab.click("Send flag")
    expect tab.is_visible("Say what's wrong.")
    tab.click("Wrong days or hours")
    tab.type("What should it say?", "They open at eight now.")
    tab.click("Send flag")
    tab.click("Close")
    expect tab.texts(css(".answers li")) == ["Are you an adult? Yes"]

    wait(15s)
    expect other.texts(css(".flagged")) == ["Flagged, so check first: wrong days or hours."]
    expect other.has_text(in_row("Inn", css(".flagged")), "Flagged")
    expect names(other, "possible") == ["Inn", "Lodge", "Nest"]
    other.click("Flags")
    expect other.texts(css(".flags li")) == ["Inn: Wrong days or hours Flagged by vi, now"]
    expect not other.received_text().contains("eight now")
    expect town.admin.open_tab("/flags").is_visible("They open at eight now.")
  })
}

test "a note has up to 500 characters, and a slip warns of each problem, which is flagged once" {
  play(() => {
    load_samples()
    tab = looking_for("Bed", invited("vi"))
    for label in ["Juniper House", "Flag a mistake", "Wrong address or phone"] { tab.click(label) }
    tab.type("What should it say?", "a".repeat(501))
    tab.click("Send flag")
    expect tab.is_visible("Keep this to 500 characters.")
    tab.type("What should it say?", "a".repeat(500))
    tab.click("Send flag")
    expect signed_in("admin").send(Server.flags.open()).map(it => it.note)
      == [some("a".repeat(500))]

    flag_its_hours = ["Flag a mistake", "Wrong days or hours", "Send flag"]
    for label in flag_its_hours { tab.click(label) }
    expect tab.texts(css(".slip .flagged"))
      == ["Flagged, so check first: wrong days or hours; wrong address or phone."]
    for label in flag_its_hours { tab.click(label) }
    expect tab.is_visible("You've already flagged that, and it's waiting for a coordinator.")
  })
}

test "a coordinator closes a flag, and the volunteer reads the reply" {
  play(() => {
    Flagged { admin, vi, inn_id, .. } = set_up_flag()
    _ = vi.send(Server.flags.raise(inn_id, :contact, ""))
    _ = admin.send(Server.services.add(shelter("Lodge")))
    office = admin.open_tab("/services")
    expect office.texts(css("tbody tr:has(.badge) a")) == ["Inn"]
    office.click("Flags (2)")
    office.click(in_row("The door was locked at eight.", "Close…"))
    office.click("Corrected")
    office.type("Reply, which the whole team can read", "It opens at nine.")
    office.click("Close flag")
    expect office.is_visible("Flags (1)") and office.is_visible("Open (1)")
    expect admin.send(Server.services.one(inn_id)).warnings == [:contact]

    tab = vi.open_tab("/flags")
    tab.click("Recently closed")
    expect tab.texts(css(".flags li")) == [
      "Inn: Wrong days or hours It opens at nine. Flagged by vi. Closed by Admin, now Corrected",
    ]
  })
}

test "a service's screen lists just its own flags, and a volunteer withdraws theirs there" {
  play(() => {
    Flagged { admin, vi, inn_id, .. } = set_up_flag()
    _ = vi.send(Server.flags.raise(admin.send(Server.services.add(shelter("Lodge"))), :gone, ""))
    tab = vi.open_tab("/services/{inn_id}")
    expect tab.texts(css(".flags strong")) == ["Inn: Wrong days or hours"]
    expect not tab.is_visible("Close…")
    tab.click("Withdraw")
    expect tab.count(css(".flags li")) == 0 and admin.send(Server.flags.open_count()) == 1
  })
}

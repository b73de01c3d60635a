// A service is never saved without a condition that its form shows.
import test_tabs { BrowserTab, css, role }
import server/scenarios
import ./account { signed_in }
import ./finder { reasons, result_for }
import ./main { play }
import ./samples { sample_named }
import ./services { details_of }

with scenarios, test_tabs

const box = "Only for guests who…"

fn expect_refusal(tab: BrowserTab, words: Str) {
  expect tab.texts(css(".field-error")) == ["Pick this from the list, or clear it."]
  expect tab.value(box) == words and tab.attribute(box, "aria-invalid") == "true"
}

test "a condition that's typed in full stops the form until it's picked" {
  play(() => {
    admin = signed_in("admin")
    admin.send(Server.samples.load())
    van = sample_named(admin, "Street Nurse Van")
    tab = admin.open_tab("/services/{van.id}/edit")
    tab.type("Phone", "555-0199")
    tab.type(box, "have photo ID")
    tab.click("Save")
    expect details_of(admin, van.id) == van.details
    expect_refusal(tab, "have photo ID")
    expect tab.value("Phone") == "555-0199"

    tab.click(box)
    tab.click(role(:option, "have photo ID"))
    expect tab.count(css(".field-error")) == 0
    for label in ["Save", "Find help", "Clinic"] { tab.click(label) }
    expect details_of(admin, van.id).phone == "555-0199"
    expect result_for(tab, "Street Nurse Van").0 == "possible"
    expect reasons(tab, "possible")[1] == "Only if they have photo ID."
  })
}

test "words that match nothing stop a new service, even once their question has been added" {
  play(() => {
    admin = signed_in("admin")
    admin.send(Server.samples.load())
    tab = admin.open_tab("/services/new")
    tab.type("Name", "Lodge")
    tab.click("Mon")
    tab.type(box, "are men")
    tab.press("enter")
    expect_refusal(tab, "are men")

    tab.click("Add a question that's missing")
    tab.type("What to ask the guest", "Are you a man?")
    tab.type("Yes is for guests who…", "are men")
    tab.type("No is for guests who…", "are not men")
    for label in ["Add question", "Add service"] { tab.click(label) }
    expect_refusal(tab, "are men")
    expect admin.send(Server.services.directory()).services.all(it => it.is_sample)

    tab.type(box, " ")
    tab.click("Add service")
    expect tab.texts(css("h1, dd")) == ["Lodge", "Mon, hours not listed", "Anyone"]
  })
}

// A service is never saved without a condition that its form shows.
import test_tabs { BrowserTab, css, role }
import unicode
import server/scenarios { wait }
import ./helpers/entries { add_question, details_of, needs, pet, photo_id, sample_named, shelter }
import ./helpers/screens { reasons, result_for }
import ./helpers/team { signed_in }
import ./main { play }
import ./samples
import ./services

with scenarios, test_tabs

const box = "Only for guests who…"

fn expect_refusal(tab: BrowserTab, words: Str) {
  expect tab.texts(css(".field-error")) == ["Pick this from the list, or clear it."]
  expect tab.value(box) == words and tab.attribute(box, "aria-invalid") == "true"
}

test "a condition that's typed in full stops the form until it's picked" {
  play(() => {
    admin = signed_in("admin")
    admin.send(Server.samples.load())
    van = sample_named(admin, "Street Nurse Van")
    tab = admin.open_tab("/services/{van.id}/edit")
    tab.type("Phone", "555-0199")
    tab.type(box, "have photo ID")
    tab.click("Save")
    expect details_of(admin, van.id) == van.details
    expect_refusal(tab, "have photo ID")
    expect tab.value("Phone") == "555-0199"

    tab.click(box)
    tab.click(role(:option, "have photo ID"))
    expect tab.count(css(".field-error")) == 0
    for label in ["Save", "Find help", "Clinic"] { tab.click(label) }
    expect details_of(admin, van.id).phone == "555-0199"
    expect result_for(tab, "Street Nurse Van").0 == "possible"
    expect reasons(tab, "possible")[1] == "Only if they have photo ID."
  })
}

test "words that match nothing stop a new service, even once their question has been added" {
  play(() => {
    admin = signed_in("admin")
    admin.send(Server.samples.load())
    tab = admin.open_tab("/services/new")
    tab.type("Name", "Lodge")
    tab.click("Mon")
    tab.type(box, "are men")
    tab.press("enter")
    expect_refusal(tab, "are men")

    tab.click("Add a question that's missing")
    tab.type("What to ask the guest", "Are you a man?")
    tab.type("Yes is for guests who…", "are men")
    tab.type("No is for guests who…", "are not men")
    for label in ["Add question", "Add service"] { tab.click(label) }
    expect_refusal(tab, "are men")
    expect admin.send(Server.services.directory()).services.all(it => it.is_sample)

    tab.type(box, " ")
    tab.click("Add service")
    expect tab.texts(css("h1, dd")) == ["Lodge", "Mon, hours not listed", "Anyone"]
  })
}

test "Enter picks a highlighted choice, and doesn't send the form" {
  play(() => {
    admin = signed_in("admin")
    _ = add_question(admin, photo_id)
    tab = admin.open_tab("/services/{admin.send(Server.services.add(shelter("Inn")))}/edit")
    tab.type(box, "have no ID")
    tab.press("enter")
    expect tab.is_visible("Remove: have no ID") and tab.value(box) == ""
    tab.press("enter")
    expect tab.texts(css("dd"))[1] == "Guests who have no ID"
  })
}

table Words   | text: Str {
  a_choice    | "have ID"
  part_of_one | "have"
  no_choice   | " are men "
  blank_space | " \u{a0}\u{3000}"
  nothing     | ""
}

type Key = tab | escape | backspace | down | left
type Step = type_in(Words) | paste(Words) | press(Key) | pick | remove_a_choice | reload

const phrases: List<Text> = ["have ID", "have no ID", "have a pet", "have no pet"]

fn picked(tab: BrowserTab) -> List<Text> { phrases.filter(it => tab.is_visible("Remove: {it}")) }

fn take_step(step: Step, tab: BrowserTab) {
  match step {
    :type_in(words) => tab.type(box, words.text)
    :paste(words) => tab.paste(box, words.text)
    :press(key) => tab.press_in(box, key.name)
    :pick => {
      tab.click(box)
      offered = phrases.map(it => role(:option, it))
      if offered.first_where(it => tab.is_visible(it)) is some(first) { tab.click(first) }
    }
    :remove_a_choice => if picked(tab).first() is some(first) { tab.click("Remove: {first}") }
    :reload => tab.reload()
  }

  wait(1s)
}

test "whatever is done in the box, the form saves just what it shows, or else nothing" (
  is_new: Bool,
  first: Words,
  steps: [Step; 3],
) {
  set_time_limit(5m)
  play(() => {
    admin = signed_in("admin")
    (_, animal) = (add_question(admin, photo_id), add_question(admin, pet))
    id = admin.send(Server.services.add(shelter("Inn", [needs(animal, false)])))
    before = admin.send(Server.services.directory())
    tab = admin.open_tab(if is_new { "/services/new" } else { "/services/{id}/edit" })
    tab.type("Name", "Lodge")
    tab.click("Tue")
    tab.type(box, first.text)
    for step in steps { take_step(step, tab) }

    (words, shown) = (tab.value(box), picked(tab))
    tab.press_in(css("form footer .primary"), "enter")
    if unicode.trim(words).is_empty() {
      who = tab.texts(css("dd"))[1]
      expect phrases.filter(it => who.contains(it)) == shown
    } else {
      expect admin.send(Server.services.directory()) == before
      expect_refusal(tab, words)
      expect picked(tab) == shown and tab.value("Name") == "Lodge"
    }
  })
}

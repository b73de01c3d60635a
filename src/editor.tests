// The form in which a coordinator describes a service.
import calls { Edit, Seen }
import test_tabs { BrowserTab, css, role }
import server/scenarios { wait }
import ../share/question { Wording }
import ../share/service { Details }
import ./helpers/entries {
  add_question, add_service, details_of, load_samples, needs, pet, photo_id, sample_named, shelter,
}
import ./helpers/team { invited, sign_in_by_form, signed_in }
import ./main { play }
import ./services

with scenarios, test_tabs

fn add_condition(tab: BrowserTab, phrase: Str) {
  tab.type("Only for guests who…", phrase)
  tab.click(role(:option, phrase))
}

fn add_pet_question(tab: BrowserTab) {
  tab.click("Add a question that's missing")
  tab.type("What to ask the guest", pet.prompt)
  tab.type("Yes is for guests who…", pet.if_yes)
  tab.type("No is for guests who…", pet.if_no)
  tab.click("Add question")
}

test "a coordinator adds a service with two sets of hours and a new question" {
  play(() => {
    admin = signed_in("admin")
    _ = add_question(admin, photo_id)
    tab = admin.open_tab("/services")
    tab.click("New service")
    tab.type("Name", "Cafe")
    tab.type("Kind of help", "Meal")
    tab.click("Add service")
    expect tab.has_text(css("form"), "Choose the days that it opens.")

    tab.click("Tue")
    tab.type("Opens", "12:00")
    tab.type("Closes", "13:30")
    tab.click("Add other hours")
    tab.click(css("[aria-label='Opening time 2'] [value=sunday]"))
    add_condition(tab, "have ID")

    add_pet_question(tab)
    add_condition(tab, "have no pet")
    tab.click("Add service")
    expect tab.texts(css("dd"))
      == ["Tue, 12:00 PM to 1:30 PM Sun, hours not listed", "Guests who have ID and have no pet"]
    expect tab.has_text(css("hgroup"), "Meal")
  })
}

test "a question that's missing can be added in the middle of an edit" {
  play(() => {
    tab = signed_in("admin").open_tab("/services/{add_service(shelter("Inn"))}/edit")
    tab.type("Phone", "555-0100")
    add_pet_question(tab)
    add_condition(tab, "have no pet")
    tab.click("Save")
    expect tab.texts(css("dd"))
      == ["555-0100", "Every day, 7:00 PM to 7:00 AM", "Guests who have no pet"]
  })
}

test "an opening is removed by Save and not by Cancel, and the last one can't be" {
  play(() => {
    load_samples()
    admin = signed_in("admin")
    page: Text = "/services/{sample_named(admin, "St. Brendan's Kitchen").id}"
    tab = admin.open_tab(page)
    for label in ["Edit", "Remove opening time 1", "Cancel"] { tab.click(label) }
    expect tab.address() == page
    expect tab.texts(css("dd div"))
      == ["Every day, 7:00 AM to 9:00 AM", "Every day, 5:00 PM to 8:00 PM"]

    for label in ["Edit", "Remove opening time 1"] { tab.click(label) }
    expect tab.count(css(".opening")) == 1 and tab.count(css(".opening button")) == 0
    tab.click("Save")
    expect tab.texts(css("dd div")) == ["Every day, 5:00 PM to 8:00 PM"]

    for label in ["Directory", "New service", "Cancel"] { tab.click(label) }
    expect tab.address() == "/services"
  })
}

test "a condition whose question is deleted meanwhile has to be taken off" {
  play(() => {
    admin = signed_in("admin")
    man = Wording { prompt: "Are you a man?", if_yes: "are men", if_no: "are not men" }
    _ = add_question(admin, man)
    (tab, other) = (admin.open_tab("/services/new"), admin.open_tab("/questions"))
    tab.type("Name", "Lodge")
    tab.click("Mon")
    add_condition(tab, "are men")
    for label in ["Delete Are you a man?", "Delete"] { other.click(label) }
    wait(15s)
    tab.click("Add service")
    expect tab.is_visible(
      "One of these conditions' questions has been deleted. Take it off, and save again."
    )

    for label in ["Remove: (a deleted question)", "Add service"] { tab.click(label) }
    expect tab.texts(css("h1, dd")) == ["Lodge", "Mon, hours not listed", "Anyone"]
  })
}

test "two coordinators edit different parts of an entry, and both changes are kept" {
  play(() => {
    (admin, cora) = (signed_in("admin"), invited("cora", :coordinator))
    question = add_question(admin, photo_id)
    inn = shelter("Inn", [needs(question, true)])
    id = admin.send(Server.services.add(inn))
    tab = cora.open_tab("/services/{id}/edit")
    tab.click("Remove: have ID")
    add_condition(tab, "have no ID")

    _ = admin.send(Server.services.update(id, Edit.of(inn, Details { ..inn, phone: "555-0100" })))
    wait(15s)
    tab.click("Save")
    expect tab.address() == "/services/{id}/edit" and tab.value("Phone") == "555-0100"
    tab.click("Save")
    expect details_of(admin, id)
      == Details { ..inn, phone: "555-0100", conditions: [needs(question, false)] }
  })
}

test "a service is added once, whatever the network does" {
  play(() => {
    admin = signed_in("admin")
    tab = admin.open_tab("/services/new")
    tab.type("Name", "Inn")
    tab.click("Mon")
    tab.set_network(each(:lost_request(1), :lost_reply(1), :repeat(5s)))
    tab.click("Add service")
    wait(45s)
    expect admin.send(Server.services.directory()).services.size == 1
    expect tab.texts(css("h1")) == ["Inn"]
  })
}

test "a half-entered service is still there after a reload" {
  play(() => {
    tab = signed_in("admin").open_tab("/services/new")
    tab.type("Name", "Inn")
    tab.type("Phone", "555-0100")
    tab.reload()
    expect (tab.value("Name"), tab.value("Phone")) == ("Inn", "555-0100")
  })
}

test "a half-edited service is still there after an untouched hour" {
  set_time_limit(2m)
  play(() => {
    admin = signed_in("admin")
    _ = add_question(admin, photo_id)
    tab = admin.open_tab("/services/{admin.send(Server.services.add(shelter("Inn")))}/edit")
    fill_in(tab, :everything)
    wait(1h)
    expect save(tab)[1..] == [
      "555-0100",
      "Closed through Apr 1, 2027 Mon, Wed–Sun, 7:00 PM to 7:00 AM Sun, hours not listed",
      "Guests who have ID",
    ]
  })
}

type Parts = phone | kind | more_hours | closure | condition | everything
type Interruption = reload | look_elsewhere_and_go_back | close_the_tab

fn fill_in(tab: BrowserTab, parts: Parts) {
  tab.type("Name", "Lodge")
  tab.click("Tue")
  if parts is :phone | :everything { tab.type("Phone", "555-0100") }
  if parts is :kind | :everything { tab.type("Kind of help", "Meal") }
  if parts is :closure | :everything {
    tab.type("Closed for now? Give the last closed day", "2027-04-01")
  }

  if parts is :condition | :everything { add_condition(tab, "have ID") }
  if parts is :more_hours | :everything {
    tab.click("Add other hours")
    tab.click(css("[aria-label='Opening time 2'] [value=sunday]"))
  }
}

// Returns the entry as it's then shown.
fn save(tab: BrowserTab) -> List<Text> {
  tab.click(css("form footer .primary"))
  expect tab.texts(css("h1")) == ["Lodge"]
  tab.texts(css("hgroup, dd"))
}

test "a form that was interrupted saves just what it would have" (
  is_new: Bool,
  parts: Parts,
  interruption: Interruption,
) {
  set_time_limit(5m)
  play(() => {
    admin = signed_in("admin")
    _ = add_question(admin, photo_id)
    [first, second] = [0, 1].map(_ => {
      id = admin.send(Server.services.add(shelter("Inn")))
      Text(if is_new { "/services/new" } else { "/services/{id}/edit" })
    }) else never

    var tab = admin.open_tab(first)
    fill_in(tab, parts)
    undisturbed = save(tab)

    tab.visit(second)
    fill_in(tab, parts)
    match interruption {
      :reload => tab.reload()
      :look_elsewhere_and_go_back => {
        tab.click("Questions")
        tab.back()
      }
      :close_the_tab => {
        tab.close()
        tab = admin.open_tab(second)
      }
    }

    wait(2s)
    expect tab.value("Name") == "Lodge"
    expect save(tab) == undisturbed
  })
}

type Ending = cancel | save | sign_out

test "a form starts afresh once it's been canceled or saved, or its writer has signed out" {
  play(() => {
    admin = signed_in("admin")
    id = admin.send(Server.services.add(shelter("Inn")))
    (is_new, ending) = (each(true, false), each(Ending.cancel, Ending.save, Ending.sign_out))
    address: Text = if is_new { "/services/new" } else { "/services/{id}/edit" }
    tab = admin.open_tab(address)
    tab.type("Name", "Lodge")
    tab.click("Tue")
    wait(2s)
    match ending {
      :cancel => tab.click("Cancel")
      :save => _ = save(tab)
      :sign_out => {
        tab.click("Sign out")
        sign_in_by_form(tab, "admin")
      }
    }

    tab.visit(address)
    expect tab.value("Name") == if is_new { "" } else if ending is :save { "Lodge" } else { "Inn" }
  })
}

test "a volunteer who opens the form's address is told why there's no form" {
  play(() => {
    id = add_service(shelter("Inn"))
    tab = invited("vi").open_tab(each("/services/new", "/services/{id}/edit"))
    expect tab.is_visible("Only a coordinator can change the directory.")
    expect tab.count(css("form")) == 0
  })
}

test "one coordinator's conditions don't replace another's until they've chosen to" {
  play(() => {
    admin = signed_in("admin")
    (question, _) = (add_question(admin, photo_id), add_question(admin, pet))
    id = admin.send(Server.services.add(shelter("Inn")))
    tab = invited("cora", :coordinator).open_tab("/services/{id}/edit")
    add_condition(tab, "have no pet")

    theirs = shelter("Inn", [needs(question, true)])
    _ = admin.send(Server.services.update(id, Edit.of(shelter("Inn"), theirs)))
    tab.click("Save")
    expect tab.is_visible("As it's saved now: Guests who have ID")
    expect details_of(admin, id) == theirs
    tab.click("Keep mine")
    tab.click("Save")
    expect tab.is_visible("Guests who have no pet")
  })
}

test "a form that was left doesn't undo what another coordinator has saved since" {
  play(() => {
    (admin, cora) = (signed_in("admin"), invited("cora", :coordinator))
    (question, _) = (add_question(admin, photo_id), add_question(admin, pet))
    id = admin.send(Server.services.add(shelter("Inn")))
    left = cora.open_tab("/services/{id}/edit")
    add_condition(left, "have no pet")
    left.close()

    theirs = shelter("Inn", [needs(question, true)])
    _ = admin.send(Server.services.update(id, Edit.of(shelter("Inn"), theirs)))
    tab = cora.open_tab("/services/{id}/edit")
    wait(2s)
    tab.click("Save")
    expect details_of(admin, id) == theirs
  })
}

test "what was typed can still be read if the service is deleted meanwhile" {
  play(() => {
    admin = signed_in("admin")
    id = admin.send(Server.services.add(shelter("Inn")))
    tab = admin.open_tab("/services/{id}/edit")
    tab.type("Good to know", "Use the blue door.")
    admin.send(Server.services.delete(id, Seen.of(shelter("Inn"))))
    wait(15s)
    expect tab.is_visible("That service is no longer in the directory.")
    expect tab.screen().contains("Use the blue door.")
  })
}

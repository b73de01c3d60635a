// Openings that have only one of their two times.
import calls { Edit }
import test_tabs { css }
import server/rules
import server/saved_state
import server/scenarios { start }
import server/store
import ../share/helpers { at }
import ./flags
import ./helpers/entries { details_of, one_opening, shelter }
import ./helpers/screens { looking_for, names }
import ./helpers/team { admin_at, invited, signed_in }
import ./main { play, scene_settings, skip_to }
import ./services
import ./state { SavedService }

with scenarios, test_tabs

const refusal = "Give the opening time too, or leave both blank."
const until_seven = one_opening("Inn", none, at(7))

test "the form refuses a closing time alone, and keeps what was typed" {
  play(() => {
    admin = signed_in("admin")
    tab = admin.open_tab("/services/new")
    tab.type("Name", "Inn")
    tab.click("Mon")
    tab.type("Closes", "07:00")
    tab.click("Add service")
    expect tab.has_text(css("form"), refusal)
    expect (tab.value("Name"), tab.value("Closes")) == ("Inn", "07:00") and tab.is_checked("Mon")
    expect admin.send(Server.services.directory()).services.is_empty()

    tab.type("Opens", "19:00")
    tab.click("Add service")
    expect tab.texts(css("dd"))[0] == "Mon, 7:00 PM to 7:00 AM"
  })
}

test "the server refuses a closing time alone, if it's sent without the form" {
  play(() => {
    admin = signed_in("admin")
    expect admin.send(Server.services.add(until_seven)) fails e and e.message == refusal

    id = admin.send(Server.services.add(shelter("Inn")))
    change = Edit.of(shelter("Inn"), until_seven)
    expect admin.send(Server.services.update(id, change)) fails e and e.message == refusal
    expect details_of(admin, id) == shelter("Inn")
  })
}

test "an opening time alone is saved, and ends at midnight" {
  play(() => {
    form = signed_in("admin").open_tab("/services/new")
    form.type("Name", "Cafe")
    form.type("Kind of help", "Meal")
    form.click("Mon")
    form.type("Opens", "17:00")
    form.click("Add service")
    expect form.texts(css("dd"))[0] == "Mon, from 5:00 PM"
    form.close()

    for (day, clock, group) in [(1, at(23), "suitable"), (2, at(0, 30), "ruled_out")] {
      tab = looking_for("Meal", admin_at(day, clock))
      expect names(tab, group) == ["Cafe"]
      tab.close()
    }
  })
}

// Releases once saved a service whatever its hours were. This stands in for one, with no rules.
type EarlierState { services: store.Table<Text, SavedService> = store.Table() }

EarlierState is store.Tables

EarlierState is saved_state.Stored {
  fn rules(_before: EarlierState, _after: EarlierState, edit _tx: saved_state.Tx) {}
}

fn save_as_an_earlier_release() {
  database = saved_state.Database<EarlierState>.new()
  with saved_state.Store = database.open() {
    saved = SavedService { details: until_seven, checker_id: "cora", checked_at: Clock.now() }
    database.change(rules.no_caller(), (earlier, _) => earlier.services.insert("inn", saved))
    database.close()
  }
}

fn play_on_earlier_data(scene: fn()) {
  scenarios.run(main.main, autostart: false, settings: scene_settings(), () => {
    scenarios.main_host().run_function(() => save_as_an_earlier_release())
    start([])
    scene()
  })
}

test "a bed that was saved with a closing time alone is offered as if it had neither time" {
  play_on_earlier_data(() => {
    skip_to(1, at(20))
    tab = looking_for("Bed", invited("vi"))
    expect tab.texts(css(".suitable .result")) == ["Inn Open today Anyone can go."]
    tab.click("Inn")
    expect tab.texts(css("dialog dd"))[0] == "Every day, until 7:00 AM"
  })
}

test "such an entry can be confirmed, flagged and deleted" {
  play_on_earlier_data(() => {
    _ = invited("vi").send(Server.flags.raise("inn", :hours, ""))
    tab = signed_in("admin").open_tab("/services/inn")
    tab.click("It's still right")
    expect tab.is_visible("Bed · Checked by Admin on Mar 1, 2027")
    expect tab.texts(css("dd"))[0] == "Every day, until 7:00 AM"
    expect tab.texts(css(".flags strong")) == ["Inn: Wrong days or hours"]
    tab.click("Delete service")
    tab.click("Delete")
    expect tab.is_visible("There are no services yet.")
  })
}

test "an edit to such an entry is saved only with its opening time given or its closing cleared" {
  play_on_earlier_data(() => {
    admin = signed_in("admin")
    tab = admin.open_tab("/services/inn/edit")
    tab.type("Phone", "555-0100")
    tab.click("Save")
    expect tab.has_text(css("form"), refusal) and details_of(admin, "inn") == until_seven

    (field, entry, hours) =
      each(("Opens", "19:00", "7:00 PM to 7:00 AM"), ("Closes", "", "hours not listed"))
    tab.type(field, entry)
    tab.click("Save")
    expect tab.texts(css("dd")) == ["555-0100", "Every day, {hours}", "Anyone"]
  })
}

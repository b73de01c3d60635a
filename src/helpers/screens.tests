// Opening the finder, and reading back what a tab shows and keeps.
import test_tabs { BrowserTab, TabStorageArea, css }
import server/scenarios { TestClient }

// Opens the finder, and chooses a kind of help.
pub fn looking_for(kind: Str, user: TestClient) -> BrowserTab {
  tab = user.open_tab("/")
  tab.click(kind)
  tab
}

pub fn asked(tab: BrowserTab) -> Text { tab.texts(css(".asking h2")).join("") }

// `group` is "suitable", "possible" or "ruled_out".
pub fn names(tab: BrowserTab, group: Str) -> List<Text> { tab.texts(css(".{group} h3")) }
pub fn reasons(tab: BrowserTab, group: Str) -> List<Text> { tab.texts(css(".{group} .reason")) }

data ShownResult { group: Text, heading: Text, timing: Text?, reason: Text }

fn find_result(tab: BrowserTab, name: Str) -> ShownResult {
  for (group, heading) in [
    ("suitable", "Suitable"), ("possible", "Possible"), ("ruled_out", "Ruled out"),
  ] {
    row = names(tab, group).find(name) else continue
    timing = tab.texts(css(".{group} .timing")).get(row).map(it => Text(it))
    return ShownResult { group, heading, timing, reason: reasons(tab, group)[row] }
  }

  panic("it's in no group")
}

// Gives a service's group, and its reason if it's ruled out, or else its hours.
pub fn result_for(tab: BrowserTab, name: Str) -> (Text, Text) {
  shown = find_result(tab, name)
  if shown.group == "ruled_out" { return (shown.group, shown.reason) }
  (shown.group, shown.timing else panic("it has no hours"))
}

// Puts a flag's line together from a result, as the screen shows it.
pub fn line_on_screen(tab: BrowserTab, name: Str) -> Text {
  shown = find_result(tab, name)
  timing = shown.timing.map(it => " {it}.") else ""
  "The finder said: {shown.heading}.{timing} {shown.reason}"
}

// In the town of set_up_town, a new conversation starts with no answers.
pub fn has_forgotten(tab: BrowserTab) -> Bool {
  tab.click("Bed")
  asked(tab) == "Are you an adult?" and tab.count(css(".answers li")) == 0
}

pub fn on_the_device(tab: BrowserTab) -> List<Text?> {
  TabStorageArea.all.flat_map(area => tab.stored_keys(area).map(key => tab.stored(area, key)))
}

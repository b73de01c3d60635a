// The line with which the finder starts a flag's note. March 1 is a Monday.
import calls { Seen }
import test_tabs { BrowserTab, css }
import time { TimeOfDay }
import server/scenarios { TestClient, wait }
import ../share/helpers { at }
import ../share/question { Phrase, Prompt, Wording }
import ../share/service { Conditions }
import ./flags
import ./helpers/entries { Flagged, add_question, details_of, load_samples, needs, shelter }
import ./helpers/screens { asked, line_on_screen, looking_for }
import ./helpers/team { invited, signed_in }
import ./main { play, skip_to }
import ./marks
import ./services

with scenarios, test_tabs

const box = "What should it say?"
const van = "Street Nurse Van"
const van_is_open = "The finder said: Suitable. Open now, until 11:00 PM. Anyone can go."

fn volunteer_with_samples(on_monday_at: TimeOfDay) -> TestClient {
  skip_to(1, on_monday_at)
  load_samples()
  invited("vi")
}

fn saved_notes() -> List<Text?> {
  signed_in("admin").send(Server.flags.open()).map(it => it.note)
}

test "the line is read by a coordinator and no other volunteer, and goes when the flag is closed" {
  set_time_limit(2m)
  play(() => {
    tab = looking_for("Clinic", volunteer_with_samples(at(19, 10)))
    for label in [van, "Flag a mistake"] { tab.click(label) }
    expect tab.value(box) == van_is_open
    for label in ["Wrong days or hours", "Send flag", "Close", "Flags"] { tab.click(label) }
    (office, other) = (signed_in("admin").open_tab("/flags"), invited("wen").open_tab("/flags"))
    expect [tab, office].all(it => it.texts(css(".flags .typed")) == [van_is_open])
    expect other.texts(css(".flags li")) == ["{van}: Wrong days or hours Flagged by vi, now"]

    for label in ["Close…", "Corrected", "Close flag"] { office.click(label) }
    wait(15s)
    for open in [tab, office, other] {
      expect not open.screen().contains("finder said")
      open.click("Recently closed")
      expect open.count(css(".flags li")) == 1 and not open.screen().contains("finder said")
    }

    expect not other.received_text().contains("finder said")
  })
}

test "the line is written when the form opens, and is saved as it stood" {
  play(() => {
    tab = looking_for("Clinic", volunteer_with_samples(at(17, 59)))
    for label in [van, "Flag a mistake"] { tab.click(label) }
    opens_soon = "The finder said: Suitable. Opens at 6:00 PM. Anyone can go."
    expect tab.value(box) == opens_soon
    wait(2m)
    expect tab.value(box) == opens_soon
    if each(true, false) {
      for label in ["Cancel", "Flag a mistake"] { tab.click(label) }
      expect tab.value(box) == van_is_open
    } else {
      for label in ["Something else is wrong", "Send flag"] { tab.click(label) }
      expect tab.is_visible("Say what's wrong.")
      for label in ["Wrong days or hours", "Send flag"] { tab.click(label) }
      expect saved_notes() == [some(opens_soon)]
    }
  })
}

test "something else needs the volunteer's own words, which are saved with the line" {
  play(() => {
    tab = looking_for("Meal", volunteer_with_samples(at(19, 10)))
    for label in ["Riverside Soup Van", "Flag a mistake"] { tab.click(label) }
    line = "The finder said: Ruled out. Doesn't open on Mondays. Next chance: Tuesday at 8:00 PM."
    expect tab.value(box) == line
    for label in ["Something else is wrong", "Send flag"] { tab.click(label) }
    expect tab.texts(css(".field-error")) == ["Say what's wrong."] and tab.value(box) == line

    for wordless in ["{line} \n", "", " "] {
      tab.type(box, wordless)
      tab.click("Send flag")
      expect tab.texts(css(".field-error")) == ["Say what's wrong."] and saved_notes().is_empty()
    }

    note: Text = "{line}\nIt comes on Mondays now. "
    tab.type(box, note)
    tab.click("Send flag")
    expect saved_notes() == [some(note)]
  })
}

test "the line gives a mark that was just made, and can be deleted" {
  play(() => {
    tab = looking_for("Clinic", volunteer_with_samples(at(19, 10)))
    for label in [van, "Mark full", "Flag a mistake"] { tab.click(label) }
    expect tab.value(box)
      == "The finder said: Ruled out. Marked full by vi at 7:10 PM. Next chance: Wednesday at 6:00 PM."
    tab.type(box, "")
    for label in ["No longer running", "Send flag"] { tab.click(label) }
    expect saved_notes() == [none]
  })
}

test "a flag from a service's own page starts blank" {
  play(() => {
    tab = looking_for("Clinic", volunteer_with_samples(at(19, 10)))
    for label in [van, "Close", "Directory", van, "Flag a mistake"] { tab.click(label) }
    expect tab.value(box) == "" and not tab.screen().contains("The finder's line")
  })
}

fn line_for(tab: BrowserTab, name: Str) -> Text {
  for label in [name, "Flag a mistake"] { tab.click(label) }
  line = tab.value(box)
  for label in ["Cancel", "Close"] { tab.click(label) }
  line
}

test "the line is for the day that's chosen, with the time ahead of the mark" {
  play(() => {
    tab = looking_for("Clinic", volunteer_with_samples(at(19, 10)))
    for label in [van, "Mark full", "Close", "Wed"] { tab.click(label) }
    mark = "Marked full by vi at 7:10 PM."
    expect line_for(tab, van)
      == "The finder said: Suitable. Opens at 6:00 PM. {mark} Anyone can go."
    tab.click("Tue")
    expect line_for(tab, van) == "The finder said: Ruled out. {mark} Doesn't open on Tuesdays."
  })
}

// Answers would change these three's groups, reasons, times and next chances.
test "whatever a guest answers, the line is the result as it read before they did" {
  set_time_limit(2m)
  play(() => {
    tab = looking_for("Bed", volunteer_with_samples(at(22)))
    beds = ["Juniper House", "The Lantern", "Harbor Night Shelter"]
    unanswered = beds.map(it => line_on_screen(tab, it))
    expect beds.map(it => line_for(tab, it)) == unanswered

    reply = each("Yes", "No", "Skip")
    while asked(tab) != "Nothing more to ask" { tab.click(reply) }
    expect beds.map(it => line_on_screen(tab, it)) != unanswered
    expect beds.map(it => line_for(tab, it)) == unanswered

    for label in ["The Lantern", "Flag a mistake", "Wrong conditions", "Send flag"] {
      tab.click(label)
    }

    expect saved_notes()
      == [some("The finder said: Possible. Open now, until 8:00 AM. Only if they are under 18.")]
  })
}

test "a flag's warning isn't in the next line, and a slip is printed without the line" {
  play(() => {
    tab = looking_for("Clinic", volunteer_with_samples(at(19, 10)))
    for label in [van, "Flag a mistake", "Wrong conditions", "Send flag"] { tab.click(label) }
    tab.click("Flag a mistake")
    expect tab.count(css(".result .flagged")) == 1 and tab.value(box) == van_is_open
    tab.set_printing(true)
    expect not tab.is_visible(css("textarea"))
  })
}

test "a line that's cut short outlasts someone else's mark, and is sent or lost with its note" {
  set_time_limit(2m)
  play(() => {
    admin = signed_in("admin")
    conditions = ["a", "é", "i", "o"].map(letter => {
      prompt = Prompt.of("Are you {letter}?") else never
      if_yes = Phrase.of(letter.repeat(80)) else never
      needs(add_question(admin, Wording { prompt, if_yes, if_no: "aren't" }), true)
    })

    id = admin.send(Server.services.add(shelter("Inn", Conditions.of(conditions) else never)))
    tab = looking_for("Bed", invited("vi"))
    line: Text = "{line_on_screen(tab, "Inn").first_chars(299)}…"
    for label in ["Inn", "Flag a mistake", "Something else is wrong"] { tab.click(label) }
    admin.send(Server.marks.mark_full(id))
    wait(15s)
    tab.click("Send flag")
    expect tab.is_visible("Say what's wrong.") and tab.value(box) == line

    note: Text = "{line}{"z".repeat(200)}"
    tab.type(box, note)
    if each(true, false) {
      tab.click("Send flag")
      expect saved_notes() == [some(note)]
    } else {
      admin.send(Server.services.delete(id, Seen.of(details_of(admin, id))))
      wait(15s)
      expect not tab.screen().contains("finder said") and not tab.screen().contains("zz")
    }
  })
}

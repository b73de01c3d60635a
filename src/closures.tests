// A closure is shown wherever a service's hours are, for as long as it keeps the place shut.
import test_tabs { BrowserTab, css, in_row }
import server/scenarios
import ../share/helpers { at, march }
import ./helpers/entries { close_sample, load_samples }
import ./helpers/screens { looking_for, result_for }
import ./helpers/team { admin_at }
import ./main { play }

with scenarios, test_tabs

// Gives the closure on its slip, its printed slip, its row in the Directory and its page.
fn closures_shown(tab: BrowserTab, kind: Str, name: Str) -> List<Text> {
  closure = css("div.warning")
  for label in ["Directory", "Find help", kind, name] { tab.click(label) }
  on_slip = tab.texts(closure)
  tab.set_printing(true)
  printed = tab.texts(closure)
  tab.set_printing(false)
  for label in ["Close", "Directory"] { tab.click(label) }
  in_directory = tab.texts(in_row(name, closure))
  tab.click(name)
  [on_slip, printed, in_directory, tab.texts(closure)].map(it => it.join(""))
}

test "a closed bed says so until its last night would have ended" {
  set_time_limit(2m)
  play(() => {
    (juniper, van, armory) = ("Juniper House", "Street Nurse Van", "Armory Weekend Cots")
    load_samples()
    for name in [juniper, van, armory] { close_sample(name, through: march(1)) }
    closed = "Closed through Mar 1, 2027"
    overnight = "Closed through Mar 1, 2027, including that night"
    (day, clock, junipers, others, group) = each(
      (1, at(23, 59), closed, closed, "ruled_out"),
      (2, at(1, 16), overnight, "", "ruled_out"),
      (2, at(8, 59), overnight, "", "possible"),
      (2, at(9), "", "", "possible"),
    )

    tab = looking_for("Bed", admin_at(day, clock))
    expect result_for(tab, juniper).0 == group
    expect closures_shown(tab, "Bed", juniper) == List<Text>.filled(4, junipers)
    expect closures_shown(tab, "Clinic", van) == List<Text>.filled(4, others)
    expect closures_shown(tab, "Bed", armory) == List<Text>.filled(4, others)
  })
}

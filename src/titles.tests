// A browser keeps a tab's title and address in its history, so neither may depend on a
// conversation. The compiler can't limit where a title is set, and a scene only sees the states
// that it visits. So this reads the page's source. Add any new folder of views here.
const screens = embed "../site/src/"
const desk = embed "../site/desk/"
const shared_code = embed "../share/"

// `view` is the first line of the declaration that it's in.
data SourceLine { view: Text, text: Text }

fn source_lines() -> List<SourceLine> {
  var found = List<SourceLine>()
  for (name, bytes) in screens[..] + desk + shared_code {
    if not name.ends_with(".stet") { continue }
    var view = ""
    for text in bytes.utf8_lossy().lines() {
      if text.trim().starts_with("//") { continue }
      if not text.starts_with(" ") and not text.is_empty() { view = text }
      found.push(SourceLine { view, text })
    }
  }

  found
}

// With no `edit` parameter, it has no var that the address follows.
const finder = `view FinderScreen() at "/" in Shell {`

// A screen with an address of its own is never drawn during a conversation.
fn is_another_screen(view: Str) -> Bool {
  view.starts_with("view ") and view.contains(` at "/`) and not view.contains(` at "/" `)
}

test "whatever may be drawn during a conversation sets only these fixed titles" {
  titles =
    source_lines().filter(it => it.text.contains("<title") and not is_another_screen(it.view))
  layout = "pub view Layout(children: view()) \{"
  expect titles.map(it => (it.view, it.text)) == [
    (finder, `  <title>"Who Can Help Tonight"</title>`),
    (layout, `  <title>"Who Can Help Tonight"</title>`),
    (layout, `  if Server.session_ended { <title>"Sign in again"</title> }`),
  ]
}

// A guest's answers never reach the server. A scene can't see what a page sends, so here the page
// talks to a stand-in, which keeps every request whole.
import test_server { Server, TestRequest, TestResponse, text_response }
import test_tabs { BrowserTab, open_tab, wait }

with test_tabs, Server = Eavesdropper {}

const entry = `
    "id": "inn", "checked_by": "Cora", "checked_at": "2027-03-01T08:00:00Z",
    "details": {
      "name": "Inn", "kind": "bed", "schedule": {"openings": [{"id": 1, "days": ["monday"]}]},
      "conditions": [
        {"question_id": "age", "needs_yes": true}, {"question_id": "pet", "needs_yes": false}
      ]
    }
  `

const mark = `"mark": {"made_by": "Vi", "at": "2027-03-01T09:00:00Z"}`

const questions = `
  [
    {"id": "age", "wording": {"prompt": "Are you an adult?", "if_yes": "are", "if_no": "aren't"}},
    {
      "id": "pet",
      "wording": {
        "prompt": "Have you a pet?", "if_yes": "have", "if_no": "haven't", "is_sensitive": true
      }
    }
  ]
  `

shared type Eavesdropper { heard: List<TestRequest> = [], is_marked: Bool = false }

Eavesdropper is Server {
  fn handle(edit self, request: TestRequest) -> TestResponse? {
    @heard.push(request)
    if request.path.strip_prefix("/_calls/marks/") is some(call) { @is_marked = call != "clear" }
    inn: Text = if @is_marked { "\{{entry}, {mark}}" } else { "\{{entry}}" }
    body: Text = match request.path {
      "/_calls/account/my_name" => `"Vi"`
      "/_calls/account/is_coordinator" => "false"
      "/_calls/flags/open" | "/_calls/flags/recently_closed" => "[]"
      "/_calls/flags/open_count" => "0"
      "/_calls/flags/raise" => `"flag"`
      "/_calls/marks/mark_full" | "/_calls/marks/clear" => "null"
      "/_calls/questions/list" => questions
      "/_calls/services/directory" => "\{\"services\": [{inn}], \"questions\": {questions}}"
      "/_calls/services/one" => inn
      "/_calls/live" => return text_response(204, "").after(25s)  // Nothing has changed.
      else => return text_response(404, "")
    }

    TestResponse { status: 200, body, headers: [("content-type", "application/json")] }
  }
}

// The key is chosen at random for each mutation.
fn described(request: TestRequest) -> Text {
  headers = request.headers.filter(((name, _)) => name != "idempotency-key")
  "{request.method} {request.path} {headers} {request.body}"
}

type Ending = finish | go_quiet | leave_the_screen

fn press_each(tab: BrowserTab, labels: [Str]) {
  for label in labels {
    tab.click(label)
    expect tab.address() == "/" and tab.title() == "Who Can Help Tonight"
    wait(1s)
  }
}

// After those presses the volunteer marks, clears and flags the inn, ends the conversation and goes
// round the other screens, since an answer could be kept and sent with any of that. A flag's line
// is for the day that's chosen, so it's deleted from the first flag, and sent with a second under
// Today.
fn requests_during(presses: [Str], ending: Ending) -> List<Text> {
  Server.heard = []
  tab = open_tab("/", browser: presses.join(" "))
  press_each(tab, presses + ["Inn", "Mark full", "Has room again", "Flag a mistake"])
  tab.type("What should it say?", "")
  press_each(tab, ["Wrong conditions", "Send flag", "Close"])
  press_each(tab, ["Today", "Inn", "Flag a mistake", "No longer running", "Send flag", "Close"])

  match ending {
    :finish => tab.click("Finish and forget")
    :go_quiet => wait(11m)
    :leave_the_screen => {}
  }

  for label in ["Directory", "Inn", "Flags", "Questions", "Your account", "Find help"] {
    tab.click(label)
    wait(1s)
  }

  tab.close()
  Server.heard.map(described)
}

test "the page sends just the same requests, whether or not a guest says anything" {
  set_time_limit(5m)
  ending = each(Ending.finish, Ending.go_quiet, Ending.leave_the_screen)

  // Which slips are opened or printed would tell much the same as the answers.
  talk = [
    "Bed", "Skip", "Yes", "Take back Have you a pet?", "No", "Inn", "Print a slip", "Close", "Meal",
    "Bed", "Tue",
  ]
  in_silence = requests_during(talk.map(_ => "Bed"), ending)
  expect in_silence.any(request => request.contains(`{"service_id":"inn","problem":"conditions"`))
  expect in_silence.count(request => request.contains("The finder said: Possible.")) == 1
  expect in_silence.count(request => request.contains("/_calls/marks/")) == 2
  expect requests_during(talk, ending) == in_silence
}

import test_tabs { open_tab }
import server/scenarios { anonymous }
import ./account { join_by_form }
import ./main { play }

with scenarios

test "a new server has no questions, and a visitor can't ask for them" with test_tabs {
  play(() => {
    expect anonymous().send(Server.questions.list()) fails e and e.kind is :signed_out
    tab = open_tab("/")
    join_by_form(tab, "vi")
    expect tab.is_visible("There are no questions yet.")
  })
}

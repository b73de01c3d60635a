import test_tabs { css, open_tab }
import server/scenarios { anonymous }
import ./helpers/entries { add_question, photo_id }
import ./helpers/team { invited, sign_in_by_form, signed_in }
import ./main { play }

with scenarios

test "a new server has no questions, and a visitor can't ask for them" with test_tabs {
  play(() => {
    expect anonymous().send(Server.questions.list()) fails e and e.kind is :signed_out
    tab = open_tab("/questions")
    _ = invited("vi")
    sign_in_by_form(tab, "vi")
    expect tab.is_visible("There are no questions yet.")
  })
}

test "a coordinator adds, rewords and deletes a question" with test_tabs {
  play(() => {
    tab = signed_in("admin").open_tab("/questions")
    tab.click("New question")
    tab.type("What to ask the guest", "Any pets?")
    tab.type("Yes is for guests who…", "have a pet")
    tab.type("No is for guests who…", "Have a pet")
    tab.click("Add question")
    expect tab.is_visible("Describe the guests who say no in other words.")
    tab.type("No is for guests who…", "have no pet")
    tab.click("Add question")
    expect tab.is_visible("Yes: guests who have a pet. No: guests who have no pet.")

    tab.click("Reword Any pets?")
    tab.type("What to ask the guest", "Is a pet with you?")
    tab.click("Save")
    expect tab.texts(css("main li strong")) == ["Is a pet with you?"]

    tab.click("Delete Is a pet with you?")
    tab.click("Delete")
    expect tab.is_visible("There are no questions yet.")
  })
}

test "a volunteer reads the questions, but can't change them" with test_tabs {
  play(() => {
    (question, vi) = (add_question(signed_in("admin"), photo_id), invited("vi"))
    tab = vi.open_tab("/questions")
    expect tab.is_visible("Do you have ID?") and tab.count(css("main button")) == 0

    other = Wording { ..photo_id, prompt: "Have you lost your ID?" }
    expect vi.send(Server.questions.add(other)) fails e and e.kind is :forbidden
    expect vi.send(Server.questions.reword(question.id, Edit.of(photo_id, other))) fails e
      and e.kind is :forbidden
    expect vi.send(Server.questions.delete(Seen.of(question))) fails e and e.kind is :forbidden
  })
}

test "a question isn't listed twice, however it's capitalized" {
  play(() => {
    admin = signed_in("admin")
    _ = add_question(admin, photo_id)
    again = Wording { ..photo_id, prompt: "do you have id? " }
    expect add_question(admin, again) fails e
      and e.message == "That question is already on the list."
  })
}

test "a question isn't reworded or deleted from a screen that's out of date" {
  play(() => {
    admin = signed_in("admin")
    stale = add_question(admin, photo_id)
    change = Edit.of(photo_id, Wording { ..photo_id, is_sensitive: true })
    _ = admin.send(Server.questions.reword(stale.id, change))

    late_change = Edit.of(photo_id, Wording { ..photo_id, if_no: "lost their ID" })
    expect admin.send(Server.questions.reword(stale.id, late_change)) fails e
      and e.code == "changed_elsewhere"
    expect admin.send(Server.questions.delete(Seen.of(stale))) fails e
      and e.code == "changed_elsewhere"
  })
}

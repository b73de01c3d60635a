// The dialogs in which a coordinator adds a question or rewords one.
import editing { Draft }
import widgets/dialog
import ../../share/question { Question, Wording }
import ../../src/questions
import ./layout { Field }

pub view NewQuestionDialog(on.close) {
  var draft = Draft<Wording>.blank()

  <dialog.AlertDialog aria-label="New question" on.close={on.close()}>
    <form
      edits={edit @draft}
      key={1}
      on.submit={
        _ = await Server.questions.add(form)
        await on.close()
      }
    >
      <h2>"New question"</h2>
      <WordingFields wording={edit @draft}/>
      <footer>
        <button type="button" on.click={on.close()}>"Cancel"</button>
        <button class="primary">"Add question"</button>
      </footer>
    </form>
  </dialog.AlertDialog>
}

pub view RewordDialog(question: Question, on.close) {
  var draft = Draft.of(question.wording)

  <dialog.AlertDialog aria-label="Reword a question" on.close={on.close()}>
    <form
      edits={edit @draft}
      key={question.id}
      on.submit={
        await Server.questions.reword(question.id, form)
        await on.close()
      }
    >
      <h2>"Reword a question"</h2>
      <p class="alert warning">
        "This changes the question for every service that depends on it, so keep the meaning of yes and no."
      </p>
      <WordingFields wording={edit @draft}/>
      <footer>
        <button type="button" on.click={on.close()}>"Cancel"</button>
        <button class="primary">"Save"</button>
      </footer>
    </form>
  </dialog.AlertDialog>
}

view WordingFields(edit wording: Draft<Wording>) {
  <Field
    label="What to ask the guest"
    placeholder="Do you have photo ID with you?"
    value={edit @wording.prompt}
    required
    autofocus
  />
  <Field
    label="Yes is for guests who…"
    placeholder="have photo ID"
    value={edit @wording.if_yes}
    required
  />
  <Field
    label="No is for guests who…"
    placeholder="have no photo ID"
    value={edit @wording.if_no}
    required
  />
  <label>
    <input type="checkbox" checked={edit @wording.is_sensitive}/>
    "Sensitive, so ask another first if it helps as much"
  </label>
}

// The questions that a guest may be asked.
import calls
import icons { Icon }
import widgets/dialog
import ../../share/question { Question }
import ../../share/service { Service }
import ../../src/account
import ../../src/questions
import ../../src/services
import ./layout { Shell }
import ./question_forms { NewQuestionDialog, RewordDialog }

view QuestionsScreen() at "/questions" in Shell {
  live directory = await Server.services.directory()
  live is_coordinator = await Server.account.is_coordinator()
  var is_adding = false

  <title>"Questions"</title>
  <header>
    <hgroup>
      <h1>"Questions"</h1>
      <p>"Services share these, so that one answer from a guest counts for all of them."</p>
    </hgroup>
    if @is_coordinator {
      <button class="primary" on.click={@is_adding = true}>
        <Icon name={icons.plus}/>
        "New question"
      </button>
    }
  </header>
  if @directory.questions.is_empty() { <p class="empty">"There are no questions yet."</p> }
  <ul class="list" tabindex="-1">
    for question in @directory.questions {
      <QuestionRow question={question} services={@directory.services} may_change={@is_coordinator}/>
    }
  </ul>
  if @is_adding {
    <NewQuestionDialog on.close={@is_adding = false}/>
  }
}

view QuestionRow(question: Question, services: [Service], may_change: Bool) {
  live wording = question.wording
  live decision = calls.deciding_on(question)
  live dependents = services.filter(
    it => it.details.conditions.any(condition => condition.question_id == question.id)
  )
  var is_rewording = false

  fn delete() {
    title: Text = "Delete “{@wording.prompt}”?"
    if await dialog.confirm(title, accept: "Delete", is_destructive: true) {
      await Server.questions.delete(@decision.seen)
    }
  }

  <li>
    <div>
      <strong>{@wording.prompt}</strong>
      <small>"Yes: guests who {@wording.if_yes}. No: guests who {@wording.if_no}."</small>
      <small class="dependents">
        if @dependents.is_empty() {
          "No service depends on it, so it's never asked."
        } else {
          "Matters to "
          for i, service in @dependents key service.id {
            if i > 0 { ", " }
            <a href="/services/{service.id}">{service.details.name}</a>
          }
        }
      </small>
    </div>
    if @wording.is_sensitive { <span class="badge hue-4">"Sensitive"</span> }
    if may_change {
      <button
        class="ghost small"
        aria-label="Reword {@wording.prompt}"
        on.click={@is_rewording = true}
      >
        "Reword"
      </button>
      if @dependents.is_empty() {
        <button class="ghost small" aria-label="Delete {@wording.prompt}" on.click={await delete()}>
          "Delete"
        </button>
      }
    }
    if @is_rewording {
      <RewordDialog question={question} on.close={@is_rewording = false}/>
    }
  </li>
}

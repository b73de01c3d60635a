// The screens where a coordinator adds a service or edits one.
import drafts
import editing { Draft }
import icons { Icon }
import router
import ../../share/question { Question }
import ../../share/service { Conditions, Details, Kind }
import ../../src/questions
import ../../src/services
import ./conditions_field { ConditionsField }
import ./layout { CoordinatorsOnly, Field }
import ./question_forms { NewQuestionDialog }
import ./schedule_fields { ScheduleFields }

view NewServiceScreen() at "/services/new" in CoordinatorsOnly {
  live listed = await Server.questions.list()
  var draft = Draft<Details>.blank().preset((edit new) => {
    new.kind.set(:bed)
    new.schedule.openings.add().id.set(0)
  })

  var is_adding_question = false

  <title>"New service"</title>
  <h1>"New service"</h1>
  <form
    class="editor"
    edits={edit @draft}
    key={1}
    on.submit={
      id = await Server.services.add(form)
      router.replace("/services/{id}")
    }
  >
    <ServiceFields
      details={edit @draft}
      questions={@listed}
      on.new_question={@is_adding_question = true}
    />
    <drafts.Autosave name="service"/>
    <footer>
      <button
        type="button"
        on.click={
          form.reset()
          router.push("/services")
        }
      >
        "Cancel"
      </button>
      <button class="primary">"Add service"</button>
    </footer>
  </form>
  if @is_adding_question {
    <NewQuestionDialog on.close={@is_adding_question = false}/>
  }
}

view EditServiceScreen(id: Text) at "/services/{id}/edit" in CoordinatorsOnly {
  live service = await Server.services.one(id)
  live listed = await Server.questions.list()
  var draft = Draft.of(@service.details)
  var is_adding_question = false

  <title>"Edit {@service.details.name}"</title>
  <h1>"Edit {@service.details.name}"</h1>
  <form
    class="editor"
    edits={edit @draft}
    key={id}
    on.submit={
      await Server.services.update(id, form)
      router.return_to("/services/{id}")
    }
  >
    <ServiceFields
      details={edit @draft}
      saved={@service.details.conditions}
      questions={@listed}
      on.new_question={@is_adding_question = true}
    />
    <drafts.Autosave name="service"/>
    <footer>
      <button
        type="button"
        on.click={
          form.reset()
          router.return_to("/services/{id}")
        }
      >
        "Cancel"
      </button>
      <button class="primary">"Save"</button>
    </footer>
  </form>
  if @is_adding_question {
    <NewQuestionDialog on.close={@is_adding_question = false}/>
  }
}

// `saved` has the conditions that are stored now, and is none for a new service.
view ServiceFields(
  edit details: Draft<Details>,
  saved: Conditions? = none,
  questions: [Question],
  on.new_question,
) {
  <div class="card stack">
    <h2>"What and where"</h2>
    <div class="pair">
      <Field label="Name" value={edit @details.name} required autocomplete="off"/>
      <label>
        "Kind of help"
        <select value={edit @details.kind}>
          for kind in Kind.all { <option value={kind.name}>{kind.label}</option> }
        </select>
      </label>
      <Field label="Address" value={edit @details.address} autocomplete="off"/>
      <Field label="Phone" type="tel" value={edit @details.phone} autocomplete="off"/>
    </div>
    <label>
      "Good to know"
      <textarea
        placeholder="Which door, what to bring, which bus"
        value={edit @details.notes}
      ></textarea>
    </label>
  </div>
  <div class="card stack">
    <h2>"When it's open"</h2>
    <ScheduleFields schedule={edit @details.schedule}/>
  </div>
  <div class="card stack">
    <h2>"Conditions for entry"</h2>
    <ConditionsField conditions={edit @details.conditions} saved={saved} questions={questions}/>
    <div>
      <button type="button" on.click={on.new_question()}>
        <Icon name={icons.plus}/>
        "Add a question that's missing"
      </button>
    </div>
  </div>
}

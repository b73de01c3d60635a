// The screens where a coordinator adds a service or edits one. Stet needs a form, its draft and its
// Autosave to be in one view, so each screen has those, and they share the rest. A single form
// would need another type of draft, which couldn't restore a new service that a device has kept.
import drafts
import editing { Draft }
import icons { Icon }
import router
import ../../share/question { Question }
import ../../share/service { Conditions, Details, Kind }
import ../../src/questions
import ../../src/services
import ./conditions_field { ConditionsField }
import ./layout { CoordinatorsOnly, Field }
import ./question_forms { NewQuestionDialog }
import ./schedule_fields { ScheduleFields }

view NewServiceScreen() at "/services/new" in CoordinatorsOnly {
  live listed = await Server.questions.list()
  var draft = Draft<Details>.blank().preset((edit new) => {
    new.kind.set(:bed)
    new.schedule.openings.add().id.set(0)
  })

  <title>"New service"</title>
  <Editor heading="New service">
    view service_form(new_question) {
      <form
        class="editor"
        edits={edit @draft}
        key={1}
        on.submit={
          id = await Server.services.add(form)
          router.replace("/services/{id}")
        }
      >
        <ServiceFields details={edit @draft} questions={@listed} new_question={new_question}/>
        <drafts.Autosave name="service"/>
        <Footer
          save_label="Add service"
          on.click={
            form.reset()
            router.push("/services")
          }
        />
      </form>
    }
  </Editor>
}

view EditServiceScreen(id: Text) at "/services/{id}/edit" in CoordinatorsOnly {
  live service = await Server.services.one(id)
  live listed = await Server.questions.list()
  var draft = Draft.of(@service.details)

  <title>"Edit {@service.details.name}"</title>
  <Editor heading="Edit {@service.details.name}">
    view service_form(new_question) {
      <form
        class="editor"
        edits={edit @draft}
        key={id}
        on.submit={
          await Server.services.update(id, form)
          router.return_to("/services/{id}")
        }
      >
        <ServiceFields
          details={edit @draft}
          saved={@service.details.conditions}
          questions={@listed}
          new_question={new_question}
        />
        <drafts.Autosave name="service"/>
        <Footer
          save_label="Save"
          on.click={
            form.reset()
            router.return_to("/services/{id}")
          }
        />
      </form>
    }
  </Editor>
}

// The dialog for a new question has a form of its own, so it's drawn beside the service's.
view Editor(heading: Str, service_form: view(question_dialog)) {
  live new_question = question_dialog()

  <h1>{heading}</h1>
  service_form(@new_question)
  if @new_question.is_open { <NewQuestionDialog on.close={@new_question.close()}/> }
}

helper question_dialog() {
  pub var is_open = false

  pub fn open() { @is_open = true }
  pub fn close() { @is_open = false }
}

// `on.click` is for Cancel.
view Footer(save_label: Str, ...button) {
  <footer>
    <button type="button" ...>"Cancel"</button>
    <button class="primary">{save_label}</button>
  </footer>
}

// `saved` has the conditions that are stored now, and is none for a new service.
view ServiceFields(
  edit details: Draft<Details>,
  saved: Conditions? = none,
  questions: [Question],
  new_question: question_dialog,
) {
  <div class="card stack">
    <h2>"What and where"</h2>
    <div class="pair">
      <Field label="Name" value={edit @details.name} required autocomplete="off"/>
      <label>
        "Kind of help"
        <select value={edit @details.kind}>
          for kind in Kind.all { <option value={kind.name}>{kind.label}</option> }
        </select>
      </label>
      <Field label="Address" value={edit @details.address} autocomplete="off"/>
      <Field label="Phone" type="tel" value={edit @details.phone} autocomplete="off"/>
    </div>
    <label>
      "Good to know"
      <textarea
        placeholder="Which door, what to bring, which bus"
        value={edit @details.notes}
      ></textarea>
    </label>
  </div>
  <div class="card stack">
    <h2>"When it's open"</h2>
    <ScheduleFields schedule={edit @details.schedule}/>
  </div>
  <div class="card stack">
    <h2>"Conditions for entry"</h2>
    <ConditionsField conditions={edit @details.conditions} saved={saved} questions={questions}/>
    <div>
      <button type="button" on.click={new_question.open()}>
        <Icon name={icons.plus}/>
        "Add a question that's missing"
      </button>
    </div>
  </div>
}

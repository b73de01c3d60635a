// The part of a service's form that says which guests it takes.
import editing { Draft }
import text_search
import unicode
import widgets/combobox { MultiSelect, Option }
import ../../share/question { Question }
import ../../share/service { Condition, Conditions }
import ./words

// `saved` is none for a new service.
pub view ConditionsField(
  edit conditions: Draft<Conditions>,
  saved: Conditions?,
  questions: [Question],
) {
  var search = ""
  live has_unpicked_words = not unicode.trim(@search).is_empty()
  live chosen = @conditions.value() else []

  // Once one answer to a question is chosen, the other isn't offered.
  live offered = questions
    .filter(question => not @chosen.any(it => it.question_id == question.id))
    .flat_map(question => [true, false].map(needs_yes => Condition {
      question_id: question.id,
      needs_yes,
    }))

  live options = @offered
    .map(condition => option_for(condition, questions))
    .filter(option => text_search.contains(option.label, @search))

  fn choose(picked: [Option]) {
    if Conditions.of(picked.map(condition_for)) is some(new) { @conditions.set(new) }
  }

  <label for="conditions">"Only for guests who…"</label>
  <MultiSelect
    id="conditions"
    form-part={edit @conditions}
    form-problem={if @has_unpicked_words { "Pick this from the list, or clear it." }}
    chosen={@chosen.map(condition => option_for(condition, questions))}
    options={@options}
    on.search={@search = value}
    on.change={choose(value)}
  />

  // If another coordinator has changed them too, the form asks whose to keep without showing
  // theirs.
  if saved is some(stored) and stored != @chosen {
    <small>"As it's saved now: {words.who_may_come(stored, questions)}"</small>
  }
  <small class="muted">
    "A guest has to meet them all. Each one is a question that they may be asked, so list only what the service really checks."
  </small>
}

fn option_for(condition: Condition, questions: [Question]) -> Option {
  answer = if condition.needs_yes { "yes" } else { "no" }
  Option { value: "{answer} {condition.question_id}", label: words.phrase(condition, questions) }
}

fn condition_for(option: Option) -> Condition {
  (answer, some(question_id)) = option.value.cut(' ') else panic("option_for wrote the value")
  Condition { question_id, needs_yes: answer == "yes" }
}

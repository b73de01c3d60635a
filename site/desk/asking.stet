// The question to put to the guest, and what they've said so far.
import icons { Icon }
import locale
import ../../share/question { Question }
import ./matching { Reply }
import ./visit { current_visit }

table label(reply: Reply) -> Str {
  :yes     => "Yes"
  :no      => "No"
  :skipped => "Skipped"
}

pub view Asking(visit: current_visit) {
  live suitable = visit.advice.suitable.size
  live possible = visit.advice.possible.size

  <div class="asking dark">
    if visit.advice.question is some(question) {
      if visit.has_question_changed {
        <ChangeNotice visit={visit}/>
      } else {
        <QuestionCard
          key={question.id}
          visit={visit}
          question={question}
          remaining={@suitable + @possible}
        />
      }
      if @suitable > 0 {
        <p class="enough">"{places(@suitable, "suits", "suit")} already, so you can stop here."</p>
      }
    } else {
      <h2 tabindex="-1" autofocus>"Nothing more to ask"</h2>
      <p class="why">{conclusion(@suitable, @possible, visit.advice.ruled_out.size)}</p>
    }
  </div>
}

// This stands in for Yes and No, so that a reply to the old question can't go to the new one.
view ChangeNotice(visit: current_visit) {
  <p class="eyebrow">"Before you go on"</p>
  <h2 tabindex="-1" autofocus>"The question has changed"</h2>
  <div class="replies">
    <button on.click={visit.take_up_question()}>"Show the new question"</button>
  </div>
  <p class="why">"What's open has changed, or a coordinator has edited the directory."</p>
}

// The heading takes the focus, so that it's read out, and a held key can't answer the next one too.
view QuestionCard(visit: current_visit, question: Question, remaining: Int) {
  live affected = visit.advice.possible
    .filter(candidate => candidate.depends_on(question, visit.replies))
    .map(candidate => Text(candidate.service.details.name))

  if question.wording.is_sensitive {
    <p class="eyebrow">"Ask quietly, and say that they may skip it"</p>
  } else {
    <p class="eyebrow">"Ask the guest"</p>
  }
  <h2 tabindex="-1" autofocus>{question.wording.prompt}</h2>
  <div class="replies">
    <button on.click={visit.answer(question, :yes)}>"Yes"</button>
    <button on.click={visit.answer(question, :no)}>"No"</button>
    <button class="skip" on.click={visit.answer(question, :skipped)}>"Skip"</button>
  </div>
  <p class="why">
    "It matters to {@affected.size} of the {remaining} left: {some_of(@affected)}. Skipping rules nothing out."
  </p>
}

fn some_of(names: [Text]) -> Text {
  if names.size <= 5 { return locale.list(names) }
  locale.list(names[..4] + ["{names.size - 4} others"])
}

fn places(count: Int, singular: Str, plural: Str) -> Text {
  if count == 1 { "1 place {singular}" } else { "{count} places {plural}" }
}

fn conclusion(suitable: Int, possible: Int, ruled_out: Int) -> Text {
  if suitable + possible + ruled_out == 0 {
    return "The directory has no services of this kind yet."
  }

  if suitable > 0 {
    return "{places(suitable, "suits", "suit")}. Open one for the address and a slip to print."
  }

  if possible == 0 {
    return "Nothing in the directory fits. Try another day, or ask a coordinator."
  }

  "{places(possible, "is", "are")} still possible. The guest can read the conditions, and decide for themselves."
}

pub view Answers(visit: current_visit) {
  <div class="answers">
    if not visit.answers.is_empty() {
      <ul class="list" aria-label="Answers so far">
        for answer in visit.answers key answer.question.id {
          <li>
            <div>{answer.question.wording.prompt}</div>
            <strong>{label(answer.reply)}</strong>
            <button
              class="ghost icon small"
              data-tip="Take back"
              aria-label="Take back {answer.question.wording.prompt}"
              on.click={visit.take_back(answer.question)}
            >
              <Icon name={icons.undo_2}/>
            </button>
          </li>
        }
      </ul>
    }
    <p class="assurance">
      <Icon name={icons.lock}/>
      "Answers stay on this screen, and are never saved or sent."
    </p>
  </div>
}

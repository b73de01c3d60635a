// The question to put to the guest, and what they've said so far.
import icons { Icon }
import locale
import ../../share/question { Question }
import ./guest { Answer }
import ./matching { Candidate, Replies, Reply }

table label(reply: Reply) -> Str {
  :yes     => "Yes"
  :no      => "No"
  :skipped => "Skipped"
}

pub view Asking(
  candidates: [Candidate],
  questions: [Question],
  replies: Replies,
  on.answer: Answer,
) {
  live suitable = matching.with_verdict(candidates, :suitable, replies).size
  live possible = matching.with_verdict(candidates, :possible, replies).size

  <div class="asking dark">
    if matching.next_question(questions, candidates, replies) is some(question) {
      affected = candidates.filter(candidate => candidate.depends_on(question, replies))
      <QuestionCard
        key={question.id}
        question={question}
        affected={affected.map(candidate => Text(candidate.service.details.name))}
        remaining={@suitable + @possible}
        on.reply={on.answer(Answer { question, reply: value })}
      />
      if @suitable > 0 {
        <p class="enough">"{places(@suitable, "suits", "suit")} already, so you can stop here."</p>
      }
    } else {
      <h2 tabindex="-1" autofocus>"Nothing more to ask"</h2>
      <p class="why">{conclusion(@suitable, @possible, candidates.size)}</p>
    }
  </div>
}

// The heading takes the focus, so that it's read out, and a held key can't answer the next one too.
view QuestionCard(question: Question, affected: [Text], remaining: Int, on.reply: Reply) {
  if question.wording.is_sensitive {
    <p class="eyebrow">"Ask quietly, and say that they may skip it"</p>
  } else {
    <p class="eyebrow">"Ask the guest"</p>
  }
  <h2 tabindex="-1" autofocus>{question.wording.prompt}</h2>
  <div class="replies">
    <button on.click={on.reply(:yes)}>"Yes"</button>
    <button on.click={on.reply(:no)}>"No"</button>
    <button class="skip" on.click={on.reply(:skipped)}>"Skip"</button>
  </div>
  <p class="why">
    "It matters to {affected.size} of the {remaining} left: {locale.list(affected)}. Skipping rules nothing out."
  </p>
}

fn places(count: Int, singular: Str, plural: Str) -> Text {
  if count == 1 { "1 place {singular}" } else { "{count} places {plural}" }
}

fn conclusion(suitable: Int, possible: Int, listed: Int) -> Text {
  if listed == 0 { return "The directory has no services of this kind yet." }
  if suitable > 0 {
    return "{places(suitable, "suits", "suit")}. Open one for the address and a slip to print."
  }

  if possible == 0 {
    return "Nothing in the directory fits. Try another day, or ask a coordinator."
  }

  "{places(possible, "is", "are")} still possible. The guest can read the conditions, and decide for themselves."
}

// `on.take_back` is given the question's id.
pub view Answers(answers: [Answer], on.take_back: Text) {
  <div class="answers">
    if not answers.is_empty() {
      <ul class="list" aria-label="Answers so far">
        for answer in answers key answer.question.id {
          <li>
            <div>{answer.question.wording.prompt}</div>
            <strong>{label(answer.reply)}</strong>
            <button
              class="ghost icon small"
              title="Take back"
              aria-label="Take back {answer.question.wording.prompt}"
              on.click={on.take_back(answer.question.id)}
            >
              <Icon name={icons.undo_2}/>
            </button>
          </li>
        }
      </ul>
    }
    <p class="assurance">
      <Icon name={icons.lock}/>
      "Answers stay on this screen, and are never saved or sent."
    </p>
  </div>
}

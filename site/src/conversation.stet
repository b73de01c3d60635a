// A volunteer's conversation with one guest.
import icons { Icon }
import locale
import ../../share/service { Directory }
import ./asking { Answers, Asking }
import ./choosers { DayButtons, KindButtons, KindTiles }
import ./clock
import ./guest { Guest }
import ./matching
import ./results { Results }

// `on.open` is given the id of a service to show in full.
pub view Conversation(directory: Directory, on.open: Text) {
  var guest = Guest {}
  live when = @guest.when(clock.today, clock.time_of_day)
  live questions = directory.questions
  live replies = @guest.replies(@questions)

  if @guest.kind is some(kind) {
    candidates = matching.candidates_for(directory.services, kind, @when)
    <header>
      <h1>"{kind.label} for {locale.date(@when.day(), :weekday)}"</h1>
      <button class="primary" on.click={@guest = Guest {}}>
        <Icon name={icons.eraser}/>"Finish and forget"
      </button>
    </header>
    <div class="toolbar">
      <KindButtons chosen={kind} on.choose={@guest.kind = value}/>
      <DayButtons chosen={@when.day()} on.choose={@guest.day = value}/>
    </div>
    <div class="desk">
      <div class="stack">
        <Asking
          candidates={candidates}
          questions={@questions}
          replies={@replies}
          on.answer={@guest.answer(value.question, value.reply)}
        />
        <Answers
          answers={@guest.current_answers(@questions)}
          on.take_back={@guest.take_back(value)}
        />
      </div>
      <Results
        candidates={candidates}
        questions={@questions}
        replies={@replies}
        on.open={on.open(value)}
      />
    </div>
  } else {
    <div class="welcome dark">
      <p class="eyebrow">"{locale.date(clock.today, :full)} · {locale.time(clock.time_of_day)}"</p>
      <h1 tabindex="-1" autofocus>"What does the guest need?"</h1>
      <KindTiles services={directory.services} when={@when} on.choose={@guest.kind = value}/>
    </div>
    <ul class="ground-rules">
      <li>
        <Icon name={icons.list_filter}/>
        <div>
          <strong>"Few questions"</strong>
          "You'll only be offered one that a remaining service depends on."
        </div>
      </li>
      <li>
        <Icon name={icons.skip_forward}/>
        <div>
          <strong>"Any can be skipped"</strong>
          "A question that isn't answered never rules a service out."
        </div>
      </li>
      <li>
        <Icon name={icons.lock}/>
        <div>
          <strong>"Nothing is kept"</strong>
          "Answers stay on this screen, and go when you finish or leave it."
        </div>
      </li>
    </ul>
  }
}

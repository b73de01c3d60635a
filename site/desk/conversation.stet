// A volunteer's conversation with one guest.
import icons { Icon }
import locale
import ../../share/service { Directory, Kind, Service }
import ./asking { Answers, Asking }
import ./choosers { DayButtons, KindButtons, KindTiles }
import ../src/clock
import ../src/quiet { quiet_minutes }
import ./results { Results }
import ./visit { current_visit }

// `quiet_spells` goes up each time that the screen has been left alone for too long.
pub view Conversation(directory: Directory, quiet_spells: Int) uses Intl, Window.wait_for {
  // The answers live in this view. Neither it nor anything that it draws can reach a server, store
  // anything on the device, write to the log or change the address.
  claim never uses network
  claim never uses Storage
  claim never uses Log
  claim never uses Nav

  live visit = current_visit(directory, quiet_spells)

  if @visit.kind is some(kind) {
    <Desk visit={@visit} kind={kind}/>
  } else {
    <Welcome visit={@visit} services={directory.services}/>
  }
}

view Welcome(visit: current_visit, services: [Service]) {
  if visit.was_left_idle {
    <p class="alert" role="status">
      "The guest's answers were forgotten after {quiet_minutes} quiet minutes."
    </p>
  }
  <div class="welcome dark">
    <p class="eyebrow">"{locale.date(clock.today, :full)} · {locale.time(clock.now.clock)}"</p>
    <h1 tabindex="-1" autofocus>"What does the guest need?"</h1>
    <KindTiles visit={visit} services={services}/>
  </div>
  <ul class="ground-rules">
    <li>
      <Icon name={icons.list_filter}/>
      <div>
        <strong>"Few questions"</strong>
        "You'll only be offered one that a remaining service depends on."
      </div>
    </li>
    <li>
      <Icon name={icons.skip_forward}/>
      <div>
        <strong>"Any can be skipped"</strong>
        "A question that isn't answered never rules a service out."
      </div>
    </li>
    <li>
      <Icon name={icons.lock}/>
      <div>
        <strong>"Nothing is kept"</strong>
        "Answers stay on this screen, and go when you finish or leave it."
      </div>
    </li>
  </ul>
}

view Desk(visit: current_visit, kind: Kind) {
  <header>
    <h1>
      "{kind.label} for {locale.date(visit.when.named_day(), :weekday)}"
      if visit.when.is_tonight() { " night" }
    </h1>
    <button class="primary" on.click={visit.forget()}>
      <Icon name={icons.eraser}/>
      "Finish and forget"
    </button>
  </header>
  <div class="toolbar">
    <KindButtons visit={visit}/>
    <DayButtons visit={visit}/>
  </div>
  <div class="desk unprinted">
    <Asking visit={visit}/>
    <Results visit={visit}/>
    <Answers visit={visit}/>
  </div>
}

// Choosing the kind of help and the day. These are buttons, since a browser may store a field.
import ../../share/schedule { When, weekday_of }
import ../../share/service { Kind, Service }
import ../src/clock
import ./matching
import ../src/service_facts { KindIcon }
import ./visit { current_visit }

pub view KindTiles(visit: current_visit, services: [Service]) {
  <div class="tiles">
    for kind in Kind.all {
      candidates = matching.candidates_for(services, kind, visit.marks, visit.when)
      open = candidates.count(candidate => candidate.availability.is_open())
      <button class="plain tile" aria-label={kind.label} on.click={visit.choose_kind(kind)}>
        <KindIcon kind={kind}/>
        <strong>{kind.label}</strong>
        <small>
          if candidates.is_empty() {
            "None listed"
          } else if visit.when.is_tonight() {
            "{open} of {candidates.size} open tonight"
          } else {
            "{open} of {candidates.size} open today"
          }
        </small>
      </button>
    }
  </div>
}

pub view KindButtons(visit: current_visit) {
  <div class="segmented kinds" role="group" aria-label="Kind of help">
    for kind in Kind.all {
      <button aria-pressed={visit.kind == kind} on.click={visit.choose_kind(kind)}>
        <KindIcon kind={kind}/>
        {kind.label}
      </button>
    }
  </div>
}

pub view DayButtons(visit: current_visit) {
  live today = When.today(clock.now)

  <div class="segmented" role="group" aria-label="Day">
    for ahead in 0..7 {
      day = @today.named_day().plus_days(ahead) else continue
      <button aria-pressed={visit.when.named_day() == day} on.click={visit.choose_day(day)}>
        if ahead > 0 {
          "{weekday_of(day).short}"
        } else if @today.is_tonight() {
          "Tonight"
        } else {
          "Today"
        }
      </button>
    }
  </div>
}

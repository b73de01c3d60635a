// Choosing the kind of help and the day. These are buttons, since a browser may store a field.
import time { Date }
import ../../share/schedule { When, weekday_of }
import ../../share/service { Kind, Service }
import ./clock
import ./matching
import ./service_facts { KindIcon }

pub view KindTiles(services: [Service], when: When, on.choose: Kind) {
  <div class="tiles">
    for kind in Kind.all {
      candidates = matching.candidates_for(services, kind, when)
      open = candidates.count(candidate => candidate.availability.is_open())
      <button class="plain tile" aria-label={kind.label} on.click={on.choose(kind)}>
        <KindIcon kind={kind}/>
        <strong>{kind.label}</strong>
        <small>
          if candidates.is_empty() { "None listed" } else { "{open} of {candidates.size} open" }
        </small>
      </button>
    }
  </div>
}

pub view KindButtons(chosen: Kind, on.choose: Kind) {
  <div class="segmented" role="group" aria-label="Kind of help">
    for kind in Kind.all {
      <button aria-pressed={kind == chosen} on.click={on.choose(kind)}>
        <KindIcon kind={kind}/>
        {kind.label}
      </button>
    }
  </div>
}

pub view DayButtons(chosen: Date, on.choose: Date) {
  <div class="segmented" role="group" aria-label="Day">
    for ahead in 0..7 {
      day = clock.today.plus_days(ahead) else continue
      <button aria-pressed={day == chosen} on.click={on.choose(day)}>
        if ahead == 0 { "Today" } else { "{weekday_of(day).short}" }
      </button>
    }
  </div>
}

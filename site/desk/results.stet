// The three groups of services, each with its reason.
import icons { Icon }
import time { Date }
import ./matching { Candidate, Verdict }
import ./order { soonest_first }
import ./reasons { heading }
import ../src/service_facts { SampleBadge, Warnings }
import ./slip
import ./visit { current_visit }

pub view Results(visit: current_visit) {
  <div class="results">
    for verdict in Verdict.all {
      group = visit.advice.group(verdict)
      if group.is_empty() { continue }
      <div class="group {verdict.name}" role="group" aria-label={heading(verdict)}>
        <h2><VerdictIcon verdict={verdict}/>"{heading(verdict)} ({group.size})"</h2>
        <ul>
          for candidate in soonest_first(group, visit.when, visit.replies)
              key candidate.service.id {
            <Result
              candidate={candidate}
              reason={reasons.in_words(candidate, visit.when, visit.questions, visit.replies)}
              day={visit.day}
              shows_timing={verdict != :ruled_out}
            />
          }
        </ul>
      </div>
    }
  </div>
}

view VerdictIcon(verdict: Verdict) {
  match verdict {
    :suitable => <Icon name={icons.circle_check}/>
    :possible => <Icon name={icons.circle_dashed}/>
    :ruled_out => <Icon name={icons.circle_slash}/>
  }
}

view Result(candidate: Candidate, reason: Str, day: Date?, shows_timing: Bool) {
  live details = candidate.service.details

  <li class="result">
    <div class="row">
      <h3>
        <button class="plain" on.click={slip.open(candidate.service.id, day)}>
          {@details.name}
        </button>
      </h3>
      if candidate.service.is_sample { <SampleBadge/> }
      if shows_timing {
        <span class="timing end">{reasons.timing(candidate.availability)}</span>
      }
      <Icon name={icons.chevron_right}/>
    </div>
    <p class="reason">
      if reasons.marked_full(candidate.service) is some(mark) { <strong>{mark}</strong> " " }
      {reason}
    </p>
    if shows_timing and not @details.address.is_blank() {
      <small class="muted">{@details.address}</small>
    }
    <Warnings problems={candidate.service.warnings}/>
  </li>
}

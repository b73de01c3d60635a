// The three groups of services, each with its reason.
import icons { Icon }
import ../../share/schedule { local_time }
import ../src/clock
import ./matching { Candidate, Verdict }
import ./order { soonest_first }
import ./reasons
import ../src/service_facts { SampleBadge, Warnings }
import ./slip
import ./visit { current_visit }

table heading(verdict: Verdict) -> Str {
  :suitable  => "Suitable"
  :possible  => "Possible"
  :ruled_out => "Ruled out"
}

pub view Results(visit: current_visit) {
  <div class="results">
    for verdict in Verdict.all {
      group = visit.advice.group(verdict)
      if group.is_empty() { continue }
      <div class="group {verdict.name}" role="group" aria-label={heading(verdict)}>
        <h2><VerdictIcon verdict={verdict}/>"{heading(verdict)} ({group.size})"</h2>
        <ul>
          for candidate in soonest_first(group, visit.when, visit.replies)
              key candidate.service.id {
            <Result
              candidate={candidate}
              reason={reasons.in_words(
                candidate.reason(visit.replies),
                candidate.next_chance(visit.when, visit.replies),
                visit.questions,
                visit.replies,
              )}
              shows_timing={verdict != :ruled_out}
            />
          }
        </ul>
      </div>
    }
  </div>
}

view VerdictIcon(verdict: Verdict) {
  match verdict {
    :suitable => <Icon name={icons.circle_check}/>
    :possible => <Icon name={icons.circle_dashed}/>
    :ruled_out => <Icon name={icons.circle_slash}/>
  }
}

view Result(candidate: Candidate, reason: Str, shows_timing: Bool) {
  live details = candidate.service.details

  <li class="result">
    <div class="row">
      <h3>
        <button class="plain" on.click={slip.open(candidate.service.id)}>{@details.name}</button>
      </h3>
      if candidate.service.is_sample { <SampleBadge/> }
      if shows_timing {
        <span class="timing end">{reasons.timing(candidate.availability)}</span>
      }
      <Icon name={icons.chevron_right}/>
    </div>
    <p class="reason">
      if candidate.service.mark is some(mark)
          and @details.schedule.is_full(local_time(mark.at), clock.today, clock.time_of_day) {
        <strong>{reasons.marked_full(mark)}</strong> " "
      }
      {reason}
    </p>
    if shows_timing and not @details.address.is_blank() {
      <small class="muted">{@details.address}</small>
    }
    <Warnings problems={candidate.service.warnings}/>
  </li>
}

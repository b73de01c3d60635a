// The three groups of services, each with its reason.
import icons { Icon }
import ./matching { Candidate, Verdict }
import ./order { soonest_first }
import ./reasons { heading, summarize }
import ../src/service_facts { SampleBadge, Warnings }
import ./slip
import ./visit { current_visit }

pub view Results(visit: current_visit) {
  <div class="results">
    for verdict in Verdict.all {
      group = visit.advice.group(verdict)
      if group.is_empty() { continue }
      <div class="group {verdict.name}" role="group" aria-label={heading(verdict)}>
        <h2><VerdictIcon verdict={verdict}/>"{heading(verdict)} ({group.size})"</h2>
        <ul>
          for candidate in soonest_first(group, visit.when, visit.replies)
              key candidate.service.id {
            <Result visit={visit} candidate={candidate}/>
          }
        </ul>
      </div>
    }
  </div>
}

view VerdictIcon(verdict: Verdict) {
  match verdict {
    :suitable => <Icon name={icons.circle_check}/>
    :possible => <Icon name={icons.circle_dashed}/>
    :ruled_out => <Icon name={icons.circle_slash}/>
  }
}

view Result(visit: current_visit, candidate: Candidate) {
  live details = candidate.service.details
  live summary = summarize(candidate, visit.when, visit.questions, visit.replies)

  <li class="result">
    <div class="row">
      <h3>
        <button class="plain" on.click={slip.open(candidate.service.id, visit.day)}>
          {@details.name}
        </button>
      </h3>
      if candidate.service.is_sample { <SampleBadge/> }
      if @summary.timing is some(timing) { <span class="timing end">{timing}</span> }
      <Icon name={icons.chevron_right}/>
    </div>
    <p class="reason">
      if @summary.mark is some(mark) { <strong>{mark}</strong> " " }
      {@summary.reason}
    </p>
    if @summary.verdict != :ruled_out and not @details.address.is_blank() {
      <small class="muted">{@details.address}</small>
    }
    <Warnings problems={candidate.service.warnings}/>
  </li>
}

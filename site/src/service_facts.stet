// What the directory and the finder both show of a service.
import icons { Icon }
import ../../share/flag { Problem }
import ../../share/question { Question }
import ../../share/schedule { Schedule }
import ../../share/service { Details, Kind }
import ./clock
import ./words

pub view KindIcon(kind: Kind) {
  match kind {
    :bed => <Icon name={icons.bed}/>
    :meal => <Icon name={icons.soup}/>
    :clinic => <Icon name={icons.stethoscope}/>
    :washing => <Icon name={icons.shower_head}/>
    :advice => <Icon name={icons.signpost}/>
  }
}

pub view Facts(details: Details, questions: [Question]) {
  <dl class="facts">
    if not details.address.is_blank() {
      <dt>"Where"</dt>
      <dd>{details.address}</dd>
    }
    if not details.phone.is_blank() {
      <dt>"Phone"</dt>
      <dd>{details.phone}</dd>
    }
    <dt>"Open"</dt>
    <dd><OpeningTimes schedule={details.schedule}/></dd>

    // A slip that listed the conditions would tell whoever found it about the guest.
    <dt class="unprinted">"For"</dt>
    <dd class="unprinted">{words.who_may_come(details.conditions, questions)}</dd>
    if not details.notes.is_blank() {
      <dt>"Good to know"</dt>
      <dd class="typed">{details.notes}</dd>
    }
  </dl>
}

pub view SampleBadge() { " " <span class="badge">"Sample"</span> }

pub view Warnings(problems: [Problem]) {
  if not problems.is_empty() {
    <p class="flagged">
      <Icon name={icons.flag}/>
      "Flagged, so check first: {problems.map(problem => problem.label.lower_ascii()).join("; ")}."
    </p>
  }
}

pub view OpeningTimes(schedule: Schedule) {
  if schedule.closure(clock.now) is some(closure) {
    <div class="warning">{words.closure(closure)}</div>
  }
  for i, opening in schedule.openings key i { <div>{words.opening(opening)}</div> }
}

// The part of a service's form that says when it's open.
import editing { Draft }
import icons { Icon }
import ../../share/schedule { Opening, Schedule, Weekday }
import ./layout { Field }

pub view ScheduleFields(edit schedule: Draft<Schedule>) {
  for i, opening in @schedule.openings {
    <div class="opening" role="group" aria-label="Opening time {i + 1}">
      <OpeningFields opening={edit @schedule.openings[i]}/>
      if @schedule.openings.size > 1 {
        <button
          type="button"
          class="ghost icon"
          aria-label="Remove opening time {i + 1}"
          on.click={_ = @schedule.openings.remove(i)}
        >
          <Icon name={icons.x}/>
        </button>
      }
    </div>
  }
  <small class="muted">
    "Leave both times blank if you don't know the hours. An opening time alone ends at midnight. For a place that's open overnight, tick the day that it opens, and give both times. Give a last entry only if it stops letting guests in before it closes."
  </small>
  <div>
    <button type="button" on.click={@schedule.openings.add().id.set(Random.below(1 << 50))}>
      <Icon name={icons.plus}/>
      "Add other hours"
    </button>
  </div>
  <div class="pair">
    <Field
      label="Closed for now? Give the last closed day"
      type="date"
      value={edit @schedule.closed_through}
    />
  </div>
}

view OpeningFields(edit opening: Draft<Opening>) {
  <fieldset class="days" aria-label="Days" form-part={edit @opening.days}>
    for day in Weekday.all {
      <label>
        <input type="checkbox" value={day.name} checked={edit @opening.days}/>
        {day.short}
      </label>
    }
  </fieldset>
  <Field label="Opens" type="time" value={edit @opening.opens}/>
  <Field label="Closes" type="time" value={edit @opening.closes}/>
  <Field label="Last entry" type="time" value={edit @opening.last_entry}/>
}

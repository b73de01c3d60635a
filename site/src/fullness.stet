// Whether a service is marked full, and the buttons that change that.
import calls
import icons { Icon }
import locale
import ../../share/schedule { Mark }
import ../../share/service { Service }
import ../../src/marks
import ./clock

pub view Fullness(service: Service) {
  if service.details.schedule.lasting_mark(service.mark, clock.now) is some(mark) {
    <MarkNotice service_id={service.id} mark={mark}/>
  } else {
    <div class="unprinted">
      <button on.click={await Server.marks.mark_full(service.id)}>
        <Icon name={icons.door_closed}/>"Mark full"
      </button>
    </div>
  }
}

view MarkNotice(service_id: Str, mark: Mark) {
  live decision = calls.deciding_on(mark)

  <div class="notice fullness">
    <p role="status">
      "Marked full" <span class="unprinted">" by {mark.made_by}"</span>
      " at {locale.moment_time(mark.at)}."
    </p>
    <button class="unprinted" on.click={await Server.marks.clear(service_id, @decision.seen)}>
      <Icon name={icons.door_open}/>"Has room again"
    </button>
  </div>
}

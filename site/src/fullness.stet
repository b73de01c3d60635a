// Whether a service is marked full, and the buttons that change that.
import calls
import icons { Icon }
import locale
import ../../share/schedule { local_time }
import ../../share/service { Mark, Service }
import ../../src/marks
import ./clock

pub view Fullness(service: Service) {
  live hours = service.details.schedule

  if service.mark is some(mark) and @hours.is_full(local_time(mark.at), clock.now) {
    <MarkNotice service_id={service.id} mark={mark}/>
  } else {
    <div class="unprinted">
      <button on.click={await Server.marks.mark_full(service.id)}>
        <Icon name={icons.door_closed}/>"Mark full"
      </button>
    </div>
  }
}

view MarkNotice(service_id: Str, mark: Mark) {
  live decision = calls.deciding_on(mark)

  <div class="notice fullness">
    <p role="status">
      "Marked full" <span class="unprinted">" by {mark.made_by}"</span>
      " at {locale.moment_time(mark.at)}."
    </p>
    <button class="unprinted" on.click={await Server.marks.clear(service_id, @decision.seen)}>
      <Icon name={icons.door_open}/>"Has room again"
    </button>
  </div>
}

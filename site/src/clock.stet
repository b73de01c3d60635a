// The time at the shelter, which is taken from the device, since that's where the guest is sitting.
import locale
import time { Date, TimeOfDay }

pub var now = Clock.now()

live local: Moment = @now + (locale.utc_offset(@now) else 0s)
pub live today: Date = time.date(@local)
pub live time_of_day: TimeOfDay = time.time_of_day(@local)

task keep_time {
  loop {
    await sleep(5s)
    @now = Clock.now()
  }
}

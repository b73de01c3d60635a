// The time at the shelter, which is taken from the device, since that's where the guest is sitting.
import locale
import time { Date, TimeOfDay }

pub var now = Clock.now()

live local: Moment = @now + (locale.utc_offset(@now) else 0s)
pub live today: Date = time.date(@local)
pub live time_of_day: TimeOfDay = time.time_of_day(@local)

// A tick falls on each new minute. Those in between catch up soon after the device has slept.
const tick = 5s

task keep_time {
  loop {
    await sleep(tick - Duration.from_ms(Clock.now().ms().floor_mod(tick.ms())))
    @now = Clock.now()
  }
}

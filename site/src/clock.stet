// The time at the shelter, which is taken from the device, since that's where the guest is sitting.
import time { Date, TimeOfDay }
import ../../share/schedule { local_time }

pub var now = Clock.now()

live local = local_time(@now)
pub live today: Date = @local.day
pub live time_of_day: TimeOfDay = @local.clock

// A tick falls on each new minute. Those in between catch up soon after the device has slept.
const tick = 5s

task keep_time {
  loop {
    await sleep(tick - Duration.from_ms(Clock.now().ms().floor_mod(tick.ms())))
    @now = Clock.now()
  }
}

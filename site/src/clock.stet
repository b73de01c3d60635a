// The time at the shelter, which is taken from the device, since that's where the guest is sitting.
import time { Date }
import ../../share/schedule { LocalTime, local_time }

var last_tick = Clock.now()

pub live now: LocalTime = local_time(@last_tick)
pub live today: Date = @now.day

// A tick falls on each new minute. Those in between catch up soon after the device has slept.
const tick = 5s

task keep_time {
  loop {
    await sleep(tick - Duration.from_ms(Clock.now().ms().floor_mod(tick.ms())))
    @last_tick = Clock.now()
  }
}

// Time at the shelter, and where one day ends and the next begins.
part of schedule

// What the shelter's calendar and clock show at some moment.
pub data LocalTime { day: Date, clock: TimeOfDay }

// It's in the device's time zone, as that was then, since the clocks may have changed in the night.
pub fn local_time(at: Moment) -> LocalTime {
  local = at + (locale.utc_offset(at) else 0s)
  LocalTime { day: time.date(local), clock: time.time_of_day(local) }
}

fn LocalTime.ms_from(self, day: Date) -> Int {
  start_of(@day) - start_of(day) + @clock.ms_since_midnight()
}

const ms_per_day = 24h.ms()

// To compare times on different days, they're counted in milliseconds from the start of 1970.
fn start_of(day: Date) -> Int { Int(day.day_number()) * ms_per_day }

// Today runs on for this long after midnight.
const night_ends = 4h.ms()

const daybreak = TimeOfDay.from_ms_since_midnight(night_ends)

pub fn LocalTime.is_small_hours(self) -> Bool { @clock.ms_since_midnight() < night_ends }

// A guest needs help in what's left of today, or else on a later day. The dates are the calendar's.
// In the small hours the first later day has already begun, so `from` is now, and otherwise it's
// that day's midnight.
pub type When = today(now: LocalTime) | later(from: LocalTime)

// The first time that could help.
pub fn When.start(self) -> LocalTime {
  match self {
    :today(start) | :later(start) => start
  }
}

// Whether it's what is left of a night, after midnight.
pub fn When.is_tonight(self) -> Bool { self is :today(now) and now.is_small_hours() }

// The day that it's named for, so that early on Friday it's still Thursday night.
pub fn When.named_day(self) -> Date {
  day = @start().day
  if not @is_tonight() { return day }
  day.plus_days(-1) else panic("no device's clock is at the start of the year 0")
}

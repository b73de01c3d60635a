// Time at the shelter, and where one day ends and the next begins.
part of schedule

// What the shelter's calendar and clock show at some moment.
pub data LocalTime { day: Date, clock: TimeOfDay }

// It's in the device's time zone, as that was then, since the clocks may have changed in the night.
pub fn local_time(at: Moment) -> LocalTime {
  local = at + (locale.utc_offset(at) else 0s)
  LocalTime { day: time.date(local), clock: time.time_of_day(local) }
}

// To compare local times, or add to them, they're counted in milliseconds from the start of 1970 on
// the shelter's clock. So every day is as long, even one on which the clocks change.
pub type Instant = Int

const ms_per_day = 24h.ms()

fn LocalTime.instant(self) -> Instant {
  Int(@day.day_number()) * ms_per_day + @clock.ms_since_midnight()
}

pub const midnight = TimeOfDay.from_ms_since_midnight(0)

// Today runs on past midnight, until this time.
const daybreak = TimeOfDay.from_ms_since_midnight(4h.ms())

pub fn LocalTime.is_small_hours(self) -> Bool { @clock < daybreak }

// This is none only if the calendar ends first.
fn LocalTime.next_daybreak(self) -> LocalTime? {
  LocalTime { day: try @day.plus_days(if @is_small_hours() { 0 } else { 1 }), clock: daybreak }
}

// The instant of the next daybreak, which even the calendar's last day has.
fn LocalTime.end_of_today(self) -> Instant { @instant() + ms_between(@clock, daybreak) }

// How long a clock that shows `from` takes until it next shows `to`.
fn ms_between(from: TimeOfDay, to: TimeOfDay) -> Int {
  ms = to.ms_since_midnight() - from.ms_since_midnight()
  if ms > 0 { ms } else { ms + ms_per_day }
}

// A guest needs help in what's left of today, or else on a later day. The dates are the calendar's.
// In the small hours the first later day has already begun, so `from` is now, and otherwise it's
// that day's midnight.
pub type When = today(now: LocalTime) | later(from: LocalTime)

// The first time that could help.
pub fn When.start(self) -> LocalTime {
  match self {
    :today(start) | :later(start) => start
  }
}

// Whether it's what is left of a night, after midnight.
pub fn When.is_tonight(self) -> Bool { self is :today(now) and now.is_small_hours() }

// The day that it's named for, so that early on Friday it's still Thursday night.
pub fn When.named_day(self) -> Date {
  day = @start().day
  if not @is_tonight() { return day }
  day.plus_days(-1) else panic("no device's clock is at the start of the year 0")
}

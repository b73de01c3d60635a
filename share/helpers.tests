// Days, times and hours for any test.
import time { Date, TimeOfDay }
import ./schedule { Days, LocalTime, Opening, Schedule }

// March 1, 2027 is a Monday.
pub fn march(day: Int) -> Date { Date.of(2027, 3, day) else panic("March has that day") }

pub fn at(hour: Int, minute: Int = 0) -> TimeOfDay {
  TimeOfDay.of(hour, minute, 0) else panic("a clock shows that time")
}

pub fn on(day: Date, clock: TimeOfDay) -> LocalTime { LocalTime { day, clock } }

pub fn open_on(days: Days, opens: Int, closes: Int) -> Schedule {
  Schedule { openings: [Opening { id: 1, days, opens: at(opens), closes: at(closes) }] }
}

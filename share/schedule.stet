// When a service is open. This file has the hours as they're saved, and its parts work out what
// follows from them. Days and times are those on the shelter's own calendar and clock.
part schedule/local_time, schedule/openings, schedule/lemmas
part schedule/getting_in, schedule/marks, schedule/closures, schedule/next_chance

import locale
import time { Date, TimeOfDay }
import ./open_hours {
  begins_on, can_be_visited, covers, ends_mark, falls_within, four_am, has_doors_open,
  has_way_in_after, instant, is_closing_time, is_full_at, is_open_at, is_over_by, last_moment,
  open_after_mark, open_now_or_later, opens_later_today, reopens_at_midnight, shuts_at,
  would_run_on,
}

pub table Weekday | short: Str | long: Str {
  monday          | "Mon"      | "Monday"
  tuesday         | "Tue"      | "Tuesday"
  wednesday       | "Wed"      | "Wednesday"
  thursday        | "Thu"      | "Thursday"
  friday          | "Fri"      | "Friday"
  saturday        | "Sat"      | "Saturday"
  sunday          | "Sun"      | "Sunday"
}

pub fn weekday_of(day: Date) -> Weekday { Weekday.all[day.weekday() - 1] }

pub type Days = List<Weekday> where 1 <= it.size <= 7, "Choose the days that it opens."

// If it closes no later than it opens, that's on the next day, as at a night shelter. With no
// closing time it ends at midnight, and with no opening time it lasts all through its day. From
// its last entry until it closes, it's open but nobody more gets in.
pub data Opening {
  key id: Int,
  days: Days,
  opens: TimeOfDay? = none,
  closes: TimeOfDay? = none,
  last_entry: TimeOfDay? = none,
}

pub type Openings = List<Opening> where 1 <= it.size <= 21, "Give from 1 to 21 opening times."

// No opening begins on or before `closed_through`.
pub data Schedule { openings: Openings, closed_through: Date? = none }

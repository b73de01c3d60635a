// What it means that a guest can get in. None of this runs: `stet prove` shows that schedule.stet
// agrees with it. It shares no code with that, so that one slip can't change both.
import time { Date, TimeOfDay }
import ./schedule { LocalTime, Opening, Schedule, When }

// Today, it's open at some time from now until the next 4 AM. An opening with no opening time
// counts only once its own day has come. On a later day, an opening begins that isn't already over.
// No time counts while a mark lasts.
pub spec fn can_be_visited(schedule: Schedule, marked: LocalTime?, when: When) -> Bool {
  match when {
    :today(LocalTime { day, clock: now }) if now < four_am => any clock: TimeOfDay {
      now <= clock < four_am and can_get_in(schedule, marked, day, clock)
    }
    :today(LocalTime { day, clock: now }) => (any clock: TimeOfDay {
      now <= clock and can_get_in(schedule, marked, day, clock)
    })
      or (day.plus_days(1) is some(morrow) and any clock: TimeOfDay {
        clock < four_am
          and not is_full_at(schedule, marked, morrow, clock)
          and any opening in schedule.openings {
            opening.opens is not none and covers(schedule, opening, morrow, clock)
          }
      })
    :later(LocalTime { day, clock: from }) => any opening in schedule.openings {
      begins_on(schedule, opening, day)
        and not is_over_by(opening, from)
        and not lasts_until(schedule, marked, last_moment(opening, day))
    }
  }
}

pub spec fn can_get_in(
  schedule: Schedule,
  marked: LocalTime?,
  day: Date,
  clock: TimeOfDay,
) -> Bool {
  is_open_at(schedule, day, clock) and not is_full_at(schedule, marked, day, clock)
}

// The last instant at which it lets guests in, if it begins on this day.
pub spec fn last_moment(opening: Opening, day: Date) -> Int {
  match (opening.opens, lets_in_until(opening)) {
    (some(opens), some(until)) if opens < until => instant(day, until) - 1
    (some(_), some(until)) => instant(day, until) + a_day - 1
    else => instant(day, midnight) + a_day - 1
  }
}

// It has stopped letting guests in by this time on the day that it began.
pub spec fn is_over_by(opening: Opening, clock: TimeOfDay) -> Bool {
  (opening.opens, lets_in_until(opening)) is (some(opens), some(until)) and opens < until <= clock
}

pub spec fn lets_in_until(opening: Opening) -> TimeOfDay? {
  if opening.last_entry is some(last) and falls_within(opening, last) { return last }
  opening.closes
}

pub spec fn is_open_at(schedule: Schedule, day: Date, clock: TimeOfDay) -> Bool {
  any opening in schedule.openings { covers(schedule, opening, day, clock) }
}

// It lets guests in then.
pub spec fn covers(schedule: Schedule, opening: Opening, day: Date, clock: TimeOfDay) -> Bool {
  spans(schedule, opening, lets_in_until(opening), day, clock)
}

// It hasn't shut, though it may be past its last entry.
pub spec fn has_doors_open(schedule: Schedule, day: Date, clock: TimeOfDay) -> Bool {
  any opening in schedule.openings { spans(schedule, opening, opening.closes, day, clock) }
}

pub spec fn spans(
  schedule: Schedule,
  opening: Opening,
  until: TimeOfDay?,
  day: Date,
  clock: TimeOfDay,
) -> Bool {
  // With no opening time, it's open all through its own day, whatever is listed for closing.
  opens = opening.opens else return begins_on(schedule, opening, day)
  closes = until else midnight
  if opens < closes {
    return begins_on(schedule, opening, day) and opens <= clock < closes
  }

  (begins_on(schedule, opening, day) and opens <= clock)
    or (day.plus_days(-1) is some(eve) and begins_on(schedule, opening, eve) and clock < closes)
}

pub spec fn is_full_at(
  schedule: Schedule,
  marked: LocalTime?,
  today: Date,
  now: TimeOfDay,
) -> Bool {
  lasts_until(schedule, marked, instant(today, now))
}

// A mark was made, and nothing has ended it by this instant.
pub spec fn lasts_until(schedule: Schedule, marked: LocalTime?, at: Int) -> Bool {
  marked is some(made) and not any day: Date {
    any clock: TimeOfDay {
      instant(day, clock) <= at and ends_mark(schedule, made, day, clock)
    }
  }
}

pub spec fn ends_mark(schedule: Schedule, made: LocalTime, day: Date, clock: TimeOfDay) -> Bool {
  instant(made.day, made.clock) < instant(day, clock)
    and (clock == four_am or shuts_at(schedule, day, clock))
}

// An opening comes to its listed closing time, and no other keeps the doors open. The minute from
// 11:59 PM to midnight is no gap.
pub spec fn shuts_at(schedule: Schedule, day: Date, clock: TimeOfDay) -> Bool {
  is_closing_time(schedule, day, clock)
    and not has_doors_open(schedule, day, clock)
    and not (clock == a_minute_to_midnight and reopens_at_midnight(schedule, day))
}

// An opening is listed to begin at 12:00 AM on the next day.
pub spec fn reopens_at_midnight(schedule: Schedule, day: Date) -> Bool {
  day.plus_days(1) is some(morrow) and any opening in schedule.openings {
    opening.opens == midnight and begins_on(schedule, opening, morrow)
  }
}

pub spec fn is_closing_time(schedule: Schedule, day: Date, clock: TimeOfDay) -> Bool {
  any opening in schedule.openings {
    opening.opens is some(opens)
      and opening.closes == clock
      and day.plus_days(if opens < clock { 0 } else { -1 }) is some(its_day)
      and begins_on(schedule, opening, its_day)
  }
}

// An opening that's listed for `eve` would run past midnight, and not have closed by this time.
pub spec fn would_run_on(schedule: Schedule, eve: Date, day: Date, clock: TimeOfDay) -> Bool {
  eve.plus_days(1) == day and any opening in schedule.openings {
    (any listed in opening.days { Int(listed) + 1 == eve.weekday() })
      and (opening.opens, opening.closes) is (some(opens), some(closes))
      and clock < closes <= opens
  }
}

pub spec fn instant(day: Date, clock: TimeOfDay) -> Int {
  day.day_number() * a_day + clock.ms_since_midnight()
}

// It has both its times, and this is strictly between them, counting past midnight.
pub spec fn falls_within(opening: Opening, clock: TimeOfDay) -> Bool {
  (some(opens), some(closes)) = (opening.opens, opening.closes) else return false
  if opens < closes { opens < clock < closes } else { opens < clock or clock < closes }
}

pub spec fn begins_on(schedule: Schedule, opening: Opening, day: Date) -> Bool {
  (any listed in opening.days { Int(listed) + 1 == day.weekday() })
    and if schedule.closed_through is some(last) { last < day }
}

const a_day = 86_400_000
const midnight = TimeOfDay { hour: 0, minute: 0, second: 0, ms: 0 }
const a_minute_to_midnight = TimeOfDay { hour: 23, minute: 59, second: 0, ms: 0 }
pub const four_am = TimeOfDay { hour: 4, minute: 0, second: 0, ms: 0 }

// The rest of this file is steps in the proofs. `after` is an instant.
pub spec fn has_way_in_after(schedule: Schedule, when: When, after: Int) -> Bool {
  match when {
    :today(LocalTime { day, clock: now }) => opens_later_today(schedule, day, now, after)
    :later(LocalTime { day, .. }) => any opening in schedule.openings {
      begins_on(schedule, opening, day) and after <= last_moment(opening, day)
    }
  }
}

// An opening with a listed time begins after that, and before the next 4 AM.
pub spec fn opens_later_today(schedule: Schedule, day: Date, now: TimeOfDay, after: Int) -> Bool {
  (any opening in schedule.openings {
    begins_on(schedule, opening, day)
      and opening.opens is some(opens)
      and after < instant(day, opens)
      and if now < four_am { opens < four_am }
  })
    or (four_am <= now and day.plus_days(1) is some(morrow) and any opening in schedule.openings {
      begins_on(schedule, opening, morrow)
        and opening.opens is some(opens)
        and after < instant(morrow, opens)
        and opens < four_am
    })
}

// A place that's shut can only become open at the start of an opening.
pub proof fn open_now_or_later(schedule: Schedule, day: Date, now: TimeOfDay) {
  claim can_be_visited(schedule, none, :today(LocalTime { day, clock: now }))
    == (is_open_at(schedule, day, now) or opens_later_today(schedule, day, now, instant(day, now)))
}

// A mark ends with today, or else with the place shut, so it takes a new opening to get in today.
pub proof fn open_after_mark(schedule: Schedule, made: LocalTime, end: LocalTime, when: When) {
  require every at: Int {
    lasts_until(schedule, made, at) == (at < instant(end.day, end.clock))
  }

  require instant(when.start().day, when.start().clock) < instant(end.day, end.clock)
  require end.clock == four_am or not is_open_at(schedule, end.day, end.clock)
  claim can_be_visited(schedule, made, when)
    == has_way_in_after(schedule, when, instant(end.day, end.clock))
}

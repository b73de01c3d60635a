// Steps in the proof of first_shutting, which never run. The openings around a day tell when the
// doors are open, and when they're listed to close, on that day and the next.
part of schedule

proof fn doors_around(schedule: Schedule, day: Date) {
  claim every at: LocalTime {
    if at.day == day or day.plus_days(1) == at.day {
      is_under_way(schedule.openings_around(day), at.instant())
        == has_doors_open(schedule, at.day, at.clock)
    }
  } by {
    doors_during(schedule, at)
  }
}

proof fn doors_during(schedule: Schedule, at: LocalTime) {
  claim is_under_way(schedule.openings_during(at.day), at.instant())
    == has_doors_open(schedule, at.day, at.clock)
}

proof fn closings_around(schedule: Schedule, day: Date) {
  claim every it in schedule.openings_around(day) {
    if it.closing() is some(at) {
      at.instant() == it.end and is_closing_time(schedule, at.day, at.clock)
    }
  }

  claim every at: LocalTime {
    if (at.day == day or day.plus_days(1) == at.day)
        and is_closing_time(schedule, at.day, at.clock) {
      any it in schedule.openings_around(day) { it.closing() == at }
    }
  } by {
    closings_during(schedule, at)
  }
}

proof fn closings_during(schedule: Schedule, at: LocalTime) {
  claim if is_closing_time(schedule, at.day, at.clock) {
    any it in schedule.openings_during(at.day) { it.closing() == at }
  }

  prove every opening in schedule.openings {
    if opening.opens is some(opens)
        and opening.closes == at.clock
        and at.day.plus_days(if opens < at.clock { 0 } else { -1 }) is some(day)
        and begins_on(schedule, opening, day) {
      schedule.openings_during(at.day).has(opening.on(day)) and opening.on(day).closing() == at
    }
  }
}

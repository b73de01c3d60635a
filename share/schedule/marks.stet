// How long a mark that a place is full lasts.
part of schedule

// Whether a mark that it's full, which was made at `marked`, still lasts.
pub fn Schedule.is_full(self, marked: LocalTime, now: LocalTime) -> Bool {
  claim result == is_full_at(self, marked, now.day, now.clock)

  end = @end_of_mark(marked) else return true
  now.clock.ms_since_midnight() < end.ms_from(now.day)
}

// A mark lasts until the next 4 AM, or until the place shuts at a listed time, if that's sooner.
// This is none only if the calendar ends first.
fn Schedule.end_of_mark(self, made: LocalTime) -> LocalTime? {
  claim if result is some(end) { ends_mark(self, made, end.day, end.clock) }
  claim every day: Date {
    every clock: TimeOfDay {
      if ends_mark(self, made, day, clock) {
        result is some(end) and instant(end.day, end.clock) <= instant(day, clock)
      }
    }
  }

  after = made.clock.ms_since_midnight()
  if made.is_small_hours() {
    return LocalTime { ..made, clock: @first_shutting(made.day, after, night_ends) else daybreak }
  }

  if @first_shutting(made.day, after, ms_per_day) is some(clock) {
    return LocalTime { ..made, clock }
  }

  morrow = try made.day.plus_days(1)
  LocalTime { day: morrow, clock: @first_shutting(morrow, -1, night_ends) else daybreak }
}

fn Schedule.first_shutting(self, day: Date, after: Int, before: Int) -> TimeOfDay? {
  claim if result is some(first) {
    after < first.ms_since_midnight() < before and shuts_at(self, day, first)
  }

  claim every clock: TimeOfDay {
    if after < clock.ms_since_midnight() < before and shuts_at(self, day, clock) {
      result is some(first) and first.ms_since_midnight() <= clock.ms_since_midnight()
    }
  }

  @closings_on(day)
    .filter(it => after < it.ms_since_midnight() < before and not @is_under_way(day, it))
    .filter(it => not (it == last_minute and @opens_next_midnight(day)))
    .min_by(it => it.ms_since_midnight())
}

// People write 11:59 PM for the end of the day, so a place that opens a minute later hasn't shut.
const last_minute = TimeOfDay.from_ms_since_midnight(ms_per_day - 1m.ms())

fn Schedule.opens_next_midnight(self, day: Date) -> Bool {
  claim result == reopens_at_midnight(self, day)

  @openings_after(day).any(it => it.opens is not none and it.start() == 0)
}

fn Schedule.closings_on(self, day: Date) -> List<TimeOfDay> {
  claim every clock: TimeOfDay { result.has(clock) == is_closing_time(self, day, clock) }

  closings(@openings_before(day), overnight: true) + closings(@openings_on(day), overnight: false)
}

fn closings(openings: [Opening], overnight: Bool) -> List<TimeOfDay> {
  claim every clock: TimeOfDay {
    result.has(clock) == any it in openings {
      it.opens is some(opens) and it.closes == clock and overnight == (clock <= opens)
    }
  }

  openings.filter_map(it => if overnight == (it.end() >= ms_per_day) { it.closing() } else { none })
}

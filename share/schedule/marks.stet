// How long a mark that a place is full lasts.
part of schedule

// Someone said that the service was full. The server doesn't know the shelter's time zone, so it
// keeps the latest mark, and the page works out whether that still lasts.
pub data Mark { made_by: Text, at: Moment }

pub fn Mark.made(self) -> LocalTime { local_time(@at) }

// Gives a service's latest mark, unless that has run out.
pub fn Schedule.lasting_mark(self, latest: Mark?, now: LocalTime) -> Mark? {
  mark = try latest
  if @is_full(mark.made(), now) { mark } else { none }
}

// Whether a mark that it's full, which was made at `marked`, still lasts.
fn Schedule.is_full(self, marked: LocalTime, now: LocalTime) -> Bool {
  claim result == is_full_at(self, marked, now.day, now.clock)

  end = @end_of_mark(marked) else return true
  now.instant() < end.instant()
}

// A mark lasts until the next 4 AM, or until the place shuts at a listed time, if that's sooner.
// This is none only if the calendar ends first.
fn Schedule.end_of_mark(self, made: LocalTime) -> LocalTime? {
  claim if result is some(end) { ends_mark(self, made, end.day, end.clock) }
  claim every day: Date {
    every clock: TimeOfDay {
      if ends_mark(self, made, day, clock) {
        result is some(end) and instant(end.day, end.clock) <= instant(day, clock)
      }
    }
  }

  @first_shutting(after: made) else made.next_daybreak()
}

// When the doors next shut at a listed time, if that's before the end of today.
fn Schedule.first_shutting(self, after: LocalTime) -> LocalTime? {
  claim if result is some(first) {
    after.instant() < first.instant() < after.end_of_today()
      and shuts_at(self, first.day, first.clock)
  }

  claim every later: LocalTime {
    if after.instant() < later.instant() < after.end_of_today()
        and shuts_at(self, later.day, later.clock) {
      result is some(first) and first.instant() <= later.instant()
    }
  }

  (around, from, until) = (@openings_around(after.day), after.instant(), after.end_of_today())
  proof doors_around(self, after.day)
  proof closings_around(self, after.day)
  around
    .filter(it => from < it.end < until and not is_under_way(around, it.end))
    .filter_map(it => it.closing())
    .filter(it => not (it.clock == last_minute and @opens_next_midnight(it.day)))
    .min_by(it => it.instant())
}

// People write 11:59 PM for the end of the day, so a place that opens a minute later hasn't shut.
const last_minute = TimeOfDay.from_ms_since_midnight(ms_per_day - 1m.ms())

fn Schedule.opens_next_midnight(self, day: Date) -> Bool {
  claim result == reopens_at_midnight(self, day)

  @openings_after(day).any(it => it.opens == midnight)
}

fn DatedOpening.closing(self) -> LocalTime? {
  (opens, closes) = (try @opens, try @closes)
  LocalTime { day: try @day.plus_days(if opens < closes { 0 } else { 1 }), clock: closes }
}

// Which openings begin on a day, and when each starts and ends.
part of schedule

fn Schedule.openings_on(self, day: Date) -> List<Opening> {
  claim every opening: Opening {
    result.has(opening) == (@openings.has(opening) and begins_on(self, opening, day))
  }

  if @closed_through is some(last) and day <= last { return [] }
  @openings.filter(opening => opening.days.has(weekday_of(day)))
}

fn Schedule.openings_before(self, day: Date) -> List<Opening> {
  @openings_on(day.plus_days(-1) else return [])
}

fn Schedule.openings_after(self, day: Date) -> List<Opening> {
  @openings_on(day.plus_days(1) else return [])
}

// Whether some opening has begun and not closed, even if it's past its last entry.
fn Schedule.is_under_way(self, day: Date, clock: TimeOfDay) -> Bool {
  claim result == has_doors_open(self, day, clock)

  now = clock.ms_since_midnight()
  @openings_on(day).any(it => it.start() <= now < it.end())
    or @openings_before(day).any(it => now + ms_per_day < it.end())
}

// A closing time alone can't be saved now, but an older entry may have one. It could mean a
// breakfast or a night's stay, so it isn't used.
fn Opening.closing(self) -> TimeOfDay? {
  if @opens is none { none } else { @closes }
}

pub fn Opening.has_stray_last_entry(self) -> Bool {
  claim result == (@last_entry is some(last) and not falls_within(self, last))

  last = @last_entry else return false
  @closing() is none or @reaches(last) >= @end()
}

// No saved last entry is stray, but the type allows one.
fn Opening.cutoff(self) -> TimeOfDay? {
  if @has_stray_last_entry() { none } else { @last_entry }
}

// These count milliseconds from the midnight before it opens.
fn Opening.start(self) -> Int { @opens?.ms_since_midnight() else 0 }

fn Opening.end(self) -> Int { @reaches(@closing() else return ms_per_day) }

fn Opening.entry_end(self) -> Int { @reaches(@cutoff() else return @end()) }

// When a clock next shows this time, after it has opened.
fn Opening.reaches(self, clock: TimeOfDay) -> Int {
  ms = clock.ms_since_midnight()
  if ms <= @start() { ms + ms_per_day } else { ms }
}

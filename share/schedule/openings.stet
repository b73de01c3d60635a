// Which openings begin on a day, and when each starts and ends.
part of schedule

// An opening on one particular day. It lets guests in from `start` until `entry_end`, and its doors
// are open until `end`. `closes` and `last_entry` are none unless they count.
data DatedOpening {
  day: Date,
  opens: TimeOfDay?,
  closes: TimeOfDay?,
  last_entry: TimeOfDay?,
  start: Instant,
  entry_end: Instant,
  end: Instant,
}

fn Opening.on(self, day: Date) -> DatedOpening {
  claim result.entry_end == last_moment(self, day) + 1
  claim every last: TimeOfDay {
    (result.last_entry == last) == (@last_entry == last and falls_within(self, last))
  }

  // A closing time alone can't be saved now, but an older entry may have one. It could mean a
  // breakfast or a night's stay, so it isn't used.
  closes = if @opens is none { none } else { @closes }

  // No saved last entry is stray, but the type allows one.
  last_entry = if @has_stray_last_entry() { none } else { @last_entry }

  from = @opens else midnight
  start = LocalTime { day, clock: from }.instant()
  end = start + ms_between(from, closes else midnight)
  entry_end = if last_entry is some(last) { start + ms_between(from, last) } else { end }
  DatedOpening { day, opens: @opens, closes, last_entry, start, entry_end, end }
}

pub fn Opening.has_stray_last_entry(self) -> Bool {
  claim result == (@last_entry is some(last) and not falls_within(self, last))

  last = @last_entry else return false
  (some(opens), some(closes)) = (@opens, @closes) else return true
  ms_between(opens, last) >= ms_between(opens, closes)
}

// Those that are listed for that day, even if a closure cancels them.
fn Schedule.listed_on(self, day: Date) -> List<DatedOpening> {
  weekday = weekday_of(day)
  @openings.filter(it => it.days.has(weekday)).map(it => it.on(day))
}

fn Schedule.openings_on(self, day: Date) -> List<DatedOpening> {
  claim every dated: DatedOpening {
    result.has(dated)
      == any opening in @openings { begins_on(self, opening, day) and dated == opening.on(day) }
  }

  if @closed_through is some(last) and day <= last { [] } else { @listed_on(day) }
}

fn Schedule.openings_before(self, day: Date) -> List<DatedOpening> {
  @openings_on(day.plus_days(-1) else return [])
}

fn Schedule.openings_after(self, day: Date) -> List<DatedOpening> {
  @openings_on(day.plus_days(1) else return [])
}

// No opening lasts over a day, so these are all that can be under way on this one.
fn Schedule.openings_during(self, day: Date) -> List<DatedOpening> {
  @openings_on(day) + @openings_before(day)
}

fn Schedule.openings_around(self, day: Date) -> List<DatedOpening> {
  @openings_during(day) + @openings_after(day)
}

// Whether some opening has begun and not closed, even if it's past its last entry.
fn is_under_way(openings: [DatedOpening], at: Instant) -> Bool {
  openings.any(it => it.start <= at < it.end)
}

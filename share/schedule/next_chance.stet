// When a guest who can't get in today could come back.
part of schedule

// An opening on a particular day.
pub data Chance { day: Date, opens: TimeOfDay? }

// With no opening time, it counts as beginning at 4 AM.
pub fn Chance.begins(self) -> Int {
  start_of(@day) + (@opens?.ms_since_midnight() else night_ends)
}

// Gives the first opening that begins at or after the next 4 AM, past any closure. One that begins
// earlier on that calendar day, and still lets guests in at 4 AM, counts as beginning then.
pub fn Schedule.next_chance(self, now: LocalTime) -> Chance? {
  // It's when an opening begins, or else it's the next 4 AM, in one that began since midnight.
  claim if result is some(chance) {
    any opening in @openings {
      begins_on(self, opening, chance.day)
        and (opening.opens == chance.opens
          or (chance.opens == four_am
            and now.day.plus_days(if now.clock < four_am { 0 } else { 1 }) == chance.day
            and opening.opens is some(opens)
            and opens < four_am
            and covers(self, opening, chance.day, four_am)))
    }
  }

  // Nobody is told to come back at a time when they wouldn't be let in.
  claim if result is some(chance) { is_open_at(self, chance.day, chance.opens else four_am) }

  morning = try now.day.plus_days(if now.is_small_hours() { 0 } else { 1 })
  first_day = if @closed_through is some(last) { max(morning, last) } else { morning }
  for ahead in 0..=7 {
    day = try first_day.plus_days(ahead)
    chances = @openings_on(day)
      .map(it => Chance { day, opens: if day == morning { it.opens_by_day() } else { it.opens } })
      .filter(it => it.begins() >= start_of(morning) + night_ends)
    if chances.min_by(it => it.begins()) is some(first) { return first }
  }

  none
}

// Its opening time, or 4 AM if it opens before then and is still letting guests in.
fn Opening.opens_by_day(self) -> TimeOfDay? {
  claim result
    == if @opens is some(opens) and opens < four_am and not is_over_by(self, four_am) {
      some(four_am)
    } else {
      @opens
    }

  if @opens is not none and @start() < night_ends < @entry_end() { daybreak } else { @opens }
}

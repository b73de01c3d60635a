// When a guest who can't get in today could come back.
part of schedule

// When to come back. `opens` is none if the opening has no times.
pub data Chance { day: Date, opens: TimeOfDay? }

// With no opening time, it counts as beginning at 4 AM.
pub fn Chance.begins(self) -> Instant {
  LocalTime { day: @day, clock: @opens else daybreak }.instant()
}

// Gives the first opening that begins at or after the next 4 AM, past any closure. One that begins
// earlier on that calendar day, and still lets guests in at 4 AM, counts as beginning then.
pub fn Schedule.next_chance(self, now: LocalTime) -> Chance? {
  // It's when an opening begins, or else it's the next 4 AM, in one that began since midnight.
  claim if result is some(chance) {
    any opening in @openings {
      begins_on(self, opening, chance.day)
        and (opening.opens == chance.opens
          or (chance.opens == four_am
            and now.day.plus_days(if now.clock < four_am { 0 } else { 1 }) == chance.day
            and opening.opens is some(opens)
            and opens < four_am
            and covers(self, opening, chance.day, four_am)))
    }
  }

  // Nobody is told to come back at a time when they wouldn't be let in.
  claim if result is some(chance) { is_open_at(self, chance.day, chance.opens else four_am) }

  morning = try now.next_daybreak()
  first_day = if @closed_through is some(last) { max(morning.day, last) } else { morning.day }
  from = morning.instant()
  for ahead in 0..=7 {
    chances = @openings_on(try first_day.plus_days(ahead))
      .map(it => it.chance_from(morning))
      .filter(it => it.begins() >= from)
    if chances.min_by(it => it.begins()) is some(first) { return first }
  }

  none
}

// Gives its opening time, or else the 4 AM of `morning` if it's already letting guests in then.
fn DatedOpening.chance_from(self, morning: LocalTime) -> Chance {
  claim every opening: Opening {
    if self == opening.on(morning.day) and morning.clock == four_am {
      result.opens
        == if opening.opens is some(opens)
            and opens < four_am
            and not is_over_by(opening, four_am) {
              some(four_am)
            } else {
              opening.opens
            }
    }
  }

  is_letting_in = @opens is not none and @start < morning.instant() < @entry_end
  Chance { day: @day, opens: if is_letting_in { morning.clock } else { @opens } }
}

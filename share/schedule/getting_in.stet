// Whether a guest can get in, and the times to tell them.
part of schedule

// When a place that's open now stops letting guests in. `again` is its next opening today, if it
// has one.
pub type OpenUntil =
  | at(TimeOfDay, again: TimeOfDay?)
  | last_entry(TimeOfDay, again: TimeOfDay?)
  | not_listed
  | not_for_a_day

pub type Availability =
  | open_now(OpenUntil)
  | opens_at(TimeOfDay?, last_entry: TimeOfDay?)
  | full
  | past_last_entry(TimeOfDay)
  | over_for_today
  | over_for_tonight
  | not_on(Weekday)
  | closed_through(Date)

pub fn Availability.is_open(self) -> Bool { self is :open_now(_) | :opens_at(_, _) }

// `marked` is when it was last marked full, however long ago.
pub fn Schedule.availability(self, when: When, marked: LocalTime? = none) -> Availability {
  claim (result is :open_now(_) | :opens_at(_, _)) == can_be_visited(self, marked, when)
  claim (result is :open_now(_))
    == (when is :today(now)
      and is_open_at(self, now.day, now.clock)
      and not is_full_at(self, marked, now.day, now.clock))

  // It's said to be full just when that's all that's in the way. Any other reason stands.
  claim (result is :full)
    == (can_be_visited(self, none, when) and not can_be_visited(self, marked, when))
  claim if not can_be_visited(self, none, when) { result == @by_the_hours(when) }

  // No mark has any effect past its 4 AM, or once it's cleared.
  claim if marked is none { result == @by_the_hours(when) }
  claim every morning: Date {
    if marked is some(made)
        and instant(made.day, made.clock)
          < instant(morning, four_am)
          <= instant(when.start().day, when.start().clock) {
      result == @by_the_hours(when)
    }
  }

  unmarked = @by_the_hours(when)
  made = marked else return unmarked
  if not unmarked.is_open() { return unmarked }
  end = @end_of_mark(made) else return :full
  if end.instant() <= when.start().instant() { return unmarked }
  @way_in_after_mark(when, made, end) else :full
}

fn Schedule.way_in_after_mark(self, when: When, made: LocalTime, end: LocalTime) -> Availability? {
  proved require @end_of_mark(made) == end and when.start().instant() < end.instant()
  claim result is none | some(:opens_at(_, _))
  claim (result is not none) == can_be_visited(self, made, when)

  proof open_after_mark(self, made, end, when)
  @next_way_in(when, after: end.instant())
}

fn Schedule.by_the_hours(self, when: When) -> Availability {
  claim (result is :open_now(_) | :opens_at(_, _)) == can_be_visited(self, none, when)
  claim (result is :open_now(_)) == (when is :today(now) and is_open_at(self, now.day, now.clock))

  // The reason that's given for being closed is true.
  claim if result is :closed_through(last) { @closed_through == last and when.start().day <= last }
  claim if result is :not_on(weekday) {
    Int(weekday) + 1 == when.start().day.weekday()
      and every opening in @openings { not opening.days.has(weekday) }
  }

  claim if result is :over_for_today {
    any opening in @openings { begins_on(self, opening, when.start().day) }
  }

  // A place whose doors are open is ruled out only by a last entry, which is one of its own.
  claim (result is :past_last_entry(_))
    == (when is :today(now)
      and not can_be_visited(self, none, when)
      and has_doors_open(self, now.day, now.clock))
  claim if result is :past_last_entry(last) {
    any opening in @openings { opening.last_entry == last }
  }

  // In the small hours, a place that's shut says so, unless its closure is still running.
  claim (result is :over_for_tonight)
    == (when is :today(now)
      and now.clock < four_am
      and not can_be_visited(self, none, when)
      and not has_doors_open(self, now.day, now.clock)
      and if @closed_through is some(last) { last < now.day })

  now = when.start()
  proof open_now_or_later(self, now.day, now.clock)
  if when is :today(_) and @letting_in(now) is some(current) {
    return :open_now(@open_until(now, current))
  }

  if @next_way_in(when, after: now.instant()) is some(found) { return found }
  if when is :today(_) and @missed_last_entry(now) is some(last) { return :past_last_entry(last) }
  if @closed_through is some(last) and now.day <= last { return :closed_through(last) }
  if when.is_tonight() { return :over_for_tonight }
  if @openings_on(now.day).is_empty() { :not_on(weekday_of(now.day)) } else { :over_for_today }
}

// Today, nobody can get in at `after` itself.
fn Schedule.next_way_in(self, when: When, after: Instant) -> Availability? {
  claim result is none | some(:opens_at(_, _))
  claim (result is not none) == has_way_in_after(self, when, after)

  next = try match when {
    :today(now) => @next_opening_today(now, after)
    :later(from) => @openings_on(from.day).filter(it => after < it.entry_end).min_by(it => it.start)
  }

  :opens_at(next.opens, @last_entry_after(next))
}

// Gives the first opening with a listed time between `after` and the end of today.
fn Schedule.next_opening_today(self, now: LocalTime, after: Instant) -> DatedOpening? {
  claim (result is not none) == opens_later_today(self, now.day, now.clock, after)

  until = now.end_of_today()
  first_between(@openings_on(now.day), after, until)
    else first_between(@openings_after(now.day), after, until)
}

// An opening with no listed time isn't said to open then.
fn first_between(openings: [DatedOpening], after: Instant, until: Instant) -> DatedOpening? {
  openings.filter(it => it.opens is not none and after < it.start < until).min_by(it => it.start)
}

// Of the openings that are letting guests in, gives the one that goes on longest.
fn Schedule.letting_in(self, now: LocalTime) -> DatedOpening? {
  claim (result is not none) == is_open_at(self, now.day, now.clock)

  at = now.instant()
  @openings_during(now.day).filter(it => it.start <= at < it.entry_end).max_by(it => it.entry_end)
}

// Guests can get in through any opening that begins by the time that they no longer could.
// Tomorrow's count only if both of their times are listed, since a blank one is only a guess.
fn Schedule.open_until(self, now: LocalTime, current: DatedOpening) -> OpenUntil {
  claim if result is :last_entry(last, _) {
    any opening in @openings { opening.last_entry == last }
  }

  around = @openings_around(now.day)
  var latest = current
  for next in around.sorted_by(it => it.start) {
    is_a_guess = next.day > now.day and next.closes is none
    if not is_a_guess and next.start <= latest.entry_end < next.entry_end { latest = next }
  }

  end = latest.entry_end
  if end > now.instant() + ms_per_day { return :not_for_a_day }
  again = first_between(around, end, now.end_of_today())?.opens
  if around.filter(it => it.entry_end == end).filter_map(it => it.last_entry) is [last, ..] {
    return :last_entry(last, again)
  }

  :at(latest.closes else return :not_listed, again)
}

// Gives the last entry that ends the stretch which this opening starts, if one does.
fn Schedule.last_entry_after(self, opening: DatedOpening) -> TimeOfDay? {
  start = LocalTime { day: opening.day, clock: try opening.opens }
  if @open_until(start, opening) is :last_entry(last, _) { last } else { none }
}

// While the place is still open, gives the latest last entry that has passed.
fn Schedule.missed_last_entry(self, now: LocalTime) -> TimeOfDay? {
  claim if result is some(last) {
    has_doors_open(self, now.day, now.clock)
      and any opening in @openings { opening.last_entry == last }
  }

  claim if has_doors_open(self, now.day, now.clock) and not is_open_at(self, now.day, now.clock) {
    result is not none
  }

  (during, at) = (@openings_during(now.day), now.instant())
  if not is_under_way(during, at) { return none }
  passed = during.filter(it => it.last_entry is not none and it.entry_end <= at)
  passed.max_by(it => it.entry_end)?.last_entry
}

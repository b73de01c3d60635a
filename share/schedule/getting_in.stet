// Whether a guest can get in, and the times to tell them.
part of schedule

// When a place that's open now stops letting guests in. `again` is its next opening today, if it
// has one.
pub type OpenUntil =
  | at(TimeOfDay, again: TimeOfDay?)
  | last_entry(TimeOfDay, again: TimeOfDay?)
  | not_listed
  | not_for_a_day

pub type Availability =
  | open_now(OpenUntil)
  | opens_at(TimeOfDay?, last_entry: TimeOfDay?)
  | full
  | past_last_entry(TimeOfDay)
  | over_for_today
  | over_for_tonight
  | not_on(Weekday)
  | closed_through(Date)

pub fn Availability.is_open(self) -> Bool { self is :open_now(_) | :opens_at(_, _) }

// `marked` is when it was last marked full, however long ago.
pub fn Schedule.availability(self, when: When, marked: LocalTime? = none) -> Availability {
  claim (result is :open_now(_) | :opens_at(_, _)) == can_be_visited(self, marked, when)
  claim (result is :open_now(_))
    == (when is :today(now)
      and is_open_at(self, now.day, now.clock)
      and not is_full_at(self, marked, now.day, now.clock))

  // It's said to be full just when that's all that's in the way. Any other reason stands.
  claim (result is :full)
    == (can_be_visited(self, none, when) and not can_be_visited(self, marked, when))
  claim if not can_be_visited(self, none, when) { result == @by_the_hours(when) }

  // No mark has any effect past its 4 AM, or once it's cleared.
  claim if marked is none { result == @by_the_hours(when) }
  claim every morning: Date {
    if marked is some(made)
        and instant(made.day, made.clock)
          < instant(morning, four_am)
          <= instant(when.start().day, when.start().clock) {
      result == @by_the_hours(when)
    }
  }

  unmarked = @by_the_hours(when)
  made = marked else return unmarked
  if not unmarked.is_open() or not @is_full(made, when.start()) { return unmarked }
  @way_in_after_mark(when, made) else :full
}

fn Schedule.way_in_after_mark(self, when: When, made: LocalTime) -> Availability? {
  proved require is_full_at(self, made, when.start().day, when.start().clock)
  claim result is none | some(:opens_at(_, _))
  claim (result is not none) == can_be_visited(self, made, when)

  end = try @end_of_mark(made)
  proof open_after_mark(self, made, end, when)
  @next_way_in(when, after: end.ms_from(when.start().day))
}

fn Schedule.by_the_hours(self, when: When) -> Availability {
  claim (result is :open_now(_) | :opens_at(_, _)) == can_be_visited(self, none, when)
  claim (result is :open_now(_)) == (when is :today(now) and is_open_at(self, now.day, now.clock))

  // The reason that's given for being closed is true.
  claim if result is :closed_through(last) { @closed_through == last and when.start().day <= last }
  claim if result is :not_on(weekday) {
    Int(weekday) + 1 == when.start().day.weekday()
      and every opening in @openings { not opening.days.has(weekday) }
  }

  claim if result is :over_for_today {
    any opening in @openings { begins_on(self, opening, when.start().day) }
  }

  // A place whose doors are open is ruled out only by a last entry, which is one of its own.
  claim (result is :past_last_entry(_))
    == (when is :today(now)
      and not can_be_visited(self, none, when)
      and has_doors_open(self, now.day, now.clock))
  claim if result is :past_last_entry(last) {
    any opening in @openings { opening.last_entry == last }
  }

  // In the small hours, a place that's shut says so, unless its closure is still running.
  claim (result is :over_for_tonight)
    == (when is :today(now)
      and now.clock < four_am
      and not can_be_visited(self, none, when)
      and not has_doors_open(self, now.day, now.clock)
      and if @closed_through is some(last) { last < now.day })

  (day, clock) = (when.start().day, when.start().clock)
  proof open_now_or_later(self, day, clock)
  if when is :today(_) and @end_of_current(day, clock) is some((end, closes)) {
    return :open_now(@open_until(day, clock, end, closes))
  }

  if @next_way_in(when, after: clock.ms_since_midnight()) is some(found) { return found }
  if when is :today(_) and @missed_last_entry(day, clock) is some(last) {
    return :past_last_entry(last)
  }

  if @closed_through is some(last) and day <= last { return :closed_through(last) }
  if when.is_tonight() { return :over_for_tonight }
  if @openings_on(day).is_empty() { :not_on(weekday_of(day)) } else { :over_for_today }
}

// `after` counts milliseconds from the start of the day. Today, nobody can get in just then.
fn Schedule.next_way_in(self, when: When, after: Int) -> Availability? {
  require after >= 0
  claim result is none | some(:opens_at(_, _))
  claim (result is not none) == has_way_in_after(self, when, after)

  match when {
    :today(LocalTime { day, clock }) => {
      next = try @next_opening_today(day, clock, after)
      its_day = day.plus_days(if next > clock { 0 } else { 1 })
      :opens_at(next, @last_entry_after(its_day, next))
    }
    :later(LocalTime { day, .. }) => {
      first = try @openings_on(day).filter(it => after < it.entry_end()).min_by(it => it.start())
      :opens_at(first.opens, @last_entry_after(day, first.opens))
    }
  }
}

// Gives the first listed opening time between `after` and the end of today. `after` counts
// milliseconds from the start of `day`.
fn Schedule.next_opening_today(self, day: Date, clock: TimeOfDay, after: Int) -> TimeOfDay? {
  require after >= 0
  claim (result is not none) == opens_later_today(self, day, clock, after)

  if LocalTime { day, clock }.is_small_hours() {
    return @first_opening_between(day, after, night_ends)
  }

  if @first_opening_between(day, after, ms_per_day) is some(opens) { return opens }
  @first_opening_between(try day.plus_days(1), after - ms_per_day, night_ends)
}

fn Schedule.first_opening_between(self, day: Date, after: Int, before: Int) -> TimeOfDay? {
  claim (result is not none) == any opening in @openings {
    begins_on(self, opening, day)
      and opening.opens is some(opens)
      and after < opens.ms_since_midnight() < before
  }

  listed = @openings_on(day).filter(it => it.opens is not none and after < it.start() < before)
  listed.min_by(it => it.start())?.opens
}

// Of the openings that are letting guests in, gives when the last stops, and its closing time as
// it's listed.
fn Schedule.end_of_current(self, day: Date, clock: TimeOfDay) -> (Int, TimeOfDay?)? {
  claim (result is not none) == is_open_at(self, day, clock)

  now = clock.ms_since_midnight()
  begun_today =
    @openings_on(day).filter(it => it.start() <= now).map(it => (it.entry_end(), it.closing()))
  begun_yesterday = @openings_before(day).map(it => (it.entry_end() - ms_per_day, it.closing()))
  latest = try (begun_today + begun_yesterday).max_by(it => it.0)
  if now < latest.0 { latest } else { none }
}

// Guests can get in through any opening that begins by the time that they no longer could.
// Tomorrow's count only if both of their times are listed, since a blank one is only a guess.
fn Schedule.open_until(
  self,
  day: Date,
  clock: TimeOfDay,
  first_end: Int,
  first_closes: TimeOfDay?,
) -> OpenUntil {
  today = @openings_on(day).sorted_by(it => it.start())
  tomorrow = @openings_after(day)
    .filter(it => it.opens is not none and it.closes is not none)
    .sorted_by(it => it.start())

  var end = first_end, closes = first_closes
  for (offset, opening) in today.map(it => (0, it)) + tomorrow.map(it => (ms_per_day, it)) {
    if offset + opening.start() <= end < offset + opening.entry_end() {
      (end, closes) = (offset + opening.entry_end(), opening.closing())
    }
  }

  if end > clock.ms_since_midnight() + ms_per_day { return :not_for_a_day }
  again = @next_opening_today(day, clock, after: end)
  if @last_entries_around(day).first_where(it => it.0 == end) is some((_, last)) {
    return :last_entry(last, again)
  }

  :at(closes else return :not_listed, again)
}

// Gives the last entry that ends the stretch which opens then, if one does.
fn Schedule.last_entry_after(self, its_day: Date?, opens: TimeOfDay?) -> TimeOfDay? {
  (day, clock) = (try its_day, try opens)
  (end, closes) = try @end_of_current(day, clock)
  if @open_until(day, clock, end, closes) is :last_entry(last, _) { last } else { none }
}

// While the place is still open, gives the latest last entry that has passed.
fn Schedule.missed_last_entry(self, day: Date, clock: TimeOfDay) -> TimeOfDay? {
  claim if result is some(last) {
    has_doors_open(self, day, clock) and any opening in @openings { opening.last_entry == last }
  }

  claim if has_doors_open(self, day, clock) and not is_open_at(self, day, clock) {
    result is not none
  }

  if not @is_under_way(day, clock) { return none }
  now = clock.ms_since_midnight()
  @last_entries_around(day).filter(it => it.0 <= now).max_by(it => it.0).map(it => it.1)
}

// Those of this day and the days on either side, each with its milliseconds from this one's start.
fn Schedule.last_entries_around(self, day: Date) -> List<(Int, TimeOfDay)> {
  claim every (_, last) in result {
    any opening in @openings { opening.last_entry == last }
  }

  claim every clock: TimeOfDay {
    if has_doors_open(self, day, clock) and not is_open_at(self, day, clock) {
      any (at, _) in result { at <= clock.ms_since_midnight() }
    }
  }

  last_entries(@openings_before(day), -ms_per_day)
    + last_entries(@openings_on(day), 0)
    + last_entries(@openings_after(day), ms_per_day)
}

fn last_entries(openings: [Opening], offset: Int) -> List<(Int, TimeOfDay)> {
  claim every (_, last) in result {
    any opening in openings { opening.last_entry == last }
  }

  claim every it in openings {
    if it.cutoff() is some(last) { result.has((offset + it.entry_end(), last)) }
  }

  openings.filter_map(it => it.cutoff().map(last => (offset + it.entry_end(), last)))
}

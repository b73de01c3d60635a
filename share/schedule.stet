// When a service is open. Days and times are those on the shelter's own calendar and clock.
import locale
import time { Date, TimeOfDay }
import ./open_hours {
  begins_on, can_be_visited, covers, ends_mark, falls_within, four_am, has_doors_open,
  has_way_in_after, instant, is_closing_time, is_full_at, is_open_at, is_over_by, open_after_mark,
  open_now_or_later, opens_later_today, reopens_at_midnight, shuts_at, would_run_on,
}

pub table Weekday | short: Str | long: Str {
  monday          | "Mon"      | "Monday"
  tuesday         | "Tue"      | "Tuesday"
  wednesday       | "Wed"      | "Wednesday"
  thursday        | "Thu"      | "Thursday"
  friday          | "Fri"      | "Friday"
  saturday        | "Sat"      | "Saturday"
  sunday          | "Sun"      | "Sunday"
}

pub fn weekday_of(day: Date) -> Weekday { Weekday.all[day.weekday() - 1] }

pub type Days = List<Weekday> where 1 <= it.size <= 7, "Choose the days that it opens."

// If it closes no later than it opens, that's on the next day, as at a night shelter. With no
// closing time it ends at midnight, and with no opening time it lasts all through its day. From
// its last entry until it closes, it's open but nobody more gets in.
pub data Opening {
  key id: Int,
  days: Days,
  opens: TimeOfDay? = none,
  closes: TimeOfDay? = none,
  last_entry: TimeOfDay? = none,
}

pub fn Opening.has_stray_last_entry(self) -> Bool {
  claim result == (@last_entry is some(last) and not falls_within(self, last))

  last = @last_entry else return false
  @closing() is none or @reaches(last) >= @end()
}

pub type Openings = List<Opening> where 1 <= it.size <= 21, "Give from 1 to 21 opening times."

// No opening begins on or before `closed_through`.
pub data Schedule { openings: Openings, closed_through: Date? = none }

// A guest needs help in what's left of today, or else on a later day. The dates are the calendar's.
// In the small hours the first later day has already begun, so `from` is now, and otherwise it's
// midnight.
pub type When = today(Date, TimeOfDay) | later(Date, from: TimeOfDay)

pub fn When.day(self) -> Date {
  match self {
    :today(day, _) | :later(day, _) => day
  }
}

pub fn When.clock(self) -> TimeOfDay {
  match self {
    :today(_, clock) | :later(_, clock) => clock
  }
}

// Today runs on for this long after midnight.
const night_ends = 4h.ms()
const daybreak = TimeOfDay.from_ms_since_midnight(night_ends)

pub fn is_small_hours(clock: TimeOfDay) -> Bool { clock.ms_since_midnight() < night_ends }

// Whether it's what is left of a night, after midnight.
pub fn When.is_tonight(self) -> Bool { self is :today(_, clock) and is_small_hours(clock) }

// The day that it's named for, so that early on Friday it's still Thursday night.
pub fn When.named_day(self) -> Date {
  if not @is_tonight() { return @day() }
  @day().plus_days(-1) else panic("no device's clock is at the start of the year 0")
}

// When a place that's open now stops letting guests in. `again` is its next opening today, if it
// has one.
pub type Shutting =
  | at(TimeOfDay, again: TimeOfDay?)
  | last_entry(TimeOfDay, again: TimeOfDay?)
  | not_listed
  | not_for_a_day

pub type Availability =
  | open_now(Shutting)
  | opens_at(TimeOfDay?, last_entry: TimeOfDay?)
  | full
  | past_last_entry(TimeOfDay)
  | over_for_today
  | over_for_tonight
  | not_on(Weekday)
  | closed_through(Date)

pub fn Availability.is_open(self) -> Bool { self is :open_now(_) | :opens_at(_, _) }

// `marked` is when it was last marked full, however long ago.
pub fn Schedule.availability(self, when: When, marked: LocalTime? = none) -> Availability {
  claim (result is :open_now(_) | :opens_at(_, _)) == can_be_visited(self, marked, when)
  claim (result is :open_now(_))
    == (when is :today(today, now)
      and is_open_at(self, today, now)
      and not is_full_at(self, marked, today, now))

  // It's said to be full just when that's all that's in the way. Any other reason stands.
  claim (result is :full)
    == (can_be_visited(self, none, when) and not can_be_visited(self, marked, when))
  claim if not can_be_visited(self, none, when) { result == @by_the_hours(when) }

  // No mark has any effect past its 4 AM, or once it's cleared.
  claim if marked is none { result == @by_the_hours(when) }
  claim every morning: Date {
    if marked is some(made)
        and instant(made.day, made.clock)
          < instant(morning, four_am)
          <= instant(when.day(), when.clock()) {
      result == @by_the_hours(when)
    }
  }

  unmarked = @by_the_hours(when)
  made = marked else return unmarked
  if not unmarked.is_open() or not @is_full(made, when.day(), when.clock()) { return unmarked }
  @way_in_after_mark(when, made) else :full
}

fn Schedule.way_in_after_mark(self, when: When, made: LocalTime) -> Availability? {
  proved require is_full_at(self, made, when.day(), when.clock())
  claim result is none | some(:opens_at(_, _))
  claim (result is not none) == can_be_visited(self, made, when)

  end = try @end_of_mark(made)
  proof open_after_mark(self, made, end, when)
  @next_way_in(when, after: end.ms_from(when.day()))
}

fn Schedule.by_the_hours(self, when: When) -> Availability {
  claim (result is :open_now(_) | :opens_at(_, _)) == can_be_visited(self, none, when)
  claim (result is :open_now(_)) == (when is :today(today, now) and is_open_at(self, today, now))

  // The reason that's given for being closed is true.
  claim if result is :closed_through(last) { @closed_through == last and when.day() <= last }
  claim if result is :not_on(weekday) {
    Int(weekday) + 1 == when.day().weekday()
      and every opening in @openings { not opening.days.has(weekday) }
  }

  claim if result is :over_for_today {
    any opening in @openings { begins_on(self, opening, when.day()) }
  }

  // A place whose doors are open is ruled out only by a last entry, which is one of its own.
  claim (result is :past_last_entry(_))
    == (when is :today(today, now)
      and not can_be_visited(self, none, when)
      and has_doors_open(self, today, now))
  claim if result is :past_last_entry(last) {
    any opening in @openings { opening.last_entry == last }
  }

  // In the small hours, a place that's shut says so, unless its closure is still running.
  claim (result is :over_for_tonight)
    == (when is :today(today, now)
      and now < four_am
      and not can_be_visited(self, none, when)
      and not has_doors_open(self, today, now)
      and if @closed_through is some(last) { last < today })

  (day, clock) = (when.day(), when.clock())
  proof open_now_or_later(self, day, clock)
  if when is :today(_, _) and @end_of_current(day, clock) is some((end, closes)) {
    return :open_now(@shutting(day, clock, end, closes))
  }

  if @next_way_in(when, after: clock.ms_since_midnight()) is some(found) { return found }
  if when is :today(_, _) and @missed_last_entry(day, clock) is some(last) {
    return :past_last_entry(last)
  }

  if @closed_through is some(last) and day <= last { return :closed_through(last) }
  if when.is_tonight() { return :over_for_tonight }
  if @openings_on(day).is_empty() { :not_on(weekday_of(day)) } else { :over_for_today }
}

// `after` counts milliseconds from the start of the day. Today, nobody can get in just then.
fn Schedule.next_way_in(self, when: When, after: Int) -> Availability? {
  require after >= 0
  claim result is none | some(:opens_at(_, _))
  claim (result is not none) == has_way_in_after(self, when, after)

  match when {
    :today(day, clock) => {
      next = try @next_opening_today(day, clock, after)
      its_day = day.plus_days(if next > clock { 0 } else { 1 })
      :opens_at(next, @last_entry_after(its_day, next))
    }
    :later(day, _) => {
      first = try @openings_on(day).filter(it => after < it.entry_end()).min_by(it => it.start())
      :opens_at(first.opens, @last_entry_after(day, first.opens))
    }
  }
}

// What the shelter's calendar and clock show at some moment.
pub data LocalTime { day: Date, clock: TimeOfDay }

// It's in the device's time zone, as that was then, since the clocks may have changed in the night.
pub fn local_time(at: Moment) -> LocalTime {
  local = at + (locale.utc_offset(at) else 0s)
  LocalTime { day: time.date(local), clock: time.time_of_day(local) }
}

// Whether a mark that it's full, which was made at `marked`, still lasts.
pub fn Schedule.is_full(self, marked: LocalTime, today: Date, now: TimeOfDay) -> Bool {
  claim result == is_full_at(self, marked, today, now)

  end = @end_of_mark(marked) else return true
  now.ms_since_midnight() < end.ms_from(today)
}

fn LocalTime.ms_from(self, day: Date) -> Int {
  start_of(@day) - start_of(day) + @clock.ms_since_midnight()
}

// A mark lasts until the next 4 AM, or until the place shuts at a listed time, if that's sooner.
// This is none only if the calendar ends first.
fn Schedule.end_of_mark(self, made: LocalTime) -> LocalTime? {
  claim if result is some(end) { ends_mark(self, made, end.day, end.clock) }
  claim every day: Date {
    every clock: TimeOfDay {
      if ends_mark(self, made, day, clock) {
        result is some(end) and instant(end.day, end.clock) <= instant(day, clock)
      }
    }
  }

  after = made.clock.ms_since_midnight()
  if is_small_hours(made.clock) {
    return LocalTime { ..made, clock: @first_shutting(made.day, after, night_ends) else daybreak }
  }

  if @first_shutting(made.day, after, ms_per_day) is some(clock) {
    return LocalTime { ..made, clock }
  }

  morrow = try made.day.plus_days(1)
  LocalTime { day: morrow, clock: @first_shutting(morrow, -1, night_ends) else daybreak }
}

fn Schedule.first_shutting(self, day: Date, after: Int, before: Int) -> TimeOfDay? {
  claim if result is some(first) {
    after < first.ms_since_midnight() < before and shuts_at(self, day, first)
  }

  claim every clock: TimeOfDay {
    if after < clock.ms_since_midnight() < before and shuts_at(self, day, clock) {
      result is some(first) and first.ms_since_midnight() <= clock.ms_since_midnight()
    }
  }

  @closings_on(day)
    .filter(it => after < it.ms_since_midnight() < before and not @is_under_way(day, it))
    .filter(it => not (it == last_minute and @opens_next_midnight(day)))
    .min_by(it => it.ms_since_midnight())
}

// People write 11:59 PM for the end of the day, so a place that opens a minute later hasn't shut.
const last_minute = TimeOfDay.from_ms_since_midnight(ms_per_day - 1m.ms())

fn Schedule.opens_next_midnight(self, day: Date) -> Bool {
  claim result == reopens_at_midnight(self, day)

  @openings_after(day).any(it => it.opens is not none and it.start() == 0)
}

fn Schedule.closings_on(self, day: Date) -> List<TimeOfDay> {
  claim every clock: TimeOfDay { result.has(clock) == is_closing_time(self, day, clock) }

  closings(@openings_before(day), overnight: true) + closings(@openings_on(day), overnight: false)
}

fn closings(openings: [Opening], overnight: Bool) -> List<TimeOfDay> {
  claim every clock: TimeOfDay {
    result.has(clock) == any it in openings {
      it.opens is some(opens) and it.closes == clock and overnight == (clock <= opens)
    }
  }

  openings.filter_map(it => if overnight == (it.end() >= ms_per_day) { it.closing() } else { none })
}

// Whether some opening has begun and not closed, even if it's past its last entry.
fn Schedule.is_under_way(self, day: Date, clock: TimeOfDay) -> Bool {
  claim result == has_doors_open(self, day, clock)

  now = clock.ms_since_midnight()
  @openings_on(day).any(it => it.start() <= now < it.end())
    or @openings_before(day).any(it => now + ms_per_day < it.end())
}

// Each has the last closed day. After its midnight, only the rest of that night is still closed.
pub type Closure = through(Date) | night_of(Date)

// Gives the closure to show with its hours.
pub fn Schedule.closure(self, today: Date, now: TimeOfDay) -> Closure? {
  claim every last: Date {
    (result == Closure.through(last)) == (@closed_through == last and today <= last)
      and (result == Closure.night_of(last))
        == (@closed_through == last and would_run_on(self, last, today, now))
  }

  // If the hours say that it's open, and no closure is shown, then it is.
  claim if result is none and has_doors_open(Schedule { openings: @openings }, today, now) {
    has_doors_open(self, today, now)
  }

  last = try @closed_through
  if today <= last { return :through(last) }
  canceled = @openings.filter(it => it.days.has(weekday_of(last)))
  passed = LocalTime { day: today, clock: now }.ms_from(last)
  if canceled.any(it => passed < it.end()) { :night_of(last) } else { none }
}

// An opening on a particular day.
pub data Chance { day: Date, opens: TimeOfDay? }

// With no opening time, it counts as beginning at 4 AM.
pub fn Chance.begins(self) -> Int {
  start_of(@day) + (@opens?.ms_since_midnight() else night_ends)
}

// Gives the first opening that begins at or after the next 4 AM, past any closure. One that begins
// earlier on that calendar day, and still lets guests in at 4 AM, counts as beginning then.
pub fn Schedule.next_chance(self, today: Date, now: TimeOfDay) -> Chance? {
  // It's when an opening begins, or else it's the next 4 AM, in one that began since midnight.
  claim if result is some(chance) {
    any opening in @openings {
      begins_on(self, opening, chance.day)
        and (opening.opens == chance.opens
          or (chance.opens == four_am
            and today.plus_days(if now < four_am { 0 } else { 1 }) == chance.day
            and opening.opens is some(opens)
            and opens < four_am
            and covers(self, opening, chance.day, four_am)))
    }
  }

  // Nobody is told to come back at a time when they wouldn't be let in.
  claim if result is some(chance) { is_open_at(self, chance.day, chance.opens else four_am) }

  morning = try today.plus_days(if is_small_hours(now) { 0 } else { 1 })
  first_day = if @closed_through is some(last) { max(morning, last) } else { morning }
  for ahead in 0..=7 {
    day = try first_day.plus_days(ahead)
    chances = @openings_on(day)
      .map(it => Chance { day, opens: if day == morning { it.opens_by_day() } else { it.opens } })
      .filter(it => it.begins() >= start_of(morning) + night_ends)
    if chances.min_by(it => it.begins()) is some(first) { return first }
  }

  none
}

// Its opening time, or 4 AM if it opens before then and is still letting guests in.
fn Opening.opens_by_day(self) -> TimeOfDay? {
  claim result
    == if @opens is some(opens) and opens < four_am and not is_over_by(self, four_am) {
      some(four_am)
    } else {
      @opens
    }

  if @opens is not none and @start() < night_ends < @entry_end() { daybreak } else { @opens }
}

// Gives the first listed opening time between `after` and the end of today. `after` counts
// milliseconds from the start of `day`.
fn Schedule.next_opening_today(self, day: Date, clock: TimeOfDay, after: Int) -> TimeOfDay? {
  require after >= 0
  claim (result is not none) == opens_later_today(self, day, clock, after)

  if is_small_hours(clock) { return @first_opening_between(day, after, night_ends) }
  if @first_opening_between(day, after, ms_per_day) is some(opens) { return opens }
  @first_opening_between(try day.plus_days(1), after - ms_per_day, night_ends)
}

fn Schedule.first_opening_between(self, day: Date, after: Int, before: Int) -> TimeOfDay? {
  claim (result is not none) == any opening in @openings {
    begins_on(self, opening, day)
      and opening.opens is some(opens)
      and after < opens.ms_since_midnight() < before
  }

  listed = @openings_on(day).filter(it => it.opens is not none and after < it.start() < before)
  listed.min_by(it => it.start())?.opens
}

// Of the openings that are letting guests in, gives when the last stops, and its closing time as
// it's listed.
fn Schedule.end_of_current(self, day: Date, clock: TimeOfDay) -> (Int, TimeOfDay?)? {
  claim (result is not none) == is_open_at(self, day, clock)

  now = clock.ms_since_midnight()
  begun_today =
    @openings_on(day).filter(it => it.start() <= now).map(it => (it.entry_end(), it.closing()))
  begun_yesterday = @openings_before(day).map(it => (it.entry_end() - ms_per_day, it.closing()))
  latest = try (begun_today + begun_yesterday).max_by(it => it.0)
  if now < latest.0 { latest } else { none }
}

// Guests can get in through any opening that begins by the time that they no longer could.
// Tomorrow's count only if both of their times are listed, since a blank one is only a guess.
fn Schedule.shutting(
  self,
  day: Date,
  clock: TimeOfDay,
  first_end: Int,
  first_closes: TimeOfDay?,
) -> Shutting {
  today = @openings_on(day).sorted_by(it => it.start())
  tomorrow = @openings_after(day)
    .filter(it => it.opens is not none and it.closes is not none)
    .sorted_by(it => it.start())

  var end = first_end, closes = first_closes
  for (offset, opening) in today.map(it => (0, it)) + tomorrow.map(it => (ms_per_day, it)) {
    if offset + opening.start() <= end < offset + opening.entry_end() {
      (end, closes) = (offset + opening.entry_end(), opening.closing())
    }
  }

  if end > clock.ms_since_midnight() + ms_per_day { return :not_for_a_day }
  again = @next_opening_today(day, clock, after: end)
  if @last_entries_around(day).first_where(it => it.0 == end) is some((_, last)) {
    return :last_entry(last, again)
  }

  :at(closes else return :not_listed, again)
}

// Gives the last entry that ends the stretch which opens then, if one does.
fn Schedule.last_entry_after(self, its_day: Date?, opens: TimeOfDay?) -> TimeOfDay? {
  (day, clock) = (try its_day, try opens)
  (end, closes) = try @end_of_current(day, clock)
  if @shutting(day, clock, end, closes) is :last_entry(last, _) { last } else { none }
}

// While the place is still open, gives the latest last entry that has passed.
fn Schedule.missed_last_entry(self, day: Date, clock: TimeOfDay) -> TimeOfDay? {
  claim if result is some(last) {
    has_doors_open(self, day, clock) and any opening in @openings { opening.last_entry == last }
  }

  claim if has_doors_open(self, day, clock) and not is_open_at(self, day, clock) {
    result is not none
  }

  if not @is_under_way(day, clock) { return none }
  now = clock.ms_since_midnight()
  @last_entries_around(day).filter(it => it.0 <= now).max_by(it => it.0).map(it => it.1)
}

// Those of this day and the days on either side, each with its milliseconds from this one's start.
fn Schedule.last_entries_around(self, day: Date) -> List<(Int, TimeOfDay)> {
  claim every (_, last) in result {
    any opening in @openings { opening.last_entry == last }
  }

  claim every clock: TimeOfDay {
    if has_doors_open(self, day, clock) and not is_open_at(self, day, clock) {
      any (at, _) in result { at <= clock.ms_since_midnight() }
    }
  }

  last_entries(@openings_before(day), -ms_per_day)
    + last_entries(@openings_on(day), 0)
    + last_entries(@openings_after(day), ms_per_day)
}

fn last_entries(openings: [Opening], offset: Int) -> List<(Int, TimeOfDay)> {
  claim every (_, last) in result {
    any opening in openings { opening.last_entry == last }
  }

  claim every it in openings {
    if it.cutoff() is some(last) { result.has((offset + it.entry_end(), last)) }
  }

  openings.filter_map(it => it.cutoff().map(last => (offset + it.entry_end(), last)))
}

fn Schedule.openings_on(self, day: Date) -> List<Opening> {
  claim every opening: Opening {
    result.has(opening) == (@openings.has(opening) and begins_on(self, opening, day))
  }

  if @closed_through is some(last) and day <= last { return [] }
  @openings.filter(opening => opening.days.has(weekday_of(day)))
}

fn Schedule.openings_before(self, day: Date) -> List<Opening> {
  @openings_on(day.plus_days(-1) else return [])
}

fn Schedule.openings_after(self, day: Date) -> List<Opening> {
  @openings_on(day.plus_days(1) else return [])
}

// A closing time alone can't be saved now, but an older entry may have one. It could mean a
// breakfast or a night's stay, so it isn't used.
fn Opening.closing(self) -> TimeOfDay? {
  if @opens is none { none } else { @closes }
}

// No saved last entry is stray, but the type allows one.
fn Opening.cutoff(self) -> TimeOfDay? {
  if @has_stray_last_entry() { none } else { @last_entry }
}

const ms_per_day = 24h.ms()

// To compare times on different days, they're counted in milliseconds from the start of 1970.
fn start_of(day: Date) -> Int { Int(day.day_number()) * ms_per_day }

// These count milliseconds from the midnight before it opens.
fn Opening.start(self) -> Int { @opens?.ms_since_midnight() else 0 }

fn Opening.end(self) -> Int { @reaches(@closing() else return ms_per_day) }
fn Opening.entry_end(self) -> Int { @reaches(@cutoff() else return @end()) }

// When a clock next shows this time, after it has opened.
fn Opening.reaches(self, clock: TimeOfDay) -> Int {
  ms = clock.ms_since_midnight()
  if ms <= @start() { ms + ms_per_day } else { ms }
}

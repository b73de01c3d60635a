import ./helpers { at, march, on, open_on }

test "a lunch is open from the minute that it starts, and not at the minute that it ends" {
  lunch = open_on([:monday], 12, 14)
  expect lunch.availability(:today(on(march(1), at(11, 59)))) == :opens_at(at(12), none)
  expect lunch.availability(:today(on(march(1), at(12)))) == :open_now(:at(at(14), none))
  expect lunch.availability(:today(on(march(1), at(14)))) == :over_for_today
  expect lunch.availability(:today(on(march(2), at(13)))) == :not_on(:tuesday)
  expect lunch.availability(:later(on(march(8), at(0)))) == :opens_at(at(12), none)
}

test "Sunday's night shelter is open early on Monday, but isn't a plan for Monday" {
  shelter = open_on([:sunday], 19, 7)
  expect shelter.availability(:today(on(march(1), at(1)))) == :open_now(:at(at(7), none))
  expect shelter.availability(:today(on(march(1), at(7)))) == :not_on(:monday)
  expect shelter.availability(:later(on(march(1), at(0)))) == :not_on(:monday)
}

test "a shelter that's still open in the morning says when it opens for tonight" {
  shelter = open_on(Weekday.all, 19, 7)
  expect shelter.availability(:today(on(march(1), at(6)))) == :open_now(:at(at(7), at(19)))
  expect shelter.availability(:today(on(march(1), at(20)))) == :open_now(:at(at(7), none))
}

test "a service with days but no hours is open all of those days" {
  schedule = Schedule { openings: [Opening { id: 1, days: [:monday] }] }
  expect schedule.availability(:today(on(march(1), each(at(0), at(23, 59)))))
    == :open_now(:not_listed)
  expect schedule.availability(:today(on(march(2), at(0)))) == :over_for_tonight
}

test "a closing time alone counts for nothing, and an opening time alone never runs overnight" {
  until_seven = Schedule { openings: [Opening { id: 1, days: Weekday.all, closes: at(7) }] }
  expect until_seven.availability(:today(on(march(1), each(at(3), at(20)))))
    == :open_now(:not_listed)

  from_seven = Schedule { openings: [Opening { id: 1, days: Weekday.all, opens: at(19) }] }
  expect from_seven.availability(:today(on(march(1), at(0, 30)))) == :over_for_tonight
}

test "a place is said to open again only if that's before the next 4 AM" {
  openings = [(21, 23), (1, 2), (3, 4), (5, 6)].map(((opens, closes)) => Opening {
    id: opens,
    days: Weekday.all,
    opens: at(opens),
    closes: at(closes),
  })

  schedule = Schedule { openings }
  expect schedule.availability(:today(on(march(1), at(22)))) == :open_now(:at(at(23), at(1)))
  expect schedule.availability(:today(on(march(2), at(1)))) == :open_now(:at(at(2), at(3)))
  expect schedule.availability(:today(on(march(2), at(3)))) == :open_now(:at(at(4), none))
  expect schedule.availability(:later(on(march(2), at(2)))) == :opens_at(at(3), none)
}

test "between two sittings the next one is given, whatever order they were entered in" {
  sittings = [18, 7, 12].map(hour => Opening {
    id: hour,
    days: [:monday],
    opens: at(hour),
    closes: at(hour + 1),
  })

  expect Schedule { openings: sittings }.availability(:today(on(march(1), at(9))))
    == :opens_at(at(12), none)
}

test "a place whose hours overlap is open until the last of them ends" {
  hours = [(7, 13), (12, 16), (15, 17), (19, 21)].map(((opens, closes)) => Opening {
    id: opens,
    days: [:monday],
    opens: at(opens),
    closes: at(closes),
  })

  expect Schedule { openings: hours }.availability(:today(on(march(1), at(9))))
    == :open_now(:at(at(17), at(19)))
}

test "a closure covers its last day and that night, and then ends by itself" {
  shelter = Schedule { ..open_on(Weekday.all, 19, 7), closed_through: march(3) }
  expect shelter.availability(:today(on(march(3), at(20)))) == :closed_through(march(3))
  expect shelter.availability(:today(on(march(4), at(1)))) == :over_for_tonight
  expect shelter.availability(:today(on(march(4), at(4)))) == :opens_at(at(19), none)
  expect shelter.availability(:later(on(march(4), at(0)))) == :opens_at(at(19), none)
}

// Each is its opening hour, its closing hour and any last entry.
fn mondays(hours: [(Int, Int, TimeOfDay?)]) -> Schedule {
  openings = hours.map(((opens, closes, last_entry)) => Opening {
    id: opens,
    days: [:monday],
    opens: at(opens),
    closes: at(closes),
    last_entry,
  })

  Schedule { openings }
}

test "of several last entries the latest is named, until the whole place closes" {
  hall = mondays([(17, 6, at(23)), (19, 2, at(1))])
  expect hall.availability(:today(on(march(2), each(at(1), at(3), at(5, 59)))))
    == :past_last_entry(at(1))
  expect hall.availability(:today(on(march(2), at(6)))) == :not_on(:tuesday)
}

test "a last entry is named even if another opening closes just then" {
  hall = mondays([(17, 21, none), (19, 7, at(21))])
  expect hall.availability(:today(on(march(1), at(9)))) == :opens_at(at(17), at(21))
  expect hall.availability(:today(on(march(1), at(20)))) == :open_now(:last_entry(at(21), none))
}

test "a closure is shown until the last of that night's openings would have closed" {
  hall = Schedule { ..mondays([(17, 6, at(21)), (19, 2, none)]), closed_through: march(1) }
  expect hall.closure(on(march(1), at(23, 59))) == Closure.through(march(1))
  expect hall.closure(on(march(2), each(at(0), at(2), at(5, 59)))) == Closure.night_of(march(1))
  expect hall.closure(on(march(2), at(6))) is none and hall.closure(on(march(3), at(1))) is none
}

test "a closure goes at midnight if its last day's hours end by then" {
  (opens, closes) = each<(TimeOfDay?, TimeOfDay?)>((at(19), at(0)), (at(19), none), (none, at(7)))
  hall = Schedule { openings: [listed(Weekday.all, opens, closes)], closed_through: march(1) }
  expect hall.closure(on(march(2), at(0))) is none
}

type Hour = Int where 0 <= it <= 23
data Shift { day: Weekday, opens: Hour, closes: Hour }

test "it agrees with marking off a week's hours one at a time" (
  shifts: [Shift; 3],
  today: Weekday,
  now: Hour,
) {
  var is_open = List.filled(7 * 24, false)
  for shift in shifts {
    var hour = Int(shift.day) * 24 + shift.opens
    loop {
      is_open[hour] = true
      hour = (hour + 1) % is_open.size
      if hour % 24 == shift.closes { break }
    }
  }

  openings =
    shifts.map(it => Opening { id: 1, days: [it.day], opens: at(it.opens), closes: at(it.closes) })
  found = Schedule { openings }.availability(:today(on(march(1 + Int(today)), at(now, 30))))
  two_weeks = is_open + is_open
  end = if now < 4 { 4 } else { 28 }
  rest_of_today = two_weeks[Int(today) * 24 + now..Int(today) * 24 + end]
  expect (found is :open_now(_)) == rest_of_today[0]
  expect found.is_open() == rest_of_today.has(true)
}

// Few times are drawn, so that openings often meet, overlap or miss each other by a minute.
table Sign        | minute: Int? {
  blank           | none
  midnight        | 0
  past_midnight   | 1
  two             | 2 * 60
  before_four     | 3 * 60 + 59
  four            | 4 * 60
  before_seven    | 6 * 60 + 59
  seven           | 7 * 60
  noon            | 12 * 60
  half_past_noon  | 12 * 60 + 30
  evening         | 19 * 60
  before_midnight | 23 * 60 + 59
}

data Posted { days: Days, opens: Sign, closes: Sign, last_entry: Sign }
type Notice = List<Posted> where 1 <= it.size <= 4

// Days are counted from Monday, December 27, so the second week is in another year.
type DayCount = Int where -2 <= it <= 8

fn date_of(day: Int) -> Date {
  Date { year: 2027, month: 12, day: 27 }.plus_days(day) else never
}

fn named(day: Int) -> Weekday { Weekday.all[day.floor_mod(7)] }
fn time_of(minute: Int) -> TimeOfDay { at(minute / 60, minute % 60) }

const day_long = 24 * 60

fn next_four_am(after: Int) -> Int {
  var minute = after + 1
  while minute.floor_mod(day_long) != 4 * 60 { minute += 1 }
  minute
}

// How long after opening its last entry comes, if a clock shows that before it shows the closing.
fn Posted.minutes_to_last_entry(self) -> Int? {
  (opens, closes) = (try @opens.minute, try @closes.minute)
  for passed in 1..day_long {
    shown = (opens + passed) % day_long
    if shown == closes { break }
    if shown == @last_entry.minute { return passed }
  }

  none
}

// An Availability, with its times in minutes since midnight.
type Told =
  | open_now(until: Int, again: Int?)
  | last_entry(Int, again: Int?)
  | stays_open
  | opens_at(Int, last_entry: Int?)
  | full
  | past_last_entry(Int)
  | over
  | over_for_tonight
  | not_on(Weekday)
  | closed_through(Date)

fn told(found: Availability) -> Told {
  match found {
    :open_now(:at(until, again)) => :open_now(minute_of(until), again.map(it => minute_of(it)))
    :open_now(:last_entry(last, again)) =>
      :last_entry(minute_of(last), again.map(it => minute_of(it)))
    :open_now(:not_listed) => panic("a blank closing time is compared by itself")
    :open_now(:not_for_a_day) => :stays_open
    :opens_at(start, last) => :opens_at(minute_of(start), last.map(it => minute_of(it)))
    :full => :full
    :past_last_entry(last) => :past_last_entry(minute_of(last))
    :over_for_today => :over
    :over_for_tonight => :over_for_tonight
    :not_on(day) => :not_on(day)
    :closed_through(last) => :closed_through(last)
  }
}

fn minute_of(time: TimeOfDay?) -> Int { Int(time?.hour else 0) * 60 + (time?.minute else 0) }

// What the doors do, counting minutes from the start of one day. `own` has when each of that day's
// openings starts and stops letting guests in, and whether its start is listed. `starts` has every
// listed opening time from that day on. `open` is for getting in, and `lit` for not having shut.
data Doors {
  day: Int,
  last_closed: DayCount?,
  own: List<(Int, Int, Bool)> = [],
  starts: List<Int> = [],
  last_entries: List<Int> = [],
  closings: List<Int> = [],
  open: List<Bool>,
  lit: List<Bool>,
}

fn watch_doors(notice: Notice, last_closed: DayCount?, day: Int) -> Doors {
  shut = List.filled(3 * day_long, false)
  var doors = Doors { day, last_closed, open: shut, lit: shut }
  for begun in [day - 1, day, day + 1] {
    if last_closed is some(last) and begun <= last { continue }
    for posted in notice.filter(it => it.days.has(named(begun))) {
      start = (begun - day) * day_long + (posted.opens.minute else 0)
      if begun >= day and posted.opens != :blank { doors.starts.push(start) }

      // Nobody is told that a place stays open into tomorrow's hours unless they're known.
      if begun > day and (posted.opens is :blank or posted.closes is :blank) { continue }
      closes = if posted.opens is :blank { 0 } else { posted.closes.minute else 0 }
      last_entry = posted.minutes_to_last_entry().map(it => start + it)
      if last_entry is some(last) { doors.last_entries.push(last) }
      var minute = start, is_letting_in = true
      loop {
        if minute == last_entry { is_letting_in = false }
        if minute >= 0 { doors.lit[minute] = true }
        if minute >= 0 and is_letting_in { doors.open[minute] = true }
        minute += 1
        if minute.floor_mod(day_long) == closes { break }
      }

      if posted.opens != :blank and posted.closes != :blank { doors.closings.push(minute) }
      if begun == day {
        doors.own.push((start, last_entry else minute, posted.opens != :blank))
      }
    }
  }

  doors
}

fn Doors.last_entry_from(self, start: Int) -> Int? {
  var until = start
  while @open[until] { until += 1 }
  if until - start <= day_long and @last_entries.has(until) { until % day_long } else { none }
}

fn Doors.tell_today(self, now: Int, tomorrow: Doors) -> Told {
  end = next_four_am(now)
  if @open[now] {
    var until = now + 1
    while @open[until] { until += 1 }
    if until - now > day_long { return :stays_open }
    again = @starts.filter(it => until < it < end).min().map(it => it % day_long)
    if @last_entries.has(until) { return :last_entry(until % day_long, again) }
    return :open_now(until % day_long, again)
  }

  if @first_between(now, end, tomorrow) is some(found) { return found }
  if @lit[now] {
    last = @last_entries.filter(it => it <= now).max() else panic("only a last entry does that")
    return :past_last_entry(last.floor_mod(day_long))
  }

  @why_shut(is_tonight: end < day_long)
}

fn Doors.first_between(self, after: Int, before: Int, tomorrow: Doors) -> Told? {
  next = try @starts.filter(it => after < it < before).min()
  its_doors = if next < day_long { self } else { tomorrow }
  :opens_at(next % day_long, its_doors.last_entry_from(next % day_long))
}

fn Doors.end_of_mark(self, made: Int, tomorrow: Doors) -> Int {
  for minute in made + 1..next_four_am(made) {
    is_lit = if minute < day_long { @lit[minute] } else { tomorrow.lit[minute - day_long] }
    runs_on = minute == day_long - 1 and @starts.has(day_long)
    if @closings.has(minute) and not is_lit and not runs_on { return minute }
  }

  next_four_am(made)
}

fn Doors.tell_later(self, from: Int) -> Told {
  if @own.filter(it => from < it.1).min_by(it => it.0) is some((start, _, is_listed)) {
    return :opens_at(start, if is_listed { @last_entry_from(start) } else { none })
  }

  @why_shut(is_tonight: false)
}

fn Doors.why_shut(self, is_tonight: Bool) -> Told {
  if @last_closed is some(last) and @day <= last { return :closed_through(date_of(last)) }
  if is_tonight { return :over_for_tonight }
  if @own.is_empty() { :not_on(named(@day)) } else { :over }
}

fn schedule_of(notice: Notice, last_closed: DayCount?) -> Schedule {
  openings = notice.map(posted => Opening {
    id: 1,
    days: posted.days,
    opens: posted.opens.minute.map(time_of),
    closes: posted.closes.minute.map(time_of),
    last_entry: posted.last_entry.minute.map(time_of),
  })

  Schedule { openings, closed_through: last_closed.map(date_of) }
}

test "it agrees with watching the doors a minute at a time, on each day of a week" (
  notice: Notice,
  last_closed: DayCount?,
) {
  schedule = schedule_of(notice, last_closed)
  for day in 0..=7 {
    doors = watch_doors(notice, last_closed, day)
    tomorrow = watch_doors(notice, last_closed, day + 1)
    for now in Sign.all.filter_map(sign => sign.minute) {
      (date, clock) = (date_of(day), time_of(now))
      found = schedule.availability(:today(on(date, clock)))
      if found is :open_now(:not_listed) {
        // "Open today" quotes no times, so it doesn't say when the place opens again.
        expect doors.tell_today(now, tomorrow) is :open_now(0, _)
        expect notice.any(
          it => it.days.has(named(day)) and (it.opens is :blank or it.closes is :blank)
        )
      } else {
        expect told(found) == doors.tell_today(now, tomorrow)
      }

      if now < 4 * 60 {
        expect told(schedule.availability(:later(on(date, clock)))) == doors.tell_later(now)
      }
    }
  }
}

// Some of the times are before the mark, as on a device whose clock is behind the server's.
test "a mark agrees with watching the doors until they shut or it's 4 AM" (
  notice: Notice,
  last_closed: DayCount?,
  day: DayCount,
) {
  schedule = schedule_of(notice, last_closed)
  doors = [0, 1, 2].map(ahead => watch_doors(notice, last_closed, day + ahead))
  minutes = Sign.all.filter_map(sign => sign.minute)
  for made in minutes {
    marked = on(date_of(day), time_of(made))
    for ahead in [0, 1] {
      free = doors[0].end_of_mark(made, doors[1]) - ahead * day_long
      for now in minutes {
        (date, clock) = (date_of(day + ahead), time_of(now))
        expect schedule.is_full(marked, on(date, clock)) == (now < free)
        today = doors[ahead].first_between(free, next_four_am(now), doors[ahead + 1]) else :full
        later = doors[ahead].tell_later(free)
        for (when, while_full) in [
          (When.today(on(date, clock)), today),
          (When.later(on(date, clock)), if later is :over { Told.full } else { later }),
        ] {
          (found, unmarked) = (schedule.availability(when, marked), schedule.availability(when))
          if now < free and unmarked.is_open() {
            expect told(found) == while_full
          } else {
            expect found == unmarked
          }
        }
      }
    }
  }
}

type Minute = Int where 0 <= it < day_long

fn listed(days: Days, opens: TimeOfDay?, closes: TimeOfDay?) -> Opening {
  Opening { id: 1, days, opens, closes }
}

test "however a night's unbroken hours are written, a full place isn't offered before 4 AM" (
  made: Minute,
) {
  evening_ends = each(some(at(23, 59)), some(at(0)), none)
  morning_ends = each(some(at(4)), some(at(23, 59)), some(at(0)), none)
  schedule = Schedule {
    openings: [listed([:monday], at(0), evening_ends), listed([:tuesday], at(0), morning_ends)],
  }

  marked = on(march(1), time_of(made))
  for now in made..next_four_am(made) {
    when = When.today(on(march(1 + now / day_long), time_of(now % day_long)))
    expect schedule.availability(when, marked) is :full
  }
}

test "any other gap still ends a mark" {
  (closes, next) = each(
    (at(23, 58), listed([:tuesday], at(0), at(7))),
    (at(23, 59), listed([:tuesday], at(0, 1), at(7))),
    (at(23, 59), listed([:wednesday], at(0), at(7))),
    (at(23, 59), listed([:tuesday], none, none)),
    (at(22, 59), listed([:monday], at(23), at(7))),
  )

  schedule = Schedule { openings: [listed([:monday], at(0), closes), next] }
  expect not schedule.is_full(on(march(1), at(22)), on(march(1), closes))
}

test "the next chance agrees with listing three weeks of openings" (
  notice: Notice,
  last_closed: DayCount?,
) {
  var starts = List<(Int, Chance)>()
  for day in 0..21 {
    if last_closed is some(last) and day <= last { continue }
    for posted in notice.filter(it => it.days.has(named(day))) {
      chance = Chance { day: date_of(day), opens: posted.opens.minute.map(time_of) }
      starts.push((day * day_long + (posted.opens.minute else 240), chance))
    }
  }

  schedule = schedule_of(notice, last_closed)
  for day in 0..=7 {
    for now in [0, 4 * 60 - 1, 4 * 60, day_long - 1] {
      morning = next_four_am(day * day_long + now)
      var left = starts.filter(it => it.0 >= morning)
      its_day = morning / day_long
      doors = watch_doors(notice, last_closed, its_day)
      if doors.own.any(((start, end, is_listed)) => is_listed and start < 4 * 60 < end) {
        left.push((morning, Chance { day: date_of(its_day), opens: at(4) }))
      }

      soonest = left.map(it => it.0).min() else panic("it opens every week")
      expect schedule.next_chance(on(date_of(day), time_of(now))) is some(found)
        and left.has((soonest, found))
    }
  }
}

test "an opening counts from the next 4 AM only if it began since midnight and still lets guests in" {
  late_on_sunday = on(Date.of(2027, 2, 28) else never, at(23))
  now = each(late_on_sunday, on(march(1), at(3)))
  at_four = Chance { day: march(1), opens: at(4) }
  expect mondays([(0, 0, none)]).next_chance(now) == at_four
  expect mondays([(2, 12, at(4, 1))]).next_chance(now) == at_four
  expect mondays([each((2, 12, some(at(4))), (2, 4, none))]).next_chance(now)
    == Chance { day: march(8), opens: at(2) }
  expect open_on([:sunday], 23, 12).next_chance(now) == Chance { day: march(7), opens: at(23) }

  closed = Schedule { ..open_on(Weekday.all, 2, 12), closed_through: march(1) }
  expect closed.next_chance(now) == Chance { day: march(2), opens: at(2) }
}

test "a place that's closed to the end of the calendar has no next chance" {
  gone = Schedule { ..open_on(Weekday.all, 19, 7), closed_through: Date.of(9999, 12, 31) }
  expect gone.next_chance(on(march(1), at(9))) is none
}

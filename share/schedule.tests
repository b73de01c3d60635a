// March 1, 2027 is a Monday.
fn march(day: Int) -> Date { Date.of(2027, 3, day) else panic("March has that day") }

pub fn at(hour: Int, minute: Int = 0) -> TimeOfDay {
  TimeOfDay.of(hour, minute, 0) else panic("a clock shows that time")
}

pub fn open_on(days: Days, opens: Int, closes: Int) -> Schedule {
  Schedule { openings: [Opening { id: 1, days, opens: at(opens), closes: at(closes) }] }
}

test "a lunch is open from the minute that it starts, and not at the minute that it ends" {
  lunch = open_on([:monday], 12, 14)
  expect lunch.availability(:today(march(1), at(11, 59))) == :opens_at(at(12))
  expect lunch.availability(:today(march(1), at(12))) == :open_now(at(14), none)
  expect lunch.availability(:today(march(1), at(14))) == :over_for_today
  expect lunch.availability(:today(march(2), at(13))) == :not_on(:tuesday)
  expect lunch.availability(:later(march(8))) == :opens_at(at(12))
}

test "Sunday's night shelter is open early on Monday, but isn't a plan for Monday" {
  shelter = open_on([:sunday], 19, 7)
  expect shelter.availability(:today(march(1), at(1))) == :open_now(at(7), none)
  expect shelter.availability(:today(march(1), at(7))) == :not_on(:monday)
  expect shelter.availability(:later(march(1))) == :not_on(:monday)
}

test "a shelter that's still open in the morning says when it opens for tonight" {
  shelter = open_on(Weekday.all, 19, 7)
  expect shelter.availability(:today(march(1), at(6))) == :open_now(at(7), at(19))
  expect shelter.availability(:today(march(1), at(20))) == :open_now(at(7), none)
}

test "a service with days but no hours is open all of those days" {
  schedule = Schedule { openings: [Opening { id: 1, days: [:monday] }] }
  expect schedule.availability(:today(march(1), each(at(0), at(23, 59)))) == :open_now(none, none)
  expect schedule.availability(:today(march(2), at(0))) == :not_on(:tuesday)
}

test "between two sittings the next one is given, whatever order they were entered in" {
  sittings = [18, 7, 12].map(hour => Opening {
    id: hour,
    days: [:monday],
    opens: at(hour),
    closes: at(hour + 1),
  })

  expect Schedule { openings: sittings }.availability(:today(march(1), at(9))) == :opens_at(at(12))
}

test "a closure covers its last day and that night, and then ends by itself" {
  shelter = Schedule { ..open_on(Weekday.all, 19, 7), closed_through: march(3) }
  expect shelter.availability(:today(march(3), at(20))) == :closed_through(march(3))
  expect shelter.availability(:today(march(4), at(1))) == :opens_at(at(19))
  expect shelter.availability(:later(march(4))) == :opens_at(at(19))
}

type Hour = Int where 0 <= it <= 23
data Shift { day: Weekday, opens: Hour, closes: Hour }

test "it agrees with marking off a week's hours one at a time" (
  shifts: [Shift; 3],
  today: Weekday,
  now: Hour,
) {
  var is_open = List.filled(7 * 24, false)
  for shift in shifts {
    var hour = Int(shift.day) * 24 + shift.opens
    loop {
      is_open[hour] = true
      hour = (hour + 1) % is_open.size
      if hour % 24 == shift.closes { break }
    }
  }

  openings =
    shifts.map(it => Opening { id: 1, days: [it.day], opens: at(it.opens), closes: at(it.closes) })
  found = Schedule { openings }.availability(:today(march(1 + Int(today)), at(now, 30)))
  rest_of_today = is_open[Int(today) * 24 + now..(Int(today) + 1) * 24]
  expect (found is :open_now(_, _)) == rest_of_today[0]
  expect found.is_open() == rest_of_today.has(true)
}

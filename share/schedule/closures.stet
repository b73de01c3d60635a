// How long a spell of closed days is shown with a service's hours.
part of schedule

// Each has the last closed day. After its midnight, only the rest of that night is still closed.
pub type Closure = through(Date) | night_of(Date)

// Gives the closure to show with its hours.
pub fn Schedule.closure(self, now: LocalTime) -> Closure? {
  claim every last: Date {
    (result == Closure.through(last)) == (@closed_through == last and now.day <= last)
      and (result == Closure.night_of(last))
        == (@closed_through == last and would_run_on(self, last, now.day, now.clock))
  }

  // If the hours say that it's open, and no closure is shown, then it is.
  claim if result is none and has_doors_open(Schedule { openings: @openings }, now.day, now.clock) {
    has_doors_open(self, now.day, now.clock)
  }

  last = try @closed_through
  if now.day <= last { return :through(last) }
  if @listed_on(last).any(it => now.instant() < it.end) { :night_of(last) } else { none }
}

// One day of one service: whether its downtime crosses a threshold, and whether a window has a part
// in that.
import time { Date }
import ./spans { covered_count, Minute, minutes_covered, Span }

// A threshold, as it falls on one day.
pub data Period { span: Span, tolerated_minutes: Size }

pub data CourtDay { date: Date, span: Span, is_closed: Bool, periods: List<Period> }
  where every period in periods { span.contains(period.span) }

pub type Day {
  pub readonly court: Frozen<CourtDay>,
  pub readonly deadlines: Size,        // how many are due on this day, before any extension
  pub readonly confirmed: List<Span>,  // outages, as far as they're known to have happened
  pub readonly expected: List<Span>,   // booked windows, and outages up to their estimated ends
  pub readonly has_estimate: Bool,     // whether an outage's estimate has any minute of the day
  pub readonly is_protected: Bool,     // by a certificate, whatever the records now say
  pub readonly is_disrupted: Bool,     // worked out once, since a ranking asks for each window
}
  claim @is_disrupted == disrupts(@confirmed + @expected, @court.is_closed, @court.periods)

pub spec fn exceeds(down: [Span], period: Period) -> Bool {
  covered_count(down, period.span.start, period.span.end) > period.tolerated_minutes
}

// Downtime disrupts an open day if it exceeds what any threshold tolerates.
pub spec fn disrupts(down: [Span], is_closed: Bool, periods: [Period]) -> Bool {
  not is_closed and any period in periods { exceeds(down, period) }
}

// Whether a deadline could stay on this day, if the service were also down during `window`.
pub spec fn is_workable(day: Day, window: [Span]) -> Bool {
  not day.counts_as_closed()
    and not disrupts(day.confirmed + day.expected + window, false, day.court.periods)
}

pub spec fn is_to_blame(day: Day, window: [Span]) -> Bool {
  not day.counts_as_closed()
    and not disrupts(day.confirmed, false, day.court.periods)
    and any period in day.court.periods {
      exceeds(day.confirmed + day.expected + window, period)
        and any span in window { span.overlaps(period.span) }
    }
}

fn Period.is_exceeded_by(self, down: [Span]) -> Bool {
  claim result == exceeds(down, self)

  minutes_covered(down, @span) > @tolerated_minutes
}

pub fn Day.new(
  take court: Frozen<CourtDay>,
  deadlines: Size,
  take confirmed: List<Span>,
  take expected: List<Span>,
  has_estimate: Bool,
  is_protected: Bool,
) -> Day {
  down = confirmed + expected
  is_disrupted = not court.is_closed and court.periods.any(period => period.is_exceeded_by(down))
  Day { court, deadlines, confirmed, expected, has_estimate, is_protected, is_disrupted }
}

pub fn Day.with_expected(self, more: [Span]) -> Day {
  if more.is_empty() { return self }
  Day(@court, @deadlines, @confirmed, @expected + more, @has_estimate, @is_protected)
}

// No deadline lands on it, whatever its downtime.
pub fn Day.counts_as_closed(self) -> Bool { @court.is_closed or @is_protected }

pub fn Day.takes_filings(self) -> Bool {
  claim result == is_workable(self, [])

  not @counts_as_closed() and not @is_disrupted
}

// Its downtime is still to be seen.
pub fn Day.is_unsettled(self, now: Minute) -> Bool { now < @court.span.end or @has_estimate }

// Whether the window has a minute in a threshold that's exceeded once all of the downtime is
// combined. It's the same whether or not the window is booked yet.
//
// Confirmed downtime that disrupts the day by itself excuses the window. Expected downtime doesn't,
// since a window may be canceled and an outage may end early.
pub fn Day.is_disrupted_by(self, window: [Span]) -> Bool {
  claim result == is_to_blame(self, window)

  // No window costs a day without getting the blame.
  claim is_workable(self, window) == (is_workable(self, []) and not result)

  if @counts_as_closed()
      or not window.any(span => @court.periods.any(period => span.overlaps(period.span))) {
    return false
  }

  down = @confirmed + @expected + window
  has_a_part = @court.periods.any(period => {
    window.any(span => span.overlaps(period.span)) and period.is_exceeded_by(down)
  })

  has_a_part and not @court.periods.any(period => period.is_exceeded_by(@confirmed))
}

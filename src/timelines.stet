// Lays the stored records out as a run of days for each service.
import time { Date }
import ./clock { add_days, CourtClock }
import ./days { CourtDay, Day, Period }
import ./deadlines { Extension, extension, landings }
import ./policy { weekday_of }
import ./spans { merge, Span }
import ./state { Downtime, Servers, Service, State }

// The last day takes filings, so each deadline lands inside the run.
pub data Timeline { name: Text, service: Service, days: List<Day> }

// Each service's days around `span`. On both sides they reach a day that takes filings and that
// `span` doesn't touch. So they have every deadline that could be carried into it, and the day that
// it would land on, whatever window is added within it.
pub fn around(state: State, span: Span) -> List<Timeline> {
  clock = state.required_court().clock()
  (first, last) = (clock.date_of(span.start), clock.date_of(span.end))

  // This ends, since there are only so many holidays and outages, and some weekday is open.
  var margin = 4
  loop {
    var timelines = between(state, add_days(first, -margin), add_days(last, margin))
    is_wide_enough = timelines.all(timeline => {
      timeline.days.first_items(margin).any(day => day.takes_filings())
        and timeline.days.last_items(margin).any(day => day.takes_filings())
    })

    if is_wide_enough {
      for edit timeline in timelines {
        while timeline.days.last() is some(day) and not day.takes_filings() {
          _ = timeline.days.pop()
        }
      }

      return timelines
    }

    margin *= 4
  }
}

fn between(state: State, first: Date, last: Date) -> List<Timeline> {
  clock = state.required_court().clock()
  calendar = first.through(last).map(date => Frozen.of(court_day(state, clock, date)))
  whole = Span { start: clock.whole_day(first).start, end: clock.whole_day(last).end }
  var all_confirmed = List<Downtime>()
  var all_expected = state.windows_in(:booked, whole).map(((_, window)) => window.downtime)
  for (_, outage) in state.outages_in(whole) {
    if outage.confirmed() is some(part) { all_confirmed.push(part) }
    if outage.reported_at < outage.downtime.span.end { all_expected.push(outage.downtime) }
  }

  state.services.all().to_list().map(((name, service)) => {
    (confirmed, expected) = (combined(service, all_confirmed), combined(service, all_expected))
    days = calendar.map(
      day => Day(
        copy day,
        state.deadlines.get((name, day.date)) else 0,
        confirmed.filter_map(span => span.part_in(day.span)),
        expected.filter_map(span => span.part_in(day.span)),
      )
    )

    Timeline { name, service, days }
  })
}

fn combined(service: Service, all_downtime: [Downtime]) -> List<Span> {
  merge(all_downtime.flat_map(each => service.stopped_by(each.servers, each.span)))
}

// A day is judged by the policy that's in force as it ends.
pub fn court_day(state: State, clock: CourtClock, date: Date) -> CourtDay {
  span = clock.whole_day(date)
  policy = state.required_court().policy.at(span.end - 1)
  periods = policy.thresholds.map(threshold => Period {
    span: Span {
      start: clock.minute_at(date, threshold.from),
      end: clock.minute_at(date, threshold.to),
    },
    tolerated_minutes: threshold.tolerated_minutes,
  })

  CourtDay {
    date,
    span,
    is_closed: state.holidays.has(date) or policy.closed_weekdays.has(weekday_of(date)),
    periods,
  }
}

// The deadlines that switching those servers off would have a part in extending. `span` has to be
// within the one that the timelines were made around.
pub fn extensions(timelines: [Timeline], servers: Servers, span: Span) -> List<Extension> {
  var found = List<Extension>()
  for timeline in timelines {
    days = timeline.days
    for due, landing in landings(days, timeline.service.stopped_by(servers, span)) {
      if landing.is_extended_by_window and days[due].deadlines > 0 {
        found.push(extension(timeline.name, days[due], days[landing.day]))
      }
    }
  }

  found
}

// The same for one window, as the records now stand.
pub fn extensions_by(state: State, downtime: Downtime) -> List<Extension> {
  extensions(around(state, downtime.span), downtime.servers, downtime.span)
}

// Lays the stored records out as a run of days for each service.
import time { Date }
import ./clock { add_days, CourtClock }
import ./days { CourtDay, Day, Period }
import ./deadlines { Extension, extension_of, landings }
import ./policy { weekday_of }
import ./lemmas { is_marked }
import ./meaning {
  day_on, extends, has_estimate, is_down, is_estimated, is_protected, stops, was_down,
}
import ./spans { any_overlaps, covers, enclosing, merge, parts_in, Span }
import ./state { Downtime, Servers, Service, State }

// The last day takes filings, so each deadline lands inside the run.
pub data Timeline { name: Text, service: Service, days: List<Day> }

// The day has just the downtime and the protection that are on record for the service.
pub spec fn is_true_day(state: State, name: Str, service: Service, day: Day) -> Bool {
  day_on(state, day.court.date) is some(court)
    and court == day.court
    and day.is_protected == is_protected(state, name, day.court.date)
    and every minute: Int {
      is_today = day.court.span.start <= minute < day.court.span.end
      covers(day.confirmed, minute) == (is_today and was_down(state, service, minute))
        and (covers(day.confirmed, minute) or covers(day.expected, minute))
          == (is_today and is_down(state, service, minute))
    }
}

// The timeline has a run of consecutive dates, just as the records have them.
pub spec fn is_true(state: State, timeline: Timeline) -> Bool {
  state.services.row(timeline.name) is some(service)
    and identical(service, timeline.service)
    and every place, day in timeline.days {
      time.epoch_day(day.court.date) == time.epoch_day(timeline.days[0].court.date) + place
        and day.deadlines == (state.deadlines.row((timeline.name, day.court.date)) else 0)
        and is_true_day(state, timeline.name, timeline.service, day)
        and day.has_estimate == has_estimate(state, timeline.service, day.court.span)
    }
}

// On both sides, the days reach one that takes filings and that `span` doesn't touch. So they have
// every deadline that could be carried into it, and the day that it would land on, whatever window
// is added within it.
pub fn Timeline.surrounds(self, span: Span) -> Bool {
  @days.any(day => day.takes_filings() and day.court.span.end <= span.start)
    and @days.any(day => day.takes_filings() and span.end <= day.court.span.start)
}

// There's a true timeline for every service.
pub spec fn are_true(state: State, timelines: [Timeline]) -> Bool {
  (every timeline in timelines { is_true(state, timeline) }) and every name: Text {
    state.services.row(name) is none or any timeline in timelines { timeline.name == name }
  }
}

pub spec fn are_around(state: State, timelines: [Timeline], span: Span) -> Bool {
  are_true(state, timelines) and every timeline in timelines { timeline.surrounds(span) }
}

// Each service's days around `span`.
pub fn around(state: State, span: Span) -> List<Timeline> {
  claim succeeds == (state.court is not none)
  claim if succeeds { are_around(state, result, span) }

  clock = state.required_court().clock()
  (first, last) = (clock.date_of(span.start), clock.date_of(span.end))

  // This ends, since there are only so many holidays, outages and protected days, and some weekday
  // is open.
  var margin = 4
  loop {
    timelines = between(state, add_days(first, -margin), add_days(last, margin))
    if timelines.all(timeline => timeline.surrounds(span)) { return timelines }
    margin *= 4
  }
}

// Each service's days from `first`, to the latest up to `last` that takes filings.
fn between(state: State, first: Date, last: Date) -> List<Timeline> {
  claim succeeds == (state.court is not none)
  claim if succeeds { are_true(state, result) }

  calendar = calendar_of(state, first, last)
  whole = enclosing(calendar.map(day => day.span)) else panic("`last` is after `first`")
  records = downtime_in(state, whole)
  state.services.all()
    .to_list()
    .map(((name, service)) => lay_out(state, name, service, calendar, records))
}

spec fn is_calendar(state: State, calendar: [Frozen<CourtDay>]) -> Bool {
  every place, day in calendar {
    time.epoch_day(day.date) == time.epoch_day(calendar[0].date) + place
      and day_on(state, day.date) is some(court)
      and court == day
  }
}

fn calendar_of(state: State, first: Date, last: Date) -> List<Frozen<CourtDay>> {
  claim succeeds == (state.court is not none)
  claim if succeeds { is_calendar(state, result) }

  clock = state.required_court().clock()
  var calendar = List<Frozen<CourtDay>>()
  dates = first.through(last)
  for done, date in dates {
    invariant calendar.size == done
    invariant every place, day in calendar {
      day.date == dates[place] and day_on(state, day.date) is some(court) and court == day
    }

    day = court_day(state, clock, date)
    prove day_on(state, date) == day
    calendar.push(Frozen.of(day))
  }

  calendar
}

// The downtime on record that overlaps `span`: the two parts of each outage, and the booked
// windows.
data Records {
  span: Span,
  confirmed: List<Downtime>,
  estimated: List<Downtime>,
  booked: List<Downtime>,
}

spec fn any_stops(all_downtime: [Downtime], service: Service, minute: Int) -> Bool {
  any downtime in all_downtime { stops(downtime, service, minute) }
}

spec fn are_complete(state: State, records: Records, service: Service) -> Bool {
  every minute in records.span.start..records.span.end {
    any_stops(records.confirmed, service, minute) == was_down(state, service, minute)
      and any_stops(records.estimated, service, minute) == is_estimated(state, service, minute)
      and (any_stops(records.confirmed, service, minute)
          or any_stops(records.estimated, service, minute)
          or any_stops(records.booked, service, minute))
        == is_down(state, service, minute)
  }
}

fn downtime_in(state: State, span: Span) -> Records {
  claim result.span == span
  claim every service: Service { are_complete(state, result, service) }

  outages = state.outages_in(span)
  confirmed = outages.filter_map(((_, outage)) => outage.confirmed())
  estimated = outages.filter_map(((_, outage)) => outage.estimated())
  booked = state.windows_in(:booked, span).map(((_, window)) => window.downtime)
  Records { span, confirmed, estimated, booked }
}

fn lay_out(
  state: State,
  name: Str,
  service: Service,
  calendar: [Frozen<CourtDay>],
  records: Records,
) -> Timeline {
  proved require state.services.row(name) is some(row) and identical(row, service)
  proved require is_calendar(state, calendar) and are_complete(state, records, service)
  proved require every day in calendar { records.span.contains(day.span) }
  claim result.name == name and is_true(state, result)

  confirmed = combined(service, records.confirmed)
  estimated = combined(service, records.estimated)
  expected = merge(estimated + combined(service, records.booked))
  var days = calendar.map(
    day => Day(
      copy day,
      state.deadlines.get((name, day.date)) else 0,
      parts_in(confirmed, day.span),
      parts_in(expected, day.span),
      has_estimate: any_overlaps(estimated, day.span),
      is_protected: state.protected_days.has((name, day.date)),
    )
  )

  prove every day in days {
    day.has_estimate == has_estimate(state, service, day.court.span)
  }

  prove every day in days { is_true_day(state, name, service, day) }
  days.truncate((days.find_last_where(day => day.takes_filings()) else -1) + 1)
  Timeline { name, service, days }
}

// As it would be if that window were booked. It has to be within the span that the timeline was
// made around.
pub fn Timeline.with_downtime(self, window: Downtime) -> Timeline {
  down = @service.stopped_by(window.servers, window.span)
  Timeline { ..self, days: @days.map(day => day.with_expected(parts_in(down, day.court.span))) }
}

fn combined(service: Service, all_downtime: [Downtime]) -> List<Span> {
  claim every minute: Int {
    covers(result, minute) == any_stops(all_downtime, service, minute)
  }

  merge(all_downtime.flat_map(each => service.stopped_by(each.servers, each.span)))
}

// A day is judged by the policy that's in force as it ends.
pub fn court_day(state: State, clock: CourtClock, date: Date) -> CourtDay {
  claim succeeds == (state.court is not none)
  claim if succeeds { result.date == date and result.span == clock.whole_day(date) }
  claim if succeeds and state.court is some(court) {
    result.is_closed
      == (state.holidays.row(date) is not none
        or court.policy.at(result.span.end - 1).closed_weekdays.has(weekday_of(date)))
  }

  span = clock.whole_day(date)
  policy = state.required_court().policy.at(span.end - 1)
  periods = policy.thresholds.map(threshold => Period {
    span: Span {
      start: clock.minute_at(date, threshold.from),
      end: clock.minute_at(date, threshold.to),
    },
    tolerated_minutes: threshold.tolerated_minutes,
  })

  CourtDay {
    date,
    span,
    is_closed: state.holidays.has(date) or policy.closed_weekdays.has(weekday_of(date)),
    periods,
  }
}

// The deadlines that switching those servers off would have a part in extending. `span` has to be
// within the one that the timelines were made around.
pub fn extensions(timelines: [Timeline], servers: Servers, span: Span) -> List<Extension> {
  claim every state: State {
    every window: Downtime {
      if are_around(state, timelines, span)
          and identical(window.servers, Frozen.of(servers))
          and window.span == span {
        every extension: Extension { result.has(extension) == extends(state, window, extension) }
      }
    }
  }

  timelines.flat_map(timeline => timeline.extensions(servers, span))
}

fn Timeline.extensions(self, servers: Servers, span: Span) -> List<Extension> {
  claim every state: State {
    every window: Downtime {
      every extension: Extension {
        if is_true(state, self)
            and @surrounds(span)
            and identical(window.servers, Frozen.of(servers))
            and window.span == span {
          result.has(extension)
            == (extension.service == @name and extends(state, window, extension))
        }
      }
    }
  } by {
    lemmas.marks_are_true(state, self, window, @service.stopped_by(servers, span), extension)
    lemmas.no_mark_is_missing(state, self, window, @service.stopped_by(servers, span), extension)
  }

  @marked(@service.stopped_by(servers, span))
}

fn Timeline.marked(self, down: [Span]) -> List<Extension> {
  claim every extension: Extension { result.has(extension) == is_marked(self, down, extension) }

  var found = List<Extension>()
  landed = landings(@days, down)
  for due, landing in landed {
    invariant every extension: Extension {
      found.has(extension) == any done in 0..due {
        landed[done].is_extended_by_window
          and @days[done].deadlines > 0
          and extension == extension_of(@name, @days[done], @days[landed[done].day])
      }
    }

    if landing.is_extended_by_window and @days[due].deadlines > 0 {
      found.push(extension_of(@name, @days[due], @days[landing.day]))
    }
  }

  found
}

// The same for one window, as the records now stand.
pub fn extensions_by(state: State, downtime: Downtime) -> List<Extension> {
  claim succeeds == (state.court is not none)
  claim if succeeds {
    every extension: Extension { result.has(extension) == extends(state, downtime, extension) }
  }

  extensions(around(state, downtime.span), downtime.servers, downtime.span)
}

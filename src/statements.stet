// The daily statement of unavailability and revised due dates.
import json { Json }
import time { Date }
import server/http { Request, SignedIn }
import server/verbs { Verbs }
import ./clock { CourtClock, CourtDate, minute_of }
import ./days { CourtDay }
import ./deadlines { Extension, extension_of, landings }
import ./estimates
import ./findings { Findings, Interval, ServiceStatement, ThresholdUse }
import ./lemmas { has_extension, passes_unsettled }
import ./meaning {
  day_on, differs_only_in_estimates, is_disrupted, is_extension, is_in_doubt, is_protected,
  is_unsettled, minutes_down,
}
import ./spans { merge, Minute, minutes_covered, Span }
import ./state { database, State }
import ./timelines { is_true, Timeline }

pub fn add_routes(edit router: http.Router<Text>) { router.read("GET /statements/:date", show) }

pub data Statement {
  findings: Findings,
  is_forecast: Bool,  // It depends on an estimate, or on a day that isn't over yet.
}

data StatementView is Json {
  date: Date,
  is_closed: Bool,
  is_forecast: Bool,
  services: List<ServiceStatement>,
  fingerprint: Text,  // A clerk sends this back to certify the findings.
  certificate: Int?,
}

fn show(_: SignedIn<Text>, request: Request, date: CourtDate) -> StatementView {
  now = Clock.now()
  database.read(request, state => {
    Statement { findings, is_forecast } = statement(state, date, now)
    StatementView {
      date: findings.date,
      is_closed: findings.is_closed,
      is_forecast,
      services: findings.services,
      fingerprint: findings.fingerprint(),
      certificate: state.newest_certificate(date),
    }
  })
}

// Each unavailable minute counts once, for the day and for each threshold. The deadlines are listed
// just as they're extended, unless the clocks skipped the whole date.
spec fn is_accurate(state: State, day: CourtDay, stated: ServiceStatement) -> Bool {
  state.services.row(stated.service) is some(service)
    and stated.is_disrupted == is_disrupted(state, service, day)
    and stated.is_protected
      == (is_protected(state, stated.service, day.date)
        and not day.is_closed
        and not stated.is_disrupted)
    and stated.unavailable_minutes == minutes_down(state, service, day.span)
    and stated.thresholds.size == day.periods.size
    and (every at, period in day.periods {
      stated.thresholds[at].unavailable_minutes == minutes_down(state, service, period.span)
    })
    and (day.span.start == day.span.end or every extension: Extension {
      stated.revised_deadlines.has(extension)
        == (extension.service == stated.service
          and is_extension(state, none, extension)
          and extension.due <= day.date <= extension.revised_due)
    })
}

// The service's downtime is unsettled on that day, or on an open, unprotected one that its
// deadlines leave or pass over.
spec fn is_tentative(state: State, day: CourtDay, stated: ServiceStatement, now: Minute) -> Bool {
  state.services.row(stated.service) is some(service)
    and (is_unsettled(state, service, day, now)
      or any extension in stated.revised_deadlines { is_in_doubt(state, service, extension, now) })
}

pub fn statement(state: State, date: Date, now: Moment) -> Statement {
  claim succeeds == (state.court is not none)
  claim if succeeds {
    day_on(state, date) is some(day)
      and result.findings.date == date
      and result.findings.is_closed == day.is_closed
      and every stated in result.findings.services { is_accurate(state, day, stated) }
  }

  claim if succeeds {
    every stated in result.findings.services { stated.extensions_reach(date) }
  }

  claim if succeeds {
    every name: Text {
      state.services.row(name) is none
        or any stated in result.findings.services { stated.service == name }
    }
  }

  claim if succeeds and day_on(state, date) is some(day) {
    result.is_forecast
      == (minute_of(now) < day.span.end or any stated in result.findings.services {
        is_tentative(state, day, stated, minute_of(now))
      })
  }

  // The harm that the flag warns of: without it, no estimate makes any difference to what's stated.
  claim if succeeds and not result.is_forecast {
    every actual: State {
      if differs_only_in_estimates(state, actual) {
        day_on(actual, date) is some(day)
          and every stated in result.findings.services { is_accurate(actual, day, stated) }
      }
    }
  }

  clock = state.required_court().clock()
  day = timelines.court_day(state, clock, date)
  records: ProofOnly<State> = proof_only(state)
  prove day_on(state, date) == day
  minute = minute_of(now)
  parts = timelines.around(state, day.span)
    .map(timeline => service_statement(records, clock, timeline, day, minute))
  Statement {
    findings: Findings { date, is_closed: day.is_closed, services: parts.map(part => part.stated) },
    is_forecast: minute < day.span.end or parts.any(part => part.is_forecast),
  }
}

// One service's part of a statement.
data Part { stated: ServiceStatement, is_forecast: Bool }

fn service_statement(
  state: ProofOnly<State>,
  clock: CourtClock,
  timeline: Timeline,
  court: CourtDay,
  now: Minute,
) -> Part {
  proved require is_true(state, timeline) and timeline.surrounds(court.span)
  proved require day_on(state, court.date) == court
  claim result.stated.service == timeline.name and is_accurate(state, court, result.stated)
  claim result.stated.extensions_reach(court.date)
  claim result.is_forecast == is_tentative(state, court, result.stated, now)
  claim every actual: State {
    if not result.is_forecast and differs_only_in_estimates(state, actual) {
      is_accurate(actual, court, result.stated)
    }
  } by {
    stands_without_estimates(state, actual, timeline, court, result.stated, now)
  }

  place = timeline.days.find_where(day => day.court.date == court.date)
    else panic("the timeline was made around this day")
  day = timeline.days[place]
  down = merge(day.confirmed + day.expected)
  revised_deadlines = extensions_reaching(timeline, place)

  prove court == day.court
  proof lemmas.disruption_agrees(state, timeline.name, timeline.service, day)
  proof lemmas.dates_have_places(state, timeline)
  prove every minute in court.span.start..court.span.end {
    spans.covers(down, minute) == meaning.is_down(state, timeline.service, minute)
  }

  prove every period in court.periods {
    spans.covered_count(down, period.span.start, period.span.end)
      == minutes_down(state, timeline.service, period.span)
  } by {
    lemmas.count_agrees(state, timeline.service, down, period.span)
  }

  prove every extension: Extension {
    if court.span.start < court.span.end {
      revised_deadlines.has(extension)
        == (extension.service == timeline.name
          and is_extension(state, none, extension)
          and extension.due <= court.date <= extension.revised_due)
    }
  } by {
    lemmas.extensions_agree(state, timeline, court.span, extension, court.date)
  }

  prove every extension in revised_deadlines {
    is_in_doubt(state, timeline.service, extension, now)
      == passes_unsettled(timeline, extension, now)
  } by {
    lemmas.doubt_agrees(state, timeline, extension, now)
  }

  is_forecast = day.is_unsettled(now) or any_in_doubt(timeline, revised_deadlines, now)
  stated = ServiceStatement {
    service: timeline.name,
    is_disrupted: day.is_disrupted,
    is_protected: day.is_protected and not court.is_closed and not day.is_disrupted,
    unavailable_minutes: minutes_covered(down, day.court.span),
    unavailable: down.map(span => Interval {
      start: clock.show(span.start),
      end: clock.show(span.end),
      minutes: span.minutes(),
    }),
    thresholds: day.court.periods.map(period => ThresholdUse {
      start: clock.show(period.span.start),
      end: clock.show(period.span.end),
      tolerated_minutes: period.tolerated_minutes,
      unavailable_minutes: minutes_covered(down, period.span),
    }),
    revised_deadlines,
  }

  Part { stated, is_forecast }
}

// The extensions all reach one day, so between them they pass over an unbroken run of dates.
fn any_in_doubt(timeline: Timeline, extensions: [Extension], now: Minute) -> Bool {
  proved require every one in extensions {
    every other in extensions { one.due <= other.revised_due }
  }

  claim result == any extension in extensions { passes_unsettled(timeline, extension, now) }

  first = extensions.min_by(each => each.due)?.due else return false
  end = extensions.max_by(each => each.revised_due)?.revised_due else return false
  timeline.days.any(day => {
    first <= day.court.date < end and not day.counts_as_closed() and day.is_unsettled(now)
  })
}

// The deadlines that are extended from the day at `place`, past it or to it.
fn extensions_reaching(timeline: Timeline, place: Int) -> List<Extension> {
  claim every extension: Extension {
    result.has(extension) == any due in 0..timeline.days.size {
      any landed in 0..timeline.days.size {
        has_extension(timeline, due, landed, extension) and due <= place <= landed
      }
    }
  }

  days = timeline.days
  all_landings = landings(days, [])
  var found = List<Extension>()
  for due, landing in all_landings {
    invariant every extension: Extension {
      found.has(extension) == any done in 0..due {
        has_extension(timeline, done, all_landings[done].day, extension)
          and done <= place <= all_landings[done].day
      }
    }

    if days[due].deadlines > 0 and due < landing.day and due <= place <= landing.day {
      found.push(extension_of(timeline.name, days[due], days[landing.day]))
    }
  }

  found
}

proof fn stands_without_estimates(
  state: State,
  actual: State,
  timeline: Timeline,
  day: CourtDay,
  stated: ServiceStatement,
  now: Minute,
) {
  require is_true(state, timeline), timeline.surrounds(day.span), stated.service == timeline.name
  require day_on(state, day.date) == day, differs_only_in_estimates(state, actual)
  require is_accurate(state, day, stated), not is_tentative(state, day, stated, now)
  claim is_accurate(actual, day, stated)

  estimates.day_stands(state, actual, timeline.name, timeline.service, day.date)
  prove every extension: Extension {
    if day.span.start < day.span.end
        and extension.service == timeline.name
        and extension.due <= day.date <= extension.revised_due {
      is_extension(actual, none, extension) == is_extension(state, none, extension)
    }
  } by {
    estimates.extensions_stand(state, actual, timeline, day, extension, now)
  }
}

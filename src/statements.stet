// The daily statement of unavailability and revised due dates.
import json { Json }
import time { Date }
import server/http { Request, SignedIn }
import server/verbs { Verbs }
import ./clock { CourtClock, CourtDate, minute_of }
import ./deadlines { Extension, extension, landings }
import ./spans { merge, minutes_covered, Span }
import ./state { database, State }
import ./timelines { Timeline }

pub fn add_routes(edit router: http.Router<Text>) { router.read("GET /statements/:date", show) }

data Interval is Json { start: Text, end: Text, minutes: Int }

data ThresholdUse is Json {
  start: Text,
  end: Text,
  tolerated_minutes: Int,
  unavailable_minutes: Int,
}

data ServiceStatement is Json {
  service: Text,
  is_disrupted: Bool,
  unavailable_minutes: Int,
  unavailable: List<Interval>,
  thresholds: List<ThresholdUse>,
  // The deadlines that move off this day, past it or onto it.
  revised_deadlines: List<Extension>,
}

data Statement is Json {
  date: Date,
  is_closed: Bool,
  is_forecast: Bool,  // The day isn't over yet.
  services: List<ServiceStatement>,
}

fn show(_: SignedIn<Text>, request: Request, date: CourtDate) -> Statement {
  now = Clock.now()
  database.read(request, state => statement(state, date, now))
}

fn statement(state: State, date: Date, now: Moment) -> Statement {
  clock = state.required_court().clock()
  day = timelines.court_day(state, clock, date)
  Statement {
    date,
    is_closed: day.is_closed,
    is_forecast: minute_of(now) < day.span.end,
    services: timelines.around(state, day.span)
      .map(timeline => service_statement(clock, timeline, date)),
  }
}

fn service_statement(clock: CourtClock, timeline: Timeline, date: Date) -> ServiceStatement {
  days = timeline.days
  place = days.find_where(day => day.court.date == date)
    else panic("the timeline was made around this day")
  day = days[place]
  down = merge(day.confirmed + day.expected)

  var revised_deadlines = List<Extension>()
  for due, landing in landings(days, []) {
    if days[due].deadlines > 0 and due < landing.day and due <= place <= landing.day {
      revised_deadlines.push(extension(timeline.name, days[due], days[landing.day]))
    }
  }

  ServiceStatement {
    service: timeline.name,
    is_disrupted: day.is_disrupted,
    unavailable_minutes: minutes_covered(down, day.court.span),
    unavailable: down.map(span => Interval {
      start: clock.show(span.start),
      end: clock.show(span.end),
      minutes: span.minutes(),
    }),
    thresholds: day.court.periods.map(period => ThresholdUse {
      start: clock.show(period.span.start),
      end: clock.show(period.span.end),
      tolerated_minutes: period.tolerated_minutes,
      unavailable_minutes: minutes_covered(down, period.span),
    }),
    revised_deadlines,
  }
}

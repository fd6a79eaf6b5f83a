// Why estimates make no difference to a day that has none, or to deadlines with none in their way.
import time { Date }
import ./days { CourtDay, Period }
import ./deadlines { Extension }
import ./lemmas
import ./meaning {
  day_on, differs_only_in_estimates, has_estimate, is_down, is_exceeded, is_extension, is_in_doubt,
  is_protected, minutes_down, takes_filings,
}
import ./spans { Minute }
import ./state { Service, State }
import ./timelines { is_true, Timeline }

pub proof fn day_stands(state: State, actual: State, name: Str, service: Service, date: Date) {
  require differs_only_in_estimates(state, actual)
  claim if takes_filings(state, name, service, none, date) {
    takes_filings(actual, name, service, none, date)
  }

  claim if day_on(state, date) is some(day) and not has_estimate(state, service, day.span) {
    minutes_down(actual, service, day.span) == minutes_down(state, service, day.span)
      and every period in day.periods {
        minutes_down(actual, service, period.span) == minutes_down(state, service, period.span)
      }
  }

  claim takes_filings(actual, name, service, none, date)
      == takes_filings(state, name, service, none, date)
    or (day_on(state, date) is some(day)
      and not day.is_closed
      and not is_protected(state, name, date)
      and has_estimate(state, service, day.span))

  prove day_on(actual, date) == day_on(state, date)
  prove every minute: Int {
    if is_down(actual, service, minute) { is_down(state, service, minute) }
  }

  prove every period: Period {
    if is_exceeded(actual, service, none, period) { is_exceeded(state, service, none, period) }
  }
}

proof fn extension_stands(
  state: State,
  actual: State,
  service: Service,
  extension: Extension,
  now: Minute,
) {
  require differs_only_in_estimates(state, actual)
  require state.services.row(extension.service) is some(row) and identical(row, service)
  require is_extension(state, none, extension), not is_in_doubt(state, service, extension, now)
  claim is_extension(actual, none, extension)

  prove every date: Date {
    if extension.due <= date <= extension.revised_due {
      takes_filings(actual, extension.service, service, none, date)
        == takes_filings(state, extension.service, service, none, date)
    }
  } by {
    day_stands(state, actual, extension.service, service, date)
  }
}

// If none of the extensions that reach a day is in doubt, then just the same ones reach it either
// way.
pub proof fn extensions_stand(
  state: State,
  actual: State,
  timeline: Timeline,
  day: CourtDay,
  extension: Extension,
  now: Minute,
) {
  require is_true(state, timeline), timeline.surrounds(day.span), day.span.start < day.span.end
  require day_on(state, day.date) == day, differs_only_in_estimates(state, actual)
  require extension.service == timeline.name, extension.due <= day.date <= extension.revised_due
  require every other: Extension {
    if other.service == timeline.name
        and is_extension(state, none, other)
        and other.due <= day.date <= other.revised_due {
      not is_in_doubt(state, timeline.service, other, now)
    }
  }

  claim is_extension(actual, none, extension) == is_extension(state, none, extension)

  service = timeline.service
  if is_extension(state, none, extension) {
    extension_stands(state, actual, service, extension, now)
  }

  if not is_extension(actual, none, extension) { return }

  // With the estimates, these deadlines land no sooner. That extension stands, so it's this one.
  prove every date: Date {
    if takes_filings(state, timeline.name, service, none, date) {
      takes_filings(actual, timeline.name, service, none, date)
    }
  } by {
    day_stands(state, actual, timeline.name, service, date)
  }

  lemmas.some_day_follows(state, timeline, day)
  after = timeline.days.first_where(
    each => day.date <= each.court.date
      and takes_filings(state, timeline.name, service, none, each.court.date)
  ) else return
  recorded = Extension {
    ..extension,
    revised_due: first_workable(state, timeline.name, service, extension.due, after.court.date),
  }

  prove extension.revised_due <= recorded.revised_due
  extension_stands(state, actual, service, recorded, now)
}

spec fn first_workable(state: State, name: Str, service: Service, from: Date, last: Date) -> Date {
  claim if from <= last and takes_filings(state, name, service, none, last) {
    from <= result and takes_filings(state, name, service, none, result) and every date: Date {
      if from <= date < result { not takes_filings(state, name, service, none, date) }
    }
  }

  from.through(last).first_where(date => takes_filings(state, name, service, none, date)) else last
}

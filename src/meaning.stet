// What the stored records mean, a minute and a date at a time. None of this runs. The claims about
// timelines, extensions and approvals are made in these terms.
import time { Date }
import ./days { CourtDay, Period }
import ./deadlines { Extension }
import ./findings { Findings, ServiceStatement }
import ./spans { Minute, Span }
import ./state { Downtime, Service, State }
import ./timelines { court_day }

// This is none until the court is set up, and for a date that's too far off to work out.
pub fn day_on(state: State, date: Date) -> CourtDay? {
  claim if result is some(day) {
    day.date == date and state.court is some(court) and day.span == court.clock().whole_day(date)
  }

  court_day(state, state.required_court().clock(), date) catch _ { return none }
}

pub spec fn stops(downtime: Downtime, service: Service, minute: Int) -> Bool {
  downtime.span.start <= minute < downtime.span.end
    and service.servers.at(minute).has_any(downtime.servers)
}

// Whether an outage or a booked window has the service down. Here and below, a withdrawn outage
// counts for nothing.
pub spec fn is_down(state: State, service: Service, minute: Int) -> Bool {
  (any id: Text {
    state.outages.row(id) is some(outage)
      and outage.withdrawal is none
      and stops(outage.downtime, service, minute)
  })
    or any id: Text {
      state.windows.row(id) is some(window)
        and window.status == :booked
        and stops(window.downtime, service, minute)
    }
}

// Whether an outage was reported to have had it down, after the fact.
pub spec fn was_down(state: State, service: Service, minute: Int) -> Bool {
  any id: Text {
    state.outages.row(id) is some(outage)
      and outage.withdrawal is none
      and stops(outage.downtime, service, minute)
      and minute < outage.reported_at
  }
}

// Whether an outage has it down, in a minute that was still to come when it was last reported.
pub spec fn is_estimated(state: State, service: Service, minute: Int) -> Bool {
  any id: Text {
    state.outages.row(id) is some(outage)
      and outage.withdrawal is none
      and stops(outage.downtime, service, minute)
      and minute >= outage.reported_at
  }
}

pub spec fn has_estimate(state: State, service: Service, span: Span) -> Bool {
  any minute in span.start..span.end { is_estimated(state, service, minute) }
}

// `actual` has the same records as `state`, except that any of the estimated minutes may be
// missing.
pub spec fn differs_only_in_estimates(state: State, actual: State) -> Bool {
  identical(actual, State { ..state, outages: actual.outages }) and every service: Service {
    every minute: Int {
      is_estimated(state, service, minute)
        or is_down(actual, service, minute) == is_down(state, service, minute)
    }
  }
}

pub spec fn minutes_down(state: State, service: Service, span: Span) -> Int {
  range_list(span.start, span.end).count(minute => is_down(state, service, minute))
}

pub spec fn touches(state: State, span: Span, date: Date) -> Bool {
  day_on(state, date) is some(day) and day.span.overlaps(span)
}

// Here and below, `window` is downtime to count along with what's on record, which may have it
// already.
pub spec fn is_exceeded(state: State, service: Service, window: Downtime?, period: Period) -> Bool {
  unavailable = range_list(period.span.start, period.span.end).count(minute => {
    is_down(state, service, minute) or (window is some(added) and stops(added, service, minute))
  })

  unavailable > period.tolerated_minutes
}

pub spec fn was_exceeded(state: State, service: Service, period: Period) -> Bool {
  range_list(period.span.start, period.span.end).count(minute => was_down(state, service, minute))
    > period.tolerated_minutes
}

pub spec fn is_disrupted(state: State, service: Service, day: CourtDay) -> Bool {
  not day.is_closed and any period in day.periods { is_exceeded(state, service, none, period) }
}

// Here and below, `name` is the service's.
pub spec fn is_protected(state: State, name: Str, date: Date) -> Bool {
  state.protected_days.row((name, date)) is not none
}

// The date isn't closed, protected or disrupted.
pub spec fn takes_filings(
  state: State,
  name: Str,
  service: Service,
  window: Downtime?,
  date: Date,
) -> Bool {
  opaque
  day_on(state, date) is some(day)
    and not day.is_closed
    and not is_protected(state, name, date)
    and not any period in day.periods { is_exceeded(state, service, window, period) }
}

// That many deadlines were due on a date that takes no filings, and land on the next one that does.
pub spec fn is_extension(state: State, window: Downtime?, extension: Extension) -> Bool {
  state.services.row(extension.service) is some(service)
    and extension.count == (state.deadlines.row((extension.service, extension.due)) else 0)
    and extension.count > 0
    and extension.due < extension.revised_due
    and takes_filings(state, extension.service, service, window, extension.revised_due)
    and every date: Date {
      if extension.due <= date < extension.revised_due {
        not takes_filings(state, extension.service, service, window, date)
      }
    }
}

// The day isn't over, or an estimate stops the service on it, so its downtime is still to be seen.
pub spec fn is_unsettled(state: State, service: Service, day: CourtDay, now: Minute) -> Bool {
  now < day.span.end or has_estimate(state, service, day.span)
}

// Those deadlines leave such a day, or pass over one, and it's open and not protected.
pub spec fn is_in_doubt(state: State, service: Service, extension: Extension, now: Minute) -> Bool {
  opaque
  any date: Date {
    extension.due <= date < extension.revised_due
      and day_on(state, date) is some(day)
      and not day.is_closed
      and not is_protected(state, extension.service, date)
      and is_unsettled(state, service, day, now)
  }
}

// The window has a minute in a threshold that's exceeded on an open date that isn't protected, and
// confirmed outages aren't enough to disrupt that date.
pub spec fn has_part(
  state: State,
  name: Str,
  service: Service,
  window: Downtime,
  date: Date,
) -> Bool {
  opaque
  day_on(state, date) is some(day)
    and not day.is_closed
    and not is_protected(state, name, date)
    and not (any period in day.periods { was_exceeded(state, service, period) })
    and any period in day.periods {
      is_exceeded(state, service, window, period)
        and any minute in period.span.start..period.span.end { stops(window, service, minute) }
    }
}

// The window has a part in disrupting some date that those deadlines pass over.
pub spec fn extends(state: State, window: Downtime, extension: Extension) -> Bool {
  is_extension(state, window, extension)
    and state.services.row(extension.service) is some(service)
    and any date: Date {
      extension.due <= date < extension.revised_due
        and has_part(state, extension.service, service, window, date)
    }
}

// The harm that approval guards against, with no word of blame: if deadlines would land anywhere
// else with the window than without it, then it counts as extending them.
pub proof fn every_difference_counts(state: State, window: Downtime, extension: Extension) {
  require is_extension(state, window, extension), not is_extension(state, none, extension)
  claim extends(state, window, extension)

  service = state.services.row(extension.service) else return
  prove every date: Date {
    takes_filings(state, extension.service, service, window, date)
      == (takes_filings(state, extension.service, service, none, date)
        and not has_part(state, extension.service, service, window, date))
  } by {
    a_lost_day_is_blamed(state, extension.service, service, window, date)
  }
}

proof fn a_lost_day_is_blamed(
  state: State,
  name: Str,
  service: Service,
  window: Downtime,
  date: Date,
) {
  claim takes_filings(state, name, service, window, date)
    == (takes_filings(state, name, service, none, date)
      and not has_part(state, name, service, window, date))

  prove every period: Period {
    if was_exceeded(state, service, period) { is_exceeded(state, service, none, period) }
  }

  prove every period: Period {
    if is_exceeded(state, service, none, period) { is_exceeded(state, service, window, period) }
  }
}

pub spec fn is_booked(state: State, id: Str, downtime: Downtime) -> Bool {
  state.windows.row(id) is some(window)
    and window.status == :booked
    and identical(window.downtime, downtime)
}

// A window that's still booked has an approval of that extension, which covers the window `id`.
pub spec fn has_approval(state: State, id: Str, extension: Extension) -> Bool {
  any approver: Text {
    state.windows.row(approver) is some(window)
      and window.status == :booked
      and (approver == id or window.combination.has(id))
      and any given in window.approved {
        (given.service, given.due) == (extension.service, extension.due)
          and extension.count <= given.count
          and extension.revised_due <= given.revised_due
      }
  }
}

pub spec fn is_approved(state: State, id: Str, downtime: Downtime) -> Bool {
  opaque
  every extension: Extension {
    if extends(state, downtime, extension) { has_approval(state, id, extension) }
  }
}

// Rule 2 of NOTES.md, for every window that can still be stopped.
pub spec fn are_all_approved(state: State, now: Moment) -> Bool {
  every id: Text {
    if state.windows.row(id) is some(window)
        and window.status == :booked
        and not window.downtime.has_begun(now) {
      is_approved(state, id, window.downtime)
    }
  }
}

// The window has no approval of its own, and is in no other's combination.
pub spec fn is_uncovered(state: State, id: Str) -> Bool {
  every approver: Text {
    if state.windows.row(approver) is some(window) {
      not window.combination.has(id) and (approver != id or window.approved.is_empty())
    }
  }
}

// The harm that a move could do: no approval follows a window to a minute that it didn't have.
pub spec fn new_minutes_are_unapproved(before: State, after: State) -> Bool {
  every id: Text {
    if before.windows.row(id) is some(was) and after.windows.row(id) is some(window) {
      (from, to) = (was.downtime.span, window.downtime.span)
      (from.start <= to.start and to.end <= from.end) or is_uncovered(after, id)
    }
  }
}

// It's the certificate's own day, called closed or disrupted, or the service's listed deadlines
// leave it or pass over it.
pub spec fn counts_on(certified: Findings, stated: ServiceStatement, date: Date) -> Bool {
  (date == certified.date and (certified.is_closed or stated.is_disrupted))
    or any extension in stated.revised_deadlines { extension.due <= date < extension.revised_due }
}

pub spec fn protects(certified: Findings, name: Str, date: Date) -> Bool {
  any stated in certified.services {
    stated.service == name and counts_on(certified, stated, date)
  }
}

// The protected days are just those of the certificates, replaced or not.
pub spec fn honors_certificates(state: State) -> Bool {
  every name: Text {
    every date: Date {
      is_protected(state, name, date) == any number: Int {
        state.certificates.row(number) is some(certificate)
          and protects(certificate.findings, name, date)
      }
    }
  }
}

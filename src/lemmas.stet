// Why a true timeline gives the same answers as src/meaning.stet, which looks at every date.
import time { Date, epoch_day }
import ./clock
import ./days { CourtDay, Day, exceeds, is_to_blame, is_workable, Period }
import ./deadlines { Extension, extension_of, lands_on }
import ./meaning {
  day_on, is_booked, extends, has_part, is_exceeded, is_extension, is_disrupted, is_down,
  is_in_doubt, stops, takes_filings, touches, was_down, was_exceeded,
}
import ./spans { covered_count, covers, Minute, Span }
import ./state { Downtime, Service, State }
import ./timelines { is_true, is_true_day, Timeline }

// `down` has just the minutes in which the window, if there is one, stops the service.
pub spec fn is_effect(down: [Span], window: Downtime?, service: Service) -> Bool {
  every minute: Int {
    covers(down, minute) == (window is some(added) and stops(added, service, minute))
  }
}

// Where a date is in the timeline, which may be outside it.
pub spec fn place_of(timeline: Timeline, date: Date) -> Int {
  first = timeline.days.first() else return -1
  epoch_day(date) - epoch_day(first.court.date)
}

pub proof fn count_agrees(state: State, service: Service, down: [Span], span: Span) {
  require every minute in span.start..span.end {
    covers(down, minute) == is_down(state, service, minute)
  }

  claim covered_count(down, span.start, span.end) == meaning.minutes_down(state, service, span)
}

pub proof fn day_agrees(
  state: State,
  name: Str,
  service: Service,
  day: Day,
  window: Downtime?,
  down: [Span],
) {
  require is_true_day(state, name, service, day), is_effect(down, window, service)
  claim is_workable(day, down) == takes_filings(state, name, service, window, day.court.date)
  claim if window is some(added) {
    is_to_blame(day, down) == has_part(state, name, service, added, day.court.date)
  }

  prove every period in day.court.periods {
    exceeds(day.confirmed, period) == was_exceeded(state, service, period)
      and exceeds(day.confirmed + day.expected + down, period)
        == is_exceeded(state, service, window, period)
  }

  prove every period in day.court.periods {
    every span in down {
      if span.overlaps(period.span) { covers(down, max(span.start, period.span.start)) }
    }
  }
}

pub proof fn disruption_agrees(state: State, name: Str, service: Service, day: Day) {
  require is_true_day(state, name, service, day)
  claim day.is_disrupted == is_disrupted(state, service, day.court)

  prove every period in day.court.periods {
    exceeds(day.confirmed + day.expected, period) == is_exceeded(state, service, none, period)
  }
}

pub proof fn days_agree(state: State, timeline: Timeline, window: Downtime?, down: [Span]) {
  require is_true(state, timeline), is_effect(down, window, timeline.service)
  claim every day in timeline.days {
    is_workable(day, down)
        == takes_filings(state, timeline.name, timeline.service, window, day.court.date)
      and if window is some(added) {
        is_to_blame(day, down)
          == has_part(state, timeline.name, timeline.service, added, day.court.date)
      }
  } by {
    day_agrees(state, timeline.name, timeline.service, day, window, down)
  }
}

pub proof fn dates_have_places(state: State, timeline: Timeline) {
  require is_true(state, timeline)
  claim every place, day in timeline.days { place_of(timeline, day.court.date) == place }
  claim every date: Date {
    if 0 <= place_of(timeline, date) < timeline.days.size {
      timeline.days[place_of(timeline, date)].court.date == date
    }
  }
}

proof fn days_are_in_order(state: State, earlier: Date, later: Date) {
  claim if earlier < later
      and day_on(state, earlier) is some(first)
      and day_on(state, later) is some(second) {
    first.span.end <= second.span.start
  } by {
    if state.court is some(court) { clock.days_are_in_order(court.clock(), earlier, later) }
  }
}

// An extension between two of a timeline's days is one that the records have.
pub proof fn landing_agrees(
  state: State,
  timeline: Timeline,
  window: Downtime?,
  down: [Span],
  due: Int,
  landed: Int,
) {
  require is_true(state, timeline), is_effect(down, window, timeline.service)
  require 0 <= due < landed < timeline.days.size
  claim is_extension(
    state,
    window,
    extension_of(timeline.name, timeline.days[due], timeline.days[landed]),
  ) == (timeline.days[due].deadlines > 0 and lands_on(timeline.days, down, due, landed))

  days_agree(state, timeline, window, down)
  dates_have_places(state, timeline)
  (days, service) = (timeline.days, timeline.service)
  (from, to) = (days[due].court.date, days[landed].court.date)
  prove every date: Date {
    (from <= date < to) == (due <= place_of(timeline, date) < landed)
  }

  prove if lands_on(days, down, due, landed) {
    every date: Date {
      if from <= date < to {
        not takes_filings(state, timeline.name, service, window, date)
      }
    }
  }
}

// A day that takes filings still does with a window that doesn't touch it.
proof fn is_left_alone(state: State, name: Str, service: Service, day: Day, window: Downtime?) {
  require is_true_day(state, name, service, day), day.takes_filings()
  require if window is some(added) { not added.span.overlaps(day.court.span) }
  claim takes_filings(state, name, service, window, day.court.date)
}

// However far a deadline is carried, if it comes to a date that `span` touches, then a timeline
// around `span` has both the day that it was due and the day that it lands on.
pub proof fn no_deadline_is_lost(
  state: State,
  timeline: Timeline,
  span: Span,
  window: Downtime?,
  extension: Extension,
  date: Date,
) {
  require is_true(state, timeline), timeline.surrounds(span), extension.service == timeline.name
  require if window is some(added) { span.contains(added.span) }
  require is_extension(state, window, extension),
    extension.due <= date <= extension.revised_due,
    touches(state, span, date)

  spec due = place_of(timeline, extension.due)
  spec landed = place_of(timeline, extension.revised_due)
  claim 0 <= due < landed < timeline.days.size
    and extension == extension_of(timeline.name, timeline.days[due], timeline.days[landed])

  // No deadline passes over the workable day on either side.
  dates_have_places(state, timeline)
  if timeline.days.first_where(day => day.takes_filings() and day.court.span.end <= span.start)
      is some(before) {
    is_left_alone(state, timeline.name, timeline.service, before, window)
    days_are_in_order(state, date, before.court.date)
    prove before.court.date < date
    prove before.court.date < extension.due
  }

  prove 0 <= due
  if timeline.days.first_where(day => day.takes_filings() and span.end <= day.court.span.start)
      is some(after) {
    is_left_alone(state, timeline.name, timeline.service, after, window)
    days_are_in_order(state, after.court.date, date)
    prove date < after.court.date
    prove extension.revised_due <= after.court.date
  }

  prove landed < timeline.days.size
}

pub proof fn some_day_follows(state: State, timeline: Timeline, court: CourtDay) {
  require is_true(state, timeline), timeline.surrounds(court.span)
  require day_on(state, court.date) == court, court.span.start < court.span.end
  claim any day in timeline.days {
    court.date <= day.court.date
      and takes_filings(state, timeline.name, timeline.service, none, day.court.date)
  }

  after = timeline.days.first_where(
    day => day.takes_filings() and court.span.end <= day.court.span.start
  ) else return
  is_left_alone(state, timeline.name, timeline.service, after, none)
  days_are_in_order(state, after.court.date, court.date)
}

pub proof fn a_part_touches(
  state: State,
  name: Str,
  service: Service,
  window: Downtime,
  date: Date,
) {
  require has_part(state, name, service, window, date)
  claim touches(state, window.span, date)
}

// The timeline has the window extending those deadlines.
pub spec fn is_marked(timeline: Timeline, down: [Span], extension: Extension) -> Bool {
  days = timeline.days
  any due in 0..days.size {
    any landed in 0..days.size {
      lands_on(days, down, due, landed)
        and days[due].deadlines > 0
        and extension == extension_of(timeline.name, days[due], days[landed])
        and any passed in due..landed { is_to_blame(days[passed], down) }
    }
  }
}

pub proof fn marks_are_true(
  state: State,
  timeline: Timeline,
  window: Downtime,
  down: [Span],
  extension: Extension,
) {
  require is_true(state, timeline), is_effect(down, window, timeline.service)
  claim if is_marked(timeline, down, extension) {
    extension.service == timeline.name and extends(state, window, extension)
  }

  days = timeline.days
  days_agree(state, timeline, window, down)
  prove every due in 0..days.size {
    every landed in due + 1..days.size {
      every passed in due..landed {
        if lands_on(days, down, due, landed)
            and days[due].deadlines > 0
            and is_to_blame(days[passed], down) {
          extends(state, window, extension_of(timeline.name, days[due], days[landed]))
        }
      }
    }
  } by {
    landing_agrees(state, timeline, window, down, due, landed)
  }
}

pub proof fn no_mark_is_missing(
  state: State,
  timeline: Timeline,
  window: Downtime,
  down: [Span],
  extension: Extension,
) {
  require is_true(state, timeline), is_effect(down, window, timeline.service)
  require timeline.surrounds(window.span)
  claim if extension.service == timeline.name and extends(state, window, extension) {
    is_marked(timeline, down, extension)
  }

  days_agree(state, timeline, window, down)
  dates_have_places(state, timeline)
  (due, landed) = (place_of(timeline, extension.due), place_of(timeline, extension.revised_due))
  prove every date: Date {
    if extension.service == timeline.name
        and is_extension(state, window, extension)
        and extension.due <= date < extension.revised_due
        and has_part(state, timeline.name, timeline.service, window, date) {
      is_marked(timeline, down, extension)
    }
  } by {
    a_part_touches(state, timeline.name, timeline.service, window, date)
    no_deadline_is_lost(state, timeline, window.span, window, extension, date)
    landing_agrees(state, timeline, window, down, due, landed)
  }
}

// The timeline has those deadlines extended, with the downtime that's on record.
pub spec fn has_extension(timeline: Timeline, due: Int, landed: Int, extension: Extension) -> Bool {
  lands_on(timeline.days, [], due, landed)
    and due < landed
    and timeline.days[due].deadlines > 0
    and extension == extension_of(timeline.name, timeline.days[due], timeline.days[landed])
}

// Of the extensions that reach a date within `span`, a timeline has just those that the records do.
pub proof fn extensions_agree(
  state: State,
  timeline: Timeline,
  span: Span,
  extension: Extension,
  date: Date,
) {
  require is_true(state, timeline), timeline.surrounds(span), touches(state, span, date)
  claim (extension.service == timeline.name
      and is_extension(state, none, extension)
      and extension.due <= date <= extension.revised_due)
    == any due in 0..timeline.days.size {
      any landed in 0..timeline.days.size {
        has_extension(timeline, due, landed, extension)
          and due <= place_of(timeline, date) <= landed
      }
    }

  dates_have_places(state, timeline)
  prove every due in 0..timeline.days.size {
    every landed in 0..timeline.days.size {
      if has_extension(timeline, due, landed, extension) { is_extension(state, none, extension) }
    }
  } by {
    landing_agrees(state, timeline, none, [], due, landed)
  }

  if extension.service == timeline.name
      and is_extension(state, none, extension)
      and extension.due <= date <= extension.revised_due {
    (due, landed) = (place_of(timeline, extension.due), place_of(timeline, extension.revised_due))
    no_deadline_is_lost(state, timeline, span, none, extension, date)
    landing_agrees(state, timeline, none, [], due, landed)
    prove has_extension(timeline, due, landed, extension)
      and due <= place_of(timeline, date) <= landed
  }
}

// The timeline has those deadlines leaving or passing over an open, unprotected day that's
// unsettled.
pub spec fn passes_unsettled(timeline: Timeline, extension: Extension, now: Minute) -> Bool {
  opaque
  any day in timeline.days {
    extension.due <= day.court.date < extension.revised_due
      and not day.counts_as_closed()
      and day.is_unsettled(now)
  }
}

pub proof fn doubt_agrees(state: State, timeline: Timeline, extension: Extension, now: Minute) {
  require is_true(state, timeline), extension.service == timeline.name
  require 0 <= place_of(timeline, extension.due),
    place_of(timeline, extension.revised_due) < timeline.days.size
  claim passes_unsettled(timeline, extension, now)
    == is_in_doubt(state, timeline.service, extension, now)

  dates_have_places(state, timeline)
  prove every day in timeline.days {
    day_on(state, day.court.date) is some(court)
      and court.is_closed == day.court.is_closed
      and meaning.is_protected(state, extension.service, day.court.date) == day.is_protected
      and meaning.is_unsettled(state, timeline.service, court, now) == day.is_unsettled(now)
  }

  prove every date: Date {
    if extension.due <= date < extension.revised_due {
      any day in timeline.days { day.court.date == date }
    }
  }
}

// If a booked window has a part in an extension, the timeline has it passing over a disrupted day.
pub proof fn booked_part_is_shown(
  state: State,
  timeline: Timeline,
  span: Span,
  id: Str,
  window: Downtime,
  extension: Extension,
  date: Date,
) {
  require is_true(state, timeline), timeline.surrounds(span), extension.service == timeline.name
  require is_booked(state, id, window), span.contains(window.span)
  require is_extension(state, window, extension), extension.due <= date < extension.revised_due
  require has_part(state, timeline.name, timeline.service, window, date)

  spec due = place_of(timeline, extension.due)
  spec passed = place_of(timeline, date)
  spec landed = place_of(timeline, extension.revised_due)
  claim has_extension(timeline, due, landed, extension)
    and due <= passed < landed
    and timeline.days[passed].court.date == date
    and timeline.days[passed].court.span.overlaps(window.span)
    and timeline.days[passed].is_disrupted

  // A booked window is on record, so counting it again changes nothing.
  prove every other: Date {
    takes_filings(state, timeline.name, timeline.service, window, other)
      == takes_filings(state, timeline.name, timeline.service, none, other)
  }

  a_part_touches(state, timeline.name, timeline.service, window, date)
  no_deadline_is_lost(state, timeline, span, none, extension, date)
  landing_agrees(state, timeline, none, [], due, landed)
  prove due <= passed < landed
  prove timeline.days[passed].court.date == date
  prove not timeline.days[passed].court.is_closed
  prove not timeline.days[passed].takes_filings()
}

// The extensions that the downtime on record causes, and which windows have a part in each.
import time { Date }
import ./days { Day, is_to_blame }
import ./deadlines { Extension, extension_of, landings, lands_on }
import ./lemmas { place_of }
import ./meaning { extends, has_part, is_booked }
import ./spans { enclosing, Span }
import ./state { Downtime, Service, State }
import ./timelines { are_around, is_true_day, Timeline }

// An extension that downtime has a part in. `days` are those that its deadlines pass over, and
// `span` encloses the disrupted ones.
pub data Delay { extension: Extension, service: read Service, days: [Day], span: Span }

pub fn delays_in(all_timelines: [Timeline]) -> List<Delay> {
  claim every timeline in all_timelines { has_delays(result, timeline, timeline.days.size) }

  all_timelines.flat_map(timeline => delays_of(timeline))
}

fn delays_of(timeline: Timeline) -> List<Delay> {
  claim has_delays(result, timeline, timeline.days.size)

  var delays = List<Delay>()
  for due, landing in landings(timeline.days, []) {
    invariant has_delays(delays, timeline, due)

    if timeline.days[due].deadlines > 0
        and delay_between(timeline, due, landing.day) is some(delay) {
      delays.push(delay)
    }
  }

  delays
}

// This is none if no day in between is disrupted.
fn delay_between(timeline: Timeline, due: Int, landed: Int) -> Delay? {
  require 0 <= due <= landed < timeline.days.size
  claim every passed in due..landed {
    if timeline.days[passed].is_disrupted {
      result is some(delay) and delay.passes(timeline, due, landed, passed)
    }
  }

  days = timeline.days[due..landed]
  span = try enclosing(days.filter_map(day => if day.is_disrupted { day.court.span } else { none }))
  Delay {
    extension: extension_of(timeline.name, timeline.days[due], timeline.days[landed]),
    service: timeline.service,
    days,
    span,
  }
}

// It's the delay from `due` to `landed`, and has the day `passed`.
pub spec fn Delay.passes(self, timeline: Timeline, due: Int, landed: Int, passed: Int) -> Bool {
  opaque
  0 <= due <= passed < landed < timeline.days.size
    and @extension == extension_of(timeline.name, timeline.days[due], timeline.days[landed])
    and identical(@service, timeline.service)
    and @span.contains(timeline.days[passed].court.span)
    and any day in @days { identical(day, timeline.days[passed]) }
}

// There's a delay for each deadline that's due before `end` and passes over a disrupted day.
pub spec fn has_delays(delays: [Delay], timeline: Timeline, end: Int) -> Bool {
  days = timeline.days
  every due in 0..end {
    every landed in due..days.size {
      every passed in due..landed {
        if lands_on(days, [], due, landed)
            and days[due].deadlines > 0
            and days[passed].is_disrupted {
          any delay in delays { delay.passes(timeline, due, landed, passed) }
        }
      }
    }
  }
}

// By the records, the window has a part in one of its days.
pub spec fn Delay.involves(self, state: State, window: Downtime) -> Bool {
  @span.overlaps(window.span) and any day in @days {
    is_true_day(state, @extension.service, @service, day)
      and has_part(state, @extension.service, @service, window, day.court.date)
  }
}

pub fn Delay.is_caused_by(self, downtime: Downtime) -> Bool {
  claim every state: State {
    if @involves(state, downtime) { result }
  }

  down = @service.stopped_by(downtime.servers, downtime.span)
  prove every state: State {
    every day in @days {
      if is_true_day(state, @extension.service, @service, day) {
        is_to_blame(day, down)
          == has_part(state, @extension.service, @service, downtime, day.court.date)
      }
    }
  } by {
    lemmas.day_agrees(state, @extension.service, @service, day, downtime, down)
  }

  @days.any(day => day.is_disrupted_by(down))
}

proof fn some_delay_passes(
  delays: [Delay],
  timeline: Timeline,
  due: Int,
  landed: Int,
  passed: Int,
) {
  require has_delays(delays, timeline, timeline.days.size), lands_on(timeline.days, [], due, landed)
  require due <= passed < landed,
    timeline.days[due].deadlines > 0,
    timeline.days[passed].is_disrupted
  claim any delay in delays { delay.passes(timeline, due, landed, passed) }
}

// Whatever a booked window extends, by the records, is among the delays.
pub proof fn no_delay_is_missing(
  state: State,
  all_timelines: [Timeline],
  span: Span,
  delays: [Delay],
  id: Str,
  window: Downtime,
  extension: Extension,
) {
  require are_around(state, all_timelines, span)
  require every timeline in all_timelines { has_delays(delays, timeline, timeline.days.size) }
  require is_booked(state, id, window),
    span.contains(window.span),
    extends(state, window, extension)
  claim any delay in delays {
    delay.extension == extension and delay.involves(state, window)
  }

  timeline = all_timelines.first_where(each => each.name == extension.service) else return
  prove timelines.is_true(state, timeline) and timeline.surrounds(span)
  (due, landed) = (place_of(timeline, extension.due), place_of(timeline, extension.revised_due))
  prove every date: Date {
    if extension.due <= date < extension.revised_due
        and has_part(state, timeline.name, timeline.service, window, date) {
      any delay in delays {
        delay.extension == extension and delay.involves(state, window)
      }
    }
  } by {
    lemmas.booked_part_is_shown(state, timeline, span, id, window, extension, date)
    some_delay_passes(delays, timeline, due, landed, place_of(timeline, date))
    prove every delay in delays {
      if delay.passes(timeline, due, landed, place_of(timeline, date)) {
        delay.extension == extension and delay.involves(state, window)
      }
    }
  }
}

// The extensions that the downtime on record causes, and which windows have a part in each.
import time { Date }
import ./days { Day, is_to_blame }
import ./deadlines { Extension, extension, landings, lands_on }
import ./lemmas { place_of }
import ./meaning { extends, has_part, is_booked }
import ./spans { enclosing, Span }
import ./state { Downtime, Service, State }
import ./timelines { are_around, is_true_day, Timeline }

// An extension that downtime has a part in. `days` are those that its deadlines pass over, and
// `span` encloses the disrupted ones.
pub data Move { extension: Extension, service: read Service, days: [Day], span: Span }

pub fn moves_in(all_timelines: [Timeline]) -> List<Move> {
  claim every timeline in all_timelines { has_moves(result, timeline, timeline.days.size) }

  all_timelines.flat_map(timeline => moves_of(timeline))
}

fn moves_of(timeline: Timeline) -> List<Move> {
  claim has_moves(result, timeline, timeline.days.size)

  var moves = List<Move>()
  for due, landing in landings(timeline.days, []) {
    invariant has_moves(moves, timeline, due)

    if timeline.days[due].deadlines > 0 and move_between(timeline, due, landing.day) is some(move) {
      moves.push(move)
    }
  }

  moves
}

// This is none if no day in between is disrupted.
fn move_between(timeline: Timeline, due: Int, landed: Int) -> Move? {
  require 0 <= due <= landed < timeline.days.size
  claim every passed in due..landed {
    if timeline.days[passed].is_disrupted {
      result is some(move) and move.passes(timeline, due, landed, passed)
    }
  }

  days = timeline.days[due..landed]
  span = try enclosing(days.filter_map(day => if day.is_disrupted { day.court.span } else { none }))
  Move {
    extension: extension(timeline.name, timeline.days[due], timeline.days[landed]),
    service: timeline.service,
    days,
    span,
  }
}

// It's the move from `due` to `landed`, and has the day `passed`.
pub spec fn Move.passes(self, timeline: Timeline, due: Int, landed: Int, passed: Int) -> Bool {
  opaque
  0 <= due <= passed < landed < timeline.days.size
    and @extension == extension(timeline.name, timeline.days[due], timeline.days[landed])
    and identical(@service, timeline.service)
    and @span.contains(timeline.days[passed].court.span)
    and any day in @days { identical(day, timeline.days[passed]) }
}

// There's a move for each deadline that's due before `end` and passes over a disrupted day.
pub spec fn has_moves(moves: [Move], timeline: Timeline, end: Int) -> Bool {
  days = timeline.days
  every due in 0..end {
    every landed in due..days.size {
      every passed in due..landed {
        if lands_on(days, [], due, landed)
            and days[due].deadlines > 0
            and days[passed].is_disrupted {
          any move in moves { move.passes(timeline, due, landed, passed) }
        }
      }
    }
  }
}

// By the records, the window has a part in one of its days.
pub spec fn Move.involves(self, state: State, window: Downtime) -> Bool {
  @span.overlaps(window.span) and any day in @days {
    is_true_day(state, @extension.service, @service, day)
      and has_part(state, @extension.service, @service, window, day.court.date)
  }
}

pub fn Move.is_caused_by(self, downtime: Downtime) -> Bool {
  claim every state: State {
    if @involves(state, downtime) { result }
  }

  down = @service.stopped_by(downtime.servers, downtime.span)
  prove every state: State {
    every day in @days {
      if is_true_day(state, @extension.service, @service, day) {
        is_to_blame(day, down)
          == has_part(state, @extension.service, @service, downtime, day.court.date)
      }
    }
  } by {
    lemmas.day_agrees(state, @extension.service, @service, day, downtime, down)
  }

  @days.any(day => day.is_disrupted_by(down))
}

proof fn some_move_passes(moves: [Move], timeline: Timeline, due: Int, landed: Int, passed: Int) {
  require has_moves(moves, timeline, timeline.days.size), lands_on(timeline.days, [], due, landed)
  require due <= passed < landed,
    timeline.days[due].deadlines > 0,
    timeline.days[passed].is_disrupted
  claim any move in moves { move.passes(timeline, due, landed, passed) }
}

// Whatever a booked window extends, by the records, is among the moves.
pub proof fn no_move_is_missing(
  state: State,
  all_timelines: [Timeline],
  span: Span,
  moves: [Move],
  id: Str,
  window: Downtime,
  moved: Extension,
) {
  require are_around(state, all_timelines, span)
  require every timeline in all_timelines { has_moves(moves, timeline, timeline.days.size) }
  require is_booked(state, id, window), span.contains(window.span), extends(state, window, moved)
  claim any move in moves { move.extension == moved and move.involves(state, window) }

  timeline = all_timelines.first_where(each => each.name == moved.service) else return
  prove timelines.is_true(state, timeline) and timeline.surrounds(span)
  (due, landed) = (place_of(timeline, moved.due), place_of(timeline, moved.revised_due))
  prove every date: Date {
    if moved.due <= date < moved.revised_due
        and has_part(state, timeline.name, timeline.service, window, date) {
      any move in moves { move.extension == moved and move.involves(state, window) }
    }
  } by {
    lemmas.booked_part_is_shown(state, timeline, span, id, window, moved, date)
    some_move_passes(moves, timeline, due, landed, place_of(timeline, date))
    prove every move in moves {
      if move.passes(timeline, due, landed, place_of(timeline, date)) {
        move.extension == moved and move.involves(state, window)
      }
    }
  }
}

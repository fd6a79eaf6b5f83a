// Keeps booked windows approved as the records change around them. A window that was harmless when
// it was booked may not be after an outage, a stricter threshold or a new deadline count.
import ./clock { minute_of }
import ./days { Day }
import ./deadlines { Extension, extension, landings }
import ./spans { enclosing, Span }
import ./state { Downtime, Event, Service, State, Window }
import ./timelines { Timeline }

// Sends every booked window that hasn't begun back to the clerks, if it has a part in an extension
// that none of them has approved for it.
pub fn send_back_unapproved(edit state: State, now: Moment) {
  // A window takes its approval with it, and another may have relied on that.
  loop {
    found = unapproved_windows(state, now)
    if found.is_empty() { return }

    for (id, window) in found {
      events = window.events + [Event { action: :sent_back, at: minute_of(now), by: none }]
      state.windows.put(id, Window { ..window.unbooked(:pending), events })
    }
  }
}

// The other booked windows, yet to begin, that have a part in the extensions that were just
// approved for this one. A clerk who approves the window that crosses a threshold has approved that
// whole combination.
pub fn combination(state: State, id: Str, window: Window, now: Moment) -> Set<Text> {
  upcoming = state.upcoming(:booked, now)
  approved = Set.of(window.approved)
  all_timelines = timelines.around(state, window.downtime.span)

  var found = Set<Text>()
  for move in moves_in(all_timelines) {
    if not approved.has(move.extension) { continue }
    for (other_id, other) in upcoming {
      if move.span.overlaps(other.downtime.span)
          and other_id != id
          and not found.has(other_id)
          and move.is_caused_by(other.downtime) {
        found.add(other_id)
      }
    }
  }

  found
}

fn unapproved_windows(state: State, now: Moment) -> List<(Text, Window)> {
  upcoming = state.upcoming(:booked, now)
  whole = enclosing(upcoming.map(((_, window)) => window.downtime.span)) else return []
  all_timelines = timelines.around(state, whole)
  moves = moves_in(all_timelines)

  // The timelines all begin on one day, and no deadline from before it reaches these windows. The
  // largest combinations come first, since they're the likeliest to have any given window.
  start = all_timelines[0].days[0].court.span.start
  booked = state.windows_in(:booked, Span { start, end: whole.end })
    .sorted_by(((_, window)) => -window.combination.size)
  approvers = approvers_of(moves, booked)

  var offending = Set<Text>()
  for at, move in moves {
    for (id, window) in upcoming {
      // The cheaper tests come first, since this follows every change.
      if move.span.overlaps(window.downtime.span)
          and not is_vouched_for(id, approvers[at], booked)
          and not offending.has(id)
          and move.is_caused_by(window.downtime) {
        offending.add(id)
      }
    }
  }

  upcoming.filter(((id, _)) => offending.has(id))
}

// For each move, the places in `booked` of the windows whose approval allows it.
fn approvers_of(moves: [Move], booked: [(Text, Window)]) -> List<List<Size>> {
  places = Map.of_pairs(
    List.filled_by(moves.size, at => ((moves[at].extension.service, moves[at].extension.due), at))
  )
  var approvers = List.filled(moves.size, List<Size>())
  for approver, (_, window) in booked {
    for given in window.approved {
      if places.get((given.service, given.due)) is some(at) and given.allows(moves[at].extension) {
        approvers[at].push(approver)
      }
    }
  }

  approvers
}

fn is_vouched_for(id: Str, approvers: [Size], booked: [(Text, Window)]) -> Bool {
  approvers.any(at => booked[at].0 == id or booked[at].1.combination.has(id))
}

// An extension that downtime has a part in. `days` are those that its deadlines pass over, and
// `span` encloses the disrupted ones.
data Move { extension: Extension, service: read Service, days: [Day], span: Span }

fn moves_in(all_timelines: [Timeline]) -> List<Move> {
  var moves = List<Move>()
  for timeline in all_timelines {
    for due, landing in landings(timeline.days, []) {
      if timeline.days[due].deadlines == 0 { continue }
      days = timeline.days[due..landing.day]
      span = enclosing(days.filter_map(day => if day.is_disrupted { day.court.span } else { none }))
        else continue
      moves.push(Move {
        extension: extension(timeline.name, timeline.days[due], timeline.days[landing.day]),
        service: timeline.service,
        days,
        span,
      })
    }
  }

  moves
}

fn Move.is_caused_by(self, downtime: Downtime) -> Bool {
  down = @service.stopped_by(downtime.servers, downtime.span)
  @days.any(day => day.is_disrupted_by(down))
}

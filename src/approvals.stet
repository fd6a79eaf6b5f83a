// Keeps booked windows approved as the records change around them. A window that was harmless when
// it was booked may not be after an outage, a stricter threshold or a new deadline count.
import time { Date }
import ./clock { minute_of }
import ./deadlines { Extension, extension, landings }
import ./spans { Span }
import ./state { Event, State, Window }
import ./timelines { Timeline }

type Approved = Map<(Text, Date), List<Extension>>  // by service and due date

// Sends every booked window that hasn't begun back to the clerks, if it has a part in an extension
// that none of them has approved.
pub fn send_back_unapproved(edit state: State, now: Moment) {
  // A window takes its approval with it, and another may have relied on that.
  loop {
    found = unapproved_windows(state, now)
    if found.is_empty() { return }

    for (id, window) in found {
      events = window.events + [Event { action: :sent_back, at: minute_of(now), by: none }]
      state.windows.put(id, Window { ..window, status: :pending, approved: Frozen.of([]), events })
    }
  }
}

// An approval on any booked window counts. A clerk who approves the window that crosses a threshold
// has approved the whole combination, so the windows that were there first stay booked.
fn unapproved_windows(state: State, now: Moment) -> List<(Text, Window)> {
  upcoming = state.upcoming(:booked, now)
  whole = spans.enclosing(upcoming.map(((_, window)) => window.downtime.span)) else return []
  all_timelines = timelines.around(state, whole)

  // The timelines all begin on one day, and no deadline from before it reaches these windows.
  start = all_timelines[0].days[0].court.span.start
  var approved = Approved()
  for (_, window) in state.windows_in(:booked, Span { start, end: whole.end }) {
    for each in window.approved {
      edit given = approved.get_or_insert((each.service, each.due), [])
      if given.any(other => other.allows(each)) { continue }
      given.retain(other => not each.allows(other))
      given.push(each)
    }
  }

  var offending = Set<Text>()
  for timeline in all_timelines {
    places = unapproved_days(timeline, approved)
    if places.is_empty() { continue }

    for (id, window) in upcoming {
      down = timeline.service.stopped_by(window.downtime.servers, window.downtime.span)
      if places.any(place => timeline.days[place].is_disrupted_by(down)) { offending.add(id) }
    }
  }

  upcoming.filter(((id, _)) => offending.has(id))
}

// The disrupted days that some deadline passes over without approval. There are usually none, so
// most changes needn't look at each window.
fn unapproved_days(timeline: Timeline, approved: Approved) -> List<Int> {
  days = timeline.days
  var places = List<Int>(), unapproved_until = 0
  for due, landing in landings(days, []) {
    if days[due].deadlines > 0 and due < landing.day {
      needed = extension(timeline.name, days[due], days[landing.day])
      is_approved = approved.get((needed.service, needed.due)) is some(given)
        and given.any(each => each.allows(needed))
      if not is_approved { unapproved_until = landing.day }
    }

    if due < unapproved_until and days[due].is_disrupted { places.push(due) }
  }

  places
}

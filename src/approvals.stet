// Keeps booked windows approved as the records change around them. A window that was harmless when
// it was booked may not be after an outage, a stricter threshold or a new deadline count.
import time { Date }
import ./clock { minute_of }
import ./deadlines { Extension }
import ./spans { Span }
import ./state { Event, State, Window }
import ./timelines { extensions }

// Sends every booked window that hasn't begun back to the clerks, if it has a part in an extension
// that none of them has approved.
pub fn send_back_unapproved(edit state: State, now: Moment) {
  // A window takes its approval with it, and another may have relied on that.
  loop {
    found = unapproved_windows(state, now)
    if found.is_empty() { return }

    for (id, window) in found {
      events = window.events + [Event { action: :sent_back, at: minute_of(now), by: none }]
      state.windows.put(id, Window { ..window, status: :pending, approved: [], events })
    }
  }
}

// An approval on any booked window counts. A clerk who approves the window that crosses a threshold
// has approved the whole combination, so the windows that were there first stay booked.
fn unapproved_windows(state: State, now: Moment) -> List<(Text, Window)> {
  upcoming = state.upcoming(:booked, now)
  whole = spans.enclosing(upcoming.map(((_, window)) => window.downtime.span)) else return []
  all_timelines = timelines.around(state, whole)

  // The timelines all begin on one day, and no deadline from before it reaches these windows.
  start = all_timelines[0].days[0].court.span.start
  var approved = Map<(Text, Date), List<Extension>>()
  for (_, window) in state.windows_in(:booked, Span { start, end: whole.end }) {
    for each in window.approved {
      approved.get_or_insert((each.service, each.due), []).push_unique(each)
    }
  }

  upcoming.filter(((_, window)) => {
    extensions(all_timelines, window.downtime.servers, window.downtime.span).any(needed => {
      not (approved.get((needed.service, needed.due)) is some(given)
        and given.any(each => each.allows(needed)))
    })
  })
}

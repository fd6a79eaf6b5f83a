// Gives a window other times, for a move or a finish, and works out what's left of its approval.
import ./approvals
import ./deadlines { narrowed }
import ./spans { Span }
import ./state { Downtime, Event, State, Window }
import ./timelines { extensions_by }

pub fn reschedule(edit state: State, id: Str, was: Window, span: Span, event: Event, now: Moment) {
  claim if succeeds {
    state.windows.row(id) is some(saved)
      and identical(saved.downtime, Downtime { ..was.downtime, span })
      and (was.status != :pending or saved.status == :pending)
  }

  // Nothing takes its place at the times that it left.
  claim identical(state, State { ..old state, windows: state.windows })
  claim every other: Text {
    (before, after) = ((old state).windows.row(other), state.windows.row(other))
    other == id
      or (after?.status == before?.status and identical(after?.downtime, before?.downtime))
  }

  var window = Window { ..was, downtime: Downtime { ..was.downtime, span } }
  window.record(Event { ..event, left: was.downtime.span })

  // It's saved first, or its old times would count toward a threshold along with its new ones.
  state.windows.put(id, window)
  extensions = extensions_by(state, window.downtime)

  if was.downtime.span.contains(span) {
    window.approved = Frozen.of(narrowed(window.approved, extensions))
  } else {
    // No clerk has been shown the new minutes.
    window = window.without_approval()
    approvals.remove_from_combinations(edit state, id)

    // Left booked, it would take the windows that it crosses a threshold with back to the clerks
    // too.
    if window.status == :booked and not extensions.is_empty() {
      window = approvals.sent_back(window, now)
    }
  }

  state.windows.put(id, window)
}

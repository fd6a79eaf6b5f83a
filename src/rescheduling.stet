// The route that moves a window to other times.
import error
import json { Json }
import server/http { Request, Response }
import server/verbs { Verbs }
import ./access { Technician }
import ./approvals
import ./clock { Timestamp }
import ./deadlines { narrowed }
import ./downtime { checked_span }
import ./spans { Span }
import ./state { database, Downtime, Event, State, Window }
import ./timelines { extensions_by }
import ./windows { event_by_author }

pub fn add_routes(edit router: http.Router<Text>) { router.write("POST /windows/:id/move", move) }

data Times is Json { start: Timestamp, end: Timestamp }

// The body is read late, since `not_upcoming` comes before even a Timestamp's own limits.
fn move(technician: Technician, request: Request, id: Str, body: http.Later<Times>) -> Response {
  database.write(request, technician.staff, (state, tx) => {
    window = error.found(state.windows.get(id))
    if not window.is_upcoming(tx.now) {
      fail error.conflict(
        "only a pending or booked window that hasn't begun can be moved",
        code: "not_upcoming",
      )
    }

    times = body.read()
    span = checked_span(times.start, times.end)
    if span != window.downtime.span {
      windows.check_start(span.start, tx.now)
      reschedule(edit state, id, window, span, event_by_author(tx, :moved), tx.now)

      // This follows every change anyway, but too late for the reply.
      approvals.send_back_unapproved(edit state, tx.now)
    }

    http.json_of(200, windows.current_view(state, id, tx.now))
  })
}

fn reschedule(edit state: State, id: Str, was: Window, span: Span, event: Event, now: Moment) {
  claim if succeeds {
    state.windows.row(id) is some(saved)
      and identical(saved.downtime, Downtime { ..was.downtime, span })
      and (was.status != :pending or saved.status == :pending)
  }

  // Nothing takes its place at the times that it left.
  claim identical(state, State { ..old state, windows: state.windows })
  claim every other: Text {
    (before, after) = ((old state).windows.row(other), state.windows.row(other))
    other == id
      or (after?.status == before?.status and identical(after?.downtime, before?.downtime))
  }

  var window = Window { ..was, downtime: Downtime { ..was.downtime, span } }
  window.record(Event { ..event, left: was.downtime.span })

  // It's saved first, or its old times would count toward a threshold along with its new ones.
  state.windows.put(id, window)
  extensions = extensions_by(state, window.downtime)

  if was.downtime.span.contains(span) {
    window.approved = Frozen.of(narrowed(window.approved, extensions))
  } else {
    // No clerk has been shown the new minutes.
    window = window.without_approval()
    approvals.remove_from_combinations(edit state, id)

    // Left booked, it would take the windows that it crosses a threshold with back to the clerks
    // too.
    if window.status == :booked and not extensions.is_empty() {
      window = approvals.sent_back(window, now)
    }
  }

  state.windows.put(id, window)
}

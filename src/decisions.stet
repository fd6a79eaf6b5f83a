// The routes that decide what becomes of a window.
import error
import json { Json }
import server/http { Request, Response }
import server/saved_state { Tx }
import server/verbs { Verbs }
import ./access { Clerk, Technician }
import ./approvals { Terms, terms_of }
import ./clock { minute_of, Timestamp }
import ./deadlines { Extension, narrowed }
import ./meaning { extends }
import ./spans { Minute, Span }
import ./state { Action, Event, database, Downtime, State, Window }
import ./timelines { extensions_by }
import ./windows { current_fingerprint, event_by_author, fingerprint, move_counts }
import ./downtime

pub fn add_routes(edit router: http.Router<Text>) {
  router.write("POST /windows/:id/approve", approve)
  router.write("POST /windows/:id/reject", reject)
  router.write("POST /windows/:id/cancel", cancel)
  router.write("POST /windows/:id/finish", finish)
}

data Approval is Json { fingerprint: Text }

fn approve(clerk: Clerk, request: Request, id: Str, approval: Approval) -> Response {
  database.write(request, clerk.staff, (state, tx) => {
    (window, terms) = book(edit state, id, approval, event_by_author(tx, :approved), tx.now)
    http.json_of(200, windows.view(state, id, window, terms, tx.now))
  })
}

fn book(
  edit state: State,
  id: Str,
  approval: Approval,
  event: Event,
  now: Moment,
) -> (Window, Terms) {
  claim if succeeds {
    state.windows.row(id) is some(saved) and identical(saved, result.0) and saved.status == :booked
  }

  // This window, what's approved, and for which others, are what the clerk was shown. It's just
  // what the window extends.
  claim if succeeds {
    fingerprint(
      id,
      result.0.approved,
      result.0.combination,
      move_counts(old state, id, result.0.combination),
    ) == approval.fingerprint
  }

  claim if succeeds {
    every extension: Extension {
      result.0.approved.has(extension) == extends(old state, result.0.downtime, extension)
    }
  }

  var window = pending_window(state, id, now)
  terms = terms_of(state, window, now)
  if current_fingerprint(state, id, terms) != approval.fingerprint {
    fail error.conflict(
      "that fingerprint isn't for this window as it now stands, so look at it again",
      code: "stale",
    )
  }

  window.status = :booked
  window.approved = Frozen.of(terms.extensions)
  window.combination = Frozen.of(terms.combination)
  window.record(event)
  state.windows.put(id, window)
  (window, terms)
}

fn reject(clerk: Clerk, request: Request, id: Str) -> Response {
  database.write(request, clerk.staff, (state, tx) => {
    window = pending_window(state, id, tx.now)
    save(edit state, tx, id, Window { ..window, status: :rejected }, :rejected)
  })
}

fn pending_window(state: State, id: Str, now: Moment) -> Window {
  window = error.found(state.windows.get(id))
  if not window.is_waiting(now) {
    fail error.conflict("the window isn't waiting for a clerk", code: "not_pending")
  }

  window
}

fn cancel(technician: Technician, request: Request, id: Str) -> Response {
  database.write(request, technician.staff, (state, tx) => {
    window = error.found(state.windows.get(id))
    if not window.is_upcoming(tx.now) {
      fail error.conflict(
        "only a pending or booked window that hasn't begun can be canceled",
        code: "not_upcoming",
      )
    }

    save(edit state, tx, id, window.unbooked(:canceled), :canceled)
  })
}

data Ending is Json { end: Timestamp }

// Records that the servers came back early. An end at the start says that they never went down.
fn finish(technician: Technician, request: Request, id: Str, ending: Ending) -> Response {
  database.write(request, technician.staff, (state, tx) => {
    var window = error.found(state.windows.get(id))
    (booked, end) = (window.downtime.span, minute_of(ending.end))
    if finished_at(window) == end { return reply(state, id, window, tx.now) }

    if window.status != :booked or not window.downtime.has_begun(tx.now) {
      fail error.conflict("only a booked window that has begun can be finished", code: "not_begun")
    }

    if not booked.start <= end <= min(booked.end, minute_of(tx.now)) {
      fail downtime.bad_field("end", "must be inside the window, and not in the future")
    }

    if end == booked.start {
      return save(edit state, tx, id, window.unbooked(:canceled), :canceled)
    }

    window.downtime = Downtime { ..window.downtime, span: Span { start: booked.start, end } }
    state.windows.put(id, window)

    // An approval mustn't outlast the downtime that it was for.
    window.approved = Frozen.of(narrowed(window.approved, extensions_by(state, window.downtime)))
    save(edit state, tx, id, window, :finished, left: booked)
  })
}

// The end that its last finish gave, if it has had one. Only a finish cancels a window that has
// begun.
fn finished_at(window: Window) -> Minute? {
  (last, span) = (try window.events.last(), window.downtime.span)
  match last.action {
    :finished => span.end
    :canceled if last.at >= span.start => span.start
    else => none
  }
}

fn save(
  edit state: State,
  tx: Tx,
  id: Str,
  take window: Window,
  action: Action,
  left: Span? = none,
) -> Response {
  window.record(Event { ..event_by_author(tx, action), left })
  state.windows.put(id, window)

  // This follows every change anyway, but too late for a reply that shows other windows' statuses.
  if not window.combination.is_empty() { approvals.send_back_unapproved(edit state, tx.now) }
  reply(state, id, window, tx.now)
}

fn reply(state: State, id: Str, window: Window, now: Moment) -> Response {
  http.json_of(200, windows.view(state, id, window, terms_of(state, window, now), now))
}

// The routes that decide what becomes of a window.
import error
import json { Json }
import server/http { Request, Response }
import server/verbs { Verbs }
import ./access { Clerk, Technician }
import ./approvals { Terms, terms_of }
import ./clock { minute_of, Timestamp }
import ./deadlines { Extension }
import ./downtime { bad_field, checked_span }
import ./meaning { extends }
import ./rescheduling { reschedule }
import ./spans { Minute, Span }
import ./state { database, Event, State, Window }
import ./windows { current_fingerprint, event_by_author, fingerprint, move_counts }

pub fn add_routes(edit router: http.Router<Text>) {
  router.write("POST /windows/:id/approve", approve)
  router.write("POST /windows/:id/reject", reject)
  router.write("POST /windows/:id/cancel", cancel)
  router.write("POST /windows/:id/finish", finish)
  router.write("POST /windows/:id/move", move)
}

data Approval is Json { fingerprint: Text }

fn approve(clerk: Clerk, request: Request, id: Str, approval: Approval) -> Response {
  database.write(request, clerk.staff, (state, tx) => {
    (window, terms) = book(edit state, id, approval, event_by_author(tx, :approved), tx.now)

    // Booking it leaves its terms as they were, so they needn't be worked out again.
    http.json_of(200, windows.view(state, id, window, terms, tx.now))
  })
}

fn book(
  edit state: State,
  id: Str,
  approval: Approval,
  event: Event,
  now: Moment,
) -> (Window, Terms) {
  claim if succeeds {
    state.windows.row(id) is some(saved) and identical(saved, result.0) and saved.status == :booked
  }

  // This window, what's approved, and for which others, are what the clerk was shown. It's just
  // what the window extends.
  claim if succeeds {
    fingerprint(
      id,
      result.0.approved,
      result.0.combination,
      move_counts(old state, id, result.0.combination),
    ) == approval.fingerprint
  }

  claim if succeeds {
    every extension: Extension {
      result.0.approved.has(extension) == extends(old state, result.0.downtime, extension)
    }
  }

  var window = pending_window(state, id, now)
  terms = terms_of(state, window, now)
  if current_fingerprint(state, id, terms) != approval.fingerprint {
    fail error.conflict(
      "that fingerprint isn't for this window as it now stands, so look at it again",
      code: "stale",
    )
  }

  window.status = :booked
  window.approved = Frozen.of(terms.extensions)
  window.combination = Frozen.of(terms.combination)
  window.record(event)
  state.windows.put(id, window)
  (window, terms)
}

fn reject(clerk: Clerk, request: Request, id: Str) -> Response {
  database.write(request, clerk.staff, (state, tx) => {
    window = pending_window(state, id, tx.now)
    save(edit state, id, Window { ..window, status: :rejected }, event_by_author(tx, :rejected))
    reply_to_change(edit state, id, tx.now)
  })
}

fn cancel(technician: Technician, request: Request, id: Str) -> Response {
  database.write(request, technician.staff, (state, tx) => {
    window = upcoming_window(state, id, tx.now, to_be: "canceled")
    save(edit state, id, window.unbooked(:canceled), event_by_author(tx, :canceled))
    reply_to_change(edit state, id, tx.now)
  })
}

data Ending is Json { end: Timestamp }

// Records that the servers came back early. An end at the start says that they never went down.
fn finish(technician: Technician, request: Request, id: Str, ending: Ending) -> Response {
  database.write(request, technician.staff, (state, tx) => {
    window = error.found(state.windows.get(id))
    (booked, end) = (window.downtime.span, minute_of(ending.end))
    if finished_at(window) == end { return reply(state, id, tx.now) }

    if window.status != :booked or not window.downtime.has_begun(tx.now) {
      fail error.conflict("only a booked window that has begun can be finished", code: "not_begun")
    }

    if not booked.start <= end <= min(booked.end, minute_of(tx.now)) {
      fail bad_field("end", "must be inside the window, and not in the future")
    }

    if end == booked.start {
      save(edit state, id, window.unbooked(:canceled), event_by_author(tx, :canceled))
    } else {
      span = Span { start: booked.start, end }
      reschedule(edit state, id, window, span, event_by_author(tx, :finished), tx.now)
    }

    reply_to_change(edit state, id, tx.now)
  })
}

// The end that its last finish gave, if it has had one. Only a finish cancels a window that has
// begun.
fn finished_at(window: Window) -> Minute? {
  (last, span) = (try window.events.last(), window.downtime.span)
  match last.action {
    :finished => span.end
    :canceled if last.at >= span.start => span.start
    else => none
  }
}

data Times is Json { start: Timestamp, end: Timestamp }

// The body is read late, since `not_upcoming` comes before even a Timestamp's own limits.
fn move(technician: Technician, request: Request, id: Str, body: http.Later<Times>) -> Response {
  database.write(request, technician.staff, (state, tx) => {
    window = upcoming_window(state, id, tx.now, to_be: "moved")
    times = body.read()
    span = checked_span(times.start, times.end)
    if span == window.downtime.span { return reply(state, id, tx.now) }

    windows.check_start(span.start, tx.now)
    reschedule(edit state, id, window, span, event_by_author(tx, :moved), tx.now)
    reply_to_change(edit state, id, tx.now)
  })
}

fn pending_window(state: State, id: Str, now: Moment) -> Window {
  window = error.found(state.windows.get(id))
  if not window.is_waiting(now) {
    fail error.conflict("the window isn't waiting for a clerk", code: "not_pending")
  }

  window
}

fn upcoming_window(state: State, id: Str, now: Moment, to_be: Literal) -> Window {
  window = error.found(state.windows.get(id))
  if not window.is_upcoming(now) {
    fail error.conflict(
      "only a pending or booked window that hasn't begun can be {to_be}",
      code: "not_upcoming",
    )
  }

  window
}

fn save(edit state: State, id: Str, take window: Window, event: Event) {
  window.record(event)
  state.windows.put(id, window)
}

// Every change ends by sending back the windows that it left unapproved, but that's too late for
// its reply. So it's done first if the reply has a status or a combination that it could alter. A
// cancel's has neither, and shows its window's extensions from before any others went back.
fn reply_to_change(edit state: State, id: Str, now: Moment) -> Response {
  window = state.windows.get(id) else panic("it has just been saved")
  if window.is_upcoming(now) or not window.combination.is_empty() {
    approvals.send_back_unapproved(edit state, now)
  }

  reply(state, id, now)
}

fn reply(state: State, id: Str, now: Moment) -> Response {
  http.json_of(200, windows.current_view(state, id, now))
}

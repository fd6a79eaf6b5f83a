// The routes that decide what becomes of a window.
import error
import json { Json }
import server/http { Request, Response }
import server/saved_state { Tx }
import server/verbs { Verbs }
import ./access { Clerk }
import ./state { Action, database, State, Window }
import ./timelines { extensions_by }
import ./windows { event_by_author, fingerprint }

pub fn add_routes(edit router: http.Router<Text>) {
  router.write("POST /windows/:id/approve", approve)
  router.write("POST /windows/:id/reject", reject)
}

data Approval is Json { fingerprint: Text }

fn approve(clerk: Clerk, request: Request, id: Str, approval: Approval) -> Response {
  database.write(request, clerk.staff, (state, tx) => {
    var window = pending_window(state, id, tx.now)
    extensions = extensions_by(state, window.downtime)
    if fingerprint(extensions) != approval.fingerprint {
      fail error.conflict(
        "the window's extensions have changed, so look at it again",
        code: "stale",
      )
    }

    window.status = :booked
    window.approved = extensions
    save(edit state, tx, id, window, :approved)
  })
}

fn reject(clerk: Clerk, request: Request, id: Str) -> Response {
  database.write(request, clerk.staff, (state, tx) => {
    window = pending_window(state, id, tx.now)
    save(edit state, tx, id, Window { ..window, status: :rejected }, :rejected)
  })
}

fn pending_window(state: State, id: Str, now: Moment) -> Window {
  window = error.found(state.windows.get(id))
  if window.status != :pending or window.downtime.has_begun(now) {
    fail error.conflict("the window isn't waiting for a clerk", code: "not_pending")
  }

  window
}

fn save(edit state: State, tx: Tx, id: Str, take window: Window, action: Action) -> Response {
  window.events.push(event_by_author(tx, action))
  state.windows.put(id, window)
  http.json_of(200, windows.view(state, id, window, extensions_by(state, window.downtime), tx.now))
}

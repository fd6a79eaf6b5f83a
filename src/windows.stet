// The routes for proposing maintenance windows, and for looking at them.
import error
import format
import json { Json }
import server/http { Created, Reply, Request, Response, SignedIn }
import server/saved_state { Tx }
import server/verbs { Verbs }
import ./access { Technician }
import ./approvals { Terms, terms_of }
import ./clock { CourtClock, minute_of }
import ./deadlines { Extension }
import ./downtime { DowntimeView, NewDowntime }
import ./fingerprints
import ./listing { Wanted }
import ./meaning { extends }
import ./spans { Minute }
import ./state { Action, database, Downtime, earliest_start_reaching, Event, State, Window }

pub fn add_routes(edit router: http.Router<Text>) {
  router.read("GET /windows", list)
  router.read("GET /windows/:id", show)
  router.write("POST /windows", propose)
}

const longest_notice = 366 * 24 * 60  // in minutes
const max_upcoming = 500

pub fn may_start_at(start: Minute, now: Moment) -> Bool {
  0 < start - minute_of(now) <= longest_notice
}

pub fn check_start(start: Minute, now: Moment) {
  if not may_start_at(start, now) {
    fail downtime.bad_field("start", "must be in the next 366 days")
  }
}

pub data Summary is Json { id: Text, status: Text, downtime: format.Flat<DowntimeView> }

pub fn summary(clock: CourtClock, id: Str, window: Window, now: Moment) -> Summary {
  is_expired = window.status == :pending and window.downtime.has_begun(now)
  Summary {
    id,
    status: if is_expired { "expired" } else { window.status.name },
    downtime: format.Flat(downtime.view(clock, window.downtime)),
  }
}

data EventView is Json { action: Action, at: Text, by: Text?, old_start: Text?, old_end: Text? }

pub data WindowView is Json {
  summary: format.Flat<Summary>,
  deadlines_extended: Int,
  extensions: List<Extension>,
  combination: List<Summary>,
  fingerprint: Text,  // A clerk sends this back to approve this window, as it's shown here.
  approved: List<Extension>,
  events: List<EventView>,
}

pub fn view(state: State, id: Str, window: Window, terms: Terms, now: Moment) -> WindowView {
  clock = state.required_court().clock()
  others = terms.combination
    .map(other_id => (other_id, state.windows.get(other_id) else panic("no window is removed")))
    .sorted_by(((other_id, other)) => (other.downtime.span.start, other_id))
  WindowView {
    summary: format.Flat(summary(clock, id, window, now)),
    deadlines_extended: terms.extensions.sum(each => each.count),
    extensions: terms.extensions,
    combination: others.map(((other_id, other)) => summary(clock, other_id, other, now)),
    fingerprint: current_fingerprint(state, id, terms),
    approved: window.approved,
    events: window.events.map(event => EventView {
      action: event.action,
      at: clock.show(event.at),
      by: event.by?.name,
      old_start: event.left.map(span => clock.show(span.start)),
      old_end: event.left.map(span => clock.show(span.end)),
    }),
  }
}

pub fn current_fingerprint(state: State, id: Str, terms: Terms) -> Text {
  fingerprint(id, terms.extensions, terms.combination, move_counts(state, id, terms.combination))
}

// A move keeps a window's id, so `moves` is what tells it from the one that a clerk was shown.
pub fn fingerprint(
  id: Str,
  extensions: List<Extension>,
  combination: Set<Text>,
  moves: List<Int>,
) -> Text {
  shown = json.quote(id)
    + json.encode(extensions)
    + json.encode(combination.keys().sorted())
    + json.encode(moves)
  fingerprints.of(shown)
}

// How often the window has been moved, and then each one in its combination, by id.
pub fn move_counts(state: State, id: Str, combination: Set<Text>) -> List<Int> {
  own: List<Text> = [id]
  (own + combination.keys().sorted()).map(each => {
    window = state.windows.get(each) else panic("no window is removed")
    window.move_count()
  })
}

pub fn event_by_author(tx: Tx, action: Action) -> Event {
  Event { action, at: minute_of(tx.now), by: downtime.author(tx) }
}

data WindowList is Json { windows: List<Summary>, next: Text? }

fn list(_: SignedIn<Text>, request: Request, wanted: Wanted) -> WindowList {
  now = Clock.now()
  database.read(request, state => {
    clock = state.required_court().clock()
    from = clock.whole_day(wanted.from).start
    rows = state.windows.all_by(it => it.start).from(earliest_start_reaching(from))
    page = rows.page(wanted.cursor, wanted.limit, (id, window) => {
      if window.downtime.span.end > from { summary(clock, id, window, now) } else { none }
    })

    WindowList { windows: page.items, next: page.next }
  })
}

fn show(_: SignedIn<Text>, request: Request, id: Str) -> WindowView {
  now = Clock.now()
  database.read(request, state => current_view(state, id, now))
}

pub fn current_view(state: State, id: Str, now: Moment) -> WindowView {
  window = error.found(state.windows.get(id))
  view(state, id, window, terms_of(state, window, now), now)
}

fn propose(technician: Technician, request: Request, new: NewDowntime) -> Response {
  database.write(request, technician.staff, (state, tx) => {
    wanted = new.checked(state)
    check_start(wanted.span.start, tx.now)

    if state.count_upcoming(:pending, tx.now) + state.count_upcoming(:booked, tx.now)
        >= max_upcoming {
      fail error.conflict("500 windows are pending or booked already", code: "too_many_windows")
    }

    id = tx.new_id()
    (window, terms) = add(edit state, id, wanted, event_by_author(tx, :proposed), tx.now)
    Created(view(state, id, window, terms, tx.now)).respond()
  })
}

fn add(
  edit state: State,
  id: Str,
  wanted: Downtime,
  proposal: Event,
  now: Moment,
) -> (Window, Terms) {
  claim succeeds == ((old state).court is not none)
  claim if succeeds {
    state.windows.row(id) is some(saved)
      and identical(saved, result.0)
      and identical(saved.downtime, wanted)
  }

  // It waits for a clerk if it would extend any deadline, and is otherwise booked at once.
  claim if succeeds {
    result.0.status
      == if any each: Extension { extends(old state, wanted, each) } { :pending } else { :booked }
  }

  var window = Window { downtime: wanted, status: :pending, events: Frozen.of([proposal]) }
  terms = terms_of(state, window, now)
  prove if terms.extensions.first() is some(extension) { extends(state, wanted, extension) }
  if terms.extensions.is_empty() { window.status = :booked }

  state.windows.insert(id, window)
  (window, terms)
}

// The routes for unexpected outages. They're facts, so they need nobody's approval.
import error
import format
import json { Json }
import server/http { Created, Reply, Request, Response, SignedIn }
import server/saved_state { Tx }
import server/verbs { Verbs }
import ./access { Technician }
import ./clock { CourtClock, first_date, minute_of }
import ./downtime { DowntimeView, NewDowntime }
import ./listing { Wanted }
import ./state { database, longest_downtime, Outage, State }

pub fn add_routes(edit router: http.Router<Text>) {
  router.read("GET /outages", list)
  router.read("GET /outages/:id", show)
  router.write("POST /outages", report)
  router.write("PUT /outages/:id", correct)
  router.write("DELETE /outages/:id", withdraw)
}

data OutageView is Json {
  id: Text,
  downtime: format.Flat<DowntimeView>,
  is_estimate: Bool,
  reported_by: Text,
}

data OutageList is Json { outages: List<OutageView>, next: Text? }

fn view(clock: CourtClock, id: Str, outage: Outage) -> OutageView {
  OutageView {
    id,
    downtime: format.Flat(downtime.view(clock, outage.downtime)),
    is_estimate: outage.estimated() is not none,
    reported_by: outage.reported_by.name,
  }
}

fn list(_: SignedIn<Text>, request: Request, wanted: Wanted) -> OutageList {
  database.read(request, state => {
    clock = state.required_court().clock()
    from = clock.whole_day(wanted.from).start
    rows = state.outages.all_by(it => it.start).from(from - longest_downtime)
    page = rows.page(wanted.cursor, wanted.limit, (id, outage) => {
      if outage.downtime.span.end > from { view(clock, id, outage) } else { none }
    })

    OutageList { outages: page.items, next: page.next }
  })
}

type OutageAction = reported | corrected

data EventView is Json {
  action: OutageAction,
  at: Text,
  by: Text,
  downtime: format.Flat<DowntimeView>,
}

data OutageHistory is Json { outage: format.Flat<OutageView>, events: List<EventView> }

fn events_of(clock: CourtClock, outage: Outage) -> List<EventView> {
  var events = List<EventView>()
  for place, version in outage.reports() {
    events.push(EventView {
      action: if place == 0 { :reported } else { :corrected },
      at: clock.show(version.at),
      by: version.by.name,
      downtime: format.Flat(downtime.view(clock, version.downtime)),
    })
  }

  events
}

fn show(_: SignedIn<Text>, request: Request, id: Str) -> OutageHistory {
  database.read(request, state => {
    outage = error.found(state.outages.get(id))
    clock = state.required_court().clock()
    OutageHistory { outage: format.Flat(view(clock, id, outage)), events: events_of(clock, outage) }
  })
}

fn report(technician: Technician, request: Request, new: NewDowntime) -> Response {
  database.write(request, technician.staff, (state, tx) => {
    id = tx.new_id()
    Created(save(edit state, tx, id, new)).respond()
  })
}

fn correct(technician: Technician, request: Request, id: Str, new: NewDowntime) -> Response {
  database.write(request, technician.staff, (state, tx) => {
    if not state.outages.has(id) { fail error.not_found() }
    http.json_of(200, save(edit state, tx, id, new))
  })
}

// The end may be in the future, as an estimate. The start may not, or maintenance could be entered
// as an outage to get around the clerks.
fn save(edit state: State, tx: Tx, id: Str, new: NewDowntime) -> OutageView {
  clock = state.required_court().clock()
  outage = Outage {
    downtime: new.checked(state),
    reported_by: downtime.author(tx),
    reported_at: minute_of(tx.now),
    earlier: Frozen.of(state.outages.get(id)?.reports() else []),
  }

  if not outage.downtime.has_begun(tx.now) {
    fail downtime.bad_field("start", "can't be in the future: propose a window instead")
  }

  // A Timestamp's range is in UTC, and the lists begin on the court's own first date.
  if outage.downtime.span.start < clock.whole_day(first_date).start {
    fail downtime.bad_field("start", "can't be before 2000-01-01 in the court's time zone")
  }

  state.outages.put(id, outage)
  view(clock, id, outage)
}

fn withdraw(technician: Technician, request: Request, id: Str) -> Response {
  database.write(request, technician.staff, (state, _) => {
    if not state.outages.has(id) { fail error.not_found() }
    state.outages.remove(id)
    http.empty(204)
  })
}

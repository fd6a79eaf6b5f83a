// The routes for unexpected outages. They're facts, so they need nobody's approval.
import error
import format
import json { Json }
import server/http { Created, Reply, Request, Response, SignedIn }
import server/saved_state { Tx }
import server/verbs { Verbs }
import ./access { Technician }
import ./clock { CourtClock, first_date, minute_of }
import ./downtime { DowntimeView, NewDowntime }
import ./listing { Wanted }
import ./state { database, earliest_start_reaching, Outage, Report, State, Withdrawal }

pub fn add_routes(edit router: http.Router<Text>) {
  router.read("GET /outages", list)
  router.read("GET /outages/:id", show)
  router.write("POST /outages", report)
  router.write("PUT /outages/:id", correct)
  router.write("DELETE /outages/:id", withdraw)
}

data OutageView is Json {
  id: Text,
  downtime: format.Flat<DowntimeView>,
  is_estimate: Bool,
  is_withdrawn: Bool,
  reported_by: Text,
}

data OutageList is Json { outages: List<OutageView>, next: Text? }

fn view(clock: CourtClock, id: Str, outage: Outage) -> OutageView {
  OutageView {
    id,
    downtime: format.Flat(downtime.view(clock, outage.downtime)),
    is_estimate: not outage.is_withdrawn() and outage.estimated() is not none,
    is_withdrawn: outage.is_withdrawn(),
    reported_by: outage.reported_by.name,
  }
}

data Filter is http.Query { withdrawn: Bool = false }

fn list(_: SignedIn<Text>, request: Request, wanted: Wanted, filter: Filter) -> OutageList {
  database.read(request, state => {
    clock = state.required_court().clock()
    from = clock.whole_day(wanted.from).start
    by_start = if filter.withdrawn {
      state.outages.all_by(it => it.withdrawn_start)
    } else {
      state.outages.all_by(it => it.start)
    }

    rows = by_start.from(earliest_start_reaching(from))
    page = rows.page(wanted.cursor, wanted.limit, (id, outage) => {
      if outage.downtime.span.end > from { view(clock, id, outage) } else { none }
    })

    OutageList { outages: page.items, next: page.next }
  })
}

type OutageAction = reported | corrected | withdrawn

data EventView is Json {
  action: OutageAction,
  at: Text,
  by: Text,
  downtime: format.Flat<DowntimeView>,
}

data OutageHistory is Json { outage: format.Flat<OutageView>, events: List<EventView> }

fn event_view(clock: CourtClock, action: OutageAction, version: Report) -> EventView {
  EventView {
    action,
    at: clock.show(version.at),
    by: version.by.name,
    downtime: format.Flat(downtime.view(clock, version.downtime)),
  }
}

fn events_of(clock: CourtClock, outage: Outage) -> List<EventView> {
  var events = List<EventView>()
  for place, version in outage.reports() {
    events.push(event_view(clock, if place == 0 { :reported } else { :corrected }, version))
  }

  if outage.withdrawal is some(Withdrawal { by, at }) {
    events.push(event_view(clock, :withdrawn, Report { downtime: outage.downtime, by, at }))
  }

  events
}

fn show(_: SignedIn<Text>, request: Request, id: Str) -> OutageHistory {
  database.read(request, state => {
    outage = error.found(state.outages.get(id))
    clock = state.required_court().clock()
    OutageHistory { outage: format.Flat(view(clock, id, outage)), events: events_of(clock, outage) }
  })
}

fn report(technician: Technician, request: Request, new: NewDowntime) -> Response {
  database.write(request, technician.staff, (state, tx) => {
    (id, outage) = (tx.new_id(), as_reported(state, tx, new))
    state.outages.insert(id, outage)
    Created(view(state.required_court().clock(), id, outage)).respond()
  })
}

fn correct(technician: Technician, request: Request, id: Str, new: NewDowntime) -> Response {
  database.write(request, technician.staff, (state, tx) => {
    earlier = standing_outage(state, id).reports()
    outage = Outage { ..as_reported(state, tx, new), earlier: Frozen.of(earlier) }
    state.outages.put(id, outage)
    http.json_of(200, view(state.required_court().clock(), id, outage))
  })
}

fn standing_outage(state: State, id: Str) -> Outage {
  outage = error.found(state.outages.get(id))
  if outage.is_withdrawn() { fail error.not_found() }
  outage
}

// The end may be in the future, as an estimate. The start may not, or maintenance could be entered
// as an outage to get around the clerks.
fn as_reported(state: State, tx: Tx, new: NewDowntime) -> Outage {
  clock = state.required_court().clock()
  outage = Outage {
    downtime: new.checked(state),
    reported_by: downtime.author(tx),
    reported_at: minute_of(tx.now),
  }

  if not outage.downtime.has_begun(tx.now) {
    fail downtime.bad_field("start", "can't be in the future: propose a window instead")
  }

  // A Timestamp's range is in UTC, and the lists begin on the court's own first date.
  if outage.downtime.span.start < clock.whole_day(first_date).start {
    fail downtime.bad_field("start", "can't be before 2000-01-01 in the court's time zone")
  }

  outage
}

fn withdraw(technician: Technician, request: Request, id: Str) -> Response {
  database.write(request, technician.staff, (state, tx) => {
    var outage = standing_outage(state, id)
    outage.withdrawal = Withdrawal { by: downtime.author(tx), at: minute_of(tx.now) }
    state.outages.put(id, outage)
    http.empty(204)
  })
}

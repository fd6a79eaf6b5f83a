// The routes for the filing services, the servers behind them, and their deadline counts.
import error
import json { Json }
import time { Date }
import server/http { Request, Response, SignedIn }
import server/verbs { Verbs }
import ./access { Administrator }
import ./clock { CourtClock, CourtDate, minute_of, Timestamp }
import ./history { History }
import ./listing { Wanted }
import ./state { database, DeadlineCount, Name, Servers, Service }

pub fn add_routes(edit router: http.Router<Text>) {
  router.read("GET /services", list)
  router.write("PUT /services/:name", put)
  router.read("GET /services/:name/deadlines", list_deadlines)
  router.write("PUT /services/:name/deadlines/:date", put_deadlines)
}

data VersionView is Json { since: Text?, servers: Servers }
data ServiceView is Json { name: Text, versions: List<VersionView> }
data ServiceList is Json { services: List<ServiceView> }

fn view(clock: CourtClock, name: Str, service: Service) -> ServiceView {
  versions = service.servers.versions().map(((since, servers)) => VersionView {
    since: since.map(minute => clock.show(minute)),
    servers,
  })

  ServiceView { name, versions }
}

fn list(_: SignedIn<Text>, request: Request) -> ServiceList {
  database.read(request, state => {
    clock = state.required_court().clock()
    ServiceList {
      services: state.services.all().to_list().map(((name, service)) => view(clock, name, service)),
    }
  })
}

data NewService is Json { servers: Servers, since: Timestamp?, replace_later: Bool = false }

fn put(admin: Administrator, request: Request, name: Name, new: NewService) -> Response {
  database.write(request, admin.staff, (state, tx) => {
    clock = state.required_court().clock()

    // A new service has always had these servers, unless it's given a time to begin.
    first: Servers = if new.since is none { new.servers } else { Set() }
    var service = state.services.get(name) else Service { servers: History { first } }
    since = minute_of(new.since else tx.now)
    service.servers.put(since, new.servers, minute_of(tx.now), new.replace_later)
    state.services.put(name, service)
    http.json_of(200, view(clock, name, service))
  })
}

data CountView is Json { date: Date, count: Int }
data CountList is Json { deadlines: List<CountView>, next: Text? }

fn list_deadlines(_: SignedIn<Text>, request: Request, name: Name, wanted: Wanted) -> CountList {
  database.read(request, state => {
    if not state.services.has(name) { fail error.not_found() }
    rows = state.deadlines.all().under(name).from((name, wanted.from))
    page = rows.page(wanted.cursor, wanted.limit, ((_, date), count) => CountView { date, count })
    CountList { deadlines: page.items, next: page.next }
  })
}

data NewCount is Json { count: DeadlineCount }

fn put_deadlines(
  admin: Administrator,
  request: Request,
  name: Name,
  date: CourtDate,
  new: NewCount,
) -> Response {
  database.write(request, admin.staff, (state, _) => {
    if not state.services.has(name) { fail error.not_found() }
    if new.count == 0 {
      state.deadlines.remove((name, date))
    } else {
      state.deadlines.put((name, date), new.count)
    }

    http.json_of(200, CountView { date, count: new.count })
  })
}

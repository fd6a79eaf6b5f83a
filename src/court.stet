// The routes for the court's time zone, thresholds and working week.
import json { Json }
import server/http { Request, Response, SignedIn }
import server/verbs { Verbs }
import ./access { Administrator }
import ./clock { minute_of, Timestamp, ZoneName }
import ./history { History }
import ./policy { ClosedWeekdays, Policy, Thresholds, Threshold, Weekday }
import ./state { Court, database }

pub fn add_routes(edit router: http.Router<Text>) {
  router.read("GET /court", show)
  router.write("PUT /court", put)
}

data PolicyView is Json {
  since: Text?,
  thresholds: List<Threshold>,
  closed_weekdays: List<Weekday>,
}

data CourtView is Json { time_zone: Text, policies: List<PolicyView> }

fn view(court: Court) -> CourtView {
  clock = court.clock()
  policies = court.policy.versions().map(((since, policy)) => PolicyView {
    since: since.map(minute => clock.show(minute)),
    thresholds: policy.thresholds,
    closed_weekdays: policy.closed_weekdays,
  })

  CourtView { time_zone: court.time_zone, policies }
}

fn show(_: SignedIn<Text>, request: Request) -> CourtView {
  database.read(request, state => view(state.required_court()))
}

data CourtSettings is Json {
  time_zone: ZoneName,
  thresholds: Thresholds,
  closed_weekdays: ClosedWeekdays = [:saturday, :sunday],
  since: Timestamp?,
  replace_later: Bool = false,
}

fn put(admin: Administrator, request: Request, new: CourtSettings) -> Response {
  database.write(request, admin.staff, (state, tx) => {
    policy = Policy { thresholds: new.thresholds, closed_weekdays: new.closed_weekdays }
    var policies = state.court?.policy else History { first: policy }
    if state.court is not none {
      policies.put(minute_of(new.since else tx.now), policy, minute_of(tx.now), new.replace_later)
    }

    court = Court { time_zone: new.time_zone, policy: policies }
    state.court = court
    http.json_of(200, view(court))
  })
}

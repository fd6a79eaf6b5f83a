// The routes for the court's time zone, thresholds and working week.
import error
import json { Json }
import server/http { Request, Response, SignedIn }
import server/verbs { Verbs }
import ./access { Administrator }
import ./clock { minute_of, Timestamp, ZoneName }
import ./history { History }
import ./policy { ClosedWeekdays, Policy, Thresholds, Threshold, Weekday }
import ./spans { Minute }
import ./state { Court, database }

pub fn add_routes(edit router: http.Router<Text>) {
  router.read("GET /court", show)
  router.write("PUT /court", put)
}

data PolicyView is Json {
  since: Text?,
  thresholds: List<Threshold>,
  closed_weekdays: List<Weekday>,
}

data CourtView is Json { time_zone: Text, policies: List<PolicyView> }

fn view(court: Court) -> CourtView {
  clock = court.clock()
  policies = court.policy.versions().map(((since, policy)) => PolicyView {
    since: since.map(minute => clock.show(minute)),
    thresholds: policy.thresholds,
    closed_weekdays: policy.closed_weekdays,
  })

  CourtView { time_zone: court.time_zone, policies }
}

fn show(_: SignedIn<Text>, request: Request) -> CourtView {
  database.read(request, state => view(state.required_court()))
}

const weekend: ClosedWeekdays = [:saturday, :sunday]

data CourtSettings is Json {
  time_zone: ZoneName,
  thresholds: Thresholds,
  closed_weekdays: ClosedWeekdays??,  // Null is refused, since some clients send it for no days.
  since: Timestamp?,
  replace_later: Bool = false,
}

fn put(admin: Administrator, request: Request, new: CourtSettings) -> Response {
  week = new.closed_weekdays.map(sent => error.check_field("closed_weekdays", sent, "is null"))
  database.write(request, admin.staff, (state, tx) => {
    (since, now) = (minute_of(new.since else tx.now), minute_of(tx.now))
    policies = match state.court {
      some(current) => revised(current.policy, new.thresholds, week, since, now, new.replace_later)
      none => History {
        first: Policy { thresholds: new.thresholds, closed_weekdays: week else weekend },
      }
    }

    court = Court { time_zone: new.time_zone, policy: policies }
    state.court = court
    http.json_of(200, view(court))
  })
}

// Without a `week`, the one that applied at `since` is kept.
fn revised(
  policies: History<Policy>,
  thresholds: Thresholds,
  week: ClosedWeekdays?,
  since: Minute,
  now: Minute,
  replace_later: Bool,
) -> History<Policy> {
  claim if succeeds {
    result.at(since).closed_weekdays == (week else policies.at(since).closed_weekdays)
  }

  // No day opens or closes unless the administrator asked for that.
  claim if succeeds and week is none and not replace_later {
    every minute: Minute {
      result.at(minute).closed_weekdays == policies.at(minute).closed_weekdays
    }
  }

  policy = Policy { thresholds, closed_weekdays: week else policies.at(since).closed_weekdays }
  var updated = copy policies
  updated.put(since, policy, now, replace_later)
  updated
}

// Runs generated actions on the server and on the model in src/model.tests, and compares the two.
// The actions, their driver and the checks are in src/comparison/.
import server/scenarios
import ./comparison/actions {
  Action, Actions, Choice, Length, Limits, Nudge, Search, Servers, Since, stop_at, Week,
}
import ./comparison/checks {
  check_approvals, check_certificates, check_forecasts, check_outages, check_ranking, check_slots,
  check_statements, check_windows,
}
import ./comparison/driver { Pair }
import ./comparison/openings { Certified, Opening }
import ./comparison/spelling { date_of, time_of }
import ./model { Stop }
import ./scenes { with_server }

fn play(actions: [Action], search: Search = Search {}) {
  with_server(() => {
    var pair = Pair()
    for action in actions {
      pair.act(action)
      check_windows(pair)
      check_approvals(pair)
      check_forecasts(pair)
      check_certificates(pair)
    }

    check_outages(pair)
    check_statements(pair, days: 8)
    check_ranking(pair)
    check_slots(pair, search)
  })
}

test "the server agrees with a model that looks at every minute" (actions: Actions, search: Search)
    with scenarios {
  set_time_limit(2m)
  play(actions, search)
}

test "it agrees once windows rely on each other" (opening: Opening, actions: Actions)
    with scenarios {
  set_time_limit(2m)
  play(opening.actions() + actions)
}

type Nudges = List<(Choice, Nudge, Nudge)> where it.size <= 4

test "it agrees when those windows are moved a little" (opening: Opening, nudges: Nudges)
    with scenarios {
  set_time_limit(2m)
  var actions = opening.actions()
  for (choice, from, to) in nudges {
    actions += [:nudge(choice, from, to), :approve(0), :look_and_approve(choice)]
  }

  play(actions)
}

test "each Certified opening does issue a certificate" with scenarios {
  opening = each(Certified.all)
  with_server(() => {
    var pair = Pair()
    for action in opening.actions() { pair.act(action) }
    expect pair.issued.size == 1
  })
}

test "it agrees once there's a certificate" (opening: Certified, actions: Actions) with scenarios {
  set_time_limit(2m)
  play(opening.actions() + actions)
}

test "it agrees about a window that's finished at its start, early or on time, and then again"
    with scenarios {
  lengths: List<Length?> = [none, :half_hour, :hour]
  play([
    :propose(:web, 0, :ten, :hour),
    :wait_and_finish(0, each(lengths)),
    :wait_and_finish(0, each(lengths)),
  ])
}

test "it agrees that a repeated finish narrows an approval no further" with scenarios {
  play([
    :propose_and_approve(:web, 0, :half_past, :hours),
    :propose_and_approve(:web, 0, :late, :whole_day),
    :wait_and_finish(0, :half_hour),
    :set_policy(:overlapping, :long_weekend, none, replaces: false),
    :wait_and_finish(0, :half_hour),
  ])
}

type Puts = List<(Limits, Week?, Servers?, Since, Bool)> where it.size <= 8

test "it agrees about settings that are scheduled or backdated over each other" (puts: Puts)
    with scenarios {
  set_time_limit(2m)
  first_day = each(0, 2, 4)
  with_server(() => {
    var pair = Pair()
    pair.act(:set_policy(:usual, :long_weekend, (0, :dawn), replaces: false))  // not the default
    pair.skip_minutes(first_day * 1440)
    for (limits, week, servers, since, replaces) in puts {
      pair.act(:set_policy(limits, week, since, replaces))
      pair.act(:set_servers(:filing, servers, since, replaces))
      pair.skip_minutes(6 * 60)  // So some steps come in the very minute that a change begins.
    }

    check_statements(pair, days: 5)
  })
}

// Only its last minute disrupts the 32nd day, so every deadline is carried to the 33rd.
test "it agrees about downtime of the full 31 days" with scenarios {
  set_time_limit(2m)
  is_outage = each(false, true)
  with_server(() => {
    var pair = Pair()
    month = Stop { servers: [:db], start: 1381, end: 1381 + 31 * 1440 }
    if is_outage {
      pair.skip_minutes(month.start - pair.model.now)
      pair.report(month)
    } else {
      pair.propose(month)
      pair.approve(0)
    }

    after = stop_at(:web, 32, :ten, :hours)
    expect pair.model.rank(after).0 == 5 + 7 + 9
    pair.propose(after)
    check_windows(pair)
    check_statements(pair, days: 40)
    check_ranking(pair)

    list = if is_outage { "outages" } else { "windows" }
    expect pair.office.clerk.get("/{list}?from={date_of(31)}").text_at("{list}.0.end")
      == time_of(month.end)
  })
}

// The server looks 4 days to each side of a window, and then 16, 64 and 256.
test "it agrees about deadlines that are carried across a recess" with scenarios {
  set_time_limit(2m)
  length = each(3, 4, 5, 15, 16, 17, 63, 64, 65)
  with_server(() => {
    var pair = Pair()
    pair.act(:set_policy(:usual, :no_day_off, none, replaces: false))
    for day in 1..=length { pair.set_holiday(day, true) }
    pair.propose(stop_at(:db, 0, :ten, :hours))
    pair.approve(0)
    pair.propose(stop_at(:db, length + 1, :ten, :hours))
    check_windows(pair)
    pair.approve(1)
    check_statements(pair, days: length + 4)
    check_ranking(pair)
  })
}

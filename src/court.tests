import tasks
import server/scenarios { wait }
import ./scenes {
  at, extended, log_in, office_a_week_before, office_at_nine, replacing_later, set_clock, starting,
  usual_court, with_server,
}

test "a new policy is kept beside the one that it replaces" with scenarios {
  with_server(() => {
    admin = log_in("ada")
    expect admin.get("/court").text_at("error") == "not_set_up"
    expect admin.put("/court", usual_court).status() == 200
    expect admin.put("/court", usual_court).int_at("policies.size") == 1

    wait(5m)
    expect admin.put("/court", usual_court.replace(":60", ":30")).status() == 200
    court = admin.get("/court")
    expect court.int_at("policies.0.thresholds.0.tolerated_minutes") == 60
    expect court.json_at("policies.0.closed_weekdays") == `["saturday","sunday"]`
    expect court.text_at("policies.1.since") == "2027-03-01T06:05:00-03:00"
    expect court.int_at("policies.1.thresholds.0.tolerated_minutes") == 30
  })
}

test "settings that make no sense are refused" with scenarios {
  with_server(() => {
    admin = log_in("ada")
    whole_week = json.encode(Weekday.all.map(day => "{day.name}"))
    mistakes: List<(Text, Text)> = [
      ("Sao_Paulo", "Atlantis"),
      ("06:00", "23:30"),
      ("06:00", "06"),
      ("24:00", "24:30"),
      (":60", ":-1"),
      ("]}", "],\"closed_weekdays\":{whole_week}}"),
      ("]}", `],"closed_weekdays":null}`),
      ("]}", `],"since":"2027-03-01T06:00:30-03:00"}`),
    ]

    for (right, wrong) in mistakes {
      expect admin.put("/court", usual_court.replace(right, wrong)).status() == 400
    }
  })
}

fn tolerating(minutes: Int) -> Text { usual_court.replace(":60", ":{minutes}") }

test "thresholds may be corrected, but begun or not, backdating over them takes `replace_later`"
    with scenarios {
  with_server(() => {
    admin = office_a_week_before().admin
    for minutes in [30, 45] {
      expect admin.put("/court", starting("03-01", tolerating(minutes))).status() == 200
    }

    set_clock(each("02-22 09:00", "01 00:00", "02 09:00"))
    backdated = starting("02-01", tolerating(50))
    refused = admin.put("/court", backdated)
    expect refused.status() == 409 and refused.text_at("error") == "later_changes"
    expect admin.get("/court").int_at("policies.1.thresholds.0.tolerated_minutes") == 45
    expect admin.put("/court", replacing_later(backdated)).status() == 200
  })
}

test "backdated thresholds aren't lost to others that are backdated further" with scenarios {
  with_server(() => {
    admin = office_at_nine().admin
    expect admin.put("/court", starting("02-01", tolerating(90))).status() == 200
    january = starting("01-01", tolerating(30))
    expect admin.put("/court", january).text_at("error") == "later_changes"
    replaced = admin.put("/court", replacing_later(january))
    expect replaced.int_at("policies.size") == 2
    expect replaced.int_at("policies.1.thresholds.0.tolerated_minutes") == 30
  })
}

test "a scheduled return to today's thresholds is a change like any other" with scenarios {
  with_server(() => {
    admin = office_at_nine().admin
    expect admin.put("/court", starting("04-01", usual_court)).int_at("policies.size") == 2
    refused = admin.put("/court", starting("03-15", tolerating(600)))
    expect refused.status() == 409 and refused.text_at("error") == "later_changes"

    for body in [replacing_later(usual_court), copy usual_court, starting("02-01", usual_court)] {
      expect admin.put("/court", body).int_at("policies.size") == 1
    }
  })
}

test "the court's first settings have always applied, whatever their `since`" with scenarios {
  with_server(() => {
    first = log_in("ada").put("/court", starting(each("02-01", "04-01"), usual_court))
    expect first.int_at("policies.size") == 1
  })
}

fn closed_on(days: Str, body: Str) -> Text { "{body.trim_suffix("}")},\"closed_weekdays\":{days}}" }

test "a PUT without `closed_weekdays` keeps the working week, and an empty list opens every day"
    with scenarios {
  with_server(() => {
    office = office_at_nine()
    office.set_deadlines("filing", "11", 120)
    long_weekend = `["friday","saturday","sunday"]`
    expect office.admin.put("/court", closed_on(long_weekend, usual_court)).status() == 200
    window = office.propose("db", "11 14:00", "11 16:00")
    expect window.json_at("extensions") == extended([("11", 120, "15")])

    court = office.admin.put("/court", tolerating(90))
    expect court.int_at("policies.size") == 2
    expect court.int_at("policies.1.thresholds.0.tolerated_minutes") == 90
    expect court.json_at("policies.1.closed_weekdays") == long_weekend
    expect office.show(window).json_at("extensions") == extended([("11", 120, "15")])

    expect office.admin.put("/court", closed_on("[]", tolerating(90))).status() == 200
    expect office.show(window).json_at("extensions") == extended([("11", 120, "12")])
  })
}

test "the week that's kept is the one at the PUT's `since`, or else today's" with scenarios {
  with_server(() => {
    admin = office_at_nine().admin
    expect admin.put("/court", starting("04-01", closed_on(`["sunday"]`, usual_court))).status()
      == 200
    may = admin.put("/court", starting("05-03", tolerating(90)))
    expect may.json_at("policies.2.closed_weekdays") == `["sunday"]`

    today = admin.put("/court", replacing_later(tolerating(90)))
    expect today.int_at("policies.size") == 2
    for place in 0..2 {
      expect today.json_at("policies.{place}.closed_weekdays") == `["saturday","sunday"]`
    }
  })
}

test "thresholds that race with a new working week never undo it" with scenarios {
  with_server(() => {
    admin = office_at_nine().admin
    bodies = [closed_on(`["sunday"]`, usual_court), tolerating(90)]
    statuses =
      simulate(only: [], () => tasks.map_index(2, i => admin.put("/court", bodies[i]).status()))
    expect statuses == [200, 200]
    expect admin.get("/court").json_at("policies.1.closed_weekdays") == `["sunday"]`
  })
}

import server/scenarios { move_clock }
import ./scenes {
  at, extended, filing_in, office_a_week_before, office_at_nine, open_office, service_in, set_clock,
  usual_court, with_server,
}

test "overlapping outages of a service's servers count each minute once" with scenarios {
  with_server(() => {
    office = open_office()
    office.set_deadlines("filing", "01", 120)
    move_clock(12h)
    _ = office.report("web", "01 10:00", "01 10:40")
    _ = office.report("db", "01 10:20", "01 11:00")

    expect office.is_forecast("01")
    expect service_in(office.statement("01"), "appeals", "unavailable_minutes") == "40"
    expect office.minutes_on("01") == 60
    expect office.filing_on("01", "unavailable.size") == "1"
    expect office.filing_on("01", "unavailable.0.end") == json.quote(at("01 11:00"))
    expect office.filing_on("01", "revised_deadlines") == "[]"

    _ = office.report("web", "01 15:00", "01 15:01")
    expect office.filing_on("01", "is_disrupted") == "true"
    expect office.filing_on("01", "thresholds.0.unavailable_minutes") == "61"
    expect office.filing_on("01", "revised_deadlines") == extended([("01", 120, "02")])
  })
}

test "a deadline passes over a weekend, a holiday and a second disrupted day" with scenarios {
  with_server(() => {
    office = open_office()
    for (day, count) in [("05", 7), ("06", 2), ("10", 9)] {
      office.set_deadlines("filing", day, count)
    }

    expect office.admin.put("/holidays/2027-03-08", `{"name":"A holiday"}`).status() == 200
    move_clock(24h * 10)
    _ = office.report("web", "05 23:59", "06 02:00")
    _ = office.report("db", "09 08:00", "09 12:00")

    expect office.filing_on("05", "revised_deadlines") == extended([("05", 7, "10")])
    expect office.minutes_on("06") == 120
    expect office.filing_on(each("06", "09", "10"), "revised_deadlines")
      == extended([("05", 7, "10"), ("06", 2, "10")])
    expect office.filing_on("11", "revised_deadlines") == "[]"
  })
}

test "a deadline is followed across a long recess" with scenarios {
  with_server(() => {
    office = open_office()
    office.set_deadlines("filing", "01", 4)
    for day in 2..=30 {
      expect office.admin.put("/holidays/2027-03-{day.zero_pad(2)}", `{"name":"Recess"}`).status()
        == 200
    }

    _ = office.report("web", "01 06:00", "01 08:00")
    for day in ["01", "31"] {
      expect office.filing_on(day, "revised_deadlines") == extended([("01", 4, "31")])
    }
  })
}

type Ahead = window | estimate

test "yesterday's statement is a forecast while a revised date counts on downtime to come"
    with scenarios {
  ahead = each(Ahead.all)
  with_server(() => {
    office = open_office()
    office.set_deadlines("filing", "01", 120)
    move_clock(24h)
    _ = office.report("web", "01 10:00", "01 12:00")
    expect office.statement("01").json_at("is_forecast") == "false"
    expect office.filing_on("01", "revised_deadlines") == extended([("01", 120, "02")])

    // Either may come to nothing, and Monday's deadlines would then be due on Tuesday after all.
    match ahead {
      :window => _ = office.approve(office.propose("web", "02 20:00", "02 22:00"))
      :estimate => _ = office.report("web", "02 06:00", "02 12:00")
    }

    expect office.filing_on("01", "revised_deadlines") == extended([("01", 120, "03")])
    expect office.statement("01").json_at("is_forecast") == "true"

    move_clock(18h - 1m)  // to 23:59
    expect office.statement("01").json_at("is_forecast") == "true"
    move_clock(1m)
    expect office.is_forecast("01") == (ahead == :estimate)  // Nobody has confirmed it.
  })
}

test "a weekend that's still to come doesn't make Friday's statement a forecast" with scenarios {
  with_server(() => {
    office = open_office()
    office.set_deadlines("filing", "05", 7)
    move_clock(24h * 5)
    _ = office.report("web", "05 10:00", "06 12:00")
    expect office.filing_on("05", "revised_deadlines") == extended([("05", 7, "08")])
    expect office.statement("05").json_at("is_forecast") == "false"
  })
}

test "new thresholds and servers leave earlier days alone, unless they're backdated"
    with scenarios {
  with_server(() => {
    office = open_office()
    move_clock(24h)
    _ = office.report("web", "01 06:00", "01 08:00")
    before = office.statement("01")
    expect before.json_at("is_forecast") == "false"
    expect office.admin.put("/court", usual_court.replace(":60", ":600")).status() == 200
    expect office.admin.put("/services/filing", `{"servers":["db"]}`).status() == 200
    expect office.statement("01").body == before.body

    backdated = `{"servers":["db"],"since":"2027-03-01T06:30:00-03:00","replace_later":true}`
    expect office.admin.put("/services/filing", backdated).status() == 200
    expect office.minutes_on("01") == 30
  })
}

test "a statement that counts on an estimate is a forecast until a technician confirms it"
    with scenarios {
  with_server(() => {
    office = office_a_week_before()
    set_clock("01 10:10")
    outage = office.report("db", "01 10:00", "01 12:00")

    set_clock("04 09:00")
    expect office.filing_on("03", "revised_deadlines") == "[]"
    expect not office.is_forecast("03")

    day = each("01", "02")
    before = office.statement(day)
    expect filing_in(before, "revised_deadlines") == extended([("01", 120, "02")])
    expect office.is_forecast(day)

    expect office.correct(outage, "db", "01 10:00", "01 12:00").status() == 200
    expect office.statement(day).body
      == before.body.replace(`"is_forecast":true`, `"is_forecast":false`)
  })
}

test "an outage's true end takes back what its estimate extended" with scenarios {
  with_server(() => {
    office = office_a_week_before()
    set_clock("01 10:10")
    outage = office.report("db", "01 10:00", "01 12:00")
    set_clock("04 09:00")
    expect office.correct(outage, "db", "01 10:00", "01 10:30").status() == 200

    expect office.minutes_on("01") == 30
    expect office.filing_on("01", "revised_deadlines") == "[]"
    expect not office.is_forecast("01")
  })
}

test "an estimate on a later day makes a forecast only if it stops the deadlines' own service"
    with scenarios {
  (server, revised, is_forecast) = each(("db", "03", true), ("portal", "02", false))
  with_server(() => {
    office = office_a_week_before()
    expect office.admin.put("/services/fines", `{"servers":["portal"]}`).status() == 200
    set_clock("01 12:00")
    _ = office.report("db", "01 10:00", "01 12:00")
    set_clock("02 10:10")
    _ = office.report(server, "02 10:00", "02 12:00")

    set_clock("04 09:00")
    expect office.filing_on("01", "revised_deadlines") == extended([("01", 120, revised)])
    expect office.is_forecast("01") == is_forecast
  })
}

test "an estimate makes a forecast even if confirmed downtime has the same minutes" with scenarios {
  with_server(() => {
    office = office_a_week_before()
    set_clock("01 10:10")
    _ = office.report("db", "01 10:00", "01 10:11")
    set_clock("04 09:00")
    _ = office.report("db", "01 09:00", "01 12:00")
    expect office.is_forecast("01") and office.is_forecast("02")
  })
}

test "an estimate on a closed day makes a forecast of that day's statement alone" with scenarios {
  with_server(() => {
    office = open_office()
    office.set_deadlines("filing", "05", 7)
    set_clock("06 00:00")
    _ = office.report("web", "05 10:00", "07 00:00")
    set_clock("09 09:00")
    expect ["05", "06", "07", "08"].map(day => office.is_forecast(day))
      == [false, true, false, false]
  })
}

test "a statement's fingerprint changes just when its date, closure or services do" with scenarios {
  with_server(() => {
    office = office_a_week_before()
    set_clock("01 12:00")
    outage = office.report("db", "01 10:00", "01 12:00")
    forecast = office.statement("01").text_at("fingerprint")
    set_clock("02 09:00")
    expect office.statement("01").text_at("fingerprint") == forecast

    // It has as many minutes, at other times.
    expect office.correct(outage, "db", "01 10:01", "01 12:01").status() == 200
    expect office.statement("01").text_at("fingerprint") != forecast

    open = office.statement("04").text_at("fingerprint")
    expect office.statement("05").text_at("fingerprint") != open
    expect office.admin.put("/holidays/2027-03-04", `{"name":"A holiday"}`).status() == 200
    expect office.statement("04").text_at("fingerprint") != open
  })
}

test "new thresholds with no `since` can take back today's extension" with scenarios {
  with_server(() => {
    office = office_at_nine()
    office.set_deadlines("filing", "01", 120)
    _ = office.report("db", "01 07:00", "01 08:10")
    expect office.filing_on("01", "revised_deadlines") == extended([("01", 120, "02")])

    expect office.admin.put("/court", usual_court.replace(":60", ":90")).status() == 200
    expect office.minutes_on("01") == 70 and office.filing_on("01", "revised_deadlines") == "[]"
  })
}

test "a statement's fingerprint is the one that earlier builds gave" {
  findings = Findings { date: Date { year: 2027, month: 3, day: 6 }, is_closed: true, services: [] }
  expect findings.fingerprint() == "8f1ee1f1ddb242e29abe044a"
}

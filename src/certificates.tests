import tasks
import server/scenarios { anonymous, kill, start }
import ./scenes {
  approval_of, at, extended, morning_after, office_a_week_before, set_clock, usual_court,
  with_server,
}

test "a clerk issues a day that's over once, and anyone can read it" with scenarios {
  with_server(() => {
    office = office_a_week_before()
    set_clock("01 12:00")
    _ = office.report("db", "01 10:00", "01 12:00")
    set_clock("01 13:00")
    early = office.issue("01")
    expect early.status() == 409 and early.text_at("error") == "is_forecast"

    set_clock("02 09:00")
    shown = office.statement("01")
    expect not shown.contains("certificate")
    for other in [office.technician, office.admin] {
      expect other.post("/statements/2027-03-01/issue", approval_of(shown)).status() == 403
    }

    issued = office.issue("01")
    expect issued.status() == 201 and issued.int_at("number") == 1
    expect issued.text_at("issued_at") == at("02 09:00") and issued.text_at("issued_by") == "clara"
    for field in ["date", "is_closed", "services"] {
      expect issued.json_at(field) == shown.json_at(field)
    }

    expect issued.int_at("services.0.unavailable_minutes") == 120
    expect issued.json_at("services.0.is_disrupted") == "true"
    expect issued.json_at("services.0.revised_deadlines") == extended([("01", 120, "02")])
    expect office.statement("01").int_at("certificate") == 1

    again = office.clerk.post("/statements/2027-03-01/issue", approval_of(shown))
    expect again.status() == 200 and again.body == issued.body
    expect office.issue_on("2027-02-26").int_at("number") == 2

    kill()
    start([])
    listed = anonymous().get("/certificates")
    expect listed.int_at("certificates.size") == 2 and not listed.contains("services")
    expect [0, 1].map(place => listed.int_at("certificates.{place}.number")) == [2, 1]
    expect anonymous().get("/certificates/1").body == issued.body
    expect anonymous().get("/certificates/3").status() == 404
  })
}

test "a statement that has changed since the clerk's look is stale" with scenarios {
  with_server(() => {
    (office, outage) = morning_after()
    shown = office.statement("01")
    expect office.correct(outage, "db", "01 10:00", "01 12:30").status() == 200
    refused = office.clerk.post("/statements/2027-03-01/issue", approval_of(shown))
    expect refused.status() == 409 and refused.text_at("error") == "stale"

    issued = office.issue("01")
    expect issued.int_at("number") == 1 and issued.int_at("services.0.unavailable_minutes") == 150
  })
}

test "a day that rests on an estimate isn't issued, whatever the fingerprint" with scenarios {
  with_server(() => {
    office = office_a_week_before()
    set_clock("01 10:10")
    _ = office.report("db", "01 10:00", "01 12:00")
    set_clock("02 09:00")
    refused = office.clerk.post(
      "/statements/2027-03-01/issue",
      approval_of(office.statement(each("01", "03"))),
    )
    expect refused.status() == 409 and refused.text_at("error") == "is_forecast"
  })
}

test "certificates are listed from a date, in pages" with scenarios {
  with_server(() => {
    expect anonymous().get("/certificates").json_at("certificates") == "[]"
    office = office_a_week_before()
    set_clock("09 09:00")
    for day in ["04", "01", "03", "02"] { expect office.issue(day).status() == 201 }

    first = anonymous().get("/certificates?from=2027-03-02&limit=2")
    rest = anonymous().get("/certificates?from=2027-03-02&limit=2&cursor={first.text_at("next")}")
    expect [0, 1].map(place => first.int_at("certificates.{place}.number")) == [4, 3]
    expect rest.int_at("certificates.size") == 1 and rest.int_at("certificates.0.number") == 1
  })
}

test "a certificate fixes the time zone" with scenarios {
  with_server(() => {
    office = office_a_week_before()
    expect office.issue_on("2027-02-19").status() == 201
    expect office.admin.put("/court", usual_court.replace("Sao_Paulo", "Manaus")).status() == 409
    expect office.admin.put("/court", usual_court).status() == 200
  })
}

test "requests that come at the same time issue each date once, and leave no gap" with scenarios {
  with_server(() => {
    office = office_a_week_before()
    set_clock("09 09:00")
    replies = tasks.map_index(6, i => office.issue("0{1 + i % 3}"))
    expect replies.map(reply => (reply.int_at("number"), reply.status())).sorted()
      == [(1, 200), (1, 201), (2, 200), (2, 201), (3, 200), (3, 201)]
  })
}

import json
import tasks
import server/scenarios { anonymous, kill, start }
import ./scenes {
  at, extended, filing_in, morning_after, numbers_in, office_a_week_before, order_for, set_clock,
  usual_court, with_server,
}

test "a clerk issues a day that's over once, and anyone can read it" with scenarios {
  with_server(() => {
    office = office_a_week_before()
    set_clock("01 12:00")
    _ = office.report("db", "01 10:00", "01 12:00")
    set_clock("01 13:00")
    early = office.issue("01")
    expect early.status() == 409 and early.text_at("error") == "is_forecast"

    set_clock("02 09:00")
    shown = office.statement("01")
    expect not shown.contains("certificate")
    for other in [office.technician, office.admin] {
      expect other.post("/statements/2027-03-01/issue", order_for(shown)).status() == 403
    }

    issued = office.issue("01")
    expect issued.status() == 201 and issued.int_at("number") == 1
    expect issued.text_at("issued_at") == at("02 09:00") and issued.text_at("issued_by") == "clara"
    for field in ["date", "is_closed", "services"] {
      expect issued.json_at(field) == shown.json_at(field)
    }

    expect filing_in(issued, "unavailable_minutes") == "120"
    expect filing_in(issued, "is_disrupted") == "true"
    expect filing_in(issued, "revised_deadlines") == extended([("01", 120, "02")])
    expect office.statement("01").int_at("certificate") == 1

    again = office.issue_as_shown(shown)
    expect again.status() == 200 and again.body == issued.body
    expect office.issue("02-26").int_at("number") == 2

    kill()
    start([])
    listed = anonymous().get("/certificates")
    expect numbers_in(listed) == [2, 1] and not listed.contains("services")
    expect anonymous().get("/certificates/1").body == issued.body
    expect anonymous().get("/certificates/3").status() == 404
    expect anonymous().get("/corrections").status() == 401
    expect numbers_in(office.technician.get("/corrections")).is_empty()
  })
}

test "a statement that has changed since the clerk's look is stale" with scenarios {
  with_server(() => {
    (office, outage) = morning_after()
    shown = office.statement("01")
    expect office.correct(outage, "db", "01 10:00", "01 12:30").status() == 200
    refused = office.issue_as_shown(shown)
    expect refused.status() == 409 and refused.text_at("error") == "stale"

    issued = office.issue("01")
    expect issued.int_at("number") == 1 and filing_in(issued, "unavailable_minutes") == "150"
  })
}

test "a day that rests on an estimate isn't issued, whatever the fingerprint" with scenarios {
  with_server(() => {
    office = office_a_week_before()
    set_clock("01 10:10")
    _ = office.report("db", "01 10:00", "01 12:00")
    set_clock("02 09:00")
    refused = office.clerk.post(
      "/statements/2027-03-01/issue",
      order_for(office.statement(each("01", "03"))),
    )
    expect refused.status() == 409 and refused.text_at("error") == "is_forecast"
  })
}

test "certificates are listed from a date, in pages" with scenarios {
  with_server(() => {
    expect anonymous().get("/certificates").json_at("certificates") == "[]"
    office = office_a_week_before()
    set_clock("09 09:00")
    for day in ["04", "01", "03", "02"] { expect office.issue(day).status() == 201 }

    first = anonymous().get("/certificates?from=2027-03-02&limit=2")
    rest = anonymous().get("/certificates?from=2027-03-02&limit=2&cursor={first.text_at("next")}")
    expect numbers_in(first) == [4, 3] and numbers_in(rest) == [1]
  })
}

test "a certificate fixes the time zone" with scenarios {
  with_server(() => {
    office = office_a_week_before()
    expect office.issue("02-19").status() == 201
    expect office.admin.put("/court", usual_court.replace("Sao_Paulo", "Manaus")).status() == 409
    expect office.admin.put("/court", usual_court).status() == 200
  })
}

test "requests that come at the same time issue each date once, and leave no gap" with scenarios {
  with_server(() => {
    office = office_a_week_before()
    set_clock("09 09:00")
    replies = tasks.map_index(6, i => office.issue("0{1 + i % 3}"))
    expect replies.map(reply => (reply.int_at("number"), reply.status())).sorted()
      == [(1, 200), (1, 201), (2, 200), (2, 201), (3, 200), (3, 201)]
  })
}

test "a correction needs a reason, and takes back no extension" with scenarios {
  with_server(() => {
    (office, outage) = morning_after()
    first = office.issue("01")
    expect office.technician.delete("/outages/{outage}").status() == 204
    expect office.propose("db", "02 14:00", "02 16:00").text_at("status") == "pending"
    expect office.outdated() == [1]
    expect office.issue("01").status() == 400

    second = office.issue("01", "A false alarm")
    expect second.status() == 201 and second.int_at("number") == 2
    expect second.int_at("replaces") == 1 and second.text_at("reason") == "A false alarm"
    expect filing_in(second, "unavailable_minutes") == "0"
    expect filing_in(second, "revised_deadlines") == extended([("01", 120, "02")])
    expect anonymous().get("/certificates/1").body
      == first.body.replace(`"services"`, `"replaced_by":2,"services"`)
    expect office.outdated().is_empty() and office.statement("01").int_at("certificate") == 2
    expect office.issue("01").body == second.body
  })
}

test "a certificate is outdated by a forecast, and corrected once that's settled" with scenarios {
  with_server(() => {
    (office, outage) = morning_after()
    expect office.issue("01").status() == 201
    set_clock("02 23:05")
    late = office.report("db", "02 23:00", "02 23:05")
    wednesday = extended([("01", 120, "03")])
    expect office.filing_on("01", "revised_deadlines") == wednesday
    expect office.outdated() == [1]
    expect office.issue("01", "Out again").text_at("error") == "is_forecast"

    set_clock("03 09:00")
    second = office.issue("01", "Out again")
    expect second.int_at("number") == 2 and filing_in(second, "revised_deadlines") == wednesday

    for id in [outage, late] {
      expect office.technician.delete("/outages/{id}").status() == 204
    }

    expect office.filing_on("01", "revised_deadlines") == wednesday
    expect office.filing_on("02", "is_protected") == "true"
    expect not office.statement("02").contains("certificate")
  })
}

test "a certificate is outdated only while it differs, and not by a new service with nothing to report"
    with scenarios {
  with_server(() => {
    (office, _) = morning_after()
    first = office.issue("01")
    shown = office.statement("01")
    expect office.admin.put("/services/portal", `{"servers":["web"]}`).status() == 200
    expect office.outdated().is_empty()
    again = office.issue("01")
    expect again.status() == 200 and again.body == first.body
    expect office.issue_as_shown(shown).text_at("error") == "stale"

    office.set_deadlines("filing", "01", 121)
    expect office.outdated() == [1]
    office.set_deadlines("filing", "01", 120)
    expect office.outdated().is_empty()
    expect office.admin.put("/services/appeals", `{"servers":["db"]}`).status() == 200
    expect office.outdated() == [1]
  })
}

test "a new service's revised deadlines outdate a certificate, even with no downtime"
    with scenarios {
  with_server(() => {
    office = office_a_week_before()
    set_clock("09 09:00")
    for day in ["08", "05", "06"] { expect office.issue(day).status() == 201 }
    expect office.admin.put("/services/portal", `{"servers":["web"]}`).status() == 200
    office.set_deadlines("portal", "06", 10)

    first = office.admin.get("/corrections?limit=1")
    expect numbers_in(first) == [3] and not first.contains("services")
    expect numbers_in(office.admin.get("/corrections?cursor={first.text_at("next")}")) == [1]
    expect numbers_in(office.admin.get("/corrections?from=2027-03-07")) == [1]
  })
}

test "only a correction looks at the reason, which has 1 to 200 characters" with scenarios {
  bad: List<Text> = [`""`, `"  "`, json.quote("é".repeat(201)), "null", "7"]
  reason = each(bad)
  with_server(() => {
    (office, _) = morning_after()
    for (count, status) in [(120, 201), (120, 200), (121, 400)] {
      office.set_deadlines("filing", "01", count)
      body = order_for(office.statement("01")).replace("}", ",\"reason\":{reason}}")
      expect office.clerk.post("/statements/2027-03-01/issue", body).status() == status
    }

    expect not anonymous().get("/certificates/1").contains("reason")
    expect office.issue("01", "é".repeat(200)).int_at("number") == 2
  })
}

test "each correction replaces the one before it, and two at the same time make one"
    with scenarios {
  with_server(() => {
    (office, _) = morning_after()
    for day in ["01", "02-26"] { expect office.issue(day).status() == 201 }
    for count in [121, 120] {
      office.set_deadlines("filing", "01", count)
      replies = tasks.map_index(2, _ => office.issue("01", "A recount"))
      expect replies.map(reply => reply.status()).sorted() == [200, 201]
    }

    listed = anonymous().get("/certificates")
    expect numbers_in(listed) == [2, 1, 3, 4]
    expect [1, 2].map(place => listed.int_at("certificates.{place}.replaced_by")) == [3, 4]
    expect [2, 3].map(place => listed.int_at("certificates.{place}.replaces")) == [1, 3]
  })
}

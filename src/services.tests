import server/scenarios { kill, start }
import ./scenes {
  actions_of, extended, filing_in, log_in, office_a_week_before, office_at_nine, open_office,
  replacing_later, set_clock, starting, with_server,
}

test "a service keeps the servers that it used to have" with scenarios {
  with_server(() => {
    office = open_office()
    on_db2 = `{"servers":["web","db2"],"since":"2027-03-05T12:00:00Z"}`
    expect office.technician.put("/services/filing", on_db2).status() == 403
    expect office.admin.put("/services/filing", on_db2).status() == 200
    expect office.clerk.get("/services").json_at("services.1.versions")
      == `[{"servers":["web","db"]},{"since":"2027-03-05T09:00:00-03:00","servers":["web","db2"]}]`
    expect office.admin.put("/services/filing", `{"servers":["Web"]}`).status() == 400
  })
}

test "deadline counts are listed by date, and a count of 0 is removed" with scenarios {
  with_server(() => {
    office = open_office()
    for (day, count) in [("09", 5), ("02", 7), ("04", 3), ("04", 0)] {
      office.set_deadlines("filing", day, count)
    }

    office.set_deadlines("appeals", "03", 1)

    expect office.clerk.get("/services/filing/deadlines").json_at("deadlines")
      == `[{"date":"2027-03-02","count":7},{"date":"2027-03-09","count":5}]`
    expect office.clerk.get("/services/filing/deadlines?from=2027-03-03").int_at("deadlines.size")
      == 1
    expect office.admin.put("/services/filing/deadlines/2027-03-02", `{"count":-1}`).status() == 400
    expect office.admin.put("/services/nothing/deadlines/2027-03-02", `{"count":1}`).status() == 404
  })
}

test "the court is set up before its services" with scenarios {
  with_server(() => {
    expect log_in("ada").put("/services/filing", `{"servers":["web"]}`).status() == 409
  })
}

test "a new service has no servers before the time that it's given to begin" with scenarios {
  with_server(() => {
    added = open_office().admin
      .put("/services/fines", `{"servers":["db"],"since":"2027-03-05T12:00:00Z"}`)
    expect added.json_at("versions.0.servers") == "[]" and added.int_at("versions.size") == 2
  })
}

test "a service's scheduled change is kept, unless the administrator says to replace it"
    with scenarios {
  with_server(() => {
    office = office_a_week_before()
    scheduled = `{"servers":["db","db2"],"since":"2027-03-01T00:00:00-03:00"}`
    expect office.admin.put("/services/filing", scheduled).status() == 200

    before = office.admin.get("/services").body
    refused = office.admin.put("/services/filing", `{"servers":["db","web"]}`)
    expect refused.status() == 409 and refused.text_at("error") == "later_changes"
    expect office.admin.get("/services").body == before
    expect office.propose("db2", "01 10:00", "01 12:00").text_at("status") == "pending"

    replaced = office.admin.put("/services/filing", `{"servers":["db","web"],"replace_later":true}`)
    expect replaced.status() == 200
    expect replaced.json_at("versions")
      == `[{"servers":["db"]},{"since":"2027-02-22T06:00:00-03:00","servers":["db","web"]}]`
  })
}

const filing = "/services/filing"

test "a scheduled return to today's servers is a change like any other" with scenarios {
  with_server(() => {
    office = office_at_nine()
    office.set_deadlines("filing", "04-05", 120)
    back_to_db = starting("04-01", `{"servers":["db"]}`)
    scheduled = office.admin.put(filing, back_to_db).json_at("versions")
    expect scheduled
      == `[{"servers":["db"]},{"since":"2027-04-01T00:00:00-03:00","servers":["db"]}]`

    kill()
    start([])
    to_spare = starting("03-15", `{"servers":["spare"]}`)
    refused = office.admin.put(filing, to_spare)
    expect refused.status() == 409 and refused.text_at("error") == "later_changes"
    expect office.admin.get("/services").json_at("services.0.versions") == scheduled

    expect office.admin.put(filing, replacing_later(to_spare)).json_at("versions")
      == `[{"servers":["db"]},{"since":"2027-03-15T00:00:00-03:00","servers":["spare"]}]`
    expect office.admin.put(filing, back_to_db).int_at("versions.size") == 3

    window = office.propose("db", "04-05 09:00", "04-05 17:00")
    expect window.text_at("status") == "pending"
    expect window.json_at("extensions") == extended([("04-05", 120, "04-06")])
  })
}

test "repeating a scheduled return once it has begun leaves it on record" with scenarios {
  with_server(() => {
    admin = office_at_nine().admin
    back_to_db = starting("03-03", `{"servers":["db"]}`)
    expect admin.put(filing, back_to_db).int_at("versions.size") == 2
    set_clock(each("03 00:00", "04 09:00"))
    expect admin.put(filing, back_to_db).int_at("versions.size") == 2
  })
}

test "scheduled changes count toward the 200, even if they change nothing" with scenarios {
  with_server(() => {
    admin = office_at_nine().admin
    april = time.Date { year: 2027, month: 4, day: 1 }.start_of_day()
    for count in 1..=201 {
      body = json.object().put("servers", ["db"]).put("since", april + 1m * count)
      expect admin.put(filing, body.finish()).status() == if count <= 200 { 200 } else { 409 }
    }
  })
}

test "a backdated PUT keeps a change that has begun, unless the administrator says to replace it"
    with scenarios {
  with_server(() => {
    office = office_at_nine()
    expect office.admin.put(filing, starting("02-01", `{"servers":["new"]}`)).status() == 200
    office.set_deadlines("filing", "02-10", 120)
    _ = office.report("new", "02-10 14:00", "02-10 16:00")
    before = office.statement("02-10")
    expect filing_in(before, "revised_deadlines") == extended([("02-10", 120, "02-11")])

    backdated = starting("01-01", `{"servers":["db","web"]}`)
    refused = office.admin.put(filing, backdated)
    expect refused.status() == 409 and refused.text_at("error") == "later_changes"
    expect office.statement("02-10").body == before.body

    expect office.admin.put(filing, starting("02-01", `{"servers":["new","web"]}`)).status() == 200
    expect office.filing_on("02-10", "revised_deadlines") == filing_in(before, "revised_deadlines")

    expect office.admin.put(filing, replacing_later(backdated)).status() == 200
    after = office.statement("02-10")
    expect filing_in(after, "unavailable_minutes") == "0"
      and filing_in(after, "revised_deadlines") == "[]"
  })
}

test "backdated servers that change nothing aren't a change, and hold up no PUT" with scenarios {
  with_server(() => {
    admin = office_at_nine().admin
    unchanged = admin.put(filing, starting("02-15", `{"servers":["db"]}`))
    expect unchanged.status() == 200 and unchanged.int_at("versions.size") == 1

    on_spare = admin.put(filing, starting("02-01", `{"servers":["spare"]}`))
    expect on_spare.status() == 200
    expect on_spare.json_at("versions")
      == `[{"servers":["db"]},{"since":"2027-02-01T00:00:00-03:00","servers":["spare"]}]`
  })
}

test "nothing stops a retired service, until it's given servers again" with scenarios {
  with_server(() => {
    office = office_at_nine()
    office.set_deadlines("filing", "08", 120)
    expect office.admin.put(filing, `{"servers":[]}`).status() == 200
    window = office.propose("db", "08 09:00", "08 17:00")
    expect window.text_at("status") == "booked" and window.json_at("extensions") == "[]"
    expect office.minutes_on("08") == 0 and office.filing_on("08", "revised_deadlines") == "[]"

    expect office.admin.put(filing, starting("05", `{"servers":["db"]}`)).status() == 200
    shown = office.show(window)
    expect shown.text_at("status") == "pending" and actions_of(shown) == ["proposed", "sent_back"]
    expect shown.json_at("extensions") == extended([("08", 120, "09")])
  })
}

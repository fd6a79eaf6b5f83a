import server/scenarios
import ./scenes { log_in, office_a_week_before, open_office, with_server }

test "a service keeps the servers that it used to have" with scenarios {
  with_server(() => {
    office = open_office()
    moved = `{"servers":["web","db2"],"since":"2027-03-05T12:00:00Z"}`
    expect office.technician.put("/services/filing", moved).status() == 403
    expect office.admin.put("/services/filing", moved).status() == 200
    expect office.clerk.get("/services").json_at("services.1.versions")
      == `[{"servers":["web","db"]},{"since":"2027-03-05T09:00:00-03:00","servers":["web","db2"]}]`
    expect office.admin.put("/services/filing", `{"servers":["Web"]}`).status() == 400
  })
}

test "deadline counts are listed by date, and a count of 0 is removed" with scenarios {
  with_server(() => {
    office = open_office()
    for (day, count) in [("09", 5), ("02", 7), ("04", 3), ("04", 0)] {
      office.set_deadlines("filing", day, count)
    }

    office.set_deadlines("appeals", "03", 1)

    expect office.clerk.get("/services/filing/deadlines").json_at("deadlines")
      == `[{"date":"2027-03-02","count":7},{"date":"2027-03-09","count":5}]`
    expect office.clerk.get("/services/filing/deadlines?from=2027-03-03").int_at("deadlines.size")
      == 1
    expect office.admin.put("/services/filing/deadlines/2027-03-02", `{"count":-1}`).status() == 400
    expect office.admin.put("/services/nothing/deadlines/2027-03-02", `{"count":1}`).status() == 404
  })
}

test "the court is set up before its services" with scenarios {
  with_server(() => {
    expect log_in("ada").put("/services/filing", `{"servers":["web"]}`).status() == 409
  })
}

test "a new service has no servers before the time that it's given to begin" with scenarios {
  with_server(() => {
    added = open_office().admin
      .put("/services/fines", `{"servers":["db"],"since":"2027-03-05T12:00:00Z"}`)
    expect added.json_at("versions.0.servers") == "[]" and added.int_at("versions.size") == 2
  })
}

test "a service's scheduled change is kept, unless the administrator says to replace it"
    with scenarios {
  with_server(() => {
    office = office_a_week_before()
    scheduled = `{"servers":["db","db2"],"since":"2027-03-01T00:00:00-03:00"}`
    expect office.admin.put("/services/filing", scheduled).status() == 200

    before = office.admin.get("/services").body
    refused = office.admin.put("/services/filing", `{"servers":["db","web"]}`)
    expect refused.status() == 409 and refused.text_at("error") == "later_changes"
    expect office.admin.get("/services").body == before
    expect office.propose("db2", "01 10:00", "01 12:00").text_at("status") == "pending"

    replaced = office.admin.put("/services/filing", `{"servers":["db","web"],"replace_later":true}`)
    expect replaced.status() == 200
    expect replaced.json_at("versions")
      == `[{"servers":["db"]},{"since":"2027-02-22T06:00:00-03:00","servers":["db","web"]}]`
  })
}

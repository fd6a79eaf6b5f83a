import server/scenarios { Reply }
import ./scenes {
  at, extended, filing_in, morning_after, office_a_week_before, service_in, set_clock, starting,
  usual_court, with_server,
}

// What a statement calls the day, for that service.
fn flags(statement: Reply, service: Str = "filing") -> List<Text> {
  var raised = List<Text>()
  if statement.json_at("is_closed") == "true" { raised.push("is_closed") }
  for flag in ["is_disrupted", "is_protected"] {
    if service_in(statement, service, flag) == "true" { raised.push(flag) }
  }

  raised
}

test "a certified extension outlasts its outage, and a window can extend it again" with scenarios {
  with_server(() => {
    (office, outage) = morning_after()
    expect flags(office.issue("01")) == ["is_disrupted"]
    expect flags(office.statement("01")) == ["is_disrupted"]
    expect office.technician.delete("/outages/{outage}").status() == 204

    monday = office.statement("01")
    expect monday.int_at("certificate") == 1 and filing_in(monday, "unavailable_minutes") == "0"
    expect flags(monday) == ["is_protected"]
    expect filing_in(monday, "revised_deadlines") == extended([("01", 120, "02")])
    expect flags(office.statement("02")).is_empty()

    window = office.propose("db", "02 14:00", "02 16:00")
    expect window.text_at("status") == "pending"
    expect window.json_at("extensions") == extended([("01", 120, "03")])
  })
}

test "a disrupted day is protected for its own service, even if no deadlines were due"
    with scenarios {
  with_server(() => {
    (office, _) = morning_after()
    office.set_deadlines("filing", "01", 0)
    expect office.admin.put("/services/portal", `{"servers":["web"]}`).status() == 200
    office.set_deadlines("portal", "01", 10)
    issued = office.issue("01")
    expect flags(issued) == ["is_disrupted"]
    expect service_in(issued, each("filing", "portal"), "revised_deadlines") == "[]"

    lenient = starting("02-01", usual_court.replace(":60", ":180"))
    expect office.admin.put("/court", lenient).status() == 200
    office.set_deadlines("filing", "01", 40)

    monday = office.statement("01")
    expect filing_in(monday, "unavailable_minutes") == "120" and flags(monday) == ["is_protected"]
    expect filing_in(monday, "revised_deadlines") == extended([("01", 40, "02")])
    expect flags(monday, "portal").is_empty()
    expect service_in(monday, "portal", "revised_deadlines") == "[]"
  })
}

test "a holiday that certified deadlines pass over counts as closed once it's deleted"
    with scenarios {
  with_server(() => {
    office = office_a_week_before()
    expect office.admin.put("/holidays/2027-03-01", `{"name":"A holiday"}`).status() == 200
    office.set_deadlines("filing", "02-26", 30)
    set_clock("02-26 12:00")
    _ = office.report("db", "02-26 10:00", "02-26 12:00")
    set_clock("02-27 09:00")
    expect filing_in(office.issue("02-26"), "revised_deadlines") == extended([("02-26", 30, "02")])
    expect flags(office.statement("01")) == ["is_closed"]
    expect office.admin.delete("/holidays/2027-03-01").status() == 204

    monday = office.statement("01")
    expect flags(monday) == ["is_protected"]
    expect filing_in(monday, "revised_deadlines")
      == extended([("02-26", 30, "02"), ("01", 120, "02")])
    expect office.statement("02-26").json_at("is_forecast") == "false"
    expect office.outdated().is_empty()

    // Its minutes still count in the rankings, and still disrupt it.
    slots = office.technician.get(
      "/slots?server=db&minutes=120&from={at("01 10:00")}&to={at("01 12:00")}"
    )
    expect slots.int_at("slots.0.deadlines_extended") == 0
      and slots.int_at("slots.0.counted_minutes") == 120
    expect office.propose("db", "01 10:00", "01 12:00").text_at("status") == "booked"
    expect flags(office.statement("01")) == ["is_disrupted"]
  })
}

test "a closed day is protected only for the services that its certificate has" with scenarios {
  with_server(() => {
    office = office_a_week_before()
    expect office.admin.put("/holidays/2027-03-03", `{"name":"A holiday"}`).status() == 200
    set_clock("04 09:00")
    expect flags(office.issue("03")) == ["is_closed"]
    expect office.admin.put("/services/portal", `{"servers":["web"]}`).status() == 200
    expect office.admin.delete("/holidays/2027-03-03").status() == 204
    expect flags(office.statement("03")) == ["is_protected"]
      and flags(office.statement("03"), "portal").is_empty()
  })
}

test "an estimate on a protected day makes a forecast of that day's statement alone"
    with scenarios {
  with_server(() => {
    office = office_a_week_before()
    expect office.admin.put("/holidays/2027-03-02", `{"name":"A holiday"}`).status() == 200
    set_clock("01 12:00")
    _ = office.report("db", "01 10:00", "01 12:00")
    set_clock("02 10:10")
    expect office.issue("01").status() == 201
    expect office.admin.delete("/holidays/2027-03-02").status() == 204
    _ = office.report("db", "02 10:00", "02 12:00")

    set_clock("04 09:00")
    expect ["01", "02", "03"].map(day => office.is_forecast(day)) == [false, true, false]
  })
}

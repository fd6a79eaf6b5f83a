import tasks
import server/scenarios { kill, move_clock, start }
import ./clock { first_date }
import ./scenes {
  at, downtime_of, hire, office_a_week_before, open_office, set_clock, usual_court, with_server,
}

test "an outage is reported, corrected and withdrawn" with scenarios {
  with_server(() => {
    office = open_office()
    id = office.report("web", "01 05:50", "01 09:00")
    expect office.correct(id, "db", "01 05:50", "01 06:00").status() == 200

    listed = office.clerk.get("/outages")
    expect listed.int_at("outages.size") == 1 and listed.text_at("outages.0.end") == at("01 06:00")
    expect listed.text_at("outages.0.reported_by") == "tiago"

    expect office.clerk.delete("/outages/{id}").status() == 403
    expect office.technician.delete("/outages/{id}").status() == 204
    expect office.correct(id, "db", "01 05:50", "01 06:00").status() == 404
  })
}

test "a list from a date has the outages that run into it" with scenarios {
  with_server(() => {
    office = open_office()
    move_clock(72h)
    _ = office.report("web", "01 20:00", "02 00:00")
    overnight = office.report("web", "01 22:00", "02 00:01")
    listed = office.clerk.get("/outages?from=2027-03-02")
    expect listed.int_at("outages.size") == 1 and listed.text_at("outages.0.id") == overnight
  })
}

test "an outage has begun, ends after it starts, and is of a known server" with scenarios {
  with_server(() => {
    office = open_office()
    mistakes: List<(Text, Text)> = [
      ("start", downtime_of("web", "01 06:01", "01 07:00")),
      ("end", downtime_of("web", "01 05:00", "01 05:00")),
      ("end", downtime_of("web", "01 05:00", "04-01 05:01")),
      ("start", downtime_of("web", "01 05:00", "01 07:00").replace("05:00:00", "05:00:30")),
      ("servers", downtime_of("wbe", "01 05:00", "01 07:00")),
    ]

    for (field, body) in mistakes {
      reply = office.technician.post("/outages", body)
      expect reply.status() == 400 and reply.text_at("field") == field
    }
  })
}

test "the time zone can be corrected until there's downtime" with scenarios {
  with_server(() => {
    office = open_office()
    expect office.admin.put("/court", usual_court.replace("Sao_Paulo", "Manaus")).status() == 200
    id = office.report("web", "01 05:00", "01 06:00")
    expect office.admin.put("/court", usual_court).status() == 409
    expect office.technician.delete("/outages/{id}").status() == 204
    expect office.admin.put("/court", usual_court).status() == 409
  })
}

test "an outage is an estimate until it's sent again at or after its end" with scenarios {
  with_server(() => {
    office = office_a_week_before()
    set_clock("01 10:10")
    id = office.report("db", "01 10:00", "01 12:00")
    set_clock("01 11:59")
    expect office.correct(id, "db", "01 10:00", "01 12:00").json_at("is_estimate") == "true"

    set_clock(each("01 12:00", "04 09:00"))
    expect office.clerk.get("/outages").json_at("outages.0.is_estimate") == "true"
    expect office.correct(id, "db", "01 10:00", "01 12:00").json_at("is_estimate") == "false"
    expect office.clerk.get("/outages").json_at("outages.0.is_estimate") == "false"

    past = office.technician.post("/outages", downtime_of("db", "01 10:00", "01 12:00"))
    expect past.json_at("is_estimate") == "false"
  })
}

fn outage_between(start: Str, end: Str) -> Text {
  json.object()
    .put("servers", ["db"])
    .put("start", start)
    .put("end", end)
    .put("reason", "a disk")
    .finish()
}

test "an outage can't start before the court's 2000-01-01" with scenarios {
  with_server(() => {
    office = office_a_week_before()
    too_early = outage_between("2000-01-01T00:00:00Z", "2000-01-01T01:00:00Z")
    refused = office.technician.post("/outages", too_early)
    expect refused.status() == 400 and refused.text_at("field") == "start"

    earliest = outage_between("2000-01-01T00:00:00-02:00", "2000-01-01T01:00:00-02:00")
    expect office.technician.post("/outages", earliest).status() == 201
    expect office.clerk.get("/outages").int_at("outages.size") == 1
  })
}

test "in any zone, an outage near 2000-01-01 is either refused or listed" with scenarios {
  (zone, hours_behind) =
    each(("Asia/Tokyo", -9), ("UTC", 0), ("America/Sao_Paulo", 2), ("Pacific/Honolulu", 10))
  length = each(1m, 2h)
  with_server(() => {
    office = open_office()
    expect office.admin.put("/court", usual_court.replace("America/Sao_Paulo", zone)).status()
      == 200
    corrected = office.report("db", "01 05:00", "01 06:00")

    var saved = 1
    for hour in 1..12 {
      for offset in [-1m, 0m] {
        start = first_date.start_of_day() + 1h * hour + offset
        body = outage_between("{start}", "{start + length}")
        reported = office.technician.post("/outages", body).status()
        put = office.technician.put("/outages/{corrected}", body).status()
        if reported == 201 { saved += 1 }
        expect office.clerk.get("/outages").int_at("outages.size") == saved

        is_too_early = 1h * hour + offset < 1h * hours_behind
        expect (reported, put) == if is_too_early { (400, 400) } else { (201, 200) }
      }
    }
  })
}

// The JSON of an event that leaves db out from Monday at 10:00 to `end`.
fn event(action: Str, when: Str, by: Str, end: Str) -> Text {
  head = json.object().put("action", action).put("at", at(when)).put("by", by).finish()
  "{head.trim_suffix("}")},{downtime_of("db", "01 10:00", end).trim_prefix("\{")}"
}

test "every PUT of an outage is an event, even with the same fields, up to 200" with scenarios {
  with_server(() => {
    office = office_a_week_before()
    set_clock("01 12:00")
    id = office.report("db", "01 10:00", "01 12:00")
    set_clock("01 12:30")
    expect office.correct(id, "db", "01 10:00", "01 09:00").status() == 400
    for _ in 0..200 {
      expect office.correct(id, "db", "01 10:00", "01 11:00").status() == 200
    }

    expect office.correct(id, "db", "01 10:00", "01 10:30").status() == 409

    shown = office.clerk.get("/outages/{id}")
    expect shown.text_at("end") == at("01 11:00") and shown.int_at("events.size") == 201
    expect shown.json_at("events.0") == event("reported", "01 12:00", "tiago", "01 12:00")
    expect shown.json_at("events.200") == event("corrected", "01 12:30", "tiago", "01 11:00")
    expect office.clerk.get("/outages/unknown").status() == 404
    expect office.technician.delete("/outages/{id}").status() == 204
  })
}

test "corrections that come at the same time are all kept" with scenarios {
  with_server(() => {
    office = office_a_week_before()
    set_clock("01 12:00")
    id = office.report("db", "01 10:00", "01 12:00")
    _ = tasks.map_index(3, i => office.correct(id, "db", "01 10:00", "01 11:0{i}"))

    shown = office.clerk.get("/outages/{id}")
    expect List.filled_by(3, i => shown.text_at("events.{i + 1}.end")).sorted()
      == List.filled_by(3, i => at("01 11:0{i}"))
    expect shown.text_at("end") == shown.text_at("events.3.end")
  })
}

test "a deleted outage stays readable, with who changed what, and is no longer downtime"
    with scenarios {
  with_server(() => {
    office = office_a_week_before()
    other = hire(office.admin, "teresa", "technician")
    set_clock("01 10:10")
    id = office.report("db", "01 10:00", "01 12:00")
    set_clock("01 11:00")
    expect office.correct(id, "db", "01 10:00", "01 10:30").json_at("is_withdrawn") == "false"
    set_clock("01 11:05")
    expect other.delete("/outages/{id}").status() == 204
    kill()
    start([])

    expect office.correct(id, "db", "01 10:00", "01 10:30").status() == 404
    expect other.delete("/outages/{id}").status() == 404
    shown = office.clerk.get("/outages/{id}")
    events = [
      event("reported", "01 10:10", "tiago", "01 12:00"),
      event("corrected", "01 11:00", "tiago", "01 10:30"),
      event("withdrawn", "01 11:05", "teresa", "01 10:30"),
    ]

    expect shown.json_at("is_withdrawn") == "true"
    expect shown.json_at("events") == "[{events.join(",")}]"
    expect office.clerk.get("/outages").json_at("outages") == "[]"
    expect office.clerk.get("/outages?withdrawn=true").text_at("outages.0.id") == id
    expect office.minutes_on("01") == 0
  })
}

test "withdrawn outages aren't estimates, and are listed apart, in pages" with scenarios {
  with_server(() => {
    office = office_a_week_before()
    set_clock("02 10:10")
    ids = [("01 09:00", "01 10:00"), ("02 09:00", "02 09:30"), ("02 10:00", "02 12:00")].map(
      ((from, to)) => office.report("db", from, to)
    )
    for id in [ids[0], ids[2]] {
      expect office.technician.delete("/outages/{id}").status() == 204
    }

    set_clock("03 09:00")
    expect not office.is_forecast("02")

    standing = office.clerk.get(each("/outages", "/outages?withdrawn=false"))
    expect standing.int_at("outages.size") == 1 and standing.text_at("outages.0.id") == ids[1]

    first = office.clerk.get("/outages?withdrawn=true&limit=1")
    rest = office.clerk.get("/outages?withdrawn=true&cursor={first.text_at("next")}")
    expect first.text_at("outages.0.id") == ids[0]
    expect rest.int_at("outages.size") == 1 and rest.text_at("outages.0.id") == ids[2]
    expect rest.json_at("outages.0.is_estimate") == "false"
    expect office.clerk.get("/outages?withdrawn=true&from=2027-03-02").body == rest.body
  })
}

import server/scenarios
import ./scenes { at, column, extended, open_office, with_server }

fn search_between(from: Str, to: Str) -> Text {
  "/slots?server=web&minutes=60&from={at(from)}&to={at(to)}"
}

test "proposed windows are ranked by deadlines, then by counted minutes, then by start"
    with scenarios {
  with_server(() => {
    office = open_office()
    expect office.clerk.get("/ranking").body == `{"windows":[]}`
    office.set_deadlines("filing", "02", 120)
    office.set_deadlines("filing", "04", 50)
    office.set_deadlines("appeals", "04", 80)
    best_first = [
      office.propose("db", "03 01:00", "03 05:00"),
      office.propose("db", "06 10:00", "06 18:00"),
      office.propose("db", "02 10:00", "02 10:30"),
      office.propose("web", "04 10:00", "04 12:00"),
      office.propose("web", "02 14:00", "02 16:00"),
      office.propose("db", "04 08:00", "04 09:30"),
    ]

    _ = office.cancel(office.propose("db", "07 01:00", "07 02:00"))
    ranking = office.clerk.get("/ranking")
    expect column(ranking, "windows", "id") == best_first.map(window => window.text_at("id"))
    expect column(ranking, "windows", "deadlines_extended") == ["0", "0", "0", "50", "120", "130"]
  })
}

test "slots are ranked with the downtime that's on record already" with scenarios {
  with_server(() => {
    office = open_office()
    office.set_deadlines("filing", "02", 120)
    _ = office.propose("db", "02 10:00", "02 10:40")

    search = search_between("02 09:30", "02 11:30")
    slots = office.technician.get(search)
    expect column(slots, "slots", "start") == [at("02 10:00"), at("02 09:30"), at("02 10:30")]
    expect column(slots, "slots", "needs_approval") == ["false", "true", "true"]
    expect slots.json_at("slots.1.extensions") == extended([("02", 120, "03")])

    night = office.technician.get(
      "/slots?server=web&server=db&minutes=360&from={at("02 12:00")}&to={at("04 00:00")}&limit=1"
    )
    expect column(night, "slots", "start") == [at("03 00:00")]
  })
}

test "a search that makes no sense is refused" with scenarios {
  with_server(() => {
    office = open_office()
    search = search_between("02 09:00", "09 09:00")
    expect office.technician.get(search).int_at("slots.size") == 10
    mistakes: List<(Text, Text)> = [
      ("server", search.replace("server=web&", "")),
      ("server", search.replace("web", "wbe")),
      ("from", search_between("02-28 09:00", "09 09:00")),
      ("to", search_between("02 09:00", "02 09:00")),
      ("to", search_between("02 09:00", "04-09 09:00")),
      ("step", "{search}&step=1"),
    ]

    for (field, path) in mistakes { expect office.technician.get(path).text_at("field") == field }
  })
}

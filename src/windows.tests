import tasks
import time
import server/scenarios { move_clock }
import ./scenes {
  column, downtime_of, extended, office_at_nine, open_office, usual_court, with_server,
}

test "a window that extends no deadline is booked at once" with scenarios {
  with_server(() => {
    office = open_office()
    office.set_deadlines("filing", "02", 120)
    harmless = [
      office.propose("db", "02 00:00", "02 07:00"),      // 60 minutes of it count
      office.propose("portal", "02 09:00", "02 18:00"),  // appeals has no deadlines
      office.propose("db", "03 09:00", "03 18:00"),      // nothing is due that day
    ]

    expect harmless.all(window => window.text_at("status") == "booked")
    expect office.minutes_on("02") == 420
    expect office.clerk.get("/windows?from=2027-03-03").int_at("windows.size") == 1
  })
}

test "a window that would extend a deadline waits, and isn't downtime meanwhile" with scenarios {
  with_server(() => {
    office = open_office()
    office.set_deadlines("filing", "05", 120)
    window = office.propose("web", "05 22:30", "05 23:01")
    expect window.status() == 201 and window.text_at("status") == "pending"
    expect window.json_at("extensions") == extended([("05", 120, "08")])
    expect office.minutes_on("05") == 0

    move_clock(24h * 5)
    expect office.status_of(window) == "expired"
  })
}

test "a window waits if it crosses the threshold only with others" with scenarios {
  with_server(() => {
    office = open_office()
    office.set_deadlines("filing", "01", 120)
    _ = office.report("db", "01 05:00", "01 06:20")
    expect office.propose("web", "01 10:00", "01 10:20").text_at("status") == "booked"
    expect office.propose("db", "01 10:10", "01 10:40").text_at("status") == "booked"
    expect office.propose("web", "01 15:00", "01 15:01").text_at("status") == "pending"
  })
}

test "a window waits for the deadlines that were carried to its day" with scenarios {
  with_server(() => {
    office = open_office()
    office.set_deadlines("filing", "01", 120)
    office.set_deadlines("filing", "06", 3)
    _ = office.report("web", "01 06:00", "01 08:00")
    expect office.propose("web", "02 10:00", "02 12:00").json_at("extensions")
      == extended([("01", 120, "03")])
    expect office.propose("web", "08 10:00", "08 12:00").json_at("extensions")
      == extended([("06", 3, "09")])
  })
}

test "of two windows that are proposed together and cross together, one waits" with scenarios {
  with_server(() => {
    office = open_office()
    office.set_deadlines("filing", "02", 120)
    statuses = simulate(only: [], () => tasks.map_index(2, i => {
      office.propose("web", "02 1{i}:00", "02 1{i}:40").text_at("status")
    }))

    expect statuses.sorted() == ["booked", "pending"]
  })
}

test "only a technician proposes, and only for the coming year" with scenarios {
  with_server(() => {
    office = open_office()
    body = downtime_of("web", "03 10:00", "03 11:00")
    expect office.clerk.post("/windows", body).status() == 403
    expect office.propose("web", "2028-03-03 10:00", "2028-03-03 11:00").status() == 400
    expect office.propose("web", "01 06:00", "01 07:00").status() == 400
  })
}

test "canceled windows are still listed by start, in pages, and fix the time zone" with scenarios {
  with_server(() => {
    office = office_at_nine()
    [tenth, eighth, ninth] = ["10", "08", "09"].map(day => {
      office.cancel(office.propose("db", "{day} 01:00", "{day} 02:00")).text_at("id")
    }) else panic("there are three")

    first = office.clerk.get("/windows?limit=2")
    rest = office.clerk.get("/windows?limit=2&cursor={first.text_at("next")}")
    expect column(first, "windows", "id") == [eighth, ninth]
    expect column(rest, "windows", "id") == [tenth] and not rest.body.contains(`"next"`)
    expect office.clerk.get("/windows?limit=2&cursor=x").body == first.body
    expect [0, 1_000, 1_001].map(limit => office.clerk.get("/windows?limit={limit}").status())
      == [400, 200, 400]
    expect office.admin.put("/court", usual_court.replace("Sao_Paulo", "Manaus")).status() == 409
  })
}

// The proof of `book` only knows that the fingerprints match.
test "a fingerprint changes with the window, any part of an extension, the combination or a move" {
  monday = time.Date { year: 2027, month: 3, day: 1 }
  shown = Extension { service: "filing", due: monday, count: 5, revised_due: monday.with_day(3) }
  changed = each(
    Extension { ..shown, service: "appeals" },
    Extension { ..shown, due: monday.with_day(2) },
    Extension { ..shown, count: 6 },
    Extension { ..shown, revised_due: monday.with_day(4) },
  )

  lists: List<List<Extension>> = [
    [],
    [shown],
    [changed],
    [shown, shown],
    [shown, changed],
    [changed, shown],
  ]
  combinations: List<List<Text>> = [[], ["a"], ["b"], ["a", "b"], ["ab"]]
  counts: List<List<Int>> = [[0, 0], [0, 1], [1, 0], [2, 0]]
  ids: List<Text> = ["a", "b", "c"]
  prints = ids.flat_map(id => lists.flat_map(list => {
    combinations.flat_map(
      others => counts.map(moves => fingerprint(id, list, Set.of(others), moves))
    )
  }))

  expect Set.of(prints).size == ids.size * lists.size * combinations.size * counts.size
}

// A clerk may look at a window before an upgrade, and approve it afterward.
test "a window's fingerprint is the one that earlier builds gave" {
  monday = time.Date { year: 2027, month: 3, day: 1 }
  shown = Extension { service: "filing", due: monday, count: 5, revised_due: monday.with_day(3) }
  others: List<Text> = ["c", "b"]
  expect fingerprint("a", [shown], Set.of(others), [2, 0, 1]) == "1eb13fffa7ee1d8fd8b9d5c9"
}

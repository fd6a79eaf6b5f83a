import tasks
import server/scenarios { anonymous, kill, Reply, start }
import ./scenes {
  actions_of, at, column, downtime_of, extended, hire, Office, office_at_nine, path_of, set_clock,
  times_of, with_server,
}

// It's Monday March 1 at 09:00. There are 120 deadlines on March 8, and 80 on March 10.
fn office_on_monday() -> Office {
  office = office_at_nine()
  office.set_deadlines("filing", "08", 120)
  office.set_deadlines("filing", "10", 80)
  office
}

fn move_path(window: Reply) -> Text { "{path_of(window)}/move" }

test "any technician moves a window, which keeps its id and history" with scenarios {
  with_server(() => {
    office = office_on_monday()
    other = hire(office.admin, "tania", "technician")
    window = office.propose("db", "06 01:00", "06 03:00")
    set_clock("01 09:30")
    moved = other.post(move_path(window), times_of("07 02:00", "07 05:00"))
    expect moved.status() == 200 and moved.text_at("status") == "booked"
    expect moved.text_at("start") == at("07 02:00") and moved.text_at("end") == at("07 05:00")
    for field in ["id", "servers", "reason"] {
      expect moved.json_at(field) == window.json_at(field)
    }

    expect moved.json_at("events")
      == `[{"action":"proposed","at":"2027-03-01T09:00:00-03:00","by":"tiago"},`
        + `{"action":"moved","at":"2027-03-01T09:30:00-03:00","by":"tania",`
        + `"old_start":"2027-03-06T01:00:00-03:00","old_end":"2027-03-06T03:00:00-03:00"}]`

    kill()
    start([])
    expect office.show(window).body == moved.body
    expect office.minutes_on("06") == 0 and office.minutes_on("07") == 180
  })
}

test "a move to the same times records nothing, and a move back does" with scenarios {
  with_server(() => {
    office = office_on_monday()
    moved = office.move(office.propose("db", "06 01:00", "06 03:00"), "07 02:00", "07 05:00")
    in_utc = `{"start":"2027-03-07T05:00:00Z","end":"2027-03-07T08:00:00Z"}`
    again = office.technician.post(move_path(moved), in_utc)
    expect again.status() == 200 and again.body == moved.body

    back = office.move(moved, "06 01:00", "06 03:00")
    expect actions_of(back) == ["proposed", "moved", "moved"]
    expect back.text_at("events.2.old_start") == at("07 02:00")
    expect back.text_at("events.2.old_end") == at("07 05:00")
    expect office.minutes_on("06") == 120 and office.minutes_on("07") == 0
  })
}

test "lists and statements have a moved window at its new times" with scenarios {
  with_server(() => {
    office = office_on_monday()
    first = office.propose("db", "02 01:00", "02 02:00")
    second = office.propose("db", "03 01:00", "03 02:00")
    expect office.move(first, "03 01:30", "03 03:00").status() == 200
    for path in ["/windows?from=2027-03-03", "/ranking"] {
      expect column(office.clerk.get(path), "windows", "id")
        == [second.text_at("id"), first.text_at("id")]
    }

    expect office.minutes_on("02") == 0 and office.minutes_on("03") == 120
    expect office.filing_on("03", "unavailable.size") == "1"
  })
}

test "a pending window stays pending, and expires at its new start" with scenarios {
  with_server(() => {
    office = office_on_monday()
    window = office.propose("db", "08 14:00", "08 16:00")
    expect window.json_at("extensions") == extended([("08", 120, "09")])
    expect office.move(window, "06 14:00", "06 16:00").text_at("status") == "pending"

    moved = office.move(window, "10 14:00", "10 16:00")
    expect moved.text_at("status") == "pending" and not actions_of(moved).has("sent_back")
    expect moved.json_at("extensions") == extended([("10", 80, "11")])

    set_clock("09 12:00")
    expect office.status_of(window) == "pending"
    set_clock("10 14:00")
    expect office.status_of(window) == "expired"
    refused = office.move(window, "13 14:00", "13 16:00")
    expect refused.status() == 409 and refused.text_at("error") == "not_upcoming"
  })
}

test "a move takes a technician, a known window and a new window's limits" with scenarios {
  with_server(() => {
    office = office_on_monday()
    window = office.propose("db", "06 01:00", "06 03:00")
    (path, sunday) = (move_path(window), times_of("07 02:00", "07 05:00"))
    expect anonymous().post(path, sunday).status() == 401
    for other in [office.clerk, office.admin] { expect other.post(path, sunday).status() == 403 }
    expect office.technician.post("/windows/unknown/move", sunday).status() == 404

    bodies: List<Text> = [
      `{"start":"2027-03-07T02:00:00-03:00"}`,
      times_of("07 02:00", "07 02:00"),
      times_of("01 09:00", "01 10:00"),
      times_of("07 02:00", "04-07 02:01"),
      times_of("2028-03-01 09:01", "2028-03-01 10:00"),
      downtime_of("db", "07 02:00", "07 05:00").replace(`,"reason":"a disk"`, ""),
    ]

    for body in bodies { expect office.technician.post(path, body).status() == 400 }
    expect office.show(window).body == window.body

    furthest = times_of("2028-03-01 09:00", "2028-04-01 09:00")
    expect office.technician.post(path, furthest).status() == 200
  })
}

test "a window that's begun, canceled or rejected can't be moved to any times" with scenarios {
  with_server(() => {
    office = office_on_monday()
    begun = office.propose("db", "06 01:00", "06 03:00")
    canceled = office.cancel(office.propose("db", "07 01:00", "07 03:00"))
    rejected = office.reject(office.propose("db", "08 14:00", "08 16:00"))

    set_clock("06 01:00")
    bodies = [
      times_of("13 01:00", "13 03:00"),
      times_of("06 01:00", "06 03:00"),
      times_of("13 01:00", "13 01:00"),
      times_of("2300-03-13 01:00", "2300-03-13 03:00"),
    ]
    for window in [begun, canceled, rejected] {
      for body in bodies {
        refused = office.technician.post(move_path(window), body)
        expect refused.status() == 409 and refused.text_at("error") == "not_upcoming"
      }

      expect office.show(window).body == window.body
    }
  })
}

test "a window takes 200 moves, even when 500 are upcoming" with scenarios {
  set_time_limit(2m)
  with_server(() => {
    office = office_on_monday()
    for _ in 0..499 {
      expect office.propose("db", "06 01:00", "06 02:00").status() == 201
    }

    window = office.propose("db", "06 01:00", "06 02:00")
    for _ in 0..100 {
      expect office.move(window, "07 01:00", "07 02:00").status() == 200
      expect office.move(window, "06 01:00", "06 02:00").status() == 200
    }

    expect office.move(window, "07 01:00", "07 02:00").status() == 409
    unmoved = office.move(window, "06 01:00", "06 02:00")
    expect unmoved.status() == 200 and unmoved.int_at("events.size") == 201
    expect office.cancel(window).text_at("status") == "canceled"
  })
}

test "a booked window that's moved across a threshold waits, and the others stay booked"
    with scenarios {
  with_server(() => {
    office = office_on_monday()
    bystander = office.propose("db", "08 10:00", "08 10:40")
    moved = office.move(office.propose("db", "06 14:00", "06 14:40"), "08 14:00", "08 14:40")
    expect moved.text_at("status") == "pending" and moved.body == office.show(moved).body
    expect actions_of(moved) == ["proposed", "moved", "sent_back"]
    expect office.show(bystander).body == bystander.body and office.minutes_on("08") == 40
    expect office.approve(moved).text_at("combination.0.id") == bystander.text_at("id")
  })
}

test "a window's old times don't count against its new ones" with scenarios {
  with_server(() => {
    office = office_on_monday()
    window = office.propose("db", "08 10:00", "08 10:40")
    expect office.move(window, "08 14:00", "08 14:40").text_at("status") == "booked"
  })
}

test "an approved window needs a clerk again for any new minute" with scenarios {
  (from, to) = each(("08 13:59", "08 16:00"), ("08 14:00", "08 16:01"), ("08 15:00", "08 17:00"))
  with_server(() => {
    office = office_on_monday()
    moved = office.move(office.approve(office.propose("db", "08 14:00", "08 16:00")), from, to)
    expect moved.text_at("status") == "pending" and moved.json_at("approved") == "[]"
  })
}

test "an approval doesn't stay behind for its combination, or come back with its window"
    with scenarios {
  with_server(() => {
    office = office_on_monday()
    covered = office.propose("db", "08 10:00", "08 10:40")
    approved = office.approve(office.propose("db", "08 14:00", "08 16:00"))
    set_clock("08 07:00")
    _ = office.report("db", "08 06:00", "08 06:30")
    expect office.status_of(covered) == "booked"

    moved = office.move(approved, "13 14:00", "13 16:00")
    expect moved.text_at("status") == "booked" and office.status_of(covered) == "pending"
    expect moved.json_at("approved") == "[]" and moved.json_at("combination") == "[]"
    expect office.move(approved, "08 14:00", "08 16:00").text_at("status") == "pending"
  })
}

test "another window's approval doesn't cover new minutes" with scenarios {
  now = each("01 10:00", "08 12:00")  // before the approved window, and after it
  with_server(() => {
    office = office_on_monday()
    covered = office.propose("db", "08 14:00", "08 14:40")
    approved = office.approve(office.propose("db", "08 10:00", "08 10:40"))
    set_clock(now)
    expect office.move(covered, "08 14:05", "08 14:35").text_at("status") == "booked"
    expect office.move(covered, "08 14:05", "08 22:00").text_at("status") == "pending"
    expect office.status_of(approved) == "booked"
      and office.show(approved).json_at("combination") == "[]"
  })
}

test "a window that's only shortened keeps as much of its approval as it needs" with scenarios {
  with_server(() => {
    office = office_on_monday()
    approved = office.approve(office.propose("db", "08 14:00", "10 16:00"))
    expect approved.json_at("approved") == extended([("08", 120, "11"), ("10", 80, "11")])
    shorter = office.move(approved, "08 15:00", "08 17:00")
    expect shorter.text_at("status") == "booked"
    expect shorter.json_at("approved") == extended([("08", 120, "09")])
  })
}

test "a move shows that it has sent back a window of its combination" with scenarios {
  with_server(() => {
    office = office_on_monday()
    _ = office.propose("db", "08 10:00", "08 10:40")
    approved = office.approve(office.propose("db", "08 22:00", "09 03:00"))
    set_clock("08 07:00")
    _ = office.report("db", "08 06:00", "08 06:30")

    shorter = office.move(approved, "09 01:00", "09 03:00")
    expect shorter.text_at("combination.0.status") == "pending"
    expect shorter.body == office.show(approved).body
  })
}

test "a window that's moved and waits isn't shown in combination with one that it sent back"
    with scenarios {
  with_server(() => {
    office = office_on_monday()
    covered = office.propose("db", "08 10:00", "08 10:40")
    approved = office.approve(office.propose("db", "08 14:00", "08 16:00"))
    set_clock("08 07:00")
    _ = office.report("db", "08 06:00", "08 06:30")

    moved = office.move(approved, "08 15:00", "08 17:00")
    expect moved.text_at("status") == "pending" and office.status_of(covered) == "pending"
    expect moved.json_at("combination") == "[]" and moved.body == office.show(moved).body
  })
}

test "of two windows that are moved together and cross together, one waits" with scenarios {
  with_server(() => {
    office = office_on_monday()
    both = List.filled_by(2, _ => office.propose("db", "06 01:00", "06 02:00"))
    _ = simulate(
      only: [],
      () => tasks.map_index(2, i => office.move(both[i], "08 1{i}:00", "08 1{i}:40")),
    )
    expect both.map(window => office.status_of(window)).sorted() == ["booked", "pending"]
  })
}

test "an approval is stale once its window, or one of its combination, has moved" with scenarios {
  which = each(0, 1)
  with_server(() => {
    office = office_on_monday()
    both = [
      office.propose("db", "08 10:00", "08 10:40"),
      office.propose("db", "08 14:00", "08 14:40"),
    ]
    expect office.move(both[which], "08 18:00", "08 19:00").status() == 200
    expect office.show(both[1]).json_at("extensions") == both[1].json_at("extensions")

    stale = office.approve_as_shown(both[1])
    expect stale.status() == 409 and stale.text_at("error") == "stale"
    expect office.approve(both[1]).text_at("status") == "booked"
  })
}

test "an approval that races with a move never covers the new times" with scenarios {
  with_server(() => {
    office = office_on_monday()
    window = office.propose("db", "08 14:00", "08 16:00")
    replies = simulate(only: [], () => tasks.map_index(2, i => {
      if i == 0 {
        office.approve_as_shown(window)
      } else {
        office.move(window, "08 06:00", "08 23:00")
      }
    }))

    expect replies[1].status() == 200 and office.status_of(window) == "pending"
  })
}

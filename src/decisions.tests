import tasks
import server/scenarios { kill, move_clock, start }
import ./scenes {
  approval_of, at, extended, Office, office_a_week_before, office_at_nine, open_office, path_of,
  set_clock, with_server,
}

fn office_with_deadlines() -> Office {
  office = open_office()
  office.set_deadlines("filing", "02", 120)
  office
}

test "only a clerk's approval books a window that extends deadlines" with scenarios {
  with_server(() => {
    office = office_with_deadlines()
    window = office.propose("web", "02 10:00", "02 12:00")
    for other in [office.technician, office.admin] {
      expect other.post("{path_of(window)}/approve", approval_of(window)).status() == 403
    }

    approved = office.approve(window)
    expect approved.text_at("status") == "booked" and approved.text_at("events.1.by") == "clara"
    expect approved.json_at("approved") == extended([("02", 120, "03")])
    expect office.filing_on("02", "revised_deadlines") == extended([("02", 120, "03")])
    expect office.approve(window).text_at("error") == "not_pending"
  })
}

test "an approval is refused if the extensions have changed since they were shown" with scenarios {
  with_server(() => {
    office = office_with_deadlines()
    window = office.propose("web", "02 10:00", "02 12:00")
    office.set_deadlines("filing", "02", 900)
    stale = office.approve_as_shown(window)
    expect stale.status() == 409 and stale.text_at("error") == "stale"
    expect office.approve(window).int_at("deadlines_extended") == 900
  })
}

test "a fingerprint approves no other window, even one with the same servers and times"
    with scenarios {
  with_server(() => {
    office = office_at_nine()
    office.set_deadlines("filing", "08", 120)
    seen = office.propose("db", "08 14:00", "08 16:00")
    others = [
      office.propose("db", "08 14:00", "08 16:00"),
      office.propose("db", "08 06:00", "08 22:00"),
    ]
    for window in [seen, others[0], others[1]] {
      expect window.text_at("status") == "pending"
      expect window.json_at("extensions") == extended([("08", 120, "09")])
    }

    for other in others {
      refused = office.clerk.post("{path_of(other)}/approve", approval_of(seen))
      expect refused.status() == 409 and refused.text_at("error") == "stale"
      expect office.show(other).body == other.body and other.int_at("events.size") == 1
    }

    expect Set.of([seen, others[0], others[1]].map(approval_of)).size == 3

    kill()
    start([])
    approved = office.approve_as_shown(seen)
    expect approved.text_at("status") == "booked"
  })
}

test "a window can't be approved once it's rejected or its start has come" with scenarios {
  with_server(() => {
    office = office_with_deadlines()
    (first, second) =
      (office.propose("web", "02 10:00", "02 12:00"), office.propose("web", "02 06:00", "02 08:00"))
    expect office.reject(first).text_at("status") == "rejected"
    expect office.approve(first).status() == 409
    move_clock(24h)
    expect office.approve(second).status() == 409
    expect office.minutes_on("02") == 0
  })
}

test "when a window is approved and rejected at once, only one succeeds" with scenarios {
  with_server(() => {
    office = office_with_deadlines()
    window = office.propose("web", "02 10:00", "02 12:00")
    statuses = simulate(only: [], () => tasks.map_index(2, i => {
      reply = if i == 0 { office.approve_as_shown(window) } else { office.reject(window) }
      reply.status()
    }))

    expect statuses.sorted() == [200, 409]
    expect office.status_of(window) == if statuses[0] == 200 { "booked" } else { "rejected" }
  })
}

test "an approval that races with a higher count never leaves the window booked" with scenarios {
  with_server(() => {
    office = office_with_deadlines()
    window = office.propose("web", "02 10:00", "02 12:00")
    statuses = simulate(only: [], () => tasks.map_index(2, i => {
      if i == 0 {
        office.approve_as_shown(window).status()
      } else {
        office.admin.put("/services/filing/deadlines/2027-03-02", `{"count":121}`).status()
      }
    }))

    // Either the approval was stale, or it came first and was then sent back.
    shown = office.show(window)
    expect statuses == [if shown.contains("sent_back") { 200 } else { 409 }, 200]
    expect shown.text_at("status") == "pending"
  })
}

test "canceling a window takes its extensions back, until it has begun" with scenarios {
  with_server(() => {
    office = office_with_deadlines()
    window = office.approve(office.propose("web", "02 10:00", "02 12:00"))
    expect office.cancel(window).text_at("status") == "canceled"
    expect office.filing_on("02", "revised_deadlines") == "[]"
    expect office.cancel(window).status() == 409 and office.approve(window).status() == 409

    begun = office.propose("web", "02 06:00", "02 06:30")
    move_clock(24h)
    expect office.cancel(begun).status() == 409
  })
}

test "a window that finishes early counts only for as long as it lasted" with scenarios {
  with_server(() => {
    office = office_with_deadlines()
    window = office.approve(office.propose("web", "02 10:00", "02 12:00"))
    expect office.finish(window, "02 10:45").status() == 409

    move_clock(29h)  // to 11:00
    for end in ["02 09:59", "02 11:01"] { expect office.finish(window, end).status() == 400 }
    expect office.finish(window, "02 10:45").json_at("approved") == "[]"
    expect office.minutes_on("02") == 45
    expect office.filing_on("02", "revised_deadlines") == "[]"
    expect office.finish(window, "02 10:46").status() == 400

    expect office.finish(window, "02 10:00").text_at("status") == "canceled"
    expect office.minutes_on("02") == 0
  })
}

test "an approval is refused if it would cover a window that was booked since it was shown"
    with scenarios {
  with_server(() => {
    office = office_a_week_before()
    first = office.propose("db", "01 10:00", "01 10:40")
    crossing = office.propose("db", "01 15:00", "01 15:40")
    unseen = office.propose("db", "01 17:00", "01 17:20")
    expect [first, crossing, unseen].map(window => window.text_at("status"))
      == ["booked", "pending", "booked"]

    stale = office.approve_as_shown(crossing)
    expect stale.status() == 409 and stale.text_at("error") == "stale"
    expect crossing.json_at("combination") == listed(office, [0])

    shown = office.show(crossing)
    expect shown.json_at("extensions") == crossing.json_at("extensions")
    expect shown.json_at("combination") == listed(office, [0, 2])
    approved = office.approve_as_shown(shown)
    expect approved.text_at("status") == "booked"
    expect approved.json_at("combination") == listed(office, [0, 2])

    kill()
    start([])
    expect office.show(crossing).json_at("combination") == listed(office, [0, 2])
    expect office.show(first).json_at("combination") == "[]"
    expect office.cancel(crossing).json_at("combination") == "[]"
  })
}

// The windows at those places in GET /windows, as JSON.
fn listed(office: Office, places: [Int]) -> Text {
  list = office.clerk.get("/windows")
  "[{places.map(place => list.json_at("windows.{place}")).join(",")}]"
}

test "a window that's rejected or has expired has no combination" with scenarios {
  is_rejected = each(false, true)
  with_server(() => {
    office = office_with_deadlines()
    _ = office.propose("web", "02 15:00", "02 15:40")
    window = office.propose("web", "02 10:00", "02 10:40")
    expect office.show(window).json_at("combination") == listed(office, [1])
    if is_rejected { _ = office.reject(window) } else { set_clock("02 10:00") }
    expect office.show(window).json_at("combination") == "[]"
  })
}

test "a finish shows that it has sent back a window of its combination" with scenarios {
  with_server(() => {
    office = office_with_deadlines()
    _ = office.propose("web", "02 15:00", "02 15:40")
    early = office.approve(office.propose("web", "02 05:00", "02 07:00"))
    set_clock("02 09:00")
    _ = office.report("db", "02 08:00", "02 08:30")

    finished = office.finish(early, "02 05:30")
    expect finished.text_at("combination.0.status") == "pending"
    expect finished.json_at("combination") == listed(office, [1])
  })
}

test "an approval that races with a new window never covers it" with scenarios {
  with_server(() => {
    office = office_with_deadlines()
    _ = office.propose("web", "02 10:00", "02 10:40")
    crossing = office.propose("web", "02 15:00", "02 15:40")
    replies = simulate(only: [], () => tasks.map_index(2, i => {
      if i == 0 {
        office.approve_as_shown(crossing)
      } else {
        office.propose("web", "02 17:00", "02 17:20")
      }
    }))

    // Whichever comes second waits for a clerk.
    expect [office.status_of(crossing), office.status_of(replies[1])].sorted()
      == ["booked", "pending"]
  })
}

test "repeating a finish records nothing" with scenarios {
  with_server(() => {
    office = office_a_week_before()
    window = office.propose("db", "01 02:00", "01 04:00")
    set_clock("01 03:10")
    for (end, events) in [("01 03:00", 1), ("01 03:00", 1), ("01 02:50", 2)] {
      finished = office.finish(window, end)
      expect finished.status() == 200 and finished.body.count(`"finished"`) == events
    }
  })
}

test "a window that was canceled in time can't be finished" with scenarios {
  with_server(() => {
    office = open_office()
    window = office.cancel(office.propose("db", "02 02:00", "02 04:00"))
    set_clock("02 03:00")
    expect office.finish(window, "02 02:00").text_at("error") == "not_begun"
  })
}

// The JSON of an event of tiago's.
fn event_json(action: Str, when: Str, old_times: (Str, Str)? = none) -> Text {
  var event = json.object().put("action", action).put("at", at(when)).put("by", "tiago")
  if old_times is some((from, to)) {
    event = event.put("old_start", at(from)).put("old_end", at(to))
  }

  event.finish()
}

test "each finish keeps the times that the window had just before it" with scenarios {
  with_server(() => {
    office = office_at_nine()
    window = office.propose("db", "06 01:00", "06 03:00")
    set_clock("06 02:30")
    for _ in 0..2 {
      finished = office.finish(window, "06 02:00")
      expect finished.int_at("events.size") == 2
      expect finished.json_at("events.1")
        == event_json("finished", "06 02:30", ("06 01:00", "06 03:00"))
    }

    expect office.finish(window, "06 01:30").json_at("events.2")
      == event_json("finished", "06 02:30", ("06 01:00", "06 02:00"))
    canceled = office.finish(window, "06 01:00")
    expect canceled.json_at("events.3") == event_json("canceled", "06 02:30")
    expect canceled.text_at("start") == at("06 01:00") and canceled.text_at("end") == at("06 01:30")

    kill()
    start([])
    expect office.show(window).body == canceled.body
    expect office.minutes_on("06") == 0
  })
}

test "a window that has had its 200 moves can still be finished, on time and then early"
    with scenarios {
  with_server(() => {
    office = office_at_nine()
    window = office.propose("db", "06 01:00", "06 03:00")
    for _ in 0..100 {
      expect office.move(window, "07 01:00", "07 03:00").status() == 200
      expect office.move(window, "06 01:00", "06 03:00").status() == 200
    }

    set_clock("06 04:00")
    booked = event_json("finished", "06 04:00", ("06 01:00", "06 03:00"))
    expect office.finish(window, "06 03:00").json_at("events.201") == booked
    expect office.finish(window, "06 02:00").json_at("events.202") == booked
  })
}

test "a window that isn't upcoming is refused in the words of what was asked" with scenarios {
  with_server(() => {
    office = office_at_nine()
    window = office.cancel(office.propose("db", "06 01:00", "06 03:00"))
    refusal = "only a pending or booked window that hasn't begun can be"
    expect office.cancel(window).text_at("message") == "{refusal} canceled"
    expect office.move(window, "07 01:00", "07 03:00").text_at("message") == "{refusal} moved"
  })
}

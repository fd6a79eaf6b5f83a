import server/scenarios { move_clock }
import ./scenes { extended, office_at_nine, open_office, set_clock, usual_court, with_server }

type Surprise = outage | stricter_threshold | holiday_removed | new_deadlines | new_server

test "a booked window goes back to the clerks once it would extend a deadline" with scenarios {
  surprise = each(Surprise.all)
  with_server(() => {
    office = open_office()
    office.set_deadlines("filing", "01", 120)
    office.set_deadlines("filing", "02", 5)
    expect office.admin.put("/holidays/2027-03-02", `{"name":"A holiday"}`).status() == 200
    windows = [
      office.propose("web", "01 10:00", "01 10:40"),
      office.propose("web", "02 10:00", "02 12:00"),
      office.propose("web", "04 10:00", "04 12:00"),
      office.propose("portal", "01 23:00", "01 23:10"),
    ]

    expect windows.all(window => office.status_of(window) == "booked")
    affected = match surprise {
      :outage => {
        _ = office.report("db", "01 06:00", "01 06:21")
        0
      }
      :stricter_threshold => {
        _ = office.admin.put("/court", usual_court.replace(":60", ":39"))
        0
      }
      :holiday_removed => {
        _ = office.admin.delete("/holidays/2027-03-02")
        1
      }
      :new_deadlines => {
        office.set_deadlines("filing", "04", 1)
        2
      }
      :new_server => {
        _ = office.admin.put("/services/filing", `{"servers":["web","portal"]}`)
        3
      }
    }

    for at, window in windows {
      expect office.status_of(window) == if at == affected { "pending" } else { "booked" }
    }

    approved = office.approve(windows[affected])
    expect approved.text_at("events.1.action") == "sent_back"
    expect windows.all(window => office.status_of(window) == "booked")
  })
}

test "an approval covers the combination, and no more deadlines than the clerk saw" with scenarios {
  with_server(() => {
    office = open_office()
    office.set_deadlines("filing", "02", 120)
    first = office.propose("web", "02 10:00", "02 10:40")
    second = office.approve(office.propose("web", "02 14:00", "02 14:40"))
    office.set_deadlines("filing", "02", 119)
    expect office.status_of(first) == "booked" and office.status_of(second) == "booked"

    office.set_deadlines("filing", "02", 121)
    expect office.status_of(first) == "pending" and office.status_of(second) == "pending"
  })
}

test "an approval doesn't cover a later date than the clerk saw" with scenarios {
  with_server(() => {
    office = open_office()
    office.set_deadlines("filing", "02", 120)
    approved = office.approve(office.propose("web", "02 10:00", "02 12:00"))
    next_day = office.propose("web", "03 10:00", "03 10:40")
    move_clock(48h)
    _ = office.report("db", "03 06:00", "03 06:30")
    expect office.status_of(next_day) == "pending"
    expect office.status_of(approved) == "booked"  // It has happened.
    expect office.filing_on("02", "revised_deadlines") == extended([("02", 120, "03")])
  })
}

test "an approval still counts after its window is over, and not after it's canceled"
    with scenarios {
  is_canceled = each(false, true)
  with_server(() => {
    office = open_office()
    office.set_deadlines("filing", "01", 120)
    later = office.propose("web", "02 10:00", "02 12:00")
    earlier = office.approve(office.propose("web", "01 10:00", "01 12:00"))
    expect earlier.json_at("approved") == extended([("01", 120, "03")])

    if is_canceled { expect office.cancel(earlier).status() == 200 }
    move_clock(24h)
    _ = office.report("db", "01 23:00", "01 23:05")
    expect office.status_of(later) == if is_canceled { "pending" } else { "booked" }
  })
}

test "an outage excuses a window once it has disrupted the day, and not by an estimate"
    with scenarios {
  with_server(() => {
    office = open_office()
    office.set_deadlines("filing", "01", 120)
    outage = office.report("db", "01 06:00", "01 12:00")
    expect office.propose("web", "01 06:20", "01 09:00").text_at("status") == "pending"

    move_clock(2h)
    expect office.propose("web", "01 14:00", "01 16:00").text_at("status") == "pending"
    expect office.correct(outage, "db", "01 06:00", "01 07:30").status() == 200
    excused = office.propose("web", "01 14:00", "01 16:00")
    expect excused.text_at("status") == "booked"

    expect office.technician.delete("/outages/{outage}").status() == 204
    expect office.status_of(excused) == "pending"
  })
}

test "a window that finishes early takes back the days that it no longer needs" with scenarios {
  with_server(() => {
    office = open_office()
    office.set_deadlines("filing", "01", 120)
    next_day = office.propose("web", "02 14:00", "02 14:40")
    long = office.approve(office.propose("web", "01 10:00", "02 12:00"))
    expect long.json_at("approved") == extended([("01", 120, "03")])

    move_clock(6h)
    finished = office.finish(long, "01 12:00")
    expect office.status_of(next_day) == "booked"

    move_clock(19h)
    _ = office.report("db", "02 06:00", "02 06:30")
    expect office.status_of(next_day) == "pending"
    expect finished.json_at("approved") == extended([("01", 120, "02")])
  })
}

test "an approval doesn't pass to a window that had no part in it" with scenarios {
  has_own_approval = each(false, true)  // for another service's deadlines
  with_server(() => {
    office = open_office()
    office.set_deadlines("filing", "02", 120)
    if has_own_approval { office.set_deadlines("appeals", "02", 80) }
    bystander = office.propose("portal", "02 14:00", "02 16:00")
    if has_own_approval { expect office.approve(bystander).status() == 200 }
    approved = office.approve(office.propose("web", "02 10:00", "02 12:00"))

    // The approved window now stops nothing, and the other extends the deadlines all by itself.
    expect office.admin.put("/services/filing", `{"servers":["portal"]}`).status() == 200
    expect office.status_of(bystander) == "pending" and office.status_of(approved) == "booked"
    expect office.filing_on("02", "revised_deadlines") == "[]"
  })
}

test "an approval doesn't pass to a window that replaces a canceled one" with scenarios {
  with_server(() => {
    office = open_office()
    office.set_deadlines("filing", "01", 120)
    canceled = office.propose("web", "02 10:00", "02 12:00")
    approved = office.approve(office.propose("web", "01 10:00", "01 12:00"))
    expect approved.json_at("approved") == extended([("01", 120, "03")])
    expect office.cancel(canceled).status() == 200

    newcomer = office.propose("web", "02 14:00", "02 14:40")
    move_clock(25h)
    _ = office.report("db", "02 06:00", "02 06:30")
    expect office.status_of(newcomer) == "pending"
    expect office.filing_on("01", "revised_deadlines") == extended([("01", 120, "02")])
  })
}

test "a window that has begun stays booked, even if it comes to extend deadlines" with scenarios {
  with_server(() => {
    office = office_at_nine()
    window = office.propose("db", "01 10:00", "01 12:00")
    expect window.text_at("status") == "booked"

    set_clock("01 10:00")
    office.set_deadlines("filing", "01", 120)
    shown = office.show(window)
    expect shown.text_at("status") == "booked" and shown.int_at("events.size") == 1
    expect shown.json_at("extensions") == extended([("01", 120, "02")])
    expect shown.json_at("approved") == "[]"
  })
}

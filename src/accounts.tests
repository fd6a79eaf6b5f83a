import server/scenarios { anonymous, as_user, kill, start }
import ./scenes { actions_of, hire, log_in, office_at_nine, path_of, with_server }

test "only an administrator adds staff, and never another administrator" with scenarios {
  with_server(() => {
    admin = log_in("ada")
    clerk = hire(admin, "clara", "clerk")
    expect admin.get("/staff").text_at("staff.1.role") == "clerk"

    new_clerk = `{"name":"caio","password":"caio password","role":"clerk"}`
    expect clerk.post("/staff", new_clerk).status() == 403
    expect admin.post("/staff", new_clerk.replace("clerk", "administrator")).status() == 400
    expect admin.post("/staff", new_clerk.replace(`"caio"`, `"clara"`)).status() == 409
    expect clerk.put("/holidays/2027-04-21", `{"name":"Tiradentes"}`).status() == 403
  })
}

test "someone who's removed is shut out, and an administrator can't be removed" with scenarios {
  with_server(() => {
    admin = log_in("ada")
    technician = hire(admin, "tiago", "technician")
    staff = admin.get("/staff")
    expect technician.get("/holidays").status() == 200
    expect admin.delete("/staff/{staff.text_at("staff.1.id")}").status() == 204
    expect technician.get("/holidays").status() == 401
    expect admin.delete("/staff/{staff.text_at("staff.0.id")}").status() == 403
  })
}

test "a new password replaces the one that the administrator chose" with scenarios {
  with_server(() => {
    clerk = hire(log_in("ada"), "clara", "clerk")
    changed =
      clerk.post("/password", `{"old_password":"clara password","new_password":"only mine now"}`)
    expect as_user("clara").with_login(changed).get("/holidays").status() == 200
    expect clerk.get("/holidays").status() == 401
    expect anonymous().post("/login", `{"name":"clara","password":"clara password"}`).status()
      == 401
    expect anonymous().post("/login", `{"name":"clara","password":"only mine now"}`).status() == 200
  })
}

test "a removed clerk's approval and certificate still stand, and name her" with scenarios {
  with_server(() => {
    office = office_at_nine()
    office.set_deadlines("filing", "08", 120)
    approved = office.approve(office.propose("db", "08 14:00", "08 16:00"))
    issued = office.issue("02-15")
    expect approved.text_at("status") == "booked" and actions_of(approved).last() == "approved"
    expect approved.text_at("events.1.by") == "clara" and issued.text_at("issued_by") == "clara"

    staff = office.admin.get("/staff")
    expect staff.text_at("staff.1.name") == "clara"
    expect office.admin.delete("/staff/{staff.text_at("staff.1.id")}").status() == 204
    expect office.admin.put("/holidays/2027-12-25", `{"name":"Christmas"}`).status() == 200

    kill()
    start([])
    expect office.technician.get(path_of(approved)).body == approved.body
    expect anonymous().get("/certificates/1").body == issued.body
    _ = hire(office.admin, "clara", "clerk")  // Her name is free again.
  })
}

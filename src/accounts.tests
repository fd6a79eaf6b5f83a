import server/scenarios { anonymous, as_user }
import ./scenes { hire, log_in, with_server }

test "only an administrator adds staff, and never another administrator" with scenarios {
  with_server(() => {
    admin = log_in("ada")
    clerk = hire(admin, "clara", "clerk")
    expect admin.get("/staff").text_at("staff.1.role") == "clerk"

    new_clerk = `{"name":"caio","password":"caio password","role":"clerk"}`
    expect clerk.post("/staff", new_clerk).status() == 403
    expect admin.post("/staff", new_clerk.replace("clerk", "administrator")).status() == 400
    expect admin.post("/staff", new_clerk.replace(`"caio"`, `"clara"`)).status() == 409
    expect clerk.put("/holidays/2027-04-21", `{"name":"Tiradentes"}`).status() == 403
  })
}

test "someone who's removed is shut out, and an administrator can't be removed" with scenarios {
  with_server(() => {
    admin = log_in("ada")
    technician = hire(admin, "tiago", "technician")
    staff = admin.get("/staff")
    expect technician.get("/holidays").status() == 200
    expect admin.delete("/staff/{staff.text_at("staff.1.id")}").status() == 204
    expect technician.get("/holidays").status() == 401
    expect admin.delete("/staff/{staff.text_at("staff.0.id")}").status() == 403
  })
}

test "a new password replaces the one that the administrator chose" with scenarios {
  with_server(() => {
    clerk = hire(log_in("ada"), "clara", "clerk")
    changed =
      clerk.post("/password", `{"old_password":"clara password","new_password":"only mine now"}`)
    expect as_user("clara").with_login(changed).get("/holidays").status() == 200
    expect clerk.get("/holidays").status() == 401
    expect anonymous().post("/login", `{"name":"clara","password":"clara password"}`).status()
      == 401
    expect anonymous().post("/login", `{"name":"clara","password":"only mine now"}`).status() == 200
  })
}

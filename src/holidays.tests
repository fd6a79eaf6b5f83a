import server/scenarios { anonymous, kill, start }
import ./scenes { log_in, with_server }

test "holidays are listed by date, and survive a crash" with scenarios {
  with_server(() => {
    admin = log_in("ada")
    expect admin.put("/holidays/2027-04-21", `{"name":"Tiradentes"}`).status() == 200
    expect admin.put("/holidays/2027-03-26", `{"name":"Good Friday"}`).status() == 200
    kill()
    start([])
    expect admin.get("/holidays").text_at("holidays.0.date") == "2027-03-26"

    expect admin.delete("/holidays/2027-03-26").status() == 204
    expect admin.delete("/holidays/2027-03-26").status() == 404
    expect admin.get("/holidays").json_at("holidays")
      == `[{"date":"2027-04-21","name":"Tiradentes"}]`
  })
}

test "a holiday needs a real date, a name and a login" with scenarios {
  with_server(() => {
    admin = log_in("ada")
    expect admin.put("/holidays/2027-02-30", `{"name":"None"}`).status() == 404
    expect admin.put("/holidays/0027-04-21", `{"name":"None"}`).status() == 404
    expect admin.put("/holidays/2027-04-21", `{"name":" "}`).status() == 400
    expect anonymous().put("/holidays/2027-04-21", `{"name":"Tiradentes"}`).status() == 401
  })
}

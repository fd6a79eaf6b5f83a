// Helpers for the tests that run the real server on a simulated network, disk and clock. Each scene
// begins on Monday 2027-03-01, just after 06:00 in São Paulo.
import json
import server/scenarios { TestClient, anonymous, as_user }
import ./main

pub fn with_server(scene: fn()) {
  scenarios.run(main.main, settings: ["ADMIN_NAME=ada", "ADMIN_PASSWORD=ada password"], scene)
}

pub fn log_in(name: Str) -> TestClient {
  as_user(name)
    .with_login(anonymous().post("/login", "name={name}&password={name}+password", :form))
}

pub fn hire(admin: TestClient, name: Str, role: Str) -> TestClient {
  body = json.object().put("name", name).put("password", "{name} password").put("role", role)
  expect admin.post("/staff", body.finish()).status() == 201
  log_in(name)
}

// More than 60 minutes from 06:00 to 23:00 disrupts a day, and so does any minute after that.
pub const usual_court = """
  \{"time_zone":"America/Sao_Paulo","thresholds":[
    \{"from":"06:00","to":"23:00","tolerated_minutes":60},
    \{"from":"23:00","to":"24:00","tolerated_minutes":0}]}
  """

// Helpers for the tests that run the real server on a simulated network, disk and clock.
import json
import server/scenarios { TestClient, anonymous, as_user }
import ./main

pub fn with_server(scene: fn()) {
  scenarios.run(main.main, settings: ["ADMIN_NAME=root", "ADMIN_PASSWORD=root password"], scene)
}

pub fn log_in(name: Str) -> TestClient {
  as_user(name)
    .with_login(anonymous().post("/login", "name={name}&password={name}+password", :form))
}

pub fn hire(admin: TestClient, name: Str, role: Str = "editor") -> TestClient {
  body =
    json.object().put("name", name).put("password", "{name} password").put("role", role).finish()
  expect admin.post("/staff", body).status() == 201
  log_in(name)
}

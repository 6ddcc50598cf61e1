// Helpers for the tests that run the real server on a simulated network, disk and clock.
import server/scenarios { TestClient, anonymous, as_user }
import ./access { Role }
import ./main

pub fn with_server(scenario: fn()) {
  scenarios.run(main.main, settings: ["ADMIN_NAME=head", "ADMIN_PASSWORD=head password"], scenario)
}

fn enter(path: Str, name: Str) -> TestClient {
  as_user(name).with_login(anonymous().post(path, "name={name}&password={name}+password", :form))
}

pub fn admin() -> TestClient { enter("/login", "head") }

pub fn enroll(name: Str, role: Role) -> TestClient {
  member = enter("/join", name)
  expect admin().put("/members/{name}/role", "\{\"role\":\"{role.name}\"}").status() == 200
  member
}

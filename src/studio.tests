// Helpers for the tests that run the real server on a simulated network, disk and clock.
import json
import server/scenarios { Reply, TestClient, anonymous, as_user }
import ./main

pub fn with_server(scene: fn()) {
  scenarios.run(main.main, settings: ["ADMIN_NAME=admin", "ADMIN_PASSWORD=admin password"], scene)
}

pub fn sign_up(name: Str) -> TestClient { enter("/join", name) }

pub fn log_in(name: Str) -> TestClient { enter("/login", name) }

fn enter(path: Str, name: Str) -> TestClient {
  as_user(name).with_login(anonymous().post(path, "name={name}&password={name}+password", :form))
}

// A game with one person in each role. `path` is the start of its routes.
pub data Team {
  path: Text,
  producer: TestClient,
  designer: TestClient,
  writer: TestClient,
  support: TestClient,
}

pub fn new_team(title: Str) -> Team {
  admin = log_in("admin")
  id = admin.post("/games", json.object().put("title", title).finish()).text_at("id")
  path = "/games/{id}"
  producer = hire(admin, path, "{title}-producer", "producer")
  Team {
    path,
    producer,
    designer: hire(producer, path, "{title}-designer", "designer"),
    writer: hire(producer, path, "{title}-writer", "writer"),
    support: hire(producer, path, "{title}-support", "support"),
  }
}

pub fn give_role(by: TestClient, path: Str, name: Str, role: Str) -> Reply {
  by.post("{path}/team", json.object().put("name", name).put("role", role).finish())
}

fn hire(by: TestClient, path: Str, name: Str, role: Str) -> TestClient {
  person = sign_up(name)
  expect give_role(by, path, name, role).status() == 200
  person
}

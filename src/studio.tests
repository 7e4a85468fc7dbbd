// Helpers for the tests that run the real server on a simulated network, disk and clock.
import json
import server/scenarios { Reply, TestClient, anonymous, as_user }
import ./drafts { Draft }
import ./layouts { Layout }
import ./main
import ./prompts { Script }
import ./samples { ready_draft }
import ./situations { Situation }
import ./translations { Translation }

pub fn with_server(scene: fn()) {
  scenarios.run(main.main, settings: ["ADMIN_NAME=admin", "ADMIN_PASSWORD=admin password"], scene)
}

pub fn sign_up(name: Str) -> TestClient { enter("/join", name) }

pub fn log_in(name: Str) -> TestClient { enter("/login", name) }

fn enter(path: Str, name: Str) -> TestClient {
  as_user(name).with_login(anonymous().post(path, "name={name}&password={name}+password", :form))
}

// A game with one person in each role. `path` is the start of its routes.
pub data Team {
  path: Text,
  producer: TestClient,
  designer: TestClient,
  writer: TestClient,
  support: TestClient,
}

pub fn new_team(title: Str) -> Team {
  admin = log_in("admin")
  id = admin.post("/games", json.object().put("title", title).finish()).text_at("id")
  path = "/games/{id}"
  producer = hire(admin, path, "{title}-producer", "producer")
  Team {
    path,
    producer,
    designer: hire(producer, path, "{title}-designer", "designer"),
    writer: hire(producer, path, "{title}-writer", "writer"),
    support: hire(producer, path, "{title}-support", "support"),
  }
}

pub fn give_role(by: TestClient, path: Str, name: Str, role: Str) -> Reply {
  by.post("{path}/team", json.object().put("name", name).put("role", role).finish())
}

fn hire(by: TestClient, path: Str, name: Str, role: Str) -> TestClient {
  person = sign_up(name)
  expect give_role(by, path, name, role).status() == 200
  person
}

pub fn Team.save_situations(self, based_on: Int, situations: List<Situation>) -> Reply {
  body = json.object().put("based_on", based_on).put("situations", situations)
  @designer.put("{@path}/draft/situations", body.finish())
}

pub fn Team.save_layout(self, based_on: Int, platform: Str, layout: Layout) -> Reply {
  body = json.object()
    .put("based_on", based_on)
    .put("buttons", layout.buttons)
    .put("bindings", layout.bindings)
  @designer.put("{@path}/draft/layouts/{platform}", body.finish())
}

// `wording` is JSON to send in place of the script's own, so it can lack a field or be invalid.
pub fn Team.save_script(self, based_on: Int, script: Script, wording: Text? = none) -> Reply {
  body = json.object()
    .put("based_on", based_on)
    .put("language", script.language)
    .raw("wording", wording else json.encode(script.wording))
    .put("prompts", script.prompts)
  @writer.put("{@path}/draft/script", body.finish())
}

// Each of the last three is JSON to send in place of that field of the translation.
pub fn Team.save_translation(
  self,
  based_on: Int,
  language: Str,
  translation: Translation,
  wording: Text? = none,
  prompts: Text? = none,
  button_names: Text? = none,
) -> Reply {
  body = json.object()
    .put("based_on", based_on)
    .raw("wording", wording else json.encode(translation.wording))
    .raw("prompts", prompts else json.encode(translation.prompts))
    .raw("button_names", button_names else json.encode(translation.button_names))
  @writer.put("{@path}/draft/translations/{language}", body.finish())
}

pub fn Team.remove_translation(self, based_on: Int, language: Str) -> Reply {
  @writer.delete("{@path}/draft/translations/{language}?based_on={based_on}")
}

// Saves a sample draft, a revision for each part. Two platforms and no translation take a new game
// to revision 4.
pub fn Team.save_sample(self, draft: Draft = ready_draft()) {
  expect @save_situations(0, draft.situations).status() == 200
  for platform in draft.platforms {
    expect @save_layout(0, platform.name, platform.layout).status() == 200
  }

  expect @save_script(0, draft.script).int_at("revision") == draft.platforms.size + 2
  for language in draft.translations {
    expect @save_translation(0, language.name, language.translation).status() == 200
  }
}

pub fn ready_team(title: Str, draft: Draft = ready_draft()) -> Team {
  team = new_team(title)
  team.save_sample(draft)
  team
}

// The JSON of the problems in the draft's report.
pub fn Team.problems(self) -> Text { @writer.get("{@path}/draft/problems").json_at("problems") }

// `query` is a platform, and perhaps a language, as in "ps5?language=pl".
pub fn Team.preview(self, query: Str) -> Reply { @writer.get("{@path}/draft/previews/{query}") }

pub fn Team.release(self, revision: Int) -> Reply {
  body = json.object().put("revision", revision).put("label", "Patch {revision}")
  @producer.post("{@path}/releases", body.finish())
}

data NewKey is json.Json { label: Text, platforms: List<Text>? }

// A game build with a new key, and that key's id.
pub fn Team.new_build(self, name: Str, platforms: List<Text>? = none) -> (TestClient, Text) {
  reply = @producer.post("{@path}/keys", json.encode(NewKey { label: name, platforms }))
  (as_user(name).with_login(reply, token_at: "key"), reply.text_at("id"))
}

// Saves the draft on a new server, and expects just these problems, each given as its JSON. The
// draft has to be released if there are none, and refused otherwise.
pub fn expect_problems(draft: Draft, problems: [Text]) {
  with_server(() => review_and_release(ready_team("kurier", draft), draft, problems))
}

// Expects the draft to have no problems, and the PS5's last prompt to go live with this text.
pub fn expect_released(draft: Draft, text: Str) {
  with_server(() => {
    team = ready_team("kurier", draft)
    review_and_release(team, draft, [])
    edition = team.support.get("{team.path}/editions/ps5")
    expect edition.text_at("prompts.{draft.script.prompts.size - 1}.text") == text
  })
}

// The problems have to be in the PS5's preview too, which is in the draft's last language.
fn review_and_release(team: Team, draft: Draft, problems: [Text]) {
  listed = "[{problems.join(",")}]"
  query = draft.translations.last().map(language => "?language={language.name}") else ""
  expect team.problems() == listed
  expect team.preview("ps5{query}").json_at("problems") == listed

  // These problems don't keep any of the script's own prompts from being filled in.
  preview = team.preview("ps5")
  expect preview.int_at("prompts.size")
    == draft.script.prompts.count(prompt => prompt.is_for("ps5"))

  reply = team.release(draft.platforms.size + draft.translations.size + 2)
  if problems.is_empty() {
    expect reply.status() == 201
  } else {
    expect reply.status() == 409 and reply.text_at("error") == "has_problems"
  }
}

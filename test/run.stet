// Takes the largest game that the limits allow through each route of the built server, and checks
// that its release is still there after a kill. With every translation, it's too large to release.
import exec
import json { Json }
import settings
import web

data Login is Json { name: Text, password: Text }
data Session is Json { token: Text }
data Key is Json { key: Text }
data Game is Json { id: Text }
data Versions is Json { situations: Int, layouts: Map<Text, Int>, script: Int }
data Situation is Json { name: Text, group: Text, held_by: Text? = none }
data Control is Json { button: Text, press: Text, modifiers: List<Text> }
data Binding is Json { situation: Text, action: Text, control: Control }
data Prompt is Json { id: Text, situation: Text, text: Text }
data TranslatedPrompt is Json { id: Text, source: Text, text: Text }

const leaf_count = 195  // With the five situations around them, that makes 200.

// Long names that differ only at the end are the slowest to compare.
fn long(number: Int, size: Size) -> Text { "{number}".pad_start(size, 'x') }

// How large a game is. By default, it's the largest.
data Shape {
  platform_count: Int = 8,
  prompt_count: Size = 1_000,
  text_size: Size = 1_000,
  action_count: Int = 1,
  action_size: Size = 48,
  verb_size: Size = 48,
  join_size: Size = 24,
  has_most_holds: Bool = false,
}

fn Shape.action(self, number: Int) -> Text { long(number % @action_count, @action_size) }

// The padding is a character that JSON writes in six bytes.
fn Shape.text(self, number: Int) -> Text {
  "\{{@action(number)}}".repeat(8).pad_end(@text_size, '\u{1}')
}

fn nest(depth: Int) -> Text { List.filled(depth, "n".repeat(20)).join("/") }

fn leaf(number: Int) -> Text { "{nest(5)}/{long(number % leaf_count, 23)}" }

// Each innermost situation is held by the action of its first binding.
fn situations(shape: Shape) -> List<Situation> {
  around = List.filled_by(5, i => Situation { name: nest(i + 1), group: long(i, 48) })
  around + List.filled_by(leaf_count, i => Situation {
    name: leaf(i),
    group: long(5, 48),
    held_by: shape.action(i),
  })
}

// One of 500 different holds of one action, which are all active everywhere. Prompts show the
// first, whose buttons get in no other's way, so they have to be checked against them all.
fn hold(number: Int, shape: Shape) -> Binding {
  (button, modifier) = if number == 0 { (0, 62) } else { (1 + number % 25, 30 + number / 25) }
  modifiers: List<Text> = [long(modifier, 24), long(63, 24)]
  control = Control { button: long(button, 24), press: "hold", modifiers }
  Binding { situation: nest(5), action: shape.action(0), control }
}

// Usually every binding has the same control, and only the innermost group keeps them apart.
fn layout(based_on: Int, shape: Shape) -> Text {
  control = Control { button: long(63, 24), press: "hold", modifiers: [long(62, 24), long(61, 24)] }
  bindings = List.filled_by(500, i => {
    if shape.has_most_holds { return hold(i, shape) }
    Binding { situation: leaf(i), action: shape.action(i), control }
  })

  buttons = List.filled_by(64, i => long(i, 24))
  json.object().put("based_on", based_on).put("buttons", buttons).put("bindings", bindings).finish()
}

// A verb with no {button} makes the longest phrase.
fn with_wording(based_on: Int, shape: Shape) -> json.Writer {
  wording = json.object()
    .put("tap", long(1, shape.verb_size))
    .put("hold", long(2, shape.verb_size))
    .put("join", long(3, shape.join_size))
  json.object().put("based_on", based_on).object("wording", wording)
}

fn script(based_on: Int, shape: Shape) -> Text {
  prompts = List.filled_by(shape.prompt_count, i => {
    Prompt { id: long(i, 48), situation: leaf(i), text: shape.text(i) }
  })

  with_wording(based_on, shape).put("prompts", prompts).finish()
}

fn translation(shape: Shape) -> Text {
  prompts = List.filled_by(shape.prompt_count, i => {
    TranslatedPrompt { id: long(i, 48), source: shape.text(i), text: shape.text(i) }
  })

  names = Map.of_pairs(List.filled_by(64, i => (long(i, 24), long(i, 48))))
  by_platform = Map.of_pairs(List.filled_by(8, i => ("pad{i}", copy names)))
  with_wording(0, shape).put("prompts", prompts).put("button_names", by_platform).finish()
}

// Starts the server, and waits until it says that it's ready.
fn start() -> exec.Child {
  program = settings.program("PROGRAM") else panic("PROGRAM isn't set")
  options = exec.Start {
    output: :pipe,
    error: :inherit,
    overrides: exec.any_environment(),
    settings: [
      exec.EnvVar { name: "ADMIN_NAME", value: "admin" },
      exec.EnvVar { name: "ADMIN_PASSWORD", value: "a long password" },
    ],
  }

  :started(server) = exec.start(program, options) else panic("the server didn't start")
  if Exec.stream(server, :output)?.next() is none { panic("the server didn't start") }
  server
}

fn put(api: web.Client, path: Url, body: Str) {
  _ = api.request(path, web.Request { method: "PUT", body: :bytes("application/json", body) })
}

fn get(api: web.Client, path: Url) -> json.Doc {
  json.parse(api.request(path, web.Request { max_body: 256 << 20 }).body)
}

fn check(holds: Bool, what: Str) {
  if not holds { panic("expected {what}") }
}

// Saves the situations, the layouts and the script, and returns the new revision.
fn save_draft(api: web.Client, game: Str, shape: Shape) -> Int {
  versions = get(api, "/games/{game}/draft").at("versions").decode<Versions>()
  tree = json.object().put("based_on", versions.situations).put("situations", situations(shape))
  put(api, "/games/{game}/draft/situations", tree.finish())
  for i in 0..shape.platform_count {
    based_on = versions.layouts.get("pad{i}") else 0
    put(api, "/games/{game}/draft/layouts/pad{i}", layout(based_on, shape))
  }

  put(api, "/games/{game}/draft/script", script(versions.script, shape))
  get(api, "/games/{game}/draft").at("revision").int()
}

// Saves a draft with twelve new translations, and returns the status of its release.
fn release_in_13_languages(api: web.Client, game: Str, shape: Shape) -> Int {
  for i in 0..12 {
    put(api, "/games/{game}/draft/translations/lang{i}", translation(shape))
  }

  revision = save_draft(api, game, shape)
  check(get(api, "/games/{game}/draft/problems").at("problems").json() == "[]", "no problems")
  preview = get(api, "/games/{game}/draft/previews/pad0?language=lang0")
  check(preview.at("prompts").items().count() == shape.prompt_count, "every prompt translated")

  began = Clock.monotonic()
  status = release(api, game, revision)
  Console.print("a release in 13 languages got {status} in {Clock.monotonic() - began}")
  status
}

// Cuts a draft in 13 languages down to this many, and releases it.
fn check_fits_in(api: web.Client, game: Str, language_count: Int) {
  draft = get(api, "/games/{game}/draft")
  for i in language_count - 1..12 {
    version = draft.at("versions").at("translations").at("lang{i}").int()
    path: Url = "/games/{game}/draft/translations/lang{i}?based_on={version}"
    _ = api.request(path, web.Request { method: "DELETE" })
  }

  revision = draft.at("revision").int() + 13 - language_count
  check(release(api, game, revision) == 201, "a release in {language_count} languages")
}

fn release(api: web.Client, game: Str, revision: Int) -> Int {
  body = json.object().put("revision", revision).put("label", "1.0").finish()
  request = web.Request { method: "POST", body: :bytes("application/json", body) }
  api.send("/games/{game}/releases", request).status() else panic("there was no response")
}

fn main() {
  url = settings.url("URL") else panic("URL isn't set")
  var api = web.Client { site: web.site(url), timeout: 60s }, server = start()
  login = json.encode(Login { name: "admin", password: "a long password" })
  api.auth = web.bearer_from_secret(copy api.post_json<Session>("/login", login).token, url)
  game = api.post_json<Game>("/games", `{"title":"Largest"}`).id

  // One action is the most work for filling in prompts, and one per situation for finding clashes.
  for action_count in [1, leaf_count] {
    revision = save_draft(api, game, Shape { action_count })
    began = Clock.monotonic()
    check(get(api, "/games/{game}/draft/problems").at("problems").json() == "[]", "no problems")
    preview = get(api, "/games/{game}/draft/previews/pad0")
    check(preview.at("prompts").items().count() == 1_000, "every prompt in the preview")
    check(release(api, game, revision) == 201, "a release")
    Console.print("checked, previewed and released in {Clock.monotonic() - began}")
  }

  // This draft has thousands of clashes, unbound actions and broken holds.
  _ = save_draft(api, game, Shape { action_count: 1_000 })
  problem_count = get(api, "/games/{game}/draft/problems").at("problems").items().count()
  check(problem_count == 8 * (305 + 500 + 305), "a problem for each later binding and prompt")

  check(release_in_13_languages(api, game, Shape {}) == 413, "the largest to be refused")

  held = api.post_json<Game>("/games", `{"title":"Held"}`).id
  held_revision = save_draft(api, held, Shape { has_most_holds: true, text_size: 400 })
  began = Clock.monotonic()
  check(release(api, held, held_revision) == 201, "a release with the most holds")
  Console.print("released with the most holds in {Clock.monotonic() - began}")

  // Short names for actions leave the most room for words, so no game of this size stores more.
  wordy = Shape { platform_count: 4, prompt_count: 500, text_size: 200, action_size: 1 }
  wordy_game = api.post_json<Game>("/games", `{"title":"Wordy"}`).id
  check(release_in_13_languages(api, wordy_game, wordy) == 413, "the wordiest to be refused")
  check_fits_in(api, wordy_game, 11)

  world = api.post_json<Game>("/games", `{"title":"Worldwide"}`).id
  shape = Shape { ..wordy, verb_size: 24, join_size: 3 }
  check(release_in_13_languages(api, world, shape) == 201, "a release in 13 languages")
  translated: Url = "/games/{world}/editions/pad3?language=lang9"
  words = get(api, translated).at("prompts").json()
  check(words.contains(long(63, 48)), "translated names for buttons")

  admin = copy api
  new_key =
    json.object().put("label", "retail").put("platforms", List.filled_by(8, i => "pad{i + 1}"))
  key = api.post_json<Key>("/games/{game}/keys", new_key.finish()).key
  api.auth = web.bearer_from_secret(copy key, url)

  _ = exec.stop(server, :kill, 0s)
  server = start()
  edition = get(api, "/games/{game}/editions/pad7")
  check(edition.at("revision").int() == 20, "the second release to be live")
  check(edition.at("prompts").items().count() == 1_000, "every prompt in the edition")
  check(get(admin, translated).at("prompts").json() == words, "the same translated words")
  newest = get(api, "/games/{game}/releases")
  check(newest.at("releases").item(0).at("platforms").items().count() == 7, "all but pad0")
  check_fits_in(admin, game, 2)
  check(exec.stop(server, :term, 10s) is :exited(0), "a clean stop")
}

// These tests break each rule in `State.rules` on purpose. The routes never do, so nothing else
// would notice if a rule were weakened.

import ./samples { polish, ready_draft }

// The game "g", in which each person's id is the name of their role. Its draft is at revision 2,
// and revision 1 was released.
fn staffed_game() -> State {
  var state = State {}
  state.games.put("g", Private("g", Game { title: "Kurier" }))
  for role in Role.all { state.seats.put(("g", role.name), role) }
  for platform in ready_draft().platforms {
    state.layouts.put(("g", platform.name), Private("g", platform.layout))
  }

  publish(edit state, 1, ["ps5"])
  state.key_platforms.put(("g", "retail"), Private("g", KeyPlatforms(["ps5"])))
  state.revisions.put("g", 2)
  state.last_edits.put(("g", Part.script.key()), 2)
  state
}

// Returns the name of the rule that `member` would break by this edit, or "" if it's allowed.
fn refusal(member: Str, make_edit: fn(edit State)) -> Text {
  before = staffed_game()
  var after = copy before, tx = saved_state.fake_tx(member, Moment.epoch())
  make_edit(edit after)
  saved_state.run_rules(before, after, edit tx)
  tx.broken_rule?.text() else ""
}

test "only an admin adds a game" {
  game = Private("h", Game { title: "Other" })
  expect refusal("producer", state => state.games.put("h", game)) == "only an admin adds a game"
}

test "only a producer changes the team, but anyone may leave it" {
  rule = "only a producer changes the team"
  expect refusal("producer", state => state.seats.put(("g", "writer"), :producer)) == ""
  expect refusal("producer", state => state.seats.put(("h", "producer"), :producer)) == rule
  expect refusal("writer", state => state.seats.put(("g", "writer"), :producer)) == rule
  expect refusal("writer", state => state.seats.remove(("g", "designer"))) == rule
  expect refusal("writer", state => state.seats.remove(("g", "writer"))) == ""
}

// A language may have the same name as a platform.
const parts: List<Part> = [:situations, :layout("ps5"), :script, :translation("ps5")]

fn save(edit state: State, part: Part) {
  draft = ready_draft()
  match part {
    :situations => state.situations.put("g", Private("g", draft.situations))
    :layout(name) => state.layouts.put(("g", name), Private("g", draft.platforms[1].layout))
    :script => state.scripts.put("g", Private("g", draft.script))
    :translation(name) => state.translations.put(("g", name), Private("g", polish()))
  }
}

fn revise(edit state: State, part: Part) {
  _ = state.revise("g", part, state.version("g", part)) catch _ { panic("that's its version") }
}

test "each part of a draft is changed by its own role, or by a producer" {
  (part, member) = (each(parts), each("producer", "designer", "writer", "support", "stranger"))
  broken = refusal(member, state => {
    revise(edit state, part)
    save(edit state, part)
  })

  owner = if part is :script | :translation(_) { "writer" } else { "designer" }
  if member == owner or member == "producer" {
    expect broken == ""
  } else {
    expect broken.starts_with("only a {owner}")
  }
}

test "each edit makes a new revision" {
  rule = "each edit makes a new revision"
  expect refusal("producer", state => save(edit state, each(parts))) == rule
  expect refusal("producer", state => state.revisions.put("g", 1)) == rule
}

test "a part is only changed after its own check for a colleague's edit" {
  (saved, checked) = (each(parts + [:layout("switch"), :translation("pl")]), each(parts))
  broken = refusal("producer", state => {
    revise(edit state, checked)
    save(edit state, saved)
  })

  expect broken == if saved == checked { "" } else { "no edit overwrites another unseen" }
}

test "the record of an edit can't be dropped or set back" {
  broken = refusal("producer", state => {
    revise(edit state, :situations)
    key = ("g", Part.script.key())
    if each(true, false) { state.last_edits.remove(key) } else { state.last_edits.put(key, 1) }
  })

  expect broken == "no edit overwrites another unseen"
}

fn publish(edit state: State, revision: Int, platforms: [Text]) {
  release = Release { label: "1.0", released_at: Moment.epoch(), platforms }
  state.releases.put(("g", revision), Private("g", release))
  for platform in platforms { add_edition(edit state, platform, revision) }
}

fn add_edition(edit state: State, platform: Str, revision: Int) {
  :ready(built) = editions.build_editions(ready_draft()) else panic("the sample has no problems")
  state.editions.put(("g", platform, revision), Private("g", built[0]))
}

test "a producer releases the current draft, for every platform at once" {
  expect refusal("producer", state => publish(edit state, 2, ["ps5", "xbox"])) == ""
  expect refusal("designer", state => publish(edit state, 2, ["ps5", "xbox"]))
    == "only a producer releases"
  expect refusal("producer", state => publish(edit state, 3, ["ps5", "xbox"]))
    == "only the current draft is released"

  rule = "every platform goes live together"
  expect refusal("producer", state => publish(edit state, 2, ["ps5"])) == rule
  expect refusal("producer", state => add_edition(edit state, "xbox", each(1, 2))) == rule
}

test "a release never changes" {
  rule = "a release never changes"
  expect refusal("producer", state => state.releases.remove(("g", 1))) == rule
  expect refusal("producer", state => state.editions.remove(("g", "ps5", 1))) == rule
}

test "a key's platforms never change" {
  rule = "a key's platforms never change"
  wider = Private("g", KeyPlatforms(["ps5", "xbox"]))
  expect refusal("producer", state => state.key_platforms.put(("g", "qa"), wider)) == ""
  expect refusal("producer", state => state.key_platforms.put(("g", "retail"), wider)) == rule
  expect refusal("producer", state => state.key_platforms.remove(("g", "retail"))) == rule
}

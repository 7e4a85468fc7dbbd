// Runs generated edits, releases and power failures through the real server, and compares what it
// serves with a model that keeps every revision of the draft.
import json
import server/scenarios { Reply, TestClient, power_loss, start }
import ./checks { check_platform }
import ./drafts { Draft, Platform, TargetLanguage }
import ./editions { build_editions }
import ./layouts { Layout }
import ./names { Name }
import ./prompts { Instruction, Prompt, Script, Wording }
import ./samples { bind, city, ready_draft, said }
import ./situations { Situation, Situations }
import ./studio { ready_team, Team, with_server }
import ./translations { TranslatedPrompt, Translation }
import ./templates

// One name begins with the other, so that their stored rows lie side by side.
table Pad | platform: Name {
  ps5     | "ps5"
  ps5_pro | "ps5-pro"
  xbox    | "xbox"
}

table Tongue | code: Name {
  portuguese | "pt"
  brazilian  | "pt-br"
}

type Key = a | b | c
type Part = situations | layout(Pad) | script | translation(Tongue)

type Edit =
  | situations(Key)
  | layout(Pad, Key)
  | remove(Pad)
  | script(Key)
  | translate(Tongue, Key)
  | untranslate(Tongue)

// How far the revision that's sent is behind the draft's.
type Age = Int where 0 <= it <= 3

// An edit is based on its part's version, or on a revision that may be any part's.
type Base = version | revision(Age)

type Step = save(Edit, Base) | release(Age) | save_and_release(Edit) | lose_power
type Steps = List<Step> where it.size <= 12

// Each choice changes an edition. Only `c` can't be released, since it clashes with the map.
fn layout_with(fire: Key) -> Layout {
  Layout {
    buttons: ["a", "b", "c"],
    bindings: [bind("phone", "map", "c"), bind("driving", "fire", fire.name)],
  }
}

fn situations_with(key: Key) -> Situations { city + [Situation { name: key.name }] }

fn script_with(key: Key) -> Script {
  Script {
    language: key.name,
    wording: Wording { tap: "Tap {key.name}", hold: "Keep down", join: ", " },
    prompts: [Prompt { id: key.name, situation: "driving/aiming", text: `Now {fire}` }],
  }
}

// It covers each of `script_with`'s prompts, but not the sample's. With `c`, it's stale.
fn translation_with(tongue: Tongue, key: Key) -> Translation {
  source: templates.Template = if key is :c { `Then {fire}` } else { `Now {fire}` }
  names = "\{\"ps5\":\{\"a\":\"{tongue.code} {key.name}\"}}"
  Translation {
    wording: Wording {
      tap: "Toque {tongue.code} {key.name}",
      hold: `Segure {button} firme`,
      join: " e ",
    },
    prompts: Key.all.map(id => TranslatedPrompt { id: id.name, source, text: `{fire}, {fire}` }),
    button_names: json.try_decode<translations.NamesByPlatform>(names) else panic("they're valid"),
  }
}

// One of those prompts, as it should read in a translation.
fn translated(original: Instruction, translation: Translation, pad: Pad) -> Instruction {
  control = original.controls[0].control
  is_renamed = pad is :ps5 and control.button == "a"
  name: Text = if is_renamed { translation.button_names["ps5"]["a"] } else { control.button }
  Wording { tap, hold, join } = translation.wording
  steps = control.modifiers.map(modifier => said(hold, modifier))
    + [said(if control.press is :tap { tap } else { hold }, name)]
  phrase = steps.join(join)
  Instruction {
    ..original,
    text: "{phrase}, {phrase}",
    controls: original.controls + original.controls,
  }
}

fn Edit.part(self) -> Part {
  match self {
    :situations(_) => :situations
    :layout(pad, _) | :remove(pad) => :layout(pad)
    :script(_) => :script
    :translate(tongue, _) | :untranslate(tongue) => :translation(tongue)
  }
}

fn Edit.send(self, team: Team, based_on: Int) -> Reply {
  match self {
    :situations(key) => team.save_situations(based_on, situations_with(key))
    :layout(pad, key) => team.save_layout(based_on, pad.platform, layout_with(key))
    :remove(pad) =>
      team.designer.delete("{team.path}/draft/layouts/{pad.platform}?based_on={based_on}")
    :script(key) => team.save_script(based_on, script_with(key))
    :translate(tongue, key) =>
      team.save_translation(based_on, tongue.code, translation_with(tongue, key))
    :untranslate(tongue) => team.remove_translation(based_on, tongue.code)
  }
}

fn Edit.applied_to(self, take draft: Draft) -> Draft {
  if @part() is :layout(pad) { draft.platforms.retain(known => known.name != pad.platform) }
  if @part() is :translation(tongue) {
    draft.translations.retain(known => known.name != tongue.code)
  }

  match self {
    :situations(key) => draft.situations = situations_with(key)
    :layout(pad, key) =>
      draft.platforms.push(Platform { name: pad.platform, layout: layout_with(key) })
    :remove(_) | :untranslate(_) => {}
    :script(key) => draft.script = script_with(key)
    :translate(tongue, key) => draft.translations.push(TargetLanguage {
      name: tongue.code,
      translation: translation_with(tongue, key),
    })
  }

  draft
}

data Model {
  draft: Draft = ready_draft(),
  // The part that each revision changed, beginning with the sample's four.
  edited: List<Part> = [:situations, :layout(:ps5), :layout(:xbox), :script],
  // The draft as it was at each release, oldest first.
  released: Map<Int, Draft> = Map(),
}

fn has_layout(draft: Draft, pad: Pad) -> Bool {
  draft.platforms.any(known => known.name == pad.platform)
}

fn translation_of(draft: Draft, tongue: Tongue) -> Translation? {
  draft.translations.first_where(known => known.name == tongue.code)?.translation
}

// The revision at which a part last changed, or 0 if it never has.
fn Model.version(self, part: Part) -> Int {
  @edited.find_last_where(changed => changed == part).map(at => at + 1) else 0
}

fn Model.save(edit self, team: Team, change: Edit, base: Base) {
  based_on = match base {
    :version => @version(change.part())
    :revision(age) => @edited.size - age
  }

  reply = change.send(team, based_on)
  if change is :remove(pad) and not has_layout(@draft, pad) {
    expect reply.status() == 404
  } else if change is :untranslate(tongue) and translation_of(@draft, tongue) is none {
    expect reply.status() == 404
  } else if based_on != @version(change.part()) {
    expect reply.text_at("error") == "edited_since"
  } else {
    @draft = change.applied_to(@draft)
    @edited.push(change.part())
    expect reply.int_at("revision") == @edited.size
  }
}

fn Model.release(edit self, team: Team, age: Age) {
  revision = @edited.size - age
  reply = team.release(revision)
  if @released.has(revision) {
    expect reply.text_at("error") == "already_released"
  } else if age > 0 {
    expect reply.text_at("error") == "not_current"
  } else if build_editions(@draft) is :has_problems {
    expect reply.text_at("error") == "has_problems"
  } else if @draft.platforms.is_empty() {
    expect reply.text_at("error") == "no_layouts"
  } else {
    expect reply.status() == 201
    @released[revision] = @draft
  }
}

// The whole body of the reply for one of a draft's editions, or none if it lacks that platform.
fn edition_json(draft: Draft, pad: Pad, revision: Int, wanted: Tongue?) -> Text? {
  platform = try draft.platforms.first_where(known => known.name == pad.platform)
  var language = draft.script.language, prompts = check_platform(draft, platform).prompts
  if wanted is some(tongue) and translation_of(draft, tongue) is some(translation) {
    language = tongue.code
    prompts = prompts.map(original => translated(original, translation, pad))
  }

  json.object()
    .put("revision", revision)
    .put("platform", platform.name)
    .put("language", language)
    .put("situations", draft.situations)
    .put("buttons", platform.layout.buttons)
    .put("bindings", platform.layout.bindings)
    .put("prompts", prompts)
    .finish()
}

// Someone who fetches a game's releases, and the platforms that they may know of.
data Fetcher { client: TestClient, path: Text, pads: List<Pad> }

const askable: List<Tongue?> = [none, :portuguese, :brazilian]

fn Fetcher.fetch(self, route: Str, wanted: Tongue?) -> Text? {
  query = wanted.map(tongue => "?language={tongue.code}") else ""
  reply = @client.get("{@path}/{route}{query}")
  if reply.status() == 404 { none } else { reply.body }
}

// The model as it would be if no other platform had ever been released.
fn Model.limited_to(self, pads: [Pad]) -> Model {
  var released = Map<Int, Draft>()
  for revision, draft in @released {
    platforms = draft.platforms.filter(known => pads.any(pad => pad.platform == known.name))
    if not platforms.is_empty() { released[revision] = Draft { ..draft, platforms } }
  }

  Model { ..self, released }
}

// Goes through the list of releases, one to a page.
fn Model.check_list(self, fetcher: Fetcher) {
  first = "{fetcher.path}/releases?limit=1"
  var page = fetcher.client.get(first)
  if @released.is_empty() { expect page.json_at("releases") == "[]" }
  for at, entry in reverse @released.entry_list() {
    names = entry.value.platforms.map(platform => platform.name).sorted()
    expect page.int_at("releases.0.revision") == entry.key
    expect page.json_at("releases.0.platforms") == json.encode(names)

    languages = [entry.value.script.language]
      + entry.value.translations.map(language => language.name).sorted()
    expect page.json_at("releases.0.languages") == json.encode(languages)
    if at > 0 {
      page = fetcher.client.get("{first}&from={page.text_at("next")}")
    }
  }

  expect page.json_at("next") == "null"
}

fn Model.check_live_editions(self, fetcher: Fetcher) {
  for pad in Pad.all {
    for tongue in askable {
      all = @released.filter_map((revision, draft) => edition_json(draft, pad, revision, tongue))
      expect fetcher.fetch("editions/{pad.platform}", tongue) == all.last()
    }
  }
}

fn Model.check_every_release(self, fetcher: Fetcher) {
  for revision in 3..=@edited.size {
    for pad in Pad.all {
      for tongue in askable {
        wanted = if @released.get(revision) is some(draft) {
          edition_json(draft, pad, revision, tongue)
        } else {
          none
        }

        expect fetcher.fetch("releases/{revision}/editions/{pad.platform}", tongue) == wanted
      }
    }
  }
}

fn Model.check_draft(self, team: Team) {
  stored = team.producer.get("{team.path}/draft")
  expect stored.int_at("revision") == @edited.size
  expect stored.json_at("situations") == json.encode(@draft.situations)
  expect stored.json_at("script") == json.encode(@draft.script)
  expect json.decode<Map<Name, Layout>>(stored.json_at("layouts"))
    == Map.of(@draft.platforms, platform => (platform.name, platform.layout))

  expect stored.int_at("versions.situations") == @version(:situations)
  expect stored.int_at("versions.script") == @version(:script)
  ever_saved = Pad.all.filter(pad => @edited.has(:layout(pad)))
  expect json.decode<Map<Name, Int>>(stored.json_at("versions.layouts"))
    == Map.of(ever_saved, pad => (Name(pad.platform), @version(:layout(pad))))

  expect json.decode<Map<Name, Translation>>(stored.json_at("translations"))
    == Map.of(@draft.translations, language => (language.name, language.translation))
  ever_translated = Tongue.all.filter(tongue => @edited.has(:translation(tongue)))
  expect json.decode<Map<Name, Int>>(stored.json_at("versions.translations"))
    == Map.of(ever_translated, tongue => (Name(tongue.code), @version(:translation(tongue))))
}

// Support staff fetch every platform, and a build has a key that lists these.
fn follow(listed: [Pad], steps: [Step]) {
  with_server(() => {
    team = ready_team("kurier")
    pads = Pad.all.filter(pad => listed.has(pad))
    (build, _) = team.new_build("retail", pads.map(pad => Text(pad.platform)))
    fetchers = [
      Fetcher { client: team.support, path: team.path, pads: Pad.all },
      Fetcher { client: build, path: team.path, pads },
    ]

    var model = Model {}
    for step in steps {
      match step {
        :save(change, base) => model.save(team, change, base)
        :release(age) => model.release(team, age)
        :save_and_release(change) => {
          model.save(team, change, :version)
          model.release(team, 0)
        }
        :lose_power => {
          power_loss()
          start([])
        }
      }

      model.check_draft(team)
      for fetcher in fetchers { model.limited_to(fetcher.pads).check_live_editions(fetcher) }
    }

    for fetcher in fetchers {
      known = model.limited_to(fetcher.pads)
      known.check_every_release(fetcher)
      known.check_list(fetcher)
    }
  })
}

test "no edit is lost, and each edition is the whole draft of its revision" (
  listed: [Pad; 2],
  steps: Steps,
) with scenarios {
  set_time_limit(5m)
  follow(listed, steps)
}

test "editions match their drafts as platforms are dropped and come back, and through refusals"
    with scenarios {
  follow(
    [each(Pad.all)],
    [
      :release(0),
      :save_and_release(:layout(:ps5_pro, :a)),
      :save_and_release(:layout(:ps5, :c)),
      :save(:layout(:ps5, :b), :revision(1)),
      :save(:script(:a), :version),
      :release(1),
      :release(2),
      :save_and_release(:remove(:ps5)),
      :save(:remove(:ps5), :version),
      :save(:remove(:xbox), :version),
      :save_and_release(:remove(:ps5_pro)),
      :lose_power,
      :save_and_release(:layout(:ps5, :b)),
      :save_and_release(:situations(:a)),
      :save(:situations(:b), :revision(1)),
      :save(:remove(:ps5), :revision(2)),
      :save(:script(:b), :version),
      :save(:script(:c), :revision(1)),
      :save(:situations(:c), :revision(0)),
      :save(:layout(:xbox, :a), :revision(0)),
      :save(:remove(:ps5), :revision(0)),
      :save(:layout(:xbox, :a), :version),
      :save(:script(:c), :revision(0)),
    ],
  )
}

test "editions match their drafts as languages are added, go stale and are dropped" with scenarios {
  follow(
    [each(Pad.all)],
    [
      :save_and_release(:translate(:brazilian, :a)),
      :save(:layout(:ps5, :a), :version),
      :save_and_release(:script(:a)),
      :save(:layout(:xbox, :a), :version),
      :save_and_release(:translate(:portuguese, :b)),
      :save_and_release(:layout(:ps5, :b)),
      :save_and_release(:remove(:xbox)),
      :save_and_release(:translate(:brazilian, :c)),
      :lose_power,
      :save(:untranslate(:brazilian), :revision(1)),
      :save_and_release(:untranslate(:brazilian)),
      :save(:untranslate(:brazilian), :version),
      :save_and_release(:script(:b)),
    ],
  )
}

# Control Guides per Console

An HTTP service that publishes a ported game's control layouts together with its tutorial prompts, so that each instruction works on the controller it describes.

Designers bind actions to taps, holds and combinations. Writers write prompts such as `{fire} to shoot`. The service reports clashes, and fills in each platform's controls. A producer releases it all at once, in every language, and game builds and support staff fetch one platform's *edition*: its bindings and one language's prompts, in one response.

## Running it

    stet build
    ADMIN_NAME=admin ADMIN_PASSWORD='a long password' tmp/main

It listens on `HOST` and `PORT` (127.0.0.1:8080), and keeps its data in the folder `DATA` (data/). Once it's deployed, set `HOSTS` to the names that it answers to.

Each `ADMIN_NAME` is used once, so changing `ADMIN_PASSWORD` does nothing, and an admin who has deleted their account isn't added back. To replace an admin, start with a new name and password. The old admin keeps every right until you log in as them and call `DELETE /me`.

This takes a game from nothing to a release. The admin may do every role's work.

```sh
field() { python3 -c "import json, sys; print(json.load(sys.stdin)['$1'])"; }
api() { curl -s -w '\n' -X "$1" "127.0.0.1:8080$2" -H "Authorization: Bearer $TOKEN" ${3:+--json "$3"}; }

TOKEN=$(curl -s 127.0.0.1:8080/login --json '{"name": "admin", "password": "a long password"}' | field token)
GAME=/games/$(api POST /games '{"title": "Nocny Kurier"}' | field id)

api PUT $GAME/draft/situations '{"based_on": 0, "situations": [
  {"name": "on_foot", "group": "mode"},
  {"name": "driving", "group": "mode"},
  {"name": "driving/aiming", "held_by": "aim"}]}'

api PUT $GAME/draft/layouts/ps5 '{"based_on": 0, "buttons": ["Cross", "L1", "L2", "R2"], "bindings": [
  {"situation": "on_foot", "action": "fire", "control": {"button": "R2", "press": "tap"}},
  {"situation": "driving", "action": "accelerate", "control": {"button": "R2", "press": "hold"}},
  {"situation": "driving", "action": "aim", "control": {"button": "L2", "press": "hold"}},
  {"situation": "driving/aiming", "action": "fire",
   "control": {"button": "Cross", "press": "tap", "modifiers": ["L1"]}}]}'

api PUT $GAME/draft/script '{"based_on": 0, "language": "en", "prompts": [
  {"id": "drive_by", "situation": "driving/aiming", "text": "{accelerate} to keep up. {fire} to shoot."}]}'

api PUT $GAME/draft/translations/pl '{"based_on": 0,
  "wording": {"tap": "Naciśnij", "hold": "Przytrzymaj"},
  "button_names": {"ps5": {"Cross": "Krzyżyk"}},
  "prompts": [{"id": "drive_by", "source": "{accelerate} to keep up. {fire} to shoot.",
               "text": "{fire}, aby strzelić. {accelerate}, aby nadążyć."}]}'

api GET $GAME/draft/problems    # {"revision":4,"problems":[]}
api POST $GAME/releases '{"revision": 4, "label": "1.0"}'

TOKEN=$(api POST $GAME/keys '{"label": "retail build"}' | field key)
api GET $GAME/editions/ps5
# ... "text":"Hold R2 to keep up. Hold L1 + Press Cross to shoot." ...
api GET "$GAME/editions/ps5?language=pl"
# ... "text":"Przytrzymaj L1 + Naciśnij Krzyżyk, aby strzelić. Przytrzymaj R2, aby nadążyć." ...
```

## Drafts

**Situations** nest by name, so `driving` is active whenever `driving/aiming` is. At most one situation of a `group` is active at a time, and any others can be active together. A binding holds in its situation and in all that are nested in it. Nothing overrides it, so to reuse a button while aiming, put its other use in a sibling such as `driving/cruising`, and give the two a group.

**Controls** are a `tap` or a `hold` of a `button`, with up to two `modifiers` kept down. Two bindings of different actions clash if their situations can be active together, and they have the same control, or one's button is the other's modifier. The game has to read a controller to match:
- A tap fires on release, and only if the press didn't become a hold.
- Of the modifiers that active bindings *of the same button* use, exactly a binding's own have to be down. So L1 + Cross doesn't also fire plain Cross, and L1 stops a hold of L2 only where L2 is combined with L1.

**The service doesn't check that a prompt's own controls can be performed at once,** since a text doesn't say whether it means "while" or "then".

A button's name, in a layout or a translation, may have + only as its first or last character. So "+" and "+Control Pad Up" can be saved, and "L1+Cross" gets 400.

**Prompts** name actions in braces. Each becomes a whole phrase, verb included, such as "Hold R2". A prompt with a list of `platforms` is only for those.

**A `wording`,** in the script or a translation, says how a control reads. A combination gives each modifier as a hold, in the binding's order, and then its own button.
- `tap` and `hold` are the verbs, each one line of up to 48 bytes. Each may have `{button}` once, anywhere, or be just that, and may have no other brace. The button's name goes in its place, with no space added. A verb without it is followed by a space and the name.
- `join` goes between the parts, exactly as written. It's one line of 1 to 24 bytes with no braces, and may begin or end with a space. If it's left out, as in older drafts, it's " + ". A translation never takes the script's.

| `tap` | `hold` | `join` | LB and a tap of A |
|-|-|-|-|
| `"Press"` | `"Hold"` | | Hold LB + Press A |
| `"{button} drücken"` | `"{button} gedrückt halten"` | `" und "` | LB gedrückt halten und A drücken |
| `"{button}を押す"` | `"{button}を長押し"` | `"しながら"` | LBを長押ししながらAを押す |

A prompt that names a button outside braces is reported once, as `named_by_hand`, in the report and in every preview. That takes the whole of one of the script's two verbs, in any case, with a button of any of the draft's layouts, in its exact case, where that verb puts it: "Press Cross", or "Cross drücken". There may be any white space around the button, and has to be some where the wording gives some. No letter or digit may come just before or after the phrase, except a Chinese, Japanese, Korean or Thai one if the verb has `{button}`. **Nothing else is noticed,** so "Tap Cross", "Press cross" and "Press the Cross button" are all released unchecked. So is a button's name alone, even if a verb is just `{button}`.

**Holds.** A situation's `held_by` names the action that's held to stay in it. For each of a platform's prompts in that situation, or nested in it:
- If the action has no control in the held situation, not even a tap, the problem is `unbound_hold`, once for each `platform` and `situation`.
- The player may be keeping down any hold that's bound to the action in the prompt's situation or one around it, whichever control a prompt would show. If there are only taps, nothing is held or checked.
- Each of the prompt's actions has to work during each of those holds. It doesn't if both controls have the same `button`. Nor does it if, with all the buttons of both down, either fails to fire at some moment when the prompt's situation is active. The problem is `breaks_hold`, with the `platform`, the `prompt` and its first such `action`.
- The held action itself is judged the same way, with two differences. A tap of one of the hold's modifiers is `breaks_hold`. A hold of the hold's own button is fine if it has no modifier that the hold lacks, or has all of the hold's and exactly one more.

**Each edit** replaces one part: the situations, one layout, the script or one translation. It makes a new revision. A part's *version* is the revision at which it last changed, or 0 if it never has. `GET /draft` gives these, removed parts included, as in `"versions": {"situations": 1, "layouts": {"ps5": 2}, "script": 3, "translations": {"pl": 4}}`. `based_on` has to equal the part's version, and any other revision gets 409 `edited_since`. The `revision` in an edit's reply is that part's new version.

**Problems** don't stop a draft from being saved, only from being released. Each has a `kind`: `clash`, `look_alike`, `blank_button`, `unknown_button`, `binding_in_unknown_situation`, `unbound_action`, `unbound_hold`, `breaks_hold`, `named_by_hand`, `prompt_in_unknown_situation` or `prompt_for_unknown_platform`. A `look_alike` names two taps or holds that would read the same in a prompt, as when one of two buttons or verbs is the other with an invisible character or a different space. The layout's bound combinations are compared too, since a `join` of "-" could make LB with A read as a button named "LB-A".

A `blank_button` is one whose name has nothing but white space and the invisible characters that `look_alike` ignores. Each of a layout's is reported once, bound or not, with its `platform` and `button`, and is in that platform's preview in every language.

## Languages

A script's `language` is spelled as a platform is, such as `pt-br`. It's `und` if it's left out, as it is in older drafts and releases.

**A translation** has its own `wording`, and `prompts`, each with the script's `id`, the script's text that was translated as `source`, and its own `text`. Situations and platforms come from the script, and controls from the layouts, so changing a binding needs no translator. Its optional `button_names` go by platform and then by button, and may have 48 bytes each. They're only used in a prompt's `text`. Everywhere else, and if it has no other, a button has the layout's name. Entries for prompts, platforms or buttons that the draft lacks are kept, and have no effect.

**Its problems** block a release, and have its `language`. Each of the script's prompts gets the first of these that applies:
1. `missing_translation`.
2. `stale_translation`, if `source` isn't exactly the script's text.
3. `different_actions`, if either text names an action that the other doesn't. Order and repeats are free.
4. `named_by_hand`, by the translation's verbs, and every layout's buttons under both their own and their translated names.

It's also checked for a `look_alike` on each platform, by its own wording and names, and is a `duplicate_language` if it's in the script's. Each blank name that it gives to one of a layout's buttons is a `blank_button`, under the layout's name. The draft's other problems are reported once, with no `language`.

**Editions and previews** take `?language=`, which defaults to the script's, and show the `language` that they're in. A badly spelled one gets 400. Prompts are in the script's order, and each one's `controls` follow its own text. The release is chosen whatever the language, and **if it lacks that language, the edition is in its script's.** A preview in a language that the draft lacks gets 404. It leaves out prompts with problems 1 to 3, and other languages' problems.

## Routes

Send a session's token or a build's key as a bearer token. A producer may do all that the rest of the team may, and the admin is a producer of every game. Errors look like `{"error": "code", "message": "…"}`. A write to a game that's repeated with the same `Idempotency-Key` header is done once.

| Route | Who | Body or result |
|-|-|-|
| `POST /join`, `POST /login` | anyone | `name`, `password`. Returns a `token` |
| `POST /logout`, `DELETE /me` | signed in | |
| `GET /healthz` | anyone | |
| `POST /games` | admin | `title` |
| `GET /games` | signed in | The games that you have a role in |

An account's name can't be an email address, which is any name that has an @ and doesn't begin with one. Joining with one gets 400 `bad_name`, and adding one to a team gets 400. Only `ADMIN_NAME` may be an address.

The rest are under `/games/:game`.

| Route | Who | Body or result |
|-|-|-|
| `GET`, `POST /team` | producer | `name`, and `role`: `producer`, `designer`, `writer` or `support` |
| `DELETE /team/:member` | producer | |
| `GET`, `POST /keys` | producer | `label`, optionally `platforms`, and your `password` if you logged in over ten minutes ago. The `key` is shown once |
| `DELETE /keys/:id` | producer | Takes the key's `id`. The key itself gets 404, and goes on working |
| `GET /draft` | designer, writer | Every part, the `revision` and the `versions` |
| `PUT /draft/situations` | designer | `based_on`, `situations` |
| `PUT /draft/layouts/:platform` | designer | `based_on`, `buttons`, `bindings` |
| `DELETE /draft/layouts/:platform?based_on=N` | designer | |
| `PUT /draft/script` | writer | `based_on`, `prompts`, and optionally `language` and `wording` |
| `PUT /draft/translations/:language` | writer | `based_on`, `wording`, `prompts`, and optionally `button_names`. 409 `too_many_translations` |
| `DELETE /draft/translations/:language?based_on=N` | writer | |
| `GET /draft/problems` | designer, writer | |
| `GET /draft/previews/:platform?language=` | designer, writer | The prompts that can be filled in, and the problems |
| `POST /releases` | producer | `revision`, `label`. 409 `not_current`, `has_problems`, `no_layouts` or `already_released`, or 413 if it's too large |
| `GET /releases?from=&limit=` | team, build | Newest first. Each has its `platforms`, and its `languages`: the script's, and then the others in byte order. Pass a page's `next` as `from` |
| `GET /editions/:platform?language=` | team, build | The live edition |
| `GET /releases/:revision/editions/:platform?language=` | team, build | One release's edition, for a build that's pinned to it |

A new key may list 1 to 8 distinct `platforms`, which needn't exist yet, and the list of keys shows them. To that key, other platforms' editions, live or pinned, answer as if they didn't exist. Its list of releases has only those with one of its platforms, and shows only those platforms. It reads every language. **Labels, languages and situations are still shared,** as are revision numbers, so keep an unannounced port's name out of them. A key with no `platforms` reads everything, so revoke any that has shipped before you release such a port.

## Limits

A game may have 8 platforms, 12 translations, 200 situations nested 6 deep, and 1,000 prompts of up to 1,000 bytes and 8 actions. A layout may have 64 buttons and 500 bindings. A translation has the script's limits, and may name 64 buttons on each of 8 platforms. In one language, the largest game takes about two seconds to release. Every release stays in memory, and one of that size adds 30 to 40 MB.

**A release can store 64 MiB.** A larger one gets 413, and none of it goes live. What counts is mostly each prompt's filled-in text, on each platform and in each language, and 50 MB of that always fits. One control can take 267 bytes in the script's language, and 339 in a translation. So:
- Any game fits in one language.
- Four platforms with 500 prompts of 200 bytes fit in 13 languages if verbs have up to 24 bytes and joins 3, even with the longest names and controls, and release in about a second. With longer wordings, they fit if a filled-in prompt averages 1,900 bytes or less. With the longest of everything, they fit in only 11.
- Eight platforms with 1,000 prompts fit in 13 languages if a filled-in prompt averages 480 bytes or less. With the longest prompts and wordings, they fit in only two.

**A release gets 507 once memory is full,** since none is ever deleted. That's at three quarters of the server's limit, which is `STET_MEMORY`, or else the container's or the machine's memory. Nothing is saved, and builds go on fetching the earlier editions. Restart the server with more, as in `STET_MEMORY=8G`, on a larger machine if need be, and send the release again. Close to the limit, a large release may get 500 `unsure` instead, so check `GET /releases` for it first. A full disk gives 507 too, until `DATA`'s disk has more room.

**Any draft within the limits can be checked,** the largest usually in two seconds, or four if a held action has hundreds of holds. A contrived one, in which a verb begins at every byte of all 13,000 texts, took 12 seconds. A busy server may stop a request after 10, with a 500, and that releases nothing either.

## How sure it is

The proofs assume that the game reads situations and controls as described above, and that Stet's store works as its authors say. An edition that an older version of the service released was only checked by that version's rules.

### Proved

**Of every edition that any route saves:**
- Whatever situations are active, performing a binding's control triggers no other action. Whatever else is held down, one tap or hold never fires two actions.
- Whenever a prompt's situation is active, each of its controls is on that controller, performs the action that the writer named, and performs no other. Of several controls, it's the innermost, and then the first listed.
- Each action that holds a prompt's situation, or one around it, has a control. Whichever of its holds the player is keeping down, each of the prompt's controls performs its action without their letting go. The held action goes on as each button goes down, and no third action is triggered.
- A prompt's text is the writer's, with each of those controls, in the script's wording, where its action's braces were.
- It has each of the draft's translations, and no other. In each, every prompt's `source` is the script's text as released. The translated text is filled in with the same controls, in the translation's wording and its names for that platform's buttons.
- In whatever language it's fetched, it has the same prompts in the same order, each naming the same actions with the same controls. So what's said above of a prompt's controls holds in every language.
- Each of its bindings and prompts is in a declared situation.
- It's saved under the draft's current revision, and has that draft's situations, its layout for the platform and all of its prompts for the platform. A release and the editions of all its platforms are saved together, or not at all.
- No route changes or removes it, or its release.

**Of wordings:** a control reads as each modifier's hold and then its own tap or hold, with the `join` between them, and each verb shows its button's whole name. With no `{button}` and a `join` of " + ", each part is the verb, a space and the name, as it always was. Whatever the wording, a prompt has the same controls, and an edition has its layout's bindings.

**Of fetching:** the live edition is the platform's newest, and is found whenever there is one that the caller may see. A key that lists platforms is given no other platform's edition, and no other's name in a release's `platforms`. A reply, live or pinned, has the stored edition's layout and all of its prompts, and nothing is lost in writing it as JSON. It's in the language that's asked for or, if the edition lacks that, in the script's.

**Of checking a draft:** the report of problems is empty just when all of these hold. Editions are built just then too, unless the translations are found to be too large.
- No input can trigger two actions.
- The situations, buttons and platforms that the bindings and the script name all exist.
- Each prompt's actions have controls. So do the actions that hold its situation, and it breaks none of their holds, by the rules under **Holds**.
- Each translation is in another language than the script's, and has a current text with the same actions for each prompt.
- No button of a layout has a blank name, in any language. Which names count as blank is only tested.
- No look-alikes or buttons named by hand were found, in any language. Finding them is only tested.

**Of every change, by any route:**
- A part of a draft changes only along with a new revision, so a revision stands for one draft.
- A part changes only after a check that the edit is based on that part's current version, so it replaces just what was read at that version. Each of today's six editing routes gives that check the request's `based_on`.
- A key's list of platforms is never changed or removed.
- Only an admin adds a game, only a producer releases or changes the team (though anyone may leave it), and a part of a draft is changed only by its role or a producer.

### Where the proofs stop
- **Each of a prompt's controls is taken by itself, and with one hold at a time.** A prompt may ask for two that can't be performed at once. The holds of two nested situations are only compared if a prompt names one of them, and a control may need two opposite directions of a D-pad. A hold that no `held_by` declares isn't checked.
- **The player is taken to keep all of a hold's buttons down.** One who reads "Hold L2" while holding L1, R1 and L2, and lets go of the modifiers one at a time, may stop the action in between.
- **Only the holds that are bound in a prompt's situation, or one around it, are covered.** A player who holds the action by a control from any other situation, such as a sibling that's active at the same time, may be told to let go of it. Nothing checks that there's a way in at all, so the action may be bound only inside the situation that it holds. And a prompt is refused for any of those holds, even one that no player would be using.
- **People's own words are taken on trust.** Nothing checks a button that a writer names in any way but the one that `named_by_hand` describes, that a button's name is the one on the controller, that the wording's verbs mean a tap and a hold and its `join` means "while", or that a translation means what its `source` does. A translation may even swap two buttons' names. A Cyrillic А and a Latin A count as two buttons. A control may read the same as a combination that the layout doesn't bind.
- **A name can still show as nothing.** `blank_button` only knows Unicode's white space and default-ignorable characters. A blank Braille cell (U+2800), a lone accent or a character that the game's font lacks is released. Verbs and prompts' own words aren't checked for being blank.
- **A client has to send the version of the copy that it edited.** One that fetches a part's latest version, and sends that with an older copy, still overwrites a colleague's edit.
- **They're about the data, and not the handlers around it.** These are only tested: that a route saves what was sent, that it accepts a valid edit or release, that it releases the revision which the producer named, and that it sends the reply for its caller, and for the game, platform and language in its request.

### Checked on every write
The store also tests its rules on roles, revisions, keys' platforms and whole, unchanging releases as the server runs, and refuses a change that breaks one. What's inside a new edition is proved, and isn't tested again there.

### Only tested
- Finding look-alikes and buttons named by hand, which names are blank, what each reported problem says, the preview of a draft that has problems, and previews in a translation.
- The limits on sizes and names, which wordings can be saved, the `join` that's used when there's none, which releases are too large, the `versions` that a draft shows, the `languages` that a release shows, and that an edit of one part never holds up another's.
- That edits and releases which race, crash or meet a failing disk lose nothing and never go live by halves.
- That no key, token or password is logged, unless it's sent in place of a path's game, member or platform.
- That a key's platforms are saved under the id that it signs in with, that it gets the same 404 for a hidden platform as for a missing one, and that its pages have each of its releases.
- Signing in and keys, that whoever joins can be added to a team, that each route keeps games and roles apart when it reads, and that no reply gives away an edited script or a release to someone who may not see it.

Two models back up the proofs. src/playtest.tests plays generated games by their prompts' words alone, and src/timeline.tests compares the real server with a record of every revision.

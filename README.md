# Control Guides per Console

When a keyboard game is ported to a console, its actions have to fit on far fewer buttons, and its tutorial has to name the right ones. This HTTP service keeps the two in step.

Designers choose the buttons for each action. Writers write tutorial text that names actions, such as `{fire} to shoot`. The service checks that the two agree, and fills in the buttons, so that a player reads "Hold L1 + Press Cross to shoot". A producer then releases it all at once, for every console and language, and the game and its support staff fetch what was released.

Start with [the terms](#terms) and [the example](#taking-a-game-to-a-release). After those come [the problems that a draft can have](#problems), [the routes](#routes), [what is proved and what is only tested](#how-sure-it-is), [the limits](#limits) and [the fine print](#fine-print).

## Terms

- An **action** is something that a player does, such as `fire`.
- A **situation** is a state of play, such as `driving`. Situations nest by name, so `driving` is active whenever `driving/aiming` is. Any two can be active together, unless a **group** keeps them apart, since only one of a group is active at a time. A situation may be **held by** an action, which the player has to keep holding to stay in it.
- A **control** is a tap or a hold of one button, while up to two other buttons, its **modifiers**, are kept down. One that has modifiers is a **combination**. There are no controls for moving a stick.
- A **binding** gives an action a control in a situation, and in every situation that's nested in it.
- A **platform** is a console, such as `ps5`. Its **layout** lists its buttons and its bindings.
- A **prompt** is a piece of tutorial text that appears in one situation, and names actions in braces. It's for every platform, unless it lists some as its `platforms`. The **script** is all of a game's prompts, in the language that they were written in. A **translation** has them in another.
- A **wording** gives one language's verbs for a tap and a hold, such as "Press" and "Hold".
- The **draft** is a game's work in progress. Its **parts** are the list of situations, each layout, the script and each translation. Every edit replaces one part, and adds one to the draft's **revision**.
- A **release** publishes one revision, and never changes. It has an **edition** for each platform, with that platform's bindings and its filled-in prompts. A platform's newest edition is its **live** one.
- A **build** is a copy of the game itself. It fetches editions with a **key**, in place of a login.

## Taking a game to a release

Build the server and start it. This also makes an account for the admin, who adds games and may do everyone's work.

```sh
stet build
ADMIN_NAME=admin ADMIN_PASSWORD='a long password' tmp/main
```

It listens on `HOST` and `PORT` (127.0.0.1:8080), and keeps its data in the folder `DATA` (data/). Once it's deployed, set `HOSTS` to the names that it answers to.

Run the rest in a second shell, which needs curl and Python. First log in and add a game.

```sh
field() { python3 -c "import json, sys; print(json.load(sys.stdin)['$1'])"; }
api() { curl -s -w '\n' -X "$1" "127.0.0.1:8080$2" -H "Authorization: Bearer $TOKEN" ${3:+--json} ${3:+"$3"}; }

TOKEN=$(curl -s 127.0.0.1:8080/login --json '{"name": "admin", "password": "a long password"}' | field token)
GAME=/games/$(api POST /games '{"title": "Nocny Kurier"}' | field id)
```

A designer saves the situations, and a layout for each platform. Here R2 can both fire and accelerate, because a group keeps `on_foot` and `driving` apart.

```sh
api PUT $GAME/draft/situations '{"based_on": 0, "situations": [
  {"name": "on_foot", "group": "mode"},
  {"name": "driving", "group": "mode"},
  {"name": "driving/aiming", "held_by": "aim"}]}'

api PUT $GAME/draft/layouts/ps5 '{"based_on": 0, "buttons": ["Cross", "L1", "L2", "R2"], "bindings": [
  {"situation": "on_foot", "action": "fire", "control": {"button": "R2", "press": "tap"}},
  {"situation": "driving", "action": "accelerate", "control": {"button": "R2", "press": "hold"}},
  {"situation": "driving", "action": "aim", "control": {"button": "L2", "press": "hold"}},
  {"situation": "driving/aiming", "action": "fire",
   "control": {"button": "Cross", "press": "tap", "modifiers": ["L1"]}}]}'
```

`based_on` keeps you from overwriting a colleague's edit. It has to be the part's **version**, which is the revision at which that part last changed, or 0 if it never has. Any other revision gets 409 `edited_since`. The `revision` in an edit's reply is the part's new version, and `GET $GAME/draft` shows them all.

A writer saves the script, and any translations. Each action becomes a whole phrase, verb included, such as "Hold R2". A translated prompt gives the text that it was translated from as its `source`.

```sh
api PUT $GAME/draft/script '{"based_on": 0, "language": "en", "prompts": [
  {"id": "drive_by", "situation": "driving/aiming", "text": "{accelerate} to keep up. {fire} to shoot."}]}'

api PUT $GAME/draft/translations/pl '{"based_on": 0,
  "wording": {"tap": "Naciśnij", "hold": "Przytrzymaj"},
  "button_names": {"ps5": {"Cross": "Krzyżyk"}},
  "prompts": [{"id": "drive_by", "source": "{accelerate} to keep up. {fire} to shoot.",
               "text": "{fire}, aby strzelić. {accelerate}, aby nadążyć."}]}'
```

The draft's **report** lists its problems, and a **preview** shows one platform's prompts as a player would read them. When both look right, a producer releases that revision.

```sh
api GET $GAME/draft/problems
# {"revision":4,"problems":[]}
api GET $GAME/draft/previews/ps5
# ... "text":"Hold R2 to keep up. Hold L1 + Press Cross to shoot." ...
api POST $GAME/releases '{"revision": 4, "label": "1.0"}'
```

Last, the producer makes a key, and a build uses it to fetch the live edition.

```sh
TOKEN=$(api POST $GAME/keys '{"label": "retail build", "password": "a long password"}' | field key)
api GET $GAME/editions/ps5
# ... "text":"Hold R2 to keep up. Hold L1 + Press Cross to shoot." ...
api GET "$GAME/editions/ps5?language=pl"
# ... "text":"Przytrzymaj L1 + Naciśnij Krzyżyk, aby strzelić. Przytrzymaj R2, aby nadążyć." ...
```

To change a binding later, save the layout again and release the new revision. Every prompt follows, in every language, with no work for a writer.

## Problems

A draft that has problems can be saved, but it can't be released. Each problem has a `kind`, and fields that say where it is. One that's in a translation also has that translation's `language`.

| Kind | Meaning |
|-|-|
| `clash` | One input could trigger two actions. Their bindings can be active together, and either they have the same control, or one's button is the other's modifier. |
| `unknown_button` | A binding uses a button that its layout doesn't list. |
| `binding_in_unknown_situation` | A binding is in a situation that the draft doesn't list. |
| `blank_button` | A button's name, in a layout or a translation, has only white space and invisible characters. |
| `look_alike` | Two of a platform's taps, holds or bound combinations would read the same in a prompt, as when two buttons' names differ only by an invisible character. |
| `prompt_in_unknown_situation` | A prompt is in a situation that the draft doesn't list. |
| `prompt_for_unknown_platform` | A prompt lists the `platforms` that it's for, and one of them has no layout. |
| `unbound_action` | A prompt names an action that has no control in its situation, on a platform that it's for. |
| `unbound_hold` | A prompt is in a held situation, or nested in one, but the action that holds that situation has no control there. |
| `breaks_hold` | A prompt's control would end the hold that keeps the player in its situation, or wouldn't work during it. [Holds](#holds) has the exact rule. |
| `named_by_hand` | A prompt has a verb and a button outside braces, as in "Press Cross", which wouldn't follow a changed binding. |
| `missing_translation` | A translation lacks one of the script's prompts. |
| `stale_translation` | A translated prompt's `source` isn't exactly the script's text. |
| `different_actions` | A translated prompt leaves out one of the script's actions, or adds one. It may reorder or repeat them. |
| `duplicate_language` | A translation is in the script's own language. |

## Routes

Anyone may make an account, but it sees nothing of a game until a producer adds it to the game's team, as a `producer`, `designer`, `writer` or `support`. A producer may do all that the others may, and the admin is a producer of every game.

Send the token from logging in, or a build's key, as a bearer token. Errors look like `{"error": "code", "message": "…"}`. A write to a game that's repeated with the same `Idempotency-Key` header is done only once.

| Route | Who | What it does |
|-|-|-|
| `POST /join`, `POST /login` | anyone | Takes a `name` and a `password`, and returns a `token`. |
| `POST /logout` | signed in | Ends that token's session. |
| `DELETE /me` | signed in | Deletes your account. From ten minutes after you log in, it needs your `password`. |
| `GET /healthz` | anyone | Shows that the server is up. |
| `POST /games` | admin | Adds a game with a `title`. |
| `GET /games` | signed in | Lists the games that you have a role in. |

The rest are under `/games/:game`.

| Route | Who | What it does |
|-|-|-|
| `GET`, `POST /team` | producer | Lists the team, or gives the account with a `name` a `role`. |
| `DELETE /team/:member` | producer | Takes the member with that id off the team. |
| `GET`, `POST /keys` | producer | Lists the keys, or makes one with a `label` and optionally `platforms`. From ten minutes after you log in, making one needs your `password`. The `key` is shown only once. |
| `DELETE /keys/:id` | producer | Revokes a key by its `id`. If you send the key itself, you get 404, and it goes on working. |
| `GET /draft` | designer, writer | Shows every part, the `revision` and the `versions`, which include those of removed parts. |
| `PUT /draft/situations` | designer | Takes `based_on` and `situations`. |
| `PUT /draft/layouts/:platform` | designer | Takes `based_on`, `buttons` and `bindings`. |
| `DELETE /draft/layouts/:platform?based_on=` | designer | Removes a layout. |
| `PUT /draft/script` | writer | Takes `based_on`, `prompts`, and optionally `language` and `wording`. |
| `PUT /draft/translations/:language` | writer | Takes `based_on`, `wording`, `prompts`, and optionally `button_names`. |
| `DELETE /draft/translations/:language?based_on=` | writer | Removes a translation. |
| `GET /draft/problems` | designer, writer | Shows the report. |
| `GET /draft/previews/:platform?language=` | designer, writer | Shows the prompts that can be filled in, and the problems. |
| `POST /releases` | producer | Releases a `revision`, with a `label`. It may get 409 `not_current`, `has_problems`, `no_layouts` or `already_released`, or 413 if it's too large. |
| `GET /releases?from=&limit=` | team, build | Lists the releases, newest first, with their `platforms` and `languages`. For the next page, pass `next` as `from`. |
| `GET /editions/:platform?language=` | team, build | Shows the live edition. |
| `GET /releases/:revision/editions/:platform?language=` | team, build | Shows one release's edition, for a build that stays on that release. |

## How sure it is

The compiler proves some rules for every possible input, and the rest are only tested. The proofs assume that the game treats situations as described above, that it reads a controller [as described below](#how-a-game-has-to-read-a-controller), and that Stet's store works as its authors say. An edition that an older version of the service released was only checked by that version's rules.

### Proved

**Every edition that's saved can be played by its prompts.**
- Performing a binding's control triggers no other action, whatever situations are active. One tap or hold never fires two actions, whatever else is held down.
- Whenever a prompt's situation is active, each of its controls is on that controller, and performs the action that the writer named and no other. If the action has several controls, the prompt has the innermost, and then the first listed.
- Each action that holds a prompt's situation, or one around it, has a control. A player who is keeping down any of its holds can perform each of the prompt's controls without letting go. The held action goes on as each button goes down, and no third action is triggered.
- A prompt's text is the writer's or the translator's, with each action replaced by its control, in that language's [wording](#wordings) and with its names for the buttons. No verb hides any of a button's name, and no wording changes a control.
- Every language has the same prompts in the same order, naming the same actions with the same controls. Each translated prompt's `source` is the script's text as it was released.
- Each binding and prompt is in a situation that the edition lists.

**A release is one whole draft.**
- An edition is saved under the draft's current revision. It has that draft's situations, its layout and all of its prompts for the platform, and exactly its translations.
- A release and the editions of all its platforms are saved together or not at all, and no route changes or removes them.

**A fetch gets what was released.**
- The live edition is the platform's newest, and is found whenever there is one that the caller may see.
- A reply has the stored edition's layout and all of its prompts, and loses nothing in being written as JSON. It's in the language that was asked for or, if the edition lacks that, in the script's.
- A key that lists platforms is given no other platform's edition, and no other's name in a release's `platforms`. Its list is never changed or removed.

**The report is empty exactly when the draft has none of [the problems above](#problems).** Editions are built exactly then too, unless the translations are found to be too large. But finding look-alikes and buttons named by hand is only tested, and so is which names count as blank.

**Edits are kept apart, and so are roles.**
- A part of a draft changes only along with a new revision, so a revision stands for one draft.
- A part changes only after a check that the edit is based on its current version. Each of the six editing routes gives that check the request's `based_on`.
- Only an admin adds a game. Only a producer releases or changes the team, though anyone may leave it. A part of a draft is changed only by its role or by a producer.

As it runs, the store also tests its rules on roles, revisions, keys' platforms and whole, unchanging releases, and refuses a change that breaks one.

### Only tested

- The proofs are about the data, and not the handlers around it. Tests show that a route saves what was sent, accepts a valid edit or release, releases the revision that the producer named, and answers for the caller, game, platform and language in its request.
- Tests cover what each problem says, the order of problems, and the previews.
- They cover the limits on sizes and names, which wordings can be saved, the default wording, which releases are too large, and the `versions` and `languages` that are shown.
- They show that edits and releases which race, crash or meet a failing disk lose nothing and never go live by halves, and that an edit of one part never holds up another's.
- They cover signing in and keys, and show that whoever joins can be added to a team. They show that each route keeps games and roles apart when it reads, and that no reply gives away an edited script or a release to someone who may not see it.
- They show that a key's platforms are saved under the id that it signs in with, that it gets the same 404 for a hidden platform as for a missing one, and that its pages have each of its releases.
- They show that no key, token or password is logged, unless it's sent in place of a path's game, member or platform.

Slow models back up the proofs. src/playtest.tests and src/holds_playtest.tests play generated games by their prompts' words alone, and src/timeline.tests compares the real server with a record of every revision.

### What nothing checks

- **A prompt may ask for two controls that can't be performed at once,** since a text doesn't say whether it means "while" or "then". A control may also need two opposite directions of a D-pad.
- **Holds are checked one at a time, and only if a `held_by` declares them.** The holds of two nested situations are only compared if a prompt names one of them. A layout that binds the held action only inside the situation that it holds is released, though there's no way in.
- **The player is taken to keep all of a hold's buttons down.** One who reads "Hold L2" while holding L1, R1 and L2, and lets go of the modifiers one at a time, may stop the action in between.
- **Only the holds that are bound in a prompt's situation, or one around it, are covered.** A player who holds the action by a control from a sibling situation may be told to let go of it.
- **Most ways of naming a button by hand aren't noticed.** "Tap Cross", "Press cross", "Press the Cross button" and "Cross" alone are all released, if the verbs are "Press" and "Hold".
- **People's own words are taken on trust.** A button's name may not be the one on the controller, a wording may not mean what it should, and a translation may not mean what its `source` does. A translation may even swap two buttons' names.
- **Some controls can still look alike, or show as nothing.** A Cyrillic А and a Latin A count as two buttons, and a control may read the same as a combination that isn't bound. A name that's a blank Braille cell (U+2800), a lone accent or a character that the game's font lacks is released. Verbs and prompts' own words aren't checked for being blank.
- **A client has to send the version of the copy that it edited.** One that fetches a part's latest version, and sends that with an older copy, still overwrites a colleague's edit.

## Limits

A game may have 8 platforms, 12 translations, 200 situations nested 6 deep, and 1,000 prompts of up to 1,000 bytes and 8 actions. A layout may have 64 buttons and 500 bindings. A translation has the script's limits, and may name 64 buttons on each of 8 platforms.

**A release can store 64 MiB.** A larger one gets 413, and none of it goes live. What counts is mostly each prompt's filled-in text, on each platform and in each language, and 50 MB of that always fits. One control can take 267 bytes in the script's language, and 339 in a translation.
- Any game fits in one language. The largest takes about two seconds to release, and adds 30 to 40 MB of memory.
- Four platforms with 500 prompts of 200 bytes fit in 13 languages, and release in about a second, if verbs have up to 24 bytes with 3 between the steps of a combination. With longer wordings, they fit if a filled-in prompt averages 1,900 bytes or less. With the longest of everything, they fit in only 11.
- Eight platforms with 1,000 prompts fit in 13 languages if a filled-in prompt averages 480 bytes or less. With the longest prompts and wordings, they fit in only two.

**A release gets 507 once memory is full,** since every release stays in memory and none is ever deleted. That happens at three quarters of the server's limit, which is `STET_MEMORY`, or else the container's or the machine's memory. Nothing is saved, and builds go on fetching the earlier editions. Restart the server with more, as in `STET_MEMORY=8G`, on a larger machine if need be, and send the release again. Close to the limit, a large release may get 500 `unsure` instead, so check `GET /releases` for it first. A full disk gives 507 too, until `DATA`'s disk has more room.

**Any draft within the limits can be checked.** The largest usually takes two seconds, or four if a held action has hundreds of holds. A contrived one, in which a verb begins at every byte of all 13,000 texts, took 12 seconds. A busy server may stop a request after 10, with a 500, and that releases nothing.

## Fine print

NOTES.md has the smaller rules that aren't here.

### How a game has to read a controller

- A tap fires on release, and only if the press didn't become a hold.
- Of the modifiers that active bindings *of the same button* use, exactly a binding's own have to be down. So L1 + Cross doesn't also fire plain Cross, and L1 stops a hold of L2 only where L2 is combined with L1.
- A nested situation never overrides its parent's bindings. To reuse a button while aiming, put its other use in a sibling such as `driving/cruising`, and give the two a group.

### Holds

A player in a held situation may be keeping down any hold that's bound to its action, in the prompt's situation or one around it. Each of a prompt's controls has to work during every one of those, even one that no player would be using. If the action has only taps, nothing is held or checked.

A control breaks a hold if the two have the same `button`. It also does if, with all the buttons of both down, either fails to fire at some moment when the prompt's situation is active. A control of the held action itself is judged the same way, with two exceptions:
- A tap of one of the hold's modifiers breaks it.
- A hold of the hold's own button is fine if it has no modifier that the hold lacks, or has all of the hold's and exactly one more.

### Wordings

A combination reads as a hold of each modifier, in the binding's order, and then its own tap or hold. A wording has three fields:
- `tap` and `hold` are the verbs, each one line of up to 48 bytes. A verb may have `{button}` once, where the button's name goes, and no other brace. A verb without it is followed by a space and the name.
- `join` goes between the steps, exactly as it's written. It's one line of 1 to 24 bytes with no braces. If it's left out, it's " + ", even in a translation whose script has another.

| `tap` | `hold` | `join` | LB and a tap of A |
|-|-|-|-|
| `"Press"` | `"Hold"` | | Hold LB + Press A |
| `"{button} drücken"` | `"{button} gedrückt halten"` | `" und "` | LB gedrückt halten und A drücken |
| `"{button}を押す"` | `"{button}を長押し"` | `"しながら"` | LBを長押ししながらAを押す |

A script that's saved without a `wording` gets the first of these, whatever it had before.

### Languages

A language is spelled in lower case, as in `pt-br`, and a badly spelled `?language=` gets 400. A script that's saved without a `language` is in `und`, for undetermined.

Editions and previews are in the script's language unless you ask for another, and show the `language` that they're in. The release is chosen whatever the language, and **if it lacks that language, the edition is in its script's.** A preview in a language that the draft lacks gets 404.

A translation's `button_names` go by platform and then by button. They're only used in a prompt's `text`, and a button that has none keeps the layout's name.

### Keys

A new key may list 1 to 8 distinct `platforms`, which needn't exist yet. To that key, other platforms' editions answer as if they didn't exist. Its list of releases has only those with one of its platforms, and shows only those platforms.

**Labels, languages, situations and revision numbers are still shared,** so keep an unannounced port's name out of them. A key with no `platforms` reads everything, so revoke any that has shipped before you release such a port.

### Accounts

An account's name can't be an email address, which is any name that has an @ and doesn't begin with one. Joining with one gets 400 `bad_name`, and adding one to a team gets 400. Only `ADMIN_NAME` may be an address.

Each `ADMIN_NAME` is used once, so changing `ADMIN_PASSWORD` does nothing, and an admin who has deleted their account isn't added back. To replace an admin, start the server with a new name and password. **The old admin keeps every right** until you log in as them and call `DELETE /me`.

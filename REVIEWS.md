# Reviews

## 2027-01-08, of 542d21b

One bug was found, in a layout that few games would have. Everything below was seen on the built server.

### Bug: a released prompt tells the player to tap a modifier that they have to keep down

Save this draft, as revisions 1 to 3:

    PUT /draft/situations   {"based_on": 0, "situations": [
      {"name": "driving"}, {"name": "driving/aiming", "held_by": "aim"}, {"name": "driving/aiming/scoped"}]}

    PUT /draft/layouts/ps5  {"based_on": 0, "buttons": ["L1", "L2"], "bindings": [
      {"situation": "driving", "action": "aim", "control": {"button": "L2", "press": "hold", "modifiers": ["L1"]}},
      {"situation": "driving/aiming/scoped", "action": "aim", "control": {"button": "L1", "press": "tap"}}]}

    PUT /draft/script       {"based_on": 0, "prompts": [
      {"id": "a", "situation": "driving", "text": "{aim} to aim."},
      {"id": "b", "situation": "driving/aiming/scoped", "text": "{aim} to steady your aim."}]}

- **Right answer:** `breaks_hold` for `ps5`, prompt `b` and action `aim`, and 409 for the release. The player stays in `driving/aiming` by keeping L1 and L2 down. They can't tap L1 without letting go of it, and the hold then stops. That breaks rule 7 of NOTES.md, and its line that such a prompt is `breaks_hold` "just when the held action would stop".
- **What it did:** the report and the preview have no problems, and releasing revision 3 gets 201. The edition reads "Hold L1 + Hold L2 to aim." and "Press L1 to steady your aim."
- It's also released if the inner control is a tap of L1 with the modifier L2. A tap of L2 is rightly refused.

### Gaps for the owner to decide

README.md or NOTES.md allows each of these, but each could hurt a user. The likeliest to mislead a player come first.

1. **Only one control of a held action is protected, and it may not be the one that the player is holding.** With `driving/aiming` held by `aim`, bind `aim` to a hold of L2 in `driving`. In `driving/aiming`, bind it to Circle too (a tap or a hold), and `fire` to a tap of L2. "Hold L2 to aim." and "Press L2 to shoot." are both released, though the second ends the first. A layout that binds `aim` only inside `driving/aiming`, so that nobody can get in, is released too.
2. **Many hand-written buttons are released,** and won't follow a changed binding: "Press the Circle button", "Tap Circle", "L2ボタンを押す", full-width "Ｌ２を押す", "Springen: Cross" where `tap` is just `{button}`, and an untranslated "Press Cross" in a German text. So is the wording's own verb in Turkish or Greek capitals ("L2 BASILI TUT" for "{button} basılı tut", and "ΠΑΤΗΣΤΕ L2" for "Πατήστε"), with a no-break space inside it, or with its accent typed separately. And "Press {accelerate}." goes live as "Press Hold R2."
3. **Ordinary Chinese can be refused, with no way to overrule it.** With `tap` as "按{button}" and a button named "下" (down), "按下开关" (press the switch) is `named_by_hand`.
4. **Controls that can't be performed together are released.** "Hold R2 and Hold L1 + Press Cross" is, where L1 with R2 is another action. So is "Press Down" while Up is held, and a prompt in a situation whose own hold stops its parent's.
5. **A common way to shoot can't be released.** A hold of L2 to aim, with L2 + R2 to fire while aiming, is a `clash`. The designer has to know to bind plain R2 in the nested situation.
6. **A prompt can read as another control, or as none.** A translation may swap Cross and Circle, or name a button with only an invisible character (U+3164). Latin "A" and Cyrillic "А" may do different things. With `hold` as `{button}` and a `join` of "-", a button named "L1-Cross" reads as a combination.
7. **Hebrew and Arabic wordings can't have direction marks.** A verb or a `join` with U+200E, U+200F or U+2066 gets 400, saying that it "must be one line". Translators use these to keep Latin button names in order.
8. **Removing a translation changes shipped builds without warning.** After the next release, `?language=de` gets the script's language.
9. **A key for `ps5` alone sees every shared label,** such as "Switch 2 beta".
10. **A stranger can take a name first,** whether it's a departed producer's, a writer's with one Cyrillic letter, or the next `ADMIN_NAME`. They gain nothing until a producer adds that name. In the last case, the server logs a warning and adds no admin. A leaked password can't be changed.
11. **A data file that's cut short loses its last releases, and the server starts anyway.** Builds then get an older edition, and only a line in the log says so. This is how Stet's store works.

### What else was tried, and held
- **Wordings:** about 25 odd ones, in ten languages. `named_by_hand` agreed with a separate model of README.md's rule on 90,000 random texts.
- **Access:** 17 requests, each by every role, a stranger, three kinds of key and nobody. Repeats with an `Idempotency-Key`, misspelled and doubled fields, a key whose maker has left, and a key's pages through 1,500 releases that it can't see.
- **Races and restarts:** 32 edits at once, and 8 releases at once, each had one winner. Six kills during or just after a large release left all eight platforms on one revision. A second server on the same data refuses to start. Data from the first version (7259f8f) opens, and its edition keeps its words.
- **Size:** the largest game in one language, and 49 MB of text in 13, each release in under a second. Edits, reports and releases of the largest drafts took under two seconds while 24 clients fetched editions. The slowest contrived draft took 8 seconds to check.

## 2027-01-08, of 21101f1

This review looked where the one above didn't, at the same code. It found three more bugs. Most studios would meet the first, and the other two need unusual layouts. Everything below was seen on the built server.

### Bug 1: someone who signs up with an email address can never be added to a team

    POST /join              {"name": "anna@studio.example", "password": "a long password"}
    POST /games/:game/team  {"name": "anna@studio.example", "role": "writer"}    (as a producer or the admin)

- **Right answer:** 200, and Anna is a writer. NOTES.md says that anyone may make an account, which a producer then adds to a team, and no document rules out such a name. If it isn't meant to work, `POST /join` should refuse it and say why.
- **What it did:** joining and logging in get 200, but adding her gets 400, "name: isn't anyone's account". Joining again gets 409, "that's already taken". Sending her id as the name doesn't help, and nor does a restart. The only hint is `"unconfirmed": true` in her own reply, and no route confirms an account.
- It's the same for "anna@studio", "anna@" and "anna @ qa". "@anna" works.

### Bug 2: following a released prompt ends its hold, and triggers another action

Save this draft, as revisions 1 to 3:

    PUT /draft/situations   {"based_on": 0, "situations": [
      {"name": "driving"}, {"name": "driving/aiming", "held_by": "aim"}, {"name": "driving/aiming/scoped"}]}

    PUT /draft/layouts/ps5  {"based_on": 0, "buttons": ["L1", "L2", "R1"], "bindings": [
      {"situation": "driving", "action": "aim", "control": {"button": "L2", "press": "hold"}},
      {"situation": "driving", "action": "bail_out", "control": {"button": "L2", "press": "hold", "modifiers": ["L1"]}},
      {"situation": "driving/aiming/scoped", "action": "aim", "control": {"button": "R1", "press": "hold", "modifiers": ["L1"]}}]}

    PUT /draft/script       {"based_on": 0, "prompts": [
      {"id": "a", "situation": "driving", "text": "{aim} to aim."},
      {"id": "b", "situation": "driving/aiming/scoped", "text": "{aim} to keep aiming."}]}

- **Right answer:** `breaks_hold` for `ps5`, prompt `b` and action `aim`, and 409 for the release. A player who sees `b` is holding L2. By README.md's rule for reading a controller, putting L1 down stops `aim` before R1 can carry it on, and fires `bail_out`. With all three buttons down, `bail_out` still fires, and letting go of L2 first ends the situation. That breaks rule 7 of NOTES.md, and README.md says that a prompt's control "performs no other" action.
- **What it did:** the report and the preview have no problems, and the release gets 201. The edition reads "Hold L2 to aim." and "Hold L1 + Hold R1 to keep aiming."
- The same control is rightly refused for another action, or as a tap. Unlike the bug in the review above, this one has no tap, so README.md's "Where the proofs stop" doesn't describe it.

### Bug 3: a prompt that ends no hold is refused as `breaks_hold`

Save bug 2's draft, with these bindings:

      {"situation": "driving", "action": "aim", "control": {"button": "L2", "press": "hold", "modifiers": ["L1"]}},
      {"situation": "driving/aiming/scoped", "action": "aim", "control": {"button": "L2", "press": "hold"}}

- **Right answer:** no problems, and a release in which `b` reads "Hold L2 to keep aiming." The player is already holding L2. If they keep L1 down, the first binding goes on, and if they let go of it, the second takes over. NOTES.md says that such a prompt is `breaks_hold` "just when the held action would stop".
- **What it did:** it reports `breaks_hold` for `b`, and the release gets 409 `has_problems`. With the two controls swapped, it's released.

### More gaps for the owner to decide

1. **The Switch's + button can't have its name.** "+", "+ Button" and "+Control Pad Up" get 400 in a layout, and a translation's names can't have a + either, though a wording can now have another `join`. Full-width "＋" works.
2. **A small slip in a script or a translation goes live with no problem reported.** A Polish script that's saved again with only its `prompts` is released as `und`, and reads "Hold L1 + Press Cross, aby strzelić." A misspelled button or platform in `button_names` ("cross", "ps_5") leaves "Cross" untranslated.
3. **An empty edition can replace a working one.** With no prompts, a layout with no buttons or bindings is released, and builds get it at once. There's no rollback.
4. **A platform that's released by mistake can't be withdrawn.** After it's removed and the game is released again, a key with no `platforms` still fetches it.
5. **Releases fill memory, and none can be deleted.** With `STET_MEMORY=512M`, a game of four platforms, 500 prompts and 13 languages got 507 for its 45th release, even after a restart. Fetching, revoking a key and removing a member still worked. README.md mentions neither the 507 nor that setting.
6. **The team's list can understate what the admin may do.** Giving the admin the role `support` gets 200 and is listed so, and removing them gets 204, but they still read the draft.
7. **A build that sends its console's locale as it is, such as `pt-BR` or `en_US`, gets 400,** and so no bindings either. One that sends `?lang=pl` gets the script's language, with no error.

### What else was tried, and held
- **Clashes and holds:** a separate model, which tries every set of active situations, was compared with the whole report on 16,803 random drafts, and with the texts of the 2,616 that were released. Six reports differed, all as in bug 3, and one release had bug 2. The model doesn't let go of a tapped modifier, so it can't see the earlier review's bug.
- **Upgrades:** data from each of 7259f8f, 89029f2 and e31b86e, left by a kill, keeps its editions, sessions, revoked keys, removed parts' versions and repeated writes, and its keys' platforms and translations where it had them. Old verbs with braces behave as NOTES.md says.
- **Accounts and keys:** about 25 odd names, a name that imitates a key's id, the 101st key, and the password that's asked for after ten minutes. `DELETE /me` asks for it too, which README.md doesn't say.
- **Input:** README.md's example, saving each part of `GET /draft` back, a language named `null`, doubled names in `button_names`, bad UTF-8, and odd revisions and cursors.
- **Size and load:** a draft of 150 MB is shown in under a second. Eight platforms with 1,000 prompts of 480 bytes fit in 13 languages, with the longest ids and actions. A release that meets a limit on file size gets 507, and leaves every platform on the one before. Twenty releases each went live at once while 800 connections fetched 186,000 editions, with no errors.

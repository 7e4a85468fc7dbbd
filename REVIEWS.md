# Reviews

## 2027-01-08, of 542d21b

One bug was found, in a layout that few games would have. Everything below was seen on the built server.

### Bug: a released prompt tells the player to tap a modifier that they have to keep down

Save this draft, as revisions 1 to 3:

    PUT /draft/situations   {"based_on": 0, "situations": [
      {"name": "driving"}, {"name": "driving/aiming", "held_by": "aim"}, {"name": "driving/aiming/scoped"}]}

    PUT /draft/layouts/ps5  {"based_on": 0, "buttons": ["L1", "L2"], "bindings": [
      {"situation": "driving", "action": "aim", "control": {"button": "L2", "press": "hold", "modifiers": ["L1"]}},
      {"situation": "driving/aiming/scoped", "action": "aim", "control": {"button": "L1", "press": "tap"}}]}

    PUT /draft/script       {"based_on": 0, "prompts": [
      {"id": "a", "situation": "driving", "text": "{aim} to aim."},
      {"id": "b", "situation": "driving/aiming/scoped", "text": "{aim} to steady your aim."}]}

- **Right answer:** `breaks_hold` for `ps5`, prompt `b` and action `aim`, and 409 for the release. The player stays in `driving/aiming` by keeping L1 and L2 down. They can't tap L1 without letting go of it, and the hold then stops. That breaks rule 7 of NOTES.md, and its line that such a prompt is `breaks_hold` "just when the held action would stop".
- **What it did:** the report and the preview have no problems, and releasing revision 3 gets 201. The edition reads "Hold L1 + Hold L2 to aim." and "Press L1 to steady your aim."
- It's also released if the inner control is a tap of L1 with the modifier L2. A tap of L2 is rightly refused.

### Gaps for the owner to decide

README.md or NOTES.md allows each of these, but each could hurt a user. The likeliest to mislead a player come first.

1. **Only one control of a held action is protected, and it may not be the one that the player is holding.** With `driving/aiming` held by `aim`, bind `aim` to a hold of L2 in `driving`. In `driving/aiming`, bind it to Circle too (a tap or a hold), and `fire` to a tap of L2. "Hold L2 to aim." and "Press L2 to shoot." are both released, though the second ends the first. A layout that binds `aim` only inside `driving/aiming`, so that nobody can get in, is released too.
2. **Many hand-written buttons are released,** and won't follow a changed binding: "Press the Circle button", "Tap Circle", "L2ボタンを押す", full-width "Ｌ２を押す", "Springen: Cross" where `tap` is just `{button}`, and an untranslated "Press Cross" in a German text. So is the wording's own verb in Turkish or Greek capitals ("L2 BASILI TUT" for "{button} basılı tut", and "ΠΑΤΗΣΤΕ L2" for "Πατήστε"), with a no-break space inside it, or with its accent typed separately. And "Press {accelerate}." goes live as "Press Hold R2."
3. **Ordinary Chinese can be refused, with no way to overrule it.** With `tap` as "按{button}" and a button named "下" (down), "按下开关" (press the switch) is `named_by_hand`.
4. **Controls that can't be performed together are released.** "Hold R2 and Hold L1 + Press Cross" is, where L1 with R2 is another action. So is "Press Down" while Up is held, and a prompt in a situation whose own hold stops its parent's.
5. **A common way to shoot can't be released.** A hold of L2 to aim, with L2 + R2 to fire while aiming, is a `clash`. The designer has to know to bind plain R2 in the nested situation.
6. **A prompt can read as another control, or as none.** A translation may swap Cross and Circle, or name a button with only an invisible character (U+3164). Latin "A" and Cyrillic "А" may do different things. With `hold` as `{button}` and a `join` of "-", a button named "L1-Cross" reads as a combination.
7. **Hebrew and Arabic wordings can't have direction marks.** A verb or a `join` with U+200E, U+200F or U+2066 gets 400, saying that it "must be one line". Translators use these to keep Latin button names in order.
8. **Removing a translation changes shipped builds without warning.** After the next release, `?language=de` gets the script's language.
9. **A key for `ps5` alone sees every shared label,** such as "Switch 2 beta".
10. **A stranger can take a name first,** whether it's a departed producer's, a writer's with one Cyrillic letter, or the next `ADMIN_NAME`. They gain nothing until a producer adds that name. In the last case, the server logs a warning and adds no admin. A leaked password can't be changed.
11. **A data file that's cut short loses its last releases, and the server starts anyway.** Builds then get an older edition, and only a line in the log says so. This is how Stet's store works.

### What else was tried, and held
- **Wordings:** about 25 odd ones, in ten languages. `named_by_hand` agreed with a separate model of README.md's rule on 90,000 random texts.
- **Access:** 17 requests, each by every role, a stranger, three kinds of key and nobody. Repeats with an `Idempotency-Key`, misspelled and doubled fields, a key whose maker has left, and a key's pages through 1,500 releases that it can't see.
- **Races and restarts:** 32 edits at once, and 8 releases at once, each had one winner. Six kills during or just after a large release left all eight platforms on one revision. A second server on the same data refuses to start. Data from the first version (7259f8f) opens, and its edition keeps its words.
- **Size:** the largest game in one language, and 49 MB of text in 13, each release in under a second. Edits, reports and releases of the largest drafts took under two seconds while 24 clients fetched editions. The slowest contrived draft took 8 seconds to check.

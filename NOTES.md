# Notes

## What must always hold
1. In a released layout, no input triggers two actions in situations that can be active together.
2. Every released prompt names a control that performs its action, on that controller, in the situation where the prompt appears.
3. Whichever hold a player is keeping down to stay in a situation, performing one of a newly released prompt's controls there never stops the held action, and triggers no action but that one and the one that's named.
4. Every language of a release has the same prompts on a platform, each translated from the script's text as released. Neither a language nor a wording changes the actions that a prompt names, their controls or an edition's bindings.
5. In every language of a release, no two of a controller's taps or holds read the same, counting the combinations that its layout binds. In a new release, no button's name is just white space and invisible characters either.
6. A changed binding and all prompts that mention it go live together, on every platform and in every language, or not at all.
7. What goes live is the draft that the producer looked at, and a release never changes afterward.
8. Nobody's edit is silently overwritten by a colleague's.
9. Only designers change situations and layouts, only writers change prompts and translations, and only producers release, though a producer may do all three. Nobody outside a game's team sees anything of it.
10. A key that lists platforms never gets another platform's name or edition.
11. Every account that joining makes can be added to a team.

## Other rules

### Names and texts
- Actions, prompt ids, platforms, languages, groups and each step of a situation's name are 1 to 48 of a-z, 0-9, _ and -. A situation's whole name is at most 128 bytes.
- A situation's parent has to be listed too, and can't be in the same group as anything nested in it.
- A button's name is shown as it's written, in 1 to 24 bytes, or up to 48 in a translation. It gets 400 if it's only white space, has white space at either end, has a direction mark, or has a + anywhere but first or last. Two of a layout's buttons can't differ only in case.
- A prompt has to name at least one action, and can have no other braces. The same goes for a translated prompt's `text` and `source`.
- A verb may be just `{button}`. Verbs that only read the same once they're filled in, such as "Use" and "Use {button}", can be saved, and are a `look_alike`.
- A verb that was saved with braces before they had a meaning still opens, and can be released. Its first `{button}` is filled in, and any other braces are shown as written. Saving it again gets 400.
- A `join` may begin or end with spaces, of any of Unicode's kinds, or be nothing else, but has no tab. `"join": null` gets 400.

### Editing
- Every save gives its part a new version, even if the content is the same. A `based_on` that's negative or beyond the draft's revision gets 400.
- Removing a layout or a translation that isn't there gets 404, whatever it's based on. So does a badly spelled platform or language in a path.
- A layout or a translation beyond the limit gets 409 `too_many_platforms` or `too_many_translations`.
- A translation's entries for prompts, platforms or buttons that the draft lacks are kept, and have no effect.

### Reports and previews
- A report has the script's problems, then each platform's, and then each translation's. Those with no `language` aren't repeated for each language.
- Mending one problem can reveal another. A binding is paired only with the first earlier one that it clashes with. Each platform gets only its first look-alike in each language, and a prompt's first action that's unbound and first that breaks a hold.
- A translated prompt gets only the first that applies of `missing_translation`, `stale_translation`, `different_actions` and `named_by_hand`.
- `unbound_hold` is reported once for each platform and situation.
- Another action's tap of a hold's modifier is a `clash`, and isn't `breaks_hold` for that alone.
- A layout's `blank_button` is reported whether or not it's bound, and even if a translation names it. A translation's problems give each button by the layout's name.
- `named_by_hand` is reported once for a prompt. It takes the whole of one of that language's verbs, in any case, with a button of any layout, in its exact case, where that verb puts it. In a translation, a button's translated name counts too. A verb that's just `{button}` is never found.
- In such a phrase, there may be any white space around the button, and has to be some where the wording gives some. No letter or digit may come just before or after it, except a Chinese, Japanese, Korean or Thai one if the verb has `{button}`. Letters, digits, case and white space go by Unicode. Accents, and spaces inside a verb or a button, only match as they were typed.
- A preview has every problem but other platforms' and other translations'. So one that has no `platform`, such as a `missing_translation`, is there even if its prompt isn't for that platform.
- A preview leaves out a prompt whose translation is missing, stale or has different actions. If a translation is in the script's own language, that language's preview has its problems, but the script's own prompts.

### Releases
- Prompts are in the script's order, and each one's `controls` follow its own text.
- A release's `languages` are the script's, and then the others in byte order.
- Languages match exactly, so asking for `pt-br` never gives `pt`. An empty `?language=` is badly spelled.
- A release that's too large and also has problems may get either 413 or 409.
- A platform that's removed from the draft keeps its last edition live, since its builds are still played.
- Games are never deleted, and there's no rollback. To go back, save the old content as the draft and release it.

### Accounts and keys
- To an outsider, a game's routes answer as if it didn't exist, which is 404 for a valid request.
- A name goes to whoever takes it first, or once it's freed. No route changes a password or removes someone else's account.
- Someone who joined with an email address, before that was refused, still logs in, but has to join again under another name to be added to a team.
- A build's key belongs to the game, and works until it's revoked, even after its maker has left. A game has at most 100.
- The list of keys shows each one's `platforms`. `"platforms": null` is the same as leaving them out.
- The log shows who tried each write, with the game, member and platform in its path, and the id of each key that's revoked.

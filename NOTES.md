# Notes

## What must always hold
1. In a released layout, no input triggers two actions in situations that can be active together.
2. In every language, every released prompt names a control that performs its action, on that controller, in the situation where the prompt appears.
3. A changed binding and all prompts that mention it go live together, on every platform and in every language, or not at all.
4. What goes live is the draft that the producer looked at, and a release never changes afterward.
5. Nobody's edit is silently overwritten by a colleague's. Each part of a draft has its own version, which an edit has to name.
6. Only designers change layouts, only writers change prompts and translations, and only producers release, though a producer may do all three. Nobody outside a game's team sees anything of it.
7. Whichever hold a player is keeping down to stay in a situation, performing one of a newly released prompt's controls there never stops the held action, and triggers no action but that one and the one that's named.
8. A key that lists platforms never gets another platform's name or edition.
9. Every language of a release has the same prompts on a platform, naming the same actions with the same controls, each translated from the script's text as released.
10. In every language of a release, no two of a controller's taps or holds read the same, counting the combinations that its layout binds.
11. Wording changes only a prompt's `text`, and never its `controls` or an edition's bindings.
12. A wording with no `{button}` and no `join` gives each verb, a space and the button's name, with " + " between the parts.
13. Every account that joining makes can be added to a team.
14. In no language of a new release is a button's name just white space and invisible characters.

## Other rules
- Any two situations can be active together, unless a group keeps them apart. So a nested situation can't override its parent's binding, which is a clash.
- A tap and a hold of one button are different inputs, and so are a button alone and with a modifier. A modifier can have no action of its own, and only stops the buttons that an active binding combines it with.
- A prompt's own controls needn't work at once.
- Another action's tap of a hold's modifier is a `clash`, and isn't `breaks_hold` for that alone.
- Two nested holds are only compared if a prompt names one of them. So if the hold for `driving/aiming` stops the hold for `driving`, no player can stay in it, and its other prompts are still released.
- A prompt that has a verb and a button outside braces, in the order that its wording gives them, isn't released. Letters, digits, case and white space go by Unicode. Accents, and spaces inside a verb or a button, only match as they were typed.
- A verb that was saved with braces before they had a meaning still opens, and can be released. Its first `{button}` is filled in, and any other braces are shown as written. Saving it again gets 400.
- A `join` may be nothing but spaces, of any of Unicode's kinds, but has no tab. `"join": null` gets 400.
- Verbs that only read the same once they're filled in, such as "Use" and "Use {button}", can be saved, and are a `look_alike`.
- A control is made of buttons, with no sticks.
- A translated prompt's `source` has the limits of a script's text, as its `text` does, so one that names no action gets 400.
- A translation's problems with prompts are in all of its language's previews, even of a platform that the prompt isn't for. Problems with no `language`, such as the script's own `named_by_hand`, are in every language's.
- A translation in the script's own language is still checked like any other. That language's preview has its problems, and all of the script's own prompts.
- Languages match exactly, so asking for `pt-br` never gives `pt`. An empty `?language=` is badly spelled. In a translation's path, a badly spelled language gets 404, as a platform does.
- Editions aren't public. Support staff sign in, and a build uses a key. A key's platforms can't be changed, and `"platforms": null` is the same as leaving them out.
- Every release stays in memory. One that's too large and also has problems may get either 413 or 409.
- A platform that's removed from the draft keeps its last edition live, since its builds are still played.
- Every save gives its part a new version, even if the content is the same. A `based_on` that's negative or beyond the draft's revision gets 400. Removing a layout or a translation that isn't there gets 404, whatever it's based on.
- There's no rollback. To go back, save the old content as the draft and release it.
- If an action has several controls in a prompt's situation, the prompt shows the innermost, and then the first listed.
- A report pairs a binding only with the first earlier one that it clashes with, and on each platform gives only the first look-alike and a prompt's first unbound action. Mending one problem can reveal another.
- An action needn't be bound on every platform, unless a prompt for that platform names it.
- A prompt has to name at least one action, and can have no other braces.
- A situation's parent has to be listed too, and can't be in the same group as anything nested in it.
- Actions, prompt ids, platforms, languages, groups and each step of a situation's name are 1 to 48 of a-z, 0-9, _ and -. A situation's whole name is at most 128 bytes.
- A button's name that's empty or only white space, has white space at either end, or has a direction mark gets 400.
- A button's name is shown to players as it's written, in up to 24 bytes. Two of a controller's buttons can't differ only in case.
- A script that's saved without `wording` goes back to "Press", "Hold" and " + ", and one without `language` to `und`.
- Anyone may make an account, which sees nothing until a producer adds it to a team. To an outsider, a game's routes answer as if it didn't exist, which is 404 for a valid request.
- Someone who joined with an email address, before that was refused, still logs in, but can't be added to a team. They have to join again under another name.
- A name goes to whoever takes it first, or once it's freed. No route changes a password or removes someone else's account.
- A build's key belongs to the game, and works until it's revoked, even after its maker has left. A game has at most 100.
- The log shows who tried each write, with the game, member and platform in its path, and the id of each key that's revoked.
- Games and releases are never deleted.

# Notes

## Open questions
1. **May a prompt end a hold by naming the held action?** No. The rule for holds checks only a prompt's *other* actions. But a nested situation can bind the held action again, say to a tap of the held button, and following that prompt would break rule 7 below. So that's `breaks_hold` too, just when the held action would stop.
2. **Should nested holds be checked against each other?** They're only compared if a prompt names one of them. So if the hold for `driving/aiming` stops the hold for `driving`, no player can stay in it, and its other prompts are still released.

## What must always hold
1. In a released layout, no input triggers two actions in situations that can be active together.
2. Every released prompt names a control that performs its action, on that controller, in the situation where the prompt appears.
3. A changed binding and all prompts that mention it go live together, on every platform or on none.
4. What goes live is the draft that the producer looked at, and a release never changes afterward.
5. Nobody's edit is silently overwritten by a colleague's. Each part of a draft has its own version, which an edit has to name.
6. Only designers change layouts, only writers change prompts and only producers release, though a producer may do all three. Nobody outside a game's team sees anything of it.
7. A released prompt's control can be performed without ending a hold that keeps its situation active.
8. A key that lists platforms never gets another platform's name or edition.

## Other rules
- Any two situations can be active together, unless a group keeps them apart. So a nested situation can't override its parent's binding, which is a clash.
- A tap and a hold of one button are different inputs, and so are a button alone and with a modifier. A modifier can have no action of its own, and only stops the buttons that an active binding combines it with.
- A prompt's own controls needn't work at once.
- A prompt that has a verb and a button outside braces isn't released. Letters, digits, case and white space go by Unicode. Accents, and spaces inside a verb or a button, only match as they were typed.
- A control is made of buttons, with no sticks, and a game has one script, in any language.
- Editions aren't public. Support staff sign in, and a build uses a key. A key's platforms can't be changed, and `"platforms": null` is the same as leaving them out.
- Every release stays in memory.
- A platform that's removed from the draft keeps its last edition live, since its builds are still played.
- Every save gives its part a new version, even if the content is the same. A `based_on` that's negative or beyond the draft's revision gets 400. Removing a layout that isn't there gets 404, whatever it's based on.
- There's no rollback. To go back, save the old content as the draft and release it.
- If an action has several controls in a prompt's situation, the prompt shows the innermost, and then the first listed.
- A report pairs a binding only with the first earlier one that it clashes with, and on each platform gives only the first look-alike and a prompt's first unbound action. Mending one problem can reveal another.
- An action needn't be bound on every platform, unless a prompt for that platform names it.
- A prompt has to name at least one action, and can have no other braces.
- A situation's parent has to be listed too, and can't be in the same group as anything nested in it.
- Actions, prompt ids, platforms, groups and each step of a situation's name are 1 to 48 of a-z, 0-9, _ and -. A situation's whole name is at most 128 bytes.
- A button's name is shown to players as it's written, in up to 24 bytes with no +. Two of a controller's buttons can't differ only in case.
- A script that's saved without `wording` goes back to "Press" and "Hold".
- Anyone may make an account, which sees nothing until a producer adds it to a team. To an outsider, a game's routes answer as if it didn't exist, which is 404 for a valid request.
- A name goes to whoever takes it first, or once it's freed. No route changes a password or removes someone else's account.
- A build's key belongs to the game, and works until it's revoked, even after its maker has left. A game has at most 100.
- The log shows who tried each write, with the game, member and platform in its path, and the id of each key that's revoked.
- Games and releases are never deleted.

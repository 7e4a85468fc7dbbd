# Notes

## Open questions
SPEC.md is a brief, so these are decisions for the owner to confirm.

1. **Which situations can be active together?** Any two, unless the designers keep them apart with a group. A forgotten declaration then shows up as a clash, and can't hide one.
2. **May a nested situation override its parent's binding?** No, that's a clash, since both are active. A binding that has to stop while aiming goes in a sibling situation that excludes aiming.
3. **When are two controls the same input?** A tap and a hold of one button are different inputs, and so are a button alone and with a modifier. A modifier can have no action of its own. This only holds if the game reads a controller that way.
4. **May a prompt end a hold by naming the held action?** No. The rule for holds checks only a prompt's *other* actions. But a nested situation can bind the held action again, say to a tap of the held button, and following that prompt would break rule 7 below. So that's `breaks_hold` too, just when the held action would stop.
5. **Are sticks, or several languages, needed?** The brief names neither. A control is made of buttons, and a game has one script, in any language.
9. **Are open sign-up and fixed passwords enough?** A producer adds people by name, and a stranger can take a name first, or once it's freed. No route changes a password or removes someone else's account. The alternative is invitations, and routes for those two.

## What must always hold
1. In a released layout, no input triggers two actions in situations that can be active together.
2. Every released prompt names a control that performs its action, on that controller, in the situation where the prompt appears.
3. A changed binding and all prompts that mention it go live together, on every platform or on none.
4. What goes live is the draft that the producer looked at, and a release never changes afterward.
5. Nobody's edit is silently overwritten by a colleague's. Each part of a draft has its own version, which an edit has to name.
6. Only designers change layouts, only writers change prompts and only producers release, though a producer may do all three. Nobody outside a game's team sees anything of it.
7. A released prompt's control can be performed without ending a hold that keeps its situation active.
8. A key that lists platforms never gets another platform's name or edition.

## Other rules
- A platform that's removed from the draft keeps its last edition live, since its builds are still played.
- Every save gives its part a new version, even if the content is the same. A `based_on` that's negative or beyond the draft's revision gets 400. Removing a layout that isn't there gets 404, whatever it's based on.
- There's no rollback. To go back, save the old content as the draft and release it.
- If an action has several controls in a prompt's situation, the prompt shows the innermost, and then the first listed.
- A report pairs a binding only with the first earlier one that it clashes with, and on each platform gives only the first look-alike and a prompt's first unbound action. Mending one problem can reveal another.
- An action needn't be bound on every platform, unless a prompt for that platform names it.
- A prompt has to name at least one action, and can have no other braces.
- A situation's parent has to be listed too, and can't be in the same group as anything nested in it.
- Actions, prompt ids, platforms, groups and each step of a situation's name are 1 to 48 of a-z, 0-9, _ and -. A situation's whole name is at most 128 bytes.
- A button's name is shown to players as it's written, in up to 24 bytes with no +. Two of a controller's buttons can't differ only in case.
- A script that's saved without `wording` goes back to "Press" and "Hold".
- Anyone may make an account, which sees nothing until a producer adds it to a team. To an outsider, a game's routes answer as if it didn't exist, which is 404 for a valid request.
- A build's key belongs to the game, and works until it's revoked, even after its maker has left. A game has at most 100.
- The log shows who tried each write, with the game, member and platform in its path, and the id of each key that's revoked.
- Games and releases are never deleted.

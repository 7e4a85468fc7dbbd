# Notes

## Open questions
SPEC.md is a brief, so these are decisions for the owner to confirm.

1. **Which situations can be active together?** Any two, unless the designers keep them apart with a group. A forgotten declaration then shows up as a clash, and can't hide one.
2. **May a nested situation override its parent's binding?** No, that's a clash, since both are active. A binding that has to stop while aiming goes in a sibling situation that excludes aiming.
3. **When are two controls the same input?** A tap and a hold of one button are different inputs, and so are a button alone and with a modifier. A modifier can have no action of its own. This only holds if the game reads a controller that way.
4. **Are sticks, or several languages, needed?** The brief names neither. A control is made of buttons, and a game has one script, in any language.
5. **Are editions public?** No, since a port may be unannounced. Support staff sign in, and game builds use a key.

## What must always hold
1. In a released layout, no input triggers two actions in situations that can be active together.
2. Every released prompt names a control that performs its action, on that controller, in the situation where the prompt appears.
3. A changed binding and all prompts that mention it go live together, on every platform or on none.
4. What goes live is the draft that the producer looked at, and a release never changes afterward.
5. Nobody's edit is silently overwritten by a colleague's.
6. Only designers change layouts, only writers change prompts and only producers release, though a producer may do all three. Nobody outside a game's team sees anything of it.

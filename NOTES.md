# Notes

## Open questions about the spec
- **Is a concession still made if it saves the whole layout nothing?** The spec only says that it gets no breakpoint of its own. We keep to the user's order, so it's made at the next breakpoint, along with the later concession that does save width. A narrow footer that's first in the order collapses when the wide header above it has to, though it would still have had room.
- **What if the order and fitting disagree?** A translation can make a "short" label longer than the one that it replaces. Following the order blindly would then overflow at widths where something fits, and going back would restore a richer alternative. We put fitting first: a choice passes over an alternative that wouldn't make it narrower, and over one that would keep it from ever reaching its narrowest form.
- **Should a choice pass over a dead end even if the page would never need its narrowest form?** Today it does, since each choice is planned from its own content alone, from the leaves upward. Say that a product's picture can go above its buy button, which comes first in the order, and that this keeps the product from getting narrower than 240. If a chart holds the page at 300 anyway, the move would cost nothing, but it's never made, and the button's label is shortened in its place. The alternative is to pass over only what would make the whole layout overflow sooner. That keeps closer to the order, but a component's behavior would then depend on its neighbors, and two choices could compete for the same spare room.

## Rules that must always hold
1. Every whole-number width, from 0 up, is in exactly one range.
2. What I'm told to show fits at every width of its range, unless the range is marked as overflowing.
3. A width is marked as overflowing only if no combination of my alternatives fits it.
4. Narrowing never brings back a richer alternative.
5. A concession that saves no width never gets a breakpoint of its own: the layout switches only when what it's showing stops fitting.
6. Nothing is given up before its turn in my order. Apart from the alternatives that are passed over (see above), no saving is put off once its turn has come, and the order is followed no further than the width demands.
7. The content that's named for a threshold is what sets it.
8. An alternative is reported as unused just when no width shows it.
9. A valid layout is never refused, and a refusal names a problem that the layout really has.

## Other rules
- Only choices and their alternatives need distinct names. Content may share a name, and content that's on screen twice is named twice.
- Content whose width is 0 is never named as responsible, and nor are gaps.
- A layout that can narrow to 0 has no overflowing range.
- An alternative that was passed over for being no narrower is taken later, if another concession makes it the narrowest. Of those that tie, the richest is taken.
- A row is too wide if it doesn't fit in an Int with every choice on its first alternative, even if no width would show that row.
- If a layout has several problems, one is reported.

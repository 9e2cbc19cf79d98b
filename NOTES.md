# Notes

## Rules that must always hold
These hold for both kinds of table, ordinary and sparing, unless they name one. They hold for what `range_to_show` tells me to show too, except that it can keep a concession for up to the margin longer than rules 5 and 10 allow.

1. Every whole-number width, from 0 up, is in exactly one range.
2. A width is marked as overflowing just when no combination of my alternatives fits it, so both kinds overflow at the same widths. At every other width, what I'm told to show fits.
3. Narrowing never brings back a richer alternative.
4. A concession that saves no width never gets a breakpoint of its own: the layout switches only when what it's showing stops fitting.
5. Nothing is given up before its turn in my order, and the order is followed no further than the width demands. An ordinary table puts off no saving once its turn has come, apart from the alternatives that are passed over (see README.md). At no width does a sparing table show a poorer alternative of a choice than the ordinary table picks there.
6. The content that's named for a threshold is what sets it.
7. An alternative is reported as unused just when no width shows it.
8. A valid layout is never refused, and a refusal names a problem that the layout really has.
9. At each breakpoint of a sparing table, every change is needed. If any one choice that changed were put back to what it had in the range above, or to an alternative in between, the layout wouldn't fit the new range's top width.
10. Where no choice is inside another, each sparing range below the first, unless it overflows, shows the arrangement that my order prefers, among all that fit its top width and have no choice richer than in the range above. Of two arrangements, my order prefers the one that does without the latest concession that only one of them makes.
11. `range_to_show` always gives one of this table's ranges: the one that I passed, the one that the new width is in, or, if I passed this table's overflowing range, the one just above that. With a margin of 0, it's always the one that the new width is in.
12. Asking `range_to_show` again, with its answer and the same width and margin, gives the same answer.
13. If the width wobbles between two values at most the margin apart, the alternatives that `range_to_show` tells me to show stop changing once it has come down to the lower one, even if nothing fits there.

## Other rules
- Each range of a sparing table below the first reaches down to what its own arrangement needs. That arrangement is found like this:
  1. Start from the ordinary table's picks at the range's top width, including those off screen.
  2. Go through the order from last to first. The entry that names a choice for the nth time stands for giving up its nth alternative. The nth is up for taking back if the choice is now on a poorer one, and the nth is no richer than what the choice had in the range above. If it holds a choice, try it. If it holds none, compare it with the choice's richer alternatives that hold none either and that the range above allows, and try the narrowest of them all, or the richest if several tie. Take what's tried, in all the choice's copies, so long as the layout still fits the top width. That holds off screen too.
  3. Repeat step 2 until nothing more is taken back.
- A sparing table can take back an alternative that the ordinary one passed over, and so show one that the ordinary table reports as unused.
- Only choices and their alternatives need distinct names. Content may share a name.
- Content whose width is 0 is never named as responsible, and nor are gaps.
- A row is too wide if it doesn't fit in an Int with every choice on its first alternative, even if no width would show that row. If taking an alternative back would put a row that wide on screen, it just doesn't fit, and nothing is refused.
- If a layout has several problems, one is reported.
- `range_to_show` counts a range as this table's only if it equals one of this table's in all four fields, whichever table it came from. That goes for the overflowing range too.

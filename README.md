# breakpoints
Works out the exact widths at which a layout has to switch arrangements, from the widths of its content. Describe nested rows, stacks and choices, and say what to give up first. You get a table of width ranges, with what to show in each and which content sets each threshold. When a translation makes a button longer, measure it and make the table again.

Add it to a Stet project with `stet add PATH/TO/THIS/FOLDER ui/breakpoints`.

```stet
import ui/breakpoints { Table, alternative, choice, content, row }

fn main() {
  menu = choice("menu", [
    alternative("full", content("links", 400)),
    alternative("icon", content("menu icon", 40)),
  ])

  search = choice("search", [
    alternative("field", content("search field", 200)),
    alternative("hidden", row([])),
  ])

  header = row([content("logo", 100), menu, search], gap: 10)
  table = Table(header, order: ["search", "menu"])

  for range in table.ranges {
    shown = table.alternatives_at(range.min_width).map((name, form) => "{name}={form}")
    causes = table.responsible_at(range.min_width).map(cause => cause.name)
    verdict: Text = if range.overflows { "overflows" } else { shown.join(" ") }
    Console.print("from {range.min_width}: {verdict} ({causes.join(", ")})")
  }
}
```
```text
from 720: menu=full search=field (logo, links, search field)
from 510: menu=full search=hidden (logo, links)
from 150: menu=icon search=hidden (logo, menu icon)
from 0: overflows (logo, menu icon)
```
demo/main.stet does the same for a shop's page in English and in German, with both kinds of table. Run it with `stet run demo/main.stet`.

## Describing a layout
Widths are whole numbers from 0 up, in any unit. Round measurements up. A negative width is the caller's bug, and panics, so check a number from outside with `Width.of(n)`.

| Call | What it is |
|-|-|
| `content(name, min_width)` | Something that can't get narrower. Describe padding as content too. |
| `row(children, gap: 0)` | Side by side. A child whose width is 0, such as `row([])`, is absent and gets no gap. |
| `stack(children)` | One above another, and as wide as the widest. |
| `choice(name, [alternative(name, component), …])` | One of its alternatives, listed from the richest to the poorest. A choice can be used in several places, and shows the same alternative in all of them. |
| `Table(layout, order)` | The ordinary table. Each entry of `order` names a choice and lets it go on to its next alternative, so a choice with three alternatives is named twice. |
| `Table.sparing(layout, order)` | A table that gives up only what's in the way. See below. |

In the ordinary table, the order is followed just until the layout fits. A concession that narrows its choice but not the whole layout is made at the next breakpoint, if there is one.

A choice passes over an alternative that's no narrower than the one it's showing, and over one that would keep it from reaching its narrowest form later. It does so even if something else keeps the page too wide to need that form, so a later entry of your order may be used in its place. `unused()` lists the alternatives that are never shown.

Both kinds fail with a `Problem` if a choice is empty, a name is unknown or means two things, the order names a choice the wrong number of times, or a row's width doesn't fit in an Int.

## Ordinary or sparing
Say that a page is a stack of a header, a body and a footer, and that the body is last in your order. When the body stops fitting, the ordinary table gives up everything before it too. A sparing table changes just the body, and keeps the menu and the footer for as long as they fit.

- **Use a sparing table** if the parts of your layout are independent, as a page's usually are, and you want to show as much as fits. Your order then settles what goes when there's more than one way to fit. But where one choice is inside another, your order may not get its way.
- **Use the ordinary table** if the order is a rule, such as "never shorten the body while the menu is still full". It also tends to switch at fewer widths, and is much quicker to make for thousands of choices.

Both have the same first range. Each later range of a sparing table starts from the ordinary table's picks at its top width. It goes through the order from last to first, and takes back each concession that the layout fits without, unless the range above had made it too. It goes straight to a richer alternative that's no wider, if neither holds a choice, so a "short" label that's longer in translation takes no room from anything else. It repeats that until nothing more comes back. NOTES.md has the exact steps.

If no choice is inside another, that finds the arrangement that your order prefers, among all that fit the top width and have no choice richer than in the range above. Of two arrangements, your order prefers the one that does without the latest concession that only one of them makes. Where one choice is inside another, there may be a richer arrangement, or one that your order prefers, that it doesn't find, since choices are taken back one at a time.

Where nothing fits, it goes on showing its last arrangement that did. So `unused()` also lists the concessions that are never needed.

## Reading the table
Both kinds are read in the same ways, and each describes its own arrangements.

| Call | What it gives |
|-|-|
| `ranges` | Each range's `min_width`, `max_width`, `needed_width` and `overflows`, widest first. Both ends are included, and the first has no `max_width`. A range's `has(width)` says whether a width is in it. |
| `range_at(width)` | The range that a width is in. |
| `range_to_show(showing, width, margin)` | The range to show next, without flicker. See below. |
| `alternatives_at(width)` | The alternative that each choice on screen shows. Where nothing fits, it's the narrowest arrangement. |
| `responsible_at(width)` | The content that sets that range's `needed_width`: all of a row, and the widest of a stack. |
| `unused()` | The alternatives that no width shows, such as a "short" label that's longer in translation. |

### Stopping the flicker at a breakpoint
A width that wobbles, as when a scrollbar comes and goes, can cross a breakpoint again and again. Pass `range_to_show` the range that you're showing, and read its answer at its lowest width. With the header above:

```stet
var showing = table.range_at(712)
for width in [727, 712, 735, 736, 719] {
  showing = table.range_to_show(showing, width, margin: 16)
  shown = table.alternatives_at(showing.min_width)
  Console.print("{width}: {shown["search"]}")  // It's "field" at 736, and otherwise "hidden".
}
```
It keeps your range at its own widths, and up to `margin` above them. Otherwise, or if this table has no range just like yours, it gives the range that the width is in. The margin only delays widening: an arrangement that stops fitting is left at once.

If you pass this table's overflowing range, it answers as if you had passed the range just above it, which has the same arrangement. So the answer can be a third range, besides yours and the one that the width is in. A wobble that dips into the overflow doesn't swap the alternatives back and forth, but `overflows` still comes and goes with the width.

## What it costs
Making an ordinary table, and `unused`, take time in proportion to the number of components times the length of the order. For a row of 3,000 choices, each takes under half a second. For 30,000, making it takes 6 to 15 s, and `unused` about 45 s. `range_at` is a binary search, `range_to_show` is three, and the other lookups walk what's on screen.

A sparing table for a row or a stack of 300 choices, with up to four alternatives each, takes under two seconds to make. That covers up to 20 pieces of plain content for each choice, and a choice with a copy in every row. It's for a native build, as are all the times here. Other builds, such as JavaScript, can be slower.

It makes the ordinary table first. Then, for each of its ranges, it measures the layout once and tries each concession that it could take back, in one round or more. A try goes straight to that choice's copies, and adjusts the rows and stacks around them. So the time can grow with the square of the length of the order, times the depth of the nesting.

| Layout | Alternatives for each choice | Ordinary | Sparing |
|-|-|-|-|
| A row of 300 choices | 2 | 0.002 s | 0.01 s |
| A stack of 300 | 2 | 0.002 s | 0.01 s |
| A stack of 300 | 4 | 0.005 s | 0.04 s |
| A stack of 300, with 20 paragraphs after each | 4 | 0.03 s | 0.2 s |
| A stack of 300 rows, each with 20 pieces and a shared choice | 4 | 0.03 s | 0.2 s |
| A stack of 300 | 10 | 0.02 s | 0.3 s |
| 300 stacks, each inside the next | 2 | 0.002 s | 0.2 s |
| 300 stacks, each inside the next | 4 | 0.006 s | 1.1 s |
| A stack of 1,000 | 2 | 0.02 s | 0.1 s |
| A stack of 3,000 | 2 | 0.1 s | 1.2 s |

The stacks have the worst order, with the widest choice last, and times vary twofold from day to day. Copies of a choice inside other choices can take longer than the two seconds. They can add rounds, if each frees the next, and a try that narrows a stack's widest child has to go over all the others.

A sparing table also keeps a copy of the layout, and a number for each choice in each range, which is about 70 MB for 3,000 choices. While it's being made, it needs 32 bytes for each level that each choice is nested in, which was 280 MB for 3,000 choices in 6,000 levels. Its `responsible_at` measures the whole layout, on screen or not, which takes about a millisecond for 300 choices.

Deep nesting can run out of memory or stack. In a native build:
- Every copy of a component counts, so a choice between a row and a stack of the same parts doubles them. Ten such choices, each inside the last, are instant, and twenty took 1.8 GB.
- 10,000 nested rows with a choice in each took 1.6 GB, which grows with the square of the depth.
- With no choices, 100,000 levels worked, and a million panicked.

## What's proved
Both kinds of table accept every layout and order that has none of the problems under "Describing a layout". They refuse any other, both with the same problem, and it's one that the layout or order really has. The calls that describe a layout keep just what they're given.

For every table of either kind, at every width:
- The width is in exactly one range, and `range_at` finds it.
- `alternatives_at` gives each choice on screen one of its alternatives, and lists nothing else. Copies of a choice agree, and one arrangement serves a whole range.
- Drawn that way, the layout needs just the range's `needed_width`. It fits, or else the range is marked as overflowing, and it's marked only when no combination of alternatives fits.
- At a narrower width, no choice shows a richer alternative, even if it was off screen in between.
- Each breakpoint is where the wider arrangement stops fitting, and below it is a narrower arrangement or the overflow. So a concession that saves no width has no breakpoint of its own.
- `responsible_at` gives all of a row and the widest of a stack, in reading order and once for each place. Making any of that content wider would widen the arrangement, and making any other piece narrower wouldn't change its width.
- `unused` lists each alternative that no width shows, once, and no others.

For an ordinary table:
- Nothing is given up before its turn.
- After each entry of the order, every choice takes the narrowest alternative whose turn has come, and the richest if several tie. But it never goes back, and it passes over one that would keep it from reaching its narrowest form, even if that one would have fitted.
- With choices picking that way, the order is followed no further than the width demands, and each entry that narrows the whole layout gets a breakpoint.

For a sparing table:
- At each breakpoint, every change is needed. If any one choice that changed were put back to what it had in the range above, or to an alternative in between, the layout wouldn't fit the new range's top width.
- No choice, on screen or off, has a poorer alternative than the ordinary table picks at that width. So nothing is given up before its turn, or further down the order than the width demands.
- It has the ordinary table's first range, and overflows at just the same widths.
- If no choice is inside another, each range below the first, unless it overflows, shows the arrangement that your order prefers, among all that fit its top width and have no choice richer than in the range above.

For `range_to_show`, on either kind and with any margin:
- It takes this table's overflowing range for the one just above it. It then keeps your range if that's one of this table's, and the width is in it or at most the margin above it. Otherwise it gives the range that the width is in.
- With a margin of 0, it always gives the range that the width is in.
- Asking again with the answer changes nothing.
- The answer's arrangement fits the width that you passed, unless nothing would. Just then, it's marked as overflowing.

And if you pass each answer to the next lookup, with the same margin:
- Narrowing never leads to a wider range.
- If the width wobbles between two values that are at most the margin apart, the alternatives shown stop changing once it has come down to the lower one, even if nothing fits there. If the layout fits there, the range stops changing too.

Making and reading either kind always end, and don't panic unless memory or the stack runs out.

### Where the proofs stop
- They take your widths as given, and measure rows and stacks as the table of calls above says. They can't tell whether your renderer does the same.
- The rule for `responsible_at` is about one arrangement. After a piece of content changes, a new table may choose other arrangements.
- The rules on what's given up are about the range that a width is in. `range_to_show` can keep a concession for up to the margin longer.
- Where one choice is inside another, several arrangements can meet the rules for a sparing table. It's only tested that it shows the one that the steps in NOTES.md give.
- These are only tested too: the order of the entries in `alternatives_at` and `unused`, and the wording of a `Problem`. The times and sizes above were measured by hand.
- That a width isn't negative is checked at run time, where you pass it.

The main claims are in breakpoints.stet, proved.stet and sparing_rules.stet.

The tests also check the rules for both kinds on thousands of random layouts, against slow models and against every combination of alternatives. They check the refusals on random layouts that are often malformed, and run layouts of 3,000 choices through a built program. Two more check that sparing tables for rows and stacks of 300 choices take under two seconds, with and without plain content and a shared choice.

# breakpoints
This package works out the exact widths at which a layout has to change, from the widths of its content. You describe nested rows, stacks and choices, and say what to give up first. You get a table of width ranges, with what to show in each and which content sets each breakpoint. When a translation makes a button longer, you measure it and make the table again.

Add it to a Stet project with `stet add PATH/TO/THIS/FOLDER ui/breakpoints`.

## A first table
- A **choice** is a part that has several **alternatives**, such as a full menu or an icon. You list them from the richest to the poorest.
- A **concession** gives up one alternative, so that its choice can go on to the next. The **order** lists the concessions, starting with the one that you mind least. An alternative's **turn** comes once the order has given up all the richer ones.
- An **arrangement** says which alternative each choice on screen shows.
- A **range** is a run of widths that share one arrangement. Its **top width** is the greatest of them, and the widest range has none.
- A range **overflows** if no arrangement fits it. It then has the same arrangement as the range just above it.

```stet
import ui/breakpoints { Table, alternative, choice, content, row }

fn main() {
  menu = choice("menu", [
    alternative("full", content("links", 400)),
    alternative("icon", content("menu icon", 40)),
  ])

  search = choice("search", [
    alternative("field", content("search field", 200)),
    alternative("hidden", row([])),
  ])

  header = row([content("logo", 100), menu, search], gap: 10)
  table = Table(header, order: ["search", "menu"])

  for range in table.ranges {
    shown = table.alternatives_at(range.min_width).map((name, form) => "{name}={form}")
    causes = table.responsible_at(range.min_width).map(cause => cause.name)
    verdict: Text = if range.overflows { "overflows" } else { shown.join(" ") }
    Console.print("from {range.min_width}: {verdict} ({causes.join(", ")})")
  }
}
```
```text
from 720: menu=full search=field (logo, links, search field)
from 510: menu=full search=hidden (logo, links)
from 150: menu=icon search=hidden (logo, menu icon)
from 0: overflows (logo, menu icon)
```
For a shop's page in English and in German, run `stet run demo/main.stet`.

## Making a table
Widths are whole numbers from 0 up, in any unit, so round your measurements up. A negative width panics, so check a number from outside with `Width.of(n)`.

| Call | What it makes |
|-|-|
| `content(name, min_width)` | This is something that can't get narrower. Describe padding as content too. |
| `row(children, gap: 0)` | The children go side by side. One whose width is 0 is absent, and gets no gap. |
| `stack(children)` | The children go one above another, so it's as wide as the widest. |
| `choice(name, [alternative(name, component), …])` | It shows one alternative. You can use it in several places, and the copies switch together. |
| `Table(layout, order)` | This is an ordinary table. Each entry of `order` names a choice, so a choice with three alternatives is named twice. |
| `Table.sparing(layout, order)` | This is a sparing table, for the same kind of order. |

Both kinds fail with a `Problem` if a choice is empty, a name is unknown or means two things, the order names a choice the wrong number of times, or a row's width doesn't fit in an Int.

**An ordinary table** follows your order just until the layout fits. Use it if the order is a rule, such as "never shorten the body while the menu is still full". It tends to switch at fewer widths, and is much quicker to make for thousands of choices.

A concession that narrows its choice but not the whole layout waits for the next breakpoint, if there is one. A choice passes over an alternative for as long as it's no narrower than the one that's showing. It also passes over one that would keep it from reaching its narrowest form later, even if the page never needs that form, so a later concession may be made in its place.

**A sparing table** gives up only what's in the way. Say that a page stacks a header, a body and a footer, and that the body is last in your order. When the body stops fitting, an ordinary table gives up everything before it too, but a sparing table changes just the body. Use it if the parts of your layout are independent, and you want to show as much as fits.

If several arrangements fit and bring nothing back from a wider range, it takes the one that your order prefers. That's the one that does without the latest concession on which they differ. But it takes concessions back one at a time, by the steps in NOTES.md. So where one choice is inside another, it may miss a richer arrangement, or one that your order prefers.

## Reading a table
| Call | What it gives |
|-|-|
| `ranges` | It lists each range's `min_width`, `max_width`, `needed_width` and `overflows`, widest first. Both ends are included, and `range.has(width)` tests a width. |
| `range_at(width)` | It finds the range that a width is in. |
| `alternatives_at(width)` | It gives the arrangement, as a map from each choice's name to its alternative's. |
| `responsible_at(width)` | It lists the content that sets the range's `needed_width`, in reading order and once for each place. That's all of a row, and the widest of a stack. |
| `unused()` | It lists the alternatives that no width shows, such as a "short" label that's longer in translation. |

### Stopping the flicker at a breakpoint
A width that wobbles, as when a scrollbar comes and goes, can cross a breakpoint again and again. To hold still, pass `range_to_show` the range that you're showing and a margin, and read its answer at its lowest width.

```stet
import ui/breakpoints { Table, alternative, choice, content, row }

fn main() {
  search = choice("search", [
    alternative("field", content("search field", 200)),
    alternative("hidden", row([])),
  ])

  // The field fits from 720 up.
  table = Table(row([content("links", 510), search], gap: 10), order: ["search"])

  var showing = table.range_at(712)
  for width in [727, 712, 735, 736, 719] {
    showing = table.range_to_show(showing, width, margin: 16)
    shown = table.alternatives_at(showing.min_width)
    Console.print("{width}: {shown["search"]}")
  }
}
```
```text
727: hidden
712: hidden
735: hidden
736: field
719: hidden
```
It keeps your range at its own widths, and up to the margin above them. Otherwise, or if this table has no range just like yours, it gives the range that the width is in. So the margin only delays widening, and an arrangement that stops fitting is left at once.

It treats this table's overflowing range as the range just above it, which can therefore be the answer. A wobble that dips into the overflow doesn't swap the alternatives, but `overflows` still comes and goes.

## What's proved
Both kinds accept every layout and order that has none of the problems above. They refuse any other, both with the same problem, which it really has. The calls that describe a layout keep just what they're given. Making and reading a table always end, and don't panic unless memory or the stack runs out.

For either kind, at every width:
- The width is in exactly one range, and `range_at` finds it.
- `alternatives_at` gives each choice on screen one of its alternatives, and lists nothing else. Copies of a choice agree, and one arrangement serves a whole range.
- That arrangement needs just the range's `needed_width`. It fits unless the range overflows, and then no arrangement would.
- At a narrower width, no choice shows a richer alternative, even if it was off screen in between.
- Each breakpoint is where the wider arrangement stops fitting, and below it is a narrower arrangement or the overflow.
- `responsible_at` lists just what's described above. Widening any of that content would widen the arrangement, and narrowing any other wouldn't change its width.
- `unused` lists each alternative that no width shows, once, and no others.

For an ordinary table:
- After each entry of the order, every choice takes the narrowest alternative whose turn has come, and the richest if several tie. But it never goes back, or takes one that would keep it from its narrowest form.
- With choices picking that way, the order is followed no further than the width demands, and each entry that narrows the whole layout gets a breakpoint.

For a sparing table:
- It has the ordinary table's first range, and overflows at the same widths. No choice, on screen or off, is ever poorer than in the ordinary table.
- Every change is needed. If any one choice were put back to what it had in the range above, or to an alternative in between, the layout wouldn't fit the range's top width.
- If no choice is inside another, each later range that doesn't overflow shows the arrangement that your order prefers, among all that fit its top width and have no choice richer than in the range above.

For `range_to_show`:
- It answers as described above, and with a margin of 0 it gives the range that the width is in. Asking again with the answer changes nothing.
- The answer fits the width unless nothing would, and just then it's marked as overflowing.
- If you pass each answer to the next call, with the same margin, narrowing never leads to a wider range. A wobble that's no greater than the margin stops changing the alternatives once it has come down to its lower width. If the layout fits there, the range stops changing too.

These claims are in breakpoints.stet and rules/. They have four limits:
- They can't tell whether your renderer measures rows and stacks as this package does.
- The rule for `responsible_at` is about one arrangement. After a piece of content changes, a new table may choose another.
- The rules on what's given up are about the range that a width is in. `range_to_show` can keep a concession for up to the margin longer.
- That a width isn't negative is checked at run time, where you pass it.

## What's only tested
- Where one choice is inside another, several arrangements can meet the rules for a sparing table. It's only tested that it shows the one that the steps in NOTES.md give.
- The order of the entries in `alternatives_at` and `unused` is only tested, and so is the wording of a `Problem`.
- Scripts check the two-second limit below, and run layouts of 3,000 choices. The other times and sizes were measured by hand.

The tests also check the rules and the refusals on thousands of random layouts, against slow models and against every combination of alternatives.

## Time and memory
These figures are for a native build, and vary twofold from day to day. Other builds, such as JavaScript, can be slower.

Making an ordinary table, and `unused`, take time in proportion to the number of components times the length of the order. For a row of 3,000 choices, each takes under half a second. For 30,000, making it takes 6 to 15 s, and `unused` about 45 s. Finding a range is a binary search, and the other lookups walk what's on screen. The exception is a sparing table's `responsible_at`, which measures the whole layout, in about a millisecond for 300 choices.

A sparing table for a row or a stack of 300 choices, with up to four alternatives each, takes under two seconds to make. That covers up to 20 pieces of plain content for each choice, and a choice with a copy in every row. Copies of a choice inside other choices can take longer. In general, the time can grow with the square of the order's length, times the depth of the nesting. These stacks have the worst order, with the widest choice last:

| Layout | Alternatives for each choice | Ordinary | Sparing |
|-|-|-|-|
| A stack of 300 | 4 | 0.005 s | 0.04 s |
| The same, with 20 paragraphs after each | 4 | 0.03 s | 0.2 s |
| A stack of 300 | 10 | 0.02 s | 0.3 s |
| 300 stacks, each inside the next | 4 | 0.006 s | 1.1 s |
| A stack of 3,000 | 2 | 0.1 s | 1.2 s |

A sparing table keeps a copy of the layout, and a number for each choice in each range, which is about 70 MB for 3,000 choices. While it's being made, it also needs 32 bytes for each level that each choice is nested in, which was 280 MB for 3,000 choices in 6,000 levels.

Deep nesting can run out of memory or stack with either kind:
- Every copy of a component counts, so a choice between a row and a stack of the same parts doubles them. Ten such choices, each inside the last, are instant, and twenty took 1.8 GB.
- 10,000 nested rows with a choice in each took 1.6 GB, which grows with the square of the depth.
- With no choices, 100,000 levels worked, and a million panicked.

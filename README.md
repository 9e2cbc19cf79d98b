# breakpoints
Works out the exact widths at which a layout has to switch arrangements, from the widths of its content. Describe nested rows, stacks and choices, and say what to give up first. You get a table of width ranges, with what to show in each and which content sets each threshold. When a translation makes a button longer, measure it and make the table again.

Add it to a Stet project with `stet add PATH/TO/THIS/FOLDER ui/breakpoints`.

```stet
import ui/breakpoints { Table, alternative, choice, content, row }

fn main() {
  menu = choice("menu", [
    alternative("full", content("links", 400)),
    alternative("icon", content("menu icon", 40)),
  ])

  search = choice("search", [
    alternative("field", content("search field", 200)),
    alternative("hidden", row([])),
  ])

  header = row([content("logo", 100), menu, search], gap: 10)
  table = Table(header, order: ["search", "menu"])

  for range in table.ranges {
    shown = table.alternatives_at(range.min_width).map((name, form) => "{name}={form}")
    causes = table.responsible_at(range.min_width).map(cause => cause.name)
    verdict: Text = if range.overflows { "overflows" } else { shown.join(" ") }
    Console.print("from {range.min_width}: {verdict} ({causes.join(", ")})")
  }
}
```
```text
from 720: menu=full search=field (logo, links, search field)
from 510: menu=full search=hidden (logo, links)
from 150: menu=icon search=hidden (logo, menu icon)
from 0: overflows (logo, menu icon)
```
demo/main.stet does the same for a shop's page in English and in German. Run it with `stet run demo/main.stet`.

## Describing a layout
Widths are whole numbers from 0 up, in any unit. Round measurements up. A negative width is the caller's bug, and panics, so check a number from outside with `Width.of(n)`.

| Call | What it is |
|-|-|
| `content(name, min_width)` | Something that can't get narrower. Describe padding as content too. |
| `row(children, gap: 0)` | Side by side. A child whose width is 0, such as `row([])`, is absent and gets no gap. |
| `stack(children)` | One above another, and as wide as the widest. |
| `choice(name, [alternative(name, component), …])` | One of its alternatives, listed from the richest to the poorest. A choice can be used in several places, and shows the same alternative in all of them. |
| `Table(layout, order)` | The table. Each entry of `order` names a choice and lets it go on to its next alternative, so a choice with three alternatives is named twice. |

The order is followed just until the layout fits. A concession that saves no width is made at the next breakpoint, if there is one. A choice passes over an alternative that's no narrower than the one it's showing, and over one that would keep it from reaching its narrowest form later.

`Table` fails with a `Problem` if a choice is empty, a name is unknown or means two things, the order names a choice the wrong number of times, or a row's width doesn't fit in an Int.

## Reading the table
| Call | What it gives |
|-|-|
| `ranges` | Each range's `min_width`, `max_width`, `needed_width` and `overflows`, widest first. Both ends are included, and the first has no `max_width`. |
| `range_at(width)` | The range that a width is in. |
| `alternatives_at(width)` | The alternative that each choice on screen shows. Where nothing fits, it's the narrowest arrangement. |
| `responsible_at(width)` | The content that sets that range's `needed_width`: all of a row, and the widest of a stack. |
| `unused()` | The alternatives that no width shows, such as a "short" label that's longer in translation. |

Making a table, and `unused`, take time in proportion to the number of components times the length of the order. A table for a row of 3,000 choices takes about 0.1 s to make, and one for 30,000 takes 15 s. `range_at` is a binary search, and the other lookups walk what's on screen. Only the stack limits nesting: 100,000 levels worked in a native build, and a million panicked.

## What's proved
For every table that's made:
- Every width is in exactly one range, and `range_at` finds it.
- One arrangement serves a whole range. It fits at each of those widths, or else the range is marked as overflowing.
- A width is marked as overflowing exactly when no combination of alternatives fits it.
- At a narrower width, no choice picks a richer alternative.
- Each breakpoint is where the wider arrangement stops fitting, and below it is a narrower arrangement or the overflow. So a concession that saves no width has no breakpoint of its own.
- No alternative is given up before its turn, and the order is followed no further than the width demands.

Those are about the alternatives that the table picks. These are only tested:
- Reading the picks out by name in `alternatives_at`, that copies of a choice agree, and just which alternatives are passed over.
- `responsible_at`, `unused`, the calls that describe a layout, and which layouts are refused.

The tests check the rules at every width of thousands of random layouts, and compare the tables with a slow model and with every combination of alternatives. A few indexes are checked at run time.

# breakpoints
Works out the exact widths at which a layout has to switch arrangements, from the widths of its content. Describe nested rows, stacks and choices, and say what to give up first. You get a table of width ranges, with what to show in each and which content sets each threshold. When a translation makes a button longer, measure it and make the table again.

Add it to a Stet project with `stet add PATH/TO/THIS/FOLDER ui/breakpoints`.

```stet
import ui/breakpoints { Table, alternative, choice, content, row }

fn main() {
  menu = choice("menu", [
    alternative("full", content("links", 400)),
    alternative("icon", content("menu icon", 40)),
  ])

  search = choice("search", [
    alternative("field", content("search field", 200)),
    alternative("hidden", row([])),
  ])

  header = row([content("logo", 100), menu, search], gap: 10)
  table = Table(header, order: ["search", "menu"])

  for range in table.ranges {
    shown = table.alternatives_at(range.min_width).map((name, form) => "{name}={form}")
    causes = table.responsible_at(range.min_width).map(cause => cause.name)
    verdict: Text = if range.overflows { "overflows" } else { shown.join(" ") }
    Console.print("from {range.min_width}: {verdict} ({causes.join(", ")})")
  }
}
```
```text
from 720: menu=full search=field (logo, links, search field)
from 510: menu=full search=hidden (logo, links)
from 150: menu=icon search=hidden (logo, menu icon)
from 0: overflows (logo, menu icon)
```
demo/main.stet does the same for a shop's page in English and in German. Run it with `stet run demo/main.stet`.

## Describing a layout
Widths are whole numbers from 0 up, in any unit. Round measurements up. A negative width is the caller's bug, and panics, so check a number from outside with `Width.of(n)`.

| Call | What it is |
|-|-|
| `content(name, min_width)` | Something that can't get narrower. Describe padding as content too. |
| `row(children, gap: 0)` | Side by side. A child whose width is 0, such as `row([])`, is absent and gets no gap. |
| `stack(children)` | One above another, and as wide as the widest. |
| `choice(name, [alternative(name, component), …])` | One of its alternatives, listed from the richest to the poorest. A choice can be used in several places, and shows the same alternative in all of them. |
| `Table(layout, order)` | The table. Each entry of `order` names a choice and lets it go on to its next alternative, so a choice with three alternatives is named twice. |

The order is followed just until the layout fits. A concession that narrows its choice but not the whole layout is made at the next breakpoint, if there is one.

A choice passes over an alternative that's no narrower than the one it's showing, and over one that would keep it from reaching its narrowest form later. It does so even if something else keeps the page too wide to need that form, so a later entry of your order may be used in its place. `unused()` lists the alternatives that are never shown.

`Table` fails with a `Problem` if a choice is empty, a name is unknown or means two things, the order names a choice the wrong number of times, or a row's width doesn't fit in an Int.

## Reading the table
| Call | What it gives |
|-|-|
| `ranges` | Each range's `min_width`, `max_width`, `needed_width` and `overflows`, widest first. Both ends are included, and the first has no `max_width`. A range's `has(width)` says whether a width is in it. |
| `range_at(width)` | The range that a width is in. |
| `alternatives_at(width)` | The alternative that each choice on screen shows. Where nothing fits, it's the narrowest arrangement. |
| `responsible_at(width)` | The content that sets that range's `needed_width`: all of a row, and the widest of a stack. |
| `unused()` | The alternatives that no width shows, such as a "short" label that's longer in translation. |

Making a table, and `unused`, take time in proportion to the number of components times the length of the order. For a row of 3,000 choices, each takes under half a second. For 30,000, making it takes 6 to 15 s, and `unused` about 45 s. `range_at` is a binary search, and the other lookups walk what's on screen.

Deep nesting can run out of memory or stack. In a native build:
- Every copy of a component counts, so a choice between a row and a stack of the same parts doubles them. Ten such choices, each inside the last, are instant, and twenty took 1.8 GB.
- 10,000 nested rows with a choice in each took 1.6 GB, which grows with the square of the depth.
- With no choices, 100,000 levels worked, and a million panicked.

## What's proved
`Table` accepts every layout and order that has none of the problems above. It refuses any other, with a problem that it really has. The calls that describe a layout keep just what they're given.

For every table, at every width:
- The width is in exactly one range, and `range_at` finds it.
- `alternatives_at` gives each choice on screen one of its alternatives, and lists nothing else. Copies of a choice agree, and one arrangement serves a whole range.
- Drawn that way, the layout needs just the range's `needed_width`. It fits, or else the range is marked as overflowing, and it's marked only when no combination of alternatives fits.
- At a narrower width, no choice shows a richer alternative, even if it was off screen in between.
- Each breakpoint is where the wider arrangement stops fitting, and below it is a narrower arrangement or the overflow. So a concession that saves no width has no breakpoint of its own.
- Nothing is given up before its turn. After each entry of the order, a choice takes the narrowest of the alternatives that are open to it, and the richest if several tie. One is open if its turn has come, it's no richer than the one before, and it wouldn't keep the choice from its narrowest form.
- With choices picking that way, the order is followed no further than the width demands, and each entry that narrows the whole layout gets a breakpoint. An alternative that's passed over gets none, even if it would have fitted.
- `responsible_at` gives all of a row and the widest of a stack, in reading order and once for each place. Making any of that content wider would widen the arrangement, and making any other piece narrower wouldn't change its width.
- `unused` lists each alternative that no width shows, once, and no others.

Making and reading a table always end, and don't panic unless memory or the stack runs out.

### Where the proofs stop
- They take your widths as given, and measure rows and stacks as the table of calls above says. They can't tell whether your renderer does the same.
- The claims on content are about one arrangement. After a piece of content changes, a new table may choose other arrangements.
- These are only tested: the order of the entries in `alternatives_at` and `unused`, and the wording of a `Problem`. The times and sizes above were measured by hand.
- That a width isn't negative is checked at run time, where you pass it.

The main claims are in breakpoints.stet and proved.stet.

The tests also check the rules at every width of thousands of random layouts, against a slow model and against every combination of alternatives. They check the refusals on random layouts that are often malformed, and run layouts of 3,000 choices through a built program.

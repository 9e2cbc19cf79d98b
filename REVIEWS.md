# Reviews

## 2027-01-07, at 9183a21
Two bugs, and two gaps for the owner to decide. No table had a wrong range or arrangement.

### Bugs
**1. With `range_to_show`, the arrangement still flickers if the wobble dips into the overflow.**

```stet
menu = choice("menu", [
  alternative("full", content("links", 400)),
  alternative("icon", content("menu icon", 40)),
])

help = choice("help", [
  alternative("word", content("Help", 36)),
  alternative("icon", content("help icon", 28)),
])

table = Table(row([content("logo", 100), menu, help], gap: 10), order: ["menu", "help"])
var showing = table.range_at(197)
for width in [182, 197, 182, 197, 182] {
  showing = table.range_to_show(showing, width, margin: 16)
  Console.print(table.alternatives_at(showing.min_width)["help"])
}
```
- **Input:** the above, which is a scrollbar of 15 that comes and goes. The ranges are 556 and up, 196 to 555, 188 to 195, and 0 to 187, which overflows.
- **Right answer:** `icon` every time. 197 is 10 above the range that's showing, so the ticket keeps that range. NOTES.md's question 2 makes an exception for the overflowing range, but on the ground that "only `overflows` can flicker there".
- **What it did:** `icon`, `word`, `icon`, `word`, `icon`, on both kinds of table. That's the flicker that the ticket asks to stop, and a larger margin doesn't help. It needs only a last concession that saves less than the wobble.

**2. A sparing table for a stack of 300 choices takes over two seconds if its rows share a choice.**
- **Input:** a stack of 299 rows. Row i, from 0, has a choice `s{i}` among content of 1200 + i, 900 + i, 600 + i and 300 + i, then 20 pieces of content of 10, and then a copy of one choice `b` between 20 and 10. The order names `s0` three times, then `s1`, and so on, and `b` last.
- **Right answer:** under two seconds, by the ticket and the last line of NOTES.md. It isn't among README.md's slower extremes, since no choice is inside another.
- **What it did:** 4.1 to 4.9 s in a native build, and 2.6 to 2.7 s with 10 pieces in each row. With plain content in place of `b`, those took 0.4 s and 0.3 s. The ordinary table took 0.02 s.

### For the owner to decide
Both are open questions in NOTES.md.
- **Should the margin keep the overflowing range?** It matters more than NOTES.md says. At 197 in bug 1, keeping that range breaks rule 3, and giving 188 to 195 breaks rule 12, so a steady arrangement needs one of them to give way. Even where the arrangement is steady, a page that shows a scrollbar or a warning when `overflows` is true will see that flicker.
- **Should the margin count below a range?** The ticket says "outside it", but only widths above are kept. So the first dip below a breakpoint switches at once, and then stays. I'd leave it, since the other reading draws content that doesn't fit.

### What I tried
All of it ran in a separate project that added this package with `stet add`.
- README.md's two examples print what it says.
- Both kinds of table, on 30,000 random layouts, against a new model of the rules in README.md and NOTES.md. They had nested and shared choices, ties, zero widths, "short" labels that are longer, names outside ASCII, and widths near the largest Int. The ranges, alternatives, responsible content, unused alternatives, their order, and runs of `range_to_show` all agreed, as did 778 refusals of a row that's too wide.
- An empty row, an empty choice, unknown and clashing names, a miscounted order, and the largest width and margin. A negative width panics, as README.md says.
- The gaps that README.md names. A dead end is passed over even where the page has room for it, which the owner has accepted. I looked for a richer arrangement that a sparing table misses, in my model's tables of 65,000 small layouts, and found none.
- Times for about 30 rows and stacks of 300 choices, with other orders, ties, larger alternatives and shared choices. Only those with shared choices took over two seconds.

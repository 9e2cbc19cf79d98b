# Reviews

## 2027-01-07, at 9183a21
Two bugs, and two gaps for the owner to decide. No table had a wrong range or arrangement.

### Bugs
**1. With `range_to_show`, the arrangement still flickers if the wobble dips into the overflow.**

```stet
menu = choice("menu", [
  alternative("full", content("links", 400)),
  alternative("icon", content("menu icon", 40)),
])

help = choice("help", [
  alternative("word", content("Help", 36)),
  alternative("icon", content("help icon", 28)),
])

table = Table(row([content("logo", 100), menu, help], gap: 10), order: ["menu", "help"])
var showing = table.range_at(197)
for width in [182, 197, 182, 197, 182] {
  showing = table.range_to_show(showing, width, margin: 16)
  Console.print(table.alternatives_at(showing.min_width)["help"])
}
```
- **Input:** the above, which is a scrollbar of 15 that comes and goes. The ranges are 556 and up, 196 to 555, 188 to 195, and 0 to 187, which overflows.
- **Right answer:** `icon` every time. 197 is 10 above the range that's showing, so the ticket keeps that range. NOTES.md's question 2 makes an exception for the overflowing range, but on the ground that "only `overflows` can flicker there".
- **What it did:** `icon`, `word`, `icon`, `word`, `icon`, on both kinds of table. That's the flicker that the ticket asks to stop, and a larger margin doesn't help. It needs only a last concession that saves less than the wobble.

**2. A sparing table for a stack of 300 choices takes over two seconds if its rows share a choice.**
- **Input:** a stack of 299 rows. Row i, from 0, has a choice `s{i}` among content of 1200 + i, 900 + i, 600 + i and 300 + i, then 20 pieces of content of 10, and then a copy of one choice `b` between 20 and 10. The order names `s0` three times, then `s1`, and so on, and `b` last.
- **Right answer:** under two seconds, by the ticket and the last line of NOTES.md. It isn't among README.md's slower extremes, since no choice is inside another.
- **What it did:** 4.1 to 4.9 s in a native build, and 2.6 to 2.7 s with 10 pieces in each row. With plain content in place of `b`, those took 0.4 s and 0.3 s. The ordinary table took 0.02 s.

### For the owner to decide
Both are open questions in NOTES.md.
- **Should the margin keep the overflowing range?** It matters more than NOTES.md says. At 197 in bug 1, keeping that range breaks rule 3, and giving 188 to 195 breaks rule 12, so a steady arrangement needs one of them to give way. Even where the arrangement is steady, a page that shows a scrollbar or a warning when `overflows` is true will see that flicker.
- **Should the margin count below a range?** The ticket says "outside it", but only widths above are kept. So the first dip below a breakpoint switches at once, and then stays. I'd leave it, since the other reading draws content that doesn't fit.

### What I tried
All of it ran in a separate project that added this package with `stet add`.
- README.md's two examples print what it says.
- Both kinds of table, on 30,000 random layouts, against a new model of the rules in README.md and NOTES.md. They had nested and shared choices, ties, zero widths, "short" labels that are longer, names outside ASCII, and widths near the largest Int. The ranges, alternatives, responsible content, unused alternatives, their order, and runs of `range_to_show` all agreed, as did 778 refusals of a row that's too wide.
- An empty row, an empty choice, unknown and clashing names, a miscounted order, and the largest width and margin. A negative width panics, as README.md says.
- The gaps that README.md names. A dead end is passed over even where the page has room for it, which the owner has accepted. I looked for a richer arrangement that a sparing table misses, in my model's tables of 65,000 small layouts, and found none.
- Times for about 30 rows and stacks of 300 choices, with other orders, ties, larger alternatives and shared choices. Only those with shared choices took over two seconds.

## 2027-01-07, at b7aee26
A second look at the same code, so the two bugs above still stand. It found one more bug, and two gaps for the owner to decide. The first gap is likelier to hurt a user than the bug is.

### Bug
**A sparing table for a stack of 300 choices takes over two seconds if the stack also holds plain content.** Unlike bug 2 above, it needs no shared choice.
- **Input:** one stack, like a long article. For each i from 0 to 299, it has a choice `s{i}` among content of 1200 + i, 900 + i, 600 + i and 300 + i, and then 10 paragraphs, each a piece of content of 200. The order names `s0` three times, then `s1`, and so on.
- **Right answer:** under two seconds, by the ticket and the last line of NOTES.md. It's a stack of 300 choices with four alternatives each, and isn't among README.md's slower extremes.
- **What it did:** 2.4 to 2.9 s in a native build, and 4.3 to 5.5 s with 20 paragraphs after each choice. With each choice and its paragraphs wrapped in a stack of their own, which is the same page, those took 0.3 to 0.4 s and 0.5 to 0.6 s. The ordinary table took 0.02 s.

### For the owner to decide
**1. Should a label that's never shown make a sparing table go against the order?** It can today, when a translation makes a "short" label longer than the long one.

```stet
fn forms(name: Str, widths: [Int]) -> Component {
  choice(name, widths.map(width => alternative("{width}", content(name, width))))
}

header = row([forms("help", [90, 30]), forms("buy", [160, 250, 40]), forms("menu", [400, 40])])
page = stack([header, forms("body", [800, 100])])
table = Table.sparing(page, ["help", "buy", "menu", "buy", "body"])
```
- **What it does:** from 590 to 649, the menu is an icon (40), and help is still long (90).
- **What I'd expect:** the full menu, and help short. That needs 590, so it fits, and help is first in the order. README.md says that "your order then settles what goes when there's more than one way to fit".
- **What changes it:** the full menu stays down to 590 if buy's 250 is 120, or if the header is a table by itself. Yet `unused()` lists the 250 as never shown, and the body is already short from 799 down.
- **Why it isn't listed as a bug:** it's just what your three steps in NOTES.md give, so mending it means changing them. Until then, that sentence of README.md holds only with an exception, which it doesn't name.
- **How often:** in 3 of 10,000 random layouts whose alternatives had any widths, and in none of 10,000 whose alternatives never got wider. Neither set had nested or shared choices.

**2. Do the two seconds hold for a program built as JavaScript?** README.md's times are native, but the promise doesn't say, and a web page would run the JavaScript. On node, the stack in the bug took 0.7 s with no paragraphs, 2.3 to 2.4 s with 3 after each choice, and 5.7 s with 10. The rows and flat stacks of test/sparing.stet took at most 1.2 s.

### What I tried
All of it ran in a separate project that added this package with `stet add`, apart from the last line.
- A JavaScript build on node against a native one, on 20,000 random layouts with nested and shared choices, half of them with widths that can pass 2^53. Both kinds gave the same ranges, alternatives, responsible content, unused alternatives and refusals, as did `range_to_show` with a huge width and margin. I didn't try a browser.
- Each range of a sparing table against every combination of alternatives that's no richer than the range above, on the two sets of layouts in gap 1. It never missed a richer arrangement that fits. Gap 1 was the only kind of difference: another arrangement fitted, and the order preferred it.
- Other shapes, in a native build. A row of 300 choices among 3,000 pieces of content, a row of 300 stacks, a row of 299 choices inside a stack, 200 tabs that drop off one at a time, and 1,000 choices each inside the last all took under half a second for a sparing table. A grid of 2,000 rows that share 30 columns took 2.1 s. Both kinds can be made and read at 100,000 levels with no choices.
- A choice with one alternative, a choice inside one of the same name, and the wording of the refusals.
- In a fresh clone, the demo runs, and `stet release` passes.

// Checks which layouts are refused, and why.

import breakpoints { Component, Miscount, Table, Width, alternative, choice, content, row }
import ../helpers { TableKind, fits, outline, overflows_below }
import ../parts { label }

test "a choice needs an alternative, and a turn for each one but the last" {
  expect Table(choice("a", []), []) fails :no_alternatives("a")
  expect outline(Table(choice("a", [alternative("only", row([]))]), [])) == ["0 and up: a=only"]
  expect Table(label("a", 2, 1), []) fails :miscounted(Miscount {
    choice: "a",
    expected: 1,
    found: 0,
  })

  expect Table(label("a", 2, 1), ["a", "a"]) fails :miscounted(Miscount {
    expected: 1,
    found: 2,
    ..,
  })
}

test "a name has to mean one thing" {
  twice = choice("a", [alternative("x", content("one", 2)), alternative("x", content("two", 1))])
  expect Table(twice, ["a"]) fails :repeated_alternative("a")
  expect Table(row([label("a", 9, 1), label("a", 9, 2)]), ["a"]) fails :conflicting_choices("a")
  nested = choice("a", [alternative("long", label("a", 2, 1)), alternative("short", row([]))])
  expect Table(nested, ["a"]) fails :conflicting_choices("a")
  expect Table(label("a", 2, 1), ["a", "long a"]) fails :unknown_choice("long a")
}

fn narrow_or_huge(extra: Width) -> Component {
  huge = row([content("largest", Int.max_value()), content("extra", extra)])
  choice("a", [alternative("narrow", content("narrow", 10)), alternative("huge", huge)])
}

test "a row that's too wide is refused even if no width would show it" {
  kind = each(TableKind.all)
  expect kind.table(narrow_or_huge(1), ["a"]) fails :too_wide

  table = kind.table(narrow_or_huge(0), ["a"])
  expect table.ranges == [fits(10, none), overflows_below(10)]
  expect table.unused() == [("a", "huge")]
}

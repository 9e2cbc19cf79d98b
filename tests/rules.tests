// Checks the rules in NOTES.md on random layouts, at every width, through the public calls alone.

import breakpoints { Content, Table, Width }
import ./sketch { Picks, Sample, Sketch, sample }

// Tries many layouts for each generated seed.
fn on_many_layouts(seed: u64, check: fn(Sample, Table)) {
  for offset in 0..20 {
    made = sample(seed *% 20 +% u64(offset))
    check(made, Table(made.layout.component(), made.order))
  }
}

// Tries each of those at each width up to one past the richest layout's.
fn at_every_width(seed: u64, check: fn(Sample, Table, Width)) {
  on_many_layouts(seed, (made, table) => {
    for width in 0..=table.ranges[0].min_width + 1 { check(made, table, width) }
  })
}

fn picks_at(table: Table, width: Width) -> Picks {
  Map.of_pairs(table.alternatives_at(width).map((name, picked) => {
    (name, picked.to_int() else panic("alternatives are named for their positions"))
  }))
}

test "every width is in exactly one range" (seed: u64) {
  at_every_width(seed, (_, table, width) => {
    expect table.ranges.filter(range => range.has(width)) == [table.range_at(width)]
    expect table.ranges.all(range => range.has(range.min_width))
  })
}

test "an arrangement fits throughout its range, or is marked as overflowing" (seed: u64) {
  at_every_width(seed, (made, table, width) => {
    range = table.range_at(width)
    picks = picks_at(table, width)
    expect picks == picks_at(table, range.min_width)
    expect made.layout.measure(picks) == range.needed_width
    expect range.overflows == (range.needed_width > width)
  })
}

test "a width overflows only if no combination fits" (seed: u64) {
  at_every_width(seed, (made, table, width) => {
    // The last range is the only one that can overflow, and it has the narrowest arrangement.
    if width > 0 {
      expect not table.range_at(width).overflows or table.range_at(width) == table.range_at(0)
    } else {
      expect made.all_picks().map(picks => made.layout.measure(picks)).min()
        == table.range_at(0).needed_width
    }
  })
}

test "narrowing never restores a richer alternative" (seed: u64) {
  at_every_width(seed, (_, table, width) => {
    // A choice can go off screen and come back, so this compares with all the wider ranges.
    for wider in table.ranges.filter(range => range.min_width > width) {
      before = picks_at(table, wider.min_width)
      expect picks_at(table, width).all((name, pick) => pick >= (before.get(name) else pick))
    }
  })
}

test "the layout switches only when it stops fitting, and to something narrower" (seed: u64) {
  at_every_width(seed, (made, table, width) => {
    if table.range_at(width) == table.range_at(width + 1) { return }
    expect made.layout.measure(picks_at(table, width + 1)) == width + 1
    if table.range_at(width).overflows {
      expect picks_at(table, width) == picks_at(table, width + 1)
    } else {
      expect made.layout.measure(picks_at(table, width)) <= width
    }
  })
}

test "the content that's named is just that which would move the threshold" (seed: u64) {
  at_every_width(seed, (made, table, width) => {
    picks = picks_at(table, width)
    var expected = List<Content>()
    for position, part in made.layout.on_screen(picks).filter(shown => shown is :leaf(_, _)) {
      if part is :leaf(name, size) and size > 0 and made.layout.depends_on(picks, position) {
        expected.push(Content { name, min_width: size })
      }
    }

    expect table.responsible_at(width) == expected
  })
}

test "the unused alternatives are those that no width shows, each listed once" (seed: u64) {
  on_many_layouts(seed, (made, table) => {
    var expected = List<(Text, Text)>()
    for named in made.layout.alternatives() { expected.push_unique(named) }
    for width in 0..=made.layout.measure(made.all_picks()[0]) {
      shown = table.alternatives_at(width)
      expected.retain(((name, form)) => shown.get(name) != form)
    }

    expect table.unused() == expected
  })
}

// Goes down the order until the layout fits or is as narrow as it can be, a turn at a time.
fn follow_order(made: Sample, width: Width) -> Picks {
  all = made.all_picks()
  var picks = all[0]
  for done in 1..=made.order.size {
    if made.layout.measure(picks) <= max(width, least_width(made.layout, all)) { break }
    for inner_first in made.choices {
      :either(name, options) = inner_first else panic("only choices are listed")
      turns = made.order[..done].count(turn => turn == name)
      least = least_width(inner_first, all)
      for at in picks[name] + 1..=turns {
        is_dead_end = options[at..].all(option => least_width(option, all) > least)
        if not is_dead_end and options[at].measure(picks) < inner_first.measure(picks) {
          picks[name] = at
        }
      }
    }
  }

  picks
}

fn least_width(sketch: Sketch, all: [Picks]) -> Int {
  all.map(picks => sketch.measure(picks)).min() else panic("there's always a combination")
}

test "the table agrees with following the order by hand" (seed: u64) {
  at_every_width(seed, (made, table, width) => {
    if width != table.range_at(width).min_width { return }
    picks = follow_order(made, width)
    expected = made.layout.on_screen(picks).filter_map(part => {
      :either(name, _) = part else return none
      (name, "{picks[name]}")
    })

    expect table.alternatives_at(width).entry_list() == Map.of_pairs(expected).entry_list()
  })
}

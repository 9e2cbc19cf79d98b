// Checks the rules in NOTES.md on random layouts, at every width, through the public calls alone.

import breakpoints { Content, Range, Table, Width }
import ./sketch { Picks, Sample, Sketch, flat_sample, sample }

// Makes many layouts for each generated seed.
fn samples(seed: u64) -> List<Sample> {
  List.filled_by(20, offset => sample(seed *% 20 +% u64(offset)))
}

fn flat_samples(seed: u64) -> List<Sample> {
  List.filled_by(20, offset => flat_sample(seed *% 20 +% u64(offset)))
}

fn ordinary_table(made: Sample) -> Table { Table(made.layout.component(), made.order) }
fn sparing_table(made: Sample) -> Table { Table.sparing(made.layout.component(), made.order) }

// Tries both kinds of table for each of those.
fn on_many_layouts(seed: u64, check: fn(Sample, Table)) {
  for made in samples(seed) {
    check(made, ordinary_table(made))
    check(made, sparing_table(made))
  }
}

// Tries each of those at each width up to one past the richest layout's.
fn at_every_width(seed: u64, check: fn(Sample, Table, Width)) {
  on_many_layouts(seed, (made, table) => {
    for width in 0..=table.ranges[0].min_width + 1 { check(made, table, width) }
  })
}

fn picks_at(table: Table, width: Width) -> Picks {
  Map.of_pairs(table.alternatives_at(width).map((name, picked) => {
    (name, picked.to_int() else panic("alternatives are named for their positions"))
  }))
}

test "every width is in exactly one range" (seed: u64) {
  at_every_width(seed, (_, table, width) => {
    expect table.ranges.filter(range => range.has(width)) == [table.range_at(width)]
    expect table.ranges.all(range => range.has(range.min_width))
  })
}

test "an arrangement fits throughout its range, or is marked as overflowing" (seed: u64) {
  at_every_width(seed, (made, table, width) => {
    range = table.range_at(width)
    picks = picks_at(table, width)
    expect picks == picks_at(table, range.min_width)
    expect made.layout.measure(picks) == range.needed_width
    expect range.overflows == (range.needed_width > width)
  })
}

test "a width overflows only if no combination fits" (seed: u64) {
  at_every_width(seed, (made, table, width) => {
    // The last range is the only one that can overflow, and it has the narrowest arrangement.
    if width > 0 {
      expect not table.range_at(width).overflows or table.range_at(width) == table.range_at(0)
    } else {
      expect made.all_picks().map(picks => made.layout.measure(picks)).min()
        == table.range_at(0).needed_width
    }
  })
}

test "narrowing never restores a richer alternative" (seed: u64) {
  at_every_width(seed, (_, table, width) => {
    // A choice can go off screen and come back, so this compares with all the wider ranges.
    for wider in table.ranges.filter(range => range.min_width > width) {
      before = picks_at(table, wider.min_width)
      expect picks_at(table, width).all((name, pick) => pick >= (before.get(name) else pick))
    }
  })
}

test "the layout switches only when it stops fitting, and to something narrower" (seed: u64) {
  at_every_width(seed, (made, table, width) => {
    if table.range_at(width) == table.range_at(width + 1) { return }
    expect made.layout.measure(picks_at(table, width + 1)) == width + 1
    if table.range_at(width).overflows {
      expect picks_at(table, width) == picks_at(table, width + 1)
    } else {
      expect made.layout.measure(picks_at(table, width)) <= width
    }
  })
}

test "the content that's named is just that which would move the threshold" (seed: u64) {
  at_every_width(seed, (made, table, width) => {
    picks = picks_at(table, width)
    var expected = List<Content>()
    for position, part in made.layout.on_screen(picks).filter(shown => shown is :leaf(_, _)) {
      if part is :leaf(name, size) and size > 0 and made.layout.depends_on(picks, position) {
        expected.push(Content { name, min_width: size })
      }
    }

    expect table.responsible_at(width) == expected
  })
}

test "the unused alternatives are those that no width shows, each listed once" (seed: u64) {
  on_many_layouts(seed, (made, table) => {
    var expected = List<(Text, Text)>()
    for named in made.layout.alternatives() { expected.push_unique(named) }
    for width in 0..=made.layout.measure(made.all_picks()[0]) {
      shown = table.alternatives_at(width)
      expected.retain(((name, form)) => shown.get(name) != form)
    }

    expect table.unused() == expected
  })
}

// Goes down the order until the layout fits or is as narrow as it can be, a turn at a time.
fn follow_order(made: Sample, width: Width) -> Picks {
  all = made.all_picks()
  var picks = all[0]
  for done in 1..=made.order.size {
    if made.layout.measure(picks) <= max(width, least_width(made.layout, all)) { break }
    for inner_first in made.choices {
      :either(name, options) = inner_first else panic("only choices are listed")
      turns = made.order[..done].count(turn => turn == name)
      least = least_width(inner_first, all)
      for at in picks[name] + 1..=turns {
        is_dead_end = options[at..].all(option => least_width(option, all) > least)
        if not is_dead_end and options[at].measure(picks) < inner_first.measure(picks) {
          picks[name] = at
        }
      }
    }
  }

  picks
}

fn least_width(sketch: Sketch, all: [Picks]) -> Int {
  all.map(picks => sketch.measure(picks)).min() else panic("there's always a combination")
}

// Lists what `alternatives_at` should give for some picks.
fn on_screen(made: Sample, picks: Picks) -> List<(Text, Text)> {
  named = made.layout.on_screen(picks).filter_map(part => {
    :either(name, _) = part else return none
    (name, "{picks[name]}")
  })

  Map.of_pairs(named).into_list()
}

test "the table agrees with following the order by hand" (seed: u64) {
  for made in samples(seed) {
    table = ordinary_table(made)
    for range in table.ranges {
      expect table.alternatives_at(range.min_width).into_list()
        == on_screen(made, follow_order(made, range.min_width))
    }
  }
}

// Returns the alternative that step 2 in NOTES.md tries, when the one at `position` is up for
// taking back.
fn try_in_place_of(made: Sample, name: Str, position: Int, above: Picks) -> Int {
  found = made.choices.first_where(known => known is :either(own, _) and own == name)
  some(:either(_, options)) = found else panic("the order names only choices")
  if not options[position].alternatives().is_empty() { return position }

  var plain = List<(Int, Int)>()
  for at in above[name]..=position {
    if options[at].alternatives().is_empty() { plain.push((options[at].measure(above), at)) }
  }

  plain.sorted()[0].1
}

// Finds a sparing range's picks by the three steps in NOTES.md.
fn take_back(made: Sample, above: Picks, top: Width) -> Picks {
  var picks = follow_order(made, top)
  loop {
    before = copy picks
    for at, name in reverse made.order {
      nth = made.order[..at + 1].count(turn => turn == name)
      if not (picks[name] > nth - 1 >= above[name]) { continue }

      var tried = copy picks
      tried[name] = try_in_place_of(made, name, nth - 1, above)
      if made.layout.measure(tried) <= top { picks = tried }
    }

    if picks == before { return picks }
  }
}

// Lists the picks of each sparing range that fits, widest first, with those that are off screen.
fn spare_by_hand(made: Sample) -> List<Picks> {
  var all: List<Picks> = [made.all_picks()[0]]
  loop {
    above = all[all.size - 1]
    top = made.layout.measure(above) - 1
    if top < 0 or made.layout.measure(follow_order(made, top)) > top { return all }
    all.push(take_back(made, above, top))
  }
}

test "a sparing table agrees with taking concessions back by hand" (seed: u64) {
  for made in samples(seed) {
    table = sparing_table(made)
    expected = spare_by_hand(made)
    expect table.ranges.count(range => not range.overflows) == expected.size
    for at, picks in expected {
      expect table.ranges[at].min_width == made.layout.measure(picks)
      expect table.alternatives_at(table.ranges[at].min_width).into_list() == on_screen(made, picks)
    }
  }
}

// Says whether an arrangement makes each concession, from the last in the order to the first. Of
// two such lists, the order prefers the lesser.
fn concessions_made(made: Sample, picks: Picks) -> List<Bool> {
  List
    .filled_by(made.order.size, at => {
      picks[made.order[at]] > made.order[..at].count(turn => turn == made.order[at])
    })
    .reversed()
}

test "with no choice inside another, a sparing range shows what the order prefers" (seed: u64) {
  for made in flat_samples(seed) {
    table = sparing_table(made)
    var allowed = made.all_picks()
    for range in table.ranges.filter(range => not range.overflows) {
      top = range.max_width else continue
      above = picks_at(table, top + 1)
      allowed.retain(picks => {
        picks.all((name, pick) => pick >= above[name]) and made.layout.measure(picks) <= top
      })

      expect allowed.min_by(picks => concessions_made(made, picks)) == picks_at(table, top)
    }
  }
}

test "at each breakpoint of a sparing table, every change is needed" (seed: u64) {
  for made in samples(seed) {
    table = sparing_table(made)

    // A choice that's off screen has no reason to change, so it keeps what it last showed.
    var above = made.all_picks()[0]
    for range in table.ranges {
      top = range.max_width else continue
      var picks = copy above
      for name, pick in picks_at(table, top) { picks[name] = pick }
      for name, pick in picks {
        for richer in above[name]..pick {
          var tried = copy picks
          tried[name] = richer
          expect made.layout.measure(tried) > top
        }
      }

      above = picks
    }
  }
}

test "a sparing table is never poorer than the ordinary one, and overflows with it" (seed: u64) {
  for made in samples(seed) {
    (ordinary, sparing) = (ordinary_table(made), sparing_table(made))
    expect sparing.ranges[0] == ordinary.ranges[0]
    for width in 0..=ordinary.ranges[0].min_width {
      expect sparing.range_at(width).overflows == ordinary.range_at(width).overflows
    }

    // Neither changes between these widths.
    for width in (ordinary.ranges + sparing.ranges).map(range => range.min_width) {
      picks = follow_order(made, width)
      expect picks_at(sparing, width).all((name, pick) => pick <= picks[name])
    }
  }
}

// Finds the range to show by trying each width within the margin, and measuring what would be kept.
fn keep_by_hand(made: Sample, table: Table, showing: Range, width: Width, margin: Width) -> Range {
  current = table.range_at(width)
  position = table.ranges.find(showing) else return current
  passed = if showing.overflows { table.ranges[position - 1] } else { showing }
  for near in max(width - margin, 0)..=width + margin {
    if passed.has(near) {
      fits = made.layout.measure(picks_at(table, passed.min_width)) <= width
      return if fits { passed } else { current }
    }
  }

  current
}

test "the range to show agrees with trying each width in the margin" (seed: u64) {
  on_many_layouts(seed, (made, table) => {
    // The two kinds of table have some ranges in common, and some that the other lacks.
    for showing in ordinary_table(made).ranges + sparing_table(made).ranges {
      for margin in [0, 1, 5] {
        // An overflowing range's margin starts from the top of the range just above it.
        top = table.range_at(showing.needed_width).max_width else showing.needed_width
        for edge in Set.of([showing.min_width, showing.max_width else showing.min_width, top]) {
          for width in max(edge - margin - 1, 0)..=edge + margin + 1 {
            answer = table.range_to_show(showing, width, margin)
            expect answer == keep_by_hand(made, table, showing, width, margin)
            expect table.range_to_show(answer, width, margin) == answer
          }
        }
      }
    }
  })
}

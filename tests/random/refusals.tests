// Checks which layouts are refused, and why, on random ones that are often malformed.

import breakpoints {
  Component, Miscount, Problem, Table, Width, alternative, choice, content, row, stack,
}
import random
import ../helpers { TableKind }

// Unlike a Sketch, a draft can have any names and any number of alternatives.
type Draft =
  | leaf(Width)
  | across(List<Draft>, Width)
  | down(List<Draft>)
  | either(Text, List<(Text, Draft)>)

type Generator { rng: random.Rng, choices: List<Draft> = [] }

// Makes a layout and its order. Each kind of mistake is rare, so that many have one or none.
fn drafted(seed: u64) -> (Draft, List<Text>) {
  var generator = Generator { rng: random.new(seed) }
  layout = Draft.across(generator.several(3), generator.width())
  var order = List<Text>()
  for made in generator.choices {
    if made is :either(name, options) and not order.has(name) {
      order.grow_by(max(options.size - 1, 0), name)
    }
  }

  generator.rng.shuffle(edit order)
  if generator.rng.chance(0.1) { _ = order.pop() }
  if generator.rng.chance(0.2) { order.push("choice {generator.rng.below(4)}") }
  (layout, order)
}

// Two of the large widths add up to about the largest Int, on one side of it or the other.
fn Generator.width(edit self) -> Width {
  @rng.below(3) + if @rng.chance(0.15) { Int.max_value() / 2 - 1 } else { 0 }
}

fn Generator.several(edit self, depth: Int) -> List<Draft> {
  count = if @rng.chance(0.05) { 0 } else { @rng.between(1, 3) }
  var parts = List<Draft>()
  for _ in 0..count { parts.push(@draft(depth - 1)) }
  parts
}

fn Generator.draft(edit self, depth: Int) -> Draft {
  max_depth 8

  match if depth == 0 { 0 } else { @rng.below(7) } {
    0 | 1 => :leaf(@width())
    2 => :across(@several(depth), @width())
    3 => :down(@several(depth))
    4 => @rng.choice(@choices) else :down([])
    else => {
      var options = List<(Text, Draft)>()
      for at, part in @several(depth) { options.push(("form {@rarely_less(at)}", part)) }
      made: Draft = :either("choice {@rarely_less(@choices.size)}", options)
      @choices.push(made)
      made
    }
  }
}

fn Generator.rarely_less(edit self, number: Int) -> Int {
  if @rng.chance(0.1) { @rng.between(0, number) } else { number }
}

fn Draft.component(self) -> Component {
  match self {
    :leaf(width) => content("leaf", width)
    :across(parts, gap) => row(parts.map(part => part.component()), gap)
    :down(parts) => stack(parts.map(part => part.component()))
    :either(name, options) => {
      choice(name, options.map(((form, part)) => alternative(form, part.component())))
    }
  }
}

fn Draft.everything(self) -> List<Draft> {
  inside: List<Draft> = match self {
    :leaf(_) => []
    :across(parts, _) | :down(parts) => parts.flat_map(part => part.everything())
    :either(_, options) => options.flat_map(((_, part)) => part.everything())
  }

  [self] + inside
}

// The width with every choice on its first alternative.
fn Draft.richest(self) -> i128 {
  match self {
    :leaf(width) => width
    :across(parts, gap) => {
      present = parts.map(part => part.richest()).filter(width => width > 0)
      present.sum() + i128(gap) * max(present.size - 1, 0)
    }
    :down(parts) => parts.map(part => part.richest()).max() else 0
    :either(_, options) => if options.first() is some((_, part)) { part.richest() } else { 0 }
  }
}

// Lists all that's wrong, by README.md's rules.
fn problems(layout: Draft, order: [Text]) -> List<Problem> {
  all = layout.everything()
  var found = List<Problem>()
  for part in all {
    if part.richest() > Int.max_value() { found.push(:too_wide) }
    :either(name, options) = part else continue
    turns = order.count(turn => turn == name)
    if options.is_empty() {
      found.push(:no_alternatives(name))
    } else if turns != options.size - 1 {
      found.push(:miscounted(Miscount { choice: name, expected: options.size - 1, found: turns }))
    }

    if options.any(one => options.count(other => other.0 == one.0) > 1) {
      found.push(:repeated_alternative(name))
    }

    if all.any(other => other.is_named(name) and other != part) {
      found.push(:conflicting_choices(name))
    }
  }

  for name in order {
    if not all.any(part => part.is_named(name)) { found.push(:unknown_choice(name)) }
  }

  found
}

fn Draft.is_named(self, name: Str) -> Bool { self is :either(own, _) and own == name }

fn refusal(kind: TableKind, layout: Draft, order: [Text]) -> Problem? {
  _ = kind.table(layout.component(), order) catch problem { return problem }
  none
}

test "a layout is refused just when it has a problem, and for one that it has" (seed: u64) {
  for offset in 0..50 {
    (layout, order) = drafted(seed *% 50 +% u64(offset))
    if refusal(:ordinary, layout, order) is some(problem) {
      expect problems(layout, order).has(problem)
    } else {
      expect problems(layout, order) == []
    }
  }
}

test "a sparing table is refused just as the ordinary one is" (seed: u64) {
  for offset in 0..50 {
    (layout, order) = drafted(seed *% 50 +% u64(offset))
    expect refusal(:sparing, layout, order) == refusal(:ordinary, layout, order)
  }
}

// One problem can hide that another is missed, so each has to come up alone.
test "the drafts include valid layouts, and each problem by itself" {
  var alone = Set<Str>()
  for seed in 0..1_000 {
    (layout, order) = drafted(u64(seed))
    match problems(layout, order) {
      [] => alone.add("valid")
      [:no_alternatives(_)] => alone.add("empty")
      [:repeated_alternative(_)] => alone.add("repeated")
      [:conflicting_choices(_), :conflicting_choices(_)] => alone.add("conflicting")
      [:unknown_choice(_)] => alone.add("unknown")
      [:miscounted(_)] => alone.add("miscounted")
      [:too_wide] => alone.add("too wide")
      else => {}
    }
  }

  expect alone
    == Set.of(["valid", "empty", "repeated", "conflicting", "unknown", "miscounted", "too wide"])
}

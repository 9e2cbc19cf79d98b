// Random layouts, with slow and obvious ways to measure them that share no code with the package.

import breakpoints { Component, Width, alternative, choice, content, row, stack }
import random

// An alternative is named for its position.
pub type Sketch =
  | leaf(Text, Width)
  | across(List<Sketch>, Width)
  | down(List<Sketch>)
  | either(Text, List<Sketch>)

// The position of each choice's alternative, by the choice's name.
pub type Picks = Map<Text, Int>

// Each choice in `choices` comes after those that it contains.
pub data Sample { layout: Sketch, choices: List<Sketch>, order: List<Text> }

type Generator { rng: random.Rng, choices: List<Sketch> = [], leaves: Int = 0 }

// Makes a layout of up to six choices, some nested and some used twice, and a shuffled order. The
// widths are small, so that ties and alternatives that save nothing are common. Some leaves share
// a name.
pub fn sample(seed: u64) -> Sample {
  var generator = Generator { rng: random.new(seed) }
  parts = generator.several(2, 3)
  layout: Sketch = if generator.rng.chance(0.5) { :across(parts, 1) } else { :down(parts) }
  order = generator.shuffled_order()
  Sample { layout, choices: generator.choices, order }
}

// Makes a layout of three or four choices, with none inside another, and some used twice. Their
// alternatives have any widths, in any order. Below them is a wide body that's last in the order,
// so that a sparing table has the whole order to take back.
pub fn flat_sample(seed: u64) -> Sample {
  var generator = Generator { rng: random.new(seed) }
  var parts = List<Sketch>()
  for number in 0..generator.rng.between(3, 4) {
    options = List.filled_by(generator.rng.between(2, 4), _ => generator.sketch(0))
    made: Sketch = :either("choice {number}", options)
    generator.choices.push(made)
    parts.grow_by(if generator.rng.chance(0.2) { 2 } else { 1 }, made)
  }

  parts.push(generator.sketch(0))
  while parts.size > 1 {
    generator.rng.shuffle(edit parts)
    group = parts.split_off(generator.rng.below(parts.size - 1))
    gap = generator.rng.below(3)
    parts.push(if generator.rng.chance(0.7) { :across(group, gap) } else { :down(group) })
  }

  body: Sketch = :either("body", [:leaf("body", generator.rng.below(60)), :down([])])
  order = generator.shuffled_order() + ["body"]
  Sample { layout: :down(parts + [body]), choices: generator.choices + [body], order }
}

fn Generator.shuffled_order(edit self) -> List<Text> {
  var order = List<Text>()
  for made in @choices {
    if made is :either(name, options) { order.grow_by(options.size - 1, name) }
  }

  @rng.shuffle(edit order)
  order
}

fn Generator.several(edit self, fewest: Int, depth: Int) -> List<Sketch> {
  count = @rng.between(fewest, 3)
  var parts = List<Sketch>()
  for _ in 0..count { parts.push(@sketch(depth)) }
  parts
}

fn Generator.sketch(edit self, depth: Int) -> Sketch {
  max_depth 8

  match if depth == 0 { 0 } else { @rng.below(9) } {
    0 | 1 => {
      @leaves += 1
      :leaf("leaf {@leaves % 8}", @rng.below(12))
    }
    2 => :across(@several(0, depth - 1), @rng.below(3))
    3 => :down(@several(0, depth - 1))
    4 => @rng.choice(@choices) else :down([])
    else => {
      options = @several(1, depth - 1)
      if @choices.size == 6 { return :down(options) }
      made: Sketch = :either("choice {@choices.size}", options)
      @choices.push(made)
      made
    }
  }
}

pub fn Sketch.component(self) -> Component {
  match self {
    :leaf(name, width) => content(name, width)
    :across(parts, gap) => row(parts.map(part => part.component()), gap)
    :down(parts) => stack(parts.map(part => part.component()))
    :either(name, options) => {
      choice(name, List.filled_by(options.size, at => alternative("{at}", options[at].component())))
    }
  }
}

fn pick_of(picks: Picks, name: Str) -> Int { picks.get(name) else panic("{name} has no pick") }

pub fn Sketch.measure(self, picks: Picks) -> Int {
  var passed = 0
  @halves(picks, none, edit passed) / 2
}

// Says whether an arrangement gets wider if one leaf grows by half a unit, which is too little to
// overtake anything. `position` counts the leaves on screen in reading order, so that each copy of
// a leaf is tried by itself.
pub fn Sketch.depends_on(self, picks: Picks, position: Int) -> Bool {
  var passed = 0
  @halves(picks, position, edit passed) > 2 * @measure(picks)
}

fn Sketch.halves(self, picks: Picks, widened: Int?, edit passed: Int) -> Int {
  match self {
    :leaf(_, width) => {
      extra = if widened == passed { 1 } else { 0 }
      passed += 1
      2 * width + extra
    }
    :across(parts, gap) => {
      present = parts.map(part => part.halves(picks, widened, edit passed)).filter(size => size > 0)
      present.sum() + 2 * gap * max(present.size - 1, 0)
    }
    :down(parts) => parts.map(part => part.halves(picks, widened, edit passed)).max() else 0
    :either(name, options) => options[pick_of(picks, name)].halves(picks, widened, edit passed)
  }
}

// Lists everything that an arrangement puts on screen, in reading order.
pub fn Sketch.on_screen(self, picks: Picks) -> List<Sketch> {
  inside: List<Sketch> = match self {
    :leaf(_, _) => []
    :across(parts, _) | :down(parts) => parts.flat_map(part => part.on_screen(picks))
    :either(name, options) => options[pick_of(picks, name)].on_screen(picks)
  }

  [self] + inside
}

// Lists every alternative beside the name of its choice, in reading order and once for each copy.
pub fn Sketch.alternatives(self) -> List<(Text, Text)> {
  match self {
    :leaf(_, _) => []
    :across(parts, _) | :down(parts) => parts.flat_map(part => part.alternatives())
    :either(name, options) => {
      var all = List<(Text, Text)>()
      for at, option in options {
        all.push((name, "{at}"))
        all.append(option.alternatives())
      }

      all
    }
  }
}

// Lists every combination of alternatives.
pub fn Sample.all_picks(self) -> List<Picks> {
  var all: List<Picks> = [Map()]
  for made in @choices {
    :either(name, options) = made else panic("only choices are listed")
    all = all.flat_map(picks => List.filled_by(options.size, at => {
      var more = copy picks
      more[name] = at
      more
    }))
  }

  all
}

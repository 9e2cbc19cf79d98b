// Measures a layout for any picks, and not just for those that the order leads to.

import ./choices { Choices, Picks, number_of }
import ./component { Component, Content, Kind }
import ./staircase { Width }

// How wide a component is, and each of its children, on screen or not.
pub type Gauge {
  // Picks that no order leads to can make a row too wide for an Int. It then counts as the largest
  // Int, which is too wide for every range but the first.
  pub readonly width: Width,
  pub readonly children: List<Gauge>,

  // If it's a choice, these are its number and the position of the alternative that it picks.
  pub readonly number: Size?,
  pub readonly pick: Size,

  // Its own number and those of all the choices inside it are in `first..end`.
  pub readonly first: Size,
  pub readonly end: Size,
}

pub fn Gauge.new(component: Component, choices: Choices, picks: Picks) -> Gauge {
  var number: Size? = none, pick: Size = 0, first: Size = choices.size, end: Size = 0
  if component.kind is :choice(name, _) {
    own = number_of(choices, name)
    (number, pick, first, end) = (own, picks[own], own, own + 1)
  }

  var children = List<Gauge>()
  for child in component.children {
    made = Gauge.new(child, choices, picks)
    (first, end) = (min(first, made.first), max(end, made.end))
    children.push(made)
  }

  Gauge { width: width_from(component.kind, children, pick), children, number, pick, first, end }
}

// Gives every copy of one choice another pick, and measures again just the parts that may hold one.
pub fn Gauge.set_pick(edit self, component: Component, choice: Size, pick: Size) {
  if @number == choice { @pick = pick }
  for at, edit child in @children {
    if child.first <= choice < child.end { child.set_pick(component.children[at], choice, pick) }
  }

  @width = width_from(component.kind, @children, @pick)
}

fn width_from(kind: Kind, children: [Gauge], pick: Size) -> Width {
  match kind {
    :content(content) => content.min_width
    :row(gap) => row_width(children, gap)
    :stack => stack_width(children)
    :choice(_, _) => children[pick].width
  }
}

// A child with no width isn't there, so it gets no gap.
fn row_width(children: [Gauge], gap: Width) -> Width {
  var total: i128 = 0
  for child in children {
    if child.width > 0 { total += i128(child.width) + gap }
  }

  Int((total - gap).clamp(0, Int.max_value()))
}

fn stack_width(children: [Gauge]) -> Width {
  var widest: Width = 0
  for child in children { widest = max(widest, child.width) }

  widest
}

// Adds the content that sets the component's width, in reading order.
pub fn Gauge.add_responsible(self, component: Component, edit found: List<Content>) {
  if @width == 0 { return }

  match component.kind {
    :content(content) => found.push(content)
    :row(_) => {
      for at, child in @children { child.add_responsible(component.children[at], edit found) }
    }
    :stack => {
      for at, child in @children {
        if child.width == @width { child.add_responsible(component.children[at], edit found) }
      }
    }
    :choice(_, _) => @children[@pick].add_responsible(component.children[@pick], edit found)
  }
}

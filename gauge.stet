// Measures a layout for any picks, and not just for those that the order leads to.

import ./choices { Choices, Picks, number_of }
import ./component { Component, Content, Kind }
import ./staircase { Width }

// How wide a component is, and each of its children, on screen or not.
pub type Gauge {
  // Picks that no order leads to can make a row too wide for an Int. It then counts as the largest
  // Int, which is too wide for every range but the first.
  pub readonly width: Width,
  pub readonly children: List<Gauge>,

  // If it's a choice, this is the position of the alternative that it picks.
  pub readonly pick: Size,
}

pub fn Gauge.new(component: Component, choices: Choices, picks: Picks) -> Gauge {
  var children = List<Gauge>()
  for child in component.children { children.push(Gauge.new(child, choices, picks)) }

  pick = if component.kind is :choice(name, _) { picks[number_of(choices, name)] } else { 0 }
  Gauge { width: width_from(component.kind, children, pick), children, pick }
}

fn width_from(kind: Kind, children: [Gauge], pick: Size) -> Width {
  match kind {
    :content(content) => content.min_width
    :row(gap) => row_width(children, gap)
    :stack => stack_width(children)
    :choice(_, _) => children[pick].width
  }
}

// A child with no width isn't there, so it gets no gap.
fn row_width(children: [Gauge], gap: Width) -> Width {
  var total: i128 = 0
  for child in children {
    if child.width > 0 { total += i128(child.width) + gap }
  }

  Int((total - gap).clamp(0, Int.max_value()))
}

fn stack_width(children: [Gauge]) -> Width {
  var widest: Width = 0
  for child in children { widest = max(widest, child.width) }

  widest
}

// Adds the content that sets the component's width, in reading order.
pub fn Gauge.add_responsible(self, component: Component, edit found: List<Content>) {
  if @width == 0 { return }

  match component.kind {
    :content(content) => found.push(content)
    :row(_) => {
      for at, child in @children { child.add_responsible(component.children[at], edit found) }
    }
    :stack => {
      for at, child in @children {
        if child.width == @width { child.add_responsible(component.children[at], edit found) }
      }
    }
    :choice(_, _) => @children[@pick].add_responsible(component.children[@pick], edit found)
  }
}

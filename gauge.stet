// Measures a layout for any picks, and not just for those that the order leads to.

import ./choices { Choices, Picks, number_of }
import ./component { Component, Kind }
import ./meaning { largest, side_by_side }
import ./measure { row_width, stack_width }
import ./picking { are_picks_for, pick_for, width_with }
import ./routes { Route, reach_every_copy }
import ./staircase { Width }
import ./validity { has_choice }

// How wide a component is, and each of its children, on screen or not.
pub type Gauge {
  // Picks that no order leads to can make a row too wide for an Int. It then counts as the largest
  // Int, which is too wide for every range but the first.
  pub readonly width: Width,
  pub readonly children: List<Gauge>,

  // If it's a choice, these are its number and the position of the alternative that it picks.
  pub readonly number: Size?,
  pub readonly pick: Size,
}

pub fn Gauge.new(component: Component, choices: Choices, picks: Picks) -> Gauge {
  proved require are_picks_for(component, choices, picks)
  claim is_gauge_of(result, component, choices, picks) and has_shape_of(result, component)

  var number: Size? = none, pick: Size = 0
  if component.kind is :choice(name, _) {
    own = number_of(choices, name)
    (number, pick) = (own, picks[own])
  }

  var children = List<Gauge>()
  for child in component.children {
    invariant every done, made in children { has_shape_of(made, component.children[done]) }

    children.push(Gauge.new(child, choices, picks))
  }

  proof widths_add_up(component, children, choices, picks)
  Gauge { width: width_from(component.kind, children, pick), children, number, pick }
}

// Gives every copy of one choice another pick, and measures again just the parts that hold one.
pub fn Gauge.set_pick(
  edit self,
  component: Component,
  routes: [Route],
  choice: Size,
  pick: Size,
  choices: ProofOnly<Choices>,
  picks: ProofOnly<Picks>,
) {
  spec changed = picks.with_item_at(choice, pick)
  proved require choice < picks.size and is_gauge_of(self, component, choices, picks)
  proved require choice < choices.size
    and reach_every_copy(routes, component, choices.key_at(choice))
  proved require are_picks_for(component, choices, changed)
  claim is_gauge_of(self, component, choices, changed)

  if @number == choice { @pick = pick }

  // A row or a stack can nearly always follow a child without going over its other children, of
  // which a long page has thousands. A choice has no use for that shortcut, since measuring it
  // reads just one child.
  var uses_shortcut = component.kind is not :choice(_, _)
  proof widths_add_up(component, @children, choices, picks)
  for done, route in routes {
    invariant every at, child in @children {
      if any taken in routes[..done] { taken.at == at } {
        is_gauge_of(child, component.children[at], choices, changed)
      } else {
        is_gauge_of(child, component.children[at], choices, picks)
      }
    }

    invariant if uses_shortcut { is_width_of(@width, component.kind, widths_of(@children)) }

    spec widths = widths_of(@children)
    before = @children[route.at].width
    @children[route.at].set_pick(
      component.children[route.at],
      route.onward,
      choice,
      pick,
      choices,
      picks,
    )
    after = @children[route.at].width
    if not uses_shortcut { continue }

    proof resizing_adds_up(component.kind, @width, widths, route.at, after)
    if resized(component.kind, @width, before, after) is some(width) {
      @width = width
    } else {
      uses_shortcut = false
    }
  }

  prove every at, child in @children {
    is_gauge_of(child, component.children[at], choices, changed)
  } by {
    if not has_choice(component.children[at], choices.key_at(choice))
        and is_gauge_of(child, component.children[at], choices, picks) {
      is_untouched(child, component.children[at], choices, picks, choice, pick)
    }
  }

  proof widths_add_up(component, @children, choices, changed)
  if not uses_shortcut { @width = width_from(component.kind, @children, @pick) }
}

// Returns the new width of a row or a stack, when one of its children goes from `before` to
// `after`. Returns none if it takes the other children to tell.
fn resized(kind: Kind, width: Width, before: Width, after: Width) -> Width? {
  if kind is :row(gap) {
    // The largest Int may stand for any greater width, so there's no true total to subtract from.
    // Adding is safe, since the row stays at the largest Int either way.
    if after < before and width == Int.max_value() { return none }

    total = with_gap(width, gap) - with_gap(before, gap) + with_gap(after, gap)
    return Int((total - gap).clamp(0, Int.max_value()))
  }

  // Otherwise it's a stack, which is as wide as its widest child. If that one narrows, any of the
  // others may now be the widest.
  if after < before and before == width { none } else { max(width, after) }
}

// A child with no width isn't there, so it gets no gap.
fn with_gap(width: Width, gap: Width) -> i128 {
  if width > 0 { i128(width) + gap } else { 0 }
}

fn width_from(kind: Kind, children: [Gauge], pick: Size) -> Width {
  proved require kind is not :choice(_, _) or pick < children.size

  match kind {
    :content(content) => content.min_width
    :row(gap) => row_width(children, gap, child => child.width) else Int.max_value()
    :stack => stack_width(children, child => child.width)
    :choice(_, _) => children[pick].width
  }
}

pub spec fn has_shape_of(gauge: Gauge, component: Component) -> Bool {
  gauge.children.size == component.children.size
    and (component.kind is not :choice(_, _) or gauge.pick < gauge.children.size)
    and every at, child in gauge.children { has_shape_of(child, component.children[at]) }
}

// The gauge has the component's shape, and all that it has stored is right for these picks.
pub spec fn is_gauge_of(
  gauge: Gauge,
  component: Component,
  choices: Choices,
  picks: [Size],
) -> Bool {
  if component.kind is :choice(name, _) {
    number = gauge.number else return false
    if choices.position(name) != number { return false }
    if gauge.pick != pick_for(choices, picks, name) { return false }
  }

  gauge.children.size == component.children.size
    and gauge.width == min(width_with(component, choices, picks), Int.max_value())
    and every at, child in gauge.children {
      is_gauge_of(child, component.children[at], choices, picks)
    }
}

spec fn widths_of(gauges: [Gauge]) -> [Int] { gauges.map(gauge => Int(gauge.width)) }

// It isn't a choice, and a gauge stores this width for it when its children have those.
spec fn is_width_of(width: Int, kind: Kind, widths: [Int]) -> Bool {
  match kind {
    :content(content) => widths.is_empty() and width == content.min_width
    :row(gap) => width == min(side_by_side(widths, gap), Int.max_value())
    :stack => width == largest(widths)
    :choice(_, _) => false
  }
}

proof fn resizing_adds_up(kind: Kind, width: Width, widths: [Int], at: Size, after: Width) {
  require is_width_of(width, kind, widths), at < widths.size, 0 <= widths[at] <= Int.max_value()
  require every own in widths { own >= 0 }
  claim if resized(kind, width, widths[at], after) is some(own) {
    is_width_of(own, kind, widths.with_item_at(at, after))
  }
}

// A choice makes no difference to a component that has no copy of it.
proof fn is_untouched(
  gauge: Gauge,
  component: Component,
  choices: Choices,
  picks: [Size],
  choice: Size,
  pick: Size,
) {
  require is_gauge_of(gauge, component, choices, picks), choice < picks.size
  require choice < choices.size, not has_choice(component, choices.key_at(choice))

  spec changed = picks.with_item_at(choice, pick)
  claim is_gauge_of(gauge, component, choices, changed)
  claim width_with(component, choices, changed) == width_with(component, choices, picks)

  prove every at, child in component.children {
    is_gauge_of(gauge.children[at], child, choices, changed)
      and width_with(child, choices, changed) == width_with(child, choices, picks)
  } by {
    is_untouched(gauge.children[at], child, choices, picks, choice, pick)
  }
}

// Stopping at the largest Int in each child gives the same as stopping there in their parent.
proof fn widths_add_up(component: Component, children: [Gauge], choices: Choices, picks: [Size]) {
  require children.size == component.children.size
  require every at, child in children { is_gauge_of(child, component.children[at], choices, picks) }

  spec width = min(width_with(component, choices, picks), Int.max_value())
  claim if component.kind is :row(gap) {
    min(side_by_side(widths_of(children), gap), Int.max_value()) == width
  }

  claim if component.kind is :stack { largest(widths_of(children)) == width }

  exact = component.children.map(child => width_with(child, choices, picks))
  stored = widths_of(children)
  prove every at, own in stored { own == min(exact[at], Int.max_value()) }
}

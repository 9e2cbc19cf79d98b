// Measures a layout for any picks, and not just for those that the order leads to.

import ./choices { Choices, Picks, number_of }
import ./component { Component, Kind }
import ./lemmas/gauge_stays_right { is_untouched, resizing_adds_up, widths_add_up }
import ./measure { row_width, stack_width }
import ./routes { Route }
import ./staircase { Width }
import ./terms/gauges { has_shape_of, is_gauge_of, is_width_of, reach_every_copy, widths_of }
import ./terms/layouts { has_choice }
import ./terms/picks { are_picks_for }

// How wide a component is, and each of its children, on screen or not.
pub type Gauge {
  // Picks that no order leads to can make a row too wide for an Int. It then counts as the largest
  // Int, which is too wide for every range but the first.
  pub readonly width: Width,
  pub readonly children: List<Gauge>,

  // If it's a choice, these are its number and the position of the alternative that it picks.
  pub readonly number: Size?,
  pub readonly pick: Size,
}

pub fn Gauge.new(component: Component, choices: Choices, picks: Picks) -> Gauge {
  proved require are_picks_for(component, choices, picks)
  claim is_gauge_of(result, component, choices, picks) and has_shape_of(result, component)

  var number: Size? = none, pick: Size = 0
  if component.kind is :choice(name, _) {
    own = number_of(choices, name)
    (number, pick) = (own, picks[own])
  }

  var children = List<Gauge>()
  for child in component.children {
    invariant every done, made in children { has_shape_of(made, component.children[done]) }

    children.push(Gauge.new(child, choices, picks))
  }

  proof widths_add_up(component, children, choices, picks)
  Gauge { width: width_from(component.kind, children, pick), children, number, pick }
}

// Gives every copy of one choice another pick, and measures again just the parts that hold one.
pub fn Gauge.set_pick(
  edit self,
  component: Component,
  routes: [Route],
  choice: Size,
  pick: Size,
  choices: ProofOnly<Choices>,
  picks: ProofOnly<Picks>,
) {
  spec changed = picks.with_item_at(choice, pick)
  proved require choice < picks.size and is_gauge_of(self, component, choices, picks)
  proved require choice < choices.size
    and reach_every_copy(routes, component, choices.key_at(choice))
  proved require are_picks_for(component, choices, changed)
  claim is_gauge_of(self, component, choices, changed)

  if @number == choice { @pick = pick }

  // A row or a stack can nearly always follow a child without going over its other children, of
  // which a long page has thousands. A choice has no use for that shortcut, since measuring it
  // reads just one child.
  var uses_shortcut = component.kind is not :choice(_, _)
  proof widths_add_up(component, @children, choices, picks)
  for done, route in routes {
    invariant every at, child in @children {
      if any taken in routes[..done] { taken.at == at } {
        is_gauge_of(child, component.children[at], choices, changed)
      } else {
        is_gauge_of(child, component.children[at], choices, picks)
      }
    }

    invariant if uses_shortcut { is_width_of(@width, component.kind, widths_of(@children)) }

    spec widths = widths_of(@children)
    before = @children[route.at].width
    @children[route.at].set_pick(
      component.children[route.at],
      route.onward,
      choice,
      pick,
      choices,
      picks,
    )
    after = @children[route.at].width
    if after == before or not uses_shortcut { continue }

    proof resizing_adds_up(component.kind, @width, widths, route.at, after)
    if resized(component.kind, @width, before, after) is some(width) {
      @width = width
    } else {
      uses_shortcut = false
    }
  }

  prove every at, child in @children {
    is_gauge_of(child, component.children[at], choices, changed)
  } by {
    if not has_choice(component.children[at], choices.key_at(choice))
        and is_gauge_of(child, component.children[at], choices, picks) {
      is_untouched(child, component.children[at], choices, picks, choice, pick)
    }
  }

  proof widths_add_up(component, @children, choices, changed)
  if not uses_shortcut { @width = width_from(component.kind, @children, @pick) }
}

// Returns the new width of a row or a stack, when one of its children goes from `before` to
// `after`. Returns none if it takes the other children to tell.
internal fn resized(kind: Kind, width: Width, before: Width, after: Width) -> Width? {
  if kind is :row(gap) {
    // The largest Int may stand for any greater width, so there's no true total to subtract from.
    // Adding is safe, since the row stays at the largest Int either way.
    if after < before and width == Int.max_value() { return none }

    total = with_gap(width, gap) - with_gap(before, gap) + with_gap(after, gap)
    return Int((total - gap).clamp(0, Int.max_value()))
  }

  // Otherwise it's a stack, which is as wide as its widest child. If that one narrows, any of the
  // others may now be the widest.
  if after < before and before == width { none } else { max(width, after) }
}

// A child with no width isn't there, so it gets no gap.
fn with_gap(width: Width, gap: Width) -> i128 {
  if width > 0 { i128(width) + gap } else { 0 }
}

fn width_from(kind: Kind, children: [Gauge], pick: Size) -> Width {
  proved require kind is not :choice(_, _) or pick < children.size

  match kind {
    :content(content) => content.min_width
    :row(gap) => row_width(children, gap, child => child.width) else Int.max_value()
    :stack => stack_width(children, child => child.width)
    :choice(_, _) => children[pick].width
  }
}

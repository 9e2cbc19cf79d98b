// Says what it means for a gauge to be right, and for routes to lead to all that it has to change.

import ../choices { Choices }
import ../component { Component, Kind }
import ../gauge { Gauge }
import ../routes { Route }
import ./arrangements { Arrangement, pick_in, shows_child, width_of }
import ./layouts { has_choice }
import ./picks { pick_for, width_with }
import ./widths { largest, side_by_side }

// The gauge has the component's shape, and all that it has stored is right for these picks.
pub spec fn is_gauge_of(
  gauge: Gauge,
  component: Component,
  choices: Choices,
  picks: [Size],
) -> Bool {
  if component.kind is :choice(name, _) {
    number = gauge.number else return false
    if choices.position(name) != number { return false }
    if gauge.pick != pick_for(choices, picks, name) { return false }
  }

  gauge.children.size == component.children.size
    and gauge.width == min(width_with(component, choices, picks), Int.max_value())
    and every at, child in gauge.children {
      is_gauge_of(child, component.children[at], choices, picks)
    }
}

pub spec fn has_shape_of(gauge: Gauge, component: Component) -> Bool {
  gauge.children.size == component.children.size
    and (component.kind is not :choice(_, _) or gauge.pick < gauge.children.size)
    and every at, child in gauge.children { has_shape_of(child, component.children[at]) }
}

// The gauge has the exact width of all that an arrangement puts on screen.
pub spec fn measures(gauge: Gauge, component: Component, shown: Arrangement) -> Bool {
  gauge.children.size == component.children.size
    and gauge.width == width_of(component, shown)
    and (component.kind is not :choice(_, _) or pick_in(shown, component) == gauge.pick)
    and every at, child in component.children {
      if shows_child(component, shown, at) { measures(gauge.children[at], child, shown) }
    }
}

pub spec fn widths_of(gauges: [Gauge]) -> [Int] { gauges.map(gauge => Int(gauge.width)) }

// It isn't a choice, and a gauge stores this width for it when its children have those.
pub spec fn is_width_of(width: Int, kind: Kind, widths: [Int]) -> Bool {
  match kind {
    :content(content) => widths.is_empty() and width == content.min_width
    :row(gap) => width == min(side_by_side(widths, gap), Int.max_value())
    :stack => width == largest(widths)
    :choice(_, _) => false
  }
}

// They go into each child that has a copy, and into none twice.
pub spec fn reach_every_copy(routes: [Route], component: Component, name: Text) -> Bool {
  routes.all_distinct(route => route.at)
    and (every route in routes {
      route.at < component.children.size
        and reach_every_copy(route.onward, component.children[route.at], name)
    })
    and every at, child in component.children {
      if has_choice(child, name) {
        any route in routes { route.at == at }
      }
    }
}

// There's a list of routes for each choice, by its number.
pub spec fn are_routes_for(routes: [List<Route>], layout: Component, choices: Choices) -> Bool {
  routes.size == choices.size
    and every number, own in routes { reach_every_copy(own, layout, choices.key_at(number)) }
}

// Finds the copies of a choice, so that a change to it can go straight to them.

import ./component { Component }
import ./terms/gauges { reach_every_copy }

// The child at position `at` is a copy of the choice, or has copies that `onward` leads to.
pub data Route { at: Size, onward: List<Route> }

// Returns a route for each child that is or holds a choice of this name, in reading order.
pub fn routes_to(component: Component, name: Text) -> List<Route> {
  claim reach_every_copy(result, component, name)

  var routes = List<Route>()
  for at, child in component.children {
    if child.kind is :content(_) { continue }

    onward = routes_to(child, name)
    if not onward.is_empty() or (child.kind is :choice(own, _) and own == name) {
      // Most of these lists hold one route, and a deep layout has a list for each level and choice.
      if routes.is_empty() { routes.reserve_exact(1) }
      routes.push(Route { at, onward })
    }
  }

  routes
}

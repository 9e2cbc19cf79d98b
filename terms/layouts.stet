// Says what a layout holds, whether on screen or not.

import ../component { Component, Kind }

// Content has no children, and a choice has a name for each of its own.
pub spec fn suits(kind: Kind, child_count: Int) -> Bool {
  match kind {
    :content(_) => child_count == 0
    :row(_) | :stack => true
    :choice(_, alternative_names) => child_count == alternative_names.size
  }
}

// `part` is the whole, or is anywhere inside it, whether on screen or not.
pub spec fn contains(whole: Component, part: Component) -> Bool {
  whole == part or any child in whole.children { contains(child, part) }
}

pub spec fn is_named(part: Component, name: Str) -> Bool {
  part.kind is :choice(own, _) and own == name
}

pub spec fn has_choice(layout: Component, name: Str) -> Bool {
  any part: Component { contains(layout, part) and is_named(part, name) }
}

// Some choice of this name, on screen or not, has an alternative named `form`.
pub spec fn offers(component: Component, name: Text, form: Text) -> Bool {
  (component.kind is :choice(own, forms) and own == name and forms.has(form))
    or any child in component.children { offers(child, name, form) }
}

// It isn't a choice, and has none inside it.
pub spec fn is_plain(component: Component) -> Bool {
  component.kind is not :choice(_, _) and every child in component.children { is_plain(child) }
}

// No choice is inside another.
pub spec fn is_flat(layout: Component) -> Bool {
  every part: Component {
    if contains(layout, part) and part.kind is :choice(_, _) {
      every child in part.children { is_plain(child) }
    }
  }
}

pub spec fn node_count(component: Component) -> Int {
  claim result > 0

  1 + component.children.sum(child => node_count(child))
}

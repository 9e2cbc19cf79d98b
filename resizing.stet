// Shows that the content that's said to set a width is just that which could move it. None of this
// runs.

import ./arrangement { Arrangement, pick_in, setters_of, width_of }
import ./component { Component, Content }
import ./meaning { largest, side_by_side }

// The width that a component would need if one piece of content had another width, wherever it
// appears.
pub spec fn width_if(component: Component, shown: Arrangement, changed: Content, to: Int) -> Int {
  widths = component.children.map(child => width_if(child, shown, changed, to))
  match component.kind {
    :content(content) => if content == changed { to } else { content.min_width }
    :row(gap) => side_by_side(widths, gap)
    :stack => largest(widths)
    :choice(_, _) => if pick_in(shown, component) is some(pick) { widths[pick] } else { 0 }
  }
}

pub proof fn wider_content(component: Component, shown: Arrangement, changed: Content, to: Int) {
  require to > changed.min_width
  claim width_if(component, shown, changed, to) >= width_of(component, shown) >= 0
  claim if setters_of(component, shown).has(changed) {
    width_if(component, shown, changed, to) > width_of(component, shown)
  }

  prove every child in component.children {
    width_if(child, shown, changed, to) >= width_of(child, shown) >= 0
      and if setters_of(child, shown).has(changed) {
        width_if(child, shown, changed, to) > width_of(child, shown)
      }
  } by {
    wider_content(child, shown, changed, to)
  }

  before = component.children.map(child => width_of(child, shown))
  after = component.children.map(child => width_if(child, shown, changed, to))
  if component.kind is :row(gap)
      and component.children.find_where(child => setters_of(child, shown).has(changed))
        is some(at) {
    one_child_grows(before, after, gap, at)
  }
}

pub proof fn narrower_content(component: Component, shown: Arrangement, changed: Content, to: Int) {
  require 0 <= to <= changed.min_width
  claim 0 <= width_if(component, shown, changed, to) <= width_of(component, shown)
  claim setters_of(component, shown).has(changed)
    or width_if(component, shown, changed, to) == width_of(component, shown)

  prove every child in component.children {
    0 <= width_if(child, shown, changed, to) <= width_of(child, shown)
      and (setters_of(child, shown).has(changed)
        or width_if(child, shown, changed, to) == width_of(child, shown))
  } by {
    narrower_content(child, shown, changed, to)
  }
}

proof fn one_child_grows(before: [Int], after: [Int], gap: Int, grown: Int) {
  require before.size == after.size, gap >= 0, 0 <= grown < before.size
  require every at, width in before { 0 <= width <= after[at] }
  require 0 < before[grown] < after[grown]
  claim side_by_side(before, gap) < side_by_side(after, gap)
}

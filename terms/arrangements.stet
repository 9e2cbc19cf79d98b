// Says what an arrangement means to the caller who draws it. It's all in terms of the layout and of
// names, and knows nothing of plans or stages.

import ../component { Component, Content }
import ./widths { largest, side_by_side }

// The name of the alternative that each choice shows, by the choice's name.
pub type Arrangement = Map<Text, Text>

// The position of the alternative that an arrangement gives a choice, if it gives it one of its
// own.
pub spec fn pick_in(shown: Arrangement, choice: Component) -> Int? {
  :choice(name, alternative_names) = choice.kind else return none
  form = shown.get(name) else return none
  alternative_names.find(form)
}

// A choice shows one of its children, and anything else shows them all.
pub spec fn shows_child(parent: Component, shown: Arrangement, position: Int) -> Bool {
  parent.kind is not :choice(_, _) or pick_in(shown, parent) == position
}

// Every choice that's on screen has one of its alternatives.
pub spec fn is_complete(component: Component, shown: Arrangement) -> Bool {
  (component.kind is not :choice(_, _) or pick_in(shown, component) is not none)
    and every at, child in component.children {
      if shows_child(component, shown, at) { is_complete(child, shown) }
    }
}

// A choice of this name is on screen.
pub spec fn is_on_screen(component: Component, shown: Arrangement, name: Str) -> Bool {
  (component.kind is :choice(own, _) and own == name) or any at, child in component.children {
    shows_child(component, shown, at) and is_on_screen(child, shown, name)
  }
}

// The width that a component needs when it's arranged this way.
pub spec fn width_of(component: Component, shown: Arrangement) -> Int {
  widths = component.children.map(child => width_of(child, shown))
  match component.kind {
    :content(content) => content.min_width
    :row(gap) => side_by_side(widths, gap)
    :stack => largest(widths)
    :choice(_, _) => if pick_in(shown, component) is some(pick) { widths[pick] } else { 0 }
  }
}

// The content that sets that width, in reading order: all of a row, and the widest of a stack.
pub spec fn setters_of(component: Component, shown: Arrangement) -> [Content] {
  width = width_of(component, shown)
  if width == 0 { return [] }

  match component.kind {
    :content(content) => [content]
    :row(_) => component.children.flat_map(child => setters_of(child, shown))
    :stack => component.children.flat_map(child => if width_of(child, shown) == width {
      setters_of(child, shown)
    } else {
      []
    })
    :choice(_, _) => if pick_in(shown, component) is some(pick) {
      setters_of(component.children[pick], shown)
    } else {
      []
    }
  }
}

// What a child of a stack adds to the content that sets the stack's width.
pub spec fn setters_if_widest(child: Component, stack: Component, shown: Arrangement) -> [Content] {
  if width_of(child, shown) == width_of(stack, shown) { setters_of(child, shown) } else { [] }
}

// The width that a component would need if one piece of content had another width, wherever it
// appears.
pub spec fn width_if(component: Component, shown: Arrangement, changed: Content, to: Int) -> Int {
  widths = component.children.map(child => width_if(child, shown, changed, to))
  match component.kind {
    :content(content) => if content == changed { to } else { content.min_width }
    :row(gap) => side_by_side(widths, gap)
    :stack => largest(widths)
    :choice(_, _) => if pick_in(shown, component) is some(pick) { widths[pick] } else { 0 }
  }
}

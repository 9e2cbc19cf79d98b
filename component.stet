// The tree that describes a layout.

import ./staircase { Width }

// Something that can't get narrower than `min_width`, such as a label or a picture.
pub data Content { name: Text, min_width: Width }

pub type Kind =
  | content(Content)
  | row(Width)  // It holds the gap between neighbors.
  | stack
  | choice(Text, List<Text>)  // It holds its own name, and the name of each child.

pub type Component { internal readonly kind: Kind, internal readonly children: List<Component> }
  claim suits(@kind, @children.size)

internal fn Component.new(take kind: Kind, take children: List<Component>) -> Component {
  proved require suits(kind, children.size)

  Component { kind, children }
}

// Content has no children, and a choice has a name for each of its own.
pub spec fn suits(kind: Kind, child_count: Int) -> Bool {
  match kind {
    :content(_) => child_count == 0
    :row(_) | :stack => true
    :choice(_, alternative_names) => child_count == alternative_names.size
  }
}

// The tree that describes a layout.

import ./staircase { Width }
import ./terms/layouts { suits }

// Something that can't get narrower than `min_width`, such as a label or a picture.
pub data Content { name: Text, min_width: Width }

pub type Kind =
  | content(Content)
  | row(Width)  // It holds the gap between neighbors.
  | stack
  | choice(Text, List<Text>)  // It holds its own name, and the name of each child.

pub type Component { internal readonly kind: Kind, internal readonly children: List<Component> }
  claim suits(@kind, @children.size)

internal fn Component.new(take kind: Kind, take children: List<Component>) -> Component {
  proved require suits(kind, children.size)

  Component { kind, children }
}

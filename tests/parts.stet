// Short ways to write a choice. The scripts in test/ use these too, so this isn't a .tests file.

import breakpoints { Component, Width, alternative, choice, content }

// A choice between "long" and "short" forms of one piece of content.
pub fn label(name: Str, long: Width, short: Width) -> Component {
  choice(name, [
    alternative("long", content("long {name}", long)),
    alternative("short", content("short {name}", short)),
  ])
}

// A choice among pieces of content, whose alternatives are named for their widths.
pub fn forms(name: Str, widths: [Width]) -> Component {
  choice(name, widths.map(width => alternative("{width}", content(name, width))))
}

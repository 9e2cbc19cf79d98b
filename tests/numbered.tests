// Layouts with their choices numbered, for the tests of the modules that a sparing table uses.

import /breakpoints { Component, alternative, choice, content, row, stack }
import /choices { Choices, choices_of }
import /plan { Plan }
import ./parts { label }

pub fn numbered(layout: Component, order: List<Text>) -> Choices {
  choices_of(Plan.new(layout, order), layout, proof_only(order))
}

pub const page_order: List<Text> = ["banner", "link", "nav"]

// It has a choice inside another, a copy of that one, and a child with no width.
pub fn page() -> (Component, Choices) {
  link = label("link", 100, 40)
  nav = choice("nav", [alternative("bar", link), alternative("hidden", row([]))])
  layout = stack([row([content("logo", 50), nav, link], gap: 10), label("banner", 160, 90)])
  (layout, numbered(layout, page_order))
}

// Shows that an arrangement which makes only forced concessions is the one that the order prefers,
// if no choice is inside another.

import ../breakpoints { Table }
import ../choices { Choices, Picks }
import ../component { Component }
import ../rules/sparing_tables { shows_its_picks }
import ../search { Search }
import ../staircase { Width }
import ../terms/arrangements { Arrangement, is_complete, pick_in, width_of }
import ../terms/layouts { contains, has_choice, is_flat, is_named, is_plain }
import ../terms/picks { have_plain_widths, pick_for }
import ../terms/preference { concedes, position_in, prefers }
import ../terms/searches { are_forced_from, is_rival }
import ../terms/selections { sparing_pick }
import ../terms/turns { are_concessions_of, makes }
import ../terms/validity { has_clear_names }
import ./what_is_shown { draws_all_the_picks }

// If each concession that's made is forced, the order prefers no other arrangement that fits.
pub proof fn no_rival_is_preferred(
  search: Search,
  order: [Text],
  picks: Picks,
  shown: Arrangement,
  rival: Arrangement,
) {
  spec layout = search.layout
  spec choices = search.choices
  spec concessions = search.concessions
  spec above = search.above

  require is_flat(layout), has_clear_names(layout), have_plain_widths(choices, layout)
  require every name, _ in choices { has_choice(layout, name) }
  require are_concessions_of(concessions, order, choices), above.size == picks.size == choices.size
  require are_forced_from(search, picks, 0)
  require width_of(layout, rival) <= search.top
  require every part: Component {
    if contains(layout, part) and part.kind is :choice(name, _) {
      pick_in(shown, part) == pick_for(choices, picks, name)
        and pick_in(rival, part) is some(pick)
        and pick >= pick_for(choices, above, name)
    }
  }

  claim not prefers(layout, order, rival, shown)

  others = positions_in(rival, layout, choices)
  prove every part: Component {
    if contains(layout, part) and part.kind is :choice(name, _) {
      pick_in(rival, part) == position_in(rival, layout, name)
        and pick_in(shown, part) == position_in(shown, layout, name)
    }
  } by {
    if part.kind is :choice(name, _) {
      finds_the_position(rival, layout, name, pick_in(rival, part) else 0)
      finds_the_position(shown, layout, name, pick_in(shown, part) else 0)
    }
  }

  draws_all_the_picks(rival, layout, choices, others)
  prove every number, entry in choices.entry_list() {
    picks[number] == position_in(shown, layout, entry.key)
      and above[number] <= others[number] < entry.value.plain_widths.size
      and every width in entry.value.plain_widths { width is not none }
  } by {
    prove has_choice(layout, entry.key)
  }

  prove every at, concession in concessions {
    concedes(shown, layout, order, at) == makes(picks, concession)
      and concedes(rival, layout, order, at) == makes(others, concession)
  }

  prove every at in 0..concessions.size {
    if makes(picks, concessions[at]) { not is_rival(search, picks, at, others) }
  }
}

spec fn positions_in(shown: Arrangement, layout: Component, choices: Choices) -> [Size] {
  choices.entry_list().map(entry => Size(position_in(shown, layout, entry.key)))
}

// `position_in` lives up to its name.
pub proof fn finds_the_position(
  shown: Arrangement,
  component: Component,
  name: Text,
  position: Int,
) {
  require every part: Component {
    if contains(component, part) and is_named(part, name) { pick_in(shown, part) == position }
  }

  claim position_in(shown, component, name)
    == if has_choice(component, name) { position } else { 0 }

  prove every child in component.children {
    position_in(shown, child, name) == if has_choice(child, name) { position } else { 0 }
  } by {
    finds_the_position(shown, child, name, position)
  }
}

pub proof fn shows_all_its_picks(table: Table, width: Width, shown: Arrangement) {
  require table.spared is not none, is_flat(table.layout), shown == table.alternatives_at(width)
  claim every choice: Component {
    if contains(table.layout, choice) and choice.kind is :choice(_, _) {
      pick_in(shown, choice) == sparing_pick(table, choice, width)
    }
  } by {
    all_are_shown(table.alternatives_at(width), table.layout, choice)
    shows_its_picks(table, choice, width)
  }
}

// If no choice is inside another, they're all on screen.
pub proof fn all_are_shown(shown: Arrangement, component: Component, choice: Component) {
  require is_flat(component), is_complete(component, shown)
  require contains(component, choice), choice.kind is :choice(_, _)
  claim pick_in(shown, choice) is not none

  if component == choice { return }
  at = component.children.find_where(child => contains(child, choice)) else return
  plain_has_no_choice(component.children[at], choice)
  all_are_shown(shown, component.children[at], choice)
}

proof fn plain_has_no_choice(component: Component, choice: Component) {
  require contains(component, choice), choice.kind is :choice(_, _)
  claim not is_plain(component)

  if component.children.first_where(child => contains(child, choice)) is some(child) {
    plain_has_no_choice(child, choice)
  }
}

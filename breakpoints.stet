// Works out the exact widths at which a layout has to switch arrangements, from the minimum widths
// of its content.

pub module

import ./component as tree
import ./lemmas/what_is_shown {
  draws_the_selection, every_pick_exists, one_form_for_a_name, same_offers, same_on_screen,
}
import ./lookups { Selection, add_all_alternatives }
import ./names
import ./plan { Plan }
import ./problem
import ./ranges as spans
import ./sparing { Sparing }
import ./staircase
import ./terms/arrangements { is_complete, is_on_screen, setters_of, width_of }
import ./terms/layouts { offers }
import ./terms/plans { is_plan_of, plan_offers }
import ./terms/selections { is_selection_for, selected_width, shows, shows_at }
import ./terms/sparing_ranges { is_sparing_of }
import ./terms/tiling { are_ranges_of, is_tiling }
import ./terms/validity { has_clear_names, has_problem, is_valid }

pub type Width = staircase.Width
pub type Component = tree.Component
pub type Content = tree.Content
pub type Range = spans.Range
pub type Problem = problem.Problem
pub type Miscount = problem.Miscount

// One of the forms that a choice can take.
pub data Alternative { name: Text, component: Component }

// Describes something that can't get narrower than `min_width`, such as a label or a picture.
pub fn content(name: Str, min_width: Width) -> Component {
  claim result.kind is :content(own) and own.name == name and own.min_width == min_width

  Component.new(:content(Content { name, min_width }), [])
}

// Puts components side by side, with `gap` between neighbors. One whose width is 0 counts as
// absent, and gets no gap.
pub fn row(take children: List<Component>, gap: Width = 0) -> Component {
  claim result.kind == :row(gap) and result.children == old children

  Component.new(:row(gap), children)
}

// Puts components one above another, so that it's as wide as the widest.
pub fn stack(take children: List<Component>) -> Component {
  claim result.kind == :stack and result.children == old children

  Component.new(:stack, children)
}

// Shows one of its alternatives, which go from the richest to the poorest. The same choice can
// be used in several places, and shows the same alternative in all of them.
pub fn choice(name: Str, take alternatives: List<Alternative>) -> Component {
  claim result.kind is :choice(own_name, own_names)
    and own_name == name
    and own_names == (old alternatives).map(form => form.name)
  claim result.children == (old alternatives).map(form => form.component)

  var alternative_names = List<Text>(), children = List<Component>()
  for form in take alternatives {
    alternative_names.push(form.name)
    children.push(form.component)
  }

  Component.new(:choice(name, alternative_names), children)
}

pub fn alternative(name: Str, take component: Component) -> Alternative {
  claim result.name == name and result.component == old component

  Alternative { name, component }
}

// Says how to arrange one layout at every width. Its `ranges` go from the widest to the narrowest.
pub type Table {
  internal readonly plan: Plan,
  pub readonly ranges: List<Range>,

  // A sparing table shows these arrangements in place of the plan's.
  internal readonly spared: Sparing?,

  // What it was made from, for the claims alone.
  internal readonly layout: ProofOnly<Component>,
  internal readonly order: ProofOnly<List<Text>>,
}
  claim is_tiling(@ranges)
  claim are_ranges_of(
    @ranges,
    if @spared is some(own) { own.widths } else { @plan.stairs.steps.map(step => step.width) },
  )
  claim has_clear_names(@layout)
  claim @order.size <= Size.max_items() and is_plan_of(@plan, @layout, @order)
  claim @plan.stairs.last().stage <= @order.size
  claim if @spared is some(own) { is_sparing_of(own, @plan, @layout, @order) }

// `order` says what to give up first. Each entry names a choice, and lets it go on to its next
// alternative, so a choice with three alternatives is named twice.
pub fn Table.new(layout: Component, order: [Text]) -> Table fails Problem {
  claim terminates
  claim never panics except ["deep recursion", "deep values"]

  // Every valid layout is accepted, and any other is refused for a problem that it really has.
  claim succeeds == is_valid(layout, order)
  claim if fails reason { has_problem(layout, order, reason) }

  claim if succeeds {
    result.layout == layout and result.order == order and result.spared is none
  }

  names.check(layout, order)
  plan = Plan.new(layout, order)
  ranges = spans.ranges_of(plan.stairs.steps.map(step => step.width))
  Table { plan, ranges, spared: none, layout: proof_only(layout), order: proof_only(order) }
}

// Makes a table that gives up only what's in the way. At each breakpoint, it takes back every
// concession of the ordinary table's that the layout can do without, from the last in the order to
// the first. It accepts and refuses just what `Table.new` does.
pub fn Table.sparing(layout: Component, order: [Text]) -> Table fails Problem {
  claim terminates
  claim never panics except ["deep recursion", "deep values"]
  claim succeeds == is_valid(layout, order)
  claim if Table.new(layout, order) fails reason { fails own and own == reason }
  claim if succeeds {
    result.layout == layout and result.order == order and result.spared is not none
  }

  ordinary = Table.new(layout, order)
  spared = Sparing.new(layout, order, ordinary.plan)
  Table { ..ordinary, ranges: spans.ranges_of(spared.widths), spared }
}

// Returns the range that a width is in.
pub fn Table.range_at(self, width: Width) -> Range {
  claim terminates
  claim never panics
  claim result.min_width <= width <= (result.max_width else width)
  claim @ranges.has(result)

  @ranges[@ranges.partition_point(range => range.min_width > width)]
}

// Returns the range to show at a new width, so that a width that wobbles around a breakpoint
// doesn't make the layout flicker. The range that's `showing` is kept up to `margin` above its
// widest width, if it's one of this table's. The overflowing range counts as the one just above it,
// which has the same arrangement.
pub fn Table.range_to_show(self, showing: Range, width: Width, margin: Width) -> Range {
  claim terminates
  claim never panics
  claim @ranges.has(result)

  spec passed = if showing.overflows and @ranges.has(showing) {
    @ranges[@ranges.size - 2]
  } else {
    showing
  }

  spec is_kept =
    @ranges.has(passed) and passed.min_width <= width <= (passed.max_width else width) + margin
  claim result == if is_kept { passed } else { @range_at(width) }

  current = @range_at(width)
  if @range_at(showing.min_width) != showing { return current }

  // A range that fits begins at its `needed_width`, so this finds it again. The overflowing range
  // needs the width at which the one just above it begins, so this is where it becomes that one.
  fitting = @range_at(showing.needed_width)

  // The margin never keeps an arrangement that has stopped fitting.
  if width < fitting.min_width { return current }

  if width - (fitting.max_width else width) <= margin { fitting } else { current }
}

// Maps the name of each choice that's on screen at a width to the name of the alternative that it
// shows, in reading order. A choice inside an alternative that isn't shown has no entry.
pub fn Table.alternatives_at(self, width: Width) -> Map<Text, Text> {
  claim terminates
  claim never panics except ["deep recursion"]

  // Each choice on screen gets one of its alternatives, and nothing else is listed.
  claim is_complete(@layout, result)
  claim every name: Text { result.has(name) == is_on_screen(@layout, result, name) }

  // Drawn that way, the layout needs just the width that its range says.
  claim width_of(@layout, result) == @range_at(width).needed_width

  // It gives just what the table picks, for every copy of every choice on screen.
  claim every name: Text {
    every form: Text {
      (result.get(name) == form) == shows_at(self, width, name, form)
    }
  }

  selection = @selection_at(width)
  proof every_pick_exists(selection, @plan, @layout, @order)
  var shown = Map<Text, Text>()
  selection.add_alternatives(@plan, edit shown)
  prove every name: Text {
    every form: Text {
      if shows(@plan, selection, name, form) { shown.get(name) == form }
    }
  } by {
    one_form_for_a_name(selection, @plan, @layout, @order, name, form, shown[name])
  }

  prove every name: Text { shown.has(name) == is_on_screen(@layout, shown, name) } by {
    same_on_screen(shown, selection, @plan, @layout, @order, name)
  }

  proof draws_the_selection(shown, selection, @plan, @layout, @order)
  shown
}

// Returns the content that sets the `needed_width` of a width's range, in reading order. That's
// everything in a row, and the widest in a stack, with any ties. So to learn what's responsible for
// a threshold, pass the threshold itself, which is a range's `min_width`.
pub fn Table.responsible_at(self, width: Width) -> List<Content> {
  claim terminates
  claim never panics except ["deep recursion"]
  claim result == setters_of(@layout, @alternatives_at(width))

  @selection_at(width).responsible(@plan, @layout, @order)
}

// Returns each alternative that no width shows, as the name of its choice and then its own name.
// A translation that makes a short label longer than the long one turns up here.
pub fn Table.unused(self) -> List<(Text, Text)> {
  claim terminates
  claim never panics except ["deep recursion"]
  claim result.all_distinct(named => named)
  claim every named: (Text, Text) {
    result.has(named)
      == (offers(@layout, named.0, named.1)
        and every width: Width { not shows_at(self, width, named.0, named.1) })
  }

  prove every named: (Text, Text) {
    plan_offers(@plan, named.0, named.1) == offers(@layout, named.0, named.1)
  } by {
    same_offers(@plan, @layout, @order, named.0, named.1)
  }

  prove every width: Width {
    any range in @ranges {
      identical(@selection_at(width), @selection_at(range.min_width))
    }
  } by {
    prove identical(@selection_at(width), @selection_at(@range_at(width).min_width))
  }

  var all = Set<(Text, Text)>(), used = Set<(Text, Text)>()
  add_all_alternatives(@plan, edit all)
  for at, range in @ranges {
    invariant every named: (Text, Text) {
      used.has(named)
        == any done in @ranges[..at] { shows_at(self, done.min_width, named.0, named.1) }
    }

    spec before = used
    shown = @alternatives_at(range.min_width)
    for name, form in shown {
      invariant every named: (Text, Text) {
        used.has(named)
          == (before.has(named) or (shown.get(named.0) == named.1 and not _rest.has(named.0)))
      }

      used.add((name, form))
    }
  }

  all.difference(used).keys()
}

// Returns what to show at a width. No other lookup asks what kind of table this is.
internal fn Table.selection_at(self, width: Width) -> Selection {
  claim is_selection_for(result, @plan, @layout, @order)
  claim selected_width(result, @plan, @layout) == @range_at(width).needed_width

  if @spared is some(own) {
    :spared(own, own.picks_by_range[own.position_for(width)])
  } else {
    :planned(@plan.stairs.for_width(width).stage)
  }
}

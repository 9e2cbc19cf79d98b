// The walks behind `alternatives_at`, `responsible_at` and `unused`, for both kinds of table.

import ./choices { Picks, number_of }
import ./component { Component, Content }
import ./gauge { Gauge }
import ./lemmas/what_sets_a_width { gauge_is_exact, same_setters }
import ./plan { Plan }
import ./sparing { Sparing }
import ./staircase { Stage }
import ./terms/arrangements { Arrangement, setters_if_widest, setters_of }
import ./terms/gauges { has_shape_of, measures }
import ./terms/plans { plan_offers, setters_at }
import ./terms/selections {
  has_every_pick, is_selection_for, lists_all_shown, selected_width, shows,
}

// Says which alternative each choice picks.
pub type Selection =
  | planned(Stage)                    // It's the one that the plan has at this stage.
  | spared(read Sparing, read Picks)  // It's the one in these picks of a sparing table's.

// Records the alternative that each choice on screen shows, in reading order.
pub fn Selection.add_alternatives(self, plan: Plan, edit shown: Map<Text, Text>) {
  proved require has_every_pick(self, plan)
  claim every name, form in shown {
    (old shown).get(name) == form or shows(plan, self, name, form)
  }

  claim every name, _ in old shown { shown.has(name) }
  claim every name: Text {
    every form: Text {
      if shows(plan, self, name, form) { shown.has(name) }
    }
  }

  match plan.kind {
    :content(_) | :row(_) | :stack => {
      for at, child in plan.children {
        invariant every name: Text {
          every form: Text {
            if any done in plan.children[..at] { shows(done, self, name, form) } { shown.has(name) }
          }
        }

        // Most children are content, and testing for that here is quicker than a call.
        if child.kind is not :content(_) { @add_alternatives(child, edit shown) }
      }
    }
    :choice(name, alternative_names) => {
      pick = match self {
        :planned(stage) => plan.stairs.at(stage).pick
        :spared(own, picks) => picks[number_of(own.choices, name)]
      }

      shown[name] = alternative_names[pick]
      @add_alternatives(plan.children[pick], edit shown)
    }
  }
}

// Returns the content that sets the layout's width, in reading order.
//
// That takes the widths of its parts, and so there's a walk for each place that they come from. A
// plan has stored them for every stage, but a sparing table's picks have to be gauged. Gauging both
// would take an ordinary table over the whole layout, storing both would take a width for each
// component in each sparing range, and one walk that could read either was about 6% slower.
pub fn Selection.responsible(
  self,
  plan: Plan,
  layout: ProofOnly<Component>,
  order: ProofOnly<List<Text>>,
) -> List<Content> {
  proved require order.size <= Size.max_items() and is_selection_for(self, plan, layout, order)
  proved require selected_width(self, plan, layout) <= Int.max_value()
  proved require if self is :spared(own, _) { own.layout == layout }
  claim every shown: Arrangement {
    if lists_all_shown(shown, plan, self) { result == setters_of(layout, shown) }
  }

  var found = List<Content>()
  match self {
    :planned(stage) => {
      prove every shown: Arrangement {
        if lists_all_shown(shown, plan, self) {
          setters_of(layout, shown) == setters_at(plan, stage)
        }
      } by {
        same_setters(shown, plan, layout, order, stage)
      }

      add_from_plan(plan, stage, edit found)
    }
    :spared(own, picks) => {
      gauge = Gauge.new(own.layout, own.choices, picks)
      prove every shown: Arrangement {
        if lists_all_shown(shown, plan, self) { measures(gauge, layout, shown) }
      } by {
        gauge_is_exact(gauge, shown, self, plan, layout, order)
      }

      add_from_gauge(gauge, own.layout, edit found)
    }
  }

  found
}

fn add_from_plan(plan: Plan, stage: Stage, edit found: List<Content>) {
  claim found == old found + setters_at(plan, stage)

  step = plan.stairs.at(stage)
  if step.width == 0 { return }

  match plan.kind {
    :content(content) => found.push(content)
    :row(_) => {
      for child in plan.children { add_from_plan(child, stage, edit found) }
    }
    :stack => {
      for child in plan.children {
        if child.width_at(stage) == step.width { add_from_plan(child, stage, edit found) }
      }
    }
    :choice(_, _) => add_from_plan(plan.children[step.pick], stage, edit found)
  }
}

fn add_from_gauge(gauge: Gauge, component: Component, edit found: List<Content>) {
  proved require has_shape_of(gauge, component)
  claim every shown: Arrangement {
    if measures(gauge, component, shown) { found == old found + setters_of(component, shown) }
  }

  if gauge.width == 0 { return }

  match component.kind {
    :content(content) => found.push(content)
    :row(_) => {
      for at, child in component.children {
        invariant every shown: Arrangement {
          if measures(gauge, component, shown) {
            found == old found + component.children[..at].flat_map(done => setters_of(done, shown))
          }
        }

        add_from_gauge(gauge.children[at], child, edit found)
      }
    }
    :stack => {
      for at, child in component.children {
        invariant every shown: Arrangement {
          if measures(gauge, component, shown) {
            found
              == old found + component.children[..at].flat_map(
                done => setters_if_widest(done, component, shown)
              )
          }
        }

        if gauge.children[at].width == gauge.width {
          add_from_gauge(gauge.children[at], child, edit found)
        }
      }
    }
    :choice(_, _) =>
      add_from_gauge(gauge.children[gauge.pick], component.children[gauge.pick], edit found)
  }
}

// Records the name of every alternative beside that of its choice, in reading order.
pub fn add_all_alternatives(plan: Plan, edit all: Set<(Text, Text)>) {
  claim every named: (Text, Text) {
    all.has(named) == ((old all).has(named) or plan_offers(plan, named.0, named.1))
  }

  for at, child in plan.children {
    invariant every named: (Text, Text) {
      all.has(named)
        == ((old all).has(named)
          or (plan.kind is :choice(own, forms) and own == named.0 and forms[..at].has(named.1))
          or any done in plan.children[..at] { plan_offers(done, named.0, named.1) })
    }

    if plan.kind is :choice(name, alternative_names) { all.add((name, alternative_names[at])) }
    add_all_alternatives(child, edit all)
  }
}

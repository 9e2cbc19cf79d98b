// Reads an arrangement out of a plan, in the same way for both kinds of table.

import ./choices { Picks, number_of }
import ./plan { Plan }
import ./reading { has_every_pick, shows }
import ./sparing { Sparing }
import ./staircase { Stage }

// Says which alternative each choice picks.
pub type Selection =
  | planned(Stage)                    // It's the one that the plan has at this stage.
  | spared(read Sparing, read Picks)  // It's the one in these picks of a sparing table's.

// Records the alternative that each choice on screen shows, in reading order.
pub fn Selection.add_alternatives(self, plan: Plan, edit shown: Map<Text, Text>) {
  proved require has_every_pick(self, plan)
  claim every name, form in shown {
    (old shown).get(name) == form or shows(plan, self, name, form)
  }

  claim every name, _ in old shown { shown.has(name) }
  claim every name: Text {
    every form: Text {
      if shows(plan, self, name, form) { shown.has(name) }
    }
  }

  match plan.kind {
    :content(_) | :row(_) | :stack => {
      for child in plan.children {
        // Most children are content, and testing for that here is quicker than a call.
        if child.kind is not :content(_) { @add_alternatives(child, edit shown) }
      }
    }
    :choice(name, alternative_names) => {
      pick = match self {
        :planned(stage) => plan.stairs.at(stage).pick
        :spared(own, picks) => picks[number_of(own.choices, name)]
      }

      shown[name] = alternative_names[pick]
      @add_alternatives(plan.children[pick], edit shown)
    }
  }
}

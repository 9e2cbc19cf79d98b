// The rules in NOTES.md that are about ordinary tables alone. That nothing is given up before its
// turn is part of `is_plan_of`, which every Table claims.

import ../breakpoints { Table }
import ../component { Component }
import ../plan { Plan }
import ../staircase { Stage, Width }
import ../terms/plans { is_best_pick, is_dead_end, is_plan_of, shown_width, stage_for, widths_at }
import ../terms/widths { least_width }

// An ordinary table shows one stage of the order throughout a range. It follows the order no
// further than the width demands, since every earlier stage is too wide.
pub proof fn the_order_stops_when_it_fits(table: Table, width: Width) {
  require table.spared is none

  spec stage = stage_for(table.plan, width)
  claim table.selection_at(width) is :planned(shown) and shown == stage
  claim stage <= table.order.size
    and stage == stage_for(table.plan, table.range_at(width).min_width)
  claim table.range_at(width).needed_width == shown_width(table.plan, stage)
  claim every earlier in 0..stage { shown_width(table.plan, earlier) > width }
}

// No breakpoint is lost: wherever the order has got to, a range begins at the width it needs.
pub proof fn every_stage_has_a_range(table: Table) {
  require table.spared is none
  claim every stage in 0..=table.order.size {
    table.ranges.any(range => {
      not range.overflows and range.min_width == shown_width(table.plan, stage)
    })
  }
}

// No concession is put off: an alternative that's narrower than any richer one can get is picked
// as soon as its turn has come.
pub proof fn no_saving_is_put_off(plan: Plan, choice: Component, order: [Text], stage: Stage) {
  require is_plan_of(plan, choice, order), 1 <= stage <= order.size
  claim if plan.kind is :choice(name, _) {
    due = order[..stage].count(turn => turn == name)
    plan.stairs.at(stage).pick == due or any richer in 0..due {
      least_width(choice.children[richer]) <= shown_width(plan.children[due], stage)
    }
  }

  :choice(name, _) = plan.kind else return
  due = order[..stage].count(turn => turn == name)
  least = widths_at(plan.children, order.size)
  widths = widths_at(plan.children, stage)
  pick = plan.stairs.at(stage).pick
  prove is_best_pick(pick, plan.stairs.at(stage - 1).pick, due, widths, least)
  prove every at in 0..least.size {
    least[at] == least_width(choice.children[at])
      and widths[at] == shown_width(plan.children[at], stage)
  }

  prove every at in 0..least.size { least[at] <= widths[at] }
  prove if every richer in 0..due { widths[due] < least[richer] } { not is_dead_end(due, least) }
}

// How one component narrows as concessions are made.

// A width in whole units, such as pixels or terminal columns.
pub type Width = Int where 0 <= it

// How many concessions in the order have had their turn. Stage 0 is the richest layout.
pub type Stage = Size

// From `stage` on, the component needs `width`. If it's a choice, it shows the alternative whose
// position is `pick`.
pub data Step { stage: Stage, width: Width, pick: Size = 0 }

// Has a step for stage 0, and one for each later stage at which the component gets narrower.
pub type Staircase { pub readonly steps: List<Step> } where steps.size > 0 and steps[0].stage == 0
  // Each step comes later, saves width, and restores nothing.
  claim every later in 0..@steps.size {
    every earlier in 0..later {
      @steps[earlier].stage < @steps[later].stage
        and @steps[earlier].width > @steps[later].width
        and @steps[earlier].pick <= @steps[later].pick
    }
  }

pub fn Staircase.new(width: Width) -> Staircase { Staircase { steps: [Step { stage: 0, width }] } }

pub fn Staircase.last(self) -> Step { @steps[@steps.size - 1] }

// Returns the step that's in force at a stage.
pub fn Staircase.at(self, stage: Stage) -> Step {
  claim @steps.has(result) and result.stage <= stage
  claim every step in @steps {
    if step.stage <= stage { step.stage <= result.stage }
  }

  @steps[@steps.partition_point(step => step.stage <= stage) - 1]
}

// Adds a step, unless it saves no width.
pub fn Staircase.descend(edit self, step: Step) {
  require step.stage > @last().stage and step.pick >= @last().pick
  claim @last() == if step.width < (old self).last().width { step } else { (old self).last() }
  claim every stage: Stage {
    @at(stage) == if stage < step.stage { (old self).at(stage) } else { @last() }
  }

  if step.width < @last().width { @steps.push(step) }
}

// Returns the first step that fits in a width, or the last step if none does.
pub fn Staircase.for_width(self, width: Width) -> Step {
  claim result == @at(result.stage)
  claim result.width <= width or result == @last()

  // No earlier stage would have fitted.
  claim every stage in 0..result.stage { @at(stage).width > width }

  @steps[min(@steps.partition_point(step => step.width > width), @steps.size - 1)]
}

// Why a layout has no table.

pub type Problem =
  | no_alternatives(Text)       // The choice of this name is empty.
  | repeated_alternative(Text)  // The choice of this name has two alternatives with one name.
  | conflicting_choices(Text)   // Two choices have this name, and one isn't a copy of the other.
  | unknown_choice(Text)        // The order has this name, and no choice does.
  | miscounted(Miscount)        // The order names a choice too many or too few times.
  | too_wide                    // A row needs more width than an Int can hold.

pub data Miscount { choice: Text, expected: Size, found: Size }

Problem is Shown {
  fn text(self) -> Text {
    match self {
      :no_alternatives(choice) => "the choice \"{choice}\" has no alternatives"
      :repeated_alternative(choice) => "the choice \"{choice}\" has two alternatives with one name"
      :conflicting_choices(choice) => "two different choices are named \"{choice}\""
      :unknown_choice(choice) => "the order names \"{choice}\", which isn't a choice in the layout"
      :miscounted(Miscount { choice, expected, found }) => {
        "the order has to name \"{choice}\" {expected.with_noun("time", "times")}, once for each "
          + "alternative that can be given up, and not {found}"
      }
      :too_wide => "a row is wider than {Int.max_value()}"
    }
  }
}

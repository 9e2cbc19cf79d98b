// Why a layout has no table.

pub type Problem =
  | no_alternatives(Text)  // The choice of this name is empty.
  | miscounted(Miscount)   // The order names a choice too many or too few times.
  | too_wide               // A row needs more width than an Int can hold.

pub data Miscount { choice: Text, expected: Size, found: Size }

Problem is Shown {
  fn text(self) -> Text {
    match self {
      :no_alternatives(choice) => "the choice \"{choice}\" has no alternatives"
      :miscounted(Miscount { choice, expected, found }) => {
        "the order has to name \"{choice}\" {expected.with_noun("time", "times")}, once for each "
          + "alternative that can be given up, and not {found}"
      }
      :too_wide => "a row is wider than {Int.max_value()}"
    }
  }
}

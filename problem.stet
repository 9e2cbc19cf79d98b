// Why a layout has no table.

pub type Problem =
  | too_wide  // A row needs more width than an Int can hold.

Problem is Shown {
  fn text(self) -> Text {
    match self {
      :too_wide => "a row is wider than {Int.max_value()}"
    }
  }
}

// A total or a count would outgrow an Int. A ladder and keyed totals can both fail with it.
pub data Overflow {}

pub Overflow is Shown {
  fn text(self) -> Text { "a total would be too large for an Int" }
}

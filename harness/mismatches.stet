// The failure of a check whose result isn't the one that it worked out another way.
pub data Mismatch { job: Text }

Mismatch is Shown {
  fn text(self) -> Text { "{@job} gave a wrong answer" }
}

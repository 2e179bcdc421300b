// The failure that refuses a run for a mistake in what it was given.
pub data Invalid { message: Text }

pub Invalid is Shown {
  fn text(self) -> Text { @message }
}

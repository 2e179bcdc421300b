// The customs service, as the broker sees it.

// A query or a rejection comes with the officer's note, which may be empty.
pub type Answer = accepted | queried(Text) | rejected(Text)

// The customs service, as the broker sees it.
import ./declaration { Declaration }

// A query or a rejection comes with the officer's note, which may be empty.
pub type Answer = accepted | queried(Text) | rejected(Text)

pub port Customs {
  // The caller sets the time limit. A call that ends without an answer may still have been acted
  // on.
  file(declaration: Declaration) within forever -> answered(Answer)
}

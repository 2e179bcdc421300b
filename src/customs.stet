// The customs service, as the broker sees it.
import ./declaration { Declaration }

// A query or a rejection comes with the officer's note, which may be empty.
pub type Answer = accepted | queried(Text) | rejected(Text)

// A declaration on its way to customs. It's already in the ledger, so it has to get there. A call
// is normally dropped if the run has been stopped, but not one that takes a `must finish` value.
pub unique type Envelope { pub readonly declaration: Declaration } must finish

pub fn Envelope.new(take declaration: Declaration) -> Envelope {
  claim identical(result.declaration, declaration)

  Envelope { declaration }
}

pub fn Envelope.open(take self) -> Declaration {
  claim result == old @declaration

  Envelope { declaration } = take self
  declaration
}

pub port Customs {
  // The caller sets the time limit. A call that ends without an answer may still have been acted
  // on.
  file(take envelope: Envelope) within forever -> answered(Answer)
}

// The simulated customs service, whose reply to each consignment is fixed before the run.
import random
import tasks
import ./cargo { Consignment }
import ./customs { Answer, Customs, Envelope }

pub data Reply { answer: Answer, delay: Duration }

// The key is a consignment's id. One that has no reply here is accepted at once.
pub data Simulator { replies: Map<Text, Reply> }

pub Simulator is Customs {
  fn file(self, take envelope: Envelope) -> Customs.file {
    declaration = envelope.open()
    reply = @replies.get(declaration.consignment) else return :answered(:accepted)
    match tasks.sleep(reply.delay) {
      :woke => :answered(reply.answer)
      :timed_out => :timed_out
      :canceled => :canceled
      :malformed => :malformed
    }
  }
}

// Queries about one consignment in ten and rejects as many, each after 20 to 200 ms.
pub fn Simulator.from_seed(seed: Int, consignments: [Consignment]) -> Simulator {
  var rng = random.new(seed), replies = Map<Text, Reply>()
  for consignment in consignments {
    answer: Answer = match rng.below(10) {
      0 => :queried("please send the commercial invoice")
      1 => :rejected("the goods don't match their description")
      else => :accepted
    }

    replies[consignment.id] = Reply { answer, delay: 20ms + 1ms * rng.below(181) }
  }

  Simulator { replies }
}

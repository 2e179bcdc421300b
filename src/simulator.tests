import ./declaration { Declaration }
import ./samples { cheese_consignments }

fn ask(consignment: Str, timeout: Duration) -> Customs.file {
  tasks.limit_waits(timeout, () => Customs.file(Envelope(Declaration { consignment, lines: [] })))
}

test "a reply comes after its delay, and a consignment without one is accepted" {
  replies: Map<Text, Reply> = Map.of_pairs([("A", Reply { answer: :queried("Why?"), delay: 2s })])
  with Customs = Simulator { replies } {
    expect ask("A", 1s) is :timed_out
    expect ask("A", 3s) is :answered(:queried("Why?"))
    expect ask("B", 1s) is :answered(:accepted)
  }
}

test "a seed repeats its replies, which are of every kind" {
  consignments = cheese_consignments([1; 1000])
  simulator = Simulator.from_seed(7, consignments)
  expect simulator == Simulator.from_seed(7, consignments)
  expect simulator != Simulator.from_seed(8, consignments)
  expect 70 <= simulator.replies.count((_, reply) => reply.answer is :queried(_)) <= 130
  expect 70 <= simulator.replies.count((_, reply) => reply.answer is :rejected(_)) <= 130
  expect simulator.replies.all((_, reply) => 20ms <= reply.delay <= 200ms)
}

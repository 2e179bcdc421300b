import sim
import ./cargo { License, PositiveQuantity }
import ./samples { cheese_consignments, license_for, line_of, today }

// Customs, which keeps its own books and checks each declaration against them as it arrives.
type Auditor {
  licenses: List<License> = [],
  received: List<Declaration> = [],
  answered: Map<Text, Answer> = Map(),
  most_at_once: Int = 0,
}

shared port Audit = Auditor { receive, answer, books }

fn Auditor.books(self) -> Auditor { self }

fn Auditor.receive(edit self, declaration: Declaration) {
  expect @received.all(earlier => earlier.consignment != declaration.consignment)
  @received.push(declaration)
  @most_at_once = max(@most_at_once, @received.size - @answered.size)

  live = @received.filter(filed => @answered.get(filed.consignment) is not some(:rejected(_)))
  parts = live.flat_map(filed => filed.lines).flat_map(split => split.parts)
  for at, license in @licenses {
    expect parts.filter(part => part.license == at).sum(part => part.quantity) <= license.quantity
  }
}

fn Auditor.answer(edit self, consignment: Str, answer: Answer) { @answered[consignment] = answer }

type Seconds = Int where 0 <= it <= 4
data Verdict { answer: Answer = :accepted, seconds: Seconds = 1 }

// Has a verdict for each consignment, in order from C0.
type Officer { verdicts: List<Verdict> }

Officer is Customs {
  fn file(self, declaration: Declaration) -> Customs.file {
    Audit.receive(declaration)
    number =
      declaration.consignment.trim_prefix("C").to_int() else panic("ids are C0, C1 and so on")
    verdict = @verdicts[number]
    if tasks.sleep(1s * verdict.seconds) is not :woke { return :canceled }
    Audit.answer(declaration.consignment, verdict.answer)
    :answered(verdict.answer)
  }
}

const cheese_license = license_for("L", ["CHEESE"], 100)
const brisk = Pace { jobs: 3, timeout: 3500ms, deadline: forever }

with Audit = Auditor { licenses: [cheese_license] }

// Returns the ledger, and how long the run took.
fn run(quantities: [PositiveQuantity], verdicts: [Verdict], pace: Pace) -> (Ledger, Duration) {
  sim.set_max_delay(0ms)
  start = Clock.monotonic()
  with Customs = Officer { verdicts } {
    ledger = file_all(cheese_consignments(quantities), Ledger([cheese_license], today), pace)
    (ledger, Clock.monotonic() - start)
  }
}

test "as many filings as there are jobs wait at once" {
  (ledger, took) = run([10; 7], List.filled(7, Verdict {}), brisk)
  expect ledger.free == [30]
  expect took == 3s and Audit.books().most_at_once == 3
}

test "one rejection sets all the idle clerks to work" {
  verdicts = [Verdict { answer: :rejected("") }, Verdict {}, Verdict {}, Verdict {}]
  (ledger, took) = run([100, 30, 30, 30], verdicts, brisk)
  expect ledger.free == [10] and took == 2s
}

test "a filing that times out keeps its quantity, and frees its clerk" {
  verdicts = [Verdict { answer: :rejected(""), seconds: 4 }, Verdict {}, Verdict {}]
  (ledger, took) = run([90, 20, 10], verdicts, Pace { ..brisk, jobs: 1 })
  expect ledger.filings.map((id, filing) => (id, filing.answer))
    == [("C0", none), ("C2", :accepted)]
  expect ledger.free == [0] and took == 4500ms
}

test "nothing is reserved or sent after the deadline" {
  pace = Pace { ..brisk, jobs: 1, deadline: 1500ms }
  (ledger, took) = run([10; 3], List.filled(3, Verdict {}), pace)
  expect ledger.filings.map((id, filing) => (id, filing.answer))
    == [("C0", :accepted), ("C1", none)]
  expect Audit.books().received.size == 2 and took == 1500ms
}

// With few products and small quantities, consignments often compete for a license.
type Product = cheese | butter
type Few = Int where 1 <= it <= 9
type DaysLeft = Int where -1 <= it <= 2
type SmallLines = List<(Product, Few)> where 1 <= it.size <= 3
data SmallConsignment { lines: SmallLines, verdict: Verdict }
data SmallLicense { products: [Product; 2], quantity: Few, days_left: DaysLeft }

test "whatever is lost, late or reordered, the ledger agrees with customs" (
  cargo: [SmallConsignment; 5],
  permits: [SmallLicense; 3],
) {
  consignments = List.filled_by(cargo.size, at => Consignment {
    id: "C{at}",
    lines: cargo[at].lines.map(((product, quantity)) => line_of(product.name, quantity)),
  })

  licenses = permits.map(permit => {
    license_for(
      "L",
      permit.products.map(product => "{product.name}"),
      permit.quantity * 2,
      permit.days_left,
    )
  })

  with Audit = Auditor { licenses } {
    with Customs = Officer { verdicts: cargo.map(small => small.verdict) } {
      ledger = simulate(() => file_all(consignments, Ledger(licenses, today), brisk))
      books = Audit.books()
      for declaration in books.received {
        expect ledger.filings.get(declaration.consignment)?.declaration == declaration
      }

      for consignment in consignments {
        if ledger.filings.get(consignment.id) is some(filing) {
          expect filing.answer is none or filing.answer == books.answered.get(consignment.id)
        } else {
          expect not ledger.plan(consignment).is_complete()
        }
      }
    }
  }
}

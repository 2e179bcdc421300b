import sim
import system { FakeDisk }
import ./cargo { License, PositiveQuantity }
import ./drawn { DrawnShip, HalfSeconds, Ship, SmallJobs, Verdict }
import ./history { Filed, History }
import ./record
import ./samples { cheese_consignments, license_for, today }

// Customs, which keeps its own books and checks each declaration against them as it arrives.
type Auditor {
  licenses: List<License> = [],
  received: List<Declaration> = [],
  answered: Map<Text, Answer> = Map(),
  most_at_once: Int = 0,
  is_down: Bool = false,
}

shared port Audit = Auditor { receive, answer, books, set_down }

fn Auditor.books(self) -> Auditor { self }

fn Auditor.receive(edit self, declaration: Declaration) {
  expect @received.all(earlier => earlier.consignment != declaration.consignment)
  @received.push(declaration)
  @most_at_once = max(@most_at_once, @received.size - @answered.size)

  live = @received.filter(filed => @answered.get(filed.consignment) is not some(:rejected(_)))
  parts = live.flat_map(filed => filed.lines).flat_map(split => split.parts)
  for at, license in @licenses {
    expect parts.filter(part => part.license == at).sum(part => part.quantity) <= license.quantity
  }
}

fn Auditor.answer(edit self, consignment: Str, answer: Answer) { @answered[consignment] = answer }

fn Auditor.set_down(edit self, is_down: Bool) { @is_down = is_down }

// A simulation never loses or holds up a call that has an Envelope, so this offers those faults.
// Returns whether the declaration arrives, which may be after its sender has stopped waiting.
fn travel() -> Bool {
  fault = sim.offer("travel", [:lost_request, :late_request, :slow, :outage])
  if fault is some(:outage) { Audit.set_down(true) }
  is_lost = fault is some(:lost_request) or Audit.books().is_down
  if is_lost or fault is some(:late_request) { _ = tasks.sleep(forever) }
  if fault is some(:slow) { _ = tasks.sleep(500ms * (1 + Sim.below(8))) }
  if fault is some(:outage) { Audit.set_down(false) }
  not is_lost
}

// Has a verdict for each consignment, in order from C0.
type Officer { verdicts: List<Verdict> }

Officer is Customs {
  fn file(self, take envelope: Envelope) -> Customs.file {
    declaration = envelope.open()
    if not travel() { return :canceled }
    Audit.receive(declaration)
    number =
      declaration.consignment.trim_prefix("C").to_int() else panic("ids are C0, C1 and so on")
    verdict = @verdicts[number]
    if tasks.sleep(1s * verdict.seconds) is not :woke { return :canceled }
    Audit.answer(declaration.consignment, verdict.answer)
    :answered(verdict.answer)
  }
}

const cheese_license = license_for("L", ["CHEESE"], 100)
const brisk = Pace { jobs: 3, timeout: 3500ms, deadline: forever }

with Audit = Auditor { licenses: [cheese_license] }

// Returns the ledger, and how long the run took.
fn run(quantities: [PositiveQuantity], verdicts: [Verdict], pace: Pace) -> (Ledger, Duration) {
  sim.set_max_delay(0ms)
  start = Clock.monotonic()
  with Customs = Officer { verdicts } {
    ledger = file_all(cheese_consignments(quantities), Ledger([cheese_license], today), pace)
    (ledger, Clock.monotonic() - start)
  }
}

test "as many filings as there are jobs wait at once" {
  (ledger, took) = run([10; 7], List.filled(7, Verdict {}), brisk)
  expect ledger.free == [30]
  expect took == 3s and Audit.books().most_at_once == 3
}

test "one rejection sets all the idle clerks to work" {
  verdicts = [Verdict { answer: :rejected("") }, Verdict {}, Verdict {}, Verdict {}]
  (ledger, took) = run([100, 30, 30, 30], verdicts, brisk)
  expect ledger.free == [10] and took == 2s
}

test "a filing that times out keeps its quantity, and frees its clerk" {
  verdicts = [Verdict { answer: :rejected(""), seconds: 4 }, Verdict {}, Verdict {}]
  (ledger, took) = run([90, 20, 10], verdicts, Pace { ..brisk, jobs: 1 })
  expect ledger.filings.map((id, filing) => (id, filing.answer))
    == [("C0", none), ("C2", :accepted)]
  expect ledger.free == [0] and took == 4500ms
}

test "nothing is reserved or sent after the deadline" {
  pace = Pace { ..brisk, jobs: 1, deadline: 1500ms }
  (ledger, took) = run([10; 3], List.filled(3, Verdict {}), pace)
  expect ledger.filings.map((id, filing) => (id, filing.answer))
    == [("C0", :accepted), ("C1", none)]
  expect Audit.books().received.size == 2 and took == 1500ms
}

// A signal reaches `file_all` as a cancel.
type Ending = runs_out | deadline(HalfSeconds) | cancel(HalfSeconds)

fn Ending.limit(self) -> Duration {
  match self {
    :runs_out => forever
    :deadline(halves) | :cancel(halves) => 500ms * halves
  }
}

// Returns the ledger, and how long the run took.
fn run_ship(ship: Ship, jobs: SmallJobs, ending: Ending) -> (Ledger, Duration) {
  start = Clock.monotonic()
  pace = Pace {
    ..brisk,
    jobs,
    deadline: if ending is :deadline(_) { ending.limit() } else { forever },
  }

  with Customs = Officer { verdicts: ship.cargo.map(small => small.verdict) } {
    ledger = tasks.cancel_when(
      () => file_all(ship.consignments(), Ledger(ship.licenses(), today), pace),
      () => {
        _ = tasks.sleep(if ending is :cancel(_) { ending.limit() } else { forever })
      },
    )
    (ledger, Clock.monotonic() - start)
  }
}

// Checks the ledger against the ship, and returns what its filings leave of each license.
fn check_filings(ship: Ship, ledger: Ledger) -> List<Int> {
  var remaining = ship.permits.map(permit => Int(permit.quantity))
  for at, consignment in ship.consignments() {
    filing = ledger.filings.get(consignment.id) else continue
    expect filing.declaration.lines.map(split => split.line) == consignment.lines
    for number, line in ship.cargo[at].lines {
      for part in filing.declaration.lines[number].parts {
        expect (part.license is not none) == line.needs_license()
        license = part.license else continue
        expect ship.permits[license].suits(line)
        if filing.answer is not some(:rejected(_)) { remaining[license] -= part.quantity }
      }
    }
  }

  expect ledger.free.map(free => Int(free)) == remaining
  remaining
}

fn check_run(ship: Ship, ledger: Ledger, was_cut_short: Bool) {
  books = Audit.books()
  for declaration in books.received {
    expect ledger.filings.get(declaration.consignment)?.declaration == declaration
  }

  remaining = check_filings(ship, ledger)
  for at, small in ship.cargo {
    if ledger.filings.get("C{at}") is some(filing) {
      expect filing.answer is none or filing.answer == books.answered.get("C{at}")
    } else {
      expect was_cut_short or not ship.can_cover(small.lines, remaining)
    }
  }
}

test "whatever is lost, late or reordered, the ledger agrees with customs" (
  draw: DrawnShip,
  jobs: SmallJobs,
  ending: Ending,
) {
  ship = draw.ship()
  with Audit = Auditor { licenses: ship.licenses() } {
    (ledger, took) = simulate(() => run_ship(ship, jobs, ending))
    check_run(ship, ledger, was_cut_short: took >= ending.limit())
  }
}

test "with no faults, a run ends on time, and the ledger has just what customs does" (
  draw: DrawnShip,
  jobs: SmallJobs,
  ending: Ending,
) {
  ship = draw.ship()
  sim.set_max_delay(0ms)
  with Audit = Auditor { licenses: ship.licenses() } {
    (ledger, took) = simulate(only: [], () => run_ship(ship, jobs, ending))
    check_run(ship, ledger, was_cut_short: took >= ending.limit())
    expect took <= ending.limit()

    books = Audit.books()
    expect ledger.filings.size == books.received.size
    for id, filing in ledger.filings { expect filing.answer == books.answered.get(id) }
  }
}

// A filing that never left would be reported as waiting for an answer, and nobody would file it.
test "however tasks are delayed and the run ends, customs gets every filing in the ledger" (
  draw: DrawnShip,
  jobs: SmallJobs,
  ending: Ending,
) {
  ship = draw.ship()
  with Audit = Auditor { licenses: ship.licenses() } {
    (ledger, _) = simulate(only: [], () => run_ship(ship, jobs, ending))
    received = Audit.books().received.map(declaration => declaration.consignment)
    expect received.sorted() == ledger.filings.keys().sorted()
  }
}

// ## With a record

with Fs, Disk, FileInfo, FileControl = FakeDisk.new()

fn new_record() -> Record { record.create("book").locked.begin() }

// Returns the ledger, and whether the record could be written to the end.
fn run_on_record(ship: Ship, pace: Pace, edit book: Record) -> (Ledger, Bool) {
  with Customs = Officer { verdicts: ship.cargo.map(small => small.verdict) } {
    (ledger, failure) =
      file_on_record(ship.consignments(), Ledger(ship.licenses(), today), pace, edit book)
    (ledger, failure is none)
  }
}

// Returns what the record has after a power cut, which has to include all that customs received.
fn check_record_survives(ship: Ship, seed: Int) -> History {
  Disk.restart(seed)
  history = record.open_if_exists("book")?.history else panic("the record is gone")
  for declaration in Audit.books().received {
    expect history.latest.get(declaration.consignment)?.lines
      == Filed.of(declaration, ship.licenses()).lines
  }

  live = history.latest.values().filter(filing => not filing.is_rejected())
  parts = live.flat_map(filing => filing.lines).flat_map(saved => saved.parts)
  for license in ship.licenses() {
    expect parts.filter(part => part.license == license.id).sum(part => part.quantity)
      <= license.quantity
  }

  for id, filing in history.latest {
    expect filing.answer is none or filing.answer == Audit.books().answered.get(id)
  }

  history
}

test "however the disk fails and the run ends, the ledger and the record have what customs got" (
  draw: DrawnShip,
  jobs: SmallJobs,
  deadline: HalfSeconds?,
) {
  ship = draw.ship()
  pace = Pace { ..brisk, jobs, deadline: deadline.map(halves => 500ms * halves) else forever }
  with Audit = Auditor { licenses: ship.licenses() } {
    var book = new_record()
    (ledger, is_whole) = simulate(only: [:error], () => run_on_record(ship, pace, edit book))
    check_run(ship, ledger, was_cut_short: deadline is not none or not is_whole)
    received = Audit.books().received.map(declaration => declaration.consignment)
    expect received.sorted() == ledger.filings.keys().sorted()

    history = check_record_survives(ship, 0)
    if not is_whole { return }
    expect history.latest.size == ledger.filings.size
    for id, filing in history.latest {
      expect not filing.is_interrupted and filing.answer == ledger.filings[id].answer
    }
  }
}

type DiskChanges = Int where 0 <= it <= 40
type Seed = Int where 0 <= it <= 1000

test "whenever the power is cut, the record has all that customs received" (
  draw: DrawnShip,
  jobs: SmallJobs,
  changes: DiskChanges,
  seed: Seed,
) {
  ship = draw.ship()
  with Audit = Auditor { licenses: ship.licenses() } {
    var book = new_record()
    Disk.power_loss_after = changes
    _ = run_on_record(ship, Pace { ..brisk, jobs }, edit book)
    _ = check_record_survives(ship, seed)
  }
}

test "filings that are ready together share one write"
    with Audit = Auditor { licenses: [cheese_license] } {
  var book = new_record()
  before = Disk.changes_tried
  with Customs = Officer { verdicts: List.filled(50, Verdict {}) } {
    sim.set_max_delay(0ms)
    pace = Pace { ..brisk, jobs: 50 }
    _ = file_on_record(
      cheese_consignments([1; 50]),
      Ledger([cheese_license], today),
      pace,
      edit book,
    )
  }

  expect Disk.changes_tried - before <= 16
}

// Drawn days of runs on one record, against a slow model that lists every filing ever made. The
// model goes by the owner's rules alone, and has to share no code with the program.
import random { Rng }
import sim
import server/scenarios { power_loss, start_command }
import ./runs {
  on_record, run_refused, with_licenses, write_answers, write_decisions, write_licenses,
  write_manifest,
}

type Reply = accept | query | reject | silence

// Each consignment is tea, at 1.00 a unit, and `rows` has the quantity of each row.
data Cargo { id: Text, rows: List<Int>, reply: Reply, is_named: Bool }
data Ruling { id: Text, number: Int, accepts: Bool }

// What ends the wait, if customs is silent.
type Ending = timeout | kill | power_cut

// `quotas` has the quantities of L0 and L1, and L0 expires first.
data Day {
  cargo: List<Cargo>,
  rulings: List<Ruling>,
  quotas: [Int; 2],
  license_order: [Int; 2],
  ending: Ending,
  merges: Bool,
}

fn any_day(edit rng: Rng) -> Day {
  var cargo = List<Cargo>()
  for at in 0..6 {
    if rng.below(3) == 0 { continue }
    quantity = 2 + at + if rng.below(12) == 0 { 1 } else { 0 }

    // Half of them mostly come in two rows, in either order.
    is_divided = at % 2 == 1 and rng.below(12) > 0
    var rows: List<Int> = if is_divided { [1, quantity - 1] } else { [quantity] }
    rng.shuffle(edit rows)
    cargo.push(Cargo {
      id: "C{at}",
      rows,
      reply: Reply.all[rng.below(4)],
      is_named: rng.below(2) == 0,
    })
  }

  rng.shuffle(edit cargo)
  rulings = List.filled_by(rng.below(5) / 2, _ => Ruling {
    id: "C{rng.below(6)}",
    number: 1 + rng.below(5) / 4,
    accepts: rng.below(4) == 0,
  })

  Day {
    cargo,
    rulings,
    quotas: [7 + rng.below(8) / 7, 13 + rng.below(8) / 7],
    license_order: if rng.below(2) == 0 { [0, 1] } else { [1, 0] },
    ending: Ending.all[rng.below(3)],
    merges: rng.below(2) == 0,
  }
}

table Status  | reason: Str              | is_open: Bool {
  accepted    | ""                       | false
  rejected    | "rejected"               | false
  queried     | "queried"                | true
  unanswered  | "no answer from customs" | true
  interrupted | "interrupted, so ask customs whether it arrived" | true
}

// `lines` has what each line drew on L0 and L1.
data Filing { id: Text, number: Int, lines: List<[Int; 2]>, status: Status }

fn Filing.drawn(self, at: Int) -> Int { @lines.sum(line => line[at]) }

fn Filing.matches(self, cargo: Cargo) -> Bool {
  filed = @lines.map(line => line.sum()).sorted()
  filed == cargo.rows.sorted() or filed == [cargo.rows.sum()]
}

fn Filing.row(self) -> Text {
  prefix = if @number > 1 { "filing {@number}: " } else { "" }
  held = [0, 1].filter(at => @drawn(at) > 0).map(at => "{@drawn(at)} of L{at}").join(", ")
  "{@id} {prefix}{@status.reason}" + if @status.is_open { "; holds {held}" } else { "" }
}

data Model { filings: List<Filing> = [] }

fn Model.last(self, id: Str) -> Filing? { @filings.last_where(filing => filing.id == id) }

fn Model.accepted(self, at: Int) -> Int {
  @filings.filter(filing => filing.status is :accepted).sum(filing => filing.drawn(at))
}

fn Model.open(self, at: Int) -> Int {
  @filings.filter(filing => filing.status.is_open).sum(filing => filing.drawn(at))
}

fn Model.free(self, day: Day, at: Int) -> Int { day.quotas[at] - @accepted(at) - @open(at) }

// The quantity of each line that the consignment would be filed with on that day.
fn Cargo.lines(self, day: Day) -> List<Int> {
  if day.merges { [@rows.sum()] } else { @rows }
}

// Returns what each line can draw, once the ones before it have.
fn Model.draw(self, day: Day, cargo: Cargo) -> List<[Int; 2]> {
  var free = [@free(day, 0), @free(day, 1)], lines = List<[Int; 2]>()
  for quantity in cargo.lines(day) {
    early = min(quantity, free[0])
    late = min(quantity - early, free[1])
    free = [free[0] - early, free[1] - late]
    lines.push([early, late])
  }

  lines
}

// Returns the model with the day's rulings, or none if the day is refused.
fn Model.begin(self, day: Day) -> Model? {
  var next = copy self
  for ruling in day.rulings {
    if day.rulings.count(other => (other.id, other.number) == (ruling.id, ruling.number)) > 1 {
      return none
    }

    at = try @filings.find_where(filing => (filing.id, filing.number) == (ruling.id, ruling.number))
    status: Status = if ruling.accepts { :accepted } else { :rejected }
    if not @filings[at].status.is_open and @filings[at].status != status { return none }
    next.filings[at].status = status
  }

  if next.free(day, 0) < 0 or next.free(day, 1) < 0 { return none }
  for cargo in day.cargo {
    last = next.last(cargo.id) else continue
    if last.status is not :rejected and not last.matches(cargo) { return none }
  }

  next
}

// Returns the report's lines, or none if the run doesn't live to print it.
fn Model.run(edit self, day: Day) -> List<Text>? {
  before = @filings.size
  var short = List<Text>()
  for cargo in day.cargo {
    if @last(cargo.id) is some(last) {
      if last.status is not :rejected { continue }
      if last.matches(cargo) and not cargo.is_named { continue }
    }

    if cargo.rows.sum() > @free(day, 0) + @free(day, 1) {
      short.push(cargo.id)
      continue
    }

    status: Status = match cargo.reply {
      :accept => :accepted
      :query => :queried
      :reject => :rejected
      :silence => if day.ending is :timeout { :unanswered } else { :interrupted }
    }

    number = 1 + @filings.count(filing => filing.id == cargo.id)
    @filings.push(Filing { id: cargo.id, number, lines: @draw(day, cargo), status })
    if status is :interrupted { return none }
  }

  @report(day, @filings.size - before, short)
}

fn Model.cleared(self, day: Day) -> Int {
  day.cargo.count(cargo => @last(cargo.id)?.status == :accepted)
}

fn Model.report(self, day: Day, filed: Int, short: [Text]) -> List<Text> {
  var cleared = List<Text>(), held_up = List<Text>()
  for cargo in day.cargo {
    if not short.has(cargo.id) and @last(cargo.id) is some(last) {
      if last.status is not :accepted { held_up.push(last.row()) }
      for index, line in last.lines {
        for at, drawn in line {
          if last.status is :accepted and drawn > 0 {
            cleared.push("{cargo.id} {index + 1} TEA IN {drawn} {drawn}.00 L{at}")
          }
        }
      }
    } else {
      held = @open(0) + @open(1)
      note = if held > 0 { "; unanswered filings hold {held}" } else { "" }
      for index, quantity in cargo.lines(day) {
        missing = quantity - @draw(day, cargo)[index].sum()
        if missing == 0 { continue }
        held_up.push(
          "{cargo.id} line {index + 1}, {quantity} of TEA from IN: {missing} short on L0, L1{note}"
        )
      }
    }
  }

  still_open = @filings
    .filter(filing => filing.status.is_open and day.cargo.all(cargo => cargo.id != filing.id))
    .map(filing => filing.row())
  balances = day.license_order.map(at => {
    "L{at} {day.quotas[at]} {@accepted(at)} {@open(at)} {@free(day, at)} {2030 + at}-01-01"
  })

  total = day.cargo.size.with_noun("consignment", "consignments")
  summary: List<Text> = [
    "Cleared {@cleared(day)} of {total} on 2027-03-01.",
    "Filed {filed} in this run.",
  ]
  summary
    + section("Cleared Line Product Origin Quantity Value License", cleared)
    + section("Held up Reason", held_up)
    + section("Still open Reason", still_open)
    + section("License Quantity Accepted Unanswered Remaining Expires", balances)
}

fn section(header: Str, rows: [Text]) -> List<Text> {
  top: List<Text> = ["", header]
  if rows.is_empty() { [] } else { top + rows }
}

// Writes the day's files, and returns its command.
fn Day.prepare(self) -> Text {
  lines = @cargo.flat_map(cargo => cargo.rows.map(row => "{cargo.id},TEA,IN,{row},{row},yes"))
  write_manifest(lines.join("\n"))

  licenses = @license_order.map(at => "L{at},TEA,IN,{@quotas[at]},{2030 + at}-01-01")
  write_licenses(licenses.join("\n"))

  answers = @cargo.map(cargo => {
    if cargo.reply is :silence {
      "{cargo.id},accept,999000,"
    } else {
      "{cargo.id},{cargo.reply.name},0,"
    }
  })

  write_answers(answers.join("\n"))

  rulings = @rulings.map(
    ruling => "{ruling.id},{ruling.number},{if ruling.accepts { "accept" } else { "reject" }},"
  )
  write_decisions(rulings.join("\n"))

  timeout = if @ending is :timeout { 1s } else { 1h }
  named = @cargo.filter(cargo => cargo.is_named).map(cargo => " --refile {cargo.id}").join("")
  merge = if @merges { " --merge" } else { "" }
  "{on_record} --decisions decisions -j 1 --timeout {timeout}{named}{merge}"
}

fn check_day(edit model: Model, day: Day) {
  command = day.prepare()
  model = model.begin(day) else {
    _ = run_refused(command)
    return
  }

  process = start_command(command)
  exit_code = process.wait_for_exit(1m)
  if model.run(day) is some(report) {
    expect process.stdout().lines().map(line => line.words().list().join(" ")) == report
    expect exit_code == if model.cleared(day) == day.cargo.size { 0 } else { 1 }
  } else {
    expect exit_code is none
    if day.ending is :kill { process.signal(:kill) } else { power_loss() }
  }
}

test "every day's report is the model's, through rulings, refiling, merging, kills and power cuts" (
  seed: Int,
) with scenarios {
  sim.set_max_delay(0ms)
  with_licenses("", () => {
    var rng = random.new(seed), model = Model {}
    for _ in 0..20 { check_day(edit model, any_day(edit rng)) }
  })
}

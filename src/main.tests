// These tests run the real main on a simulated machine, where the date is 2027-03-01.
import sim
import unix { SignalKind }
import server/scenarios {
  CommandResult, DiskFault, check_concurrent, power_loss, read_file, run_command, set_disk_fault,
  start_command, wait, write_file,
}
import ./audit { Circumstances, check_report }
import ./drawn { DrawnShip, HalfSeconds, Ship, SmallJobs }
import ./runs {
  check_refused, no_record, on_record, run_refused, sample_licenses, with_licenses, with_sample,
  write_answers, write_licenses, write_manifest,
}

const sample_report = """
  Cleared 2 of 6 consignments on 2027-03-01.

  Cleared  Line  Product  Origin  Quantity    Value  License
  BL-103      1  0406.90  NZ           400  3333.33  DAIRY-MAR
  BL-103      1  0406.90  NZ           200  1666.67  DAIRY-JUN
  BL-103      2  0902.30  IN            80   640.00  -
  BL-106      1  0405.10  NZ            50   310.00  DAIRY-JUN

  Held up  Reason
  BL-101   rejected (no health certificate)
  BL-102   queried (please send the invoice); holds 300 of DAIRY-JUN
  BL-104   line 1, 250 of 0406.90 from NZ: 200 short on DAIRY-MAR, DAIRY-JUN; unanswered filings hold 300
  BL-105   line 1, 400 of 0201.30 from AR: BEEF-FEB expired on 2027-02-28

  License    Quantity  Accepted  Unanswered  Remaining  Expires
  DAIRY-JUN       600       250         300         50  2027-06-30
  DAIRY-MAR       400       400           0          0  2027-03-31
  BEEF-FEB       1000         0           0       1000  2027-02-28 (expired)

  """

test "the sample's report, where BL-103 gets what BL-101 gives back" with scenarios {
  with_sample(() => {
    expect run_command(no_record) == CommandResult { exit_code: 1, stdout: sample_report }
  })
}

test "with one job, BL-102 is filed after the rejection and so gets the earlier license"
    with scenarios {
  stdout = sample_report
    .replace("400  3333.33", "100   833.33")
    .replace("200  1666.67", "500  4166.67")
    .replace("holds 300 of DAIRY-JUN", "holds 300 of DAIRY-MAR")
    .replace("250         300", "550           0")
    .replace("400           0", "100         300")
  with_sample(() => {
    expect run_command("{no_record} -j 1") == CommandResult { exit_code: 1, stdout }
  })
}

test "the date decides which licenses are good, and a clear ship exits with 0" with scenarios {
  with_sample(() => {
    write_manifest("B,0201.30,UY,1000,1,yes\n")
    write_answers("")
    expect run_command("{no_record} --date 2027-02-28").exit_code == 0
    expect run_command(no_record).exit_code == 1
  })
}

const slow_answers = "BL-101,reject,20000,\n"
const unanswered_row = "BL-101   no answer from customs; holds 400 of DAIRY-MAR, 200 of DAIRY-JUN\n"

test "a rejection that comes too late gives nothing back" with scenarios {
  with_sample(() => {
    write_answers(slow_answers)
    run = run_command("{no_record} {each("--timeout", "--deadline")} 5s")
    expect run.exit_code == 1 and run.stdout.contains(unanswered_row)
  })
}

test "Ctrl-C, SIGTERM or SIGHUP stops the filing, and the report is still printed" with scenarios {
  (signal, exit_code) = each((SignalKind.int, 130), (SignalKind.term, 143), (SignalKind.hup, 129))
  with_sample(() => {
    write_answers(slow_answers)
    process = start_command(no_record)
    wait(2s)
    process.signal(signal)
    expect process.wait_for_exit(1s) == exit_code
    expect process.stdout().contains(unanswered_row)
  })
}

test "a bad file or option is refused before anything is filed" with scenarios {
  with_sample(() => {
    check_refused("manifest x", `"x": no such file or folder`)
    check_refused("licenses manifest", `"licenses": the header has no consignment column`)
    for options in ["-j 0", "--timeout 0s", "--date 2027-02-30", "--answers answers --seed 1"] {
      _ = run_refused("manifest licenses {options}")
    }
  })
}

test "a report that can't be written exits with 3" with scenarios {
  with_sample(() => {
    process = start_command("manifest licenses")
    process.close_output()
    expect process.wait_for_exit(1m) == 3
  })
}

test "a report that can't be written exits with 3 after a signal too" with scenarios {
  with_sample(() => {
    write_answers(slow_answers)
    process = start_command(no_record)
    wait(2s)
    process.close_output()
    process.signal(:term)
    expect process.wait_for_exit(1s) == 3
  })
}

test "the seed decides what customs says, and is 0 by default" with scenarios {
  with_sample(() => {
    unseeded = run_command("manifest licenses -j 1")
    expect run_command("manifest licenses -j 1 --seed 0") == unseeded
    expect run_command("manifest licenses -j 1 --seed 3").stdout != unseeded.stdout
  })
}

fn write_ship(ship: Ship) {
  var manifest = "", answers = ""
  for at, consignment in ship.consignments() {
    for line in consignment.lines {
      needs = if line.needs_license { "yes" } else { "no" }
      manifest.add("C{at},{line.product},{line.origin},{line.quantity},{line.value},{needs}\n")
    }

    verdict = ship.cargo[at].verdict
    answer = match verdict.answer {
      :accepted => "accept"
      :queried(_) => "query"
      :rejected(_) => "reject"
    }

    answers.add("C{at},{answer},{verdict.seconds * 1000},a note\n")
  }

  var licenses = ""
  for license in ship.licenses() {
    codes = "{license.products.keys().join(";")},{license.origins.keys().join(";")}"
    licenses.add("{license.id},{codes},{license.quantity},{license.expires}\n")
  }

  write_manifest(manifest)
  write_licenses(licenses)
  write_answers(answers)
}

type Stop = none_comes | deadline | int | term | hup

test "every figure in a drawn ship's report is right, however the run ends" (
  draw: DrawnShip,
  jobs: SmallJobs,
  stop: Stop,
  halves: HalfSeconds,
) with scenarios {
  ship = draw.ship()
  sim.set_max_delay(0ms)
  with_licenses("", () => {
    write_ship(ship)
    limit = if stop is :none_comes { 1h } else { max(500ms * halves, 1ms) }
    deadline = if stop is :deadline { "--deadline {limit.ms()}ms" } else { "" }
    signal: SignalKind? = match stop {
      :none_comes | :deadline => none
      :int => :int
      :term => :term
      :hup => :hup
    }

    start = Clock.monotonic()
    process = start_command("{no_record} -j {jobs} --timeout 3500ms {deadline}")
    var signal_code: Int? = none
    if process.wait_for_exit(limit) is none and signal is some(kind) {
      process.signal(kind)
      signal_code = kind.exit_code()
    }

    exit_code = process.wait_for_exit(100ms)
    was_cut_short = Clock.monotonic() - start >= limit
    cleared = check_report(ship, process.stdout(), Circumstances { timeout: 3500ms, was_cut_short })
    expect exit_code == (signal_code else if cleared == ship.cargo.size { 0 } else { 1 })
    expect process.stderr() == ""
  })
}

// ## With a record

fn with_filed_line(report: Str, filed: Int) -> Text {
  (first, rest) = report.cut('\n')
  "{first}\nFiled {filed} in this run.\n{rest else ""}"
}

test "a second run files nothing again, and reports what the first one did" with scenarios {
  with_sample(() => {
    expect run_command(on_record)
      == CommandResult { exit_code: 1, stdout: with_filed_line(sample_report, 4) }
    write_answers("")
    expect run_command(on_record)
      == CommandResult { exit_code: 1, stdout: with_filed_line(sample_report, 0) }
  })
}

test "a wait that a timeout, the deadline or a signal ended is still just unanswered later"
    with scenarios {
  with_sample(() => {
    write_answers(slow_answers)
    limit = each("--timeout 1s", "--deadline 1s", "")
    process = start_command("{on_record} {limit}")
    if process.wait_for_exit(2s) is none { process.signal(:term) }
    expect process.wait_for_exit(1s) == if limit == "" { 143 } else { 1 }
    expect run_command(on_record).stdout.contains(unanswered_row)
  })
}

test "a wait that a kill or a power cut ended is interrupted, and earlier answers are kept"
    with scenarios {
  with_sample(() => {
    write_answers(slow_answers)
    process = start_command(on_record)
    wait(2s)
    if each(true, false) { process.signal(:kill) } else { power_loss() }

    report = run_command(on_record).stdout
    expect report.starts_with("Cleared 2 of 6 consignments on 2027-03-01.\nFiled 0 in this run.\n")
    expect report.contains(
      unanswered_row.replace(
        "no answer from customs",
        "interrupted, so ask customs whether it arrived",
      )
    )
  })
}

test "a record that's in use, damaged or no record at all is refused, and is left alone"
    with scenarios {
  with_sample(() => {
    write_answers(slow_answers)
    first = start_command(on_record)
    wait(2s)
    check_refused(on_record, `"book": another run is using the record`)
    expect first.wait_for_exit(1m) == 1

    write_file("book", (read_file("book") else "").replace("BL-102", "BL-112"))
    check_refused(on_record, `"book": the record is damaged`)
    check_refused("manifest licenses --record manifest", `"manifest": it isn't a record of filings`)
  })
}

test "a record that can't be written at the start is refused" with scenarios {
  with_sample(() => {
    if each(true, false) { expect run_command(on_record).exit_code == 1 }
    set_disk_fault(each(DiskFault.full, :error))
    expect run_refused(on_record).contains("book")
  })
}

test "if the record fails later, no more is filed, and the report is still printed" with scenarios {
  with_sample(() => {
    write_answers(slow_answers)
    process = start_command("{on_record} -j 1")
    wait(2s)
    (fault, cause) = each(
      (DiskFault.full, `"book": the disk is full`),
      (DiskFault.error, `"book (the last write may remain)": the system reported an error`),
    )
    set_disk_fault(fault)
    expect process.wait_for_exit(1m) == 3
    expect process.stderr()
      == "clear-ship: the record couldn't be written, so no more was filed: {cause}\n"
    report = process.stdout()
    expect report.starts_with("Cleared 0 of 6 consignments on 2027-03-01.\nFiled 1 in this run.\n")
    expect report.contains("BL-101   rejected\nBL-102   the run ended before it was filed\n")
    expect report.contains("DAIRY-MAR       400         0           0        400")

    set_disk_fault(:ok)
    expect run_command(on_record).stdout.contains("BL-101   interrupted")
  })
}

test "--refile files a rejected consignment again, once, if it fits" with scenarios {
  with_sample(() => {
    expect run_command(on_record).exit_code == 1
    short = run_command("{on_record} --refile BL-101").stdout
    expect short.contains("Filed 0 in this run.\n")
    expect short.contains(
      "BL-101   line 1, 600 of 0406.90 from CH: 550 short on DAIRY-MAR, DAIRY-JUN;"
    )

    write_file("licenses", sample_licenses.replace(",600,", ",1150,"))
    again = run_command("{on_record} --refile bl-101 --refile BL-101 --refile BL-102").stdout
    expect again.contains("Filed 2 in this run.\n")  // BL-104 gets what's given back.
    expect again.contains("BL-101   filing 2: rejected (no health certificate)\n")
  })
}

test "--refile needs a record, and an id in the manifest" with scenarios {
  with_sample(() => {
    check_refused("{on_record} --refile BL-9", "--refile names BL-9, which isn't in the manifest")
    check_refused("manifest licenses --refile BL-101", "--refile needs --record (see --help)")
  })
}

test "what a decision gives back is used in that run, and the decision is kept" with scenarios {
  with_sample(() => {
    expect run_command(on_record).exit_code == 1
    report = run_command("{on_record} --decisions decisions").stdout
    expect report.starts_with("Cleared 3 of 6 consignments on 2027-03-01.\nFiled 1 in this run.\n")
    expect report.contains("BL-102   rejected (no invoice)\n")
    expect run_command(on_record).stdout == report.replace("Filed 1", "Filed 0")
  })
}

test "--decisions needs a record, and doesn't create one" with scenarios {
  with_sample(() => {
    check_refused(
      "{on_record} --decisions decisions",
      "--decisions names filing 1 of BL-102, which isn't in the record",
    )
    check_refused(
      "manifest licenses --decisions decisions",
      "--decisions needs --record (see --help)",
    )
  })
}

test "two runs that start together on a new record file each consignment once" with scenarios {
  with_sample(() => {
    check_concurrent("{on_record} -j 1", "{on_record} -j 1", reads: [on_record], busy: [
      "another run",
    ])
  })
}

test "whatever fails in a run, the record opens, and keeps what was reported" with scenarios {
  with_sample(() => {
    is_second_day = each(false, true)
    if is_second_day { expect run_command(on_record).exit_code == 1 }
    command = if is_second_day { "{on_record} --decisions decisions" } else { on_record }
    before = read_file("book")
    run = simulate(() => run_command(command))
    if run.exit_code == 2 {
      // If the disk won't let a failed write be taken back either, the run has to say so.
      is_admitted = run.stderr.contains("the last write may remain")
      expect run.stdout == "" and (before is none or read_file("book") == before or is_admitted)
    }

    power_loss()
    next = run_command(command)
    expect next.exit_code == 1 and next.stderr == "" and not next.stdout.contains("filing 2")
    if run.exit_code == 1 { expect next.stdout.lines()[2..] == run.stdout.lines()[2..] }

    // What the next run added has to last too.
    power_loss()
    expect run_command(on_record).stdout.lines()[2..] == next.stdout.lines()[2..]
  })
}

// Runs with no record: the report, the exit code and the ways in which a run can end.
import sim
import unix { SignalKind }
import server/scenarios { CommandResult, run_command, start_command, wait }
import ./audit { Circumstances, check_report }
import ./drawn { DrawnShip, HalfSeconds, Ship, SmallJobs }
import ./runs {
  no_record, sample_report, slow_answers, unanswered_row, with_licenses, with_sample, write_answers,
  write_licenses, write_manifest,
}

test "the sample's report, where BL-103 gets what BL-101 gives back" with scenarios {
  with_sample(() => {
    expect run_command(no_record) == CommandResult { exit_code: 1, stdout: sample_report }
  })
}

test "with one job, BL-102 is filed after the rejection and so gets the earlier license"
    with scenarios {
  stdout = sample_report
    .replace("400  3333.33", "100   833.33")
    .replace("200  1666.67", "500  4166.67")
    .replace("holds 300 of DAIRY-JUN", "holds 300 of DAIRY-MAR")
    .replace("250         300", "550           0")
    .replace("400           0", "100         300")
  with_sample(() => {
    expect run_command("{no_record} -j 1") == CommandResult { exit_code: 1, stdout }
  })
}

test "the date decides which licenses are good, and a clear ship exits with 0" with scenarios {
  with_sample(() => {
    write_manifest("B,0201.30,UY,1000,1,yes\n")
    write_answers("")
    expect run_command("{no_record} --date 2027-02-28").exit_code == 0
    expect run_command(no_record).exit_code == 1
  })
}

test "a rejection that comes too late gives nothing back" with scenarios {
  with_sample(() => {
    write_answers(slow_answers)
    run = run_command("{no_record} {each("--timeout", "--deadline")} 5s")
    expect run.exit_code == 1 and run.stdout.contains(unanswered_row)
  })
}

test "Ctrl-C, SIGTERM or SIGHUP stops the filing, and the report is still printed" with scenarios {
  (signal, exit_code) = each((SignalKind.int, 130), (SignalKind.term, 143), (SignalKind.hup, 129))
  with_sample(() => {
    write_answers(slow_answers)
    process = start_command(no_record)
    wait(2s)
    process.signal(signal)
    expect process.wait_for_exit(1s) == exit_code
    expect process.stdout().contains(unanswered_row)
  })
}

test "a report that can't be written exits with 3" with scenarios {
  with_sample(() => {
    process = start_command("manifest licenses")
    process.close_output()
    expect process.wait_for_exit(1m) == 3
  })
}

test "a report that can't be written exits with 3 after a signal too" with scenarios {
  with_sample(() => {
    write_answers(slow_answers)
    process = start_command(no_record)
    wait(2s)
    process.close_output()
    process.signal(:term)
    expect process.wait_for_exit(1s) == 3
  })
}

test "the seed decides what customs says, and is 0 by default" with scenarios {
  with_sample(() => {
    unseeded = run_command("manifest licenses -j 1")
    expect run_command("manifest licenses -j 1 --seed 0") == unseeded
    expect run_command("manifest licenses -j 1 --seed 3").stdout != unseeded.stdout
  })
}

fn write_ship(ship: Ship) {
  var manifest = "", answers = ""
  for at, consignment in ship.consignments() {
    for line in consignment.lines {
      needs = if line.needs_license { "yes" } else { "no" }
      manifest.add("C{at},{line.product},{line.origin},{line.quantity},{line.value},{needs}\n")
    }

    verdict = ship.cargo[at].verdict
    answer = match verdict.answer {
      :accepted => "accept"
      :queried(_) => "query"
      :rejected(_) => "reject"
    }

    answers.add("C{at},{answer},{verdict.seconds * 1000},a note\n")
  }

  var licenses = ""
  for license in ship.licenses() {
    codes = "{license.products.keys().join(";")},{license.origins.keys().join(";")}"
    licenses.add("{license.id},{codes},{license.quantity},{license.expires}\n")
  }

  write_manifest(manifest)
  write_licenses(licenses)
  write_answers(answers)
}

type Stop = none_comes | deadline | int | term | hup

test "every figure in a drawn ship's report is right, however the run ends" (
  draw: DrawnShip,
  jobs: SmallJobs,
  stop: Stop,
  halves: HalfSeconds,
) with scenarios {
  ship = draw.ship()
  sim.set_max_delay(0ms)
  with_licenses("", () => {
    write_ship(ship)
    limit = if stop is :none_comes { 1h } else { max(500ms * halves, 1ms) }
    deadline = if stop is :deadline { "--deadline {limit.ms()}ms" } else { "" }
    signal: SignalKind? = match stop {
      :none_comes | :deadline => none
      :int => :int
      :term => :term
      :hup => :hup
    }

    start = Clock.monotonic()
    process = start_command("{no_record} -j {jobs} --timeout 3500ms {deadline}")
    var signal_code: Int? = none
    if process.wait_for_exit(limit) is none and signal is some(kind) {
      process.signal(kind)
      signal_code = kind.exit_code()
    }

    exit_code = process.wait_for_exit(100ms)
    was_cut_short = Clock.monotonic() - start >= limit
    cleared = check_report(ship, process.stdout(), Circumstances { timeout: 3500ms, was_cut_short })
    expect exit_code == (signal_code else if cleared == ship.cargo.size { 0 } else { 1 })
    expect process.stderr() == ""
  })
}

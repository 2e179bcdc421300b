// Runs with no record: the report, the exit code and the ways in which a run can end.
import sim
import unix { SignalKind }
import server/scenarios { CommandResult, run_command, start_command, wait }
import ./audit { Circumstances, check_report }
import ./drawn { DrawnShip, HalfSeconds, Ship, SmallJobs }
import ./runs {
  no_record, sample_report, slow_answers, unanswered_row, with_licenses, with_sample, write_answers,
  write_licenses, write_manifest,
}

test "the sample's report, where BL-103 gets what BL-101 gives back" with scenarios {
  with_sample(() => {
    expect run_command(no_record) == CommandResult { exit_code: 1, stdout: sample_report }
  })
}

test "with one job, BL-102 is filed after the rejection and so gets the earlier license"
    with scenarios {
  stdout = sample_report
    .replace("400  3333.33", "100   833.33")
    .replace("200  1666.67", "500  4166.67")
    .replace("holds 300 of DAIRY-JUN", "holds 300 of DAIRY-MAR")
    .replace("250         300", "550           0")
    .replace("400           0", "100         300")
  with_sample(() => {
    expect run_command("{no_record} -j 1") == CommandResult { exit_code: 1, stdout }
  })
}

test "a line is split by expiry and then by listing, and gives way to one with no other license"
    with scenarios {
  manifest = """
    BL-1,TEA,IN,4,1.01,yes
    BL-1,RICE,IN,9,90.00,yes
    BL-2,BEEF,AR,5,50.00,yes
    BL-2,TEA,CN,2,8.00,yes
    BL-3,RICE,IN,1,10.00,yes

    """
  licenses = """
    LATE,TEA,IN,100,2027-09-30
    TIE-B,TEA,IN,1,2027-06-30
    TIE-A,TEA,IN,1,2027-06-30
    TODAY,TEA;RICE,IN,10,2027-03-31
    OLD,BEEF,AR,50,2027-03-30

    """
  stdout = """
    Cleared 1 of 3 consignments on 2027-03-31.

    Cleared  Line  Product  Origin  Quantity  Value  License
    BL-1        1  TEA      IN             1   0.26  TODAY
    BL-1        1  TEA      IN             1   0.25  TIE-B
    BL-1        1  TEA      IN             1   0.25  TIE-A
    BL-1        1  TEA      IN             1   0.25  LATE
    BL-1        2  RICE     IN             9  90.00  TODAY

    Held up  Reason
    BL-2     line 1, 5 of BEEF from AR: OLD expired on 2027-03-30
    BL-2     line 2, 2 of TEA from CN: no license covers it
    BL-3     line 1, 1 of RICE from IN: 1 short on TODAY

    License  Quantity  Accepted  Unanswered  Remaining  Expires
    LATE          100         1           0         99  2027-09-30
    TIE-B           1         1           0          0  2027-06-30
    TIE-A           1         1           0          0  2027-06-30
    TODAY          10        10           0          0  2027-03-31
    OLD            50         0           0         50  2027-03-30 (expired)

    """
  with_licenses(licenses, () => {
    write_manifest(manifest)
    expect run_command("{no_record} --date 2027-03-31 -j 1")
      == CommandResult { exit_code: 1, stdout }
  })
}

test "what a rejection gives back goes to each waiting consignment that fits, in order"
    with scenarios {
  manifest = """
    A,P,IN,100,1000.00,yes
    B,P,IN,60,600.00,yes
    C,P,IN,50,500.00,yes
    D,P,IN,40,400.00,yes

    """
  stdout = """
    Cleared 1 of 4 consignments on 2027-03-01.

    Cleared  Line  Product  Origin  Quantity   Value  License
    B           1  P        IN            60  600.00  L

    Held up  Reason
    A        rejected (wrong origin)
    C        line 1, 50 of P from IN: 50 short on L; unanswered filings hold 40
    D        queried (send the invoice); holds 40 of L

    License  Quantity  Accepted  Unanswered  Remaining  Expires
    L             100        60          40          0  2027-12-31

    """
  with_licenses("L,P,IN,100,2027-12-31\n", () => {
    write_manifest(manifest)
    write_answers("A,reject,300,wrong origin\nB,accept,200,\nD,query,100,send the invoice\n")
    expect run_command(no_record) == CommandResult { exit_code: 1, stdout }
  })
}

test "the date decides which licenses are good, and a clear ship exits with 0" with scenarios {
  with_sample(() => {
    write_manifest("B,0201.30,UY,1000,1,yes\n")
    write_answers("")
    expect run_command("{no_record} --date 2027-02-28").exit_code == 0
    expect run_command(no_record).exit_code == 1
  })
}

test "a rejection that comes too late gives nothing back" with scenarios {
  with_sample(() => {
    write_answers(slow_answers)
    run = run_command("{no_record} {each("--timeout", "--deadline")} 5s")
    expect run.exit_code == 1 and run.stdout.contains(unanswered_row)
  })
}

test "the deadline leaves a filing unanswered, and those behind it unfiled" with scenarios {
  stdout = """
    Cleared 1 of 3 consignments on 2027-03-01.

    Cleared  Line  Product  Origin  Quantity   Value  License
    A           1  P        IN            10  100.00  L

    Held up  Reason
    B        no answer from customs; holds 20 of L
    C        the run ended before it was filed

    License  Quantity  Accepted  Unanswered  Remaining  Expires
    L             100        10          20         70  2027-12-31

    """
  with_licenses("L,P,IN,100,2027-12-31\n", () => {
    write_manifest("A,P,IN,10,100.00,yes\nB,P,IN,20,200.00,yes\nC,P,IN,5,50.00,yes\n")
    write_answers("B,reject,20000,too late\n")
    expect run_command("{no_record} -j 1 --deadline 2s") == CommandResult { exit_code: 1, stdout }
  })
}

test "Ctrl-C, SIGTERM or SIGHUP stops the filing, and the report is still printed" with scenarios {
  (signal, exit_code) = each((SignalKind.int, 130), (SignalKind.term, 143), (SignalKind.hup, 129))
  with_sample(() => {
    write_answers(slow_answers)
    process = start_command(no_record)
    wait(2s)
    process.signal(signal)
    expect process.wait_for_exit(1s) == exit_code
    expect process.stdout().contains(unanswered_row)
  })
}

test "a report that can't be written exits with 3" with scenarios {
  with_sample(() => {
    process = start_command("manifest licenses")
    process.close_output()
    expect process.wait_for_exit(1m) == 3
  })
}

test "a report that can't be written exits with 3 after a signal too" with scenarios {
  with_sample(() => {
    write_answers(slow_answers)
    process = start_command(no_record)
    wait(2s)
    process.close_output()
    process.signal(:term)
    expect process.wait_for_exit(1s) == 3
  })
}

test "the seed decides what customs says, and is 0 by default" with scenarios {
  with_sample(() => {
    unseeded = run_command("manifest licenses -j 1")
    expect run_command("manifest licenses -j 1 --seed 0") == unseeded
    expect run_command("manifest licenses -j 1 --seed 3").stdout != unseeded.stdout
  })
}

fn write_ship(ship: Ship) {
  var manifest = "", answers = ""
  for at, consignment in ship.consignments() {
    for line in consignment.lines {
      needs = if line.needs_license { "yes" } else { "no" }
      manifest.add("C{at},{line.product},{line.origin},{line.quantity},{line.value},{needs}\n")
    }

    verdict = ship.cargo[at].verdict
    answer = match verdict.answer {
      :accepted => "accept"
      :queried(_) => "query"
      :rejected(_) => "reject"
    }

    answers.add("C{at},{answer},{verdict.seconds * 1000},a note\n")
  }

  var licenses = ""
  for license in ship.licenses() {
    codes = "{license.products.keys().join(";")},{license.origins.keys().join(";")}"
    licenses.add("{license.id},{codes},{license.quantity},{license.expires}\n")
  }

  write_manifest(manifest)
  write_licenses(licenses)
  write_answers(answers)
}

type Stop = none_comes | deadline | int | term | hup

test "every figure in a drawn ship's report is right, however the run ends" (
  draw: DrawnShip,
  jobs: SmallJobs,
  stop: Stop,
  halves: HalfSeconds,
) with scenarios {
  ship = draw.ship()
  sim.set_max_delay(0ms)
  with_licenses("", () => {
    write_ship(ship)
    limit = if stop is :none_comes { 1h } else { max(500ms * halves, 1ms) }
    deadline = if stop is :deadline { "--deadline {limit.ms()}ms" } else { "" }
    signal: SignalKind? = match stop {
      :none_comes | :deadline => none
      :int => :int
      :term => :term
      :hup => :hup
    }

    start = Clock.monotonic()
    process = start_command("{no_record} -j {jobs} --timeout 3500ms {deadline}")
    var signal_code: Int? = none
    if process.wait_for_exit(limit) is none and signal is some(kind) {
      process.signal(kind)
      signal_code = kind.exit_code()
    }

    exit_code = process.wait_for_exit(100ms)
    was_cut_short = Clock.monotonic() - start >= limit
    cleared = check_report(ship, process.stdout(), Circumstances { timeout: 3500ms, was_cut_short })
    expect exit_code == (signal_code else if cleared == ship.cargo.size { 0 } else { 1 })
    expect process.stderr() == ""
  })
}

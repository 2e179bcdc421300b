// Runs of the sample on a record: what the next run finds, however the last one ended.
import server/scenarios {
  CommandResult, DiskFault, check_concurrent, power_loss, read_file, run_command, set_disk_fault,
  start_command, wait, write_file,
}
import ./runs {
  on_record, sample_licenses, sample_report, slow_answers, unanswered_row, with_sample,
  write_answers,
}

fn with_filed_line(report: Str, filed: Int) -> Text {
  (first, rest) = report.cut('\n')
  "{first}\nFiled {filed} in this run.\n{rest else ""}"
}

test "a second run files nothing again, and reports what the first one did" with scenarios {
  with_sample(() => {
    expect run_command(on_record)
      == CommandResult { exit_code: 1, stdout: with_filed_line(sample_report, 4) }
    write_answers("")
    expect run_command(on_record)
      == CommandResult { exit_code: 1, stdout: with_filed_line(sample_report, 0) }
  })
}

test "a wait that a timeout, the deadline or a signal ended is still just unanswered later"
    with scenarios {
  with_sample(() => {
    write_answers(slow_answers)
    limit = each("--timeout 1s", "--deadline 1s", "")
    process = start_command("{on_record} {limit}")
    if process.wait_for_exit(2s) is none { process.signal(:term) }
    expect process.wait_for_exit(1s) == if limit == "" { 143 } else { 1 }
    expect run_command(on_record).stdout.contains(unanswered_row)
  })
}

test "a wait that a kill or a power cut ended is interrupted, and earlier answers are kept"
    with scenarios {
  with_sample(() => {
    write_answers(slow_answers)
    process = start_command(on_record)
    wait(2s)
    if each(true, false) { process.signal(:kill) } else { power_loss() }

    report = run_command(on_record).stdout
    expect report.starts_with("Cleared 2 of 6 consignments on 2027-03-01.\nFiled 0 in this run.\n")
    expect report.contains(
      unanswered_row.replace(
        "no answer from customs",
        "interrupted, so ask customs whether it arrived",
      )
    )
  })
}

test "if the record fails later, no more is filed, and the report is still printed" with scenarios {
  with_sample(() => {
    write_answers(slow_answers)
    process = start_command("{on_record} -j 1")
    wait(2s)
    (fault, cause) = each(
      (DiskFault.full, `"book": the disk is full`),
      (DiskFault.error, `"book (the last write may remain)": the system reported an error`),
    )
    set_disk_fault(fault)
    expect process.wait_for_exit(1m) == 3
    expect process.stderr()
      == "clear-ship: the record couldn't be written, so no more was filed: {cause}\n"
    report = process.stdout()
    expect report.starts_with("Cleared 0 of 6 consignments on 2027-03-01.\nFiled 1 in this run.\n")
    expect report.contains("BL-101   rejected\nBL-102   the run ended before it was filed\n")
    expect report.contains("DAIRY-MAR       400         0           0        400")

    set_disk_fault(:ok)
    expect run_command(on_record).stdout.contains("BL-101   interrupted")
  })
}

test "--refile files a rejected consignment again, once, if it fits" with scenarios {
  with_sample(() => {
    expect run_command(on_record).exit_code == 1
    short = run_command("{on_record} --refile BL-101").stdout
    expect short.contains("Filed 0 in this run.\n")
    expect short.contains(
      "BL-101   line 1, 600 of 0406.90 from CH: 550 short on DAIRY-MAR, DAIRY-JUN;"
    )

    write_file("licenses", sample_licenses.replace(",600,", ",1150,"))
    again = run_command("{on_record} --refile bl-101 --refile BL-101 --refile BL-102").stdout
    expect again.contains("Filed 2 in this run.\n")  // BL-104 gets what's given back.
    expect again.contains("BL-101   filing 2: rejected (no health certificate)\n")
  })
}

test "what a decision gives back is used in that run, and the decision is kept" with scenarios {
  with_sample(() => {
    expect run_command(on_record).exit_code == 1
    report = run_command("{on_record} --decisions decisions").stdout
    expect report.starts_with("Cleared 3 of 6 consignments on 2027-03-01.\nFiled 1 in this run.\n")
    expect report.contains("BL-102   rejected (no invoice)\n")
    expect run_command(on_record).stdout == report.replace("Filed 1", "Filed 0")
  })
}

test "two runs that start together on a new record file each consignment once" with scenarios {
  with_sample(() => {
    check_concurrent("{on_record} -j 1", "{on_record} -j 1", reads: [on_record], busy: [
      "another run",
    ])
  })
}

test "whatever fails in a run, the record opens, and keeps what was reported" with scenarios {
  with_sample(() => {
    is_second_day = each(false, true)
    if is_second_day { expect run_command(on_record).exit_code == 1 }
    command = if is_second_day { "{on_record} --decisions decisions" } else { on_record }
    before = read_file("book")
    run = simulate(() => run_command(command))
    if run.exit_code == 2 {
      // If the disk won't let a failed write be taken back either, the run has to say so.
      is_admitted = run.stderr.contains("the last write may remain")
      expect run.stdout == "" and (before is none or read_file("book") == before or is_admitted)
    }

    power_loss()
    next = run_command(command)
    expect next.exit_code == 1 and next.stderr == "" and not next.stdout.contains("filing 2")
    if run.exit_code == 1 { expect next.stdout.lines()[2..] == run.stdout.lines()[2..] }

    // What the next run added has to last too.
    power_loss()
    expect run_command(on_record).stdout.lines()[2..] == next.stdout.lines()[2..]
  })
}

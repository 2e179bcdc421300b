// The runs that have to be refused, beside some that come close and have to go ahead.
import sim
import server/scenarios {
  CommandResult, DiskFault, read_file, run_command, set_disk_fault, start_command, wait, write_file,
}
import ./days { after_the_killed_run, after_the_second_ship, amended_licenses, corrected_ship }
import ./runs {
  check_refused, licenses_header, manifest_header, no_record, on_record, run_refused, slow_answers,
  with_licenses, with_sample, write_answers, write_decisions, write_licenses, write_manifest,
}

const one_license = "L,P,IN,100,2027-12-31\n"

// Clears the rows on a record, and returns what it then holds.
fn clear(rows: Str, record: Str) -> Text {
  write_manifest(rows)
  expect run_command("{no_record} -j 1 --record {record}").exit_code == 0
  read_file(record) else panic("the run made a record")
}

// ## Files and options

test "a bad file or option is refused before anything is filed" with scenarios {
  with_sample(() => {
    check_refused("manifest x", `"x": no such file or folder`)
    check_refused("licenses manifest", `"licenses": the header has no consignment column`)
    for options in ["-j 0", "--timeout 0s", "--date 2027-02-30", "--answers answers --seed 1"] {
      _ = run_refused("manifest licenses {options}")
    }
  })
}

test "--refile needs a record, and an id in the manifest" with scenarios {
  with_sample(() => {
    check_refused("{on_record} --refile BL-9", "--refile names BL-9, which isn't in the manifest")
    check_refused("manifest licenses --refile BL-101", "--refile needs --record (see --help)")
  })
}

test "--decisions needs a record, and doesn't create one" with scenarios {
  with_sample(() => {
    check_refused(
      "{on_record} --decisions decisions",
      "--decisions names filing 1 of BL-102, which isn't in the record",
    )
    check_refused(
      "manifest licenses --decisions decisions",
      "--decisions needs --record (see --help)",
    )
  })
}

test "a second --decisions doesn't drop the first" with scenarios {
  with_licenses(one_license, () => {
    write_manifest("A,P,IN,30,1.00,yes\nB,P,IN,60,1.00,yes")
    write_answers("A,query,0,\nB,query,0,\n")
    expect run_command(on_record).exit_code == 1
    write_file("monday", "consignment,filing,answer,note\nA,1,accept,\n")
    write_file("tuesday", "consignment,filing,answer,note\nB,1,accept,\n")
    check_refused(
      "{on_record} --decisions monday --decisions tuesday",
      "--decisions was given twice (see --help)",
    )
  })
}

test "a second --record doesn't drop the first" with scenarios {
  with_licenses(one_license, () => {
    _ = clear("B,P,IN,60,1.00,yes", "c")
    write_manifest("C,P,IN,70,1.00,yes")
    check_refused("{no_record} --record c --record book", "--record was given twice (see --help)")
  })
}

test "no option but --refile can be given twice, even with the same value" with scenarios {
  with_licenses(one_license, () => {
    write_manifest("A,P,IN,30,1.00,yes")
    for option in [
      "--date 2027-03-01",
      "--merge",
      "--jobs 1",
      "--timeout 1s",
      "--deadline 1s",
      "--answers answers",
      "--seed 1",
      "--record book",
    ] {
      name = option.cut(' ').0
      check_refused("manifest licenses {option} {option}", "{name} was given twice (see --help)")
    }

    check_refused("{no_record} -j 1 --jobs=1", "--jobs was given twice (see --help)")
    expect run_command("{on_record} --refile A --refile A").exit_code == 0

    write_file("--merge", read_file("licenses") else "")
    expect run_command("--merge --answers answers -- manifest --merge").exit_code == 0
  })
}

// ## What goes against the record

// The decision on BL-3 is a good one, and mustn't be saved either.
test "a license that's too small, a wrong decision or a changed consignment is refused"
    with scenarios {
  command = "{on_record} --date 2027-04-06"
  after_the_second_ship(() => {
    write_licenses(amended_licenses.replace("650", "649"))
    write_decisions("BL-3,2,reject,too late\n")
    check_refused(
      "{command} --decisions decisions",
      "license JUN is for 649, but accepted and open filings have 650 of it",
    )

    write_licenses(amended_licenses)
    write_decisions("BL-3,2,reject,too late\nBL-2,1,reject,\n")
    check_refused(
      "{command} --decisions decisions",
      "--decisions contradicts filing 1 of BL-2, which was accepted",
    )

    write_manifest(corrected_ship.replace("650,", "640,"))
    check_refused(command, "the lines of BL-4 have changed, but its filing was accepted")
  })
}

test "a decision can't be about a filing that this run would make" with scenarios {
  with_licenses(one_license, () => {
    write_manifest("BL-1,P,IN,30,300.00,yes\n")
    write_decisions("BL-1,1,accept,\n")
    check_refused(
      "{on_record} -j 1 --decisions decisions",
      "--decisions names filing 1 of BL-1, which isn't in the record",
    )
  })
}

// ## Records that can't be used

test "a record that's in use, damaged or no record at all is refused, and is left alone"
    with scenarios {
  with_sample(() => {
    write_answers(slow_answers)
    first = start_command(on_record)
    wait(2s)
    check_refused(on_record, `"book": another run is using the record`)
    expect first.wait_for_exit(1m) == 1

    write_file("book", (read_file("book") else "").replace("BL-102", "BL-112"))
    check_refused(on_record, `"book": the record is damaged`)
    check_refused("manifest licenses --record manifest", `"manifest": it isn't a record of filings`)
  })
}

test "a record that can't be written at the start is refused" with scenarios {
  with_sample(() => {
    if each(true, false) { expect run_command(on_record).exit_code == 1 }
    set_disk_fault(each(DiskFault.full, :error))
    expect run_refused(on_record).contains("book")
  })
}

test "a record that has another one joined on is refused" with scenarios {
  with_licenses(one_license, () => {
    write_file("book", clear("A,P,IN,30,1.00,yes", "b") + clear("B,P,IN,60,1.00,yes", "c"))
    write_manifest("C,P,IN,70,1.00,yes")
    check_refused(on_record, `"book": another record has been joined to it`)
  })
}

// `cat` doesn't wait for the lock, so it can come before any of a run's file operations.
test "a record that's joined on during a run isn't erased, or counted as its own" with scenarios {
  with_licenses(one_license, () => {
    ours = clear("A,P,IN,30,1.00,yes", "b")
    other = clear("B,P,IN,60,1.00,yes", "c")
    write_manifest("C,P,IN,70,1.00,yes")
    var erased_at = List<Int>(), operation = 0
    loop {
      operation += 1
      write_file("book", ours)
      (run, join) = sim.pause_at_file_operation(
        operation,
        1m,
        () => run_command(on_record),
        _ => write_file("book", ((read_file("book") else "").bytes) + other),
      )

      if join is none { break }
      book = read_file("book") else ""
      if not book.contains(other) {
        erased_at.push(operation)
        continue
      }

      check_refused(on_record, `"book": another record has been joined to it`)

      // Once it's taken off again, the record has just what the run said that it filed.
      write_file("book", book.cut_text(other).0)
      filed_again = if run.stdout.contains("Filed 1 ") { 0 } else { 1 }
      expect run_command(on_record).stdout.contains("Filed {filed_again} ")
    }

    // A starting run looks, tries a write, looks again and cuts that off. No call can look and
    // change at once, so those two are beyond help.
    expect operation > 30 and erased_at.size == 2
  })
}

// ## Hidden rows

const hides_a_row =
  "a cell has a line break and enough commas to hide a row, so look for a stray quote or ditto mark"

test "ditto marks that hide a consignment are refused" with scenarios {
  with_licenses(one_license, () => {
    write_file(
      "manifest",
      """
        {manifest_header},description
        A,P,IN,10,1.00,yes,tea
        B,P,IN,10,1.00,yes,"
        C,P,IN,10,1.00,yes,"
        D,P,IN,10,1.00,yes,rice

        """,
    )
    check_refused(on_record, "\"manifest\": {hides_a_row}, on line 3")
  })
}

test "so are those that hide a license, an answer or a decision" with scenarios {
  (file, text) = each(
    ("licenses", "{licenses_header},holder\nL,P,IN,100,2027-12-31,\"\nM,P,IN,1,2027-12-31,\""),
    ("answers", "consignment,answer,delay_ms,note\nA,query,0,\"\nB,reject,0,\""),
    ("decisions", "consignment,filing,answer,note\nA,1,accept,\"\nB,1,accept,\""),
  )
  with_licenses(one_license, () => {
    _ = clear("A,P,IN,30,1.00,yes\nB,P,IN,60,1.00,yes", "book")
    write_decisions("")
    write_file(file, text)
    check_refused("{on_record} --decisions decisions", "\"{file}\": {hides_a_row}, on line 2")
  })
}

// ## Invisible characters

test "an accepted consignment isn't filed again with a left-to-right mark after it" with scenarios {
  with_licenses(one_license, () => {
    _ = clear("A,P,IN,30,1.00,yes", "book")
    write_manifest("A\u{200e},P,IN,30,1.00,yes")
    check_refused(on_record, `"manifest": an id has the invisible character U+200E, on line 2`)
  })
}

test "a license can't be listed again with a zero-width space after it" with scenarios {
  with_licenses(one_license, () => {
    write_manifest("A,P,IN,160,1.00,yes")
    write_licenses("L,P,IN,100,2027-12-31\nL\u{200b},P,IN,100,2027-12-31\n")
    message = `"licenses": an id has the invisible character U+200B, on line 3`
    check_refused(on_record, message)
    check_refused(no_record, message)
  })
}

test "the character is named in an answer, a decision and --refile too" with scenarios {
  with_licenses(one_license, () => {
    write_manifest("A,P,IN,30,1.00,yes")
    if each(true, false) { _ = clear("A,P,IN,30,1.00,yes", "book") }
    problem = "an id has the invisible character"
    check_refused("{on_record} --refile A\u{e0041}", "--refile: {problem} U+E0041")

    write_decisions("A\u{1},1,accept,\n")
    check_refused("{on_record} --decisions decisions", "\"decisions\": {problem} U+0001, on line 2")

    write_answers("A\u{a0}1,accept,0,\n")
    check_refused(on_record, "\"answers\": {problem} U+00A0, on line 2")
  })
}

test "a good decision isn't saved if --refile has such a character" with scenarios {
  after_the_killed_run(() => {
    write_answers("")
    write_decisions("X,1,reject,never arrived\n")
    check_refused(
      "{on_record} --date 2027-03-05 -j 1 --decisions decisions --refile A\u{200b}",
      "--refile: an id has the invisible character U+200B",
    )
  })
}

// An earlier version wrote this, and was killed in its last write.
const marked_record = "clear-ship record 1 0000000000000000265 0129577262\n"
  + "\{\"filed\":\{\"consignment\":\"A\u{200e}\",\"lines\":["
  + `{"line":{"product":"P","origin":"IN","quantity":30,"value":300.00,"needs_license":true},`
  + "\"parts\":[\{\"license\":\"L\u{200b}\",\"quantity\":30,\"value\":300.00}]}]}}\n"
  + "\{\"settled\":\{\"consignment\":\"A\u{200e}\",\"answer\":\{\"queried\":\"send the invoice\"}}}\n"
  + `{"filed":{"consignment":"C","lin`

fn with_marked_record(scene: fn()) {
  with_licenses(one_license, () => {
    write_file("book", marked_record)
    write_licenses("L\u{200b},P,IN,100,2027-12-31\n")
    scene()
  })
}

test "ids that the record already has stay usable" with scenarios {
  stdout = """
    Cleared 0 of 1 consignment on 2027-03-01.
    Filed 0 in this run.

    Held up  Reason
    C        line 1, 80 of P from IN: 10 short on L\u{200b}

    License  Quantity  Accepted  Unanswered  Remaining  Expires
    L\u{200b}             100        30           0         70  2027-12-31

    """
  with_marked_record(() => {
    write_manifest("C,P,IN,80,800.00,yes")
    write_decisions("A\u{200e},1,accept,\n")
    expect run_command("{on_record} --decisions decisions")
      == CommandResult { exit_code: 1, stdout }
  })
}

test "a recorded id can be in the manifest, be answered and be filed again" with scenarios {
  with_marked_record(() => {
    write_manifest(" a\u{200e} ,P,IN,30,300.00,yes")
    write_answers("A\u{200e},query,0,\n")
    write_decisions("A\u{200e},1,reject,\n")
    run = run_command("{on_record} --decisions decisions --refile A\u{200e}")
    expect run.exit_code == 1 and run.stdout.contains("filing 2: queried; holds 30 of L\u{200b}")
  })
}

test "the record lets no other id through, not even a license's as a consignment's" with scenarios {
  (id, code) = each(("B\u{200e}", "200E"), ("A\u{200e}\u{200e}", "200E"), ("L\u{200b}", "200B"))
  with_marked_record(() => {
    write_manifest("{id},P,IN,30,300.00,yes")
    check_refused(on_record, "\"manifest\": an id has the invisible character U+{code}, on line 2")
  })
}

// ## Values

const too_large = """
  BL-1,0902.30,IN,1,1.00,no
  BL-2,0902.30,IN,9223372036854775807,1.00,no
  BL-2,0902.30,IN,1,1.00,no

  """

test "a sum that's too large is refused with --merge, and the record is left alone" with scenarios {
  message = "the rows of BL-2 can't be merged, as a quantity or a value would be too large"
  with_licenses(one_license, () => {
    write_manifest(too_large)
    check_refused("{no_record} --merge", message)
    check_refused("{on_record} --merge", message)

    expect run_command(on_record).exit_code == 0
    check_refused("{on_record} --merge", message)
    expect run_command(on_record).stdout.contains("Filed 0 in this run.\n")
  })
}

test "a value of 1.200 isn't declared as 1.20" with scenarios {
  with_licenses(one_license, () => {
    write_manifest("A,P,IN,30,1.200,yes")
    check_refused(
      on_record,
      `"manifest": value: must be a number with at most 2 decimal places, on line 2`,
    )
  })
}

test "values, ids and cells that are only close to those mistakes still clear" with scenarios {
  manifest = """
    {manifest_header},description
    BL 1,P,IN,10,1200,yes,"tea, black, loose,
    in chests, 50 kg, net"
    É-2,P,IN,20,1200.5,yes,"a, b, c, d, e, f, g"
    BL 3,P,IN,30,1200.50,yes,

    """
  stdout = """
    Cleared 3 of 3 consignments on 2027-03-01.

    Cleared  Line  Product  Origin  Quantity    Value  License
    BL 1        1  P        IN            10  1200.00  L
    É-2         1  P        IN            20  1200.50  L
    BL 3        1  P        IN            30  1200.50  L

    License  Quantity  Accepted  Unanswered  Remaining  Expires
    L             100        60           0         40  2027-12-31

    """
  with_licenses(one_license, () => {
    write_file("manifest", manifest)
    expect run_command("{no_record} -j 1") == CommandResult { exit_code: 0, stdout }
  })
}

// Runs with and without --merge, with the exact report of each.
import server/scenarios { CommandResult, run_command }
import ./runs { no_record, on_record, with_licenses, write_answers, write_manifest }

const licenses = """
  DAIRY-JUN,0406.90;0405.10,CH;NZ,600,2027-06-30
  DAIRY-MAR,0406.90,CH;NZ,400,2027-03-31

  """

const scattered = """
  BL-1,0406.90,NZ,100,1000.10,yes
  BL-1,0902.30,IN,30,240.00,no
  BL-2,0406.90,NZ,20,200.00,yes
  BL-1,0406.90,CH,40,500.00,yes
  bl-1,0406.90, nz ,50,499.95,yes
  BL-1,0902.30,IN,30,240.00,no
  BL-1,0405.10,NZ,10,62.00,yes

  """

const merged_report = """
  Cleared 2 of 2 consignments on 2027-03-01.

  Cleared  Line  Product  Origin  Quantity    Value  License
  BL-1        1  0406.90  NZ           150  1500.05  DAIRY-MAR
  BL-1        2  0902.30  IN            60   480.00  -
  BL-1        3  0406.90  CH            40   500.00  DAIRY-MAR
  BL-1        4  0405.10  NZ            10    62.00  DAIRY-JUN
  BL-2        1  0406.90  NZ            20   200.00  DAIRY-MAR

  License    Quantity  Accepted  Unanswered  Remaining  Expires
  DAIRY-JUN       600        10           0        590  2027-06-30
  DAIRY-MAR       400       210           0        190  2027-03-31

  """

const unmerged_report = """
  Cleared 2 of 2 consignments on 2027-03-01.

  Cleared  Line  Product  Origin  Quantity    Value  License
  BL-1        1  0406.90  NZ           100  1000.10  DAIRY-MAR
  BL-1        2  0902.30  IN            30   240.00  -
  BL-1        3  0406.90  CH            40   500.00  DAIRY-MAR
  BL-1        4  0406.90  NZ            50   499.95  DAIRY-MAR
  BL-1        5  0902.30  IN            30   240.00  -
  BL-1        6  0405.10  NZ            10    62.00  DAIRY-JUN
  BL-2        1  0406.90  NZ            20   200.00  DAIRY-MAR

  License    Quantity  Accepted  Unanswered  Remaining  Expires
  DAIRY-JUN       600        10           0        590  2027-06-30
  DAIRY-MAR       400       210           0        190  2027-03-31

  """

test "rows of the same goods are one line with --merge, and only then" with scenarios {
  with_licenses(licenses, () => {
    write_manifest(scattered)
    expect run_command("{no_record} -j 1 --merge")
      == CommandResult { exit_code: 0, stdout: merged_report }
    expect run_command("{no_record} -j 1")
      == CommandResult { exit_code: 0, stdout: unmerged_report }
  })
}

const plentiful = """
  BL-1,0406.90,NZ,300,4000.00,yes
  BL-1,0406.90,NZ,300,1000.00,yes
  BL-2,0902.30,IN,5,40.00,no
  BL-2,0902.30,IN,5,40.00,no
  BL-2,0406.90,CH,250,2500.00,yes
  BL-2,0406.90,CH,250,2500.00,yes
  BL-2,0406.90,CH,250,2500.00,yes

  """

const split_report = """
  Cleared 1 of 2 consignments on 2027-03-01.

  Cleared  Line  Product  Origin  Quantity    Value  License
  BL-1        1  0406.90  NZ           400  3333.33  DAIRY-MAR
  BL-1        1  0406.90  NZ           200  1666.67  DAIRY-JUN

  Held up  Reason
  BL-2     line 2, 750 of 0406.90 from CH: 350 short on DAIRY-MAR, DAIRY-JUN

  License    Quantity  Accepted  Unanswered  Remaining  Expires
  DAIRY-JUN       600       200           0        400  2027-06-30
  DAIRY-MAR       400       400           0          0  2027-03-31

  """

test "a merged line may be split, or be short" with scenarios {
  with_licenses(licenses, () => {
    write_manifest(plentiful)
    expect run_command("{no_record} -j 1 --merge")
      == CommandResult { exit_code: 1, stdout: split_report }
  })
}

const mixed = """
  BL-1,0201.30,AR,1,1.00,no
  BL-1,0201.30,AR,500,500.00,yes

  """

test "goods that need a license aren't cleared by a first row that needs none" with scenarios {
  with_licenses(licenses, () => {
    write_manifest(mixed)
    held = run_command("{no_record} --merge")
    expect held.exit_code == 1
    expect held.stdout.contains("BL-1     line 1, 501 of 0201.30 from AR: no license covers it\n")
  })
}

// ## On one record

const first_manifest = """
  BL-1,0406.90,NZ,100,1000.00,yes
  BL-1,0406.90,NZ,50,600.00,yes
  BL-2,0406.90,CH,200,2400.00,yes
  BL-2,0406.90,CH,100,1300.00,yes

  """

const later_rows = """
  BL-3,0405.10,NZ,30,180.00,yes
  BL-3,0405.10,NZ,20,130.00,yes
  BL-4,0405.10,CH,7,70.00,yes
  BL-4,0405.10,CH,8,80.00,yes

  """

const first_report = """
  Cleared 1 of 2 consignments on 2027-03-01.
  Filed 2 in this run.

  Cleared  Line  Product  Origin  Quantity    Value  License
  BL-1        1  0406.90  NZ           100  1000.00  DAIRY-MAR
  BL-1        2  0406.90  NZ            50   600.00  DAIRY-MAR

  Held up  Reason
  BL-2     rejected (no health certificate)

  License    Quantity  Accepted  Unanswered  Remaining  Expires
  DAIRY-JUN       600         0           0        600  2027-06-30
  DAIRY-MAR       400       150           0        250  2027-03-31

  """

const second_report = """
  Cleared 2 of 4 consignments on 2027-03-02.
  Filed 2 in this run.

  Cleared  Line  Product  Origin  Quantity    Value  License
  BL-1        1  0406.90  NZ           100  1000.00  DAIRY-MAR
  BL-1        2  0406.90  NZ            50   600.00  DAIRY-MAR
  BL-3        1  0405.10  NZ            50   310.00  DAIRY-JUN

  Held up  Reason
  BL-2     rejected (no health certificate)
  BL-4     rejected (wrong value)

  License    Quantity  Accepted  Unanswered  Remaining  Expires
  DAIRY-JUN       600        50           0        550  2027-06-30
  DAIRY-MAR       400       150           0        250  2027-03-31

  """

const third_report = """
  Cleared 3 of 4 consignments on 2027-03-03.
  Filed 1 in this run.

  Cleared  Line  Product  Origin  Quantity    Value  License
  BL-1        1  0406.90  NZ           100  1000.00  DAIRY-MAR
  BL-1        2  0406.90  NZ            50   600.00  DAIRY-MAR
  BL-2        1  0406.90  CH           250  3083.33  DAIRY-MAR
  BL-2        1  0406.90  CH            50   616.67  DAIRY-JUN
  BL-3        1  0405.10  NZ            50   310.00  DAIRY-JUN

  Held up  Reason
  BL-4     rejected (wrong value)

  License    Quantity  Accepted  Unanswered  Remaining  Expires
  DAIRY-JUN       600       100           0        500  2027-06-30
  DAIRY-MAR       400       400           0          0  2027-03-31

  """

test "turning --merge on or off files nothing again, and filings are reported as they were made"
    with scenarios {
  daily = "{on_record} -j 1"
  last_report = third_report.replace("03-03", "03-04").replace("Filed 1", "Filed 0")
  with_licenses(licenses, () => {
    write_manifest(first_manifest)
    write_answers("BL-2,reject,0,no health certificate")
    expect run_command("{daily} --date 2027-03-01")
      == CommandResult { exit_code: 1, stdout: first_report }

    write_manifest(first_manifest + later_rows)
    write_answers("BL-4,reject,0,wrong value")
    expect run_command("{daily} --date 2027-03-02 --merge")
      == CommandResult { exit_code: 1, stdout: second_report }

    write_answers("")
    expect run_command("{daily} --date 2027-03-03 --merge --refile BL-2")
      == CommandResult { exit_code: 1, stdout: third_report }
    expect run_command("{daily} --date 2027-03-04")
      == CommandResult { exit_code: 1, stdout: last_report }
  })
}

// Several days of runs on one record, with the exact report of each.
import server/scenarios { CommandResult, run_command, write_file }
import ./runs {
  on_record, with_licenses, write_answers, write_decisions, write_licenses, write_manifest,
}

const daily = "{on_record} -j 1"

// ## Two ships

const first_ship = """
  BL-1,0406.90,CH,300,3000.00,yes
  BL-2,0406.90,NZ,200,1000.01,yes
  BL-2,0902.30,IN,80,640.00,no
  BL-3,0406.90,CH,100,900.00,yes
  BL-4,0406.90,NZ,650,5200.00,yes
  BL-5,0406.90,CH,50,45.00,yes

  """

pub const corrected_ship = first_ship.replace("50,45.00", "50,450.00")
const second_ship = "BL-9,0406.90,NZ,100,800.00,yes\n"

const june = "JUN,0406.90,CH;NZ,600,2027-06-30\n"
const march = "MAR,0406.90,CH;NZ,400,2027-03-31\n"

pub const amended_licenses =
  "SEP,0406.90,CH;NZ,500,2027-09-30\n" + june.replace("600", "650") + march

const first_report = """
  Cleared 1 of 5 consignments on 2027-03-01.
  Filed 4 in this run.

  Cleared  Line  Product  Origin  Quantity   Value  License
  BL-2        1  0406.90  NZ           100  500.01  MAR
  BL-2        1  0406.90  NZ           100  500.00  JUN
  BL-2        2  0902.30  IN            80  640.00  -

  Held up  Reason
  BL-1     queried (please send the invoice); holds 300 of MAR
  BL-3     rejected (no health certificate)
  BL-4     line 1, 650 of 0406.90 from NZ: 150 short on MAR, JUN; unanswered filings hold 300
  BL-5     rejected (value too low)

  License  Quantity  Accepted  Unanswered  Remaining  Expires
  JUN           600       100           0        500  2027-06-30
  MAR           400       100         300          0  2027-03-31

  """

const third_report = """
  Cleared 3 of 5 consignments on 2027-03-03.
  Filed 3 in this run.

  Cleared  Line  Product  Origin  Quantity    Value  License
  BL-2        1  0406.90  NZ           100   500.01  MAR
  BL-2        1  0406.90  NZ           100   500.00  JUN
  BL-2        2  0902.30  IN            80   640.00  -
  BL-4        1  0406.90  NZ           200  1600.00  MAR
  BL-4        1  0406.90  NZ           450  3600.00  JUN
  BL-5        1  0406.90  CH            50   450.00  JUN

  Held up  Reason
  BL-1     rejected (no invoice)
  BL-3     filing 2: queried (send the original); holds 100 of MAR

  License  Quantity  Accepted  Unanswered  Remaining  Expires
  JUN           600       600           0          0  2027-06-30
  MAR           400       300         100          0  2027-03-31

  """

const second_ship_report = """
  Cleared 1 of 1 consignment on 2027-04-05.
  Filed 1 in this run.

  Cleared  Line  Product  Origin  Quantity   Value  License
  BL-9        1  0406.90  NZ            50  400.00  JUN
  BL-9        1  0406.90  NZ            50  400.00  SEP

  Still open  Reason
  BL-3        filing 2: queried (send the original); holds 100 of MAR

  License  Quantity  Accepted  Unanswered  Remaining  Expires
  SEP           500        50           0        450  2027-09-30
  JUN           650       650           0          0  2027-06-30
  MAR           400       300         100          0  2027-03-31 (expired)

  """

const last_report = """
  Cleared 5 of 5 consignments on 2027-04-07.
  Filed 1 in this run.

  Cleared  Line  Product  Origin  Quantity    Value  License
  BL-1        1  0406.90  CH           300  3000.00  SEP
  BL-2        1  0406.90  NZ           100   500.01  MAR
  BL-2        1  0406.90  NZ           100   500.00  JUN
  BL-2        2  0902.30  IN            80   640.00  -
  BL-3        1  0406.90  CH           100   900.00  MAR
  BL-4        1  0406.90  NZ           200  1600.00  MAR
  BL-4        1  0406.90  NZ           450  3600.00  JUN
  BL-5        1  0406.90  CH            50   450.00  JUN

  License  Quantity  Accepted  Unanswered  Remaining  Expires
  SEP           500       350           0        150  2027-09-30
  JUN           650       650           0          0  2027-06-30
  MAR           400       400           0          0  2027-03-31 (expired)

  """

fn first_day() {
  write_manifest(first_ship)
  write_answers(
    "BL-1,query,0,please send the invoice\nBL-3,reject,0,no health certificate\nBL-5,reject,0,value too low\n"
  )
  expect run_command("{daily} --date 2027-03-01")
    == CommandResult { exit_code: 1, stdout: first_report }
}

// BL-2's rows and the licenses are in another order, and BL-1 is still open.
fn day_with_nothing_new() {
  rows = first_ship.lines()
  write_manifest([0, 2, 1, 3, 4, 5].map(at => "{rows[at]}\n").join(""))
  write_licenses(march + june)
  write_answers("")

  var lines = first_report
    .replace("03-01", "03-02")
    .replace("Filed 4", "Filed 0")
    .lines()
    .map(line => "{line}\n")
  lines.swap(lines.size - 2, lines.size - 1)
  expect run_command("{daily} --date 2027-03-02 --refile BL-1")
    == CommandResult { exit_code: 1, stdout: lines.join("") }
}

fn day_of_refiling() {
  write_manifest(corrected_ship)
  write_licenses(june + march)
  write_answers("BL-3,query,0,send the original\n")
  write_decisions("BL-1,1,reject,no invoice\n")
  expect run_command("{daily} --date 2027-03-03 --decisions decisions --refile bl-3")
    == CommandResult { exit_code: 1, stdout: third_report }
}

fn day_of_the_second_ship() {
  write_manifest(second_ship)
  write_licenses(amended_licenses)
  write_answers("")
  write_decisions("BL-1,1,reject,no invoice\nBL-3,1,reject,\n")
  expect run_command("{daily} --date 2027-04-05 --decisions decisions")
    == CommandResult { exit_code: 0, stdout: second_ship_report }
}

fn last_day() {
  write_manifest(corrected_ship)
  write_decisions("BL-3,2,accept,\n")
  expect run_command("{daily} --date 2027-04-07 --decisions decisions --refile BL-1")
    == CommandResult { exit_code: 0, stdout: last_report }
}

// Clears most of the first ship, and then the second. That uses up JUN, and leaves BL-3 open.
pub fn after_the_second_ship(scene: fn()) {
  with_licenses(june + march, () => {
    first_day()
    day_with_nothing_new()
    day_of_refiling()
    day_of_the_second_ship()
    scene()
  })
}

test "two ships are cleared over several days" with scenarios { after_the_second_ship(last_day) }

// ## After a kill

// X is another ship's. B had no answer yet, and the run was killed as it wrote C.
const killed_record = [
  `clear-ship record 1 0000000000000000873 2213130314`,
  `{"filed":{"consignment":"X","lines":[{"line":{"product":"P","origin":"IN","quantity":10,"value":100.00,"needs_license":true},"parts":[{"license":"L","quantity":10,"value":100.00}]}]}}`,
  `{"filed":{"consignment":"A","lines":[{"line":{"product":"P","origin":"IN","quantity":30,"value":300.00,"needs_license":true},"parts":[{"license":"L","quantity":30,"value":300.00}]}]}}`,
  `{"settled":{"consignment":"A","answer":{"rejected":"no invoice"}}}`,
  `{"filed":{"consignment":"A","lines":[{"line":{"product":"P","origin":"IN","quantity":30,"value":300.00,"needs_license":true},"parts":[{"license":"L","quantity":30,"value":300.00}]}]}}`,
  `{"settled":{"consignment":"A","answer":{"rejected":"wrong invoice"}}}`,
  `{"filed":{"consignment":"B","lines":[{"line":{"product":"P","origin":"IN","quantity":50,"value":500.00,"needs_license":true},"parts":[{"license":"L","quantity":50,"value":500.00}]}]}}`,
  `{"filed":{"consignment":"C","lin`,
].join("\n")

const resumed_report = """
  Cleared 1 of 3 consignments on 2027-03-02.
  Filed 1 in this run.

  Cleared  Line  Product  Origin  Quantity   Value  License
  C           1  P        IN            20  200.00  L

  Held up  Reason
  A        filing 2: rejected (wrong invoice)
  B        interrupted, so ask customs whether it arrived; holds 50 of L

  Still open  Reason
  X           interrupted, so ask customs whether it arrived; holds 10 of L

  License  Quantity  Accepted  Unanswered  Remaining  Expires
  L             100        20          60         20  2027-12-31

  """

const short_report = """
  Cleared 1 of 3 consignments on 2027-03-03.
  Filed 0 in this run.

  Cleared  Line  Product  Origin  Quantity   Value  License
  C           1  P        IN            20  200.00  L

  Held up  Reason
  A        line 1, 30 of P from IN: 10 short on L; unanswered filings hold 60
  B        interrupted, so ask customs whether it arrived; holds 50 of L

  Still open  Reason
  X           interrupted, so ask customs whether it arrived; holds 10 of L

  License  Quantity  Accepted  Unanswered  Remaining  Expires
  L             100        20          60         20  2027-12-31

  """

const refiled_report = """
  Cleared 1 of 3 consignments on 2027-03-04.
  Filed 1 in this run.

  Cleared  Line  Product  Origin  Quantity   Value  License
  C           1  P        IN            20  200.00  L

  Held up  Reason
  A        filing 2: rejected (wrong invoice)
  B        filing 2: queried (send the invoice); holds 50 of L

  Still open  Reason
  X           interrupted, so ask customs whether it arrived; holds 10 of L

  License  Quantity  Accepted  Unanswered  Remaining  Expires
  L             100        20          60         20  2027-12-31

  """

// Files what the killed run didn't, and then tries A and B again. That leaves B and X open.
pub fn after_the_killed_run(scene: fn()) {
  with_licenses("L,P,IN,100,2027-12-31\n", () => {
    write_file("book", killed_record)
    write_manifest("A,P,IN,30,300.00,yes\nB,P,IN,50,500.00,yes\nC,P,IN,20,200.00,yes\n")
    expect run_command("{daily} --date 2027-03-02")
      == CommandResult { exit_code: 1, stdout: resumed_report }
    expect run_command("{daily} --date 2027-03-03 --refile A")
      == CommandResult { exit_code: 1, stdout: short_report }

    write_answers("B,query,0,send the invoice\n")
    write_decisions("B,1,reject,never arrived\n")
    expect run_command("{daily} --date 2027-03-04 --decisions decisions --refile B")
      == CommandResult { exit_code: 1, stdout: refiled_report }
    scene()
  })
}

test "a killed run is carried on, and a filing that never arrived is made again" with scenarios {
  after_the_killed_run(() => {})
}

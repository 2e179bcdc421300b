// Several days of runs on one record, with the exact report of each. The owner gave these cases.
import server/scenarios { CommandResult, read_file, run_command, write_file }
import ./main

const first_ship = """
  consignment,product,origin,quantity,value,needs_license
  BL-1,0406.90,CH,300,3000.00,yes
  BL-2,0406.90,NZ,200,1000.01,yes
  BL-2,0902.30,IN,80,640.00,no
  BL-3,0406.90,CH,100,900.00,yes
  BL-4,0406.90,NZ,650,5200.00,yes
  BL-5,0406.90,CH,50,45.00,yes

  """

const corrected_ship = first_ship.replace("50,45.00", "50,450.00")
const second_ship = """
  consignment,product,origin,quantity,value,needs_license
  BL-9,0406.90,NZ,100,800.00,yes

  """

const june = "JUN,0406.90,CH;NZ,600,2027-06-30\n"
const march = "MAR,0406.90,CH;NZ,400,2027-03-31\n"
const amended = "SEP,0406.90,CH;NZ,500,2027-09-30\n" + june.replace("600", "650") + march

// All but the manifest are rows, without their header.
data Day {
  date: Text,
  manifest: Text,
  licenses: Text,
  answers: Text = "",
  decisions: Text? = none,
  refile: Text? = none,
}

fn Day.run(self) -> CommandResult {
  write_file("manifest", @manifest)
  write_file("licenses", "license,products,origins,quantity,expires\n{@licenses}")
  write_file("answers", "consignment,answer,delay_ms,note\n{@answers}")
  var command = "manifest licenses --record book --answers answers --date {@date} -j 1"
  if @decisions is some(rows) {
    write_file("decisions", "consignment,filing,answer,note\n{rows}")
    command.add(" --decisions decisions")
  }

  if @refile is some(id) { command.add(" --refile {id}") }
  run_command(command)
}

fn Day.check_refused(self, message: Str) {
  before = read_file("book")
  expect @run() == CommandResult { exit_code: 2, stderr: "clear-ship: {message}\n" }
  expect read_file("book") == before
}

const first_report = """
  Cleared 1 of 5 consignments on 2027-03-01.
  Filed 4 in this run.

  Cleared  Line  Product  Origin  Quantity   Value  License
  BL-2        1  0406.90  NZ           100  500.01  MAR
  BL-2        1  0406.90  NZ           100  500.00  JUN
  BL-2        2  0902.30  IN            80  640.00  -

  Held up  Reason
  BL-1     queried (please send the invoice); holds 300 of MAR
  BL-3     rejected (no health certificate)
  BL-4     line 1, 650 of 0406.90 from NZ: 150 short on MAR, JUN; unanswered filings hold 300
  BL-5     rejected (value too low)

  License  Quantity  Accepted  Unanswered  Remaining  Expires
  JUN           600       100           0        500  2027-06-30
  MAR           400       100         300          0  2027-03-31

  """

const third_report = """
  Cleared 3 of 5 consignments on 2027-03-03.
  Filed 3 in this run.

  Cleared  Line  Product  Origin  Quantity    Value  License
  BL-2        1  0406.90  NZ           100   500.01  MAR
  BL-2        1  0406.90  NZ           100   500.00  JUN
  BL-2        2  0902.30  IN            80   640.00  -
  BL-4        1  0406.90  NZ           200  1600.00  MAR
  BL-4        1  0406.90  NZ           450  3600.00  JUN
  BL-5        1  0406.90  CH            50   450.00  JUN

  Held up  Reason
  BL-1     rejected (no invoice)
  BL-3     filing 2: queried (send the original); holds 100 of MAR

  License  Quantity  Accepted  Unanswered  Remaining  Expires
  JUN           600       600           0          0  2027-06-30
  MAR           400       300         100          0  2027-03-31

  """

const second_ship_report = """
  Cleared 1 of 1 consignment on 2027-04-05.
  Filed 1 in this run.

  Cleared  Line  Product  Origin  Quantity   Value  License
  BL-9        1  0406.90  NZ            50  400.00  JUN
  BL-9        1  0406.90  NZ            50  400.00  SEP

  Still open  Reason
  BL-3        filing 2: queried (send the original); holds 100 of MAR

  License  Quantity  Accepted  Unanswered  Remaining  Expires
  SEP           500        50           0        450  2027-09-30
  JUN           650       650           0          0  2027-06-30
  MAR           400       300         100          0  2027-03-31 (expired)

  """

const last_report = """
  Cleared 5 of 5 consignments on 2027-04-07.
  Filed 1 in this run.

  Cleared  Line  Product  Origin  Quantity    Value  License
  BL-1        1  0406.90  CH           300  3000.00  SEP
  BL-2        1  0406.90  NZ           100   500.01  MAR
  BL-2        1  0406.90  NZ           100   500.00  JUN
  BL-2        2  0902.30  IN            80   640.00  -
  BL-3        1  0406.90  CH           100   900.00  MAR
  BL-4        1  0406.90  NZ           200  1600.00  MAR
  BL-4        1  0406.90  NZ           450  3600.00  JUN
  BL-5        1  0406.90  CH            50   450.00  JUN

  License  Quantity  Accepted  Unanswered  Remaining  Expires
  SEP           500       350           0        150  2027-09-30
  JUN           650       650           0          0  2027-06-30
  MAR           400       400           0          0  2027-03-31 (expired)

  """

fn first_day() {
  answers = "BL-1,query,0,please send the invoice\nBL-3,reject,0,no health certificate\nBL-5,reject,0,value too low\n"
  day = Day { date: "2027-03-01", manifest: first_ship, licenses: june + march, answers }
  expect day.run() == CommandResult { exit_code: 1, stdout: first_report }
}

// BL-2's rows and the licenses are in another order, and BL-1 is still open.
fn day_with_nothing_new() {
  rows = first_ship.lines()
  manifest = [0, 1, 3, 2, 4, 5, 6].map(at => "{rows[at]}\n").join("")
  day = Day { date: "2027-03-02", manifest, licenses: march + june, refile: "BL-1" }

  var lines = first_report
    .replace("03-01", "03-02")
    .replace("Filed 4", "Filed 0")
    .lines()
    .map(line => "{line}\n")
  lines.swap(lines.size - 2, lines.size - 1)
  expect day.run() == CommandResult { exit_code: 1, stdout: lines.join("") }
}

fn day_of_refiling() {
  day = Day {
    date: "2027-03-03",
    manifest: corrected_ship,
    licenses: june + march,
    answers: "BL-3,query,0,send the original\n",
    decisions: "BL-1,1,reject,no invoice\n",
    refile: "bl-3",
  }

  expect day.run() == CommandResult { exit_code: 1, stdout: third_report }
}

fn day_of_the_second_ship() {
  decisions = "BL-1,1,reject,no invoice\nBL-3,1,reject,\n"
  day = Day { date: "2027-04-05", manifest: second_ship, licenses: amended, decisions }
  expect day.run() == CommandResult { exit_code: 0, stdout: second_ship_report }
}

fn day_of_mistakes() {
  day = Day { date: "2027-04-06", manifest: second_ship, licenses: amended }
  too_small = Day {
    ..day,
    licenses: amended.replace("650", "649"),
    decisions: "BL-3,2,reject,too late\n",
  }

  too_small.check_refused("license JUN is for 649, but accepted and open filings have 650 of it")

  changed = Day { ..day, manifest: corrected_ship.replace("650,", "640,") }
  changed.check_refused("the lines of BL-4 have changed, but its filing was accepted")

  contradicted = Day { ..day, decisions: "BL-3,2,reject,too late\nBL-2,1,reject,\n" }
  contradicted.check_refused("--decisions contradicts filing 1 of BL-2, which was accepted")
}

fn last_day() {
  day = Day {
    date: "2027-04-07",
    manifest: corrected_ship,
    licenses: amended,
    decisions: "BL-3,2,accept,\n",
    refile: "BL-1",
  }

  expect day.run() == CommandResult { exit_code: 0, stdout: last_report }
}

test "two ships are cleared over several days" with scenarios {
  scenarios.run(main.main, autostart: false, () => {
    first_day()
    day_with_nothing_new()
    day_of_refiling()
    day_of_the_second_ship()
    day_of_mistakes()
    last_day()
  })
}

// Helpers for the tests that run the real main, on a simulated machine where it's 2027-03-01.
import server/scenarios { main_host, run_command, write_file }
import ./main

pub const manifest_header = "consignment,product,origin,quantity,value,needs_license"
pub const licenses_header = "license,products,origins,quantity,expires"

// Each of these takes a file's rows, and puts the header above them.
pub fn write_manifest(rows: Str) { write_file("manifest", "{manifest_header}\n{rows}") }
pub fn write_licenses(rows: Str) { write_file("licenses", "{licenses_header}\n{rows}") }

pub fn write_answers(rows: Str) {
  write_file("answers", "consignment,answer,delay_ms,note\n{rows}")
}

pub fn write_decisions(rows: Str) {
  write_file("decisions", "consignment,filing,answer,note\n{rows}")
}

// The arguments for a run on those files.
pub const no_record = "manifest licenses --answers answers"
pub const on_record = "{no_record} --record book"

// Starts with these licenses, and a customs that accepts everything at once.
pub fn with_licenses(rows: Str, scene: fn()) {
  scenarios.run(main.main, autostart: false, () => {
    write_licenses(rows)
    write_answers("")
    scene()
  })
}

const sample_manifest: Str = embed "../sample/manifest.csv"
pub const sample_licenses: Str = embed "../sample/licenses.csv"
const sample_answers: Str = embed "../sample/answers.csv"
const sample_decisions: Str = embed "../sample/decisions.csv"

pub const sample_report = """
  Cleared 2 of 6 consignments on 2027-03-01.

  Cleared  Line  Product  Origin  Quantity    Value  License
  BL-103      1  0406.90  NZ           400  3333.33  DAIRY-MAR
  BL-103      1  0406.90  NZ           200  1666.67  DAIRY-JUN
  BL-103      2  0902.30  IN            80   640.00  -
  BL-106      1  0405.10  NZ            50   310.00  DAIRY-JUN

  Held up  Reason
  BL-101   rejected (no health certificate)
  BL-102   queried (please send the invoice); holds 300 of DAIRY-JUN
  BL-104   line 1, 250 of 0406.90 from NZ: 200 short on DAIRY-MAR, DAIRY-JUN; unanswered filings hold 300
  BL-105   line 1, 400 of 0201.30 from AR: BEEF-FEB expired on 2027-02-28

  License    Quantity  Accepted  Unanswered  Remaining  Expires
  DAIRY-JUN       600       250         300         50  2027-06-30
  DAIRY-MAR       400       400           0          0  2027-03-31
  BEEF-FEB       1000         0           0       1000  2027-02-28 (expired)

  """

// With these answers, the sample's first filing waits for 20 s. The report has this row if it gives
// up.
pub const slow_answers = "BL-101,reject,20000,\n"

pub const unanswered_row =
  "BL-101   no answer from customs; holds 400 of DAIRY-MAR, 200 of DAIRY-JUN\n"

// Starts with the files in sample/.
pub fn with_sample(scene: fn()) {
  files = [
    ("manifest", sample_manifest.bytes),
    ("licenses", sample_licenses.bytes),
    ("answers", sample_answers.bytes),
    ("decisions", sample_decisions.bytes),
  ]
  scenarios.run(main.main, autostart: false, files: files, scene)
}

// Expects the run to be refused, and returns its standard error. It mustn't create or change any
// file, so the record has to stay as it was, or stay missing.
pub fn run_refused(arguments: Str) -> Text {
  before = all_files()
  run = run_command(arguments)
  expect run.exit_code == 2 and run.stdout == ""
  expect all_files() == before
  run.stderr
}

pub fn check_refused(arguments: Str, message: Str) {
  expect run_refused(arguments) == "clear-ship: {message}\n"
}

fn all_files() -> Map<Text, List<u8>> { main_host().edit_disk(disk => copy disk.files) }

// The command line.
import cli
import system
import time { Date }
import zone
import ./cargo { Consignment }
import ./dispatch { Jobs }
import ./ids { read_id }
import ./invalid { Invalid }

pub type Wait = Duration where it > 0s, "has to be longer than 0s"

// Files a ship's consignments with a simulated customs service, drawing down import licenses.
pub data Options {
  manifest: cli.File,       // CSV: consignment, product, origin, quantity, value, needs_license
  licenses: cli.File,       // CSV: license, products, origins, quantity, expires
  date: Date?,              // the date of filing, if it isn't today
  merge: Bool,              // file a consignment's rows of the same product and origin as one line
  jobs: Jobs = 8,           // how many filings to wait for at once
  timeout: Wait = 30s,      // how long to wait for each answer
  deadline: Wait?,          // stop and report after this long
  answers: cli.File?,       // what customs says, as CSV: consignment, answer, delay_ms, note
  seed: Int?,               // without --answers, customs makes them up from this number, or from 0
  record: cli.File?,        // keep every filing and answer in this file, from one run to the next
  decisions: cli.File?,     // later answers, as CSV: consignment, filing, answer, note
  refile: List<Text> = [],  // file this rejected consignment again, though it hasn't changed
}
  where answers is none or seed is none, "--answers and --seed can't be used together",
    refile.is_empty() or record is not none, "--refile needs --record",
    decisions is none or record is not none, "--decisions needs --record"

pub Options is cli.Cli {
  manifest as "MANIFEST", licenses as "LICENSES", jobs as "-j --jobs", refile as "--refile ID"
}

pub fn Options.read() -> Options {
  options = cli.read<Options>("clear-ship", reject_repeats: true)

  // That only covers the options that take a value.
  words = Env.args().map(word => "{word}")
  if words[..words.find("--") else words.size].count(word => word == "--merge") > 1 {
    fail cli.invalid("clear-ship", "--merge was given twice")
  }

  options
}

// Fails if there's no --date, and the local time zone isn't known.
pub fn Options.filing_date(self) -> Date {
  @date else zone.local(system.time_zone()).to_local(Clock.now()).date
}

// Returns the ids that --refile names. `is_recorded` says whether the run's record has an id.
pub fn Options.refile_ids(
  self,
  consignments: [Consignment],
  is_recorded: fn(Str) -> Bool,
) -> Set<Text> {
  known = Set.of(consignments.map(consignment => consignment.id))
  named = @refile.map(typed => read_id(typed, is_recorded)) catch e {
    fail Invalid { message: "--refile: {e}" }
  }

  for id in named {
    if not known.has(id) {
      fail Invalid { message: "--refile names {id}, which isn't in the manifest" }
    }
  }

  Set.of(named)
}

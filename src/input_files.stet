// The files that a run names. Reading and parsing them are separate steps, since the record is
// opened in between.
import cli
import io
import time { Date }
import ./cargo { Consignment, License }
import ./carryover { Decision }
import ./ids { is_visible }
import ./input { read_answers, read_decisions, read_licenses, read_manifest }
import ./invalid { Invalid }
import ./merging { merge_manifest }
import ./options { Options }
import ./simulator { Simulator }

data InputFile { name: Text, text: Text }

fn InputFile.read(argument: cli.File) -> InputFile {
  InputFile { name: "{argument.path()}", text: io.read_text(argument.path()) }
}

fn InputFile.parse<T: Owned, E: Shown>(self, parse: fn(Str) -> T fails E) -> T {
  parse(@text) catch e { fail Invalid { message: "\"{@name}\": {e}" } }
}

pub type InputFiles {
  manifest: InputFile,
  licenses: InputFile,
  answers: InputFile?,
  decisions: InputFile?,
}

pub fn InputFiles.read(options: Options) -> InputFiles {
  InputFiles {
    manifest: InputFile.read(options.manifest),
    licenses: InputFile.read(options.licenses),
    answers: options.answers.map(InputFile.read),
    decisions: options.decisions.map(InputFile.read),
  }
}

// What the files and the options say.
pub data Inputs {
  manifest: List<Consignment>,      // The rows as they stand.
  consignments: List<Consignment>,  // The lines to file, which may be merged.
  licenses: List<License>,
  simulator: Simulator,
  today: Date,
  refile: Set<Text>,
  decisions: List<Decision>,
}

// The two functions say whether the run's record has an id.
pub fn InputFiles.parse(
  self,
  options: Options,
  has_consignment: fn(Str) -> Bool,
  has_license: fn(Str) -> Bool,
) -> Inputs {
  claim if succeeds {
    every consignment in result.consignments {
      is_visible(consignment.id) or has_consignment(consignment.id)
    }
  }

  claim if succeeds {
    every license in result.licenses { is_visible(license.id) or has_license(license.id) }
  }

  manifest = @manifest.parse(text => read_manifest(text, has_consignment))
  consignments = if options.merge { merge_manifest(manifest) } else { manifest }
  licenses = @licenses.parse(text => read_licenses(text, has_license))
  simulator = if @answers is some(answers) {
    answers.parse(text => read_answers(text, consignments, has_consignment))
  } else {
    Simulator.from_seed(options.seed else 0, consignments)
  }

  today = options.filing_date()
  refile = options.refile_ids(consignments, has_consignment)
  decisions = if @decisions is some(listed) {
    listed.parse(text => read_decisions(text, has_consignment))
  } else {
    []
  }

  Inputs { manifest, consignments, licenses, simulator, today, refile, decisions }
}

// Reads the CSV files. A mistake anywhere refuses the whole file.
import csv
import time { Date }
import unicode
import ./cargo { Consignment, License, Line, PositiveQuantity, Quantity, Value }
import ./carryover { Decision }
import ./csv_rows { next_row, read_header, read_rows }
import ./customs { Answer }
import ./ids { is_visible, normalize, read_id }
import ./invalid { Invalid }
import ./simulator { Reply, Simulator }

// An id, a product code or an origin, as it was typed.
type Code = Text where not unicode.trim(it).is_empty(), "can't be blank"

// Codes with semicolons between them.
type Codes = Text where not code_set(it).is_empty(), "can't be blank"

fn code_set(codes: Str) -> Set<Text> {
  Set.of(codes.split(';').map(normalize).filter(code => not code.is_empty()))
}

// Here and in each reader below, `is_recorded` says whether the run's record has an id.
fn read_id_cell(cell: Str, line: Size, is_recorded: fn(Str) -> Bool) -> Text {
  claim if succeeds { is_visible(result) or is_recorded(result) }

  read_id(cell, is_recorded) catch e { fail Invalid { message: "{e}, on line {line}" } }
}

type YesOrNo = yes | no

data ManifestRow is csv.Csv {
  consignment: Code,
  product: Code,
  origin: Code,
  quantity: PositiveQuantity,
  value: Value,
  needs_license: YesOrNo,
}

const digits = ascii_set("0123456789")

// 1.200 fits a Value, but the carrier may have meant 1,200. Only the cell as it was typed shows
// that.
fn check_places(reader: csv.Reader) {
  value = reader.get("value") else panic("a manifest has that column")
  places = value.cut('.').1 else return
  if places.skip(0, digits) > 2 {
    fail Invalid {
      message: "value: must be a number with at most 2 decimal places, on line {reader.line}",
    }
  }
}

fn read_manifest_rows(text: Str) -> List<(Size, ManifestRow)> {
  var reader = read_header<ManifestRow>(text), rows = List<(Size, ManifestRow)>()
  while next_row<ManifestRow>(edit reader) is some(row) {
    check_places(reader)
    rows.push((reader.line, row))
  }

  rows
}

// Rows with the same id make one consignment, which stands where the first of them does.
pub fn read_manifest(text: Str, is_recorded: fn(Str) -> Bool) -> List<Consignment> {
  claim if succeeds {
    every consignment in result { is_visible(consignment.id) or is_recorded(consignment.id) }
  }

  var lines = Map<Text, List<Line>>()
  for (line, row) in read_manifest_rows(text) {
    invariant every listed, _ in lines { is_visible(listed) or is_recorded(listed) }

    id = read_id_cell(row.consignment, line, is_recorded)
    lines.get_or_insert(id, []).push(Line {
      product: normalize(row.product),
      origin: normalize(row.origin),
      quantity: row.quantity,
      value: row.value,
      needs_license: row.needs_license is :yes,
    })
  }

  var consignments = List<Consignment>()
  for id, its_lines in take lines { consignments.push(Consignment { id, lines: its_lines }) }

  consignments
}

data LicenseRow is csv.Csv {
  license: Code,
  products: Codes,
  origins: Codes,
  quantity: Quantity,
  expires: Date,
}

pub fn read_licenses(text: Str, is_recorded: fn(Str) -> Bool) -> List<License> {
  claim if succeeds {
    every license in result { is_visible(license.id) or is_recorded(license.id) }
  }

  var licenses = Map<Text, License>()
  for (line, row) in read_rows<LicenseRow>(text) {
    invariant every _, listed in licenses { is_visible(listed.id) or is_recorded(listed.id) }

    id = read_id_cell(row.license, line, is_recorded)

    // A repeated row would let a license's quantity be drawn twice.
    if licenses.has(id) {
      fail Invalid { message: "{id} is listed again, on line {line}" }
    }

    licenses[id] = License {
      id,
      products: code_set(row.products),
      origins: code_set(row.origins),
      quantity: row.quantity,
      expires: row.expires,
    }
  }

  licenses.values()
}

type AnswerCell = accept | query | reject
type Milliseconds = Int where it >= 0

data AnswerRow is csv.Csv {
  consignment: Code,
  answer: AnswerCell,
  delay_ms: Milliseconds,
  note: Text,
}

pub fn read_answers(
  text: Str,
  consignments: [Consignment],
  is_recorded: fn(Str) -> Bool,
) -> Simulator {
  known = Set.of(consignments.map(consignment => consignment.id))
  var replies = Map<Text, Reply>()
  for (line, row) in read_rows<AnswerRow>(text) {
    id = read_id_cell(row.consignment, line, is_recorded)
    if not known.has(id) {
      fail Invalid { message: "{id} isn't in the manifest, on line {line}" }
    }

    if replies.has(id) {
      fail Invalid { message: "{id} is listed again, on line {line}" }
    }

    answer: Answer = match row.answer {
      :accept => :accepted
      :query => :queried(row.note)
      :reject => :rejected(row.note)
    }

    replies[id] = Reply { answer, delay: Duration.from_ms(row.delay_ms) }
  }

  Simulator { replies }
}

type AcceptOrReject = accept | reject

data DecisionRow is csv.Csv { consignment: Code, filing: Int, answer: AcceptOrReject, note: Text }

pub fn read_decisions(text: Str, is_recorded: fn(Str) -> Bool) -> List<Decision> {
  var decisions = List<Decision>(), seen = Set<(Text, Int)>()
  for (line, row) in read_rows<DecisionRow>(text) {
    id = read_id_cell(row.consignment, line, is_recorded)
    if not seen.add((id, row.filing)) {
      fail Invalid { message: "filing {row.filing} of {id} is listed again, on line {line}" }
    }

    answer: Answer = match row.answer {
      :accept => :accepted
      :reject => :rejected(row.note)
    }

    decisions.push(Decision { consignment: id, filing: row.filing, answer })
  }

  decisions
}

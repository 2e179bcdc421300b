import ./samples { cheese_consignments, license_for, line_of }

const manifest_header = "consignment,product,origin,quantity,value,needs_license\n"
const licenses_header = "license,products,origins,quantity,expires\n"

fn none_recorded(_id: Str) -> Bool { false }

test "a consignment's rows needn't be together, and codes ignore case and spaces" {
  rows = "b,Cheese,ch,5,1.5,yes\r\nA,TEA,CH,7,0,no\r\n,,,,,\r\n B , BEEF ,CH, 2 ,100.00,yes\r\n"
  expect read_manifest(manifest_header + rows, none_recorded) == [
    Consignment { id: "B", lines: [line_of("CHEESE", 5, 1.50), line_of("BEEF", 2)] },
    Consignment { id: "A", lines: [Line { ..line_of("TEA", 7, 0), needs_license: false }] },
  ]
}

test "a license lists its codes between semicolons, and columns are found by name" {
  text =
    "Expires,License,Products,Origins,Quantity,Holder\n2027-03-31,l-1,cheese; butter;,ch,0,Ann\n"
  expect read_licenses(text, none_recorded) == [license_for("L-1", ["CHEESE", "BUTTER"], 0)]
}

fn manifest_problem(row: Str) -> Text {
  _ = read_manifest(manifest_header + row, none_recorded) catch e { return "{e}" }
  "none"
}

test manifest_problem {
  "A,TEA,CH,0,1,no"                   => "quantity: must be at least 1, on line 2"
  "A,TEA,CH,1.5,1,no"                 => "quantity: must be a whole number, on line 2"
  "A,TEA,CH,9223372036854775808,1,no" => "quantity: must be a whole number, on line 2"
  "A,TEA,CH,1,-1,no"                  => "value: must be at least 0, on line 2"
  "A,TEA,CH,1,1.005,no"               => "value: must be a number with at most 2 decimal places, on line 2"
  "A,TEA,CH,1,1,"                     => "needs_license: is empty, but must be one of the allowed values (yes, no), on line 2"
  " ,TEA,CH,1,1,no"                   => "consignment: can't be blank, on line 2"
  "A,TEA"                             => "a row has a different number of cells than the header, on line 2"
}

fn licenses_problem(rows: Str) -> Text {
  _ = read_licenses(licenses_header + rows, none_recorded) catch e { return "{e}" }
  "none"
}

test licenses_problem {
  "L,TEA,CH,1,2027-01-01\nl,TEA,CH,1,2027-01-01" => "L is listed again, on line 3"
  "L,;,CH,1,2027-01-01"                          => "products: can't be blank, on line 2"
  "L,TEA,CH,-1,2027-01-01"                       => "quantity: must be at least 0, on line 2"
  "L,TEA,CH,1,2027-02-30"                        => "expires: must be a date, such as 2026-01-02, on line 2"
}

test "a file may have no rows, but it needs its header" {
  expect read_manifest(manifest_header, none_recorded).is_empty()
  expect read_manifest("", none_recorded) fails Invalid {
    message: "the header has no consignment column",
  }

  expect read_manifest("A,TEA,CH,1,2,no\n", none_recorded) fails Invalid {
    message: "the header has no consignment column",
  }
}

fn answers(rows: Str) -> Simulator {
  read_answers(
    "consignment,answer,delay_ms,note\n{rows}",
    cheese_consignments([1, 1, 1]),
    none_recorded,
  )
}

test "each answer has its delay and its note" {
  expect answers("c0,accept,0,\nC1,query,20,Why?\nC2,reject,1500,No").replies == Map.of_pairs([
    ("C0", Reply { answer: :accepted, delay: 0s }),
    ("C1", Reply { answer: :queried("Why?"), delay: 20ms }),
    ("C2", Reply { answer: :rejected("No"), delay: 1.5s }),
  ])
}

test "an answer has to be the only one for a consignment in the manifest" {
  expect answers("C9,accept,0,") fails Invalid { message: "C9 isn't in the manifest, on line 2" }
  expect answers("C0,accept,0,\nC0,reject,0,") fails Invalid {
    message: "C0 is listed again, on line 3",
  }
}

fn decisions(rows: Str) -> List<Decision> {
  read_decisions("consignment,filing,answer,note\n{rows}", none_recorded)
}

test "a decision accepts or rejects one filing, which is only named once" {
  expect decisions("a,1,reject,No\nA,2,accept,") == [
    Decision { consignment: "A", filing: 1, answer: :rejected("No") },
    Decision { consignment: "A", filing: 2, answer: :accepted },
  ]
  expect decisions("A,1,accept,\na,1,accept,") fails Invalid {
    message: "filing 1 of A is listed again, on line 3",
  }

  expect decisions("A,1,query,") fails csv.RecordError { .. }
}

// ## Invisible characters

test "an id may have letters of any kind and plain spaces, and any white space around it" {
  text = manifest_header + "\u{a0}\tÉ 2\u{3000},TEA\u{200b},C\u{a0}H,1,1,no\n"
  [consignment] = read_manifest(text, none_recorded) else panic("there's one row")
  expect consignment.id == "É 2"
  expect consignment.lines[0].product == "TEA\u{200b}" and consignment.lines[0].origin == "C\u{a0}H"
  expect decisions("A,1,reject,No\u{200e}")[0].answer == :rejected("No\u{200e}")
}

// ## Values

type Digit = Int where 0 <= it <= 9
type Places = List<Digit> where it.size <= 5

test "a value is read as it's written if it has up to two places, and is otherwise refused" (
  whole: u32,
  places: Places,
  is_signed: Bool,
  is_padded: Bool,
) {
  (sign, padding) = (if is_signed { "+" } else { "" }, if is_padded { " \t" } else { "" })
  for zeros in 0..=3 {
    digits = places + List.filled(zeros, 0)
    row = "A,TEA,CH,1,{padding}{sign}{whole}.{digits.map(digit => "{digit}").join("")}{padding},no"
    if digits.size <= 2 {
      cents = Int(whole) * 100 + (digits.get(0) else 0) * 10 + (digits.get(1) else 0)
      expect read_manifest(manifest_header + row, none_recorded)[0].lines[0].value.units == cents
    } else {
      expect manifest_problem(row)
        == "value: must be a number with at most 2 decimal places, on line 2"
    }
  }
}

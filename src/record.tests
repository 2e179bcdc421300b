import system { FakeDisk }
import ./samples { filed_entry, history_of, settled_entry }

with Fs, Disk, FileInfo, FileControl = FakeDisk.new()

// Opens the record, which it creates if need be, and adds the entries.
fn append(entries: [Entry]) {
  var record = create("book").locked.begin()
  record.add(entries)
}

fn problem() -> Problem? {
  _ = open("book") catch Unusable(e) { return e.problem }
  none
}

fn filed_ids() -> List<Text> { open("book").history.latest.keys() }

test "each run finds what the earlier ones added" {
  entries = [filed_entry("A", 5), settled_entry("A", :queried("Why?\n\"é\"")), filed_entry("B", 6)]
  append(entries[..2])
  append(entries[2..])
  expect open("book").history == history_of(entries)
}

test "a record that the first version wrote still opens" {
  lines = [
    `clear-ship record 1 0000000000000000246 4207083408`,
    `{"filed":{"consignment":"A","lines":[{"line":{"product":"CHEESE","origin":"CH","quantity":5,"value":100.00,"needs_license":true},"parts":[{"license":"L","quantity":5,"value":100.00}]}]}}`,
    `{"settled":{"consignment":"A","answer":{"rejected":"No"}}}`,
  ]
  io.save("book", lines.join("\n") + "\n")
  expect open("book").history
    == history_of([filed_entry("A", 5), settled_entry("A", :rejected("No"))])
}

test "a file that isn't a record is refused, even an empty one" {
  Fs.files["book"] = copy each("", "license,products,origins,quantity,expires\n").bytes
  expect problem() == :not_a_record
}

test "a change to any byte is noticed, and so is a cut at any byte" {
  append([filed_entry("A", 5), settled_entry("A", :accepted)])
  whole = io.read("book")
  for at in 0..whole.size {
    expected: Problem = if at < signature.size { :not_a_record } else { :damaged }
    for bit in 0..8 {
      var changed = copy whole
      changed[at] ^= u8(1 << bit)
      Fs.write_file("book", changed)
      expect problem() == expected
    }

    Fs.write_file("book", whole[..at])
    expect problem() == expected
  }
}

type NotePiece = signature | header | line_feed | carriage_return | quote | brace | whole_record
type NotePieces = List<NotePiece> where it.size <= 3

test "a write that's cut off anywhere still opens, unless a record is joined on after it" (
  pieces: NotePieces,
  is_other_empty: Bool,
) {
  append(if is_other_empty { [] } else { [filed_entry("B", 6)] })
  other = io.read_text("book")
  note = pieces
    .map(piece => match piece {
      :signature => signature
      :header => other.lines()[0]
      :line_feed => "\n"
      :carriage_return => "\r"
      :quote => "\""
      :brace => "}"
      :whole_record => other
    })
    .join("")

  io.remove("book")
  append([filed_entry("A", 5), settled_entry("A", :queried(note))])
  saved = io.read("book")
  append([settled_entry("A", :queried(note)), settled_entry("A", :rejected(note))])
  unfinished = io.read("book")[saved.size..]
  for at in 0..=unfinished.size {
    left = saved + unfinished[..at]
    Fs.write_file("book", left)
    expect open("book").history.latest["A"].answer == :queried(note)

    for joined in [other, other.replace("\n", "\r\n"), other + `{"filed":`] {
      Fs.write_file("book", concat([left, joined]))
      expect problem() == :joined
    }
  }
}

test "entries that contradict each other are damage" {
  append([filed_entry("A", 5), filed_entry("A", 5)])
  expect problem() == :damaged
}

test "only one run at a time can have the record" {
  first = create("book")
  expect problem() == :in_use
  _ = take first
  expect problem() is none
}

test "a power cut at any point keeps all that was added, and the rest is whole or missing" {
  append([filed_entry("A", 5)])
  many = List.filled_by(12, at => filed_entry("B{at}", 5))
  Disk.power_loss_after = each(0..12)
  was_added = {
    append(many)
    true
  } catch _ {
    false
  }

  Disk.restart(each(0..12))

  found = filed_ids()
  expect found.size == 13 or (found == ["A"] and not was_added)
  append([filed_entry("C", 5)])
  expect filed_ids() == found + ["C"]
}

test "a write or a sync that fails leaves the record as it was" {
  append([filed_entry("A", 5)])
  before = io.read("book")
  var record = open("book").locked.begin()
  Fs.failing_changes = [each(0..4)]
  expect record.add([filed_entry("B", 5)]) fails io.Error { .. }
  expect io.read("book") == before
}

test "a start that fails leaves the record as it was" {
  append([filed_entry("A", 5)])
  before = io.read("book")
  opened = open("book")
  Fs.failing_changes = [each(0..6)]
  expect opened.locked.begin() fails io.Error { path: "book", .. }
  expect io.read("book") == before
}

test "a write that can't be taken back is admitted, and the record still opens" {
  append([filed_entry("A", 5)])
  var record = open("book").locked.begin()
  Fs.failing_changes = [3, 0]
  expect record.add([filed_entry("B", 5)]) fails io.Error {
    path: "book (the last write may remain)",
    ..,
  }

  _ = take record
  expect filed_ids().has("A")
}

test "nothing is added once the record has been removed, replaced or emptied" {
  var record = create("book").locked.begin()
  match each("removed", "replaced", "emptied") {
    "removed" => io.remove("book")
    "replaced" => io.save("book", io.read("book"))
    else => io.open_to_write("book").resize(0)
  }

  expect record.add([filed_entry("A", 5)]) fails io.Error { reason: :changed, .. }
}

test "a start that fails doesn't cut off a record that has been joined on meanwhile" {
  append([filed_entry("A", 5)])
  other = io.read("book")
  opened = open("book")
  Fs.write_file("book", other + other)
  Fs.failing_changes = [each(0..6)]
  expect opened.locked.begin() fails io.Error { .. }
  expect io.read("book") == other + other
}

// The file that keeps filings between runs. After a header, it has a line of JSON for each entry.
//
// The header gives the size and the checksum of the entries, and only counts new ones once they're
// on the disk. So whatever lies beyond that size is a write that never finished and was never acted
// on, while anything that's wrong or missing within it is damage. This relies on the disk to write
// its first 512 bytes whole or not at all.
//
// The exception is another record that someone has joined on, which mustn't be erased. That can
// happen during a run too, since `cat` doesn't wait for the lock.
import crc
import io
import json
import system { OpenFile }
import unix { FileControl }
import ./history { Entry, History }

const signature = "clear-ship record 1 "
const size_digits = 19
const checksum_digits = 10
const header_size = signature.size + size_digits + 1 + checksum_digits + 1

data Header { size: Size = 0, checksum: u32 = 0 }

fn Header.text(self) -> Text {
  "{signature}{@size.zero_pad(size_digits)} {Int(@checksum).zero_pad(checksum_digits)}\n"
}

fn Header.after(self, added: [u8]) -> Header {
  Header { size: @size + added.size, checksum: crc.crc32c(@checksum, added) }
}

fn Header.end(self) -> Size { header_size + @size }

pub table Problem | message: Str {
  not_a_record    | "it isn't a record of filings"
  damaged         | "the record is damaged"
  joined          | "another record has been joined to it"
  in_use          | "another run is using the record"
}

pub data Unusable { path: Text, problem: Problem }

pub Unusable is Shown {
  fn text(self) -> Text { "\"{@path}\": {@problem.message}" }
}

// Returns none if the contents are damaged.
fn parse(contents: [u8]) -> (Header, History)? {
  digits = try contents.slice(signature.size, signature.size + size_digits)
  size = try Size.of(try digits.parse_digits(10))
  body = try contents.slice(header_size, header_size + size)
  header = Header {}.after(body)
  if not contents.starts_with(header.text()) { return none }

  var history = History()
  for line in body.split('\n') {
    if line.is_empty() { continue }
    entry = json.decode_saved<Entry>(line) catch _ { return none }
    if not history.add(entry) { return none }
  }

  (header, history)
}

// Says whether a line beyond the entries ends with a header. It needn't begin with it, since a
// killed run may have left half a line. A note can't pass for one, as JSON escapes its line breaks.
fn has_joined_record(file: io.File, header: Header) -> Bool {
  var rest = List<u8>()
  while file.read_more(header.end() + rest.size, edit rest) {}

  last_break = rest.find_last('\n') else return false
  rest[..last_break].split('\n').any(line => ends_with_header(line.trim_end()))
}

fn ends_with_header(line: [u8]) -> Bool {
  numbers = line.last_items(header_size - 1).strip_prefix(signature) else return false
  numbers.all(byte => byte.is_digit() or byte == ' ')
}

// A record that can be added to, which only `Locked.begin` gives out. `appender` is a second handle
// on the same file, whose writes always go to its end.
pub type Record { path: Path, file: io.File, appender: OpenFile, header: Header }

// A record that has been read, and not yet written to. No other run can open it until this, or the
// `Record` that it becomes, is dropped.
pub type Locked { record: Record }

pub data Opened { locked: Locked, history: History }

pub fn open_if_exists(path: Path) -> Opened? {
  if io.exists(path) { open(path) } else { none }
}

// The record appears whole or not at all. If another run has just made one, that stays, so the
// history may not be empty.
pub fn create(path: Path) -> Opened {
  io.save_new(path, Header {}.text()) catch io.Error { reason: :exists, .. } {}
  open(path)
}

// Reads the record, and doesn't change it.
fn open(path: Path) -> Opened {
  file = io.open_to_write(path, create: false)
  file.lock(0s) catch io.Error { reason: :busy, .. } {
    fail Unusable { path: file.name, problem: :in_use }
  }

  if file.read_exact(0, signature.size) != signature.bytes {
    fail Unusable { path: file.name, problem: :not_a_record }
  }

  (header, history) = parse(file.read_all())
    else fail Unusable { path: file.name, problem: :damaged }
  if has_joined_record(file, header) { fail Unusable { path: file.name, problem: :joined } }

  appender = match FileControl.open_append(:path(path), 0o666) {
    :ok(opened) => opened
    :failed(reason) => fail file.error(reason)
  }

  Opened { locked: Locked { record: Record { path, file, appender, header } }, history }
}

// Shows that the record can be written, and clears up after a run that was killed or that failed.
pub fn Locked.begin(take self) -> Record {
  Locked { record } = take self
  io.sync_parent(record.path)

  // After a failed sync, the header on the disk may still count what's about to be cut off.
  write_header(record.file, record.header)
  record.try_growing()
  record
}

// Writes one byte beyond the entries, and cuts it off along with any unfinished write. A full disk
// or a limit on size may let the header be rewritten, and yet take no more. This finds that out
// while the run can still be refused.
fn Record.try_growing(self) {
  // The byte would land on the header of a record that has been joined on since `open`. That would
  // damage it, and hide it from `cut_back`.
  if has_joined_record(@file, @header) { fail @file.error(:changed) }
  {
    @file.write_at(@header.end(), "\n")
    cut_back(@file, @header)
  } catch e {
    fail @undo(e)
  }
}

fn write_header(file: io.File, header: Header) {
  file.write_at(0, header.text())
  file.sync()
}

// Cuts off all that lies beyond the entries. A record can be joined on at any time, so this looks
// for one at the last moment, even if the caller has just done so.
fn cut_back(file: io.File, header: Header) {
  if has_joined_record(file, header) { fail file.error(:changed) }
  file.resize(header.end())
  file.sync()
}

// If this succeeds, the entries will survive a power cut.
pub fn Record.add(edit self, entries: [Entry]) {
  var lines = ""
  for entry in entries {
    json.encode_to(entry, edit lines)
    lines.push('\n')
  }

  @check_unchanged()
  header = @header.after(lines)
  {
    // Unlike a write at an offset, this can't land on something that has just been joined on.
    if FileControl.append(@appender, lines) is :failed(reason) { fail @file.error(reason) }
    if @file.size() != header.end() { fail @file.error(:changed) }
    @file.sync()
    write_header(@file, header)
  } catch e {
    fail @undo(e)
  }

  @header = header
}

// Entries wouldn't be safe in a file that has been removed, replaced or written over.
fn Record.check_unchanged(self) {
  ours = @file.stat()
  is_named = io.stat(@path) is some(named) and named.is_same_file(ours)
  if not is_named or ours.size != @header.end() { fail @file.error(:changed) }
}

// Takes back a write that failed, and returns the failure to report. If that fails too, the record
// still opens, but the user has to be told that it may have changed.
fn Record.undo(self, failure: io.Error) -> io.Error {
  @restore() catch _ { return with_note(failure, "the last write may remain") }
  failure
}

// This takes a new handle, since one whose sync has failed can't write any more.
fn Record.restore(self) {
  file = io.open_to_write(@path, create: false)
  if not file.stat().is_same_file(@file.stat()) { return }
  if file.read_exact(0, header_size) != @header.text().bytes { write_header(file, @header) }
  cut_back(file, @header)
}

// An `io.Error` has no field for a message. Its `path` is only text to show, and by the library's
// own convention ends with a note in parentheses if the reason doesn't say enough.
fn with_note(failure: io.Error, note: Str) -> io.Error {
  io.Error { ..failure, path: "{failure.path} ({note})" }
}

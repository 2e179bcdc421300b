// Gets the clerks' entries into the record. One task does all the writing, and takes everything
// that's waiting each time, so that many filings share the cost of a sync.
import io
import tasks
import ./cargo { License }
import ./customs { Answer }
import ./declaration { Declaration }
import ./history { Entry, Filed, Settled }
import ./record { Record }

const has_work = tasks.Notify.new()
const has_written = tasks.Notify.new()

type State = no_record | open | closed | failed

// Entries are numbered from 1 as they come, and are saved in that order.
pub type Queue {
  state: State,
  licenses: List<License> = [],
  waiting: List<Entry> = [],
  added: Size = 0,
  saved: Size = 0,
}

pub shared port Tray = Queue { add_filing, add_answer, is_saved, take_waiting, confirm, end }
default Tray = Queue { state: :no_record }

pub fn Queue.new(licenses: [License]) -> Queue { Queue { state: :open, licenses } }

// Returns the entry's number, or none if the run has no record.
fn Queue.add_filing(edit self, declaration: Declaration) -> Size? {
  if @state is :no_record { return none }
  @push(:filed(Filed.of(declaration, @licenses)))
  @added
}

fn Queue.add_answer(edit self, consignment: Str, answer: Answer?) {
  if @state is not :no_record { @push(:settled(Settled { consignment, answer })) }
}

fn Queue.push(edit self, take entry: Entry) {
  @waiting.push(entry)
  @added += 1
  has_work.wake_one()
}

// Returns none while that's still to be seen.
fn Queue.is_saved(self, number: Size) -> Bool? {
  if number <= @saved { true } else if @state is :failed { false } else { none }
}

// Returns none if there may be more to come, and an empty list once there won't be.
fn Queue.take_waiting(edit self) -> List<Entry>? {
  if @waiting.is_empty() and @state is :open { none } else { replace(edit @waiting, []) }
}

fn Queue.confirm(edit self, count: Size) {
  @saved += count
  has_written.wake_all()
}

fn Queue.end(edit self, state: State) {
  if @state is :open { @state = state }
  has_work.wake_one()
  has_written.wake_all()
}

// Returns whether the declaration may be sent. It waits for the disk even if the run has been
// stopped, since a filing that's in the record has to be sent.
pub fn save_filing(declaration: Declaration) -> Bool {
  claim if result {
    last Tray.add_filing(added) returned number
      and added == declaration
      and (number is none or (last Tray.is_saved(asked) returned some(true) and number == asked))
  }

  number = Tray.add_filing(declaration) else return true
  tasks.uncanceled(forever, () => has_written.wait_for_item(() => Tray.is_saved(number)))
    is :ok(true)
}

// This doesn't wait. An answer that's lost in a crash only leaves its filing open.
pub fn note_answer(consignment: Str, answer: Answer?) { Tray.add_answer(consignment, answer) }

pub fn close() { Tray.end(:closed) }

// Saves entries until the tray is closed and empty, or until a write fails. A signal doesn't stop
// it.
pub fn write_all(edit record: Record) -> io.Error? {
  tasks.uncanceled(forever, () => write_batches(edit record))
}

fn write_batches(edit record: Record) -> io.Error? {
  // Only entries that have just been written are counted as saved.
  claim before Tray.confirm(count) {
    last Tray.take_waiting returned some(taken)
      and last Record.add(_, written) returned _
      and identical(written, taken)
      and count == taken.size
  }

  while has_work.wait_for_item(() => Tray.take_waiting()) is :ok(entries)
      and not entries.is_empty() {
    prove last Tray.take_waiting returned some(taken) and identical(entries, taken)
    record.add(entries) catch e {
      Tray.end(:failed)
      return e
    }

    Tray.confirm(entries.size)
  }

  none
}

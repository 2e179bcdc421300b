// Files the backlog with customs, several declarations at a time.
import io
import tasks
import ./backlog { Backlog }
import ./cargo { Consignment }
import ./customs { Answer, Customs, Envelope }
import ./declaration { Declaration }
import ./ledger { Ledger }
import ./record { Record }
import ./scribe { Queue, Tray }

pub type Jobs = Int where it >= 1

// `timeout` is the wait for one answer, and `deadline` is the time for the whole run.
pub data Pace { jobs: Jobs, timeout: Duration, deadline: Duration }

shared port Desk = Backlog { next, settle, abandon, current_ledger }

// Files all that the licenses allow, and returns the ledger with those filings and their answers.
// At the deadline or a cancel, it stops waiting and files no more.
pub fn file_all(consignments: [Consignment], take ledger: Ledger, pace: Pace) -> Ledger {
  idle = tasks.Notify.new()
  clerks = min(pace.jobs, consignments.size)
  with Desk = Backlog(consignments, ledger) {
    unsent = tasks.limit_waits(
      pace.deadline,
      () => tasks.map_index(clerks, _ => clerk(idle, pace.timeout)),
    )
    var final = Desk.current_ledger()
    for consignment in unsent {
      if consignment is some(id) { final.withdraw(id) }
    }

    final
  }
}

// Files as `file_all` does, and keeps each filing and answer in the record. If that can't be
// written, it files no more, and returns the reason too.
pub fn file_on_record(
  consignments: [Consignment],
  ledger: Ledger,
  pace: Pace,
  edit record: Record,
) -> (Ledger, io.Error?) {
  with Tray = Queue(ledger.licenses) {
    (failure, final) = tasks.all(
      () => scribe.write_all(edit record),
      () => {
        filed = file_all(consignments, ledger, pace)
        scribe.close()
        filed
      },
    )

    (final, failure)
  }
}

// A clerk looks for more work after each answer. If it finds some, or finds that the work is over,
// it wakes one idle clerk to look too. So a rejection wakes only as many as it has work for.
// If the record can't be written, it gives up, and returns the consignment that it didn't send.
fn clerk(idle: tasks.Notify, timeout: Duration) -> Text? {
  // It only sends what has just been entered in the ledger, and sends that once.
  claim before Customs.file(sent) {
    last Desk.next returned some(:send(reserved))
      and identical(sent.declaration, reserved)
      and Customs.file.calls.size
        < Desk.next.calls.count(call => call.result is some(some(:send(_))))
  }

  // Nothing is sent until the scribe has said that it's safe in the record.
  claim before Customs.file(sent) {
    last scribe.save_filing(saved) returned true and identical(saved, sent.declaration)
  }

  // The record is told each answer before the ledger can give anything back for it.
  claim before Desk.settle(consignment, answer) {
    last scribe.note_answer(noted, given) returned _ and noted == consignment and given == answer
  }

  // The ledger is told just what customs said, and about the filing that it was said of.
  claim before Desk.settle(consignment, answer) {
    last Customs.file(sent) returned reply
      and consignment == sent.declaration.consignment
      and if reply is :answered(given) { answer == given } else { answer is none }
  }

  // No answer is dropped, even if the run is cut short.
  claim if succeeds { Desk.settle.calls.size == Customs.file.calls.size }

  while tasks.yield_now() and idle.wait_for_item(() => Desk.next()) is :ok(step) {
    idle.wake_one()
    :send(declaration) = step else break
    prove last Desk.next returned some(:send(reserved)) and identical(declaration, reserved)
    if not scribe.save_filing(declaration) {
      Desk.abandon()
      idle.wake_one()
      return declaration.consignment
    }

    answer = send(declaration, timeout)

    // A rejection has to be in the record ahead of any filing that uses what it gives back.
    scribe.note_answer(declaration.consignment, answer)
    Desk.settle(declaration.consignment, answer)
  }

  none
}

fn send(declaration: Declaration, timeout: Duration) -> Answer? {
  match tasks.limit_waits(timeout, () => Customs.file(Envelope(declaration))) {
    :answered(answer) => answer
    :timed_out | :canceled | :malformed => none
  }
}

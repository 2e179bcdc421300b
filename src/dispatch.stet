// Files the backlog with customs, several declarations at a time.
import tasks
import ./backlog { Backlog }
import ./cargo { Consignment }
import ./customs { Answer, Customs }
import ./declaration { Declaration }
import ./ledger { Ledger }

pub type Jobs = Int where it >= 1

// `timeout` is the wait for one answer, and `deadline` is the time for the whole run.
pub data Pace { jobs: Jobs, timeout: Duration, deadline: Duration }

shared port Desk = Backlog { next, settle, current_ledger }

// Files all that the licenses allow, and returns the ledger with those filings and their answers.
// At the deadline or a cancel, it stops waiting and files no more.
pub fn file_all(consignments: [Consignment], take ledger: Ledger, pace: Pace) -> Ledger {
  idle = tasks.Notify.new()
  clerks = min(pace.jobs, consignments.size)
  with Desk = Backlog(consignments, ledger) {
    tasks.limit_waits(pace.deadline, () => tasks.each_index(clerks, _ => clerk(idle, pace.timeout)))
    Desk.current_ledger()
  }
}

// A clerk looks for more work after each answer. If it finds some, or finds that the work is over,
// it wakes one idle clerk to look too. So a rejection wakes only as many as it has work for.
fn clerk(idle: tasks.Notify, timeout: Duration) {
  while tasks.yield_now() and idle.wait_for_item(() => Desk.next()) is :ok(step) {
    idle.wake_one()
    :send(declaration) = step else return
    answer = send(declaration, timeout)
    Desk.settle(declaration.consignment, answer)
  }
}

fn send(declaration: Declaration, timeout: Duration) -> Answer? {
  match tasks.limit_waits(timeout, () => Customs.file(declaration)) {
    :answered(answer) => answer
    :timed_out | :canceled | :malformed => none
  }
}

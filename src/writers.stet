// Lets writers have a database one at a time, in the order that they came.
//
// The one whose turn it is locks the file `lock`. Those who wait for a lock aren't served in order,
// so only the first in line asks for it. A place in line is a lock on one byte of the empty file
// `queue`. Nothing is written, and locks end with their programs, so a kill leaves nothing behind.
// store.stet lists the other locks.
import io
import system { Disk }
import ./new_files

// The turn lasts until the result is dropped.
pub fn wait_for_turn(folder: Path) -> io.File {
  queue = new_files.open_to_write(folder, "queue", durable: false)
  place = take_last_place(queue)
  lock = new_files.open_to_write(folder, "lock", durable: false)

  start = Clock.monotonic()
  var has_said_why = false
  while is_any_taken(queue, 0, place) or not try_lock(lock) {
    waited = Clock.monotonic() - start
    if waited >= 10s and not has_said_why {
      io.print_error("reach: another writer has the database, so this one is waiting")
      has_said_why = true
    }

    pause = if waited < 1s { 1ms } else { 10ms }
    if Timer.sleep(pause) is not :woke { fail lock.error(:canceled) }
  }

  lock
}

fn try_lock(file: io.File) -> Bool {
  file.lock(wait: 0s) catch io.Error { reason: :busy, .. } { return false }
  true
}

// Places start from 0 again whenever nobody is waiting, so they never get this far.
const end_of_queue = 1 << 60

// Takes a place behind everyone who was waiting when it was called. A line that's never empty moves
// ever further from 0, so the search takes steps that double.
fn take_last_place(queue: io.File) -> Int {
  var place = 0, step = 1
  loop {
    if is_any_taken(queue, place + step - 1, end_of_queue) {
      place += step
      step *= 2
    } else if step > 1 {
      step = 1
    } else {
      match Disk.lock(queue.handle, place, 1, :exclusive) {
        :done => return place
        :failed(:busy) => {}  // Another writer has just taken it.
        :failed(reason) => fail queue.error(reason)
      }
    }
  }
}

// Whether another writer has a place in `from..to`.
fn is_any_taken(queue: io.File, from: Int, to: Int) -> Bool {
  from < to and match Disk.is_locked(queue.handle, from, to - from) {
    :locked => true
    :unlocked => false
    :failed(reason) => fail queue.error(reason)
  }
}

// A queue that gives runs their turns in the order that they ask. A plain lock doesn't: its waiters
// poll, so one that has just had a turn tends to win the next.
//
// The queue is an empty file. A run takes its place by locking one byte, whose offset is the time,
// and is at the front once it can lock all the bytes before that. Readers' locks are shared, so
// they don't wait for each other. A run that's killed loses its locks, and so its place.
//
// The queue only decides the order, and a lock on the pages keeps runs apart. If the clock is set
// back or the queue is removed, some runs go early.
import io
import system
import tasks
import ./homes { Home, pages_name }

const queue_name = "queue"
const poll_interval = 2ms

// Making it along with the index gives it the same owner and permissions.
pub fn create(folder: io.Folder) { _ = folder.open_to_write(queue_name) }

// Waits for this run's turn, which lasts until the home is dropped. Readers share a turn.
pub fn wait(home: Home) {
  // Only the front of the queue waits for the file. So a stream of searches can't keep a writer
  // out, and re-filing can't start its next batch ahead of any run that's waiting.
  _place = wait_in_queue(home)
  home.pages.lock(shared: home.access is :reading)
}

// Waits for the front of the queue, and stays there until the result is dropped. A run gets none if
// it may not use the file, or if it's a reader and the file is missing.
fn wait_in_queue(home: Home) -> io.File? {
  queue = try (open_queue(home) catch io.Error { reason: :denied, .. } { return none })
  mode = if home.access is :reading { system.Lock.shared } else { system.Lock.exclusive }

  var place = place_for_now()
  while not try_lock(queue, place, 1, mode) {
    pause(queue)
    place = place_for_now()
  }

  while not try_lock(queue, 0, place, mode) { pause(queue) }
  queue
}

// A writer makes a missing queue again, with the pages' permissions.
fn open_queue(home: Home) -> io.File? {
  found = home.open(queue_name, home.access)
  if found is not none or home.access is :reading { return found }
  folder = home.folder()
  folder.create_new(queue_name, replacing: pages_name) catch io.Error { reason: :exists, .. } {
    return home.open(queue_name, :writing)
  }
}

fn place_for_now() -> Int { max(Clock.now().micros(), 1) }

fn try_lock(queue: io.File, start: Int, count: Int, mode: system.Lock) -> Bool {
  match system.Disk.lock(queue.handle, start, count, mode) {
    :done => true
    :failed(:busy) => false
    :failed(reason) => fail queue.error(reason)
  }
}

fn pause(queue: io.File) {
  if tasks.sleep(poll_interval) is not :woke { fail queue.error(:canceled) }
}

import file_details
import system { FakeDisk }
import tasks
import ./homes { Access }

with Fs, Disk, FileInfo, FileControl = FakeDisk.new()

fn open_pages(access: Access) -> PageFile {
  match access {
    :reading => open_to_read("index")
    :writing => open_to_write(homes.find("index", :writing), magic: "")
  }
}

fn fill_pages(mark: u8) {
  var pages = open_pages(:writing)
  for number in 0..3 { pages.write(number, [mark; body_size]) }
  pages.commit()
}

// Returns the mark that all three pages have.
fn stored_mark(access: Access) -> u8 {
  pages = open_pages(access)
  mark = pages.read(0)[0]
  for number in 0..3 { expect pages.read(number) == [mark; body_size] }
  mark
}

// Leaves a journal of 2s beside pages of 1s.
fn stop_after_journal() {
  create("index", [])
  fill_pages(1)
  old_pages = io.read("index/pages")
  FileControl.remove_in.answer_next(:failed(:denied))
  expect fill_pages(2) fails io.Error { reason: :denied, .. }
  io.save("index/pages", old_pages)
  expect Fs.files.has("index/journal")
}

test "a change is kept only if it's committed" {
  create("index", [7])
  {
    var pages = open_pages(:writing)
    pages.write(0, [8])
    expect pages.read(0)[0] == 8
  }

  expect open_pages(:reading).read(0)[0] == 7
  fill_pages(9)
  create("index", [7])
  expect stored_mark(:reading) == 9
  expect not Fs.files.has("index/journal")
}

test "a power cut leaves all the old pages or all the new" {
  create("index", [])
  fill_pages(1)
  Disk.power_loss_after = each(0..16)
  var was_committed = true
  fill_pages(2) catch _ { was_committed = false }
  Disk.restart(each(0..10))

  mark = stored_mark(:reading)
  expect mark == 2 or (mark == 1 and not was_committed)
  expect stored_mark(:writing) == mark
}

test "a reader reads through a journal, and a writer applies it" {
  stop_after_journal()
  expect stored_mark(:reading) == 2 and Fs.files.has("index/journal")
  expect stored_mark(:writing) == 2 and not Fs.files.has("index/journal")
}

test "pages that the file gained survive a failed sync, once a writer has applied the journal" {
  create("index", [])
  Disk.syncs_before_failure = 2  // These two save the journal.
  expect fill_pages(1) fails io.Error { .. }
  Disk.syncs_before_failure = none
  expect Fs.files.has("index/journal") and Fs.files["index/pages"].size == 3 * page_size

  // The power may fail during the recovery too.
  Disk.power_loss_after = each(-1..10)
  _ = stored_mark(:writing) catch _ { 0 }
  Disk.restart(each(0..4))
  expect stored_mark(:reading) == 1 and stored_mark(:writing) == 1
}

test "a page that's changed, misplaced or cut off is refused" {
  create("index", [])
  fill_pages(1)
  edit file = Fs.files["index/pages"]
  file.copy_items(0, page_size, page_size)
  file[100] ^= 1
  file.truncate(3 * page_size - 1)
  expect open_pages(:reading).read(each(0..3)) fails Damaged { .. }
}

test "a damaged journal is refused, and isn't applied" {
  stop_after_journal()
  var journal = io.read("index/journal")
  offset = each(0, 8, 20, 16 + page_size, journal.size - 1)
  if each(false, true) { journal.truncate(offset) } else { journal[offset] ^= 1 }
  io.save("index/journal", journal)
  before = copy Fs.files["index/pages"]
  expect open_pages(:writing) fails Damaged { .. }
  expect Fs.files["index/pages"] == before
}

test "a new index doesn't adopt a lost one's journal" {
  stop_after_journal()
  io.remove("index/pages")
  expect create("index", []) fails Damaged { .. }
}

test "all of the searches that are waiting get a turn before the next batch" {
  create("index", [])
  fill_pages(0)
  (_, marks) = tasks.all(
    () => for batch in 1..=9 {
      var pages = open_pages(:writing)
      _ = tasks.sleep(2s)
      for number in 0..3 { pages.write(number, [u8(batch); body_size]) }
      pages.commit()
    },
    () => tasks.map_index(8, at => {
      _ = tasks.sleep(100ms * (at + 1))
      stored_mark(:reading)
    }),
  )

  expect marks == [1; 8]
}

type Tenths = Int where 0 <= it <= 12
type TurnCount = Int where 1 <= it <= 3

// A run asks for its next turn as soon as one ends, as re-filing does.
data Run { access: Access, delay: Tenths, length: Tenths, turn_count: TurnCount }
type Runs = List<Run> where it.size <= 8

data Turn { access: Access, asked: MonotonicTime, began: MonotonicTime, ended: MonotonicTime }

fn take_turns(run: Run) -> List<Turn> {
  _ = tasks.sleep(100ms * run.delay)
  List.filled_by(run.turn_count, _ => {
    asked = Clock.monotonic()
    _pages = open_pages(run.access)
    began = Clock.monotonic()
    _ = tasks.sleep(100ms * (run.length + 1))
    Turn { access: run.access, asked, began, ended: Clock.monotonic() }
  })
}

test "a run waits only for those that asked before it, and only readers share a turn" (runs: Runs) {
  // Runs that ask this close together may go in either order, and noticing a turn takes this long.
  moment = 90ms
  create("index", [])
  turns = tasks.map(runs, run => take_turns(run)).flat_map(each_run => each_run)
  for at, turn in turns {
    var due = turn.asked
    for other_at, other in turns {
      if other_at == at or (turn.access is :reading and other.access is :reading) { continue }
      is_ahead = other.ended <= turn.began
      expect is_ahead or turn.ended <= other.began
      if is_ahead {
        expect other.asked <= turn.asked + moment
        due = max(due, other.ended)
      }
    }

    expect turn.began <= due + moment
  }
}

test "a reader needn't be allowed to list the folder" {
  stop_after_journal()
  file_details.chmod("index", 0o100)
  expect stored_mark(:reading) == 2

  home = homes.find("index", :reading)
  io.rename("index", "retired")
  create("index", [])
  expect open_as_found(home) fails homes.Removed { .. }
}

test "a journal has the pages' permissions, and not the umask's" {
  (mode, umask) = each((0o644, 0o077), (0o600, 0o022))
  create("index", [])
  file_details.chmod("index/pages", mode)
  Fs.default_umask = umask
  stop_after_journal()
  expect file_details.metadata("index/journal", follow: false)?.mode == mode
}

test "a change is refused if its journal would shut out the pages' group" {
  create("index", [])
  fill_pages(1)
  mode = each(0o600, 0o640, 0o644, 0o664)
  file_details.chown("index", 7, 7)
  file_details.chown("index/pages", 7, 50)
  file_details.chmod("index/pages", mode)
  (Fs.user, Fs.group) = (7, 7)
  if mode is 0o600 | 0o644 {
    fill_pages(2)
    expect stored_mark(:reading) == 2
  } else {
    expect fill_pages(2) fails journals.NotInGroup { .. }
    expect stored_mark(:reading) == 1
  }

  expect io.list_names("index") == ["pages", "queue"]
}

test "a commit clears away a draft that a kill left, in this kwindex or an earlier one" {
  create("index", [])
  io.save("index/{each(".journal.draft", ".journal.380681e886cb2118.saving~")}", "half")
  fill_pages(1)
  expect io.list_names("index") == ["pages", "queue"]
}

test "a run that may not use the queue goes without it" {
  create("index", [])
  file_details.chmod("index/queue", 0)
  fill_pages(1)
  expect stored_mark(:reading) == 1
}

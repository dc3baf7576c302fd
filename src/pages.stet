// A file of numbered pages, in which any number of pages can be changed all or nothing.
//
// An index's folder has the files `pages` and `queue` (src/turns.stet), and while a change is being
// made, `journal`. A commit saves the new pages as the journal, in one atomic step. Only then does
// it write them in place, and remove the journal. If a run finds a journal, its pages replace those
// in the file.
//
//   page     a CRC-32C of the page's number and body (4 bytes), and then the body
//   journal  how many pages it has (8 bytes), and then each one's number (8 bytes) and the page
//
// Numbers are little-endian.
import crc
import file_details
import io
import ./homes { Home, pages_name }
import ./turns

const journal_name = "journal"

// A journal is written under this name first. An earlier kwindex's drafts begin the same way.
const draft_prefix = ".journal."
const draft_name = "{draft_prefix}draft"

const page_size = 4096
const checksum_size = 4
const number_size = 8
pub const body_size = page_size - checksum_size

// Every page's offset fits in a file's size.
pub type PageNumber = Int where 0 <= it < 1 << 44

// The files hold something that this program can't have written.
pub data Damaged { what: Text }

// This user can't make a file that's open to the same users as the pages.
pub data NotInGroup { file: Text }

pub type PageFile {
  home: Home,                          // Its pages are locked for as long as they're open.
  pending: Map<PageNumber, List<u8>>,  // These pages are newer than the file's.
}

// Creates a file whose only page is `first_body`, unless the folder has one already.
pub fn create(path: Path, first_body: [u8]) {
  // It never replaces an index.
  claim before io.Folder.save(_, name, _, _, _) {
    any io.Folder.exists(_, checked) returned false { checked == name }
  }

  folder = io.Folder.open_or_create(path)
  _lock = folder.lock()
  if folder.exists(pages_name) { return folder.sync() }
  if folder.exists(journal_name) { fail Damaged { what: "there's a journal but no pages" } }
  turns.create(folder)
  folder.save(pages_name, seal(0, first_body))
}

// Waits for this run's turn, which lasts until the result is dropped. Readers share a turn.
// If page 0 doesn't begin with `magic`, even a writer leaves a journal as it is.
pub fn open(take home: Home, magic: [u8] = "") -> PageFile {
  // A reader overwrites no page, and a writer does so only from a journal that's durable.
  claim before io.File.write_at(_, _, _) {
    home.access is :writing and decode_journal returned _ and io.Folder.sync returned _
  }

  claim before io.File.resize(_, _) {
    home.access is :writing and decode_journal returned _ and io.Folder.sync returned _
  }

  // A file of another format isn't changed.
  claim before PageFile.cut_off_added_pages(_) { PageFile.begins_with(_, magic) returned true }
  claim before PageFile.apply_journal(_) { PageFile.begins_with(_, magic) returned true }

  // A writer has the file to itself, from before it looks for a journal.
  claim before Home.open(_, name, _) {
    name != journal_name
      or any io.File.lock(shared: is_shared) returned _ { home.access is :reading or not is_shared }
  }

  // A reader sees all of a change that's in the journal.
  claim if succeeds and home.access is :reading {
    every decode_journal(_) returned saved { result.pending == saved }
  }

  wait_for_turn(home)
  found = home.open(journal_name, :reading)
  home.confirm()
  journal = found else return PageFile { home, pending: Map() }

  var pages = PageFile { home, pending: decode_journal(journal.read_all()) }
  if pages.home.access is :writing and pages.begins_with(magic) {
    _held = pages.home.hold()

    // Whoever saved the journal may have been killed before its name was durable.
    pages.home.folder().sync()
    pages.cut_off_added_pages()
    pages.apply_journal()
  }

  pages
}

fn wait_for_turn(home: Home) {
  // Only the front of the queue waits for the file. So a stream of searches can't keep a writer
  // out, and re-filing can't start its next batch ahead of any run that's waiting.
  _place = turns.wait(home)
  home.pages.lock(shared: home.access is :reading)
}

fn PageFile.begins_with(self, magic: [u8]) -> Bool { @read(0).starts_with(magic) }

// For a reader, this means that it found a journal.
pub fn PageFile.has_pending_pages(self) -> Bool { not @pending.is_empty() }

// Returns a page's body, with any change that hasn't been committed yet.
pub fn PageFile.read(self, number: PageNumber) -> List<u8> {
  // What comes from the file has the checksum for that page number.
  claim if succeeds and not @pending.has(number) {
    any io.File.read_exact(_, at, _) returned some(page) {
      at == number * page_size and is_intact(number, page) and result == page[checksum_size..]
    }
  }

  claim if @pending.get(number) is some(page) { succeeds and result == page[checksum_size..] }

  if @pending.get(number) is some(page) { return copy page[checksum_size..] }
  page = @home.pages.read_exact(number * page_size, page_size)
    else fail Damaged { what: "page {number} is missing" }
  if not is_intact(number, page) { fail Damaged { what: "page {number} has a wrong checksum" } }
  copy page[checksum_size..]
}

// Pads the body with zeros. The change stays in memory until `commit`.
pub fn PageFile.write(edit self, number: PageNumber, body: [u8]) {
  claim @pending.get(number) == seal(number, body)
  claim every other: PageNumber {
    other == number or @pending.get(other) == (old @pending).get(other)
  }

  @pending[number] = seal(number, body)
}

pub fn PageFile.commit(edit self) {
  // No page is overwritten until the journal is saved, so that it would survive a power cut.
  claim before io.File.write_at(_, _, _) { io.Folder.rename returned _ }
  claim before io.Folder.rename(_, from, to, is_durable, _) {
    from == draft_name and to == journal_name and is_durable and io.Folder.stage_with returned _
  }

  claim if succeeds { io.Folder.rename returned _ and io.File.sync returned _ }

  _held = @home.hold()
  @draft_journal()
  @home.folder().rename(draft_name, journal_name)
  @apply_journal()
}

// The draft is private until it has the pages' permissions. Renaming it is what syncs it.
fn PageFile.draft_journal(self) {
  folder = @home.folder()
  remove_drafts(folder)
  folder.stage_with(pages_name, at: draft_name, mode: 0o600, durable: false, add => {
    add(u64(@pending.size).le_bytes())
    for number, page in @pending {
      add(u64(number).le_bytes())
      add(page)
    }
  })

  // It has been given fewer permissions if it couldn't be given the pages' group.
  draft = file_details.metadata_in(folder, draft_name) else fail folder.error(draft_name, :missing)
  if draft.mode & 0o777 != file_details.metadata_of(@home.pages).mode & 0o777 {
    remove_drafts(folder)
    fail NotInGroup { file: @home.pages.name }
  }
}

fn remove_drafts(folder: io.Folder) {
  claim before io.Folder.remove(_, name, _) { name.starts_with(draft_prefix) }

  for name in folder.list_names() {
    if name.starts_with(draft_prefix) { folder.remove(name, durable: false) }
  }
}

// A journal may have been left by a sync that failed. Any space that the file had just gained is
// then never saved, even if it's written and synced again, unless it's first cut off. Those pages
// are all in the journal, so this cuts off as many of the last pages as the journal has.
fn PageFile.cut_off_added_pages(self) {
  // It cuts off no byte that the journal won't put back.
  claim before io.File.resize(_, new_size) {
    any io.File.size(_) returned size {
      every offset in new_size..size { @pending.has(offset / page_size) }
    }
  }

  size = @home.pages.size()
  var kept = size.ceil_div(page_size)
  while kept > 0 and @pending.has(kept - 1) { kept -= 1 }
  if kept * page_size < size { @home.pages.resize(kept * page_size) }
}

// It's safe to do this again, however far an earlier try got.
fn PageFile.apply_journal(edit self) {
  // The journal stays until its pages have been synced, and none is written after that sync.
  claim before io.Folder.remove(_, _, _) { io.File.sync returned _ }
  claim before io.File.write_at(_, _, _) { io.File.sync never called }

  // Each page goes in its own place, and none is left out.
  claim before io.File.write_at(_, at, page) {
    at % page_size == 0 and (old @pending).get(at / page_size) == page
  }

  claim before io.Folder.remove(_, _, _) {
    every number, _ in old @pending {
      any io.File.write_at(_, at, _) returned _ { at == number * page_size }
    }
  }

  numbers = @pending.keys().sorted()
  for done, number in numbers {
    invariant every i in 0..done {
      any io.File.write_at(_, at, _) returned _ { at == numbers[i] * page_size }
    }

    @home.pages.write_at(number * page_size, @pending[number])
  }

  @home.pages.sync()
  @home.folder().remove(journal_name)
  @pending.clear()
}

fn decode_journal(journal: [u8]) -> Map<PageNumber, List<u8>> {
  claim if succeeds {
    every number, page in result { page.size == page_size and is_intact(number, page) }
  }

  damaged = Damaged { what: "the journal is corrupt" }
  count = journal.le_i64(0) else fail damaged
  var pages = Map<PageNumber, List<u8>>()
  for record in journal[number_size..].chunks(number_size + page_size) {
    if record.size < number_size + page_size { fail damaged }
    number = number_at(record, 0) else fail damaged
    page = record[number_size..]
    if not is_intact(number, page) { fail damaged }
    pages[number] = copy page
  }

  if pages.size != count { fail damaged }
  pages
}

// Reads a page number of 8 bytes, or returns none if there isn't one at that offset.
pub fn number_at(bytes: [u8], offset: Int) -> PageNumber? {
  PageNumber.of(try bytes.le_i64(offset))
}

fn seal(number: PageNumber, body: [u8]) -> List<u8> {
  require body.size <= body_size
  claim result.size == page_size and result[checksum_size..].starts_with(body)
  claim is_intact(number, result)

  var page = List.filled(page_size, u8(0))
  page[checksum_size..checksum_size + body.size].copy_from(body)
  page.store_le32(0, checksum(number, page[checksum_size..]))
  page
}

fn is_intact(number: PageNumber, page: [u8]) -> Bool {
  page.le32(0) == checksum(number, page[checksum_size..])
}

// It covers the number so that a page that was written in the wrong place is noticed.
fn checksum(number: PageNumber, body: [u8]) -> u32 {
  crc.crc32c(crc.crc32c(0, u64(number).le_bytes()), body)
}

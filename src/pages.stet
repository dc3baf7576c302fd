// A file of numbered pages, in which any number of pages can be changed all or nothing.
//
// An index's folder has the files `pages` and `queue` (src/turns.stet), and while a change is being
// made, `journal` (src/journals.stet).
//
// A page is a CRC-32C of its number and body (4 bytes), and then the body. Numbers are
// little-endian.
import crc
import io
import ./homes { Home, Removed, pages_name }
import ./journals { Journal, journal_name }
import ./turns

pub const page_size = 4096
const checksum_size = 4
pub const body_size = page_size - checksum_size

// Every page's offset fits in a file's size.
pub type PageNumber = Int where 0 <= it < 1 << 44

// The files hold something that this program can't have written.
pub data Damaged { what: Text }

pub type PageFile {
  pub readonly home: Home,  // Its pages are locked for as long as they're open.
  journal: Journal?,  // One that another run left. Its pages replace the file's.
  unsaved: Map<PageNumber, List<u8>> = Map(),  // What has been written since the last commit.
}

// Creates a file whose only page is `first_body`, unless the folder has one already.
pub fn create(path: Path, first_body: [u8]) {
  // It never replaces an index.
  claim before io.Folder.save(_, name, _, _, _) {
    any io.Folder.exists(_, checked) returned false { checked == name }
  }

  folder = io.Folder.open_or_create(path)
  _lock = folder.lock()
  if folder.exists(pages_name) { return folder.sync() }
  if folder.exists(journal_name) { fail Damaged { what: "there's a journal but no pages" } }
  turns.create(folder)
  folder.save(pages_name, seal(0, first_body))
}

// Opens the pages that the path leads to. If they're removed before this reader's turn comes, it
// goes on to any that have taken their place.
pub fn open_to_read(folder: Path) -> PageFile {
  // A reader overwrites no page.
  claim io.File.write_at never called and io.File.resize never called

  loop {
    return open_as_found(homes.find(folder, :reading)) catch Removed(_) { continue }
  }
}

// Finishes any commit that an earlier run left in a journal, unless page 0 doesn't begin with
// `magic`. Such a file is of another format, and can only be read.
pub fn open_to_write(take home: Home, magic: [u8]) -> PageFile {
  require home.access is :writing

  // It overwrites pages only from a journal that's durable.
  claim before io.File.write_at(_, _, _) {
    journals.decode returned _ and io.Folder.sync returned _
  }

  claim before io.File.resize(_, _) { journals.decode returned _ and io.Folder.sync returned _ }

  // A file of another format isn't changed.
  claim before Journal.cut_off_added_pages(_, _) { PageFile.begins_with(_, magic) returned true }
  claim before Journal.apply(_, _) { PageFile.begins_with(_, magic) returned true }

  var file = open_as_found(home)
  if file.journal is some(journal) and file.begins_with(magic) {
    journal.recover(file.home)
    file.journal = none
  }

  file
}

// Waits for this run's turn, which lasts until the result is dropped, and changes no page.
fn open_as_found(take home: Home) -> PageFile {
  // A writer has the file to itself, from before it looks for a journal.
  claim before Home.open(_, name, _) {
    name != journal_name
      or any io.File.lock(shared: is_shared) returned _ { home.access is :reading or not is_shared }
  }

  // It sees all of a change that's in the journal.
  claim if succeeds {
    result.unsaved.is_empty()
      and every journals.decode(_) returned saved { result.journal == saved }
  }

  turns.wait(home)
  PageFile { journal: journals.load(home), home }
}

fn PageFile.begins_with(self, magic: [u8]) -> Bool { @read(0).starts_with(magic) }

pub fn PageFile.has_journal(self) -> Bool { @journal is not none }

// Returns a page's body, with any change that hasn't been committed yet.
pub fn PageFile.read(self, number: PageNumber) -> List<u8> {
  // What comes from the file has the checksum for that page number.
  claim if succeeds and @newer_page(number) is none {
    any io.File.read_exact(_, at, _) returned some(page) {
      at == number * page_size and is_intact(number, page) and result == page[checksum_size..]
    }
  }

  claim if @newer_page(number) is some(page) { succeeds and result == page[checksum_size..] }

  if @unsaved.get(number) is some(page) { return copy page[checksum_size..] }
  if @journal is some(journal) and journal.pages.get(number) is some(page) {
    return copy page[checksum_size..]
  }

  page = @home.pages.read_exact(number * page_size, page_size)
    else fail Damaged { what: "page {number} is missing" }
  if not is_intact(number, page) { fail Damaged { what: "page {number} has a wrong checksum" } }
  copy page[checksum_size..]
}

// The page that takes the place of the file's, if any does.
spec fn PageFile.newer_page(self, number: PageNumber) -> List<u8>? {
  if @unsaved.has(number) { @unsaved[number] } else { (try @journal).pages.get(number) }
}

// Pads the body with zeros. The change stays in memory until `commit`.
pub fn PageFile.write(edit self, number: PageNumber, body: [u8]) {
  claim @unsaved.get(number) == seal(number, body)
  claim every other: PageNumber {
    other == number or @unsaved.get(other) == (old @unsaved).get(other)
  }

  @unsaved[number] = seal(number, body)
}

pub fn PageFile.commit(edit self) {
  // Saving a journal would replace one that hasn't been applied.
  require @journal is none

  // No page is overwritten until the journal is saved, so that it would survive a power cut.
  claim before io.File.write_at(_, _, _) { io.Folder.rename returned _ }
  claim if succeeds { io.Folder.rename returned _ and io.File.sync returned _ }

  // The journal has just the pages that were written.
  claim before Journal.apply(journal, _) { journal.pages == old @unsaved }

  _held = @home.hold()
  journal = journals.save(@home, replace(edit @unsaved, Map()))
  journal.apply(@home)
}

// Reads a page number of 8 bytes, or returns none if there isn't one at that offset.
pub fn number_at(bytes: [u8], offset: Int) -> PageNumber? {
  PageNumber.of(try bytes.le_i64(offset))
}

fn seal(number: PageNumber, body: [u8]) -> List<u8> {
  require body.size <= body_size
  claim result.size == page_size and result[checksum_size..].starts_with(body)
  claim is_intact(number, result)

  var page = List.filled(page_size, u8(0))
  page[checksum_size..checksum_size + body.size].copy_from(body)
  page.store_le32(0, checksum(number, page[checksum_size..]))
  page
}

pub fn is_intact(number: PageNumber, page: [u8]) -> Bool {
  page.le32(0) == checksum(number, page[checksum_size..])
}

// It covers the number so that a page that was written in the wrong place is noticed.
fn checksum(number: PageNumber, body: [u8]) -> u32 {
  crc.crc32c(crc.crc32c(0, u64(number).le_bytes()), body)
}

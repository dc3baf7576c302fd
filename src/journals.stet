// The journal, by which a change to many pages is all or nothing.
//
// A commit saves the new pages as the journal, in one atomic step. Only then does it write them in
// place, and remove the journal. If a run finds a journal, its pages replace those in the file.
import file_details
import io
import ./homes { Home, pages_name }
import ./pages { Damaged, PageNumber, is_intact, number_at, page_size }

pub const journal_name = "journal"

// A journal is written under this name first. An earlier kwindex's drafts begin the same way.
const draft_prefix = ".journal."
const draft_name = "{draft_prefix}draft"

const number_size = 8

// This user can't make a file that's open to the same users as the pages.
pub data NotInGroup { file: Text }

// Other modules get one only by finding it on the disk, or by saving it there.
pub type Journal { pub readonly pages: Map<PageNumber, List<u8>> }

// The file says how many pages it has, and then gives each one's number and the page. Numbers take
// 8 bytes, and are little-endian.
fn Journal.encode(self, add: fn([u8]) fails io.Error) {
  add(u64(@pages.size).le_bytes())
  for number, page in @pages {
    add(u64(number).le_bytes())
    add(page)
  }
}

fn decode(contents: [u8]) -> Journal {
  claim if succeeds {
    every number, page in result.pages { page.size == page_size and is_intact(number, page) }
  }

  damaged = Damaged { what: "the journal is corrupt" }
  count = contents.le_i64(0) else fail damaged
  var found = Map<PageNumber, List<u8>>()
  for record in contents[number_size..].chunks(number_size + page_size) {
    if record.size < number_size + page_size { fail damaged }
    number = number_at(record, 0) else fail damaged
    page = record[number_size..]
    if not is_intact(number, page) { fail damaged }
    found[number] = copy page
  }

  if found.size != count { fail damaged }
  Journal { pages: found }
}

// Returns the journal that an earlier run left, if any. The caller has to have its turn.
pub fn load(home: Home) -> Journal? {
  found = home.open(journal_name, :reading)
  home.confirm()
  decode((try found).read_all())
}

// Once this returns, the change would survive a power cut. The caller has to hold the folder.
pub fn save(home: Home, take changed: Map<PageNumber, List<u8>>) -> Journal {
  claim if succeeds { result.pages == changed }
  claim before io.Folder.rename(_, from, to, is_durable, _) {
    from == draft_name and to == journal_name and is_durable and io.Folder.stage_with returned _
  }

  journal = Journal { pages: changed }
  journal.write_draft(home)
  home.folder().rename(draft_name, journal_name)
  journal
}

// The draft is private until it has the pages' permissions. Renaming it is what syncs it.
fn Journal.write_draft(self, home: Home) {
  folder = home.folder()
  remove_drafts(folder)
  folder.stage_with(pages_name, at: draft_name, mode: 0o600, durable: false, add => @encode(add))

  // It has been given fewer permissions if it couldn't be given the pages' group.
  draft = file_details.metadata_in(folder, draft_name) else fail folder.error(draft_name, :missing)
  if draft.mode & 0o777 != file_details.metadata_of(home.pages).mode & 0o777 {
    remove_drafts(folder)
    fail NotInGroup { file: home.pages.name }
  }
}

fn remove_drafts(folder: io.Folder) {
  claim before io.Folder.remove(_, name, _) { name.starts_with(draft_prefix) }

  for name in folder.list_names() {
    if name.starts_with(draft_prefix) { folder.remove(name, durable: false) }
  }
}

// Writes its pages in place and removes it. It's safe to do this again, however far an earlier try
// got.
pub fn Journal.apply(self, home: Home) {
  // The journal stays until its pages have been synced, and none is written after that sync.
  claim before io.Folder.remove(_, _, _) { io.File.sync returned _ }
  claim before io.File.write_at(_, _, _) { io.File.sync never called }

  // Each page goes in its own place, and none is left out.
  claim before io.File.write_at(_, at, page) {
    at % page_size == 0 and @pages.get(at / page_size) == page
  }

  claim before io.Folder.remove(_, _, _) {
    every number, _ in @pages {
      any io.File.write_at(_, at, _) returned _ { at == number * page_size }
    }
  }

  numbers = @pages.keys().sorted()
  for done, number in numbers {
    invariant every i in 0..done {
      any io.File.write_at(_, at, _) returned _ { at == numbers[i] * page_size }
    }

    home.pages.write_at(number * page_size, @pages[number])
  }

  home.pages.sync()
  home.folder().remove(journal_name)
}

// Finishes the commit of the run that left this journal.
pub fn Journal.recover(self, home: Home) {
  _held = home.hold()

  // That run may have been killed before the journal's name was durable.
  home.folder().sync()
  @cut_off_added_pages(home.pages)
  @apply(home)
}

// A journal may have been left by a sync that failed. Any space that the file had just gained is
// then never saved, even if it's written and synced again, unless it's first cut off. Those pages
// are all in the journal, so this cuts off as many of the last pages as the journal has.
fn Journal.cut_off_added_pages(self, file: io.File) {
  // It cuts off no byte that the journal won't put back.
  claim before io.File.resize(_, new_size) {
    any io.File.size(_) returned size {
      every offset in new_size..size { @pages.has(offset / page_size) }
    }
  }

  size = file.size()
  var kept = size.ceil_div(page_size)
  while kept > 0 and @pages.has(kept - 1) { kept -= 1 }
  if kept * page_size < size { file.resize(kept * page_size) }
}

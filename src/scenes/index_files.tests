// Reads and writes an index's files directly, to set up what a command can't.
import server/scenarios { read_file_bytes, write_file }
import ./machine { output, red_things, shop }

pub data Files { pages: List<u8>?, journal: List<u8>? }

pub fn files_in(folder: Str) -> Files {
  Files { pages: read_file_bytes("{folder}/pages"), journal: read_file_bytes("{folder}/journal") }
}

pub fn put_files(folder: Str, files: Files) {
  if files.pages is some(bytes) { write_file("{folder}/pages", bytes) }
  if files.journal is some(bytes) { write_file("{folder}/journal", bytes) }
}

// A journal that changes both pages of an index that has only one leaf.
pub fn journal_of(header: [u8], leaf: [u8]) -> List<u8> {
  concat([u64(2).le_bytes(), u64(1).le_bytes(), leaf, u64(0).le_bytes(), header])
}

// Makes an index that has re-filing due. If `was_killed`, its last change is still in a journal.
pub fn make_index(name: Str, was_killed: Bool) {
  _ = output("init {name}")
  _ = output("add {name}", "{shop}keyword\t{name}\tshoes")
  before = files_in(name)
  _ = output("add {name} --no-refile", "{red_things}\nkeyword\t{name}\tred\nkeyword\tA\tred {name}")
  if was_killed and files_in(name).pages is some(after) {
    put_files(name, Files { ..before, journal: journal_of(after[..4096], after[4096..]) })
  }
}

// Creating an index, and opening one for each purpose.
//
// Opening goes up through the layers: the pages, the store in those, the tree in that, and the
// index's totals. Only `open_to_list` takes an old index, from before the rule for punctuation.
part of index

// Creates an empty index, unless the folder has an index already.
pub fn create(folder: Path) {
  // Whatever was in the folder, success means that it now has an index that opens.
  claim if succeeds {
    any open_to_read(opened) returned _ { opened == folder }
  }

  tree.create(folder)
  _ = open_to_read(folder)
}

// Takes a writer's turn. The caller keeps the home, so that its later turns are in the same index.
pub fn open_to_change(home: Home) -> Index {
  index_in(Store(pages.open_to_write(home.again(), store.magic)))
}

pub fn open_to_read(folder: Path) -> Index { index_in(Store(pages.open_to_read(folder))) }

pub fn open_to_list(folder: Path) -> Index {
  index_in(Store.of_either_format(pages.open_to_read(folder)))
}

// A reader has to load the whole of any journal that a kill has left. So a search that finds one
// first takes a writer's turn to apply it, if it can, and later searches are fast again.
pub fn open_to_search(folder: Path) -> Index {
  file = pages.open_to_read(folder)
  has_journal = file.has_journal()
  opened = index_in(Store(file))
  if not has_journal { return opened }

  // A user who may only read gets no further, and is answered from the journal.
  home = homes.find(folder, :writing) catch _ { return opened }
  _ = take opened  // A writer's turn would wait for this reader's.
  try_to_apply_journal(home)
  open_to_read(folder)
}

// Opening the pages to write is what applies a journal. A failure isn't reported, since the journal
// stays until it has been applied, and a reader gets the same answers from it.
fn try_to_apply_journal(take home: Home) {
  _ = pages.open_to_write(home, store.magic) catch _ { return }
}

fn index_in(take blocks: Store) -> Index {
  var stored = Tree(blocks)
  value = stored.get(state_key) else return Index { tree: stored, state: State {} }
  state = bytes.try_decode<State>(value) else fail Damaged { what: "its totals are malformed" }
  Index { tree: stored, state }
}

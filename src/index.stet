// The index: the trie of sets and the counts of their words, which every commit keeps in step.
import bytes { Bytes }
import ./frequencies { Vocabulary }
import ./pages { Access, Damaged }
import ./sets { WordSet }
import ./tree { Change, Tree }
import ./trie
import ./words { Phrase }

const state_key = "#"

pub data State { keywords: Size = 0, exclusions: Size = 0 }

State is Bytes { is_saved = true }

// An open index holds its turn, so it sees no other run's changes. After a change fails, it has to
// be opened again.
pub type Index { tree: Tree, pub readonly state: State }

// Sets to add or remove together. They're kept as keys, which take a fraction of the memory.
pub type Batch { keys: List<List<u8>> = [] }

pub fn Batch.new() -> Batch { Batch {} }

// The set has to be one that `sets.parse` could return.
pub fn Batch.push(edit self, set: WordSet) { @keys.push(trie.key_of(set)) }

// Creates an empty index, unless the folder has an index already.
pub fn create(folder: Path) { tree.create(folder) }

pub fn open(folder: Path, access: Access) -> Index {
  var stored = tree.open(folder, access)
  value = stored.get(state_key) else return Index { tree: stored, state: State {} }
  state = bytes.try_decode<State>(value) else fail Damaged { what: "its totals are malformed" }
  Index { tree: stored, state }
}

// Returns the keywords and exclusions whose words are all in the phrase.
pub fn Index.search(edit self, phrase: Phrase) -> List<WordSet> { trie.search(edit @tree, phrase) }

// Visits every set, with its words in the order that they're filed in.
pub fn Index.each_set(edit self, visit: fn(WordSet)) {
  @tree.scan(trie.start, (key, _) => {
    if not key.starts_with(trie.start) { return :stop }
    visit(trie.set_at(key))
    :next
  })
}

// Stores all of the batch or none, and returns how many of its sets weren't stored already.
pub fn Index.add(edit self, take batch: Batch) -> Size {
  var vocabulary = Vocabulary.new(), changes = List<Change>()
  for key in take @filed_keys(batch, edit vocabulary) {
    if @tree.get(key) is not none { continue }
    @count(trie.set_at(key), 1, edit vocabulary)
    changes.push(Change { key, value: [] })
  }

  @commit_counted(changes, vocabulary)
}

// Removes all of the batch or none, and returns how many of its sets were stored.
pub fn Index.remove(edit self, take batch: Batch) -> Size {
  var vocabulary = Vocabulary.new(), changes = List<Change>()
  for key in take @filed_keys(batch, edit vocabulary) {
    if @tree.get(key) is none { continue }
    @count(trie.set_at(key), -1, edit vocabulary)
    changes.push(Change { key, value: none })
  }

  @commit_counted(changes, vocabulary)
}

// Loads the batch's words, and returns the key that each of its different sets belongs at. They're
// sorted, so that looking them up reads each page once.
fn Index.filed_keys(edit self, take batch: Batch, edit vocabulary: Vocabulary) -> List<List<u8>> {
  var keys = take batch.keys
  keys.sort()
  keys.dedup()
  for key in keys { vocabulary.load(edit @tree, trie.set_at(key).words) }
  for edit key in keys { key = filed_key(trie.set_at(key), vocabulary) }
  keys.sort()
  keys
}

fn filed_key(take set: WordSet, vocabulary: Vocabulary) -> List<u8> {
  set.words = vocabulary.path(take set.words)
  trie.key_of(set)
}

fn Index.count(edit self, set: WordSet, change: Int, edit vocabulary: Vocabulary) {
  vocabulary.count(set.words, change)
  edit total = match set.kind {
    :keyword => @state.keywords
    :exclusion => @state.exclusions
  }

  total = Size.of(total + change) else fail Damaged { what: "its totals are too low" }
}

// Commits changes to sets along with the counts, and returns how many sets changed.
fn Index.commit_counted(edit self, take changes: List<Change>, vocabulary: Vocabulary) -> Size {
  set_count = changes.size
  if set_count > 0 {
    vocabulary.save(edit changes)
    @commit(changes)
  }

  set_count
}

fn Index.commit(edit self, take changes: List<Change>) {
  changes.push(Change { key: copy state_key.bytes, value: bytes.encode(@state) })
  @tree.commit(changes)
}

// The index: the trie of sets and the counts of their words, which every commit keeps in step.
//
// A set is filed along the path that its words' ranks give. A round of re-filing begins with one
// commit that ranks every word by its count, and keeps its old rank. Batches then go through the
// trie in order, and move each set whose path has changed. One commit takes a set from its old
// path, puts it on the new one and notes how far the round has got. So at any moment, each set is
// on exactly one of two known paths.
part index_batches, index_changes, index_check, index_opening, index_renaming
part proofs/changes, proofs/moves, proofs/renames

import bytes { Bytes }
import ./frequencies { Vocabulary }
import ./homes { Home }
import ./nodes { rise }
import ./pages { Damaged }
import ./sets { WordSet }
import ./store { Store }
import ./tree { Change, Contents, Tree, has_after, holds, puts, removes }
import ./trie { has_each_set_once, has_set, is_stored, key_for }
import ./words { Phrase }

const state_key = "#"

pub data State {
  keywords: Size = 0,
  exclusions: Size = 0,
  drift: Size = 0,                // The sum of every word's drift.
  refile_from: List<u8>? = none,  // During a round, the sets below this key are on their new paths.
}

State is Bytes { is_saved = true }

// An open index holds its turn, so it sees no other run's changes. After a change fails, it has to
// be opened again.
pub type Index { tree: Tree, pub readonly state: State }

// Sets to add or remove together. They're kept as keys, which take a fraction of the memory.
pub type SetList { keys: List<List<u8>> = [] }

pub fn SetList.new() -> SetList { SetList {} }

// The set has to be one that `sets.parse` could return.
pub fn SetList.push(edit self, set: WordSet) {
  claim @keys == old @keys + [key_for(set)]

  @keys.push(trie.key_of(set))
}

// Returns the keywords and exclusions that match the phrase by their types.
pub fn Index.search(edit self, phrase: Phrase) -> List<WordSet> {
  claim if succeeds {
    any trie.search(_, asked) returned found { asked == phrase and found == result }
  }

  trie.search(edit @tree, phrase)
}

// Visits every set, with its words in the order that they're filed in.
pub fn Index.each_set<E>(edit self, visit: fn(WordSet) fails E) {
  var cursor = @tree.seek(trie.start)
  while cursor.key() is some(key) and key.starts_with(trie.start) {
    visit(trie.set_at(key))
    @tree.advance(edit cursor)
  }
}

// The key is one of the set's, with its words in some order.
spec fn is_key_for(key: [u8], set: WordSet) -> Bool {
  any filed: WordSet {
    filed.is_valid() and key == key_for(filed) and filed.is_same_as(set)
  }
}

fn filed_key(take set: WordSet, vocabulary: Vocabulary) -> List<u8> {
  claim if set.is_valid() { is_key_for(result, set) }

  trie.key_of(in_filing_order(set, vocabulary))
}

fn in_filing_order(take set: WordSet, vocabulary: Vocabulary) -> WordSet {
  claim result.is_same_as(set) and if set.is_valid() { result.is_valid() }

  set.words = vocabulary.path(take set.words)
  set
}

fn old_key(take set: WordSet, vocabulary: Vocabulary) -> List<u8> {
  claim if set.is_valid() { is_key_for(result, set) }

  set.words = vocabulary.old_path(take set.words)
  trie.key_of(set)
}

pub fn Index.is_refiling(self) -> Bool { @state.refile_from is not none }

// A round reads every set. Waiting for the drift to reach a tenth of their number spreads that cost
// over the changes that caused it.
pub fn Index.has_drifted(self) -> Bool {
  @state.drift > 0 and 10 * @state.drift >= @state.keywords + @state.exclusions
}

// Begins a round, unless every word is ranked by its count already.
pub fn Index.start_refiling(edit self) {
  // Ranking again would forget the paths of the sets that haven't moved.
  require not @is_refiling()

  // It changes no set.
  claim before Tree.commit(_, changes) {
    every change in changes { not change.key.starts_with(trie.start) }
  }

  changes = frequencies.rerank(edit @tree) else return
  @state.drift = 0
  @state.refile_from = copy trie.start.bytes
  @commit(changes)
}

fn Index.commit(edit self, take changes: List<Change>) {
  changes.push(Change { key: copy state_key.bytes, value: bytes.encode(@state) })
  @tree.commit(changes)
}

// How often each word is used, and the order that this gives a set's path. A word's key in the tree
// is "w" and then the word.
import bytes { Bytes }
import ./pages { Damaged }
import ./tree { Change, Tree }

const start = "w"

// Paths go by ranks and not by counts, so that a set stays where it is while the counts change.
pub data Usage {
  count: Size,     // How many stored sets have the word.
  rank: Size,      // Its count when it was ranked.
  old_rank: Size,  // Its rank before this round of re-filing. It has no meaning between rounds.
}

Usage is Bytes { is_saved = true }

// How far a word's count is from its rank, if it has doubled or halved. Smaller changes don't
// count, because swapping two words of about the same frequency doesn't make a search any faster.
pub fn Usage.drift(self) -> Size {
  is_close = @count < 2 * @rank and @rank < 2 * @count
  if is_close or @count == 0 { 0 } else { (@count - @rank).abs() }
}

// The words that one piece of work needs. `gained` is the change in a count that isn't saved yet.
pub type Vocabulary { words: Map<Text, Entry> = Map() }
data Entry { usage: Usage, gained: Int = 0 }

pub fn Vocabulary.new() -> Vocabulary { Vocabulary {} }

// Call this once for each set that the work has, before any other method is given its words. A word
// that's new to the index is ranked by how many of those sets have it.
pub fn Vocabulary.load(edit self, edit tree: Tree, words: [Text]) {
  for word in words {
    edit entry = @words.get_or_insert_by(word, () => Entry { usage: stored_usage(edit tree, word) })
    if entry.usage.count == 0 {
      entry.usage.rank += 1
      entry.usage.old_rank += 1
    }
  }
}

fn stored_usage(edit tree: Tree, word: Str) -> Usage {
  value = tree.get(concat([start, word])) else return Usage { count: 0, rank: 0, old_rank: 0 }
  decode(value)
}

fn decode(value: [u8]) -> Usage {
  bytes.try_decode<Usage>(value) else fail Damaged { what: "a word's count is malformed" }
}

// Returns the words in the order that they're filed in.
pub fn Vocabulary.path(self, take words: List<Text>) -> List<Text> {
  rarest_first(words, word => @words[word].usage.rank)
}

// Returns the order that the words had before this round of re-filing.
pub fn Vocabulary.old_path(self, take words: List<Text>) -> List<Text> {
  rarest_first(words, word => @words[word].usage.old_rank)
}

// Words of the same rank go in the order of their bytes, so a set has just one path.
fn rarest_first(take words: List<Text>, rank_of: pure fn(Text) -> Size) -> List<Text> {
  // No word is lost, added or repeated, so a set matches the same phrases wherever it's filed.
  claim is_permutation(result, old words)
  claim every i in 1..result.size { rank_of(result[i - 1]) <= rank_of(result[i]) }

  words.sort_by(word => (rank_of(word), word[..]))
  words
}

// Counts a set that's added (1) or removed (-1).
pub fn Vocabulary.count(edit self, words: [Text], change: Int) {
  for word in words { @words[word].gained += change }
}

// Adds the changes that save the new counts, and returns how much drift they add or take away. A
// word that's no longer used is forgotten.
pub fn Vocabulary.save(self, edit changes: List<Change>) -> Int {
  claim (old changes).is_prefix_of(changes)
  claim every change in changes[(old changes).size..] { change.key.starts_with(start) }

  var drift = 0
  for word, entry in @words {
    if entry.gained == 0 { continue }
    count = Size.of(entry.usage.count + entry.gained)
      else fail Damaged { what: "a word's count is too low" }
    usage = Usage { ..entry.usage, count }
    drift += usage.drift() - entry.usage.drift()
    value = if count == 0 { none } else { some(bytes.encode(usage)) }
    changes.push(Change { key: concat([start, word]), value })
  }

  drift
}

// Returns the changes that rank each word by its count, or none if every word is ranked so already.
pub fn rerank(edit tree: Tree) -> List<Change>? {
  claim if succeeds and result is some(changes) {
    every change in changes { change.key.starts_with(start) }
  }

  var changes = List<Change>(), is_needed = false
  each_word(edit tree, (word, usage) => {
    is_needed = is_needed or usage.rank != usage.count
    ranked = Usage { count: usage.count, rank: usage.count, old_rank: usage.rank }
    if ranked != usage {
      changes.push(Change { key: concat([start, word]), value: bytes.encode(ranked) })
    }
  })

  if is_needed { changes } else { none }
}

fn each_word(edit tree: Tree, visit: fn(Str, Usage)) {
  var cursor = tree.seek(start)
  while cursor.key()?.strip_prefix(start) is some(word) {
    visit(word.utf8() else fail Damaged { what: "a word isn't UTF-8" }, decode(cursor.value()))
    tree.advance(edit cursor)
  }
}

// Returns every word in the index.
pub fn Vocabulary.whole(edit tree: Tree) -> Vocabulary {
  var words = Map<Text, Entry>()
  each_word(edit tree, (word, usage) => words[word] = Entry { usage })
  Vocabulary { words }
}

pub fn Vocabulary.has_all(self, words: [Text]) -> Bool { words.all(word => @words.has(word)) }

// Whether `count` has taken away every use of every word.
pub fn Vocabulary.is_used_up(self) -> Bool {
  @words.all((_, entry) => entry.usage.count + entry.gained == 0)
}

pub fn Vocabulary.drift(self) -> Int {
  var total = 0
  for _, entry in @words { total += entry.usage.drift() }
  total
}

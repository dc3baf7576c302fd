import system { FakeDisk }
import ./sets { Kind }
import ./store
import ./tree { Change }

with Fs, Disk, FileInfo, FileControl = FakeDisk.new()

fn file_sets(all: [WordSet]) {
  tree.create("index")
  var keys = all.map(set => key_of(set)).sorted()
  keys.dedup()
  var stored = Tree(store.store_to_write("index"))
  stored.commit(keys.map(key => Change { key, value: [] }))
}

fn found_for(phrase: [Text]) -> List<WordSet> {
  var stored = Tree(store.store_to_read("index"))
  search(edit stored, Phrase.of(phrase.join(" ")))
}

fn keyword(words: List<Text>, campaign: Str = "shop") -> WordSet {
  WordSet { kind: :keyword, campaign, match_type: :broad, words }
}

test "a key gives back its set" (kind: Kind) {
  match_type: MatchType = each(:broad, :quoted(["a", "é"]), :exact(["é", "a", "é"]))
  set = WordSet { kind, campaign: "x k", match_type, words: ["é", "a"] }
  expect set_at(key_of(set)) == set
  expect set_at(each("", "s\tkshop", "sa \t", "sa \tqshop", "wa \tkshop")) fails Damaged { .. }
}

test "a key with an empty word, or a control character in one, is refused" {
  expect set_at(
    each("s \tkshop", "sa  b \tkshop", "sa\nb \tkshop", "sa\tb \tkshop")
  ) fails Damaged { .. }
}

// A kwindex from before match types reads the first of these, and refuses any key that doesn't have
// "k" or "x" after its first tab.
test "only a broad set's key has its kind right after its path" {
  types: List<MatchType> = [:broad, :quoted(["x", "k", "x"]), :exact(["k", "x"])]
  expect types.map(match_type => key_of(WordSet { ..keyword(["k", "x"]), match_type }).utf8_lossy())
    == ["sk x \tkshop", "sk x \tqx k x \tkshop", "sk x \tek x \tkshop"]
}

test "a marked set's key is refused unless its sequence has just the words of its path" {
  marking = each("q", "q\t", "qa \t", "ea b c \t", "ea  b \t", "qa b\t", "za b \t")
  expect set_at("sa b \t{marking}kshop") fails Damaged { .. }
}

// Some of these begin with others, and "#" is the lowest byte that a word can have.
const tricky: List<Text> = ["0", "a", "a#", "ab", "é"]

fn subset(mask: Int) -> List<Text> {
  tricky.filter(word => (mask >> (tricky.find(word) else 0)) & 1 == 1)
}

test "every phrase finds exactly its subsets, in whatever order they're filed" (
  picks: List<(u8, u8, Kind)>,
) {
  var all = List<WordSet>()
  for (mask, turns, kind) in picks {
    var words = subset(1 + mask % 31)
    words.rotate_left(Int(turns) % words.size)
    if turns % 2 == 1 { words.reverse() }
    all.push_unique(WordSet { kind, campaign: "shop", match_type: :broad, words })
  }

  file_sets(all)
  for mask in 0..32 {
    phrase = subset(mask)
    expect found_for(phrase).map(set => set.line()).sorted()
      == all.filter(set => set.words.all(word => phrase.has(word))).map(set => set.line()).sorted()
  }
}

test "a marked set matches by its own order, whatever order it's filed in" {
  broad = keyword(each(["a", "b"], ["b", "a"]))
  quoted = WordSet { ..broad, match_type: :quoted(["a", "a", "b"]) }
  exact = WordSet { ..broad, match_type: :exact(["a", "a", "b"]) }
  file_sets([broad, quoted, exact])
  expect found_for(["a", "a", "b"]) == [exact, broad, quoted]
  expect found_for(["a", "a", "a", "b", "c"]) == [broad, quoted]
  expect found_for(["a", "a", "c", "b"]) == [broad] and found_for(["b", "a", "a"]) == [broad]
  expect found_for(["a", "b"]) == [broad] and found_for(["a", "a"]) == []
}

test "a search doesn't read the branches that its words rule out" {
  campaign = "c".repeat(200)
  var all = List<WordSet>()
  for first in 0..10 {
    for second in 0..200 { all.push(keyword(["a{first}", "b{second}"], campaign)) }
  }

  file_sets(all)
  expect Fs.files["index/pages"].size > 100 * 4096
  reads_before = Disk.read_at.calls.size
  expect found_for(["a5", "b77", "other"]) == [keyword(["a5", "b77"], campaign)]
  expect 0 < Disk.read_at.calls.size - reads_before <= 16
}

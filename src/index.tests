import system { FakeDisk }

with Fs, Disk, FileInfo, FileControl = FakeDisk.new()

fn new_index() -> Index {
  create("index")
  open_to_change(homes.find("index", :writing))
}

fn keywords(phrases: [Str], campaign: Str = "shop") -> SetList {
  var given = SetList.new()
  for phrase in phrases {
    given.push(sets.parse("keyword\t{campaign}\t{phrase}", :new_name))
  }

  given
}

fn Index.paths(edit self) -> List<Text> {
  var paths = List<Text>()
  @each_set(set => paths.push(set.words.join(" ")))
  paths
}

test "sets are filed rarest word first" {
  var index = new_index()
  expect index.add(keywords(["boots red", "boots red suede", "boots"])) == 3
  expect index.paths() == ["boots", "red boots", "suede red boots"]
}

test "a marked set is filed rarest word first, and a word that it repeats counts once" {
  var index = new_index()
  expect index.add(keywords(["[hotels bora bora bora]", `"hotels"`])) == 2
  expect index.paths() == ["bora hotels", "hotels"]

  _ = index.add(keywords(["[bora]", "[bora bora]"]))
  index.start_refiling()
  expect index.refile_batch(9) == 1 and index.paths() == ["bora", "bora", "hotels", "hotels bora"]
}

test "a set is stored once, whatever the order of its words" {
  var index = new_index()
  expect index.add(keywords(["a b", "b a"])) == 1

  // This makes `a` the commoner word, while the set stays where it is.
  expect index.add(keywords(["a c", "a d", "b a"])) == 2
  expect index.add(keywords(["b a"])) == 0
  expect index.paths() == ["a b", "a c", "a d"] and index.state.keywords == 3
}

test "only the named sets are removed, and an unused word is forgotten" {
  {
    var index = new_index()
    _ = index.add(keywords(["a", "a b", "a b c"]))
    expect index.remove(keywords(["c b a", "a b c", "b", "z"])) == 1
  }

  var index = open_to_read("index")
  expect index.paths() == ["a", "b a"] and index.state.keywords == 2
  expect index.tree.get("wb") is not none and index.tree.get("wc") is none
  expect index.search(Phrase.of("a c")).map(set => set.line()) == ["keyword\tshop\ta"]
}

// Begins a round in which `a` has become commoner than the words that it was filed ahead of.
fn refiling_index() -> Index {
  var index = new_index()
  _ = index.add(keywords(["a x", "a y", "x", "x y", "y"]))
  _ = index.add(keywords(["a", "a b", "a c"]))
  expect index.paths() == ["a", "a x", "a y", "b a", "c a", "x", "x y", "y"]
  index.start_refiling()
  index
}

test "a batch moves only its own sets, and only those whose paths have changed" {
  var index = refiling_index()
  expect index.refile_batch(2) == 1 and index.is_refiling()
  expect index.paths() == ["a", "a y", "b a", "c a", "x", "x a", "x y", "y"]
  expect index.refile_batch(7) == 1 and not index.is_refiling()
  expect index.paths() == ["a", "b a", "c a", "x", "x a", "x y", "y", "y a"]

  index.start_refiling()
  expect not index.is_refiling()
}

test "halfway through a round, a set is found on either path" {
  var index = refiling_index()
  _ = index.refile_batch(2)
  expect index.search(Phrase.of("a x y")).size == 6
  expect index.add(keywords(["a x", "a y"])) == 0
  expect index.remove(keywords(["a x", "a y"])) == 2
  expect index.paths() == ["a", "b a", "c a", "x", "x y", "y"]
}

test "re-filing is due when the drift reaches a tenth of the sets" {
  var index = new_index()
  _ = index.add(keywords("a b c d e f g h i j k l m n o p q r".words().list()))
  _ = index.add(keywords(["a y"]))
  expect index.state.drift == 1 and not index.has_drifted()
  _ = index.add(keywords(["a z"]))
  expect index.state.drift == 2 and index.has_drifted()
  _ = index.remove(keywords(["a y", "a z"]))
  expect index.state.drift == 0
}

fn Index.lines(edit self) -> List<Text> {
  var lines = List<Text>()
  @each_set(set => lines.push(set.line()))
  lines
}

test "a rename makes one set of any that both campaigns have, and counts it once" {
  var index = new_index()
  _ = index.add(keywords(["a", "[a]"]))
  _ = index.add(keywords(["a"], "store"))
  _ = index.add(keywords(["a"], "workshop"))
  expect index.rename("shop", "shop") == 0 and index.rename("hop", "store") == 0
  expect index.rename("shop", "store") == 2 and index.state.keywords == 3
  expect index.lines() == ["keyword\tstore\t[a]", "keyword\tstore\ta", "keyword\tworkshop\ta"]
  index.check()
}

test "wherever a round has got to, a renamed set is stored once and isn't left behind" {
  var index = new_index()
  _ = index.add(keywords(["a x", "x", "x y"]))
  _ = index.add(keywords(["a x", "a", "a b", "a c"], "store"))
  index.start_refiling()
  for _ in 0..each(0..7) { _ = index.refile_batch(1) }

  (from, to, renamed, total) = each(
    ("shop", "mall", 3, 7),
    ("shop", "zoo", 3, 7),
    ("shop", "store", 3, 6),
    ("store", "shop", 4, 6),
  )
  expect index.rename(from, to) == renamed and index.is_refiling()
  index.check()

  _ = index.refile_batch(9)
  expect index.paths().size == total and not index.paths().has("a x")
  index.check()
}

// Each of these is a change that a bug might make, halfway through a round.
table Slip        | key: Str              | is_removal: Bool | report: Str {
  uncounted_word  | "sz \tkshop"          | false            | "a word isn't counted"
  lost_set        | "sx \tkshop"          | true             | "a word's count is wrong"
  on_neither_path | "sy x \tkshop"        | false            | "a set is on the wrong path"
  left_behind     | "sa x \tkshop"        | false            | "a set is on the wrong path"
  on_both_paths   | "sy a \tkshop"        | false            | "a set is stored twice"
  marked_astray   | "sy x \tex y \tkshop" | false            | "a set is on the wrong path"
  marked_extra    | "sx y \tqy x \tkshop" | false            | "a word's count is wrong"
  other_sequence  | "sx \tqx y \tkshop"   | false            | "a set's key is malformed"
  lost_totals     | "#"                   | true             | "its totals are wrong"
}

test "a check notices what a slip leaves behind" {
  slip = each(Slip.all)
  {
    var index = refiling_index()
    _ = index.refile_batch(if slip is :lost_totals { 9 } else { 2 })
    index.check()
    value: List<u8>? = if slip.is_removal { none } else { [] }
    index.tree.commit([Change { key: copy slip.key.bytes, value }])
  }

  expect open_to_read("index").check() fails Damaged { what: slip.report }
}

test "a removal that would make a count negative is refused" {
  (key, report) = each(("#", "its totals are too low"), ("wa", "a word's count is too low"))
  {
    var index = new_index()
    _ = index.add(keywords(["a"]))
    index.tree.commit([Change { key: copy key.bytes, value: none }])
  }

  expect open_to_change(homes.find("index", :writing)).remove(keywords(["a"])) fails Damaged {
    what: report,
  }

  expect open_to_read("index").search(Phrase.of("a")).size == 1
}

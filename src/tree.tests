import random
import system { FakeDisk }

with Fs, Disk, FileInfo, FileControl = FakeDisk.new()

fn new_tree() -> Tree {
  create("index")
  Tree(store.store_to_write("index"))
}

// Keys sort by their numbers. They're long, so that a few dozen make a tree of several levels, and
// some are longer than a page.
fn key_of(number: Int) -> List<u8> {
  size = if number % 17 == 0 { 5000 } else { 300 * (number % 5) }
  concat([number.zero_pad(4), List.filled(size, u8('x'))])
}

fn Tree.fill(edit self, count: Int) {
  @commit(List.filled_by(count, number => Change { key: key_of(number), value: "v" }))
}

fn Tree.contents(edit self) -> List<(List<u8>, List<u8>)> {
  var found = List<(List<u8>, List<u8>)>(), cursor = @seek([])
  while cursor.key() is some(key) {
    found.push((copy key, copy cursor.value()))
    @advance(edit cursor)
  }

  found
}

fn Tree.height(self) -> Int {
  if @store.root() is some(page) { Int(@read_node(page).level) + 1 } else { 0 }
}

test "a tree agrees with a plain map, as it grows and shrinks" (seed: u64) {
  var rng = random.new(seed), tree = new_tree(), model = Map<List<u8>, List<u8>>()
  for step in 0..8 {
    // Each step changes some of a range of keys, and mostly adds or mostly removes.
    first = rng.below(60)
    percent_added = [0, 20, 80, 100][rng.below(4)]
    var changes = List<Change>()
    for number in first..first + rng.below(80) by 1 + rng.below(3) {
      key = key_of(number)
      if rng.below(100) < percent_added {
        model[key] = [u8(step)]
      } else {
        _ = model.swap_remove(key)
      }

      changes.push(Change { key, value: model.get(key) })
    }

    rng.shuffle(edit changes)
    tree.commit(changes)
    tree.check()
    expect tree.contents() == model.map((key, value) => (copy key, copy value)).sorted()
    for change in changes { expect tree.get(change.key) == change.value }
  }
}

test "a cursor reads only the leaves that it lands on" {
  new_tree().fill(500)
  var tree = Tree(store.store_to_read("index")), cursor = tree.seek("0101")
  expect cursor.key() == key_of(101)
  tree.skip_to(edit cursor, "0401y")
  expect cursor.key() == key_of(402)
  tree.advance(edit cursor)
  expect cursor.key() == key_of(403)
  expect tree.height() > 2 and tree.cache.size() <= 3 * tree.height()
}

test "a tree that's emptied gives back its levels and its pages" {
  var tree = new_tree()
  tree.fill(200)
  page_count = tree.page_count()
  tree.commit(List.filled_by(199, number => Change { key: key_of(number + 1), value: none }))
  expect tree.height() == 1

  tree.commit([Change { key: key_of(0), value: none }])
  expect tree.height() == 0 and tree.get(key_of(0)) is none
  tree.fill(200)
  expect tree.page_count() == page_count
}

test "keys that are longer than a page don't make the tree tall" {
  var tree = new_tree()
  for number in reverse 0..32 {
    tree.commit([Change { key: key_of(17 * number), value: "v" }])
  }

  expect tree.height() <= 5
}

test "a check notices a lost page" {
  var tree = new_tree()
  tree.fill(20)
  _ = tree.store.add("lost")
  expect tree.check() fails Damaged { what: "a page is lost or has two uses" }
}

test "a check and a cursor both notice a key that's in the wrong leaf" {
  var tree = new_tree(), links = Rows.new()
  for keys in [["a", "c"], ["b", "d"]] {
    var rows = Rows.new()
    for key in keys { rows.push(key, []) }
    tree.add_nodes(0, rows, edit links)
  }

  tree.store.set_root(tree.add_root(1, links))
  expect tree.check() fails Damaged { what: "page 3's keys are out of place" }
  expect tree.seek("a") fails Damaged { what: "a leaf's keys are out of place" }
}

// Each of these is a root of level 1 with one link. Page 1 isn't a node, and page 2 has level 1
// too.
table BadLink | page: u8 | report: Str {
  cut_off     | 0x80     | "a node has a malformed link"
  to_junk     | 1        | "page 1 isn't a node"
  to_sibling  | 2        | "a node is at the wrong level"
}

test "a link that doesn't lead to a child is reported" {
  link = each(BadLink.all)
  var tree = new_tree()
  _ = tree.store.add("junk")
  _ = tree.store.add([1, 0, 1, 'a', 1, 1])
  tree.store.set_root(tree.store.add([1, 0, 1, 'a', 1, link.page]))
  expect tree.get("a") fails Damaged { what: link.report }
  expect tree.check() fails Damaged { what: link.report }
  expect tree.commit([Change { key: "a", value: none }]) fails Damaged { what: link.report }
}

test "a check notices a link that doesn't have its child's first key" {
  var tree = new_tree()
  _ = tree.store.add([0, 0, 1, 'b', 0])
  tree.store.set_root(tree.store.add([1, 0, 1, 'a', 1, 1]))
  expect tree.check() fails Damaged { what: "page 1's keys are out of place" }
}

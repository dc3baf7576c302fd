// Finds keys in the tree, and goes through them in order.
part of tree

// A place among the tree's keys. It only moves forward, and can't be used after a commit.
pub type Cursor { leaf: Leaf?, at: Size }
  claim if @leaf is some(leaf) { @at < leaf.node.rows.size() }

// `limit` has the first key of the next leaf, if there is one.
type Leaf { node: Frozen<Node>, limit: Row? }
  claim every key in @node.rows.keys() { is_below(key, key_in(@limit)) }

// A key can be of any length, so a lookup refers to one that it passes, and doesn't copy it.
type Row { node: Frozen<Node>, at: Size }
  claim @at < @node.rows.size()

fn Row.key(self) -> [u8] { @node.rows.key(@at) }

spec fn key_in(row: Row?) -> List<u8>? {
  if row is some(found) { found.node.rows.keys()[found.at] } else { none }
}

// What a tree has in it, for claims: its keys, and the range of them that each node is for.
pub spec data Contents { keys: List<List<u8>>, ranges: SpecMap<Link, KeyRange> }
pub spec data Link { page: Int }
pub spec data KeyRange { low: List<u8>, high: List<u8>? }

spec fn Contents.range_of(self, page: Int) -> KeyRange? { @ranges.get(Link { page }) }

spec fn is_below(key: [u8], limit: List<u8>?) -> Bool {
  if limit is some(high) { key < high }
}

// Says that the nodes that have been read so far are those of a sound tree with these contents. A
// proof can't know what the file holds, so this is the condition of the claims about it.
// `Tree.check` tests that a whole tree is sound.
pub spec fn holds(contents: Contents) -> Bool {
  (every Store.root(_) returned root { is_root(root, contents) })
    and every Tree.cached(_, page) returned node {
      if contents.range_of(page) is some(range) { is_node_for(node, range, contents) }
    }
}

spec fn is_root(root: PageNumber?, contents: Contents) -> Bool {
  match root {
    none => contents.keys.is_empty()
    some(page) => contents.range_of(page) == KeyRange { low: [], high: none }
  }
}

// A leaf has the keys in its range. Any other node's keys divide its range among its children.
spec fn is_node_for(node: Node, range: KeyRange, contents: Contents) -> Bool {
  keys = node.rows.keys()
  if node.level == 0 { return has_keys_in(keys, range, contents) }
  every at, link in node.rows.values() {
    contents.range_of(leb128.first(link)) == KeyRange {
      low: if at == 0 { range.low } else { keys[at] },
      high: if at + 1 < keys.size { keys[at + 1] } else { range.high },
    }
  }
}

spec fn has_keys_in(keys: [[u8]], range: KeyRange, contents: Contents) -> Bool {
  (every key in keys { contents.keys.has(key) }) and every key in contents.keys {
    if range.low <= key and is_below(key, range.high) { keys.has(key) }
  }
}

// The leaf has all of the keys from `low` up to its limit, and none that isn't stored.
spec fn Leaf.covers(self, low: [u8], contents: Contents) -> Bool {
  has_keys_in(@node.rows.keys(), KeyRange { low, high: key_in(@limit) }, contents)
}

pub spec fn Cursor.is_in(self, contents: Contents) -> Bool {
  if @leaf is some(leaf) { leaf.covers(leaf.node.rows.keys()[@at], contents) }
}

// The cursor is on a key that's above this one, or else past the end.
pub spec fn Cursor.has_passed(self, key: [u8]) -> Bool {
  if @leaf is some(leaf) { key < leaf.node.rows.keys()[@at] }
}

// Returns none once the cursor is past the last key.
pub fn Cursor.key(self) -> [u8]? {
  claim every key: List<u8> {
    @has_passed(key) == (if result is some(current) { key < current })
  }

  claim every contents: Contents {
    if @is_in(contents) and result is some(key) { contents.keys.has(key) }
  }

  (try @leaf).node.rows.key(@at)
}

pub fn Cursor.value(self) -> [u8] {
  leaf = @leaf else panic("the cursor is past the last key")
  leaf.node.rows.value(@at)
}

pub fn Tree.get(edit self, key: [u8]) -> List<u8>? {
  claim every contents: Contents {
    if succeeds and holds(contents) { (result is not none) == contents.keys.has(key) }
  }

  leaf = try @leaf_for(key)
  rows = leaf.node.rows
  at = rows.count_below(key)
  if at < rows.size() and rows.key(at) == key { copy rows.value(at) } else { none }
}

// Returns a cursor at the first key that isn't below `start`.
pub fn Tree.seek(edit self, start: [u8]) -> Cursor {
  claim if succeeds and result.key() is some(key) { start <= key }
  claim every contents: Contents {
    if succeeds and holds(contents) {
      result.is_in(contents) and every key in contents.keys {
        if result.has_passed(key) { key < start }
      }
    }
  }

  var target = copy start
  loop {
    invariant every contents: Contents {
      if holds(contents) {
        every key in contents.keys { key < start or target <= key }
      }
    }

    leaf = @leaf_for(target) else return Cursor { leaf: none, at: 0 }
    at = leaf.node.rows.count_below(target)
    if at < leaf.node.rows.size() { return Cursor { leaf, at } }
    limit = leaf.limit else return Cursor { leaf: none, at: 0 }
    target = copy limit.key()
  }
}

// Moves the cursor to the next key.
pub fn Tree.advance(edit self, edit cursor: Cursor) {
  claim if succeeds and (old cursor).key() is some(key) { cursor.has_passed(key) }
  claim every contents: Contents {
    if succeeds and holds(contents) and (old cursor).is_in(contents) {
      cursor.is_in(contents) and every key in contents.keys {
        if cursor.has_passed(key) { (old cursor).has_passed(key) or (old cursor).key() == key }
      }
    }
  }

  leaf = cursor.leaf else return
  if cursor.at + 1 < leaf.node.rows.size() {
    cursor.at += 1
  } else if leaf.limit is some(limit) {
    cursor = @seek(limit.key())
  } else {
    cursor = Cursor { leaf: none, at: 0 }
  }
}

// Moves the cursor to the first key that isn't below `target`. It doesn't read the leaves between.
pub fn Tree.skip_to(edit self, edit cursor: Cursor, target: [u8]) {
  proved require cursor.key() is some(key) and key < target
  claim if succeeds and cursor.key() is some(key) { target <= key }
  claim every contents: Contents {
    if succeeds and holds(contents) and (old cursor).is_in(contents) {
      cursor.is_in(contents) and every key in contents.keys {
        if cursor.has_passed(key) { key < target }
      }
    }
  }

  leaf = cursor.leaf else return
  at = leaf.node.rows.count_below(target)
  if at < leaf.node.rows.size() { cursor.at = at } else { cursor = @seek(target) }
}

// Returns the leaf that would hold the key, or none if the tree is empty.
fn Tree.leaf_for(edit self, key: [u8]) -> Leaf? {
  claim if succeeds and result is some(leaf) { is_below(key, key_in(leaf.limit)) }
  claim every contents: Contents {
    if succeeds and holds(contents) {
      if result is some(leaf) { leaf.covers(key, contents) } else { contents.keys.is_empty() }
    }
  }

  root = try @store.root()
  var node = @cached(root), limit: Row? = none
  spec var low = List<u8>()
  while node.level > 0 {
    invariant low <= key and is_below(key, key_in(limit))
    invariant every contents: Contents {
      if holds(contents) {
        is_node_for(node, KeyRange { low, high: key_in(limit) }, contents)
      }
    }

    // A key that's below all the others belongs to the first child.
    next = max(node.rows.count_up_to(key), 1)
    if next < node.rows.size() { limit = Row { node, at: next } }
    spec low = if next > 1 { node.rows.keys()[next - 1] } else { low }
    child = @cached(child_page(node.rows, next - 1))
    check_level(child.value, node.level)
    node = child
  }

  // So a cursor never meets a key twice, whatever the file holds.
  if limit is some(high) and node.rows.key(node.rows.size() - 1) >= high.key() {
    fail Damaged { what: "a leaf's keys are out of place" }
  }

  Leaf { node, limit }
}

// A B+ tree of keys and values, in the store's blocks. A commit's changes are sorted and made
// together, so it rewrites each node once, however many of its rows change.
part tree_merging, tree_reading

import leb128
import lru
import ./nodes { Node, Rows, rise }
import ./pages { Damaged, PageNumber }
import ./store { Store }

const cache_bytes = 128 << 20

// A node with less than this in it is merged with the next one.
const sparse_bytes = store.capacity / 3

pub type Tree { store: Store, cache: lru.Lru<PageNumber, Frozen<Node>> }

// A value of none removes the key.
pub data Change { key: List<u8>, value: List<u8>? }

pub fn create(folder: Path) { store.create(folder) }

pub fn Tree.new(take blocks: Store) -> Tree {
  Tree { store: blocks, cache: lru.Lru.new(max_entries: Int.max_value(), max_weight: cache_bytes) }
}

pub fn Tree.page_count(self) -> Int { @store.page_count() }

fn Tree.cached(edit self, page: PageNumber) -> Frozen<Node> {
  if @cache.get(page) is some(node) { return node }
  node = Frozen.of(@read_node(page))
  _ = @cache.put(page, node, weight: node.rows.memory())
  node
}

fn Tree.read_node(self, page: PageNumber) -> Node {
  nodes.decode(@store.read(page)) else fail Damaged { what: "page {page} isn't a node" }
}

fn child_page(rows: Rows, at: Int) -> PageNumber {
  var offset = 0
  if leb128.read(rows.value(at), edit offset) is some(number)
      and PageNumber.of(number) is some(page) {
    return page
  }

  fail Damaged { what: "a node has a malformed link" }
}

// Since the levels fall, no walk down the tree can go in a circle.
fn check_level(child: Node, parent_level: u8) {
  if Int(child.level) + 1 != parent_level { fail Damaged { what: "a node is at the wrong level" } }
}

// Makes all of the changes or none, and returns once they're durable. They can be in any order, but
// no two may have the same key. After a failure, the tree has to be opened again.
pub fn Tree.commit(edit self, take changes: List<Change>) {
  // All of the pages go in one journal, and it doesn't return until they've been synced.
  claim pages.PageFile.commit.calls.size <= 1
  claim if succeeds and not changes.is_empty() { pages.PageFile.commit returned _ }

  if changes.is_empty() { return }
  changes.sort_by(change => change.key[..])
  for at in 1..changes.size {
    if changes[at - 1].key == changes[at].key { panic("two changes have the same key") }
  }

  @cache.clear()
  var level: u8 = 0, rows = Rows.new()
  if @store.root() is some(page) {
    root = @remove_node(page)
    level = root.level
    @rewrite(root, changes, edit rows)
  } else {
    merge(Rows.new(), changes, edit rows)
  }

  @store.set_root(@add_root(level, rows))
  @store.commit()
}

// Adds to `output` the rows that the node has once the changes are made below it.
fn Tree.rewrite(edit self, node: Node, changes: [Change], edit output: Rows) {
  proved require are_in_order(changes)

  rows = node.rows
  if node.level == 0 { return merge(rows, changes, edit output) }

  // Neighbors that change are packed together, which both splits and merges them.
  var unpacked = Rows.new(), rest = changes
  for at in 0..rows.size() {
    invariant are_in_order(rest)

    is_last = at == rows.size() - 1
    count = rest.partition_point(change => is_last or change.key < rows.key(at + 1))
    if count > 0 or 0 < unpacked.byte_count() < sparse_bytes {
      child = @remove_node(child_page(rows, at))
      check_level(child, node.level)
      @rewrite(child, rest[..count], edit unpacked)
      rest = rest[count..]
    } else {
      @add_nodes(node.level - 1, replace(edit unpacked, Rows.new()), edit output)
      output.push(rows.key(at), rows.value(at))
    }
  }

  @add_nodes(node.level - 1, unpacked, edit output)
}

// Stores a root that may have any number of rows, by adding levels above it or dropping its own.
fn Tree.add_root(edit self, take level: u8, take rows: Rows) -> PageNumber? {
  if rows.size() == 0 { return none }
  while level > 0 and rows.size() == 1 {
    child = @remove_node(child_page(rows, 0))
    check_level(child, level)
    (level, rows) = (child.level, child.rows)
  }

  loop {
    var links = Rows.new()
    @add_nodes(level, rows, edit links)
    if links.size() == 1 { return child_page(links, 0) }
    (level, rows) = (level + 1, links)
  }
}

// Stores the rows in as many nodes as they need, and adds a row for each of those to `links`.
fn Tree.add_nodes(edit self, level: u8, rows: Rows, edit links: Rows) {
  nodes.encode(level, rows, store.capacity, (first_key, block) => {
    var link = List<u8>()
    leb128.put(edit link, u64(@store.add(block)))
    links.push(first_key, link)
  })
}

fn Tree.remove_node(edit self, page: PageNumber) -> Node {
  node = @read_node(page)
  @store.free(page)
  node
}

// Reads every page, and fails unless the keys are in order and each page has exactly one use.
pub fn Tree.check(self) {
  var used = @store.free_pages()
  if @store.root() is some(root) { _ = @check_node(root, none, edit used) }
  used.sort()
  if used.size != @page_count() - 1 or used != List.filled_by(used.size, at => at + 1) {
    fail Damaged { what: "a page is lost or has two uses" }
  }
}

// Returns the last key below the node. `link` is its parent, and which of that one's rows it has.
fn Tree.check_node(
  self,
  page: PageNumber,
  link: (read Node, Size)?,
  edit used: List<PageNumber>,
) -> List<u8> {
  node = @read_node(page)
  rows = node.rows
  used.append(@store.pages_of(page))
  misplaced = Damaged { what: "page {page}'s keys are out of place" }
  if link is some((parent, at)) {
    check_level(node, parent.level)
    if rows.key(0) != parent.rows.key(at) { fail misplaced }
  }

  if node.level == 0 { return copy rows.key(rows.size() - 1) }
  var last = List<u8>()
  for at in 0..rows.size() {
    if at > 0 and last >= rows.key(at) { fail misplaced }
    last = @check_node(child_page(rows, at), (node, at), edit used)
  }

  last
}

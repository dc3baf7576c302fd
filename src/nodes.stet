// A node of the tree, as it's held in memory and as it's stored.
//
// A stored node is its level (1 byte) and then its rows, in the order of their keys. A row has how
// many bytes its key shares with the key before it, the rest of the key, and the value. So a path
// that many sets have in common is stored once in a page. Sizes are LEB128 numbers.
import cursor
import leb128

// Keys and their values, packed into one buffer.
pub type Rows { bytes: List<u8> = [], spans: List<Span> = [] }
  claim every span in @spans { span.start <= span.key_end <= span.end <= @bytes.size }

data Span { start: Size, key_end: Size, end: Size }

// A leaf's level is 0. Any other node has a row for each child, with that child's first key.
pub type Node { pub readonly level: u8, pub readonly rows: Rows }
  claim @rows.size() > 0 and rise(@rows.keys())

pub spec fn Rows.keys(self) -> [[u8]] { @spans.map(span => @bytes[span.start..span.key_end]) }
pub spec fn Rows.values(self) -> [[u8]] { @spans.map(span => @bytes[span.key_end..span.end]) }

pub spec fn rise(keys: [[u8]]) -> Bool {
  every later in 0..keys.size {
    every earlier in 0..later { keys[earlier] < keys[later] }
  }
}

pub fn Rows.new() -> Rows { Rows {} }
pub fn Rows.size(self) -> Size { @spans.size }
pub fn Rows.byte_count(self) -> Size { @bytes.size }

pub fn Rows.key(self, at: Int) -> [u8] {
  claim 0 <= at < @size() and result == @keys()[at]

  @bytes[@spans[at].start..@spans[at].key_end]
}

pub fn Rows.value(self, at: Int) -> [u8] {
  claim 0 <= at < @size() and result == @values()[at]

  @bytes[@spans[at].key_end..@spans[at].end]
}

// About how many bytes of memory the rows take.
pub fn Rows.memory(self) -> Int { @bytes.size + 24 * @spans.size }

pub fn Rows.push(edit self, key: [u8], value: [u8]) {
  claim @keys() == (old self).keys() + [key]
  claim @values() == (old self).values() + [value]

  start = @bytes.size
  @bytes.extend(key)
  @bytes.extend(value)
  @spans.push(Span { start, key_end: start + key.size, end: @bytes.size })
}

pub fn Rows.count_below(self, key: [u8]) -> Size {
  claim result <= @size()
  claim if rise(@keys()) {
    every at, other in @keys() { (at < result) == (other < key) }
  }

  @spans.partition_point(span => @bytes[span.start..span.key_end] < key)
}

pub fn Rows.count_up_to(self, key: [u8]) -> Size {
  claim result <= @size()
  claim if rise(@keys()) {
    every at, other in @keys() { (at < result) == (other <= key) }
  }

  @spans.partition_point(span => @bytes[span.start..span.key_end] <= key)
}

// The stored form of a node, for claims.
spec fn node_bytes(level: u8, keys: [[u8]], values: [[u8]]) -> [u8] {
  [level] + rows_bytes(keys, values, 0, keys.size)
}

spec fn rows_bytes(keys: [[u8]], values: [[u8]], from: Int, to: Int) -> [u8] {
  decreases to - from

  if not 0 <= from < to <= min(keys.size, values.size) { return [] }
  row_bytes(if from == 0 { [] } else { keys[from - 1] }, keys[from], values[from])
    + rows_bytes(keys, values, from + 1, to)
}

spec fn row_bytes(previous: [u8], key: [u8], value: [u8]) -> [u8] {
  shared = shared_size(previous, key)
  leb128.encoding(shared) + with_size(key[shared..]) + with_size(value)
}

spec fn with_size(bytes: [u8]) -> [u8] { leb128.encoding(bytes.size) + bytes }

spec fn shared_size(a: [u8], b: [u8]) -> Int {
  claim 0 <= result <= min(a.size, b.size) and a[..result] == b[..result]
  claim result == min(a.size, b.size) or a[result] != b[result]

  if a.is_empty() or b.is_empty() or a[0] != b[0] { 0 } else { 1 + shared_size(a[1..], b[1..]) }
}

// Encodes the rows as nodes of about equal size, and passes each to `emit` with its first key.
pub fn encode<E>(level: u8, rows: Rows, capacity: Size, emit: fn([u8], [u8]) fails E) {
  // Each node begins where the one before it ended, and the last one ends with the rows.
  claim before pack(first: at) {
    if pack called { last pack returned at } else { at == 0 }
  }

  claim if succeeds and rows.size() > 0 { last pack returned end and end == rows.size() }

  var block = List<u8>(), unwritten = 1
  for at in 0..rows.size() {
    block.clear()
    put_row(edit block, rows, at, is_first: at == 0)
    unwritten += block.size
  }

  var at = 0
  while at < rows.size() {
    end = pack(edit block, level, rows, at, target_size(unwritten, capacity), capacity)
    unwritten -= block.size - 1
    emit(rows.key(at), block)
    at = end
  }
}

// Makes `block` a node of the rows from `first` on, and returns where those end. A split leaves at
// least two rows on each side, even if they're larger than `capacity`. Otherwise long keys would
// make the tree tall.
fn pack(
  edit block: List<u8>,
  level: u8,
  rows: Rows,
  first: Int,
  target: Int,
  capacity: Size,
) -> Int {
  require 0 <= first < rows.size()
  claim first < result <= rows.size()
  claim block == node_bytes(level, rows.keys()[first..result], rows.values()[first..result])

  block = [level]
  for at in first..rows.size() {
    // The block is a whole node after each row, so a row that doesn't fit can just be cut off.
    invariant block == node_bytes(level, rows.keys()[first..at], rows.values()[first..at])

    size_before = block.size
    put_row(edit block, rows, at, is_first: at == first)
    if first + 2 <= at <= rows.size() - 2 and (size_before >= target or block.size > capacity) {
      block.truncate(size_before)
      return at
    }

    proof one_more_row(rows.keys()[first..at + 1], rows.values()[first..at + 1], 0)
  }

  rows.size()
}

proof fn one_more_row(keys: [[u8]], values: [[u8]], from: Int) {
  require keys.size == values.size, 0 <= from < keys.size

  spec end = keys.size - 1
  claim rows_bytes(keys, values, from, keys.size)
    == rows_bytes(keys[..end], values[..end], from, end)
      + row_bytes(if end == 0 { [] } else { keys[end - 1] }, keys[end], values[end])

  decreases keys.size - from

  if from < end { one_more_row(keys, values, from + 1) }
}

// Rows that need several nodes leave an eighth of each empty, so that the next row doesn't split
// it.
fn target_size(unwritten: Int, capacity: Size) -> Int {
  if unwritten <= capacity { return capacity }
  unwritten / unwritten.ceil_div(capacity - capacity / 8)
}

fn put_row(edit block: List<u8>, rows: Rows, at: Int, is_first: Bool) {
  require 0 <= at < rows.size() and (is_first or at > 0)
  claim block
    == old block + row_bytes(
      if is_first { [] } else { rows.keys()[at - 1] },
      rows.keys()[at],
      rows.values()[at],
    )

  key = rows.key(at)
  shared = if is_first { 0 } else { key.common_prefix(rows.key(at - 1)).size }
  leb128.put(edit block, u64(shared))
  cursor.put_length_prefixed(edit block, key[shared..])
  cursor.put_length_prefixed(edit block, rows.value(at))
}

// Returns none unless the block has at least one row, and its keys rise.
pub fn decode(block: [u8]) -> Node? {
  // A node reads back as it was written.
  claim every written: Written {
    if is_stored_as(written, block) {
      result is some(node)
        and node.level == written.level
        and node.rows.keys() == written.keys
        and node.rows.values() == written.values
    }
  }

  level = try block.first()
  var input = cursor.new(block[1..]), rows = Rows {}, key = List<u8>()
  while not input.is_at_end() {
    invariant rise(rows.keys()) and key == (rows.keys().last() else [])
    invariant every written: Written {
      if is_stored_as(written, block) {
        rows.size() <= written.keys.size
          and rows.keys() == written.keys[..rows.size()]
          and rows.values() == written.values[..rows.size()]
          and input.rest == rows_bytes(written.keys, written.values, rows.size(), written.keys.size)
      }
    }

    prove every written: Written {
      if is_stored_as(written, block) {
        rows.size() < written.keys.size
          and key < written.keys[rows.size()]
          and input.rest
            == row_bytes(key, written.keys[rows.size()], written.values[rows.size()])
              + rows_bytes(written.keys, written.values, rows.size() + 1, written.keys.size)
      }
    }

    value = try read_row(edit input, edit key)
    rows.push(key, value)
  }

  if rows.size() == 0 { none } else { Node { level, rows } }
}

// What a node was made from, for claims.
data Written { level: u8, keys: List<List<u8>>, values: List<List<u8>> }

// The first key can't be empty, and none of the index's is.
spec fn is_stored_as(written: Written, block: [u8]) -> Bool {
  0 < written.keys.size == written.values.size
    and written.keys[0].size > 0
    and rise(written.keys)
    and block == node_bytes(written.level, written.keys, written.values)
}

// Turns `key` into the next row's, which has to be above it, and returns that row's value.
fn read_row(edit input: cursor.Cursor, edit key: List<u8>) -> [u8]? {
  claim if result is not none { old key < key }
  claim every next_key: List<u8> {
    every value: List<u8> {
      if old key < next_key and (old input.rest).starts_with(row_bytes(old key, next_key, value)) {
        result == value
          and key == next_key
          and old input.rest == row_bytes(old key, next_key, value) + input.rest
      }
    }
  }

  (shared, suffix, value) = (
    input.varint_size(),
    input.length_prefixed(),
    input.length_prefixed(),
  ) catch _ {
    return none
  }

  prove every next_key: List<u8> {
    if key < next_key {
      key[shared_size(key, next_key)..] < next_key[shared_size(key, next_key)..]
    }
  } by {
    less_past(key, next_key, shared_size(key, next_key))
  }

  if shared > key.size or suffix <= key[shared..] { return none }
  key.truncate(shared)
  key.extend(suffix)
  proof less_past(old key, key, shared)
  value
}

// A node of the tree, as it's held in memory and as it's stored.
//
// A stored node is its level (1 byte) and then its rows, in the order of their keys. A row has how
// many bytes its key shares with the key before it, the rest of the key, and the value. So a path
// that many sets have in common is stored once in a page. Sizes are LEB128 numbers.
import cursor
import leb128

// Keys and their values, packed into one buffer.
pub type Rows { bytes: List<u8> = [], spans: List<Span> = [] }
  claim every span in @spans { span.start <= span.key_end <= span.end <= @bytes.size }

data Span { start: Size, key_end: Size, end: Size }

// A leaf's level is 0. Any other node has a row for each child, with that child's first key.
pub type Node { pub readonly level: u8, pub readonly rows: Rows }
  claim @rows.size() > 0 and rise(@rows.keys())

pub spec fn Rows.keys(self) -> [[u8]] { @spans.map(span => @bytes[span.start..span.key_end]) }
pub spec fn Rows.values(self) -> [[u8]] { @spans.map(span => @bytes[span.key_end..span.end]) }

pub spec fn rise(keys: [[u8]]) -> Bool {
  every later in 0..keys.size {
    every earlier in 0..later { keys[earlier] < keys[later] }
  }
}

pub fn Rows.new() -> Rows { Rows {} }
pub fn Rows.size(self) -> Size { @spans.size }
pub fn Rows.byte_count(self) -> Size { @bytes.size }

pub fn Rows.key(self, at: Int) -> [u8] {
  claim 0 <= at < @size() and result == @keys()[at]

  @bytes[@spans[at].start..@spans[at].key_end]
}

pub fn Rows.value(self, at: Int) -> [u8] {
  claim 0 <= at < @size() and result == @values()[at]

  @bytes[@spans[at].key_end..@spans[at].end]
}

// About how many bytes of memory the rows take.
pub fn Rows.memory(self) -> Int { @bytes.size + 24 * @spans.size }

pub fn Rows.push(edit self, key: [u8], value: [u8]) {
  claim @keys() == (old self).keys() + [key]
  claim @values() == (old self).values() + [value]

  start = @bytes.size
  @bytes.extend(key)
  @bytes.extend(value)
  @spans.push(Span { start, key_end: start + key.size, end: @bytes.size })
}

pub fn Rows.count_below(self, key: [u8]) -> Size {
  claim result <= @size()
  claim if rise(@keys()) {
    every at, other in @keys() { (at < result) == (other < key) }
  }

  @spans.partition_point(span => @bytes[span.start..span.key_end] < key)
}

pub fn Rows.count_up_to(self, key: [u8]) -> Size {
  claim result <= @size()
  claim if rise(@keys()) {
    every at, other in @keys() { (at < result) == (other <= key) }
  }

  @spans.partition_point(span => @bytes[span.start..span.key_end] <= key)
}

// Encodes the rows as nodes of about equal size, and passes each to `emit` with its first key.
// A split leaves at least two rows on each side, even if they're larger than `capacity`. Otherwise
// long keys would make the tree tall.
pub fn encode<E>(level: u8, rows: Rows, capacity: Size, emit: fn([u8], [u8]) fails E) {
  var block = List<u8>(), unwritten = 1
  for at in 0..rows.size() {
    block.clear()
    put_row(edit block, rows, at, is_first: at == 0)
    unwritten += block.size
  }

  var at = 0
  while at < rows.size() {
    first = at
    target = target_size(unwritten, capacity)
    block = [level]
    while at < rows.size() {
      size_before = block.size
      put_row(edit block, rows, at, is_first: at == first)
      if first + 2 <= at <= rows.size() - 2 and (size_before >= target or block.size > capacity) {
        block.truncate(size_before)
        break
      }

      unwritten -= block.size - size_before
      at += 1
    }

    emit(rows.key(first), block)
  }
}

// Rows that need several nodes leave an eighth of each empty, so that the next row doesn't split
// it.
fn target_size(unwritten: Int, capacity: Size) -> Int {
  if unwritten <= capacity { return capacity }
  unwritten / unwritten.ceil_div(capacity - capacity / 8)
}

fn put_row(edit block: List<u8>, rows: Rows, at: Int, is_first: Bool) {
  key = rows.key(at)
  shared = if is_first { 0 } else { key.common_prefix(rows.key(at - 1)).size }
  leb128.put(edit block, u64(shared))
  cursor.put_length_prefixed(edit block, key[shared..])
  cursor.put_length_prefixed(edit block, rows.value(at))
}

// Returns none unless the block has at least one row, and its keys rise.
pub fn decode(block: [u8]) -> Node? {
  claim if result is some(node) { block.first() == node.level }

  level = try block.first()
  var input = cursor.new(block[1..]), rows = Rows {}, key = List<u8>()
  while not input.is_at_end() {
    invariant rise(rows.keys()) and key == (rows.keys().last() else [])

    (shared, suffix, value) = (
      input.varint_size(),
      input.length_prefixed(),
      input.length_prefixed(),
    ) catch _ {
      return none
    }

    if shared > key.size or suffix <= key[shared..] { return none }
    spec previous = key
    key.truncate(shared)
    key.extend(suffix)
    prove previous < key by { less_past(previous, key, shared) }
    rows.push(key, value)
  }

  if rows.size() == 0 { none } else { Node { level, rows } }
}

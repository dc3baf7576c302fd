fn rows_of(pairs: [(List<u8>, List<u8>)]) -> Rows {
  var rows = Rows.new()
  for (key, value) in pairs { rows.push(key, value) }
  rows
}

fn blocks_of(rows: Rows, capacity: Size) -> List<List<u8>> {
  var blocks = List<List<u8>>()
  encode(0, rows, capacity, (_, block) => blocks.push(copy block))
  blocks
}

test "a key stores only what differs from the one before" {
  rows = rows_of([("red hat", "1"), ("red shoes", "")])
  expect blocks_of(rows, 100)
    == [concat([[u8(0), 0, 7], "red hat", [u8(1)], "1", [u8(4), 5], "shoes", [u8(0)]])]
  expect rows.count_below("red shoes") == 1 and rows.count_up_to("red shoes") == 2
}

test "the nodes hold every row, in order" (values: Map<List<u8>, List<u8>>, level: u8) {
  pairs = values.map((key, value) => (concat(["k", key]), copy value)).sorted()
  var decoded = Rows.new()
  encode(level, rows_of(pairs), 40, (first_key, block) => {
    node = decode(block) else panic("a node can't be read back")
    expect node.level == level and node.rows.key(0) == first_key
    expect node.rows.size() >= min(pairs.size, 2)

    // Only the two rows that a node must have, or a last row that would be alone, overfill it.
    is_last = decoded.size() + node.rows.size() == pairs.size
    expect block.size <= 40 or node.rows.size() == 2 or is_last
    for at in 0..node.rows.size() { decoded.push(node.rows.key(at), node.rows.value(at)) }
  })

  expect decoded == rows_of(pairs)
}

test "rows that just overflow a node are split evenly" {
  pairs = List.filled_by(26, i => (concat([[u8(i + 1)]]), List<u8>()))
  expect blocks_of(rows_of(pairs[..25]), 101).map(block => block.size) == [101]
  expect blocks_of(rows_of(pairs), 101).map(block => block.size) == [53, 53]
}

test "a malformed node is refused" {
  expect decode([0, 0, 1, 'a', 0, 0, 1, 'b', 0]) is not none
  expect decode([]) is none and decode([0]) is none
  expect decode([0, 0, 1, 'a', 0, 0, 1, 'a', 0]) is none  // A key is repeated.
  expect decode([0, 0, 1, 'a', 0, 2, 1, 'b', 0]) is none  // It shares more than there is.
  expect decode([0, 0, 1, 'a', 0, 0, 1, 'b', 1]) is none  // The value is cut off.
}

// Reads and writes an index's files directly, to set up what a command can't.

// A journal that changes both pages of an index that has only one leaf.
pub fn journal_of(header: [u8], leaf: [u8]) -> List<u8> {
  concat([u64(2).le_bytes(), u64(1).le_bytes(), leaf, u64(0).le_bytes(), header])
}

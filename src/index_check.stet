// Checks a whole index against what its commits are meant to keep true.
part of index

// Fails unless each set is stored once and where it can be found, and every count is right.
pub fn Index.check(edit self) {
  @tree.check()

  var vocabulary = Vocabulary.whole(edit @tree), destinations = List<List<u8>>()
  var counted = State { drift: vocabulary.drift(), refile_from: @state.refile_from }
  @each_set(set => {
    if not vocabulary.has_all(set.words) { fail Damaged { what: "a word isn't counted" } }
    vocabulary.count(set.words, -1)
    match set.kind {
      :keyword => counted.keywords += 1
      :exclusion => counted.exclusions += 1
    }

    key = trie.key_of(set)
    new_key = filed_key(set, vocabulary)
    if key == new_key { return }
    is_waiting = counted.refile_from is some(start) and key >= start
    if not is_waiting or key != old_key(set, vocabulary) {
      fail Damaged { what: "a set is on the wrong path" }
    }

    destinations.push(new_key)
  })

  destinations.sort_by(key => key[..])
  if destinations.any(key => @tree.get(key) is not none) {
    fail Damaged { what: "a set is stored twice" }
  }

  if not vocabulary.is_used_up() { fail Damaged { what: "a word's count is wrong" } }
  if counted != @state { fail Damaged { what: "its totals are wrong" } }
}

// Renaming a campaign.
part of index

// Gives all of one campaign's sets to another, or none, and returns how many it had. `to` has to be
// a name that `sets.parse_campaign` could return.
pub fn Index.rename(edit self, from: Str, to: Str) -> Size {
  if from == to { return 0 }
  keys = @campaign_keys(from)
  set_count = keys.size

  var vocabulary = Vocabulary.new(), changes = List<Change>()
  for key in take keys {
    var set = trie.set_at(key)
    set.campaign = to
    changes.push(Change { key, value: none })
    if @place_renamed(set, edit vocabulary) is some(new_key) {
      changes.push(Change { key: new_key, value: [] })
    }
  }

  _ = @commit_counted(changes, vocabulary)
  set_count
}

// A campaign comes last in a key, so this reads every set.
fn Index.campaign_keys(edit self, campaign: Str) -> List<List<u8>> {
  var keys = List<List<u8>>(), cursor = @tree.seek(trie.start)
  while cursor.key() is some(key) and key.starts_with(trie.start) {
    if trie.set_at(key).campaign == campaign { keys.push(copy key) }
    @tree.advance(edit cursor)
  }

  keys
}

// Returns the key to store a renamed set at. If its new campaign has it already, the two become
// one, so this takes it off the counts and returns none.
fn Index.place_renamed(edit self, take set: WordSet, edit vocabulary: Vocabulary) -> List<u8>? {
  vocabulary.load(edit @tree, set.words)

  // It can't stay on an old path, since its new name may put it where the round has already been.
  filed = in_filing_order(set, vocabulary)
  key = trie.key_of(filed)
  if @find(key, filed, vocabulary) is none { return key }
  @count(filed, -1, edit vocabulary)
  none
}

// The trie of word sets. Each set is one key of the tree, which spells out the set's path:
//
//   "s", each word and a space, a tab, its marking, "k" or "x" for its kind, and the campaign
//
// A broad set's marking is empty, so its key is as it was before match types. A marked set's is "q"
// or "e", each word of its sequence and a space, and a tab. A kwindex from before match types takes
// only "k" or "x" there, so it refuses such a key and can't mistake the set for a broad one.
//
// A tab sorts before a space, and a space before any byte of a word. So the sets that end at a node
// come first, and then each of its branches is one run of keys, in the order of their words.
//
// The search works whatever order a set's words are filed in, and needs no frequencies. That's why
// it's right halfway through re-filing. The order only decides how soon a branch is ruled out.
part proofs/jumps, proofs/keys

import ./pages { Damaged }
import ./sets { MatchType, WordSet }
import ./tree { Contents, Tree, holds }
import ./words { Phrase, are_words, is_run_in, is_word, spelled }

// No set's key is below this.
pub const start = "s"

// The layout of a key, for claims.
pub spec fn key_for(set: WordSet) -> [u8] {
  branch_for(set.words) + ['\t'] + marking_for(set.match_type) + owner_for(set)
}

spec fn marking_for(match_type: MatchType) -> [u8] {
  match match_type {
    :broad => []
    :quoted(sequence) => ['q'] + spelled(sequence) + ['\t']
    :exact(sequence) => ['e'] + spelled(sequence) + ['\t']
  }
}

spec fn owner_for(set: WordSet) -> [u8] {
  [if set.kind is :keyword { u8('k') } else { 'x' }] + set.campaign.bytes
}

spec fn branch_for(path: [Text]) -> [u8] { start.bytes + spelled(path) }

// Returns the key that files the set along its words, in the order that they're in.
pub fn key_of(set: WordSet) -> List<u8> {
  claim result == key_for(set)

  var key = branch_of(set.words)
  key.push('\t')
  if set.match_type is :quoted(sequence) | :exact(sequence) {
    key.push(if set.match_type is :quoted(_) { 'q' } else { 'e' })
    spell(sequence, edit key)
    key.push('\t')
  }

  key.push(match set.kind {
    :keyword => 'k'
    :exclusion => 'x'
  })

  key.extend(set.campaign)
  key
}

// Returns the prefix of every key whose path begins with these words.
fn branch_of(path: [Text]) -> List<u8> {
  claim result == branch_for(path)

  var key = copy start.bytes
  spell(path, edit key)
  key
}

fn spell(words: [Text], edit key: List<u8>) {
  claim key == old key + spelled(words)

  for word in words {
    key.extend(word)
    key.push(' ')
  }
}

// Returns the set with its words in the order that they're filed in.
pub fn set_at(key: [u8]) -> WordSet {
  // It refuses any key that isn't exactly a valid set's.
  claim if succeeds { result.is_valid() and key == key_for(result) }

  // A set's key gives the same set back.
  claim every set: WordSet {
    if set.is_valid() and key == key_for(set) { succeeds and result == set }
  }

  decode(key) else fail Damaged { what: "a set's key is malformed" }
}

fn decode(key: [u8]) -> WordSet? {
  claim if result is some(set) { set.is_valid() and key == key_for(set) }
  claim every set: WordSet {
    if set.is_valid() and key == key_for(set) { result == set }
  }

  prove every set: WordSet {
    if set.is_valid() and key == key_for(set) { has_parts_of(key, set) }
  } by {
    key_has_parts(set)
  }

  (words, rest) = try read_words(try (try key.utf8()).strip_prefix(start))
  (match_type, owner) = try read_marking(rest, words)
  if owner.strip_prefix("k") is some(campaign) {
    return WordSet { kind: :keyword, campaign, match_type, words }
  }

  WordSet { kind: :exclusion, campaign: try owner.strip_prefix("x"), match_type, words }
}

// Returns the match type of a set that's filed on this path, and the text after its marking.
fn read_marking(text: Str, path: [Text]) -> (MatchType, Str)? {
  claim if result is some((match_type, rest)) {
    match_type.fits(path) and text == marking_for(match_type) + rest.bytes
  }

  claim every set: WordSet {
    if set.is_valid()
        and path == set.words
        and text == marking_for(set.match_type) + owner_for(set) {
      result is some((match_type, rest)) and match_type == set.match_type and rest == owner_for(set)
    }
  }

  prove every set: WordSet {
    if set.is_valid() and text == marking_for(set.match_type) + owner_for(set) {
      has_marking_of(text, set)
    }
  }

  is_quoted = text.starts_with("q")
  marked = text.strip_prefix(if is_quoted { "q" } else { "e" }) else return (:broad, text)
  (sequence, rest) = try read_words(marked)
  if Set.of(sequence) != Set.of(path) { return none }
  (if is_quoted { :quoted(sequence) } else { :exact(sequence) }, rest)
}

// Returns the words before the first tab, and the text after it.
fn read_words(text: Str) -> (List<Text>, Str)? {
  claim if result is some((words, rest)) {
    words.size > 0 and are_words(words) and text == spelled(words) + ['\t'] + rest.bytes
  }

  claim every other: List<Text> {
    if begins_with_words(text, other) { result is some((words, _)) and words == other }
  }

  prove every other: List<Text> {
    if begins_with_words(text, other) {
      text.bytes.cut('\t').0 == spelled(other)
        and text.bytes.cut('\t').1 is not none
        and spelled(other).last() == ' '
    }
  }

  (spelling, some(rest)) = text.cut('\t') else return none
  words = split_path(try spelling.strip_suffix(" "))
  if not words.all(word => word.size > 0 and word.bytes.all(byte => byte > ' ')) { return none }
  (words, rest)
}

fn split_path(path: Str) -> List<Text> {
  claim result.size > 0 and spelled(result) == path.bytes + [' ']
  claim every other: List<Text> {
    if are_words(other) and spelled(other) == path.bytes + [' '] { result == other }
  }

  words = path.split(' ').map(word => Text(word))
  proof parts_spell(path.bytes, words)
  prove every other: List<Text> {
    if are_words(other) and spelled(other) == path.bytes + [' '] { words == other }
  } by {
    spelling_splits(other, path.bytes)
  }

  words
}

pub spec fn is_stored(set: WordSet, keys: [[u8]]) -> Bool {
  set.is_valid() and keys.has(key_for(set))
}

// The set is stored, with its words in some order.
pub spec fn has_set(keys: [[u8]], set: WordSet) -> Bool {
  any filed: WordSet { filed.is_same_as(set) and is_stored(filed, keys) }
}

// No set is stored under two paths.
pub spec fn has_each_set_once(keys: [[u8]]) -> Bool {
  every a: WordSet {
    every b: WordSet {
      if is_stored(a, keys) and is_stored(b, keys) and a.is_same_as(b) { a == b }
    }
  }
}

pub spec fn is_match(set: WordSet, phrase: Phrase) -> Bool {
  match set.match_type {
    :broad => has_words_of(set, phrase)
    :quoted(sequence) => is_run_in(sequence, phrase.sequence)
    :exact(sequence) => sequence == phrase.sequence
  }
}

spec fn has_words_of(set: WordSet, phrase: Phrase) -> Bool {
  every word in set.words { phrase.words.has(word) }
}

// Returns every set that matches the phrase by its type.
pub fn search(edit tree: Tree, phrase: Phrase) -> List<WordSet> {
  // It finds exactly the stored sets that match, whatever order their words are filed in.
  claim every contents: Contents {
    if succeeds and holds(contents) {
      every set: WordSet {
        result.has(set) == (is_stored(set, contents.keys) and is_match(set, phrase))
      }
    }
  }

  // So if each set is stored once, it's found once.
  claim every contents: Contents {
    if succeeds and holds(contents) and has_each_set_once(contents.keys) {
      every later in 0..result.size {
        every earlier in 0..later { not result[earlier].is_same_as(result[later]) }
      }
    }
  }

  // Whatever the file holds, it finds no key twice, and no set that doesn't match.
  claim if succeeds {
    have_rising_keys(result) and every set in result { is_match(set, phrase) }
  }

  // It only gives up if a node can't be read or a key is malformed.
  claim if fails { Tree.leaf_for failed _ or set_at failed _ }

  proof match_has_words(phrase)
  first_word = phrase.words.first() else return []
  proof no_match_is_before(first_word, phrase)
  var found = List<WordSet>(), cursor = tree.seek(concat([start, first_word]))
  while cursor.key() is some(key) and key.starts_with(start) {
    invariant have_rising_keys(found)
    invariant every set in found {
      set.is_valid() and is_match(set, phrase) and cursor.has_passed(key_for(set))
    }

    invariant if cursor.key() is some(current) { start.bytes <= current }
    invariant every contents: Contents {
      if holds(contents) {
        cursor.is_in(contents)
          and (every set in found { contents.keys.has(key_for(set)) })
          and every set: WordSet {
            if is_stored(set, contents.keys)
                and is_match(set, phrase)
                and cursor.has_passed(key_for(set)) {
              found.has(set)
            }
          }
      }
    }

    set = set_at(key)
    match next_step(set.words, phrase) {
      :report => {
        proof key_names_one_set(set)
        if is_in_order(set, phrase) { found.push(set) }
        tree.advance(edit cursor)
      }
      :turn(depth, word) => {
        proof turn_skips_no_match(set, depth, word, phrase)
        tree.skip_to(edit cursor, concat([branch_of(set.words[..depth]), word]))
      }
      :back_out(depth) => {
        proof back_out_skips_no_match(set, depth, phrase)
        if depth == 0 { return found }
        tree.skip_to(edit cursor, after_branch(set.words[..depth]))
      }
    }
  }

  proof if cursor.key() is some(key) { is_past_every_set(key) }
  found
}

// Whether a phrase that has all of a set's words has them as its type asks.
fn is_in_order(set: WordSet, phrase: Phrase) -> Bool {
  proved require set.is_valid() and has_words_of(set, phrase)
  claim result == is_match(set, phrase)

  match set.match_type {
    :broad => true
    :quoted(sequence) => phrase.has_run(sequence)
    :exact(sequence) => phrase.sequence == sequence
  }
}

// Returns a key that's above all of a branch's, and below the next branch's.
fn after_branch(path: [Text]) -> List<u8> {
  claim result == just_after(branch_for(path))

  var key = branch_of(path)
  key[key.size - 1] += 1
  key
}

// What a search does when it lands on a path. `depth` is where the path leaves the phrase.
type Step =
  | report                         // The phrase has the whole path.
  | turn(depth: Size, word: Text)  // Go on to the branch for this word, at the same node.
  | back_out(depth: Size)          // The phrase allows none of the node's later branches.

fn next_step(path: [Text], phrase: Phrase) -> Step {
  claim (result is :report) == path.all(word => phrase.words.has(word))

  // It only turns onto a branch that the phrase allows, and never passes over one.
  claim if result is :turn(depth, next) {
    depth < path.size
      and phrase.words.has(next)
      and path[depth] < next
      and every word in phrase.words { word < path[depth] or next <= word }
  }

  claim if result is :back_out(depth) {
    depth < path.size and every word in phrase.words { word < path[depth] }
  }

  for depth, word in path {
    position = phrase.words.partition_point(other => other < word)
    next = phrase.words.get(position) else return :back_out(depth)
    if next != word { return :turn(depth, next) }
  }

  :report
}

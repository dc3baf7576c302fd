// Draws sets from hundreds of words and nine campaigns, for a large index.
import random
import ./plain_list { Listing, Marks, PlainList }

const word_count = 400
const campaign_count = 9

pub type RandomSets {
  rng: random.Rng,
  fashion: Int = 0,  // New sets mostly have the words from this number on.
}

pub fn RandomSets.new(seed: u64) -> RandomSets { RandomSets { rng: random.new(seed) } }

pub fn RandomSets.below(edit self, limit: Int) -> Int { @rng.below(limit) }

// Each word begins the next three, and "#" is the lowest byte that a word can have.
fn word(number: Int) -> Text { "w{number / 4}{["", "&é", "&é#", "&é#+"][number % 4]}" }

// Long names leave room for only a few keys in a page, so a hundred sets make a tall tree.
fn campaign(number: Int) -> Text { "{number}{"c".repeat(200 * number)}" }

// Makes some of the rare words common, from now on.
pub fn RandomSets.change_fashion(edit self) { @fashion += 3 + @below(8) }

fn RandomSets.random_word(edit self) -> Text {
  spread = [6, 20, word_count][@below(3)]
  word((@fashion + @below(spread)) % word_count)
}

fn RandomSets.random_listing(edit self) -> Listing {
  var words = List<Text>()
  for _ in 0..=@below(4) { words.push(@random_word()) }
  marks = [Marks.broad, :broad, :quoted, :exact][@below(4)]
  Listing {
    campaign: campaign(@below(campaign_count)),
    marks,
    words: if marks is :broad { Set.of(words).keys().sorted() } else { words },
    is_exclusion: @below(5) == 0,
  }
}

// Returns sets for a command: some that are stored, and some that probably aren't.
pub fn RandomSets.pick(
  edit self,
  model: PlainList,
  stored_count: Int,
  new_count: Int,
) -> List<Listing> {
  var picked = List<Listing>()
  for _ in 0..stored_count {
    if @rng.choice(model.listings) is some(listing) { picked.push(listing) }
  }

  for _ in 0..new_count { picked.push(@random_listing()) }
  picked
}

// Returns every set that has one of the common words.
pub fn RandomSets.pick_by_word(edit self, model: PlainList) -> List<Listing> {
  chosen = word(@below(@fashion + 6))
  model.listings.filter(listing => listing.words.has(chosen))
}

// Returns a campaign for a rename. Only a rename gives sets to the last two.
pub fn RandomSets.pick_campaign(edit self) -> Text { campaign(@below(campaign_count + 2)) }

// Returns pairs of phrases. One has the words of a few stored sets and one more, and the other has
// just those of one set.
pub fn RandomSets.phrases(edit self, model: PlainList, count: Int) -> List<List<Text>> {
  var phrases = List<List<Text>>()
  for _ in 0..count {
    phrases.push(@pick(model, 3, 0).flat_map(listing => listing.words) + [@random_word()])
    phrases.push(@pick(model, 1, 0).flat_map(listing => listing.words))
  }

  phrases
}

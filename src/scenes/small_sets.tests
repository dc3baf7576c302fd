// Draws sets from four words and two campaigns, so that they often meet, and so that a test can
// try every phrase.
import ./plain_list { Listing, Marks }

pub const all_words: List<Text> = ["a", "ab", "b", "c"]

// A set's words are the bits of a number.
pub type WordBits = Int where 1 <= it < 16
pub type Order = rising | falling | first_twice
pub type Marking = broad | quoted(Order) | exact(Order)

pub data SmallSet {
  is_exclusion: Bool,
  is_long_name: Bool,
  bits: WordBits,
  marking: Marking = :broad,
}

fn words_in(bits: Int) -> List<Text> {
  var found = List<Text>()
  for at, word in all_words {
    if (bits >> at) & 1 == 1 { found.push(word) }
  }

  found
}

fn arranged(bits: Int, order: Order) -> List<Text> {
  match order {
    :rising => words_in(bits)
    :falling => words_in(bits).reversed()
    :first_twice => words_in(bits).first_items(1) + words_in(bits)
  }
}

// The long name spreads a few sets over several pages.
pub fn campaign_name(is_long_name: Bool) -> Text {
  if is_long_name { "L".repeat(900) } else { "S" }
}

fn SmallSet.listing(self) -> Listing {
  (marks, order) = match @marking {
    :broad => (Marks.broad, Order.rising)
    :quoted(own) => (Marks.quoted, own)
    :exact(own) => (Marks.exact, own)
  }

  Listing {
    campaign: campaign_name(@is_long_name),
    marks,
    words: arranged(@bits, order),
    is_exclusion: @is_exclusion,
  }
}

pub fn listings_of(all: [SmallSet]) -> List<Listing> { all.map(set => set.listing()) }

// Each choice of the words, in each order, and with a word that no set has.
pub fn small_phrases() -> List<List<Text>> {
  var phrases = List<List<Text>>()
  for bits in 0..16 {
    phrases.push(words_in(bits) + ["aa"])
    for order in Order.all { phrases.push(arranged(bits, order)) }
  }

  phrases
}

// A model of a large index: a plain list of sets, with random changes to make to it. It's written
// from the spec, and calls none of the program.
import random

const word_count = 400
const campaign_count = 9

// These are in the order of an answer.
pub table Marks | opening: Str | closing: Str {
  broad         | ""           | ""
  quoted        | `"`          | `"`
  exact         | "["          | "]"
}

// A broad set's words are sorted. A marked one's are in their own order, and may repeat.
pub data Listing { campaign: Text, marks: Marks, words: List<Text>, is_exclusion: Bool }

pub type Catalog {
  pub listings: List<Listing> = [],
  rng: random.Rng,
  fashion: Int = 0,  // New sets mostly have the words from this number on.
}

pub fn Catalog.new(seed: u64) -> Catalog { Catalog { rng: random.new(seed) } }

pub fn Catalog.below(edit self, limit: Int) -> Int { @rng.below(limit) }

// Each word begins the next three, and "#" is the lowest byte that a word can have.
fn word(number: Int) -> Text { "w{number / 4}{["", "&é", "&é#", "&é#+"][number % 4]}" }

// Long names leave room for only a few keys in a page, so a hundred sets make a tall tree.
fn campaign(number: Int) -> Text { "{number}{"c".repeat(200 * number)}" }

// Makes some of the rare words common, from now on.
pub fn Catalog.change_fashion(edit self) { @fashion += 3 + @below(8) }

fn Catalog.random_word(edit self) -> Text {
  spread = [6, 20, word_count][@below(3)]
  word((@fashion + @below(spread)) % word_count)
}

fn Catalog.random_listing(edit self) -> Listing {
  var words = List<Text>()
  for _ in 0..=@below(4) { words.push(@random_word()) }
  marks = [Marks.broad, :broad, :quoted, :exact][@below(4)]
  Listing {
    campaign: campaign(@below(campaign_count)),
    marks,
    words: if marks is :broad { Set.of(words).keys().sorted() } else { words },
    is_exclusion: @below(5) == 0,
  }
}

// Returns sets for a command: some that are stored, and some that probably aren't.
pub fn Catalog.pick(edit self, stored_count: Int, new_count: Int) -> List<Listing> {
  var picked = List<Listing>()
  for _ in 0..stored_count {
    if @rng.choice(@listings) is some(listing) { picked.push(listing) }
  }

  for _ in 0..new_count { picked.push(@random_listing()) }
  picked
}

// Returns every set that has one of the common words.
pub fn Catalog.pick_by_word(edit self) -> List<Listing> {
  chosen = word(@below(@fashion + 6))
  @listings.filter(listing => listing.words.has(chosen))
}

// Returns a campaign for a rename. Only a rename gives sets to the last two.
pub fn Catalog.pick_campaign(edit self) -> Text { campaign(@below(campaign_count + 2)) }

pub fn renamed(listings: [Listing], from: Str, to: Str) -> List<Listing> {
  var after = listings.filter(listing => listing.campaign != from)
  for listing in listings {
    if listing.campaign == from { after.push_unique(Listing { ..listing, campaign: to }) }
  }

  after
}

// Returns pairs of phrases. One has the words of a few stored sets and one more, and the other has
// just those of one set.
pub fn Catalog.phrases(edit self, count: Int) -> List<List<Text>> {
  var phrases = List<List<Text>>()
  for _ in 0..count {
    phrases.push(@pick(3, 0).flat_map(listing => listing.words) + [@random_word()])
    phrases.push(@pick(1, 0).flat_map(listing => listing.words))
  }

  phrases
}

pub fn Listing.line(self) -> Text {
  "{if @is_exclusion { "exclusion" } else { "keyword" }}\t{@campaign}\t{@shown()}"
}

fn Listing.shown(self) -> Text { "{@marks.opening}{@words.join(" ")}{@marks.closing}" }

// Reads what `list` prints. A broad set's words are left in the order that they're filed in.
pub fn read_paths(text: Str) -> List<Listing> {
  text.lines().map(line => {
    [kind, name, path] = line.split('\t').list() else panic("a line doesn't have three columns")
    marks = [Marks.quoted, :exact].first_where(its => path.starts_with(its.opening)) else :broad
    inside = path.trim_prefix(marks.opening).trim_suffix(marks.closing)
    words = inside.words().map(each_word => Text(each_word))
    Listing { campaign: name, marks, words, is_exclusion: kind == "exclusion" }
  })
}

// Two lists have the same result if they have the same sets, as many times each.
pub fn sorted_lines(listings: [Listing]) -> List<Text> {
  var all = copy listings
  for edit listing in all {
    if listing.marks is :broad { listing.words.sort() }
  }

  all.map(listing => listing.line()).sorted()
}

fn Listing.matches(self, phrase: [Text]) -> Bool {
  match @marks {
    :broad => @words.all(each_word => phrase.has(each_word))
    :quoted => List.filled_by(phrase.size, at => phrase[at..].starts_with(@words)).has(true)
    :exact => phrase == @words
  }
}

pub fn answer(listings: [Listing], phrase: [Text]) -> Text {
  matching = listings
    .filter(listing => listing.matches(phrase))
    .sorted_by(listing => (listing.campaign, Int(listing.marks), listing.words))
  var text = ""
  for keyword in matching.filter(listing => not listing.is_exclusion) {
    columns = "{keyword.campaign}\t{keyword.shown()}"
    blocker =
      matching.first_where(other => other.is_exclusion and other.campaign == keyword.campaign)
    text.add(match blocker {
      none => "match\t{columns}\n"
      some(exclusion) => "blocked\t{columns}\t{exclusion.shown()}\n"
    })
  }

  text
}

pub fn Catalog.word_counts(self) -> Map<Text, Int> {
  var counts = Map<Text, Int>()
  for listing in @listings {
    for each_word in Set.of(listing.words) { counts.increment(each_word) }
  }

  counts
}

// The model of an index: a plain list of sets. It's written from the spec, and calls none of the
// program.

// These are in the order of an answer.
pub table Marks | opening: Str | closing: Str {
  broad         | ""           | ""
  quoted        | `"`          | `"`
  exact         | "["          | "]"
}

// A broad set's words are sorted. A marked one's are in their own order, and may repeat.
pub data Listing { campaign: Text, marks: Marks, words: List<Text>, is_exclusion: Bool }

pub fn Listing.line(self) -> Text {
  "{if @is_exclusion { "exclusion" } else { "keyword" }}\t{@campaign}\t{@shown()}"
}

fn Listing.shown(self) -> Text { "{@marks.opening}{@words.join(" ")}{@marks.closing}" }

// Two lists have the same result if they have the same sets, as many times each.
pub fn sorted_lines(listings: [Listing]) -> List<Text> {
  var all = copy listings
  for edit listing in all {
    if listing.marks is :broad { listing.words.sort() }
  }

  all.map(listing => listing.line()).sorted()
}

pub type PlainList { pub readonly listings: List<Listing> = [] }

pub fn PlainList.new() -> PlainList { PlainList {} }

// Each change returns the count that its command should print.
pub fn PlainList.add(edit self, given: [Listing]) -> Int {
  size_before = @listings.size
  for listing in given { @listings.push_unique(listing) }
  @listings.size - size_before
}

pub fn PlainList.remove(edit self, given: [Listing]) -> Int {
  size_before = @listings.size
  @listings.retain(listing => not given.has(listing))
  size_before - @listings.size
}

pub fn PlainList.rename(edit self, from: Str, to: Str) -> Int {
  if from == to { return 0 }
  moving = @listings.filter(listing => listing.campaign == from)
  _ = @remove(moving)
  _ = @add(moving.map(listing => Listing { ..listing, campaign: to }))
  moving.size
}

fn Listing.matches(self, phrase: [Text]) -> Bool {
  match @marks {
    :broad => @words.all(each_word => phrase.has(each_word))
    :quoted => List.filled_by(phrase.size, at => phrase[at..].starts_with(@words)).has(true)
    :exact => phrase == @words
  }
}

pub fn PlainList.answer(self, phrase: [Text]) -> Text {
  matching = @listings
    .filter(listing => listing.matches(phrase))
    .sorted_by(listing => (listing.campaign, Int(listing.marks), listing.words))
  var text = ""
  for keyword in matching.filter(listing => not listing.is_exclusion) {
    columns = "{keyword.campaign}\t{keyword.shown()}"
    blocker =
      matching.first_where(other => other.is_exclusion and other.campaign == keyword.campaign)
    text.add(match blocker {
      none => "match\t{columns}\n"
      some(exclusion) => "blocked\t{columns}\t{exclusion.shown()}\n"
    })
  }

  text
}

pub fn PlainList.word_counts(self) -> Map<Text, Int> {
  var counts = Map<Text, Int>()
  for listing in @listings {
    for each_word in Set.of(listing.words) { counts.increment(each_word) }
  }

  counts
}

// Makes the same changes to a plain list and to the index in `ads`, and compares the two.
import ./machine { output }
import ./plain_list { Listing, Marks, PlainList }

// A broad set's words are given in another order than they're shown in.
pub fn input_of(take listings: List<Listing>) -> Text {
  for edit listing in listings {
    if listing.marks is :broad { listing.words.reverse() }
  }

  listings.map(listing => "{listing.line()}\n").join("")
}

pub fn add_to_both(edit model: PlainList, given: List<Listing>, may_refile: Bool = false) {
  expect_report("add", given, may_refile, "added {model.add(given)}\n")
}

pub fn remove_from_both(edit model: PlainList, given: List<Listing>, may_refile: Bool = false) {
  expect_report("remove", given, may_refile, "removed {model.remove(given)}\n")
}

// Re-filing may print a line of its own after the report.
fn expect_report(command: Str, given: List<Listing>, may_refile: Bool, report: Str) {
  if may_refile {
    expect output("{command} ads", input_of(given)).starts_with(report)
  } else {
    expect output("{command} ads --no-refile", input_of(given)) == report
  }
}

pub fn rename_in_both(edit model: PlainList, from: Str, to: Str) {
  expect output("rename ads {from} {to}") == "renamed {model.rename(from, to)}\n"
}

// A broad set's words are left in the order that they're filed in.
fn listed_sets() -> List<Listing> {
  output("list ads").lines().map(line => {
    [kind, name, path] = line.split('\t').list() else panic("a line doesn't have three columns")
    marks = [Marks.quoted, :exact].first_where(its => path.starts_with(its.opening)) else :broad
    inside = path.trim_prefix(marks.opening).trim_suffix(marks.closing)
    words = inside.words().map(each_word => Text(each_word))
    Listing { campaign: name, marks, words, is_exclusion: kind == "exclusion" }
  })
}

pub fn has_same_sets(model: PlainList) -> Bool {
  plain_list.sorted_lines(listed_sets()) == plain_list.sorted_lines(model.listings)
}

// The index is sound, and has the list's sets, its totals and its answers to these phrases.
pub fn expect_agreement(model: PlainList, phrases: [List<Text>]) {
  expect plain_list.sorted_lines(listed_sets()) == plain_list.sorted_lines(model.listings)
  expect output("search-lines ads", phrases.map(phrase => "{phrase.join(" ")}\n").join(""))
    == phrases.map(phrase => "{model.answer(phrase)}\n").join("")
  exclusions = model.listings.count(listing => listing.is_exclusion)
  expect output("stats ads")
    .starts_with("keywords {model.listings.size - exclusions}\nexclusions {exclusions}\n")
  expect output("check ads") == "ok\n"
}

// Every set is filed rarest word first, with ties by their bytes. `list` doesn't show a marked
// set's path, but `check` tests that it goes by the same ranks.
pub fn expect_rarest_first(model: PlainList) {
  counts = model.word_counts()
  for listing in listed_sets() {
    if listing.marks is not :broad { continue }
    expect listing.words == listing.words.sorted_by(word => (counts[word], word))
  }
}

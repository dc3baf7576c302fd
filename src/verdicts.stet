// Decides which of a phrase's keywords are blocked, and words the answer.
import ./sets { WordSet }

data Verdict { keyword: WordSet, blocked_by: WordSet? }

// Returns a line for each keyword among a phrase's matches. It's sorted, and so are each set's
// words, so it doesn't show how the sets are filed.
pub fn answer(take matches: List<WordSet>) -> Text {
  // The text is exactly one line for each keyword, and the exclusions decide what that line says.
  claim any in_answer_order(given) returned ordered {
    given == matches
      and result == ordered
        .filter(set => set.kind == :keyword)
        .flat_map(keyword => line_for(keyword, ordered))
  }

  // A keyword's line says "blocked" exactly when the matches have an exclusion of its campaign.
  claim every in_answer_order(_) returned ordered {
    every keyword in ordered {
      line_for(keyword, ordered).starts_with("blocked\t")
        == matches.any(set => set.kind == :exclusion and set.campaign == keyword.campaign)
    }
  }

  ordered = in_answer_order(matches)
  verdicts = judge(ordered)
  var text = ""
  for at, verdict in verdicts {
    invariant text
      == verdicts[..at].map(done => done.keyword).flat_map(keyword => line_for(keyword, ordered))

    text.add(verdict.line())
  }

  text
}

spec fn line_for(keyword: WordSet, matches: [WordSet]) -> [u8] {
  columns = keyword.campaign.bytes + "\t" + shown(keyword)
  match first_exclusion(keyword.campaign, matches) {
    none => "match\t" + columns + "\n"
    some(exclusion) => "blocked\t" + columns + "\t" + shown(exclusion) + "\n"
  }
}

spec fn shown(set: WordSet) -> [u8] {
  match set.match_type {
    :broad => set.words.join(" ")
    :quoted(sequence) => `"` + sequence.join(" ") + `"`
    :exact(sequence) => "[" + sequence.join(" ") + "]"
  }
}

spec fn first_exclusion(campaign: Text, matches: [WordSet]) -> WordSet? {
  matches.first_where(set => set.kind == :exclusion and set.campaign == campaign)
}

fn Verdict.line(self) -> Text {
  keyword = "{@keyword.campaign}\t{@keyword.wording()}"
  match @blocked_by {
    none => "match\t{keyword}\n"
    some(exclusion) => "blocked\t{keyword}\t{exclusion.wording()}\n"
  }
}

fn in_answer_order(take matches: List<WordSet>) -> List<WordSet> {
  // Sorting loses no keyword or exclusion, and repeats none.
  claim every set: WordSet {
    result.count(each => each.is_same_as(set)) == matches.count(each => each.is_same_as(set))
  }

  claim every set in result {
    set.words.is_sorted() and any given in matches { set.is_same_as(given) }
  }

  claim every given in matches {
    any set in result { set.is_same_as(given) }
  }

  for edit set in matches { set.words.sort() }
  matches.sort_by(set => place_in_answer(set))
  matches
}

fn place_in_answer(set: WordSet) -> (Str, Int, [Text]) {
  match set.match_type {
    :broad => (set.campaign, 0, set.words)
    :quoted(sequence) => (set.campaign, 1, sequence)
    :exact(sequence) => (set.campaign, 2, sequence)
  }
}

fn judge(matches: [WordSet]) -> List<Verdict> {
  // Each keyword gets one verdict, and nothing else gets any.
  claim result.map(verdict => verdict.keyword) == matches.filter(set => set.kind == :keyword)

  // A keyword is blocked by the first exclusion of its campaign, if there is one, and by nothing
  // else.
  claim every verdict in result {
    verdict.blocked_by == first_exclusion(verdict.keyword.campaign, matches)
  }

  exclusions = first_exclusions(matches)
  matches.filter(set => set.kind == :keyword).map(keyword => {
    Verdict { keyword, blocked_by: exclusions.get(keyword.campaign) }
  })
}

// Returns the first exclusion of each campaign that has any.
fn first_exclusions(matches: [WordSet]) -> Map<Text, WordSet> {
  claim every campaign: Text { result.get(campaign) == first_exclusion(campaign, matches) }

  var exclusions = Map<Text, WordSet>()
  for set in matches {
    if set.kind == :exclusion and not exclusions.has(set.campaign) {
      exclusions[set.campaign] = set
    }
  }

  exclusions
}

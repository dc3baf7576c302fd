// Decides which of a phrase's keywords are blocked, and words the answer.
import ./sets { WordSet }

data Verdict { keyword: WordSet, blocked_by: WordSet? }

// Returns a line for each keyword among a phrase's matches. It's sorted, and so are each set's
// words, so it doesn't show how the sets are filed.
pub fn answer(take matches: List<WordSet>) -> Text {
  for edit set in matches { set.words.sort() }
  matches.sort_by(set => (set.campaign[..], set.words[..]))

  var text = ""
  for verdict in judge(matches) {
    keyword = "{verdict.keyword.campaign}\t{verdict.keyword.words.join(" ")}"
    text.add(match verdict.blocked_by {
      none => "match\t{keyword}\n"
      some(exclusion) => "blocked\t{keyword}\t{exclusion.words.join(" ")}\n"
    })
  }

  text
}

// If several exclusions block a keyword, its verdict has the first.
fn judge(matches: [WordSet]) -> List<Verdict> {
  // Each keyword gets one verdict, and nothing else gets any.
  claim result.map(verdict => verdict.keyword) == matches.filter(set => set.kind == :keyword)

  // No keyword gets past an exclusion of its campaign.
  claim every verdict in result {
    every set in matches {
      if set.kind == :exclusion and set.campaign == verdict.keyword.campaign {
        verdict.blocked_by is not none
      }
    }
  }

  // Nothing else blocks one.
  claim every verdict in result {
    if verdict.blocked_by is some(set) {
      matches.has(set) and set.kind == :exclusion and set.campaign == verdict.keyword.campaign
    }
  }

  exclusions = first_exclusions(matches)
  matches.filter(set => set.kind == :keyword).map(keyword => {
    Verdict { keyword, blocked_by: exclusions.get(keyword.campaign) }
  })
}

// Returns the first exclusion of each campaign that has any.
fn first_exclusions(matches: [WordSet]) -> Map<Text, WordSet> {
  claim every set in matches {
    if set.kind == :exclusion { result.has(set.campaign) }
  }

  claim every campaign, set in result {
    matches.has(set) and set.kind == :exclusion and set.campaign == campaign
  }

  var exclusions = Map<Text, WordSet>()
  for set in matches {
    if set.kind == :exclusion and not exclusions.has(set.campaign) {
      exclusions[set.campaign] = set
    }
  }

  exclusions
}

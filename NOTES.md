# Notes

## Open questions
- **Is punctuation part of a word?** SPEC.md doesn't say. It's kept, so `c++` isn't `c`. But then
  the exclusion `free` doesn't match the phrase `free, shoes`, and a caller who wants it to has to
  strip the punctuation first. There's no stemming either.
- **Does a keyword have an id of its own?** SPEC.md gives none. So a keyword is its campaign and its
  set of words, and the same words in two campaigns are two keywords.

## What must always hold
1. A search finds exactly the stored sets whose words are all in the phrase, whatever their order.
2. Each keyword is reported once, even halfway through re-filing or after a kill.
3. A matching exclusion blocks every matching keyword of its campaign, and none of another's.
4. A change is saved whole or not at all, and one that was reported as done survives a power cut.
5. Once re-filing has finished, every set is filed rarest word first.
6. A damaged file gives an error, and never a wrong answer.

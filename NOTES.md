# Notes

## Open questions
- Should a change go ahead if its journal can't have the permissions of `pages`? That's when the writer
  isn't in that file's group, and the group's rights differ from everyone else's, as with 0640. Today
  it's refused with exit code 2, since a kill would lock the group out. A setgid folder avoids it.
- Should someone who may enter the folder but not list it, as with 0711, still search? Today they can,
  but only by path. So a swap and a swap back, within a few file calls, could break rule 11 for them.

## What must always hold
1. A search finds exactly the stored sets that match the phrase by their types. The phrase has a broad
   set's words in any order, a quoted set's in order with none between, or just an exact set's, in order.
2. Each keyword is reported once, even halfway through re-filing or after a kill.
3. A matching keyword of any type is blocked exactly when an exclusion of its own campaign matches by
   the exclusion's type, and by README.md's rule for words.
4. A change is saved whole or not at all, and one that was reported as done survives a power cut.
5. A finished `refile` leaves every set rarest word first, by the counts when its last round began.
6. A page that is corrupt or cut off gives an error, and never a wrong answer.
7. A line that `list` prints gives the same set, type and order included, when it's added or removed.
   That leaves out an old index, which is one from before the rule for punctuation, and adding a set
   whose stored name breaks rule 14.
8. Plain words and broad sets are answered about as fast as with no punctuation rule or match types.
9. Any other index from before match types works as it is, even halfway through re-filing or after a
   kill, and its sets are broad. The kwindex that made it never takes a marked set for a broad one.
10. A rename is one change. It leaves OLD with no sets, and NEW with just those that either had, each
    once. Every other campaign gets the same answers as before.
11. A change, with any re-filing after it, goes whole into one index or fails with exit code 2. It never
    touches another, even if folders are swapped or it's killed. Each answer comes from one index.
12. A set that was reported as added stays in its index until it's removed or renamed.
13. A journal, even half written, is never open to more users than `pages`. Once it's in use, it has the
    same permissions, whatever the umask.
14. `add` and `rename` store no set under a name that has an invisible character, other than those that
    README.md allows. `remove` and `rename`'s OLD take any name that may be stored.
15. No line with a minus is added or removed, unless its only minus begins an exclusion. That one hides
    no mark.

## Other rules
- A keyword is its campaign, its match type and its words, with no id. So the same words in two
  campaigns are two keywords. Order and repeats count only in a marked (quoted or exact) set.
- Marks are read after skipping whitespace and invisible characters at both ends of the words. Any
  other control character there still hides a mark.
- Only the ASCII `-` can be a minus, and not at the very end of the words. Once they've begun, it has to
  come straight after whitespace. So `[-red shoes]`, `－kids` and a dash just after a zero-width space
  only separate words, and `--[red shoes]` is a broad exclusion. A stray minus is reported ahead of an
  unclosed mark or a lack of words.
- A lone `"` is a mark with no partner, and `""` and `[]` have no words. Each is a bad line.
- A campaign's name is compared exactly, case included, once whitespace is trimmed from its ends. It
  can't be blank or have a control character or a direction mark. An invisible character that's taken
  is part of the name, even at an end. `rename`'s two names go by this rule too, and have to be UTF-8.
  A bad NEW is refused even if it's the same as OLD.
- A set that both campaigns have becomes one in a rename, and still counts in `renamed N`.
- `rename` neither starts nor finishes a round of re-filing. Any drift from sets that became one waits
  for the next `add`, `remove` or `refile`.
- `rename` reports a bad name ahead of a missing index, and both even if the names are the same.
- A set needs at least one word. There's no limit on their number or length, though a huge set costs
  every command some time. Blank lines are skipped.
- Adding a set that's stored, or removing one that isn't, does nothing and isn't counted.
- An answer is sorted by campaign, then broad before quoted before exact, then word by word as shown,
  without the marks. A broad set's words are sorted too. If several exclusions block a keyword, it
  names the first in that order.
- `search-lines` stops at a line that isn't UTF-8, after answering the lines before it. Each answer
  comes from one version of the index, but a later line may see a later version.
- A word's frequency is how many stored sets have it, exclusions and marked sets included. A set that
  repeats it counts once. Ties go by their bytes.
- A word has drifted once its frequency has doubled or halved since it was ranked, and its drift is
  the difference. `add` and `remove` re-file when the total reaches a tenth of the number of sets.
  They also finish any re-filing that was left unfinished. `--no-refile` turns off both.
- `added N`, `removed N` or `renamed N` means that the change is durable, even if re-filing then fails.
  A change that fails on the disk before printing that may still have been saved, as a whole.
- Runs get their turns in the order that they ask, with no time limit, and searches share a turn.
  So a search waits for the changes ahead of it, and for one batch of each run that's re-filing.
- A change goes to the index that FOLDER leads to once its input has been read, and follows that index
  if it's moved. It fails if that's removed. A search whose index is removed before its turn goes on to
  any that has taken its place. A command that meets several swaps in the instant that it opens the
  index can fail with "access is denied", having changed nothing.
- A commit holds a shared lock on the folder, and `init` waits for that. So a change needs permission
  to read the folder, though a search doesn't. Emptying the folder during a commit can leave its
  journal there, which `init` reports as damage. None of an index's files may be a link.
- `search` and `search-lines` apply a journal that they find, if the user may write, and wait for a
  writer's turn to do so. If that fails, they answer from the journal, with no error. `list`, `stats`,
  `check` and `init` leave it as it is.
- A journal takes the mode, group and ACL that `pages` has at the commit, so a later `chmod` has to
  cover both. It belongs to the writer, unless that's root. A kill can also leave `.journal.draft`,
  which the next commit removes.
- A missing `queue` is made again with the permissions of `pages`. A run that may not use it goes
  without, and so may get its turn out of order.
- A search needn't notice a page or a journal from another version of the index, and can then miss an
  exclusion and exit with 0. So restore a backup into an empty folder, and run `check`.
- An old index is refused even if it's empty or has only plain words, and ahead of any bad line or
  name. Its `pages` and any `journal` stay as they are, though it may gain an empty `queue`. An old
  kwindex reports a new index as damaged, and so can't put its kind of words in one.
- The file never shrinks. The pages of removed sets are used again.

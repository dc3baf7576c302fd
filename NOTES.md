# Notes

There are no open questions about the spec.

## What must always hold
1. A search finds exactly the stored sets that match the phrase by their types, and reports each keyword
   once, even halfway through re-filing or after a kill.
2. A matching keyword of any type is blocked exactly when an exclusion of its own campaign matches too.
3. A change is saved whole or not at all. Once it's reported as done it survives a power cut, even if
   re-filing then fails, and a set that it added stays until it's removed or renamed.
4. A rename is one change. It leaves OLD with no sets, and NEW with just those that either had, each
   once. It touches no other campaign.
5. A change, with any re-filing after it, goes whole into one index or fails with exit code 2. It never
   touches another, even if folders are swapped or it's killed. Each answer comes from one version of
   one index. The one exception is a swap and a swap back, for a user who may not list the folder.
6. A finished `refile` leaves every set rarest word first, by the counts when its last round began.
7. A page that is corrupt or cut off gives an error, and never a wrong answer.
8. A journal, even half written, is never open to more users than `pages`. Once it's in use, it has the
   same permissions, whatever the umask. A change whose journal can't have them is refused.
9. `add` and `rename` store no set under a name that has an invisible character, other than those that
   README.md allows. `remove` and `rename`'s OLD take any name that may be stored.
10. No line with a minus is added or removed, unless its only minus begins an exclusion. That one hides
    no mark.
11. A line that `list` prints gives the same set, type and order included, when it's added or removed.
    That leaves out an old index, and adding a set whose stored name breaks rule 9.
12. An old index, which is one from before the rule for words, is only ever listed. Any later one works
    as it was left, even halfway through re-filing or after a kill. No kwindex takes a marked set for a
    broad one, or puts its own kind of words in an index that has the other kind.

## Other rules

### Lines and names
- A keyword is its campaign, its match type and its words, with no id. So the same words in two
  campaigns are two keywords. Adding a set that's stored, or removing one that isn't, does nothing and
  isn't counted.
- There's no limit on the number or length of a set's words. Blank lines are skipped.
- A control character that's neither whitespace nor invisible hides a mark that comes after it.
- A lone `"` is a mark with no partner, and `""` and `[]` have no words.
- Only the ASCII `-` can be a minus. So `[-red shoes]`, `－kids` and a dash just after a zero-width space
  between words only separate words, and `--[red shoes]` is a broad exclusion.
- A name has to be UTF-8, and a direction mark in it counts as a control character. An invisible
  character that's allowed is part of the name, even at an end.

### Answers
- An answer is sorted by campaign, then broad before quoted before exact, then word by word as shown,
  without the marks. A broad set's words are sorted too. If several exclusions block a keyword, it
  names the first in that order.
- `search-lines` stops at a line that isn't UTF-8, after answering the lines before it. A later line may
  see a later version of the index.
- `renamed N` counts a set that both campaigns had.

### Errors
- A bad line or name is reported ahead of a missing index, and `rename` reports either even if its names
  are the same. An old index is reported ahead of a bad line or name, even if it's empty or has only
  plain words.
- A stray minus is reported ahead of an unclosed mark or a lack of words.
- A change that fails on the disk before printing its count may still have been saved, as a whole.

### Re-filing
- A word's frequency is how many stored sets have it, exclusions and marked sets included. A set that
  repeats it counts once. Ties go by their bytes.
- A word has drifted once its frequency has doubled or halved since it was ranked, and its drift is
  the difference. `add` and `remove` re-file when the total reaches a tenth of the number of sets.
  They also finish any re-filing that was left unfinished. `--no-refile` turns off both.
- `rename` neither starts nor finishes a round. Any drift from sets that became one waits for the next
  `add`, `remove` or `refile`.

### Turns and swaps
- Runs get their turns in the order that they ask, with no time limit, and searches share a turn.
  So a search waits for the changes ahead of it, and for one batch of each run that's re-filing.
- A change goes to the index that FOLDER leads to once its input has been read. A search whose index is
  removed before its turn goes on to any that has taken its place. A command that meets several swaps
  in the instant that it opens the index can fail with "access is denied", having changed nothing.
- `init` waits for a commit that's under way in its folder. Emptying the folder during a commit can
  leave its journal there, which `init` reports as damage.

### Files
- A change needs permission to list the folder, though a search doesn't. None of an index's files may be
  a link.
- A search that applies a journal waits for a writer's turn to do so. If that fails, it answers from the
  journal, with no error. `list`, `stats`, `check` and `init` leave a journal as it is.
- A journal takes the mode, group and ACL that `pages` has at the commit, so a later `chmod` has to
  cover both. It belongs to the writer, unless that's root. A kill can also leave `.journal.draft`,
  which the next commit removes.
- A change makes a missing `queue` again, with the permissions of `pages`, even in an old index that it
  then refuses. A run that may not use the queue goes without, and so may get its turn out of order.
- `pages` never shrinks. The pages of removed sets are used again.

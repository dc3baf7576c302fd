# Reviews

## 2027-01-07, after "Rename a campaign" (b6e1839)

One bug was found. It needs the index's folder to be replaced while a change is running.

### Bug: a change that's running when its folder is swapped destroys the new index

README.md swaps in a reloaded index by `mv ads old-ads && mv new-ads ads`, and says to stop only "any
old kwindex" first. Here the same swap is made during a rename, with just today's kwindex:

    kwindex init ads
    awk 'BEGIN { for (i = 0; i < 2000000; i++) printf "keyword\tAutumn\tw%d v%d\n", i, i % 1000 }' |
      kwindex add ads
    kwindex init new-ads
    printf 'keyword\tNew\tred shoes\nexclusion\tNew\tfree\n' | kwindex add new-ads
    kwindex rename ads Autumn Winter &
    sleep 0.5; mv ads old-ads && mv new-ads ads
    until [ -e ads/journal ]; do :; done
    printf 'keyword\tNew\tboots\n' | kwindex add ads; wait
    kwindex search ads free red shoes; kwindex list ads | cut -f2 | sort | uniq -c; kwindex check ads

**The right answer:** `ads` has New's three sets, the search prints `blocked New red shoes free`, and
`check` prints `ok`. The rename may apply to the index that it began on, or fail. New's first two sets
were reported as added and never removed, and README.md says that several commands can run at once.

**What it did,** in 5 runs of 5: it printed `added 1` and `renamed 2000000`, both with exit code 0.
New's `red shoes` and its exclusion `free` were gone for good, and the search printed nothing and
exited with 0. `list` showed 1 set of New and 2,000,000 of Winter, which this index never had. Only
`check` complained: `page 10034 has a wrong checksum`.

The swap can come at any time in the seconds that the rename works. The `until` only aims the `add` at
the end of that, when there's a journal for about 60 ms. On three million sets, with the same swap:
- A plain loop of `add`s, with no aiming, destroyed the new index in 2 runs of 5.
- A `search` in place of the `add` printed nothing and exited with 0, though the keyword was there.
- Killing the rename in place of the `add` left both `ads` and `old-ads` damaged.

### For the owner to decide

Each was seen on the built program. All but the first are already named in README.md or NOTES.md.
- **Should searches stay slow after a kill?** A rename of half of three million sets was killed, and
  left a journal of 102 MB. 300 phrases, sent to `search-lines` one at a time, then took 10 s in place
  of 0.02 s. That lasts until someone runs a command that writes.
- **Should an invisible character count in a campaign's name?** Renaming `Winter` to `Shoes` with a
  pasted zero-width space prints `renamed 1`, and makes a second campaign that looks like `Shoes`. The
  exclusion `free` of the real one doesn't block its `boots`. A zero-width space alone is a name too.
- **Should a page from an older version be noticed?** With the only leaf put back from before the
  exclusion `free` was added, `free shoes` gave `match`. `check` printed `ok`, so it isn't a sure test
  of a restore.
- **Should marks that aren't recognized be a bad line?** `［red shoes］`, `„red shoes“`, `-[red shoes]`
  and `[red shoes]` after a DEL are all stored as broad with no warning, and so match more phrases.
- **Should an emoji get a phrase past an exclusion?** `#️⃣free shoes` isn't blocked by `free`.

### What was tried, and was right

- 11,000 random adds, removes, partial re-filings and renames, 800 of those renames halfway through a
  round. After each, `list`, `check` and six searches were compared with a separate model. It had all
  three types, words and names longer than a page, and names that look like options or parts of a key.
- Blank names, names with dashes or control characters, a missing index and an old one. Some 40 mixes
  of marks, invisible characters and unusual letters, with each stored one listed and removed again.
- Renames on three million sets: 4 s for half of them. Six kills around the commit each left all or
  none, and running it again finished it. So did a limit on file size. A file that was cut short was
  reported as damaged, and a folder behind a link worked.
- Three renames in a circle, beside searches, adds, removes and re-filing. Each of 2,600 searches saw
  the campaign under exactly one name, with its exclusion.
- `search-lines` follows a folder that's swapped between two phrases.

Power cuts weren't tried.

## 2027-01-07, a second review of the same code (effc145)

This one looked at what the first didn't: `add` and `remove`, input files, links, failing disks and
searches at scale. It found no separate bug. The one above is still open, and is wider than was said.

### Bug: the swap also loses data through a link, with no rename, and `check` says `ok`

Here the new index is put in place by changing a link, while a `remove` runs on the old one:

    kwindex init v1; kwindex init v2; ln -s v1 ads
    printf 'keyword\tNew\tred shoes\nexclusion\tNew\tfree\n' | kwindex add v2
    awk 'BEGIN { for (i = 0; i < 2000000; i++) printf "keyword\tOld\tw%d v%d\n", i, i % 1000 }' > old.tsv
    kwindex add ads old.tsv
    kwindex remove ads old.tsv &
    until ! flock -n ads/pages true; do :; done; ln -sfn v2 ads
    until [ -e ads/journal ]; do :; done
    printf 'keyword\tNew\tboots\n' | kwindex add ads; wait
    kwindex search ads free red shoes; kwindex list ads; kwindex check ads

**The right answer:** `ads` has New's three sets, and the search prints `blocked New red shoes free`.
Its first two were reported as added, and no line of old.tsv names them.

**What it did,** in 5 runs of 5: `red shoes` and `free` were gone, and the search printed nothing.
Every command exited with 0, and `check` printed `ok` for both indexes. So nothing shows the loss.
The last `add` has to arrive during the commit: with a million sets, 3 runs of 3 lost nothing.

Starting again does it too. In a plain folder, run `kwindex add ads old.tsv &`, and once that has the
lock, `rm -r ads; kwindex init ads`. Add New's two sets, and then `boots` as above. The right answer is
the same. In 5 runs of 5, the first `add` failed with exit code 2, yet its 2,000,000 sets were in the new
index. New's first two were gone, and `check` printed `ok`.

### For the owner to decide

Each was seen on the built program.
- **Should a search be slow for sets that it doesn't print?** Each of 10,000 campaigns had the keywords
  `plumber townN` and `[plumber]`, and the exclusions `free` and `cheap`. 10,000 phrases like
  `good plumber town7` took 9 s, and like `free cheap plumber town7` took 33 s, though each answer is one
  line. That's 3 ms each, where README.md's trial gives 0.1 ms plus printing. An `add` waited 2 s.
- **Should a suspended command hold up all the others?** An `add` was stopped, as by Ctrl-Z, while it
  was only waiting for its turn. A search then gave no answer in the 15 s that it was allowed.
  NOTES.md says that there's no time limit.
- **Should the journal have the same permissions as `pages`?** It goes by the writer's umask. With
  `pages` at 0600, a kill left a journal of its sets at 0644. With umask 077 and `pages` at 0644, it
  left one at 0600, which every search has to read. Searching as another user wasn't tried.
- **Should a spreadsheet's quotes be a bad line?** Some exports put quotes around a cell with a comma.
  The exclusion `"free, cheap"` is then a quoted set, and doesn't block `cheap free shoes`. A campaign
  `"Shoes, men"` keeps its quotes. Neither gives a warning.
- **Should a last line with no ending be refused?** A file that's cut off in `free` stores the
  exclusion `fr`, prints `added 2`, and leaves `free red shoes` unblocked.
- **Should `-kids` in a keyword be a bad line?** `boots -kids` is stored as `boots kids`, so it matches
  `kids boots` and not `boots`, which is the opposite of what its writer meant.
- **Should these get past an exclusion, as `#️⃣free` does?** `ℹ️free`, `1️⃣free`, `𝐟𝐫𝐞𝐞` and `free²`
  aren't blocked by `free`, nor `nike's` by `nike`. Each follows README.md's rule for words.

### What was tried, and was right

- 5,160 runs of `add`, `remove` and `refile`, with a kill or one of three errors at each file call in
  turn, also halfway through a round and during recovery. Each left all or none, and all if it had
  printed its count. Running it again finished it, and left no stray file.
- 300 imitated power cuts, with each sector of the journal's pages old, new or random, all recovered.
  The traced syncs are in the right order. No real power was cut.
- 1,200 files or journals with a flipped bit, a cut, or a zeroed or misplaced page. Each search
  exited with 3 and printed no wrong answer, and so did `check`.
- 40 `init`s and `add`s at once, and 1,500 adds, removes and re-filings, 60 at a time. The printed
  counts added up to what was stored, with no set twice.
- Indexes made by the real earlier builds. One from before the rule for punctuation was refused
  unchanged, and listed as before. One from before match types, killed halfway through a round, gave
  the same answer in both builds, and the earlier build refused a marked set.
- A byte-order mark, CR LF, CR alone, UTF-16, a pipe as FILE, closed or full streams, and limits of
  the options. A folder inside another, or with someone else's `pages` or `journal`, lost nothing. A
  linked `pages` is refused, and `search-lines` follows a link that's changed between two phrases.
- Removing and adding back all of 1.1 million sets took 7 s, and the file didn't grow. A phrase of
  50,000 words with 333,000 matches took 2 s.

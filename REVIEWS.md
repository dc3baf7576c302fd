# Reviews

## 2027-01-07, after "Rename a campaign" (b6e1839)

One bug was found. It needs the index's folder to be replaced while a change is running.

### Bug: a change that's running when its folder is swapped destroys the new index

README.md swaps in a reloaded index by `mv ads old-ads && mv new-ads ads`, and says to stop only "any
old kwindex" first. Here the same swap is made during a rename, with just today's kwindex:

    kwindex init ads
    awk 'BEGIN { for (i = 0; i < 2000000; i++) printf "keyword\tAutumn\tw%d v%d\n", i, i % 1000 }' |
      kwindex add ads
    kwindex init new-ads
    printf 'keyword\tNew\tred shoes\nexclusion\tNew\tfree\n' | kwindex add new-ads
    kwindex rename ads Autumn Winter &
    sleep 0.5; mv ads old-ads && mv new-ads ads
    until [ -e ads/journal ]; do :; done
    printf 'keyword\tNew\tboots\n' | kwindex add ads; wait
    kwindex search ads free red shoes; kwindex list ads | cut -f2 | sort | uniq -c; kwindex check ads

**The right answer:** `ads` has New's three sets, the search prints `blocked New red shoes free`, and
`check` prints `ok`. The rename may apply to the index that it began on, or fail. New's first two sets
were reported as added and never removed, and README.md says that several commands can run at once.

**What it did,** in 5 runs of 5: it printed `added 1` and `renamed 2000000`, both with exit code 0.
New's `red shoes` and its exclusion `free` were gone for good, and the search printed nothing and
exited with 0. `list` showed 1 set of New and 2,000,000 of Winter, which this index never had. Only
`check` complained: `page 10034 has a wrong checksum`.

The swap can come at any time in the seconds that the rename works. The `until` only aims the `add` at
the end of that, when there's a journal for about 60 ms. On three million sets, with the same swap:
- A plain loop of `add`s, with no aiming, destroyed the new index in 2 runs of 5.
- A `search` in place of the `add` printed nothing and exited with 0, though the keyword was there.
- Killing the rename in place of the `add` left both `ads` and `old-ads` damaged.

### For the owner to decide

Each was seen on the built program. All but the first are already named in README.md or NOTES.md.
- **Should searches stay slow after a kill?** A rename of half of three million sets was killed, and
  left a journal of 102 MB. 300 phrases, sent to `search-lines` one at a time, then took 10 s in place
  of 0.02 s. That lasts until someone runs a command that writes.
- **Should an invisible character count in a campaign's name?** Renaming `Winter` to `Shoes` with a
  pasted zero-width space prints `renamed 1`, and makes a second campaign that looks like `Shoes`. The
  exclusion `free` of the real one doesn't block its `boots`. A zero-width space alone is a name too.
- **Should a page from an older version be noticed?** With the only leaf put back from before the
  exclusion `free` was added, `free shoes` gave `match`. `check` printed `ok`, so it isn't a sure test
  of a restore.
- **Should marks that aren't recognized be a bad line?** `［red shoes］`, `„red shoes“`, `-[red shoes]`
  and `[red shoes]` after a DEL are all stored as broad with no warning, and so match more phrases.
- **Should an emoji get a phrase past an exclusion?** `#️⃣free shoes` isn't blocked by `free`.

### What was tried, and was right

- 11,000 random adds, removes, partial re-filings and renames, 800 of those renames halfway through a
  round. After each, `list`, `check` and six searches were compared with a separate model. It had all
  three types, words and names longer than a page, and names that look like options or parts of a key.
- Blank names, names with dashes or control characters, a missing index and an old one. Some 40 mixes
  of marks, invisible characters and unusual letters, with each stored one listed and removed again.
- Renames on three million sets: 4 s for half of them. Six kills around the commit each left all or
  none, and running it again finished it. So did a limit on file size. A file that was cut short was
  reported as damaged, and a folder behind a link worked.
- Three renames in a circle, beside searches, adds, removes and re-filing. Each of 2,600 searches saw
  the campaign under exactly one name, with its exclusion.
- `search-lines` follows a folder that's swapped between two phrases.

Power cuts weren't tried.

# kwindex

kwindex is for people who run paid search campaigns. It keeps millions of keywords on disk, and tells
you which of them a shopper's search phrase would match.

A *keyword* is a set of words that must all appear in the phrase, and it belongs to a campaign. An
*exclusion* is a set of words too, and when it matches, it blocks all of its campaign's keywords. This
page calls both of them *sets*, and calls the folder that holds them an *index*.

## Getting started

Build the program from the top of this project, and go to a folder to try it in:

    $ stet build -o tmp/kwindex
    $ cd tmp && export PATH="$PWD:$PATH"

Then make an index, add two keywords and an exclusion, and search it:

    $ kwindex init ads
    $ printf '%s\t%s\t%s\n' \
        keyword Shoes 'red shoes' \
        keyword Outlet 'cheap shoes' \
        exclusion Shoes cheap | kwindex add ads
    added 3
    $ kwindex search ads shoes in red
    match	Shoes	red shoes
    $ kwindex search ads cheap red shoes
    match	Outlet	cheap shoes
    blocked	Shoes	red shoes	cheap

The second phrase has `cheap` in it, so the campaign Shoes has its keyword blocked.

A line of input has `keyword` or `exclusion`, a campaign and some words, with tabs between the three.
A line of an answer has `match` or `blocked`, the campaign, the keyword, and any exclusion that blocks it.

## Commands

With no FILE, a command reads standard input. *Re-filing* keeps searches fast, by storing each set under
its rarest word as words become more or less common. It never changes an answer.

| Command | What it does |
|-|-|
| `init FOLDER` | Creates an empty index, unless there's one already |
| `add FOLDER [FILE]`, `remove FOLDER [FILE]` | Adds or removes all of the lines or none. Then it re-files if word frequencies have drifted, unless you pass `--no-refile` |
| `rename FOLDER OLD NEW` | Gives all of the campaign OLD's keywords and exclusions to NEW, or none. Put `--` first if a name may begin with a dash |
| `search FOLDER WORDS...` | Answers one phrase. Put `--` first if a word may begin with a dash |
| `search-lines FOLDER [FILE]` | Answers each line as it arrives, and ends each answer with a blank line |
| `refile FOLDER` | Puts every set on its rarest-first path now. `--batch-size N` is how many sets a batch looks at. After `--max-batches N` it stops, and prints `unfinished` if there's more to do |
| `list FOLDER` | Prints every set as a line of input. A broad set's words are in the order that they're filed in |
| `stats FOLDER`, `check FOLDER` | Prints the totals, or reads the whole index for damage |

A command exits with 1 for a bad line, and with 3 for a damaged index. It exits with 2 for a wrong
command, a bad name, a file that can't be used, or an index that's too old to use. If its output is
closed early, as by `head`, it exits with 141.

### Renaming a campaign

This goes on from the example above:

    $ kwindex rename ads Outlet 'Winter Sale'
    renamed 1

It prints how many sets OLD had, once the change is durable. They keep their types and words, and a
search sees them all under one name or all under the other. If OLD has none, or the names are the same,
it changes nothing and prints `renamed 0`.

NEW may be in use already. A set that both have then becomes one, and the exclusions of each block the
keywords of both. Renaming back doesn't part them again.

## Writing keywords and exclusions

### Match types

A keyword or an exclusion has one of three types, by the marks around its words.

| Type | Written | It matches a phrase that has its words |
|-|-|-|
| Broad | `red shoes` | in any order, as `shoes in red` does |
| Quoted | `"red shoes"` | in order, with no other between them, as `cheap red shoes` does |
| Exact | `[red shoes]` | in order, and no more, as `Red, shoes!` does |

An exclusion that matches by its own type blocks its campaign's matching keywords of every type. The
type is part of what a set is, and so are the order and repeats of a marked (quoted or exact) set. So
`[red shoes]`, `[shoes red]` and `[red red shoes]` are three keywords. Answers and `list` show a marked
set's words in their own order, inside brackets or straight quotes.

The marks are read after skipping any mix of whitespace and invisible characters at both ends of the
words. Those are Unicode's default ignorable ones, zero-width spaces and direction marks included. `“`
and `”` each count as `"`. Words that begin with a mark and don't end with its partner are a bad line.
Other brackets and quotes just separate words, as in `monitor 27"`, and so do all of those in a phrase.

### Minuses

In a line's words, a *minus* is a `-` that begins them (after any whitespace and invisible characters) or
follows whitespace, and has anything but whitespace straight after it. One that begins an exclusion is
skipped before the marks are read, so `-free` is `free`, and `-[red shoes]` is exact. Any other makes a
bad line, so write `boots -kids` as the keyword `boots` and the exclusion `kids`. The dashes in `t-shirt`,
in `red - shoes` and in a phrase just separate words.

### Words

Keywords, exclusions and phrases are split by one rule. Answers and `list` show the resulting words.

1. A full-width character (U+FF01 to U+FF5E) counts as its ASCII twin, `’` as `'`, and a zero-width
   space as a space. Other invisible characters (Unicode's default ignorable ones, such as the soft
   hyphen) are dropped, except for the marks that change the direction of text.
2. Case doesn't matter, nor whether an accent was typed as one character or two, but the accent does.
   There's no stemming, and no special rule for Turkish capitals, so `IŞIK` isn't `ışık`.
3. Whitespace, control characters, direction marks, punctuation and symbols (Unicode's categories P
   and S) separate words. Anything else is a word character. Only these signs stay in a word:
   - `'` or `&` between two word characters: `men's`, `at&t`.
   - `.`, `,` or `/` between two decimal digits: `10.5`, `1/2`.
   - A whole run of `+` and `#`, with a word character just before it and none just after: `c++`, `c#`.

A line that's left with no words is a bad line.

### Campaigns' names

A name is trimmed and then compared whole, case included, and can't be blank or have a control character.
`add` and `rename`'s NEW also refuse an invisible (default ignorable) character, such as a zero-width
space. They allow those that emoji and some scripts need: U+180B to U+180F, U+200C, U+200D, U+FE00 to
U+FE0F, and U+E0020 to U+E01EF. A name of only those and whitespace is blank.

## Looking after an index

Any command is safe to kill and to run again. Several can run at once, since they take turns by
themselves, so you need no lock of your own.

You can swap in another index while commands are running, by moving folders or changing a link. A change
stays with the index that it began on, or fails if that's removed. Each answer comes from one index, and
`search-lines` follows a swap between phrases. Swap whole folders, and never the files in one.

An index's data is in FOLDER/pages, and that file's permissions say who may read it. A kill can leave a
*journal* of an unfinished change beside it, which has the same permissions. So if the file's group has
rights of its own, as with 0640, a change by someone outside that group is refused, unless the folder is
setgid to it. The next change or search by a user who may write finishes a journal's change. Until then,
other users' searches are right but slow.

To back up an index, copy the whole folder while nothing is writing to it. To restore it, copy it into
an empty folder, and run `check`.

## Limits

**Some input is taken with no warning, though it may not be what you meant.**
- A spreadsheet may put quotes around a cell when it exports it. Around the words, they make a quoted
  set, so the exclusion `"free, cheap"` doesn't block `cheap free shoes`. Around a campaign, as in
  `"Shoes, men"`, they stay in its name.
- A last line that was cut off is taken as it is. A file that ends halfway through `free` stores `fr`.
- Low quotes, and full-width brackets and quotes, aren't marks. So `„red shoes“`, `［red shoes］` and
  `＂red shoes＂` are broad sets.
- Two names can look alike and be two campaigns, whose exclusions don't block each other's keywords.
  That's so of `é` as one character and as `e` with a combining accent, of a Latin and a Cyrillic `o`,
  of a space and a no-break space inside a name, and of a name with and without one of the allowed
  invisible characters.

**Some phrases get past an exclusion that a person would think they match.**
- `ℹ️free`, `1️⃣free`, `𝐟𝐫𝐞𝐞` and `free²` aren't the word `free`, and `nike's` isn't `nike`.
- An accent with no letter under it is a word character. The keycap emoji `#️⃣` ends in one, and so do a
  few musical notes. So the exclusion `free` matches `#️⃣ free`, but not `#️⃣free`.

**Some work is slow, or makes other commands wait.**
- A search pays for each set that's filed under its words, whether it prints that set or not. If 10,000
  campaigns each have `[plumber]`, `free` and `cheap`, a phrase with those words takes about 3 ms, even
  when its answer is one line.
- A set of several megabytes adds some milliseconds to every command, and to each phrase that has a word
  that's filed next to it.
- A change and `list` hold their work in memory, so split an input that's too large for yours.
- A rename reads every set, and other commands wait for it.
- A command that's suspended, as by Ctrl-Z, holds up the others, even if it was only waiting for its turn.
- `flock ads kwindex add ads` waits forever, because a change takes a lock on the folder too. Leave the
  `flock` out, since no outside lock is needed.

**Two mix-ups of files can go unnoticed.**
- Someone who may enter the folder but not list it, as with 0711, can search it, but only by its path.
  So a swap and a swap back, within a few file calls, could mix two indexes in their answer.
- If a page or a journal is put back from an older copy of the index, a search may miss an exclusion and
  exit with 0. Even `check` may not notice, so always restore a whole folder.

## Indexes from an earlier kwindex

An earlier index works as it is, unless it's from before the rule for words. Its sets stay as they were
stored, so you may want to mend these:
- Every set from before match types is broad, even one that was typed in curly quotes. So is one whose
  mark was hidden by an invisible character or a minus. Remove such a set without the marks, and add it
  again with them.
- A line such as `boots -kids` was stored as `boots kids`. Remove it as `list` prints it.
- A campaign's name may have an invisible character that's now refused. `remove` and `rename`'s OLD take
  that name, so mend it with `rename`.

Don't go back to an earlier kwindex. One from before match types reports damage whenever it comes to a
marked set, and one from before the rule for words reports any later index as damaged.

### Loading an old index into a new one

An *old* index is one from before the rule for words, and may hold words that no phrase can now have.
`list` prints it as it is, and every other command refuses it and changes none of its data. Stop any old
kwindex that writes to it, and then load its sets into a new index:

    $ kwindex list ads > sets.tsv
    $ cut -f3 sets.tsv | grep -nE '[]["]|“|”|(^| )-[^ ]|^[^[:alnum:]]*$'
    $ kwindex init new-ads
    $ kwindex add new-ads sets.tsv
    $ mv ads old-ads && mv new-ads ads

The `grep` shows the lines to mend or delete in sets.tsv before you go on: those with brackets or
quotes, straight or curly, those with a minus, and those with no letter or digit. Type each marked set
again from your own records, even if `add` would take its line. The old index kept neither order nor
repeats, and `list` prints words in the order that they're filed in. So `[red suede dress shoes]` may
come out as `[red dress suede shoes]`, which loads as another exact set, or as
`shoes] [red dress suede`, which loads as a broad one. If `add` finds a bad line, such as one whose
campaign has an invisible character, it names it and adds nothing. Sets that now have the same type and
words become one, so it may add fewer than were listed.

## How it works

Each set is filed under its path, rarest word first (src/trie.stet). The paths are kept sorted in a
B+ tree of 4 KB pages, so a branch of the trie is one run of keys, and a search jumps over the
branches that its words rule out. A marked set is filed the same way, and its key has its own order
after the path, for the search to compare with the phrase's. Re-filing goes through the trie in
batches (src/index.stet), and the searches and changes that are waiting all get a turn between them
(src/turns.stet). Every batch or change is one commit through a journal (src/journals.stet), in the
folder that the command first opened (src/homes.stet).

In one trial, five million broad sets took 23 s and 1.1 GB of memory to add, and 214 MB of disk. A search
took about 0.1 ms plus the time to print its matches, or 1 ms as a command of its own. Renaming all five
million took 10 to 13 s and 1.6 GB of memory, and just reading them took 1 s. Re-filing a seventh of six
million sets took 23 s.

## What's proved

`stet prove` proves these statements about the code, for every input.

A *commit* is one change to the index's file, saved whole or not at all. A *round* is one pass of
re-filing over all the sets, in batches.

A proof can't know what's in a file. So the statements marked † hold if the file's tree is sound, with
each key in its right place (`holds`, in src/tree_reading.stet). That every commit leaves it so is only
tested, and `kwindex check` tests it of yours.

**Searching**
- A search finds exactly the stored sets that match the phrase by their types, in whatever order
  they're filed, so halfway through re-filing too.† That covers each jump, the order of the keys
  that it relies on, and the way down through the tree. The cache of nodes is only tested.
- If each set is stored once, a search finds each once.†
- The answer's text is one line for each keyword that was found, and nothing else. The line says
  `blocked` exactly when an exclusion of its campaign was found too. `search` prints just that text,
  for the whole of its phrase. The order of the lines is only tested, and so are joining `search`'s
  arguments, and `search-lines`' reading of phrases and printing of answers.
- A set or a phrase has exactly the words of its text, split as step 3 of "Words" says, and a phrase
  or a marked set keeps their order and repeats. Steps 1 and 2, and which characters are separators
  or digits, are only tested.
- A line's set has the type that its marks give, and marks are refused only for lack of a partner.
  Which characters count as quotes, and which are skipped before and after the marks, are only tested.
- No line is taken that has a minus, but for one that begins an exclusion, and none is refused for any
  other dash. That first minus is skipped before the marks are read. Which characters are invisible
  before it is only tested.
- A line's campaign is the whole of its second column, however long, but for whitespace at the ends.
- `add` and `rename` store nothing under a name that's all invisible, or has an invisible character
  that isn't allowed. Which characters are invisible, and that `remove` and OLD take them, are only
  tested.

**Changing and re-filing.** These say what each commit asks the tree to do, and nothing else changes
the tree. "Storing" says how much of carrying that out is proved.
- Each line that's parsed goes into a batch to add or remove. It's only tested that every line is
  read, that the command hands them all to the index in one piece, and that N is right in `added N` and
  `removed N`.
- A set's key gives the same set back, type and order included, and no two sets share a key.
- A batch of re-filing is one commit. It loses no set and adds none, and if each set was stored
  once, it still is.† Beginning a round changes no set.
- `add` removes no set and adds only those that it was given. Each of those is in its commit, unless
  it was stored already.† `remove` adds no set and removes only those that it was given.
- `remove` looks for each set that it was given, and removes each that it finds. It's only tested that
  `remove` and `add` look where a set is filed, and so that one misses none and the other never stores
  a set twice.
- `rename` is one commit, in which no campaign but OLD loses a set, and none but NEW gains one. Its
  names go by the same rule as a line's campaign.
- After a rename, OLD has no sets, and NEW has each that OLD had, with its kind, type and words, and
  has gained no others.† It's only tested that a set that both had ends up stored once, and that the
  totals in `stats` stay right.
- `renamed N` gives how many sets OLD had,† or 0 if the names are the same. With 0, there's no commit.
- Putting a set's words in filing order loses, adds and repeats none, and sorts them by the ranks
  that it's given. Keeping the ranks right, and that a round reaches every set, are only tested.

**Storing**
- Changing a leaf keeps its other rows, and loses, makes up and repeats none. Rows are packed into
  nodes with none left out. A node, a page and the header each decode to what was encoded. Sending
  each change to its leaf, storing and linking the nodes, and chaining and freeing pages are only
  tested.
- A commit is at most one journal. If it changes any set, `added N`, `removed N` or `renamed N` is
  printed only once that journal has been saved and its pages synced to the disk.
- No page is overwritten until the journal is saved, and the journal isn't removed until each of its
  pages has been written in its place and synced. Recovery cuts off only pages that the journal has.
  It's only tested that the journal's file has the right contents, and that after a crash the next
  command finds it and reads all of it. So surviving a kill or a power cut is tested, and not proved.
- A writer takes the file's lock for itself before it looks for a journal, and a reader goes by every
  page that it has read from one. That commands can safely run at the same time is only tested.
- A command other than `search-lines` follows FOLDER's path at most once to find an index to change.
  That it then reaches no other index's files, whatever is swapped, is only tested.
- `init` saves a new index only if it found none, and succeeds only once the index has been opened.
- Only `list` opens an index of the old format, and only to read it. That it's listed as before, and
  that a refused command leaves its files alone, are only tested.

## What's checked as it runs

Each of these is tested on every use, and a failure is reported as damage.
- A page from the file or the journal has the right checksum.
- A node's keys rise, and a leaf's stay below the next leaf's, so a search meets no key twice.
- A set's key is well formed, and a marked set is filed under just the words that it has.
- A page that's taken from the free list holds nothing.

## What's only tested

`stet test --scripts` tries these on many cases, but they aren't proved. Most of those tests are in
src/scenes/, with a file for each subject.

- Answers equal those of a plain list, after any mix of types, changes and half-finished re-filing,
  so each keyword is reported once. `refile` leaves every set rarest word first. A small index is
  tried on every choice of four words, in three orders. A large one has hundreds of words, nine campaigns
  and a tree of at least three levels, and is changed halfway through a round.
- On both, a simulated kill, power cut or disk failure at each file operation leaves all of a change
  or none, and changes no answer during re-filing. On the small one, commands that run together lose
  nothing.
- Words equal those of a slow model of the rule, and give the same set again in any order, or the
  same order between marks, as they must for a line from `list`. That's tried on every short text from
  a small alphabet, on mixes of tricky characters, and on some 90,000 characters in each position.
- Each invisible character, mixed with spaces, is skipped before and after a set's marks, and is refused
  in a new name unless it's allowed. A dash is tried in every short mix of spaces, marks and letters.
- An index from before match types works and takes marked sets, when it was left halfway through a
  round or with a journal.
- With the folder swapped in five ways, before each file operation in turn, a change leaves the other
  index byte for byte as it was, and an answer is one index's. test/swaps.py swaps real folders.
- Before each file operation of a change, no file in the folder is open to more users than the pages,
  and a journal has their permissions.
- After any fault in a change, the second search takes no more file operations than later ones. A user
  who may not write gets the right answers from a journal.
- Runs get their turns in the order that they asked, and only readers share one.
- test/large.py changes a million sets halfway through a round and kills real re-filing, and
  slow/millions.sh does so with five million.
- test/long_sets.py times each command on short sets, with and without a very long one beside them,
  and times very long phrases against each type.

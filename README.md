# kwindex

A storage engine for paid search keywords, with a command that drives it. It keeps millions of word
sets on disk, and given a phrase, lists the keywords whose words all appear in it, and which of them
are blocked by an exclusion of their campaign.

## Using it

`stet build -o tmp/kwindex` builds it. With that on your PATH:

    $ kwindex init ads
    $ printf '%s\t%s\t%s\n' \
        keyword Shoes 'red shoes' \
        keyword Outlet 'cheap shoes' \
        exclusion Shoes cheap | kwindex add ads
    added 3
    $ kwindex search ads shoes in red
    match	Shoes	red shoes
    $ kwindex search ads cheap red shoes
    match	Outlet	cheap shoes
    blocked	Shoes	red shoes	cheap

A line of input is `keyword` or `exclusion`, a campaign and some words, with tabs between the three.
A line of an answer is `match` or `blocked`, the campaign, the keyword, and any exclusion that blocks
it. With no FILE, a command reads standard input.

| Command | What it does |
|-|-|
| `init FOLDER` | Creates an empty index, unless there's one already |
| `add FOLDER [FILE]`, `remove FOLDER [FILE]` | Adds or removes all of the lines or none. Then it re-files if word frequencies have drifted, unless you pass `--no-refile` |
| `search FOLDER WORDS...` | Answers one phrase. Put `--` first if a word may begin with a dash |
| `search-lines FOLDER [FILE]` | Answers each line as it arrives, and ends each answer with a blank line |
| `refile FOLDER` | Puts every set on its rarest-first path now. `--batch-size N` is how many sets a batch looks at. After `--max-batches N` it stops, and prints `unfinished` if there's more to do |
| `list FOLDER` | Prints every set as a line of input, with its words in the order that they're filed in |
| `stats FOLDER`, `check FOLDER` | Prints the totals, or reads the whole index for damage |

It exits with 1 for a bad line, 2 for a wrong command or a file that can't be used, and 3 for a
damaged index. Any command is safe to kill and to run again, and several can run at once.

## How it works

Each set is filed under its path, rarest word first (src/trie.stet). The paths are kept sorted in a
B+ tree of 4 KB pages, so a branch of the trie is one run of keys, and a search jumps over the
branches that its words rule out. Re-filing goes through the trie in batches (src/index.stet), and
searches and changes get a turn between them. Every batch or change is one commit through a journal
(src/pages.stet).

In one trial, five million sets took 23 s and 1.1 GB of memory to add, and 214 MB of disk. A search
took about 0.1 ms plus the time to print its matches, or 1 ms as a command of its own. Re-filing a
seventh of six million sets took 23 s. A change and `list` hold their work in memory, so split an
input that's too large for yours.

## What's proved

- A search returns no set that has a word which the phrase lacks. At a node of the trie, the branch
  that it picks next never passes over a word of the phrase. Turning that choice into a jump through
  the pages is only tested, and so it's only tested that no match is missed.
- Of the sets that a search found, each keyword gets one verdict, which is "blocked" exactly when
  an exclusion of its campaign was found too. Sorting and printing the answer are only tested.
- Putting a set's words in filing order loses, adds and repeats none, and sorts them by the ranks
  that it's given. Keeping the ranks right is only tested.
- A commit overwrites no page until its journal is saved, and the journal isn't removed until the
  pages have been synced. That the journal has the right contents is only tested.

## What's only tested

- Answers equal those of a plain list, after any mix of changes and half-finished re-filing, so each
  keyword is reported once. `refile` leaves every set rarest word first.
- A simulated kill, power cut or disk failure at each file operation leaves all of a change or none,
  and changes no answer during re-filing. Commands that run together lose nothing.
- test/large.py kills real re-filing of a million sets, and slow/millions.sh of five million.

Each page's checksum is checked when it's read. That can't notice a whole page or journal that was
put back from an older copy, so back up and restore the folder as a whole, while nothing is writing.

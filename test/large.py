#!/usr/bin/env python3
"""Loads many sets, makes rare words common, and kills re-filing again and again.

Sets are added, removed and renamed between the kills, and the answers always have to be those of a
plain dictionary. The number of sets is the first argument, or a million.
"""
import collections, itertools, os, random, re, subprocess, sys, time

PROGRAM = os.environ["PROGRAM"]
SET_COUNT = int(sys.argv[1]) if len(sys.argv) > 1 else 1_000_000
WORD_COUNT = SET_COUNT // 10
BROAD, QUOTED, EXACT = "{}", '"{}"', "[{}]"

rng = random.Random(1)
model = collections.defaultdict(set)  # The kinds and campaigns that have each set, as it's shown.


def run(*arguments, input=""):
    start = time.monotonic()
    result = subprocess.run([PROGRAM, *arguments], input=input, text=True, stdout=subprocess.PIPE)
    assert result.returncode == 0, f"{arguments} exited with {result.returncode}"
    print(f"{' '.join(arguments)}: {time.monotonic() - start:.2f} s")
    return result.stdout


def random_words(commonest):
    """The chance of a word falls with its distance from `commonest`, as in Zipf's law."""
    distances = (int(20 * (WORD_COUNT / 20) ** rng.random()) for _ in range(rng.randint(1, 4)))
    return [f"w{(commonest + distance) % WORD_COUNT}" for distance in distances]


def shown(typed):
    return typed if typed[0] in '"[' else " ".join(sorted(set(typed.split())))


def random_lines(count, commonest):
    lines = []
    for _ in range(count):
        kind = "exclusion" if rng.random() < 0.05 else "keyword"
        marks = rng.choice([BROAD, BROAD, BROAD, QUOTED, EXACT])
        words = marks.format(" ".join(random_words(commonest)))
        lines.append(f"{kind}\tc{rng.randrange(50)}\t{words}\n")
    return lines


def change(command, lines):
    """Adds or removes the lines, and returns a sample of them."""
    is_added, changed_count = command == "add", 0
    for line in lines:
        owner, words = line.rsplit("\t", 1)
        owners = model[shown(words.strip())]
        changed_count += (owner in owners) != is_added
        (owners.add if is_added else owners.discard)(sys.intern(owner))
    report = run(command, "ads", "--no-refile", input="".join(lines))
    assert report == f"{'added' if is_added else 'removed'} {changed_count}\n"
    return rng.sample(lines, min(500, len(lines)))


def rename(old, new):
    count = 0
    for kind in ["keyword", "exclusion"]:
        old_owner, new_owner = f"{kind}\t{old}", f"{kind}\t{new}"
        for owners in model.values():
            if old_owner in owners:
                owners.remove(old_owner)
                owners.add(new_owner)
                count += 1
    assert run("rename", "ads", old, new) == f"renamed {count}\n"


def words_of(text):
    return re.findall(r"\w+", text)


def answer(phrase):
    sequence = words_of(phrase)
    words, sizes = sorted(set(sequence)), range(1, len(sequence) + 1)
    subsets = [subset for size in sizes for subset in itertools.combinations(words, size)]
    runs = {tuple(sequence[start:end]) for end in sizes for start in range(end)}
    matching = [
        marks.format(" ".join(choice))
        for marks, choices in [(BROAD, subsets), (QUOTED, runs), (EXACT, [sequence])]
        for choice in sorted(choices)
    ]
    matches = [
        (owner.split("\t")[1], subset, owner.startswith("exclusion"))
        for subset in matching
        for owner in model.get(subset, ())
    ]
    matches.sort(key=lambda match: match[0])
    text = ""
    for campaign, subset, is_exclusion in matches:
        if not is_exclusion:
            blockers = [other for owner, other, excludes in matches if excludes and owner == campaign]
            columns = ["blocked", campaign, subset, blockers[0]] if blockers else ["match", campaign, subset]
            text += "\t".join(columns) + "\n"
    return text + "\n"


run("init", "ads")
samples = change("add", random_lines(SET_COUNT, 0)) + change("add", random_lines(SET_COUNT // 4, 500))
sample_words = [line.split("\t")[2].strip() for line in samples]
phrases = [f"{words} {rng.choice(sample_words)}" for words in sample_words] + sample_words
expected = "".join(map(answer, phrases))
assert all(part in expected for part in ["match", "blocked", '"', "["])


def check_answers():
    assert run("search-lines", "ads", input="\n".join(phrases)) == expected


check_answers()
batch_size = str(SET_COUNT // 40)
assert run("refile", "ads", "--batch-size", batch_size, "--max-batches", "2").endswith("unfinished\n")
for names in [("c9", "c1"), ("c1", "Spring"), ("c2", "c8"), ("Spring", "c8"), ("c8", "c9")]:
    # The first time, the round is sure to be under way, with only some of the samples moved.
    change("add", rng.sample(samples, 200) + random_lines(1000, 500))
    change("remove", rng.sample(samples, 200))
    rename(*names)
    expected = "".join(map(answer, phrases))

    refiler = subprocess.Popen([PROGRAM, "refile", "ads", "--batch-size", batch_size])
    try:
        check_answers()
        while refiler.poll() is None and not os.path.exists("ads/journal"):
            time.sleep(0.001)
    finally:
        refiler.kill()
        refiler.wait()
    check_answers()
    assert not os.path.exists("ads/journal"), "the search left the journal for the next to read"

assert run("check", "ads") == "ok\n"
run("refile", "ads")
assert run("check", "ads") == "ok\n"
check_answers()

paths = [line.split("\t")[2] for line in run("list", "ads").splitlines()]
assert len(paths) == sum(map(len, model.values()))
counts = collections.Counter(word for path in paths for word in set(words_of(path)))
for path in paths:
    if path[0] in '"[':
        continue  # A marked set is listed in its own order. `check` tests its path.
    uses = [counts[word] for word in path.split()]
    assert uses == sorted(uses), f"{path} isn't filed rarest word first"

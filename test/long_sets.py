#!/usr/bin/env python3
"""Checks that one very long set doesn't slow down the work on all the others, and that a
very long phrase costs about as much with marked sets as with broad ones.
"""
import os, random, resource, shutil, subprocess

PROGRAM = os.environ["PROGRAM"]

rng = random.Random(1)


def random_phrases(count):
    return [" ".join(f"w{rng.randrange(20_000)}" for _ in range(3)) for _ in range(count)]


def keywords(phrases):
    return "".join(f"keyword\tshop\t{phrase}\n" for phrase in phrases)


def cpu_seconds(*arguments, input=""):
    before = resource.getrusage(resource.RUSAGE_CHILDREN).ru_utime
    subprocess.run([PROGRAM, *arguments], input=input, text=True, stdout=subprocess.PIPE, check=True)
    return resource.getrusage(resource.RUSAGE_CHILDREN).ru_utime - before


stored, added = keywords(random_phrases(20_000)), keywords(random_phrases(40_000))
phrases = "\n".join(random_phrases(10_000))


def costs(long_lines):
    shutil.rmtree("ads", ignore_errors=True)
    cpu_seconds("init", "ads")
    cpu_seconds("add", "ads", input=stored + long_lines)
    return {
        "search-lines": cpu_seconds("search-lines", "ads", input=phrases),
        "add": cpu_seconds("add", "ads", "--no-refile", input=added),
        "refile": cpu_seconds("refile", "ads"),
        "check": cpu_seconds("check", "ads"),
        "remove": cpu_seconds("remove", "ads", "--no-refile", input=added),
        "rename": cpu_seconds("rename", "ads", "shop", "store"),
    }


def long_sets(start):
    """Each way to be long, filed where `start` sorts."""
    word = start + "x" * 2_000_000
    return {
        "a long word": keywords([word]),
        "many words": keywords([" ".join(f"{start}{number:0200}" for number in range(10_000))]),
        "a word that's quoted many times": keywords(['"' + f"{start} " * 300_000 + '"']),
        "a long campaign": f"keyword\t{word}\t{start}\n",
        "long words that begin alike": keywords(f"{word}{end}" for end in "ab"),
    }


# A command may read and write a long set a few times, but not once for each short one.
plain = costs("")
slow = [
    f"{command} took {cost:.2f} s with {shape} at {start!r}, and {plain[command]:.2f} s without"
    for start in ["a", "w5&a", "z"]
    for shape, lines in long_sets(start).items()
    for command, cost in costs(lines).items()
    if cost > 5 * plain[command] + 0.5
]


def search_cost(marks, sets, phrase):
    shutil.rmtree("ads")
    cpu_seconds("init", "ads")
    cpu_seconds("add", "ads", input=keywords(map(marks.format, sets)))
    return cpu_seconds("search-lines", "ads", input=phrase)


# A search may not read the phrase once for each set, nor a set once for each of the phrase's words.
for shape, sets, phrase in [
    ("many sets", [f"{n} {n + 1 + n % 2}" for n in range(300_000)], " ".join(map(str, range(300_000)))),
    ("a near miss at every word", ["a b " * 100_000 + "a a"], "a b " * 300_000),
]:
    broad = search_cost("{}", sets, phrase)
    for marks in ['"{}"', "[{}]"]:
        if (cost := search_cost(marks, sets, phrase)) > 5 * broad + 0.5:
            slow.append(f"a search with {shape} took {cost:.2f} s for {marks}, and {broad:.2f} s if broad")

assert not slow, "\n".join(slow)

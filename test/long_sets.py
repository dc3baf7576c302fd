#!/usr/bin/env python3
"""Checks that one very long set doesn't slow down the work on all the others."""
import os, random, resource, shutil, subprocess

PROGRAM = os.environ["PROGRAM"]

rng = random.Random(1)


def random_phrases(count):
    return [" ".join(f"w{rng.randrange(20_000)}" for _ in range(3)) for _ in range(count)]


def keywords(phrases):
    return "".join(f"keyword\tshop\t{phrase}\n" for phrase in phrases)


def cpu_seconds(*arguments, input):
    before = resource.getrusage(resource.RUSAGE_CHILDREN).ru_utime
    subprocess.run([PROGRAM, *arguments], input=input, text=True, stdout=subprocess.PIPE, check=True)
    return resource.getrusage(resource.RUSAGE_CHILDREN).ru_utime - before


stored, added = keywords(random_phrases(20_000)), keywords(random_phrases(40_000))


def add_cost(long_lines):
    shutil.rmtree("ads", ignore_errors=True)
    cpu_seconds("init", "ads", input="")
    cpu_seconds("add", "ads", input=stored + long_lines)
    return cpu_seconds("add", "ads", "--no-refile", input=added)


plain, cost = add_cost(""), add_cost(keywords(["z" * 2_000_000]))
assert cost < 3 * plain + 0.5, f"add took {cost:.2f} s, and {plain:.2f} s without the long set"

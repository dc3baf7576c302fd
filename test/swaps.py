#!/usr/bin/env python3
"""Puts a new index in place of one that's being changed, and then adds to it as the change commits."""
import fcntl, os, shutil, signal, subprocess

PROGRAM = os.environ["PROGRAM"]
SET_COUNT = 300_000


def run(*arguments, input=""):
    return subprocess.run([PROGRAM, *arguments], input=input, text=True, stdout=subprocess.PIPE, check=True).stdout


def make_new(folder):
    run("init", folder)
    run("add", folder, input="keyword\tNew\tred shoes\nexclusion\tNew\tfree\n")


def move():
    make_new("new-ads")
    os.rename("ads", "old-ads")
    os.rename("new-ads", "ads")


def relink():
    make_new("new-ads")
    os.symlink("new-ads", "link")
    os.replace("link", "ads")


def start_again():
    shutil.rmtree("ads")
    make_new("ads")


def is_being_changed():
    with open("ads/pages") as pages:
        try:
            fcntl.flock(pages, fcntl.LOCK_SH | fcntl.LOCK_NB)
        except BlockingIOError:
            return True
    return False


def is_committing():
    return os.path.exists("ads/journal") or os.path.exists("old-ads/journal")


def stop_when(process, condition):
    while process.poll() is None and not condition():
        pass
    process.send_signal(signal.SIGSTOP)


for campaign in ["Autumn", "Spring"]:
    with open(f"{campaign}.tsv", "w") as lines:
        lines.writelines(f"keyword\t{campaign}\tw{i} v{i % 1000}\n" for i in range(SET_COUNT))
run("init", "full")
run("add", "full", "Autumn.tsv")

for swap, command in [
    (move, ["rename", "ads", "Autumn", "Winter"]),
    (relink, ["remove", "ads", "../Autumn.tsv"]),
    (start_again, ["add", "ads", "../Spring.tsv"]),
]:
    for ending in [signal.SIGCONT, signal.SIGKILL]:
        folder = f"{swap.__name__}-{ending.name}"
        print(folder)
        shutil.copytree("full", f"{folder}/{'old-ads' if swap is relink else 'ads'}")
        os.chdir(folder)
        if swap is relink:
            os.symlink("old-ads", "ads")

        change = subprocess.Popen([PROGRAM, *command])
        try:
            stop_when(change, is_being_changed)
            swap()
            change.send_signal(signal.SIGCONT)
            stop_when(change, is_committing)
            assert run("add", "ads", input="keyword\tNew\tboots\n") == "added 1\n"
            change.send_signal(ending)
            change.wait()
        finally:
            change.kill()

        assert run("list", "ads") == "keyword\tNew\tboots\nexclusion\tNew\tfree\nkeyword\tNew\tred shoes\n"
        assert run("check", "ads") == "ok\n"
        if swap is not start_again:
            # The journal had been saved, so the change is there even after the kill.
            assert ending == signal.SIGKILL or change.returncode == 0
            assert "Autumn" not in run("list", "old-ads")
            assert run("check", "old-ads") == "ok\n"
        os.chdir("..")

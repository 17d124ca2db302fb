#!/usr/bin/env python3
# Joins the chapters of a long book with the built program, $PROGRAM. It runs in an empty folder.
import os
import random
import shutil
import subprocess
import time

# It's about noon in this zone, so the day can't change during the test.
os.environ["TZ"] = f"TEST{time.gmtime().tm_hour - 12}"

rng = random.Random(0)


# A tenth of the lines are short ones that recur, as dialogue does.
def line():
    if rng.random() < 0.1:
        return rng.choice(["“好。”\n", "他点了点头。\n", "“为什么？”\n"])
    name = "林晚" * (rng.random() < 0.3)
    return name + "".join(chr(0x4E00 + rng.randrange(3000)) for _ in range(50)) + "。\n"


BOOK = ["".join(line() for _ in range(80)) for _ in range(300)]


def renamed(chapters):
    return "".join(chapters).replace("林晚", "苏晴")


def numbered(chapters):
    return {f"{number}.md": text for number, text in enumerate(chapters, 1)}


# Counts each of these states of a new manuscript in turn. Returns what the last count printed, and
# the processor's seconds and the megabytes that it took.
def count(*states):
    shutil.rmtree("book", ignore_errors=True)
    os.makedirs("book/drafts")
    before = {}
    for files in states:
        for name in before.keys() - files.keys():
            os.remove(f"book/{name}")
        for name, text in files.items() - before.items():
            with open(f"book/{name}", "w", encoding="utf-8") as file:
                file.write(text)
        before = files
        child = subprocess.Popen([os.environ["PROGRAM"], "count", "book"], stdout=subprocess.PIPE)
        printed = child.stdout.read().decode()
        _, status, usage = os.wait4(child.pid, 0)
        assert status == 0, printed
    return printed, usage.ru_utime + usage.ru_stime, usage.ru_maxrss // 1024


def check(step, states, *lines):
    printed, seconds, megabytes = count(*states)
    print(f"{step}: {seconds:.1f} s, {megabytes} MB")
    assert seconds < 10, f"{step}: it took {seconds:.0f} s"
    for expected in lines:
        assert expected in printed, f"{step}: expected {expected!r} in\n{printed}"
    return megabytes


revision = ["Fresh     0 ", "Revised   12,918 in place of 12,918\n", "Cut       0\n", "= 1,097,747"]
check("joining and renaming the heroine", [numbered(BOOK), {"all.txt": renamed(BOOK)}], *revision)
check(
    "joining under a title",
    [numbered(BOOK), {"all.txt": "渡口\n" + "".join(BOOK)}],
    "Fresh     2 ",
    "Revised   0 in place of 0\nCut       0\n",
)


# However it's done, twice the book takes about twice the memory. That's steadier than the time.
def ways(chapters):
    files, whole = numbered(chapters), renamed(chapters)
    drafts = {f"drafts/{name}": text for name, text in files.items()}
    return {
        "into a new file": [files, {"all.txt": whole}],
        "into the first chapter": [files, {"1.md": whole}],
        "deleting drafts too": [files | drafts, {"all.txt": whole}],
        "deleting the chapters afterward": [files, files | {"all.txt": whole}, {"all.txt": whole}],
        "deleting them long afterward": [files | {"all.txt": whole}, {"all.txt": whole}],
        "deleting them first": [files, {}, {"all.txt": whole}],
    }


halves = ways(BOOK[:150])
for way, states in ways(BOOK).items():
    half = count(*halves[way])[2]
    megabytes = check(way, states)
    assert megabytes < 2.5 * half, f"{way}: it took {half} MB, and then {megabytes}"

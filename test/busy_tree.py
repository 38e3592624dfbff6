#!/usr/bin/env python3
"""Surveys a tree on the real disk while several others are changing it."""
import os
import re
import threading
import time

from helpers import habits, read, write

SENTENCE = "Le ministère a été créé à Montréal.\n"


def fill(folder, count, contents):
    for number in range(count):
        write(f"{folder}/{number}", contents)


def move_to_and_fro(one, other):
    os.rename(one, other)
    time.sleep(0.01)
    os.rename(other, one)


def come_and_go(path):
    open(path, "w").close()
    time.sleep(0.01)
    os.remove(path)


def repeat(change, *paths):
    while not finished.wait(0.01):
        change(*paths)


fill("t/a", 3000, b"plain\n")
for place in ["t/m/deep/moved", "t/still", "t/z"]:
    fill(place, 5, SENTENCE.encode("latin1"))

finished = threading.Event()
for arguments in [(move_to_and_fro, "t/z", "t/zz"), (come_and_go, "t/y"),
                  (move_to_and_fro, "t/m/deep/moved", "t/a/moved")]:
    threading.Thread(target=repeat, args=arguments).start()

try:
    for run in range(30):
        out = f"out{run}"
        result = habits("--convert", out, "--to-utf8", "t", timeout=60)
        assert result.returncode == (1 if result.stderr else 0), result
        assert int(re.match(r"Examined ([\d,]+)", result.stdout)[1].replace(",", "")) >= 3005, result
        named = set(re.findall(r"(?:couldn't read|no copy of) (\S+):", result.stderr))
        for places, holders in [(["still"], []), (["z", "zz"], ["."]),
                                (["m/deep/moved", "a/moved"], ["m/deep", "a"])]:
            for number in range(5):
                paths = [f"{place}/{number}" for place in places]
                copies = [f"{out}/{path}" for path in paths if os.path.exists(f"{out}/{path}")]
                assert all(read(copy) == SENTENCE.encode() for copy in copies)
                assert copies or holders and named & {*paths, *places, *holders}, (paths, result)
finally:
    finished.set()

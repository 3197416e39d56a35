#!/usr/bin/env python3
"""Completes paths in random folders of names that differ in case, with readline heeding it or not."""
import os
import random
import re
import shlex
import shutil

from program import check_enough_tried, tried
from terminal import Bash

# Each is the ways to spell one letter. The third k, a Kelvin sign, has more bytes than the others.
LETTERS = ["aA", "aA", "bB", "éÉ", "kK\u212a", "$", "&", "[", ":"]
PLACES = [("t ", "file"), ("t --in=", "file"), ("t --out=", "folder"), ("t -- >", "file")]


def respelled(text, rng):
    return "".join(rng.choice(next(ways for ways in LETTERS if char in ways)) for char in text)


def fill_folder(rng):
    """Returns the names in home/in, with a slash after each folder's."""
    shutil.rmtree("home/in")
    os.mkdir("home/in")
    stem = "".join(ways[0] for ways in rng.choices(LETTERS, k=rng.randint(1, 3)))
    ends = rng.choices(["", "", "a", "b", "$", "&"], k=rng.randint(1, 3))
    names = sorted({respelled(stem + end, rng) for end in ends})
    names = [name + rng.choice(["", "/"]) for name in names]
    for name in names:
        os.mkdir(f"home/in/{name}") if name.endswith("/") else open(f"home/in/{name}", "w").close()
    return names


def check(bash, names, fold, rng):
    (start, kind), quote = rng.choice(PLACES), rng.choice(["", "", "'", '"'])
    typed = respelled(rng.choice(names).rstrip("/")[: rng.randint(0, 4)], rng)
    matches = [name for name in names if fold(name).startswith(fold(typed))]
    matches = [name for name in matches if kind == "file" or name.endswith("/")]
    specials = {"": r"[$&[]", '"': r"\$", "'": "'"}[quote]
    keys = f"{start}{quote}in/" + re.sub(specials, r"\\\g<0>", typed)
    if keys.endswith("&") and not quote:
        return  # Bash doesn't ask the script there.

    line = bash.line_after(keys + "\t")
    is_open = line.count(quote) % 2 if quote else False
    word = shlex.split(line.removeprefix(start).replace("\\$", "$") + quote * is_open)[0]
    inserted, case = word.removeprefix("in/"), (keys, line, names)

    # Readline can't respell what comes before an unquoted colon.
    kept = "" if quote else typed[: typed.rfind(":") + 1]
    if len(matches) > 1:
        assert fold(inserted).startswith(fold(typed)) and not inserted.endswith("/"), case
        assert all(fold(name).startswith(fold(inserted)) for name in matches), case
        assert inserted == typed or any(name.startswith(inserted) for name in matches), case
        if not line.endswith("\\&"):
            assert sorted(bash.listed(line)) == sorted(matches), case
        if line == keys:
            assert sorted(bash.listed(keys, by="\t\t")) == sorted(matches), case
        tried["several matches"] += 1
    elif matches and matches[0].startswith(kept):
        assert inserted == matches[0], case
        tried["one match, as typed" if inserted.startswith(typed) else "one match, respelled"] += 1
    else:
        assert line == keys, case
        tried["nothing to insert"] += 1


rng = random.Random(0)
os.makedirs("home/in")
with Bash("home") as bash:
    bash.load("command t\n option --in F file\n option --out D folder\n argument F file")
    for _ in range(300):
        names = fill_folder(rng)
        for setting, fold in [("on", str.lower), ("off", str)]:
            bash.enter(f"bind 'set completion-ignore-case {setting}'")
            for _ in range(3):
                check(bash, names, fold, rng)
check_enough_tried(
    "several matches", "one match, as typed", "one match, respelled", "nothing to insert"
)

#!/usr/bin/env python3
"""Gives examples random words that have a ~, and asks bash and sh what they make of each one.

Such a word has to pass for a choice exactly when both shells leave it alone.
"""
import os
import random
import re
import shlex
import subprocess

from program import check_enough_tried, complaint_about, tried

STARTS = ["", "", "~", "~", "k=", "k=~", "_1+=", "k++=", "1=", "k-=", "é=", "'k'=", "k\\=", "="]
PIECES = [*"~~~//::==", *"k1é+-.@_,%^#]}", "=~", ":~", "root"]
QUOTED = ["''", '""', "\\~", "\\:", "\\/", "':~/'", '":~"', "'\"'", '"\\":~/"', "\\\\"]


def draw_word(rng):
    pieces = rng.choices(PIECES * 2 + QUOTED, k=rng.randint(0, 5))
    return rng.choice(STARTS) + "".join(pieces)


def are_left_alone(shell, words):
    # Any name may be a user's on some machine, as root is here.
    words = [re.sub(r"~[\w.@+-]+", "~root", word) for word in words]
    script = "".join(f"printf '%s\\n' {word}\n" for word in words)
    settings = {"PATH": os.environ["PATH"], "HOME": "/a home"}
    passed = subprocess.check_output([shell], input=script, env=settings, text=True).splitlines()
    return [[value] == shlex.split(word) for value, word in zip(passed, words, strict=True)]


rng = random.Random(0)
words = sorted({word for _ in range(5000) if "~" in (word := draw_word(rng))})
# A comment is no word, and a value that begins with a dash has to be attached.
words = [word for word in words if word[0] != "#" and shlex.split(word)[0][0] != "-"]
for word, *verdicts in zip(words, are_left_alone("bash", words), are_left_alone("sh", words)):
    choice = shlex.split(word)[0]
    complaint = complaint_about(f"command t\n option -o V={choice}|x\n example: t -o {word}")
    if all(verdicts):
        assert complaint is None, (word, complaint)
        tried["left alone"] += 1
    else:
        assert complaint and "quote the word" in complaint, (word, complaint)
        tried["replaced"] += 1
check_enough_tried("left alone", "replaced")

#!/usr/bin/env python3
"""Compares what Tab offers in a real bash with what `suggest` prints, for random tools and lines."""
import os
import re
import shlex

from program import for_each_tool, is_valid, output, tried
from suggestion_model import draw_words
from terminal import Bash

PATHS = {"placeholder": [], "file": ["x-file", "x-folder/"], "folder": ["x-folder/"]}


def escaped(word):
    return re.sub(r"([^\w=:-])", r"\\\1", word)


def awaits_value(words):
    """Whether the last word is an option that takes any next word as its value."""
    return output("suggest", "tool", "--", *words, "--").split("\t")[0] in PATHS


def compare(tool_name, words, rng):
    *earlier, typed = words
    rows = [row.split("\t") for row in output("suggest", "tool", "--", *words).splitlines()]
    is_attached = re.match("--.*=", typed) and "--" not in earlier and not awaits_value(earlier)
    lead, text = re.match("(.*?=)(.*)" if is_attached else "()(.*)", typed).groups()
    offers = [
        offer for kind, word, _ in rows for offer in PATHS.get(kind, [word]) if offer.startswith(text)
    ]

    written = [rng.choice([shlex.quote(word), escaped(word) or '""']) for word in earlier]
    line = " ".join([tool_name, *written, escaped(typed)])
    if len(offers) == 1:
        assert bash.received(line + "\t") == earlier + [lead + offers[0]], (line, offers)
    else:
        assert sorted(bash.listed(line)) == sorted(offers), (line, offers)
    if not offers:
        assert bash.received(line + "\t.") == earlier + [typed + "."], line
    tried[rows[0][0] if offers else "nothing"] += 1
    return offers


def check_tangle(rng):
    """Gives one command more required choices than the model does, and types until none fits."""
    names = [f"-{letter}" for letter in "abcdefghijklmn"]
    lines = ["command tangle"] + [f" option {o}{' hidden' * (rng.random() < 0.1)}" for o in names]
    for kind, size in [("one-of", 3)] * 4 + [("exclusive", 2)] * 8:
        lines.append(" ".join(["", kind, *rng.sample(names, size)]))
        if not is_valid("\n".join(lines)):
            lines.pop()
    bash.load("\n".join(lines))
    words = [rng.choice(names)]
    while offers := compare("tangle", words + ["-"], rng):
        words.append(rng.choice(offers))


def check(tool, rng):
    bash.load(tool.text(rng))
    bash.enter(f"bind 'set completion-ignore-case {rng.choice(['on', 'off'])}'")
    for _ in range(15):
        compare(tool.name, draw_words(tool, rng), rng)
    if rng.random() < 0.3:
        check_tangle(rng)


os.makedirs("home/x-folder")
open("home/x-file", "w").close()
with Bash("home") as bash:
    for_each_tool(check)

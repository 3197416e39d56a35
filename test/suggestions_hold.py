#!/usr/bin/env python3
"""Judges what the built program suggests, by finishing each line and reading it with getopt."""
from model import OLD_NAMES
from program import for_each_tool, is_valid, output, tried
from suggestion_model import draw_words, rows_that_fit


def check(tool, rng):
    assert is_valid(tool.text(rng))
    for _ in range(40):
        words = draw_words(tool, rng)
        rows = rows_that_fit(tool, words)
        printed = output("suggest", "tool", "--", *words)
        assert printed == "".join("\t".join(row) + "\n" for row in rows), (words, printed, rows)
        tried[rows[0][0] if rows else "nothing"] += 1
        tried["rows after an old name"] += bool(rows) and any("--" + x in words[:-1] for x in OLD_NAMES)
        tried["rows after --"] += bool(rows) and "--" in words[:-1]
        tried["rows after ="] += bool(rows) and words[-1].startswith("--") and "=" in words[-1]


for_each_tool(check)

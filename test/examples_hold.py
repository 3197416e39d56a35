#!/usr/bin/env python3
"""Judges which examples the built program accepts, by real shells and Python's getopt."""
import os
import re
import shlex
import shutil
import subprocess

from model import CHOICES, VALUES
from program import for_each_tool, is_valid, tried

SHELLS = [shell for shell in ["sh", "bash"] if shutil.which(shell)]

QUOTINGS = [
    shlex.quote,
    lambda word: '"' + re.sub(r'([$"\\])', r"\\\1", word) + '"',
    lambda word: re.sub(r"(\W)", r"\\\1", word) or "''",
]


def passed_by(shell, text):
    """Returns the words that reach the tool, in a folder where wildcards have files to match."""
    script = 'printf "%s\\n" ' + text
    settings = {"PATH": os.environ["PATH"], "HOME": "/a home"}
    printed = subprocess.check_output([shell, "-c", script], cwd="files", env=settings, text=True)
    return printed.splitlines()


def damaged(words, command, rng):
    """Drops, repeats or replaces one word, or adds an option of this command or one above it."""
    at = rng.randrange(len(words))
    names = [name for above in command.lineage for o in above.own for name in o.all_names]
    other, option = rng.choice(VALUES + CHOICES), rng.choice(names or ["-q"])
    replacement = rng.choice([[], [words[at]] * 2, [other], [words[at], option]])
    return words[:at] + replacement + words[at + 1 :]


def is_accepted(tool, command, text, rng):
    command.examples = [("", text)]
    description = tool.text(rng)
    command.examples = []
    return is_valid(description)


def check_quoted(tool, command, words, rng):
    """An example that's properly quoted is accepted exactly when it's valid."""
    text = " ".join(rng.choice(QUOTINGS)(word) for word in words)
    expected = command.accepts(words)
    assert is_accepted(tool, command, text, rng) == expected
    tried["valid examples" if expected else "invalid examples"] += 1
    check_renamed(tool, command, words, rng)


def check_renamed(tool, command, words, rng):
    """An example is just as valid with its old names, where they're whole, made main ones."""
    main = {old: option.long for option in command.options for old in option.old_names}
    parts = [word.partition("=") for word in words]
    renamed = [main.get(name, name) + equals + value for name, equals, value in parts]
    if renamed != words:
        expected = is_accepted(tool, command, shlex.join(renamed), rng)
        assert is_accepted(tool, command, shlex.join(words), rng) == expected
        tried[f"{'valid' if expected else 'invalid'} examples with an old name"] += 1


def check_unquoted(tool, command, words, rng):
    """With a word's quotes left off, it's only accepted if it's valid whatever a shell does."""
    for at, word in enumerate(words):
        if shlex.quote(word) == word:
            continue
        text = f"{shlex.join(words[:at])} {word} {shlex.join(words[at + 1 :])}"
        if not is_accepted(tool, command, text, rng):
            tried["unquoted words that were refused"] += 1
            continue
        tried["unquoted words that were accepted"] += 1
        for shell in SHELLS:
            passed = passed_by(shell, text)
            assert command.accepts(passed), passed
            assert passed == shlex.split(text) or "~" in word, passed


def check(tool, rng):
    for command in tool.tree():
        if command.is_group:
            continue
        words = command.valid_example(rng)
        check_quoted(tool, command, words, rng)
        check_unquoted(tool, command, words, rng)
        for _ in range(3):
            check_quoted(tool, command, damaged(words, command, rng), rng)
            given = rng.sample(command.options, min(rng.randint(0, 3), len(command.options)))
            check_quoted(tool, command, command.draw_example(given, rng), rng)


os.makedirs("files", exist_ok=True)
for name in "xy":
    open("files/" + name, "w").close()
for_each_tool(check)

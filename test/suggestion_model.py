"""Unfinished command lines, and what README.md says fits them.

A row only fits here if a whole valid line can be written out that begins with it.
"""
import functools

from model import CHOICES, VALUES


@functools.cache
def allowed_sets(command):
    return command.combinations(command.options)


def any_word(value):
    return (value.choices or ["x"])[0]


def as_one_word(option):
    return option.name + ("=" * bool(option.long) + any_word(option.value) if option.value else "")


def can_finish(command, words):
    """Whether visible options and operands can be added to make the line valid."""
    if not (reading := command.read(words)):
        return False
    uses, operands = reading
    given = {option for option, _ in uses}
    rest = [any_word(argument.value) for argument in command.arguments[len(operands) :]]
    allowed = allowed_sets(command)
    return any(
        command.accepts(words + [as_one_word(option) for option in goal - given] + rest, allowed)
        for goal in allowed
        if given <= goal and goal - given <= set(command.visible())
    )


def value_rows(command, holder, typed, line_with):
    if not holder.value or "hidden" in holder.traits:
        return []
    value = holder.value
    trials = [(word, word) for word in value.choices if word.startswith(typed)]
    return [
        (value.kind, word, holder.summary)
        for word, trial in (trials if value.choices else [(value.name, "x")])
        if can_finish(command, line_with(trial))
    ]


def option_rows(command, line, typed):
    def next_words(option):
        return [[word] for word in option.value.choices or ["x"]] if option.value else [[]]

    return [
        ("option", option.name, option.summary)
        for option in command.visible()
        if option.name.startswith(typed)
        and any(can_finish(command, line + [option.name] + more) for more in next_words(option))
    ]


def option_given(command, line_with):
    """Returns the option that would take a word in this place as its value, if any."""
    uses, _ = command.read(line_with("probe")) or ([], [])
    return next((option for option, value in uses if value == "probe"), None)


def rows_that_fit(tool, words):
    *earlier, typed = words
    line, command = tool.path + earlier, tool
    for below in tool.tree():
        if line[: len(below.path)] == below.path:
            command = below

    if line == command.path and command.subcommands and not typed.startswith("-"):
        subcommands = [sub for sub in command.subcommands if sub.name.startswith(typed)]
        return [("command", sub.name, sub.summary) for sub in subcommands]
    if command.is_group:
        return []

    name, equals, text = typed.partition("=")
    separate = lambda word: line + [word]
    attached = lambda word: line + [f"{name}={word}"]
    if "--" not in earlier:
        if option := option_given(command, separate):
            return value_rows(command, option, typed, separate)
        if name.startswith("--") and equals and (option := option_given(command, attached)):
            return value_rows(command, option, text, attached)
        if typed.startswith("-"):
            return option_rows(command, line, typed)

    _, operands = command.read(line) or ([], [])
    for at, argument in enumerate(command.arguments):
        if at == len(operands) or (at < len(operands) and "repeatable" in argument.traits):
            return value_rows(command, argument, typed, separate)
    return [] if "--" in earlier else option_rows(command, line, typed)


def draw_words(tool, rng):
    """Cuts a line short. It may have hidden options, options that clash, or a stray word."""
    command = rng.choice(tool.tree())
    chosen = rng.choice(allowed_sets(command) or [set()])
    given = [option for option in command.options if option in chosen]
    given += [option for option in command.options if rng.random() < 0.05]
    words = command.draw_example(given, rng)[1:]
    if rng.random() < 0.2:
        words.insert(rng.randint(0, len(words)), rng.choice(VALUES + CHOICES + ["--"] * 9))
    *earlier, last = (words + [""])[: rng.randint(0, len(words)) + 1]
    name, equals, _ = last.partition("=")
    return earlier + [rng.choice(["", "-", name + equals, last[: rng.randint(0, len(last))]])]

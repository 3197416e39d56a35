"""Random descriptions, and what README.md and NOTES.md say that they allow.

This shares nothing with the program, and works another way. A rule stays where it was written and
is never handed down, and what's allowed is found by trying every combination.
"""
import functools
import getopt
import itertools
import re

LONG_NAMES = "all allow all-in color colour dry-run dry_all dry debug depth format v".split()
OLD_NAMES = "al allowed all-out col colors dry-runs deb form verbose x hush hushed".split()
LETTERS = "aAbcdv1xyz"
COMMAND_NAMES = ["a", "b", "a-b", "html", "tool"]
CHOICES = ["air", "airmail", "sea", "a=b", "<b>", "é", "~", "a=~", "?", "[x]", "a\\b"]
CHOICES += ["Air", "1", "K=v", "k=V", "K=", "=V", "V..."]  # Each is nearly in capitals.
DASHED = ["-", "--", "-1", "--all"]  # Only an option can have these choices.
CAPITALS = ["GET", "H:P", "UTF-8", "K=V", "K=V=A/B,C@D_2"]
VALUES = ["x", "two words", "it's", "$HOME", "<b>", "", "-", "-5", '"', "#1", "*", "{a,b}", "~/x"]
VALUES += ["A=1", "a=b=c", "="]
WORDS = "a the parcel déjà --dry-run note: <b> &amp; it's $HOME # | \\ (aside)".split()


def draw_text(rng):
    return " ".join(rng.choices(WORDS, k=rng.choice([0, 1, 3, 20])))


def entry(head, text):
    return f"{head}: {text}" if text else head


class WholeWord(str):
    """A word of a command line. A value that getopt cuts out of one is a plain str."""


class Value:
    """A placeholder, which may have choices."""

    def __init__(self, rng, name, choices=CHOICES):
        # Capitals after a = are part of the name, unless they're in a list of several choices.
        count = rng.choice([0, 0, 1, 2, 3])
        self.choices = rng.sample(choices + CAPITALS * (count > 1), count)
        self.name = f"{name}={rng.choice(CAPITALS)}" if count == 0 and rng.random() < 0.5 else name
        self.declaration = self.name + ("=" + "|".join(self.choices) if self.choices else "")
        self.kind = "choice" if self.choices else rng.choice(["placeholder", "file", "folder"])
        self.marks = [self.kind] * (self.kind in ["file", "folder"])

    def draw(self, rng):
        return rng.choice(self.choices or VALUES)

    def fits(self, word):
        return not self.choices or word in self.choices


class Option:
    def __init__(self, rng, owner, letter, long, spare_names):
        self.owner, self.summary = owner, draw_text(rng)
        self.names = rng.choice([[letter], [long], [long], [letter, long], [letter, long]])
        self.name = self.names[-1]
        self.letter = letter if letter in self.names else ""
        self.long = long if long in self.names else ""
        count = min(rng.choice([0, 0, 1, 1, 3]), len(spare_names)) if self.long else 0
        self.old_names = [spare_names.pop() for _ in range(count)]
        self.longs = [long] * bool(self.long) + self.old_names
        self.all_names = self.names + self.old_names
        has_value = rng.random() < 0.3
        self.value = Value(rng, rng.choice(["V", "H:P"]), CHOICES + DASHED) if has_value else None
        odds = {"inherited": 0.6, "hidden": 0.1, "required": 0.05, "repeatable": 0.2}
        self.traits = [trait for trait in odds if rng.random() < odds[trait]]

    def declaration(self, rng):
        words = self.all_names + self.traits
        words += [self.value.declaration] + self.value.marks if self.value else []
        longs = iter(self.longs)  # Only these have to stay in order.
        words = [next(longs) if w in self.longs else w for w in rng.sample(words, len(words))]
        return entry(" ".join(["option"] + words), self.summary)


class Argument:
    def __init__(self, rng, name, is_optional, is_last):
        self.value, self.summary = Value(rng, name), draw_text(rng)
        self.traits = ["optional"] * is_optional + ["repeatable"] * (is_last and rng.random() < 0.4)

    def declaration(self):
        words = ["argument", self.value.declaration] + self.value.marks + self.traits
        return entry(" ".join(words), self.summary)


class Command:
    """Draws a command, and a tree of `depth` levels under it."""

    def __init__(self, rng, name, parent, depth):
        self.lineage = (parent.lineage if parent else []) + [self]
        self.name = name
        self.path = [command.name for command in self.lineage]
        self.title = " ".join(self.path)
        self.is_group = depth > 0 and rng.random() < 0.3
        self.summary = draw_text(rng)
        self.about = [text for _ in range(2) if (text := draw_text(rng))]
        self.examples = []  # Each is a caption and a command line.

        # A name from above is free again if its option isn't inherited.
        inherited = [
            option
            for above in reversed(self.lineage[:-1])
            for option in above.own
            if above.is_group or "inherited" in option.traits
        ]
        taken = {name for option in inherited for name in option.all_names}
        count = rng.randint(0, 9 - len(inherited))
        letters = rng.sample(["-" + x for x in LETTERS if "-" + x not in taken], count)
        longs = rng.sample(["--" + x for x in LONG_NAMES if "--" + x not in taken], count)
        spare_names = ["--" + x for x in OLD_NAMES if "--" + x not in taken]
        rng.shuffle(spare_names)
        self.own = [Option(rng, self, *names, spare_names) for names in zip(letters, longs)]
        self.options = self.own + inherited

        sizes = rng.choices([2, 2, 2, 2, 3, 3, 4], k=rng.randint(0, 3 if depth else 7))
        self.rules = [
            ("one-of" if rng.random() < 0.2 else "exclusive", rng.sample(self.options, size))
            for size in sizes
            if size <= len(self.options)
        ]

        count = 0 if depth else rng.randint(0, 3)
        required = rng.randint(0, count)
        self.arguments = [
            Argument(rng, f"ARG{at}", at >= required, at == count - 1) for at in range(count)
        ]

        names = rng.sample(COMMAND_NAMES, rng.choice([1, 1, 2]) if depth else 0)
        depths = [depth - 1, 0]
        self.subcommands = [Command(rng, name, self, left) for name, left in zip(names, depths)]

    def tree(self):
        return [self] + [command for sub in self.subcommands for command in sub.tree()]

    def visible(self):
        return [] if self.is_group else [o for o in self.options if "hidden" not in o.traits]

    def combinations(self, options):
        """Returns each set of these options that the description allows."""
        rules = [rule for command in self.lineage for rule in command.rules]
        rules += [("one-of", [option]) for option in self.options if "required" in option.traits]
        limits = [
            (set(members), kind == "one-of" and set(members) <= set(self.options))
            for kind, members in rules
        ]
        sizes = range(len(options) + 1)
        subsets = (frozenset(s) for size in sizes for s in itertools.combinations(options, size))
        return [
            given
            for given in subsets
            if all(fewest <= len(given & members) <= 1 for members, fewest in limits)
        ]

    def is_usable(self):
        """Whether it can be run and each option can be given, with and without the hidden ones."""
        return self.is_group or all(
            (allowed := self.combinations(options)) and set().union(*allowed) == set(options)
            for options in [self.options, self.visible()]
        )

    def relax(self, rng):
        """Drops one of the rules or required options that this command is subject to."""
        limits = [(command.rules, rule) for command in self.lineage for rule in command.rules]
        limits += [(o.traits, "required") for o in self.options if "required" in o.traits]
        holder, limit = rng.choice(limits)
        holder.remove(limit)

    def text(self, rng):
        return "\n".join(self.lines(rng))

    def lines(self, rng):
        """Writes the description, with the different kinds of entry mixed in any order."""
        kinds = [
            [[option.declaration(rng)] for option in self.own],
            [[argument.declaration()] for argument in self.arguments],
            [
                [" ".join([kind] + [rng.choice(option.all_names) for option in members])]
                for kind, members in self.rules
            ],
            [["about: " + text.replace(" the ", "\n| the ")] for text in self.about],
            [[f"example {caption}: {text}"] for caption, text in self.examples],
            [sub.lines(rng) for sub in self.subcommands],
        ]
        turns = [entries for entries in kinds for _ in entries]
        rng.shuffle(turns)
        body = [line for entries in turns for line in entries.pop(0)]
        heading = entry(f"{'group' if self.is_group else 'command'} {self.name}", self.summary)
        return [heading] + ["  " + line for line in body]

    def operand_counts(self):
        """How many operands it takes, where a repeatable argument is given twice at most."""
        fewest = sum("optional" not in argument.traits for argument in self.arguments)
        most = sum(1 + ("repeatable" in argument.traits) for argument in self.arguments)
        return range(fewest, most + 1)

    def argument_at(self, at):
        return self.arguments[min(at, len(self.arguments) - 1)]

    def begun_by(self, typed):
        return [o for o in self.options if any(long.startswith(typed) for long in o.longs)]

    def abbreviation(self, option):
        for size in range(3, len(option.long)):
            typed = option.long[:size]
            if self.begun_by(typed) == [option] and typed[-1] not in "-_":
                return typed
        return ""

    def draw_example(self, given, rng):
        """Spells these options and some operands in any of getopt's ways, not all of them valid."""
        words = []
        for option in rng.sample(given, len(given)):
            name = rng.choice(option.all_names)[: rng.randint(3, 9) if rng.random() < 0.3 else None]
            value = [option.value.draw(rng)] if option.value else []
            if value and rng.random() < 0.5:
                name += "=" * (len(name) > 2) + value.pop()
            if words and re.fullmatch(r"-\w+", words[-1]) and name[1] != "-" and rng.random() < 0.7:
                name = words.pop() + name[1:]
            words += [name] + value

        count = rng.choice(self.operand_counts())
        operands = [self.argument_at(at).value.draw(rng) for at in range(count)]
        cut = rng.randint(0, count)
        return self.path + operands[:cut] + words + ["--"] * (rng.random() < 0.2) + operands[cut:]

    def valid_example(self, rng):
        allowed = self.combinations(self.visible())
        while True:
            chosen = rng.choice(allowed)
            given = [option for option in self.options if option in chosen]
            given += [o for o in given if "repeatable" in o.traits and rng.random() < 0.5]
            if self.accepts(words := self.draw_example(given, rng)):
                return words

    @functools.cached_property
    def spellings(self):
        """Maps each way to type a name to its option.

        Python's getopt can't be told that two names are one option, so it's given these in full.
        """
        longs = [long for option in self.options for long in option.longs]
        cuts = [long[:size] for long in longs for size in range(3, len(long))]
        clear = {cut: found[0] for cut in cuts if len(found := self.begun_by(cut)) == 1}
        return clear | {name: option for option in self.options for name in option.all_names}

    def read(self, words):
        """Returns the options with their values, and the operands, or None for a mistake."""
        letters = "".join(o.letter[1] + ":" * bool(o.value) for o in self.options if o.letter)
        longs = [n[2:] + "=" * bool(o.value) for n, o in self.spellings.items() if n[1] == "-"]
        if words[: len(self.path)] != self.path:
            return None
        rest = [WholeWord(word) for word in words[len(self.path) :]]
        try:
            pairs, operands = getopt.gnu_getopt(rest, letters, longs)
        except getopt.GetoptError:
            return None
        # getopt would take the next option as a forgotten value, which an example may not rely on.
        if any(isinstance(value, WholeWord) and re.match("-.", value) for _, value in pairs):
            return None

        uses = [(self.spellings[name], value) for name, value in pairs]
        return uses, operands

    def accepts(self, words, allowed=None):
        """Whether it's a valid line. The sets of options that are allowed default to an example's."""
        if not (reading := self.read(words)):
            return False
        uses, operands = reading
        given = [option for option, _ in uses]
        has_no_limit = any("repeatable" in argument.traits for argument in self.arguments)
        return (
            set(given) in (allowed or self.combinations(self.visible()))
            and all(given.count(option) == 1 or "repeatable" in option.traits for option in given)
            and all(option.value.fits(value) for option, value in uses if option.value)
            and len(operands) >= self.operand_counts()[0]
            and (has_no_limit or len(operands) <= len(self.arguments))
            and all(self.argument_at(at).value.fits(word) for at, word in enumerate(operands))
        )


def draw_tool(rng):
    return Command(rng, rng.choice(["tool", "tool.v2"]), None, rng.choice([0, 1, 1, 2, 3, 5]))

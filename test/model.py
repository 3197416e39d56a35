"""Random descriptions, and what README.md and NOTES.md say that they allow.

This shares nothing with the program, and works another way. A rule stays where it was written and
is never handed down, and what's allowed is found by trying every combination.
"""
import getopt
import itertools

LONG_NAMES = "all allow all-in color colour dry-run dry debug depth force format".split()
COMMAND_NAMES = ["a", "b", "a-b", "html", "tool"]
VALUES = ["x", "two words", "it's", "$HOME", "<b>"]


class Option:
    def __init__(self, rng, owner, name):
        self.owner, self.name = owner, name
        self.value = "V" if rng.random() < 0.3 else None
        odds = {"inherited": 0.6, "hidden": 0.1, "required": 0.05}
        self.traits = [trait for trait in odds if rng.random() < odds[trait]]

    def declaration(self):
        return " ".join(filter(None, ["option", self.name, self.value, *self.traits]))


class Command:
    """Draws a command, and a tree of `depth` levels under it."""

    def __init__(self, rng, name, parent, depth):
        self.lineage = (parent.lineage if parent else []) + [self]
        self.name = name
        self.path = [command.name for command in self.lineage]
        self.title = " ".join(self.path)
        self.is_group = depth > 0 and rng.random() < 0.3
        self.examples = []

        # A name from above is free again if its option isn't inherited.
        inherited = [
            option
            for above in reversed(self.lineage[:-1])
            for option in above.own
            if above.is_group or "inherited" in option.traits
        ]
        taken = {option.name for option in inherited}
        free = [name for name in LONG_NAMES if "--" + name not in taken]
        count = rng.randint(0, 9 - len(inherited))
        self.own = [Option(rng, self, "--" + name) for name in rng.sample(free, count)]
        self.options = self.own + inherited

        sizes = rng.choices([2, 2, 2, 2, 3, 3, 4], k=rng.randint(0, 3 if depth else 7))
        self.rules = [
            ("one-of" if rng.random() < 0.2 else "exclusive", rng.sample(self.options, size))
            for size in sizes
            if size <= len(self.options)
        ]

        names = rng.sample(COMMAND_NAMES, rng.choice([1, 1, 2]) if depth else 0)
        depths = [depth - 1, 0]
        self.subcommands = [Command(rng, name, self, left) for name, left in zip(names, depths)]

    def tree(self):
        return [self] + [command for sub in self.subcommands for command in sub.tree()]

    def visible(self):
        return [] if self.is_group else [o for o in self.options if "hidden" not in o.traits]

    def combinations(self, options):
        """Returns each set of these options that the description allows."""
        rules = [rule for command in self.lineage for rule in command.rules]
        rules += [("one-of", [option]) for option in self.options if "required" in option.traits]
        limits = [
            (set(members), kind == "one-of" and set(members) <= set(self.options))
            for kind, members in rules
        ]
        sizes = range(len(options) + 1)
        subsets = (frozenset(s) for size in sizes for s in itertools.combinations(options, size))
        return [
            given
            for given in subsets
            if all(fewest <= len(given & members) <= 1 for members, fewest in limits)
        ]

    def is_usable(self):
        """Whether it can be run and each option can be given, with and without the hidden ones."""
        return self.is_group or all(
            (allowed := self.combinations(options)) and set().union(*allowed) == set(options)
            for options in [self.options, self.visible()]
        )

    def relax(self, rng):
        """Drops one of the rules or required options that this command is subject to."""
        limits = [(command.rules, rule) for command in self.lineage for rule in command.rules]
        limits += [(o.traits, "required") for o in self.options if "required" in o.traits]
        holder, limit = rng.choice(limits)
        holder.remove(limit)

    def lines(self, rng):
        """Writes the description, with the different kinds of entry mixed in any order."""
        kinds = [
            [[option.declaration()] for option in self.own],
            [[" ".join([kind] + [o.name for o in members])] for kind, members in self.rules],
            [["example: " + text] for text in self.examples],
            [sub.lines(rng) for sub in self.subcommands],
        ]
        turns = [entries for entries in kinds for _ in entries]
        rng.shuffle(turns)
        body = [line for entries in turns for line in entries.pop(0)]
        heading = f"{'group' if self.is_group else 'command'} {self.name}"
        return [heading] + ["  " + line for line in body]

    def draw_example(self, given, rng):
        words = list(self.path)
        for option in self.options:
            if option in given:
                size = rng.randint(3, len(option.name)) if rng.random() < 0.3 else None
                words += [option.name[:size]] + [rng.choice(VALUES)] * bool(option.value)
        return words

    def accepts(self, words):
        longs = [option.name[2:] + "=" * bool(option.value) for option in self.options]
        try:
            pairs, operands = getopt.gnu_getopt(words[len(self.path) :], "", longs)
        except getopt.GetoptError:
            return False
        # getopt would take the next option as a forgotten value, which an example may not rely on.
        if any(value.startswith("-") for _, value in pairs):
            return False
        given = {o for o in self.options for name, _ in pairs if name == o.name}
        is_plain = not operands and len(given) == len(pairs)
        return is_plain and given in self.combinations(self.visible())


def draw_tool(rng):
    return Command(rng, rng.choice(["tool", "tool.v2"]), None, rng.choice([0, 1, 1, 2, 3, 5]))

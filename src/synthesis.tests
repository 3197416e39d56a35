import random

// Options are letters here. A rule is written "ab" if it's exclusive, and "ab!" if it's required.
fn rules_from(text: Str) -> List<Rule> {
  text.words().map(word => Rule {
    line: 1,
    options: word.trim_suffix("!").bytes.map(letter => Size(letter - 'a')),
    is_required: word.ends_with("!"),
  })
}

fn written(pattern: Pattern) -> Text {
  match pattern {
    :option(option) => "{Char(u8('a' + option))}"
    :optional(:choice(sides)) => "[{sides.map(side => written(side)).join(" | ")}]"
    :optional(inner) => "[{written(inner)}]"
    :sequence(parts) => parts.map(part => written(part)).join(" ")
    :choice(sides) => "({sides.map(side => written(side)).join(" | ")})"
  }
}

fn lines_for(count: Size, rules: Str) -> List<Text> {
  usage_lines(rules_from(rules), count, BitSet.new().complement(count)).map(line => written(line))
}

test "brackets and bars" {
  expect lines_for(0, "") == [""]
  expect lines_for(3, "b!") == ["[a] b [c]"]
  expect lines_for(4, "abc") == ["[a | b | c] [d]"]
  expect lines_for(4, "ab! cd") == ["(a | b) [c | d]"]
  expect lines_for(3, "ab ac") == ["[a | [b] [c]]"]
  expect lines_for(3, "ab! ac") == ["(a | b [c])"]
  expect lines_for(4, "ab! cd! ac bd") == ["(a d | b c)"]
}

test "a chain of four takes two lines" {
  expect lines_for(4, "ab bc cd") == ["[a] [c | d]", "b [d]"]
}

test "rules that can't be met have no lines" {
  expect lines_for(2, "a! b! ab").is_empty()
  expect lines_for(3, "ab! bc! ac!").is_empty()
}

// The model holds a combination as one bit for each option, and tries them all.
fn allowed_combinations(rules: [Rule], count: Size, shown: BitSet) -> Set<Int> {
  var allowed = Set<Int>()
  for bits in 0..1 << count {
    is_shown = BitSet.of_words([u64(bits)]).list().all(option => shown.has(option))
    is_allowed = rules.all(rule => {
      given = rule.options.count(option => ((bits >> option) & 1) == 1)
      given == 1 or (given == 0 and not rule.is_required)
    })

    if is_shown and is_allowed { allowed.add(bits) }
  }

  allowed
}

fn readings(pattern: Pattern) -> List<Int> {
  match pattern {
    :option(option) => [1 << option]
    :optional(inner) => readings(inner) + [0]
    :choice(sides) => sides.flat_map(side => readings(side))
    :sequence(parts) => {
      var all: List<Int> = [0]
      for part in parts {
        more = readings(part)
        if all.any(a => more.any(b => (a & b) != 0)) { panic("an option can be given twice") }
        all = all.flat_map(a => more.map(b => a | b))
      }

      all
    }
  }
}

fn expect_exact_lines(rules: [Rule], count: Size, shown: BitSet) {
  lines = usage_lines(rules, count, shown)
  expect Set.of(lines.flat_map(line => readings(line))) == allowed_combinations(rules, count, shown)
}

test "the lines are exact for every way that five options can conflict" {
  pairs = "ab ac ad ae bc bd be cd ce de".words().list()
  for bits in 0..1024 {
    chosen = BitSet.of_words([u64(bits)]).list().map(at => pairs[at]).join(" ")
    for demands in ["", "a!", "ab!", "ab! cd!", "abc! ce!"] {
      expect_exact_lines(rules_from("{chosen} {demands}"), 5, BitSet.new().complement(5))
    }
  }
}

test "the lines are exact for random rules, with some options hidden" (seed: u64) {
  var rng = random.new(seed)
  for _ in 0..10 {
    var rules = List<Rule>()
    for _ in 0..rng.below(12) {
      options = Set.of(List.filled_by(2 + rng.below(2), _ => Size(rng.below(9)))).keys()
      rules.push(Rule { line: 1, options, is_required: rng.below(5) == 0 })
    }

    expect_exact_lines(rules, 9, BitSet.of([Size(rng.below(18))]).complement(9))
  }
}

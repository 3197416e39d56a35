import random

// Options are letters here. A rule is written "ab" if it's exclusive, and "ab!" if it's required.
fn rules_from(text: Str) -> List<Rule> {
  text.words().map(word => Rule {
    line: 1,
    options: word.trim_suffix("!").bytes.map(letter => Size(letter - 'a')),
    is_required: word.ends_with("!"),
  })
}

fn written(pattern: Pattern) -> Text {
  match pattern {
    :option(option) => "{Char(u8('a' + option))}"
    :optional(:choice(sides)) => "[{sides.map(side => written(side)).join(" | ")}]"
    :optional(inner) => "[{written(inner)}]"
    :sequence(parts) => parts.map(part => written(part)).join(" ")
    :choice(sides) => "({sides.map(side => written(side)).join(" | ")})"
  }
}

fn lines_for(count: Size, rules: Str) -> List<Text> {
  usage_lines(rules_from(rules), count, BitSet.new().complement(count)).map(line => written(line))
}

test "brackets and bars" {
  expect lines_for(0, "") == [""]
  expect lines_for(3, "b!") == ["[a] b [c]"]
  expect lines_for(4, "abc") == ["[a | b | c] [d]"]
  expect lines_for(4, "ab! cd") == ["(a | b) [c | d]"]
  expect lines_for(3, "ab ac") == ["[a | [b] [c]]"]
  expect lines_for(3, "ab! ac") == ["(a | b [c])"]
  expect lines_for(4, "ab! cd! ac bd") == ["(a d | b c)"]
}

test "a chain of four takes two lines" {
  expect lines_for(4, "ab bc cd") == ["[a] [c | d]", "b [d]"]
}

test "options that conflict alike are split together" {
  expect lines_for(6, "abc bcde def") == ["[a] [d | e | f]", "(b | c) [f]"]
}

test "a knot that the required choices undo takes one line" {
  expect lines_for(5, "ab! bc! cd! de!") == ["(a c e | b d)"]
}

test "many knots don't multiply without end" {
  expect lines_for(12, "ab bc cd ef fg gh ij jk kl") == [
    "[a] [c | d] [e] [g | h] [[i] [k | l] | j [l]]",
    "[a] [c | d] f [h] [[i] [k | l] | j [l]]",
    "b [d] [e] [g | h] [[i] [k | l] | j [l]]",
    "b [d] f [h] [[i] [k | l] | j [l]]",
  ]
}

test "two knots multiply to six lines, and no further" {
  expect lines_for(9, "ab bc cd de ea fg gh hi").size == 3 * 2
  expect lines_for(10, "ab bc cd de ea fg gh hi ij jf").size == 3
}

test "a knot is cut where that leaves the fewest lines" {
  expect lines_for(7, "ab bc cd de ef fg") == ["[[a] [c] | b] [[e] [g] | f]", "[a | b] d [f | g]"]
  expect lines_for(8, "ab bc cd de ef fg gh").size == 3
}

test "an unrelated option doesn't fold a large knot into one line" {
  rules = "aj al am an be bh bi bl ci dl ek fn gj gn hk hl hn il lm"
  alone = lines_for(14, rules)
  expect alone.size > max_multiplied_lines
  expect lines_for(15, rules) == alone.map(line => "{line} [o]")
}

test "rules that can't be met have no lines" {
  expect lines_for(2, "a! b! ab").is_empty()
  expect lines_for(3, "ab! bc! ac!").is_empty()
}

// The model holds a combination as one bit for each option, and tries them all.
fn allowed_combinations(rules: [Rule], count: Size, shown: BitSet) -> Set<Int> {
  var allowed = Set<Int>()
  for bits in 0..1 << count {
    is_shown = BitSet.of_words([u64(bits)]).list().all(option => shown.has(option))
    is_allowed = rules.all(rule => {
      given = rule.options.count(option => ((bits >> option) & 1) == 1)
      given == 1 or (given == 0 and not rule.is_required)
    })

    if is_shown and is_allowed { allowed.add(bits) }
  }

  allowed
}

fn readings(pattern: Pattern) -> List<Int> {
  match pattern {
    :option(option) => [1 << option]
    :optional(inner) => readings(inner) + [0]
    :choice(sides) => sides.flat_map(side => readings(side))
    :sequence(parts) => {
      var all: List<Int> = [0]
      for part in parts {
        more = readings(part)
        if all.any(a => more.any(b => (a & b) != 0)) { panic("an option can be given twice") }
        all = all.flat_map(a => more.map(b => a | b))
      }

      all
    }
  }
}

// One line that names each option once is enough, unless four options form a chain in which just
// the neighbors are ever seen together. Graphs with no such chain are known as cographs.
fn fits_one_line(allowed: Set<Int>, count: Size) -> Bool {
  var meets = List.filled(count, List.filled(count, false))
  for bits in allowed {
    given = BitSet.of_words([u64(bits)]).list()
    for a in given {
      for b in given { meets[a][b] = a != b }
    }
  }

  for a in 0..count {
    for b in 0..count {
      for c in 0..count {
        if not meets[a][b] or not meets[b][c] or meets[a][c] { continue }
        for d in 0..count {
          if meets[c][d] and not meets[a][d] and not meets[b][d] { return false }
        }
      }
    }
  }

  true
}

fn expect_exact_lines(rules: [Rule], count: Size, shown: BitSet) {
  lines = usage_lines(rules, count, shown)
  allowed = allowed_combinations(rules, count, shown)
  expect Set.of(lines.flat_map(line => readings(line))) == allowed

  mentions = lines.flat_map(line => line.mentions())
  expect (lines.size <= 1 and Set.of(mentions).size == mentions.size)
    == fits_one_line(allowed, count)

  conflicts = Conflicts.shown_by(lines, count)
  for a in 0..count {
    for b in 0..count {
      both = (1 << a) | (1 << b)
      expect conflicts.of[a].has(b) == (a != b and not allowed.any(bits => (bits & both) == both))
    }
  }
}

test "the lines are exact for every way that five options can conflict" {
  pairs = "ab ac ad ae bc bd be cd ce de".words().list()
  for bits in 0..1024 {
    chosen = BitSet.of_words([u64(bits)]).list().map(at => pairs[at]).join(" ")
    for demands in ["", "a!", "ab!", "ab! cd!", "abc! ce!"] {
      expect_exact_lines(rules_from("{chosen} {demands}"), 5, BitSet.new().complement(5))
    }
  }
}

test "the lines are exact for random rules, with some options hidden" (seed: u64) {
  var rng = random.new(seed)
  for _ in 0..10 {
    var rules = List<Rule>()
    for _ in 0..rng.below(12) {
      options = Set.of(List.filled_by(2 + rng.below(2), _ => Size(rng.below(9)))).keys()
      rules.push(Rule { line: 1, options, is_required: rng.below(5) == 0 })
    }

    expect_exact_lines(rules, 9, BitSet.of([Size(rng.below(18))]).complement(9))
  }
}

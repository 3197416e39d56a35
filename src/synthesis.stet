// Works out usage lines from rules.
//
// Options that don't affect each other stand side by side, and sets that exclude each other
// completely get a bar between them. What divides in neither way is a *knot*, such as four options
// that each exclude the next. No line can show a knot without naming an option twice, so it's split
// into the lines without some options and the lines with them.
import bitset { BitSet }
import ./conflicts { Conflicts, difference, intersection }
import ./pattern { Pattern, draws_from, follows_rules, is_safe, keeps_to, shows }
import ./rules { Rule }

const smallest_knot = 4

// Independent knots multiply each other's lines. Past this many, a knot stays inside its line.
const max_multiplied_lines = 6

// Returns lines that permit every allowed combination of the options in `shown`, and no other.
// There are no lines if the rules can't be met with those options.
pub fn usage_lines(rules: [Rule], option_count: Size, shown: BitSet) -> List<Pattern> {
  claim every line in result { is_safe(line, rules) and draws_from(line, shown) }
  claim every line in result {
    every option: Size {
      if shows(line, option) { shown.has(option) }
    }
  }

  demands = rules.filter(rule => rule.is_required).map(rule => BitSet.of(rule.options))
  var lines = solve(Conflicts.stated_by(rules, option_count), shown, demands)

  // A knot may only seem to be one. The first answer shows which options can be used at all and
  // every conflict between them, and with those, one line is found whenever one is enough.
  usable = BitSet.of(lines.flat_map(line => line.mentions()))
  if not demands.is_empty() and length(lines) > (usable.count(), 1) {
    retried = solve(Conflicts.shown_by(lines, option_count), usable, demands)
    if length(retried) < length(lines) { lines = retried }
  }

  if not lines.all(line => follows_rules(line, rules)) { panic("a usage line breaks a rule") }
  if not lines.all(line => keeps_to(line, shown)) { panic("a usage line has an extra option") }
  lines
}

fn length(lines: [Pattern]) -> (Int, Int) { (lines.sum(line => line.mentions().size), lines.size) }

// One option from each of the `demands` has to be given. A demand's options all conflict with each
// other, so they never end up in different independent sets.
fn solve(conflicts: Conflicts, options: BitSet, demands: [BitSet]) -> List<Pattern> {
  if demands.any(demand => not demand.has_any(options)) { return [] }
  if options.is_empty() { return [:sequence([])] }
  if options.list() is [only] {
    return [if demands.is_empty() { :optional(:option(only)) } else { :option(only) }]
  }

  independent = conflicts.independent_sets(options)
  if independent.size > 1 {
    return side_by_side(
      independent.map(set => solve(conflicts, set, demands.filter(demand => demand.has_any(set))))
    )
  }

  rivals = conflicts.rival_sets(options)
  if rivals.size > 1 {
    return with_bars(rivals.map(set => solve(conflicts, set, demands)))
  }

  // An option that leaves no way to meet a demand is never given, and the knot may go with it.
  for demand in demands {
    unusable = conflicts.excluded_by_all(intersection(demand, options), options)
    if not unusable.is_empty() {
      return solve(conflicts, difference(options, unusable), demands)
    }
  }

  split(conflicts, options, demands)
}

// Every combination either has none of the pivot's options, or none of those that they exclude.
fn split(conflicts: Conflicts, knot: BitSet, demands: [BitSet]) -> List<Pattern> {
  pivots = conflicts.twin_sets(knot)
  pivot = pivots.min_by(pivot => {
    excluded = conflicts.excluded_by_all(pivot, knot)
    left = knottiness(conflicts, difference(knot, pivot))
      + knottiness(conflicts, difference(knot, excluded))
    (left, -excluded.count())
  }) else panic("a knot has options")

  // Where the pivot is a plain choice, the later lines demand it, so as not to overlap the earlier.
  is_choice = conflicts.rival_sets(pivot).size == pivot.count()
  solve(conflicts, difference(knot, pivot), demands) + solve(
    conflicts,
    difference(knot, conflicts.excluded_by_all(pivot, knot)),
    if is_choice { demands + [pivot] } else { demands },
  )
}

// Estimates the splitting that these options need. Squaring favors a cut through a knot's middle.
fn knottiness(conflicts: Conflicts, options: BitSet) -> Int {
  if options.count() < smallest_knot { return 0 }

  var sets = conflicts.independent_sets(options)
  if sets.size == 1 { sets = conflicts.rival_sets(options) }
  if sets.size == 1 { options.count().pow(2) } else { sets.sum(set => knottiness(conflicts, set)) }
}

// Returns a line for each way to take one line from every part.
fn side_by_side(parts: [List<Pattern>]) -> List<Pattern> {
  multiplies = parts.count(part => part.size > 1) > 1
  var rows: List<List<Pattern>> = [[]]
  for part in parts {
    if part.size == 1 or (multiplies and rows.size * part.size > max_multiplied_lines) {
      pieces = Pattern.choice_of(part).parts()
      for edit row in rows { row.extend(pieces) }
    } else {
      rows = rows.flat_map(row => part.map(line => row + line.parts()))
    }
  }

  rows.map(row => Pattern.sequence_of(row))
}

// Joins the rivals' first lines with bars, then their second lines, and so on.
fn with_bars(rivals: [List<Pattern>]) -> List<Pattern> {
  var rows = List<List<Pattern>>()
  for lines in rivals {
    for at, line in lines {
      if at == rows.size { rows.push([]) }
      rows[at].push(line)
    }
  }

  rows.map(row => Pattern.choice_of(row))
}

// Works out usage lines from rules.
//
// Options that don't affect each other stand side by side, and sets that exclude each other
// completely get a bar between them. What divides in neither way is a *knot*, such as four options
// that each exclude the next. No line can show a knot without naming an option twice, so it's split
// into the lines without some option and the lines with it.
import bitset { BitSet }
import ./conflicts { Conflicts, difference, intersection }
import ./pattern { Pattern, follows_rules, is_safe }
import ./rules { Rule }

// Returns lines that permit every allowed combination of the options in `shown`, and no other.
// There are no lines if the rules can't be met with those options.
pub fn usage_lines(rules: [Rule], option_count: Size, shown: BitSet) -> List<Pattern> {
  claim every line in result { is_safe(line, rules) }

  demands = rules.filter(rule => rule.is_required).map(rule => BitSet.of(rule.options))
  lines = solve(Conflicts.stated_by(rules, option_count), shown, demands)
  if not lines.all(line => follows_rules(line, rules)) { panic("a usage line breaks a rule") }
  lines
}

// One option from each of the `demands` has to be given. A demand's options all conflict with each
// other, so they never end up in different independent sets.
fn solve(conflicts: Conflicts, options: BitSet, demands: [BitSet]) -> List<Pattern> {
  if demands.any(demand => not demand.has_any(options)) { return [] }
  if options.is_empty() { return [:sequence([])] }
  if options.list() is [only] {
    return [if demands.is_empty() { :optional(:option(only)) } else { :option(only) }]
  }

  independent = conflicts.independent_sets(options)
  if independent.size > 1 {
    return side_by_side(
      independent.map(set => solve(conflicts, set, demands.filter(demand => demand.has_any(set))))
    )
  }

  rivals = conflicts.rival_sets(options)
  if rivals.size > 1 {
    return with_bars(rivals.map(set => solve(conflicts, set, demands)))
  }

  // An option that leaves no way to meet a demand is never given, and the knot may go with it.
  for demand in demands {
    unusable = conflicts.excluded_by_all(intersection(demand, options), options)
    if not unusable.is_empty() {
      return solve(conflicts, difference(options, unusable), demands)
    }
  }

  pivot = options.list().max_by(option => conflicts.of[option].count_shared(options))
    else panic("a knot has options")
  solve(conflicts, difference(options, BitSet.of([pivot])), demands)
    + solve(conflicts, difference(options, conflicts.of[pivot]), demands + [BitSet.of([pivot])])
}

// Returns a line for each way to take one line from every part.
fn side_by_side(parts: [List<Pattern>]) -> List<Pattern> {
  var rows: List<List<Pattern>> = [[]]
  for part in parts {
    if part is [only] {
      for edit row in rows { row.append(only.parts()) }
    } else {
      rows = rows.flat_map(row => part.map(line => row + line.parts()))
    }
  }

  rows.map(row => Pattern.sequence_of(row))
}

// Joins the rivals' first lines with bars, then their second lines, and so on.
fn with_bars(rivals: [List<Pattern>]) -> List<Pattern> {
  var rows = List<List<Pattern>>()
  for lines in rivals {
    for at, line in lines {
      if at == rows.size { rows.push([]) }
      rows[at].push(line)
    }
  }

  rows.map(row => Pattern.choice_of(row))
}

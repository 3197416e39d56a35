// Decides whether more options could make an unfinished command line obey its rules.
//
// A *demand* is a required rule that isn't met yet, as the list of the options that could still
// meet it. Meeting one can narrow the others, so this takes a search.
import ./rules { Rule }

// Only the `visible` options may be added. The rules have to allow some set of those, as they do in
// any description that's accepted.
pub fn can_finish(rules: [Rule], visible: Set<Size>, given: [Size]) -> Bool {
  if rules.any(rule => rule.find_breach(given) is some(:together(_, _))) { return false }

  var hopeless = Set<List<List<Size>>>()
  search(rules, visible, Set.of(demands_after(rules, visible, [])), given, edit hopeless)
}

// Many ways of choosing leave the same demands, so those that failed are kept in `hopeless`.
fn search(
  rules: [Rule],
  visible: Set<Size>,
  at_first: Set<List<Size>>,
  given: [Size],
  edit hopeless: Set<List<List<Size>>>,
) -> Bool {
  demands = demands_after(rules, visible, given)
  if hopeless.has(demands) { return false }

  // Demands that are still as they were at first can be met as they would be on an empty line.
  narrowed = demands.filter(demand => not at_first.has(demand))
  tightest = narrowed.min_by(demand => demand.size) else return true
  for option in tightest {
    if search(rules, visible, at_first, given + [option], edit hopeless) { return true }
  }

  hopeless.add(demands)
  false
}

fn demands_after(rules: [Rule], visible: Set<Size>, given: [Size]) -> List<List<Size>> {
  chosen = Set.of(given)
  var ruled_out = Set<Size>()
  for rule in rules {
    if rule.options.any(option => chosen.has(option)) { ruled_out.extend(rule.options) }
  }

  var demands = List<List<Size>>()
  for rule in rules {
    if rule.is_required and not rule.options.any(option => chosen.has(option)) {
      demands.push(rule.options.filter(option => visible.has(option) and not ruled_out.has(option)))
    }
  }

  demands
}

import ./rules { find_breach }

fn one_of(options: [Size]) -> Rule { Rule { line: 1, options, is_required: true } }

fn exclusive(options: [Size]) -> Rule { Rule { line: 1, options, is_required: false } }

fn options_in(mask: u8) -> List<Size> {
  var options = List<Size>()
  for at in 0..8 {
    if ((mask >> at) & 1) == 1 { options.push(at) }
  }

  options
}

test "three options can be a dead end though no two of them are" {
  rules = [one_of([0, 1, 2]), exclusive([0, 3]), exclusive([1, 4]), exclusive([2, 5])]
  visible = Set.of(options_in(0b111111))
  expect can_finish(rules, visible, options_in(each(0b011000, 0b101000, 0b110000)))
  expect not can_finish(rules, visible, [3, 4, 5])
}

test "a hidden option meets a rule if it's given, but is never added" {
  rules = [one_of([0, 1]), exclusive([1, 2])]
  visible = Set.of(options_in(0b010))
  expect can_finish(rules, visible, [0, 2])
  expect not can_finish(rules, visible, [2])
}

test "a dead end is found without trying every mix of the choices before it" {
  // Option 0 narrows 40 choices to two options each, and the last two choices can't both be made.
  var rules: List<Rule> = [exclusive([116, 117, 119, 120])], visible = Set<Size>()
  for first in 1..=118 by 3 {
    rules.extend([one_of([first, first + 1, first + 2]), exclusive([0, first])])
    visible.extend([first, first + 1, first + 2])
  }

  expect not can_finish(rules, visible, [0])
}

test "the search agrees with trying every set of options" (
  drawn: List<(u8, u8, Bool)>,
  hidden: (u8, u8),
  typed: (u8, u8),
) {
  // Two masks are combined so that sets are small. A rule is dropped if it would leave no way to
  // run the command, since such a description is refused.
  visible = ~(hidden.0 & hidden.1)
  given = typed.0 & typed.1
  var rules = List<Rule>()
  for (a, b, is_required) in drawn.first_items(10) {
    rules.push(Rule { line: 1, options: options_in(a & b), is_required })
    if not has_ending(rules, visible, 0) { _ = rules.pop() }
  }

  expect can_finish(rules, Set.of(options_in(visible)), options_in(given))
    == has_ending(rules, visible, given)
}

fn has_ending(rules: [Rule], visible: u8, given: u8) -> Bool {
  for more in 0..256 {
    if find_breach(rules, options_in(given | (u8(more) & visible))) is none { return true }
  }

  false
}

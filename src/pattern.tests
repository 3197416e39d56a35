const exclusive = [Rule { line: 1, options: [0, 1], is_required: false }]
const one_of = [Rule { line: 1, options: [0, 1], is_required: true }]

test "brackets around a bar suit exclusive options, but not a required choice" {
  line: Pattern = :optional(:choice([:option(0), :option(1)]))
  expect follows_rules(line, exclusive) and not follows_rules(line, one_of)
}

test "a bar suits a required choice only if every side makes it" {
  expect follows_rules(:choice([:option(0), :sequence([:option(1), :option(2)])]), one_of)
  expect not follows_rules(:choice([:option(0), :option(2)]), one_of)
}

test "exclusive options can't stand side by side" {
  expect not follows_rules(:sequence([:optional(:option(0)), :optional(:option(1))]), exclusive)
  expect follows_rules(:sequence([:optional(:option(0)), :optional(:option(2))]), exclusive)
}

test "a line may name an option on both sides of a bar, but not twice in a row" {
  options = BitSet.of([0, 1])
  expect keeps_to(:choice([:option(0), :sequence([:option(1), :option(0)])]), options)
  expect not keeps_to(
    :sequence([:choice([:option(1), :option(0)]), :optional(:option(0))]),
    options,
  )
}

test "a line can't name an option that isn't to be shown" {
  expect not keeps_to(:optional(:choice([:option(0), :option(2)])), BitSet.of([0, 1]))
}

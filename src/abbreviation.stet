// A long option can be typed as any beginning of its main or old names that no other option shares.
import ./command { Option }

pub spec fn matches(option: Option, typed: Str) -> Bool {
  any name in option.long_names { name.starts_with(typed) }
}

spec fn begins_main_name(option: Option, typed: Str) -> Bool {
  option.long_names.first() is some(main) and main.starts_with(typed)
}

pub spec fn matches_only(options: [Option], at: Int, typed: Str) -> Bool {
  every other, option in options { matches(option, typed) == (other == at) }
}

// Dashes alone may begin just one name, but a tool never takes them for it.
pub spec fn abbreviates(options: [Option], at: Int, typed: Str) -> Bool {
  typed.size > "--".size
    and (options.get(at) is some(option) and begins_main_name(option, typed))
    and matches_only(options, at, typed)
}

// Returns the shortest abbreviation that ends in a letter or a digit, or none if it would be the
// whole main name. `options` has to include the hidden ones, since the tool matches those too.
pub fn shortest(options: [Option], at: Size) -> Text? {
  require at < options.size
  claim if result is some(typed) { abbreviates(options, at, typed) }

  long = try options[at].main_name()
  var size = "--x".size
  for next, option in options {
    if next != at { size = max(size, size_apart(long, option)) }
  }

  while size < long.size and long[size - 1] is '-' | '_' { size += 1 }
  if size < long.size { long[..size] } else { none }
}

// Whether this much of the name is more than it shares with any of the other option's long names.
spec fn sets_apart(name: Str, size: Int, other: Option) -> Bool {
  every rival in other.long_names { shared_size(name, rival) < size }
}

fn size_apart(name: Str, other: Option) -> Int {
  claim sets_apart(name, result, other)

  var shared = 0
  for rival in other.long_names { shared = max(shared, shared_size(name, rival)) }
  shared + 1
}

// Returns how much of the name its rival also begins with. Both are long names.
fn shared_size(name: Str, rival: Str) -> Int {
  claim result >= 0
  claim result >= name.size or result >= rival.size or name[result] != rival[result]

  most = min(name.size, rival.size)
  for at in "--".size..most {
    if name[at] != rival[at] { return at }
  }

  most
}

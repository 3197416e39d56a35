// Reads the entries that declare one option, argument or example.
import ./command { Argument, Example, Mark, Option, Value }
import ./outline { Entry }
import ./problem { problem_at }
import ./shell_words

// Reads a line such as `option -t --to ADDRESS required: Who gets it.`
pub fn parse_option(entry: Entry, owner: Str) -> Option {
  claim if succeeds { result.owner == owner }

  var option = Option {
    line: entry.line,
    owner,
    short: none,
    long_names: [],
    value: none,
    summary: entry.body,
    is_required: false,
    is_repeatable: false,
    is_inherited: false,
    is_hidden: false,
  }

  var marks = List<Mark>()
  for word in entry.head.words() {
    match word {
      "required" => option.is_required = true
      "repeatable" => option.is_repeatable = true
      "inherited" => option.is_inherited = true
      "hidden" => option.is_hidden = true
      _ if Mark.from_name(word) is some(mark) => marks.push(mark)
      _ if is_short_name(word) and option.short is none => option.short = word
      _ if is_long_name(word) => option.long_names.push(word)
      _ if word[0] is 'A'..='Z' and option.value is none =>
        option.value = parse_value(entry.line, word)
      else => fail problem_at(
        entry.line,
        "didn't expect '{word}': an option has its --names, at most one -x and at most one VALUE, "
          + "and may be required, repeatable, inherited or hidden, and its VALUE a file or a folder",
      )
    }
  }

  if option.short is none and option.long_names.is_empty() {
    fail problem_at(entry.line, "an option needs a -x or a --name")
  }

  if edit option.value is some(value) {
    apply_marks(entry.line, edit value, marks)
  } else if not marks.is_empty() {
    fail problem_at(entry.line, "an option needs a VALUE to be marked file or folder")
  }

  option
}

// Reads a line such as `argument FILE optional repeatable: What to send.`
pub fn parse_argument(entry: Entry) -> Argument {
  words = entry.head.words().list()
  [first, ..] = words else fail problem_at(entry.line, "an argument needs a name, such as FILE")
  var is_required = true, is_repeatable = false, marks = List<Mark>()
  for word in words[1..] {
    match word {
      "optional" => is_required = false
      "repeatable" => is_repeatable = true
      _ if Mark.from_name(word) is some(mark) => marks.push(mark)
      else => fail problem_at(
        entry.line,
        "didn't expect '{word}': an argument may be optional or repeatable, and a file or a folder",
      )
    }
  }

  var value = parse_value(entry.line, first)
  apply_marks(entry.line, edit value, marks)
  if value.choices.any(choice => choice.starts_with("-")) {
    fail problem_at(entry.line, "an argument's choice can't begin with a dash")
  }

  Argument { line: entry.line, value, summary: entry.body, is_required, is_repeatable }
}

// Reads a line such as `example Send one: parcel send a.txt`. Whether its command allows those
// words is checked once all of the command is known.
pub fn parse_example(entry: Entry, is_in_group: Bool) -> Example {
  if is_in_group {
    fail problem_at(entry.line, "a group can't be run, so it has no examples")
  }

  if entry.body.is_empty() {
    fail problem_at(entry.line, "write an example as `example Its caption: its command line`")
  }

  // The backslash would escape the space that joins the lines, and so change the next word.
  if entry.has_escaped_break {
    fail problem_at(entry.line, `leave out the \ at the end of a line, since | continues it`)
  }

  Example {
    line: entry.line,
    caption: entry.head,
    words: shell_words.split(entry.line, entry.body),
  }
}

fn apply_marks(line: Int, edit value: Value, marks: [Mark]) {
  for mark in marks {
    if not value.choices.is_empty() {
      fail problem_at(line, "{value.name} has choices, so it can't be marked {mark.name}")
    }

    if value.mark is some(other) and other != mark {
      fail problem_at(line, "{value.name} can't be marked both file and folder")
    }

    value.mark = mark
  }
}

// Reads a placeholder such as FILE or KEY=VALUE, or one with choices, such as MODE=air|sea.
fn parse_value(line: Int, word: Str) -> Value {
  (name, listed) = word.cut('=')
  if not is_name_in_capitals(name) {
    fail problem_at(line, "'{name}' should be a name in capitals, such as FILE or HOST:PORT")
  }

  text = listed else return Value { name, choices: [] }
  if text.split('=').all(part => is_name_in_capitals(part)) {
    return Value { name: word, choices: [] }
  }

  choices = text.split('|').map(choice => Text(choice))
  if choices.has("") or Set.of(choices).size < choices.size {
    fail problem_at(line, "{name} has an empty or repeated choice")
  }

  Value { name, choices }
}

// Such a name has no brackets, bars or dots, which would change the meaning of a usage line.
fn is_name_in_capitals(word: Str) -> Bool {
  word.get(0) is some('A'..='Z')
    and word.bytes.all(byte => byte is 'A'..='Z' | '0'..='9' | '_' | '-' | ':' | '/' | '@' | ',')
}

fn is_short_name(word: Str) -> Bool { word.size == 2 and word[0] == '-' and is_name(word[1..]) }

fn is_long_name(word: Str) -> Bool { word.strip_prefix("--") is some(name) and is_name(name) }

// A name needs no quoting in a shell, a file's name, a link or a table.
pub fn is_name(word: Str) -> Bool {
  word.get(0) is some(first)
    and (first.is_letter() or first.is_digit())
    and word.bytes.all(byte => byte.is_letter() or byte.is_digit() or byte is '-' | '_')
}

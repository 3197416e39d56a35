// Splits an example into the words that a shell would pass to the tool.
import shlex
import ./problem { problem_at }

// An example is printed as it was written, and checked as the tool would see it.
pub data Word { written: Text, value: Text }

// With these, the words that reach the tool would depend on the reader's files and variables, or
// go to another program. Such an example can't be checked, so they have to be quoted.
const active_unquoted = ascii_set("$`!|&;<>()*?[\{")
const active_in_double_quotes = ascii_set("$`!")

// Stands for what a shell puts in place of a ~. No choice has a space, so none can match it.
pub const home_folder = "<home folder>"

pub fn split(line: Int, text: Str) -> List<Word> {
  var words = List<Word>(), rest = text.trim_start()
  while not rest.is_empty() {
    bare = first_bare_word(line, rest)
    written = rest[..bare.size]
    some([value]) = shlex.split(written)
      else fail problem_at(line, "this example ends inside a quote or an escape")
    words.push(Word {
      written,
      value: if names_home(bare) { value.replace("~", home_folder) } else { value },
    })

    rest = rest[bare.size..].trim_start()
  }

  words
}

// A shell replaces a ~ that begins a word. Bash also does in a word such as PATH=~/bin:~/lib, even
// at the second ~ of A=~b=~. bash/quoting.bash has the same rule.
fn names_home(bare: [u8]) -> Bool {
  if bare.cut('=') is (name, some(assigned)) and is_variable(name.strip_suffix("+") else name) {
    return assigned.split(':').any(part => names_in(part).any(user => could_be_user(user)))
  }

  names_in(bare).first() is some(first) and could_be_user(first.cut(':').0)
}

// Returns what follows a leading ~ up to a slash, cut at each =~. None of that may be quoted.
fn names_in(bare: [u8]) -> List<[u8]> {
  prefix = bare.cut('/').0.strip_prefix("~") else return []
  if prefix.contains("'") { [] } else { prefix.split_bytes("=~").list() }
}

// The reader's machine may have any user. This also covers a lone ~, and bash's ~+, ~- and ~1.
fn could_be_user(name: [u8]) -> Bool {
  name.all(byte => is_word_byte(byte) or byte is '.' | '-' | '+' | '@' or byte > 127)
}

fn is_variable(name: [u8]) -> Bool {
  name.get(0) is some(first) and not first.is_digit() and name.all(byte => is_word_byte(byte))
}

fn is_word_byte(byte: u8) -> Bool { byte.is_letter() or byte.is_digit() or byte == '_' }

// Returns the first word, with a ' in place of each byte that's quoted or does the quoting.
fn first_bare_word(line: Int, text: Str) -> List<u8> {
  var bare = List<u8>(), quote: u8? = none, is_escaped = false
  for at, byte in text.bytes {
    is_plain = quote is none and not is_escaped and byte is not '\'' | '"' | '\\'
    if is_escaped {
      is_escaped = false
    } else if quote == byte {
      quote = none
    } else if quote == '\'' {
      // Nothing else is special in single quotes.
    } else if byte == '\\' {
      is_escaped = true
    } else if is_active(byte, at == 0, quote is not none) {
      fail problem_at(
        line,
        "a shell would act on the {Char(byte)} in this example, so put it in single quotes",
      )
    } else if quote is none and byte == ' ' {
      break
    } else if quote is none and byte is '\'' | '"' {
      quote = byte
    }

    bare.push(if is_plain { byte } else { '\'' })
  }

  bare
}

fn is_active(byte: u8, is_first: Bool, is_in_double_quotes: Bool) -> Bool {
  if is_in_double_quotes { return active_in_double_quotes.has(byte) }
  active_unquoted.has(byte) or (is_first and byte == '#')
}

// Splits an example into the words that a shell would pass to the tool.
import shlex
import ./problem { problem_at }

// An example is printed as it was written, and checked as the tool would see it.
pub data Word { written: Text, value: Text }

// With these, the words that reach the tool would depend on the reader's files and variables, or
// go to another program. Such an example can't be checked, so they have to be quoted.
const active_unquoted = ascii_set("$`!|&;<>()*?[\{")
const active_in_double_quotes = ascii_set("$`!")

// Stands for what a shell puts in place of a ~. No choice has a space, so none can match it.
const home_folder = "<home folder>"

pub fn split(line: Int, text: Str) -> List<Word> {
  var words = List<Word>(), rest = text.trim_start()
  while not rest.is_empty() {
    size = first_word_size(line, rest)
    written = rest[..size]
    some([value]) = shlex.split(written)
      else fail problem_at(line, "this example ends inside a quote or an escape")
    words.push(Word {
      written,
      value: if names_home(written) { value.replace("~", home_folder) } else { value },
    })

    rest = rest[size..].trim_start()
  }

  words
}

// A shell replaces a ~ that begins a word. Bash also does in a word such as PATH=~/bin:~/lib.
fn names_home(written: Str) -> Bool {
  if written.starts_with("~") { return true }

  (name, some(assigned)) = written.cut('=') else return false
  name.bytes.all(byte => byte.is_letter() or byte.is_digit() or byte is '_' | '+')
    and (assigned.starts_with("~") or assigned.contains(":~"))
}

fn first_word_size(line: Int, text: Str) -> Size {
  var quote: u8? = none, is_escaped = false
  for at, byte in text.bytes {
    if is_escaped {
      is_escaped = false
    } else if quote == byte {
      quote = none
    } else if quote == '\'' {
      continue
    } else if byte == '\\' {
      is_escaped = true
    } else if is_active(byte, at == 0, quote is not none) {
      fail problem_at(
        line,
        "a shell would act on the {Char(byte)} in this example, so put it in single quotes",
      )
    } else if quote is none and byte == ' ' {
      return at
    } else if quote is none and byte is '\'' | '"' {
      quote = byte
    }
  }

  text.size
}

fn is_active(byte: u8, is_first: Bool, is_in_double_quotes: Bool) -> Bool {
  if is_in_double_quotes { return active_in_double_quotes.has(byte) }
  active_unquoted.has(byte) or (is_first and byte == '#')
}

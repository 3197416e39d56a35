// Splits an example into the words that a shell would pass to the tool.
import shlex
import ./problem { problem_at }

pub data Word {
  written: Text,                  // As it's printed.
  unquoted: Text,                 // What the tool receives, unless it has a home folder.
  has_home_folder: Bool = false,  // Whether a shell would replace a ~ in it.
}

// How a shell takes one byte. The quotes and backslashes that do the quoting count as literal.
type Quoting = plain | in_double_quotes | literal

// With these, the words that reach the tool would depend on the reader's files and variables, or
// go to another program. Such an example can't be checked, so they have to be quoted.
const active_unquoted = ascii_set("$`!|&;<>()*?[\{")
const active_in_double_quotes = ascii_set("$`!")

// Stands for what a shell puts in place of a ~. No choice has a space, so none can match it.
const home_folder = "<home folder>"

// What the tool receives, with a stand-in for any home folder, since each reader has their own.
pub fn Word.received(self) -> Text {
  if @has_home_folder { @unquoted.replace("~", home_folder) } else { @unquoted }
}

// What to add to a message that refuses a word that was received.
pub fn advice_on(received: Str) -> Str {
  if received.contains(home_folder) {
    "; quote the word, so that a shell leaves its ~ alone"
  } else {
    ""
  }
}

pub fn split(line: Int, text: Str) -> List<Word> {
  quoting = quoting_of(text)
  var words = List<Word>(), start: Size = 0
  while start < text.size {
    end = word_end(text, quoting, start)
    if end > start {
      words.push(read_word(line, text[start..end], quoting[start..end]))
    }

    start = end + 1
  }

  words
}

fn quoting_of(text: Str) -> List<Quoting> {
  var all = List<Quoting>(), quote: u8? = none, is_escaped = false
  for byte in text.bytes {
    var quoting = Quoting.literal
    if is_escaped {
      is_escaped = false
    } else if quote == byte {
      quote = none
    } else if quote == '\'' {
      // Nothing else is special in single quotes.
    } else if byte == '\\' {
      is_escaped = true
    } else if quote == '"' {
      quoting = :in_double_quotes
    } else if byte is '\'' | '"' {
      quote = byte
    } else {
      quoting = :plain
    }

    all.push(quoting)
  }

  all
}

fn word_end(text: Str, quoting: [Quoting], start: Size) -> Size {
  for at in start..text.size {
    if text[at] == ' ' and quoting[at] is :plain { return at }
  }

  text.size
}

fn read_word(line: Int, written: Str, quoting: [Quoting]) -> Word {
  check_inactive(line, written, quoting)
  some([unquoted]) =
    shlex.split(written) else fail problem_at(line, "this example ends inside a quote or an escape")
  has_home_folder = written.has('~') and is_tilde_replaced(masked(written, quoting))
  Word { written, unquoted, has_home_folder }
}

fn check_inactive(line: Int, word: Str, quoting: [Quoting]) {
  for at, byte in word.bytes {
    is_active = match quoting[at] {
      :plain => active_unquoted.has(byte) or (at == 0 and byte == '#')
      :in_double_quotes => active_in_double_quotes.has(byte)
      :literal => false
    }

    if is_active {
      fail problem_at(
        line,
        "a shell would act on the {Char(byte)} in this example, so put it in single quotes",
      )
    }
  }
}

// Returns the word with a ' in place of each byte that isn't plain.
fn masked(word: Str, quoting: [Quoting]) -> List<u8> {
  List.filled_by(word.size, at => if quoting[at] is :plain { word[at] } else { '\'' })
}

// A shell replaces a ~ that begins a word. Bash also does in a word such as PATH=~/bin:~/lib, even
// at the second ~ of A=~b=~. bash/quoting.bash has the same rule.
fn is_tilde_replaced(mask: [u8]) -> Bool {
  if mask.cut('=') is (name, some(assigned)) and is_variable(name.strip_suffix("+") else name) {
    return assigned.split(':').any(part => tilde_suffixes(part).any(user => could_be_user(user)))
  }

  tilde_suffixes(mask).first() is some(first) and could_be_user(first.cut(':').0)
}

// Returns what follows a leading ~ up to a slash, cut at each =~. None of that may be quoted.
fn tilde_suffixes(mask: [u8]) -> List<[u8]> {
  after = mask.cut('/').0.strip_prefix("~") else return []
  if after.contains("'") { [] } else { after.split_bytes("=~").list() }
}

// The reader's machine may have any user. This also covers a lone ~, and bash's ~+, ~- and ~1.
fn could_be_user(name: [u8]) -> Bool {
  name.all(byte => is_word_byte(byte) or byte is '.' | '-' | '+' | '@' or byte > 127)
}

fn is_variable(name: [u8]) -> Bool {
  name.get(0) is some(first) and not first.is_digit() and name.all(byte => is_word_byte(byte))
}

fn is_word_byte(byte: u8) -> Bool { byte.is_letter() or byte.is_digit() or byte == '_' }

// Fits text into rows of a terminal.
import unicode { display_width }

// Where a block of text goes: what's before its first row, the indent of the others, and the column
// at which they all end.
pub data Frame { lead: Text, indent: Size, width: Int }

// The columns that a row other than the first has for its text.
pub fn Frame.room(self) -> Int { @width - @indent }

// A piece is never broken, so one that's too wide gets a row to itself and overflows it.
pub fn Frame.fill(self, pieces: [Text]) -> List<Text> {
  var rows = List<Text>()
  for at, row in into_rows(pieces, @width - display_width(@lead), @room()) {
    margin = if at == 0 { @lead } else { " ".repeat(@indent) }
    rows.push(margin + row.join(" "))
  }

  if rows.is_empty() { [@lead.trim_end()] } else { rows }
}

// Prose breaks at spaces, which keeps --dry-run and links whole. Chinese and Japanese have no
// spaces, so a word that's too long also breaks beside a wide character.
pub fn Frame.words_of(self, prose: Str) -> List<Text> {
  claim result.flat_map(piece => piece.bytes) == prose.word_list().flat_map(word => word)

  var pieces = List<Text>()
  for word in prose.words() {
    if display_width(word) > @room() {
      pieces.append(cut_to_fit(word, @room()))
    } else {
      pieces.push(word)
    }
  }

  pieces
}

pub fn Frame.prose(self, text: Str) -> List<Text> { @fill(@words_of(text)) }

fn cut_to_fit(word: Str, room: Int) -> List<Text> {
  claim result.flat_map(piece => piece.bytes) == word.bytes

  var pieces = List<Text>(), start = 0, end = 0
  for next in possible_ends(word) {
    if end > start and display_width(word[start..next]) > room {
      pieces.push(word[start..end])
      start = end
    }

    end = next
  }

  pieces.push(word[start..])
  pieces
}

// Returns the offsets at which a piece may end: beside a wide character, and at the word's end.
fn possible_ends(word: Str) -> List<Int> {
  var ends = List<Int>(), at = 0, follows_wide = false
  for grapheme in unicode.graphemes(word) {
    is_wide = grapheme.chars.any(char => unicode.char_width(char) == 2)
    if at > 0 and (follows_wide or is_wide) { ends.push(at) }
    follows_wide = is_wide
    at += grapheme.size
  }

  ends + [word.size]
}

fn into_rows(pieces: [Text], first_room: Int, room: Int) -> List<List<Text>> {
  claim result.flat_map(row => row) == pieces

  var rows = List<List<Text>>(), row = List<Text>(), left = first_room
  for at, piece in pieces {
    invariant rows.flat_map(done => done) + row == pieces[..at]

    width = display_width(piece)
    if width > left and not row.is_empty() {
      rows.push(replace(edit row, []))
      left = room
    }

    row.push(piece)
    left -= width + 1
  }

  if not row.is_empty() { rows.push(row) }
  rows
}

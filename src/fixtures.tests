// Helpers that several modules' tests share.
import ./description
import ./page { Page, pages_of }

// The number of the first of the lines that these helpers are given.
pub const first_line = 2

// Returns the pages of a command named `tool` that has these lines under it.
pub fn pages_from(lines: [Str]) -> List<Page> {
  pages_of(description.parse("command tool\n  {lines.join("\n  ")}"))
}

pub fn refusal(lines: [Str]) -> Text {
  _ = pages_from(lines) catch e { return "{e.line}: {e.message}" }
  "accepted"
}

pub const parcel: [u8] = embed "../examples/parcel.txt"

pub fn parcel_pages() -> List<Page> { pages_of(description.parse(parcel)) }

pub fn page_with_old_names() -> Page {
  pages_from([
    "argument FILE: What to copy.",
    "option -q --quiet --silent --hush: Say less.",
    "option -v --verbose: Say more.",
    "option --color --colour WHEN=always|never: When to use color.",
    "exclusive --silent --verbose",
    "example: tool --sil --col=never a.txt",
  ])[0]
}

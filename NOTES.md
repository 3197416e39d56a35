# Notes

## Open questions
None.

## Rules that must always hold
1. If I type what a usage line shows, the description allows it. Every way to use a command's visible
   options is on one of its lines.
2. A command's usage lines, help screen, reference page and completion rows show the same options,
   and never a hidden one. Nor is a hidden option, one of its values or an old name ever suggested.
   Apart from my own text and examples, an old name is only shown in its visible option's note.
3. My tool receives what helpgen gave me. A printed example is valid for the command whose page it's
   on, what Tab inserts arrives exactly, and a choice from either one arrives just as I listed it.
4. If I type a listed abbreviation, it matches exactly one option, even counting hidden options and
   old names.
5. A command line is just as valid with an old name in full as with the main name.
6. My text comes out whole. Wrapping never loses a word, and a placeholder appears in every output
   just as I wrote it.
7. Every link on a reference page leads somewhere.
8. A description is refused if a line would continue an entry across a comment, or has anything but a
   space right after its bar.
9. Whatever is suggested can be finished as a valid command line, with no hidden option added, and
   nothing that fits is left out. The bash script offers what `suggest` does.
10. The bash script never runs text from the description or from the typed line.
11. Loading one tool's script never changes what Tab does for a tool with another name, in either
    order.

## Other rules
### The description
- A description is refused if a command can't be run, if an option can never be given, or if a
  command or a visible option can only be used along with a hidden option.
- A command has subcommands or arguments, and not both. A required argument can't follow an optional
  one. Two subcommands can't differ only in case.
- A subcommand keeps each rule for the options that it inherits.
- Names are ASCII letters, digits, `-` and `_`, and the tool's own may have dots. Other text is any
  UTF-8 without tabs, control characters or marks that set its direction. Those marks are refused
  even in Hebrew or Arabic help, since they can make a line look unlike what it says.
- A name in capitals begins with A to Z, and may also have digits and any of `_-:/@,`. So
  `CHARSET=UTF-8` is one placeholder, `LEVEL=1` has one choice, and `KEY=` is refused.
- A `file` or `folder` mark is refused on a flag, on choices, and along with the other mark.
- A comment inside an entry is refused whatever it says and however it's indented. The message gives
  the first `|` line after it, and says to comment that out too or to move the comment.
- White space at the end of a line never counts, so a `|` may have just a tab after it.

### Command lines and examples
- The described tool reads its command line as GNU's `getopt_long` does, with command names before
  options. So `parcel send -v` is valid, `parcel -v send` isn't, and an example may bundle letters,
  abbreviate long names and use `--`. A whole name, main or old, wins over the longer names that it
  begins.
- An example is refused if it runs a subcommand of the command that it's under, or has a hidden
  option. So are pipes, redirections, variables and wildcards, unless they're quoted.
- An example is continued with `|` alone. It's refused if the line before ends in a shell's `\`.
- A word in which bash or sh would replace `~` with a home folder can be any free value. It's refused
  where one of a list of choices is needed, even if that list has `~`, and the message says to quote
  it. Any other `~`, as in `=~`, `~=` or `k='a:~/b'`, is plain text.
- In examples and at a Tab, `~name` counts as a home folder whether or not this machine has that user,
  if the name has only letters, digits, any of `._-+@`, and characters outside ASCII.
- A message about an example calls an option by its main name, whichever name was typed.

### Help and pages
- A usage line calls an option by its letter if it has one, and names it once. The exception is
  where tangles of rules, or the parts of one large tangle, would multiply to more than six lines.
  There the extra ones stay inside the line, as alternatives that may repeat a name.
- Usage lines have no limit on their size, so very tangled rules can take minutes, even among hidden
  options. A command that needs several lines may get more than the fewest possible, and rarely one
  that adds nothing to the others.
- An abbreviation never ends in `-` or `_`. A name that begins another option's main or old name, as
  `--color` begins `--color-mode`, has none. The option's own old names make no difference.
- "Not with" in the help, and `unless` in the table, include the conflicts that several rules imply
  together. They're about pairs, so a dead end that takes three options isn't shown there.
- Help is 80 columns wide unless `--width` says otherwise. A word, a quoted word in an example, or an
  option with its value in a usage line, overflows if it's too long, and isn't cut. But prose can be
  cut beside a wide character, such as a Chinese or Japanese one or an emoji. An option or a link
  that's written among those in narrow characters stays whole.
- A page is named after its command, as in `parcel.carrier.add.html`. `pages` replaces those files,
  and never removes a file, even the page of a command that's gone.

### Suggestions and Tab
- A line is only finished by adding words at its end. So after `--`, nothing is suggested if a
  required option is still missing.
- An option whose choices all begin with a dash, as in `--level N=-1|-2`, isn't suggested by name.
  Its choices are offered after `--level=`.
- Tab offers files whose names begin with a dot, as bash does. It writes a file such as `-x` as
  `./-x` wherever the tool wouldn't take `-x` for a value. A folder gets a `/`, and no space after it.
- With `completion-ignore-case` on, the user's locale says which letters are the same, and Tab never
  shortens a word. It inserts nothing where that would lose one of several matches, as with the
  folders `Docs` and `docs`, or the options `-A` and `-a`. A second Tab lists them.

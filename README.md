# helpgen
helpgen writes the help for a command-line tool. You describe the tool's commands and options once, in
a text file. From that it makes the help screens, usage lines, linked reference pages and Tab
completion, so they can't drift apart.

## A first help screen
Build helpgen with `stet release -o out/helpgen`, and put the folder `out` on your PATH. Save this
description as ship.txt:
```
command ship: Send a parcel.
  argument FILE: The packing list.
  option -t --to ADDRESS required: Who gets the parcel.
  option --air: Send it by air.
  option --sea: Send it by sea.
  one-of --air --sea
  example Send books by sea: ship --to Ann --sea books.txt
```
Then run this command:
```
helpgen screen ship.txt
```
It prints the tool's help screen:
```
ship - Send a parcel.

Usage:
  ship -t ADDRESS (--air | --sea) FILE

Arguments:
  FILE              The packing list.

Options:
  -t, --to ADDRESS  Who gets the parcel. (required; abbreviation --t)
      --air         Send it by air. (abbreviation --a; not with --sea)
      --sea         Send it by sea. (abbreviation --s; not with --air)

Examples:
  # Send books by sea
  ship --to Ann --sea books.txt
```

## What else it writes
examples/parcel.txt describes a larger tool, which has subcommands. Try each action on it:

    helpgen validate examples/parcel.txt                 # report the first mistake, if any
    helpgen usage examples/parcel.txt                    # the usage lines of every command
    helpgen screen examples/parcel.txt send --width 60   # the help screen of `parcel send`
    helpgen pages examples/parcel.txt --out tmp/site     # an HTML page for each command
    helpgen completions examples/parcel.txt              # what may be typed next
    helpgen suggest examples/parcel.txt -- send --s      # what fits the last of these words
    helpgen bash examples/parcel.txt                     # a script that makes Tab work in bash

helpgen exits with 1 for a mistake in the description, and then writes nothing. It exits with 2 for a
wrong command line, or a file that it can't read or write.

## What's proved, and what's only tested
The proofs begin with a description as helpgen has read it, and end before any text is printed. So
these are only tested: reading the description, apart from its `|` lines; accepting one that has no
mistake; the final text that's printed or saved; and all of the bash script, which has its own copy of
the rules.

Within those limits, this much is proved:
- **Usage lines** never permit two exclusive options, leave out a required option or choice, or name an
  option twice in one command line. That's checked on every run, and a line that failed would stop the
  program. The proof is that only lines that passed are used.
- **An example** passes exactly when its command allows what was read from it, and none of its options
  is hidden. All of them are checked before any is printed.
- **A listed abbreviation** is more than dashes, and begins its option's main name and no name of any
  other option, even an old or a hidden one.
- **A name** belongs to just one of a command's options. A main or old name finds its option when it's
  typed in full, or cut short so that it begins no other option's name.
- **A command's list of options,** from which its screen, page and table are written, has exactly the
  visible ones, or none for a group. The usage lines name just those, and "not with" names no other.
- **Each `exclusive`, `one-of` and `required`** becomes a rule of its command, and a subcommand gets its
  parent's inherited options. However far down, those still exclude each other, and a required choice
  stays required if all of its options are inherited.
- **A suggested option** is visible, and isn't a repeat unless it's repeatable. If the command can be
  run at all, no suggested option leads to a dead end, nothing is suggested after one, and the search
  for them is exact. A dead end here is a set of options that can't meet the command's rules,
  whichever visible ones are added.
- **Every command that a page links to** has a page.
- **Wrapping** cuts prose into pieces that lose nothing but spaces, and its rows keep them all in order.
- **A `|` line** is refused if a comment stands between it and its entry's first line, or if text
  touches its bar.

The rest is only tested:

| Part | What's only tested |
|-|-|
| Usage lines | Writing a line as text, covering every allowed combination, and using one line whenever one is enough. |
| Examples | Reading the options, values and arguments from the text, apart from matching a long name. |
| Abbreviations | That an option has one when it can, and that it's the shortest. |
| Old names | That a whole command line is just as valid with one, the "also" note, and refusing a name that one option has twice. |
| The list of options | That each output prints all that it should, and which options get "not with" and "required". |
| Rules | That a command gets no others, and that all of a group's options count as inherited. |
| Suggestions | Reading the typed words, finding their command, and telling the search which options are visible. Which commands and values are offered, that a hidden option's values never are, and that nothing that fits is left out. Being stuck in other ways: after a wrong word, with a required option missing after `--`, or at an option whose choices all begin with a dash. |
| Links | Naming and saving the files, that a link goes to the command that it shows, and the links within a page. |
| Wrapping | That a word is only cut beside a wide character, the widths, and the rest of the layout. |
| `\|` lines | Which line the message names. |

## The description
A description has one entry on each line, and indentation shows which command an entry belongs to:
```
group parcel: Send and track parcels.
  option -v --verbose: Say more about each step.

  command track: Show where parcels are.
    argument ID optional repeatable: A tracking number.
    option --json: Print JSON.
    option --watch: Keep the screen up to date.
    option --since DATE: Show only later events.
    option --last: Show only the latest event.
    exclusive --json --watch
    exclusive --watch --since
    exclusive --since --last
    example Follow one parcel: parcel track --watch AB123
```
One line can't show those three exclusions, so `usage` splits it:
```
parcel COMMAND ...
parcel track [--json] [--since DATE | --last] [-v] [ID...]
parcel track --watch [--last] [-v] [ID...]
```

| Entry | Meaning |
|-|-|
| `command NAME: summary` | The tool or a subcommand. Its entries are indented under it, with spaces. |
| `group NAME: summary` | A command that can't be run by itself. All of its options are inherited. |
| `about: text` | A paragraph. |
| `option -x --name VALUE: summary` | It needs one name or both, and a VALUE if it takes one. Any further long names are its [old names](#old-names). Before the colon, add any of `required`, `repeatable`, `inherited` (every command below has it too) and `hidden`. |
| `argument NAME: summary` | It's required, unless you add `optional`. The last may be `repeatable`. |
| `exclusive -a -b ...` | At most one of these options may be given. Rules may overlap. |
| `one-of -a -b ...` | Exactly one has to be given. |
| `example caption: command line` | A valid way to run this command, quoted as for a shell. |

Summaries and captions can be left out. examples/parcel.txt uses nearly all of this.

An entry's first part ends at the first colon that has a space or the entry's end after it. So a last
choice that ends in a colon needs a second one, as in `option --drive D=C:|D:: The drive.`

A subcommand that inherits only part of a `one-of` needs none of it. With `one-of -a -b` and only
`-a` inherited, it shows `[-a]`. The options that it does inherit still exclude each other.

A VALUE or an argument is a name in capitals, such as `FILE` or `HOST:PORT`, or several joined by
`=`, such as `KEY=VALUE`. That's one placeholder: it's shown whole, and an example may give it any
word, with or without a `=`. Anything else after the first `=` lists its choices, as in
`SIZE=small|large`, `METHOD=GET|POST` or `FORMAT=json`. So a list of just one choice that's a name in
capitals can't be written: `METHOD=GET` is a placeholder.

A VALUE or an argument that has no choices may be marked `file` or `folder` before the colon, as in
`option -o --out DIR folder`. Only completion uses the mark.

A line that begins with `|` continues the one before, and is joined to it with a space, even in
Japanese. Put a space after the bar, unless it's alone on its line. A list of choices stays on one
line: `|hidden` is refused, and `| hidden` is the mark.

A line that begins with `#` and a space is a comment. Blank lines may come before a `|` line, but a
comment inside an entry is a mistake, so to comment out an entry, comment out all of its lines. **To
comment out a command, comment out its entries too.** A comment has no effect on nesting, so any that
are left can end up under the command before it, with no warning.

## Old names
An option has one letter at most, and any number of long names. The first is its main name, and the
others are old names that your tool still accepts:
```
command t
  option -q --quiet --silent --hush: Say less.
  option -v --verbose: Say more.
  exclusive --silent --verbose
  example: t --sil
```
The help screen and the reference page list them as the option's first note:
```
  -q, --quiet    Say less. (also --silent, --hush; abbreviation --q; not with
                 --verbose)
```
An old name means the same option in an `exclusive` or `one-of`, and wherever the option is
inherited. In an example, and in the words that `suggest` and Tab read, it works as the main name
does: whole or cut short, with or without `=value`. So `--quiet --silent` gives one option twice. Two
names of one option never make a word ambiguous: with `--color --colour`, `--col` is fine.

Examples are printed as written. Usage lines, "not with", the table, suggestions and Tab use only the
letter and the main name, so `--sil` isn't completed. The listed abbreviation is of the main name, and
another option's old name can make it longer. As with any name, declaring an old one twice in a
command is a mistake, even on one option or through inheritance.

## The completion table
`helpgen completions` prints a table that's tab-separated, with a header, and has a row for each
thing that may be typed.

| Column | Meaning |
|-|-|
| `command` | The command that has been typed so far. |
| `when` | `first`: right after that command's name. `any`: wherever an option can go. An option's name: as its value. `1`, `2`, `3+`: as that argument, where `+` includes all later ones. |
| `kind` | `command`, `option`, `choice`, `file`, `folder`, or `placeholder` for any other value that the user makes up. |
| `word` | What to type, or the placeholder's name. |
| `letter`, `abbreviation` | An option's letter and its main name's abbreviation, if it has them. |
| `unless` | Don't offer this option once any of these has been typed. |
| `summary` | Text to show beside it. |

## Suggestions
`helpgen suggest DESCRIPTION -- WORD...` takes the words typed after the tool's name. The last is
unfinished and may be empty, and no words means one empty word. It prints the `kind`, `word` and
`summary` of each row of the table that fits, and exits with 0 even if none does.

The earlier words are read as an example's are. A hidden option among them counts, but neither it nor
its values are offered. The first of these that applies decides what fits:

1. After `--`: the next argument's values.
2. After an option that awaits its value: its values, apart from a choice such as `-1`.
3. In `--name=text`: that option's values, matched against `text`.
4. In another word that begins with a dash: options.
5. Otherwise: subcommands, right after a command's name, and the next argument's values. If the
   table has neither for that place, options.

A command, option or choice has to begin with what's typed, and the other kinds fit any text. A row
only fits if more words could then make the line valid without adding a hidden option. So nothing
fits after a mistake, and dead ends are left out however many options they take.

## Tab in bash
Write the script whenever the description changes, and ship it with your tool:

    helpgen bash examples/parcel.txt > parcel.bash

Your users load it by adding this line to their `~/.bashrc`:

    source /path/to/parcel.bash

It needs bash 5 and nothing else, and scripts for different tools work side by side. Tab offers what
`suggest` would for the line up to the cursor: files and folders for a `file`, folders for a `folder`,
and nothing for a `placeholder`. What it inserts is quoted so that the tool receives it exactly. A
redirection isn't an argument, and its target completes as a file.

While readline's `completion-ignore-case` is on, the last part of a path matches in any case, and a
name is inserted as it's spelled on disk. Commands, options and choices always match by exact case.

## Limits
- Two tools can share a page's name, as `mkfs ext4` and `mkfs.ext4` do. In one folder, the later page
  replaces the earlier.
- A value that begins with a dash has to be attached, as in `--to=-5`. Nothing is suggested after
  `--to -5`.
- Ten thousand commands of 50 options each take about two seconds. Long webs of rules cost more,
  because exact usage lines can grow exponentially. Among one command's 80 options, 160 random
  exclusions give 20 MB of them in about ten seconds, and among 200 options, 150 take twice that.

The bash script has some limits of its own:
- Anyone can read the names and choices of hidden options in the script.
- It expands nothing, so `$HOME`, `*.txt`, `{a,b}` and `$(...)` each count as one word of plain text.
  The exception is a `~/` that begins the path being completed. So `~/do` completes, but `$HOME/do`,
  `~ann/do` and `--out=~/do` don't, and nor does a word inside an open `$'`.
- A choice's `~` is never your home folder, so Tab turns `~/.c` into `\~/.cache`. But bash only lets it
  change what follows a word's last `=`, `:`, `@` or open quote. If the shell may expand something
  before that, as in `k=~/a:` or `~ann/a:`, Tab inserts nothing. Quote the `~`, as in `k=\~/a:`.
- Nor can it change the case of what comes before one of those, so `note:` doesn't complete to
  `Note:1`, though `note` and `'note:` do.
- Bash decides which command a Tab belongs to, and 5.2 doesn't ask the script in a few places. Those
  are after a redirection that has an `&`, such as `2>&1`, or that comes before the tool's name, after
  a second `>|`, right after an escaped `;`, `&`, `|`, `(`, `{` or backtick, and on a continued line.
  It also skips the script after `do`, `then`, `time` or `!`, and after `{` and an open quote.
- An `ERR` trap under `set -E` disturbs Tab, and what it prints can end up on the line.
- Summaries aren't shown, and bash sorts the words that it lists.
- With 300 commands of 50 options each, Tab takes 0.01 to 0.08 seconds. Finding dead ends is a
  search, so a large web of overlapping `one-of` rules can take longer. So can a huge folder: 20,000
  matching files take most of a second. Tab is also slow after thousands of words.

## The tests
`stet prove` checks the proofs, and `stet test` runs the tests that are beside each module in src/.

Python scripts judge the built program from outside, so `stet test --scripts` needs python3 and bash 5.
Most draw random tools up to six levels deep from test/model.py, which uses every kind of entry.
test/outputs_agree.py expands each usage line into command lines, works out every word of each
screen, page and table, and follows each link. test/examples_hold.py compares the examples that are
accepted with what sh, bash and getopt make of them, and test/tildes_hold.py does so for words that
have a `~`. test/suggestions_hold.py finishes each suggested line and reads it with getopt. The five
test/tab_*.py press Tab in a real bash: they compare it with `suggest`, time it, try paths in any
case, and check that odd names and choices reach the tool exactly and that nothing in them is run.
test/scripts_stay_apart.py checks that no two tools' scripts define the same thing.

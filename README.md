# helpgen
Describe a tool's commands and options once. helpgen writes its usage lines, help screens, linked
reference pages, completion table and Tab completion for bash, so they can't drift apart.

Build it with `stet release -o out/helpgen`, and put `out` on your PATH. Then:

    helpgen validate examples/parcel.txt                 # report the first mistake, if any
    helpgen usage examples/parcel.txt                    # the usage lines of every command
    helpgen screen examples/parcel.txt send --width 60   # the help screen of `parcel send`
    helpgen pages examples/parcel.txt --out tmp/site     # an HTML page for each command
    helpgen completions examples/parcel.txt              # what may be typed next
    helpgen suggest examples/parcel.txt -- send --s      # what fits the last of these words
    helpgen bash examples/parcel.txt                     # a script that makes Tab work in bash

It exits with 1 for a mistake in the description, and then writes nothing. It exits with 2 for a
wrong command line, or a file that it can't read or write.

## The description
```
group parcel: Send and track parcels.
  option -v --verbose: Say more about each step.

  command track: Show where parcels are.
    argument ID optional repeatable: A tracking number.
    option --json: Print JSON.
    option --watch: Keep the screen up to date.
    option --since DATE: Show only later events.
    option --last: Show only the latest event.
    exclusive --json --watch
    exclusive --watch --since
    exclusive --since --last
    example Follow one parcel: parcel track --watch AB123
```
One line can't show those three exclusions, so `usage` splits it:
```
parcel COMMAND ...
parcel track [--json] [--since DATE | --last] [-v] [ID...]
parcel track --watch [--last] [-v] [ID...]
```

| Entry | Meaning |
|-|-|
| `command NAME: summary` | The tool or a subcommand. Its entries are indented under it, with spaces. |
| `group NAME: summary` | A command that can't be run by itself. All of its options are inherited. |
| `about: text` | A paragraph. |
| `option -x --name VALUE: summary` | It needs one name or both, and a VALUE if it takes one. Any further long names are its [old names](#old-names). Before the colon, add any of `required`, `repeatable`, `inherited` (every command below has it too) and `hidden`. |
| `argument NAME: summary` | It's required, unless you add `optional`. The last may be `repeatable`. |
| `exclusive -a -b ...` | At most one of these options may be given. Rules may overlap. |
| `one-of -a -b ...` | Exactly one has to be given. |
| `example caption: command line` | A valid way to run this command, quoted as for a shell. |

Summaries and captions can be left out. examples/parcel.txt uses nearly all of this.

A subcommand that inherits only part of a `one-of` needs none of it. With `one-of -a -b` and only
`-a` inherited, it shows `[-a]`. The options that it does inherit still exclude each other.

A VALUE or an argument is a name in capitals, such as `FILE` or `HOST:PORT`, or several joined by
`=`, such as `KEY=VALUE`. That's one placeholder: it's shown whole, and an example may give it any
word, with or without a `=`. Anything else after the first `=` lists its choices, as in
`SIZE=small|large`, `METHOD=GET|POST` or `FORMAT=json`. So a list of just one choice that's a name in
capitals can't be written: `METHOD=GET` is a placeholder.

A VALUE or an argument that has no choices may be marked `file` or `folder` before the colon, as in
`option -o --out DIR folder`. Only completion uses the mark.

A line that begins with `|` continues the one before. Put a space after the bar, unless it's alone on
its line. A list of choices stays on one line: `|hidden` is refused, and `| hidden` is the mark.

A line that begins with `#` and a space is a comment. Blank lines may come before a `|` line, but a
comment inside an entry is a mistake, so to comment out an entry, comment out all of its lines. **To
comment out a command, comment out its entries too.** A comment has no effect on nesting, so any that
are left can end up under the command before it, with no warning.

## Old names
An option has one letter at most, and any number of long names. The first is its main name, and the
others are old names that your tool still accepts:
```
command t
  option -q --quiet --silent --hush: Say less.
  option -v --verbose: Say more.
  exclusive --silent --verbose
  example: t --sil
```
The help screen and the reference page list them as the option's first note:
```
  -q, --quiet    Say less. (also --silent, --hush; abbreviation --q; not with
                 --verbose)
```
An old name means the same option in an `exclusive` or `one-of`, and wherever the option is
inherited. In an example, and in the words that `suggest` and Tab read, it works as the main name
does: whole or cut short, with or without `=value`. So `--quiet --silent` gives one option twice. Two
names of one option never make a word ambiguous: with `--color --colour`, `--col` is fine.

Examples are printed as written. Usage lines, "not with", the table, suggestions and Tab use only the
letter and the main name, so `--sil` isn't completed. The listed abbreviation is of the main name, and
another option's old name can make it longer. As with any name, declaring an old one twice in a
command is a mistake, even on one option or through inheritance.

## The completion table
It's tab-separated, with a header, and has a row for each thing that may be typed.

| Column | Meaning |
|-|-|
| `command` | The command that has been typed so far. |
| `when` | `first`: right after that command's name. `any`: wherever an option can go. An option's name: as its value. `1`, `2`, `3+`: as that argument, where `+` includes all later ones. |
| `kind` | `command`, `option`, `choice`, `file`, `folder`, or `placeholder` for any other value that the user makes up. |
| `word` | What to type, or the placeholder's name. |
| `letter`, `abbreviation` | An option's letter and its main name's abbreviation, if it has them. |
| `unless` | Don't offer this option once any of these has been typed. |
| `summary` | Text to show beside it. |

## Suggestions
`helpgen suggest DESCRIPTION -- WORD...` takes the words typed after the tool's name. The last is
unfinished and may be empty, and no words means one empty word. It prints the `kind`, `word` and
`summary` of each row of the table that fits, and exits with 0 even if none does.

The earlier words are read as an example's are. A hidden option among them counts, but neither it nor
its values are offered. The first of these that applies decides what fits:

1. After `--`: the next argument's values.
2. After an option that awaits its value: its values, apart from a choice such as `-1`.
3. In `--name=text`: that option's values, matched against `text`.
4. In another word that begins with a dash: options.
5. Otherwise: subcommands, right after a command's name, and the next argument's values. If the
   table has neither for that place, options.

A command, option or choice has to begin with what's typed, and the other kinds fit any text. A row
only fits if more words could then make the line valid without adding a hidden option. So nothing
fits after a mistake, and dead ends are left out however many options they take.

## Tab in bash
Write the script whenever the description changes, and ship it with your tool:

    helpgen bash examples/parcel.txt > parcel.bash

Your users load it by adding this line to their `~/.bashrc`:

    source /path/to/parcel.bash

It needs bash 5 and nothing else, and scripts for different tools work side by side. Tab offers what
`suggest` would for the line up to the cursor: files and folders for a `file`, folders for a `folder`,
and nothing for a `placeholder`. What it inserts is quoted so that the tool receives it exactly. A
redirection isn't an argument, and its target completes as a file.

While readline's `completion-ignore-case` is on, the last part of a path matches in any case, and a
name is inserted as it's spelled on disk. Commands, options and choices always match by exact case.

Its limits:
- Anyone can read the names and choices of hidden options in the script.
- It expands nothing, so `$HOME`, `*.txt`, `{a,b}` and `$(...)` each count as one word of plain text.
  The exception is a `~/` that begins the path being completed. So `~/do` completes, but `$HOME/do`,
  `~ann/do` and `--out=~/do` don't, and nor does a word inside an open `$'`.
- A choice's `~` is never your home folder, so Tab turns `~/.c` into `\~/.cache`. But bash only lets it
  change what follows a word's last `=`, `:`, `@` or open quote. If the shell may expand something
  before that, as in `k=~/a:` or `~ann/a:`, Tab inserts nothing. Quote the `~`, as in `k=\~/a:`.
- Nor can it change the case of what comes before one of those, so `note:` doesn't complete to
  `Note:1`, though `note` and `'note:` do.
- Bash decides which command a Tab belongs to, and 5.2 doesn't ask the script in a few places. Those
  are after a redirection that has an `&`, such as `2>&1`, or that comes before the tool's name, after
  a second `>|`, right after an escaped `;`, `&`, `|`, `(`, `{` or backtick, and on a continued line.
- Summaries aren't shown, and bash sorts the words that it lists.
- With 300 commands of 50 options each, Tab takes 0.01 to 0.08 seconds. Finding dead ends is a
  search, so a large web of overlapping `one-of` rules can take longer. So can a huge folder: 20,000
  matching files take most of a second.

## What's proved, and what isn't
No proof covers these three things, which are only tested:
- Reading the description: cutting it into entries, and turning those into a command's options,
  arguments and examples. The proofs take these as they were read, apart from those on `|` lines.
- That a description with no mistake is accepted.
- The final text that's printed or saved.

Within those limits:
- **Continued lines:** it's proved that a description is refused if a comment stands between a `|`
  line and the first line of its entry, or if such a line has text after its bar that doesn't begin
  with a space. Which line the message names is only tested.
- **Rules:** it's proved that each `exclusive`, `one-of` and `required` becomes a rule of its
  command, and that a subcommand gets its parent's inherited options. However far down, no command
  allows two inherited options that exclude each other above it, or lets a required choice be left
  out if all of its options are inherited. That a command gets no rule beyond those is only tested,
  and so is that all of a group's options count as inherited.
- **Usage lines** are checked on every run, and a line that failed would stop the program. It's
  proved that a page's lines are written from ones that passed. Those never permit two exclusive
  options, leave out a required option or choice, or name an option twice in one command line.
  Writing a line as text, with its brackets, bars, dots, values and arguments, is only tested. So is
  that the lines cover every allowed combination, and that there's just one whenever one is enough.
- **Examples** are all checked before any is printed. It's proved that an example passes exactly
  when its command allows the options, values and arguments that were read from it, and no option is
  hidden. Reading those from the example's text is only tested, apart from matching a long name.
- **Abbreviations:** it's proved that each listed one is more than dashes, and begins its option's
  main name. It begins no main or old name of any other option, even a hidden one. That an option
  has one when it can, and that it's the shortest, is only tested.
- **Old names:** it's proved that no two of a command's options share a name, and that a main or old
  name finds its option when it's typed in full. So does a name that's cut short, if no other option's
  name begins that way. That a whole command line is just as valid with an old name as with the main
  one is only tested. So are the "also" note, and refusing a name that one option has twice.
- **The same options everywhere:** the help screen, the page and the table are all written from one
  list of a command's options. It's proved that the list has exactly the visible ones (a group's is
  empty), that the usage lines name just those, and that "not with" names no other. That each output
  prints all that it should is only tested, and so is which options get "not with" and "required".
- **Suggestions:** it's proved that a suggested option is visible, and isn't a repeat unless it's
  repeatable. For a command that can be run at all, it's also proved that the search for dead ends is
  exact, that nothing is suggested after a dead end, and that no suggested option leads to one. A dead
  end here is a set of options that can't meet the command's rules, whichever visible ones are added.
  These are only tested:
  - That the search is told correctly which options are visible.
  - Other dead ends: a wrong word, a required option that's still missing after `--`, and the name of
    an option whose choices all begin with a dash.
  - Reading the typed words, and finding their command.
  - Which commands and values are offered, and that a hidden option's values never are.
  - That no row that fits is left out.
- **The bash script** is only tested. It has its own copy of those rules, written in bash.
- **Links:** it's proved that every command that a page links to has a page. Naming the files,
  saving them, that a link goes to the command that it shows, and the links to options within a
  page are only tested.
- **Wrapping:** it's proved that cutting prose into pieces loses no text but spaces, and that dividing
  pieces into rows keeps them all, in order. That a word is only cut beside a wide character is
  tested, as are widths and the rest of the layout.

Python scripts judge the built program from outside, so `stet test --scripts` needs python3 and bash 5.
Most draw random tools up to six levels deep from test/model.py, which uses every kind of entry.
test/outputs_agree.py expands each usage line into command lines, works out every word of each
screen, page and table, and follows each link. test/examples_hold.py compares the examples that are
accepted with what sh, bash and getopt make of them, and test/tildes_hold.py does so for words that
have a `~`. test/suggestions_hold.py finishes each suggested line and reads it with getopt. The five
test/tab_*.py press Tab in a real bash: they compare it with `suggest`, time it, try paths in any
case, and check that odd names and choices reach the tool exactly and that nothing in them is run.
test/scripts_stay_apart.py checks that no two tools' scripts define the same thing.

Ten thousand commands of 50 options each take about two seconds. Long webs of rules cost more,
because exact usage lines can grow exponentially. Among one command's 80 options, 160 random
exclusions give 20 MB of them in about ten seconds, and among 200 options, 150 take twice that.

# Reviews

## 2027-01-07, at eba4c1d
Two bugs, both in the bash script. They were seen by pressing Tab in bash 5.2.15.

### 1. Tab leaves a choice's `~/` unquoted, so the tool gets a word that isn't a choice
    command t
      option --cache DIR=~/.cache|/var/cache

- **Input:** source the output of `helpgen bash`, type `t --cache ~/`, and press Tab and Enter.
- **Right answer:** the tool receives `~/.cache`, which is the choice that `suggest` gives. README.md
  says that what Tab inserts is quoted so that the tool receives it exactly, and NOTES.md's rules 9
  and 11 say so too. That's what happens after `t --cache ~` and `t --cache=~/`.
- **What it did:** the line became `t --cache ~/.cache`, and the tool received `/home/ann/.cache` (for
  that `HOME`), with no warning. `validate` refuses that very line as an example.

It's the same after `t --cache ~/.c`. A `~` that's typed before a `:` is left unquoted too: with
`option --path P=k=~/a:b`, Tab after `t --path k=~/a:` gives the tool `k=/home/ann/a:b`.

### 2. One tool's script can break another's
This takes an unlikely pair of names. Here are two descriptions:

    command paths-x
      option --size S=small|big
      command send

    command hx
      option --in F file

- **Input:** source the script of `paths-x`, and then that of `hx`. In a folder that has notes.txt,
  press Tab after `paths-x s`, `paths-x n` and `paths-x --size `.
- **Right answer:** `send`, nothing, and `big small`, as before the second script was loaded.
  README.md says that scripts for different tools work side by side.
- **What it did:** it offered nothing, inserted `notes.txt`, and listed the folder's files.

### For the owner to decide
Most of these are gaps that README.md or NOTES.md names. Each was tried, and could hurt a user.
- **Wrapping a list of choices at a bar can change the option.** `option --show WHAT=all|visible`,
  with `|hidden` on the next line, is accepted, and the option vanishes from the help. `|required`
  makes it required. An ordinary choice there is refused. Refuse a `|` with no space after it?
- **Commenting out only a command's first line** still gives its options to the command before it,
  with no warning.
- **Negative values.** After `t --to -5`, which `getopt_long` accepts, nothing more is suggested on
  that line. With `option -n N=-1|-2 required`, which has no long name, neither the option nor its
  choices are ever suggested. Its usage line shows `-n N`, though an example has to say `-n-1`.
- **Bash skips the script in more places than README.md lists:** after `do`, `then`, `time` or `!`, and
  in the word after `` `cmd` `` or `R\&`. After `$'a\'b'`, it adds a stray `'` to the completed word. A
  plain `complete -W` fares the same, so only README.md's list falls short.
- **Tab is slow on a very long line,** which README.md doesn't mention: 0.13 s after 500 file names,
  1.5 s after 2,000, and 9 s after 5,000.
- **Long chains of rules.** With 100 `one-of` rules of three options, each sharing one with the next,
  Tab takes 5.6 s. With 1,000 options that each exclude the next, `usage` was stopped at 40 s. No shape
  of about 50 options took Tab over 0.11 s.

### Tried, with nothing found
- 6,000 random descriptions with old names, hidden options and overlapping rules (4,215 accepted),
  against a separate brute-force model: refusals, usage lines, abbreviations, `unless`, examples, and
  105,000 lines through both `suggest` and the script.
- 2,700 random file names full of punctuation, partly typed in each kind of quoting, in a real bash.
- A description that's cut at every byte, doubled, piped in or has CR LF, and the program's own output
  as one. HTML, emoji and Japanese in text, the smallest and largest widths, and 10,000 commands.
- `pages` through a link, onto its own description and onto a link out of its folder, and `bash` onto a
  full disk.

## 2027-01-07, a second review, at c374c24
One small bug. The code hasn't changed since the review above, so its two bugs are still open.

### 1. A valid example is refused for a `~` that no shell would replace
    command t
      option --op OP=eq|=~
      example: t --op =~

- **Input:** `helpgen validate`, or any other action, on that description.
- **Right answer:** it's accepted. Both bash and sh pass `=~` to the tool unchanged, and it's one of
  the choices. NOTES.md only refuses a word in which a shell would put the reader's home folder.
- **What it did:** it exited with 1, and said `line 3: this example has '=<home folder>' for OP, which
  is one of eq, =~`. Writing `'=~'` gets round it, though the message doesn't say so.

It's the same for the choice `~=`. It also happens to a `~` that's quoted already: with
`option --p P=k=a:~/b|x`, the example `t --p k='a:~/b'` is refused.

### For the owner to decide
Each was tried, and could hurt a user. Some are gaps that README.md or NOTES.md names.
- **A last choice that ends in a colon loses it, with no warning.** `option --drive D=C:|D: required:
  The drive.` has the choices `C:` and `D`, isn't required, and has the summary "required: The drive."
  `D=C:|D:: The drive.` works, but README.md doesn't say which colon ends an entry's first part.
- **Tab ignores `completion-ignore-case`.** With that set, `dow` completes to `Downloads/` for a tool
  with no script, and doesn't once the script is loaded. README.md's limits don't list this.
- **A user's `ERR` trap can end up on the line.** After `set -E; trap 'echo failed' ERR`, Tab turns
  `t --zz` into `t failed`, and no longer completes `t --size s`. Few people set that at a prompt.
- **Two tools can share a page's name.** If `mkfs` has the subcommand `ext4`, and the pages of a tool
  named `mkfs.ext4` go in the same folder, the later mkfs.ext4.html replaces the other silently.
- **Variables stop Tab.** `$HOME/Dow` completes for a tool with no script, and doesn't with one. After
  `t --size $S`, where `--size` has choices, nothing more is offered on that line.
- **The page of a renamed command stays,** and goes on showing an option that has since been hidden.
- **`METHOD=GET` isn't a list of one choice,** so the example `t -m DELETE` is accepted.
- **Continuing Japanese text with `|`** puts a space in the middle of the sentence.

### Tried, with nothing found
- The ticket's promise that nothing else changes: 1,500 random descriptions with no old names gave the
  same usage lines, screens, pages, table and suggestions as a build of 89c0b14.
- 53 typed lines in a real bash 5.2.15, under each of 25 sets of shell and readline settings. Apart
  from the above, only `localvar_inherit` with an array named `known` gave trouble, by printing errors.
- 2,500 random folders of odd file names: under `menu-complete`, `show-all-if-ambiguous` and
  `completion-ignore-case`, with the cursor inside a closed quote, and with control characters or bytes
  that aren't UTF-8. Twice, Tab inserted half a character, which was all that two names shared.
- Tools shaped like tar, with up to 40 modes and 200 options that each suit some of them: `usage` took
  under 0.6 s. With 5,000 options that are free, paired or in one `one-of`, it took under 1.5 s.
- One description nested in another, a subcommand named `help`, and Unicode spaces and joiners in text,
  choices and examples. Eight `pages` at once, and odd spellings of `--out`.

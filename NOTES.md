# Notes

## Open questions
SPEC.md is a brief, so these were decided without the owner.

- **How does the described tool read its command line?** We assume GNU's `getopt_long`, with the
  command's name first and its options after it. So `parcel send -v` is valid, and `parcel -v send`
  isn't. A tool that accepts more is still described truthfully, but one that doesn't accept
  abbreviations would have some listed for it.
- **What form do the outputs take?** Reference pages are HTML files, since they have to be linked,
  and the completion table is tab-separated text that belongs to no one shell.
- **Is an example of a subcommand "valid for its command"?** We say no. It has to be written under
  the command that it runs.

## Rules that must always hold
1. If I type what a usage line shows, the description allows it.
2. Every way to use a command's visible options is on one of its usage lines.
3. If I copy a printed example, it's valid for the command whose page it's on.
4. If I type a listed abbreviation, it matches exactly one option, even counting hidden ones.
5. A command's usage lines, help screen, reference page and completion rows show the same options,
   and none of them shows a hidden one.
6. Wrapping never loses a word, and every link on a reference page leads somewhere.

# Notes

## Open questions
- **Should every invisible character in keys be reported?** Only those that `show` escapes are. It
  doesn't escape a variation selector such as U+FE0F, or the Hangul filler U+3164, so a pasted one
  still disables its rule without a word. Reporting them would refuse bare keys such as ❤️.

## What must always hold
1. The longest rule that matches what I typed wins.
2. My rule replaces the shared rule for the same keys, and leaves the other shared rules alone. Among
   any number of files, the last that has a rule for those keys wins.
3. No key that I type is lost, even if a partial match fails or I stop in the middle of one.
4. Committed text is never taken back, whatever I type next.
5. A character is committed as soon as nothing that I could type next would change it.
6. Rules that could feed keys back forever are rejected, and no others are rejected as a loop.
7. After each key, `replay` shows what's committed, what would be added if I stopped there, and the
   keys that are still waiting for a longer match.
8. A compile never destroys a file that holds anything but a table.
9. A compile that's refused changes no file.
10. Rule files with no `# ->` line, and no unprintable character in unquoted keys or kept keys, give
    the same table as they did before those became mistakes, byte for byte.

## Other rules that a user would notice
- A key is one Unicode code point, and so is a character that's committed. Case matters, and nothing
  is normalized, so `â` and `a` with a combining circumflex are different keys. There's no backspace.
- A rule's text is never matched again. Only its kept keys are.
- A rule may keep several keys, and keys that it didn't match.
- There's no key to switch language yet. That's wanted, and will be a ticket of its own. For now each
  language has its own table, or is layered with others whose keys don't clash. The examples do clash.
- Two rules for the same keys in one file are a mistake. All the mistakes in all the files are
  reported, but only one for each line, and only the first loop. A line with a mistake gives no rule,
  so a later line doesn't count as repeating it.
- Loops are looked for after layering, so a personal rule can make one or mend one. A loop counts
  even if the right next key would avoid it.
- A personal rule can't delete a shared one. `x -> x` makes a key type itself.
- A line of a rule file ends at any Unicode line break: LF, CR LF, CR, VT, FF, NEL, U+2028 or U+2029.
  So a word can only hold one as an escape. Any other white space separates a rule's words,
  including the full-width space. So does a byte order mark outside quotes, so files can be joined.
- The same rules give the same table, byte for byte, in whatever order their lines come.
- `--out` can't name one of the rule files, even an empty one. That's reported after their mistakes
  and before a loop. A file that isn't a table is reported after both.
- The old file is looked at once, just before the save. It isn't locked, so what another program
  writes to it between the two is lost.
- /dev/stdout, /dev/stderr, /dev/fd/1 and /dev/fd/2 count as devices, even if the shell has sent them
  to a file. The table is added to that file. Any other link is judged by the file that it leads to.
- Each sample starts afresh. In standard input, LF or CR LF ends a sample, and isn't a key.
- `show` and `replay` write keys and text as a rule file would, so spaces and control characters can
  be seen. `replay --final` prints the text as it is.
- `show` lines up cells of up to 40 columns. A wider one is listed in full, and only moves the rest
  of its own row.
- There's no limit on size. A table holds its text in full, and a dictionary of 100,000 romaji words
  over kana.rules makes one of 160 MB, which takes 1 GB of memory to compile.
- `--out` loads the whole of the old file, as `show` does, which for a table takes about four times
  its size in memory. That's less than compiling it took, so it only shows if the new table is much
  smaller. A file that's too big to load is left alone, and the compile runs out of memory.

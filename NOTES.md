# Notes

## What must always hold
1. My keys are only matched by the rules of the mode that I'm in, and the longest that matches wins,
   whether or not it switches. Only a switching rule that wins changes the mode. Its kept keys and all
   later keys are then matched in the new mode.
2. My rule replaces the shared rule for the same keys, and leaves the other shared rules alone. For
   each mode and keys, the last file that has a rule for them wins, whether that rule is the mode's
   own or for every mode. Within one file, the mode's own wins.
3. No key that I type is lost, even if a partial match fails or I stop in the middle of one. Only the
   erase key removes one.
4. A character is committed as soon as nothing that I could type next would change it, across
   switches too, and it's never taken back. The erase key counts as something that I could type.
5. Rules that could feed keys back forever, in any mode or through several, are rejected, and no
   others are rejected as a loop.
6. One press of the erase key erases exactly one pending key, the last, commits nothing and never
   changes the mode. Typing goes on from the others. With none pending, it's committed as it is.
   Typing that doesn't use that key ends with the same text as it would without the `erase` line.
7. The last file with an `erase` line names the erase key for every mode. A rule that has that key
   among its keys or kept keys is a mistake, even if the rule is replaced.
8. A `switch` or `start` that names no heading is a mistake. With several modes, one that no `switch`
   or winning `start` names never compiles, even the first. So a misspelled heading can't silently
   lose my rules, unless it's misspelled as another mode's name.
9. Unquoted keys, kept keys or an erase key that aren't in Unicode's composed form (NFC) are a mistake.
   Nothing is ever normalized.
10. A compile never destroys a file that holds anything but a table, and one that's refused changes no
    file.
11. Rule files give the same table, byte for byte, in every version of the program that compiles them.
    A table that an earlier version saved still shows and replays in the same way.
12. After each key, `replay` shows what's committed, what would be added if I stopped there, and the
    keys that are still waiting for a longer match. If the table has modes, it also shows the mode in
    which those keys, or else the next key, will be matched, and at the end the mode after the last
    match.
13. `replay` never adds its results to the file that it's reading samples from.

## Other rules that a user would notice
### Rules and typing
- A key is one Unicode code point, and so is a character that's committed. Case matters.
- A rule's text is never matched again. Only its kept keys are.
- A rule may switch to its own mode.
- A personal rule can't delete a shared one. `x -> x` makes a key type itself.
- Erasing doesn't undo a match that's over. After `tt -> っ keep t`, it removes the t and leaves the っ.
- A line of a rule file ends at any Unicode line break: LF, CR LF, CR, VT, FF, NEL, U+2028 or U+2029.
  So a word can only hold one as an escape. Any other white space separates a rule's words,
  including the full-width space. So does a byte order mark outside quotes.
- The same rules give the same table, byte for byte, in whatever order their lines and headings come,
  so long as each rule is for the same mode, and the same mode starts.

### Mistakes and loops
- Two rules for the same keys in one file are a mistake if both are under headings for the same mode,
  or both are for every mode.
- All the mistakes in all the files are reported, in order of file and line, but only one for each
  line, and only the first loop. A line with a mistake gives no rule, so a later line doesn't count as
  repeating it, and it switches to nothing. But a rule or a `start` whose only mistake is to name a
  mode that has no heading, or to have the erase key, still counts.
- A line whose first word is an unquoted `erase` or `start`, and whose second isn't an unquoted `->`,
  counts as the file's one, whatever its mistake. So a second is a mistake even if the first is too,
  or if a later file overrides it.
- An `erase` line that has a mistake names no key, so rules are checked against the last good one.
- A single mode's heading isn't a mistake even if the `start` names another mode. Only that `start` is.
- A `start` that a later file overrides has to name a heading too.
- A heading that has a mistake doesn't count as a second mode, but the rules below it are checked as
  if they were in a mode of their own.
- Loops are looked for after layering, so a personal rule can make one or mend one. A loop counts
  even if the right next key would avoid it, or if no typing could reach its mode. A rule is listed
  once, even if the loop uses it in several modes.

### `--out`
- `--out` can't name one of the rule files, even an empty one. That's reported after their mistakes
  and before a loop. A file that isn't a table is reported after both.
- The old file is looked at once, just before the save. It isn't locked, so what another program
  writes to it between the two is lost.
- /dev/stdout, /dev/stderr, /dev/fd/1 and /dev/fd/2 count as devices, even if the shell has sent them
  to a file. The table is added to that file.

### `show` and `replay`
- Each sample starts afresh, in the starting mode. In standard input, LF or CR LF ends a sample, and
  isn't a key.
- `replay` compares standard input and output after it has loaded the table, and exits with 2 if it's
  denied a look at them. It doesn't look at standard error, so `< s >> s 2>&1` adds the refusal to s.
- `show` and `replay` write keys and text as a rule file would, so spaces and control characters can
  be seen. They don't quote keys merely because those aren't composed, though the rules that are listed
  for a loop do. `replay --final` prints the text as it is.
- `show` lines up cells of up to 40 columns. A wider one is listed in full, and only moves the rest
  of its own row. `replay` lines up cells of any width, for each sample by itself.

### Size
- Each mode gets its own states for the rules that are for every mode, so a dictionary belongs under
  a heading. Otherwise a mode adds about what it would take in a table of its own.
- There's no limit on size. A table holds its text in full, and a dictionary of 100,000 romaji words
  over kana.rules makes one of 160 MB, which takes 1 GB of memory to compile.
- `--out` loads the whole of the old file, as `show` does, which for a table takes about four times
  its size in memory. That's less than compiling it took, so it only shows if the new table is much
  smaller. A file that's too big to load is left alone, and the compile runs out of memory.

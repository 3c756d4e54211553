# Reviews

## 2027-01-07, at 6b7548e
I found one small bug, in which lines are reported. I found no wrong text, lost file or panic.

### Bug: a second `erase` or `start` isn't reported if the first has a bad quote or escape
    erase "\x08"
    erase <
    << -> 《

- **Right answer:** mistakes on lines 1 and 2, and none on line 3. NOTES.md says that a file's second
  `erase` is a mistake even if its first is too, and that an `erase` with a mistake names no key. The
  ticket wants it reported with all the others. That's what happens if line 1 is `erase bs`.
- **What it did:** `compile` reported lines 1 and 3. It passed line 2, and blamed the good rule on
  line 3 with "< is the erase key (a.rules:2)". It did exit 1, so no wrong table is made.
- The second line also goes unreported after `erase "\b`, which lacks its closing quote, and in a
  file of the three lines `start "kana`, `start kana` and `mode kana`.

### For the owner to decide
1. **Should a misspelled first heading be caught?** Change `mode kana` to `mode kanna` in kana.rules,
   and compile it with plain.rules and personal.rules. There's no warning, since `kanna` is now the
   starting mode, and personal.rules has the heading that `;k` needs. `tokyo` gives ときょ and not 東京,
   and after `;k`, `ka` gives `ka`. That follows the ticket on modes, but NOTES.md's rule 13 promises
   that a misspelled heading can't silently lose my rules.
2. **Should a switch for every mode be noticed below a heading?** Join vietnamese.rules and
   plain.rules with `cat`, and compile that over kana.rules. There's no warning, but `;p` and `;;` now
   work only in Vietnamese, so `;pka` gives `;pか`. NOTES.md names this gap, and README.md doesn't.
3. **Should `replay` refuse to read its own output?** With one line in `s`,
   `keytable replay TABLE --final < s >> s` kept adding to `s` until it reached the 2 MB limit that I'd
   set. Without a limit it would fill the disk.

These gaps are still there, and the owner has already accepted them: `#1 -> ①` is a comment, U+FE0F
can hide in keys, a mode counts as reachable by its own or a replaced switch, and kept keys can
multiply (26 rules that double them took 22 s and 1.5 GB).

### What I tried
- 16,000 random sets of up to three files, with modes, switches, kept keys and erase keys, against a
  model of my own. They agreed on what's refused and what loops. For the 10,229 tables, they agreed on
  the text, pending keys and mode after every key of 40 samples, run by README.md's steps, and on
  `replay --final`.
- About 70 odd rule files, with keywords as keys, odd erase keys, UTF-16 and Shift JIS. Every code
  point as a key and as text, through `show` and back into a rule file, gave the same table.
- `-o` with links, hard links, folders, descriptors, damaged tables and a write that fails part way.
  Two compiles and a replay on one table at once, 60 times. No file was harmed.
- Size: 100,000 words compile in 5.5 s, with an erase key or without, a rule of 2,000 keys in 7 s, and
  22 million keys replay in 0.7 s. The slowest dictionary was contrived: 3,000 words that end in a key
  that 3,000 other rules begin with took 22 s and 3.5 GB.

## 2027-01-07, at d4c5622
I looked where the review above didn't, and found no new bug. The code hasn't changed since then, so
its bug is still there.

### For the owner to decide
1. **Should keys with a separate accent be caught?** Under `mode vietnamese`, write `ês -> X` with ê as
   `e` and U+0302, as some Vietnamese keyboards type it, and compile that over vietnamese.rules. It
   looks just like the shared rule, but doesn't replace it: `ees` gives ế and not X, with no warning.
   If all of vietnamese.rules is written that way, with `erase <`, one press removes only the
   circumflex, so `ee<s` gives é and not `s`. NOTES.md says that nothing is normalized, and README.md
   doesn't.
2. **Should a byte order mark in the samples be a key?** `replay` drops one at the start of standard
   input, but types one in an argument or on a later line. So if two files that each hold a mark and
   `ka` are joined, `--final` prints か, and then U+FEFF and か. Neither NOTES.md nor README.md says so.
3. **Should a form feed count in line numbers?** In a file of the three lines `a -> b`, a form feed and
   `bad`, the mistake is reported on line 4, where `grep -n` says 3. That follows NOTES.md, but each
   page break puts the later messages one more line out.

### What I tried
- 10,000 random rule files, with modes and erase keys, against a new model. For the 8,177 tables, it
  agreed with every row that `replay` prints, including how early text is committed and the padding,
  and `show` agreed with the JSON. For the 1,823 loops, the typing in the message does loop, through
  just the rules that are listed. Shuffling the lines and headings changed no table.
- NOTES.md's rules 10, 12 and 16, against builds of 24ae334, 7af4c8d, 2362e47 and b3aeadc. For the 5,793
  of those tables that have no erase key, each build that knows their syntax gave the same bytes from
  `compile`, `show` and `replay`.
- 20,000 random sets of up to three files, most with several mistakes. The lines that were reported,
  and their order, were as NOTES.md says. I left out the known bug's case.
- 4,000 tables that were cut short or had one field changed. `show`, `replay` and `-o` agreed on which
  are tables, none panicked, and those that loaded ran by README.md's steps.
- 150 compiles with `-o`, each sent INT, TERM or KILL at a different moment. The table was always the
  old one or the new one.
- Samples that look like options, or hold NUL, CR or bad UTF-8, closed streams, tables and rules from
  pipes, and file names that aren't UTF-8. `-o` with a link to /dev/stdout adds to the file, just as
  /dev/stdout does, so with `>> TABLE` it exits 0 and leaves two tables in a file that won't load.
- Size: dictionaries of 50,000 words with kana or kanji as keys compile in about 4 s and 1.4 GB, and
  2,000 phrases of 83 keys in 9 s. Hangul by 237,000 rules that keep keys, 200 rules that each keep
  5,000 keys, and 500,000 mistakes take under a second each. Only a contrived rule was slow: one of
  4,000 keys took 45 s.

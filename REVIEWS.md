# Reviews

## 2027-01-07, at 6b7548e
I found one small bug, in which lines are reported. I found no wrong text, lost file or panic.

### Bug: a second `erase` or `start` isn't reported if the first has a bad quote or escape
    erase "\x08"
    erase <
    << -> 《

- **Right answer:** mistakes on lines 1 and 2, and none on line 3. NOTES.md says that a file's second
  `erase` is a mistake even if its first is too, and that an `erase` with a mistake names no key. The
  ticket wants it reported with all the others. That's what happens if line 1 is `erase bs`.
- **What it did:** `compile` reported lines 1 and 3. It passed line 2, and blamed the good rule on
  line 3 with "< is the erase key (a.rules:2)". It did exit 1, so no wrong table is made.
- The second line also goes unreported after `erase "\b`, which lacks its closing quote, and in a
  file of the three lines `start "kana`, `start kana` and `mode kana`.

### For the owner to decide
1. **Should a misspelled first heading be caught?** Change `mode kana` to `mode kanna` in kana.rules,
   and compile it with plain.rules and personal.rules. There's no warning, since `kanna` is now the
   starting mode, and personal.rules has the heading that `;k` needs. `tokyo` gives ときょ and not 東京,
   and after `;k`, `ka` gives `ka`. That follows the ticket on modes, but NOTES.md's rule 13 promises
   that a misspelled heading can't silently lose my rules.
2. **Should a switch for every mode be noticed below a heading?** Join vietnamese.rules and
   plain.rules with `cat`, and compile that over kana.rules. There's no warning, but `;p` and `;;` now
   work only in Vietnamese, so `;pka` gives `;pか`. NOTES.md names this gap, and README.md doesn't.
3. **Should `replay` refuse to read its own output?** With one line in `s`,
   `keytable replay TABLE --final < s >> s` kept adding to `s` until it reached the 2 MB limit that I'd
   set. Without a limit it would fill the disk.

These gaps are still there, and the owner has already accepted them: `#1 -> ①` is a comment, U+FE0F
can hide in keys, a mode counts as reachable by its own or a replaced switch, and kept keys can
multiply (26 rules that double them took 22 s and 1.5 GB).

### What I tried
- 16,000 random sets of up to three files, with modes, switches, kept keys and erase keys, against a
  model of my own. They agreed on what's refused and what loops. For the 10,229 tables, they agreed on
  the text, pending keys and mode after every key of 40 samples, run by README.md's steps, and on
  `replay --final`.
- About 70 odd rule files, with keywords as keys, odd erase keys, UTF-16 and Shift JIS. Every code
  point as a key and as text, through `show` and back into a rule file, gave the same table.
- `-o` with links, hard links, folders, descriptors, damaged tables and a write that fails part way.
  Two compiles and a replay on one table at once, 60 times. No file was harmed.
- Size: 100,000 words compile in 5.5 s, with an erase key or without, a rule of 2,000 keys in 7 s, and
  22 million keys replay in 0.7 s. The slowest dictionary was contrived: 3,000 words that end in a key
  that 3,000 other rules begin with took 22 s and 3.5 GB.

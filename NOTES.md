# Notes

## Open questions
- **How does a typist switch language?** SPEC.md gives no key for it. Each language is compiled to
  a table of its own, and switching means choosing another table. Languages whose keys don't clash
  can be layered into one.
- **May a rule keep more than one key?** SPEC.md says "a key". A rule may keep any number, and they
  needn't be keys that it matched, because Vietnamese needs that: `aa` keeps `â` for a tone.

## What must always hold
1. The longest rule that matches what I typed wins.
2. My rule replaces the shared rule for the same keys, and leaves the other shared rules alone.
3. No key that I type is lost, even if a partial match fails or I stop in the middle of one.
4. Committed text is never taken back, whatever I type next.
5. A character is committed as soon as nothing that I could type next would change it.
6. Rules that could feed keys back forever are rejected, and no others are rejected as a loop.

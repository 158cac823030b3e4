# Notes

## Open questions about the spec
- **Should the pairs panel's sentence change too?** With only `papa` and `baba`, it says "No two
  words differ only by p and b." They differ in two positions, so they aren't a pair, but the
  sentence could be read as false. Taken as no, since it's about one position, as the summary's is.

## Rules that must always hold
1. The features that I choose show me exactly the sounds that fit all of them.
2. A description selects every sound that I marked. Any other sound that it selects is named as an
   extra, and no description of my sounds could have left that one out.
3. When a description is called the shortest, none with fewer features does the same job.
4. A sound spelled with two letters counts as one sound.
5. The two words of a listed pair differ in exactly one position, and no such pair is missing.
6. A sound's neighbors are listed nearest first.
7. No sound or word in my files is silently dropped.
8. A semicolon or a `#` is read by the rules under Files in README.md, or its line is refused. Only
   a comment is ever skipped.
9. I can reach every sound, neighbor, difference and pair on an 80 by 24 screen.

## Other rules
- Lacking a feature counts as a feature: `-voiced` can be chosen, can appear in a description, and
  counts as one feature there. A sound lacks every feature that its line doesn't give it. There is
  no third, "unspecified" value.
- A pair is one sound in place of another, never a sound added. So `pa` and `pan` aren't a pair.
- `sh` is one sound, even when `s` and `h` are sounds too, unless it's written `s.h`.
- A letter such as á needs a sound of its own. A bare tone mark works as a sound only on a letter
  that Unicode has no joined form for, as in `ɛ́`.
- Only one shortest description is shown. Among equals the search leans toward `+` features and
  earlier ones, but doesn't promise them.
- When there are extras, the description is the shortest that adds only those extras.
- Marking every sound gives the empty description, `[]`.
- Marks stay when their sounds are hidden, and a description always answers for all the sounds.
- Neighbors that are equally near are ordered by most pairs, and then as in the file.
- The longest spelling gives way if the rest of the word couldn't be read after it: with t, ts and
  sh but no h, `tsha` is t, sh, a.
- A line ends at LF, CR LF, a lone CR, or any of Unicode's other line ends (VT, FF, NEL, LS, PS).
- Capitals are different letters. An accented letter is the same however it was typed.
- Invisible characters, such as byte-order marks, zero-width spaces and joiners, and soft hyphens,
  are ignored wherever they are, even in a meaning.
- The minus before a feature may also be −, –, — or a word processor's hyphen (U+2010, U+2011).
- A sound's spelling can't contain a space, a dot, a comma, a semicolon or `#`. It can have a colon.
- Words with the same sounds are one word, with the first one's spelling and all of their meanings.
- A mistake in a file, such as a repeated sound or a word with an unknown letter, stops the program
  with exit code 1 before the screen opens. Every bad line of that file is listed. A file with no
  sounds is refused too.
- Nothing is saved, and the files are never changed.

# Notes

## Rules that must always hold
1. The features that I choose show me exactly the sounds that fit all of them.
2. A description selects every sound that I marked. Any other sound that it selects is named as an
   extra, and no description of my sounds could have left that one out.
3. When a description is called the shortest, none with fewer features does the same job.
4. A sound spelled with two letters counts as one sound.
5. The two words of a listed pair differ in exactly one position, and no such pair is missing. An
   added sound makes no pair, so `pa` and `pan` aren't one.
6. A sound's neighbors are listed nearest first.
7. No sound or word in my files is silently dropped, and only a comment is ever skipped. A semicolon
   or a `#` is read by the rules under Files in README.md, or its line is refused.
8. A change alters every place that it describes and no other, and only ever gives sounds that I
   have.
9. Words are shown as sounding alike exactly when they end up with the same sounds.
10. The changes that I try never affect the language, the marks or the choices on the other screens.
11. A new word is written so that my word list would read it as just its sounds, with no dot that it
    could do without. A saved file loads with my sounds, and its words have just the sounds that the
    changes left them.
12. A saved meaning has every letter, mark and joiner that I spelled it with.
13. Saving never alters a file that's already there.
14. On an 80 by 24 screen I can reach every sound, neighbor, difference and pair. I can also reach
    every change, sound, word and group on the Changes screen, and read each of those in full.
15. Every sound that the screen names, and every letter and mark of a word or a change that it
    lists, can be seen, wherever a line wraps. The exception is a spelling that the terminal library
    can't draw in full, which still loads and is saved in full.
16. A dotted circle that the screen adds is only for show. I never have to type it, it's never
    saved, and it never comes between a letter and its mark.

## Other rules

### The files
- A line ends at LF, CR LF, a lone CR, or any of Unicode's other line ends (VT, FF, NEL, LS, PS).
- Capitals are different letters. An accented letter is the same however it was typed.
- A letter such as á needs a sound of its own. A bare tone mark works as a sound only on a letter
  that Unicode has no joined form for, as in `ɛ́`.
- Invisible characters, such as byte-order marks, zero-width spaces and joiners, and soft hyphens,
  are ignored, and never affect where a word, a meaning or a comment begins. But a meaning keeps
  each run of them that comes directly after one of its visible characters, even if that parts a
  letter from its accent. White space isn't visible.
- Words with the same sounds are one word, with the first one's spelling and all of their meanings.
  Meanings that differ only in invisible characters are different, so the screen may seem to list a
  meaning twice.
- The minus before a feature may also be −, –, — or a word processor's hyphen (U+2010, U+2011).
- A mistake in a file, such as a repeated sound or a word with an unknown letter, stops the program
  with exit code 1 before the screen opens. Each bad line gets one message, which quotes it with no
  dotted circle. A file with no sounds is refused too. If the sounds are refused, the word list
  isn't read.

### Descriptions and opened sounds
- Lacking a feature counts as one feature in a description. There is no third, "unspecified" value.
- Only one shortest description is shown. Among equals the search leans toward `+` features and
  earlier ones, but doesn't promise them.
- Marking every sound gives the empty description, `[]`.
- Marks stay when their sounds are hidden, and a description always answers for all the sounds.
- Neighbors that are equally near are ordered by most pairs, and then as in the file.
- An opened sound's summary names at most four contrasts, by most pairs, and then in the neighbors'
  order.
- With no pairs for p and b, their panel says "No two words differ only by one p in place of b."
- Esc goes straight to the main screen, however many neighbors were opened in turn.

### Showing marks
- A word, an item of a change, a word of a meaning or a feature's name that begins with a combining
  mark gets a dotted circle, as a sound does. A feature's mark that's on its sign needs none.
- In a pair, a mark that I wrote after a dot is on the dot. Each letter of a conjunct such as `स्त`
  is picked out by itself, with all of its marks.
- A Hangul vowel or final consonant that's outside a syllable is shown on Hangul's blank fillers.
- In the line where I type, a mark after a space is on that space. One that's first, and takes no
  room, is on a circle that stays in view as the line scrolls. If a pasted tab or an invisible
  character hides a mark, the line is repeated below, "With its marks".

### Changes
- `s` starts the line afresh each time, from the description that's on the screen then, even if the
  search for a shorter one hasn't finished. Taking a change back replaces what's in the line, and
  does nothing if the list is empty.
- Between a change's brackets, commas and semicolons separate features, as among the sounds. `[]`
  selects every sound. A feature that's given twice with one sign counts once.
- A bare `0` is refused in BEFORE and AFTER. A sound spelled `>`, `/` or `_`, or whose spelling
  begins with `[`, needs its dot, as `0` does.
- A feature's name may end in a dot or in `]`. In a change, `[+approx.` is a spelling only if
  there's such a sound, and the `]` of `+tone[1]` closes the brackets unless only `tone[1]` is a
  feature.
- A refusal never says that `_` is missing if one is joined to something after the `/`. It says that
  `_` needs spaces around it, unless it has found another fault first, such as an unclosed bracket
  in `[+vowel]_`. A `_` between brackets or in a sound's spelling doesn't count.
- Words with no sounds left sound alike, and each has one place for an insertion, at both edges. A
  word of just a sound spelled `∅` looks the same on the screen, but is never grouped with them, and
  is saved as a word.
- Groups are in the order of their first words, and a group's words are in the word list's order.
- Where a dot could go in several places, it goes as late as it can.

### Saving
- A folder or a link takes a file's name too.
- A saved file has no invisible characters but those that its meanings keep, has its accents in
  their joined form, and ends each line with LF. Apart from that a change is saved as it was typed,
  but any line end in it, such as a pasted LS, becomes a space.
- Words that end up alike keep their own lines in a saved file, even if those are the same.
- What the screen says about a save stays until the next save, until a change is added or taken
  back, or until the Changes screen is left.
- If the screen says "Perhaps not saved", any file that did get its name isn't removed.
- A hidden draft is left only by a crash, or by a disk that refuses to remove it.

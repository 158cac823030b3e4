# Notes

## Rules that must always hold
1. The features that I choose show me exactly the sounds that fit all of them.
2. A description selects every sound that I marked. Any other sound that it selects is named as an
   extra, and no description of my sounds could have left that one out.
3. When a description is called the shortest, none with fewer features does the same job.
4. A sound spelled with two letters counts as one sound.
5. The two words of a listed pair differ in exactly one position, and no such pair is missing. An
   added sound makes no pair, so `pa` and `pan` aren't one.
6. A sound's neighbors are listed nearest first.
7. No sound or word in my files is silently dropped, and only a comment is ever skipped. A semicolon
   or a `#` is read by the rules under Files in README.md, or its line is refused.
8. A change alters every place that it describes and no other, and only ever gives sounds that I
   have.
9. Words are shown as sounding alike exactly when they end up with the same sounds.
10. The changes that I try never affect the language, the marks or the choices on the other screens.
11. A new word is written so that my word list would read it as just its sounds, with no dot that it
    could do without. A saved file loads with my sounds, and its words have just the sounds that the
    changes left them.
12. A saved meaning has every letter, mark and joiner that I spelled it with.
13. Saving never alters a file that's already there.
14. On an 80 by 24 screen I can reach every sound, neighbor, difference and pair. I can also reach
    every change, sound, word and group on the Changes screen, and read each of those in full.
15. Every sound that the screen names, and every letter and mark of a word or a change that it
    lists, can be seen, wherever a line wraps. The exception is a spelling that the terminal library
    can't draw in full, which still loads and is saved in full.
16. A dotted circle that the screen adds is only for show. I never have to type it, it's never
    saved, and it never comes between a letter and its mark.

## Other rules
- Lacking a feature counts as a feature: `-voiced` can be chosen, can appear in a description, and
  counts as one feature there. A sound lacks every feature that its line doesn't give it. There is
  no third, "unspecified" value.
- With no pairs for p and b, their panel says "No two words differ only by one p in place of b."
- In a pair, a sound that shares a letter with another is picked out as that letter with all of its
  marks. A mark that I wrote after a dot is on the dot. Each letter of a conjunct such as `स्त`
  counts by itself.
- `sh` is one sound, even when `s` and `h` are sounds too, unless it's written `s.h`.
- A letter such as á needs a sound of its own. A bare tone mark works as a sound only on a letter
  that Unicode has no joined form for, as in `ɛ́`.
- A sound, a word or an item of a change that begins with a combining mark is shown with the mark on
  a dotted circle, as in `◌́`. So is a feature's name, unless it's on its sign, and a word of a
  meaning. A mistake in a file, which is printed before the screen opens, quotes it with no circle.
- A Hangul vowel or final consonant that's outside a syllable is shown on Hangul's blank fillers.
- In the line where I type, a mark after a space is on that space. One that's first, and takes no
  room, is on a circle that stays in view as the line scrolls. If a pasted tab or an invisible
  character hides a mark, the line is repeated below, "With its marks".
- Only one shortest description is shown. Among equals the search leans toward `+` features and
  earlier ones, but doesn't promise them.
- When there are extras, the description is the shortest that adds only those extras.
- Marking every sound gives the empty description, `[]`.
- Marks stay when their sounds are hidden, and a description always answers for all the sounds.
- Neighbors that are equally near are ordered by most pairs, and then as in the file.
- The longest spelling gives way if the rest of the word couldn't be read after it: with t, ts and
  sh but no h, `tsha` is t, sh, a.
- A line ends at LF, CR LF, a lone CR, or any of Unicode's other line ends (VT, FF, NEL, LS, PS).
- Capitals are different letters. An accented letter is the same however it was typed.
- Invisible characters, such as byte-order marks, zero-width spaces and joiners, and soft hyphens,
  are ignored, except that a meaning keeps each run of them that comes directly after one of its
  visible characters. White space isn't visible. None affects where a word, a meaning or a comment
  begins.
- Meanings that differ only in those are different meanings. The screen doesn't show them, so it may
  seem to list a meaning twice.
- An invisible character between a meaning's letter and its accent stays there, so those two aren't
  joined.
- The minus before a feature may also be −, –, — or a word processor's hyphen (U+2010, U+2011).
- A sound's spelling can't contain a space, a dot, a comma, a semicolon or `#`. It can have a colon.
- Words with the same sounds are one word, with the first one's spelling and all of their meanings.
- A mistake in a file, such as a repeated sound or a word with an unknown letter, stops the program
  with exit code 1 before the screen opens. Every bad line of that file is listed. A file with no
  sounds is refused too.
- `q` never quits from the Changes screen, whichever panel has the focus.
- `s` starts the line afresh each time, from the description that's on the screen then, even if the
  search for a shorter one hasn't finished. Taking a change back replaces what's in the line.
- Between a change's brackets, commas and semicolons separate features, as among the sounds. `[]`
  selects every sound. A feature that's given twice with one sign counts once.
- A bare `0` is refused in BEFORE and AFTER. A sound spelled `>`, `/` or `_`, or whose spelling
  begins with `[`, needs its dot, as `0` does.
- A feature's name may end in a dot or in `]`. In a change, `[+approx.` is a spelling only if
  there's such a sound, and the `]` of `+tone[1]` closes the brackets unless only `tone[1]` is a
  feature.
- A word that one change alters and another puts back hasn't changed.
- Words with no sounds left sound alike. Such a word has one place for an insertion, at both edges.
- Groups are in the order of their first words, and a group's words are in the word list's order.
- Where a dot could go in several places, it goes as late as it can.
- A word of just a sound spelled `∅` looks on the screen like a word with no sounds left. The two
  are never grouped, and only the first is saved as a word.
- A refusal never says that `_` is missing if one is joined to something after the `/`. It says that
  `_` needs spaces around it, unless it has found another fault first, such as an unclosed bracket
  in `[+vowel]_`. A `_` between brackets or in a sound's spelling doesn't count.
- A save takes the lowest number whose name is free. A folder or a link takes a name too.
- A change is saved as it was typed, but any line end in it, such as a pasted LS, becomes a space.
- A saved file has no invisible characters but those that its meanings keep, has its accents in
  their joined form, and ends each line with LF.
- Words that end up alike keep their own lines in a saved file, even if those are the same.
- What the screen says about a save stays until the next save, until a change is added or taken
  back, or until the Changes screen is left.
- If the disk reports an error when the whole file may already be in place, any such file stays,
  and the screen says that it's perhaps not saved.
- A file is written under a hidden name and then renamed, so that a part of a list never passes for
  the whole. That draft is left only by a crash, or by a disk that refuses to remove it.

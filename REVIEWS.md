# Reviews

## 2027-01-09, at 2d3b985

### What I tried
I ran the built program on an 80 by 24 terminal.
- 500 random languages with up to four changes each, using overlapping spellings, loose accents,
  Hangul letters, and sounds spelled `0`, `_`, `/` or `∅`. Each saved file matched a separate model
  in its comments, sounds, dots, meanings and order.
- Saving twice, starting on a saved file and saving again, a name taken and the word list replaced
  while running, a deleted folder, a linked folder, and a limit on file size. No file was altered,
  and no draft was left. I didn't try a disk that fails at the last moment.
- Files given by pipes and links, swapped, or in UTF-16. Pasted lines, `_` joined to its neighbors,
  taking back twice, 37 features all chosen, very long words and meanings, wide letters, control
  characters, Devanagari, and 150,000 words.

### Bugs
Both need a sound that's a bare combining mark, which NOTES.md allows, as in `ɛ́`. To make the files
in bash, where `\u0301` and `\u0300` are the acute and grave accents:

    printf 'p stop\nɛ vowel\nɔ vowel back\n\u0301 tone high\n\u0300 tone\n' > sounds.txt
    printf 'pɛ\u0301 fire\npɛ\u0300 water\npɔ\u0301 stone\n' > words.txt

**1. Listed pairs lose their tone marks, and so show words that aren't in the list.**

| Keys | Right | Shown |
|-|-|-|
| Tab, End, Enter (opens the low tone) | `pɛ̀  water ~ pɛ́  fire` | `pɛ  water ~ pɛ  fire` |
| Tab, Right, Enter (opens ɛ) | `pɛ́  fire ~ pɔ́  stone` | `pɛ  fire ~ pɔ  stone` |

SPEC.md and rule 5 say that a listed pair differs in exactly one position. The first is shown as two
identical words, with nothing picked out, and the second as two words that she doesn't have. There's
no warning. The marks are missing from the program's own output, so it isn't the terminal.

Other marks go the same way. With `t`, `k`, `a` and a bare U+032A as sounds, `t̪a ~ k̪a` and
`ta ~ ka` are both shown as `ta ~ ka`. With Devanagari vowel signs as sounds, `कुल ~ काल` is shown
as `कल ~ काल`. The Changes screen and saved files have such words right, and so do the pairs if `ɛ́`
and `ɛ̀` are listed as whole sounds.

**2. Such a sound has no name in the neighbors, or in what a change does.** With the same files:
- Open ɛ. Each tone's row should name it, but the Sound column is blank for both. With the low tone
  open, the bottom panel reads ` differs by [+high]`.
- Press `s` and add `[+tone +high] > [-high]`. "Sounds in the last change" should show the acute
  becoming the grave, since rule 12 says that each sound there can be read in full. It shows ` → ̀`,
  with nothing before the arrow.
- In the Sounds panel, the line for the low tone reads `: tone`.

### For the owner to decide
These look deliberate, or come with a message, but could hurt. I saw each of them.
- **A saved file alters some meanings without a word.** Invisible characters are dropped, as
  NOTES.md says, but some are part of the spelling. Persian `می‌خواهم` loses its U+200C, and the
  emoji for a farmer becomes a woman and a sheaf, even for a word that no change touched. Should
  meanings be saved as written?
- **A word with no sounds left is gone by the second save.** `h breath` under `h > 0` is saved as a
  comment, and the screen says so. Start on that file and save again, and it's in neither the list
  nor the comments. This bears on the open question in NOTES.md.
- **Typed changes are easy to lose.** Ctrl-R replaces a half-typed line, a second Ctrl-R discards
  the change that the first took back, and the line's undo doesn't bring it back. Esc and then `q`
  quits with an unsaved list, and doesn't ask.
- **A word list can't be loaded through a link named `changed-*.txt`** in the starting folder. After
  `ln -s words.txt changed-1.txt`, starting on `changed-1.txt` exits with "access is denied" and
  advice about package.stet. Links with other names work.
- **The speeds in README.md don't hold if nearly all words sound alike.** With 150,000 words that
  all end up the same, each with its own meaning, saving took 18 s and loading such a list 21 s.
  With 20,000, each took under half a second.

## 2027-01-09, a second review, at ddf7989

### What I tried
The code is as the first review found it, so I looked mostly at the other two screens, at wrapping
and at the terminal. I ran the built program, mostly at 80 by 24. Apart from the bugs below, it held.
- 210 random languages, with IPA, wide letters and punctuation as sounds, and feature names such as
  `tone[1]` and `approx.`. A separate model agreed on each description's length and extras, the
  number of words changed by the line that `s` starts, the neighbors' order, and 10,656 pairs.
- 150 pairs and changed words with long words and meanings, wrapped at several widths.
- 20 descriptions among 58 to 268 sounds, labeled as on the IPA chart. Each was immediate.
- During a search that doesn't end: marking 200 times, saving, quitting, signals and closing the
  terminal. The first three also on one core. Ctrl-Z and a resize with a change half typed.
- 40 random runs of keys, clicks and the wheel, typed ahead and typed slowly. Small screens, one
  sound, no features, private-use letters, odd spaces, the C locale, and 20 malformed changes.
- Saving in folders with odd names, in one that was renamed, and after deleting the loaded list.
- Eight words of 16,000 sounds each. Opening a sound took 9 s, but no real word is that long.

### Bugs
Like the first review's, both need a sound that's a bare combining mark. These are other places,
and whether the mark is lost depends on the screen's width, so a fix for those might miss them. Each
mark is missing from the program's own output. The commands are for bash, and the screen is 80 by 24.

**3. The description leaves out an unavoidable extra.**

    printf '%s vowel\n' a e i o u aa ee ii oo uu ai au ei ou $'\u0301' > sounds.txt
    echo 'p stop' >> sounds.txt

Start on that file, and press Tab and Space to mark a. The description is `[+vowel]`, which selects
14 other sounds, and SPEC.md and rule 2 say that each is named. The panel names 13, and then has an
empty row:

    ○ Unavoidable extras: e i o u aa ee ii oo uu ai au ei ou

The acute is missing, though its tile in the Sounds panel has a ○. At 100 columns it's named. If a
bare grave follows it in the file, the second row has the grave alone, so the list looks complete.

**4. The list of changes shows a different change from the one that's applied.**

    printf 'p stop\nb stop voiced\nɛ vowel\n\u0301 tone high\n\u0300 tone\n' > sounds.txt
    printf 'pɛ\u0301 fire\npɛ\u0300 water\n' > words.txt

Press `s`, type `[+stop] > [+voiced] / _ [+vowel]`, a space and U+0301, and press Enter. Rule 12 says
that each change can be read in full, so the list should end with the acute. It shows this, and no
key brings the rest into view:

    1. [+stop] > [+voiced] / _ [+vowel]

That's a valid change, which would alter both words, but only `pɛ́` is changed, as is right for what
was typed. With U+0300, the list looks just the same and only `pɛ̀` is changed. The saved file has
the comment and the words right. A mark typed first in the line, as in U+0301 and then ` > p`, isn't
shown in the line either.

### For the owner to decide
I saw each of these. They follow the rules as written, but could hurt.
- **A sound spelled with just an invisible character becomes another sound.** The line of U+200C
  and then ` boundary silent` loads as a sound spelled `boundary`, with the one feature `silent`.
  `misha` with U+200C between s and h is then read with sh, and merges with the plain `misha`.
  There's no message. NOTES.md says that such characters are ignored, but rule 7 says that no sound
  is silently dropped. Should that line be refused?
- **A doubled `_` gets puzzling advice.** Linguists often write the place as `__`. `p > b / a __ a`
  is refused with "_ needs spaces around it, in __", though she typed spaces around it.
- **Ctrl-C also quits without asking**, even from a half-typed line, where it may be meant to clear
  the line. This goes with the first review's point about losing typed changes.

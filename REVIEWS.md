# Reviews

## 2027-01-09, at 2d3b985

### What I tried
I ran the built program on an 80 by 24 terminal.
- 500 random languages with up to four changes each, using overlapping spellings, loose accents,
  Hangul letters, and sounds spelled `0`, `_`, `/` or `∅`. Each saved file matched a separate model
  in its comments, sounds, dots, meanings and order.
- Saving twice, starting on a saved file and saving again, a name taken and the word list replaced
  while running, a deleted folder, a linked folder, and a limit on file size. No file was altered,
  and no draft was left. I didn't try a disk that fails at the last moment.
- Files given by pipes and links, swapped, or in UTF-16. Pasted lines, `_` joined to its neighbors,
  taking back twice, 37 features all chosen, very long words and meanings, wide letters, control
  characters, Devanagari, and 150,000 words.

### Bugs
Both need a sound that's a bare combining mark, which NOTES.md allows, as in `ɛ́`. To make the files
in bash, where `\u0301` and `\u0300` are the acute and grave accents:

    printf 'p stop\nɛ vowel\nɔ vowel back\n\u0301 tone high\n\u0300 tone\n' > sounds.txt
    printf 'pɛ\u0301 fire\npɛ\u0300 water\npɔ\u0301 stone\n' > words.txt

**1. Listed pairs lose their tone marks, and so show words that aren't in the list.**

| Keys | Right | Shown |
|-|-|-|
| Tab, End, Enter (opens the low tone) | `pɛ̀  water ~ pɛ́  fire` | `pɛ  water ~ pɛ  fire` |
| Tab, Right, Enter (opens ɛ) | `pɛ́  fire ~ pɔ́  stone` | `pɛ  fire ~ pɔ  stone` |

SPEC.md and rule 5 say that a listed pair differs in exactly one position. The first is shown as two
identical words, with nothing picked out, and the second as two words that she doesn't have. There's
no warning. The marks are missing from the program's own output, so it isn't the terminal.

Other marks go the same way. With `t`, `k`, `a` and a bare U+032A as sounds, `t̪a ~ k̪a` and
`ta ~ ka` are both shown as `ta ~ ka`. With Devanagari vowel signs as sounds, `कुल ~ काल` is shown
as `कल ~ काल`. The Changes screen and saved files have such words right, and so do the pairs if `ɛ́`
and `ɛ̀` are listed as whole sounds.

**2. Such a sound has no name in the neighbors, or in what a change does.** With the same files:
- Open ɛ. Each tone's row should name it, but the Sound column is blank for both. With the low tone
  open, the bottom panel reads ` differs by [+high]`.
- Press `s` and add `[+tone +high] > [-high]`. "Sounds in the last change" should show the acute
  becoming the grave, since rule 12 says that each sound there can be read in full. It shows ` → ̀`,
  with nothing before the arrow.
- In the Sounds panel, the line for the low tone reads `: tone`.

### For the owner to decide
These look deliberate, or come with a message, but could hurt. I saw each of them.
- **A saved file alters some meanings without a word.** Invisible characters are dropped, as
  NOTES.md says, but some are part of the spelling. Persian `می‌خواهم` loses its U+200C, and the
  emoji for a farmer becomes a woman and a sheaf, even for a word that no change touched. Should
  meanings be saved as written?
- **A word with no sounds left is gone by the second save.** `h breath` under `h > 0` is saved as a
  comment, and the screen says so. Start on that file and save again, and it's in neither the list
  nor the comments. This bears on the open question in NOTES.md.
- **Typed changes are easy to lose.** Ctrl-R replaces a half-typed line, a second Ctrl-R discards
  the change that the first took back, and the line's undo doesn't bring it back. Esc and then `q`
  quits with an unsaved list, and doesn't ask.
- **A word list can't be loaded through a link named `changed-*.txt`** in the starting folder. After
  `ln -s words.txt changed-1.txt`, starting on `changed-1.txt` exits with "access is denied" and
  advice about package.stet. Links with other names work.
- **The speeds in README.md don't hold if nearly all words sound alike.** With 150,000 words that
  all end up the same, each with its own meaning, saving took 18 s and loading such a list 21 s.
  With 20,000, each took under half a second.

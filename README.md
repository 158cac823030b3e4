# Sounds That Go Together

A full-screen terminal program for someone who is inventing a language. Choose features to narrow
its sounds. Mark sounds to get the fewest features that describe them. Open a sound to see its
nearest neighbors, and the word pairs that depend on each contrast.

    stet build -o tmp/sounds
    tmp/sounds example/sounds.txt example/words.txt

Try this: press Tab, then Space to mark p, then Right and Space to mark b. The description is
`[+labial +stop]`. Mark t as well, and it names d as an unavoidable extra. Press Enter to open t.

## Keys
| Where | Key | What it does |
|-|-|-|
| Anywhere | Tab, arrows, q | Change panel, move or scroll, quit |
| Features | Space | Require the feature, then forbid it, then neither. `+` and `-` go straight there |
| Sounds | Space, Enter | Mark or unmark the sound, open it |
| Main screen | a, x | Mark all the sounds that are shown, unmark everything |
| Main screen | u, c | Use the description as the chosen features, clear the chosen features |
| An opened sound | Up and Down, Enter, Esc | See a neighbor's pairs, open that neighbor, go back |

The number beside a feature is how many of the sounds shown have it. ● is a marked sound, and ○ is
an extra.

## Files
Both are UTF-8, with one entry on each line. `#` begins a comment.

**Sounds:** a spelling, and then the features that the sound has, with spaces or commas between
them. Name the features as you like. `+voiced` means `voiced`, and `-voiced` is the same as leaving
it out.

    s   fricative sibilant
    sh  fricative sibilant palatal
    h   fricative
    a   vowel voiced

**Words** (optional): a word, and then its meaning if you like. The longest spelling wins, so `asha`
has three sounds. A dot keeps letters apart, so `as.ha` has four.

    asha   fire
    asa    morning
    as.ha  to forget

## What's proved
These hold for the functions that work out the answers, whenever they return one.
- Chosen features select exactly the sounds that fit them all.
- A description selects every marked sound, and no others but the extras that it names. Every
  description that selects the marked sounds selects those extras too.
- When a description is called the shortest, none with fewer features selects the same sounds.
- The two words of a pair are in the word list, have the same number of sounds, and differ in
  exactly one position, where they have the two sounds in question. No such pair is missing.
- A sound's neighbors are all the other sounds, in order of how many features differ.
- The sounds that a word, or each part between its dots, is split into spell it exactly.

## What's only tested
- That the longest spelling wins, so that two letters count as one sound, and that no word that
  could be read is refused. This is compared with trying every reading.
- Reading the two files, which features are named as a neighbor's differences, and that no pair is
  listed twice.
- The screen, the keys, and that the background search delivers its result.
- Speed. With 149 sounds and some 150,000 words, loading and opening a sound each take under a
  second. Finding the shortest description is a hard problem in general. It's immediate for one of
  300 sounds with 80 arbitrary features, but can take hours or more among thousands with hundreds.
  The screen then shows the best so far, says that it's still looking, and keeps taking keys.

# Sounds That Go Together

This is a full-screen terminal program for someone who is inventing a language. You give it your
sounds, with their features, and a list of words. You can then choose features to narrow the sounds,
or mark sounds to get the fewest features that describe them. Opening a sound shows its nearest
neighbors, and the word pairs that depend on each contrast. You can also try sound changes on your
words, and save what they give as a new word list.

## Try it
Build the program in this folder, and start it on the example language:

    stet build -o tmp/sounds
    tmp/sounds example/sounds.txt example/words.txt

1. Press Tab to reach the sounds. Press Space to mark p, and then Right and Space to mark b. The
   description is `[+labial +stop]`.
2. Press Right and Space to mark t as well. No features select just those three, so the description
   names d as an unavoidable extra.
3. Press Enter to open t. Its nearest neighbor is d, and one of their pairs is
   `tala star ~ dala valley`. Press Esc to go back.
4. Press `x` to unmark the sounds, and `s` to open the Changes screen. Type `h > 0` and press Enter.
   That deletes h, so `hasu` becomes `asu`.
5. Press Ctrl-S to save the new words as `changed-1.txt`. Press Esc and then `q` to quit.

To explore the later language, start on that file:

    tmp/sounds example/sounds.txt changed-1.txt

## Files
The program reads a file of sounds, and a word list if you give one. Both are UTF-8, with one entry
on each line. `#` begins a comment at the start of a line or after white space. Any other `#` is a
mistake in a spelling, a feature or a word, and is plain text in a meaning.

Each line of the sounds has a spelling, a space, and then the features that the sound has, with
spaces, commas or semicolons between them. Name the features as you like, but don't begin a name
with a bracket or another symbol. `+voiced` means `voiced`, and `-voiced` is the same as leaving it
out. A spelling can't contain a dot, a comma or a semicolon.

    s   fricative sibilant
    sh  fricative sibilant palatal
    h   fricative
    a   vowel voiced

Each line of the word list has a word, and then its meaning if you like. The longest spelling wins,
so `asha` has three sounds, but it gives way if the rest of the word couldn't be read after it. A
dot keeps letters apart, so `as.ha` has four.

    asha   fire
    asa    morning
    as.ha  to forget

## Keys
| Where | Key | What it does |
|-|-|-|
| Anywhere | Tab, arrows | Change panel, move or scroll |
| Anywhere but Changes | q | Quit |
| Features | Space | Require the feature, then forbid it, then neither. `+` and `-` go straight there |
| Sounds | Space, Enter | Mark or unmark the sound, open it |
| Main screen | a, x | Mark all the sounds that are shown, unmark everything |
| Main screen | u, c | Use the description as the chosen features, clear the chosen features |
| Main screen | s | Open the Changes screen |
| Changes | Enter, Ctrl-R, Esc | Add the change in the line, take the last one back into the line, go back |
| Changes | Ctrl-S | Save the words as they end up |
| An opened sound | Up and Down, Enter, Esc | See a neighbor's differences and pairs, open that neighbor, go back |

The number beside a feature is how many of the sounds shown have it. ● is a marked sound, and ○ is
an extra. A neighbor's row may be cut short, so the bottom panel has the selected neighbor's
differences in full, above its pairs. Press Tab, and then the arrows scroll that panel.

A sound may be a bare combining mark, such as the tone in `ɛ́`. Where it has no letter, the screen
puts it on a dotted circle, as in `◌́`. That's only for show: you type the mark alone, and the circle
is never saved. In a pair, such a sound is picked out together with its letter.

## Changes
Press `s`, type a change, and press Enter to add it to the list. If sounds are marked, the line
starts with their description. A change is `TARGET > RESULT`, or `TARGET > RESULT / BEFORE _ AFTER`,
with spaces between the items.

| Change | What it does |
|-|-|
| `ch > sh` | Turns every ch into sh |
| `[+stop -voiced] > [+voiced] / [+vowel] _ [+vowel]` | Voices stops between vowels |
| `h > 0 / _ #` | Deletes h at the end of a word |
| `0 > e / # _ s [+stop]` | Inserts e at the start of a word, before s and a stop |

- An item is one sound's spelling, or features in brackets, which select sounds as chosen features
  do. Accents and signs are read as in your sounds. An item that ends in a dot is always a spelling,
  so a sound spelled `0` is typed `0.`.
- TARGET and RESULT are one item each. RESULT `0` deletes. TARGET `0` inserts RESULT, which has to
  be a spelling, once in each place that fits, the word's ends included.
- BEFORE and AFTER are any number of items, which match the sounds directly beside the place. `#`,
  first in BEFORE or last in AFTER, is the word's edge.
- A RESULT in brackets sets those features and keeps the rest. A sound that fits it already stays.
  Any other becomes the sound with exactly the new features, and stays if there's none, or several.
- A change judges every place on the word as it stood, so `a > e / e l _` turns pelala into pelela.
  Each change works on what the one before left.
- Anything else is refused, with the part that's wrong, and stays in the line.

Below the line are the list, what the last change does to each sound that it selects, the words that
end up different, and the groups of words that now sound alike. Press Tab, and then the arrows
scroll a panel. A new word has a dot only where your word list would need one, and `∅` has no sounds
left. Esc keeps the list, and the other screens show the language as it was loaded.

## Saving
Press Ctrl-S in any panel of the Changes screen to save your words as the list of changes leaves
them. A change that's typed but not added doesn't count, and the list and the line stay as they are.
The file is `changed-1.txt`, in the folder where you started the program, or `changed-2.txt` if that
name is taken, and so on. The screen names it. A file that's already there is never altered, and
package.stet lets the program write only `changed-*.txt`.

The file begins with the changes, as comments. Then come your words in their order, with a line for
each meaning. A changed word is written as it is on the screen, and an unchanged one as you wrote
it. A meaning keeps the invisible characters that it's spelled with, such as the joiners in Persian
and in emoji, though the screen leaves them out. Your comments aren't copied. A word list can't hold
a word with no sounds left, so such a word becomes a comment, as in `# h → ∅ breath`, and the screen
says how many did.

If there are no changes or no words, or no word has a sound left, or the file can't be written, the
screen says so and there's no file. If the disk reports an error at the last moment, the screen says
"Perhaps not saved", and the whole file may be there.

## Limits
- Quitting doesn't ask about unsaved changes, whether you press `q` or Ctrl-C.
- Features aren't declared, so a slip such as `Voiced` or `vioced` makes a new feature, with no
  message.
- A line whose spelling is only an invisible character takes its first feature as the spelling.
- The terminal library draws at most 15 marks on one letter, and can't draw a few format characters,
  such as U+0600. A spelling that it can't draw in full still loads, and is saved in full.
- A word list can't be loaded through a link named `changed-*.txt`.
- The comment for a word with no sounds left isn't copied if you start on that file and save again.
- A crash during a save may leave a hidden draft, but never a part of a list under a real name. On
  some shared folders, a save could replace a file that another program creates under the same name
  at the same moment.
- With 150,000 words, loading, opening a sound and saving each take up to about two seconds, and
  keys wait for a save. If nearly all words sound alike, each with its own meaning, a large list is
  far slower: 150,000 took over 20 seconds to load, and as long to save.
- The shortest description is immediate for sounds like those of real languages, but can take
  minutes or far more when it has dozens of features. The screen then shows the best so far, says
  that it's still looking, and keeps taking keys.
- Nothing limits a word's length. A change such as `0 > a` doubles every word, and so doubles the
  time and the memory each time that it's added.

## What's proved and what's tested
These rules are proved for every input, if the work finishes without a panic. The proofs rely on the
claims of Stet's own libraries, and begin once the text has been cleaned and cut into words.
- Each listed sound is loaded with just its features, and each word with its meanings. None is made
  up. A file is refused for its lines only if some are bad, and then just those are named.
- A word is read by the longest spelling that lets the rest be read, so a sound with two letters is
  never split except by a dot.
- Chosen features select exactly the sounds that fit them all.
- A description selects all the sounds that are marked now, and no others but the extras that it
  names, which no description could avoid. If it's called the shortest, no fewer features select the
  same sounds.
- A sound's neighbors are all the other sounds, nearest first, each with its exact differences. The
  pairs are just the words that differ in that one position, once each.
- Once a line has been read as a change, it alters each place that it describes and no other, and
  gives only sounds that you have. The sounds, changed words and groups that are worked out are
  exactly those of the list as it is now.
- A save only asks for a new file, and counts as saved exactly when one was written.
- Each list is handed to the terminal library with every item in its place, and the Description
  panel with the true description, verdict and extras. That takes on trust the step that puts a bare
  mark on its circle.

Every save checks that its text loads with your sounds, and has just the words that the changes
left, and would panic and write nothing otherwise. That it always passes is only tested. Nothing is
proved never to panic, but a panic while a key is handled only undoes that key.

These things are only tested, many of them against slow models on generated inputs:
- Cutting up a file, with its comments, accents and invisible characters, and reading a change.
- The dots in a new word, the order of words and groups, and a saved file's name and meanings.
- That a save leaves the whole file or none, on a simulated disk that fills, fails or loses power.
- What each key does and what is finally drawn, including that marks can be seen, and that the keys
  reach every item on an 80 by 24 screen.
- The background search, the messages, the exit codes and the speed.

To check all of that, run `stet prove --thorough` and `stet test --thorough --scripts`.
`stet prove --list-claims` prints the exact claims, and some smaller ones that aren't named here.

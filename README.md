# Sounds That Go Together

A full-screen terminal program for someone who is inventing a language. Choose features to narrow
its sounds. Mark sounds to get the fewest features that describe them. Open a sound to see its
nearest neighbors, and the word pairs that depend on each contrast. Try sound changes on your words,
and save what they give as a new word list.

    stet build -o tmp/sounds
    tmp/sounds example/sounds.txt example/words.txt

Try this: press Tab, then Space to mark p, then Right and Space to mark b. The description is
`[+labial +stop]`. Mark t as well, and it names d as an unavoidable extra. Press Enter to open t.

## Keys
| Where | Key | What it does |
|-|-|-|
| Anywhere | Tab, arrows | Change panel, move or scroll |
| Anywhere but Changes | q | Quit |
| Features | Space | Require the feature, then forbid it, then neither. `+` and `-` go straight there |
| Sounds | Space, Enter | Mark or unmark the sound, open it |
| Main screen | a, x | Mark all the sounds that are shown, unmark everything |
| Main screen | u, c | Use the description as the chosen features, clear the chosen features |
| Main screen | s | Open the Changes screen |
| Changes | Enter, Ctrl-R, Esc | Add the change in the line, take the last one back into the line, go back |
| Changes | Ctrl-S | Save the words as they end up |
| An opened sound | Up and Down, Enter, Esc | See a neighbor's differences and pairs, open that neighbor, go back |

The number beside a feature is how many of the sounds shown have it. ● is a marked sound, and ○ is
an extra. A neighbor's row may be cut short, so the bottom panel has the selected neighbor's
differences in full, above its pairs. Press Tab, and then the arrows scroll that panel.

A sound may be a bare combining mark, such as the tone in `ɛ́`. Where it has no letter, the screen
puts it on a dotted circle, as in `◌́`. That's only for show: you type the mark alone, and the circle
is never saved. In a pair, such a sound is picked out together with its letter.

## Changes
Press `s`, type a change, and press Enter to add it to the list. If sounds are marked, the line
starts with their description. A change is `TARGET > RESULT`, or `TARGET > RESULT / BEFORE _ AFTER`,
with spaces between the items.

| Change | What it does |
|-|-|
| `ch > sh` | Turns every ch into sh |
| `[+stop -voiced] > [+voiced] / [+vowel] _ [+vowel]` | Voices stops between vowels |
| `h > 0 / _ #` | Deletes h at the end of a word |
| `0 > e / # _ s [+stop]` | Inserts e at the start of a word, before s and a stop |

- An item is one sound's spelling, or features in brackets, which select sounds as chosen features
  do. Accents and signs are read as in your sounds. An item that ends in a dot is always a spelling,
  so a sound spelled `0` is typed `0.`.
- TARGET and RESULT are one item each. RESULT `0` deletes. TARGET `0` inserts RESULT, which has to
  be a spelling, once in each place that fits, the word's ends included.
- BEFORE and AFTER are any number of items, which match the sounds directly beside the place. `#`,
  first in BEFORE or last in AFTER, is the word's edge.
- A RESULT in brackets sets those features and keeps the rest. A sound that fits it already stays.
  Any other becomes the sound with exactly the new features, and stays if there's none, or several.
- A change judges every place on the word as it stood, so `a > e / e l _` turns pelala into pelela.
  Each change works on what the one before left.
- Anything else is refused, with the part that's wrong, and stays in the line.

Below the line are the list, what the last change does to each sound that it selects, the words that
end up different, and the groups of words that now sound alike. Press Tab, and then the arrows
scroll a panel. A new word has a dot only where your word list would need one, and `∅` has no sounds
left. Esc keeps the list, and the other screens show the language as it was loaded.

## Saving
Press Ctrl-S in any panel of the Changes screen to save your words as the list of changes leaves
them. A change that's typed but not added doesn't count, and the list and the line stay as they are.
The file is `changed-1.txt`, in the folder where you started the program, or `changed-2.txt` if that
name is taken, and so on. The screen names it. To see the later language's pairs, start on it:

    tmp/sounds example/sounds.txt changed-1.txt

The file begins with the changes, as comments. Then come your words in their order, with a line for
each meaning. A changed word is written as it is on the screen, and an unchanged one as you wrote
it. A meaning keeps the invisible characters that it's spelled with, such as the joiners in Persian
and in emoji, though the screen leaves them out. Your comments aren't copied.

    # 1. h > 0
    asu smoke
    pa.la leaf
    pa.la page
    # h → ∅ breath

A word list can't hold a word with no sounds left, so such a word becomes a comment, as in that last
line, and the screen says how many did. Like any comment, it isn't copied if you start on that file
and save again.

If there are no changes or no words, or no word has a sound left, or the file can't be written, the
screen says so and there's no file. If the disk reports an error at the last moment, the screen says
"Perhaps not saved", and the whole file may be there.

A file that's already there is never altered. The limits in package.stet let the program write only
`changed-*.txt`. Each is written under a hidden name and then renamed, so a crash may leave that
hidden draft, but never a part of a list under a real name.

## Files
Both are UTF-8, with one entry on each line. `#` begins a comment at the start of a line or after
white space. Any other `#` is a mistake in a spelling, a feature or a word, and is plain text in a
meaning.

**Sounds:** a spelling, a space, and then the features that the sound has, with spaces, commas or
semicolons between them. Name the features as you like, but don't begin a name with a bracket or
another symbol. `+voiced` means `voiced`, and `-voiced` is the same as leaving it out. Features
aren't declared, so a slip such as `Voiced` or `vioced` makes a new feature, with no message.
A comma or a semicolon in a spelling is a mistake.

    s   fricative sibilant
    sh  fricative sibilant palatal
    h   fricative
    a   vowel voiced

**Words** (optional): a word, and then its meaning if you like. The longest spelling wins, so `asha`
has three sounds. A dot keeps letters apart, so `as.ha` has four.

    asha   fire
    asa    morning
    as.ha  to forget

## What's proved
These hold for every input, if the work finishes without a panic. They rely on the claims of Stet's
own libraries. They're about the answers that the program works out. Which key does what is only
tested, and so is how an answer is shown, apart from what's under "The screen".

**The files.** These proofs begin once a file has been cut into lines, and each line into its words.
- Each line that isn't blank or a comment gives one sound, with that spelling and just the features
  that the line gives it. No two sounds are spelled alike.
- Every word in the list is kept, with its meanings, and no word or meaning is made up.
- A file is refused for its lines only if some are bad, and then just those are named.

**Spelling.**
- A word is read by the longest spelling that lets the rest be read, and each part between dots is
  read by itself. Sounds in a row never have the letters of a single sound, as s and h have those of
  sh, unless a dot comes between them.
- The sounds of a word exist, and spell it exactly, apart from its dots.
- A word is refused only if no sounds spell one of its parts, or it's nothing but dots.
- A letter such as á needs a sound of its own: the sounds a and a bare accent don't spell it. That's
  proved if á was typed as one character, and only tested if it was typed as two.

**Features and descriptions.**
- Chosen features select exactly the sounds that fit them all, once each.
- Marking, unmarking, choosing and clearing change just what they should. Nothing else changes the
  marks or the choices, not even a late result of the background search.
- The description is always of the sounds that are marked now. It selects every one of them, and no
  others but the extras that it names. Every description that selects the marked sounds selects
  those extras too.
- When a description is called the shortest, none with fewer features selects the same sounds.

**An opened sound.**
- Its neighbors are all the other sounds, once each, in order of how many features differ, then of
  most pairs, and then as in the file. A neighbor's differences are exactly those features, with the
  neighbor's own signs.
- The two words of a pair are in the word list, have the same number of sounds, and differ in
  exactly one position, where they have the two sounds in question. No such pair is missing, and
  none is there twice.

**Changes.** These proofs begin once a typed line has been read as a change.
- A change alters each place that it describes, by the rules under Changes, and no other. It gives
  only sounds that the language has. A deletion or a replacement never touches a sound that TARGET
  doesn't select, a new sound always fits RESULT, and an insertion loses no sound.
- The sounds listed for the last change are just those that its TARGET selects, each with what it
  becomes or why it stays, and with every candidate if there are several.
- The words listed as changed are just those that end up different after each change in turn, once
  each, with the sounds that they end up with.
- A word is in a group exactly when another ends up with the same sounds. Such words are listed
  together, once each, and a new group begins just where the sounds differ.
- All of that is always for the list as it is now. Only adding a change or taking one back alters
  the list, and a change that's refused leaves the list and the line as they were.

**Saving.**
- The program writes only by asking Stet's library for a new file, which refuses a name that's
  taken. The library has one gap: on some shared folders, it could replace a file that another
  program creates under that name at the same moment.
- A save stops once it has written a file, and counts as saved exactly when a write succeeded.
- A save tries to write exactly when there's a change in the list, and some word has a sound left.
- Saving uses the language and the list as they are now, and alters neither them nor the line.

**The screen.** These proofs stop where text is handed to the terminal library, which lays it out,
scrolls it and cuts off a row that's too long. They also take on trust the step that puts a bare
mark on its circle, which every name goes through. So that each letter and mark appears is only
tested.
- A notation such as `[+labial -voiced]` has just the features that it was written from.
- The Description panel is given the current description, its true number of features, the marked
  sounds and every extra. It says "Exact" only if there are no extras, and "the fewest possible"
  only of a shortest description.
- The Sounds panel draws only sounds that fit the chosen features, each with its right ● or ○.
- The distance, the number of pairs and the differences in a neighbor's row are that neighbor's.
- A neighbor's bottom panel is given all of its differences.
- However long a list is, it's given every item, each in its own place. That goes for features,
  sounds, neighbors and pairs, and for all four lists on the Changes screen. That the keys bring
  each item into view is only tested.

## What's checked as it runs
- That a saved file loads with your sounds, and that its words have just the sounds that the changes
  left them. Every save loads its text first, and would panic and write nothing otherwise. It's
  proved that nothing is written without passing that check. That it always passes is only tested,
  on drawn words with overlapping spellings and loose accents. The check sees only which words the
  file has. That each meaning is there, beside the right word, is only tested.
- That the search finds a first description. It would panic otherwise.
- Some indexes and arguments, such as that a chosen feature or an opened sound exists. Nothing is
  proved never to panic, but a panic while a key is handled only undoes that key.

## What's only tested
- Cutting a file into lines, comments and words, and so which `#` begins a comment, and that commas
  and semicolons separate features. Also which invisible characters are ignored and which a meaning
  keeps, and treating an accent the same however it was typed. This is compared with a plain scan,
  and with drawn files in many layouts.
- The order of features and meanings, that words which sound alike keep the first spelling, and the
  wording of mistakes.
- Reading a typed change, and which lines are refused.
- That a new word reads back as its sounds, and has the fewest dots. For drawn words of up to 7
  sounds, this is compared with reading every way to dot them.
- The order of changed words and of groups, the number of groups, and the text of each row for a
  sound, a word or a group.
- A saved file's name, comments, meanings, spellings and order, which are compared with the slow
  model, and what the screen says about a save. Drawn meanings with invisible characters are
  compared with what was typed.
- That a save leaves the whole file or none, on a simulated disk that fills up, fails or loses
  power, and with three saves at once.
- Opening the files, passing on what they held, exit codes, and putting the terminal back.
- Which key does what, and the rest of the screen: that the bottom panel follows the selected
  neighbor, the counts, the summary, the words of a pair and the letters picked out. After each step
  of a drawn session, the panels are compared with a slow model of the rules (src/screen.tests).
  That uses up to 7 sounds, 4 features, 10 words and 3 changes, on a screen where they all fit.
- That marks can be seen, wherever a line wraps (src/marks.tests). That draws sounds, features,
  words, meanings and changes with marks of each kind, at many widths, and tries each letter or mark
  in Unicode that takes no room. The terminal library draws at most 15 marks on one letter, and
  can't draw a few format characters that are neither letters nor marks, such as U+0600.
- That the keys reach every feature, sound, neighbor, difference and pair on an 80 by 24 screen
  (src/reach.tests). That walks through 100 features, 100 sounds, 99 neighbors, 1,000 differences
  and 75 pairs. Clicks and other screen sizes are tried mainly for crashes.
- That each change, sound, word and group on the Changes screen can be reached and read in full at
  that size. That scrolls through about 100 of each, a group of 300, and items taller than a panel.
- That the background search delivers its result, even if the marks change while it runs.
- Speed. With 149 sounds and some 150,000 words, loading and opening a sound each take a second or
  two at most. Finding the shortest description is a hard problem in general. It's immediate for
  inventories like those of real languages. It can take minutes or far more when the answer has
  dozens of features, as for a sound that has none, among 300 that each have 3 of 80 at random. The
  screen then shows the best so far, says that it's still looking, and keeps taking keys.
- The speed of changes. With 20,000 words, adding or taking back the twentieth takes under a tenth
  of a second. Nothing limits a word's length, so a change such as `0 > a`, which doubles every
  word, doubles the time and the memory each time that it's added.
- The speed of saving. It takes about 0.15 seconds for 20,000 words, and one or two seconds for
  150,000. Keys wait until it's done.

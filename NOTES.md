# Notes

## Open questions about the spec
- **Does lacking a feature count as a feature?** Taken as yes, as in phonology: `-voiced` can be
  chosen, can appear in a description, and counts as one feature there. A sound lacks every feature
  that its line doesn't give it. There is no third, "unspecified" value.
- **Is `pa` ~ `pan` a pair?** Taken as no. "Differ in exactly one position" is read as one sound
  standing in place of another, in words with the same number of sounds.
- **Is `sh` one sound when `s`, `h` and `sh` all exist?** Taken as yes. She writes `s.h` for two.

## Rules that must always hold
1. The features that I choose show me exactly the sounds that fit all of them.
2. A description selects every sound that I marked. Any other sound that it selects is named as an
   extra, and no description of my sounds could have left that one out.
3. When a description is called the shortest, none with fewer features does the same job.
4. A sound spelled with two letters counts as one sound.
5. The two words of a listed pair differ in exactly one position, and no such pair is missing.
6. A sound's neighbors are listed nearest first.
7. No sound or word in my files is silently dropped.

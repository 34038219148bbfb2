# Notes

## Open questions
- **Should a code carry a checksum?** SPEC.md asks only that a character that doesn't belong be
  reported, so there's none. A player who types one character of the alphabet in place of another
  usually gets a different save and no error. A game that cares has to put a checksum in its save.
  For random worlds of 80 to 120 bytes, a slip in the middle of a code loads a wrong world:
  - always, if it's a changed character, a swapped pair or eight skipped characters
  - 39% of the time if it's a doubled character, 21% if four are skipped, and 5% if one is

  Another 36% of single skips are reported as a wrong ending, at a last character that's right. A
  check group of four characters would catch nearly all of these, but would change every code.
- **Is the alphabet far enough from lookalikes?** It keeps both D and Q, though the test's own list
  says that each looks like O. It also keeps 7 and ?, 7 and Z, 4 and 9, and # and H, which a hurried
  hand can blur. With no checksum, such a mix-up goes unreported. SPEC.md leaves the alphabet to the
  builder. The alternative is more punctuation in their place, which would break codes that are
  already on paper.

## Rules that must always hold
1. Decoding my code gives back exactly my save, however long or short it is.
2. My code is the one that a plain encoder writes symbol by symbol.
3. A code has only the alphabet's thirty-two characters, and no two of them look alike.
4. If I type a character that doesn't belong, I'm told which it is and where, and no world loads.
5. Spaces and line breaks never change what a code means. Apart from them, a save has one code.
6. Nothing that I type crashes the game.

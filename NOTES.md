# Notes

## Open questions
- **Should a code carry a checksum?** SPEC.md asks only that a character that doesn't belong be
  reported, so there's none. A player who types one character of the alphabet in place of another
  usually gets a different save and no error. A game that cares has to put a checksum in its save.

## Rules that must always hold
1. Decoding my code gives back exactly my save, however long or short it is.
2. My code is the one that a plain encoder writes symbol by symbol.
3. A code has only the alphabet's thirty-two characters, and no two of them look alike.
4. If I type a character that doesn't belong, I'm told which it is and where, and no world loads.
5. Spaces and line breaks never change what a code means. Apart from them, a save has one code.
6. Nothing that I type crashes the game.

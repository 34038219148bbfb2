# Notes

## Open questions
None.

## Rules that must always hold
1. Decoding my code gives back exactly my save, however long or short it is.
2. My code is the one that a plain encoder writes symbol by symbol.
3. A code has only the alphabet's thirty-two characters, and no two of them look alike.
4. If I type a character that doesn't belong in a code or a sheet, I'm told which it is and where,
   and no world loads.
5. Spaces and line breaks never change what a code or a sheet means. Apart from them, a save has one
   code and one sheet.
6. Nothing that I type crashes the game.
7. Reading my sheet gives back exactly my save, whatever its length and however I space it.
8. If I get one character of my sheet wrong or swap two neighbors, no world loads, and I'm told which
   line. For one wrong character, I'm told where it is and what belongs there, even if I haven't
   typed the later lines yet.
9. If my sheet is cut off at a line's end, no world loads, and I'm told which line is missing.

## Other rules
- A wrong character that isn't in the alphabet comes under rule 4, and not rule 8. It gets its
  position, with no line and no suggestion.
- The demo shows a wrong line as it was typed, on one row, with a space for each blank.

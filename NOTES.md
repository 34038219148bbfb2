# Notes

## Open questions
None.

## Rules that must always hold
1. Decoding my code gives back exactly my save, however long or short it is.
2. My code is the one that a plain encoder writes symbol by symbol.
3. A code has only the alphabet's thirty-two characters, and no two of them look alike.
4. If I type a character that doesn't belong in a code or a sheet, I'm told which it is and where,
   and no world loads. A line number belongs in a sheet, but not in a code. A stray digit in place
   of a line's character, or before one, is named whether the sheet has its true numbers or none.
5. Spaces and line breaks never change what a code or a sheet means. Apart from them and a sheet's
   line numbers, a save has one code and one sheet.
6. Nothing that I type crashes the game.
7. Reading my sheet gives back exactly my save, whatever its length and however I space it, and
   whether I type all of its line numbers, some or none. So it does with wrong numbers before its
   lines, and with empty rows after it that have their true numbers.
8. If I get one character of my sheet wrong or swap two neighbors, no world loads, and I'm told which
   line. For one wrong character, I'm told where it is and what belongs there, even if I haven't
   typed the later lines yet.
9. If my sheet is cut off at a line's end, no world loads, and I'm told which line is missing.

## Other rules
- A wrong character that isn't in the alphabet comes under rule 4, and not rule 8. It gets its
  position, with no line and no suggestion.
- The demo shows a wrong line as it was typed, on one row, with a space for each blank. It starts
  after the line's number. It shows a stray in all that was typed between the line feeds around it.
- A row that the demo points into is cut at eighty columns. If that would lose the character, the row
  starts forty columns before it.

### Line numbers
A line's *true* number is the one that a numbered sheet gives it, or would if it went on.
- A number gets no mark in front, since numbered sheets are already on paper.
- A number is skipped wherever it stands, and may have blanks in it. So a colon that's typed after any
  digit ends a number, and isn't a stray.
- Empty rows come first, and the last four rules here are for other numbers. If the text ends with just the true
  numbers of the next rows, in order, the digits before those are the lines' own. But one to three
  digits aren't a line by themselves, and are skipped with the rows.
- So a 0, 1, 2, 5, 6 or 8 just before the empty rows is a stray. But after a whole sheet it comes under
  the last rule, and may start a wrong number, as in `02:`.
- The digit just before a colon is always the number's. Once a line is begun, a 3, 4, 7 or 9 before
  that is the line's, until the line is full or the number has started (rule 7). So a line that's one
  short takes the 3 of a `34:`, which may change its suggestion, or be just what it lacked.
- After a full line, all the digits before a colon are the number's. So an extra digit there is
  skipped, and the right world loads.
- But a whole line may be digits. If there are more than 36, and the first 36 are each a 3, 4, 7 or 9,
  those are a line, and no part of a number (rule 7).
- A 0, 1, 2, 5, 6 or 8 among the digits before a colon starts the number, unless those digits fill up
  the line and leave just the next line's true number. Then it's a stray (rule 4). If the line is
  begun, if only by its number, they may overfill it too. So where line 2 lacks one character, `53:`
  and `593:` have the stray 5, but `54:` is a number.

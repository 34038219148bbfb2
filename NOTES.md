# Notes

## Open questions
None.

## Rules that must always hold
1. Reading my code or my sheet gives back exactly my save, however long or short it is. A sheet does
   so with all, some or none of its line numbers, with wrong numbers before its lines, and with empty
   rows after it that have their true numbers.
2. My code is the one that a plain encoder writes symbol by symbol.
3. A code has only the alphabet's thirty-two characters, and no two of them look alike.
4. If I type a character that doesn't belong in a code or a sheet, I'm told which it is and where,
   and no world loads. A line number belongs in a sheet, but not in a code. A stray digit in place
   of a line's character, or before one, is named whether the sheet has its true numbers or none.
5. Spaces and line breaks never change what a code or a sheet means. Apart from them and a sheet's
   line numbers, a save has one code and one sheet.
6. Nothing that I type crashes the game.
7. If I type one of the alphabet's characters for another in my sheet, or swap two neighbors, no world
   loads, and I'm told which line. For one wrong character, I'm told where it is and what belongs
   there, even if I haven't typed the later lines yet.
8. If my sheet is cut off at a line's end, no world loads, and I'm told which line is missing.

## Other rules

### Telling a line number from a line's own digits
The reader goes from the start of the text to its first stray, and counts the lines' characters. Where
digits lead up to a colon, it takes each in turn until one starts the number, and the first of rules A
to F that fits decides. A 0, 1, 2, 5, 6 or 8 that it gives to a line is a stray.

- **A.** If the text ends with just the true numbers of the next rows, in order, those are empty rows,
  and the digits before them are the lines' own. But one to three digits aren't a line by themselves,
  and are skipped with the rows.
- **B.** The digit just before the colon is the number's.
- **C.** A 3, 4, 7 or 9 is the line's if the line has some of its characters, but not all. So a line
  that's one short takes the 3 of `34:`, which may be just what it lacked.
- **D.** Where a new line would start, 36 digits that are each a 3, 4, 7 or 9 are that line, if another
  digit follows them.
- **E.** Digits that fill up the line, and leave just the next line's true number, are the line's. If
  the line is begun, if only by its number, they may overfill it too. So where line 2 lacks one
  character, `53:` and `593:` have the stray 5, but `54:` is a number.
- **F.** Any other digit starts a number, which runs to the colon.
- **G.** Last, if rule A made a digit the first stray, and a whole sheet comes before it, that digit
  is tried by rules B to F, as if its line were begun. If it starts a number, as in `02:`, it's skipped
  with the rest of the text.

### The demo
- It shows a wrong line as it was typed, on one row, with a space for each blank. It starts after the
  line's number. It shows a stray in all that was typed between the line feeds around it.
- A row that it points into is cut at eighty columns. If that would lose the character, the row starts
  forty columns before it.

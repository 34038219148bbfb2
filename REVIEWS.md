# Reviews

## 2027-01-06, after line numbers were added
One bug was found. It gives the player a wrong message, and loses no save. Below, "the counting sheet"
is the numbered sheet of the 100 bytes from 0 to 99, whose line 2 ends with `AMP9`.

### What was tried
- All four writers against Python's base32 and the README's check, built with and without AVX-512, on
  saves of 0 to 419 bytes and three longer sizes. Each was read back in four spacings.
- About 100,000 single slips, each with the line numbers and with spaces in their place, in sheets of
  up to 50 lines. None loaded a wrong world. The differences that could mislead a player are below.
- 6,000 mistyped sheets in the demo, some with control and non-ASCII characters. None panicked.
- The million-world archive, a save of 300 MB, and 20 MB runs of digits and colons. None was slow.
- The README's example in a new project, and its rates for slips and suggestions, which were right.

### Bug: a stray digit that's added before a line's last digit isn't reported
**Input.** Give `decode_sheet` the numbered sheet of 21 bytes that are each 5, with one 8 added to the
check `??#3`. The numbers and the spacing are just as they were written.

    1: #M3H B%@9 #M3H B%@9 #M3H B%@9 #M3H B%@9  ??#83
    2: #M  FJ=#

**Right answer.** The stray character 8, at position 47, which is the answer with spaces in place of
the numbers. SPEC.md and rule 4 say that such a character is reported with its position, and the ticket
that a slip gets the problem that it would without the numbers.

**What it did.** It gave wrong line 1, and suggested a 3 at position 53. That's the `#` that begins
line 2, which was typed correctly. The 8 isn't mentioned.

It can also name the wrong line. The counting sheet with `AMP89` for `AMP9` should have the stray 8 at
position 96. It gets "line 3, from character 104, isn't right", though line 3 is right.

Stray digits were missed this way in full lines that end in 3, 4, 7 or 9, which is about one line in
eight. The last rule in NOTES.md describes this reading, but rule 7 doesn't force it, as it does some
of the cases below: these texts are refused whichever way they're read.

### Known gaps, for the owner to decide
README.md or NOTES.md allows each of these, and each was seen. The first three come from NOTES.md's open
question, on a mark in front of a number.
1. **A stray digit can pass as part of a number.** The counting sheet loads with `AMP98` for `AMP9`,
   though it's the right world. With every line numbered `1: ` and `YT=5` for `YT=R`, the 5 isn't
   named, and an R is suggested for the first character of line 2.
2. **A colon after a digit isn't named.** `D9:R` for `D9RR` is wrong line 2, with no place in it.
   `AMP9:` for `AMP9` is wrong line 3, which is right as typed.
3. **A suggestion can point at a line number.** In the numbered sheet of 601 zero bytes, leave out the
   last character of line 29. The player is told that the 3 of `30:` is likely meant to be 'J'.
4. **A mistyped number blames a digit that's on the paper.** `2;` for `2:`, or the letter O in `10:`,
   says that the 2 or the 1 "doesn't belong in a code". The ticket asks for this.
5. **Leaving out a line's last character points at the next line,** with or without numbers. `YT=` for
   `YT=R` suggests an R in place of line 2's first character, and the demo shows just `: 3` above its
   pointer. `AMP` for `AMP9` is wrong line 3, since that line starts with a 9.
6. **Taking a suggestion on trust can load a wrong world.** Of 200,000 random lines, 426 got a
   suggestion, and 220 of those loaded once it was taken.
7. **`decode` loads wrong worlds with no warning.** It accepted 1,552 of 5,000 unnumbered sheets as
   codes. One wrong letter, in `ENWK #XVC FAP= @`, gives "my wkrld" for "my world".

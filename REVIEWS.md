# Reviews
Both bugs below have since been fixed, as has the demo in gaps 5 and 11. README.md now warns of gap 9.
The owner has decided that numbers get no mark, and that the other gaps stay.

## 2027-01-06, after line numbers were added
One bug was found. It gives the player a wrong message, and loses no save. Below, "the counting sheet"
is the numbered sheet of the 100 bytes from 0 to 99, whose line 2 ends with `AMP9`.

### What was tried
- All four writers against Python's base32 and the README's check, built with and without AVX-512, on
  saves of 0 to 419 bytes and three longer sizes. Each was read back in four spacings.
- About 100,000 single slips, each with the line numbers and with spaces in their place, in sheets of
  up to 50 lines. None loaded a wrong world. The differences that could mislead a player are below.
- 6,000 mistyped sheets in the demo, some with control and non-ASCII characters. None panicked.
- The million-world archive, a save of 300 MB, and 20 MB runs of digits and colons. None was slow.
- The README's example in a new project, and its rates for slips and suggestions, which were right.

### Bug: a stray digit that's added before a line's last digit isn't reported
**Input.** Give `decode_sheet` the numbered sheet of 21 bytes that are each 5, with one 8 added to the
check `??#3`. The numbers and the spacing are just as they were written.

    1: #M3H B%@9 #M3H B%@9 #M3H B%@9 #M3H B%@9  ??#83
    2: #M  FJ=#

**Right answer.** The stray character 8, at position 47, which is the answer with spaces in place of
the numbers. SPEC.md and rule 4 say that such a character is reported with its position, and the ticket
that a slip gets the problem that it would without the numbers.

**What it did.** It gave wrong line 1, and suggested a 3 at position 53. That's the `#` that begins
line 2, which was typed correctly. The 8 isn't mentioned.

It can also name the wrong line. The counting sheet with `AMP89` for `AMP9` should have the stray 8 at
position 96. It gets "line 3, from character 104, isn't right", though line 3 is right.

Stray digits were missed this way in full lines that end in 3, 4, 7 or 9, which is about one line in
eight. The last rule in NOTES.md describes this reading, but rule 7 doesn't force it, as it does some
of the cases below: these texts are refused whichever way they're read.

### Known gaps, for the owner to decide
README.md or NOTES.md allows each of these, and each was seen. The first three come from NOTES.md's open
question, on a mark in front of a number.
1. **A stray digit can pass as part of a number.** The counting sheet loads with `AMP98` for `AMP9`,
   though it's the right world. With every line numbered `1: ` and `YT=5` for `YT=R`, the 5 isn't
   named, and an R is suggested for the first character of line 2.
2. **A colon after a digit isn't named.** `D9:R` for `D9RR` is wrong line 2, with no place in it.
   `AMP9:` for `AMP9` is wrong line 3, which is right as typed.
3. **A suggestion can point at a line number.** In the numbered sheet of 601 zero bytes, leave out the
   last character of line 29. The player is told that the 3 of `30:` is likely meant to be 'J'.
4. **A mistyped number blames a digit that's on the paper.** `2;` for `2:`, or the letter O in `10:`,
   says that the 2 or the 1 "doesn't belong in a code". The ticket asks for this.
5. **Leaving out a line's last character points at the next line,** with or without numbers. `YT=` for
   `YT=R` suggests an R in place of line 2's first character, and the demo shows just `: 3` above its
   pointer. `AMP` for `AMP9` is wrong line 3, since that line starts with a 9.
6. **Taking a suggestion on trust can load a wrong world.** Of 200,000 random lines, 426 got a
   suggestion, and 220 of those loaded once it was taken.
7. **`decode` loads wrong worlds with no warning.** It accepted 1,552 of 5,000 unnumbered sheets as
   codes. One wrong letter, in `ENWK #XVC FAP= @`, gives "my wkrld" for "my world".

## 2027-01-06, a second look at the same code
One more bug was found. It refuses a sheet that's right, and loads no wrong world. The bug and the gaps
above are still open.

### What was tried
- About 130,000 sheets of up to 50 lines, each with its numbers and with spaces in their place. They had
  checks, groups or lines left out, lines doubled or out of order, two slips at once, one misreading
  throughout, numbers with no line after them, or the whole sheet twice. None loaded a wrong world.
- Reading after every key, as a game that ticks off lines would, for a million worlds of 100 bytes.
- The check's algebra. Its polynomial has no factors, and the same misreading at three, four or five
  places in a line never cancels out.
- All six calls from another project against a Python model, with invisible and foreign strays, in
  plain, AVX2, `--dev`, `--min` and release builds, and under valgrind. All agreed.
- The 90 tests as JavaScript and as Wasm, which passed. A build for aarch64 was made, but not run.
- The machine code, which does regroup and map by vector shuffles, comparisons and additions.
- Runs of blanks, spaced digits and bare numbers, of 1 to 30 MB. The slowest took 0.13 s.

### Bug: a right sheet is refused if the next line's number follows it
**Input.** Give `decode_sheet` the numbered sheet of 561 zero bytes, then a line feed and `30: `. A game
that puts in the next number when the player presses Enter would pass just that. It ends:

    28: #### #### #### #### #### #### #### ####  YG7A
    29: ##  JKDT
    30:

**Right answer.** The 561 bytes. Nothing is mistyped. The ticket says that the reader skips a number,
and that its value doesn't matter, and its case 7 has a number with no line after it. README.md says
that numbers are skipped anywhere. The sheet of 541 zero bytes does load with `29: ` after it.

**What it did.** No world loaded, and it said "line 29, from character 1396, isn't right". That line is
right, so the player has nothing to find in it.

Of the saves of 0 to 2,099 zero bytes, 760 were refused this way: those whose last line is short, and
whose next number is 30 to 49, 70 to 79 or 90 to 99. A small world is refused too if those numbers
follow it, as in a form of 40 numbered rows. `1: ENWK #XVG FAP= @  9SWP` loads with `29:` or `50:` on
the next line, but not with `30:`. NOTES.md says that a short line takes the 3 of a `34:`, but not that
this can refuse a sheet with no slip.

### More gaps, for the owner to decide
Each was seen. They're numbered on from the seven above.

8. **With numbers such as `01:`, a character that's left out is blamed on a number.** The counting sheet
   loads when it's numbered `01: ` to `05: `. With `MBS` for `MBSD`, as in the ticket's case 5, the 0 of
   `04:` "doesn't belong in a code", and line 3 isn't named. Remove that 0, and the 0 of `05:` is blamed.
   NOTES.md's last rule gives this, though its open question speaks only of slips that touch a number.
9. **A game that reads after every key can load a world that's cut short.** 37 of a million random
   worlds loaded before their sheets were all typed, since each key is another chance. For example,
   "my world" and then the bytes 23, 60 and 176 has the sheet `1: ENWK #XVG FAP= @9SW P#  M=3#`, which
   loads as "my world" at the second P. README.md says that a partly typed line is a wrong line. Also,
   2 worlds in 100 got a suggestion on the way, though every key was right.
10. **A short line of digits can vanish into the next number.** The counting sheet's first two lines,
    `3: 9` and then `4: ` are missing line 3, where without numbers they're wrong line 3. A line 1 of
    thirty-two 7s with no check, before `2: 77  A4TS`, is wrong line 1 at line 2's position, and the demo
    shows line 2.
11. **A stray comes with no line, and from line 11 on the demo can show the wrong line's number.** Take
    the numbered sheet of 600 bytes that count up from 0 and wrap, and type O for line 11's last
    character. The message says only "character 540", and the demo shows `O 12: VLFX XQZ# …`, with
    nothing else of line 11. The pointer is under the O.
12. **Some pasted blanks are strays.** Mail and rich text may turn one of the two spaces before a check
    into a no-break space. The counting sheet then looks the same, and gets "character 43, U+00A0,
    doesn't belong in a code". A form feed or U+2028 between lines is refused too.

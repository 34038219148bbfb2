# Speed
The programs here time the package. Build one to run it, as in `stet build bench/load.stet -o tmp/load`.
All but shapes.stet use the made-up archive in test_programs/, which has a million worlds of 80 to 120
bytes. The figures are for one core of a 2 GHz Xeon.

## Codes
load.stet is the load that the package is tuned for. It goes through the archive twenty times, and
writes each world as a bare and a spaced code and reads it back from both, with some line breaks and
typos. That takes 2.5 s with AVX-512 and 3.9 s with AVX2. Its 138 MB of memory is nearly all the archive.

codes.stet times one pass of each call, beside a plain encoder. shapes.stet times single calls, at other
sizes too. These are its figures for a world of 80 to 120 bytes:

| A call | AVX-512 | AVX2 |
|-|-:|-:|
| `encode` | 18 ns | 31 ns |
| `encode_spaced` | 21 ns | 39 ns |
| `decode`, with no spacing | 21 ns | 36 ns |
| `decode`, with one space or line break between groups | 28 ns | 52 ns |
| `decode`, with other spacing, such as lines that end in CR LF | 63 ns | 108 ns |

Each of those allocates only its result, except that a code with other spacing or a problem is also
copied. A result has room for at least a block, so to keep a great many codes of tiny saves, call
`shrink_to_fit` on each.

## Sheets
sheets.stet takes the archive to sheets in 0.8 s, and back in 0.6 s, or in 1 s if they're numbered. Most
of that time is in the checks, which are worked out a symbol at a time.

Writing and reading both make working copies of the code. So a round trip of a 1 GB save took 15 s and
7 GB of memory in all, or 24 s and 10 GB with line numbers.

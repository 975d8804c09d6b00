# Notes

## Rules that must always hold
1. No pair that's in at least the minimum number of baskets is missed.
2. Every count that's printed is exact.
3. A product that's in a basket twice counts once.
4. A companion is suggested only if it's bought with the product more often than its general
   popularity predicts.
5. Too little memory costs extra passes, and never changes the output, with or without a shortlist
   or an offer. The pairs stay within the allowance, unless it's too small for even one product's
   companions, when they take that much.
6. Bad input gives an error, and never wrong counts. That includes a file that isn't valid text, or
   that changes between passes. A run that's refused for a bad line, a LIST with no names, baskets
   with no pair or a LIST of which nothing was bought prints nothing on standard output, at any
   allowance.
7. A shortlist is exactly the first companions that its options allow, as lines of the full list and
   in the same order. None that's barred is shown, no better one that's allowed is left out, and a
   skipped one uses no place. The offer comes on top of those. It keeps every line that it has as a
   companion in the full list, whatever `--lift-above`, `--margin`, `--top` and `--per-category`
   say, but with `--products` it has to be in LIST. It uses no place, among the N or in its
   category, so it never costs another companion its line.
8. No rounding decides whether a companion passes `--lift-above` and `--margin`, however many
   baskets there are.
9. The baskets' order never changes the output. Wherever a few large baskets stand, a run takes at
   most about three times as long as with them first.

## Other rules

### Lines and names, in the baskets and in LIST
- Only a line feed ends a line. A carriage return is ignored before a line's first name or after its
  last. Anywhere between two names it makes a bad line, so old Mac line endings are refused.
- Spaces, tabs and byte order marks around a name are ignored.
- An empty name is ignored, and a line with no names isn't a basket. A line with one name is. So in
  LIST, `simit,,fırın` gives simit a category, and `,fırın` lists a product called fırın.
- A name that's repeated on a line of LIST isn't ignored, so `çay,çay,çay` has too many.
- A name is refused if it isn't UTF-8, has a control character or begins with `"`.
- The error gives the first bad line. On that line, a bad name or a third name in LIST is reported
  ahead of a carriage return between two names.
- A basket's line of more than about 4 GB is refused too, with no line number.

### Files
- A file of baskets that goes on past its size, as those in /proc do, is refused like a pipe.
- LIST may be a pipe. If it's unreadable, that's reported ahead of any fault in the baskets.
- A new size or time of modification counts as a change, at the end of any pass. A new name or mode
  doesn't, but each pass then reads the file once more to make sure. The lines that earlier passes
  printed are right for the file as it was.

### Options
- A repeated option, such as a second `--offer` or `--products`, replaces the first.
- `--all` is refused even with an option that's given its default, as in `--margin 0`.
- `--top` and `--per-category` take any whole number that `--min-count` does, up to 2^63 - 1.
- The offer's NAME isn't trimmed, split or checked as a basket's names are. So one with a space
  around it, or that isn't UTF-8, is just a name that nobody bought.
- A NAME that looks like an option has to be joined on, as in `--offer=-x`, so that a forgotten one
  is noticed.

### Output
- Products are printed in the order of their bytes, so `çay` comes after `zeytin`.
- Companions with the same lift go by their count, highest first, and then by name.
- The exact lift decides what's suggested and in what order, and not the rounded one that's printed.
  So a suggestion can show 1.00.
- The buckets and survivors that `--stats` counts depend on the allowance and the sample. A pass may
  end early although its pairs would just have fit, since the room is divided by estimates. If the
  first pass is made again, `--stats` has a line for each time, and counts both as passes.

### Memory
- The allowance covers all that grows with the number of pairs or baskets: the counters, the bits,
  the exact counts, the pairs that wait to be printed and any baskets that are kept for the second
  pass.
- Besides what README.md names, an entry in a map comes on top of it for each count that outgrows
  its place, as one in a row or a strip does at 65,536 baskets. That's about 4M for 250,000 such
  pairs.
- The input's buffer holds at least 2M of the file, in whole lines. Each of the output's buffers, of
  which a core may have four, holds at least all of one product's lines.

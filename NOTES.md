# Notes

## Open questions
- **Is a frequent pair printed if it isn't a suggestion?** The spec says that no pair that reaches
  the minimum count is missed, and also that a companion has to beat its general popularity. Every
  such pair is found, but only the suggestions are printed unless `--all` is given.
- **What does the memory allowance cover?** Here it's all that grows with the number of pairs: the
  counters, the bits, the exact table and the lines that wait to be printed. The list of products
  and the block of input that's being read come on top of it.
- **What does the input look like?** The spec doesn't say. It's a UTF-8 file with a basket on each
  line. There's no quoting, so a name such as `süt 1,5 L` needs another separator than the comma.

## Rules that must always hold
1. No pair that's in at least the minimum number of baskets is missed.
2. Every count that's printed is exact.
3. A product that's in a basket twice counts once.
4. A companion is suggested only if it's bought with the product more often than its general
   popularity predicts.
5. Too little memory costs extra passes. It never changes the answer, and the pairs never take more
   than the allowance.
6. A file that's damaged, or that changes between passes, gives an error and never wrong counts.

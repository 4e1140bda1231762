# Notes

## Open questions about the spec
- **How few is "few enough"?** Here, no more arrangements than `--shuffles`.
- **Does "at least as extreme" go one way or both?** Here it's both, by the size of the difference,
  unless `--tail` says otherwise.

## Rules that must always hold
1. Every shuffle uses each of our measurements once, and leaves both groups the size they were.
2. A paired measurement only ever swaps with its partner.
3. When it says that it tried every arrangement, it tried each one exactly once.
4. A shuffle counts if its difference is at least as extreme as ours. A tie counts, a near miss
   doesn't, and neither rounding nor the column that its dot lands in has any say.
5. The pile has one dot for each shuffle, and no dot hides another.
6. No measurement of ours is dropped or misread. If the file is unclear, we're told where.

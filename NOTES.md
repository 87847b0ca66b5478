# Notes

## Open questions about the spec
- **Is `p.x += p.speed`, done once to each entry's own float, a "floating-point total"?** We say no,
  since nothing is added up across entries. A float that several entries add to is always flagged.
- **Is a sorted list of floats "fully sorted"?** We say no, since 0 and -0 tie but print and divide
  differently. For the same reason, `if x < best { best = x }` on floats is flagged, and
  `best = min(best, x)` isn't.
- **What is "self-contained"?** We take it to be one folder that imports only Go's standard
  library, and whose variables and fields no other package assigns.

## Rules that must always hold
1. A loop that's called harmless gives the same outcome in every order.
2. A loop with an unknown effect is never called harmless.
3. A floating-point total is always flagged.
4. A collected list is accepted only if it's fully sorted before any other use.
5. A plain whole-number total is accepted.
6. No loop over a map is left out of the report, and each that depends on order names what carries
   the difference out.

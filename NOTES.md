# Notes

## Open questions about the spec
- The spec gives no file formats. I chose CSV in and out, with the columns that README.md lists.
- It doesn't say what "about equally well" is. I chose odds of less than 1,000 to 1.
- It gives no growth or error rates. Mine are estimates for cocoa, and have never met the farm's
  real sheets.

## Rules that must always hold
1. No tree receives two rows from the same census.
2. Pod counts in placed and withheld rows add up to the source total.
3. A replacement seedling always gets a new identity, and never inherits the harvests of the tree
   before it.
4. A sheet that fits two walking patterns about equally well is held back, and never guessed at.
5. A run writes all of its records or none, and never overwrites a file.

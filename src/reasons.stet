// Why a row is withheld.

pub table Reason  | explanation: Str {
  // These hold back a whole sheet.
  unknown_plot    | "the plot isn't on the map"
  repeated_number | "two rows have the same number"
  too_many_rows   | "it has more rows than the plot has positions"
  too_few_rows    | "it has too few rows to be a whole census"
  against_pins    | "no walk fits its pins"
  two_patterns    | "two walking patterns fit it about equally well"
  no_pattern      | "no walking pattern fits it"

  // These hold back one row.
  unsure_position | "it could be on either side of a skipped gap"
  out_of_step     | "it's in a stretch of rows that contradict the map or the other years"
  odd_girth       | "its girth is out of line with the tree's other measures"
  unclear_tree    | "it could be the old tree's or its replacement's"
}

// Why a row is withheld.

pub type Reason =
  // These hold back a whole sheet.
  | unknown_plot     // The plot isn't on the map.
  | repeated_number  // Two rows have one number, so the walking order isn't known.
  | too_many_rows    // The sheet has more rows than the plot has spots.
  | two_patterns     // Two walking patterns fit about equally well.
  // These hold back one row.
  | unsure_position  // It could be on either side of a skipped gap.
  | odd_girth        // Its girth is out of line with the years on both sides.
  | unclear_tree     // It could be the old tree's or its replacement's.

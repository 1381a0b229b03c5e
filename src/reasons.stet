// Why a sheet is held back, and why a row is withheld.

// The summary prints the explanation after "held back, as".
pub table SheetReason | explanation: Str {
  unknown_plot        | "the plot isn't on the map"
  repeated_number     | "two rows have the same number"
  too_many_rows       | "it has more rows than the plot has positions"
  too_few_rows        | "it has too few rows to be a whole census"
  against_pins        | "no walk fits its pins"
  two_patterns        | "two walking patterns fit it about equally well"
  no_pattern          | "no walking pattern fits it"
}

pub type Reason =
  | held(SheetReason)  // Its whole sheet is held back.
  | unsure_position    // Another layout, way or fit of the plot is close, and puts it elsewhere.
  | out_of_step        // It's in a stretch of rows that contradict the map or the other years.
  | odd_girth          // Its girth is out of line with the tree's other measures.
  | unclear_tree       // It could be the old tree's or its replacement's.

// The word for it in withheld.csv.
pub fn Reason.name(self) -> Str {
  match self {
    :held(reason) => reason.name
    :unsure_position => "unsure_position"
    :out_of_step => "out_of_step"
    :odd_girth => "odd_girth"
    :unclear_tree => "unclear_tree"
  }
}

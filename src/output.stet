// A CSV file that's being written. For the sake of claims, it remembers the cells of its lines.
import csv

pub type Output {
  pub readonly text: Text,
  pub readonly header: ProofOnly<List<Text>>,
  pub readonly lines: ProofOnly<List<List<Text>>>,
}
  // The text has those cells, and nothing else.
  claim @text == as_csv(@header) + @lines.flat_map(cells => as_csv(cells))

spec fn as_csv(cells: [Text]) -> List<u8> { csv.format_row(cells, cells.size, ',') + "\n" }

pub fn Output.new(header: [Text]) -> Output {
  var text = ""
  csv.add_exact_row(edit text, header, ',', :lf)
  Output { text, header: proof_only(header), lines: proof_only([]) }
}

pub fn Output.add(edit self, cells: [Text]) {
  claim @header == old @header and @lines == old @lines + [cells]

  csv.add_exact_row(edit @text, cells, ',', :lf)
  @lines = proof_only(@lines + [cells])
}

// The cell of a line that's under this name in the header.
pub spec fn cell(header: [Text], cells: [Text], column: Str) -> List<u8> {
  if header.find(column) is some(at) and at < cells.size { cells[at].bytes } else { [] }
}

pub spec fn Output.column(self, name: Str) -> List<List<u8>> {
  @lines.map(cells => cell(@header, cells, name))
}

test "a cell is quoted if it needs to be" {
  var out = Output(["plot", "pods"])
  out.add(["North, low", ""])
  expect out.text == "plot,pods\n\"North, low\",\n"
}

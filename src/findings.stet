// What a person has found out about some rows, by checking the paper or the tree.
import ./cells { Line, Name, Year }
import ./planting { Plot }
import ./records { PlotRecord }
import ./sheets { Row }

// One line of the file, with its cells as they were typed.
pub data Finding { cells: List<Text>, plot: Name, year: Year, spot: Int, says_same: Bool }

pub const columns: List<Text> = ["plot", "year", "number", "row", "position", "tree"]

// Returns the findings in the order given, and notes each one on its row.
pub fn read(file: Str, text: Str, plots: Map<Text, Plot>, edit rows: List<Row>) -> List<Finding> {
  // What a row says of its source and its pods is left as it was read.
  claim rows.size == old rows.size and every at, row in old rows {
    rows[at].file == row.file and rows[at].line == row.line and rows[at].pods == row.pods
  }

  var numbered = Map<(Text, Year, u32), List<Int>>()
  for at, row in rows {
    numbered.get_or_insert((row.plot.key, row.year, row.number), []).push(at)
  }

  var found = List<Finding>(), taken = Set<(Text, Year, Int)>()
  cells.each_line(file, text, columns, line => {
    plot = line.name("plot")
    year = line.year("year")
    number = line.whole_number("number")
    sheet = "{plot.text} {year}"
    named = numbered.get((plot.key, year, number))
      else fail line.mistake("{sheet} has no row with the number {number}")
    [at] = named else fail line.mistake("{sheet} has {named.size} rows with the number {number}")
    spot = read_spot(line, plot, plots)
    if rows[at].pin is not none {
      fail line.mistake("number {number} of {sheet} is listed twice")
    }

    if not taken.add((plot.key, year, spot)) {
      fail line.mistake("another row of {sheet} is already pinned to that position")
    }

    read_check(line, edit rows[at])
    rows[at].pin = spot
    typed = columns.map(column => "{line.cell(column)}")
    found.push(Finding { cells: typed, plot, year, spot, says_same: rows[at].check == :same })
  })

  found
}

fn read_spot(line: Line, plot: Name, plots: Map<Text, Plot>) -> Int {
  row = line.whole_number("row")
  position = line.whole_number("position")
  plots.get(plot.key)?.find_spot(row, position)
    else fail line.mistake("row {row}, position {position} of {plot.text} isn't on the map")
}

fn read_check(line: Line, edit row: Row) {
  word = line.cell("tree").lower_ascii()
  match (word[..], row.status) {
    ("", _) => {}
    ("same", :alive) => row.check = :same
    ("same", :replanted) => fail line.expected("tree", "new or blank for a replanted row")
    ("new", :alive | :replanted) => row.check_as_new()
    ("same" | "new", :dead) => fail line.expected("tree", "blank for a dead or gap row")
    else => fail line.expected("tree", "same, new or blank")
  }
}

pub type Outcome = used | refused | sheet_held

// Returns what became of each finding, going by the finished records.
pub fn outcomes(findings: [Finding], plots: [PlotRecord]) -> List<Outcome> {
  claim result.size == findings.size

  index_of = Map.of_pairs(List.filled_by(plots.size, at => (plots[at].name.key, at)))
  findings.map(finding => finding.outcome(plots[index_of[finding.plot.key]]))
}

fn Finding.outcome(self, plot: PlotRecord) -> Outcome {
  census = plot.censuses.first_where(census => census.sheet.year == @year)
    else panic("a finding names a row of some sheet")
  if census.fit.held is not none { return :sheet_held }
  if not @says_same { return :used }

  // A row that's refused is withheld, or starts a tree of its own.
  is_joined = plot.spots[@spot].history.trees.any(tree => {
    tree.harvests.any(row => row.year == @year) and (tree.origin is :map or tree.since != @year)
  })

  if is_joined { :used } else { :refused }
}

// The rows that recorders wrote, and the sheets that they make up.
part proofs/sheets

import ./cells { Name, Year }
import ./planting { Spot }
import ./reasons { SheetReason }
import ./walks { KnownWalks, Walk }

// A trunk's girth in millimeters. No tree is 100 meters around.
pub type Girth = Int where 1 <= it <= 100_000

pub type Status = alive | dead | replanted

// What a person has found out about a row's tree. A new one's row has the status `replanted`, so
// that it counts as that mark in every way, and the recorder's own status is kept here.
pub type Check = same | new(written: Status)

pub data Row {
  file: Text,
  line: Int,
  plot: Name,
  year: Year,
  number: u32,  // The recorder's count, which gives the walking order.
  variety: Name?,
  girth: Girth?,
  pods: u32?,  // This is none if they weren't counted.
  status: Status,
  pin: Int? = none,  // The spot that a person has found the row to be on.
  check: Check? = none,
} where check is not some(:new(_)) or status is :replanted

pub fn Row.written_status(self) -> Status {
  if @check is some(:new(written)) { written } else { @status }
}

pub fn Row.check_as_new(edit self) { @check = :new(replace(edit @status, :replanted)) }

pub spec fn Row.may_be_on(self, spot: Int) -> Bool { @pin is none or @pin == spot }

pub fn Row.pod_count(self) -> u32 { @pods else 0 }

// Whether the row only notes that nothing grows here. A dead tree with pods still has a harvest.
pub fn Row.is_gap(self) -> Bool { @status is :dead and @pod_count() == 0 }

pub fn total_pods(rows: [Row]) -> Int {
  claim result == pods_in(rows)

  rows.sum(row => Int(row.pod_count()))
}

pub spec fn pods_of(row: Row) -> Int {
  if row.pods is some(count) { count } else { 0 }
}

pub spec fn pods_in(rows: [Row]) -> Int { rows.sum(row => pods_of(row)) }

// The only walk that a sheet is tried with, and where that came from.
pub data FixedWalk { walk: Walk, source: WalkSource }

pub type WalkSource =
  | own_line     // A person gave it for this sheet.
  | shared_line  // A person gave it for the sheet's whole plot or year.
  | earlier_fit  // The program chose it, and keeps to it while it checks that fit.

// One census, which is all the rows of one plot in one year, in walking order.
pub data Sheet { year: Year, rows: List<Row>, fixed_walk: FixedWalk? = none }

// Whoever names one sheet's walk vouches that it's a census. A whole plot's or year's line also
// covers sheets that nobody knows of, such as one row with the wrong year.
pub fn Sheet.has_own_line(self) -> Bool { @fixed_walk?.source is some(:own_line) }

// Whether a person has said how it was walked.
pub fn Sheet.has_known_walk(self) -> Bool { @fixed_walk?.source is some(:own_line | :shared_line) }

pub spec fn Sheet.allows(self, walk: Walk) -> Bool {
  @fixed_walk is not some(fixed) or fixed.walk == walk
}

pub fn Sheet.possible_walks(self) -> List<Walk> {
  claim every walk: Walk { result.has(walk) == @allows(walk) }

  if @fixed_walk is some(fixed) { [fixed.walk] } else { walks.all() }
}

pub fn Sheet.has_pins(self) -> Bool { @rows.any(row => row.pin is not none) }

pub fn Sheet.is_all_pinned(self) -> Bool { @rows.all(row => row.pin is not none) }

pub fn Sheet.repeats_a_number(self) -> Bool {
  Set.of(@rows.map(row => row.number)).size < @rows.size
}

// Why the rows can't be a walk of so many spots. A sheet that passes may still be too short to be a
// census, which `why_no_census` checks too.
fn Sheet.why_no_walk(self, spot_count: Int) -> SheetReason? {
  if @repeats_a_number() { return :repeated_number }
  if @rows.size > spot_count { :too_many_rows } else { none }
}

// Whether the map alone shows that the sheet is too short, whatever the other sheets have.
fn Sheet.is_short_for_map(self, spots: [Spot]) -> Bool {
  claim result == @is_unvouched_scrap(spots)

  not @has_own_line() and 10 * @rows.size < spots.count(spot => spot.is_planted_by(@year))
}

// Whether the sheet has no line of its own, and rows for under a tenth of the trees that the map
// has planted by its year.
pub spec fn Sheet.is_unvouched_scrap(self, spots: [Spot]) -> Bool {
  planted = spots.count(spot => spot.planting is some(tree) and (tree.year else 0) <= @year)
  not @has_own_line() and 10 * @rows.size < planted
}

// Whether at least half of the sheets that count have more living trees than this.
pub spec fn is_under_usual(count: Int, years: [Sheet], spots: [Spot]) -> Bool {
  counted = years.filter(
    sheet => not sheet.repeats_a_number()
      and sheet.rows.size <= spots.size
      and not sheet.is_unvouched_scrap(spots)
  )
  living = counted.map(sheet => sheet.rows.count(row => row.status is not :dead))
  living.size > 0 and 2 * living.count(other => other > count) >= living.size
}

// The median number of living trees on a plot's sheets, or 0 if the map alone rules them all out.
// Of two middle counts, it's the higher.
pub fn usual_count(years: [Sheet], spots: [Spot]) -> Int {
  claim every count: Size { (count < result) == is_under_usual(count, years, spots) }

  counted = years.filter(
    sheet => sheet.why_no_walk(spots.size) is none and not sheet.is_short_for_map(spots)
  )
  var counts = counted.map(sheet => sheet.rows.count(row => row.status is not :dead))
  spec unsorted = counts
  counts.sort()
  prove every count: Size {
    (counts.size > 0 and count < counts[counts.size / 2])
      == (unsorted.size > 0 and 2 * unsorted.count(other => other > count) >= unsorted.size)
  } by {
    larger_counts_come_last(counts, count)
    prove counts.count(other => other > count) == unsorted.count(other => other > count)
  }

  if counts.is_empty() { 0 } else { counts[counts.size / 2] }
}

// Whether the sheet has no line of its own, and is short for the map or for the usual count.
pub spec fn Sheet.is_too_short(self, spots: [Spot], usual: Int) -> Bool {
  @is_unvouched_scrap(spots) or (not @has_own_line() and 2 * @rows.size < usual)
}

// Why the sheet is held back without trying any walk. `usual` is its plot's usual count.
pub fn Sheet.why_no_census(self, spots: [Spot], usual: Int) -> SheetReason? {
  claim (result is none)
    == (not @repeats_a_number() and @rows.size <= spots.size and not @is_too_short(spots, usual))

  if @why_no_walk(spots.size) is some(reason) { return reason }
  is_short_for_usual = not @has_own_line() and 2 * @rows.size < usual
  if is_short_for_usual or @is_short_for_map(spots) { :too_few_rows } else { none }
}

// How many numbers the recorder left out just before each row.
pub fn Sheet.unwritten_numbers(self) -> List<Int> {
  List.filled_by(@rows.size, at => {
    previous: Int = if at == 0 { 0 } else { @rows[at - 1].number }

    // A sheet may start from 0.
    max(Int(@rows[at].number) - previous - 1, 0)
  })
}

// How many times a row is on these sheets.
pub spec fn copies_in(years: [Sheet], row: Row) -> Int {
  years.sum(sheet => sheet.rows.count_of(row))
}

// Whether each sheet is of one year, which is later than those of the sheets before it.
pub spec fn are_in_order(years: [Sheet]) -> Bool {
  every j, sheet in years {
    (every row in sheet.rows { row.year == sheet.year })
      and every i in 0..j { years[i].year < sheet.year }
  }
}

// Whether the sheet allows just the walks that its closest line does, and knows if that's its own.
pub spec fn Sheet.follows(self, known: KnownWalks, plot: Text) -> Bool {
  (every walk: Walk { @allows(walk) == walks.permits(known, plot, @year, walk) })
    and known.has((plot, @year)) == @has_own_line()
}

// Sorts one plot's rows into its sheets, oldest first.
pub fn by_year(rows: [Row], known: KnownWalks) -> List<Sheet> {
  claim are_in_order(result)
  claim every row: Row { copies_in(result, row) == rows.count_of(row) }
  claim every sheet in result {
    sheet.rows.size > 0 and rows.has(sheet.rows[0]) and sheet.follows(known, sheet.rows[0].plot.key)
  }

  sorted = rows.sorted_by(row => (row.year, row.number))
  runs = sorted.chunks_by(row => row.year)
  proof runs_are_in_order(sorted)
  prove every row: Row { runs.sum(run => run.count_of(row)) == rows.count_of(row) } by {
    copies_by_run(runs, row)
    prove identical(runs.flat_map(run => run), sorted)
    permutation_count_of(sorted, rows, row)
  }

  var found = List<Sheet>()
  for at, run in runs {
    invariant found.size == at and every i in 0..at {
      found[i].year == runs[i][0].year and identical(found[i].rows, runs[i])
    }

    invariant every row: Row {
      copies_in(found, row) == runs[..at].sum(done => done.count_of(row))
    }

    year = run[0].year
    plot = run[0].plot.key
    source: WalkSource = if known.has((plot, year)) { :own_line } else { :shared_line }
    fixed_walk = walks.closest(known, plot, year).map(walk => FixedWalk { walk, source })
    found.push(Sheet { year, rows: copy run, fixed_walk })
  }

  found
}

const columns: List<Text> = ["plot", "year", "number", "variety", "girth_cm", "pods", "status"]

pub fn read_rows(file: Str, text: Str) -> List<Row> {
  var rows = List<Row>()
  cells.each_line(file, text, columns, line => {
    rows.push(Row {
      file,
      line: line.number,
      plot: line.name("plot"),
      year: line.year("year"),
      number: line.whole_number("number"),
      variety: if line.has("variety") { line.name("variety") } else { none },
      girth: if line.has("girth_cm") { read_girth(line) } else { none },
      pods: if line.has("pods") { line.whole_number("pods") } else { none },
      status: read_status(line),
    })
  })

  rows
}

// Recorders write 0 for a trunk that they didn't measure.
fn read_girth(line: cells.Line) -> Girth? {
  millimeters = parse_millimeters(line.cell("girth_cm"))
  if millimeters == 0 { return none }
  if millimeters is some(length) and Girth.of(length) is some(girth) { return girth }
  fail line.expected("girth_cm", "a number from 0 to 10000")
}

fn parse_millimeters(text: Str) -> Int? {
  centimeters = try text.to_float()
  if centimeters < 0.0 { return none }
  (centimeters * 10.0).round().to_int()
}

fn read_status(line: cells.Line) -> Status {
  match line.cell("status").lower_ascii() {
    "" | "alive" => :alive
    "dead" | "gap" => :dead
    "replanted" => :replanted
    else => fail line.expected("status", "alive, dead, gap, replanted or blank")
  }
}

import random
import ./farm { Farm, Habits }
import ./history { History }
import ./samples

const header = "plot,year,number,row,position,tree\n"

fn plots() -> Map<Text, Plot> { Map.of_pairs([("a", samples.plot("AB CD"))]) }

// The fourth row is replanted, the last sheet repeats its first number, and B isn't on the map.
fn source() -> List<Row> {
  var rows = samples.sheet(2019, "A B C D").rows
    + samples.sheet(2020, "A B . D").rows
    + samples.sheet(2021, "A B").rows
  rows[3].status = :replanted
  rows + [samples.row(2021, none), Row { ..samples.row(2021, none), plot: Name("B") }]
}

fn mistake(lines: Str) -> Text {
  var rows = source()
  _ = read("f.csv", header + lines, plots(), edit rows) catch e { return "{e}" }
  "no mistake"
}

test "a finding pins its row, and keeps its cells as they were typed" {
  var rows = source(), expected = source()
  text = "note,tree,position,row,number,year,plot\nmine,,1,2,04,2020, a \n\n,,1,2,3,2019,A\n"
  expect read("f.csv", text, plots(), edit rows).map(finding => finding.cells.join(","))
    == ["a,2020,04,2,1,", "A,2019,3,2,1,"]
  expected[2].pin = 2
  expected[7].pin = 2
  expect rows == expected
}

test "a line has to name exactly one row" {
  expect mistake("A,2019,5,1,1,") == "f.csv:2: A 2019 has no row with the number 5"
  expect mistake("A,2018,1,1,1,") == "f.csv:2: A 2018 has no row with the number 1"
  expect mistake("A,2021,2,1,2,\nA,2021,1,1,1,") == "f.csv:3: A 2021 has 2 rows with the number 1"
}

test "a position has to be on the map" {
  (row, position) = each((0, 1), (1, 3), (2, 0), (3, 1))
  expect mistake("A,2019,1,{row},{position},")
    == "f.csv:2: row {row}, position {position} of A isn't on the map"
  expect mistake("B,2021,1,1,1,") == "f.csv:2: row 1, position 1 of B isn't on the map"
  expect mistake("A,2019,1,,1,").starts_with("f.csv:2: row should be a whole number")
}

test "a row has one line, and so does a position in one year" {
  expect mistake("A,2019,1,1,1,\na,2019,1,1,{each(1, 2)},")
    == "f.csv:3: number 1 of a 2019 is listed twice"
  expect mistake("A,2019,1,1,1,\na,2019,2,1,1,")
    == "f.csv:3: another row of a 2019 is already pinned to that position"
}

test "new counts as a mark, in any case, and the written status is kept" {
  var rows = source()
  _ = read("f.csv", header + "A,2019,3,2,1,New\nA,2019,4,2,2,NEW", plots(), edit rows)
  expect rows[2..5].map(row => (row.status, row.written_status()))
    == [(:replanted, :alive), (:replanted, :replanted), (:alive, :alive)]
}

test "a word under tree has to be known, and to suit its row" {
  expect mistake("A,2019,1,1,1,old") == `f.csv:2: tree should be same, new or blank, but is "old"`
  word = each("same", "new")
  expect mistake("A,2020,3,2,1,{word}")
    == "f.csv:2: tree should be blank for a dead or gap row, but is \"{word}\""
  expect mistake("A,2019,4,2,2,Same")
    == `f.csv:2: tree should be new or blank for a replanted row, but is "Same"`
  expect mistake("A,2020,3,2,1,") == "no mistake"
}

// A careless person's findings. Each sheet has none, a few or all of its rows pinned, some pins are
// next door to the truth, and the words are guesses.
fn careless_findings(grown: Farm, seed: Int) -> Text {
  var rng = random.new(seed), lines = List<Text>(), taken = Set<(Year, Int)>()
  for sheet in grown.rows.chunks_by(row => row.year) {
    share = [0.0, 0.05, 0.5, 1.0][rng.below(4)]
    mistakes = [0.0, 0.0, 0.05][rng.below(3)]
    for row in sheet {
      at = (grown.truths[row.line].spot + Int(rng.chance(mistakes))) % grown.plot.spots.size
      if not rng.chance(share) or not taken.add((row.year, at)) { continue }
      word = match (row.status, rng.below(10)) {
        (:alive | :replanted, 0) => "new"
        (:alive, 1..=6) => "same"
        else => ""
      }

      spot = grown.plot.spots[at]
      lines.push("A,{row.year},{row.number},{spot.row},{spot.position},{word}\n")
    }
  }

  rng.shuffle(edit lines)
  header + lines.join("")
}

fn rows_in(history: History) -> List<Row> {
  history.trees.flat_map(tree => tree.harvests)
    + history.listed_gaps
    + history.withheld.map(((row, _)) => row)
}

// The tree that `same` gives this row to. There's none if the row is `odd_girth`, if no tree is
// there yet, if a dead row ended it, or if the girth is too thin for it. The map's trees are all
// older than the sheets.
fn tree_for(row: Row, history: History) -> Int? {
  if history.withheld.has((row, :odd_girth)) { return none }
  at = try history.trees.find_last_where(tree => tree.since is some(year) and year < row.year)
  since = history.trees[at].since else panic("it has a year")
  if rows_in(history).any(other => other.status is :dead and since <= other.year < row.year) {
    return none
  }

  girth = row.girth else return at
  earlier = history.trees[at].harvests.filter(other => other.year < row.year)
  is_too_thin = if earlier.filter_map(other => other.girth).max() is some(thickest) {
    F64(girth) < 0.75 * F64(thickest)
  } else {
    girth < 150 and girth < 10 * (row.year - since)
  }

  if is_too_thin { none } else { at }
}

// Whether a held sheet has a mark that's pinned to this row's spot, since the tree there began.
fn follows_a_pinned_mark(row: Row, history: History, plot: PlotRecord) -> Bool {
  since = history.trees.filter_map(tree => tree.since).last_where(year => year < row.year)
    else return false
  plot.censuses.any(census => {
    census.fit.held is not none
      and since < census.sheet.year < row.year
      and census.sheet.rows.any(mark => mark.status is :replanted and mark.pin == row.pin)
  })
}

// Each tree's origin and the lines of its harvests, which don't show the words that were found.
fn lines_by_tree(history: History) -> List<(Text, List<Int>)> {
  history.trees.map(tree => ("{tree.origin.name}", tree.harvests.map(row => row.line)))
}

// Expects the findings to keep the rules, and returns what became of them.
fn expect_rules_to_hold(seed: Int, habits: Habits) -> List<Outcome> {
  grown = farm.grow_farm(seed, habits)
  map: Map<Text, Plot> = Map.of_pairs([("a", grown.plot)])
  var rows = copy grown.rows
  given = read("f.csv", careless_findings(grown, seed), map, edit rows) catch e { panic("{e}") }
  converted = records.convert(map, rows, grown.known)
  plot = converted[0]
  reported = outcomes(given, converted)
  expect reported.size == given.size
  for at, finding in given {
    [_, year, number, row_cell, position, word] = finding.cells else panic("there are six")
    row = rows.first_where(other => "{other.year}" == year and "{other.number}" == number)
      else panic("it names a row")
    homes = plot.spots.filter(record => rows_in(record.history).has(row))
    if reported[at] is :sheet_held {
      expect homes.is_empty() and plot.censuses.any(census => {
        census.fit.held is some(reason) and plot.withheld.has((row, :held(reason)))
      })

      continue
    }

    expect homes.map(home => "{home.spot.row},{home.spot.position}") == ["{row_cell},{position}"]
    history = homes[0].history
    if word == "same" and follows_a_pinned_mark(row, history, plot) {
      var blanked = copy rows
      blanked[row.line].check = none
      if_blank = records.convert(map, blanked, grown.known)[0].spots[finding.spot].history
      expect lines_by_tree(history) == lines_by_tree(if_blank)
      joins =
        if_blank.trees.any(tree => tree.since != row.year and tree.harvests.has(blanked[row.line]))
      expect reported[at] == if joins { :used } else { :refused }
      continue
    }

    expect (reported[at] is :refused) == (word == "same" and tree_for(row, history) is none)
    if word == "same" and tree_for(row, history) is some(tree) {
      expect history.trees[tree].harvests.has(row)
    }

    if word == "new" {
      expect history.trees.any(tree => tree.origin is :checked and tree.since == row.year)
      expect history.trees.all(tree => {
        Set.of(tree.harvests.map(harvest => harvest.year < row.year)).size <= 1
      })
    }
  }

  reported
}

test "whatever the findings say, each row is at its pin or held, and is reported truly" (
  seed: u32,
  mixture: farm.Mixture,
  remembers: Bool,
) {
  habits = Habits { mixture, remembers, slips: 0.2, blanks: 0.3, blunders: 0.2, years: 4 }
  _ = expect_rules_to_hold(seed, Habits { ..habits, clearings: each(0, 1) })
}

test "those farms have every outcome" {
  var found = List<Outcome>()
  for seed in 0..60 {
    found.extend(expect_rules_to_hold(seed, Habits { planted: 2013, slips: 0.1, blanks: 0.3 }))
  }

  for outcome in Outcome.all { expect found.count(other => other == outcome) > 50 }
}

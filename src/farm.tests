// Grows an imaginary plot, has it recorded each year by a careless walker, and scores the records
// against what really stood where. It calls none of the code that it judges, apart from `convert`.
import random { Rng }
import ./cells { Name, Year }
import ./planting { Planting, Plot, Spot }
import ./records { PlotRecord, SpotRecord }
import ./sheets { Row }
import ./trees
import ./walks { KnownWalks, Walk }

// How a plot's varieties are spread over it.
pub type Mixture = mixed | by_row | one_variety

pub data Habits {
  mixture: Mixture = :mixed,
  planted: Year = 2000,
  years: Int = 6,
  slips: F64 = 0.02,  // How often a variety or a girth is wrong.
  blanks: F64 = 0.05,  // How often one is left out.
  marks: F64 = 0.5,  // How often a seedling is marked as replanted.
  listers: F64 = 0.3,  // How many recorders list the gaps.
  blunders: F64 = 0.0,  // How often a recorder walks one line backward, or writes a tree twice.
  clearings: Int = 0,  // How many lines have no trees. Half of the snakes pass these by.
  blight: F64 = 0.0,  // How often such a line has died, and isn't a gap on the map.
  remembers: Bool = false,  // Whether every walk is known.
  keeps_walk: Bool = false,  // Whether every year is walked along the rows from the top left.
}

data Living { id: Int, variety: Int, girth: F64, vigor: F64, is_new: Bool }

// Where a row was written, and the tree that stood there.
pub data Truth { spot: Int, tree: Int? }

// A row's `line` is its index in `rows` and `truths`.
pub data Farm {
  plot: Plot,
  rows: List<Row> = [],
  truths: List<Truth> = [],
  known: KnownWalks = Map(),
}

const varieties = 5
const first_census = 2015

fn variety_name(number: Int) -> Name { Name("V{number}") }

fn seedling(id: Int, variety: Int, edit rng: Rng) -> Living {
  Living { id, variety, girth: 20.0 + 30.0 * rng.float(), vigor: 0.4 + rng.float(), is_new: true }
}

fn Living.grow(edit self, edit rng: Rng) {
  @girth += @vigor * (if @girth < 200.0 { 38.0 } else { 18.0 }) * (0.6 + 0.8 * rng.float())
}

pub fn grow_farm(seed: Int, habits: Habits) -> Farm {
  var rng = random.new(seed)
  height = rng.between(4, 9)
  width = rng.between(5, 11)
  var spots = List<Spot>(), standing = List<Living?>()
  for at in 0..height * width {
    variety = match habits.mixture {
      :mixed => rng.below(varieties)
      :by_row => (at / width) % varieties
      :one_variety => 0
    }

    is_gap = rng.chance(0.05)
    planted: Planting? = if is_gap {
      none
    } else {
      Planting { variety: variety_name(variety), year: habits.planted }
    }

    spots.push(Spot { row: u32(at / width + 1), position: u32(at % width + 1), planting: planted })
    standing.push(if is_gap { none } else { seedling(at, variety, edit rng) })
  }

  // A clearing is a row or a column, which was never planted or has died.
  var cleared = Set<Int>()
  for _ in 0..habits.clearings {
    line = if rng.chance(0.7) {
      rows_of(height, width)[rng.below(height)]
    } else {
      columns_of(height, width)[rng.below(width)]
    }

    is_on_map = not rng.chance(habits.blight)
    for at in line {
      _ = cleared.add(at)
      standing[at] = none
      if is_on_map { spots[at].planting = none }
    }
  }

  var farm = Farm { plot: Plot { name: Name("A"), spots } }
  for year in habits.planted + 1..first_census + habits.years {
    for at, edit tree in standing {
      if edit tree is some(living) {
        living.grow(edit rng)
        living.is_new = false
      }

      if rng.chance(if year < first_census { 0.01 } else { 0.03 }) { tree = none }
      if cleared.has(at) { continue }
      if tree is none and farm.plot.spots[at].planting is not none and rng.chance(0.3) {
        tree = seedling(year * 1000 + at, rng.below(varieties), edit rng)
      }
    }

    if year >= first_census {
      (pattern, route) = walk(height, width, standing, habits, edit rng)
      if habits.remembers { farm.known[("a", Year(year))] = pattern }
      farm.take_census(Year(year), route, standing, habits, edit rng)
    }
  }

  farm
}

fn rows_of(height: Int, width: Int) -> List<List<Int>> {
  List.filled_by(height, row => List.filled_by(width, position => row * width + position))
}

fn columns_of(height: Int, width: Int) -> List<List<Int>> {
  List.filled_by(width, position => List.filled_by(height, row => row * width + position))
}

fn walk(
  height: Int,
  width: Int,
  standing: [Living?],
  habits: Habits,
  edit rng: Rng,
) -> (Walk, List<Int>) {
  if habits.keeps_walk {
    return (
      Walk { start: :top_left, lines: :rows, turns: :straight },
      List.filled_by(height * width, spot => spot),
    )
  }

  by_rows = rng.chance(0.7)
  var lines = if by_rows { rows_of(height, width) } else { columns_of(height, width) }
  from_last_line = rng.chance(0.5)
  if from_last_line { lines.reverse() }
  from_far_side = rng.chance(0.5)
  snakes = rng.chance(0.5)
  if habits.clearings > 0 and rng.chance(0.5) {
    lines.retain(line => line.any(spot => standing[spot] is not none))
  }

  for count, edit line in lines {
    if from_far_side != (snakes and count % 2 == 1) { line.reverse() }
  }

  if rng.chance(habits.blunders) {
    at = rng.below(lines.size)
    if rng.chance(0.5) { lines[at].reverse() } else { lines[at].insert(1, copy lines[at][0]) }
  }

  sides = if by_rows { (from_last_line, from_far_side) } else { (from_far_side, from_last_line) }
  pattern = Walk {
    start: walks.Corner.all.first_where(corner => (corner.is_bottom, corner.is_right) == sides)
      else panic("every pair of sides has a corner"),
    lines: if by_rows { :rows } else { :columns },
    turns: if snakes { :snake } else { :straight },
  }

  (pattern, lines.flat_map(line => line))
}

fn Farm.take_census(
  edit self,
  year: Year,
  route: [Int],
  standing: [Living?],
  habits: Habits,
  edit rng: Rng,
) {
  lists_gaps = rng.chance(habits.listers)
  var number: u32 = 0
  for spot in route {
    tree = standing[spot]
    is_missed = rng.chance(habits.slips / 5.0)
    if is_missed or (tree is none and not lists_gaps) { continue }
    number += 1
    var row = Row {
      file: "",
      line: @rows.size,
      plot: @plot.name,
      year,
      number,
      variety: none,
      girth: none,
      pods: none,
      status: :dead,
    }

    if tree is some(living) { living.describe(edit row, habits, edit rng) }
    @rows.push(row)
    @truths.push(Truth { spot, tree: tree?.id })
  }
}

fn Living.describe(self, edit row: Row, habits: Habits, edit rng: Rng) {
  row.status = if @is_new and rng.chance(habits.marks) { :replanted } else { :alive }
  row.pods = if @girth > 150.0 { u32(rng.below(60)) } else { 0 }
  if not rng.chance(habits.blanks) {
    row.variety =
      variety_name(if rng.chance(habits.slips) { rng.below(varieties) } else { @variety })
  }

  if not rng.chance(habits.blanks) {
    error = if rng.chance(habits.slips / 2.0) {
      0.1 + 2.0 * rng.float()
    } else {
      1.0 + 0.02 * rng.normal()
    }

    row.girth = (@girth * error).to_int_clamped(1, 100_000)
  }
}

// The ways in which a recorder leaves the pattern.
pub type Blunder = written_last | written_twice | swapped | backward

// Returns the order in which so many rows are written, with a blunder that starts at this one.
pub fn Blunder.order(self, count: Int, at: Int) -> List<Int> {
  require 0 <= at < count - 1

  var order = List.filled_by(count, row => row)
  match self {
    :written_last => order.push(order.remove(at))
    :written_twice => order.insert(at, at)
    :swapped => order.swap(at, at + 1)
    :backward => order[at..min(at + 6, count)].reverse()
  }

  order
}

fn Farm.with_blunder(self, year: Int, blunder: Blunder, edit rng: Rng) -> Farm {
  var farm = Farm { ..self, rows: [], truths: [] }
  for sheet in @rows.chunks_by(row => row.year) {
    at = rng.below(sheet.size - 1)
    order = if sheet[0].year == year {
      blunder.order(sheet.size, at)
    } else {
      List.filled_by(sheet.size, row => row)
    }

    for count, row in order {
      farm.rows.push(Row { ..sheet[row], line: farm.rows.size, number: u32(count + 1) })
      farm.truths.push(@truths[sheet[row].line])
    }
  }

  farm
}

pub fn Farm.converted(self) -> PlotRecord {
  records.convert(Map.of_pairs([("a", @plot)]), @rows, @known)[0]
}

pub data Score {
  sheets: Int = 0,
  held_sheets: Int = 0,
  rows: Int = 0,
  withheld: Int = 0,
  misplaced: Int = 0,  // Harvests that were put on the wrong spot.
  mirrored: Int = 0,  // Those of them that are opposite their tree in its line, and not next to it.
  replacements: Int = 0,  // Seedlings with a harvest, on a spot where an earlier tree has one.
  merged: Int = 0,  // Those of them that were taken for the earlier tree.
  split: Int = 0,  // Trees that were taken for their own replacement.
}

pub fn score(seeds: Int, habits: Habits) -> Score {
  var total = Score {}
  for seed in 0..seeds { total.add_farm(grow_farm(seed, habits)) }
  total
}

fn Score.add_farm(edit self, farm: Farm) {
  plot = farm.converted()
  @sheets += plot.censuses.size
  @held_sheets += plot.censuses.count(census => census.fit.held is not none)
  @rows += farm.rows.size
  @withheld += plot.withheld.size
  for spot, record in plot.spots { @add_spot(spot, record.history.trees, farm) }
}

fn are_opposite(spots: [Spot], first: Int, second: Int) -> Bool {
  (a, b, last) = (spots[first], spots[second], spots[spots.size - 1])
  apart = (Int(a.row) - b.row).abs() + (Int(a.position) - b.position).abs()
  in_row = a.row == b.row and a.position + b.position == last.position + 1
  in_column = a.position == b.position and a.row + b.row == last.row + 1
  apart > 1 and (in_row or in_column)
}

fn Score.add_spot(edit self, spot: Int, found: [trees.Tree], farm: Farm) {
  var previous: (Int, Int?)? = none  // The last harvest's record, and its real tree.
  for index, tree in found {
    for row in tree.harvests {
      truth = farm.truths[row.line]
      if truth.spot != spot {
        @misplaced += 1
        if are_opposite(farm.plot.spots, spot, truth.spot) { @mirrored += 1 }
        continue
      }

      if previous is some((record, real)) {
        if real != truth.tree { @replacements += 1 }
        if real != truth.tree and record == index { @merged += 1 }
        if real == truth.tree and record != index { @split += 1 }
      }

      previous = (index, truth.tree)
    }
  }
}

test "with faultless sheets, no harvest is misplaced and every seedling is found" {
  found = score(30, Habits { slips: 0.0, blanks: 0.0, marks: each(0.0, 1.0) })
  expect found.misplaced == 0 and found.merged == 0 and found.replacements > 100
  expect found.withheld * 100 < found.rows
}

test "with careless sheets, nearly every row is still placed, and placed rightly" {
  found = score(30, Habits { planted: each(2000, 2013), listers: each(0.0, 0.3) })
  expect found.withheld * 30 < found.rows
  expect found.misplaced * 1000 < found.rows
  expect found.split * 150 < found.rows
  expect found.merged * 100 < found.replacements
}

test "in plots that look alike from several corners, sheets are held back and not misplaced" {
  found = score(30, Habits { mixture: each(Mixture.by_row, Mixture.one_variety) })
  expect 0 < found.held_sheets < found.sheets
  expect found.misplaced * 1000 < found.rows
}

test "where whole lines are empty, rows are placed rightly whether or not a snake turns there" {
  mixture = each(Mixture.mixed, Mixture.by_row)
  blight = each(0.0, 0.5)
  found = score(30, Habits { mixture, clearings: each(1, 2), blight, remembers: true })
  expect found.mirrored == 0
  expect found.withheld * 10 < found.rows

  // However it's walked, a line that died before any census can be confused with the next one.
  if blight == 0.0 { expect found.misplaced * 1000 < found.rows }
}

test "when recorders leave the pattern, the rows are withheld and seldom misplaced" {
  found = score(30, Habits { blunders: 0.3 })
  expect found.withheld * 5 < found.rows
  expect found.misplaced * 200 < found.rows
}

test "whichever year has a blunder, few rows are misplaced and the other years are kept" {
  set_time_limit(120s)
  habits = Habits { mixture: :by_row, years: 8, remembers: true, keeps_walk: true }
  year = first_census + each(0, 3, 7)
  blunder = each(Blunder.all)
  var found = Score {}, rng = random.new(1)
  for seed in 0..60 {
    found.add_farm(grow_farm(seed, habits).with_blunder(year, blunder, edit rng))
  }

  expect found.misplaced * 100 < found.rows
  expect found.withheld * 8 < found.rows
}

test "a small part of a census, under any year, loses no tree and sways no other sheet" (
  seed: u32,
  mixture: Mixture,
) {
  whole = grow_farm(seed, Habits { mixture, years: 3 })
  var rng = random.new(seed)
  page = whole.rows.filter(row => row.year == first_census)
  size = each(1, rng.between(2, page.size / 3))
  start = rng.below(page.size - size)
  year = Year(if rng.chance(0.5) { rng.between(1990, 2014) } else { rng.between(2018, 2091) })
  stray = page[start..start + size].map(row => Row { ..row, year })

  found = Farm { ..whole, rows: whole.rows + stray }.converted()
  expect found.censuses.all(census => census.sheet.year != year or census.fit.held is not none)
  expect found.spots.all(record => record.history.trees.all(tree => tree.fate != :missing(year)))
  expect found.censuses.filter(census => census.sheet.year != year).map(census => census.fit)
    == whole.converted().censuses.map(census => census.fit)
}

test "rows with a year each, however many, lose no tree and sway no census" (
  seed: u32,
  mixture: Mixture,
) {
  whole = grow_farm(seed, Habits { mixture, years: each(0, 1, 3) })
  page = grow_farm(seed, Habits { mixture, years: 1 }).rows.first_items(each(1, 5, 20))
  dragged = List.filled_by(page.size, at => Row { ..page[at], year: Year(2020 + at) })

  found = Farm { ..whole, rows: whole.rows + dragged }.converted()
  expected = whole.converted()
  real = expected.censuses.size
  expect found.censuses[real..].all(census => census.fit.held == :too_few_rows)
  expect found.censuses[..real] == expected.censuses and found.spots == expected.spots
}

test "a whole plot's or year's walk gives the records that a line for each sheet would" (
  seed: u32,
  mixture: Mixture,
) {
  listed = grow_farm(seed, Habits { mixture, years: 3, remembers: true })
  first = listed.known[("a", first_census)]
  var by_year: KnownWalks = Map(), by_plot: KnownWalks = Map()
  by_plot[("a", none)] = first
  for (_, year), pattern in listed.known {
    by_year[(none, year)] = pattern
    if pattern != first { by_plot[("a", year)] = pattern }
  }

  // A stray page has no line of its own, and so is held back either way.
  rows = listed.rows + listed.rows[..2].map(row => Row { ..row, year: 2091 })
  by_year[(none, 2091)] = first
  expected = Farm { ..listed, rows }.converted()
  for known in [by_year, by_plot] {
    found = Farm { ..listed, rows, known }.converted()
    expect found.spots == expected.spots and found.withheld == expected.withheld
    expect found.censuses.map(census => census.fit) == expected.censuses.map(census => census.fit)
  }
}

type Percent = Int where 0 <= it <= 100

test "however bad the sheets are, the three rules hold" (
  seed: u32,
  mixture: Mixture,
  slips: Percent,
  blanks: Percent,
) {
  habits = Habits {
    mixture,
    slips: F64(slips) / 100.0,
    blanks: F64(blanks) / 100.0,
    blunders: 0.2,
    years: 4,
  }

  farm = grow_farm(seed, habits)
  plot = farm.converted()
  var written = plot.withheld.map(((row, _)) => row), ids = Set<Text>()
  for SpotRecord { spot, history } in plot.spots {
    written.extend(history.listed_gaps)
    for tree in history.trees {
      written.extend(tree.harvests)
      expect ids.add(records.tree_id(plot.name, spot, tree))
      expect Set.of(tree.harvests.map(row => row.year)).size == tree.harvests.size
      for row in tree.harvests {
        if row.status is :replanted { expect tree.harvests.all(other => other.year >= row.year) }
      }
    }
  }

  expect written.sorted_by(row => row.line) == farm.rows
}

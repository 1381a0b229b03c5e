import random
import ./farm { Habits }
import ./samples { from_the_left }
import ./trunks
import ./walks { Walk }
import ./cells { Year }

// The map can't tell left from right here, except by a census that lists both of its gaps.
const picture = "..AAAAAA"

test "girths carry a known walk to the years before and after it" {
  years = [
    samples.sheet(2018, "A79 A69 A59 A49 A39 A29"),
    samples.sheet(2019, "A30 A40 A50 A60 A70 A80"),
    samples.sheet(2020, ". . A31 A41 A51 A61 A71 A81"),
    samples.sheet(2021, "A83 A73 A53 A43 A33"),
  ]
  fits = fit_all(samples.plot(picture), years)
  expect fits.all(found => found.held is none)
  expect fits[0].places == [:at(7), :at(6), :at(5), :at(4), :at(3), :at(2)]
  expect fits[1].places == [:at(2), :at(3), :at(4), :at(5), :at(6), :at(7)]
  expect fits[3].places == [:at(7), :at(6), :at(4), :at(3), :at(2)]
  expect fits[3].skipped.sorted() == [0, 1, 5]
}

test "sheets that agree only with each other are all held back" {
  years = [
    samples.sheet(2018, "A79 A69 A59 A49 A39 A29"),
    samples.sheet(2019, "A30 A40 A50 A60 A70 A80"),
  ]
  expect fit_all(samples.plot(picture), years).all(found => found.held == :two_patterns)
}

test "a known walk isn't overruled by a guess at an earlier year" {
  // Both gaps have been planted, and the two trees at the far end have died.
  years = [
    samples.sheet(2018, "A20 A30 A40 A50 A60 A70 . ."),
    samples.sheet(2019, "A21 A31 A41 A51 A61 A71 . .", from_the_left),
  ]
  for found in fit_all(samples.plot(picture), years) {
    expect found.places[2..6] == [:at(2), :at(3), :at(4), :at(5)]
  }
}

test "a pin isn't overruled by a guess at an earlier year" {
  years = [
    samples.sheet(2018, "A20 A30 A40 A50 A60 A70 . ."),
    samples.sheet(2019, "A21 A31 A41@2 A51 A61 A71 . ."),
  ]
  for found in fit_all(samples.plot(picture), years) {
    expect found.places[2..6] == [:at(2), :at(3), :at(4), :at(5)]
  }
}

test "gaps alone don't settle a walk that has a tree in another of the map's gaps" {
  // All three gaps have been planted, and two trees have died where the mirror has a gap.
  years = [
    samples.sheet(2018, "A20 A30 A40 A50 A60 A70 A80 A90 . A25 A35 ."),
    samples.sheet(2019, "A21 A31 A41 A51 A61 A71 A81 A91 . A26 A36 ."),
    samples.sheet(2091, "A50"),  // A row with a miswritten year can't settle it either.
  ]
  for found in fit_all(samples.plot(".AA.AA.AAAAA"), years[..each(2, 3)])[..2] {
    expect found.held == :two_patterns and found.rival is not none
  }
}

test "varieties still settle a plot whose gap has been planted" {
  [found] = fit_all(samples.plot("AB.CDE"), [samples.sheet(2018, "E D C F B A")]) else panic("one")
  expect found.places == [:at(5), :at(4), :at(3), :at(2), :at(1), :at(0)]
}

test "a short sheet is held back as such, and doesn't settle a plot whose gaps can't" {
  years = [
    samples.sheet(2018, "A20 A30 A40 A50 A60 A70 A80 A90 . A25 A35 ."),
    samples.sheet(2019, "A21 A31 A41 A51 A61 A71 A81 A91 . A26 A36 ."),
    samples.sheet(2020, "A22 A32"),
  ]
  expect fit_all(samples.plot(".AA.AA.AAAAA"), years).map(found => found.held)
    == [:two_patterns, :two_patterns, :too_few_rows]
}

test "a sheet that can't be a walk of this plot is held back, whatever its pins" {
  expect fit_all(samples.plot("AB"), [samples.sheet(2020, "A B A")])[0].held == :too_many_rows
  expect fit_all(samples.plot("ABCD"), [samples.sheet(2020, "A@1 B C D A")])[0].held
    == :too_many_rows
  twice = samples.sheet(2020, "A").rows + samples.sheet(2020, "B").rows
  expect fit_all(samples.plot("AB"), [Sheet { year: 2020, rows: twice }])[0].held
    == :repeated_number
}

test "a repeated number, and too few rows, come before the pins" {
  (plot, whole) = (samples.plot("ABCDE"), samples.sheet(2019, "A B C D E"))
  var sheet = samples.sheet(2020, each("A@2 B@0", "A@4 B"), from_the_left)
  expect fit_all(plot, [whole, sheet])[1].held
    == if sheet.is_all_pinned() { none } else { :against_pins }

  sheet.fixed_walk = none
  expect fit_all(plot, [whole, sheet])[1].held == :too_few_rows
  sheet.rows[1].number = 1
  expect fit_all(plot, [whole, sheet])[1].held == :repeated_number
}

// How many rows of each kind a sheet has, on a plot of 12 spots.
data Tally { living: RowCount, dead: RowCount, repeats_a_number: Bool, has_known_walk: Bool }
type RowCount = Int where 0 <= it <= 13
type Tallies = List<Tally> where it.size <= 6

test "a sheet is too short just when it's under half of the usual count, or a tenth of the map's" (
  tallies: Tallies,
) {
  var years = List<Sheet>(), counts = List<Int>()
  for at, tally in tallies {
    // The first row is dead, and has pods.
    written =
      samples.sheet(Year(2000 + at), "A " + "A ".repeat(tally.living) + ". ".repeat(tally.dead / 4))
    var rows = copy written.rows
    rows[0].status = :dead
    if tally.repeats_a_number { rows.push(copy rows[0]) }
    is_left_out =
      tally.repeats_a_number or rows.size > 12 or (rows.size == 1 and not tally.has_known_walk)
    if not is_left_out { counts.push(tally.living) }
    years.push(Sheet {
      ..written,
      rows,
      fixed_walk: samples.own_line(if tally.has_known_walk { from_the_left } else { none }),
    })
  }

  // Take the lowest and the highest away, until one or two are left.
  counts.sort()
  while counts.size > 2 { counts = copy counts[1..counts.size - 1] }
  for at, found in fit_all(samples.plot("A".repeat(12)), years) {
    size = F64(years[at].rows.size)
    is_short = size < 1.2 or (counts.last() is some(usual) and size < F64(usual) / 2.0)
    expect (found.held == :too_few_rows)
      == (is_short and not tallies[at].has_known_walk and not tallies[at].repeats_a_number)
  }
}

// A line of 24 trees of one variety. Every third spot of its left half may be a gap on the map that
// has since been planted, and every third of its right half may have died.
data Line { filled: [Bool; 4], died: [Bool; 4], is_from_right: [Bool; 3] }

fn Line.plot(self) -> Plot {
  letters =
    List.filled_by(24, at => if at % 3 == 0 and @filled.get(at / 3) == true { "." } else { "A" })
  samples.plot(letters.join(""))
}

fn Line.true_spot(self, census: Int, row: Int) -> Int {
  if @is_from_right[census] { 23 - row } else { row }
}

fn Line.sheets(self) -> List<Sheet> {
  List.filled_by(3, census => {
    words = List.filled_by(24, row => {
      from_end = 23 - @true_spot(census, row)
      has_died = from_end % 3 == 0 and @died.get(from_end / 3) == true
      if has_died { "." } else { "A{30 + 5 * from_end + census}" }
    })

    samples.sheet(Year(2018 + census), words.join(" "))
  })
}

fn Line.is_never_misplaced(self, fits: [Fit]) -> Bool {
  for census, found in fits {
    for row, place in found.places {
      if place is :at(spot) and spot != @true_spot(census, row) { return false }
    }
  }

  true
}

test "any year's known walk settles the others, however misleading the map's gaps are" (
  line: Line,
) {
  known = each(0..3)
  var years = line.sheets()
  years[known].fixed_walk = samples.own_line(Walk {
    ..from_the_left,
    start: if line.is_from_right[known] { :top_right } else { :top_left },
  })

  fits = fit_all(line.plot(), years)
  expect fits.all(found => found.held is none) and line.is_never_misplaced(fits)
}

test "no row is misplaced if the sheets show a filled gap whichever way they're read" (line: Line) {
  // If the dead trees mirror every gap, the sheets are just those of a plot that filled none.
  shows_a_filled_gap = List.filled_by(4, at => line.filled[at] and not line.died[at]).has(true)
  if shows_a_filled_gap {
    expect line.is_never_misplaced(fit_all(line.plot(), line.sheets()))
  }
}

// Three rows of five, whose girths are each far from those of the trees nearby.
// Returns the sheet, and each row's true spot.
fn clear_census(varieties: Str, age: Int, blunder: farm.Blunder?, at: Int) -> (Sheet, List<Int>) {
  order = if blunder is some(kind) { kind.order(15, at) } else { List.filled_by(15, spot => spot) }
  letters = varieties.replace(" ", "")
  words = order.map(spot => "{letters[spot..spot + 1]}{100 + 7 * (spot * 4 % 15) + age}")
  (samples.sheet(Year(2010 + age), words.join(" "), from_the_left), order)
}

test "a blunder in any one year costs the other years no row" {
  varieties = each("AAAAA BBBBB CCCCC", "AAAAA AAAAA AAAAA")
  count = each(3, 4, 5)
  (bad_year, blunder, at) = (each(0..count), each(farm.Blunder.all), each(0..14))
  censuses = List.filled_by(
    count,
    age => clear_census(varieties, age, if age == bad_year { blunder } else { none }, at),
  )
  for age, found in fit_all(samples.plot(varieties), censuses.map(census => census.0)) {
    if age != bad_year {
      expect found.places == censuses[age].1.map(spot => fit.Place.at(spot))
    }
  }
}

test "of two sheets that disagree, the first gets no more rows than it would as the second" {
  varieties = each("AAAAA BBBBB CCCCC", "AAAAA AAAAA AAAAA")
  (blunder, at) = (each(farm.Blunder.all), each(0..14))
  plot = samples.plot(varieties)
  early = fit_all(plot, [
    clear_census(varieties, 0, blunder, at).0,
    clear_census(varieties, 1, none, at).0,
  ])
  late = fit_all(plot, [
    clear_census(varieties, 0, none, at).0,
    clear_census(varieties, 1, blunder, at).0,
  ])
  expect early[0].places == late[1].places and early[1].places == late[0].places
}

// Expects each sheet that's placed to have the same walk when it's fitted to the finished records.
fn expect_placed_sheets_to_stand(grown: farm.Farm) {
  years = sheets.by_year(grown.rows, grown.known)
  fits = fit_all(grown.plot, years)
  timelines = Chronicle(grown.plot, years, fits).timelines
  for at, sheet in years {
    if fits[at].held is not none { continue }
    again = fitting.fit_sheet(sheet, grown.plot.spots, timelines)
    expect again.held is none and again.way == fits[at].way
    expect again.disputed.all(row => fits[at].places[row] is :withheld(_))
  }
}

test "a sheet isn't left placed on evidence that has since changed" {
  // These farms never settle. The first had a sheet placed whose rival was only 4 points behind.
  (seed, habits) = each(
    (269, Habits { mixture: :by_row, slips: 0.25, blunders: 0.2 }),
    (398, Habits { slips: 0.1, blanks: 0.5, blunders: 0.2 }),
    (38, Habits { blanks: 0.3, blunders: 0.2 }),
  )
  expect_placed_sheets_to_stand(farm.grow_farm(seed, habits))
}

test "a snake isn't left placed one way when the other has since come close, or ahead" {
  // These never settle either. In the first, the other way comes to dispute a placed row.
  habits = Habits {
    mixture: :by_row,
    slips: 0.25,
    blanks: 0.5,
    clearings: 1,
    remembers: true,
    years: 4,
  }

  expect_placed_sheets_to_stand(farm.grow_farm(each(1865, 1981), habits))
}

test "on any farm, the placed sheets fit the finished records" (seed: u32, mixture: farm.Mixture) {
  habits = Habits { mixture, slips: 0.2, blunders: 0.2, years: 4, clearings: each(0, 1) }
  expect_placed_sheets_to_stand(farm.grow_farm(seed, habits))
}

test "a first sheet's pins hold when the other years are fitted without it" {
  // By the map alone, the later years would skip the gap. But it was planted, and the last tree
  // died.
  years = ["A30@0 A50@1 A70@2 A90", "A31 A51 A71 A91", "A32 A52 A72 A92"]
  written = List.filled_by(3, age => samples.sheet(Year(2010 + age), years[age], from_the_left))

  for found in fit_all(samples.plot(".AAAA"), written) {
    expect found.places[..3] == [:at(0), :at(1), :at(2)]
  }
}

test "of two sheets that disagree, only a pinned row is placed there" {
  years = [
    "A30 A50 A70 A90 A110 A130 A150 A170 A190 A210 A230",
    "A31 A51 A71 A91 A111 A131 A151 A171 A191 A231 A211",
  ]
  var written = List.filled_by(2, age => samples.sheet(Year(2010 + age), years[age], from_the_left))

  written[0].rows[10].pin = 10
  [first, second] = fit_all(samples.plot("A".repeat(11)), written) else panic("there are two")
  expect first.places[10] == :at(10) and first.places[9] == :withheld(:out_of_step)
  expect second.places[9..].all(place => place == :withheld(:out_of_step))
}

// Draws faultless sheets of a line of one variety, whose gap is planted and whose trees die.
fn changing_line(seed: Int, count: Int) -> (Plot, List<Sheet>) {
  var rng = random.new(seed), years = List<Sheet>()
  var girths: List<Int?> = List.filled_by(rng.between(8, 14), _ => rng.between(30, 60))
  (gap, planted) = (rng.below(girths.size), rng.between(1, 2))
  girths[gap] = none
  plot = samples.plot(girths.map(girth => if girth is none { "." } else { "A" }).join(""))
  for age in 0..count {
    if age == planted { girths[gap] = 4 }
    words = girths.filter_map(girth => "A{try girth}").join(" ")
    years.push(samples.sheet(Year(2010 + age), words, from_the_left))
    for edit girth in girths {
      was = girth else continue
      girth = if was < 25 {
        was + 3
      } else if rng.chance(0.08) {
        none
      } else {
        was + rng.between(1, 2)
      }
    }
  }

  (plot, years)
}

test "however many years follow, faultless sheets give no grown tree a girth that's 10 cm out" {
  set_time_limit(120s)
  count = each(3, 4, 6)
  var placed = 0, written = 0, jumps = List<Int>()
  for seed in 0..1000 {
    (plot, years) = changing_line(seed, count)
    written += years.sum(sheet => sheet.rows.size)
    for timeline in Chronicle(plot, years, fit_all(plot, years)).timelines {
      found =
        timeline.filter_map(event => if event is :row(row) { trunks.measure(row) } else { none })
      placed += found.size
      for at in 1..found.size {
        (last, next) = (found[at - 1], found[at])
        expected = last.girth + 15 * (next.year - last.year)
        if next.girth >= 300 and (next.girth - expected).abs() >= 100 { jumps.push_unique(seed) }
      }
    }
  }

  expect jumps == []
  expect placed * 100 > written * 85
}

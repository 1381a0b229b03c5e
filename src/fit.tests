import random
import ./samples

// Fits a sheet against the map alone.
fn fitted(picture: Str, words: Str) -> Fit {
  spots = samples.plot(picture).spots
  timelines: List<List<Event>> = spots.map(spot => {
    var events = List<Event>()
    if spot.planting is some(planted) { events.push(:planted(planted)) }
    events
  })

  fit_sheet(samples.sheet(2020, words), spots, timelines)
}

// Each row's spot, or a question mark if it's withheld.
fn Fit.summary(self) -> Text {
  @places.map(place => if place is :at(spot) { "{spot}" } else { "?" }).join(" ")
}

test "the varieties show where the recorder started, and that they snaked" {
  found = fitted("ABCD EFGH IJKL", "L K J I E F G H D C B A")
  expect found.walk?.name() == "bottom-right-rows-snake"
  expect found.summary() == "11 10 9 8 4 5 6 7 3 2 1 0"
}

test "skipped gaps and dead trees are found" {
  found = fitted("ABCDE F.GHI JKLMN", "A B D E F G H I J K L M N")
  expect found.summary() == "0 1 3 4 5 7 8 9 10 11 12 13 14"
  expect found.skipped == [2, 6]
}

test "one slip of the pen doesn't throw it off" {
  expect fitted("ABCD EFGH IJKL", "A B C D E F A H I J K L").summary()
    == "0 1 2 3 4 5 6 7 8 9 10 11"
}

test "listed gaps show the walk in a plot of one variety" {
  found = fitted("A.AAAA ..AAAA AA.AAA", "A A A A . A  A A A A . .  A A A . A A")
  expect found.walk?.name() == "top-right-rows-straight"
  expect found.held is none
}

test "a sheet that fits two walks is held back" {
  found = fitted("ABA CDC EFE", "A B A C D C E F E")
  expect found.held == :two_patterns
  expect found.rival?.lead == 0
  expect found.places.all(place => place == :withheld(:two_patterns))
  expect found.skipped.is_empty()
}

test "two trees, which may have been replaced, aren't enough to choose between two walks" {
  expect fitted("ABCBD", "A B C B D").held == :two_patterns
  expect fitted("ABCED", "A B C E D").held is none
}

test "walks that give the same order aren't rivals" {
  expect fitted("ABCD", "D C B A").summary() == "3 2 1 0"
  expect fitted("A", "A").summary() == "0"
}

test "only the rows that could be on either side of a gap are withheld" {
  found = fitted("ABCCCDE", "A B C C D E")
  expect found.summary() == "0 1 ? ? 5 6"
  expect found.places[2] == :withheld(:unsure_position)
  expect found.skipped.is_empty()
}

test "a number that was left out settles where the gap is" {
  found = fitted("ABCCCDE", "A B C - C D E")
  expect found.summary() == "0 1 2 4 5 6"
  expect found.skipped == [3]
}

test "a sheet that can't be a walk of this plot is held back" {
  expect fitted("AB", "A B A").held == :too_many_rows
  twice = samples.sheet(2020, "A").rows + samples.sheet(2020, "B").rows
  expect fit_sheet(Sheet { year: 2020, rows: twice }, samples.plot("AB").spots, [[], []]).held
    == :repeated_number
}

test "a line that was walked backward is withheld, and the rest is placed" {
  found = fitted(
    "ABCDEF GHIJKL MNOPQR STUVWX YZabcd",
    "A B C D E F G H I J K L R Q P O N M S T U V W X Y Z a b c d",
  )
  expect found.held is none
  expect found.summary() == "0 1 2 3 4 5 6 7 8 9 ? ? ? ? ? ? ? ? ? ? 20 21 22 23 24 25 26 27 28 29"
  expect found.places[12] == :withheld(:out_of_step)
}

test "a sheet from another plot fits no walk" {
  expect fitted("ABCD EFGH", "W X Y Z W X Y Z").held == :no_pattern
}

test "a slip isn't enough to move a tree into the gap next door" {
  // The third tree has died, and the fourth was written down with the third's variety.
  spots = samples.plot("ABCDEF").spots
  timelines: List<List<Event>> = samples.sheet(2019, "A30 B40 C50 D60 E70 F80").rows.map(row => {
    [Event.planted(planting.Planting { variety: row.variety, year: 2000 }), Event.row(row)].map(
      event => event
    )
  })

  expect fit_sheet(samples.sheet(2020, "A31 B41 C59 E71 F81"), spots, timelines).summary()
    == "0 1 ? 4 5"
}

// What's known of each spot, from the map and a census of 2019 that has a row for every one.
fn after_census(picture: Str, words: Str) -> List<List<Event>> {
  spots = samples.plot(picture).spots
  rows = samples.sheet(2019, words).rows
  List.filled_by(spots.size, at => {
    var events: List<Event> = [:row(rows[at])]
    if spots[at].planting is some(planted) { events.insert(0, :planted(planted)) }
    events
  })
}

test "a dead tree's last harvest doesn't go to the gap next door" {
  sheet = samples.sheet(2020, "A31 {each("Z", "B")}41 C51 D61 E71")
  var rows = copy sheet.rows
  rows[1].status = :dead
  timelines = after_census("AB.CDE", "A30 B40 . C50 D60 E70")
  found = fit_sheet(Sheet { ..sheet, rows }, samples.plot("AB.CDE").spots, timelines)
  expect found.summary() == if rows[1].variety?.text == "B" { "0 1 3 4 5" } else { "0 ? 3 4 5" }
}

test "a row isn't sure of its spot if many unlikely layouts together dispute it" {
  // The gap may have been filled, and any one of the 99 trees may have died.
  picture = "." + "A".repeat(99)
  walk = Walk { start: :top_left, lines: :rows, turns: :straight }
  sheet = Sheet { ..samples.sheet(2020, "A ".repeat(99)), known_walk: walk }
  timelines = after_census(picture, ". " + "A ".repeat(99))
  found = fit_sheet(sheet, samples.plot(picture).spots, timelines)
  expect found.places[0] == :withheld(:unsure_position) and found.skipped.is_empty()
  expect found.places[98] == :at(99)
}

// Every way to put `count` rows on a route of this many stops, in order.
fn layouts(stops: Int, count: Int) -> List<List<Int>> {
  if count == 0 { return [[]] }
  if stops < count { return [] }
  layouts(stops - 1, count) + layouts(stops - 1, count - 1).map(layout => layout + [stops - 1])
}

data Account { walk: Walk, spots: List<Int>, cost: Int }

// Tries every layout along every walk, for a sheet that leaves no number out.
fn every_account(sheet: Sheet, spots: [Spot], evidence: Evidence) -> List<Account> {
  walks.all().flat_map(walk => {
    route = walk.route(spots)
    layouts(spots.size, sheet.rows.size).map(layout => {
      placed = layout.map(stop => route[stop])
      costs = List.filled_by(placed.size, row => evidence.cost(row, placed[row]))
      Account { walk, spots: placed, cost: costs.sum() }
    })
  })
}

test "no row is placed and no gap is skipped that a close layout of any walk disputes" {
  var rng = random.new(1), placed = 0, withheld = 0
  spots = samples.plot("AAA AAA").spots
  for _ in 0..300 {
    varieties = spots.map(_ => rng.choice(["A", "B", "C", "D"]) else panic("there are four"))
    girths = spots.map(_ => 30 + 5 * rng.below(8))
    timelines = List.filled_by(spots.size, spot => {
      List.filled(1, Event.row(samples.row(2019, sheets.Girth(10 * girths[spot]), varieties[spot])))
    })

    // The recorder misses some trees, and gets some varieties wrong.
    var words = List<Text>()
    for spot in walks.all()[rng.below(16)].route(spots) {
      if words.size > 0 and rng.chance(0.2) { continue }
      words.push("{if rng.chance(0.15) { "A" } else { varieties[spot] }}{girths[spot] + 1}")
    }

    sheet = samples.sheet(2020, words.join(" "))
    found = fit_sheet(sheet, spots, timelines)
    if found.held is not none { continue }
    evidence = Evidence(sheet, timelines)
    accounts = every_account(sheet, spots, evidence).sorted_by(account => account.cost)
    expect accounts.any(other => other.walk == found.walk and other.cost == accounts[0].cost)
    for row, place in found.places {
      :at(spot) = place else {
        withheld += 1
        continue
      }

      placed += 1
      margin = if evidence.clashes(row, spot) > 0 { 30 } else { 13 }
      close = accounts.filter(other => other.cost < accounts[0].cost + margin)
      expect close.all(other => other.spots[row] == spot)
      expect not close.any(other => found.skipped.has(other.spots[row]))
    }
  }

  expect placed > 500 and withheld > 10
}

test "a placed row's spot is 20 times likelier than any other, over all of its walk's layouts" {
  var rng = random.new(1), placed = 0
  picture = "A".repeat(10)
  spots = samples.plot(picture).spots
  walk = Walk { start: :top_left, lines: :rows, turns: :straight }
  for _ in 0..200 {
    before = spots.map(_ => rng.choice([".", "A", "A", "A", "A9"]) else panic("there are five"))
    var words: List<Text> = ["A"]
    for _ in 0..rng.between(5, 8) {
      words.push(
        rng.choice(["-", "A", "A", "A", "A", "A", "A4", "B"]) else panic("there are eight")
      )
    }

    timelines = after_census(picture, before.join(" "))
    sheet = Sheet { ..samples.sheet(2020, words.join(" ")), known_walk: walk }
    evidence = Evidence(sheet, timelines)
    unwritten = sheet.unwritten_numbers()
    var odds = List.filled(sheet.rows.size, List.filled(spots.size, 0.0))
    for layout in layouts(spots.size, sheet.rows.size) {
      var cost = 0
      for row, spot in layout {
        cost += evidence.cost(row, spot)
        if spot - (layout.get(row - 1) else -1) - 1 < unwritten[row] { cost += 25 }
      }

      for row, spot in layout { odds[row][spot] += 10.0.pow(F64(-cost) / 10.0) }
    }

    for row, place in fit_sheet(sheet, spots, timelines).places {
      :at(spot) = place else continue
      placed += 1

      // The margin of 13 points is odds of 19.95 to 1.
      for other, chance in odds[row] { expect other == spot or odds[row][spot] >= 19.95 * chance }
    }
  }

  expect placed > 100
}

import random
import ./evidence { Evidence }
import ./fit { Fit }
import ./samples { from_the_left, layouts }
import ./walks { Walk }

// Fits a sheet against the map alone.
fn fitted(picture: Str, words: Str, known_walk: Walk? = none) -> Fit {
  spots = samples.plot(picture).spots
  fit_sheet(samples.sheet(2020, words, known_walk), spots, map_alone(spots))
}

fn map_alone(spots: [Spot]) -> List<List<Event>> {
  spots.map(spot => {
    var events = List<Event>()
    if spot.planting is some(planted) { events.push(:planted(planted)) }
    events
  })
}

// Each row's spot, or a question mark if it's withheld.
fn Fit.summary(self) -> Text {
  @places.map(place => if place is :at(spot) { "{spot}" } else { "?" }).join(" ")
}

test "the varieties show where the recorder started, and that they snaked" {
  found = fitted("ABCD EFGH IJKL", "L K J I E F G H D C B A")
  expect found.way?.name() == "bottom-right-rows-snake"
  expect found.summary() == "11 10 9 8 4 5 6 7 3 2 1 0"
}

test "skipped gaps and dead trees are found" {
  found = fitted("ABCDE F.GHI JKLMN", "A B D E F G H I J K L M N")
  expect found.summary() == "0 1 3 4 5 7 8 9 10 11 12 13 14"
  expect found.skipped == [2, 6]
}

test "one slip of the pen doesn't throw it off" {
  expect fitted("ABCD EFGH IJKL", "A B C D E F A H I J K L").summary()
    == "0 1 2 3 4 5 6 7 8 9 10 11"
}

test "listed gaps show the walk in a plot of one variety" {
  found = fitted("A.AAAA ..AAAA AA.AAA", "A A A A . A  A A A A . .  A A A . A A")
  expect found.way?.name() == "top-right-rows-straight"
  expect found.held is none
}

test "a sheet that fits two walks is held back" {
  found = fitted("ABA CDC EFE", "A B A C D C E F E")
  expect found.held == :two_patterns
  expect found.rival?.lead == 0
  expect found.places.all(place => place == :withheld(:held(:two_patterns)))
  expect found.skipped.is_empty()
}

test "two trees, which may have been replaced, aren't enough to choose between two walks" {
  expect fitted("ABCBD", "A B C B D").held == :two_patterns
  expect fitted("ABCED", "A B C E D").held is none
}

test "walks that give the same order aren't rivals" {
  expect fitted("ABCD", "D C B A").summary() == "3 2 1 0"
  expect fitted("A", "A").summary() == "0"
}

test "only the rows that could be on either side of a gap are withheld" {
  found = fitted("ABCCCDE", "A B C C D E")
  expect found.summary() == "0 1 ? ? 5 6"
  expect found.places[2] == :withheld(:unsure_position)
  expect found.skipped.is_empty()
}

test "a number that was left out settles where the gap is" {
  found = fitted("ABCCCDE", "A B C - C D E")
  expect found.summary() == "0 1 2 4 5 6"
  expect found.skipped == [3]
}

test "a line that was walked backward is withheld, and the rest is placed" {
  found = fitted(
    "ABCDEF GHIJKL MNOPQR STUVWX YZabcd",
    "A B C D E F G H I J K L R Q P O N M S T U V W X Y Z a b c d",
  )
  expect found.held is none
  expect found.summary() == "0 1 2 3 4 5 6 7 8 9 ? ? ? ? ? ? ? ? ? ? 20 21 22 23 24 25 26 27 28 29"
  expect found.places[12] == :withheld(:out_of_step)
}

test "a sheet from another plot fits no walk" {
  expect fitted("ABCD EFGH", "W X Y Z W X Y Z").held == :no_pattern
}

test "a slip isn't enough to move a tree into the gap next door" {
  // The third tree has died, and the fourth was written down with the third's variety.
  spots = samples.plot("ABCDEF").spots
  timelines: List<List<Event>> = samples.sheet(2019, "A30 B40 C50 D60 E70 F80").rows.map(row => {
    [Event.planted(planting.Planting { variety: row.variety, year: 2000 }), Event.row(row)].map(
      event => event
    )
  })

  expect fit_sheet(samples.sheet(2020, "A31 B41 C59 E71 F81"), spots, timelines).summary()
    == "0 1 ? 4 5"
}

const snake = Walk { start: :top_left, lines: :rows, turns: :snake }

test "a snake passes by a row or a column that's empty, on the map or not" {
  words = "A B C D H G F E I J K L"
  by_rows = fitted(each("ABCD .... EFGH IJKL", "ABCD WXYZ EFGH IJKL"), words)
  expect by_rows.way == Way { walk: snake, passes_empty_lines: true }
  expect by_rows.summary() == "0 1 2 3 11 10 9 8 12 13 14 15"
  expect by_rows.skipped.sorted() == [4, 5, 6, 7]

  by_columns = fitted("A.EI B.FJ C.GK D.HL", words)
  expect by_columns.way?.name() == "top-left-columns-snake"
  expect by_columns.summary() == "0 4 8 12 14 10 6 2 3 7 11 15"
}

test "a snake turns at an empty line whose gaps are listed" {
  expect fitted("ABCD .... EEEE", "A B C D . . . . E E E E", snake).summary()
    == "0 1 2 3 7 6 5 4 8 9 10 11"
}

test "a snake that plainly turned at an empty line keeps all of its rows" {
  // Its other way could only do the same by supposing a row on that line, and so turning there too.
  expect fitted("ABCD .... EFGH", "A B C D E F G H", snake).summary() == "0 1 2 3 8 9 10 11"
}

test "of two walks that put the rows in the same places, one that turns at every line is named" {
  expect fitted(".... ABCD EFGH", "A B C D H G F E").way
    == Way { walk: Walk { ..snake, start: :top_right } }
  expect fitted(".... ABCD EFGH", "A B C D H G F E", snake).summary() == "4 5 6 7 11 10 9 8"
}

test "rows are withheld unless one of a snake's ways is 1,000 times likelier than the other" {
  // Each variety that would be wrong is 14 points.
  picture = "ABCD .... EFFG HHHH"
  close = fitted(picture, each("A B C D E F F G H H H H", "A B C D G F F E H H H H"), snake)
  expect close.summary() == "0 1 2 3 ? ? ? ? ? ? ? ?" and close.rival is none
  expect close.places[4..].all(place => place == :withheld(:unsure_position))
  expect fitted("ABCD .... EFGH IIII", "A B C D H G F E I I I I", snake).summary()
    == "0 1 2 3 11 10 9 8 12 13 14 15"

  // The middle of a line is the same either way.
  expect fitted("ABC ... DDD", "A B C D D D", snake).summary() == "0 1 2 ? 7 ?"
}

// What's known of each spot, from the map and a census of 2019 that has a row for every one.
fn after_census(picture: Str, words: Str) -> List<List<Event>> {
  spots = samples.plot(picture).spots
  rows = samples.sheet(2019, words).rows
  List.filled_by(spots.size, at => {
    var events: List<Event> = [:row(rows[at])]
    if spots[at].planting is some(planted) { events.insert(0, :planted(planted)) }
    events
  })
}

test "a dead tree's last harvest doesn't go to the gap next door" {
  sheet = samples.sheet(2020, "A31 {each("Z", "B")}41 C51 D61 E71")
  var rows = copy sheet.rows
  rows[1].status = :dead
  timelines = after_census("AB.CDE", "A30 B40 . C50 D60 E70")
  found = fit_sheet(Sheet { ..sheet, rows }, samples.plot("AB.CDE").spots, timelines)
  expect found.summary() == if rows[1].variety?.text == "B" { "0 1 3 4 5" } else { "0 ? 3 4 5" }
}

test "a row isn't sure of its spot if many unlikely layouts together dispute it" {
  // The gap may have been filled, and any one of the 99 trees may have died.
  picture = "." + "A".repeat(99)
  sheet = samples.sheet(2020, "A ".repeat(99), from_the_left)
  timelines = after_census(picture, ". " + "A ".repeat(99))
  found = fit_sheet(sheet, samples.plot(picture).spots, timelines)
  expect found.places[0] == :withheld(:unsure_position) and found.skipped.is_empty()
  expect found.places[98] == :at(99)
}

data Account { way: Way, spots: List<Int>, cost: Int }

// The spots at these stops, for a snake that turns only at the lines that have one of them.
fn passing_by(walk: Walk, spots: [Spot], stops: [Int]) -> List<Int> {
  straight = Walk { ..walk, turns: :straight }.route(spots)
  var found = List<Int>(), passed = 0, turns = 0
  for line in straight.chunks_by(at => if walk.lines is :rows {
    spots[at].row
  } else {
    spots[at].position
  }) {
    steps = stops.map(stop => stop - passed).filter(step => 0 <= step < line.size)
    for step in steps {
      found.push(line[if turns % 2 == 0 { step } else { line.size - 1 - step }])
    }

    if not steps.is_empty() { turns += 1 }
    passed += line.size
  }

  found
}

// Tries every layout along every way, for a sheet that leaves no number out.
fn every_account(sheet: Sheet, spots: [Spot], evidence: Evidence) -> List<Account> {
  var found = List<Account>()
  for walk in walks.all() {
    if sheet.fixed_walk is some(fixed) and fixed.walk != walk { continue }
    route = walk.route(spots)
    for layout in layouts(spots.size, sheet.rows.size) {
      var tried: List<(Way, List<Int>)> = [(Way { walk }, layout.map(stop => route[stop]))]
      if walk.turns is :snake {
        tried.push((Way { walk, passes_empty_lines: true }, passing_by(walk, spots, layout)))
      }

      for (way, placed) in tried {
        costs = List.filled_by(placed.size, row => evidence.cost(row, placed[row]))
        found.push(Account { way, spots: placed, cost: costs.sum() })
      }
    }
  }

  found
}

test "no row is placed and no gap is skipped that a close layout of any walk disputes" {
  var rng = random.new(1), placed = 0, withheld = 0
  spots = samples.plot("AAA AAA").spots
  for _ in 0..300 {
    varieties = spots.map(_ => rng.choice(["A", "B", "C", "D"]) else panic("there are four"))
    girths = spots.map(_ => 30 + 5 * rng.below(8))
    timelines = List.filled_by(spots.size, spot => {
      List.filled(1, Event.row(samples.row(2019, sheets.Girth(10 * girths[spot]), varieties[spot])))
    })

    // The recorder misses some trees, and gets some varieties wrong.
    var words = List<Text>()
    for spot in walks.all()[rng.below(16)].route(spots) {
      if words.size > 0 and rng.chance(0.2) { continue }
      words.push("{if rng.chance(0.15) { "A" } else { varieties[spot] }}{girths[spot] + 1}")
    }

    sheet = samples.sheet(2020, words.join(" "))
    found = fit_sheet(sheet, spots, timelines)
    if found.held is not none { continue }
    evidence = Evidence(sheet, timelines)
    accounts = every_account(sheet, spots, evidence).sorted_by(account => account.cost)
    expect accounts.any(other => other.way == found.way and other.cost == accounts[0].cost)
    for row, place in found.places {
      :at(spot) = place else {
        withheld += 1
        continue
      }

      placed += 1
      margin = if evidence.clashes(row, spot) > 0 { 30 } else { 13 }
      close = accounts.filter(other => other.cost < accounts[0].cost + margin)
      expect close.all(other => other.spots[row] == spot)
      expect not close.any(other => found.skipped.has(other.spots[row]))
    }
  }

  expect placed > 500 and withheld > 10
}

test "no row is placed that a snake's other way could more easily put elsewhere, at under 1,000 to 1" {
  var rng = random.new(1), placed = 0, disputed = 0
  for _ in 0..400 {
    var letters =
      List.filled_by(9, _ => rng.choice(["A", "A", "B", "C", "D", "."]) else panic("six"))
    walk = Walk { ..walks.all()[rng.below(16)], turns: :snake }
    line = rng.below(3)
    is_on_map = rng.chance(0.7)
    var stops = List<Int>()
    for stop, spot in walk.route(samples.plot("AAA AAA AAA").spots) {
      if stop / 3 != line { stops.push(stop) } else if is_on_map { letters[spot] = "." }
    }

    picture = letters.chunks(3).map(row => row.join("")).join(" ")
    spots = samples.plot(picture).spots
    route = walk.route(spots)
    passed = if rng.chance(0.5) {
      passing_by(walk, spots, stops)
    } else {
      stops.map(stop => route[stop])
    }

    words = passed.map(spot => letters[spot]).filter(letter => letter != ".").join(" ")
    if words.is_empty() { continue }

    known_walk: Walk? = if rng.chance(0.7) { walk } else { none }
    sheet = samples.sheet(2020, words, known_walk)
    found = fitted(picture, words, known_walk)
    (none, some(chosen)) = (found.held, found.way) else continue
    accounts = every_account(sheet, spots, Evidence(sheet, map_alone(spots)))
      .sorted_by(account => account.cost)
    best = accounts.filter(account => account.cost == accounts[0].cost)
    expect best.any(account => account.way == chosen)
    expect chosen.passes_empty_lines == best.all(account => account.way.passes_empty_lines)

    close = accounts.filter(
      account => account.way.walk == chosen.walk and account.cost < best[0].cost + 30
    )
    disputed += found.disputed.size
    for row, place in found.places {
      :at(spot) = place else continue
      placed += 1
      for other in close {
        expect other.spots[row] == spot
          or (other.cost >= best[0].cost + 13 and close.any(own => {
            own.way == chosen and own.spots[row] == other.spots[row] and own.cost <= other.cost
          }))
      }
    }
  }

  expect placed > 200 and disputed > 50
}

test "a placed row's spot is 20 times likelier than any other, over all of its walk's layouts" {
  var rng = random.new(1), placed = 0
  picture = "A".repeat(10)
  spots = samples.plot(picture).spots
  for _ in 0..200 {
    before = spots.map(_ => rng.choice([".", "A", "A", "A", "A9"]) else panic("there are five"))
    var words: List<Text> = ["A"]
    for _ in 0..rng.between(5, 8) {
      words.push(
        rng.choice(["-", "A", "A", "A", "A", "A", "A4", "B"]) else panic("there are eight")
      )
    }

    timelines = after_census(picture, before.join(" "))
    sheet = samples.sheet(2020, words.join(" "), from_the_left)
    evidence = Evidence(sheet, timelines)
    unwritten = sheet.unwritten_numbers()
    var odds = List.filled(sheet.rows.size, List.filled(spots.size, 0.0))
    for layout in layouts(spots.size, sheet.rows.size) {
      var cost = 0
      for row, spot in layout {
        cost += evidence.cost(row, spot)
        if spot - (layout.get(row - 1) else -1) - 1 < unwritten[row] { cost += 25 }
      }

      for row, spot in layout { odds[row][spot] += 10.0.pow(F64(-cost) / 10.0) }
    }

    for row, place in fit_sheet(sheet, spots, timelines).places {
      :at(spot) = place else continue
      placed += 1

      // The margin of 13 points is odds of 19.95 to 1.
      for other, chance in odds[row] { expect other == spot or odds[row][spot] >= 19.95 * chance }
    }
  }

  expect placed > 100
}

test "pins settle a walk, and one that can't keep them is no rival" {
  settled = fitted("AAA AAA", "A@0 A A A@5 A A")
  expect settled.way?.name() == "top-left-rows-snake" and settled.rival is none
  expect settled.summary() == "0 1 2 5 4 3"

  // Two walks have their fourth row there, and a held sheet withholds its pinned row too.
  open = fitted("AAA AAA", "A A A A@5 A A")
  expect open.held == :two_patterns and open.summary() == "? ? ? ? ? ?"
}

test "a pin settles the rows that have no room to move" {
  expect fitted("AAAAAA", "A A A@2 A A", from_the_left).summary() == "0 1 2 ? ?"
  found = fitted("AAAAAA", "A A@1 A@3 A A", from_the_left)
  expect found.summary() == "0 1 3 4 5" and found.skipped == [2]
}

test "a pin settles which way a snake went" {
  expect fitted("ABC ... DDD", "A B C D@8 D D", snake).summary() == "0 1 2 8 7 6"
  expect fitted("ABC ... DDD", "A B C D@6 D D", snake).summary() == "0 1 2 6 7 8"
}

test "a pin outweighs a variety, a gap on the map and a number that was left out" {
  expect fitted("ABCDE.FGH", "A B C D - E@5 F G H").summary() == "0 1 2 3 5 6 7 8"
  expect fitted("ABCDEFGH", "A B C - E@3 F G H").summary() == "0 1 2 3 5 6 7"
}

test "a sheet is held back if no walk that it allows can keep its pins" {
  expect fitted("ABC", "A@1 B C").held == :against_pins
  expect fitted("ABCD", "A@3 B C D", from_the_left).held == :against_pins
}

test "a pinned row is placed in a stretch that doesn't fit, and the gap between two is sure" {
  expect fitted("ABCDEFGH", "A B C X Y F G H").summary() == "0 1 2 ? ? 5 6 7"
  expect fitted("ABCDEFGH", "A B C X@3 Y F G H").summary() == "0 1 2 3 ? 5 6 7"
  found = fitted("ABCDEFGHI", "A B C X@3 Y@5 G H I")
  expect found.summary() == "0 1 2 3 5 6 7 8" and found.skipped == [4]
  expect fitted("ABCD", "W@0 X Y Z").held == :no_pattern
}

test "a sheet with every row pinned is placed in any order, whatever its walk and its varieties" {
  known_walk: Walk? = each(none, snake)
  expect fitted("ABC DEF", "W@1 X@5 Y@0 .@3 Z@2", known_walk)
    == Fit { places: [:at(1), :at(5), :at(0), :at(3), :at(2)], skipped: [4] }
}

test "with pins, a sheet is fitted as if there were only the layouts that keep them" {
  var rng = random.new(1), placed = 0, against = 0, tied = 0
  for _ in 0..600 {
    letters = List.filled_by(6, _ => rng.choice(["A", "A", "B", "C", "."]) else panic("five"))
    picture = letters.chunks(rng.between(2, 3)).map(row => row.join("")).join(" ")
    spots = samples.plot(picture).spots
    walk = walks.all()[rng.below(16)]
    var route = walk.route(spots)
    for _ in 0..rng.below(4) { _ = route.remove(rng.below(route.size)) }

    // Some pins are wrong, and one row never has any.
    var pins = copy route
    if rng.chance(0.3) { rng.shuffle(edit pins) }
    free = rng.below(route.size)
    words = List.filled_by(route.size, row => {
      letters[route[row]] + if row != free and rng.chance(0.5) { "@{pins[row]}" } else { "" }
    })

    known_walk: Walk? = if rng.chance(0.3) { walk } else { none }
    sheet = samples.sheet(2020, words.join(" "), known_walk)
    found = fit_sheet(sheet, spots, map_alone(spots))
    evidence = Evidence(sheet, map_alone(spots))
    accounts = every_account(sheet, spots, evidence)
      .filter(account => every at, row in sheet.rows {
        row.pin is none or row.pin == account.spots[at]
      })
      .sorted_by(account => account.cost)
    expect (found.held == :against_pins) == accounts.is_empty()
    if accounts.is_empty() { against += 1 }
    chosen = found.way else continue
    expect accounts.any(other => other.way == chosen and other.cost == accounts[0].cost)
    if found.rival is some(rival) {
      expect accounts.first_where(other => other.way == rival.way)?.cost
        == accounts[0].cost + rival.lead
    }

    if found.held is not none {
      tied += 1
      continue
    }

    close = accounts.filter(other => other.cost < accounts[0].cost + 13)
    for row, place in found.places {
      if sheet.rows[row].pin is some(pin) { expect place == :at(pin) }
      :at(spot) = place else continue
      placed += 1
      expect close.all(other => other.spots[row] == spot and not found.skipped.has(spot))
    }

    expect not close.any(other => other.spots.any(spot => found.skipped.has(spot)))
  }

  expect placed > 500 and against > 30 and tied > 30
}

// Chooses a sheet's walk, by reading the sheet in every way that it allows.
import ./align { Alignment }
import ./courses { Course }
import ./fit { Rival, fits_no_pattern }
import ./history { Event }
import ./planting { Spot }
import ./reasons { SheetReason }
import ./scores { Scores, WalkScores }
import ./sheets { Sheet }
import ./stretches
import ./walks { Way }

// One way's best account of the sheet, with a spot for each row.
pub data Reading { way: Way, course: Course, route: List<Int>, cost: Int, spots: List<Int> }

// Whether this reading's route passes the other's rows in the order in which they were written.
pub spec fn Reading.agrees_with(self, other: Reading) -> Bool {
  other.spots.map(spot => @route.find(spot) else 0).is_sorted()
}

pub spec fn Reading.keeps_pins(self, sheet: Sheet) -> Bool {
  every at, row in sheet.rows { row.pin is none or row.pin == @spots.get(at) }
}

// The readings of a sheet, and how well its rows fit the best one.
pub data Choice {
  scores: Scores,
  readings: List<Reading>,  // The cheapest is first.
  clashes: List<Int>,       // How many of each row's cells contradict its spot.
  is_astray: List<Bool>,    // A pinned row never is.
}

// Fails with the reason to hold the sheet back, if even its best reading is no good.
pub fn choose(sheet: Sheet, spots: [Spot], timelines: [List<Event>]) -> Choice {
  require 0 < sheet.rows.size <= spots.size, timelines.size == spots.size

  scores = Scores(sheet, spots, timelines)
  readings = read_every_way(sheet, spots, scores)
  if readings.is_empty() { fail SheetReason.against_pins }

  best = readings[0]
  clashes = List.filled_by(sheet.rows.size, row => scores.evidence.clashes(row, best.spots[row]))
  is_in_stretch = stretches.find_astray(clashes)
  if fits_no_pattern(is_in_stretch) { fail SheetReason.no_pattern }

  is_astray =
    List.filled_by(clashes.size, row => is_in_stretch[row] and sheet.rows[row].pin is none)
  Choice { scores, readings, clashes, is_astray }
}

// Returns a reading for each way that the sheet allows and that can keep its pins, with the
// cheapest first.
fn read_every_way(sheet: Sheet, spots: [Spot], scores: Scores) -> List<Reading> {
  claim every reading in result {
    sheet.allows(reading.way.walk)
      and reading.keeps_pins(sheet)
      and identical(reading, read_as(reading.way, sheet, spots, scores))
  }

  claim every way: Way {
    if sheet.allows(way.walk) and read_as(way, sheet, spots, scores).keeps_pins(sheet) {
      any reading in result { reading.way == way }
    }
  }

  claim every j in 0..result.size {
    every i in 0..j { result[i].cost <= result[j].cost }
  }

  var readings =
    walks.ways_of(sheet.possible_walks()).map(way => read_as(way, sheet, spots, scores))
  readings.retain(reading => not reading.breaks_a_pin(sheet))
  readings.sort_by(reading => reading.cost)
  readings
}

pub fn lay_along(course: Course, sheet: Sheet, costs: WalkScores) -> Alignment {
  claim result.unwritten.size == sheet.rows.size

  Alignment(course, sheet.unwritten_numbers(), (row, spot) => costs.cost(row, spot))
}

pub fn read_as(way: Way, sheet: Sheet, spots: [Spot], scores: Scores) -> Reading {
  claim result.way == way and is_permutation(result.route, range_list(0, spots.size))
  claim result.spots.size == sheet.rows.size
    and every spot in result.spots { result.route.has(spot) }
  claim result.route.all_distinct(spot => spot) and result.spots.all_distinct(spot => spot)

  course = way.course(spots)
  alignment = lay_along(course, sheet, scores.along(way.walk))
  stops = alignment.best_stops()
  route = course.route(stops)
  Reading {
    way,
    course,
    route,
    cost: alignment.least_cost(),
    spots: stops.map(stop => route[stop]),
  }
}

// A way's best layout only breaks a pin if all of its layouts do.
fn Reading.breaks_a_pin(self, sheet: Sheet) -> Bool {
  claim result == not @keeps_pins(sheet)

  for at, row in sheet.rows {
    if row.pin is some(pin) and @spots[at] != pin { return true }
  }

  false
}

pub fn Reading.passes_in_order(self, other: Reading) -> Bool {
  proved require @route.all_distinct(spot => spot)
  claim result == @agrees_with(other)

  var turn_of = List.filled(@route.size, 0)
  for turn, spot in @route {
    invariant every passed in 0..turn_of.size {
      turn_of[passed] == (@route[..turn].find(passed) else 0)
    }

    turn_of[spot] = turn
  }

  other.spots.map(spot => turn_of[spot]).is_sorted()
}

// A walk is no rival if the best one passes its spots in the same order, as a snake and a straight
// walk do in a plot of one row. Nor is it its own rival. `readings` has the cheapest first.
pub fn find_rival(readings: [Reading]) -> Rival? {
  proved require readings.size > 0 and readings[0].route.all_distinct(spot => spot)
  proved require every j in 0..readings.size {
    every i in 0..j { readings[i].cost <= readings[j].cost }
  }

  claim if result is some(rival) {
    rival.way.walk != readings[0].way.walk and any other in readings {
      not readings[0].agrees_with(other)
        and rival.way == other.way
        and rival.lead == other.cost - readings[0].cost
    }
  }

  claim every other in readings {
    other.way.walk == readings[0].way.walk
      or readings[0].agrees_with(other)
      or (result is some(rival) and rival.lead <= other.cost - readings[0].cost)
  }

  best = readings[0]
  second = try readings.first_where(
    other => other.way.walk != best.way.walk and not best.passes_in_order(other)
  )
  Rival { way: second.way, lead: second.cost - best.cost }
}

// Works out how one sheet was walked, and which spot each of its rows is on.
import ./align { Alignment }
import ./chances
import ./courses { Course }
import ./evidence { Evidence }
import ./history { Event }
import ./planting { Spot }
import ./reasons { Reason }
import ./sheets { Sheet }
import ./stretches
import ./walks { Walk }

// The lead, in the points of the evidence module, that the best walk needs over its rival: odds of
// 1,000 to 1. One row's spot needs only 20 to 1, so that a variety can tell it from its neighbor.
const wide_margin = 30
const narrow_margin = 13

pub type Place = at(spot: Int) | withheld(Reason)

// The best walk that would put the rows elsewhere, and how many points it's behind.
pub data Rival { walk: Walk, lead: Int }

pub data Fit {
  places: List<Place>,  // There's one for each of the sheet's rows.
  held: Reason? = none,
  walk: Walk? = none,
  rival: Rival? = none,
  skipped: List<Int> = [],  // The spots that surely have no row.
}

pub spec fn Fit.has_one_row_per_spot(self) -> Bool {
  every j in 0..@places.size {
    every i in 0..j { @places[i] is :withheld(_) or @places[i] != @places[j] }
  }
}

pub spec fn Fit.is_sound(self) -> Bool {
  @has_one_row_per_spot()
    and (if @rival is some(second) and second.lead < 30 { @held == :two_patterns })
    and if @held is not none {
      @skipped.is_empty() and every place in @places { place is :withheld(_) }
    }
}

pub fn Fit.held_back(sheet: Sheet, reason: Reason) -> Fit {
  Fit { places: List.filled(sheet.rows.size, Place.withheld(reason)), held: reason }
}

// One walk's best account of the sheet, with a spot for each row.
data Reading { walk: Walk, route: List<Int>, cost: Int, spots: List<Int> }

// Whether this reading's route passes the other's rows in the order in which they were written.
spec fn Reading.agrees_with(self, other: Reading) -> Bool {
  other.spots.map(spot => @route.find(spot) else 0).is_sorted()
}

// `timelines` has what's known so far about each spot. `usual` is the plot's usual count of trees,
// which a sheet that's fitted by itself doesn't have.
pub fn fit_sheet(sheet: Sheet, spots: [Spot], timelines: [List<Event>], usual: Int = 0) -> Fit {
  require sheet.rows.size > 0, timelines.size == spots.size

  // No two rows share a spot, and no row of a sheet that's held back is placed.
  claim result.is_sound()

  // A sheet that's placed fits no walk better, and none about as well, unless that agrees with it.
  claim if result.held is none {
    result.walk is some(chosen) and sheet.allows(chosen) and every walk: Walk {
      if sheet.allows(walk) {
        best = read_as(chosen, sheet, spots, Evidence(sheet, timelines))
        other = read_as(walk, sheet, spots, Evidence(sheet, timelines))
        other.cost >= best.cost and (other.cost >= best.cost + 30 or best.agrees_with(other))
      }
    }
  }

  // Its rows are where that walk puts them.
  claim if result.held is none and result.walk is some(chosen) {
    best = read_as(chosen, sheet, spots, Evidence(sheet, timelines))
    every row, place in result.places { place is :withheld(_) or place == :at(best.spots[row]) }
  }

  // The rival that's reported is a real one, and no other is closer.
  claim if result.rival is some(rival) {
    result.walk is some(chosen) and sheet.allows(rival.walk) and {
      best = read_as(chosen, sheet, spots, Evidence(sheet, timelines))
      second = read_as(rival.walk, sheet, spots, Evidence(sheet, timelines))
      not best.agrees_with(second) and rival.lead == second.cost - best.cost
    }
  }

  claim if result.walk is some(chosen) {
    every walk: Walk {
      best = read_as(chosen, sheet, spots, Evidence(sheet, timelines))
      other = read_as(walk, sheet, spots, Evidence(sheet, timelines))
      if sheet.allows(walk) and not best.agrees_with(other) {
        result.rival is some(rival) and rival.lead <= other.cost - best.cost
      }
    }
  }

  // A sheet is held back for fitting two patterns just when its rival is close.
  claim (result.held == :two_patterns) == (result.rival is some(rival) and rival.lead < 30)

  claim if sheet.is_too_short(usual) { result.held is not none }

  if sheet.fault(spots.size) is some(reason) { return Fit.held_back(sheet, reason) }
  if sheet.is_too_short(usual) { return Fit.held_back(sheet, :too_few_rows) }

  evidence = Evidence(sheet, timelines)
  candidates: List<Walk> = if sheet.known_walk is some(walk) { [walk] } else { walks.all() }
  var readings = candidates.map(walk => read_as(walk, sheet, spots, evidence))
  readings.sort_by(reading => reading.cost)
  best = readings[0]
  clashes = List.filled_by(sheet.rows.size, row => evidence.clashes(row, best.spots[row]))
  is_astray = stretches.find_astray(clashes)
  if is_astray.count(astray => astray) * 2 > sheet.rows.size {
    return Fit.held_back(sheet, :no_pattern)
  }

  rival = find_rival(readings)
  if rival is some(second) and second.lead < wide_margin {
    return Fit { ..Fit.held_back(sheet, :two_patterns), walk: best.walk, rival }
  }

  var found = Fit { ..place_rows(sheet, readings, evidence, clashes), walk: best.walk, rival }
  found.withhold_astray(best, is_astray)
  found
}

// Withholds the rows that are astray. The gaps among and beside them are no longer sure either.
fn Fit.withhold_astray(edit self, best: Reading, is_astray: [Bool]) {
  claim @places.size == old @places.size
  claim every row, place in @places { place is :withheld(_) or place == (old @places)[row] }

  var doubtful = Set<Int>(), next = 0  // The first row that the route hasn't reached.
  for spot in best.route {
    if best.spots.get(next) == spot {
      if is_astray[next] { @places[next] = :withheld(:out_of_step) }
      next += 1
    } else if is_astray.get(next - 1) == true or is_astray.get(next) == true {
      _ = doubtful.add(spot)
    }
  }

  @skipped.retain(spot => not doubtful.has(spot))
}

fn lay_along(route: [Int], sheet: Sheet, evidence: Evidence) -> Alignment {
  Alignment(
    Course([copy route]),
    sheet.unwritten_numbers(),
    (row, spot) => evidence.cost(row, spot),
  )
}

fn read_as(walk: Walk, sheet: Sheet, spots: [Spot], evidence: Evidence) -> Reading {
  claim result.walk == walk and result.route == walk.route(spots)
  claim result.spots.size == sheet.rows.size
    and every spot in result.spots { result.route.has(spot) }
  claim result.route.all_distinct(spot => spot) and result.spots.all_distinct(spot => spot)

  route = walk.route(spots)
  alignment = lay_along(route, sheet, evidence)
  Reading {
    walk,
    route,
    cost: alignment.least_cost(),
    spots: alignment.best_stops().map(stop => route[stop]),
  }
}

// A walk is no rival if the best one passes its spots in the same order, as a snake and a straight
// walk do in a plot of one row. `readings` has the cheapest first.
fn find_rival(readings: [Reading]) -> Rival? {
  proved require readings.size > 0 and readings[0].route.all_distinct(spot => spot)
  proved require every j in 0..readings.size {
    every i in 0..j { readings[i].cost <= readings[j].cost }
  }

  claim if result is some(rival) {
    any other in readings {
      not readings[0].agrees_with(other)
        and rival.walk == other.walk
        and rival.lead == other.cost - readings[0].cost
    }
  }

  claim every other in readings {
    readings[0].agrees_with(other)
      or (result is some(rival) and rival.lead <= other.cost - readings[0].cost)
  }

  best = readings[0]
  var turn_of = List.filled(best.route.size, 0)
  for turn, spot in best.route {
    invariant every passed in 0..turn_of.size {
      turn_of[passed] == (best.route[..turn].find(passed) else 0)
    }

    turn_of[spot] = turn
  }

  second = try readings.first_where(other => not other.spots.map(spot => turn_of[spot]).is_sorted())
  Rival { walk: second.walk, lead: second.cost - best.cost }
}

// A row is placed only if every layout that's close to the best has it on the same spot. One that
// clashes with its spot needs the wider margin, or a single slip could move it into the gap next
// door, and the other years' rows would follow it there.
fn place_rows(sheet: Sheet, readings: [Reading], evidence: Evidence, clashes: [Int]) -> Fit {
  claim result.held is none and result.places.size == readings[0].spots.size
  claim every row, place in result.places {
    place is :withheld(_) or place == :at(readings[0].spots[row])
  }

  best = readings[0]
  margins = clashes.map(count => if count > 0 { wide_margin } else { narrow_margin })
  var places = best.spots.map(spot => Place.at(spot))
  var may_have_row = List.filled(best.route.size, false)
  for reading in readings {
    if reading.cost - best.cost >= wide_margin { break }
    alignment = lay_along(reading.route, sheet, evidence)
    alignment.each_option(
      (row, spot) => evidence.cost(row, spot),
      (row, spot, cost) => {
        if cost - best.cost >= margins[row] { return }
        may_have_row[spot] = true
        if spot != best.spots[row] { places[row] = :withheld(:unsure_position) }
      },
    )
  }

  // Layouts that are each far behind may still be close when they're added up.
  chances.each_option(
    Course([best.route]),
    sheet.unwritten_numbers(),
    best.spots,
    (row, spot) => evidence.cost(row, spot),
    (row, spot, behind) => {
      if behind >= F64(margins[row]) { return }
      may_have_row[spot] = true
      if spot != best.spots[row] { places[row] = :withheld(:unsure_position) }
    },
  )

  Fit { places, skipped: best.route.filter(spot => not may_have_row[spot]) }
}

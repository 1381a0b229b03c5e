// Works out how one sheet was walked, and which spot each of its rows is on.
import ./align { Alignment }
import ./evidence { Evidence }
import ./history { Event }
import ./planting { Spot }
import ./reasons { Reason }
import ./sheets { Sheet }
import ./walks { Walk }

// The lead, in the points of the evidence module, that the best walk needs over its rival: odds of
// 1,000 to 1. One row's spot needs only 20 to 1, so that a variety can tell it from its neighbor.
const walk_margin = 30
const spot_margin = 13

pub type Place = at(spot: Int) | withheld(Reason)

// The best walk that would put the rows elsewhere, and how many points it's behind.
pub data Rival { walk: Walk, lead: Int }

pub data Fit {
  places: List<Place>,  // There's one for each of the sheet's rows.
  held: Reason? = none,
  walk: Walk? = none,
  rival: Rival? = none,
  skipped: List<Int> = [],  // The spots that surely have no row.
}

pub fn Fit.held_back(sheet: Sheet, reason: Reason) -> Fit {
  Fit { places: List.filled(sheet.rows.size, Place.withheld(reason)), held: reason }
}

// One walk's best account of the sheet, with a spot for each row.
data Reading { walk: Walk, route: List<Int>, cost: Int, spots: List<Int> }

// `timelines` has what's known so far about each spot.
pub fn fit_sheet(sheet: Sheet, spots: [Spot], timelines: [List<Event>]) -> Fit {
  require sheet.rows.size > 0, timelines.size == spots.size

  if sheet.repeats_a_number() { return Fit.held_back(sheet, :repeated_number) }
  if sheet.rows.size > spots.size { return Fit.held_back(sheet, :too_many_rows) }

  evidence = Evidence(sheet, timelines)
  var readings = walks.all().map(walk => read_as(walk, sheet, spots, evidence))
  readings.sort_by(reading => reading.cost)
  best = readings[0]
  rival = find_rival(readings)
  if rival is some(second) and second.lead < walk_margin {
    return Fit { ..Fit.held_back(sheet, :two_patterns), walk: best.walk, rival }
  }

  Fit { ..place_rows(sheet, readings, evidence), walk: best.walk, rival }
}

fn lay_along(route: [Int], sheet: Sheet, evidence: Evidence) -> Alignment {
  Alignment(route, sheet.unwritten_numbers(), (row, spot) => evidence.cost(row, spot))
}

fn read_as(walk: Walk, sheet: Sheet, spots: [Spot], evidence: Evidence) -> Reading {
  route = walk.route(spots)
  alignment = lay_along(route, sheet, evidence)
  Reading { walk, route, cost: alignment.least_cost(), spots: alignment.best_spots() }
}

// A walk is no rival if the best one passes its spots in the same order, as a snake and a straight
// walk do in a plot of one row. `readings` has the cheapest first.
fn find_rival(readings: [Reading]) -> Rival? {
  best = readings[0]
  var turn_of = List.filled(best.route.size, 0)
  for turn, spot in best.route { turn_of[spot] = turn }
  second = try readings.first_where(other => not other.spots.map(spot => turn_of[spot]).is_sorted())
  Rival { walk: second.walk, lead: second.cost - best.cost }
}

// A row is placed only if every layout that's close to the best has it on the same spot.
fn place_rows(sheet: Sheet, readings: [Reading], evidence: Evidence) -> Fit {
  best = readings[0]
  limit = best.cost + spot_margin
  var places = best.spots.map(spot => Place.at(spot))
  var may_have_row = List.filled(best.route.size, false)
  for reading in readings {
    if reading.cost >= limit { break }
    alignment = lay_along(reading.route, sheet, evidence)
    alignment.each_option(
      limit,
      (row, spot) => evidence.cost(row, spot),
      (row, spot) => {
        may_have_row[spot] = true
        if spot != best.spots[row] { places[row] = :withheld(:unsure_position) }
      },
    )
  }

  Fit { places, skipped: best.route.filter(spot => not may_have_row[spot]) }
}

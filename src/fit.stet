// Works out how one sheet was walked, and which spot each of its rows is on.
import ./align { Alignment }
import ./chances
import ./courses { Course }
import ./history { Event }
import ./planting { Spot }
import ./reasons { Reason, SheetReason }
import ./scores { Scores, WalkScores }
import ./sheets { Sheet }
import ./stretches
import ./walks { Walk, Way }

// The lead, in the points of the evidence module, that the best walk needs over its rival: odds of
// 1,000 to 1. One row's spot needs only 20 to 1, so that a variety can tell it from its neighbor.
pub const wide_margin = 30
pub const narrow_margin = 13

pub type Place = at(spot: Int) | withheld(Reason)

pub fn Place.spot(self) -> Int? {
  if self is :at(spot) { spot } else { none }
}

// Whether the row is withheld for contradicting the map or the other years.
pub fn Place.is_astray(self) -> Bool { self is :withheld(:out_of_step | :held(:no_pattern)) }

// Whether it's withheld for any other reason, which says nothing against any spot.
pub fn Place.is_unsure(self) -> Bool { self is :withheld(_) and not @is_astray() }

// The best walk that would put the rows elsewhere, and how many points it's behind.
pub data Rival { way: Way, lead: Int }

pub data Fit {
  places: List<Place>,  // There's one for each of the sheet's rows.
  held: SheetReason? = none,
  way: Way? = none,  // A sheet that's placed has one, unless all of its rows are pinned.
  rival: Rival? = none,
  skipped: List<Int> = [],   // The spots that surely have no row.
  disputed: List<Int> = [],  // The rows that the snake's other way, which is close, puts elsewhere.
}

pub spec fn Fit.has_one_row_per_spot(self) -> Bool {
  every j in 0..@places.size {
    every i in 0..j { @places[i] is :withheld(_) or @places[i] != @places[j] }
  }
}

pub spec fn Fit.is_sound(self) -> Bool {
  @has_one_row_per_spot()
    and (if @rival is some(second) and second.lead < 30 { @held == :two_patterns })
    and if @held is not none {
      @skipped.is_empty() and every place in @places { place is :withheld(_) }
    }
}

// Whether every pinned row is placed at its pin, unless the whole sheet is held back.
pub spec fn Fit.keeps_pins(self, sheet: Sheet) -> Bool {
  @held is not none or every at, row in sheet.rows {
    if row.pin is some(pin) { at < @places.size and @places[at] == :at(pin) }
  }
}

// Whether a sheet that's placed has a walk that it allows, or needs none.
pub spec fn Fit.keeps_walk(self, sheet: Sheet) -> Bool {
  @held is not none
    or if @way is some(way) {
      sheet.allows(way.walk)
    } else {
      every row in sheet.rows { row.pin is not none }
    }
}

// Whether the sheet is placed with no walk.
pub spec fn Fit.is_as_pinned(self, sheet: Sheet) -> Bool {
  @held is none
    and @way is none
    and @rival is none
    and @disputed.is_empty()
    and @places.size == sheet.rows.size
}

pub fn Fit.held_back(sheet: Sheet, reason: SheetReason) -> Fit {
  Fit { places: List.filled(sheet.rows.size, Place.withheld(:held(reason))), held: reason }
}

// A sheet with every row pinned needs no walk.
fn Fit.as_pinned(sheet: Sheet, spot_count: Int) -> Fit {
  var places = List<Place>(), taken = Set<Int>()
  for row in sheet.rows {
    spot = row.pin else panic("every row is pinned")
    if not taken.add(spot) {
      panic("a second finding for one spot in one year is refused")
    }

    places.push(:at(spot))
  }

  Fit {
    places,
    skipped: List.filled_by(spot_count, spot => spot).filter(spot => not taken.has(spot)),
  }
}

// The rows and the gaps of one sheet that another fit of the whole plot has put in doubt.
pub data Doubts { rows: Map<Int, Reason> = Map(), spots: Set<Int> = Set() }

// Withholds those rows, apart from any that are pinned, and skips none of those spots.
pub fn Fit.withhold_doubted(edit self, sheet: Sheet, doubts: Doubts) {
  claim if (old self).is_sound() { @is_sound() }
  claim if (old self).keeps_pins(sheet) { @keeps_pins(sheet) }
  claim if (old self).keeps_walk(sheet) { @keeps_walk(sheet) }
  claim if old @held is not none { @held is not none }

  // It moves no row and skips no other spot, and a sheet that's all pinned stays placed.
  claim every row, place in @places { place is :withheld(_) or (old @places).get(row) == place }
  claim every spot in @skipped { (old @skipped).has(spot) }
  claim if sheet.is_all_pinned()
      and (old self).keeps_pins(sheet)
      and old @places.size == sheet.rows.size {
    @held == old @held and if (old self).is_as_pinned(sheet) { @is_as_pinned(sheet) }
  }

  if @held is not none { return }
  for row, edit place in @places {
    reason = doubts.rows.get(row) else continue
    if sheet.rows[row].pin is none and not place.is_astray() { place = :withheld(reason) }
  }

  @skipped.retain(spot => not doubts.spots.has(spot))
  if fits_no_pattern(@places.map(place => place.is_astray())) {
    self = Fit.held_back(sheet, :no_pattern)
  }
}

fn fits_no_pattern(is_astray: [Bool]) -> Bool {
  is_astray.count(astray => astray) * 2 > is_astray.size
}

// One way's best account of the sheet, with a spot for each row.
data Reading { way: Way, course: Course, route: List<Int>, cost: Int, spots: List<Int> }

// Whether this reading's route passes the other's rows in the order in which they were written.
spec fn Reading.agrees_with(self, other: Reading) -> Bool {
  other.spots.map(spot => @route.find(spot) else 0).is_sorted()
}

spec fn Reading.keeps_pins(self, sheet: Sheet) -> Bool {
  every at, row in sheet.rows { row.pin is none or row.pin == @spots.get(at) }
}

// Whether every row that's placed has the same spot in both readings, if the other is close and in
// another order.
spec fn Fit.heeds(self, best: Reading, other: Reading) -> Bool {
  other.cost >= best.cost + 30 or best.agrees_with(other) or every row, place in @places {
    place is :withheld(_) or best.spots.get(row) == other.spots.get(row)
  }
}

// `timelines` has what's known so far about each spot. The sheet has to be a census, which the
// caller finds out from `Sheet.why_no_census`.
pub fn fit_sheet(sheet: Sheet, spots: [Spot], timelines: [List<Event>]) -> Fit {
  require 0 < sheet.rows.size <= spots.size, timelines.size == spots.size

  // No two rows share a spot, and no row of a sheet that's held back is placed.
  claim result.is_sound()

  // A pinned row is never placed anywhere else, and is only withheld with its whole sheet.
  claim result.keeps_pins(sheet)

  claim result.keeps_walk(sheet)

  // A sheet is only against its pins if every way breaks one, and one that's all pinned needs none.
  claim if result.held == :against_pins {
    every way: Way {
      if sheet.allows(way.walk) {
        not read_as(way, sheet, spots, Scores(sheet, spots, timelines)).keeps_pins(sheet)
      }
    }
  }

  claim if sheet.is_all_pinned() { result.is_as_pinned(sheet) }

  // A sheet that's placed fits no way better, and no other walk's about as well, unless that agrees
  // with it.
  claim if result.held is none and not sheet.is_all_pinned() {
    result.way is some(chosen) and sheet.allows(chosen.walk) and every way: Way {
      if sheet.allows(way.walk) {
        best = read_as(chosen, sheet, spots, Scores(sheet, spots, timelines))
        other = read_as(way, sheet, spots, Scores(sheet, spots, timelines))
        if other.keeps_pins(sheet) {
          other.cost >= best.cost
            and (other.cost >= best.cost + 30 or best.agrees_with(other) or way.walk == chosen.walk)
        }
      }
    }
  }

  // No row is placed that any way, which fits about as well in another order, puts elsewhere.
  claim if result.held is none and result.way is some(chosen) {
    every way: Way {
      if sheet.allows(way.walk) {
        best = read_as(chosen, sheet, spots, Scores(sheet, spots, timelines))
        other = read_as(way, sheet, spots, Scores(sheet, spots, timelines))
        if other.keeps_pins(sheet) { result.heeds(best, other) }
      }
    }
  }

  // Its rows are where the chosen way puts them.
  claim if result.held is none and result.way is some(chosen) {
    best = read_as(chosen, sheet, spots, Scores(sheet, spots, timelines))
    every row, place in result.places { place is :withheld(_) or place == :at(best.spots[row]) }
  }

  // The rival that's reported is a real one, and no other is closer.
  claim if result.rival is some(rival) {
    result.way is some(chosen)
      and sheet.allows(rival.way.walk)
      and rival.way.walk != chosen.walk
      and {
        best = read_as(chosen, sheet, spots, Scores(sheet, spots, timelines))
        second = read_as(rival.way, sheet, spots, Scores(sheet, spots, timelines))
        second.keeps_pins(sheet)
          and not best.agrees_with(second)
          and rival.lead == second.cost - best.cost
      }
  }

  claim if result.way is some(chosen) {
    every way: Way {
      if sheet.allows(way.walk) and way.walk != chosen.walk {
        best = read_as(chosen, sheet, spots, Scores(sheet, spots, timelines))
        other = read_as(way, sheet, spots, Scores(sheet, spots, timelines))
        not other.keeps_pins(sheet)
          or best.agrees_with(other)
          or (result.rival is some(rival) and rival.lead <= other.cost - best.cost)
      }
    }
  }

  // A sheet is held back for fitting two patterns just when its rival is close.
  claim (result.held == :two_patterns) == (result.rival is some(rival) and rival.lead < 30)

  if sheet.is_all_pinned() { return Fit.as_pinned(sheet, spots.size) }

  scores = Scores(sheet, spots, timelines)
  readings = read_every_way(sheet, spots, scores)
  if readings.is_empty() { return Fit.held_back(sheet, :against_pins) }

  best = readings[0]
  prove every j in 0..best.spots.size {
    every i in 0..j { best.spots[i] != best.spots[j] }
  }

  clashes = List.filled_by(sheet.rows.size, row => scores.evidence.clashes(row, best.spots[row]))
  is_astray = stretches.find_astray(clashes)
  if fits_no_pattern(is_astray) { return Fit.held_back(sheet, :no_pattern) }

  rival = find_rival(readings)
  if rival is some(second) and second.lead < wide_margin {
    return Fit { ..Fit.held_back(sheet, :two_patterns), way: best.way, rival }
  }

  var found = place_rows(sheet, readings, scores, clashes)
  found.withhold_disputed(readings)
  prove found.keeps_pins(sheet)
  found.withhold_astray(
    best,
    List.filled_by(is_astray.size, row => is_astray[row] and sheet.rows[row].pin is none),
  )
  prove every row, place in found.places { place is :withheld(_) or place == :at(best.spots[row]) }
  Fit { ..found, way: best.way, rival }
}

// Places the rows by the best layout, however close another is, and only withholds those that are
// astray. That's for checking other fits against, and never for the records.
pub fn guess_sheet(sheet: Sheet, spots: [Spot], timelines: [List<Event>]) -> Fit {
  require 0 < sheet.rows.size <= spots.size, timelines.size == spots.size

  if sheet.is_all_pinned() { return Fit.as_pinned(sheet, spots.size) }
  scores = Scores(sheet, spots, timelines)
  [best, ..] = read_every_way(sheet, spots, scores) else return Fit.held_back(sheet, :against_pins)
  is_astray = stretches.find_astray(
    List.filled_by(sheet.rows.size, row => scores.evidence.clashes(row, best.spots[row]))
  )
  if fits_no_pattern(is_astray) { return Fit.held_back(sheet, :no_pattern) }

  taken = Set.of(best.spots)
  var found = Fit {
    places: best.spots.map(spot => Place.at(spot)),
    skipped: best.route.filter(spot => not taken.has(spot)),
  }

  found.withhold_astray(
    best,
    List.filled_by(is_astray.size, row => is_astray[row] and sheet.rows[row].pin is none),
  )
  found
}

// Returns a reading for each way that the sheet allows and that can keep its pins, with the
// cheapest first.
fn read_every_way(sheet: Sheet, spots: [Spot], scores: Scores) -> List<Reading> {
  claim every reading in result {
    sheet.allows(reading.way.walk)
      and reading.keeps_pins(sheet)
      and identical(reading, read_as(reading.way, sheet, spots, scores))
  }

  claim every way: Way {
    if sheet.allows(way.walk) and read_as(way, sheet, spots, scores).keeps_pins(sheet) {
      any reading in result { reading.way == way }
    }
  }

  claim every j in 0..result.size {
    every i in 0..j { result[i].cost <= result[j].cost }
  }

  var readings =
    walks.ways_of(sheet.possible_walks()).map(way => read_as(way, sheet, spots, scores))
  readings.retain(reading => not reading.breaks_a_pin(sheet))
  readings.sort_by(reading => reading.cost)
  readings
}

// Withholds the rows that a close reading, in another order, places differently. Unless the sheet
// has a close rival, that can only be the chosen snake's other way.
fn Fit.withhold_disputed(edit self, readings: [Reading]) {
  proved require readings.size > 0 and readings[0].route.all_distinct(spot => spot)
  claim @places.size == old @places.size
  claim every row, place in @places { place is :withheld(_) or place == (old @places)[row] }
  claim every other in readings { @heeds(readings[0], other) }
  claim every row, place in @places {
    if every other in readings { other.spots.get(row) == readings[0].spots.get(row) } {
      place == (old @places)[row]
    }
  }

  best = readings[0]
  for other in readings {
    if other.cost - best.cost >= wide_margin or best.passes_in_order(other) { continue }
    for row, edit place in @places {
      if other.spots[row] == best.spots[row] { continue }
      place = :withheld(:unsure_position)
      @disputed.push(row)
    }

    taken = Set.of(other.spots)
    @skipped.retain(spot => not taken.has(spot))
  }
}

// Withholds the rows that are astray. The gaps among and beside them are no longer sure either.
fn Fit.withhold_astray(edit self, best: Reading, is_astray: [Bool]) {
  claim @places.size == old @places.size
  claim every row, place in @places { place is :withheld(_) or place == (old @places)[row] }
  claim every row, place in @places { is_astray.get(row) == true or place == (old @places)[row] }
  claim every first: Reading, other: Reading {
    if (old self).heeds(first, other) { @heeds(first, other) }
  }

  var doubtful = Set<Int>(), next = 0  // The first row that the route hasn't reached.
  for spot in best.route {
    if best.spots.get(next) == spot {
      if is_astray[next] { @places[next] = :withheld(:out_of_step) }
      next += 1
    } else if is_astray.get(next - 1) == true or is_astray.get(next) == true {
      _ = doubtful.add(spot)
    }
  }

  @skipped.retain(spot => not doubtful.has(spot))
}

fn lay_along(course: Course, sheet: Sheet, costs: WalkScores) -> Alignment {
  claim result.unwritten.size == sheet.rows.size

  Alignment(course, sheet.unwritten_numbers(), (row, spot) => costs.cost(row, spot))
}

fn read_as(way: Way, sheet: Sheet, spots: [Spot], scores: Scores) -> Reading {
  claim result.way == way and is_permutation(result.route, range_list(0, spots.size))
  claim result.spots.size == sheet.rows.size
    and every spot in result.spots { result.route.has(spot) }
  claim result.route.all_distinct(spot => spot) and result.spots.all_distinct(spot => spot)

  course = way.course(spots)
  alignment = lay_along(course, sheet, scores.along(way.walk))
  stops = alignment.best_stops()
  route = course.route(stops)
  Reading {
    way,
    course,
    route,
    cost: alignment.least_cost(),
    spots: stops.map(stop => route[stop]),
  }
}

// A way's best layout only breaks a pin if all of its layouts do.
fn Reading.breaks_a_pin(self, sheet: Sheet) -> Bool {
  claim result == not @keeps_pins(sheet)

  for at, row in sheet.rows {
    if row.pin is some(pin) and @spots[at] != pin { return true }
  }

  false
}

fn Reading.passes_in_order(self, other: Reading) -> Bool {
  proved require @route.all_distinct(spot => spot)
  claim result == @agrees_with(other)

  var turn_of = List.filled(@route.size, 0)
  for turn, spot in @route {
    invariant every passed in 0..turn_of.size {
      turn_of[passed] == (@route[..turn].find(passed) else 0)
    }

    turn_of[spot] = turn
  }

  other.spots.map(spot => turn_of[spot]).is_sorted()
}

// A walk is no rival if the best one passes its spots in the same order, as a snake and a straight
// walk do in a plot of one row. Nor is it its own rival. `readings` has the cheapest first.
fn find_rival(readings: [Reading]) -> Rival? {
  proved require readings.size > 0 and readings[0].route.all_distinct(spot => spot)
  proved require every j in 0..readings.size {
    every i in 0..j { readings[i].cost <= readings[j].cost }
  }

  claim if result is some(rival) {
    rival.way.walk != readings[0].way.walk and any other in readings {
      not readings[0].agrees_with(other)
        and rival.way == other.way
        and rival.lead == other.cost - readings[0].cost
    }
  }

  claim every other in readings {
    other.way.walk == readings[0].way.walk
      or readings[0].agrees_with(other)
      or (result is some(rival) and rival.lead <= other.cost - readings[0].cost)
  }

  best = readings[0]
  second = try readings.first_where(
    other => other.way.walk != best.way.walk and not best.passes_in_order(other)
  )
  Rival { way: second.way, lead: second.cost - best.cost }
}

// A row is placed only if every layout that's close to the best has it on the same spot. One that
// clashes with its spot needs the wider margin, or a single slip could move it into the gap next
// door, and the other years' rows would follow it there. So does one that a snake's other way puts
// elsewhere more easily than its better way can.
fn place_rows(sheet: Sheet, readings: [Reading], scores: Scores, clashes: [Int]) -> Fit {
  claim result.held is none and result.places.size == readings[0].spots.size
  claim every at, row in sheet.rows {
    if row.pin is not none and at < result.places.size { result.places[at] is :at(_) }
  }

  claim every row, place in result.places {
    place is :withheld(_) or place == :at(readings[0].spots[row])
  }

  best = readings[0]
  margins = clashes.map(count => if count > 0 { wide_margin } else { narrow_margin })
  var is_unsure = List.filled(best.spots.size, false)
  var may_have_row = List.filled(best.route.size, false)

  // A snake's two ways share many layouts. This has how far behind the better way's options are,
  // between the two margins, so that the other way is only heard where it does better than that.
  var tolerated = Map<(Walk, Int, Int), Int>()
  for at, reading in readings {
    if reading.cost - best.cost >= wide_margin { break }
    walk = reading.way.walk
    is_other_way = readings[..at].any(better => better.way.walk == walk)
    costs = scores.along(walk)
    alignment = lay_along(reading.course, sheet, costs)
    alignment.each_option(
      (row, spot) => costs.cost(row, spot),
      (row, spot, cost) => {
        behind = cost - best.cost
        if behind >= wide_margin { return }
        if behind >= margins[row] {
          if not is_other_way {
            edit least = tolerated.get_or_insert((walk, row, spot), behind)
            least = min(least, behind)
            return
          }

          if tolerated.get((walk, row, spot)) is some(least) and least <= behind { return }
        }

        may_have_row[spot] = true
        if spot != best.spots[row] { is_unsure[row] = true }
      },
    )
  }

  // Layouts that are each far behind may still be close when they're added up.
  best_costs = scores.along(best.way.walk)
  chances.each_option(
    best.course,
    sheet.unwritten_numbers(),
    best.spots,
    (row, spot) => best_costs.cost(row, spot),
    (row, spot, behind) => {
      if behind >= F64(margins[row]) { return }
      may_have_row[spot] = true
      if spot != best.spots[row] { is_unsure[row] = true }
    },
  )

  // A pinned row is sure by a person's word, and not just because its other spots cost more.
  places: List<Place> = List.filled_by(best.spots.size, row => {
    is_sure = sheet.rows[row].pin is not none or not is_unsure[row]
    if is_sure { :at(best.spots[row]) } else { :withheld(:unsure_position) }
  })

  Fit { places, skipped: best.route.filter(spot => not may_have_row[spot]) }
}

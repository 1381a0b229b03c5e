// Places a sheet's rows along the walk that was chosen, and withholds those that aren't sure.
import ./chances
import ./choosing { Reading, lay_along }
import ./fit { Fit, Place, narrow_margin, wide_margin }
import ./scores { Scores }
import ./sheets { Sheet }
import ./walks { Walk }

// A row is placed only if every layout that's close to the best has it on the same spot. One that
// clashes with its spot needs the wider margin, or a single slip could move it into the gap next
// door, and the other years' rows would follow it there. So does one that a snake's other way puts
// elsewhere more easily than its better way can.
pub fn place_rows(sheet: Sheet, readings: [Reading], scores: Scores, clashes: [Int]) -> Fit {
  claim result.held is none and result.places.size == readings[0].spots.size
  claim every at, row in sheet.rows {
    if row.pin is not none and at < result.places.size { result.places[at] is :at(_) }
  }

  claim every row, place in result.places {
    place is :withheld(_) or place == :at(readings[0].spots[row])
  }

  best = readings[0]
  margins = clashes.map(count => if count > 0 { wide_margin } else { narrow_margin })
  var is_unsure = List.filled(best.spots.size, false)
  var may_have_row = List.filled(best.route.size, false)

  // A snake's two ways share many layouts. This has how far behind the better way's options are,
  // between the two margins, so that the other way is only heard where it does better than that.
  var tolerated = Map<(Walk, Int, Int), Int>()
  for at, reading in readings {
    if reading.cost - best.cost >= wide_margin { break }
    walk = reading.way.walk
    is_other_way = readings[..at].any(better => better.way.walk == walk)
    costs = scores.along(walk)
    alignment = lay_along(reading.course, sheet, costs)
    alignment.each_option(
      (row, spot) => costs.cost(row, spot),
      (row, spot, cost) => {
        behind = cost - best.cost
        if behind >= wide_margin { return }
        if behind >= margins[row] {
          if not is_other_way {
            edit least = tolerated.get_or_insert((walk, row, spot), behind)
            least = min(least, behind)
            return
          }

          if tolerated.get((walk, row, spot)) is some(least) and least <= behind { return }
        }

        may_have_row[spot] = true
        if spot != best.spots[row] { is_unsure[row] = true }
      },
    )
  }

  // Layouts that are each far behind may still be close when they're added up.
  best_costs = scores.along(best.way.walk)
  chances.each_option(
    best.course,
    sheet.unwritten_numbers(),
    best.spots,
    (row, spot) => best_costs.cost(row, spot),
    (row, spot, behind) => {
      if behind >= F64(margins[row]) { return }
      may_have_row[spot] = true
      if spot != best.spots[row] { is_unsure[row] = true }
    },
  )

  // A pinned row is sure by a person's word, and not just because its other spots cost more.
  places: List<Place> = List.filled_by(best.spots.size, row => {
    is_sure = sheet.rows[row].pin is not none or not is_unsure[row]
    if is_sure { :at(best.spots[row]) } else { :withheld(:unsure_position) }
  })

  Fit { places, skipped: best.route.filter(spot => not may_have_row[spot]) }
}

// Whether every row that's placed has the same spot in both readings, if the other is close and in
// another order.
pub spec fn heeds(found: Fit, best: Reading, other: Reading) -> Bool {
  other.cost >= best.cost + 30 or best.agrees_with(other) or every row, place in found.places {
    place is :withheld(_) or best.spots.get(row) == other.spots.get(row)
  }
}

// Withholds the rows that a close reading, in another order, places differently. Unless the sheet
// has a close rival, that can only be the chosen snake's other way.
pub fn withhold_disputed(edit found: Fit, readings: [Reading]) {
  proved require readings.size > 0 and readings[0].route.all_distinct(spot => spot)
  claim found.places.size == old found.places.size
  claim every row, place in found.places {
    place is :withheld(_) or place == (old found.places)[row]
  }

  claim every other in readings { heeds(found, readings[0], other) }
  claim every row, place in found.places {
    if every other in readings { other.spots.get(row) == readings[0].spots.get(row) } {
      place == (old found.places)[row]
    }
  }

  best = readings[0]
  for other in readings {
    if other.cost - best.cost >= wide_margin or best.passes_in_order(other) { continue }
    for row, edit place in found.places {
      if other.spots[row] == best.spots[row] { continue }
      place = :withheld(:unsure_position)
      found.disputed.push(row)
    }

    taken = Set.of(other.spots)
    found.skipped.retain(spot => not taken.has(spot))
  }
}

// Withholds the rows that are astray. The gaps among and beside them are no longer sure either.
pub fn withhold_astray(edit found: Fit, best: Reading, is_astray: [Bool]) {
  claim found.places.size == old found.places.size
  claim every row, place in found.places {
    place is :withheld(_) or place == (old found.places)[row]
  }

  claim every row, place in found.places {
    is_astray.get(row) == true or place == (old found.places)[row]
  }

  claim every first: Reading, other: Reading {
    if heeds(old found, first, other) { heeds(found, first, other) }
  }

  var doubtful = Set<Int>(), next = 0  // The first row that the route hasn't reached.
  for spot in best.route {
    if best.spots.get(next) == spot {
      if is_astray[next] { found.places[next] = :withheld(:out_of_step) }
      next += 1
    } else if is_astray.get(next - 1) == true or is_astray.get(next) == true {
      _ = doubtful.add(spot)
    }
  }

  found.skipped.retain(spot => not doubtful.has(spot))
}

// Works out how one sheet was walked, and which spot each of its rows is on.
import ./choosing { Choice, read_as }
import ./fit { Fit, wide_margin }
import ./history { Event }
import ./placing
import ./planting { Spot }
import ./scores { Scores }
import ./sheets { Sheet }
import ./walks { Way }

// `timelines` has what's known so far about each spot. The sheet has to be a census, which the
// caller finds out from `Sheet.why_no_census`.
pub fn fit_sheet(sheet: Sheet, spots: [Spot], timelines: [List<Event>]) -> Fit {
  require 0 < sheet.rows.size <= spots.size, timelines.size == spots.size

  // No two rows share a spot, and no row of a sheet that's held back is placed.
  claim result.is_sound()

  // A pinned row is never placed anywhere else, and is only withheld with its whole sheet.
  claim result.keeps_pins(sheet)

  claim result.keeps_walk(sheet)

  // A sheet is only against its pins if every way breaks one, and one that's all pinned needs none.
  claim if result.held == :against_pins {
    every way: Way {
      if sheet.allows(way.walk) {
        not read_as(way, sheet, spots, Scores(sheet, spots, timelines)).keeps_pins(sheet)
      }
    }
  }

  claim if sheet.is_all_pinned() { result.is_as_pinned(sheet) }

  // A sheet that's placed fits no way better, and no other walk's about as well, unless that agrees
  // with it.
  claim if result.held is none and not sheet.is_all_pinned() {
    result.way is some(chosen) and sheet.allows(chosen.walk) and every way: Way {
      if sheet.allows(way.walk) {
        best = read_as(chosen, sheet, spots, Scores(sheet, spots, timelines))
        other = read_as(way, sheet, spots, Scores(sheet, spots, timelines))
        if other.keeps_pins(sheet) {
          other.cost >= best.cost
            and (other.cost >= best.cost + 30 or best.agrees_with(other) or way.walk == chosen.walk)
        }
      }
    }
  }

  // No row is placed that any way, which fits about as well in another order, puts elsewhere.
  claim if result.held is none and result.way is some(chosen) {
    every way: Way {
      if sheet.allows(way.walk) {
        best = read_as(chosen, sheet, spots, Scores(sheet, spots, timelines))
        other = read_as(way, sheet, spots, Scores(sheet, spots, timelines))
        if other.keeps_pins(sheet) { placing.heeds(result, best, other) }
      }
    }
  }

  // Its rows are where the chosen way puts them.
  claim if result.held is none and result.way is some(chosen) {
    best = read_as(chosen, sheet, spots, Scores(sheet, spots, timelines))
    every row, place in result.places { place is :withheld(_) or place == :at(best.spots[row]) }
  }

  // The rival that's reported is a real one, and no other is closer.
  claim if result.rival is some(rival) {
    result.way is some(chosen)
      and sheet.allows(rival.way.walk)
      and rival.way.walk != chosen.walk
      and {
        best = read_as(chosen, sheet, spots, Scores(sheet, spots, timelines))
        second = read_as(rival.way, sheet, spots, Scores(sheet, spots, timelines))
        second.keeps_pins(sheet)
          and not best.agrees_with(second)
          and rival.lead == second.cost - best.cost
      }
  }

  claim if result.way is some(chosen) {
    every way: Way {
      if sheet.allows(way.walk) and way.walk != chosen.walk {
        best = read_as(chosen, sheet, spots, Scores(sheet, spots, timelines))
        other = read_as(way, sheet, spots, Scores(sheet, spots, timelines))
        not other.keeps_pins(sheet)
          or best.agrees_with(other)
          or (result.rival is some(rival) and rival.lead <= other.cost - best.cost)
      }
    }
  }

  // A sheet is held back for fitting two patterns just when its rival is close.
  claim (result.held == :two_patterns) == (result.rival is some(rival) and rival.lead < 30)

  if sheet.is_all_pinned() { return Fit.as_pinned(sheet, spots.size) }

  choice = choosing.choose(sheet, spots, timelines) catch reason {
    return Fit.held_back(sheet, reason)
  }

  Choice { scores, readings, clashes, is_astray } = choice
  best = readings[0]
  prove every j in 0..best.spots.size {
    every i in 0..j { best.spots[i] != best.spots[j] }
  }

  rival = choosing.find_rival(readings)
  if rival is some(second) and second.lead < wide_margin {
    return Fit { ..Fit.held_back(sheet, :two_patterns), way: best.way, rival }
  }

  var found = placing.place_rows(sheet, readings, scores, clashes)
  placing.withhold_disputed(edit found, readings)
  prove found.keeps_pins(sheet)
  placing.withhold_astray(edit found, best, is_astray)
  prove every row, place in found.places { place is :withheld(_) or place == :at(best.spots[row]) }
  Fit { ..found, way: best.way, rival }
}

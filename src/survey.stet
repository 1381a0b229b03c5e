// Fits all of a plot's sheets, each with the help of the others.
import ./fit { Fit }
import ./history { Event }
import ./planting { Planting, Plot }
import ./sheets { Sheet }

// The fits nearly always settle in three or four sweeps. This ends the rare case in which a row on
// the margin goes in and out forever.
const max_sweeps = 8

// Returns a fit for each sheet. The sweeps go forward and backward through the years in turn, since
// the girths on one placed sheet can settle the sheets before it as well as those after it.
pub fn fit_all(plot: Plot, years: [Sheet]) -> List<Fit> {
  var fits = years.map(sheet => Fit.held_back(sheet, :two_patterns))
  var is_stale = List.filled(years.size, true)
  for sweep in 0..max_sweeps {
    for step in 0..years.size {
      at = if sweep % 2 == 0 { step } else { years.size - 1 - step }
      if not is_stale[at] { continue }
      found = fit.fit_sheet(years[at], plot.spots, timelines(plot, years, fits))
      if found.places != fits[at].places or found.skipped != fits[at].skipped {
        is_stale = List.filled(years.size, true)
      }

      is_stale[at] = false
      fits[at] = found
    }
  }

  fits
}

// Returns what the map and the fitted sheets say about each spot.
pub fn timelines(plot: Plot, years: [Sheet], fits: [Fit]) -> List<List<Event>> {
  require fits.size == years.size

  var found = List.filled(plot.spots.size, List<Event>())
  for at, sheet in years {
    for spot, event in events_of(sheet, fits[at], plot.spots.size) { found[spot].push(event) }
  }

  for at, spot in plot.spots {
    if spot.planting is some(planted) { add_planting(edit found[at], planted) }
  }

  found
}

// Returns one event for each spot.
fn events_of(sheet: Sheet, fitted: Fit, spot_count: Size) -> List<Event> {
  var events = List.filled(spot_count, Event.unknown(sheet.year))
  for spot in fitted.skipped { events[spot] = :skipped(sheet.year) }
  for at, row in sheet.rows {
    if fitted.places[at] is :at(spot) {
      if events[spot] is :row(_) { panic("two rows of one sheet are on the same spot") }
      events[spot] = :row(row)
    }
  }

  events
}

// A tree is taken to be planted before that year's census, or before all of them if it has no year.
fn add_planting(edit timeline: List<Event>, planted: Planting) {
  earlier = timeline.count(
    event => event.year() is some(seen) and planted.year is some(year) and seen < year
  )
  timeline.insert(earlier, :planted(planted))
}

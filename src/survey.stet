// Fits all of a plot's sheets, each with the help of the others.
part proofs/survey

import ./board { Board }
import ./chronicle { Chronicle }
import ./fit { Fit, keep_pins, keep_walks }
import ./fitting
import ./planting { Planting, Plot, Spot }
import ./reasons { SheetReason }
import ./review { Doubts }
import ./sheets { Sheet }

// The fits nearly always settle in three or four sweeps. This ends the rare case in which a row on
// the margin goes in and out forever.
const max_sweeps = 8

// Returns a fit for each sheet.
pub fn fit_all(plot: Plot, years: [Sheet]) -> List<Fit> {
  proved require sheets.are_in_order(years)
  claim every found in result { found.is_sound() }
  claim keep_pins(result, years)
  claim keep_walks(result, years)

  // A sheet that's too short to be a census is held back, and skips no tree.
  claim result.size == years.size and every at, sheet in years {
    if not sheet.has_own_line() and sheets.is_under_usual(2 * sheet.rows.size, years, plot.spots) {
      result[at].held is not none and result[at].skipped.is_empty()
    }
  }

  // So is one with under a tenth of the map's trees, however short the other sheets are.
  claim result.size == years.size and every at, sheet in years {
    if sheet.is_unvouched_scrap(plot.spots) {
      result[at].held is not none and result[at].skipped.is_empty()
    }
  }

  // A sheet with every row pinned needs no walk, and is placed if it's a census at all.
  claim result.size == years.size and every at, sheet in years {
    if sheet.is_all_pinned()
        and not sheet.repeats_a_number()
        and sheet.rows.size <= plot.spots.size
        and not sheet.is_too_short(plot.spots, sheets.usual_count(years, plot.spots)) {
      result[at].is_as_pinned(sheet)
    }
  }

  usual = sheets.usual_count(years, plot.spots)
  flaws = years.map(sheet => sheet.why_no_census(plot.spots, usual))
  var known = Board(plot.spots)
  var fits = settle(plot, years, flaws, edit known, List.filled(years.size, Doubts {}))
  if review.check(plot.spots, years, fits) is some(reviewed) {
    for at, sheet in years { _ = known.write(sheet, reviewed.fits[at]) }
    fits = settle(plot, years, flaws, edit known, reviewed.doubts)
  }

  if not fills_a_gap(Chronicle(plot, years, fits)) { return fits }

  // A farm that has planted one of the map's gaps may have planted them all. The gaps that seem to
  // match would then be dead trees that happen to mirror them, so they can't settle the walks.
  held_without_gaps(plot, years, flaws) else fits
}

// Fits each sheet to what the board has of the others, until none changes. The sweeps go forward
// and backward through the years in turn, since the girths on one placed sheet can settle the
// sheets before it as well as those after it. A sheet with a flaw is no census, and isn't fitted.
fn settle(
  plot: Plot,
  years: [Sheet],
  flaws: [SheetReason?],
  edit known: Board,
  doubts: [Doubts],
) -> List<Fit> {
  proved require sheets.are_in_order(years), flaws.size == years.size
  claim every found in result { found.is_sound() }
  claim keep_pins(result, years) and keep_walks(result, years)
  claim holds_flawed_sheets(result, flaws) and places_pinned_sheets(result, years, flaws)

  // A sheet with no flaw starts as held for `two_patterns`, since no walk has been chosen for it.
  // That's only a stand-in, as the sheet also starts stale, and so is fitted in the first sweep.
  var fits =
    List.filled_by(years.size, at => Fit.held_back(years[at], flaws[at] else :two_patterns))
  var is_stale = flaws.map(flaw => flaw is none)
  for sweep in 0..max_sweeps {
    invariant every i, flaw in flaws { flaw is none or not is_stale[i] }
    invariant every i, sheet in years {
      is_placed_if_pinned(fits[i], sheet, flaws[i]) or (sweep == 0 and is_stale[i])
    }

    order = sweep_order(years, sweep)
    for turn, at in order {
      invariant holds_flawed_sheets(fits, flaws) and is_stale.size == years.size
      invariant every i, flaw in flaws { flaw is none or not is_stale[i] }
      invariant every i, sheet in years {
        is_placed_if_pinned(fits[i], sheet, flaws[i])
          or (sweep == 0 and is_stale[i] and order[turn..].has(i))
      }

      if not is_stale[at] { continue }
      var found = fitting.fit_sheet(years[at], plot.spots, known.timelines)
      review.withhold_doubted(edit found, years[at], doubts[at])
      if known.write(years[at], found) { is_stale = flaws.map(flaw => flaw is none) }
      is_stale[at] = false
      fits[at] = found
    }
  }

  if is_stale.has(true) { hold_back_unsettled(plot, years, edit fits) }
  fits
}

// Whether a gap on the map already has a tree when it's first seen.
fn fills_a_gap(fitted: Chronicle) -> Bool {
  fitted.timelines.any(timeline => {
    not timeline.any(event => event is :planted(_))
      and timeline.first_where(
        event => event is not (:unknown(_) | :maybe_marked(_) | :pinned_mark(_))
      ) is some(:row(first))
      and not first.is_gap()
  })
}

// Fits each sheet to the map alone, as if its gaps had been planted with the rest. Returns the fits
// if none of them shows a walk, as a sheet of one row never does.
fn held_without_gaps(plot: Plot, years: [Sheet], flaws: [SheetReason?]) -> List<Fit>? {
  proved require flaws.size == years.size
  claim if result is some(fits) {
    holds_flawed_sheets(fits, flaws)
      and places_pinned_sheets(fits, years, flaws)
      and keep_pins(fits, years)
      and keep_walks(fits, years)
      and every found in fits { found.is_sound() }
  }

  filler = Planting {
    variety: none,
    year: plot.spots.filter_map(spot => spot.planting?.year).min(),
  }

  // No sheet is ever written on this board, so none can sway another.
  filled = Board(plot.spots.map(spot => Spot { ..spot, planting: spot.planting else filler }))
  var fits = List<Fit>()
  for at, sheet in years {
    found = if flaws[at] is some(flaw) {
      Fit.held_back(sheet, flaw)
    } else {
      fitting.fit_sheet(sheet, plot.spots, filled.timelines)
    }

    if found.held is none and sheet.rows.size > 1 { return none }
    fits.push(found)
  }

  fits
}

// Sheets with a known walk or a pin come first, so that the others are fitted to them.
fn sweep_order(years: [Sheet], sweep: Int) -> List<Int> {
  claim every at in 0..years.size { result.has(at) }

  var order = List.filled_by(years.size, at => at)
  if sweep % 2 == 1 { order.reverse() }
  order.sorted_by(at => not years[at].has_known_walk() and not years[at].has_pins())
}

// When the sweeps run out, a sheet may be placed on evidence that has since changed. This holds
// back each one whose walk no longer stands, which may in turn unsettle others. The walks have to
// stand against the finished records, so it asks the chronicle that those would be made from.
fn hold_back_unsettled(plot: Plot, years: [Sheet], edit fits: List<Fit>) {
  proved require sheets.are_in_order(years), every found in fits { found.is_sound() }
  proved require keep_pins(fits, years)
  claim every found in fits { found.is_sound() }
  claim keep_pins(fits, years)
  claim if keep_walks(old fits, years) { keep_walks(fits, years) }
  claim fits.size == old fits.size and every at, found in old fits {
    if found.held is not none { fits[at].held is not none }
  }

  claim every at, sheet in years {
    if sheet.is_all_pinned() and (old fits)[at].is_as_pinned(sheet) { fits[at].is_as_pinned(sheet) }
  }

  loop {
    decreases fits.count(found => found.held is none)

    timelines = Chronicle(plot, years, fits).timelines
    spec placed = fits.count(found => found.held is none)
    var is_settled = true
    for at, sheet in years {
      invariant fits.count(found => found.held is none) <= placed - Int(not is_settled)

      if fits[at].held is not none { continue }
      again = fitting.fit_sheet(sheet, plot.spots, timelines)
      is_disputed = again.disputed.any(row => fits[at].places[row] is :at(_))
      if again.held is none and again.way == fits[at].way and not is_disputed { continue }
      fits[at] = if again.held is none { Fit.held_back(sheet, :two_patterns) } else { again }
      is_settled = false
    }

    if is_settled { return }
  }
}

// What the map and a plot's finished fits say of each spot, which its records are made from.
//
// A Board has timelines too, but is for fits that are still changing, and has only what's placed.
// A chronicle is made once, in order of the years. It's proved to keep every row, and it also notes
// the years that are unknown and the marks that were withheld, which bear on whose a later row is.
part proofs/chronicle

import ./cells { Year, after_last_year }
import ./fit { Fit, keep_pins }
import ./history { Event }
import ./planting { Planting, Plot }
import ./reasons { Reason }
import ./sheets { Row, Sheet }

// A timeline for each spot, and the rows that found no spot.
pub data Chronicle { timelines: List<List<Event>>, unplaced: List<(Row, Reason)> = [] }

pub spec fn Chronicle.copies_of(self, row: Row) -> Int {
  @timelines.sum(timeline => history.copies_along(timeline, row))
    + history.withheld_rows(@unplaced).count_of(row)
}

pub spec fn Chronicle.is_in_order(self) -> Bool {
  every timeline in @timelines { history.is_in_order(timeline) }
}

// Whether no spot has a row that's pinned to another.
pub spec fn Chronicle.keeps_pins(self) -> Bool {
  every spot, timeline in @timelines { has_only_rows_for(timeline, spot) }
}

spec fn has_only_rows_for(timeline: [Event], spot: Int) -> Bool {
  every event in timeline {
    if event is :row(row) { row.may_be_on(spot) }
  }
}

// Whether the timeline has only censuses so far, and all from before this year.
spec fn ends_before(timeline: [Event], year: Int) -> Bool {
  every event in timeline {
    event is not :planted(_) and event.year() is some(seen) and seen < year
  }
}

spec fn Chronicle.ends_before(self, year: Int) -> Bool {
  every timeline in @timelines { ends_before(timeline, year) }
}

pub fn Chronicle.new(plot: Plot, years: [Sheet], fits: [Fit]) -> Chronicle {
  require fits.size == years.size
  proved require sheets.are_in_order(years), every found in fits { found.is_sound() }
  proved require keep_pins(fits, years)
  claim result.timelines.size == plot.spots.size
  claim result.keeps_pins()
  claim result.is_in_order()
  claim every at, sheet in years {
    if fits[at].held is not none { history.withholds_all(result.unplaced, sheet.rows) }
  }

  claim every row: Row { result.copies_of(row) == sheets.copies_in(years, row) }

  var chronicle = Chronicle { timelines: List.filled(plot.spots.size, List<Event>()) }
  for at, sheet in years {
    // It has just the rows of the sheets so far.
    invariant every row: Row {
      chronicle.copies_of(row) == sheets.copies_in(years[..at], row)
    }

    invariant chronicle.ends_before(if at < years.size { years[at].year } else { after_last_year })

    chronicle.add_sheet(sheet, fits[at])
  }

  for at, spot in plot.spots {
    invariant every row: Row { chronicle.copies_of(row) == sheets.copies_in(years, row) }

    if spot.planting is some(planted) { add_planting(edit chronicle.timelines[at], planted) }
  }

  chronicle
}

fn Chronicle.add_sheet(edit self, sheet: Sheet, fitted: Fit) {
  proved require fitted.is_sound(), every row in sheet.rows { row.year == sheet.year }
  proved require @is_in_order() and @ends_before(sheet.year)
  proved require fitted.keeps_pins(sheet) and @keeps_pins()
  claim @keeps_pins()
  claim @is_in_order() and @ends_before(sheet.year + 1)
  claim (old @unplaced).is_prefix_of(@unplaced)
  claim if fitted.held is not none { history.withholds_all(@unplaced, sheet.rows) }
  claim @timelines.size == old @timelines.size
  claim every row: Row {
    @copies_of(row) == (old self).copies_of(row) + sheet.rows.count_of(row)
  }

  var has_withheld_mark = false, pinned_marks = Set<Int>()
  for at, row in sheet.rows {
    invariant every other: Row {
      @copies_of(other) == (old self).copies_of(other) + sheet.rows[..at].count_of(other)
    }

    invariant @is_in_order() and @ends_before(sheet.year + 1)
    invariant (old @unplaced).is_prefix_of(@unplaced)
    invariant if fitted.held is not none { history.withholds_all(@unplaced, sheet.rows[..at]) }
    invariant every i in at..fitted.places.size {
      if fitted.places[i] is :at(spot) and 0 <= spot < @timelines.size {
        ends_before(@timelines[spot], sheet.year)
      }
    }

    match fitted.places[at] {
      :at(spot) => @timelines[spot].push(:row(row))
      :withheld(reason) => {
        @unplaced.push((row, reason))
        if row.status is :replanted {
          has_withheld_mark = true
          if row.pin is some(spot) { _ = pinned_marks.add(spot) }
        }
      }
    }
  }

  skipped = Set.of(fitted.skipped)
  unknown: Event = if has_withheld_mark { :maybe_marked(sheet.year) } else { :unknown(sheet.year) }
  for spot in 0..@timelines.size {
    invariant every row: Row {
      @copies_of(row) == (old self).copies_of(row) + sheet.rows.count_of(row)
    }

    invariant @is_in_order() and @ends_before(sheet.year + 1)

    if @timelines[spot].last()?.year() == sheet.year { continue }
    event: Event = if pinned_marks.has(spot) {
      :pinned_mark(sheet.year)
    } else if skipped.has(spot) {
      :skipped(sheet.year)
    } else {
      unknown
    }

    // A run of unknown years says no more than its first, and a plot may have thousands.
    if event is :unknown(_) and @timelines[spot].last() is some(:unknown(_)) { continue }
    @timelines[spot].push(event)
  }
}

// A tree is taken to be planted before that year's census, or before all of them if it has no year.
fn add_planting(edit timeline: List<Event>, planted: Planting) {
  proved require history.is_in_order(timeline) and ends_before(timeline, after_last_year)
  claim history.is_in_order(timeline)
  claim every event in timeline { event is :planted(_) or (old timeline).has(event) }
  claim every row: Row {
    history.copies_along(timeline, row) == history.copies_along(old timeline, row)
  }

  earlier = timeline.count(
    event => event.year() is some(seen) and planted.year is some(year) and seen < year
  )
  proof earlier_events_come_first(timeline, planted.year)
  timeline.insert(earlier, :planted(planted))
}

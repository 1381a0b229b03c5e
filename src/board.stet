// What's known of each spot while a plot's sheets are being fitted. A sheet's rows can be put on
// it, moved and taken off again, in any order of the years. It has only what the evidence module
// weighs: plantings, placed rows and skipped spots. The records are made from a Chronicle instead.
import ./cells { Year }
import ./fit { Fit }
import ./history { Event }
import ./planting { Spot }
import ./sheets { Sheet }

// What one sheet has put on the board. Each pair is a row and its spot.
data Entry { rows: List<(Int, Int)> = [], skipped: List<Int> = [] }

pub type Board { pub readonly timelines: List<List<Event>>, entries: Map<Year, Entry> = Map() }

// A board with the map alone.
pub fn Board.new(spots: [Spot]) -> Board {
  var timelines = List.filled(spots.size, List<Event>())
  for at, spot in spots {
    if spot.planting is some(planted) { timelines[at].push(:planted(planted)) }
  }

  Board { timelines }
}

// Replaces all that the board has of this sheet, and returns whether that changed anything.
pub fn Board.write(edit self, sheet: Sheet, fitted: Fit) -> Bool {
  var entry = Entry { skipped: fitted.skipped }
  for row, place in fitted.places {
    if place is :at(spot) { entry.rows.push((row, spot)) }
  }

  if entry == (@entries.get(sheet.year) else Entry {}) { return false }
  for edit timeline in @timelines {
    timeline.retain(event => event is :planted(_) or event.year() != sheet.year)
  }

  for (row, spot) in entry.rows { @add(spot, sheet.year, :row(sheet.rows[row])) }
  for spot in entry.skipped { @add(spot, sheet.year, :skipped(sheet.year)) }

  @entries[sheet.year] = entry
  true
}

// A census comes after that year's planting, and after one with no year.
fn Board.add(edit self, spot: Int, year: Year, take event: Event) {
  edit timeline = @timelines[spot]
  timeline.insert(timeline.partition_point(earlier => (earlier.year() else 0) <= year), event)
}

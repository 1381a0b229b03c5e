// Finds where two fits of all of a plot's sheets differ, and weighs each such place over all of the
// years at once. No one sheet can see that the years around it have made the same mistake.
import graph
import ./board { Board }
import ./cells { Year }
import ./evidence
import ./fit { Fit, Place }
import ./planting { Spot }
import ./sheets { Sheet }

// The cost, in the points of the evidence module, of supposing that a recorder left the pattern.
// It's the same for a whole sheet as for two rows, since one blunder can shift any number.
const blunder = 30

// The rows that two fits treat differently in one part of a plot, and all of their spots in either.
// Each pair is a sheet and a row. `lead` is how many points better the first fit is there.
pub data Conflict { rows: List<(Int, Int)> = [], spots: List<Int> = [], lead: Int = 0 }

// No two conflicts share a spot, so each can be settled by itself.
pub fn find(spots: [Spot], years: [Sheet], first: [Fit], second: [Fit]) -> List<Conflict> {
  require first.size == years.size, second.size == years.size

  var found = group_differences(spots.size, first, second)
  found.retain(conflict => conflict.rows.any(((at, row)) => {
    not first[at].places[row].is_unsure() and not second[at].places[row].is_unsure()
  }))

  if found.is_empty() { return found }

  boards = [shared_rows(spots, years, first, second), shared_rows(spots, years, second, first)]
  for edit conflict in found {
    conflict.lead = conflict.lead_by_trees(boards) + conflict.lead_by_blunders(first, second)
    if conflict.lead.abs() < fit.narrow_margin {
      conflict.lead += conflict.lead_by_map(spots, years, first, second)
    }
  }

  found
}

// A row that has moved ties its two spots together, and to those of a neighbor that has moved too.
fn group_differences(spot_count: Int, first: [Fit], second: [Fit]) -> List<Conflict> {
  var tied = graph.UnionFind(), rows = List<(Int, Int, Int)>()
  for at, fitted in first {
    var previous: Int? = none
    for row, place in fitted.places {
      other = second[at].places[row].spot()
      spot = place.spot() else other else continue
      if place.spot() == other {
        previous = none
        continue
      }

      _ = tied.union(spot, other else spot)
      _ = tied.union(spot, previous else spot)
      previous = spot
      rows.push((at, row, spot))
    }
  }

  var groups = Map<Int, Conflict>()
  for (at, row, spot) in rows {
    groups.get_or_insert(tied.find(spot), Conflict {}).rows.push((at, row))
  }

  for spot in 0..spot_count {
    if edit groups.get(tied.find(spot)) is some(group) { group.spots.push(spot) }
  }

  groups.values()
}

// A board of the rows that both fits place, where `own` has them. Every girth that matches is a
// gain, so a fit would otherwise win just by placing more rows.
fn shared_rows(spots: [Spot], years: [Sheet], own: [Fit], other: [Fit]) -> Board {
  var found = Board(spots)
  for at, sheet in years {
    places = List.filled_by(sheet.rows.size, row => {
      if other[at].places[row] is :at(_) { own[at].places[row] } else { other[at].places[row] }
    })

    _ = found.write(sheet, Fit { places, skipped: own[at].skipped })
  }

  found
}

// Compares what the two boards suppose to have happened to the trees. A year's gaps only count if
// both boards account for every one of these spots in that year, or else one could hide a death.
fn Conflict.lead_by_trees(self, boards: [Board; 2]) -> Int {
  var accounted = Map<Year, Int>()
  for known in boards {
    for spot in @spots {
      for event in known.timelines[spot] {
        if event is not :planted(_) and event.year() is some(year) { accounted.increment(year) }
      }
    }
  }

  costs = boards.map(known => @spots.sum(spot => {
    evidence.cost_of(
      known.timelines[spot].filter(
        event => event is not :skipped(year) or accounted[year] == 2 * @spots.size
      )
    )
  }))

  costs[1] - costs[0]
}

// Each sheet counts against the fit that has more of its rows astray, whatever its year.
fn Conflict.lead_by_blunders(self, first: [Fit], second: [Fit]) -> Int {
  var more_astray = Map<Int, Int>()
  for (at, row) in @rows {
    more_astray.get_or_insert(at, 0) += Int(second[at].places[row].is_astray())
      - Int(first[at].places[row].is_astray())
  }

  // A stretch that's under a quarter of the longest counts for less. Otherwise the stray pairs
  // that any large sheet has would outvote a sheet that doesn't fit at all.
  counts = more_astray.values().filter(count => count != 0)
  longest = counts.map(count => count.abs()).max() else return 0
  counts.sum(count => (4 * blunder * count / longest).clamp(-blunder, blunder))
}

// Where each fit keeps a sheet that the other blames, the map's varieties may show which one
// blundered. Any sheet has a few wrong ones, so the two counts have to differ by more than chance
// would make them.
fn Conflict.lead_by_map(self, spots: [Spot], years: [Sheet], first: [Fit], second: [Fit]) -> Int {
  against_first = @count_off_the_map(spots, years, first, second)
  against_second = @count_off_the_map(spots, years, second, first)
  apart = against_second - against_first
  if apart * apart < 2 * (against_first + against_second) {
    0
  } else {
    apart * evidence.wrong_variety
  }
}

// Counts the rows that only `own` places, and whose variety isn't the map's there.
fn Conflict.count_off_the_map(
  self,
  spots: [Spot],
  years: [Sheet],
  own: [Fit],
  other: [Fit],
) -> Int {
  @rows.count(((at, row)) => {
    other[at].places[row].is_astray()
      and own[at].places[row] is :at(spot)
      and spots[spot].planting is some(planted)
      and evidence.belies(years[at].rows[row], planted)
  })
}

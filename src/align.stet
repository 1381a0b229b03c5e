// Lays a sheet's rows along one route, in order, choosing which spots were skipped.
//
// A row's offset is the number of spots that were skipped before it, so row i with offset k is at
// `route[i + k]`. Offsets never fall from one row to the next.

// A recorder who leaves numbers out has usually counted that many gaps. This is the cost of
// supposing that fewer spots were skipped there.
pub const miscount = 25

pub type Alignment {
  pub readonly route: List<Int>,
  pub readonly unwritten: List<Int>,
  // The least cost of the rows up to i, if row i has offset k, is at [i][k].
  so_far: List<List<Int>>,
}
  claim @so_far.size == @unwritten.size

// `unwritten` says how many numbers were left out before each row. `cost(row, spot)` is how much
// worse it is to put that row on the spot than to skip the spot.
pub fn Alignment.new(route: [Int], unwritten: [Int], cost: fn(Int, Int) -> Int) -> Alignment {
  require 1 <= unwritten.size <= route.size

  var so_far = List<List<Int>>(), costs = List.filled(route.size - unwritten.size + 1, 0)
  for row, left_out in unwritten {
    costs = step(costs, left_out)
    for offset, edit total in costs { total += cost(row, route[row + offset]) }
    so_far.push(costs)
  }

  Alignment { route, unwritten, so_far }
}

// Given the cost of each offset at one row, returns the least cost of reaching each at the next.
fn step(costs: [Int], left_out: Int) -> List<Int> {
  var least = copy costs
  for offset in 1..least.size { least[offset] = min(least[offset], least[offset - 1]) }
  if left_out == 0 { return least }

  List.filled_by(least.size, offset => {
    miscounted = least[offset] + miscount
    if offset >= left_out { min(least[offset - left_out], miscounted) } else { miscounted }
  })
}

pub fn Alignment.least_cost(self) -> Int {
  @so_far[@so_far.size - 1].min() else panic("there's always the offset 0")
}

// Returns each row's spot in one of the cheapest ways to lay them out.
pub fn Alignment.best_spots(self) -> List<Int> {
  claim result.size == @unwritten.size
  claim every spot in result { @route.has(spot) }

  // No two rows share a spot.
  claim if @route.all_distinct(spot => spot) { result.all_distinct(spot => spot) }

  var spots = List<Int>(), next = @route.size - @so_far.size, left_out = 0
  for row, costs in reverse @so_far {
    invariant every spot in spots { @route.has(spot) }
    invariant if @route.all_distinct(spot => spot) {
      spots.all_distinct(spot => spot) and every spot in spots {
        every stop in 0..@route.size { stop >= row + next or @route[stop] != spot }
      }
    }

    totals = List.filled_by(next + 1, offset => {
      costs[offset] + if next - offset < left_out { miscount } else { 0 }
    })

    next = totals.find_min_by(total => total) else panic("there's always the offset 0")
    left_out = @unwritten[row]
    spots.push(@route[row + next])
  }

  spots.reversed()
}

// Calls `visit(row, spot, cost)` for each spot that a row could be on, with the least cost of a
// whole layout that puts it there.
pub fn Alignment.each_option(self, cost: fn(Int, Int) -> Int, visit: fn(Int, Int, Int)) {
  // This is the least cost of the later rows, for each offset of the current one.
  var rest = List.filled(@route.size - @so_far.size + 1, 0)
  for row, costs in reverse @so_far {
    for offset, edit total in rest {
      spot = @route[row + offset]
      visit(row, spot, costs[offset] + total)
      total += cost(row, spot)
    }

    rest = step(rest.reversed(), @unwritten[row]).reversed()
  }
}

// Works out how likely each row is to be on a spot, by adding up every layout along a route.
//
// The align module finds the cheapest layouts, and explains offsets. But a skipped tree that could
// be any of a hundred makes a hundred dear layouts, which together may be the likelier.
import ./align

// A chance that's this many points behind another adds only a millionth to it.
const negligible = 60.0

fn chance_of(cost: F64) -> F64 { 10.0.pow(-cost / 10.0) }

fn cost_of(chance: F64) -> F64 { -10.0 * chance.log10() }

// The cost of "one or the other", whose chance is the sum of theirs.
fn either(first: F64, second: F64) -> F64 {
  apart = (first - second).abs()
  min(first, second) + if apart > negligible { 0.0 } else { cost_of(1.0 + chance_of(apart)) }
}

// Any skip has the chance of a miscount. One that covers the numbers left out has the rest too.
const miscounted = F64(align.miscount)
const counted = cost_of(1.0 - chance_of(miscounted))

// Given the cost of each offset at one row, returns the cost of reaching each at the next.
fn step(costs: [F64], left_out: Int) -> List<F64> {
  var up_to = copy costs
  for offset in 1..up_to.size { up_to[offset] = either(up_to[offset], up_to[offset - 1]) }
  if left_out == 0 { return up_to }

  List.filled_by(up_to.size, offset => {
    any_skip = up_to[offset] + miscounted
    if offset < left_out { any_skip } else { either(any_skip, up_to[offset - left_out] + counted) }
  })
}

// Calls `visit(row, spot, behind)` for each spot that a row could be on, with how many points less
// likely that is than the row's spot in `chosen`. The other parameters are as for an `Alignment`.
pub fn each_option(
  route: [Int],
  unwritten: [Int],
  chosen: [Int],
  cost: fn(Int, Int) -> Int,
  visit: fn(Int, Int, F64),
) {
  require 1 <= unwritten.size <= route.size, chosen.size == unwritten.size

  offsets = route.size - unwritten.size + 1
  var so_far = List<List<F64>>()
  var costs = List.filled_by(offsets, offset => if offset == 0 { 0.0 } else { F64.infinity() })
  for row, left_out in unwritten {
    costs = step(costs, left_out)
    for offset, edit total in costs { total += F64(cost(row, route[row + offset])) }
    so_far.push(costs)
  }

  // This is the cost of the later rows, for each offset of the current one.
  var rest = List.filled(offsets, 0.0)
  for row, before in reverse so_far {
    own = route[row..].find(chosen[row]) else panic("the chosen spots lie along the route")
    own_cost = before[own] + rest[own]
    for offset, edit after in rest {
      spot = route[row + offset]
      visit(row, spot, before[offset] + after - own_cost)
      after += F64(cost(row, spot))
    }

    rest = step(rest.reversed(), unwritten[row]).reversed()
  }
}

test "where every layout costs the same, the odds go by their number" {
  // Two rows have six layouts on four spots, and three of them have the first row on the first.
  var odds = List.filled(2, List<Text>())
  each_option(
    [0, 1, 2, 3],
    [0, 0],
    [0, 1],
    (_, _) => 0,
    (row, _, behind) => odds[row].push(chance_of(behind).to_fixed(2)),
  )
  expect odds == [["1.00", "0.67", "0.33"], ["1.00", "2.00", "3.00"]]
}

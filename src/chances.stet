// Works out how likely each row is to be on a spot, by adding up every layout along a course.
//
// The align module finds the cheapest layouts, and explains offsets. But a skipped tree that could
// be any of a hundred makes a hundred dear layouts, which together may be the likelier.
import ./align
import ./courses { Costs, Course }

// A chance that's this many points behind another adds only a millionth to it.
const negligible = 60.0

// Powers of e are much quicker than powers of 10. A chance falls by that factor in so many points.
const points_per_e = 10.0 / 10.0.ln()

fn chance_of(cost: F64) -> F64 { (-cost / points_per_e).exp() }

fn cost_of(chance: F64) -> F64 { -points_per_e * chance.ln() }

// The cost of "one or the other", whose chance is the sum of theirs. Both may be infinite.
fn either(first: F64, second: F64) -> F64 {
  apart = (first - second).abs()
  min(first, second) + if apart <= negligible { cost_of(1.0 + chance_of(apart)) } else { 0.0 }
}

// Any skip has the chance of a miscount. One that covers the numbers left out has the rest too.
const miscounted = F64(align.miscount)
const counted = cost_of(1.0 - chance_of(miscounted))

// Given the costs at the row before, returns the cost of reaching each offset at this one.
fn step(course: Course, row: Int, costs: Costs<F64>, left_out: Int) -> Costs<F64> {
  List.filled_by(costs.size, lane => {
    any_skip = course.reach(row, lane, costs, 0, F64.infinity(), either)
    if left_out == 0 { return any_skip }

    enough = course.reach(row, lane, costs, left_out, F64.infinity(), either)
    List.filled_by(
      any_skip.size,
      offset => either(any_skip[offset] + miscounted, enough[offset] + counted),
    )
  })
}

// Calls `visit(row, spot, behind)` for each spot that a row could be on, with how many points less
// likely that is than the row's spot in `chosen`. The other parameters are as for an `Alignment`.
pub fn each_option(
  course: Course,
  unwritten: [Int],
  chosen: [Int],
  cost: fn(Int, Int) -> Int,
  visit: fn(Int, Int, F64),
) {
  require 1 <= unwritten.size <= course.size(), chosen.size == unwritten.size

  offsets = course.size() - unwritten.size + 1
  var so_far = List<Costs<F64>>(), costs = course.start(offsets, 0.0, F64.infinity())
  for row, left_out in unwritten {
    costs = step(course, row, costs, left_out)
    for lane, spots in course.lanes {
      for offset, edit total in costs[lane] { total += F64(cost(row, spots[row + offset])) }
    }

    so_far.push(costs)
  }

  backward = course.reversed()

  // This is the cost of the later rows, for each lane and offset of the current one.
  var rest = List.filled(course.lanes.size, List.filled(offsets, 0.0))
  var by_spot = List.filled(course.size(), F64.infinity())
  for row, before in reverse so_far {
    // A row may reach one spot in both lanes.
    var options = List<Int>()
    for lane, spots in course.lanes {
      for offset, edit after in rest[lane] {
        spot = spots[row + offset]
        total = before[lane][offset] + after
        if total.is_finite() and not by_spot[spot].is_finite() { options.push(spot) }
        by_spot[spot] = either(by_spot[spot], total)
        after += F64(cost(row, spot))
      }
    }

    own_cost = by_spot[chosen[row]]
    for spot in options {
      visit(row, spot, replace(edit by_spot[spot], F64.infinity()) - own_cost)
    }

    if row == 0 { break }
    rest =
      courses.mirrored(step(backward, so_far.size - row, courses.mirrored(rest), unwritten[row]))
  }
}

test "where every layout costs the same, the odds go by their number" {
  // Two rows have six layouts on four spots, and three of them have the first row on the first.
  var odds = List.filled(2, List<Text>())
  each_option(
    Course([[0, 1, 2, 3]]),
    [0, 0],
    [0, 1],
    (_, _) => 0,
    (row, _, behind) => odds[row].push(chance_of(behind).to_fixed(2)),
  )
  expect odds == [["1.00", "0.67", "0.33"], ["1.00", "2.00", "3.00"]]
}

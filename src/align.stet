// Lays a sheet's rows along one course, in order, choosing which spots were skipped.
//
// A row's offset is the number of spots that were skipped before it, so row i with offset k is at
// stop i + k. Offsets never fall from one row to the next.
import ./courses { Costs, Course }

// A recorder who leaves numbers out has usually counted that many gaps. This is the cost of
// supposing that fewer spots were skipped there.
pub const miscount = 25

// The cost of a lane that a row can't be in. No layout's costs add up to anything near it.
const barred = 1 << 60

pub type Alignment {
  pub readonly course: Course,
  pub readonly unwritten: List<Int>,
  // The least cost of the rows up to i, for each lane and offset of row i, is at [i].
  so_far: List<Costs<Int>>,
}
  claim @so_far.size == @unwritten.size

// `unwritten` says how many numbers were left out before each row. `cost(row, spot)` is how much
// worse it is to put that row on the spot than to skip the spot.
pub fn Alignment.new(
  take course: Course,
  unwritten: [Int],
  cost: fn(Int, Int) -> Int,
) -> Alignment {
  require 1 <= unwritten.size <= course.size()
  claim result.unwritten.size == unwritten.size

  var so_far = List<Costs<Int>>()
  start = course.start(course.size() - unwritten.size + 1, 0, barred)
  for row, left_out in unwritten {
    var costs = step(course, row, if row == 0 { start } else { so_far[row - 1] }, left_out)
    for lane, spots in course.lanes {
      for offset, edit total in costs[lane] { total += cost(row, spots[row + offset]) }
    }

    so_far.push(costs)
  }

  Alignment { course, unwritten, so_far }
}

// Given the costs at the row before, returns the least cost of reaching each offset at this one.
fn step(course: Course, row: Int, costs: Costs<Int>, left_out: Int) -> Costs<Int> {
  List.filled_by(costs.size, lane => {
    least = course.reach(row, lane, costs, 0, barred, (a, b) => min(a, b))
    if left_out == 0 { return least }

    counted = course.reach(row, lane, costs, left_out, barred, (a, b) => min(a, b))
    List.filled_by(least.size, offset => min(counted[offset], least[offset] + miscount))
  })
}

// The least cost of a layout that ends in each lane.
fn Alignment.final_costs(self) -> List<Int> {
  @so_far[@so_far.size - 1].map(costs => costs.min() else panic("there's always the offset 0"))
}

pub fn Alignment.least_cost(self) -> Int {
  @final_costs().min() else panic("there's always a lane")
}

// Returns each row's stop in one of the cheapest ways to lay them out.
pub fn Alignment.best_stops(self) -> List<Int> {
  claim result.size == @unwritten.size

  // No two rows share a stop.
  claim result.all_distinct(stop => stop)

  var stops = List<Int>(), next = @course.size() - @so_far.size, left_out = 0, line_start = 0
  var lane = @final_costs().find_min_by(cost => cost) else panic("there's always a lane")
  for row, costs in reverse @so_far {
    invariant stops.all_distinct(stop => stop) and every stop in stops { stop >= row + next }

    turned = @course.other_lane(lane)
    totals = List.filled_by(next + 1, offset => {
      costs[if row + offset < line_start { turned } else { lane }][offset]
        + if next - offset < left_out { miscount } else { 0 }
    })

    next = totals.find_min_by(total => total) else panic("there's always the offset 0")
    if row + next < line_start { lane = turned }
    line_start = @course.line_starts[row + next]
    left_out = @unwritten[row]
    stops.push(row + next)
  }

  stops.reversed()
}

// Calls `visit(row, spot, cost)` for each spot that a row could be on, with the least cost of a
// whole layout that puts it there. A spot that's open to it in both lanes is visited for each.
pub fn Alignment.each_option(self, cost: fn(Int, Int) -> Int, visit: fn(Int, Int, Int)) {
  backward = @course.reversed()

  // This is the least cost of the later rows, for each lane and offset of the current one.
  var rest = List.filled(@course.lanes.size, List.filled(@course.size() - @so_far.size + 1, 0))
  for row, costs in reverse @so_far {
    for lane, spots in @course.lanes {
      for offset, edit total in rest[lane] {
        spot = spots[row + offset]
        if costs[lane][offset] < barred / 2 { visit(row, spot, costs[lane][offset] + total) }
        total += cost(row, spot)
      }
    }

    if row == 0 { break }
    rest =
      courses.mirrored(step(backward, @so_far.size - row, courses.mirrored(rest), @unwritten[row]))
  }
}

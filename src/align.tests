import random
import ./chances
import ./samples { layouts }

fn Alignment.best_spots(self) -> List<Int> {
  stops = @best_stops()
  route = @course.route(stops)
  stops.map(stop => route[stop])
}

test "rows go where they cost least, in the route's order" {
  wanted = [3, 1]
  found = Alignment(Course([[3, 2, 1, 0]]), [0, 0], (row, spot) => if spot == wanted[row] {
    0
  } else {
    9
  })

  expect found.best_spots() == [3, 1]
  expect found.least_cost() == 0
}

test "a number that was left out shows where the gap is" {
  expect Alignment(Course([[0, 1, 2, 3]]), [0, 0, 1], (_, _) => 0).best_spots() == [0, 1, 3]
}

test "a course turns only at the lines that have a row" {
  course = Course([[0, 1], [2, 3], [4, 5], [6, 7]])
  expect course.route([0, 2, 4, 6]) == [0, 1, 3, 2, 4, 5, 7, 6]
  expect course.route([0, 4, 6]) == [0, 1, 3, 2, 5, 4, 6, 7]
  expect course.route([2, 4]) == [0, 1, 2, 3, 5, 4, 6, 7]
}

fn price(layout: [Int], route: [Int], unwritten: [Int], costs: [List<Int>]) -> Int {
  var total = 0, previous = -1
  for row, stop in layout {
    total += costs[row][route[stop]]
    if stop - previous - 1 < unwritten[row] { total += 25 }
    previous = stop
  }

  total
}

test "it agrees with trying every layout, and so do the chances" (seed: u32) {
  var rng = random.new(seed)
  stops = rng.between(1, 8)
  count = rng.between(1, stops)
  var spots = List.filled_by(stops, stop => stop), lines = List<List<Int>>()
  rng.shuffle(edit spots)
  new_lines = each(0.0, 0.4)
  for spot in spots {
    if lines.is_empty() or rng.chance(new_lines) { lines.push([]) }
    lines[lines.size - 1].push(spot)
  }

  course = Course(lines)
  unwritten = List.filled_by(count, _ => if rng.chance(0.3) { rng.below(4) } else { 0 })
  costs = List.filled_by(count, _ => List.filled_by(stops, _ => rng.between(-20, 20)))

  every_layout = layouts(stops, count)
  least = every_layout.map(layout => price(layout, course.route(layout), unwritten, costs)).min()
    else panic("none")
  var cheapest = List<List<Int>>()
  var least_with = Map<(Int, Int), Int>()
  var odds = Map<(Int, Int), F64>()
  for layout in every_layout {
    route = course.route(layout)
    total = price(layout, route, unwritten, costs)
    if total == least { cheapest.push(layout.map(stop => route[stop])) }
    for row, stop in layout {
      edit known = least_with.get_or_insert((row, route[stop]), total)
      known = min(known, total)
      odds.get_or_insert((row, route[stop]), 0.0) += 10.0.pow(F64(-total) / 10.0)
    }
  }

  found = Alignment(course, unwritten, (row, spot) => costs[row][spot])
  best = found.best_spots()
  expect found.least_cost() == least
  expect cheapest.has(best)
  var options = Map<(Int, Int), Int>()
  found.each_option(
    (row, spot) => costs[row][spot],
    (row, spot, cost) => {
      edit known = options.get_or_insert((row, spot), cost)
      known = min(known, cost)
    },
  )
  expect options == least_with

  var visits = 0
  chances.each_option(
    course,
    unwritten,
    best,
    (row, spot) => costs[row][spot],
    (row, spot, behind) => {
      expect (behind - 10.0 * (odds[(row, best[row])] / odds[(row, spot)]).log10()).abs() < 0.001
      visits += 1
    },
  )
  expect visits == odds.size
}

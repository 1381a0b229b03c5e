import random

test "rows go where they cost least, in the route's order" {
  wanted = [3, 1]
  found = Alignment([3, 2, 1, 0], [0, 0], (row, spot) => if spot == wanted[row] { 0 } else { 9 })
  expect found.best_spots() == [3, 1]
  expect found.least_cost() == 0
}

test "a number that was left out shows where the gap is" {
  expect Alignment([0, 1, 2, 3], [0, 0, 1], (_, _) => 0).best_spots() == [0, 1, 3]
}

// Every way to choose `count` of the route's stops, in order.
fn layouts(stops: Int, count: Int) -> List<List<Int>> {
  var found = List<List<Int>>()
  for mask in 0..(1 << stops) {
    chosen = List.filled_by(stops, stop => stop).filter(stop => ((mask >> stop) & 1) == 1)
    if chosen.size == count { found.push(chosen) }
  }

  found
}

fn price(layout: [Int], route: [Int], unwritten: [Int], costs: [List<Int>]) -> Int {
  var total = 0, previous = -1
  for row, stop in layout {
    total += costs[row][route[stop]]
    if stop - previous - 1 < unwritten[row] { total += 25 }
    previous = stop
  }

  total
}

test "it agrees with trying every layout" (seed: u32) {
  var rng = random.new(seed)
  stops = rng.between(1, 8)
  count = rng.between(1, stops)
  var route = List.filled_by(stops, stop => stop)
  rng.shuffle(edit route)
  unwritten = List.filled_by(count, _ => if rng.chance(0.3) { rng.below(4) } else { 0 })
  costs = List.filled_by(count, _ => List.filled_by(stops, _ => rng.between(-20, 20)))

  every_layout = layouts(stops, count)
  least =
    every_layout.map(layout => price(layout, route, unwritten, costs)).min() else panic("none")
  var cheapest = List<List<Int>>(), least_with = Map<(Int, Int), Int>()
  for layout in every_layout {
    total = price(layout, route, unwritten, costs)
    if total == least { cheapest.push(layout.map(stop => route[stop])) }
    for row, stop in layout {
      edit known = least_with.get_or_insert((row, route[stop]), total)
      known = min(known, total)
    }
  }

  found = Alignment(route, unwritten, (row, spot) => costs[row][spot])
  expect found.least_cost() == least
  expect cheapest.has(found.best_spots())
  var options = Map<(Int, Int), Int>()
  found.each_option(
    (row, spot) => costs[row][spot],
    (row, spot, cost) => { options[(row, spot)] = cost },
  )
  expect options == least_with
}

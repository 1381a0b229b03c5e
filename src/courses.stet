// The order in which a recorder passes the spots, where that depends on which lines have a row.
//
// The first line that has a row is walked forward, and the recorder turns round at each later line
// that has one. So a route that's always the same is a course of one line.
//
// A stop is a count of the spots that have been passed. A lane says which spot is at each stop:
// lane 0 if that line is walked forward, and lane 1 if it's walked backward.

pub type Course {
  pub readonly lines: List<List<Int>>,
  pub readonly lanes: List<List<Int>>,
  pub readonly line_starts: List<Int>,  // For each stop, the first stop of its line.
}

pub fn Course.new(lines: [List<Int>]) -> Course {
  var lanes: List<List<Int>> = [lines.flat_map(line => line)], line_starts = List<Int>()
  if lines.size > 1 { lanes.push(lines.flat_map(line => line.reversed())) }
  for line in lines { line_starts.grow_by(line.size, line_starts.size) }

  Course { lines, lanes, line_starts }
}

pub fn Course.size(self) -> Int { @line_starts.size }

// The same course, from its last stop to its first.
pub fn Course.reversed(self) -> Course { Course(@lines.reversed().map(line => line.reversed())) }

// The lane that the recorder is in after turning round, or was in before.
pub fn Course.other_lane(self, lane: Int) -> Int { @lanes.size - 1 - lane }

// Returns the spots in the order in which they're passed, if the rows are at these stops.
pub fn Course.route(self, stops: [Int]) -> List<Int> {
  claim is_permutation(result, @lines.flat_map(line => line))

  walked = Set.of(stops.map(stop => @line_starts[stop]))
  var route = List<Int>(), is_backward = false
  for count, line in @lines {
    invariant is_permutation(route, @lines[..count].flat_map(done => done))

    has_row = walked.has(route.size)
    if is_backward { route.extend(line.reversed()) } else { route.extend(line) }
    if has_row { is_backward = not is_backward }
  }

  route
}

// Costs by lane, and then by offset. Row i with offset k is at stop i + k.
pub type Costs<T> = List<List<T>>

// Turns costs into those of the reversed course, or back.
pub fn mirrored<T: Copy>(costs: Costs<T>) -> Costs<T> { costs.map(lane => lane.reversed()) }

// The costs before the first row, from which it can reach any stop of lane 0.
pub fn Course.start<T: Copy>(self, offsets: Int, free: T, barred: T) -> Costs<T> {
  var costs = List.filled(@lanes.size, List.filled(offsets, barred))
  costs[@other_lane(0)][0] = free
  costs
}

// Given the costs at the row before, returns the cost of reaching each offset of this row in one
// lane, by skipping at least `skips` spots. `either` is the cost of having two ways to get there.
pub fn Course.reach<T: Copy + Owned>(
  self,
  row: Int,
  lane: Int,
  costs: Costs<T>,
  skips: Int,
  barred: T,
  either: fn(T, T) -> T,
) -> List<T> {
  // The row before is either on this line, or on an earlier one that was walked the other way.
  own = costs[lane]
  other = costs[@other_lane(lane)]
  var found = List.filled(own.size, barred), along = barred, turned = barred, any_other = barred
  has_turns = @lines.size > 1 or row == 0  // The first row comes from before the first line.
  for offset in skips..own.size {
    latest = offset - skips
    if has_turns { any_other = either(any_other, other[latest]) }
    if row - 1 + latest < @line_starts[row + offset] {
      along = barred
      turned = any_other
    } else {
      along = either(along, own[latest])
    }

    found[offset] = either(along, turned)
  }

  found
}

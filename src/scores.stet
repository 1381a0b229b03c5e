// Works out once what each row costs on each spot that a walk could give it.
//
// Along any one line, every walk goes as one of two straight walks does. So the 24 ways of walking
// need only the costs along the 8 straight ones.
import ./evidence { Evidence }
import ./history { Event }
import ./planting { Spot }
import ./sheets { Sheet }
import ./walks { Walk }

// The costs along one straight walk, by row and then by offset, as the align module has them.
type Strip { stop_of: List<Int>, offsets: Int, costs: List<i16> }

fn Strip.new(route: [Int], row_count: Int, evidence: Evidence) -> Strip {
  offsets = route.size - row_count + 1
  var stop_of = List.filled(route.size, 0), costs = List<i16>()
  for stop, spot in route { stop_of[spot] = stop }

  for row in 0..row_count {
    for spot in route[row..row + offsets] { costs.push(i16(evidence.cost(row, spot))) }
  }

  Strip { stop_of, offsets, costs }
}

fn Strip.cost(self, row: Int, spot: Int) -> Int? {
  offset = @stop_of[spot] - row
  if 0 <= offset < @offsets { Int(@costs[row * @offsets + offset]) } else { none }
}

// The cost of a pinned row on any other spot. It's more than all of a sheet's evidence can add up
// to, so a layout that breaks a pin is never the best, or close to it, if any layout keeps them
// all.
const off_pin = 1 << 32

pub type Scores { pub readonly evidence: Evidence, strips: Map<Walk, Strip>, pins: List<Int?> }

pub fn Scores.new(sheet: Sheet, spots: [Spot], timelines: [List<Event>]) -> Scores {
  evidence = Evidence(sheet, timelines)
  var strips = Map<Walk, Strip>()
  for walk in sheet.possible_walks() {
    for straight in walk.straight_walks() {
      if strips.has(straight) { continue }
      strips[straight] = Strip(straight.route(spots), sheet.rows.size, evidence)
    }
  }

  Scores { evidence, strips, pins: sheet.rows.map(row => row.pin) }
}

pub type WalkScores { forward: read Strip, backward: read Strip, pins: [Int?] }

pub fn Scores.along(self, walk: Walk) -> WalkScores {
  [forward, backward] = walk.straight_walks()
  WalkScores { forward: @strips[forward], backward: @strips[backward], pins: @pins }
}

// The same as `Evidence.cost`, unless the row is pinned elsewhere.
pub fn WalkScores.cost(self, row: Int, spot: Int) -> Int {
  if @pins[row] is some(pin) and pin != spot { return off_pin }
  @forward.cost(row, spot)
    else @backward.cost(row, spot)
    else panic("the walk can't put the row there")
}

// Weighs how well a row suits a spot, given the map and the other years' sheets.
//
// A cost is in points, where 10 points mean that something is 10 times less likely. So costs add
// up, and only the difference between two readings of a sheet means anything.
import ./cells { Name, Year }
import ./history { Event }
import ./planting { Planting }
import ./sheets { Row, Status }
import ./trunks { Measure }

pub const wrong_variety = 15  // One tree is written down as two varieties.
const any_variety = 5         // There's nothing to compare a variety with.
const matching_girth = -11    // A girth is just as expected, which any other tree's seldom is.
const wrong_girth = 17        // A girth is badly measured or copied.
const missed_tree = 20        // A living tree is skipped, or taken for dead.
const replanting = 5          // A tree that died is replaced.
const filling_a_gap = 12      // A spot that the map leaves empty is planted.

// What's known of a tree in some year. Varieties are numbered, so they're quick to compare.
data Sight { year: Year?, status: Status, variety: Int?, trunk: Measure?, is_gap: Bool = false }

// What a spot held at the nearest time that anything is known of it.
type State = tree(Sight) | empty(since: Year) | never_planted

// The spot as it was before a census, and as it was after, if that's known.
data Surroundings { before: State, after: State? }

pub type Evidence { rows: List<Sight>, spots: List<Surroundings>, skip_costs: List<Int> }

// Whatever the timelines say about the sheet's own year is left out.
pub fn Evidence.new(sheet: sheets.Sheet, timelines: [List<Event>]) -> Evidence {
  var varieties = Map<Text, Int>(), rows = List<Sight>(), spots = List<Surroundings>()
  for row in sheet.rows { rows.push(sight_of(row, edit varieties)) }
  for timeline in timelines {
    spots.push(Surroundings {
      before: state_before(sheet.year, timeline, edit varieties),
      after: state_after(sheet.year, timeline, edit varieties),
    })
  }

  skip_costs = spots.map(spot => spot.cost_if_empty(sheet.year))
  Evidence { rows, spots, skip_costs }
}

// How much worse it is to put this row on the spot than to skip the spot.
pub fn Evidence.cost(self, row: Int, spot: Int) -> Int {
  sight = @rows[row]
  around = @spots[spot]
  if not sight.is_gap { return around.cost_if_alive(sight) - @skip_costs[spot] }

  // A dead tree with no pods is as good as a skipped one, but it may still have a variety.
  if around.before is :tree(earlier) and differ(earlier.variety, sight.variety) {
    return wrong_variety
  }

  0
}

// Counts the row's variety and its girth, each if it contradicts the spot's past or its future and
// agrees with neither. One slip in another year then isn't held against this row.
pub fn Evidence.clashes(self, row: Int, spot: Int) -> Int {
  sight = @rows[row]
  around = @spots[spot]
  if sight.is_gap { return 0 }

  past = compare(around.before, sight)
  future = if sight.status is not :dead and around.after is some(:tree(later)) {
    compare(:tree(sight), later)
  } else {
    Agreement {}
  }

  [[past.variety, future.variety], [past.girth, future.girth]].count(
    sides => sides.has(false) and not sides.has(true)
  )
}

// The cost of all that a spot's timeline supposes, from each year to the next.
pub fn cost_of(timeline: [Event]) -> Int {
  var varieties = Map<Text, Int>(), state = State.never_planted, cost = 0

  // This is the same, if the recorders have only missed the tree since it was last seen.
  var last_seen = State.never_planted, cost_if_missed = 0
  for event in timeline {
    if event is :row(row) and not row.is_gap() {
      later: State = :tree(sight_of(row, edit varieties))
      dying = if row.status is :dead { death_cost(row.year, row.year) } else { 0 }
      cost += change_cost(state, later) + dying
      cost_if_missed += change_cost(last_seen, later) + dying
      if cost_if_missed < cost { state = last_seen }
    } else if event is :row(Row { year, .. }) | :skipped(year) {
      cost += change_cost(state, :empty(year))
      cost_if_missed += missed_tree
      state = state.followed_by(event, edit varieties)
      continue
    }

    state = state.followed_by(event, edit varieties)
    last_seen = state
    cost = min(cost, cost_if_missed)
    cost_if_missed = cost
  }

  min(cost, cost_if_missed)
}

// Whether the row has another variety than the map's tree, and isn't plainly its replacement.
pub fn belies(row: Row, planting: Planting) -> Bool {
  var varieties = Map<Text, Int>()
  planted = sight_on_map(planting, edit varieties)
  compare(:tree(planted), sight_of(row, edit varieties)).variety == false
}

// Each is none if there's nothing to compare.
data Agreement { variety: Bool? = none, girth: Bool? = none }

fn compare(earlier: State, later: Sight) -> Agreement {
  if later.status is :replanted { return Agreement {} }
  match earlier {
    :never_planted => Agreement { girth: false }
    :empty(since) => {
      if later.trunk is some(trunk) and not trunk.could_date_from(since) {
        Agreement { girth: false }
      } else {
        Agreement {}
      }
    }
    :tree(first) if is_plainly_new(first, later) => Agreement {}
    :tree(first) => {
      var found = Agreement {}
      if (first.variety, later.variety) is (some(a), some(b)) { found.variety = a == b }
      if (first.trunk, later.trunk) is (some(a), some(b)) { found.girth = trunks.is_steady(a, b) }
      found
    }
  }
}

fn is_plainly_new(earlier: Sight, later: Sight) -> Bool {
  (some(year), some(trunk)) = (earlier.year, later.trunk) else return false
  previous = earlier.trunk else return trunk.is_too_thin_for(year)
  trunk.could_date_from(previous.year) and trunks.has_collapsed(previous.girth, trunk.girth)
}

fn number_of(variety: Name?, edit varieties: Map<Text, Int>) -> Int? {
  next = varieties.size
  varieties.get_or_insert((try variety).key, next)
}

fn sight_of(row: Row, edit varieties: Map<Text, Int>) -> Sight {
  variety = number_of(row.variety, edit varieties)
  Sight {
    year: row.year,
    status: row.status,
    variety,
    trunk: trunks.measure(row),
    is_gap: row.is_gap(),
  }
}

fn sight_on_map(planting: Planting, edit varieties: Map<Text, Int>) -> Sight {
  variety = number_of(planting.variety, edit varieties)
  Sight { year: planting.year, status: :alive, variety, trunk: none }
}

// Fills this sight's blanks from another of what's taken to be the same tree.
fn Sight.filled_from(self, other: Sight) -> Sight {
  Sight { ..self, variety: @variety else other.variety, trunk: @trunk else other.trunk }
}

fn state_before(year: Year, timeline: [Event], edit varieties: Map<Text, Int>) -> State {
  var state = State.never_planted
  for event in timeline {
    if event.year() is some(when) and (when > year or (when == year and event is not :planted(_))) {
      break
    }

    state = state.followed_by(event, edit varieties)
  }

  state
}

fn State.followed_by(take self, event: Event, edit varieties: Map<Text, Int>) -> State {
  match event {
    :planted(planting) => :tree(sight_on_map(planting, edit varieties))
    :row(row) if row.status is not :dead => {
      sight = sight_of(row, edit varieties)
      :tree(
        if self is :tree(earlier) and row.status is :alive {
          sight.filled_from(earlier)
        } else {
          sight
        }
      )
    }
    :row(Row { year, .. }) | :skipped(year) => if self is :never_planted {
      self
    } else {
      :empty(year)
    }
    :unknown(_) | :maybe_marked(_) | :pinned_mark(_) => self
  }
}

fn state_after(year: Year, timeline: [Event], edit varieties: Map<Text, Int>) -> State? {
  var state: State? = none
  for event in reverse timeline {
    if event.year() is not some(when) or when <= year { break }
    match event {
      :planted(_) => state = none
      :row(row) if not row.is_gap() => {
        sight = sight_of(row, edit varieties)
        state = :tree(
          if state is some(:tree(later))
              and row.status is not :dead
              and later.status is not :replanted {
            sight.filled_from(later)
          } else {
            sight
          }
        )
      }
      :row(Row { year: when, .. }) | :skipped(when) => state = :empty(when)
      :unknown(_) | :maybe_marked(_) | :pinned_mark(_) => {}
    }
  }

  state
}

fn Surroundings.cost_if_alive(self, sight: Sight) -> Int {
  cost = change_cost(@before, :tree(sight))
  if sight.status is :dead {
    // The tree bore its pods, and then died.
    year = sight.year else panic("every row has a year")
    return cost + Surroundings { before: :tree(sight), after: @after }.cost_if_empty(year)
  }

  after = @after else return cost
  is_old_tree = sight.status is :alive
  known = if is_old_tree and @before is :tree(earlier) { sight.filled_from(earlier) } else { sight }
  cost + change_cost(:tree(known), after)
}

// The spot may really be empty, or the recorder may have missed its tree.
fn Surroundings.cost_if_empty(self, year: Year) -> Int {
  cost = change_cost(@before, :empty(year))
  after = @after else return cost
  empty: State = if @before is :never_planted { :never_planted } else { :empty(year) }
  min(cost + change_cost(empty, after), missed_tree + change_cost(@before, after))
}

// The cost of supposing that a spot went from one state to another.
fn change_cost(earlier: State, later: State) -> Int {
  match (earlier, later) {
    (:tree(first), :tree(second)) => {
      replaced =
        death_cost(first.year, second.year) + replanting + seedling_cost(first.year, second)
      if second.status is :replanted {
        replaced
      } else {
        min(replaced, same_tree_cost(first, second))
      }
    }
    (:tree(first), :empty(year)) => death_cost(first.year, year)
    (:empty(since), :tree(second)) => {
      min(replanting + seedling_cost(since, second), missed_tree + any_variety)
    }
    (:never_planted, :tree(second)) => filling_a_gap + seedling_cost(none, second)
    else => 0
  }
}

// About 1 tree in 25 dies each year.
fn death_cost(from: Year?, to: Year?) -> Int {
  (some(first), some(last)) = (from, to) else return 10
  match last - first {
    0..=1 => 14
    2..=3 => 10
    4..=9 => 7
    else => 4
  }
}

fn same_tree_cost(earlier: Sight, later: Sight) -> Int {
  variety_cost = if differ(earlier.variety, later.variety) {
    wrong_variety
  } else if earlier.variety is none and later.variety is not none {
    any_variety
  } else {
    0
  }

  trunk = later.trunk else return variety_cost
  if earlier.trunk is some(previous) { return variety_cost + growth_cost(previous, trunk) }
  is_stunted = earlier.year is some(year) and trunk.is_too_thin_for(year)
  variety_cost + if is_stunted { wrong_girth } else { 0 }
}

// This follows a bell curve for two deviations, and then rises in a line, since real errors have
// long tails. The more years lie between the measures, the less a good match says.
fn growth_cost(earlier: Measure, later: Measure) -> Int {
  tenths = trunks.deviation(earlier, later)
  misfit = if tenths <= 20 { tenths * tenths / 46 } else { tenths * 2 / 3 - 5 }
  best = min(matching_girth + trunks.spread(earlier, later) / 12 - 1, 0)
  min(best + misfit, wrong_girth)
}

// The cost of supposing that this tree was planted in the year `since`, or later.
fn seedling_cost(since: Year?, sight: Sight) -> Int {
  variety_cost = if sight.variety is none { 0 } else { any_variety }
  (some(year), some(trunk)) = (since, sight.trunk) else return variety_cost
  variety_cost + if trunk.could_date_from(year) { 0 } else { wrong_girth }
}

fn differ(first: Int?, second: Int?) -> Bool {
  first is not none and second is not none and first != second
}

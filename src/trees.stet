// One tree's record, which can't be given a row that shows another tree.
import ./cells { Name, Year }
import ./planting { Planting }
import ./sheets { Row }
import ./trunks { Measure }

// Why a tree has an identity of its own.
pub type Origin =
  | map            // It's on the planting map.
  | marked         // A recorder marked it as replanted.
  | checked        // A person found it to be new.
  | filled_gap     // It was found where no tree was standing.
  | thinner_trunk  // It's too thin to be the tree that was here, and could be a seedling.
  | unconfirmed    // It may be the tree that was here, but the sheets can't show that.

// What became of a tree. The year is the first in which it's known to be gone.
pub type Fate = standing | missing(Year) | dead(Year) | replaced(Year)

pub type Tree {
  pub readonly origin: Origin,
  // The year of planting for a tree on the map, and for any other the year it was first seen.
  pub readonly since: Year?,
  // The year from which its age is counted. That's `since`, or else that of its spot's first row.
  pub readonly planted_by: Year?,
  pub readonly variety: Name?,
  pub readonly harvests: List<Row> = [],
  pub fate: Fate = :standing,
}
  // No tree receives two rows from the same census.
  claim every j in 0..@harvests.size {
    every i in 0..j { @harvests[i].year < @harvests[j].year }
  }
  // No tree has a harvest from before it was planted as a replacement, or after it died.
  claim every i in 1..@harvests.size {
    @harvests[i].status is not :replanted and @harvests[i - 1].status is not :dead
  }
  // No tree has a harvest from before it was planted, or first seen.
  claim every row in @harvests { (@since else 0) <= row.year }
  claim @origin is :map or @since is not none
  claim @since is none or @planted_by == @since
  claim every row in @harvests { @planted_by is some(year) and year <= row.year }
  // A row that's marked as replanted is never the map's tree's, or any older tree's.
  claim every row in @harvests {
    if row.status is :replanted {
      @since == row.year
        and if row.check is some(:new(_)) { @origin is :checked } else { @origin is :marked }
    }
  }
  // No tree has a harvest from a trunk that it's less than three quarters as thick as.
  claim every j in 0..@harvests.size {
    every i in 0..j {
      if @harvests[i].girth is some(earlier) and @harvests[j].girth is some(later) {
        4 * later >= 3 * earlier
      }
    }
  }
  // No tree's first girth is too thin for the years that its harvests show it to have stood.
  claim every j in 0..@harvests.size {
    if @harvests[j].girth is some(girth) and every i in 0..j { @harvests[i].girth is none } {
      girth >= min(10 * (@harvests[j].year - @harvests[0].year), 150)
    }
  }

// The first row at the spot counts whether or not the tree is given it.
pub fn Tree.planted(planting: Planting, first_row_year: Year?) -> Tree {
  Tree {
    origin: :map,
    since: planting.year,
    planted_by: planting.year else first_row_year,
    variety: planting.variety,
  }
}

pub fn Tree.found(origin: Origin, row: Row) -> Tree {
  proved require origin is not :map
    and (origin == marked_origin(row) or row.status is not :replanted)

  Tree { origin, since: row.year, planted_by: row.year, variety: row.variety, harvests: [row] }
}

// A replacement that's known only from the mark on a row that's withheld.
pub fn Tree.marked(row: Row) -> Tree {
  Tree { origin: marked_origin(row), since: row.year, planted_by: row.year, variety: none }
}

// The origin of the tree that a replanted row starts.
pub fn marked_origin(row: Row) -> Origin {
  if row.check is some(:new(_)) { :checked } else { :marked }
}

// These put plantings and censuses in one order. A tree on the map is taken to be planted before
// that year's census, or before all of them if it has no year.
pub spec fn planting_time(year: Year?) -> Int {
  if year is some(known) { 2 * known } else { 0 }
}

pub spec fn census_time(year: Year) -> Int { 2 * year + 1 }

pub spec fn Tree.start(self) -> Int {
  if @origin is not :map and @since is some(year) {
    census_time(year)
  } else {
    planting_time(@since)
  }
}

// Whether the tree's start and all of its harvests come before this time.
pub spec fn Tree.predates(self, time: Int) -> Bool {
  @start() < time and every row in @harvests { census_time(row.year) < time }
}

// Whether each of a spot's trees starts after the last harvest of those before it, and at most one
// is the map's.
pub spec fn follow_each_other(found: [Tree]) -> Bool {
  every j in 0..found.size {
    every i in 0..j { found[j].follows(found[i]) }
  }
}

pub spec fn Tree.follows(self, earlier: Tree) -> Bool {
  earlier.predates(@start()) and not (earlier.origin is :map and @origin is :map)
}

pub spec fn Tree.has_not_died(self) -> Bool {
  every row in @harvests { row.status is not :dead }
}

pub spec fn Tree.is_planted_by(self, year: Year) -> Bool {
  @planted_by is some(first) and first <= year
}

pub spec fn Tree.could_have(self, row: Row) -> Bool {
  row.status is not :replanted and not (trunks.measure(row) is some(trunk) and @has_outgrown(trunk))
}

pub fn Tree.add(edit self, row: Row) {
  proved require @predates(census_time(row.year)) and @has_not_died() and @could_have(row)
  proved require @is_planted_by(row.year)

  @harvests.push(row)
  if @variety is none { @variety = row.variety }
}

pub fn Tree.was_much_thicker_than(self, girth: sheets.Girth) -> Bool {
  @harvests.any(row => row.girth is some(earlier) and trunks.has_collapsed(earlier, girth))
}

// Whether this trunk is too thin to be the tree's, going by its earlier measures or else its age.
pub fn Tree.has_outgrown(self, trunk: Measure) -> Bool {
  if @last_measure() is not none { return @was_much_thicker_than(trunk.girth) }
  @planted_by is some(year) and trunk.is_too_thin_for(year)
}

// Whether this trunk is too thin to be the tree's, and yet too thick for a seedling that was
// planted since the tree was last measured.
pub fn Tree.is_impossible_drop(self, trunk: Measure) -> Bool {
  last = @last_measure() else return false
  @was_much_thicker_than(trunk.girth) and not trunk.could_date_from(last.year)
}

// Whether a person found the tree here too recently for a seedling to have grown this trunk since.
// A `same` that counts as blank changes nothing here, as such a trunk keeps its row off the tree.
pub fn Tree.was_checked_too_late_for(self, trunk: Measure) -> Bool {
  @harvests.any(row => row.check is some(:same) and not trunk.could_date_from(row.year))
}

pub fn Tree.measures(self) -> List<Measure> { @harvests.filter_map(row => trunks.measure(row)) }

pub fn Tree.last_measure(self) -> Measure? {
  trunks.measure(try @harvests.last_where(row => row.girth is not none))
}

// The last year in which the tree is known to have stood here.
pub fn Tree.last_seen(self) -> Year? { @harvests.last()?.year else @since }

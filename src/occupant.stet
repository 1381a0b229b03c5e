// The tree that's at a spot while its history is traced, and the doubts about whether it's still
// there. Each new tree starts with none, and they're no part of its finished record.
import ./cells { Name, Year }
import ./sheets { Row }
import ./trees { Tree }

pub data Occupant {
  tree: Tree,
  has_lost_sight: Bool = false,  // Whether a census has missed the tree since its last row.
  withheld_mark: Year? = none,   // The first census that may have marked its replacement.
  pinned_mark: Year? = none,     // The first that was held with such a mark pinned to this spot.
}

// Whether a person has found this row to be the tree's. After a pinned mark, `same` may only mean
// the same as that seedling, and so counts as blank.
pub fn Occupant.is_vouched_for_by(self, row: Row) -> Bool {
  row.check is some(:same) and not (@pinned_mark is some(year) and year < row.year)
}

// Whether this is the tree's variety, or that of a row that a person has found to be the tree's.
pub fn Occupant.goes_by(self, variety: Name) -> Bool {
  @tree.variety?.key == variety.key
    or @tree.harvests.any(row => @is_vouched_for_by(row) and row.variety?.key == variety.key)
}

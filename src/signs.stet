// The doubtful signs that a tree was replaced: a missed census, another variety or a thinner trunk.
// Where a row leaves a cell blank, the sign may only show on a later one.
import ./occupant { Occupant }
import ./sheets { Row }
import ./trunks { Measure }

// When the tree may have been replaced, as seen from one row.
pub type Replacement = no_sign | before_row | before_or_after

// `ahead` has the rows that follow this one, and `next_trunks` their measures, apart from slips.
pub fn find_replacement(
  there: Occupant,
  row: Row,
  ahead: [Row],
  next_trunks: [Measure],
) -> Replacement {
  tree = there.tree
  var measures = copy next_trunks
  if trunks.measure(row) is some(own) { measures.insert(0, own) }
  if not could_be_planted_since(tree.last_seen(), measures.first()) { return :no_sign }

  has_thinned =
    (tree.last_measure(), measures.first()) is (some(last), some(next)) and next.girth < last.girth
  if has_thinned and row.girth is not none { return :before_row }

  rows = until_girth_drops([row] + ahead, measures)
  if find_variety_change(there, rows) is some(at) {
    could_be_later = rows[..at].any(blank => {
      could_be_planted_since(blank.year, measures.first_where(trunk => trunk.year > blank.year))
    })

    return if could_be_later { :before_or_after } else { :before_row }
  }

  if has_thinned { :before_or_after } else if there.has_lost_sight { :before_row } else { :no_sign }
}

// Whether the next trunk after a withheld mark could be that seedling's, and not this tree's. For a
// tree with a harvest, that census is already one that missed it.
pub fn could_be_marked(there: Occupant, trunk: Measure?) -> Bool {
  year = there.withheld_mark else return false
  there.tree.harvests.is_empty() and could_be_planted_since(year - 1, trunk)
}

fn could_be_planted_since(year: Int?, trunk: Measure?) -> Bool {
  (some(since), some(measure)) = (year, trunk) else return true
  measure.could_date_from(since)
}

// Keeps the rows up to the last measure before a trunk that looks like yet another tree's.
fn until_girth_drops(take rows: List<Row>, measures: [Measure]) -> List<Row> {
  for at in 1..measures.size {
    (last, next) = (measures[at - 1], measures[at])
    could_be_seedling = next.girth < last.girth and next.could_date_from(last.year)
    if could_be_seedling or trunks.has_collapsed(last.girth, next.girth) {
      return rows.filter(row => row.year <= last.year)
    }
  }

  rows
}

// Finds the first row with a variety, if that isn't the tree's. One that's back to the old variety
// at its next mention was only a slip of the pen.
fn find_variety_change(there: Occupant, rows: [Row]) -> Int? {
  if there.tree.variety is none { return none }
  at = try rows.find_where(row => row.variety is not none)
  mentions = rows[at..].filter_map(row => row.variety)
  if mentions.first_items(2).any(variety => there.goes_by(variety)) { none } else { at }
}

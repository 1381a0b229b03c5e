// Splits what happened at one spot into the trees that have stood there.
import ./cells { Name, Year }
import ./planting { Planting }
import ./reasons { Reason }
import ./sheets { Row }
import ./trees { Origin, Tree }
import ./trunks { Measure }

// What the map or one census says about a spot. A timeline is a list of these, oldest first.
pub type Event =
  | planted(Planting)
  | row(Row)
  | skipped(Year)  // The recorder walked past without writing a row.
  | unknown(Year)  // The spot's row, if it had one, was withheld.

pub fn Event.year(self) -> Year? {
  match self {
    :planted(planting) => planting.year
    :row(row) => row.year
    :skipped(year) | :unknown(year) => year
  }
}

pub data History {
  trees: List<Tree> = [],
  listed_gaps: List<Row> = [],
  skipped: List<Year> = [],
  withheld: List<(Row, Reason)> = [],
}

pub fn trace(timeline: [Event]) -> History {
  var history = History {}, current: Tree? = none
  var has_lost_sight = false  // Whether a census has missed the current tree since its last row.
  for at, event in timeline {
    match event {
      :planted(planting) => {
        if planting.year is some(year) { history.retire(current.take(), :replaced(year)) }
        current = Tree.planted(planting)
        has_lost_sight = false
      }
      :skipped(year) => {
        history.skipped.push(year)
        if edit current is some(tree) and tree.fate is :standing { tree.fate = :missing(year) }
        has_lost_sight = true
      }
      // Until a tree has a harvest, a withheld census is no different from one never taken.
      :unknown(_) => if current is some(tree) and tree.harvests.size > 0 { has_lost_sight = true }
      :row(row) => {
        verdict = judge(current, has_lost_sight, row, timeline[at + 1..])
        history.file(edit current, row, verdict)
        has_lost_sight = verdict is :withhold(_)
      }
    }
  }

  if current is some(tree) { history.trees.push(tree) }
  history
}

type Verdict = gap | same_tree | new_tree(Origin) | withhold(Reason)

fn History.file(edit self, edit current: Tree?, row: Row, verdict: Verdict) {
  match verdict {
    :gap => @listed_gaps.push(row)
    :withhold(reason) => @withheld.push((row, reason))
    :same_tree => {
      edit tree = current else panic("only a tree that's there can be the same one")
      tree.add(row)
      tree.fate = :standing
    }
    :new_tree(origin) => {
      @retire(current.take(), :replaced(row.year))
      current = Tree.found(origin, row)
    }
  }

  if row.status is :dead { @retire(current.take(), :dead(row.year)) }
}

fn History.retire(edit self, take current: Tree?, fate: trees.Fate) {
  var tree = current else return
  tree.fate = fate
  @trees.push(tree)
}

// Decides whose row this is. Where it could be the old tree's or a replacement's, it's never given
// to the old tree, since two identities can be joined later but mixed harvests can't be parted.
fn judge(current: Tree?, has_lost_sight: Bool, row: Row, later: [Event]) -> Verdict {
  if row.is_gap() { return :gap }
  if row.status is :replanted { return :new_tree(:marked) }
  tree = current else return :new_tree(:filled_gap)

  ahead = rows_ahead(row, later)
  next_trunk = ahead.filter_map(next => trunks.measure(next)).first()
  own_trunk = trunks.measure(row)
  if own_trunk is some(trunk) {
    if is_slip(tree.last_measure(), trunk, next_trunk) { return :withhold(:odd_girth) }
    if tree.has_outgrown(trunk) { return :new_tree(:thinner_trunk) }
  } else if next_trunk is some(trunk) and tree.has_outgrown(trunk) {
    // The tree was replaced before the next measure, but that may be before or after this row.
    return :withhold(:unclear_tree)
  }

  is_suspect = has_lost_sight or changes_variety(tree, row, ahead) or has_thinned(tree, row)
  if is_suspect and could_be_replacement(tree, own_trunk else next_trunk) {
    :new_tree(:unconfirmed)
  } else {
    :same_tree
  }
}

// Returns the rows after this one, for as long as nothing says that its tree has gone.
fn rows_ahead(row: Row, later: [Event]) -> List<Row> {
  var rows = List<Row>()
  if row.status is :dead { return rows }
  for event in later {
    match event {
      :planted(_) => break
      :skipped(_) | :unknown(_) => {}
      :row(next) => {
        if next.is_gap() or next.status is :replanted { break }
        rows.push(next)
        if next.status is :dead { break }
      }
    }
  }

  rows
}

// Whether the measures on either side of this one agree with each other, and neither with it.
fn is_slip(previous: Measure?, trunk: Measure, next: Measure?) -> Bool {
  (some(before), some(after)) = (previous, next) else return false
  trunks.is_steady(before, after)
    and not trunks.is_steady(before, trunk)
    and not trunks.is_steady(trunk, after)
}

// A variety that's back to the old one at its next mention was only a slip of the pen.
fn changes_variety(tree: Tree, row: Row, ahead: [Row]) -> Bool {
  (some(known), some(written)) = (tree.variety, row.variety) else return false
  next: Name? = ahead.filter_map(each_row => each_row.variety).first()
  written.key != known.key and next?.key != known.key
}

fn has_thinned(tree: Tree, row: Row) -> Bool {
  tree.last_measure() is some(last) and row.girth is some(girth) and girth < last.girth
}

fn could_be_replacement(tree: Tree, trunk: Measure?) -> Bool {
  (some(last_seen), some(measure)) = (tree.last_seen(), trunk) else return true
  measure.could_date_from(last_seen)
}

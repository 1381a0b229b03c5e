// Splits what happened at one spot into the trees that have stood there.
part proofs/history

import ./cells { Year, after_last_year, first_year }
import ./occupant { Occupant }
import ./planting { Planting }
import ./reasons { Reason }
import ./sheets { Row }
import ./signs
import ./slips
import ./trees { Origin, Tree }
import ./trunks

// What the map or one census says about a spot. A timeline is a list of these, oldest first.
pub type Event =
  | planted(Planting)
  | row(Row)
  | skipped(Year)       // The recorder walked past without writing a row.
  | unknown(Year)       // The spot's row, if it had one, was withheld.
  | maybe_marked(Year)  // It's unknown, and one of the rows that found no spot says replanted.
  | pinned_mark(Year)   // Such a row is pinned to this spot, but its sheet is held back.

pub fn Event.year(self) -> Year? {
  match self {
    :planted(planting) => planting.year
    :row(row) => row.year
    :skipped(year) | :unknown(year) | :maybe_marked(year) | :pinned_mark(year) => year
  }
}

pub spec fn Event.time(self) -> Int {
  match self {
    :planted(planting) => trees.planting_time(planting.year)
    :row(row) => trees.census_time(row.year)
    :skipped(year) | :unknown(year) | :maybe_marked(year) | :pinned_mark(year) =>
      trees.census_time(year)
  }
}

pub data History {
  trees: List<Tree> = [],
  listed_gaps: List<Row> = [],
  skipped: List<Year> = [],
  withheld: List<(Row, Reason)> = [],
}

// These count how many times a row is in each place, so that claims can follow every row.
pub spec fn copies_along(timeline: [Event], row: Row) -> Int {
  timeline.count(event => event is :row(written) and written == row)
}

pub spec fn withheld_rows(withheld: [(Row, Reason)]) -> List<Row> { withheld.map(held => held.0) }

pub spec fn withholds_all(withheld: [(Row, Reason)], rows: [Row]) -> Bool {
  every row in rows {
    any held in withheld { held.0 == row }
  }
}

pub spec fn History.harvests(self) -> List<Row> { @trees.flat_map(tree => tree.harvests) }

pub spec fn History.copies_of(self, row: Row) -> Int {
  @harvests().count_of(row) + @listed_gaps.count_of(row) + withheld_rows(@withheld).count_of(row)
}

// gaps.csv has no column for pods, so a row that has any mustn't go there.
spec fn History.lists_only_gaps(self) -> Bool {
  every row in @listed_gaps { row.status is :dead and sheets.pods_of(row) == 0 }
}

// `mark` is a row that says dead or replanted. Its own pods are the old tree's if it says dead.
spec fn is_wholly_before(tree: Tree, mark: Row) -> Bool {
  every row in tree.harvests {
    row.year < mark.year or (row.year == mark.year and mark.status is :dead)
  }
}

spec fn is_wholly_after(tree: Tree, mark: Row) -> Bool {
  every row in tree.harvests {
    row.year > mark.year or (row.year == mark.year and mark.status is :replanted)
  }
}

spec fn none_spans(found: [Tree], mark: Row) -> Bool {
  every tree in found { is_wholly_before(tree, mark) or is_wholly_after(tree, mark) }
}

// Whether the row's girth is under three quarters of one of the tree's or, if that has none, too
// thin for its age.
spec fn is_too_thin(row: Row, tree: Tree) -> Bool {
  girth = row.girth else return false
  if every earlier in tree.harvests { earlier.girth is none } {
    return tree.planted_by is some(year) and girth < 150 and girth < 10 * (row.year - year)
  }

  any earlier in tree.harvests { earlier.girth is some(was) and 4 * girth < 3 * was }
}

// Whether the row's trunk is too thin to be `previous`, and thin enough to have been planted since
// that was last measured. If it never was, its age decides. Either way, it also has to be thin
// enough to have been planted since a person last found `previous` there.
spec fn is_seedling(row: Row, previous: Tree) -> Bool {
  girth = row.girth else return false
  is_too_thin(row, previous) and every earlier in previous.harvests {
    if earlier.girth is not none or earlier.check is some(:same) {
      girth <= 50 + 60 * (row.year - earlier.year)
    }
  }
}

spec fn began_as_seedling(tree: Tree, previous: Tree) -> Bool {
  tree.harvests.size > 0 and is_seedling(tree.harvests[0], previous)
}

spec fn thinner_trunks_are_seedlings(found: [Tree]) -> Bool {
  every i in 0..found.size {
    if found[i].origin is :thinner_trunk { i > 0 and began_as_seedling(found[i], found[i - 1]) }
  }
}

// Whether the row's trunk is too thick for a seedling that was marked in that year.
spec fn outgrows(row: Row, mark: Year) -> Bool {
  row.girth is some(girth) and girth > 50 + 60 * (row.year - (mark - 1))
}

spec fn tape_disputes(timeline: [Event], mark: Year) -> Bool {
  any event in timeline {
    event is :row(row) and row.year > mark and outgrows(row, mark)
  }
}

spec fn stops_at(tree: Tree, mark: Year) -> Bool {
  (tree.since else 0) > mark or every row in tree.harvests { row.year < mark }
}

// The rules that can be told from a history alone, which `trace` explains.
pub spec fn History.is_sound(self) -> Bool {
  @lists_only_gaps() and trees.follow_each_other(@trees) and thinner_trunks_are_seedlings(@trees)
}

// A spot has at most one event for each census, and so one row a year. The map plants it at most
// once.
pub spec fn is_in_order(timeline: [Event]) -> Bool {
  every j in 0..timeline.size {
    every i in 0..j {
      timeline[i].time() < timeline[j].time()
        and not (timeline[i] is :planted(_) and timeline[j] is :planted(_))
    }
  }
}

// The girth of this year is a tree's first or last, and was miswritten.
type EndSlip { year: Year }

pub fn trace(timeline: [Event]) -> History {
  proved require is_in_order(timeline)
  claim terminates
  claim result.lists_only_gaps()
  claim every row: Row { result.copies_of(row) == copies_along(timeline, row) }

  // A replacement never inherits the harvests of a tree before it.
  claim trees.follow_each_other(result.trees)

  // No tree has harvests from both sides of a death or a replanting at its spot.
  claim every event in timeline {
    if event is :row(mark) and (mark.status is not :alive or mark.check is some(:new(_))) {
      none_spans(result.trees, mark)
    }
  }

  // Whatever the findings say, a tree from before a pinned mark gets no later harvest, unless some
  // trunk there is too thick for that seedling.
  claim every event in timeline {
    if event is :pinned_mark(mark) and not tape_disputes(timeline, mark) {
      every tree in result.trees { stops_at(tree, mark) }
    }
  }

  // A trunk too thick to be a seedling is never a sure replacement on its girth alone.
  claim thinner_trunks_are_seedlings(result.trees)

  // A slip has already swayed the rows before it when it's found, so they're all judged again.
  var end_slips = List<Year>()
  first_row_year = timeline.first_where(event => event is :row(_))?.year()
  loop {
    decreases years_left(end_slips)

    return trace_without(end_slips, timeline, first_row_year) catch slip {
      proof count_differs_at(
        range_list(first_year, after_last_year),
        slip.year - first_year,
        year => every known in end_slips { known != year },
        year => every known in end_slips + [slip.year] { known != year },
      )
      end_slips.push(slip.year)
      continue
    }
  }
}

// Withholds the rows of the years in `end_slips`, and judges the others as if those had never been
// written. Fails if it finds another such row.
fn trace_without(end_slips: [Year], timeline: [Event], first_row_year: Year?) -> History {
  proved require is_in_order(timeline)
  proved require every event in timeline {
    if event is :row(row) { first_row_year is some(first) and first <= row.year }
  }

  claim if succeeds {
    every row: Row { result.copies_of(row) == copies_along(timeline, row) }
  }

  claim if succeeds {
    every event in timeline {
      if event is :row(mark) and mark.status is not :alive { none_spans(result.trees, mark) }
    }
  }

  claim if succeeds {
    every event in timeline {
      if event is :pinned_mark(mark) and not tape_disputes(timeline, mark) {
        every tree in result.trees { stops_at(tree, mark) }
      }
    }
  }

  claim if succeeds { result.lists_only_gaps() }
  claim if succeeds { trees.follow_each_other(result.trees) }
  claim if succeeds { thinner_trunks_are_seedlings(result.trees) }

  // No slip is found twice.
  claim if fails EndSlip(slip) { not end_slips.has(slip.year) }

  var history = History {}, current: Occupant? = none
  for at, event in timeline {
    invariant every row: Row {
      history.copies_of(row) + copies_on(current?.tree, row) == copies_along(timeline[..at], row)
    }

    // A tree is retired as soon as a row says that it's dead.
    invariant if current?.tree is some(tree) { tree.has_not_died() }
    invariant if current?.tree is some(tree) {
      every row in tree.harvests { not end_slips.has(row.year) }
    }

    invariant if current?.tree is some(tree) and tree.since is none {
      tree.planted_by == first_row_year
    }

    invariant began_as_seedlings(history.trees, current?.tree)
    invariant every i in 0..at {
      if timeline[i] is :row(mark) and mark.status is not :alive {
        is_parted_at(history.trees, current?.tree, mark)
      }
    }

    invariant if current?.pinned_mark is some(first) and at < timeline.size {
      trees.census_time(first) < timeline[at].time()
    }

    invariant if current?.withheld_mark is some(first) and at < timeline.size {
      trees.census_time(first) < timeline[at].time()
    }

    invariant every i in 0..at {
      if timeline[i] is :pinned_mark(mark) and not tape_disputes(timeline, mark) {
        all_stop_at(history.trees, current?.tree, mark) and is_wary(current, mark)
      }
    }

    invariant follow_each_other(history.trees, current?.tree)
    invariant if at < timeline.size {
      all_predate(history.trees, current?.tree, timeline[at].time())
    }

    invariant every i in at..timeline.size {
      if timeline[i] is :planted(_) { none_is_on_map(history.trees, current?.tree) }
    }

    match event {
      :planted(planting) => {
        if current is not none {
          year = planting.year else panic("a planting with no year comes first")
          history.retire(current.take(), :replaced(year))
        }

        current = Occupant { tree: Tree.planted(planting, first_row_year) }
      }
      :skipped(year) => {
        history.skipped.push(year)
        edit there = current else continue
        if there.tree.fate is :standing { there.tree.fate = :missing(year) }
        there.has_lost_sight = true
      }
      // Until a tree has a harvest, a withheld census with no mark is like one never taken.
      :unknown(year) | :maybe_marked(year) | :pinned_mark(year) => {
        edit there = current else continue
        if there.tree.harvests.size > 0 { there.has_lost_sight = true }
        if event is not :unknown(_) and there.withheld_mark is none { there.withheld_mark = year }
        if event is :pinned_mark(_) and there.pinned_mark is none { there.pinned_mark = year }
      }
      :row(row) if end_slips.has(row.year) => {
        // Its mark still counts.
        if row.status is :replanted {
          history.retire(current.take(), :replaced(row.year))
          current = Occupant { tree: Tree.marked(row) }
        }

        history.file(edit current, row, :withhold(:odd_girth))
      }
      :row(row) => {
        ahead = rows_ahead(row, timeline[at + 1..], end_slips)
        verdict = judge(current, row, ahead)
        history.file(edit current, row, verdict)
        if edit current is some(there) { there.has_lost_sight = verdict is :withhold(_) }
      }
    }
  }

  if take current is some(there) { history.trees.push(take there.tree) }
  history
}

type Verdict = gap | same_tree | new_tree(Origin) | withhold(Reason)

fn History.file(edit self, edit current: Occupant?, row: Row, verdict: Verdict) {
  proved require if verdict is :same_tree {
    current?.tree is some(tree)
      and tree.predates(trees.census_time(row.year))
      and tree.has_not_died()
      and tree.is_planted_by(row.year)
      and tree.could_have(row)
  }

  proved require if verdict is :new_tree(origin) {
    origin is not :map and (origin == trees.marked_origin(row) or row.status is not :replanted)
  }

  proved require if verdict is :new_tree(:thinner_trunk) {
    current?.tree is some(previous) and is_seedling(row, previous)
  }

  claim if began_as_seedlings(old @trees, old current?.tree) {
    began_as_seedlings(@trees, current?.tree)
  }

  claim every mark: Row {
    if mark.year < row.year and is_parted_at(old @trees, old current?.tree, mark) {
      is_parted_at(@trees, current?.tree, mark)
    }
  }

  claim every mark: Year {
    if mark < row.year and all_stop_at(old @trees, old current?.tree, mark) {
      all_stop_at(@trees, current?.tree, mark)
        or (verdict is :same_tree and dates_from(old current?.tree, mark))
    }
  }

  claim if follow_each_other(old @trees, old current?.tree)
      and all_predate(old @trees, old current?.tree, trees.census_time(row.year)) {
    follow_each_other(@trees, current?.tree)
  }

  claim every other: Row {
    @copies_of(other) + copies_on(current?.tree, other)
      == (old self).copies_of(other) + copies_on(old current?.tree, other) + Int(other == row)
  }

  match verdict {
    :gap => @listed_gaps.push(row)
    :withhold(reason) => @withheld.push((row, reason))
    :same_tree => {
      edit there = current else panic("only a tree that's there can be the same one")
      there.tree.add(row)
      there.tree.fate = :standing
    }
    :new_tree(origin) => {
      @retire(current.take(), :replaced(row.year))
      current = Occupant { tree: Tree.found(origin, row) }
    }
  }

  if row.status is :dead { @retire(current.take(), :dead(row.year)) }
}

fn History.retire(edit self, take current: Occupant?, fate: trees.Fate) {
  var gone = current else return
  gone.tree.fate = fate
  @trees.push(take gone.tree)
}

// Decides whose row this is. Where it could be the old tree's or a replacement's, only a finding
// gives it to the old tree, since two identities can be joined later but mixed harvests can't be
// parted.
fn judge(current: Occupant?, row: Row, ahead: [Row]) -> Verdict fails EndSlip {
  claim if succeeds and result is :gap { row.status is :dead and sheets.pods_of(row) == 0 }
  claim if succeeds and result is :same_tree {
    current?.tree is some(same) and same.could_have(row)
  }

  claim if succeeds and result is :new_tree(:thinner_trunk) {
    current?.tree is some(previous) and is_seedling(row, previous)
  }

  // Unless its girth is a slip, or a mark has been pinned here since the tree began, `same` gives a
  // row to the tree just when the tape allows it.
  claim if succeeds
      and row.check is some(:same)
      and row.status is :alive
      and current?.pinned_mark is none {
    result is :withhold(:odd_girth)
      or (result is :same_tree)
        == (current?.tree is some(standing) and not is_too_thin(row, standing))
  }

  // Only the tape takes a tree past a pinned mark.
  claim every mark: Year {
    if succeeds
        and result is :same_tree
        and mark < row.year
        and dates_from(current?.tree, mark)
        and is_wary(current, mark) {
      outgrows(row, mark) or any next in ahead { outgrows(next, mark) }
    }
  }

  claim if fails EndSlip(slip) {
    slip.year == row.year
      or (current?.tree is some(measured)
        and measured.harvests.any(earlier => earlier.year == slip.year))
  }

  if row.is_gap() { return :gap }
  if row.status is :replanted { return :new_tree(trees.marked_origin(row)) }
  there = current else return :new_tree(:filled_gap)
  tree = there.tree

  next_trunks = ahead.filter_map(next => trunks.measure(next))
  own_trunk = trunks.measure(row)
  trusted = slips.without_middle_slips(own_trunk else tree.last_measure(), next_trunks)
  next_trunk = trusted.first()
  if own_trunk is some(trunk) {
    if slips.is_middle_slip(tree.last_measure(), trunk, next_trunks.first()) {
      return :withhold(:odd_girth)
    }

    if tree.is_impossible_drop(trunk) {
      if slips.find_end_slip(tree.measures(), trunk, next_trunks) is some(year) {
        fail EndSlip { year }
      }

      return :new_tree(:unconfirmed)
    }

    if tree.has_outgrown(trunk) {
      // With no measure before it, only those after it can show that it's no seedling's.
      is_shown_up = tree.last_measure() is none
        and next_trunk is some(next)
        and trunks.is_impossible_rise(trunk, next)
      if is_shown_up and slips.first_two_agree(trusted) { fail EndSlip { year: row.year } }
      is_sure = not is_shown_up and not tree.was_checked_too_late_for(trunk)
      return :new_tree(if is_sure { :thinner_trunk } else { :unconfirmed })
    }
  }

  // Neither a mark nor the tape is against it, and a person's word outranks the doubts below.
  if there.is_vouched_for_by(row) { return :same_tree }

  if own_trunk is none and next_trunk is some(trunk) and tree.has_outgrown(trunk) {
    // The tree was replaced before the next measure, but that may be before or after this row.
    return :withhold(:unclear_tree)
  }

  match signs.find_replacement(there, row, ahead, trusted) {
    :no_sign if signs.could_be_marked(there, own_trunk else next_trunk) => :new_tree(:unconfirmed)
    :no_sign => :same_tree
    :before_row => :new_tree(:unconfirmed)
    :before_or_after => :withhold(:unclear_tree)
  }
}

// Returns the rows after this one, for as long as nothing says that its tree has gone.
fn rows_ahead(row: Row, later: [Event], end_slips: [Year]) -> List<Row> {
  claim every next in result { later.has(:row(next)) }

  var rows = List<Row>()
  if row.status is :dead { return rows }
  for event in later {
    match event {
      :planted(_) => break
      :skipped(_) | :unknown(_) | :maybe_marked(_) | :pinned_mark(_) => {}
      :row(next) => {
        if next.is_gap() or next.status is :replanted { break }
        if not end_slips.has(next.year) { rows.push(next) }
        if next.status is :dead { break }
      }
    }
  }

  rows
}

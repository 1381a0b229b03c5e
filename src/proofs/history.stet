// What stays true while a spot is traced, of the trees that have gone and the one that's there.
// The opaque rules are kept by `History.file`, so that the proof of the loop stays quick.
part of history

spec fn copies_on(current: Tree?, row: Row) -> Int {
  if current is some(tree) { tree.harvests.count_of(row) } else { 0 }
}

spec fn all_predate(retired: [Tree], current: Tree?, time: Int) -> Bool {
  if current is some(tree) and not tree.predates(time) { return false }
  every tree in retired { tree.predates(time) }
}

spec fn is_parted_at(retired: [Tree], current: Tree?, mark: Row) -> Bool {
  opaque
  none_spans(retired, mark) and if current is some(tree) { is_wholly_after(tree, mark) }
}

spec fn all_stop_at(retired: [Tree], current: Tree?, mark: Year) -> Bool {
  (every tree in retired { stops_at(tree, mark) })
    and if current is some(tree) { stops_at(tree, mark) }
}

spec fn dates_from(current: Tree?, mark: Year) -> Bool {
  current is some(tree) and (tree.since else 0) <= mark
}

// A tree from before a pinned mark has noted it, and is in doubt.
spec fn is_wary(current: Occupant?, mark: Year) -> Bool {
  if current is some(there) and dates_from(there.tree, mark) {
    stops_at(there.tree, mark)
      and there.pinned_mark is some(noted)
      and noted <= mark
      and there.withheld_mark is some(first)
      and first <= mark
      and (there.has_lost_sight or there.tree.harvests.is_empty())
  }
}

spec fn follow_each_other(retired: [Tree], current: Tree?) -> Bool {
  opaque
  trees.follow_each_other(retired)
    and if current is some(tree) {
      every earlier in retired { tree.follows(earlier) }
    }
}

spec fn none_is_on_map(retired: [Tree], current: Tree?) -> Bool {
  if current is some(tree) and tree.origin is :map { return false }
  every tree in retired { tree.origin is not :map }
}

spec fn began_as_seedlings(retired: [Tree], current: Tree?) -> Bool {
  opaque
  thinner_trunks_are_seedlings(retired)
    and if current is some(tree) and tree.origin is :thinner_trunk {
      retired.last() is some(previous) and began_as_seedling(tree, previous)
    }
}

// How many years could still turn out to have a slip.
spec fn years_left(end_slips: [Year]) -> Int {
  range_list(first_year, after_last_year).count(year => every slip in end_slips { slip != year })
}

// Tells a miswritten girth from a change of tree, by the measures around it.
import ./cells { Year }
import ./trunks { Measure }

// Whether the measures on either side of this one agree with each other, and neither with it.
pub fn is_middle_slip(previous: Measure?, trunk: Measure, next: Measure?) -> Bool {
  (some(before), some(after)) = (previous, next) else return false
  trunks.is_steady(before, after)
    and not trunks.is_steady(before, trunk)
    and not trunks.is_steady(trunk, after)
}

// Leaves out each measure that's a slip between two that agree. `start` is the one before them all.
pub fn without_middle_slips(start: Measure?, measures: [Measure]) -> List<Measure> {
  claim every trunk in result { measures.has(trunk) }

  var kept = List<Measure>()
  for at, trunk in measures {
    if not is_middle_slip(kept.last() else start, trunk, measures.get(at + 1)) { kept.push(trunk) }
  }

  kept
}

// Explains an impossible drop to `thin` by a slip in the tree's first or last measure, and returns
// that measure's year. `before` has the tree's measures so far, and `after` those that follow.
pub fn find_end_slip(before: [Measure], thin: Measure, after: [Measure]) -> Year? {
  require before.size > 0

  first = before[0]
  is_first_odd = not before[1..].any(other => trunks.has_collapsed(other.girth, thin.girth))
    and first_two_agree(copy before[1..] + [thin] + after)
  is_last_odd = is_last_measure(thin, after) and first_two_agree(before.last_items(2))

  // Either may explain a drop that came by degrees. Then a first measure is trusted if the second
  // bears it out.
  if is_first_odd and not (is_last_odd and first_two_agree(before)) { return first.year }
  if is_last_odd { thin.year } else { none }
}

pub fn first_two_agree(measures: [Measure]) -> Bool {
  measures is [first, second, ..] and trunks.is_steady(first, second)
}

// Whether no measure follows this one, or the next is surely a seedling's.
fn is_last_measure(trunk: Measure, after: [Measure]) -> Bool {
  next = after.first() else return true
  trunks.has_collapsed(trunk.girth, next.girth)
    and next.could_date_from(trunk.year)
    and not is_middle_slip(trunk, next, after.get(1))
}

// Finds blunders, where a recorder left the pattern, as by walking one line backward or writing a
// tree twice. A slip, on the other hand, is one miswritten variety or girth.
//
// A row scores 3 for each clash, and -2 if it has none. So a lone slip is let through, but two
// clashes together aren't, and a long stretch takes in the rows that agree only by chance.

const astray_score = 6

// Only this much carries over from one row to the next, so a stretch ends two rows past its
// clashes.
const most_carried = 10

// Given each row's number of clashes, returns whether each is in a stretch that has gone astray.
pub fn find_astray(clashes: [Int]) -> List<Bool> {
  scores = clashes.map(count => if count == 0 { -2 } else { 3 * count })
  from_before = carried_to_each(scores)
  from_after = carried_to_each(scores.reversed()).reversed()
  List.filled_by(
    scores.size,
    row => from_before[row] + scores[row] + from_after[row] >= astray_score,
  )
}

fn carried_to_each(scores: [Int]) -> List<Int> {
  var found = List<Int>(), carried = 0
  for score in scores {
    found.push(carried)
    carried = (carried + score).clamp(0, most_carried)
  }

  found
}

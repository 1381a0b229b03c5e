import random
import ./samples
import ./walks { Way }

test "every spot that a way can give a row has the evidence's cost" (
  seed: u32,
  way: Way,
  is_known: Bool,
) {
  // The plot is ragged, and each of its spots has a trunk of its own.
  var rng = random.new(seed)
  spots = samples.plot("AAAAA AAAAA AAAAA AAAAA").spots
    .filter(spot => spot.position == spot.row or rng.chance(0.7))
  timelines = spots.map(
    _ => List.filled(1, Event.row(samples.row(2019, sheets.Girth(rng.between(300, 400)))))
  )
  words = List.filled_by(rng.between(1, spots.size), _ => "A{rng.between(30, 40)}")
  sheet = samples.sheet(2020, words.join(" "), if is_known { way.walk } else { none })

  found = Scores(sheet, spots, timelines)
  for lane in way.course(spots).lanes {
    for row in 0..words.size {
      for spot in lane[row..=row + spots.size - words.size] {
        expect found.along(way.walk).cost(row, spot) == found.evidence.cost(row, spot)
      }
    }
  }
}

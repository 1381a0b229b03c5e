import random
import ./chronicle { Chronicle }
import ./farm { Habits }
import ./survey

test "whatever was written before, a board has what the chronicle knows" (seed: u32) {
  grown = farm.grow_farm(seed, Habits { planted: each(2000, 2016), years: 4, remembers: true })
  years = sheets.by_year(grown.rows, grown.known)
  fits = survey.fit_all(grown.plot, years)
  var known = Board(grown.plot.spots), order = List.filled_by(years.size, at => at)
  for at, sheet in years {
    _ = known.write(sheet, Fit { ..fits[at], places: fits[at].places.reversed() })
  }

  var rng = random.new(seed)
  rng.shuffle(edit order)
  for at in order { _ = known.write(years[at], fits[at]) }

  expect order.all(at => not known.write(years[at], fits[at]))
  expect known.timelines == Chronicle(grown.plot, years, fits).timelines.map(timeline => {
    timeline.filter(event => event is :planted(_) | :row(_) | :skipped(_))
  })
}

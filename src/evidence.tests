import ./planting { Planting }
import ./samples { row }

fn planted(variety: Str) -> Event { :planted(Planting { variety: Name(variety), year: 2000 }) }

// How much better the row suits the first timeline than the second.
fn preference(subject: Row, first: List<Event>, second: List<Event>) -> Int {
  evidence = Evidence(sheets.Sheet { year: subject.year, rows: [subject] }, [first, second])
  evidence.cost(0, 1) - evidence.cost(0, 0)
}

fn measured(year: Year, girth: sheets.Girth) -> List<Event> {
  [planted("X"), :row(row(year, girth))]
}

test "a row prefers its own variety, and a blank prefers none" {
  expect preference(row(2020, 400, "x"), [planted("X")], [planted("Y")]) >= 10
  expect preference(row(2020, 400), [planted("X")], [planted("Y")]) == 0
}

test "a row prefers a trunk of its size, from an earlier year or a later one" {
  year = each(2019, 2021)
  expect preference(row(2020, 400), measured(year, 400), measured(year, 550)) >= 20
}

test "a girth is remembered past a year that has none" {
  blank: List<Event> = [:row(row(2019, none))]
  expect preference(row(2020, 430), measured(2018, 400) + blank, measured(2018, 550) + blank) >= 20
}

test "a sheet isn't evidence for itself" {
  expect preference(row(2020, 400), measured(2020, 400), measured(2020, 550)) == 0
}

test "a grown tree avoids a gap" {
  died = measured(2018, 400) + [Event.skipped(2019)]
  expect preference(row(2020, 400), [planted("X")], []) >= 10
  expect preference(row(2020, 430), measured(2018, 400), died) >= 20
}

test "a seedling may as well fill an old gap as replace a tree, since one tree died either way" {
  died = measured(2018, 400) + [Event.skipped(2019)]
  expect preference(row(2020, 30), died, measured(2019, 400)).abs() < 5
}

type GrownGirth = Int where 200 <= it <= 1000

test "a harvest is matched to its tree, whether or not that then died" (girth: GrownGirth) {
  harvest = row(2020, girth + 15, each("X", ""), each(Status.alive, Status.dead))
  own = measured(2019, girth)
  other: List<Event> =
    each([], measured(2018, girth) + [Event.skipped(2019)], measured(2019, girth + 150))
  expect preference(harvest, own, other) >= 20

  evidence = Evidence(sheets.Sheet { year: 2020, rows: [harvest] }, [own, other])
  expect evidence.clashes(0, 0) == 0 and evidence.clashes(0, 1) == 1
}

test "a harvest shows that its tree stood there the year before" (girth: GrownGirth) {
  harvest = row(2021, girth + 15, "X", each(Status.alive, Status.dead))
  own: List<Event> = [planted("X"), :row(harvest)]
  expect preference(row(2020, girth, "X"), own, [planted("X"), :skipped(2021)]) >= 20
}

test "a timeline costs less if its girths match, and more for a death or a new tree" {
  start = measured(2018, 400)
  steady = cost_of(start + [Event.row(row(2019, 415))])
  expect steady == cost_of(start) + matching_girth
  expect cost_of(start + [Event.row(row(2019, 600))]) == cost_of(start) + wrong_girth
  expect cost_of(start + [Event.skipped(2019), Event.skipped(2020)]) == cost_of(start) + 14
  expect cost_of(start + [Event.row(row(2019, 415, status: :dead))]) == steady + 14
  expect cost_of([Event.skipped(2018), Event.row(row(2019, 30))]) == filling_a_gap
}

test "a tree that's back after a gap was only missed, and a seedling there is new" {
  start = measured(2018, 400)
  back = Event.row(row(2020, 430))
  expect cost_of(start + [Event.skipped(2019), back]) == cost_of(start + [back]) + missed_tree
  expect cost_of(start + [Event.skipped(2019), Event.row(row(2020, 30))])
    == cost_of(start) + 14 + replanting
}

test "only a grown tree of another variety belies the map" {
  tree = Planting { variety: Name("X"), year: 2000 }
  expect belies(row(2020, each(400, none), "Y"), tree)
  expect not belies(row(2020, 400, each("x", "")), tree)
  expect not belies(row(2020, 30, "Y"), tree) and not belies(row(2020, none, "Y", :replanted), tree)
}

import ./samples { row }
import ./sheets { Girth, Status }

fn planted(year: Year? = 2000) -> Event { :planted(Planting { variety: Name("X"), year }) }

fn seen(year: Year, girth: Girth?, variety: Str = "X", status: Status = :alive) -> Event {
  :row(row(year, girth, variety, status))
}

fn gap(year: Year) -> Event { :row(row(year, none, status: :dead, pods: 0)) }

// Describes each tree by its origin and the years of its harvests, and then each withheld row.
fn story(timeline: [Event]) -> Text {
  history = trace(timeline)
  told = history.trees.map(tree => "{tree.origin.name} {tree.harvests.map(each => each.year)}")
  (told + history.withheld.map(((held, reason)) => "{reason.name} {held.year}")).join(", ")
}

test "a tree that keeps growing keeps its identity" {
  expect story([planted(), seen(2019, 400), seen(2020, none, ""), seen(2021, 395)])
    == "map [2019, 2020, 2021]"
  expect story([planted(none), seen(2019, none), seen(2020, none)]) == "map [2019, 2020]"
}

test "a mark, a gap or a thin trunk starts a new tree" {
  expect story([planted(), seen(2019, 400), seen(2020, 410, status: :replanted)])
    == "map [2019], marked [2020]"
  expect story([planted(), seen(2019, 400), gap(2020), seen(2021, 420)])
    == "map [2019], filled_gap [2021]"
  expect story([planted(), seen(2019, 400), seen(2020, 40), seen(2021, 75)])
    == "map [2019], thinner_trunk [2020, 2021]"
  expect story([planted(), seen(2019, 40)]) == "map [], thinner_trunk [2019]"
}

test "a dead tree keeps its last pods" {
  expect story([planted(), seen(2019, none, status: :dead), seen(2020, 40)])
    == "map [2019], filled_gap [2020]"
}

test "the map's tree doesn't get the harvests from before it was planted" {
  expect story([seen(2018, none), planted(2019), seen(2019, none)])
    == "filled_gap [2018], map [2019]"
}

test "after a census that missed it, only a thick trunk shows that it's the same tree" {
  missed = each(Event.skipped(2020), Event.unknown(2020))
  expect story([planted(), seen(2019, 400), missed, seen(2021, 430)]) == "map [2019, 2021]"
  expect story([planted(), seen(2019, 400), missed, seen(2021, none), seen(2022, 440)])
    == "map [2019, 2021, 2022]"
  expect story([planted(), seen(2019, 400), missed, seen(2021, none)])
    == "map [2019], unconfirmed [2021]"
  expect story([planted(2018), seen(2019, 60), missed, seen(2021, 80)])
    == "map [2019], unconfirmed [2021]"
}

test "a withheld first census doesn't cost the map's tree its identity" {
  expect story([planted(), :unknown(2019), seen(2020, 400)]) == "map [2020]"
}

test "another variety is a new tree, unless it's a slip" {
  expect story([planted(), seen(2019, none), seen(2020, none, "Y"), seen(2021, none, "Y")])
    == "map [2019], unconfirmed [2020, 2021]"
  expect story([planted(), seen(2019, none, "Y"), seen(2020, none, "x")]) == "map [2019, 2020]"
  expect story([planted(), seen(2019, 400), seen(2020, 410, "Y")]) == "map [2019, 2020]"
}

test "a young tree that got thinner may have been replaced" {
  expect story([planted(2018), seen(2019, 60), seen(2020, 50)]) == "map [2019], unconfirmed [2020]"
}

test "a row with no girth, between the old tree and a seedling, goes to neither" {
  expect story([planted(), seen(2019, 400), seen(2020, none), seen(2021, 70)])
    == "map [2019], thinner_trunk [2021], unclear_tree 2020"
}

test "a misplaced decimal point doesn't split a tree" {
  expect story([planted(), seen(2019, 400), seen(2020, each(41, 4100)), seen(2021, 430)])
    == "map [2019, 2021], odd_girth 2020"
}

test "each tree's fate is recorded" {
  history =
    trace([planted(), gap(2018), seen(2019, 90), seen(2020, 30), :skipped(2021), :skipped(2022)])
  expect history.trees.map(tree => tree.fate) == [:dead(2018), :replaced(2020), :missing(2021)]
  expect history.skipped == [2021, 2022]
  expect history.listed_gaps.map(listed => listed.year) == [2018]
  expect trace([planted(), :skipped(2019), seen(2020, 400), :skipped(2021), seen(2022, 430)]).trees
      .map(tree => tree.fate)
    == [:replaced(2020), :standing]
}

// A step from one measure of a grown tree to the next, maybe with a row that has no girth between.
data Step { growth: Growth, has_blank: Bool }
type Growth = Int where 0 <= it <= 30
type Steps = List<Step> where 2 <= it.size <= 6
type GrownGirth = Int where 600 <= it <= 1200

// This is over 17 cm, which is the most that a seedling has two years on.
type NoSeedling = Int where 170 < it <= 12_000

test "no one miswritten girth splits a grown tree, unless it looks like a seedling's" (
  start: GrownGirth,
  steps: Steps,
  miswritten: NoSeedling,
) {
  for slip_at in 0..=steps.size {
    var timeline: List<Event> = [
      planted(),
      seen(2019, if slip_at == 0 { miswritten } else { start }),
    ]
    var year: Year = 2019, girth: Girth = start
    for at, step in steps {
      if step.has_blank {
        year += 1
        timeline.push(seen(year, none))
      }

      year += 1
      girth += step.growth
      timeline.push(seen(year, if slip_at == at + 1 { miswritten } else { girth }))
    }

    history = trace(timeline)
    expect history.trees.map(tree => tree.origin) == [:map]

    // Every true measure is kept. A slip at either end costs no row but its own.
    held = history.withheld.map(((held_row, _)) => held_row.girth)
    expect held.all(held_girth => held_girth is none or held_girth == miswritten)
    if slip_at == 0 or slip_at == steps.size { expect held.is_empty() or held == [miswritten] }
  }
}

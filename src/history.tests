import ./cells { Name }
import ./samples { row }
import ./sheets { Girth, Status }

fn planted(year: Year? = 2000) -> Event { :planted(Planting { variety: Name("X"), year }) }

fn seen(year: Year, girth: Girth?, variety: Str = "X", status: Status = :alive) -> Event {
  :row(row(year, girth, variety, status))
}

fn gap(year: Year) -> Event { :row(row(year, none, status: :dead, pods: 0)) }

// Describes each tree by its origin and the years of its harvests, and then each withheld row.
fn story(timeline: [Event]) -> Text {
  history = trace(timeline)
  told = history.trees.map(tree => "{tree.origin.name} {tree.harvests.map(each => each.year)}")
  (told + history.withheld.map(((held, reason)) => "{reason.name()} {held.year}")).join(", ")
}

test "a tree that keeps growing keeps its identity" {
  expect story([planted(), seen(2019, 400), seen(2020, none, ""), seen(2021, 395)])
    == "map [2019, 2020, 2021]"
  expect story([planted(none), seen(2019, none), seen(2020, none)]) == "map [2019, 2020]"
}

test "a mark, a gap or a thin trunk starts a new tree" {
  expect story([planted(), seen(2019, 400), seen(2020, 410, status: :replanted)])
    == "map [2019], marked [2020]"
  expect story([planted(), seen(2019, 400), gap(2020), seen(2021, 420)])
    == "map [2019], filled_gap [2021]"
  expect story([planted(), seen(2019, 400), seen(2020, 40), seen(2021, 75)])
    == "map [2019], thinner_trunk [2020, 2021]"
  expect story([planted(), seen(2019, 40)]) == "map [], thinner_trunk [2019]"
}

test "a dead tree keeps its last pods" {
  expect story([planted(), seen(2019, none, status: :dead), seen(2020, 40)])
    == "map [2019], filled_gap [2020]"
}

test "the map's tree doesn't get the harvests from before it was planted" {
  expect story([seen(2018, none), planted(2019), seen(2019, none)])
    == "filled_gap [2018], map [2019]"
}

test "after a census that missed it, only a thick trunk shows that it's the same tree" {
  missed = each(Event.skipped(2020), Event.unknown(2020), Event.maybe_marked(2020))
  expect story([planted(), seen(2019, 400), missed, seen(2021, 430)]) == "map [2019, 2021]"
  expect story([planted(), seen(2019, 400), missed, seen(2021, none), seen(2022, 440)])
    == "map [2019, 2021, 2022]"
  expect story([planted(), seen(2019, 400), missed, seen(2021, none)])
    == "map [2019], unconfirmed [2021]"
  expect story([planted(2018), seen(2019, 60), missed, seen(2021, 80)])
    == "map [2019], unconfirmed [2021]"
}

test "a withheld first census doesn't cost the map's tree its identity" {
  expect story([planted(), :unknown(2019), seen(2020, 400)]) == "map [2020]"
}

test "after a withheld mark, only a trunk that's too thick for that seedling is the map's tree" {
  start: List<Event> = [planted(2015), :maybe_marked(2019)]
  expect story(copy start + [seen(2020, 170)]) == "map [], unconfirmed [2020]"
  expect story(copy start + [seen(2020, 171), seen(2021, 190)]) == "map [2020, 2021]"
  expect story(copy start + [seen(2020, none)]) == "map [], unconfirmed [2020]"
  expect story(copy start + [seen(2020, none), seen(2021, 230)])
    == "map [], unconfirmed [2020, 2021]"
  expect story(copy start + [seen(2020, none), seen(2021, 231)]) == "map [2020, 2021]"

  // Later censuses that are withheld don't lift the doubt, and nor does a slip.
  later = each(Event.unknown(2020), Event.maybe_marked(2020))
  expect story(copy start + [later, seen(2021, 230)]) == "map [], unconfirmed [2021]"
  expect story(copy start + [seen(2020, 900), seen(2021, 200), seen(2022, 215)])
    == "map [], unconfirmed [2021, 2022], odd_girth 2020"
}

test "a withheld mark says nothing of a tree that's planted later, or has a harvest since" {
  expect story([:maybe_marked(2019), planted(2020), seen(2020, 30)]) == "map [2020]"
  expect story([planted(2015), :maybe_marked(2019), seen(2020, 171), seen(2021, none)])
    == "map [2020, 2021]"
  expect story([planted(1000), :maybe_marked(1000), seen(1001, 170)])
    == "map [], unconfirmed [1001]"
}

test "other signs come before a withheld mark, which may have been another spot's" {
  start: List<Event> = [planted(), :maybe_marked(2019)]
  expect story(copy start + [seen(2020, 60, status: :replanted)]) == "map [], marked [2020]"
  expect story(copy start + [seen(2020, 60)]) == "map [], thinner_trunk [2020]"
  expect story(copy start + [seen(2020, none), seen(2021, 40)])
    == "map [], thinner_trunk [2021], unclear_tree 2020"
}

test "another variety is a new tree, unless it's a slip" {
  expect story([planted(), seen(2019, none), seen(2020, none, "Y"), seen(2021, none, "Y")])
    == "map [2019], unconfirmed [2020, 2021]"
  expect story([planted(), seen(2019, none, "Y"), seen(2020, none, "x")]) == "map [2019, 2020]"
  expect story([planted(), seen(2019, 400), seen(2020, 410, "Y")]) == "map [2019, 2020]"
}

test "a young tree that got thinner may have been replaced" {
  expect story([planted(2018), seen(2019, 60), seen(2020, 50)]) == "map [2019], unconfirmed [2020]"
}

test "a row with no girth, between the old tree and a seedling, goes to neither" {
  expect story([planted(), seen(2019, 400), seen(2020, none), seen(2021, 70)])
    == "map [2019], thinner_trunk [2021], unclear_tree 2020"
}

test "years with no girth don't hide a seedling that's a little thinner than the old tree" {
  expect story([planted(2015), seen(2019, 140), seen(2020, none), seen(2021, 120), seen(2022, 150)])
    == "map [2019], unconfirmed [2021, 2022], unclear_tree 2020"
}

test "years with no variety don't hide a seedling of another variety" {
  expect story([planted(2015), seen(2019, 140), seen(2020, none, ""), seen(2021, 150, "Y")])
    == "map [2019], unconfirmed [2020, 2021]"
  expect story([planted(2010), seen(2019, 120, ""), seen(2020, 150, "Y"), seen(2021, 180, "Y")])
    == "map [], unconfirmed [2019, 2020, 2021]"
  expect story([planted(2018), seen(2019, 40), seen(2020, 50, ""), seen(2021, 80, "Y")])
    == "map [2019], unconfirmed [2021], unclear_tree 2020"
}

test "a seedling's variety says nothing of the trunk before it" {
  expect story([planted(), seen(2019, 400, ""), seen(2020, 410, ""), seen(2021, 40, "Y")])
    == "map [2019, 2020], thinner_trunk [2021]"
  expect story([planted(2018), seen(2019, 60), seen(2020, 70, "Y"), seen(2021, 30)])
    == "map [2019], unconfirmed [2020], thinner_trunk [2021]"
}

test "a misplaced decimal point doesn't split a tree" {
  expect story([planted(), seen(2019, 400), seen(2020, each(41, 4100)), seen(2021, 430)])
    == "map [2019, 2021], odd_girth 2020"
}

test "a slip between two measures doesn't cost the rows before it" {
  expect story_of([500, none, each(51, 250), 530]) == "map [2019, 2020, 2022], odd_girth 2021"
}

test "two slips that agree don't make a slip of the true measure between them" {
  (first, second) = each((5100, 5120), (51, 53))
  expect story_of([500, Girth(first), 520, Girth(second), 540])
    == "map [2019, 2021, 2023], odd_girth 2020, odd_girth 2022"
}

test "a thinner trunk is a sure replacement only if a seedling could have grown to it" {
  expect story([planted(), seen(2019, 500), seen(2020, 110)]) == "map [2019], thinner_trunk [2020]"
  expect story([planted(), seen(2019, 500), seen(2020, 111)]) == "map [2019], unconfirmed [2020]"

  // The years are counted from the last measure, and not from the last row.
  expect story([planted(), seen(2019, 500), seen(2020, none), seen(2021, 170)])
    == "map [2019], thinner_trunk [2021], unclear_tree 2020"
  expect story([planted(), seen(2019, 500), seen(2020, none), seen(2021, 171)])
    == "map [2019], unconfirmed [2021], unclear_tree 2020"
}

test "a tree with no girth is surely replaced only by a trunk that's too thin for its age" {
  expect story([planted(), seen(2019, 149)]) == "map [], thinner_trunk [2019]"
  expect story([planted(), seen(2019, 150)]) == "map [2019]"
  expect story([planted(2015), seen(2019, 39)]) == "map [], thinner_trunk [2019]"
  expect story([planted(2015), seen(2019, 40)]) == "map [2019]"
  expect story([planted(none), seen(2019, 1)]) == "map [2019]"

  // No seedling is 14 cm around in a year, so the row before it can't go to the old tree.
  expect story([planted(), seen(2019, none), seen(2020, 140)])
    == "map [], thinner_trunk [2020], unclear_tree 2019"
}

// All that a census could say of a spot, with girths on both sides of a seedling's.
fn possible_events(year: Year) -> List<Event> {
  [
    :skipped(year),
    gap(year),
    seen(year, none),
    seen(year, none, "Y"),
    same(year, none),
    seen(year, none, status: :replanted),
    seen(year, 40),
    seen(year, 140),
    seen(year, 500),
  ]
}

test "a sure replacement could have grown since the last harvest of a tree with no girth" {
  var timelines: List<List<Event>> = [[planted()]], tried = 0
  for year in 2019..2023 {
    timelines = timelines.flat_map(start => possible_events(Year(year)).map(next => start + [next]))
  }

  for timeline in timelines {
    found = trace(timeline).trees
    for at in 1..found.size {
      previous = found[at - 1]
      if found[at].origin is not :thinner_trunk { continue }
      if previous.harvests.any(earlier => earlier.girth is not none) { continue }
      first = found[at].harvests[0]
      last_seen = previous.harvests.last()?.year else previous.since
      expect (first.girth, last_seen) is (some(girth), some(year))
        and girth <= 50 + 60 * (first.year - year)
      tried += 1
    }
  }

  expect tried > 100
}

test "no tree's first girth is too thin for the rows since it came, even if they're withheld" {
  var timelines: List<List<Event>> = [[planted(each(none, 2000, 2005))]], tried = 0
  for year in [Year(2005), 2010, 2019, 2020, 2021] {
    timelines = timelines.flat_map(start => possible_events(year).map(next => start + [next]))
  }

  for timeline in timelines {
    for tree in trace(timeline).trees {
      first = tree.harvests.first_where(harvest => harvest.girth is not none) else continue
      girth = first.girth else continue
      for event in timeline {
        if event is :row(earlier) and (tree.since else 0) <= earlier.year < first.year {
          expect girth >= 150 or girth >= 10 * (first.year - earlier.year)
          tried += 1
        }
      }
    }
  }

  expect tried > 1000
}

// The story of the map's tree, with these girths from 2019 on.
fn story_of(girths: [Girth?]) -> Text {
  story([planted()] + List.filled_by(girths.size, at => seen(Year(2019 + at), girths[at])))
}

test "a slip is withheld at either end of a tree's measures, or at both" {
  expect story_of([none, 5000, none, 510, 520]) == "map [2019, 2021, 2022, 2023], odd_girth 2020"
  expect story_of([500, 510, 520, 252, none]) == "map [2019, 2020, 2021, 2023], odd_girth 2022"
  expect story_of([5000, 510, 520, 252]) == "map [2020, 2021], odd_girth 2019, odd_girth 2022"
  expect story_of([500, 5100, 520, 252]) == "map [2019, 2021], odd_girth 2020, odd_girth 2022"
}

test "a first girth that's too thin isn't a sure seedling if the next measure shows it up" {
  expect story_of([50, 510, 520]) == "map [2020, 2021], odd_girth 2019"
  expect story_of([none, 50, 510, 520]) == "map [2019, 2021, 2022], odd_girth 2020"
  expect story_of([50, 510]) == "map [], unconfirmed [2019, 2020]"

  // Here the thick girth is the slip. As after any withheld year, a young trunk is then in doubt.
  expect story_of([50, 800, 110])
    == "map [], thinner_trunk [2019], unconfirmed [2021], odd_girth 2020"

  // A trunk may gain as much as a seedling could have in all.
  expect story_of([50, 160, 190]) == "map [], thinner_trunk [2019, 2020, 2021]"
  expect story_of([50, 161, 190]) == "map [2020, 2021], odd_girth 2019"
}

test "an impossible drop that no two measures settle starts an unconfirmed tree" {
  expect story_of([5000, 510, 700]) == "map [2019], unconfirmed [2020, 2021]"
  expect story_of([400, 510, 252]) == "map [2019, 2020], unconfirmed [2021]"
  expect story_of([500, 510, 520, 300, 310]) == "map [2019, 2020, 2021], unconfirmed [2022, 2023]"
  expect story_of([500, 510, 300, 200])
    == "map [2019, 2020], unconfirmed [2021], unconfirmed [2022]"
  expect story_of([500, 510, 300, 31, 320])
    == "map [2019, 2020], unconfirmed [2021, 2023], odd_girth 2022"
}

test "of a drop that came by degrees, the end that's out of line is withheld" {
  expect story_of([500, 380, 370]) == "map [2020, 2021], odd_girth 2019"
  expect story_of([500, 400, 390, 370]) == "map [2020, 2021, 2022], odd_girth 2019"
  expect story_of([500, 490, 480, 370]) == "map [2019, 2020, 2021], odd_girth 2022"
}

test "each tree at a spot has its own first and last measure" {
  expect story_of([500, 510, 252, 40]) == "map [2019, 2020], thinner_trunk [2022], odd_girth 2021"
  expect story_of([500, 510, 900, 200, 210]) == "map [2019, 2020, 2021], unconfirmed [2022, 2023]"
  expect story_of([500, 510, 300, 200, 210])
    == "map [2019, 2020], unconfirmed [2022, 2023], odd_girth 2021"
  expect story([planted(), gap(2018), seen(2019, 900), seen(2020, 120), seen(2021, 150)])
    == "map [], filled_gap [2020, 2021], odd_girth 2019"
}

test "a withheld first girth doesn't hide a tree that's too thin for its age" {
  expect story_of([none, 500, 120, 150])
    == "map [], thinner_trunk [2021, 2022], unclear_tree 2019, odd_girth 2020"
}

test "measures aren't compared across a mark" {
  mark = each(gap(2021), seen(2021, none, status: :dead), seen(2021, none, status: :replanted))
  expect trace([planted(), seen(2019, 5000), seen(2020, 510), mark, seen(2022, 530)]).withheld == []
  expect story([
    planted(),
    seen(2018, 500),
    seen(2019, 510),
    seen(2020, 252),
    mark,
    seen(2022, 270),
  ]).ends_with("2022], odd_girth 2020")
}

test "the mark on a withheld slip still parts two trees" {
  died = [planted(), seen(2019, 500), seen(2020, 510), seen(2021, 252, status: :dead)]
  expect trace(died).trees.map(tree => tree.fate) == [:dead(2021)]
  expect story(copy died + [seen(2022, none)])
    == "map [2019, 2020], filled_gap [2022], odd_girth 2021"

  marked = seen(2020, 900, status: :replanted)
  replanted = [
    planted(none),
    seen(2018, none),
    :skipped(2019),
    marked,
    seen(2021, 120),
    seen(2022, 150),
  ]
  expect story(replanted) == "map [2018], marked [2021, 2022], odd_girth 2020"
  expect trace(replanted).trees.map(tree => (tree.since, tree.fate))
    == [(none, :replaced(2020)), (2020, :standing)]
}

test "each tree's fate is recorded" {
  history =
    trace([planted(), gap(2018), seen(2019, 90), seen(2020, 30), :skipped(2021), :skipped(2022)])
  expect history.trees.map(tree => tree.fate) == [:dead(2018), :replaced(2020), :missing(2021)]
  expect history.skipped == [2021, 2022]
  expect history.listed_gaps.map(listed => listed.year) == [2018]
  expect trace([planted(), :skipped(2019), seen(2020, 400), :skipped(2021), seen(2022, 430)]).trees
      .map(tree => tree.fate)
    == [:replaced(2020), :standing]
}

// A step from one measure of a grown tree to the next, maybe with a row that has no girth between.
data Step { growth: Growth, has_blank: Bool }
type Growth = Int where 0 <= it <= 30
type Steps = List<Step> where 2 <= it.size <= 6
type GrownGirth = Int where 600 <= it <= 1200

// This is over 17 cm, which is the most that a seedling has two years on.
type NoSeedling = Int where 170 < it <= 12_000

test "no one miswritten girth splits a grown tree, unless it looks like a seedling's" (
  start: GrownGirth,
  steps: Steps,
  miswritten: NoSeedling,
) {
  for slip_at in 0..=steps.size {
    var timeline: List<Event> = [
      planted(),
      seen(2019, if slip_at == 0 { miswritten } else { start }),
    ]
    var year: Year = 2019, girth: Girth = start
    for at, step in steps {
      if step.has_blank {
        year += 1
        timeline.push(seen(year, none))
      }

      year += 1
      girth += step.growth
      timeline.push(seen(year, if slip_at == at + 1 { miswritten } else { girth }))
    }

    history = trace(timeline)
    expect history.trees.map(tree => tree.origin) == [:map]

    // A slip costs no row but its own.
    held = history.withheld.map(((held_row, _)) => held_row.girth)
    expect held.is_empty() or held == [miswritten]
  }
}

test "whatever a girth is miswritten as, two true measures after it keep the tree whole" (
  start: GrownGirth,
  growth: Growth,
  miswritten: Girth,
) {
  slip_at = each(0..3)
  var timeline: List<Event> = [planted()]
  for at in 0..slip_at + 3 {
    girth = if at == slip_at { miswritten } else { Girth(start + growth * at) }
    timeline.push(seen(Year(2019 + at), girth))
  }

  history = trace(timeline)
  expect history.trees.map(tree => tree.origin) == [:map]
  expect history.withheld.all(((held, _)) => held.year == 2019 + slip_at)
}

test "the same slip, made every other year, costs only its own rows" (
  start: GrownGirth,
  growth: Growth,
  miswritten: Girth,
) {
  var timeline: List<Event> = [planted()]
  for at in 0..7 {
    girth = if at % 2 == 1 { miswritten } else { Girth(start + growth * at) }
    timeline.push(seen(Year(2020 + at), girth))
  }

  history = trace(timeline)
  expect history.trees.map(tree => tree.origin) == [:map]

  // A true measure is only lost after a slip that was close enough to pass for the tree's own.
  believed = history.trees[0].harvests.map(harvest => harvest.year)
  expect history.withheld.all(((held, _)) => held.year % 2 == 1 or believed.has(held.year - 1))
}

test "a girth between two that agree is withheld, even if those are slips too small to tell" {
  expect story_of([600, 554, 632, 554, 664, 554, 696])
    == "map [2019, 2020, 2022, 2024, 2025], odd_girth 2021, odd_girth 2023"
}

// What a census may say of a tree, short of measuring it.
type Unmeasured = blank | other_variety | skipped | unknown
type UnmeasuredYears = List<Unmeasured> where it.size <= 2

test "the other rows are judged as if a slip at either end had never been written" (
  between: [UnmeasuredYears; 4],
  is_first: Bool,
  has_wrong_variety: Bool,
) {
  girths: [Girth; 3] = if is_first { [5000, 510, 520] } else { [500, 510, 252] }
  slip_at = if is_first { 0 } else { 2 }
  var timeline: List<Event> = [planted()], without: List<Event> = [planted()], year: Year = 2010
  for at, years in between {
    for unmeasured in years {
      year += 1
      event: Event = match unmeasured {
        :blank => seen(year, none)
        :other_variety => seen(year, none, "Y")
        :skipped => :skipped(year)
        :unknown => :unknown(year)
      }

      timeline.push(event)
      without.push(event)
    }

    girth = girths.get(at) else break
    year += 1
    timeline.push(seen(year, girth, if at == slip_at and has_wrong_variety { "Y" } else { "X" }))
    if at != slip_at { without.push(seen(year, girth)) }
  }

  found = trace(timeline)
  expected = trace(without)
  expect found.trees == expected.trees
  expect found.withheld.map(((held, reason)) => (held.girth, reason))
    == [(girths[slip_at], :odd_girth)]
}

// A tree's true growth, and which cells were filled in on each of its rows.
data Life { planted_at: SeedlingGirth, growth: SeedlingGrowth, rows: WrittenRows }
data Written { has_girth: Bool, has_variety: Bool }
type SeedlingGirth = Int where 20 <= it <= 50
type SeedlingGrowth = Int where 15 <= it <= 50
type WrittenRows = List<Written> where it.size <= 5
type YoungAge = Int where 1 <= it <= 6

fn Life.written(self, variety: Str, from: Int, age: Int) -> List<Row> {
  List.filled_by(@rows.size, at => {
    girth = Girth(@planted_at + @growth * (age + at))
    row(
      Year(from + at),
      if @rows[at].has_girth { girth } else { none },
      if @rows[at].has_variety { variety } else { "" },
    )
  })
}

test "an unmarked seedling that leaves any sign is kept apart, whichever cells are blank" (
  old_life: Life,
  age: YoungAge,
  new_life: Life,
) {
  replanted = 2019 + old_life.rows.size
  old_rows = old_life.written("X", 2019, age)
  new_rows = new_life.written(each("X", "Y"), replanted, 0)
  is_thinner = old_rows.filter_map(written => written.girth).last() is some(before)
    and new_rows.filter_map(written => written.girth).first() is some(after)
    and after < before
  if not is_thinner and not new_rows.any(written => written.variety == Name("Y")) { return }

  events = (old_rows + new_rows).map(written => Event.row(written))
  for tree in trace([planted(Year(2019 - age))] + events).trees {
    expect tree.harvests.all(harvest => (harvest.year < replanted) == (tree.origin is :map))
  }
}

test "a tree that's never replaced keeps every row, whichever cells are blank" (
  life: Life,
  age: YoungAge,
) {
  rows = life.written("X", 2019, age)
  found = trace([planted(Year(2019 - age))] + rows.map(written => Event.row(written)))
  expect found.trees.map(tree => tree.harvests) == [rows]
}

fn found_new(year: Year, girth: Girth?, status: Status = :alive) -> Event {
  var checked = row(year, girth, "X", status)
  checked.check_as_new()
  :row(checked)
}

test "a row that's found to be new starts a checked tree, however thick it is" {
  found = found_new(2020, each(none, 40, 410), each(Status.alive, Status.replanted))
  expect story([planted(), seen(2019, 400), found]) == "map [2019], checked [2020]"
}

test "it does so even if its girth is withheld" {
  expect story([planted(), seen(2019, 400), found_new(2020, 900), seen(2021, 120), seen(2022, 150)])
    == "map [2019], checked [2021, 2022], odd_girth 2020"
}

test "a row that's found to be new parts the trees just as a mark does" (choices: [u8; 5]) {
  at = each(0..5)
  others = List.filled_by(5, age => possible_events(Year(2019 + age))[Int(choices[age]) % 9])
  girth: Girth? = each(none, 40, 500, 5000)
  var checked = copy others, marked = copy others
  checked[at] = found_new(Year(2019 + at), girth)
  marked[at] = seen(Year(2019 + at), girth, status: :replanted)
  expect story([planted()] + checked).replace("checked", "marked") == story([planted()] + marked)
}

fn same(year: Year, girth: Girth?, variety: Str = "X") -> Event {
  :row(Row { ..row(year, girth, variety), check: :same })
}

test "same gives the tree a row that would have been unconfirmed" {
  missed = each(Event.skipped(2020), Event.unknown(2020), Event.maybe_marked(2020))
  found = trace([planted(), seen(2019, none), missed, same(2021, none), seen(2022, none)])
  expect found.trees.map(tree => (tree.harvests.size, tree.fate)) == [(3, :standing)]
  expect story([planted(2015), :maybe_marked(2019), same(2020, 170), seen(2021, none)])
    == "map [2020, 2021]"
  expect story([planted(2018), seen(2019, 60), same(2020, 45)]) == "map [2019, 2020]"
}

test "same gives the tree a row that would have been unclear" {
  expect story([planted(), seen(2019, 500), same(2020, none), seen(2021, 40)])
    == "map [2019, 2020], thinner_trunk [2021]"
  expect story([planted(2018), seen(2019, 40), same(2020, 50, ""), seen(2021, 80, "Y")])
    == "map [2019, 2020], unconfirmed [2021]"
}

test "after same, its variety and the tree's are both at home, and a third is a sign" {
  start: List<Event> = [planted(), same(2019, none, "Y")]
  later = [seen(2020, none, each("X", "y", "")), seen(2021, none, each("x", "Y"))]
  expect story(copy start + later) == "map [2019, 2020, 2021]"
  expect story(copy start + [seen(2020, none, "Z"), seen(2021, none, each("X", "Y"))])
    == "map [2019, 2020, 2021]"
  expect story(copy start + [seen(2020, none, "Z"), seen(2021, none, "Z")])
    == "map [2019], unconfirmed [2020, 2021]"
  expect story(copy start + [same(2020, none, "Z"), seen(2021, none, "Y"), seen(2022, none, "Y")])
    == "map [2019, 2020, 2021, 2022]"
  expect trace(start).trees[0].variety == Name("X")
}

test "a tree doesn't go by the variety of a slip, or of the tree before it" {
  expect story([planted(), seen(2018, none, "Y"), seen(2019, none), seen(2020, none, "Y")])
    == "map [2018, 2019], unconfirmed [2020]"
  expect story([planted(), same(2018, none, "Y"), found_new(2019, none), seen(2020, none, "Y")])
    == "map [2018], checked [2019], unconfirmed [2020]"
}

test "same says nothing of the rows before it" {
  expect story([planted(), seen(2019, none), seen(2020, none, ""), same(2021, none, "Y")])
    == "map [2019, 2021], unclear_tree 2020"
}

test "same never overrules a mark" {
  expect story([same(2018, none), planted(2019)]) == "filled_gap [2018], map []"
  ended = each(gap(2019), seen(2019, none, status: :dead))
  expect story([planted(), ended, same(2020, 400)]).ends_with("filled_gap [2020]")
  expect story([planted(), found_new(2019, none), :skipped(2020), same(2021, none)])
    == "map [], checked [2019, 2021]"
}

test "same never overrules the tape" {
  expect story([planted(), seen(2019, 400), same(2020, 300)]) == "map [2019, 2020]"
  expect story([planted(), seen(2019, 400), same(2020, 299)]) == "map [2019], unconfirmed [2020]"
  expect story([planted(), same(2019, 150)]) == "map [2019]"
  expect story([planted(), same(2019, 149)]) == "map [], thinner_trunk [2019]"
  expect story([planted(), seen(2019, 400), same(2020, 4100), seen(2021, 430)])
    == "map [2019, 2021], odd_girth 2020"

  // A first girth is only shown up later, and is then no measure of the tree.
  expect story([planted(), same(2019, 5000), same(2020, 510), seen(2021, 520)])
    == "map [2020, 2021], odd_girth 2019"
}

test "a trunk that no seedling could have grown since a same row is no sure replacement" {
  start: List<Event> = [planted(), seen(2019, each(none, 500)), same(2020, none)]
  expect story(copy start + [seen(2021, 110)]).contains("2020], thinner_trunk [2021]")
  expect story(copy start + [seen(2021, 111)]).contains("2020], unconfirmed [2021]")
}

test "after a pinned mark, same counts as blank for a tree from before it" {
  start: List<Event> = [planted(), seen(2019, none), :pinned_mark(2020)]
  expect story(copy start + [same(2021, none), same(2022, none, "Y")])
    == "map [2019], unconfirmed [2021, 2022]"
  expect story(copy start + [same(2021, none), same(2022, none), seen(2023, 40)])
    == "map [], thinner_trunk [2023], unclear_tree 2019, unclear_tree 2021, unclear_tree 2022"
  expect story([planted(each(none, 2015, 2020)), :pinned_mark(2020), same(2021, none)])
    == "map [], unconfirmed [2021]"

  // A trunk that's too thick for that seedling joins the tree anyway.
  expect story(copy start + [same(2021, 170)]) == "map [2019], unconfirmed [2021]"
  expect story(copy start + [same(2021, 171)]) == "map [2019, 2021]"

  // The word still counts as blank after that, and brings no variety.
  expect story(
    copy start + [same(2021, 400, "Y"), each(same(2022, none, "Y"), seen(2022, none, "Y"))]
  ) == "map [2019, 2021], unconfirmed [2022]"
}

test "same still counts before a pinned mark, and for a tree from after it" {
  expect story([
    planted(),
    same(2019, none, "Y"),
    :pinned_mark(2020),
    seen(2021, 400),
    seen(2022, none, "Y"),
  ]) == "map [2019, 2021, 2022]"
  expect story([:pinned_mark(2019), planted(2020), same(2020, none, "Y")]) == "map [2020]"
  start: List<Event> = [planted(), :pinned_mark(2019), seen(2020, none)]
  expect story(copy start + [:maybe_marked(2021), same(2022, none)])
    == "map [], unconfirmed [2020, 2022]"
  expect story(copy start + [:pinned_mark(2021), same(2022, none)])
    == "map [], unconfirmed [2020], unconfirmed [2022]"
}

// Works out a story from the rule's own words. Each pinned mark becomes one with no position, and
// each later `same` is rubbed out in turn if the tree that's there is from before that mark.
fn story_with_blanks(timeline: [Event]) -> Text {
  var plain =
    timeline.map(event => if event is :pinned_mark(year) { :maybe_marked(year) } else { event })
  var last_mark: Year? = none
  for at, event in timeline {
    if event is :pinned_mark(year) { last_mark = year }
    (:row(written), some(mark)) = (event, last_mark) else continue
    plain[at] = :row(Row { ..written, check: none })
    there = trace(plain).trees.last_where(tree => (tree.since else 0) < written.year)
    if there?.since is some(since) and since > mark { plain[at] = event }
  }

  story(plain)
}

test "whatever comes around a pinned mark, the story is the one with those words left blank" {
  var timelines: List<List<Event>> = [[planted(each(2000, 2018))]]
  mark_year = each(2019, 2020)
  for year in 2019..2024 {
    when = Year(year)
    events: List<Event> = if year == mark_year {
      [:pinned_mark(when)]
    } else {
      possible_events(when)
        + [:pinned_mark(when), same(when, none, "Y"), same(when, 140), same(when, 500, "Y")]
    }

    timelines = timelines.flat_map(start => events.map(next => start + [next]))
  }

  for timeline in timelines { expect story(timeline) == story_with_blanks(timeline) }
}

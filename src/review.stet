// Checks a plot's settled sheets against fits that began in other ways. The sweeps move one sheet
// at a time, so they keep a mistake in the sheet that they began with, or one that several years
// share.
import ./board { Board }
import ./choosing
import ./conflicts { Conflict }
import ./fit { Fit, Place, fits_no_pattern }
import ./fitting
import ./history { Event }
import ./placing
import ./planting { Spot }
import ./reasons { Reason }
import ./sheets { FixedWalk, Sheet }

// The rows and the gaps of one sheet that another fit of the whole plot has put in doubt.
pub data Doubts { rows: Map<Int, Reason> = Map(), spots: Set<Int> = Set() }

// Withholds those rows, apart from any that are pinned, and skips none of those spots.
pub fn withhold_doubted(edit found: Fit, sheet: Sheet, doubts: Doubts) {
  claim if (old found).is_sound() { found.is_sound() }
  claim if (old found).keeps_pins(sheet) { found.keeps_pins(sheet) }
  claim if (old found).keeps_walk(sheet) { found.keeps_walk(sheet) }
  claim if old found.held is not none { found.held is not none }

  // It moves no row and skips no other spot, and a sheet that's all pinned stays placed.
  claim every row, place in found.places {
    place is :withheld(_) or (old found.places).get(row) == place
  }

  claim every spot in found.skipped { (old found.skipped).has(spot) }
  claim if sheet.is_all_pinned()
      and (old found).keeps_pins(sheet)
      and old found.places.size == sheet.rows.size {
    found.held == old found.held
      and if (old found).is_as_pinned(sheet) { found.is_as_pinned(sheet) }
  }

  if found.held is not none { return }
  for row, edit place in found.places {
    reason = doubts.rows.get(row) else continue
    if sheet.rows[row].pin is none and not place.is_astray() { place = :withheld(reason) }
  }

  found.skipped.retain(spot => not doubts.spots.has(spot))
  if fits_no_pattern(found.places.map(place => place.is_astray())) {
    found = Fit.held_back(sheet, :no_pattern)
  }
}

// Where the fits are to start again from, and what each sheet then has to withhold.
pub data Review { fits: List<Fit>, doubts: List<Doubts> }

// Returns none if the settled fits stand.
pub fn check(spots: [Spot], years: [Sheet], settled: [Fit]) -> Review? {
  require settled.size == years.size

  var found = Review { fits: settled, doubts: List.filled(years.size, Doubts {}) }, stands = true
  for other in other_fits(spots, years, settled) {
    for conflict in conflicts.find(spots, years, found.fits, other) {
      if conflict.lead >= fit.narrow_margin { continue }
      found.heed(conflict, other)
      stands = false
    }
  }

  if stands { return none }

  // The other fits may have guessed, so only the sweeps can place a row that was withheld.
  for at, edit fitted in found.fits {
    for row, place in settled[at].places {
      if place is :withheld(_) { fitted.places[row] = place }
    }
  }

  found
}

// The other fit takes over where it's far better. Where it's only close, neither is believed.
fn Review.heed(edit self, conflict: Conflict, other: [Fit]) {
  has_lost = conflict.lead <= -fit.wide_margin
  var doubted = Set<Int>()
  for (at, row) in conflict.rows {
    (own, theirs) = (@fits[at].places[row], other[at].places[row])
    if own.is_unsure() or (theirs.is_unsure() and not has_lost) { continue }
    @fits[at].places[row] = if has_lost { theirs } else { :withheld(:unsure_position) }
    if has_lost and not theirs.is_astray() { continue }
    @doubts[at].rows[row] = if own.is_astray() or theirs.is_astray() {
      :out_of_step
    } else {
      :unsure_position
    }

    _ = doubted.add(at)
  }

  spots = Set.of(conflict.spots)
  for edit fitted in @fits { fitted.skipped.retain(spot => not spots.has(spot)) }
  for at in doubted { @doubts[at].spots.add_all(spots) }
}

// Only the sheets that are placed, or that fit no pattern, are fitted again.
fn other_fits(spots: [Spot], years: [Sheet], settled: [Fit]) -> List<List<Fit>> {
  open =
    List.filled_by(years.size, at => at).filter(at => settled[at].held is none | some(:no_pattern))
  [first, _, ..] = open else return []
  start = Attempt(spots, years, settled, open)

  // The first sheet comes last, so that it has to fit the others.
  middle = open.size / 2
  var from_middle = copy start
  from_middle.fit(copy open[middle..] + open[1..middle].reversed() + open.reversed())

  // Rows that are unsure contradict nothing, so the first sheet also has to fit the best guess at
  // them.
  var guessed = copy from_middle
  guessed.forget(first)
  guessed.guess(copy open[1..] + [first])

  // Each year is first guessed from those before it alone, with no row withheld for being unsure.
  // So the girths on every sheet are heard before the later years can agree on something else.
  var in_order = start
  in_order.guess(open + open.reversed()[1..])

  [from_middle.fits, in_order.fits, guessed.fits]
}

// A new fit of a plot's sheets, which starts from the map and the pins.
type Attempt { spots: [Spot], years: Frozen<List<Sheet>>, fits: List<Fit>, known: Board }

// A sheet that's placed keeps its walk.
fn Attempt.new(spots: [Spot], years: [Sheet], settled: [Fit], open: [Int]) -> Attempt {
  var walked = copy years
  for at, edit sheet in walked {
    way = settled[at].way else continue
    sheet.fixed_walk = FixedWalk { walk: way.walk, source: :earlier_fit }
  }

  var attempt = Attempt { spots, years: Frozen.of(walked), fits: settled, known: Board(spots) }
  for at in open { attempt.forget(at) }
  attempt
}

fn Attempt.put(edit self, at: Int, take found: Fit) {
  _ = @known.write(@years[at], found)
  @fits[at] = found
}

fn Attempt.forget(edit self, at: Int) {
  places: List<Place> = @years[at].rows.map(row => if row.pin is some(spot) {
    :at(spot)
  } else {
    :withheld(:unsure_position)
  })

  @put(at, Fit { places })
}

fn Attempt.fit(edit self, order: [Int]) {
  for at in order {
    @put(at, fitting.fit_sheet(@years[at], @spots, @known.timelines))
  }
}

fn Attempt.guess(edit self, order: [Int]) {
  for at in order { @put(at, guess_sheet(@years[at], @spots, @known.timelines)) }
}

// Places the rows by the best layout, however close another is, and only withholds those that are
// astray. That's for checking other fits against, and never for the records.
fn guess_sheet(sheet: Sheet, spots: [Spot], timelines: [List<Event>]) -> Fit {
  if sheet.is_all_pinned() { return Fit.as_pinned(sheet, spots.size) }
  choice = choosing.choose(sheet, spots, timelines) catch reason {
    return Fit.held_back(sheet, reason)
  }

  best = choice.readings[0]
  taken = Set.of(best.spots)
  var found = Fit {
    places: best.spots.map(spot => Place.at(spot)),
    skipped: best.route.filter(spot => not taken.has(spot)),
  }

  placing.withhold_astray(edit found, best, choice.is_astray)
  found
}

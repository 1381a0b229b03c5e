// What has been found for one sheet: its walk, and each row's spot or the reason that it has none.
import ./reasons { Reason, SheetReason }
import ./sheets { Sheet }
import ./walks { Way }

// The lead, in the points of the evidence module, that the best walk needs over its rival: odds of
// 1,000 to 1. One row's spot needs only 20 to 1, so that a variety can tell it from its neighbor.
pub const wide_margin = 30
pub const narrow_margin = 13

pub type Place = at(spot: Int) | withheld(Reason)

pub fn Place.spot(self) -> Int? {
  if self is :at(spot) { spot } else { none }
}

// Whether the row is withheld for contradicting the map or the other years.
pub fn Place.is_astray(self) -> Bool { self is :withheld(:out_of_step | :held(:no_pattern)) }

// Whether it's withheld for any other reason, which says nothing against any spot.
pub fn Place.is_unsure(self) -> Bool { self is :withheld(_) and not @is_astray() }

// The best walk that would put the rows elsewhere, and how many points it's behind.
pub data Rival { way: Way, lead: Int }

pub data Fit {
  places: List<Place>,  // There's one for each of the sheet's rows.
  held: SheetReason? = none,
  way: Way? = none,  // A sheet that's placed has one, unless all of its rows are pinned.
  rival: Rival? = none,
  skipped: List<Int> = [],   // The spots that surely have no row.
  disputed: List<Int> = [],  // The rows that the snake's other way, which is close, puts elsewhere.
}

pub spec fn Fit.has_one_row_per_spot(self) -> Bool {
  every j in 0..@places.size {
    every i in 0..j { @places[i] is :withheld(_) or @places[i] != @places[j] }
  }
}

pub spec fn Fit.is_sound(self) -> Bool {
  @has_one_row_per_spot()
    and (if @rival is some(second) and second.lead < 30 { @held == :two_patterns })
    and if @held is not none {
      @skipped.is_empty() and every place in @places { place is :withheld(_) }
    }
}

// Whether every pinned row is placed at its pin, unless the whole sheet is held back.
pub spec fn Fit.keeps_pins(self, sheet: Sheet) -> Bool {
  @held is not none or every at, row in sheet.rows {
    if row.pin is some(pin) { at < @places.size and @places[at] == :at(pin) }
  }
}

// Whether a sheet that's placed has a walk that it allows, or needs none.
pub spec fn Fit.keeps_walk(self, sheet: Sheet) -> Bool {
  @held is not none
    or if @way is some(way) {
      sheet.allows(way.walk)
    } else {
      every row in sheet.rows { row.pin is not none }
    }
}

pub spec fn keep_pins(fits: [Fit], years: [Sheet]) -> Bool {
  fits.size == years.size and every at, sheet in years { fits[at].keeps_pins(sheet) }
}

pub spec fn keep_walks(fits: [Fit], years: [Sheet]) -> Bool {
  fits.size == years.size and every at, sheet in years { fits[at].keeps_walk(sheet) }
}

// Whether the sheet is placed with no walk.
pub spec fn Fit.is_as_pinned(self, sheet: Sheet) -> Bool {
  @held is none
    and @way is none
    and @rival is none
    and @disputed.is_empty()
    and @places.size == sheet.rows.size
}

pub fn Fit.held_back(sheet: Sheet, reason: SheetReason) -> Fit {
  Fit { places: List.filled(sheet.rows.size, Place.withheld(:held(reason))), held: reason }
}

// A sheet with every row pinned needs no walk.
pub fn Fit.as_pinned(sheet: Sheet, spot_count: Int) -> Fit {
  var places = List<Place>(), taken = Set<Int>()
  for row in sheet.rows {
    spot = row.pin else panic("every row is pinned")
    if not taken.add(spot) {
      panic("a second finding for one spot in one year is refused")
    }

    places.push(:at(spot))
  }

  Fit {
    places,
    skipped: List.filled_by(spot_count, spot => spot).filter(spot => not taken.has(spot)),
  }
}

// Whether most of a sheet's rows are astray.
pub fn fits_no_pattern(is_astray: [Bool]) -> Bool {
  is_astray.count(astray => astray) * 2 > is_astray.size
}
